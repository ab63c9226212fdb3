// Reads a file of patterns. README.md describes the language.
must only panic explicitly

import unicode
import ./events { Columns }
import ./impossible
import ./rules {
  Action, Condition, Count, Demand, DoneBy, Field, Filter, FollowUp, Period, Rule, Step, Threshold,
  have_different_names,
}
import ./tokens { Tokens }

pub data Patterns { kinds: List<Text>, rules: List<Rule> }

// These can't name a kind of event.
const keywords: List<Text> = [
  "events", "rule", "then", "propose", "independent", "or", "in", "after", "within", "no", "for",
  "unless", "where", "and", "is", "not",
]

type Parser { tokens: Tokens, columns: Columns, needs_done_by: Bool, kinds: List<Text> = [] }

// With `needs_done_by`, a rule that has no `done by` is a mistake.
pub fn parse(text: Str, columns: Columns, needs_done_by: Bool = false) -> Patterns {
  claim if succeeds { have_different_names(result.rules) }

  var parser = Parser { tokens: Tokens.of(text), columns, needs_done_by }
  parser.declare_kinds()
  var rules = List<Rule>()
  loop {
    rules.push(parser.rule(rules))
    if parser.tokens.is_at_end() { break }
  }

  Patterns { kinds: parser.kinds, rules }
}

// Kinds are declared so that a misspelled one is an error, and doesn't just fail to match.
fn Parser.declare_kinds(edit self) {
  if not @tokens.eat("events") {
    fail @tokens.expected("the kinds of event first, as in \"events report, warning\"")
  }

  loop {
    kind = @tokens.name("a kind of event").lower_ascii()
    if keywords.has(kind) {
      fail @tokens.error_at_last("\"{kind}\" is a keyword, so it can't be a kind")
    }

    @kinds.push_unique(kind)
    if not @tokens.eat(",") { break }
  }
}

fn Parser.rule(edit self, earlier: [Rule]) -> Rule {
  claim if succeeds {
    every rule in earlier { rule.name != result.name }
  }

  @tokens.need("rule")
  name_at = @tokens.position()
  name = @tokens.name("the rule's name")
  if earlier.any(rule => rule.name == name) {
    fail @tokens.error_at_last("there's already a rule called {name}")
  }

  @tokens.need(":")
  start = @tokens.position()
  first = @step()
  if not first.can_be_first() {
    fail @tokens.error_at(start, match first.demand {
      :silence(_) => "a silence counts from an earlier step, and this has none"
      :events(_) => `"after" and "within" count from an earlier step, and this has none. To keep events close together, write "in", as in "3 reports in 7d"`
    })
  }

  var steps: List<Step> = [first], starts: List<Size> = [start]
  while @tokens.eat("then") {
    starts.push(@tokens.position())
    steps.push(@step())
  }

  var unless = List<Filter>()
  while @tokens.eat("unless") { unless.push(@filter()) }
  if not @tokens.eat("propose") {
    fail @tokens.expected(
      if unless.is_empty() { `"then", "unless" or "propose"` } else { `"unless" or "propose"` }
    )
  }

  action = Action.all.first_where(each => @tokens.is_next(each.name))
    else fail @tokens.expected("warning, escalation or closure")
  @tokens.need(action.name)

  note = @tokens.eat_quoted()
  rule = Rule { name, steps, unless, action, note, follow_up: @follow_up() }
  for index, step in rule.steps {
    if why_never_met(rule, step) is some(reason) {
      fail @tokens.error_at(starts[index], "this step can never be met, since {reason}")
    }
  }

  if @needs_done_by and rule.follow_up.done_by.is_empty() {
    fail @tokens.error_at(
      name_at,
      "rule {rule.name} has no \"done by\", so --todo can't tell when staff have acted on it",
    )
  }

  rule
}

// No kind can come where one of these lines starts, so their words needn't be keywords.
fn Parser.follow_up(edit self) -> FollowUp {
  var follow_up = FollowUp {}
  loop {
    if @tokens.eat("done") {
      @tokens.need("by")
      filter = @filter()
      cover: Period? = if @tokens.eat("for") { @period() } else { none }
      follow_up.done_by.push(DoneBy { filter, cover })
    } else if @tokens.eat("dropped") {
      @tokens.need("by")
      follow_up.dropped_by.push(@filter())
      if @tokens.eat("for") {
        fail @tokens.error_at_last(`only "done by" can have a "for"`)
      }
    } else if @tokens.eat("due") {
      if follow_up.due_in is not none {
        fail @tokens.error_at_last(`this rule already has a "due in"`)
      }

      @tokens.need("in")
      follow_up.due_in = @period()
    } else {
      return follow_up
    }
  }
}

fn why_never_met(rule: Rule, step: Step) -> Text? {
  :events(threshold) = step.demand else return none
  match try impossible.obstacle(rule, threshold, step.filter) {
    :only_sources(sources) => {
      needed = threshold.count.with_noun("independent event", "independent events")
      allowed = sources.size.with_noun("named source", "named sources")
      "it needs {needed}, and its \"where\" allows {allowed}"
    }
    :always_canceled =>
      `each event that would count toward it matches an "unless", which cancels the rule`
  }
}

fn Parser.step(edit self) -> Step {
  start = @tokens.position()
  (filter, demand) = if @tokens.eat("no") { @silence() } else { @repetition() }
  Step { text: @tokens.text_since(start), filter, demand }
}

fn Parser.silence(edit self) -> (Filter, Demand) {
  filter = @filter()
  @tokens.need("for")
  (filter, :silence(@period()))
}

fn Parser.repetition(edit self) -> (Filter, Demand) {
  var threshold = Threshold {}
  if @tokens.eat_number() is some(number) {
    threshold.count = Count.of(number) else fail @tokens.error_at_last("a count is at least 1")
  }

  threshold.is_independent = @tokens.eat("independent")
  if threshold.is_independent and not @columns.has_source {
    fail @tokens.error_at_last(
      "\"independent\" compares sources, but the events have no source column"
    )
  }

  filter = @filter()
  @timing(edit threshold)
  (filter, :events(threshold))
}

fn Parser.timing(edit self, edit threshold: Threshold) {
  loop {
    if @tokens.eat("in") {
      if threshold.count == 1 {
        fail @tokens.error_at_last(
          "\"in\" keeps two or more events close together. For a deadline, write \"within\""
        )
      }

      threshold.window = @only_period(threshold.window)
    } else if @tokens.eat("after") {
      threshold.grace = @only_period(threshold.grace)
    } else if @tokens.eat("within") {
      threshold.deadline = @only_period(threshold.deadline)
    } else {
      break
    }
  }

  if threshold.grace is some(grace) and threshold.deadline is some(deadline) and deadline <= grace {
    fail @tokens.error_at_last(
      "this step can never happen, since \"within\" has to be longer than \"after\""
    )
  }
}

fn Parser.only_period(edit self, earlier: Period?) -> Period {
  if earlier is not none {
    fail @tokens.error_at_last("this step already has such a period")
  }

  @period()
}

fn Parser.period(edit self) -> Period {
  start = @tokens.position()
  number = @tokens.eat_number() else fail @tokens.expected("a period, such as 48h or 7 days")
  unit = units.first_where(each => each.names.any(name => @tokens.is_next(name)))
    else fail @tokens.expected("minutes, hours, days or weeks")
  @tokens.skip()
  length = unit.times(number) else fail @tokens.error_at(start, "this period is too long")
  Period.of(length) else fail @tokens.error_at(start, "a period can't be zero")
}

data Unit { names: List<Text>, length: Duration }

fn Unit.times(self, number: Int) -> Duration? {
  Duration.checked_from_micros(try number.checked_mul(@length.micros()))
}

// There's no "m", which could be meant as months.
const units: List<Unit> = [
  Unit { names: ["min", "minute", "minutes"], length: 1m },
  Unit { names: ["h", "hour", "hours"], length: 1h },
  Unit { names: ["d", "day", "days"], length: 24h },
  Unit { names: ["w", "week", "weeks"], length: 168h },
]

fn Parser.filter(edit self) -> Filter {
  var kinds: List<Text> = [@kind()]
  while @tokens.eat("or") { kinds.push(@kind()) }
  var conditions = List<Condition>()
  start = @tokens.position()
  if @tokens.eat("where") {
    conditions.push(@condition())
    while @tokens.eat("and") { conditions.push(@condition()) }
  }

  if impossible.clashing_field(conditions) is some(field) {
    fail @tokens.error_at(
      start,
      "this \"where\" can never be met, since no value of {@name_of(field)} meets all of its conditions",
    )
  }

  Filter { kinds, conditions }
}

fn Parser.condition(edit self) -> Condition {
  field = @field()
  @tokens.need("is")
  is_negated = @tokens.eat("not")
  var values = List<Text>()
  loop {
    value = @tokens.eat_quoted() else fail @tokens.expected("a value in quotes")
    values.push(if field is :reporter { unicode.name_key(value) } else { unicode.trim(value) })
    if not @tokens.eat("or") { break }
  }

  Condition { field, values, is_negated }
}

fn Parser.field(edit self) -> Field {
  name = unicode.name_key(@tokens.eat_quoted() else @tokens.name("a column's name"))
  if name == "source" and @columns.has_source { return :reporter }
  index = @columns.details.find_where(column => column == name)
    else fail @tokens.error_at_last("the events have no source or detail column called \"{name}\"")
  :detail(index)
}

fn Parser.name_of(self, field: Field) -> Str {
  match field {
    :reporter => "source"
    :detail(index) => @columns.details.get(index) else panic("a field is one of the columns")
  }
}

fn Parser.kind(edit self) -> Text {
  kind = @kinds.first_where(each => @tokens.is_next(each))
    else @kinds.first_where(each => is_plural_next(@tokens, each))
    else fail @tokens.expected("a kind of event ({@kinds.join(", ")})")
  @tokens.skip()
  kind
}

fn is_plural_next(tokens: Tokens, kind: Str) -> Bool {
  tokens.is_next("{kind}s")
    or tokens.is_next("{kind}es")
    or (kind.strip_suffix("y") is some(stem) and tokens.is_next("{stem}ies"))
}
