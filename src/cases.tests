// Draws random cases for the model, and writes each one out as the program's two files.
import random
import time
import ./model { Case, Column, Condition, DoneBy, Filter, Row, Rule, Step, Waiting, today }

const kinds: List<Text> = ["report", "report", "report", "warning", "warning", "fixed"]

// There are few values, and some differ only in case, so that rows often coincide.
table values_of(column: Column) -> List<Text> {
  :source   => ["w", "x", "X", "y", "z", ""]
  :category => ["spam", "spam", "SPAM", "scan", ""]
  :note     => ["", "", "", "spam"]
}

fn pick(edit rng: random.Rng, words: [Text]) -> Text { words[rng.below(words.size)] }

fn maybe_days(edit rng: random.Rng, least: Int) -> Int? {
  if rng.below(2) == 0 { least + rng.below(5) } else { none }
}

fn random_condition(edit rng: random.Rng) -> Condition {
  column = Column.all[rng.below(Column.all.size)]
  var values = List<Text>()
  for _ in 0..1 + rng.below(2) { values.push(pick(edit rng, values_of(column))) }
  Condition { column, values, is_negated: rng.below(2) == 0 }
}

fn random_filter(edit rng: random.Rng, first_kinds: [Text]) -> Filter {
  var filter = Filter { kinds: [pick(edit rng, first_kinds)] }
  if rng.below(4) == 0 { filter.kinds.push(pick(edit rng, ["warning", "fixed"])) }
  if rng.below(3) == 0 {
    for _ in 0..1 + rng.below(2) { filter.conditions.push(random_condition(edit rng)) }
  }

  filter
}

fn random_step(edit rng: random.Rng, is_first: Bool) -> Step {
  var step = Step { filter: random_filter(edit rng, ["report", "report", "warning"]) }
  if not is_first and rng.below(3) == 0 { return Step { ..step, silence: 1 + rng.below(3) } }
  step.count = 1 + rng.below(3)
  step.is_independent = rng.below(2) == 0
  if step.count > 1 { step.window = maybe_days(edit rng, 1) }
  if not is_first {
    step.grace = maybe_days(edit rng, 1)
    step.deadline = maybe_days(edit rng, 1 + (step.grace else 0))
  }

  step
}

pub fn random_rule(edit rng: random.Rng, name: Str) -> Rule {
  var rule = Rule { name, steps: [] }
  for index in 0..1 + rng.below(4) { rule.steps.push(random_step(edit rng, index == 0)) }
  if rng.below(3) == 0 {
    for _ in 0..1 + rng.below(3) {
      rule.unless.push(random_filter(edit rng, ["fixed", "fixed", "warning", "report"]))
    }
  }

  rule
}

// Returns a rule with more conditions than usual, so that they often clash or imply each other.
pub fn random_fussy_rule(edit rng: random.Rng) -> Rule {
  var rule = Rule { name: "r", steps: [random_step(edit rng, true)] }
  if rng.below(2) == 0 { rule.steps.push(random_step(edit rng, false)) }
  for _ in 0..rng.below(4) { rule.unless.push(random_filter(edit rng, kinds)) }
  for edit step in rule.steps { step.filter.conditions.push(random_condition(edit rng)) }
  for edit filter in rule.unless { filter.conditions.push(random_condition(edit rng)) }
  rule
}

// The program refuses an impossible rule, so there would be no replay to compare.
fn random_legal_rule(edit rng: random.Rng, name: Str) -> Rule {
  loop {
    rule = random_rule(edit rng, name)
    if not rule.is_impossible(possible_rows) { return rule }
  }
}

// Returns the case with no row so far past its end that the program would refuse it.
pub fn without_mistyped_dates(take case: Case) -> Case {
  last_day = case.last_good_day()
  for edit row in case.rows { row.day = min(row.day, last_day) }
  case
}

pub fn random_case(edit rng: random.Rng) -> Case {
  var case = Case {
    rules: [],
    rows: [],
    until: 12 + rng.below(14),
    has_bare_until: rng.below(2) == 0,
    has_bare_dates: rng.below(2) == 0,
  }

  // The names are out of order, so that sorting by them would show.
  names = ["m", "z", "a"]
  for name in names[..1 + rng.below(3)] { case.rules.push(random_legal_rule(edit rng, name)) }
  for index in 0..rng.below(26) {
    case.rows.push(Row {
      line: index + 2,
      day: rng.below(20),
      account: pick(edit rng, ["ann", "ann", "ann", "bo"]),
      kind: pick(edit rng, kinds),
      id: if rng.below(3) == 0 { "r{rng.below(3)}" } else { "" },
      source: pick(edit rng, values_of(:source)),
      category: pick(edit rng, values_of(:category)),
      note: pick(edit rng, values_of(:note)),
    })

    // Some rows are sent twice, with the same id, another or none.
    if index > 0 and rng.below(10) == 0 {
      original = copy case.rows[rng.below(index)]
      id = pick(edit rng, [original.id, "r0", ""])
      case.rows[index] = Row { ..original, line: index + 2, id }
    }
  }

  without_mistyped_dates(case)
}

// The program refuses a `where` that nothing can meet.
fn random_legal_filter(edit rng: random.Rng) -> Filter {
  loop {
    filter = random_filter(edit rng, ["report", "warning", "fixed"])
    if possible_rows.any(row => filter.picks(row)) { return filter }
  }
}

// Returns the case with some `done by`, `dropped by` and `due in` lines added to its rules.
pub fn with_follow_ups(edit rng: random.Rng, take case: Case) -> Case {
  for edit rule in case.rules {
    for _ in 0..rng.below(3) {
      filter = random_legal_filter(edit rng)
      rule.done_by.push(DoneBy { filter, cover: maybe_days(edit rng, 1) })
    }

    for _ in 0..rng.below(3) { rule.dropped_by.push(random_legal_filter(edit rng)) }
    rule.due_in = maybe_days(edit rng, 1)
  }

  case
}

// Returns a case that --todo accepts. Its rules are short, so that they often fire.
pub fn random_todo_case(edit rng: random.Rng) -> Case {
  plain = random_case(edit rng)
  var case = with_follow_ups(edit rng, plain)
  case.until = min(case.until, today)
  for edit rule in case.rules {
    rule.steps.truncate(1 + rng.below(2))
    rule.action = pick(edit rng, model.actions)
    if rule.done_by.is_empty() {
      rule.done_by.push(DoneBy { filter: random_legal_filter(edit rng), cover: none })
    }
  }

  without_mistyped_dates(case)
}

// Returns the row with most of its cells blank.
fn thinned(edit rng: random.Rng, row: Row) -> Row {
  blank = model.Cell.all.filter(_ => rng.below(4) > 0)
  Row {
    ..row,
    garbled: model.Cell.all.filter(cell => blank.has(cell) or rng.below(2) == 0),
    blank,
    id: pick(edit rng, [row.id, "", ""]),
    source: pick(edit rng, [row.source, "", ""]),
    category: pick(edit rng, [row.category, "", ""]),
    note: "",
  }
}

// Returns the case with mistakes in some of its rows.
pub fn with_bad_rows(edit rng: random.Rng, take case: Case) -> Case {
  last_day = case.last_good_day()
  for edit row in case.rows {
    if rng.below(5) == 0 { row.garbled = model.Cell.all.filter(_ => rng.below(2) == 0) }
    if rng.below(15) == 0 { row.day = last_day + [0, 1, 10_000][rng.below(3)] }
    if rng.below(15) == 0 { row = thinned(edit rng, row) }

    // Any other account would be a good one.
    if row.garbled.has(:account) { row.blank.push_unique(:account) }
  }

  case
}

// Returns new rows for that day which would count toward the step, after the lines in `counted`.
// There may be fewer than `count`, if the rule leaves too few sources to choose from.
pub fn rows_for(case: Case, waiting: Waiting, day: Int, count: Int) -> List<Row> {
  rule = case.rule_named(waiting.rule)
  step = rule.steps[waiting.lines.size]
  var rows = List<Row>()
  var sources = waiting.counted.map(line => case.rows[line - 2].reporter()) + [""]
  for _ in 0..count {
    var row = possible_rows.first_where(
      each => step.filter.picks(each)
        and not rule.cancels(each)
        and not (step.is_independent and sources.has(each.reporter()))
    ) else break
    row.line = case.rows.size + rows.size + 2
    row.day = day
    row.account = waiting.account
    row.serial = "{row.line}"
    sources.push(row.reporter())
    rows.push(row)
  }

  rows
}

// These have each value that a rule can name, and others, with enough sources for any count.
pub const possible_rows: List<Row> = all_rows()

fn all_rows() -> List<Row> {
  var rows = List<Row>()
  for kind in Set.of(kinds) {
    for source in values_of(:source) + ["new1", "new2", "new3"] {
      for category in Set.of(values_of(:category) + ["new"]) {
        for note in Set.of(values_of(:note) + ["new"]) {
          rows.push(Row { line: 0, day: 0, account: "", kind, id: "", source, category, note })
        }
      }
    }
  }

  rows
}

fn condition_text(condition: Condition) -> Text {
  values = condition.values.map(value => "\"{value}\"").join(" or ")
  "{condition.column.name} is {if condition.is_negated { "not " } else { "" }}{values}"
}

fn filter_text(filter: Filter) -> Text {
  conditions = filter.conditions.map(condition => condition_text(condition)).join(" and ")
  filter.kinds.join(" or ") + if conditions.is_empty() { "" } else { " where {conditions}" }
}

pub fn step_text(step: Step) -> Text {
  filter = filter_text(step.filter)
  if step.silence is some(days) { return "no {filter} for {days}d" }
  var text = "{step.count} {if step.is_independent { "independent " } else { "" }}{filter}"
  if step.window is some(days) { text.add(" in {days}d") }
  if step.grace is some(days) { text.add(" after {days}d") }
  if step.deadline is some(days) { text.add(" within {days}d") }
  text
}

pub fn patterns_file(rules: [Rule]) -> Text {
  var text = "events report, warning, fixed\n"
  for rule in rules {
    text.add("rule {rule.name}: {rule.steps.map(step => step_text(step)).join(" then ")}")
    for filter in rule.unless { text.add(" unless {filter_text(filter)}") }
    text.add(" propose {rule.action}\n")
    for filter in rule.dropped_by { text.add("  dropped by {filter_text(filter)}\n") }
    if rule.due_in is some(days) { text.add("  due in {days}d\n") }
    for each in rule.done_by {
      cover = if each.cover is some(days) { " for {days}d" } else { "" }
      text.add("  done by {filter_text(each.filter)}{cover}\n")
    }
  }

  text
}

pub fn moment_of(day: Int) -> Moment {
  (time.parse("2027-03-01T00:00:00Z") else panic("that's a time")) + 24h * (day - today)
}

pub fn day_of(moment: Moment) -> Int {
  day = (moment - moment_of(0)) / 24h
  expect moment == moment_of(day)
  day
}

fn written(row: Row, cell: model.Cell, good: Str, bad: Str) -> Str {
  if row.blank.has(cell) { "" } else if row.garbled.has(cell) { bad } else { good }
}

pub fn events_file(case: Case) -> Text {
  var text = "category,time,account,kind,id,source,note,serial\n"
  for row in case.rows {
    midnight = "{moment_of(row.day)}"
    written_time = if case.has_bare_dates { midnight[..10] } else { midnight[..] }
    text.add("{row.category},{written(row, :time, written_time, "soon")},")
    text.add("{written(row, :account, row.account, "")},{written(row, :kind, row.kind, "typo")},")
    text.add("{row.id},{row.source},{row.note},{row.serial}\n")
  }

  text
}
