// Compares the program, from the text of both files to the proposals, with a model that tries every
// combination of events. The model counts in days, and calls none of the program's code.
import random
import ./events
import ./history
import ./parser

data Row { line: Int, day: Int, account: Text, kind: Text, id: Text, source: Text }

data ModelStep {
  kinds: List<Text>,
  silence: Int? = none,
  count: Int = 1,
  is_independent: Bool = false,
  window: Int? = none,
  grace: Int? = none,
  deadline: Int? = none,
}

data ModelRule { steps: List<ModelStep>, unless: Text? }

// One way to meet some steps: the rows that it cites, its last day, and how many rows come before
// whatever follows it.
data Way { cited: List<Int>, day: Int, next: Int }

fn model_history(rows: [Row], account: Str, until: Int) -> List<Row> {
  own = rows.filter(row => row.account == account and row.day <= until).sorted_by(row => row.day)
  var kept = List<Row>()
  for at, row in own {
    is_copy = own[..at].any(
      other => other.kind == row.kind
        and ((row.id != "" and other.id == row.id)
          or (other.day == row.day and other.source == row.source))
    )
    if not is_copy { kept.push(row) }
  }

  kept
}

// Returns every rising list of `count` numbers in from..to.
fn choices(from: Int, to: Int, count: Int) -> List<List<Int>> {
  if count == 0 { return [[]] }
  var all = List<List<Int>>()
  for first in from..to {
    for rest in choices(first + 1, to, count - 1) { all.push([first] + rest) }
  }

  all
}

fn extensions(way: Way, step: ModelStep, rows: [Row], until: Int) -> List<Way> {
  if step.silence is some(days) {
    end = way.day + days
    is_broken = rows[way.next..].any(row => row.day <= end and step.kinds.has(row.kind))
    if is_broken or end > until { return [] }
    return [Way { cited: way.cited, day: end, next: rows.count(row => row.day <= end) }]
  }

  var ways = List<Way>()
  for chosen in choices(way.next, rows.size, step.count) {
    if not chosen.all(at => step.kinds.has(rows[at].kind)) { continue }
    sources = Set.of(chosen.map(at => rows[at].source))
    if step.is_independent and (sources.has("") or sources.size < step.count) { continue }
    last = chosen[step.count - 1]
    (first_day, last_day) = (rows[chosen[0]].day, rows[last].day)
    if step.window is some(days) and last_day > first_day + days { continue }
    if step.grace is some(days) and first_day <= way.day + days { continue }
    if step.deadline is some(days) and last_day > way.day + days { continue }
    ways.push(Way { cited: way.cited + chosen, day: last_day, next: last + 1 })
  }

  ways
}

// Returns the ways that end first, of those that use no row before `from`.
fn earliest_ways(rule: ModelRule, rows: [Row], from: Int, until: Int) -> List<Way> {
  var ways: List<Way> = [Way { cited: [], day: 0, next: from }]
  for step in rule.steps {
    ways = ways.flat_map(way => extensions(way, step, rows, until))
  }

  ways.retain(way => not rows[way.cited[0]..way.next].any(row => rule.unless == row.kind))
  first = ways.min_by(way => (way.day, way.next)) else return []
  ways.filter(way => way.day == first.day and way.next == first.next)
}

fn pick(edit rng: random.Rng, words: [Str]) -> Text { words[rng.below(words.size)] }

fn maybe_days(edit rng: random.Rng, least: Int) -> Int? {
  if rng.below(2) == 0 { least + rng.below(5) } else { none }
}

fn random_step(edit rng: random.Rng, is_first: Bool) -> ModelStep {
  var step = ModelStep { kinds: [pick(edit rng, ["report", "report", "warning"])] }
  if rng.below(4) == 0 { step.kinds.push(pick(edit rng, ["warning", "fixed"])) }
  if not is_first and rng.below(3) == 0 { return ModelStep { ..step, silence: 1 + rng.below(3) } }
  step.count = 1 + rng.below(3)
  step.is_independent = rng.below(2) == 0
  if step.count > 1 { step.window = maybe_days(edit rng, 1) }
  if not is_first {
    step.grace = maybe_days(edit rng, 1)
    step.deadline = maybe_days(edit rng, 1 + (step.grace else 0))
  }

  step
}

fn ModelStep.text(self) -> Text {
  kinds = @kinds.join(" or ")
  if @silence is some(days) { return "no {kinds} for {days}d" }
  var text = "{@count} {if @is_independent { "independent" } else { "" }} {kinds}"
  if @window is some(days) { text.add(" in {days}d") }
  if @grace is some(days) { text.add(" after {days}d") }
  if @deadline is some(days) { text.add(" within {days}d") }
  text
}

fn ModelRule.text(self) -> Text {
  steps = @steps.map(step => step.text()).join(" then ")
  unless = if @unless is some(kind) { "unless {kind}" } else { "" }
  "events report, warning, fixed rule r: {steps} {unless} propose warning"
}

// Returns how many proposals there were.
fn compare(rule: ModelRule, rows: [Row], until: Int) -> Int {
  lines = rows.map(
    row => "1970-01-{(row.day + 1).zero_pad(2)},{row.account},{row.kind},{row.id},{row.source}"
  )
  file = events.parse("time,account,kind,id,source\n" + lines.join("\n"))
  patterns = parser.parse(rule.text(), file.columns)
  histories = history.by_account(file.events, Moment.epoch() + 24h * until)
  proposed = replay(patterns.rules, histories).proposals

  for account in ["ann", "bo"] {
    own = model_history(rows, account, until)
    var from = 0
    for proposal in proposed {
      if proposal.history.account != account { continue }
      ways = earliest_ways(rule, own, from, until)
      cited = proposal.evidence.stages.flat_map(
        stage => stage.positions.map(at => Int(proposal.history.events[at].line))
      )
      expect ways.any(way => way.cited.map(at => own[at].line) == cited)
      expect proposal.time() == Moment.epoch() + 24h * ways[0].day
      from = ways[0].next
    }

    expect earliest_ways(rule, own, from, until) == []
  }

  proposed.size
}

test "proposals agree with a search of every combination" (seed: u64) {
  var rng = random.new(seed), total = 0
  for _ in 0..60 {
    var rule = ModelRule { steps: [], unless: if rng.below(4) == 0 { "fixed" } else { none } }
    for index in 0..1 + rng.below(4) { rule.steps.push(random_step(edit rng, index == 0)) }
    var rows = List<Row>()
    for index in 0..rng.below(26) {
      rows.push(Row {
        line: index + 2,
        day: rng.below(20),
        account: pick(edit rng, ["ann", "ann", "ann", "bo"]),
        kind: pick(edit rng, ["report", "report", "report", "warning", "warning", "fixed"]),
        id: if rng.below(3) == 0 { "r{rng.below(3)}" } else { "" },
        source: pick(edit rng, ["w", "x", "y", "z", ""]),
      })
    }

    total += compare(rule, rows, 12 + rng.below(14))
  }

  expect total > 0  // Otherwise the cases have become too hard to test anything.
}
