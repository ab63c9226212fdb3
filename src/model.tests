// A slow model of the program, which tries every combination of events. It counts in days, and
// calls none of the program's code.

pub data Row {
  line: Int,
  day: Int,
  account: Text,
  kind: Text,
  id: Text,
  source: Text,
  category: Text,
  note: Text,
  serial: Text = "",  // a detail that no rule looks at
  garbled: List<Cell> = [],
  blank: List<Cell> = [],  // those of the garbled cells that have nothing in them
}

// The cells that make a row bad if they're written wrongly.
pub type Cell = time | account | kind

pub type Column = source | category | note
pub data Condition { column: Column, values: List<Text>, is_negated: Bool }
pub data Filter { kinds: List<Text>, conditions: List<Condition> = [] }

pub data Step {
  filter: Filter,
  silence: Int? = none,
  count: Int = 1,
  is_independent: Bool = false,
  window: Int? = none,
  grace: Int? = none,
  deadline: Int? = none,
}

pub data DoneBy { filter: Filter, cover: Int? }

pub data Rule {
  name: Text,
  steps: List<Step>,
  unless: List<Filter> = [],
  action: Text = "warning",
  done_by: List<DoneBy> = [],
  dropped_by: List<Filter> = [],
  due_in: Int? = none,
}

// All that a replay is given.
pub data Case {
  rules: List<Rule>,
  rows: List<Row>,
  until: Int,
  has_bare_until: Bool,
  has_bare_dates: Bool,
}

// A simulated machine's clock starts at 09:00 on 2027-03-01, which is this day of a case.
pub const today = 14

// A row that's dated later than this has a mistyped date.
pub fn Case.last_good_day(self) -> Int { max(today, @until) + 1 }

fn Case.has_bad_time(self, row: Row) -> Bool {
  row.garbled.has(:time) or row.day > @last_good_day()
}

pub fn Case.is_bad(self, row: Row) -> Bool { @has_bad_time(row) or not row.garbled.is_empty() }

pub data Settled { outcome: Text, line: Int }

// `lines` has the lines that each step cites.
pub data Proposed { day: Int, account: Text, rule: Text, lines: List<List<Int>>, settled: Settled? }

const accounts: List<Text> = ["ann", "bo"]
pub const actions: List<Text> = ["warning", "escalation", "closure"]

pub fn Case.rule_named(self, name: Str) -> Rule {
  @rules.first_where(rule => rule.name == name) else panic("the case has that rule")
}

fn Condition.accepts(self, row: Row) -> Bool {
  cell = match @column {
    :source => row.source
    :category => row.category
    :note => row.note
  }

  is_listed = @values.any(value => value.lower_ascii() == cell.lower_ascii())
  if @is_negated { not is_listed } else { is_listed }
}

pub fn Filter.picks(self, row: Row) -> Bool {
  @kinds.has(row.kind) and @conditions.all(condition => condition.accepts(row))
}

pub fn Rule.cancels(self, row: Row) -> Bool { @unless.any(filter => filter.picks(row)) }

pub fn Row.reporter(self) -> Text { @source.lower_ascii() }

// Returns whether the rule has to be refused, given one of every sort of row that could come.
pub fn Rule.is_impossible(self, rows: [Row]) -> Bool {
  filters = @steps.map(step => step.filter) + @unless
  filters.any(filter => not rows.any(row => filter.picks(row)))
    or @steps.any(step => step.silence is none and step.is_impossible(@unless, rows))
}

fn Step.is_impossible(self, unless: [Filter], rows: [Row]) -> Bool {
  if not @is_independent and unless.is_empty() { return false }
  picked = rows.filter(row => @filter.picks(row) and not (@is_independent and row.source == ""))
  (@is_independent and Set.of(picked.map(row => row.reporter())).size < @count)
    or @filter.kinds.all(
      kind => unless.any(filter => picked.all(row => row.kind != kind or filter.picks(row)))
    )
}

fn Row.reads_like(self, other: Row) -> Bool {
  @day == other.day
    and @kind == other.kind
    and @reporter() == other.reporter()
    and @category == other.category
    and @note == other.note
    and @serial == other.serial
}

// Returns the first row with this one's id, or the row itself if it has none.
fn Row.first_sending(self, rows: [Row]) -> Row {
  rows.first_where(other => @id != "" and other.id == @id and other.kind == @kind) else self
}

// Returns the lines of the kept rows that this one may be said to copy. A kept row gets its own.
fn Row.stands_for(self, rows: [Row], has_bare_dates: Bool) -> List<Int> {
  first = @first_sending(rows)
  if first != self { return first.stands_for(rows, has_bare_dates) }
  alike = rows.filter(other => @reads_like(other))
  if has_bare_dates {
    if @id != "" { return [@line] }
    return [(alike.first_where(other => other.id != "") else alike[0]).first_sending(rows).line]
  }

  (fresh, resent) = (
    alike.filter(other => other.first_sending(rows) == other),
    alike.filter(other => other.first_sending(rows) != other),
  )
  if resent.is_empty() or fresh.any(other => other.id != "") { return [fresh[0].line] }
  resent.flat_map(other => other.stands_for(rows, has_bare_dates))
}

fn Case.timeline(self, account: Str) -> List<Row> {
  @rows
    .filter(row => not @is_bad(row) and row.account == account and row.day <= @until)
    .sorted_by(row => (row.day, row.line))
}

fn Case.history(self, account: Str) -> List<Row> {
  own = @timeline(account)
  own.filter(row => row.stands_for(own, @has_bare_dates) == [row.line])
}

// For the line of each duplicate, returns the kept lines that it copies, or copies a copy of.
pub fn Case.duplicates(self) -> Map<Int, List<Int>> {
  var originals = Map<Int, List<Int>>()
  for account in accounts {
    own = @timeline(account)
    for row in own {
      lines = row.stands_for(own, @has_bare_dates)
      if lines != [row.line] { originals[row.line] = lines }
    }
  }

  originals
}

// One way to meet some steps: the rows that each cites, its last day, and how many rows come before
// whatever follows it.
data Way { cited: List<List<Int>>, day: Int, next: Int }

fn Way.positions(self) -> List<Int> { @cited.flat_map(each => each) }

fn Way.lines(self, rows: [Row]) -> List<List<Int>> {
  @cited.map(positions => positions.map(at => rows[at].line))
}

// Returns every way to choose `count` of the items, in their order.
fn choices(items: [Int], count: Int) -> List<List<Int>> {
  if count == 0 { return [[]] }
  var all = List<List<Int>>()
  for at, first in items {
    for rest in choices(items[at + 1..], count - 1) { all.push([first] + rest) }
  }

  all
}

// Returns every set of `count` rows that could count toward the step, if it ended in time.
fn countable(way: Way, step: Step, rows: [Row], count: Int) -> List<List<Int>> {
  var positions = List<Int>()
  for at in way.next..rows.size {
    if step.grace is some(days) and rows[at].day <= way.day + days { continue }
    if step.filter.picks(rows[at]) { positions.push(at) }
  }

  choices(positions, count).filter(chosen => {
    sources = Set.of(chosen.map(at => rows[at].reporter()))
    not step.is_independent or (not sources.has("") and sources.size == count)
  })
}

fn extensions(way: Way, step: Step, rows: [Row], until: Int) -> List<Way> {
  if step.silence is some(days) {
    end = way.day + days
    is_broken = rows[way.next..].any(row => row.day <= end and step.filter.picks(row))
    if is_broken or end > until { return [] }
    return [Way { cited: way.cited + [[]], day: end, next: rows.count(row => row.day <= end) }]
  }

  var ways = List<Way>()
  for chosen in countable(way, step, rows, step.count) {
    last = chosen[step.count - 1]
    (first_day, last_day) = (rows[chosen[0]].day, rows[last].day)
    if step.window is some(days) and last_day > first_day + days { continue }
    if step.deadline is some(days) and last_day > way.day + days { continue }
    ways.push(Way { cited: way.cited + [chosen], day: last_day, next: last + 1 })
  }

  ways
}

// Returns every way to meet the steps that uses no row before `from`.
fn ways_to_meet(steps: [Step], rows: [Row], from: Int, until: Int) -> List<Way> {
  var ways: List<Way> = [Way { cited: [], day: 0, next: from }]
  for step in steps {
    ways = ways.flat_map(way => extensions(way, step, rows, until))
  }

  ways
}

// Of the ways that end first, returns the one that a proposal cites.
fn next_match(rule: Rule, rows: [Row], from: Int, until: Int) -> Way? {
  var ways = ways_to_meet(rule.steps, rows, from, until)
  ways.retain(way => not rows[way.positions()[0]..way.next].any(row => rule.cancels(row)))

  // A final silence is counted from the earliest event that it can be. Otherwise the latest events
  // are cited, starting from the end.
  first = try ways.map(way => (way.day, way.positions().max() else 0)).min()
  ways.retain(way => (way.day, way.positions().max() else 0) == first)
  ways.max_by(way => way.positions().reversed())
}

fn matches(rule: Rule, rows: [Row], until: Int) -> List<Way> {
  var found = List<Way>()
  while next_match(rule, rows, found.last()?.next else 0, until) is some(way) { found.push(way) }
  found
}

fn settled(rule: Rule, way: Way, rows: [Row]) -> Settled? {
  ends_in_silence = rule.steps[rule.steps.size - 1].silence is not none
  for at, row in rows {
    is_after = if ends_in_silence {
      row.day >= way.day
    } else {
      way.positions().all(cited => cited < at)
    }

    fitting = rule.done_by.filter(each => each.filter.picks(row))
    covers = fitting.any(each => each.cover is some(days) and row.day <= way.day <= row.day + days)
    if covers or (is_after and fitting.size > 0) {
      return Settled { outcome: "done", line: row.line }
    }

    if is_after and rule.dropped_by.any(filter => filter.picks(row)) {
      return Settled { outcome: "dropped", line: row.line }
    }
  }

  none
}

// A repaired time may lie between two midnights, so a place counts in half days, and then by line.
fn Row.place(self) -> (Int, Int) { (2 * @day, @line) }

// Returns the half days that a bad row could be repaired to. If it has no time, it could also lie
// in the part of a silence that's still to come.
fn Case.half_days(self, row: Row) -> List<Int> {
  if not @has_bad_time(row) {
    return if row.day <= @until { [2 * row.day] } else { [] }
  }

  var all = List<Int>()
  for half in 0..=2 * (@until + 1) {
    if half % 2 == 0 or not @has_bare_dates { all.push(half) }
  }

  all
}

// A blank row or a footer has at most one cell filled, and no good time, account or kind.
fn Case.is_blank_or_footer(self, row: Row) -> Bool {
  others = [row.id, row.source, row.category, row.note, row.serial].count(cell => cell != "")
  Cell.all.size - row.blank.size + others <= 1
    and @has_bad_time(row)
    and row.garbled.has(:account)
    and row.garbled.has(:kind)
}

// Returns each place at which a bad row could be repaired to an event of this account that the
// filter picks out, and whose id hasn't come before. An id only tells that if the account is given.
fn Case.repairs(self, account: Str, filter: Filter) -> List<(Int, Int)> {
  good = @rows.filter(row => not @is_bad(row) and row.account == account and row.id != "")
  var places = List<(Int, Int)>()
  for row in @rows {
    if not @is_bad(row) or @is_blank_or_footer(row) { continue }
    if row.account != account and not row.garbled.has(:account) { continue }
    for kind in ["report", "warning", "fixed"] {
      if kind != row.kind and not row.garbled.has(:kind) { continue }
      if not filter.picks(Row { ..row, kind }) { continue }
      copies = good.filter(
        other => not row.garbled.has(:account) and other.id == row.id and other.kind == kind
      )
      for half in @half_days(row) {
        if copies.all(other => other.place() > (half, row.line)) { places.push((half, row.line)) }
      }
    }
  }

  places
}

// Returns whether some repair would break or cancel a silence that these steps have met, or come to
// next.
pub fn Case.withholds(self, account: Str, rule: Str, lines: [List<Int>]) -> Bool {
  var start = (0, 0)
  for index, step in @rule_named(rule).steps.first_items(lines.size + 1) {
    if step.silence is some(days) {
      end = (start.0 + 2 * days, Int.max_value())
      places =
        ([step.filter] + @rule_named(rule).unless).flat_map(filter => @repairs(account, filter))
      if places.any(place => start < place <= end) { return true }
      start = end
    } else if index < lines.size {
      for line in lines[index] { start = @rows[line - 2].place() }
    }
  }

  false
}

pub fn Case.proposals(self) -> List<Proposed> {
  @matched().filter(each => not @withholds(each.account, each.rule, each.lines))
}

// These include the proposals that are withheld.
pub fn Case.matched(self) -> List<Proposed> {
  var proposed = List<Proposed>()
  for account in accounts {
    rows = @history(account)
    for rule in @rules {
      for way in matches(rule, rows, @until) {
        proposed.push(Proposed {
          day: way.day,
          account,
          rule: rule.name,
          lines: way.lines(rows),
          settled: settled(rule, way, rows),
        })
      }
    }
  }

  proposed.sorted_by(each => each.day)
}

pub fn Case.is_forecast(self, proposed: Proposed) -> Bool {
  ends_in_silence = @rule_named(proposed.rule).steps.last()?.silence is not none
  is_day_running = proposed.day == today or (proposed.day == @until and not @has_bare_until)
  proposed.day > today or (@has_bare_dates and ends_in_silence and is_day_running)
}

pub data Task {
  account: Text,
  action: Text,
  open: Int,
  since: Int,
  due: Int?,
  shown: List<Proposed>,
}

pub fn Case.tasks(self) -> List<Task> {
  open = @proposals().filter(each => each.settled is none and not @is_forecast(each))
  var tasks = List<Task>()
  for account in accounts {
    for action in actions {
      own = open.filter(each => each.account == account and @rule_named(each.rule).action == action)
      tasks.push(Task {
        account,
        action,
        open: own.size,
        since: own.map(each => each.day).min() else continue,
        due: own
          .filter_map(each => @rule_named(each.rule).due_in.map(days => each.day + days))
          .min(),
        shown: @rules.flat_map(
          rule => copy own.filter(each => each.rule == rule.name).last_items(1)
        ),
      })
    }
  }

  // The sort is stable, so ties stay in order of account and action.
  tasks.sorted_by(task => (task.due else Int.max_value(), task.since))
}

// An open partial match, with the lines that count toward its next step, and what that still takes.
pub data Waiting {
  account: Text,
  rule: Text,
  lines: List<List<Int>>,
  counted: List<Int> = [],
  needed: Int = 0,
  after: Int? = none,
  end: Int? = none,
}

// The fewer events a step needs, or the sooner its silence ends, the nearer it is to being met.
fn Waiting.distance(self) -> Int {
  if @needed > 0 { @needed } else { @end else panic("a silence has an end") }
}

// Of those that are equally near, the one with the lowest rank is shown. That's the one with the
// latest end that isn't in its grace period, or else the one whose grace ends first.
fn Waiting.rank(self) -> (Bool, Int) {
  end = @end else return (false, 0)
  if @after is some(after) { (true, after) } else { (false, -end) }
}

// Returns each way in which the step could still be met after `until`, following `way`.
fn openings(begun: Waiting, way: Way, step: Step, rows: [Row], until: Int) -> List<Waiting> {
  if step.silence is some(days) {
    is_over = way.day + days <= until or rows[way.next..].any(row => step.filter.picks(row))
    return if is_over { [] } else { [Waiting { ..begun, end: way.day + days }] }
  }

  var open = List<Waiting>()
  for count in 0..step.count {
    for chosen in countable(way, step, rows, count) {
      var ends = List<Int>()
      if step.deadline is some(days) { ends.push(way.day + days) }
      if step.window is some(days) and count > 0 { ends.push(rows[chosen[0]].day + days) }
      if ends.any(end => end <= until) { continue }
      open.push(Waiting {
        ..begun,
        counted: chosen.map(at => rows[at].line),
        needed: step.count - count,
        after: if step.grace is some(days) and way.day + days > until {
          way.day + days
        } else {
          none
        },
        end: ends.min(),
      })
    }
  }

  open
}

// Returns the open partial matches that have met the most steps, are nearest to meeting the next,
// and rank best.
fn furthest(rule: Rule, account: Str, rows: [Row], until: Int) -> List<Waiting> {
  used_up = matches(rule, rows, until).last()?.next else 0
  from = max(used_up, (rows.find_last_where(row => rule.cancels(row)) else -1) + 1)
  for index, step in reverse rule.steps {
    var open = ways_to_meet(rule.steps[..index], rows, from, until).flat_map(way => {
      openings(Waiting { account, rule: rule.name, lines: way.lines(rows) }, way, step, rows, until)
    })

    open.retain(each => index > 0 or each.counted.size > 0)
    nearest = open.map(each => each.distance()).min() else continue
    open.retain(each => each.distance() == nearest)
    best = open.map(each => each.rank()).min()
    return open.filter(each => each.rank() == best)
  }

  []
}

// For each account and rule that has an open partial match, returns those that may be shown.
pub fn Case.waiting(self) -> List<List<Waiting>> {
  accounts
    .flat_map(account => @rules.map(rule => furthest(rule, account, @history(account), @until)))
    .filter(open => not open.is_empty())
}
