// A skipped report would look like silence. This works out which silences each skipped row may have
// broken or canceled, by believing the cells that can be read, and letting the others be anything.
import time
import ./events { Event, EventFile, SkippedRow }
import ./parser { Patterns }
import ./rules { Filter, Rule, Step }

// Where something comes in a replay: its time in microseconds, and then its line.
pub type Place = (Int, Int)

pub fn place_of(event: Event) -> Place { (event.time.micros(), event.line) }

// Returns the place that follows every row with this time.
pub fn last_place_at(moment: Moment) -> Place { (moment.micros(), Int.max_value()) }

// The places that a row could have, which include both of these.
pub data Span { earliest: Place, latest: Place }

// A step of a rule that needs silence, for one account, or for them all if that's blank.
pub data Target { rule: Text, step: Size, account: Text }

pub data Doubt { target: Target, span: Span }

data Complaint { account: Text, kind: Text, id: Text }

// Returns where each complaint first comes, of those that share an id with a skipped row.
fn first_sendings(file: EventFile) -> Map<Complaint, Place> {
  claim every complaint, _ in result {
    complaint.id != "" and any event in file.events { event.id == complaint.id }
  }

  var ids = Set<Text>(), places = Map<Complaint, Place>()
  for row in file.skipped { ids.add(row.id) }
  for event in file.events {
    if event.id.is_empty() or not ids.has(event.id) { continue }
    complaint = Complaint { account: event.account, kind: event.kind, id: event.id }
    edit first = places.get_or_insert(complaint, place_of(event))
    if place_of(event) < first { first = place_of(event) }
  }

  places
}

fn span_of(row: SkippedRow, has_bare_dates: Bool) -> Span {
  moment = row.time
    else return Span { earliest: (Int.min_value(), 0), latest: (Int.max_value(), 0) }

  // Nothing says where a bare date falls among that day's times.
  (first, last) = if row.has_bare_date == has_bare_dates {
    (moment, moment)
  } else {
    day = time.date(moment).start_of_day()
    (day, day + 24h - 1us)
  }

  Span { earliest: (first.micros(), row.line), latest: (last.micros(), row.line) }
}

// Returns the last place that the row on this line could have, and still come before `other`.
fn last_place_before(other: Place, line: Size, has_bare_dates: Bool) -> Place {
  (micros, other_line) = other
  tick = if has_bare_dates { 24h } else { 1us }
  (if line < other_line { micros } else { micros - tick.micros() }, line)
}

// Returns the kinds that the row could have, and be picked out by the filter.
fn possible_kinds(row: SkippedRow, filter: Filter, declared: [Text]) -> List<Text> {
  if row.is_blank_or_footer(declared)
      or not filter.conditions.all(each => each.holds_for(row.reporter, row.details)) {
    return []
  }

  filter.kinds.filter(kind => kind == row.kind or not declared.has(row.kind))
}

// Returns the kinds with which the row would break this step's silence, or cancel the rule.
fn harmful_kinds(row: SkippedRow, rule: Rule, step: Step, declared: [Text]) -> List<Text> {
  claim every filter in [step.filter] + rule.unless {
    every kind in possible_kinds(row, filter, declared) { result.has(kind) }
  }

  var kinds = possible_kinds(row, step.filter, declared)
  for filter in rule.unless { kinds.append(possible_kinds(row, filter, declared)) }
  kinds
}

// The row could be repaired to this event, in the same form as the good rows, and none of those
// has its id.
pub spec fn is_new_repair(
  event: Event,
  row: SkippedRow,
  file: EventFile,
  declared: [Text],
) -> Bool {
  not row.is_blank_or_footer(declared)
    and (if row.time is some(moment) {
      event.time == moment and row.has_bare_date == any good in file.events { good.has_bare_date }
    })
    and (row.account == "" or event.account == row.account)
    and (not declared.has(row.kind) or event.kind == row.kind)
    and event.line == row.line
    and event.reporter == row.reporter
    and event.details == row.details
    and every good in file.events { good.id == "" or good.id != row.id }
}

pub spec fn Span.has(self, place: Place) -> Bool { @earliest <= place <= @latest }

// Returns the places at which the row could be an event of this kind, and not a duplicate, as it
// would be after a good row with its account and id.
fn span_as(row: SkippedRow, kind: Str, sent: Map<Complaint, Place>, has_bare_dates: Bool) -> Span? {
  span = span_of(row, has_bare_dates)
  first = sent.get(Complaint { account: row.account, kind, id: row.id }) else return span
  limit = last_place_before(first, row.line, has_bare_dates)
  if limit < span.earliest { return none }
  if limit < span.latest { Span { ..span, latest: limit } } else { span }
}

spec fn miss_no_repair_at_step(
  doubts: [Doubt],
  rule: Rule,
  step: Int,
  row: SkippedRow,
  file: EventFile,
  declared: [Text],
) -> Bool {
  0 <= step < rule.steps.size and every event: Event {
    if is_new_repair(event, row, file, declared)
        and rule.steps[step].demand is :silence(_)
        and (rule.steps[step].filter.matches(event) or rule.is_canceled_by(event)) {
      any doubt in doubts {
        doubt.target.rule == rule.name
          and doubt.target.step == step
          and doubt.target.account == row.account
          and doubt.span.has(place_of(event))
      }
    }
  }
}

// However a skipped row is repaired, a doubt has its place, for each silence that it could break or
// cancel.
pub spec fn miss_no_repair(doubts: [Doubt], file: EventFile, patterns: Patterns) -> Bool {
  miss_no_repair_of_rows(doubts, file.skipped, file, patterns)
}

spec fn miss_no_repair_of_rows(
  doubts: [Doubt],
  rows: [SkippedRow],
  file: EventFile,
  patterns: Patterns,
) -> Bool {
  every row in rows {
    miss_no_repair_in_rules(doubts, patterns.rules, row, file, patterns.kinds)
  }
}

spec fn miss_no_repair_in_rules(
  doubts: [Doubt],
  rules: [Rule],
  row: SkippedRow,
  file: EventFile,
  declared: [Text],
) -> Bool {
  every rule in rules {
    every step in 0..rule.steps.size {
      miss_no_repair_at_step(doubts, rule, step, row, file, declared)
    }
  }
}

pub fn find(file: EventFile, patterns: Patterns) -> List<Doubt> {
  claim if file.skipped.is_empty() { result.is_empty() }
  claim miss_no_repair(result, file, patterns)

  if file.skipped.is_empty() { return [] }
  has_bare_dates = file.has_bare_dates()
  sent = first_sendings(file)
  var doubts = List<Doubt>()
  for at, row in file.skipped {
    invariant miss_no_repair_of_rows(doubts, file.skipped[..at], file, patterns)

    for done, rule in patterns.rules {
      invariant miss_no_repair_of_rows(doubts, file.skipped[..at], file, patterns)
      invariant miss_no_repair_in_rules(doubts, patterns.rules[..done], row, file, patterns.kinds)

      for index, step in rule.steps {
        invariant miss_no_repair_of_rows(doubts, file.skipped[..at], file, patterns)
        invariant miss_no_repair_in_rules(doubts, patterns.rules[..done], row, file, patterns.kinds)
        invariant every i in 0..index {
          miss_no_repair_at_step(doubts, rule, i, row, file, patterns.kinds)
        }

        if step.demand is not :silence(_) { continue }
        target = Target { rule: rule.name, step: index, account: row.account }
        spans = harmful_kinds(row, rule, step, patterns.kinds)
          .filter_map(kind => span_as(row, kind, sent, has_bare_dates))

        // A row's spans all start together, so the longest has the others in it.
        span = spans.max_by(each => each.latest) else continue
        prove miss_no_repair_at_step(
          [Doubt { target, span }],
          rule,
          index,
          row,
          file,
          patterns.kinds,
        )
        doubts.push(Doubt { target, span })
      }
    }
  }

  doubts
}
