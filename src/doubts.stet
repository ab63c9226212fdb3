// A skipped report would look like silence. This works out which silences each skipped row may have
// broken, by believing the cells that can be read, and letting the others be anything.
import time
import ./events { Event, EventFile, SkippedRow }
import ./parser { Patterns }
import ./rules { Filter }

// Where something comes in a replay: its time in microseconds, and then its line.
pub type Place = (Int, Int)

pub fn place_of(event: Event) -> Place { (event.time.micros(), event.line) }

// Returns the place that follows every row with this time.
pub fn last_place_at(moment: Moment) -> Place { (moment.micros(), Int.max_value()) }

// The places that a row could have, which include both of these.
pub data Span { earliest: Place, latest: Place }

// A step of a rule that needs silence, for one account, or for them all if that's blank.
pub data Target { rule: Text, step: Size, account: Text }

pub data Doubt { target: Target, span: Span }

data Complaint { account: Text, kind: Text, id: Text }

// Returns where each complaint first comes, of those that share an id with a skipped row.
fn first_sendings(file: EventFile) -> Map<Complaint, Place> {
  var ids = Set<Text>(), places = Map<Complaint, Place>()
  for row in file.skipped { ids.add(row.id) }
  for event in file.events {
    if event.id.is_empty() or not ids.has(event.id) { continue }
    complaint = Complaint { account: event.account, kind: event.kind, id: event.id }
    edit first = places.get_or_insert(complaint, place_of(event))
    if place_of(event) < first { first = place_of(event) }
  }

  places
}

fn span_of(row: SkippedRow, has_bare_dates: Bool) -> Span {
  moment = row.time
    else return Span { earliest: (Int.min_value(), 0), latest: (Int.max_value(), 0) }

  // Nothing says where a bare date falls among that day's times.
  (first, last) = if row.has_bare_date == has_bare_dates {
    (moment, moment)
  } else {
    day = time.date(moment).start_of_day()
    (day, day + 24h - 1us)
  }

  Span { earliest: (first.micros(), row.line), latest: (last.micros(), row.line) }
}

// Returns the last place that the row on this line could have, and still come before `other`.
fn last_place_before(other: Place, line: Size, has_bare_dates: Bool) -> Place {
  (micros, other_line) = other
  tick = if has_bare_dates { 24h } else { 1us }
  (if line < other_line { micros } else { micros - tick.micros() }, line)
}

// Returns the kinds that the row could have, and be picked out by the filter.
fn possible_kinds(row: SkippedRow, filter: Filter, declared: [Text]) -> List<Text> {
  if row.is_blank or not filter.conditions.all(each => each.holds_for(row.reporter, row.details)) {
    return []
  }

  filter.kinds.filter(kind => kind == row.kind or not declared.has(row.kind))
}

pub fn find(file: EventFile, patterns: Patterns) -> List<Doubt> {
  claim if file.skipped.is_empty() { result.is_empty() }

  if file.skipped.is_empty() { return [] }
  has_bare_dates = file.events.any(event => event.has_bare_date)
  sent = first_sendings(file)
  var doubts = List<Doubt>()
  for rule in patterns.rules {
    for index, step in rule.steps {
      if step.demand is not :silence(_) { continue }
      for row in file.skipped {
        for kind in possible_kinds(row, step.filter, patterns.kinds) {
          var span = span_of(row, has_bare_dates)

          // After a good row with its account and id, it would be a duplicate, and break nothing.
          if sent.get(Complaint { account: row.account, kind, id: row.id }) is some(first) {
            limit = last_place_before(first, row.line, has_bare_dates)
            if limit < span.earliest { continue }
            if limit < span.latest { span.latest = limit }
          }

          target = Target { rule: rule.name, step: index, account: row.account }
          doubts.push(Doubt { target, span })
        }
      }
    }
  }

  doubts
}
