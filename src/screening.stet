// Reads the desk's events from CSV, and refuses or skips the bad rows. That takes two steps, since
// the patterns can't be read without the columns, and only the patterns say which kinds are good.
import csv
import unicode
import ./events { BadRow, Columns, Event, EventFile, SkippedRow, have_one_form }
import ./rows { Layout }

// What becomes of a bad row.
pub type Policy = refuse | skip

// A file whose kinds haven't been checked. Only `finish` gives out its events.
pub type Draft {
  pub readonly policy: Policy,
  pub readonly columns: Columns,
  events: List<Event>,
  skipped: List<SkippedRow>,
}
  claim if @policy is :refuse { have_one_form(@events) and @skipped.is_empty() }

// A time after `latest` is bad. With :refuse, this stops at the first mistake in the file.
pub fn parse(text: Str, policy: Policy = :refuse, latest: Moment? = none) -> Draft {
  claim if succeeds { result.policy == policy }
  claim if succeeds and latest is some(limit) { result.has_none_after(limit) }

  {
    var reader = csv.named_reader(text, ',')
    reader.rename_columns(name => unicode.name_key(name))
    layout = Layout.of(reader.names, reader.line)
    var events = List<Event>(), skipped = List<SkippedRow>()
    while reader.next() {
      match (policy, layout.read(reader.row, reader.line, latest)) {
        (:refuse, :bad(row)) => fail refusal(row)
        (:refuse, :good(event)) => {
          check_form(event, events)
          events.push(event)
        }
        (:skip, :bad(row)) => skipped.push(row)

        // It may yet be skipped for its kind, and then its form won't matter.
        (:skip, :good(event)) => events.push(event)
      }
    }

    Draft { policy, columns: layout.columns(reader.names), events, skipped }
  } catch csv.ParseError(e) {
    fail BadRow { line: e.line, message: "{e.kind.message()}" }
  }
}

// A misspelled report would look like silence, so each event has to be of a declared kind. The
// skipped rows go to `on_skipped` even if the rest are then refused.
pub fn Draft.finish(take self, declared: [Text], on_skipped: fn([SkippedRow])) -> EventFile {
  claim succeeds == (old self).is_acceptable(declared)
  claim if succeeds { (old self).leads_to(result, declared) }
  claim if succeeds {
    have_one_form(result.events) and are_declared(result.events, declared)
  }

  Draft { policy, columns, events, skipped } = take self
  var file = EventFile { columns, events, skipped }
  match policy {
    :refuse => check_kinds(file.events, declared)
    :skip => {
      skip_undeclared(edit file, declared)
      on_skipped(file.skipped)
      for event in file.events { check_form(event, file.events) }
    }
  }

  file
}

fn refusal(row: SkippedRow) -> BadRow { BadRow { line: row.line, message: row.reason } }

fn form_of(event: Event) -> Str {
  if event.has_bare_date { "a bare date" } else { "a time of day" }
}

// The first event that's kept sets the form for the others.
fn check_form(event: Event, kept: [Event]) {
  first = kept.first() else return
  if event.has_bare_date == first.has_bare_date { return }
  message =
    "this row has {form_of(event)}, but line {first.line} has {form_of(first)}, so the order"
      + " of a day's events can't be known. Give every row a time of day, or none"
  fail BadRow { line: event.line, message }
}

fn undeclared(event: Event) -> SkippedRow {
  Event { line, time, has_bare_date, account, kind, id, reporter, details, .. } = event
  reason = "the patterns' \"events\" line doesn't list the kind \"{kind}\""
  SkippedRow { line, reason, time, has_bare_date, account, kind, id, reporter, details }
}

fn check_kinds(events: [Event], declared: [Text]) {
  if events.first_where(event => not declared.has(event.kind)) is some(event) {
    fail refusal(undeclared(event))
  }
}

fn skip_undeclared(edit file: EventFile, declared: [Text]) {
  claim is_sifted_from(file, old file.events, old file.skipped, declared)

  for event in file.events {
    if not declared.has(event.kind) { file.skipped.push(undeclared(event)) }
  }

  file.events.retain(event => declared.has(event.kind))
  file.skipped.sort_by_int(row => row.line)
}

pub spec fn are_declared(events: [Event], declared: [Text]) -> Bool {
  every event in events { declared.has(event.kind) }
}

pub spec fn Draft.has_none_after(self, limit: Moment) -> Bool {
  every event in @events { event.time <= limit }
}

pub spec fn Draft.is_acceptable(self, declared: [Text]) -> Bool {
  match @policy {
    :refuse => are_declared(@events, declared)
    :skip => have_one_form(@events.filter(event => declared.has(event.kind)))
  }
}

pub spec fn Draft.leads_to(self, file: EventFile, declared: [Text]) -> Bool {
  match @policy {
    :refuse => file.columns == @columns and file.events == @events and file.skipped.is_empty()
    :skip => is_sifted_from(file, @events, @skipped, declared)
  }
}

// Just the events of undeclared kinds have joined the skipped rows, each once and in its place.
spec fn is_sifted_from(
  file: EventFile,
  events: [Event],
  skipped: [SkippedRow],
  declared: [Text],
) -> Bool {
  file.events == events.filter(event => declared.has(event.kind))
    and is_permutation(
      file.skipped,
      skipped
        + events.filter(event => not declared.has(event.kind)).map(event => undeclared(event)),
    )
    and every i in 1..file.skipped.size { file.skipped[i - 1].line <= file.skipped[i].line }
}
