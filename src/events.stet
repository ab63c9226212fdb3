// Reads the desk's events from CSV.
import csv
import unicode
import ./rows { Layout }

pub data Event {
  line: Size,  // where its row starts in the file
  time: Moment,
  has_bare_date: Bool = false,  // its row gives no time of day, so `time` is the day's start
  account: Text,
  kind: Text,
  id: Text = "",
  source: Text = "",
  reporter: Text = "",       // the source, in the form in which sources are compared
  details: List<Text> = [],  // one for each of the file's detail columns
}

// The columns that a pattern can refer to.
pub data Columns { has_source: Bool = true, details: List<Text> = [] }

pub data EventFile { columns: Columns, events: List<Event>, skipped: List<SkippedRow> }

pub data BadRow { line: Size, message: Text }

// A bad row that was set aside, with as much of an event as it gives.
pub data SkippedRow {
  line: Size,
  reason: Text,
  fills_several_cells: Bool = true,
  time: Moment?,  // none if it's bad
  has_bare_date: Bool,
  account: Text,
  kind: Text,
  id: Text,
  reporter: Text,
  details: List<Text>,
}

// A blank row or a footer has nothing to suggest that it was meant as an event.
pub fn SkippedRow.is_blank_or_footer(self, declared: [Text]) -> Bool {
  not @fills_several_cells and @time is none and @account.is_empty() and not declared.has(@kind)
}

// Nothing says where a bare date falls among that day's times, so the two can't be put in order.
pub spec fn have_one_form(events: [Event]) -> Bool {
  every a in events {
    every b in events { a.has_bare_date == b.has_bare_date }
  }
}

fn form_of(event: Event) -> Str {
  if event.has_bare_date { "a bare date" } else { "a time of day" }
}

fn mixed_forms(first: Event, event: Event) -> BadRow {
  message =
    "this row has {form_of(event)}, but line {first.line} has {form_of(first)}, so the order"
      + " of a day's events can't be known. Give every row a time of day, or none"
  BadRow { line: event.line, message }
}

fn read_rows(text: Str, skip_bad: Bool, latest: Moment?) -> EventFile {
  claim if succeeds and not skip_bad { have_one_form(result.events) and result.skipped.is_empty() }
  claim if succeeds and latest is some(limit) {
    every event in result.events { event.time <= limit }
  }

  var reader = csv.named_reader(text, ',')
  reader.rename_columns(name => unicode.name_key(name))
  layout = Layout.of(reader.names, reader.line)
  var events = List<Event>(), skipped = List<SkippedRow>()
  while reader.next() {
    event = match layout.read(reader.row, reader.line, latest) {
      :good(good) => good
      :bad(row) => {
        if not skip_bad { fail BadRow { line: row.line, message: row.reason } }
        skipped.push(row)
        continue
      }
    }

    if not skip_bad
        and events.first() is some(first)
        and first.has_bare_date != event.has_bare_date {
      fail mixed_forms(first, event)
    }

    events.push(event)
  }

  EventFile { columns: layout.columns(reader.names), events, skipped }
}

// One bad row refuses the whole file, unless `skip_bad` sets it aside. In that case the forms of
// the times can't be compared until the kinds are known, so call `skip_undeclared` and
// `check_forms`. A time after `latest` is bad.
pub fn parse(text: Str, skip_bad: Bool = false, latest: Moment? = none) -> EventFile {
  claim if succeeds and not skip_bad { have_one_form(result.events) and result.skipped.is_empty() }
  claim if succeeds and latest is some(limit) {
    every event in result.events { event.time <= limit }
  }

  read_rows(text, skip_bad, latest) catch csv.ParseError(e) {
    fail BadRow { line: e.line, message: "{e.kind.message()}" }
  }
}

fn undeclared(event: Event) -> SkippedRow {
  Event { line, time, has_bare_date, account, kind, id, reporter, details, .. } = event
  reason = "the patterns' \"events\" line doesn't list the kind \"{kind}\""
  SkippedRow { line, reason, time, has_bare_date, account, kind, id, reporter, details }
}

// A misspelled report would look like silence, so each event has to be of a declared kind.
pub fn EventFile.check_kinds(self, declared: [Text]) {
  claim succeeds == every event in @events { declared.has(event.kind) }

  if @events.first_where(event => not declared.has(event.kind)) is some(event) {
    fail BadRow { line: event.line, message: undeclared(event).reason }
  }
}

// Just the events of undeclared kinds have joined the skipped rows, and each of them once.
pub spec fn EventFile.is_sifted_from(self, given: EventFile, declared: [Text]) -> Bool {
  @events == given.events.filter(event => declared.has(event.kind))
    and is_permutation(
      @skipped,
      given.skipped + given.events
        .filter(event => not declared.has(event.kind))
        .map(event => undeclared(event)),
    )
    and every i in 1..@skipped.size { @skipped[i - 1].line <= @skipped[i].line }
}

// Sets aside the events that `check_kinds` would refuse. The skipped rows stay in the file's order.
pub fn EventFile.skip_undeclared(edit self, declared: [Text]) {
  claim @is_sifted_from(old self, declared)

  for event in @events {
    if not declared.has(event.kind) { @skipped.push(undeclared(event)) }
  }

  @events.retain(event => declared.has(event.kind))
  @skipped.sort_by_int(row => row.line)
}

pub fn EventFile.has_bare_dates(self) -> Bool { @events.any(event => event.has_bare_date) }

pub fn EventFile.check_forms(self) {
  claim succeeds == have_one_form(@events)

  first = @events.first() else return
  if @events.first_where(event => event.has_bare_date != first.has_bare_date) is some(event) {
    fail mixed_forms(first, event)
  }
}
