// Reads the desk's events from CSV.
import csv
import unicode
import ./moments

pub data Event {
  line: Size,  // where its row starts in the file
  time: Moment,
  has_bare_date: Bool = false,  // its row gives no time of day, so `time` is the day's start
  account: Text,
  kind: Text,
  id: Text = "",
  source: Text = "",
  reporter: Text = "",       // the source, in the form in which sources are compared
  details: List<Text> = [],  // one for each of the file's detail columns
}

// The columns that a pattern can refer to.
pub data Columns { has_source: Bool = true, details: List<Text> = [] }

pub data EventFile { columns: Columns, events: List<Event>, skipped: List<SkippedRow> }

pub data BadRow { line: Size, message: Text }

// A bad row that was set aside, with as much of an event as it gives.
pub data SkippedRow {
  line: Size,
  reason: Text,
  is_sparse: Bool = false,  // at most one of its cells is filled
  time: Moment?,            // none if it's bad
  has_bare_date: Bool,
  account: Text,
  kind: Text,
  id: Text,
  reporter: Text,
  details: List<Text>,
}

// A blank row or a footer has nothing to suggest that it was meant as an event.
pub fn SkippedRow.is_filler(self, declared: [Text]) -> Bool {
  @is_sparse and @time is none and @account.is_empty() and not declared.has(@kind)
}

// Nothing says where a bare date falls among that day's times, so the two can't be put in order.
pub spec fn have_one_form(events: [Event]) -> Bool {
  every a in events {
    every b in events { a.has_bare_date == b.has_bare_date }
  }
}

// Where each column is in a row.
data Layout { time: Size, account: Size, kind: Size, id: Size?, source: Size?, details: List<Size> }

const standard_columns: List<Text> = ["time", "account", "kind", "id", "source"]

fn required_column(names: [Text], name: Str, line: Size) -> Size {
  names.find_where(each => each == name)
    else fail BadRow { line, message: "the header has no column called {name}" }
}

fn Layout.of(names: [Text], line: Size) -> Layout {
  var details = List<Size>()
  for index, name in names {
    if not standard_columns.has(name) { details.push(index) }
  }

  Layout {
    time: required_column(names, "time", line),
    account: required_column(names, "account", line),
    kind: required_column(names, "kind", line),
    id: names.find_where(name => name == "id"),
    source: names.find_where(name => name == "source"),
    details,
  }
}

fn cell(row: [Text], column: Size?) -> Text {
  if column is some(index) { unicode.trim(row[index]) } else { "" }
}

fn is_too_late(time: Moment, latest: Moment?) -> Bool { latest is some(limit) and time > limit }

fn Layout.event(self, row: [Text], line: Size, latest: Moment?) -> Event {
  written_time = cell(row, @time)
  time = moments.parse(written_time)
    else fail BadRow { line, message: "expected {moments.expected_form}, not \"{written_time}\"" }
  if is_too_late(time, latest) {
    how_far = "more than 24 hours after the present and any --until"
    fail BadRow { line, message: "{moments.format(time)} is in the future, {how_far}" }
  }

  account = cell(row, @account)
  if account.is_empty() { fail BadRow { line, message: "the account is blank" } }
  kind = cell(row, @kind).lower_ascii()
  if kind.is_empty() { fail BadRow { line, message: "the kind is blank" } }
  source = cell(row, @source)

  Event {
    line,
    time,
    has_bare_date: moments.is_bare_date(written_time),
    account,
    kind,
    id: cell(row, @id),
    reporter: unicode.name_key(source),
    source,
    details: @details.map(column => cell(row, column)),
  }
}

fn Layout.skipped_row(self, row: [Text], bad: BadRow, latest: Moment?) -> SkippedRow {
  written_time = cell(row, @time)
  SkippedRow {
    line: bad.line,
    reason: bad.message,
    is_sparse: row.count(each => not unicode.trim(each).is_empty()) <= 1,
    time: if moments.parse(written_time) is some(time) and not is_too_late(time, latest) {
      time
    } else {
      none
    },
    has_bare_date: moments.is_bare_date(written_time),
    account: cell(row, @account),
    kind: cell(row, @kind).lower_ascii(),
    id: cell(row, @id),
    reporter: unicode.name_key(cell(row, @source)),
    details: @details.map(column => cell(row, column)),
  }
}

// Only blank headings may be repeated, so those get names of their own. The others are in lower
// case, and can't clash with these.
fn heading(names: [Text], column: Size) -> Text {
  if names[column].is_empty() { "Column {column + 1}" } else { names[column] }
}

fn form_of(event: Event) -> Str {
  if event.has_bare_date { "a bare date" } else { "a time of day" }
}

fn mixed_forms(first: Event, event: Event) -> BadRow {
  message =
    "this row has {form_of(event)}, but line {first.line} has {form_of(first)}, so the order"
      + " of a day's events can't be known. Give every row a time of day, or none"
  BadRow { line: event.line, message }
}

fn read_rows(text: Str, skip_bad: Bool, latest: Moment?) -> EventFile {
  claim if succeeds and not skip_bad { have_one_form(result.events) and result.skipped.is_empty() }
  claim if succeeds and latest is some(limit) {
    every event in result.events { event.time <= limit }
  }

  var reader = csv.named_reader(text, ',')
  reader.rename_columns(name => unicode.name_key(name))
  layout = Layout.of(reader.names, reader.line)
  var events = List<Event>(), skipped = List<SkippedRow>()
  while reader.next() {
    event = layout.event(reader.row, reader.line, latest) catch bad {
      if not skip_bad { fail bad }
      skipped.push(layout.skipped_row(reader.row, bad, latest))
      continue
    }

    if not skip_bad
        and events.first() is some(first)
        and first.has_bare_date != event.has_bare_date {
      fail mixed_forms(first, event)
    }

    events.push(event)
  }

  EventFile {
    columns: Columns {
      has_source: layout.source is not none,
      details: layout.details.map(column => heading(reader.names, column)),
    },
    events,
    skipped,
  }
}

// One bad row refuses the whole file, unless `skip_bad` sets it aside. In that case the forms of
// the times can't be compared until the kinds are known, so call `skip_undeclared` and
// `check_forms`. A time after `latest` is bad.
pub fn parse(text: Str, skip_bad: Bool = false, latest: Moment? = none) -> EventFile {
  claim if succeeds and not skip_bad { have_one_form(result.events) and result.skipped.is_empty() }
  claim if succeeds and latest is some(limit) {
    every event in result.events { event.time <= limit }
  }

  read_rows(text, skip_bad, latest) catch csv.ParseError(e) {
    fail BadRow { line: e.line, message: "{e.kind.message()}" }
  }
}

fn undeclared(event: Event) -> SkippedRow {
  Event { line, time, has_bare_date, account, kind, id, reporter, details, .. } = event
  reason = "the patterns' \"events\" line doesn't list the kind \"{kind}\""
  SkippedRow { line, reason, time, has_bare_date, account, kind, id, reporter, details }
}

// A misspelled report would look like silence, so each event has to be of a declared kind.
pub fn EventFile.check_kinds(self, declared: [Text]) {
  claim succeeds == every event in @events { declared.has(event.kind) }

  if @events.first_where(event => not declared.has(event.kind)) is some(event) {
    fail BadRow { line: event.line, message: undeclared(event).reason }
  }
}

// Just the events of undeclared kinds have joined the skipped rows, and each of them once.
pub spec fn EventFile.is_sifted_from(self, given: EventFile, declared: [Text]) -> Bool {
  @events == given.events.filter(event => declared.has(event.kind))
    and is_permutation(
      @skipped,
      given.skipped + given.events
        .filter(event => not declared.has(event.kind))
        .map(event => undeclared(event)),
    )
    and every i in 1..@skipped.size { @skipped[i - 1].line <= @skipped[i].line }
}

// Sets aside the events that `check_kinds` would refuse. The skipped rows stay in the file's order.
pub fn EventFile.skip_undeclared(edit self, declared: [Text]) {
  claim @is_sifted_from(old self, declared)

  for event in @events {
    if not declared.has(event.kind) { @skipped.push(undeclared(event)) }
  }

  @events.retain(event => declared.has(event.kind))
  @skipped.sort_by_int(row => row.line)
}

pub fn EventFile.has_bare_dates(self) -> Bool { @events.any(event => event.has_bare_date) }

pub fn EventFile.check_forms(self) {
  claim succeeds == have_one_form(@events)

  first = @events.first() else return
  if @events.first_where(event => event.has_bare_date != first.has_bare_date) is some(event) {
    fail mixed_forms(first, event)
  }
}
