// Reads the header of the events, and the cells of each row.
import unicode
import ./events { BadRow, Columns, Event, SkippedRow }
import ./moments

// Where each column is in a row.
pub type Layout {
  time: Size,
  account: Size,
  kind: Size,
  id: Size?,
  source: Size?,
  details: List<Size>,
}

// A good row may still be of a kind that the patterns don't declare.
pub type Row = good(Event) | bad(SkippedRow)

const standard_columns: List<Text> = ["time", "account", "kind", "id", "source"]

fn required_column(names: [Text], name: Str, line: Size) -> Size {
  names.find_where(each => each == name)
    else fail BadRow { line, message: "the header has no column called {name}" }
}

pub fn Layout.of(names: [Text], line: Size) -> Layout {
  var details = List<Size>()
  for index, name in names {
    if not standard_columns.has(name) { details.push(index) }
  }

  Layout {
    time: required_column(names, "time", line),
    account: required_column(names, "account", line),
    kind: required_column(names, "kind", line),
    id: names.find_where(name => name == "id"),
    source: names.find_where(name => name == "source"),
    details,
  }
}

// Only blank headings may be repeated, so those get names of their own. The others are in lower
// case, and can't clash with these.
fn heading(names: [Text], column: Size) -> Text {
  if names[column].is_empty() { "Column {column + 1}" } else { names[column] }
}

pub fn Layout.columns(self, names: [Text]) -> Columns {
  Columns {
    has_source: @source is not none,
    details: @details.map(column => heading(names, column)),
  }
}

fn cell(cells: [Text], column: Size?) -> Text {
  if column is some(index) { unicode.trim(cells[index]) } else { "" }
}

fn is_too_late(time: Moment, latest: Moment?) -> Bool { latest is some(limit) and time > limit }

fn why_time_is_bad(written: Str, moment: Moment?) -> Text {
  time = moment else return "expected {moments.expected_form}, not \"{written}\""
  "{moments.format(time)} is in the future, more than 24 hours after the present and any --until"
}

// A time after `latest` is bad. A bad row's reason is the first of its mistakes.
pub fn Layout.read(self, cells: [Text], line: Size, latest: Moment?) -> Row {
  written_time = cell(cells, @time)
  moment = moments.parse(written_time)
  time = if moment is some(at) and not is_too_late(at, latest) { at } else { none }
  has_bare_date = moments.is_bare_date(written_time)
  account = cell(cells, @account)
  kind = cell(cells, @kind).lower_ascii()
  id = cell(cells, @id)
  source = cell(cells, @source)
  reporter = unicode.name_key(source)
  details = @details.map(column => cell(cells, column))

  if time is some(good) and not account.is_empty() and not kind.is_empty() {
    return :good(Event {
      line,
      time: good,
      has_bare_date,
      account,
      kind,
      id,
      source,
      reporter,
      details,
    })
  }

  reason: Text = if time is none {
    why_time_is_bad(written_time, moment)
  } else if account.is_empty() {
    "the account is blank"
  } else {
    "the kind is blank"
  }

  :bad(SkippedRow {
    line,
    reason,
    fills_several_cells: cells.count(each => not unicode.trim(each).is_empty()) > 1,
    time,
    has_bare_date,
    account,
    kind,
    id,
    reporter,
    details,
  })
}
