import ./moments

// Other modules' tests read their events with this.
pub fn good_file(text: Str) -> EventFile {
  parse(text).finish(["report", "warning", "fixed"], _ => {})
}

test "columns are found by name, and the others are details" {
  file =
    parse("Category, Kind ,source,account,id,time\nspam, Report ,SpamCop, A-1 ,r1,1970-01-02\n")
  expect file.columns == Columns { has_source: true, details: ["category"] }
  expect file.events == [
    Event {
      line: 2,
      time: Moment.epoch() + 24h,
      has_bare_date: true,
      account: "A-1",
      kind: "report",
      id: "r1",
      source: "SpamCop",
      reporter: "spamcop",
      details: ["spam"],
    },
  ]
}

test "a column with no heading is named by its place" {
  expect parse("time,account,,kind, \n").columns.details == ["Column 3", "Column 5"]
}

test "only the time, the account and the kind are needed" {
  file = parse("time,account,kind\n1970-01-01,a,report\n")
  expect not file.columns.has_source
  expect file.events
    == [Event { line: 2, time: Moment.epoch(), has_bare_date: true, account: "a", kind: "report" }]
}

test "line numbers count blank lines and the line breaks in a cell" {
  file = parse("time,account,kind,note\r\n\r\n2027-01-01,a,b,\"x\ny\"\r\n2027-01-01,a,b,z\r\n")
  expect file.events.map(event => event.line) == [3, 5]
}

fn problem(text: Str) -> Text {
  _ = parse(text) catch e { return "{e.line}: {e.message}" }
  "none"
}

test problem {
  ""                                         => "1: the header has no column called time"
  "time,kind\n"                              => "1: the header has no column called account"
  "time,account,kind\n"                      => "none"
  "time,account,kind\n2027-01-01, ,report"   => "2: the account is blank"
  "time,account,kind\n2027-01-01,a,"         => "2: the kind is blank"
  "time,account,kind\n2027-01-01,a,\"report" => "2: a quote isn't closed"
  "time,account,kind\n1/2/27,a,report"       => "2: expected {moments.expected_form}, not \"1/2/27\""
}

test "a short row and a repeated column are refused" {
  expect parse("time,account,kind\n2027-01-01,a") fails BadRow { line: 2, .. }
  expect parse("time,account,kind,Time\n") fails BadRow { line: 1, .. }
}

type Written = date | midnight | morning | with_offset

table time_cell(written: Written) -> Str {
  :date        => " 2027-01-02 "
  :midnight    => "2027-01-02T00:00:00Z"
  :morning     => "2027-01-01T08:00:00.5Z"
  :with_offset => "2027-01-02T02:00:00+02:00"
}

test "a file is refused at the first row whose form isn't the first row's" (rows: List<Written>) {
  var text = "time,account,kind\n"
  for at, row in rows { text.add("{time_cell(row)},account {at},report\n") }
  if rows.find_where(row => (row is :date) != (rows[0] is :date)) is some(at) {
    expect problem(text).starts_with("{at + 2}: this row has ")
  } else {
    expect parse(text).events.map(event => event.has_bare_date) == rows.map(row => row is :date)
  }
}

data Cells { has_time: Bool, has_account: Bool, is_declared: Bool? }

fn Cells.row(self) -> Text {
  kind = match @is_declared {
    none => " "
    some(true) => "Report"
    some(false) => "note"
  }

  "{if @has_time { "2027-01-01" } else { "soon" }},{if @has_account { "a" } else { "" }},{kind}\n"
}

table first_mistake(has_time: Bool, has_account: Bool, is_declared: Bool?) -> Text? {
  false | _     | _           => "expected {moments.expected_form}, not \"soon\""
  _     | false | _           => "the account is blank"
  _     | _     | none        => "the kind is blank"
  _     | _     | some(false) => `the patterns' "events" line doesn't list the kind "note"`
  _     | _     | _           => none
}

test "each row is an event, or is skipped once for its first mistake" (rows: List<Cells>) {
  var text = "time,account,kind\n", good = List<Int>(), bad = List<Text>()
  for at, cells in rows {
    text.add(cells.row())
    if first_mistake(cells.has_time, cells.has_account, cells.is_declared) is some(reason) {
      bad.push("{at + 2}: {reason}")
    } else {
      good.push(at + 2)
    }
  }

  file = parse(text, :skip).finish(["report"], _ => {})
  expect file.events.map(event => Int(event.line)) == good
  expect file.skipped.map(row => "{row.line}: {row.reason}") == bad
}
