// What the desk's file of events holds, once it has been read.

pub data Event {
  line: Size,  // where its row starts in the file
  time: Moment,
  has_bare_date: Bool = false,  // its row gives no time of day, so `time` is the day's start
  account: Text,
  kind: Text,
  id: Text = "",
  source: Text = "",
  reporter: Text = "",       // the source, in the form in which sources are compared
  details: List<Text> = [],  // one for each of the file's detail columns
}

// The columns that a pattern can refer to.
pub data Columns { has_source: Bool = true, details: List<Text> = [] }

pub data EventFile { columns: Columns, events: List<Event>, skipped: List<SkippedRow> }

pub data BadRow { line: Size, message: Text }

// A bad row that was set aside, with as much of an event as it gives.
pub data SkippedRow {
  line: Size,
  reason: Text,
  fills_several_cells: Bool = true,
  time: Moment?,  // none if it's bad
  has_bare_date: Bool,
  account: Text,
  kind: Text,
  id: Text,
  reporter: Text,
  details: List<Text>,
}

// A blank row or a footer has nothing to suggest that it was meant as an event.
pub fn SkippedRow.is_blank_or_footer(self, declared: [Text]) -> Bool {
  not @fills_several_cells and @time is none and @account.is_empty() and not declared.has(@kind)
}

// Nothing says where a bare date falls among that day's times, so the two can't be put in order.
pub spec fn have_one_form(events: [Event]) -> Bool {
  every a in events {
    every b in events { a.has_bare_date == b.has_bare_date }
  }
}

pub fn EventFile.has_bare_dates(self) -> Bool { @events.any(event => event.has_bare_date) }
