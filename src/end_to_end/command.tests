// The tests in this folder run the real main on a simulated machine, whose clock starts at 09:00 on
// 2027-03-01. This file has what they share.
import server/scenarios { CommandResult, run_command, write_file }
import ../cases
import ../model

pub const sample_rules = """
  events report, warning, fixed

  rule first-warning:
    3 independent reports in 7d
    propose warning "Ask the customer to scan their machine"
  """

pub const sample_csv = """
  time,account,kind,id,source,category
  2027-01-01T08:00:00Z,ann,report,r1,spamcop,spam
  2027-01-02T08:00:00Z,ann,report,r2,abusix,spam
  2027-01-02T09:00:00Z,bo,report,r3,cert,scan
  2027-01-03T08:00:00Z,ann,report,r1,cert,spam
  2027-01-04T08:00:00Z,ann,report,r4,cert,
  """

pub const closing =
  "events report, warning rule quiet: warning then no report for 14d propose closure"

// Writes the files `rules` and `events.csv`, and runs the command on them.
pub fn run_files(rules: [u8], csv: [u8], options: Str = "") -> CommandResult {
  write_file("rules", rules)
  write_file("events.csv", csv)
  run_command("rules events.csv {options}".trim())
}

// Puts the usual header above the rows.
pub fn run_rows(rules: Str, rows: Str, options: Str = "") -> CommandResult {
  run_files(rules, "time,account,kind,id,source\n{rows}\n", options)
}

pub fn run_case(case: model.Case, options: Str) -> CommandResult {
  run_files(cases.patterns_file(case.rules), cases.events_file(case), options)
}

// Gives the events on standard input.
pub fn run_piped(rules: Str, csv: Str, options: Str = "") -> CommandResult {
  write_file("rules", rules)
  run_command("rules - {options}".trim(), input: csv)
}

// The first line of a match, which may be a forecast, of a proposal in text or JSON, or of a task.
pub type Headline = matches | proposals | tasks

// Expects the command to have succeeded, and returns the lines of that sort that it printed.
pub fn headlines(sort: Headline, result: CommandResult) -> List<Text> {
  expect result.exit_code == 0
  result.stdout.lines()
    .filter(line => match sort {
      :matches => line.starts_with("20")
      :proposals => line.contains(": propose ") or line.starts_with(`{"type":"proposal"`)
      :tasks => line.contains(": to do ")
    })
    .map(line => "{line}")
}

pub fn refused(exit_code: u8, message: Str) -> CommandResult {
  CommandResult { exit_code: exit_code, stderr: "complaints: {message}\n" }
}

pub fn skipped_at(line: Int, reason: Str) -> Text {
  "complaints: skipped events.csv:{line}: {reason}\n"
}

pub fn bad_time(cell: Str) -> Text {
  "expected a date such as 2027-01-31, or a time such as 2027-01-31T09:30:00Z, not \"{cell}\""
}

pub fn too_far(time: Str) -> Text {
  "{time} is in the future, more than 24 hours after the present and any --until"
}

pub fn bad_kind(cell: Str) -> Text {
  "the patterns' \"events\" line doesn't list the kind \"{cell}\""
}
