// Names what was skipped or withheld, on standard error.
import io
import system
import ./events { SkippedRow }
import ./text_report
import ./withholding { Withheld }

// A message may quote a cell, which mustn't be able to forge a line.
fn warn(message: Str) {
  io.print_error(system.unquoted_line("complaints: {message}"))
}

pub fn name_skipped(file_name: Str, rows: [SkippedRow]) {
  claim warn.calls.size == rows.size

  for row in rows { warn("skipped {file_name}:{row.line}: {row.reason}") }
}

// Returns how many it named.
pub fn name_withheld(withheld: [Withheld], with_pending: Bool) -> Int {
  claim result == warn.calls.size

  var named = 0
  for each in withheld {
    if each.is_pending and not with_pending { continue }
    warn(text_report.withheld(each))
    named += 1
  }

  named
}
