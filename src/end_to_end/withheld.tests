// What's withheld because of a skipped row, and what isn't.
import server/scenarios { CommandResult }
import ../main { with_tool }
import ./command { bad_time, closing, headlines, run_files, run_rows, skipped_at }

// Without its bad rows, the file has to make exactly one proposal.
fn is_withheld(steps: Str, rows: Str) -> Bool {
  rules = "events report, warning, fixed rule r: {steps} propose closure"
  result = run_rows(rules, rows, "--skip-bad --until 2026-04-01")
  withheld = result.stderr.count("complaints: withheld")
  expect headlines(:matches, result).size + withheld == 1
  withheld == 1
}

const quiet = "warning then no report for 14d"

test "a closure is withheld and named if a skipped report may break its silence" with scenarios {
  with_tool(() => {
    rows = """
      2026-03-01T09:00:00Z,a,warning,,desk
      yesterday,a,report,r1,x
      2026-03-01T09:00:00Z,b,warning,,desk
      """
    named = skipped_at(3, bad_time("yesterday"))
    why = "for a (rule quiet): a bad row may break the silence from 2026-03-01T09:00:00Z\n"
    result = run_rows("{closing} done by warning", rows, "--skip-bad --todo --until 2026-03-20")
    expect headlines(:tasks, result) == ["b: to do closure (1 open since 2026-03-15T09:00:00Z)"]
    expect result.stderr
      == "{named}complaints: withheld closure {why}"
        + "Replayed 2 events of 2 accounts up to 2026-03-20T00:00:00Z, leaving out 0 duplicates and 1 skipped row: 1 proposal, 1 task, 0 overdue, 1 withheld.\n"

    until = each("2026-03-01T09:00:00Z", "2026-03-10")
    pending = run_rows(closing, rows, "--skip-bad --pending --until {until}")
    expect pending.stdout.starts_with("b: pending closure")
    expect pending.stderr.starts_with("{named}complaints: withheld pending closure {why}Replayed")
    expect run_rows(closing, rows, "--skip-bad --until 2026-03-10").stderr
      .starts_with("{named}Replayed")
  })
}

test "another account's skipped row doesn't break a silence" with scenarios {
  with_tool(() => {
    rows = "2026-03-01T09:00:00Z,a,warning,,desk\nyesterday,b,report,r1,x"
    expect run_rows(closing, rows, "--skip-bad --until 2026-03-20") == CommandResult {
      stdout: """
        2026-03-15T09:00:00Z a: propose closure (rule quiet)
          warning
            line 2: 2026-03-01T09:00:00Z warning source=desk
          then no report for 14d
            silent from 2026-03-01T09:00:00Z to 2026-03-15T09:00:00Z


        """,
      stderr: skipped_at(3, bad_time("yesterday"))
        + "Replayed 1 event of 1 account up to 2026-03-20T00:00:00Z, leaving out 0 duplicates and 1 skipped row: 1 proposal.\n",
    }
  })
}

test "a skipped row only withholds a silence that its readable cells let it break" with scenarios {
  with_tool(() => {
    (row, may_break) = each(
      ("soon,a,report,r1,x", true),
      ("soon,a,reprot,r1,x", true),
      ("soon,a,fixed,r1,x", false),
      ("2026-03-05T09:00:00Z,,report,r1,x", true),
      ("2026-03-05T09:00:00Z,,fixed,r1,x", false),
      ("2026-03-05T09:00:00Z,a,,r1,x", true),
      ("2026-03-05T09:00:00Z,b,,r1,x", false),
      ("2026-03-05T09:00:00Z,a,,r1,Test", false),
      ("2026-03-01T08:59:59Z,a,reprot,r1,x", false),
      ("2026-03-15T09:00:00Z,a,reprot,r1,x", true),
      ("2026-03-15T09:00:00.000001Z,a,reprot,r1,x", false),
      ("2026-02-28,a,reprot,r1,x", false),
      ("2026-03-01,a,reprot,r1,x", true),
      ("2026-03-16,a,reprot,r1,x", false),
      ("2027-03-02,a,reprot,r1,x", false),
      ("9999-12-31,a,reprot,r1,x", true),
      (",,,r1,x", true),
      (",,,r1,", false),
      (", ,,,", false),
      ("time,account,kind,id,source", false),
    )
    steps = `warning then no report where source is not "test" for 14d`
    expect is_withheld(steps, "2026-03-01T09:00:00Z,a,warning,,desk\n{row}") == may_break
  })
}

test "a closure is withheld if a skipped report may cancel it during its silence" with scenarios {
  with_tool(() => {
    rules = """
      events report, warning, fixed
      rule quiet: warning then no fixed for 14d unless report propose closure
      """
    rows = """
      2026-03-01T09:00:00Z,a,warning,,desk
      05/03/2026,a,report,r1,x
      2026-03-02T09:00:00Z,b,warning,,desk
      2026-03-05T09:00:00Z,c,warning,,desk
      2026-03-18T09:00:00Z,,report,r2,x
      """
    result = run_rows(rules, rows, "--skip-bad --until 2026-03-20")
    expect headlines(:matches, result) == ["2026-03-16T09:00:00Z b: propose closure (rule quiet)"]
    expect result.stderr.contains("withheld closure for a (rule quiet)")
    expect result.stderr.contains("withheld closure for c (rule quiet)")

    pending = run_rows(rules, rows, "--skip-bad --until 2026-03-10 --pending")
    expect pending.stderr.contains("withheld pending closure for a (rule quiet)")
    expect pending.stderr.ends_with(", 1 withheld.\n")
  })
}

test "a skipped row that may be an unless event withholds nothing outside a silence"
    with scenarios {
  with_tool(() => {
    rows = "2026-03-01,a,warning,,desk\n2026-03-05,a,fixed,,desk"
    expect not is_withheld("warning then fixed unless report", "{rows}\nsoon,a,report,r1,x")

    (date, is_inside) = each(("03", false), ("05", true), ("07", true), ("08", false))
    steps = "warning then fixed then no warning for 2d unless report"
    expect is_withheld(steps, "{rows}\n2026-03-{date},,report,r1,x") == is_inside
  })
}

test "the file's order says whether a skipped row at a silence's start is in it" with scenarios {
  with_tool(() => {
    (warning, row) = ("2026-03-01,a,warning,,desk", "2026-03-01,a,reprot,r1,x")
    expect is_withheld(quiet, "{warning}\n{row}")
    expect not is_withheld(quiet, "{row}\n{warning}")

    steps = "warning then no fixed for 1d then no report for 1d"
    expect not is_withheld(steps, "{warning}\n2026-03-02,,report,r1,x")
    expect is_withheld(steps, "{warning}\n2026-03-02,,fixed,r1,x")
  })
}

test "a skipped row breaks no silence that follows a good row with its account and id"
    with scenarios {
  with_tool(() => {
    steps = "report then no report for 14d"
    expect not is_withheld(steps, "soon,a,report,r1,x\n2026-03-01,a,report,r1,x")
    expect is_withheld(steps, "soon,a,report,r2,x\n2026-03-01,a,report,r1,x")
    expect is_withheld(steps, "soon,,report,r1,x\n2026-03-01,a,report,r1,x")
    expect is_withheld(steps, "soon,a,report,,x\n2026-03-01,a,report,,x")
    expect is_withheld(
      quiet,
      "2026-03-01,a,warning,,desk\nsoon,a,report,r1,x\n2026-03-20,a,report,r1,y",
    )
  })
}

test "with bare dates, there may be no room for a skipped row before its id comes" with scenarios {
  with_tool(() => {
    steps = `warning then no report where source is "x" for 14d`
    (row, warning) = ("soon,a,report,r1,x", "2026-03-01,a,warning,,desk")
    other = "2026-03-02,a,report,r1,y"
    expect is_withheld(steps, "{row}\n{other}\n{warning}")
    expect not is_withheld(steps, "{other}\n{row}\n{warning}")
  })
}

const ignored = """
  events report, warning, escalated
  rule ignored: report then no warning for 24h propose escalation done by escalated
  """

const three_reports = """
  2026-11-01T09:00:00Z,a,report,r1,x
  2026-11-03T09:00:00Z,b,report,r2,x
  2026-11-05T09:00:00Z,c,report,r3,x
  """

test "a footer is named, and withholds nothing" with scenarios {
  with_tool(() => {
    options = "--todo --until 2026-11-10 --skip-bad"
    expect run_rows(ignored, "{three_reports}\nTotal: 3,,,,", options) == CommandResult {
      stdout: run_rows(ignored, three_reports, options).stdout,
      stderr: skipped_at(5, bad_time("Total: 3"))
        + "Replayed 3 events of 3 accounts up to 2026-11-10T00:00:00Z, leaving out 0 duplicates and 1 skipped row: 3 proposals, 3 tasks, 0 overdue.\n",
    }
  })
}

test "a bad row withholds just if it has a good time, account or kind, or two cells filled"
    with scenarios {
  with_tool(() => {
    cells = [
      each("", " ", "Total", "2062-03-05", "2026-03-05"),
      each("", "a"),
      each("", "Total", "Report"),
      each("", "r1"),
      each("", "x"),
    ]
    good = cells.count(cell => ["2026-03-05", "a", "Report"].has(cell))
    if good == 3 { return }
    expect is_withheld(quiet, "2026-03-01,a,warning,,desk\n{cells.join(",")}")
      == (good > 0 or cells.count(cell => not cell.is_blank()) > 1)
  })
}

test "the summary ends with how many were withheld" with scenarios {
  with_tool(() => {
    rows = "{three_reports}\nsoon,b,warning,,desk\n2026-11-05T10:00:00Z,,,,\nTotal: 5,,,,"
    result = run_rows(ignored, rows, "--todo --until 2026-11-10 --skip-bad")
    expect headlines(:tasks, result) == ["a: to do escalation (1 open since 2026-11-02T09:00:00Z)"]
    expect result.stderr.ends_with(": 1 proposal, 1 task, 0 overdue, 2 withheld.\n")
  })
}

test "a footer with two cells filled withholds every account's silences" with scenarios {
  with_tool(() => {
    rules = """
      events report, warning
      rule quiet: warning then no report for 14d propose closure
      """
    csv = """
      time,account,kind,id,source,category
      2026-11-01,a,warning,,desk,
      2026-11-10,b,warning,,desk,
      Total,,,2,,
      """
    result = run_files(rules, csv, "--skip-bad --pending --until 2026-11-20")
    expect result.exit_code == 0 and result.stderr.contains("0 proposals, 2 withheld.")
    expect result.stdout == ""
  })
}
