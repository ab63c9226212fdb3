// Rows that refuse the file, or that --skip-bad skips.
import server/scenarios { CommandResult, run_command }
import ../main { with_tool }
import ./command {
  bad_kind, bad_time, refused, run_files, run_piped, run_rows, sample_csv, sample_rules, skipped_at,
  too_far,
}

fn mixed(form: Str, first_line: Int, first_form: Str) -> Text {
  "this row has {form}, but line {first_line} has {first_form}, so the order of a day's events"
    + " can't be known. Give every row a time of day, or none"
}

test "an event of an undeclared kind is refused" with scenarios {
  with_tool(() => {
    csv = sample_csv.replace("bo,report", "bo,reprot")
    expect run_files(sample_rules, csv)
      == refused(1, `events.csv:4: the patterns' "events" line doesn't list the kind "reprot"`)
  })
}

const timed_then_bare = """
  time,account,kind,id,source,category
  2026-11-02T07:00:00Z,b,report,r0,cert,spam
  2026-11-03T08:00:00Z,a,report,r1,netcraft,phishing
  2026-11-03,a,warning,,desk,
  2026-11-04,b,fixed,,desk,
  """

test "a bare date among timed rows is refused, even after --until" with scenarios {
  with_tool(() => {
    rules = "events report, warning, fixed rule ignored: report then no warning for 24h propose escalation"
    expect run_files(rules, timed_then_bare, "--until {each("2026-11-10", "2026-11-02T12:00:00Z")}")
      == refused(1, "events.csv:4: {mixed("a bare date", 2, "a time of day")}")
  })
}

const twice = "events report, warning rule twice: 2 reports in 7d propose warning"

test "a garbled time refuses the file, unless --skip-bad skips its row" with scenarios {
  with_tool(() => {
    rows = """
      2026-03-01T09:00:00Z,a,report,r1,x
      01/03/2026 10:00,b,report,r2,x
      2026-03-02T09:00:00Z,a,report,r3,y
      """
    expect run_rows(twice, rows) == refused(1, "events.csv:3: {bad_time("01/03/2026 10:00")}")
    expect run_rows(twice, rows, "--skip-bad") == CommandResult {
      stdout: """
        2026-03-02T09:00:00Z a: propose warning (rule twice)
          2 reports in 7d
            line 2: 2026-03-01T09:00:00Z report id=r1 source=x
            line 4: 2026-03-02T09:00:00Z report id=r3 source=y


        """,
      stderr: skipped_at(3, bad_time("01/03/2026 10:00"))
        + "Replayed 2 events of 1 account up to 2026-03-02T09:00:00Z, leaving out 0 duplicates and 1 skipped row: 1 proposal.\n",
    }
  })
}

test "skipped rows are named in order, and don't count toward a threshold" with scenarios {
  with_tool(() => {
    rules = "events report, warning rule thrice: 3 reports in 7d propose warning"
    rows = """
      2026-03-01T09:00:00Z,a,report,r1,x
      ,a,report,r2,x
      2026-03-01T11:00:00Z,,report,r3,x
      2026-03-01T12:00:00Z,a,,r4,x
      2026-03-01T13:00:00Z,a,reprot,r5,x
      time,account,kind,id,source
      2026-03-02T09:00:00Z,a,report,r6,y
      """
    expect run_rows(rules, rows, "--skip-bad --pending") == CommandResult {
      stdout: """
        a: pending warning (rule thrice)
          3 reports in 7d
            line 2: 2026-03-01T09:00:00Z report id=r1 source=x
            line 8: 2026-03-02T09:00:00Z report id=r6 source=y
            needs 1 more by 2026-03-08T09:00:00Z


        """,
      stderr: skipped_at(3, bad_time(""))
        + skipped_at(4, "the account is blank")
        + skipped_at(5, "the kind is blank")
        + skipped_at(6, bad_kind("reprot"))
        + skipped_at(7, bad_time("time"))
        + "Replayed 2 events of 1 account up to 2026-03-02T09:00:00Z, leaving out 0 duplicates and 5 skipped rows: 0 proposals.\n",
    }
  })
}

test "a corrected copy of a skipped row counts" with scenarios {
  with_tool(() => {
    rows = """
      2026-03-01T09:00:00Z,a,report,r1,x
      2026-03-01T10:00:00,a,report,r2,y
      2026-03-01T10:00:00Z,a,report,r2,y
      2026-03-01T11:00:00Z,a,report,r2,helpdesk
      """
    expect run_rows(twice, rows, "--skip-bad --duplicates") == CommandResult {
      stdout: """
        2026-03-01T10:00:00Z a: propose warning (rule twice)
          2 reports in 7d
            line 2: 2026-03-01T09:00:00Z report id=r1 source=x
            line 4: 2026-03-01T10:00:00Z report id=r2 source=y

        a: line 5 is a duplicate of line 4

        """,
      stderr: skipped_at(3, bad_time("2026-03-01T10:00:00"))
        + "Replayed 2 events of 1 account up to 2026-03-01T11:00:00Z, leaving out 1 duplicate and 1 skipped row: 1 proposal.\n",
    }
  })
}

test "a skipped row may have a bare date or be in the future, and doesn't set the end"
    with scenarios {
  with_tool(() => {
    rows = """
      2026-03-01,b,note,,desk
      2026-03-01T09:00:00Z,a,report,r1,x
      2026-03-02T09:00:00Z,a,report,r2,y
      2099-01-01T00:00:00Z,b,note,,desk
      2027-03-02T00:00:00Z,b,note,,desk
      """
    named = skipped_at(2, bad_kind("note"))
      + skipped_at(5, too_far("2099-01-01T00:00:00Z"))
      + skipped_at(6, bad_kind("note"))
    expect run_rows("{twice} done by warning due in 24h", rows, "--skip-bad --todo")
      == CommandResult {
        stdout: """
          a: to do warning (1 open since 2026-03-02T09:00:00Z, due 2026-03-03T09:00:00Z)
          2026-03-02T09:00:00Z a: propose warning (rule twice)
            2 reports in 7d
              line 3: 2026-03-01T09:00:00Z report id=r1 source=x
              line 4: 2026-03-02T09:00:00Z report id=r2 source=y


          """,
        stderr: named
          + "Replayed 2 events of 1 account up to 2026-03-02T09:00:00Z, leaving out 0 duplicates and 3 skipped rows: 1 proposal, 1 task, 0 overdue.\n",
      }

    expect run_rows(twice, rows, "--skip-bad --until 2026-02-01").stderr.starts_with(named)
  })
}

test "--skip-bad refuses every other mistake in the same words" with scenarios {
  with_tool(() => {
    row = each(
      "2026-03-01T10:00:00Z,b,report",
      "soon,b,report,r2,x,y",
      "2026-03-01T10:00:00Z,b,\"report,r2,x",
      "2026-03-01,b,report,r2,x",
      "2027-03-01T10:00:00Z,b,report,r2,x",
    )
    rows = "2026-03-01T09:00:00Z,a,report,r1,x\n{row}\n2026-03-02T09:00:00Z,a,report,r3,y"
    result = run_rows(twice, rows, "--skip-bad")
    expect result.exit_code == 1 and result.stdout == ""
    expect result.stderr.starts_with("complaints: events.csv:3:")
    expect result == run_rows(twice, rows)

    expect run_piped(sample_rules, "time,kind\n", "--skip-bad")
      == refused(1, "standard input:1: the header has no column called account")
    expect run_rows("rule", ",,,,", "--skip-bad") == run_rows("rule", "")
  })
}

test "if every row is skipped, there are no events to replay" with scenarios {
  with_tool(() => {
    expect run_rows(twice, "soon,a,report,r1,x\n,,,,", "--skip-bad --json") == CommandResult {
      stderr: skipped_at(2, bad_time("soon"))
        + skipped_at(3, bad_time(""))
        + "There are no events to replay.\n",
    }
  })
}

test "with no bad row, --skip-bad only changes the summary" with scenarios {
  with_tool(() => {
    plain = run_files(sample_rules, sample_csv, "--pending --duplicates")
    expect run_files(sample_rules, sample_csv, "--pending --duplicates --skip-bad")
      == CommandResult {
        stdout: plain.stdout,
        stderr: plain.stderr.replace("1 duplicate:", "1 duplicate and 0 skipped rows:"),
      }

    expect run_command("--help").stdout.contains("--skip-bad")
  })
}

test "a skipped row gets one line, whatever its cells hold" with scenarios {
  with_tool(() => {
    csv = "time,account,kind,source\n\"1\n2\u{1b}[31m\",a,report,x\n2026-03-01,,report,x"
    expect run_piped(sample_rules, csv, "--skip-bad").stderr.lines() == [
      "complaints: skipped standard input:2: " + bad_time(`1\x0a2\x1b[31m`),
      "complaints: skipped standard input:4: the account is blank",
      "There are no events to replay.",
    ]
  })
}

test "a row of an undeclared kind only sets the form if it isn't skipped" with scenarios {
  with_tool(() => {
    rules = """
      events report, warning
      rule quiet: warning then no report for 14d propose closure
      """
    csv = """
      time,account,kind,id,source,category
      2026-11-01T08:00:00Z,a,note,,desk,
      2026-11-02,a,warning,,desk,
      soon,a,report,r1,x,
      2026-11-03T08:00:00Z,a,report,r2,x,
      """
    expect run_files(rules, csv)
      == refused(1, "events.csv:3: {mixed("a bare date", 2, "a time of day")}")
    expect run_files(rules, csv, "--skip-bad") == CommandResult {
      exit_code: 1,
      stderr: skipped_at(2, bad_kind("note"))
        + skipped_at(4, bad_time("soon"))
        + "complaints: events.csv:5: {mixed("a time of day", 3, "a bare date")}\n",
    }
  })
}

test "mistakes are reported in a fixed order" with scenarios {
  with_tool(() => {
    (good, bare) = ("2026-03-01T09:00:00Z,a,report,,", "2026-03-01,a,report,,")
    (future, note) = ("2027-03-01T10:00:00Z,a,report,,", "2026-03-01T09:00:00Z,a,note,,")
    (garbled, broken) = ("soon,a,report,,", `"`)
    mixed_forms = mixed("a bare date", 2, "a time of day")
    (rules, rows, options, last_line) = each(
      (twice, [good, bare, garbled], "", "events.csv:3: {mixed_forms}"),
      (twice, [good, garbled, bare], "", "events.csv:3: {bad_time("soon")}"),
      (twice, [good, bare, broken], "", "events.csv:3: {mixed_forms}"),
      ("rule", [note, good, bare], "", "events.csv:4: {mixed_forms}"),
      ("rule", [future, note, good], "", "rules:1:1:"),
      (twice, [future, note, good], "", "events.csv:3: {bad_kind("note")}"),
      ("rule", [good, bare, broken], "--skip-bad", "events.csv:4: a quote isn't closed"),
      ("rule", [good, bare, garbled], "--skip-bad", "rules:1:1:"),
      (twice, [future, note, bare], "--skip-bad", "events.csv:4: {mixed_forms}"),
    )
    result = run_rows(rules, rows.join("\n"), options)
    expect result.exit_code == 1
    expect result.stderr.lines().last() is some(line)
      and line.starts_with("complaints: {last_line}")
  })
}
