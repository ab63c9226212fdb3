// The command's exit codes. Its other tests are in end_to_end/, by subject.
import server/scenarios { CommandResult, run_command, write_file }
import ./end_to_end/command {
  closing, headlines, refused, run_files, run_piped, sample_csv, sample_rules,
}

pub fn with_tool(scene: fn()) { scenarios.run(main, autostart: false, scene) }

test "a mistake in a file is reported with its place" with scenarios {
  with_tool(() => {
    expect run_files(sample_rules.replace("reports", "reprots"), sample_csv) == refused(
      1,
      "rules:4:17: expected a kind of event (report, warning, fixed), but found reprots",
    )
    expect run_piped(sample_rules, "time,account,kind,source\n2027-01-01,,report,x")
      == refused(1, "standard input:2: the account is blank")
    latin = [u8(0xe9)]
    expect run_files(sample_rules, latin) == refused(1, "events.csv: the file isn't UTF-8")
    expect run_files(latin, sample_csv) == refused(1, "rules: the file isn't UTF-8")
  })
}

test "a missing file or operand ends with 2" with scenarios {
  with_tool(() => {
    write_file("rules", sample_rules)
    expect run_command("rules x") == refused(2, "\"x\": no such file or folder")
    expect run_command("rules").exit_code == 2
    expect run_command("--help").stdout.contains("usage")
  })
}

test "a proposal is printed with the events that justify it" with scenarios {
  with_tool(() => {
    expect run_files(sample_rules, sample_csv) == CommandResult {
      stdout: """
        2027-01-04T08:00:00Z ann: propose warning (rule first-warning)
          note: Ask the customer to scan their machine
          3 independent reports in 7d
            line 2: 2027-01-01T08:00:00Z report id=r1 source=spamcop category=spam
            line 3: 2027-01-02T08:00:00Z report id=r2 source=abusix category=spam
            line 6: 2027-01-04T08:00:00Z report id=r4 source=cert


        """,
      stderr: "Replayed 4 events of 2 accounts up to 2027-01-04T08:00:00Z, leaving out 1 duplicate: 1 proposal.\n",
    }
  })
}

test "rules share events, and proposals come in order of time, account and rule" with scenarios {
  with_tool(() => {
    rules = "events report rule z: report propose warning rule a: report propose closure"
    csv = "time,account,kind\n2027-01-02,al,report\n2027-01-01,cy,report\n2027-01-01,bo,report"
    expect headlines(:matches, run_piped(rules, csv)) == [
      "2027-01-01T00:00:00Z bo: propose warning (rule z)",
      "2027-01-01T00:00:00Z bo: propose closure (rule a)",
      "2027-01-01T00:00:00Z cy: propose warning (rule z)",
      "2027-01-01T00:00:00Z cy: propose closure (rule a)",
      "2027-01-02T00:00:00Z al: propose warning (rule z)",
      "2027-01-02T00:00:00Z al: propose closure (rule a)",
    ]
  })
}

const first_report = "time,account,kind,id,source\n2026-12-30,ann,report,r1,spamcop\n"

fn in_either_form(file: Str) -> Text { file.replace(",ann,", each(",ann,", "T00:00:00Z,ann,")) }

fn in_either_order(a: Str, b: Str) -> Text { each("{a}\n{b}\n", "{b}\n{a}\n") }

test "a new complaint breaks a silence, even if an old one is sent again with it" with scenarios {
  with_tool(() => {
    digest = in_either_order("2027-01-10,ann,report,r1,spamcop", "2027-01-10,ann,report,r2,spamcop")
    csv = in_either_form(first_report + "2027-01-01,ann,warning,,desk\n" + digest)
    expect headlines(:matches, run_files(closing, csv, "--until 2027-02-01")) == []
  })
}

test "a forwarded complaint doesn't count again, even if one copy lacks its id" with scenarios {
  with_tool(() => {
    rules = "events report rule two: 2 independent reports propose warning"
    copies = in_either_order("2027-01-10,ann,report,,desk", "2027-01-10,ann,report,r1,desk")
    csv = in_either_form(first_report + copies)
    expect headlines(:matches, run_files(rules, csv)) == []
  })
}

test "with bare dates, a second complaint on the day of a warning breaks the silence"
    with scenarios {
  with_tool(() => {
    csv = """
      time,account,kind,id,source
      2026-11-03,a,report,r1,spamcop
      2026-11-03,a,warning,,desk
      2026-11-03,a,report,r2,spamcop
      """
    expect headlines(:matches, run_files(closing, csv, "--until 2026-11-20")) == []
  })
}

test "with bare dates, each id counts once, and a row with none gives way to it" with scenarios {
  with_tool(() => {
    rules = closing + " rule many: 3 reports propose warning"
    csv = """
      time,account,kind,id,source,category
      2026-11-03,a,report,r1,spamcop,spam
      2026-11-03,a,warning,,desk,
      2026-11-03,a,report,r2,spamcop,spam
      2026-11-03,a,report,,spamcop,spam
      2026-11-04,a,report,r2,helpdesk,spam
      2026-11-05,a,report,,spamcop,spam
      2026-11-05,a,report,,spamcop,spam
      """
    expect run_files(rules, csv, "--until 2026-11-20T12:00:00Z --duplicates").stdout == """
      2026-11-05T00:00:00Z a: propose warning (rule many)
        3 reports
          line 2: 2026-11-03T00:00:00Z report id=r1 source=spamcop category=spam
          line 4: 2026-11-03T00:00:00Z report id=r2 source=spamcop category=spam
          line 7: 2026-11-05T00:00:00Z report source=spamcop category=spam

      a: line 5 is a duplicate of line 2
      a: line 6 is a duplicate of line 4
      a: line 8 is a duplicate of line 7

      """
  })
}

test "with times of day, a complaint under two ids counts once, even at midnight" with scenarios {
  with_tool(() => {
    rules = "events report rule many: 2 reports propose warning"
    csv = """
      time,account,kind,id,source,category
      2026-11-03T00:00:00Z,a,report,r1,spamcop,spam
      2026-11-03T00:00:00Z,a,report,r2,spamcop,spam
      2026-11-04T09:00:00Z,a,report,r1,helpdesk,spam
      """
    expect run_files(rules, csv, "--duplicates").stdout
      == "a: line 3 is a duplicate of line 2\na: line 4 is a duplicate of line 2\n"
  })
}

// Returns the days in January on which a rule of this one step fires.
fn days_matching(step: Str) -> List<Text> {
  rules = "events report rule r: {step} propose warning"
  headlines(:matches, run_files(rules, sample_csv)).map(line => "{line[8..10]}")
}

test "conditions pick events by their source and details" with scenarios {
  with_tool(() => {
    expect days_matching(`report where category is "SPAM"`) == ["01", "02"]
    expect days_matching(`report where category is not "spam" or "scan"`) == ["04"]
    expect days_matching(`report where source is "Cert" and category is not ""`) == ["02"]
  })
}

test "a rule that can never fire is refused, with its place and the reason" with scenarios {
  with_tool(() => {
    (rule, message) = each(
      (
        "report\n  then warning\n  then report after 48h\n  unless warning",
        `4:8: this step can never be met, since each event that would count toward it matches an "unless", which cancels the rule`,
      ),
      (
        "report\n  then no report where "
          + `category is "spam" and category is not "SPAM" or "scan" for 14d`,
        `4:18: this "where" can never be met, since no value of category meets all of its conditions`,
      ),
      (
        `3 independent reports where source is "spamcop" or "SpamCop" or "cert" or ""`,
        `3:3: this step can never be met, since it needs 3 independent events, and its "where" allows 2 named sources`,
      ),
    )
    rules = "events report, warning, fixed\nrule r:\n  {rule}\n  propose escalation\n"
    expect run_files(rules, sample_csv, "--pending") == refused(1, "rules:{message}")
  })
}

test "an unless that leaves a step some events, or meets a silence, is accepted" with scenarios {
  with_tool(() => {
    rules = """
      events report, warning, fixed
      rule acted: report then warning or fixed unless fixed propose closure
      rule ignored: report then no warning for 24h unless warning propose escalation
      rule real: 2 reports unless report where source is "test" propose warning
      """
    csv = """
      time,account,kind,id,source,category
      2026-11-02T08:00:00Z,a,report,r1,spamcop,spam
      2026-11-04T08:00:00Z,a,report,r2,cert,scan
      2026-11-04T09:00:00Z,a,warning,,desk,
      """
    expect run_files(rules, csv).stdout == """
      2026-11-03T08:00:00Z a: propose escalation (rule ignored)
        report
          line 2: 2026-11-02T08:00:00Z report id=r1 source=spamcop category=spam
        then no warning for 24h
          silent from 2026-11-02T08:00:00Z to 2026-11-03T08:00:00Z

      2026-11-04T08:00:00Z a: propose warning (rule real)
        2 reports
          line 2: 2026-11-02T08:00:00Z report id=r1 source=spamcop category=spam
          line 3: 2026-11-04T08:00:00Z report id=r2 source=cert category=scan

      2026-11-04T09:00:00Z a: propose closure (rule acted)
        report
          line 3: 2026-11-04T08:00:00Z report id=r2 source=cert category=scan
        then warning or fixed
          line 4: 2026-11-04T09:00:00Z warning source=desk


      """
  })
}

const waiting_rules = """
  events report, warning
  rule again: warning then 2 reports after 2d within 30d in 7d propose escalation
  rule quiet: warning then no report for 14d propose closure
  """

const waiting_events = """
  time,account,kind
  2027-01-01,bo,warning
  2027-01-04,bo,report
  2027-01-05,ann,warning
  """

test "--pending says what each partial match still needs" with scenarios {
  with_tool(() => {
    expect run_files(waiting_rules, waiting_events).stdout == ""
    expect run_files(waiting_rules, waiting_events, "--pending").stdout == """
      ann: pending escalation (rule again)
        warning
          line 4: 2027-01-05T00:00:00Z warning
        then 2 reports after 2d within 30d in 7d
          needs 2 more after 2027-01-07T00:00:00Z by 2027-02-04T00:00:00Z

      ann: pending closure (rule quiet)
        warning
          line 4: 2027-01-05T00:00:00Z warning
        then no report for 14d
          needs silence until 2027-01-19T00:00:00Z

      bo: pending escalation (rule again)
        warning
          line 2: 2027-01-01T00:00:00Z warning
        then 2 reports after 2d within 30d in 7d
          line 3: 2027-01-04T00:00:00Z report
          needs 1 more by 2027-01-11T00:00:00Z


      """
  })
}

test "--pending gives the latest deadline that's past its grace, or the first grace to end"
    with scenarios {
  with_tool(() => {
    rules = """
      events report, warning, fixed
      rule soon: warning then report within 7d propose escalation
      rule graced: warning then report after 48h within 7d propose escalation
      """
    csv = """
      time,account,kind,id,source,category
      2026-11-01T08:00:00Z,a,warning,,desk,
      2026-11-05T08:00:00Z,a,warning,,desk,
      2026-11-01T08:00:00Z,b,warning,,desk,
      2026-11-02T08:00:00Z,b,warning,,desk,
      2026-11-04T20:00:00Z,c,warning,,desk,
      2026-11-05T20:00:00Z,c,warning,,desk,
      """
    expect run_files(rules, csv, "--pending --until 2026-11-06").stdout == """
      a: pending escalation (rule soon)
        warning
          line 3: 2026-11-05T08:00:00Z warning source=desk
        then report within 7d
          needs 1 more by 2026-11-12T08:00:00Z

      a: pending escalation (rule graced)
        warning
          line 2: 2026-11-01T08:00:00Z warning source=desk
        then report after 48h within 7d
          needs 1 more by 2026-11-08T08:00:00Z

      b: pending escalation (rule soon)
        warning
          line 5: 2026-11-02T08:00:00Z warning source=desk
        then report within 7d
          needs 1 more by 2026-11-09T08:00:00Z

      b: pending escalation (rule graced)
        warning
          line 5: 2026-11-02T08:00:00Z warning source=desk
        then report after 48h within 7d
          needs 1 more by 2026-11-09T08:00:00Z

      c: pending escalation (rule soon)
        warning
          line 7: 2026-11-05T20:00:00Z warning source=desk
        then report within 7d
          needs 1 more by 2026-11-12T20:00:00Z

      c: pending escalation (rule graced)
        warning
          line 6: 2026-11-04T20:00:00Z warning source=desk
        then report after 48h within 7d
          needs 1 more after 2026-11-06T20:00:00Z by 2026-11-11T20:00:00Z


      """
  })
}

test "--pending copes with the largest count" with scenarios {
  with_tool(() => {
    rules = "events report rule r: {Int.max_value()} reports propose warning"
    expect run_files(rules, sample_csv, "--pending").stdout
      .contains("needs {Int.max_value() - 1} more")
  })
}

test "a number of any size in a rule is refused or replayed" (bits: u8) with scenarios {
  with_tool(() => {
    large = Int.max_value() >> (bits % 63)
    step = each(
      "{large} reports",
      "{max(large, 2)} reports in 1w",
      "9 reports in {large}min",
      "report after {large}min",
      "9 reports within {large}min",
      "no warning for {large}min",
    )
    rules = "events report, warning rule r: report then {step} propose warning"
    result = run_files(rules, sample_csv, "--pending")
    expect result.exit_code == 0 or (result.exit_code == 1 and result.stderr.contains("too long"))
  })
}

test "--duplicates says what each one repeats" with scenarios {
  with_tool(() => {
    expect run_files(sample_rules, sample_csv, "--duplicates").stdout
      == run_files(sample_rules, sample_csv).stdout + "ann: line 5 is a duplicate of line 2\n"
  })
}

test "--json prints proposals, partial matches and duplicates" with scenarios {
  with_tool(() => {
    rules = closing + ` "Say thanks"`
    csv = """
      time,account,kind,id,source,by
      2027-01-01,ann,warning,w1,desk,Jo
      2027-01-02,ann,warning,w1,desk,Jo
      2027-01-15,bo,warning,,,
      """
    expect run_files(rules, csv, "--json --pending --duplicates").stdout.lines() == [
      `{"type":"proposal","time":"2027-01-15T00:00:00Z","account":"ann","action":"closure",`
        + `"rule":"quiet","note":"Say thanks","steps":[{"step":"warning",`
        + `"end":"2027-01-01T00:00:00Z","events":[{"line":2,"time":"2027-01-01T00:00:00Z",`
        + `"kind":"warning","id":"w1","source":"desk","details":{"by":"Jo"}}]},`
        + `{"step":"no report for 14d","silent_from":"2027-01-01T00:00:00Z",`
        + `"end":"2027-01-15T00:00:00Z","events":[]}]}`,
      `{"type":"pending","account":"bo","action":"closure","rule":"quiet","steps":[`
        + `{"step":"warning","end":"2027-01-15T00:00:00Z","events":[{"line":4,`
        + `"time":"2027-01-15T00:00:00Z","kind":"warning","id":"","source":"",`
        + `"details":{"by":""}}]}],"next":{"step":"no report for 14d","events":[],`
        + `"events_needed":0,"end":"2027-01-29T00:00:00Z"}}`,
      `{"type":"duplicate","account":"ann","line":3,"duplicate_of":2}`,
    ]
  })
}

test "--json cites the cells of columns that have no name" with scenarios {
  with_tool(() => {
    rules = "events report rule r: report propose warning"
    csv = "time,account,kind,,\n2027-01-01,ann,report,botnet,port 25"
    output = run_files(rules, csv, "--json").stdout
    expect output.contains("botnet") and output.contains("port 25")
  })
}

test "every cell of a cited event is printed, whatever the headings" with scenarios {
  with_tool(() => {
    headings = [each("", " ", "a"), each("", "b", "column 4"), each("", "\u{a0}", "details")]
    rules = "events report rule r: report propose warning"
    csv = "time,account,kind,{headings.join(",")}\n2027-01-01,ann,report,c1,c2,c3"
    for options in ["", "--json"] {
      output = run_files(rules, csv, options).stdout
      expect ["c1", "c2", "c3"].all(cell => output.contains(cell))
    }
  })
}
