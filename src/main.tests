// The command's exit codes. Its other tests are in end_to_end/, by subject.
import server/scenarios { CommandResult, run_command, write_file }
import ./end_to_end/command {
  closing, headlines, refused, run_files, run_piped, sample_csv, sample_rules,
}

pub fn with_tool(scene: fn()) { scenarios.run(main, autostart: false, scene) }

test "a mistake in a file is reported with its place" with scenarios {
  with_tool(() => {
    expect run_files(sample_rules.replace("reports", "reprots"), sample_csv) == refused(
      1,
      "rules:4:17: expected a kind of event (report, warning, fixed), but found reprots",
    )
    expect run_piped(sample_rules, "time,account,kind,source\n2027-01-01,,report,x")
      == refused(1, "standard input:2: the account is blank")
    latin = [u8(0xe9)]
    expect run_files(sample_rules, latin) == refused(1, "events.csv: the file isn't UTF-8")
    expect run_files(latin, sample_csv) == refused(1, "rules: the file isn't UTF-8")
  })
}

test "a missing file or operand ends with 2" with scenarios {
  with_tool(() => {
    write_file("rules", sample_rules)
    expect run_command("rules x") == refused(2, "\"x\": no such file or folder")
    expect run_command("rules").exit_code == 2
    expect run_command("--help").stdout.contains("usage")
  })
}

test "a proposal is printed with the events that justify it" with scenarios {
  with_tool(() => {
    expect run_files(sample_rules, sample_csv) == CommandResult {
      stdout: """
        2027-01-04T08:00:00Z ann: propose warning (rule first-warning)
          note: Ask the customer to scan their machine
          3 independent reports in 7d
            line 2: 2027-01-01T08:00:00Z report id=r1 source=spamcop category=spam
            line 3: 2027-01-02T08:00:00Z report id=r2 source=abusix category=spam
            line 6: 2027-01-04T08:00:00Z report id=r4 source=cert


        """,
      stderr: "Replayed 4 events of 2 accounts up to 2027-01-04T08:00:00Z, leaving out 1 duplicate: 1 proposal.\n",
    }
  })
}

test "rules share events, and proposals come in order of time, account and rule" with scenarios {
  with_tool(() => {
    rules = "events report rule z: report propose warning rule a: report propose closure"
    csv = "time,account,kind\n2027-01-02,al,report\n2027-01-01,cy,report\n2027-01-01,bo,report"
    expect headlines(:matches, run_piped(rules, csv)) == [
      "2027-01-01T00:00:00Z bo: propose warning (rule z)",
      "2027-01-01T00:00:00Z bo: propose closure (rule a)",
      "2027-01-01T00:00:00Z cy: propose warning (rule z)",
      "2027-01-01T00:00:00Z cy: propose closure (rule a)",
      "2027-01-02T00:00:00Z al: propose warning (rule z)",
      "2027-01-02T00:00:00Z al: propose closure (rule a)",
    ]
  })
}

const first_report = "time,account,kind,id,source\n2026-12-30,ann,report,r1,spamcop\n"

fn in_either_form(file: Str) -> Text { file.replace(",ann,", each(",ann,", "T00:00:00Z,ann,")) }

fn in_either_order(a: Str, b: Str) -> Text { each("{a}\n{b}\n", "{b}\n{a}\n") }

test "a new complaint breaks a silence, even if an old one is sent again with it" with scenarios {
  with_tool(() => {
    digest = in_either_order("2027-01-10,ann,report,r1,spamcop", "2027-01-10,ann,report,r2,spamcop")
    csv = in_either_form(first_report + "2027-01-01,ann,warning,,desk\n" + digest)
    expect headlines(:matches, run_files(closing, csv, "--until 2027-02-01")) == []
  })
}

test "a forwarded complaint doesn't count again, even if one copy lacks its id" with scenarios {
  with_tool(() => {
    rules = "events report rule two: 2 independent reports propose warning"
    copies = in_either_order("2027-01-10,ann,report,,desk", "2027-01-10,ann,report,r1,desk")
    csv = in_either_form(first_report + copies)
    expect headlines(:matches, run_files(rules, csv)) == []
  })
}

test "with bare dates, a second complaint on the day of a warning breaks the silence"
    with scenarios {
  with_tool(() => {
    csv = """
      time,account,kind,id,source
      2026-11-03,a,report,r1,spamcop
      2026-11-03,a,warning,,desk
      2026-11-03,a,report,r2,spamcop
      """
    expect headlines(:matches, run_files(closing, csv, "--until 2026-11-20")) == []
  })
}

test "with bare dates, each id counts once, and a row with none gives way to it" with scenarios {
  with_tool(() => {
    rules = closing + " rule many: 3 reports propose warning"
    csv = """
      time,account,kind,id,source,category
      2026-11-03,a,report,r1,spamcop,spam
      2026-11-03,a,warning,,desk,
      2026-11-03,a,report,r2,spamcop,spam
      2026-11-03,a,report,,spamcop,spam
      2026-11-04,a,report,r2,helpdesk,spam
      2026-11-05,a,report,,spamcop,spam
      2026-11-05,a,report,,spamcop,spam
      """
    expect run_files(rules, csv, "--until 2026-11-20T12:00:00Z --duplicates").stdout == """
      2026-11-05T00:00:00Z a: propose warning (rule many)
        3 reports
          line 2: 2026-11-03T00:00:00Z report id=r1 source=spamcop category=spam
          line 4: 2026-11-03T00:00:00Z report id=r2 source=spamcop category=spam
          line 7: 2026-11-05T00:00:00Z report source=spamcop category=spam

      a: line 5 is a duplicate of line 2
      a: line 6 is a duplicate of line 4
      a: line 8 is a duplicate of line 7

      """
  })
}

test "with times of day, a complaint under two ids counts once, even at midnight" with scenarios {
  with_tool(() => {
    rules = "events report rule many: 2 reports propose warning"
    csv = """
      time,account,kind,id,source,category
      2026-11-03T00:00:00Z,a,report,r1,spamcop,spam
      2026-11-03T00:00:00Z,a,report,r2,spamcop,spam
      2026-11-04T09:00:00Z,a,report,r1,helpdesk,spam
      """
    expect run_files(rules, csv, "--duplicates").stdout
      == "a: line 3 is a duplicate of line 2\na: line 4 is a duplicate of line 2\n"
  })
}

// Returns the days in January on which a rule of this one step fires.
fn days_matching(step: Str) -> List<Text> {
  rules = "events report rule r: {step} propose warning"
  headlines(:matches, run_files(rules, sample_csv)).map(line => "{line[8..10]}")
}

test "conditions pick events by their source and details" with scenarios {
  with_tool(() => {
    expect days_matching(`report where category is "SPAM"`) == ["01", "02"]
    expect days_matching(`report where category is not "spam" or "scan"`) == ["04"]
    expect days_matching(`report where source is "Cert" and category is not ""`) == ["02"]
  })
}

test "a rule that can never fire is refused, with its place and the reason" with scenarios {
  with_tool(() => {
    (rule, message) = each(
      (
        "report\n  then warning\n  then report after 48h\n  unless warning",
        `4:8: this step can never be met, since each event that would count toward it matches an "unless", which cancels the rule`,
      ),
      (
        "report\n  then no report where "
          + `category is "spam" and category is not "SPAM" or "scan" for 14d`,
        `4:18: this "where" can never be met, since no value of category meets all of its conditions`,
      ),
      (
        `3 independent reports where source is "spamcop" or "SpamCop" or "cert" or ""`,
        `3:3: this step can never be met, since it needs 3 independent events, and its "where" allows 2 named sources`,
      ),
    )
    rules = "events report, warning, fixed\nrule r:\n  {rule}\n  propose escalation\n"
    expect run_files(rules, sample_csv, "--pending") == refused(1, "rules:{message}")
  })
}

test "an unless that leaves a step some events, or meets a silence, is accepted" with scenarios {
  with_tool(() => {
    rules = """
      events report, warning, fixed
      rule acted: report then warning or fixed unless fixed propose closure
      rule ignored: report then no warning for 24h unless warning propose escalation
      rule real: 2 reports unless report where source is "test" propose warning
      """
    csv = """
      time,account,kind,id,source,category
      2026-11-02T08:00:00Z,a,report,r1,spamcop,spam
      2026-11-04T08:00:00Z,a,report,r2,cert,scan
      2026-11-04T09:00:00Z,a,warning,,desk,
      """
    expect run_files(rules, csv).stdout == """
      2026-11-03T08:00:00Z a: propose escalation (rule ignored)
        report
          line 2: 2026-11-02T08:00:00Z report id=r1 source=spamcop category=spam
        then no warning for 24h
          silent from 2026-11-02T08:00:00Z to 2026-11-03T08:00:00Z

      2026-11-04T08:00:00Z a: propose warning (rule real)
        2 reports
          line 2: 2026-11-02T08:00:00Z report id=r1 source=spamcop category=spam
          line 3: 2026-11-04T08:00:00Z report id=r2 source=cert category=scan

      2026-11-04T09:00:00Z a: propose closure (rule acted)
        report
          line 3: 2026-11-04T08:00:00Z report id=r2 source=cert category=scan
        then warning or fixed
          line 4: 2026-11-04T09:00:00Z warning source=desk


      """
  })
}

const waiting_rules = """
  events report, warning
  rule again: warning then 2 reports after 2d within 30d in 7d propose escalation
  rule quiet: warning then no report for 14d propose closure
  """

const waiting_events = """
  time,account,kind
  2027-01-01,bo,warning
  2027-01-04,bo,report
  2027-01-05,ann,warning
  """

test "--pending says what each partial match still needs" with scenarios {
  with_tool(() => {
    expect run_files(waiting_rules, waiting_events).stdout == ""
    expect run_files(waiting_rules, waiting_events, "--pending").stdout == """
      ann: pending escalation (rule again)
        warning
          line 4: 2027-01-05T00:00:00Z warning
        then 2 reports after 2d within 30d in 7d
          needs 2 more after 2027-01-07T00:00:00Z by 2027-02-04T00:00:00Z

      ann: pending closure (rule quiet)
        warning
          line 4: 2027-01-05T00:00:00Z warning
        then no report for 14d
          needs silence until 2027-01-19T00:00:00Z

      bo: pending escalation (rule again)
        warning
          line 2: 2027-01-01T00:00:00Z warning
        then 2 reports after 2d within 30d in 7d
          line 3: 2027-01-04T00:00:00Z report
          needs 1 more by 2027-01-11T00:00:00Z


      """
  })
}

test "--pending gives the latest deadline that's past its grace, or the first grace to end"
    with scenarios {
  with_tool(() => {
    rules = """
      events report, warning, fixed
      rule soon: warning then report within 7d propose escalation
      rule graced: warning then report after 48h within 7d propose escalation
      """
    csv = """
      time,account,kind,id,source,category
      2026-11-01T08:00:00Z,a,warning,,desk,
      2026-11-05T08:00:00Z,a,warning,,desk,
      2026-11-01T08:00:00Z,b,warning,,desk,
      2026-11-02T08:00:00Z,b,warning,,desk,
      2026-11-04T20:00:00Z,c,warning,,desk,
      2026-11-05T20:00:00Z,c,warning,,desk,
      """
    expect run_files(rules, csv, "--pending --until 2026-11-06").stdout == """
      a: pending escalation (rule soon)
        warning
          line 3: 2026-11-05T08:00:00Z warning source=desk
        then report within 7d
          needs 1 more by 2026-11-12T08:00:00Z

      a: pending escalation (rule graced)
        warning
          line 2: 2026-11-01T08:00:00Z warning source=desk
        then report after 48h within 7d
          needs 1 more by 2026-11-08T08:00:00Z

      b: pending escalation (rule soon)
        warning
          line 5: 2026-11-02T08:00:00Z warning source=desk
        then report within 7d
          needs 1 more by 2026-11-09T08:00:00Z

      b: pending escalation (rule graced)
        warning
          line 5: 2026-11-02T08:00:00Z warning source=desk
        then report after 48h within 7d
          needs 1 more by 2026-11-09T08:00:00Z

      c: pending escalation (rule soon)
        warning
          line 7: 2026-11-05T20:00:00Z warning source=desk
        then report within 7d
          needs 1 more by 2026-11-12T20:00:00Z

      c: pending escalation (rule graced)
        warning
          line 6: 2026-11-04T20:00:00Z warning source=desk
        then report after 48h within 7d
          needs 1 more after 2026-11-06T20:00:00Z by 2026-11-11T20:00:00Z


      """
  })
}

test "--pending copes with the largest count" with scenarios {
  with_tool(() => {
    rules = "events report rule r: {Int.max_value()} reports propose warning"
    expect run_files(rules, sample_csv, "--pending").stdout
      .contains("needs {Int.max_value() - 1} more")
  })
}

test "a number of any size in a rule is refused or replayed" (bits: u8) with scenarios {
  with_tool(() => {
    large = Int.max_value() >> (bits % 63)
    step = each(
      "{large} reports",
      "{max(large, 2)} reports in 1w",
      "9 reports in {large}min",
      "report after {large}min",
      "9 reports within {large}min",
      "no warning for {large}min",
    )
    rules = "events report, warning rule r: report then {step} propose warning"
    result = run_files(rules, sample_csv, "--pending")
    expect result.exit_code == 0 or (result.exit_code == 1 and result.stderr.contains("too long"))
  })
}

test "--duplicates says what each one repeats" with scenarios {
  with_tool(() => {
    expect run_files(sample_rules, sample_csv, "--duplicates").stdout
      == run_files(sample_rules, sample_csv).stdout + "ann: line 5 is a duplicate of line 2\n"
  })
}

test "--json prints proposals, partial matches and duplicates" with scenarios {
  with_tool(() => {
    rules = closing + ` "Say thanks"`
    csv = """
      time,account,kind,id,source,by
      2027-01-01,ann,warning,w1,desk,Jo
      2027-01-02,ann,warning,w1,desk,Jo
      2027-01-15,bo,warning,,,
      """
    expect run_files(rules, csv, "--json --pending --duplicates").stdout.lines() == [
      `{"type":"proposal","time":"2027-01-15T00:00:00Z","account":"ann","action":"closure",`
        + `"rule":"quiet","note":"Say thanks","steps":[{"step":"warning",`
        + `"end":"2027-01-01T00:00:00Z","events":[{"line":2,"time":"2027-01-01T00:00:00Z",`
        + `"kind":"warning","id":"w1","source":"desk","details":{"by":"Jo"}}]},`
        + `{"step":"no report for 14d","silent_from":"2027-01-01T00:00:00Z",`
        + `"end":"2027-01-15T00:00:00Z","events":[]}]}`,
      `{"type":"pending","account":"bo","action":"closure","rule":"quiet","steps":[`
        + `{"step":"warning","end":"2027-01-15T00:00:00Z","events":[{"line":4,`
        + `"time":"2027-01-15T00:00:00Z","kind":"warning","id":"","source":"",`
        + `"details":{"by":""}}]}],"next":{"step":"no report for 14d","events":[],`
        + `"events_needed":0,"end":"2027-01-29T00:00:00Z"}}`,
      `{"type":"duplicate","account":"ann","line":3,"duplicate_of":2}`,
    ]
  })
}

test "--json cites the cells of columns that have no name" with scenarios {
  with_tool(() => {
    rules = "events report rule r: report propose warning"
    csv = "time,account,kind,,\n2027-01-01,ann,report,botnet,port 25"
    output = run_files(rules, csv, "--json").stdout
    expect output.contains("botnet") and output.contains("port 25")
  })
}

test "every cell of a cited event is printed, whatever the headings" with scenarios {
  with_tool(() => {
    headings = [each("", " ", "a"), each("", "b", "column 4"), each("", "\u{a0}", "details")]
    rules = "events report rule r: report propose warning"
    csv = "time,account,kind,{headings.join(",")}\n2027-01-01,ann,report,c1,c2,c3"
    for options in ["", "--json"] {
      output = run_files(rules, csv, options).stdout
      expect ["c1", "c2", "c3"].all(cell => output.contains(cell))
    }
  })
}

test "a proposal is settled by the first event that follows it or covers it" with scenarios {
  with_tool(() => {
    rules = """
      events report, warning, fixed, escalated, closed
      rule noisy: 2 reports propose warning
        done by warning for 2d
        dropped by fixed
      """
    csv = """
      time,account,kind,id,source
      2026-11-02T08:00:00Z,a,report,r1,spamcop
      2026-11-02T09:00:00Z,a,report,r2,cert
      2026-11-02T10:00:00Z,a,warning,,desk
      2026-11-03T08:00:00Z,a,report,r3,spamcop
      2026-11-04T10:00:00Z,a,report,r4,cert
      2026-11-04T10:00:00Z,a,report,r5,abusix
      2026-11-04T10:00:01Z,a,report,r6,cert
      2026-11-05T08:00:00Z,b,report,r7,cert
      2026-11-05T09:00:00Z,b,report,r8,cert
      2026-11-05T09:00:00Z,b,fixed,,customer
      2026-11-05T11:00:00Z,b,warning,,desk
      2026-11-06T08:00:00Z,c,report,r9,cert
      2026-11-06T09:00:00Z,c,fixed,,customer
      2026-11-06T09:00:00Z,c,report,r10,cert
      """
    expect run_files(rules, csv).stdout == """
      2026-11-02T09:00:00Z a: propose warning (rule noisy)
        2 reports
          line 2: 2026-11-02T08:00:00Z report id=r1 source=spamcop
          line 3: 2026-11-02T09:00:00Z report id=r2 source=cert
        done: line 4: 2026-11-02T10:00:00Z warning source=desk

      2026-11-04T10:00:00Z a: propose warning (rule noisy)
        2 reports
          line 5: 2026-11-03T08:00:00Z report id=r3 source=spamcop
          line 6: 2026-11-04T10:00:00Z report id=r4 source=cert
        done: line 4: 2026-11-02T10:00:00Z warning source=desk

      2026-11-04T10:00:01Z a: propose warning (rule noisy)
        2 reports
          line 7: 2026-11-04T10:00:00Z report id=r5 source=abusix
          line 8: 2026-11-04T10:00:01Z report id=r6 source=cert

      2026-11-05T09:00:00Z b: propose warning (rule noisy)
        2 reports
          line 9: 2026-11-05T08:00:00Z report id=r7 source=cert
          line 10: 2026-11-05T09:00:00Z report id=r8 source=cert
        dropped: line 11: 2026-11-05T09:00:00Z fixed source=customer

      2026-11-06T09:00:00Z c: propose warning (rule noisy)
        2 reports
          line 13: 2026-11-06T08:00:00Z report id=r9 source=cert
          line 15: 2026-11-06T09:00:00Z report id=r10 source=cert


      """
  })
}

test "--json ends a settled proposal with its event, and done wins over dropped" with scenarios {
  with_tool(() => {
    rules = """
      events report, warning, fixed, escalated, closed
      rule from-cert: report where source is "cert" propose escalation
        dropped by report or escalated
        done by escalated where source is "desk"
        due in 1h
      rule seen: report propose warning
        done by warning
        done by escalated
      """
    csv = """
      time,account,kind,id,source
      2026-11-02T08:00:00Z,a,report,r1,cert
      2026-11-02T09:00:00Z,a,escalated,,desk
      2026-11-02T10:00:00Z,b,report,r2,cert
      2026-11-02T11:00:00Z,b,report,r3,cert
      2026-11-02T12:30:00Z,c,warning,,desk
      """
    expect run_files(rules, csv, "--json").stdout.lines() == [
      `{"type":"proposal","time":"2026-11-02T08:00:00Z","account":"a","action":"escalation",`
        + `"rule":"from-cert","steps":[{"step":"report where source is \"cert\"",`
        + `"end":"2026-11-02T08:00:00Z","events":[{"line":2,"time":"2026-11-02T08:00:00Z",`
        + `"kind":"report","id":"r1","source":"cert","details":{}}]}],"done":{"line":3,`
        + `"time":"2026-11-02T09:00:00Z","kind":"escalated","id":"","source":"desk",`
        + `"details":{}}}`,
      `{"type":"proposal","time":"2026-11-02T08:00:00Z","account":"a","action":"warning",`
        + `"rule":"seen","steps":[{"step":"report","end":"2026-11-02T08:00:00Z",`
        + `"events":[{"line":2,"time":"2026-11-02T08:00:00Z","kind":"report","id":"r1",`
        + `"source":"cert","details":{}}]}],"done":{"line":3,"time":"2026-11-02T09:00:00Z",`
        + `"kind":"escalated","id":"","source":"desk","details":{}}}`,
      `{"type":"proposal","time":"2026-11-02T10:00:00Z","account":"b","action":"escalation",`
        + `"rule":"from-cert","steps":[{"step":"report where source is \"cert\"",`
        + `"end":"2026-11-02T10:00:00Z","events":[{"line":4,"time":"2026-11-02T10:00:00Z",`
        + `"kind":"report","id":"r2","source":"cert","details":{}}]}],"dropped":{"line":5,`
        + `"time":"2026-11-02T11:00:00Z","kind":"report","id":"r3","source":"cert","details":{}}}`,
      `{"type":"proposal","time":"2026-11-02T10:00:00Z","account":"b","action":"warning",`
        + `"rule":"seen","steps":[{"step":"report","end":"2026-11-02T10:00:00Z",`
        + `"events":[{"line":4,"time":"2026-11-02T10:00:00Z","kind":"report","id":"r2",`
        + `"source":"cert","details":{}}]}]}`,
      `{"type":"proposal","time":"2026-11-02T11:00:00Z","account":"b","action":"escalation",`
        + `"rule":"from-cert","steps":[{"step":"report where source is \"cert\"",`
        + `"end":"2026-11-02T11:00:00Z","events":[{"line":5,"time":"2026-11-02T11:00:00Z",`
        + `"kind":"report","id":"r3","source":"cert","details":{}}]}]}`,
      `{"type":"proposal","time":"2026-11-02T11:00:00Z","account":"b","action":"warning",`
        + `"rule":"seen","steps":[{"step":"report","end":"2026-11-02T11:00:00Z",`
        + `"events":[{"line":5,"time":"2026-11-02T11:00:00Z","kind":"report","id":"r3",`
        + `"source":"cert","details":{}}]}]}`,
    ]
  })
}

// Returns the last line of the one proposal or forecast, if it says how that was settled.
fn settled(rule: Str, rows: [Text]) -> Text {
  rules = "events report, warning, fixed rule r: {rule}"
  csv = "time,account,kind,id\n{rows.join("\n")}"
  result = run_files(rules, csv, "--until 2027-04-01")
  expect headlines(:matches, result).size == 1
  last = result.stdout.trim().lines().last() else ""
  if last.starts_with("    ") { "open" } else { last.trim() }
}

test "a final silence is followed by what's dated at its end or later" with scenarios {
  with_tool(() => {
    rule = "warning then no report for 2d propose closure done by fixed"
    warning = "2027-01-01T00:00:00Z,a,warning,"
    expect settled(rule, [warning, "2027-01-02T23:59:59.999999Z,a,fixed,"]) == "open"
    expect settled(rule, ["2027-01-03T00:00:00Z,a,fixed,", warning])
      == "done: line 2: 2027-01-03T00:00:00Z fixed"
    expect settled("{rule} for 1d", [warning, "2027-01-02T00:00:00Z,a,fixed,"])
      == "done: line 3: 2027-01-02T00:00:00Z fixed"
  })
}

test "duplicates, other accounts and events past the end settle nothing" with scenarios {
  with_tool(() => {
    other = each("2027-01-03,a,warning,w1", "2027-01-03,b,warning,w2", "2027-04-02,a,warning,w2")
    rows: List<Text> = ["2027-01-01,a,warning,w1", "2027-01-02,a,report,r1", other]
    expect settled("report propose warning done by warning", rows) == "open"
  })
}

test "a forecast is settled like a proposal" with scenarios {
  with_tool(() => {
    expect settled("report propose warning done by warning dropped by fixed", [
      "2027-03-10,a,report,", "2027-03-11,a,fixed,", "2027-03-12,a,warning,",
    ]) == "dropped: line 3: 2027-03-11T00:00:00Z fixed"
  })
}

test "an event that a proposal cites can cover it, but doesn't follow it" with scenarios {
  with_tool(() => {
    rule = "warning propose warning done by warning"
    expect settled(rule, ["2027-01-01,a,warning,"]) == "open"
    expect settled("{rule} for 1min", ["2027-01-01,a,warning,"])
      == "done: line 2: 2027-01-01T00:00:00Z warning"
  })
}

test "--todo gathers open proposals into tasks, with the most urgent first" with scenarios {
  with_tool(() => {
    rules = """
      events report, warning, fixed, escalated, closed
      rule noisy: 2 reports propose warning "Ask for a scan"
        done by warning
        due in 3d
      rule from-cert: report where source is "cert" propose warning
        due in 24h
        done by warning
      rule quiet: fixed then no report for 2d propose closure
        done by closed
        dropped by report
      """
    csv = """
      time,account,kind,id,source
      2026-11-01T06:00:00Z,a,fixed,,customer
      2026-11-02T08:00:00Z,b,report,r1,spamcop
      2026-11-02T09:00:00Z,b,report,r2,abusix
      2026-11-04T08:00:00Z,c,report,r3,spamcop
      2026-11-04T12:00:00Z,c,report,r4,spamcop
      2026-11-05T08:00:00Z,c,report,r5,cert
      2026-11-05T09:00:00Z,c,report,r6,spamcop
      2026-11-03T11:00:00Z,d,report,r7,spamcop
      2026-11-03T12:00:00Z,d,report,r8,spamcop
      2026-11-02T10:00:00Z,b,warning,,desk
      2026-11-07T08:00:00Z,c,warning,,desk
      """
    expect run_files(rules, csv, "--until 2026-11-06T12:00:00Z --todo").stdout == """
      c: to do warning (3 open since 2026-11-04T12:00:00Z, due 2026-11-06T08:00:00Z, overdue)
      2026-11-05T09:00:00Z c: propose warning (rule noisy)
        note: Ask for a scan
        2 reports
          line 7: 2026-11-05T08:00:00Z report id=r5 source=cert
          line 8: 2026-11-05T09:00:00Z report id=r6 source=spamcop

      2026-11-05T08:00:00Z c: propose warning (rule from-cert)
        report where source is "cert"
          line 7: 2026-11-05T08:00:00Z report id=r5 source=cert

      d: to do warning (1 open since 2026-11-03T12:00:00Z, due 2026-11-06T12:00:00Z)
      2026-11-03T12:00:00Z d: propose warning (rule noisy)
        note: Ask for a scan
        2 reports
          line 9: 2026-11-03T11:00:00Z report id=r7 source=spamcop
          line 10: 2026-11-03T12:00:00Z report id=r8 source=spamcop

      a: to do closure (1 open since 2026-11-03T06:00:00Z)
      2026-11-03T06:00:00Z a: propose closure (rule quiet)
        fixed
          line 2: 2026-11-01T06:00:00Z fixed source=customer
        then no report for 2d
          silent from 2026-11-01T06:00:00Z to 2026-11-03T06:00:00Z


      """
    expect run_files(rules, csv, "--until 2026-11-06T12:00:00Z --todo").stderr
      == "Replayed 10 events of 4 accounts up to 2026-11-06T12:00:00Z, leaving out 0 duplicates: 6 proposals, 3 tasks, 1 overdue.\n"
  })
}

test "--pending and --duplicates follow the tasks" with scenarios {
  with_tool(() => {
    rules = """
      events report, warning, fixed, escalated, closed
      rule quiet: warning then no report for 14d propose closure
        done by closed
        dropped by report
        due in 7d
      """
    csv = """
      time,account,kind,id,source
      2026-11-01,a,warning,,desk
      2026-11-15,a,closed,,desk
      2026-11-01,b,report,r1,spamcop
      2026-11-02,b,warning,,desk
      2026-11-18,b,report,r1,helpdesk
      2026-11-01,c,warning,,desk
      2026-11-18,c,report,r2,spamcop
      2026-11-01,d,warning,,desk
      2026-11-14,d,closed,,desk
      2026-11-19,e,warning,,desk
      """
    expect run_files(rules, csv, "--until 2026-11-23 --todo --pending --duplicates").stdout == """
      d: to do closure (1 open since 2026-11-15T00:00:00Z, due 2026-11-22T00:00:00Z, overdue)
      2026-11-15T00:00:00Z d: propose closure (rule quiet)
        warning
          line 9: 2026-11-01T00:00:00Z warning source=desk
        then no report for 14d
          silent from 2026-11-01T00:00:00Z to 2026-11-15T00:00:00Z

      b: to do closure (1 open since 2026-11-16T00:00:00Z, due 2026-11-23T00:00:00Z)
      2026-11-16T00:00:00Z b: propose closure (rule quiet)
        warning
          line 5: 2026-11-02T00:00:00Z warning source=desk
        then no report for 14d
          silent from 2026-11-02T00:00:00Z to 2026-11-16T00:00:00Z

      e: pending closure (rule quiet)
        warning
          line 11: 2026-11-19T00:00:00Z warning source=desk
        then no report for 14d
          needs silence until 2026-12-03T00:00:00Z

      b: line 6 is a duplicate of line 4

      """
  })
}

test "--todo --json gives each task and each of its proposals a line" with scenarios {
  with_tool(() => {
    rules = """
      events report, warning, fixed, escalated, closed
      rule from-cert: report where source is "cert" propose escalation
        dropped by report or escalated
        done by escalated where source is "desk"
        due in 1h
      rule seen: report propose warning
        done by warning
        done by escalated
      """
    csv = """
      time,account,kind,id,source
      2026-11-02T08:00:00Z,a,report,r1,cert
      2026-11-02T09:00:00Z,a,escalated,,desk
      2026-11-02T10:00:00Z,b,report,r2,cert
      2026-11-02T11:00:00Z,b,report,r3,cert
      2026-11-02T12:30:00Z,c,warning,,desk
      """
    expect run_files(rules, csv, "--json --todo").stdout.lines() == [
      `{"type":"task","account":"b","action":"escalation","open":1,`
        + `"since":"2026-11-02T11:00:00Z","due":"2026-11-02T12:00:00Z","overdue":true}`,
      `{"type":"proposal","time":"2026-11-02T11:00:00Z","account":"b","action":"escalation",`
        + `"rule":"from-cert","steps":[{"step":"report where source is \"cert\"",`
        + `"end":"2026-11-02T11:00:00Z","events":[{"line":5,"time":"2026-11-02T11:00:00Z",`
        + `"kind":"report","id":"r3","source":"cert","details":{}}]}]}`,
      `{"type":"task","account":"b","action":"warning","open":2,`
        + `"since":"2026-11-02T10:00:00Z","overdue":false}`,
      `{"type":"proposal","time":"2026-11-02T11:00:00Z","account":"b","action":"warning",`
        + `"rule":"seen","steps":[{"step":"report","end":"2026-11-02T11:00:00Z",`
        + `"events":[{"line":5,"time":"2026-11-02T11:00:00Z","kind":"report","id":"r3",`
        + `"source":"cert","details":{}}]}]}`,
    ]
  })
}

test "kinds called done and due work with --todo" with scenarios {
  with_tool(() => {
    rules = """
      events report, done, due
      rule late: due propose warning
        done by done
        due in 1d
      """
    csv = """
      time,account,kind,id,source
      2026-11-02T08:00:00Z,a,due,,desk
      2026-11-02T09:00:00Z,a,done,,desk
      2026-11-02T10:00:00Z,b,due,,desk
      """
    expect run_files(rules, csv, "--todo").stdout == """
      b: to do warning (1 open since 2026-11-02T10:00:00Z, due 2026-11-03T10:00:00Z)
      2026-11-02T10:00:00Z b: propose warning (rule late)
        due
          line 4: 2026-11-02T10:00:00Z due source=desk


      """
  })
}

test "--todo refuses a rule that has no done by, even if there are no events" with scenarios {
  with_tool(() => {
    rules = """
      events report, warning, fixed, escalated, closed
      rule seen: report propose warning
        done by warning
      rule unfinished: 2 reports propose escalation
        dropped by fixed
      """
    csv = """
      time,account,kind,id,source
      2026-11-02T08:00:00Z,a,report,r1,cert
      """
    expect run_files(rules, csv).exit_code == 0
    result =
      each(run_files(rules, csv, "--todo"), run_piped(rules, "time,account,kind\n", "--todo"))
    expect result == refused(
      1,
      `rules:4:6: rule unfinished has no "done by", so --todo can't tell when staff have acted on it`,
    )
  })
}

test "--todo refuses an --until that's later than the present" with scenarios {
  with_tool(() => {
    rules = """
      events report, warning, fixed, escalated, closed
      rule seen: report propose warning
        done by warning
      """
    csv = """
      time,account,kind,id,source
      2026-11-02T08:00:00Z,a,report,r1,cert
      """
    expect run_files(rules, csv, "--todo --until {each("2999-01-01", "2027-03-02")}")
      == refused(2, "with --todo, --until can't be later than the present")
    expect run_files(rules, csv, "--todo --until {each("now", "2027-03-01")}").stdout
      .starts_with("a: to do warning (1 open since 2026-11-02T08:00:00Z)\n")
  })
}

test "tasks with the same times are in order of account, and then of action" with scenarios {
  with_tool(() => {
    var rules = "events report, warning "
    for action in ["closure", "escalation", "warning"] {
      rules.add("rule {action}: report propose {action} done by warning\n")
    }

    csv = "time,account,kind\n2027-01-01,bo,report\n2027-01-01,al b,report"
    tasks = headlines(:tasks, run_files(rules, csv, "--todo --until 2027-01-03"))
    expect tasks.map(line => "{line.cut('(').0.trim()}") == [
      `"al b": to do warning`,
      `"al b": to do escalation`,
      `"al b": to do closure`,
      "bo: to do warning",
      "bo: to do escalation",
      "bo: to do closure",
    ]
  })
}

test "the longest periods cover every later proposal, and are never overdue" with scenarios {
  with_tool(() => {
    longest = "{(Int.max_value() * 1us) / 1m}min"
    rules = """
      events report, warning
      rule r: report propose warning done by warning for {longest} due in {longest}
      """
    csv = "time,account,kind\n0001-01-01,a,warning\n2027-01-01,a,report\n2027-01-01,b,report"
    expect headlines(:tasks, run_files(rules, csv, "--todo --until 2027-01-03"))
      == ["b: to do warning (1 open since 2027-01-01T00:00:00Z, due beyond the year 9999)"]
  })
}
