// Which event makes a proposal done or dropped, and how that's printed.
import server/scenarios
import ../main { with_tool }
import ./command { headlines, run_files }

test "a proposal is settled by the first event that follows it or covers it" with scenarios {
  with_tool(() => {
    rules = """
      events report, warning, fixed, escalated, closed
      rule noisy: 2 reports propose warning
        done by warning for 2d
        dropped by fixed
      """
    csv = """
      time,account,kind,id,source
      2026-11-02T08:00:00Z,a,report,r1,spamcop
      2026-11-02T09:00:00Z,a,report,r2,cert
      2026-11-02T10:00:00Z,a,warning,,desk
      2026-11-03T08:00:00Z,a,report,r3,spamcop
      2026-11-04T10:00:00Z,a,report,r4,cert
      2026-11-04T10:00:00Z,a,report,r5,abusix
      2026-11-04T10:00:01Z,a,report,r6,cert
      2026-11-05T08:00:00Z,b,report,r7,cert
      2026-11-05T09:00:00Z,b,report,r8,cert
      2026-11-05T09:00:00Z,b,fixed,,customer
      2026-11-05T11:00:00Z,b,warning,,desk
      2026-11-06T08:00:00Z,c,report,r9,cert
      2026-11-06T09:00:00Z,c,fixed,,customer
      2026-11-06T09:00:00Z,c,report,r10,cert
      """
    expect run_files(rules, csv).stdout == """
      2026-11-02T09:00:00Z a: propose warning (rule noisy)
        2 reports
          line 2: 2026-11-02T08:00:00Z report id=r1 source=spamcop
          line 3: 2026-11-02T09:00:00Z report id=r2 source=cert
        done: line 4: 2026-11-02T10:00:00Z warning source=desk

      2026-11-04T10:00:00Z a: propose warning (rule noisy)
        2 reports
          line 5: 2026-11-03T08:00:00Z report id=r3 source=spamcop
          line 6: 2026-11-04T10:00:00Z report id=r4 source=cert
        done: line 4: 2026-11-02T10:00:00Z warning source=desk

      2026-11-04T10:00:01Z a: propose warning (rule noisy)
        2 reports
          line 7: 2026-11-04T10:00:00Z report id=r5 source=abusix
          line 8: 2026-11-04T10:00:01Z report id=r6 source=cert

      2026-11-05T09:00:00Z b: propose warning (rule noisy)
        2 reports
          line 9: 2026-11-05T08:00:00Z report id=r7 source=cert
          line 10: 2026-11-05T09:00:00Z report id=r8 source=cert
        dropped: line 11: 2026-11-05T09:00:00Z fixed source=customer

      2026-11-06T09:00:00Z c: propose warning (rule noisy)
        2 reports
          line 13: 2026-11-06T08:00:00Z report id=r9 source=cert
          line 15: 2026-11-06T09:00:00Z report id=r10 source=cert


      """
  })
}

test "--json ends a settled proposal with its event, and done wins over dropped" with scenarios {
  with_tool(() => {
    rules = """
      events report, warning, fixed, escalated, closed
      rule from-cert: report where source is "cert" propose escalation
        dropped by report or escalated
        done by escalated where source is "desk"
        due in 1h
      rule seen: report propose warning
        done by warning
        done by escalated
      """
    csv = """
      time,account,kind,id,source
      2026-11-02T08:00:00Z,a,report,r1,cert
      2026-11-02T09:00:00Z,a,escalated,,desk
      2026-11-02T10:00:00Z,b,report,r2,cert
      2026-11-02T11:00:00Z,b,report,r3,cert
      2026-11-02T12:30:00Z,c,warning,,desk
      """
    expect run_files(rules, csv, "--json").stdout.lines() == [
      `{"type":"proposal","time":"2026-11-02T08:00:00Z","account":"a","action":"escalation",`
        + `"rule":"from-cert","steps":[{"step":"report where source is \"cert\"",`
        + `"end":"2026-11-02T08:00:00Z","events":[{"line":2,"time":"2026-11-02T08:00:00Z",`
        + `"kind":"report","id":"r1","source":"cert","details":{}}]}],"done":{"line":3,`
        + `"time":"2026-11-02T09:00:00Z","kind":"escalated","id":"","source":"desk",`
        + `"details":{}}}`,
      `{"type":"proposal","time":"2026-11-02T08:00:00Z","account":"a","action":"warning",`
        + `"rule":"seen","steps":[{"step":"report","end":"2026-11-02T08:00:00Z",`
        + `"events":[{"line":2,"time":"2026-11-02T08:00:00Z","kind":"report","id":"r1",`
        + `"source":"cert","details":{}}]}],"done":{"line":3,"time":"2026-11-02T09:00:00Z",`
        + `"kind":"escalated","id":"","source":"desk","details":{}}}`,
      `{"type":"proposal","time":"2026-11-02T10:00:00Z","account":"b","action":"escalation",`
        + `"rule":"from-cert","steps":[{"step":"report where source is \"cert\"",`
        + `"end":"2026-11-02T10:00:00Z","events":[{"line":4,"time":"2026-11-02T10:00:00Z",`
        + `"kind":"report","id":"r2","source":"cert","details":{}}]}],"dropped":{"line":5,`
        + `"time":"2026-11-02T11:00:00Z","kind":"report","id":"r3","source":"cert","details":{}}}`,
      `{"type":"proposal","time":"2026-11-02T10:00:00Z","account":"b","action":"warning",`
        + `"rule":"seen","steps":[{"step":"report","end":"2026-11-02T10:00:00Z",`
        + `"events":[{"line":4,"time":"2026-11-02T10:00:00Z","kind":"report","id":"r2",`
        + `"source":"cert","details":{}}]}]}`,
      `{"type":"proposal","time":"2026-11-02T11:00:00Z","account":"b","action":"escalation",`
        + `"rule":"from-cert","steps":[{"step":"report where source is \"cert\"",`
        + `"end":"2026-11-02T11:00:00Z","events":[{"line":5,"time":"2026-11-02T11:00:00Z",`
        + `"kind":"report","id":"r3","source":"cert","details":{}}]}]}`,
      `{"type":"proposal","time":"2026-11-02T11:00:00Z","account":"b","action":"warning",`
        + `"rule":"seen","steps":[{"step":"report","end":"2026-11-02T11:00:00Z",`
        + `"events":[{"line":5,"time":"2026-11-02T11:00:00Z","kind":"report","id":"r3",`
        + `"source":"cert","details":{}}]}]}`,
    ]
  })
}

// Returns the last line of the one proposal or forecast, if it says how that was settled.
fn settled(rule: Str, rows: [Text]) -> Text {
  rules = "events report, warning, fixed rule r: {rule}"
  csv = "time,account,kind,id\n{rows.join("\n")}"
  result = run_files(rules, csv, "--until 2027-04-01")
  expect headlines(:matches, result).size == 1
  last = result.stdout.trim().lines().last() else ""
  if last.starts_with("    ") { "open" } else { last.trim() }
}

test "a final silence is followed by what's dated at its end or later" with scenarios {
  with_tool(() => {
    rule = "warning then no report for 2d propose closure done by fixed"
    warning = "2027-01-01T00:00:00Z,a,warning,"
    expect settled(rule, [warning, "2027-01-02T23:59:59.999999Z,a,fixed,"]) == "open"
    expect settled(rule, ["2027-01-03T00:00:00Z,a,fixed,", warning])
      == "done: line 2: 2027-01-03T00:00:00Z fixed"
    expect settled("{rule} for 1d", [warning, "2027-01-02T00:00:00Z,a,fixed,"])
      == "done: line 3: 2027-01-02T00:00:00Z fixed"
  })
}

test "duplicates, other accounts and events past the end settle nothing" with scenarios {
  with_tool(() => {
    other = each("2027-01-03,a,warning,w1", "2027-01-03,b,warning,w2", "2027-04-02,a,warning,w2")
    rows: List<Text> = ["2027-01-01,a,warning,w1", "2027-01-02,a,report,r1", other]
    expect settled("report propose warning done by warning", rows) == "open"
  })
}

test "a forecast is settled like a proposal" with scenarios {
  with_tool(() => {
    expect settled("report propose warning done by warning dropped by fixed", [
      "2027-03-10,a,report,", "2027-03-11,a,fixed,", "2027-03-12,a,warning,",
    ]) == "dropped: line 3: 2027-03-11T00:00:00Z fixed"
  })
}

test "an event that a proposal cites can cover it, but doesn't follow it" with scenarios {
  with_tool(() => {
    rule = "warning propose warning done by warning"
    expect settled(rule, ["2027-01-01,a,warning,"]) == "open"
    expect settled("{rule} for 1min", ["2027-01-01,a,warning,"])
      == "done: line 2: 2027-01-01T00:00:00Z warning"
  })
}
