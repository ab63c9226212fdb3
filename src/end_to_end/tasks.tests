// The list that --todo prints.
import server/scenarios
import ../main { with_tool }
import ./command { headlines, refused, run_files, run_piped }

test "--todo gathers open proposals into tasks, with the most urgent first" with scenarios {
  with_tool(() => {
    rules = """
      events report, warning, fixed, escalated, closed
      rule noisy: 2 reports propose warning "Ask for a scan"
        done by warning
        due in 3d
      rule from-cert: report where source is "cert" propose warning
        due in 24h
        done by warning
      rule quiet: fixed then no report for 2d propose closure
        done by closed
        dropped by report
      """
    csv = """
      time,account,kind,id,source
      2026-11-01T06:00:00Z,a,fixed,,customer
      2026-11-02T08:00:00Z,b,report,r1,spamcop
      2026-11-02T09:00:00Z,b,report,r2,abusix
      2026-11-04T08:00:00Z,c,report,r3,spamcop
      2026-11-04T12:00:00Z,c,report,r4,spamcop
      2026-11-05T08:00:00Z,c,report,r5,cert
      2026-11-05T09:00:00Z,c,report,r6,spamcop
      2026-11-03T11:00:00Z,d,report,r7,spamcop
      2026-11-03T12:00:00Z,d,report,r8,spamcop
      2026-11-02T10:00:00Z,b,warning,,desk
      2026-11-07T08:00:00Z,c,warning,,desk
      """
    expect run_files(rules, csv, "--until 2026-11-06T12:00:00Z --todo").stdout == """
      c: to do warning (3 open since 2026-11-04T12:00:00Z, due 2026-11-06T08:00:00Z, overdue)
      2026-11-05T09:00:00Z c: propose warning (rule noisy)
        note: Ask for a scan
        2 reports
          line 7: 2026-11-05T08:00:00Z report id=r5 source=cert
          line 8: 2026-11-05T09:00:00Z report id=r6 source=spamcop

      2026-11-05T08:00:00Z c: propose warning (rule from-cert)
        report where source is "cert"
          line 7: 2026-11-05T08:00:00Z report id=r5 source=cert

      d: to do warning (1 open since 2026-11-03T12:00:00Z, due 2026-11-06T12:00:00Z)
      2026-11-03T12:00:00Z d: propose warning (rule noisy)
        note: Ask for a scan
        2 reports
          line 9: 2026-11-03T11:00:00Z report id=r7 source=spamcop
          line 10: 2026-11-03T12:00:00Z report id=r8 source=spamcop

      a: to do closure (1 open since 2026-11-03T06:00:00Z)
      2026-11-03T06:00:00Z a: propose closure (rule quiet)
        fixed
          line 2: 2026-11-01T06:00:00Z fixed source=customer
        then no report for 2d
          silent from 2026-11-01T06:00:00Z to 2026-11-03T06:00:00Z


      """
    expect run_files(rules, csv, "--until 2026-11-06T12:00:00Z --todo").stderr
      == "Replayed 10 events of 4 accounts up to 2026-11-06T12:00:00Z, leaving out 0 duplicates: 6 proposals, 3 tasks, 1 overdue.\n"
  })
}

test "--pending and --duplicates follow the tasks" with scenarios {
  with_tool(() => {
    rules = """
      events report, warning, fixed, escalated, closed
      rule quiet: warning then no report for 14d propose closure
        done by closed
        dropped by report
        due in 7d
      """
    csv = """
      time,account,kind,id,source
      2026-11-01,a,warning,,desk
      2026-11-15,a,closed,,desk
      2026-11-01,b,report,r1,spamcop
      2026-11-02,b,warning,,desk
      2026-11-18,b,report,r1,helpdesk
      2026-11-01,c,warning,,desk
      2026-11-18,c,report,r2,spamcop
      2026-11-01,d,warning,,desk
      2026-11-14,d,closed,,desk
      2026-11-19,e,warning,,desk
      """
    expect run_files(rules, csv, "--until 2026-11-23 --todo --pending --duplicates").stdout == """
      d: to do closure (1 open since 2026-11-15T00:00:00Z, due 2026-11-22T00:00:00Z, overdue)
      2026-11-15T00:00:00Z d: propose closure (rule quiet)
        warning
          line 9: 2026-11-01T00:00:00Z warning source=desk
        then no report for 14d
          silent from 2026-11-01T00:00:00Z to 2026-11-15T00:00:00Z

      b: to do closure (1 open since 2026-11-16T00:00:00Z, due 2026-11-23T00:00:00Z)
      2026-11-16T00:00:00Z b: propose closure (rule quiet)
        warning
          line 5: 2026-11-02T00:00:00Z warning source=desk
        then no report for 14d
          silent from 2026-11-02T00:00:00Z to 2026-11-16T00:00:00Z

      e: pending closure (rule quiet)
        warning
          line 11: 2026-11-19T00:00:00Z warning source=desk
        then no report for 14d
          needs silence until 2026-12-03T00:00:00Z

      b: line 6 is a duplicate of line 4

      """
  })
}

test "--todo --json gives each task and each of its proposals a line" with scenarios {
  with_tool(() => {
    rules = """
      events report, warning, fixed, escalated, closed
      rule from-cert: report where source is "cert" propose escalation
        dropped by report or escalated
        done by escalated where source is "desk"
        due in 1h
      rule seen: report propose warning
        done by warning
        done by escalated
      """
    csv = """
      time,account,kind,id,source
      2026-11-02T08:00:00Z,a,report,r1,cert
      2026-11-02T09:00:00Z,a,escalated,,desk
      2026-11-02T10:00:00Z,b,report,r2,cert
      2026-11-02T11:00:00Z,b,report,r3,cert
      2026-11-02T12:30:00Z,c,warning,,desk
      """
    expect run_files(rules, csv, "--json --todo").stdout.lines() == [
      `{"type":"task","account":"b","action":"escalation","open":1,`
        + `"since":"2026-11-02T11:00:00Z","due":"2026-11-02T12:00:00Z","overdue":true}`,
      `{"type":"proposal","time":"2026-11-02T11:00:00Z","account":"b","action":"escalation",`
        + `"rule":"from-cert","steps":[{"step":"report where source is \"cert\"",`
        + `"end":"2026-11-02T11:00:00Z","events":[{"line":5,"time":"2026-11-02T11:00:00Z",`
        + `"kind":"report","id":"r3","source":"cert","details":{}}]}]}`,
      `{"type":"task","account":"b","action":"warning","open":2,`
        + `"since":"2026-11-02T10:00:00Z","overdue":false}`,
      `{"type":"proposal","time":"2026-11-02T11:00:00Z","account":"b","action":"warning",`
        + `"rule":"seen","steps":[{"step":"report","end":"2026-11-02T11:00:00Z",`
        + `"events":[{"line":5,"time":"2026-11-02T11:00:00Z","kind":"report","id":"r3",`
        + `"source":"cert","details":{}}]}]}`,
    ]
  })
}

test "kinds called done and due work with --todo" with scenarios {
  with_tool(() => {
    rules = """
      events report, done, due
      rule late: due propose warning
        done by done
        due in 1d
      """
    csv = """
      time,account,kind,id,source
      2026-11-02T08:00:00Z,a,due,,desk
      2026-11-02T09:00:00Z,a,done,,desk
      2026-11-02T10:00:00Z,b,due,,desk
      """
    expect run_files(rules, csv, "--todo").stdout == """
      b: to do warning (1 open since 2026-11-02T10:00:00Z, due 2026-11-03T10:00:00Z)
      2026-11-02T10:00:00Z b: propose warning (rule late)
        due
          line 4: 2026-11-02T10:00:00Z due source=desk


      """
  })
}

test "--todo refuses a rule that has no done by, even if there are no events" with scenarios {
  with_tool(() => {
    rules = """
      events report, warning, fixed, escalated, closed
      rule seen: report propose warning
        done by warning
      rule unfinished: 2 reports propose escalation
        dropped by fixed
      """
    csv = """
      time,account,kind,id,source
      2026-11-02T08:00:00Z,a,report,r1,cert
      """
    expect run_files(rules, csv).exit_code == 0
    result =
      each(run_files(rules, csv, "--todo"), run_piped(rules, "time,account,kind\n", "--todo"))
    expect result == refused(
      1,
      `rules:4:6: rule unfinished has no "done by", so --todo can't tell when staff have acted on it`,
    )
  })
}

test "--todo refuses an --until that's later than the present" with scenarios {
  with_tool(() => {
    rules = """
      events report, warning, fixed, escalated, closed
      rule seen: report propose warning
        done by warning
      """
    csv = """
      time,account,kind,id,source
      2026-11-02T08:00:00Z,a,report,r1,cert
      """
    expect run_files(rules, csv, "--todo --until {each("2999-01-01", "2027-03-02")}")
      == refused(2, "with --todo, --until can't be later than the present")
    expect run_files(rules, csv, "--todo --until {each("now", "2027-03-01")}").stdout
      .starts_with("a: to do warning (1 open since 2026-11-02T08:00:00Z)\n")
  })
}

test "tasks with the same times are in order of account, and then of action" with scenarios {
  with_tool(() => {
    var rules = "events report, warning "
    for action in ["closure", "escalation", "warning"] {
      rules.add("rule {action}: report propose {action} done by warning\n")
    }

    csv = "time,account,kind\n2027-01-01,bo,report\n2027-01-01,al b,report"
    tasks = headlines(:tasks, run_files(rules, csv, "--todo --until 2027-01-03"))
    expect tasks.map(line => "{line.cut('(').0.trim()}") == [
      `"al b": to do warning`,
      `"al b": to do escalation`,
      `"al b": to do closure`,
      "bo: to do warning",
      "bo: to do escalation",
      "bo: to do closure",
    ]
  })
}

test "the longest periods cover every later proposal, and are never overdue" with scenarios {
  with_tool(() => {
    longest = "{(Int.max_value() * 1us) / 1m}min"
    rules = """
      events report, warning
      rule r: report propose warning done by warning for {longest} due in {longest}
      """
    csv = "time,account,kind\n0001-01-01,a,warning\n2027-01-01,a,report\n2027-01-01,b,report"
    expect headlines(:tasks, run_files(rules, csv, "--todo --until 2027-01-03"))
      == ["b: to do warning (1 open since 2027-01-01T00:00:00Z, due beyond the year 9999)"]
  })
}
