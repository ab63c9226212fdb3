// Which rules are accepted, and which events they pick out.
import server/scenarios
import ../main { with_tool }
import ./command { headlines, refused, run_files, run_piped, sample_csv }

// Returns the days in January on which a rule of this one step fires.
fn days_matching(step: Str) -> List<Text> {
  rules = "events report rule r: {step} propose warning"
  headlines(:matches, run_files(rules, sample_csv)).map(line => "{line[8..10]}")
}

test "conditions pick events by their source and details" with scenarios {
  with_tool(() => {
    expect days_matching(`report where category is "SPAM"`) == ["01", "02"]
    expect days_matching(`report where category is not "spam" or "scan"`) == ["04"]
    expect days_matching(`report where source is "Cert" and category is not ""`) == ["02"]
  })
}

test "a rule that can never fire is refused, with its place and the reason" with scenarios {
  with_tool(() => {
    (rule, message) = each(
      (
        "report\n  then warning\n  then report after 48h\n  unless warning",
        `4:8: this step can never be met, since each event that would count toward it matches an "unless", which cancels the rule`,
      ),
      (
        "report\n  then no report where "
          + `category is "spam" and category is not "SPAM" or "scan" for 14d`,
        `4:18: this "where" can never be met, since no value of category meets all of its conditions`,
      ),
      (
        `3 independent reports where source is "spamcop" or "SpamCop" or "cert" or ""`,
        `3:3: this step can never be met, since it needs 3 independent events, and its "where" allows 2 named sources`,
      ),
    )
    rules = "events report, warning, fixed\nrule r:\n  {rule}\n  propose escalation\n"
    expect run_files(rules, sample_csv, "--pending") == refused(1, "rules:{message}")
  })
}

test "an unless that leaves a step some events, or meets a silence, is accepted" with scenarios {
  with_tool(() => {
    rules = """
      events report, warning, fixed
      rule acted: report then warning or fixed unless fixed propose closure
      rule ignored: report then no warning for 24h unless warning propose escalation
      rule real: 2 reports unless report where source is "test" propose warning
      """
    csv = """
      time,account,kind,id,source,category
      2026-11-02T08:00:00Z,a,report,r1,spamcop,spam
      2026-11-04T08:00:00Z,a,report,r2,cert,scan
      2026-11-04T09:00:00Z,a,warning,,desk,
      """
    expect run_files(rules, csv).stdout == """
      2026-11-03T08:00:00Z a: propose escalation (rule ignored)
        report
          line 2: 2026-11-02T08:00:00Z report id=r1 source=spamcop category=spam
        then no warning for 24h
          silent from 2026-11-02T08:00:00Z to 2026-11-03T08:00:00Z

      2026-11-04T08:00:00Z a: propose warning (rule real)
        2 reports
          line 2: 2026-11-02T08:00:00Z report id=r1 source=spamcop category=spam
          line 3: 2026-11-04T08:00:00Z report id=r2 source=cert category=scan

      2026-11-04T09:00:00Z a: propose closure (rule acted)
        report
          line 3: 2026-11-04T08:00:00Z report id=r2 source=cert category=scan
        then warning or fixed
          line 4: 2026-11-04T09:00:00Z warning source=desk


      """
  })
}

test "a number of any size in a rule is refused or replayed" (bits: u8) with scenarios {
  with_tool(() => {
    large = Int.max_value() >> (bits % 63)
    step = each(
      "{large} reports",
      "{max(large, 2)} reports in 1w",
      "9 reports in {large}min",
      "report after {large}min",
      "9 reports within {large}min",
      "no warning for {large}min",
    )
    rules = "events report, warning rule r: report then {step} propose warning"
    result = run_files(rules, sample_csv, "--pending")
    expect result.exit_code == 0 or (result.exit_code == 1 and result.stderr.contains("too long"))
  })
}

test "three independent reports, a warning and a report after the grace are escalated"
    with scenarios {
  with_tool(() => {
    rules = """
      events report, warning
      rule again: 3 independent reports in 7d then warning then report after 48h propose escalation
      """
    csv = """
      time,account,kind,id,source,category
      2026-11-10T11:00:01+02:00,a,report,r6,cert,spam
      2026-11-01T08:00:00Z,a,report,r1,spamcop,spam
      2026-11-02T08:00:00Z,a,report,r2,abusix,spam
      2026-11-03T08:00:00Z,a,report,r3,Abusix,port scan
      2026-11-08T08:00:00Z,a,report,r4,cert,spam
      2026-11-08T09:00:00Z,a,warning,,desk,
      2026-11-10T09:00:00Z,a,report,r5,cert,spam
      """
    result = run_piped(rules, csv)
    expect result.exit_code == 0
    expect result.stdout == """
      2026-11-10T09:00:01Z a: propose escalation (rule again)
        3 independent reports in 7d
          line 3: 2026-11-01T08:00:00Z report id=r1 source=spamcop category=spam
          line 5: 2026-11-03T08:00:00Z report id=r3 source=Abusix category="port scan"
          line 6: 2026-11-08T08:00:00Z report id=r4 source=cert category=spam
        then warning
          line 7: 2026-11-08T09:00:00Z warning source=desk
        then report after 48h
          line 2: 2026-11-10T09:00:01Z report id=r6 source=cert category=spam


      """
  })
}

test "a where after an or tests every kind" with scenarios {
  with_tool(() => {
    rules = """
      events report, warning, fixed
      rule relapse: fixed then no warning or report where category is "spam" for 1w then report within 2d propose escalation
      """
    csv = """
      time,account,kind,id,source,category
      2026-11-01T08:00:00Z,a,fixed,,customer,
      2026-11-03T08:00:00Z,a,warning,,desk,
      2026-11-10T08:00:00Z,a,report,r1,cert,spam
      2026-11-01T08:00:00Z,b,fixed,,customer,
      2026-11-03T08:00:00Z,b,warning,,desk,SPAM
      2026-11-10T08:00:00Z,b,report,r2,cert,spam
      2026-11-01T08:00:00Z,c,fixed,,customer,
      2026-11-10T08:00:01Z,c,report,r3,cert,spam
      """
    result = run_files(rules, csv)
    expect result.exit_code == 0
    expect result.stdout == """
      2026-11-10T08:00:00Z a: propose escalation (rule relapse)
        fixed
          line 2: 2026-11-01T08:00:00Z fixed source=customer
        then no warning or report where category is "spam" for 1w
          silent from 2026-11-01T08:00:00Z to 2026-11-08T08:00:00Z
        then report within 2d
          line 4: 2026-11-10T08:00:00Z report id=r1 source=cert category=spam


      """
  })
}
