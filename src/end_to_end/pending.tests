// The list that --pending prints.
import server/scenarios
import ../main { with_tool }
import ./command { run_files, sample_csv }

const waiting_rules = """
  events report, warning
  rule again: warning then 2 reports after 2d within 30d in 7d propose escalation
  rule quiet: warning then no report for 14d propose closure
  """

const waiting_events = """
  time,account,kind
  2027-01-01,bo,warning
  2027-01-04,bo,report
  2027-01-05,ann,warning
  """

test "--pending says what each partial match still needs" with scenarios {
  with_tool(() => {
    expect run_files(waiting_rules, waiting_events).stdout == ""
    expect run_files(waiting_rules, waiting_events, "--pending").stdout == """
      ann: pending escalation (rule again)
        warning
          line 4: 2027-01-05T00:00:00Z warning
        then 2 reports after 2d within 30d in 7d
          needs 2 more after 2027-01-07T00:00:00Z by 2027-02-04T00:00:00Z

      ann: pending closure (rule quiet)
        warning
          line 4: 2027-01-05T00:00:00Z warning
        then no report for 14d
          needs silence until 2027-01-19T00:00:00Z

      bo: pending escalation (rule again)
        warning
          line 2: 2027-01-01T00:00:00Z warning
        then 2 reports after 2d within 30d in 7d
          line 3: 2027-01-04T00:00:00Z report
          needs 1 more by 2027-01-11T00:00:00Z


      """
  })
}

test "--pending gives the latest deadline that's past its grace, or the first grace to end"
    with scenarios {
  with_tool(() => {
    rules = """
      events report, warning, fixed
      rule soon: warning then report within 7d propose escalation
      rule graced: warning then report after 48h within 7d propose escalation
      """
    csv = """
      time,account,kind,id,source,category
      2026-11-01T08:00:00Z,a,warning,,desk,
      2026-11-05T08:00:00Z,a,warning,,desk,
      2026-11-01T08:00:00Z,b,warning,,desk,
      2026-11-02T08:00:00Z,b,warning,,desk,
      2026-11-04T20:00:00Z,c,warning,,desk,
      2026-11-05T20:00:00Z,c,warning,,desk,
      """
    expect run_files(rules, csv, "--pending --until 2026-11-06").stdout == """
      a: pending escalation (rule soon)
        warning
          line 3: 2026-11-05T08:00:00Z warning source=desk
        then report within 7d
          needs 1 more by 2026-11-12T08:00:00Z

      a: pending escalation (rule graced)
        warning
          line 2: 2026-11-01T08:00:00Z warning source=desk
        then report after 48h within 7d
          needs 1 more by 2026-11-08T08:00:00Z

      b: pending escalation (rule soon)
        warning
          line 5: 2026-11-02T08:00:00Z warning source=desk
        then report within 7d
          needs 1 more by 2026-11-09T08:00:00Z

      b: pending escalation (rule graced)
        warning
          line 5: 2026-11-02T08:00:00Z warning source=desk
        then report after 48h within 7d
          needs 1 more by 2026-11-09T08:00:00Z

      c: pending escalation (rule soon)
        warning
          line 7: 2026-11-05T20:00:00Z warning source=desk
        then report within 7d
          needs 1 more by 2026-11-12T20:00:00Z

      c: pending escalation (rule graced)
        warning
          line 6: 2026-11-04T20:00:00Z warning source=desk
        then report after 48h within 7d
          needs 1 more after 2026-11-06T20:00:00Z by 2026-11-11T20:00:00Z


      """
  })
}

test "--pending copes with the largest count" with scenarios {
  with_tool(() => {
    rules = "events report rule r: {Int.max_value()} reports propose warning"
    expect run_files(rules, sample_csv, "--pending").stdout
      .contains("needs {Int.max_value() - 1} more")
  })
}
