// How proposals and their events are printed, in text and in JSON.
import server/scenarios { CommandResult }
import ../main { with_tool }
import ./command { closing, headlines, run_files, run_piped, sample_csv, sample_rules }

test "a proposal is printed with the events that justify it" with scenarios {
  with_tool(() => {
    expect run_files(sample_rules, sample_csv) == CommandResult {
      stdout: """
        2027-01-04T08:00:00Z ann: propose warning (rule first-warning)
          note: Ask the customer to scan their machine
          3 independent reports in 7d
            line 2: 2027-01-01T08:00:00Z report id=r1 source=spamcop category=spam
            line 3: 2027-01-02T08:00:00Z report id=r2 source=abusix category=spam
            line 6: 2027-01-04T08:00:00Z report id=r4 source=cert


        """,
      stderr: "Replayed 4 events of 2 accounts up to 2027-01-04T08:00:00Z, leaving out 1 duplicate: 1 proposal.\n",
    }
  })
}

test "rules share events, and proposals come in order of time, account and rule" with scenarios {
  with_tool(() => {
    rules = "events report rule z: report propose warning rule a: report propose closure"
    csv = "time,account,kind\n2027-01-02,al,report\n2027-01-01,cy,report\n2027-01-01,bo,report"
    expect headlines(:matches, run_piped(rules, csv)) == [
      "2027-01-01T00:00:00Z bo: propose warning (rule z)",
      "2027-01-01T00:00:00Z bo: propose closure (rule a)",
      "2027-01-01T00:00:00Z cy: propose warning (rule z)",
      "2027-01-01T00:00:00Z cy: propose closure (rule a)",
      "2027-01-02T00:00:00Z al: propose warning (rule z)",
      "2027-01-02T00:00:00Z al: propose closure (rule a)",
    ]
  })
}

test "--json prints proposals, partial matches and duplicates" with scenarios {
  with_tool(() => {
    rules = closing + ` "Say thanks"`
    csv = """
      time,account,kind,id,source,by
      2027-01-01,ann,warning,w1,desk,Jo
      2027-01-02,ann,warning,w1,desk,Jo
      2027-01-15,bo,warning,,,
      """
    expect run_files(rules, csv, "--json --pending --duplicates").stdout.lines() == [
      `{"type":"proposal","time":"2027-01-15T00:00:00Z","account":"ann","action":"closure",`
        + `"rule":"quiet","note":"Say thanks","steps":[{"step":"warning",`
        + `"end":"2027-01-01T00:00:00Z","events":[{"line":2,"time":"2027-01-01T00:00:00Z",`
        + `"kind":"warning","id":"w1","source":"desk","details":{"by":"Jo"}}]},`
        + `{"step":"no report for 14d","silent_from":"2027-01-01T00:00:00Z",`
        + `"end":"2027-01-15T00:00:00Z","events":[]}]}`,
      `{"type":"pending","account":"bo","action":"closure","rule":"quiet","steps":[`
        + `{"step":"warning","end":"2027-01-15T00:00:00Z","events":[{"line":4,`
        + `"time":"2027-01-15T00:00:00Z","kind":"warning","id":"","source":"",`
        + `"details":{"by":""}}]}],"next":{"step":"no report for 14d","events":[],`
        + `"events_needed":0,"end":"2027-01-29T00:00:00Z"}}`,
      `{"type":"duplicate","account":"ann","line":3,"duplicate_of":2}`,
    ]
  })
}

test "--json cites the cells of columns that have no name" with scenarios {
  with_tool(() => {
    rules = "events report rule r: report propose warning"
    csv = "time,account,kind,,\n2027-01-01,ann,report,botnet,port 25"
    output = run_files(rules, csv, "--json").stdout
    expect output.contains("botnet") and output.contains("port 25")
  })
}

test "every cell of a cited event is printed, whatever the headings" with scenarios {
  with_tool(() => {
    headings = [each("", " ", "a"), each("", "b", "column 4"), each("", "\u{a0}", "details")]
    rules = "events report rule r: report propose warning"
    csv = "time,account,kind,{headings.join(",")}\n2027-01-01,ann,report,c1,c2,c3"
    for options in ["", "--json"] {
      output = run_files(rules, csv, options).stdout
      expect ["c1", "c2", "c3"].all(cell => output.contains(cell))
    }
  })
}

test "--json prints a forecast before the pending matches and duplicates" with scenarios {
  with_tool(() => {
    rules = """
      events report, warning
      rule quiet: warning then no report for 14d propose closure
      """
    csv = """
      time,account,kind,id,source,category
      2026-11-01,a,warning,w1,desk,
      2026-11-05,a,warning,w1,desk,
      2026-11-10,b,warning,w2,desk,
      """
    result = run_files(rules, csv, "--json --pending --duplicates --until 2026-11-15T08:00:00Z")
    expect result.exit_code == 0 and result.stderr.contains("0 proposals and 1 forecast.")
    expect result.stdout.lines() == [
      `{"type":"forecast","time":"2026-11-15T00:00:00Z","account":"a","action":"closure",`
        + `"rule":"quiet","steps":[{"step":"warning","end":"2026-11-01T00:00:00Z",`
        + `"events":[{"line":2,"time":"2026-11-01T00:00:00Z","kind":"warning","id":"w1",`
        + `"source":"desk","details":{"category":""}}]},{"step":"no report for 14d",`
        + `"silent_from":"2026-11-01T00:00:00Z","end":"2026-11-15T00:00:00Z","events":[]}]}`,
      `{"type":"pending","account":"b","action":"closure","rule":"quiet","steps":[`
        + `{"step":"warning","end":"2026-11-10T00:00:00Z","events":[{"line":4,`
        + `"time":"2026-11-10T00:00:00Z","kind":"warning","id":"w2","source":"desk",`
        + `"details":{"category":""}}]}],"next":{"step":"no report for 14d","events":[],`
        + `"events_needed":0,"end":"2026-11-24T00:00:00Z"}}`,
      `{"type":"duplicate","account":"a","line":3,"duplicate_of":2}`,
    ]
  })
}
