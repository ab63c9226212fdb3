// Which events are duplicates, and the list that --duplicates prints.
import server/scenarios
import ../main { with_tool }
import ./command { closing, headlines, run_files, sample_csv, sample_rules }

const first_report = "time,account,kind,id,source\n2026-12-30,ann,report,r1,spamcop\n"

fn in_either_form(file: Str) -> Text { file.replace(",ann,", each(",ann,", "T00:00:00Z,ann,")) }

fn in_either_order(a: Str, b: Str) -> Text { each("{a}\n{b}\n", "{b}\n{a}\n") }

test "a new complaint breaks a silence, even if an old one is sent again with it" with scenarios {
  with_tool(() => {
    digest = in_either_order("2027-01-10,ann,report,r1,spamcop", "2027-01-10,ann,report,r2,spamcop")
    csv = in_either_form(first_report + "2027-01-01,ann,warning,,desk\n" + digest)
    expect headlines(:matches, run_files(closing, csv, "--until 2027-02-01")) == []
  })
}

test "a forwarded complaint doesn't count again, even if one copy lacks its id" with scenarios {
  with_tool(() => {
    rules = "events report rule two: 2 independent reports propose warning"
    copies = in_either_order("2027-01-10,ann,report,,desk", "2027-01-10,ann,report,r1,desk")
    csv = in_either_form(first_report + copies)
    expect headlines(:matches, run_files(rules, csv)) == []
  })
}

test "with bare dates, a second complaint on the day of a warning breaks the silence"
    with scenarios {
  with_tool(() => {
    csv = """
      time,account,kind,id,source
      2026-11-03,a,report,r1,spamcop
      2026-11-03,a,warning,,desk
      2026-11-03,a,report,r2,spamcop
      """
    expect headlines(:matches, run_files(closing, csv, "--until 2026-11-20")) == []
  })
}

test "with bare dates, each id counts once, and a row with none gives way to it" with scenarios {
  with_tool(() => {
    rules = closing + " rule many: 3 reports propose warning"
    csv = """
      time,account,kind,id,source,category
      2026-11-03,a,report,r1,spamcop,spam
      2026-11-03,a,warning,,desk,
      2026-11-03,a,report,r2,spamcop,spam
      2026-11-03,a,report,,spamcop,spam
      2026-11-04,a,report,r2,helpdesk,spam
      2026-11-05,a,report,,spamcop,spam
      2026-11-05,a,report,,spamcop,spam
      """
    expect run_files(rules, csv, "--until 2026-11-20T12:00:00Z --duplicates").stdout == """
      2026-11-05T00:00:00Z a: propose warning (rule many)
        3 reports
          line 2: 2026-11-03T00:00:00Z report id=r1 source=spamcop category=spam
          line 4: 2026-11-03T00:00:00Z report id=r2 source=spamcop category=spam
          line 7: 2026-11-05T00:00:00Z report source=spamcop category=spam

      a: line 5 is a duplicate of line 2
      a: line 6 is a duplicate of line 4
      a: line 8 is a duplicate of line 7

      """
  })
}

test "with times of day, a complaint under two ids counts once, even at midnight" with scenarios {
  with_tool(() => {
    rules = "events report rule many: 2 reports propose warning"
    csv = """
      time,account,kind,id,source,category
      2026-11-03T00:00:00Z,a,report,r1,spamcop,spam
      2026-11-03T00:00:00Z,a,report,r2,spamcop,spam
      2026-11-04T09:00:00Z,a,report,r1,helpdesk,spam
      """
    expect run_files(rules, csv, "--duplicates").stdout
      == "a: line 3 is a duplicate of line 2\na: line 4 is a duplicate of line 2\n"
  })
}

test "--duplicates says what each one repeats" with scenarios {
  with_tool(() => {
    expect run_files(sample_rules, sample_csv, "--duplicates").stdout
      == run_files(sample_rules, sample_csv).stdout + "ann: line 5 is a duplicate of line 2\n"
  })
}

test "row numbers make copies differ, and a column headed Complaint ID is only a detail"
    with scenarios {
  with_tool(() => {
    rules = """
      events report
      rule twice: 2 reports propose warning
      """
    csv = """
      ,time,account,kind,Complaint ID
      0,2026-11-01T08:00:00Z,a,report,c1
      1,2026-11-01T08:00:00Z,a,report,c1
      2,2026-11-02T00:00:00Z,a,report,c2
      3,2026-11-02T08:00:00Z,a,report,c3
      """
    result = run_files(rules, csv, "--duplicates --until 2026-11-02")
    expect result.exit_code == 0 and result.stderr.contains("Replayed 3 events")
    expect result.stdout == """
      2026-11-01T08:00:00Z a: propose warning (rule twice)
        2 reports
          line 2: 2026-11-01T08:00:00Z report "Column 1"=0 "complaint id"=c1
          line 3: 2026-11-01T08:00:00Z report "Column 1"=1 "complaint id"=c1


      """
  })
}
