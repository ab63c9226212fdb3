// The files in example/, and what README.md says of them.
import random
import server/scenarios
import ../cases
import ../main { with_tool }
import ../moments
import ./command { headlines, run_files }

const example_patterns: [u8] = embed "../../example/desk.patterns"
const example_events: [u8] = embed "../../example/events.csv"
const readme: [u8] = embed "../../README.md"

test "the example" with scenarios {
  with_tool(() => {
    expect headlines(
      :matches,
      run_files(example_patterns, example_events, "--until 2026-11-22 --pending --duplicates"),
    )
      == [
        "2026-11-04T14:20:00Z acct-17: propose warning (rule first-warning)",
        "2026-11-09T07:15:00Z acct-17: propose escalation (rule still-infected)",
        "2026-11-19T12:00:00Z acct-42: propose closure (rule gone-quiet)",
        "2026-11-21T13:00:00Z acct-58: propose escalation (rule phishing)",
      ]
  })
}

test "README.md shows all that its first command prints" with scenarios {
  with_tool(() => {
    result = run_files(example_patterns, example_events)
    expect headlines(:proposals, result).size == 3
    printed = result.stdout + result.stderr
    expect readme.replace("\n    ", "\n").contains(printed)
  })
}

test "the morning's routine in README.md" with scenarios {
  with_tool(() => {
    tasks: List<Text> = [
      "acct-17: to do escalation (1 open since 2026-11-09T07:15:00Z, due 2026-11-11T07:15:00Z, overdue)",
      "acct-58: to do escalation (1 open since 2026-11-21T13:00:00Z, due 2026-11-21T17:00:00Z, overdue)",
      "acct-42: to do closure (1 open since 2026-11-19T12:00:00Z, due 2026-11-26T12:00:00Z)",
    ]
    skip = each("", "--skip-bad")
    morning =
      run_files(example_patterns, example_events, "--todo --until 2026-11-22T08:00:00Z {skip}")
    expect headlines(:tasks, morning) == tasks
    expect readme.contains(tasks.join("\n       "))

    csv = concat([example_events, "2026-11-22T08:30:00Z,acct-17,escalated,,desk,\n"])
    later = "--until 2026-11-22T09:00:00Z {skip}"
    expect headlines(:tasks, run_files(example_patterns, csv, "--todo {later}")) == tasks[1..]
    expect run_files(example_patterns, csv, later).stdout
      .contains("\n  done: line 12: 2026-11-22T08:30:00Z escalated source=desk\n")
  })
}

// Returns the morning's list, by the example's rules.
fn example_tasks(rows: [Text], more_columns: Str = "") -> List<Text> {
  csv = "time,account,kind,id,source,category{more_columns}\n{rows.join("\n")}"
  headlines(:tasks, run_files(example_patterns, csv, "--todo --until now --skip-bad"))
}

const phishing = "2026-11-01T08:00:00Z,a,report,r1,netcraft,phishing"

test "the example escalates phishing that's reported anew after an escalation" with scenarios {
  with_tool(() => {
    expect example_tasks([
      phishing,
      "2026-11-01T09:00:00Z,a,escalated,,desk,",
      "2026-11-02T07:00:00Z,a,report,r2,cert,phishing",
    ])
      == [
        "a: to do escalation (1 open since 2026-11-03T07:00:00Z, due 2026-11-03T11:00:00Z, overdue)",
      ]
  })
}

test "the example has no task for a phishing report that's been closed" with scenarios {
  with_tool(() => {
    expect example_tasks([phishing, "2026-11-01T09:00:00Z,a,closed,,desk,"]) == []
  })
}

test "the example's closure waits for 14 days after the latest warning or escalation"
    with scenarios {
  with_tool(() => {
    (warning, kind) = ("2026-11-01,a,warning,,desk,", each("warning", "escalated"))
    expect example_tasks([warning, "2026-11-14,a,{kind},,desk,"])
      == ["a: to do closure (1 open since 2026-11-28T00:00:00Z, due 2026-12-05T00:00:00Z, overdue)"]
    expect example_tasks([warning, "2027-02-27,a,{kind},,desk,"]) == []
  })
}

data Logged { hour: Int, kind: Text }

fn time_at(hour: Int) -> Text { moments.format(cases.moment_of(-200) + 1h * hour) }

// Returns when an escalation is first owed: a day after a phishing report that staff didn't answer
// in that day, unless the case has since been escalated, fixed or closed.
fn escalation_owed(log: [Logged]) -> Int? {
  for at, report in log {
    is_seen_to = log[at + 1..].any(
      later => later.kind != "report"
        and (later.kind != "warning" or later.hour <= report.hour + 24)
    )
    if report.kind == "report" and not is_seen_to { return report.hour + 24 }
  }

  none
}

// Returns when a closure is first owed: 14 days after a warning, a fix or an escalation that's
// followed by nothing but fixes.
fn closure_owed(log: [Logged]) -> Int? {
  for at, action in log {
    if action.kind == "report" or action.kind == "closed" { continue }
    if log[at + 1..].all(later => later.kind == "fixed") { return action.hour + 14 * 24 }
  }

  none
}

// The reports have one source, so the rules that count three don't fire. No row is a duplicate.
test "the example lists just the work that's owed, whatever staff do and whenever" (seed: u64)
    with scenarios {
  with_tool(() => {
    var rng = random.new(seed)
    kinds = ["report", "report", "warning", "fixed", "escalated", "closed"]
    gaps = [0, 0, 1, 23, 24, 25, 13 * 24, 14 * 24, 15 * 24]
    for _ in 0..10 {
      var log = List<Logged>(), rows = List<Text>(), hour = 0
      for serial in 0..1 + rng.below(6) {
        hour += gaps[rng.below(gaps.size)]
        kind = kinds[rng.below(kinds.size)]
        log.push(Logged { hour, kind })
        rows.push("{time_at(hour)},a,{kind},,cert,phishing,{serial}")
      }

      var owed = List<Text>()
      if escalation_owed(log) is some(since) { owed.push("escalation {time_at(since)}") }
      if closure_owed(log) is some(since) { owed.push("closure {time_at(since)}") }
      listed = example_tasks(rows, more_columns: ",serial").map(line => {
        words = line.words().list()
        "{words[3]} {words[7].trim_suffix(",")}"
      })

      expect listed.sorted() == owed.sorted()
    }
  })
}
