// Where a replay ends, rows that are dated in the future, and forecasts.
import random
import server/scenarios { CommandResult }
import ../cases
import ../expected
import ../main { with_tool }
import ../model
import ./command {
  closing, headlines, refused, run_case, run_files, run_piped, run_rows, sample_csv, sample_rules,
  skipped_at, too_far,
}

test "a file with no events proposes nothing" with scenarios {
  with_tool(() => {
    expect run_piped(sample_rules, "time,account,kind,source\n")
      == CommandResult { stderr: "There are no events to replay.\n" }
  })
}

test "another account's event shows that time has passed, and doesn't break the silence"
    with scenarios {
  with_tool(() => {
    csv = "time,account,kind\n2027-01-01,ann,warning\n2027-01-15,bo,report"
    expect run_piped(closing, csv).stdout == """
      2027-01-15T00:00:00Z ann: propose closure (rule quiet)
        warning
          line 2: 2027-01-01T00:00:00Z warning
        then no report for 14d
          silent from 2027-01-01T00:00:00Z to 2027-01-15T00:00:00Z


      """
  })
}

const warned = "time,account,kind\n2027-01-01,ann,warning\n"
const closure = "2027-01-15T00:00:00Z ann: propose closure (rule quiet)"

test "time only passes as far as the last event, or as far as --until says" with scenarios {
  with_tool(() => {
    expect headlines(:matches, run_files(closing, warned)) == []
    expect headlines(:matches, run_files(closing, warned, "--until 2027-01-14T23:59:59.999999Z"))
      == []
    expect headlines(:matches, run_files(closing, warned, "--until 2027-01-15")) == [closure]
    expect headlines(:matches, run_files(closing, warned, "--until now")) == [closure]
    expect run_files(closing, warned, "--until soon").exit_code == 2
  })
}

test "a silence can end at the last time that can be written" with scenarios {
  with_tool(() => {
    csv = "time,account,kind\n9999-12-17T23:59:59.999999Z,ann,warning"
    expect run_files(closing, csv, "--until 9999-12-31T23:59:59.999998Z").stdout == ""
    expect run_files(closing, csv, "--until 9999-12-31T23:59:59.999999Z").stdout.contains("closure")
    expect run_files(closing, csv, "--until 10000-01-01").exit_code == 2
  })
}

test "an event from the future doesn't end a silence" with scenarios {
  with_tool(() => {
    csv = warned + "2027-03-02,bo,report"
    expect run_files(closing, csv) == refused(
      1,
      "events.csv:3: 2027-03-02T00:00:00Z is in the future. Correct it, or choose an end with --until",
    )
    expect headlines(:matches, run_files(closing, csv, "--until 2027-01-10")) == []

    expect run_files(closing, warned + "2072-01-02,bo,report", each("", "--until 2027-01-10"))
      == refused(1, "events.csv:3: {too_far("2072-01-02T00:00:00Z")}")
  })
}

test "a mistyped year refuses the file, or is skipped and may break any silence" with scenarios {
  with_tool(() => {
    rules = "{closing} done by warning"
    rows = "2026-11-01,a,warning,,desk\n2026-11-02,b,warning,,desk\n2062-11-05,a,report,r1,x"
    reason = too_far("2062-11-05T00:00:00Z")
    expect run_rows(rules, rows, "--todo --until now") == refused(1, "events.csv:4: {reason}")

    result = run_rows(rules, rows, "--todo --until now --skip-bad")
    expect headlines(:tasks, result) == ["b: to do closure (1 open since 2026-11-16T00:00:00Z)"]
    expect result.stderr.starts_with(skipped_at(4, reason) + "complaints: withheld closure for a ")
  })
}

test "a row may be dated up to 24 hours after the present" with scenarios {
  with_tool(() => {
    options = "--until {each("now", "2026-11-20")}"
    expect run_rows(closing, "2027-03-02T09:00:00Z,a,report,r1,x", options).exit_code == 0
    expect run_rows(closing, "2027-03-02T09:01:00Z,a,report,r1,x", options)
      == refused(1, "events.csv:2: {too_far("2027-03-02T09:01:00Z")}")
  })
}

test "a row may be dated up to 24 hours after a future --until" with scenarios {
  with_tool(() => {
    rows = """
      2026-11-01T09:00:00Z,a,warning,,desk
      2026-11-02T09:00:00Z,b,warning,,desk
      2062-11-05T09:00:00Z,a,report,r1,x
      2062-11-05T09:00:01Z,b,report,r2,x
      """
    result = run_rows(closing, rows, "--until 2062-11-04T09:00:00Z --skip-bad")
    expect headlines(:matches, result) == ["2026-11-15T09:00:00Z a: propose closure (rule quiet)"]
    expect result.stderr.starts_with(skipped_at(5, too_far("2062-11-05T09:00:01Z")))
  })
}

test "a replay into the future is called a forecast" with scenarios {
  with_tool(() => {
    expect run_files(sample_rules, sample_csv, "--until 2028-01-01").stderr.contains("forecast")
    expect not run_files(sample_rules, sample_csv, "--until now").stderr.contains("forecast")
  })
}

test "a silence that's still running isn't proposed, whatever --until says" with scenarios {
  with_tool(() => {
    csv = "time,account,kind\n2027-02-28,ann,warning"
    expect not run_files(closing, csv, "--until 2027-04-01").stdout.contains("propose closure")
    expect not run_files(closing, csv, "--until 2027-04-01 --json").stdout.contains(`"proposal"`)
    forecast = run_files(closing, csv, "--until 2027-04-01")
    expect headlines(:matches, forecast)
      == ["2027-03-14T00:00:00Z ann: forecast closure (rule quiet)"]
    expect forecast.stderr.contains("0 proposals and 1 forecast.")
  })
}

test "a replay into the future proposes just what's due now" (seed: u64) with scenarios {
  with_tool(() => {
    var rng = random.new(seed)
    for _ in 0..5 {
      case = cases.random_case(edit rng)
      later = model.today + 1 + rng.below(20)
      current = cases.without_mistyped_dates(model.Case { ..case, until: model.today })
      ahead = cases.without_mistyped_dates(model.Case { ..case, until: later })
      for format in ["", "--json"] {
        expect headlines(:proposals, run_case(ahead, "--until {expected.time_of(later)} {format}"))
          == headlines(:proposals, run_case(current, "--until now {format}"))
      }
    }
  })
}

const quiet_and_any = """
  events report, warning, closed
  rule quiet: warning then no report for 14d propose closure done by closed
  rule any: report propose warning done by warning
  """

test "with bare dates, a silence is a forecast on the day of an --until with a time"
    with scenarios {
  with_tool(() => {
    rows = "2026-10-31,a,warning,,desk\n2026-11-01,b,warning,,desk\n2026-11-15,c,report,r1,x"
    over = run_rows(quiet_and_any, rows, "--until 2026-11-15")
    expect headlines(:matches, over) == [
      "2026-11-14T00:00:00Z a: propose closure (rule quiet)",
      "2026-11-15T00:00:00Z b: propose closure (rule quiet)",
      "2026-11-15T00:00:00Z c: propose warning (rule any)",
    ]
    expect run_rows(quiet_and_any, rows) == over

    until = each("2026-11-15T08:00:00Z", "2026-11-15T00:00:00Z", "2026-11-16T01:00:00+02:00")
    result = run_rows(quiet_and_any, rows, "--until {until}")
    expect result.stdout == over.stdout.replace("b: propose", "b: forecast")
    expect result.stderr.ends_with(": 2 proposals and 1 forecast.\n")

    listed = run_rows(quiet_and_any, rows, "--until {until} --todo")
    expect headlines(:tasks, listed) == [
      "a: to do closure (1 open since 2026-11-14T00:00:00Z)",
      "c: to do warning (1 open since 2026-11-15T00:00:00Z)",
    ]
    expect listed.stderr.ends_with(": 2 proposals and 1 forecast, 2 tasks, 0 overdue.\n")
  })
}

test "with bare dates, a silence that ends today is a forecast until tomorrow" with scenarios {
  with_tool(() => {
    rows = "2027-02-15,a,warning,,desk\n2027-03-01,b,closed,,desk"
    options = each("", "--until now", "--until 2027-03-01")
    expect headlines(:matches, run_rows(quiet_and_any, rows, options))
      == ["2027-03-01T00:00:00Z a: forecast closure (rule quiet)"]
    expect run_rows(quiet_and_any, rows, "--todo {options}").stdout == ""

    proposed_closure: List<Text> = ["2027-03-01T00:00:00Z a: propose closure (rule quiet)"]
    timed = rows.replace(",a,", "T00:00:00Z,a,").replace(",b,", "T00:00:00Z,b,")
    expect headlines(:matches, run_rows(quiet_and_any, timed, options)) == proposed_closure
    scenarios.move_clock(15h)
    expect headlines(:matches, run_rows(quiet_and_any, rows, options)) == proposed_closure
  })
}

test "with bare dates, no row that comes later in the day takes a proposal back" (seed: u64)
    with scenarios {
  with_tool(() => {
    var rng = random.new(seed)
    for _ in 0..10 {
      // The silences may end at any hour, and needn't come last.
      (first, second) = (1 + rng.below(48), 1 + rng.below(48))
      rest = ["", "then no fixed for {second}h", "then fixed", "unless fixed"][rng.below(4)]
      steps = "warning then no report for {first}h {rest}"
      rules = "events report, warning, fixed rule r: {steps} propose closure"

      day = model.today - rng.below(2)
      date = expected.time_of(day)[..10]
      var rows = "time,account,kind\n"
      for account in 0..12 {
        rows.add("{expected.time_of(day - account % 4)[..10]},{account},warning\n")
        if account >= 4 {
          rows.add("{expected.time_of(day - account / 8)[..10]},{account},fixed\n")
        }
      }

      until = if day == model.today { "now" } else { "{date}T{rng.below(24).zero_pad(2)}:00:00Z" }
      before = headlines(:proposals, run_files(rules, rows, "--until {until}"))
      for account in 0..12 {
        rows.add("{date},{account},report\n{date},{account},fixed\n")
      }

      after = headlines(:proposals, run_files(rules, rows, "--until {until}"))
      expect before.all(line => after.has(line))
    }
  })
}
