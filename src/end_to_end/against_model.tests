// Runs random cases through the whole command, and compares what it prints with the model.
import random
import server/scenarios
import ../cases
import ../expected { Printed }
import ../main { with_tool }
import ../model
import ./command { bad_kind, bad_time, run_case, skipped_at, too_far }

// Each part of the output has to be one of the choices for that place.
fn expect_parts(output: Str, parts: [List<Text>]) {
  var rest = output
  for choices in parts {
    part = choices.first_where(each => rest.starts_with(each)) else choices[0]
    expect rest.first_bytes(part.size) == part
    rest = rest[part.size..]
  }

  expect rest == ""
}

// Expects the summary to end with how many findings were named as withheld, if any were.
fn expect_withheld_counted(stderr: Str) {
  named = stderr.count("complaints: withheld")
  expect stderr.count(" withheld.\n") == min(named, 1)
  if named > 0 { expect stderr.contains(", {named} withheld.\n") }
}

// Expects these parts, and then the case's pending matches, in text and in JSON.
fn expect_printed(case: model.Case, options: Str, first: [Printed]) {
  var parts = List<List<Printed>>()
  for each in first { parts.push([each]) }
  for open in case.waiting() {
    shown = open.filter(each => not case.withholds(each.account, each.rule, each.lines))
    var choices = shown.map(each => expected.pending_match(case, each))
    if shown.size < open.size { choices.push(Printed { text: "", json: "" }) }
    parts.push(choices)
  }

  asked = "{options} {expected.until_option(case)}"
  (text, json) = (run_case(case, asked), run_case(case, "{asked} --json"))
  expect text.exit_code == 0 and json.exit_code == 0
  expect_withheld_counted(text.stderr)
  forecasts = case.proposals().count(each => case.is_forecast(each))
  expect text.stderr.contains(" and {forecasts} forecast")
    == (forecasts > 0 or case.until > model.today)
  expect_parts(text.stdout, parts.map(choices => choices.map(each => each.text)))
  expect_parts(json.stdout, parts.map(choices => choices.map(each => each.json)))
}

test "all that's printed agrees with the model, in text and in JSON" (seed: u64) with scenarios {
  with_tool(() => {
    var rng = random.new(seed)
    for _ in 0..5 {
      plain = cases.random_case(edit rng)
      for case in [plain, cases.with_follow_ups(edit rng, plain)] {
        proposals = case.proposals().map(each => expected.proposal(case, each))
        expect_printed(case, "--pending", proposals)
      }
    }
  })
}

test "the tasks agree with the model, in text and in JSON" (seed: u64) with scenarios {
  with_tool(() => {
    var rng = random.new(seed)
    for _ in 0..10 {
      case = cases.random_todo_case(edit rng)
      tasks = case.tasks().flat_map(each => expected.task(case, each))
      expect_printed(case, "--todo --pending", tasks)
    }
  })
}

fn first_mistake(case: model.Case, row: model.Row) -> Text {
  if row.garbled.has(:time) {
    return bad_time(if row.blank.has(:time) { "" } else { "soon" })
  }

  if row.day > case.last_good_day() { return too_far(expected.time_of(row.day)) }
  if row.garbled.has(:account) { return "the account is blank" }
  if row.blank.has(:kind) { "the kind is blank" } else { bad_kind("typo") }
}

test "with bad rows, what's printed and named agrees with the model" (seed: u64) with scenarios {
  with_tool(() => {
    var rng = random.new(seed)
    for _ in 0..5 {
      (plain, to_do) = (cases.random_case(edit rng), cases.random_todo_case(edit rng))
      listed = cases.with_bad_rows(edit rng, to_do)
      tasks = listed.tasks().flat_map(each => expected.task(listed, each))
      expect_printed(listed, "--skip-bad --todo --pending", tasks)

      for case in [listed, cases.with_bad_rows(edit rng, plain)] {
        proposals = case.proposals().map(each => expected.proposal(case, each))
        expect_printed(case, "--skip-bad --pending", proposals)

        named = case.rows
          .filter(row => case.is_bad(row))
          .map(row => skipped_at(row.line, first_mistake(case, row)))
        stderr = run_case(case, "--skip-bad --until {expected.time_of(case.until)}").stderr
        expect stderr.starts_with(named.join("")) and stderr.count(" events.csv:") == named.size
        expect stderr.count("complaints: withheld") == case.matched().size - proposals.size
        expect_withheld_counted(stderr)
      }
    }
  })
}
