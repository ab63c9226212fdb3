// Compares the program, from the text of both files to what it finds, with the model.
import random
import ./cases { day_of }
import ./history
import ./model { Case, Proposed, Row, Settled, Waiting }
import ./parser
import ./screening { good_file }

data Outcome { proposals: List<Proposed>, waiting: List<Waiting> }

fn lines_of(account: History, positions: [Size]) -> List<Int> {
  positions.map(at => Int(account.events[at].line))
}

fn outcome(case: Case) -> Outcome {
  file = good_file(cases.events_file(case))
  patterns = parser.parse(cases.patterns_file(case.rules), file.columns)
  histories = history.by_account(file.events, cases.moment_of(case.until))
  findings = replay(patterns.rules, histories)

  Outcome {
    proposals: findings.proposals.map(each => Proposed {
      day: day_of(each.time()),
      account: each.history.account,
      rule: each.rule.name,
      lines: each.evidence.stages.map(stage => lines_of(each.history, stage.positions)),
      settled: each.settlement.map(settlement => Settled {
        outcome: settlement.outcome.name,
        line: each.history.events[settlement.position].line,
      }),
    }),
    waiting: findings.pending.map(each => {
      need = each.need()
      Waiting {
        account: each.history.account,
        rule: each.rule.name,
        lines: each.evidence.partial.stages.map(stage => lines_of(each.history, stage.positions)),
        counted: lines_of(each.history, each.evidence.counted),
        needed: need.events,
        after: need.after.map(time => day_of(time)),
        end: need.end.map(time => day_of(time)),
      }
    }),
  }
}

test "proposals agree with a search of every combination" (seed: u64) {
  var rng = random.new(seed), total = 0
  for _ in 0..60 {
    case = cases.random_case(edit rng)
    expected = case.proposals()
    expect outcome(case).proposals == expected
    total += expected.size
  }

  expect total > 0  // Otherwise the cases have become too hard to test anything.
}

test "proposals are settled as a search of every event settles them" (seed: u64) {
  var rng = random.new(seed), total = 0
  for _ in 0..60 {
    plain = cases.random_case(edit rng)
    case = cases.with_follow_ups(edit rng, plain)
    (before, after) = (outcome(plain), outcome(case))
    expect after.proposals == case.proposals()
    total += after.proposals.count(each => each.settled is not none)

    // The added lines change nothing else.
    expect after.proposals.map(each => Proposed { ..each, settled: none }) == before.proposals
    expect after.waiting == before.waiting
  }

  expect total > 0
}

test "the furthest open partial match is listed, as a search finds it" (seed: u64) {
  var rng = random.new(seed), total = 0
  for _ in 0..60 {
    case = cases.random_case(edit rng)
    (listed, expected) = (outcome(case).waiting, case.waiting())
    expect listed.size == expected.size
    for at, waiting in listed { expect expected[at].has(waiting) }
    total += listed.size
  }

  expect total > 0
}

// Returns whether the step that was waiting is met by that day, if these rows are added.
fn is_met(case: Case, waiting: Waiting, rows: [Row], until: Int) -> Bool {
  later =
    outcome(Case { ..case, rules: [case.rule_named(waiting.rule)], rows: case.rows + rows, until })
  later.proposals.any(each => each.account == waiting.account and each.day > case.until)
    or later.waiting.any(
      each => each.account == waiting.account and each.lines.size > waiting.lines.size
    )
}

// Returns whether the rule allowed any events that could be tried.
fn follow_advice(case: Case, waiting: Waiting) -> Bool {
  first_day = (waiting.after else case.until) + 1
  last_day = waiting.end else first_day + 1000
  expect case.until < first_day <= last_day
  if waiting.needed == 0 {
    expect is_met(case, waiting, [], last_day) and not is_met(case, waiting, [], last_day - 1)
    return true
  }

  for day in [first_day, last_day] {
    rows = cases.rows_for(case, waiting, day, waiting.needed)
    if rows.size < waiting.needed { return false }
    expect is_met(case, waiting, rows, day) and not is_met(case, waiting, rows[1..], day)
  }

  true
}

test "doing what a partial match needs meets its step, and doing less doesn't" (seed: u64) {
  var rng = random.new(seed), total = 0
  for _ in 0..30 {
    var case = cases.random_case(edit rng)

    // What comes after the end is for this test to decide.
    for edit row in case.rows { row.day = min(row.day, case.until) }
    for waiting in outcome(case).waiting {
      if follow_advice(case, waiting) { total += 1 }
    }
  }

  expect total > 0
}

test "once no grace is running, a rule fires up to the time that --pending gives, and no later" (
  seed: u64,
) {
  var rng = random.new(seed)
  for _ in 0..20 {
    (count, grace) = (1 + rng.below(3), rng.below(3))
    step = model.Step {
      filter: model.Filter { kinds: ["report"] },
      count,
      window: if count > 1 and rng.below(2) == 0 { 1 + rng.below(9) } else { none },
      grace: if grace > 0 { grace } else { none },
      deadline: grace + 1 + rng.below(9),
    }

    warning = model.Step { filter: model.Filter { kinds: ["warning"] } }
    var case = cases.random_case(edit rng)
    case.rules = [model.Rule { name: "r", steps: [warning, step] }]
    case.until = (case.rows.map(row => row.day).max() else 0) + grace
    for waiting in outcome(case).waiting {
      end = waiting.end else panic("the step has a deadline")
      for day in [end, end + 1] {
        rows = cases.rows_for(case, waiting, day, waiting.needed)
        expect is_met(case, waiting, rows, day) == (day == end)
      }
    }
  }
}
