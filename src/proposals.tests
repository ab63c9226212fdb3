// Compares the program, from the text of both files to what it finds, with the model.
import random
import ./cases { day_of }
import ./events
import ./history
import ./model { Case, Proposed }
import ./parser

data Outcome { proposals: List<Proposed> }

fn lines_of(account: History, positions: [Size]) -> List<Int> {
  positions.map(at => Int(account.events[at].line))
}

fn outcome(case: Case) -> Outcome {
  file = events.parse(cases.events_file(case))
  patterns = parser.parse(cases.patterns_file(case), file.columns)
  histories = history.by_account(file.events, cases.moment_of(case.until))
  findings = replay(patterns.rules, histories)

  Outcome {
    proposals: findings.proposals.map(each => Proposed {
      day: day_of(each.time()),
      account: each.history.account,
      rule: each.rule.name,
      lines: each.evidence.stages.map(stage => lines_of(each.history, stage.positions)),
    }),
  }
}

test "proposals agree with a search of every combination" (seed: u64) {
  var rng = random.new(seed), total = 0
  for _ in 0..60 {
    case = cases.random_case(edit rng)
    expected = case.proposals()
    expect outcome(case).proposals == expected
    total += expected.size
  }

  expect total > 0  // Otherwise the cases have become too hard to test anything.
}
