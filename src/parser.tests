import random
import scan
import ./cases

const header = "events report, reply, warning\n"

fn parse_rules(text: Str) -> List<Rule> {
  parse(header + text, Columns { details: ["category", "ip address"] }).rules
}

test "a rule is a list of steps and an action" {
  expect parse_rules("""
    rule again:  # a comment
      3 independent reports in 1 week
      then Warning or replies within 90min after 1h
      then no reply for 2 days
      propose escalation "Call them"
    """)
    == [
      Rule {
        name: "again",
        steps: [
          Step {
            text: "3 independent reports in 1 week",
            filter: Filter { kinds: ["report"] },
            demand: :events(Threshold { count: 3, is_independent: true, window: 168h }),
          },
          Step {
            text: "Warning or replies within 90min after 1h",
            filter: Filter { kinds: ["warning", "reply"] },
            demand: :events(Threshold { grace: 1h, deadline: 90m }),
          },
          Step {
            text: "no reply for 2 days",
            filter: Filter { kinds: ["reply"] },
            demand: :silence(48h),
          },
        ],
        action: :escalation,
        note: "Call them",
      },
    ]
}

test "a comment ends at a carriage return" {
  [rule] = parse_rules("rule a: 3 reports # be fair\r unless reply\n propose escalation")
    else panic("there's one rule")
  expect rule.unless == [Filter { kinds: ["reply"] }]
}

test "line endings change neither the rules nor the line of a mistake" {
  lines = ["rule a: # one", "report # two", "unless reply # three", "propose warning # four"]
  var text = ""
  for line in lines { text.add(line + each("\n", "\r\n", "\r")) }
  expect parse_rules(text) == parse_rules(lines.map(line => "{line}\n").join(""))
  expect parse_rules(text + "rule b oops") fails scan.ParseError { line: 6, column: 8, .. }
}

test "a declared kind isn't taken for another's plural" {
  patterns = parse("events new, news rule a: news propose closure", Columns { has_source: false })
  expect patterns.rules[0].steps[0].filter.kinds == ["news"]
}

test "conditions name a column and its values" {
  rules = parse_rules(
    `rule a: report where Source is not "SpamCop" and "IP address" is "x" or "" propose warning`
  )
  expect rules[0].steps[0].filter.conditions == [
    Condition { field: :reporter, values: ["spamcop"], is_negated: true },
    Condition { field: :detail(1), values: ["x", ""] },
  ]
}

// Returns the column of the mistake, and the start of its message.
fn problem(text: Str) -> Text {
  _ = parse_rules(text) catch e { return "{e.column}: {e.message.cut(',').0}" }
  "none"
}

test problem {
  ""                                       => `1: expected "rule"`
  "rule a report"                          => `8: expected ":"`
  "rule a: propose warning"                => "9: expected a kind of event (report"
  "rule a: report warning"                 => `16: expected "then"`
  "rule a: report unless reply then"       => `29: expected "unless" or "propose"`
  "rule a: report propose lunch"           => "24: expected warning"
  "rule a: report propose warning rule a:" => "37: there's already a rule called a"
  "rule a: no report for 1d"               => "9: a silence counts from an earlier step"
  "rule a: warning then no report in 1d"   => `32: expected "for"`
  "rule a: report where colour is"         => `22: the events have no source or detail column called "colour"`
  "rule a: report where category is spam"  => "34: expected a value in quotes"
  "rule a: 0 reports"                      => "9: a count is at least 1"
  "rule a: 2 reports in 0d"                => "22: a period can't be zero"
  "rule a: 2 reports in 3m"                => "23: expected minutes"
  "rule a: 2 reports in days"              => "22: expected a period"
  "rule a: 2 reports in 9999999999999w"    => "22: this period is too long"
  "rule a: 2 reports in 1d in 2d"          => "25: this step already has such a period"
  "rule a: report in 1d"                   => `16: "in" keeps two or more events close together. For a deadline`
  "rule a: 2 reports within 1d"            => `9: "after" and "within" count from an earlier step`
  "rule a: report then reply after 1d within 24h" => "45: this step can never happen"
}

test "the lines after the action and its note come in any order, and two of them may repeat" {
  rules = parse_rules("""
    rule a: report propose warning "Call them"
      dropped by replies or warning
      Done By warning for 1 week
      due in 90min
      done by reply where category is "ack"
      dropped by report
    rule b: report propose closure
    """)
  acknowledged = Condition { field: :detail(0), values: ["ack"] }
  expect rules[0].note == "Call them" and rules[1].follow_up == FollowUp {}
  expect rules[0].follow_up == FollowUp {
    done_by: [
      DoneBy { filter: Filter { kinds: ["warning"] }, cover: 168h },
      DoneBy { filter: Filter { kinds: ["reply"], conditions: [acknowledged] } },
    ],
    dropped_by: [Filter { kinds: ["reply", "warning"] }, Filter { kinds: ["report"] }],
    due_in: 90m,
  }
}

test "the words of those lines can still name kinds" {
  kind = each("done", "dropped", "due", "by")
  text = "events {kind} rule a: {kind} propose warning done by {kind} dropped by {kind} due in 1h"
  filter = Filter { kinds: [kind] }
  expect parse(text, Columns {}).rules[0].follow_up
    == FollowUp { done_by: [DoneBy { filter }], dropped_by: [filter], due_in: 1h }
}

fn follow_up_problem(lines: Str) -> Text { problem("rule a: report propose warning\n{lines}") }

test follow_up_problem {
  "done warning"                       => `6: expected "by"`
  "dropped reply"                      => `9: expected "by"`
  "done by lunch"                      => "9: expected a kind of event (report"
  "done by warning for 0d"             => "21: a period can't be zero"
  "done by warning for 9999999999999w" => "21: this period is too long"
  "dropped by reply for 1d"            => `18: only "done by" can have a "for"`
  "due 1d"                             => `5: expected "in"`
  "due in 0h"                          => "8: a period can't be zero"
  "due in 3m"                          => "9: expected minutes"
  "due in 1d done by reply due in 1d"  => `25: this rule already has a "due in"`
  `done by reply "Call them"`          => `15: expected "rule"`
  `done by reply where source is "x" and source is "y"` => `15: this "where" can never be met`
  `dropped by reply where source is "x" and source is "y"` => `18: this "where" can never be met`
}

test "the kinds come first, and none is a keyword" {
  expect parse("rule a: report propose warning", Columns {}) fails _
  expect parse("events then rule a: then propose warning", Columns {}) fails _
}

test "independence needs a source column" {
  text = header + "rule a: 2 independent reports propose warning"
  expect parse(text, Columns {}) succeeds
  expect parse(text, Columns { has_source: false }) fails _
}

// Returns the column and the subject of the refusal.
fn impossible_part(pattern: Str) -> Text {
  problem("rule a: {pattern} propose warning").trim_suffix(" can never be met")
}

test impossible_part {
  `report where category is "a" and category is "b"`           => `16: this "where"`
  `report where category is " a" and category is not "A "`     => `16: this "where"`
  `report where source is "É" and source is not "é"`           => `16: this "where"`
  `report where category is "É" and category is not "é"`       => "none"
  `report where category is "a" and source is not "a"`         => "none"
  `report unless reply where source is "" and source is "x"`   => `29: this "where"`
  `independent report where source is ""`                      => "9: this step"
  `2 independent reports where source is "É" or "é"`           => "9: this step"
  `2 independent reports where source is "x" or "y"`           => "none"
  `2 reports where source is "x"`                              => "none"
  "report or reply unless reply unless report"                 => "9: this step"
  `report where source is not "x" or "y" unless report where source is not "X"` => "9: this step"
  `report where source is not "x" unless report where source is not "x" or "y"` => "none"
  `2 independent reports unless report where source is not ""` => "9: this step"
  `2 reports unless report where source is not ""`             => "none"
}

test "a rule that's impossible only in another way is accepted" {
  expect impossible_part(
    each(
      `report unless report where source is "x" unless report where source is not "x"`,
      `2 independent reports where source is "x" or "y" unless report where source is "x"`,
    )
  ) == "none"
}

fn is_refused_as_impossible(text: Str) -> Bool {
  _ = parse(text, Columns { details: ["category", "note"] }) catch e {
    expect e.message.contains("never")
    return true
  }

  false
}

test "a rule is refused just if a search of every sort of event shows it impossible" (seed: u64) {
  var rng = random.new(seed), verdicts = Set<Bool>()
  for _ in 0..50 {
    for rule in [cases.random_rule(edit rng, "r"), cases.random_fussy_rule(edit rng)] {
      text = cases.patterns_file([rule])
      is_impossible = rule.is_impossible(cases.possible_rows)
      expect (text, is_refused_as_impossible(text)) == (text, is_impossible)
      verdicts.add(is_impossible)
    }
  }

  expect verdicts.size == 2
}
