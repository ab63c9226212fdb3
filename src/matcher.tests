import ./events { Columns, Event }
import ./history
import ./parser

// Reads events such as "3 report x", which is a report from x on day 3. Each one's line is its
// place in the list, from 1, and also its detail, so that none is a duplicate.
fn history_of(story: Str, end_day: Int) -> History {
  var events = List<Event>()
  for line, written in story.split(',').list() {
    words = written.words().list()
    day = words[0].to_int() else panic("an event starts with its day")
    events.push(Event {
      line: line + 1,
      time: Moment.epoch() + 24h * day,
      account: "ann",
      kind: words[1],
      reporter: words.get(2) else "",
      details: ["{line + 1}"],
    })
  }

  history.by_account(events, Moment.epoch() + 24h * end_day)[0]
}

fn rule_of(pattern: Str) -> Rule {
  text = "events report, warning, fixed rule r: {pattern} propose warning"
  parser.parse(text, Columns {}).rules[0]
}

// Returns the day of each match, and the lines that it cites.
fn fires(pattern: Str, story: Str, end_day: Int = 99) -> Text {
  account = history_of(story, end_day)
  replay(rule_of(pattern), account).matches
    .map(found => {
      lines = found.stages.flat_map(stage => stage.positions.map(at => account.events[at].line))
      "day {(found.end() - Moment.epoch()) / 24h} {lines}"
    })
    .join(", ")
}

test "a threshold fires when it's reached, and its events are used up" {
  expect fires("2 reports", "1 report, 2 warning") == ""
  expect fires("2 reports", "1 report, 2 report, 3 report") == "day 2 [1, 2]"
  expect fires("2 reports", "1 report, 2 report, 3 report, 4 report")
    == "day 2 [1, 2], day 4 [3, 4]"
}

test "a window slides, and includes its last instant" {
  expect fires("3 reports in 7d", "0 report, 5 report, 7 report") == "day 7 [1, 2, 3]"
  expect fires("3 reports in 7d", "0 report, 5 report, 8 report, 9 report") == "day 9 [2, 3, 4]"
}

test "independent events need different sources, and each source's latest is cited" {
  pattern = "3 independent reports in 7d"
  expect fires(pattern, "0 report x, 1 report x, 2 report y, 3 report") == ""
  expect fires(pattern, "0 report x, 5 report y, 6 report x, 9 report z") == "day 9 [2, 3, 4]"
}

test "reports that a match passed over don't start another" {
  expect fires("2 independent reports", "0 report x, 1 report x, 2 report y, 3 report z")
    == "day 2 [2, 3]"
}

test "steps happen in order, and one event meets only one of them" {
  expect fires("report then warning", "1 warning, 2 report") == ""
  expect fires("report then warning", "1 warning, 1 report") == ""
  expect fires("report then warning", "1 report, 1 warning") == "day 1 [1, 2]"
  expect fires("report then report", "1 report") == ""
  expect fires("warning then 2 reports", "1 report, 2 warning, 3 report") == ""
}

test "a report during the grace period doesn't count" {
  pattern = "warning then report after 2d"
  expect fires(pattern, "0 warning, 1 report, 2 report") == ""
  expect fires(pattern, "0 warning, 1 report, 3 report") == "day 3 [1, 3]"
}

test "a step has to end by its deadline" {
  pattern = "warning then 2 reports within 5d"
  expect fires(pattern, "0 warning, 1 report, 5 report") == "day 5 [1, 2, 3]"
  expect fires(pattern, "0 warning, 1 report, 6 report") == ""
}

test "of several partial matches, the one that fits is found" {
  pattern = "warning then report after 2d within 4d"
  expect fires(pattern, "0 warning, 3 warning, 5 warning, 6 report") == "day 6 [2, 4]"
}

const quiet = "warning then no report for 14d"

test "a silence fires only once its whole period has passed" {
  expect fires(quiet, "0 warning", end_day: 13) == ""
  expect fires(quiet, "0 warning", end_day: 14) == "day 14 [1]"
  expect fires(quiet, "0 warning, 5 fixed, 15 report") == "day 14 [1]"
}

test "an event breaks a silence from its first instant to its last" {
  expect fires(quiet, "0 warning, {each(0, 7, 14)} report") == ""
  expect fires(quiet, "0 warning, 14 fixed, 14 report") == ""
  expect fires(quiet, "0 report, 0 warning") == "day 14 [2]"
}

test "a silence that could start at several events fires once" {
  expect fires(quiet, "0 warning, 5 warning") == "day 14 [1]"
  expect fires(quiet, "0 warning, 3 report, 5 warning") == "day 19 [3]"
  expect fires("report then no report for 3d", "0 report, 2 report, 9 report")
    == "day 5 [2], day 12 [3]"
}

test "other steps may follow a silence" {
  expect fires("{quiet} then no fixed for 2d", "0 warning, 1 fixed") == "day 16 [1]"
  expect fires("{quiet} then no fixed for 2d", "0 warning, 15 fixed") == ""
  expect fires("{quiet} then report within 2d", "0 warning, 16 report") == "day 16 [1, 2]"
  expect fires("{quiet} then report within 2d", "0 warning, 17 report") == ""
}

test "a silence of thousands of years doesn't fire early" {
  expect fires("warning then no report for 1900000w", "0 warning", end_day: 2_900_000) == ""
}

test "an event named by unless drops every partial match" {
  expect fires("2 reports unless fixed", "1 report, 2 fixed, 3 report, 4 report") == "day 4 [3, 4]"
  expect fires("{quiet} unless fixed", "0 warning, 14 fixed") == ""
  expect fires("{quiet} unless fixed", "0 fixed, 0 warning, 15 fixed") == "day 14 [2]"
  expect fires("2 reports unless fixed unless warning", "1 report, 2 warning, 3 report") == ""
}

test "an event that cancels a match doesn't also count toward one" {
  expect fires(`report unless report where source is "x"`, "1 report x, 2 report y") == "day 2 [2]"
}

// Returns the lines of each step that has been met, and then those that count toward the next.
fn waits(pattern: Str, story: Str, end_day: Int) -> Text {
  account = history_of(story, end_day)
  pending = replay(rule_of(pattern), account).pending else return "nothing"
  met = pending.partial.stages.map(stage => stage.positions.map(at => account.events[at].line))
  "{met} + {pending.counted.map(at => account.events[at].line)}"
}

test waits {
  "3 reports in 7d", "0 report, 4 report", 6                              => "[] + [1, 2]"
  "3 reports in 7d", "0 report, 4 report", 7                              => "[] + [2]"
  "3 reports in 7d", "0 report, 4 report", 11                             => "nothing"
  "2 reports", "0 report, 4 report", 4                                    => "nothing"
  quiet, "0 warning, 2 warning", 13                                       => "[[1]] + []"
  quiet, "0 warning, 2 warning", 14                                       => "nothing"
  quiet, "0 warning, 2 report", 3                                         => "nothing"
  "warning then 2 reports after 2d", "0 warning, 1 report, 3 report", 9   => "[[1]] + [3]"
  "warning then report after 2d", "0 warning, 1 report, 5 warning", 6     => "[[1]] + []"
  "warning then report after 2d within 4d", "0 warning, 3 warning", 4     => "[[2]] + []"
  "warning then report after 2d within 9d", "0 warning, 3 warning", 4     => "[[1]] + []"
  "warning then report after 2d within 9d", "0 warning, 3 warning", 5     => "[[2]] + []"
  "warning then report within 9d", "0 warning, 0 warning", 5              => "[[1]] + []"
  "warning then report", "0 warning, 3 warning", 5                        => "[[1]] + []"
  "warning then 2 reports within 9d", "0 warning, 1 report, 3 warning", 5 => "[[1]] + [2]"
  "2 reports then warning within 2d", "0 report, 1 report", 2             => "[[1, 2]] + []"
  "2 reports then warning within 2d", "0 report, 1 report", 3             => "[] + [2]"
}
