import cli
import io
import system
import ./doubts
import ./events
import ./history
import ./horizon { Horizon, Until, latest_good_time }
import ./json_report
import ./parser
import ./proposals
import ./rules { Rule }
import ./screening
import ./text_report
import ./todo
import ./withholding { DoubtIndex, Withheld }

// Replays an abuse desk's events against its patterns, and proposes warnings, escalations and
// closures.
data Options {
  patterns: cli.File,      // the rules
  events: cli.FileOrDash,  // CSV with the columns time, account and kind, or - for standard input
  until: Until?,           // replay to this date or time, or "now", instead of to the last event
  todo: Bool,              // list what's still to be done, in place of every proposal
  pending: Bool,           // also list the partial matches that are still open at the end
  duplicates: Bool,        // also list the events that were left out as duplicates
  skip_bad: Bool,          // skip and name each row that has a bad time, account or kind
  json: Bool,              // print one JSON object on each line
}

Options is cli.Cli {
  patterns as "PATTERNS", events as "EVENTS", until as "--until TIME"
}

// A mistake in one of the files, with its place.
data BadInput { message: Text }

// A to-do list can't be made for a time that's still to come, as it would have forecasts in it.
data FutureTodo {}

fn bad_row(file: cli.FileOrDash, row: events.BadRow) -> BadInput {
  BadInput { message: "{name_of(file)}:{row.line}: {row.message}" }
}

fn name_of(file: cli.FileOrDash) -> Str {
  if file.file() is none { "standard input" } else { file.text() }
}

fn read_text(file: cli.FileOrDash) -> Text {
  io.reader_or_stdin(file.path()).read_all().into_text()
    else fail BadInput { message: "{name_of(file)}: the file isn't UTF-8" }
}

// The text is taken, so that it's freed before the replay.
fn read_events(take text: Text, options: Options, now: Moment) -> screening.Draft {
  latest = latest_good_time(options.until, now)
  policy: screening.Policy = if options.skip_bad { :skip } else { :refuse }
  screening.parse(text, policy, latest) catch row { fail bad_row(options.events, row) }
}

// A message may quote a cell, which mustn't be able to forge a line.
fn warn(message: Str) {
  io.print_error(system.unquoted_line("complaints: {message}"))
}

fn name_skipped(file: cli.FileOrDash, rows: [events.SkippedRow]) {
  claim warn.calls.size == rows.size

  for row in rows { warn("skipped {name_of(file)}:{row.line}: {row.reason}") }
}

// Returns how many it named.
fn name_withheld(withheld: [Withheld], with_pending: Bool) -> Int {
  claim result == warn.calls.size

  var named = 0
  for each in withheld {
    if each.is_pending and not with_pending { continue }
    warn(text_report.withheld(each))
    named += 1
  }

  named
}

fn read_patterns(file: cli.File, columns: events.Columns, needs_done_by: Bool) -> parser.Patterns {
  text = io.read(file.path()).into_text()
    else fail BadInput { message: "{file.text()}: the file isn't UTF-8" }
  parser.parse(text, columns, needs_done_by) catch e {
    fail BadInput { message: "{file.text()}:{e.line}:{e.column}: {e.message}" }
  }
}

fn proposal_text(
  proposal: proposals.Proposal,
  columns: [Text],
  horizon: Horizon,
  options: Options,
) -> Text {
  if options.json {
    json_report.proposal(proposal, columns, horizon)
  } else {
    text_report.proposal(proposal, columns, horizon)
  }
}

// If there's a list of tasks, it takes the place of the proposals.
fn print(
  findings: proposals.Findings,
  tasks: List<todo.Task>?,
  rules: [Rule],
  histories: [history.History],
  columns: [Text],
  horizon: Horizon,
  options: Options,
) {
  io.with_stdout(add => {
    if tasks is some(listed) {
      for task in listed {
        add(
          if options.json {
            json_report.task(task, horizon.end)
          } else {
            text_report.task(task, horizon.end)
          }
        )
        for at in task.latest(findings.proposals, rules) {
          add(proposal_text(findings.proposals[at], columns, horizon, options))
        }
      }
    } else {
      for each in findings.proposals { add(proposal_text(each, columns, horizon, options)) }
    }

    if options.pending {
      for each in findings.pending {
        add(
          if options.json {
            json_report.pending_match(each, columns)
          } else {
            text_report.pending_match(each, columns)
          }
        )
      }
    }

    if options.duplicates {
      for past in histories {
        for each in past.duplicates {
          add(
            if options.json {
              json_report.duplicate(past.account, each)
            } else {
              text_report.duplicate(past.account, each)
            }
          )
        }
      }
    }
  })
}

fn run(options: Options) {
  // What's handed to `print` is the whole replay of the good rows, less what's in doubt.
  claim before print(findings, tasks, rules, histories, _, horizon, _) {
    last read_events(_, _, _) returned given
      and last read_patterns(_, _, _) returned patterns
      and last Horizon.of(_, ended, _) returned _
      and last Clock.now() returned clock
      and horizon.is_for(options.until, ended.events, clock)
      and (given.policy is :skip) == options.skip_bad
      and given.leads_to(ended, patterns.kinds)
      and events.have_one_form(ended.events)
      and (every event in ended.events { patterns.kinds.has(event.kind) })
      and (every event in ended.events { event.time <= max(clock, horizon.end) + 24h })
      and history.are_histories_of(histories, ended.events, horizon.end)
      and (if ended.skipped.is_empty() { findings.are_of(patterns.rules, histories) })
      and last doubts.find(ended, patterns) returned doubted
      and doubts.miss_no_repair(doubted, ended, patterns)
      and last proposals.replay(_, _) returned whole
      and whole.are_of(patterns.rules, histories)
      and withholding.is_rest_of(findings, whole, doubted)
      and findings.are_in_time_order()
      and rules == patterns.rules
      and (tasks is not none) == options.todo
      and if tasks is some(listed) {
        todo.are_tasks_of(listed, findings.proposals, horizon)
          and todo.are_in_due_order(listed)
          and horizon.end <= clock
      }
  }

  // The skipped rows are named once, even if none is left to replay.
  claim before Horizon.of(_, ended, _) {
    ended.skipped.is_empty() or name_skipped(_, ended.skipped) returned _
  }

  claim name_skipped.calls.size <= 1
  claim print.calls.size <= 1
  claim if succeeds { print returned _ or Horizon.of returned none }

  text = read_text(options.events)
  now = Clock.now()  // This comes second, since a slow feed may send rows from after the run began.
  draft = read_events(text, options, now)
  patterns = read_patterns(options.patterns, draft.columns, needs_done_by: options.todo)
  file = draft.finish(patterns.kinds, rows => name_skipped(options.events, rows)) catch row {
    fail bad_row(options.events, row)
  }

  found = Horizon.of(options.until, file, now) catch row { fail bad_row(options.events, row) }
  horizon = found else return io.print_error("There are no events to replay.")
  if options.todo and horizon.ends_in_future() { fail FutureTodo {} }
  doubted = DoubtIndex.of(doubts.find(file, patterns))
  histories = history.by_account(take file.events, horizon.end)
  var findings = proposals.replay(patterns.rules, histories)
  withheld = name_withheld(doubted.withhold(edit findings), options.pending)
  tasks = if options.todo { todo.gather(findings.proposals, horizon) } else { none }
  print(findings, tasks, patterns.rules, histories, file.columns.details, horizon, options)
  skipped = if options.skip_bad { file.skipped.size } else { none }
  io.print_error(
    text_report.summary(histories, skipped, findings.proposals, tasks, withheld, horizon)
  )
  if horizon.ends_in_future() {
    io.print_error("That time is still to come, so whatever is dated after now is only a forecast.")
  }
}

fn main() -> u8 {
  options = cli.read<Options>("complaints") catch e { return cli.report(e) }
  run(options) catch e {
    return match e {
      BadInput(bad) => io.report(1, "complaints: {system.unquoted_line(bad.message)}")
      FutureTodo(_) =>
        io.report(2, "complaints: with --todo, --until can't be later than the present")
      io.Error(reason) => io.report(2, "complaints: {reason}")
    }
  }

  0
}
