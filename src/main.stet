import cli
import io
import system
import time
import ./doubts
import ./events
import ./history
import ./json_report
import ./moments
import ./parser
import ./proposals { Present }
import ./rules { Rule }
import ./text_report
import ./todo
import ./withholding { DoubtIndex }

// Replays an abuse desk's events against its patterns, and proposes warnings, escalations and
// closures.
data Options {
  patterns: cli.File,      // the rules
  events: cli.FileOrDash,  // CSV with the columns time, account and kind, or - for standard input
  until: End?,             // replay to this date or time, or "now", instead of to the last event
  todo: Bool,              // list what's still to be done, in place of every proposal
  pending: Bool,           // also list the partial matches that are still open at the end
  duplicates: Bool,        // also list the events that were left out as duplicates
  skip_bad: Bool,          // skip and name each row that has a bad time, account or kind
  json: Bool,              // print one JSON object on each line
}

Options is cli.Cli {
  patterns as "PATTERNS", events as "EVENTS", until as "--until TIME"
}

type End = now | on(time.Date) | at(Moment)

fn End.moment(self, now: Moment) -> Moment {
  match self {
    :now => now
    :on(date) => date.start_of_day()
    :at(moment) => moment
  }
}

End is Shown {
  fn text(self) -> Text {
    match self {
      :now => "now"
      :on(date) => "{date}"
      :at(moment) => moments.format(moment)
    }
  }
}

End is FromText {
  misfit = "must be now, a date such as 2027-01-31, or a time such as 2027-01-31T09:30:00Z"

  fn read(text: Str) -> End? {
    if text == "now" { return :now }
    if time.Date.parse(text) is some(date) { :on(date) } else { :at(try moments.parse(text)) }
  }
}

// A mistake in one of the files, with its place.
data BadInput { message: Text }

// A to-do list can't be made for a time that's still to come, as it would have forecasts in it.
data FutureTodo {}

fn bad_row(file: cli.FileOrDash, row: events.BadRow) -> BadInput {
  BadInput { message: "{name_of(file)}:{row.line}: {row.message}" }
}

fn name_of(file: cli.FileOrDash) -> Str {
  if file.file() is none { "standard input" } else { file.text() }
}

// A row that's dated later than this is taken to be mistyped. It mustn't just be left out, like one
// after the end, or a report with the wrong year would pass for silence.
fn latest_good_time(asked: End?, now: Moment) -> Moment {
  max((asked else :now).moment(now), now) + 24h
}

fn read_text(file: cli.FileOrDash) -> Text {
  io.reader_or_stdin(file.path()).read_all().into_text()
    else fail BadInput { message: "{name_of(file)}: the file isn't UTF-8" }
}

// The text is taken, so that it's freed before the replay.
fn read_events(take text: Text, options: Options, now: Moment) -> events.EventFile {
  latest = latest_good_time(options.until, now)
  events.parse(text, options.skip_bad, latest) catch row { fail bad_row(options.events, row) }
}

// A message may quote a cell, which mustn't be able to forge a line.
fn warn(message: Str) {
  io.print_error(system.unquoted_line("complaints: {message}"))
}

fn name_skipped(file: cli.FileOrDash, rows: [events.SkippedRow]) {
  claim warn.calls.size == rows.size

  for row in rows { warn("skipped {name_of(file)}:{row.line}: {row.reason}") }
}

// Returns how many it named.
fn name_withheld(findings: proposals.Findings, doubted: DoubtIndex, with_pending: Bool) -> Int {
  claim result == warn.calls.size

  var named = 0
  for each in findings.proposals {
    step = doubted.step_in_doubt(each.rule, each.history, each.evidence) else continue
    warn(text_report.withheld(each.rule, each.history.account, each.evidence, step))
    named += 1
  }

  if not with_pending { return named }
  for each in findings.watches {
    step = doubted.step_in_doubt(each.rule, each.history, each.pending.partial) else continue
    warn(text_report.withheld(each.rule, each.history.account, each.pending.partial, step))
    named += 1
  }

  named
}

fn read_patterns(file: cli.File, columns: events.Columns, needs_done_by: Bool) -> parser.Patterns {
  text = io.read(file.path()).into_text()
    else fail BadInput { message: "{file.text()}: the file isn't UTF-8" }
  parser.parse(text, columns, needs_done_by) catch e {
    fail BadInput { message: "{file.text()}:{e.line}:{e.column}: {e.message}" }
  }
}

// Returns none if nothing was asked for and there are no events.
fn end_of_replay(asked: End?, file: events.EventFile, now: Moment) -> Moment? {
  // Time only passes beyond the last event, or the present, if --until says so.
  claim if succeeds and asked is none { file.ends_at(result) and (result else now) <= now }
  claim if asked is none {
    succeeds == every event in file.events { event.time <= now }
  }

  claim if asked is some(end) {
    succeeds
      and result == match end {
        :now => now
        :on(date) => date.start_of_day()
        :at(moment) => moment
      }
  }

  if asked is some(end) { end.moment(now) } else { file.last_time(now) }
}

// A past day is taken as over, unless the replay was asked to stop partway through it.
fn present_for(file: events.EventFile, asked: End?, now: Moment) -> Present {
  var present = Present { now, open_days: [] }
  if file.has_bare_dates() {
    present.open_days.push(time.date(now))
    if asked is some(:at(moment)) { present.open_days.push(time.date(moment)) }
  }

  present
}

// Returns whether more rows could still come with the date on which the match's final silence ends.
spec fn could_still_break(
  proposal: proposals.Proposal,
  file: events.EventFile,
  asked: End?,
  now: Moment,
) -> Bool {
  day = time.date(proposal.time())
  (any event in file.events { event.has_bare_date })
    and proposal.rule.steps[proposal.rule.steps.size - 1].demand is :silence(_)
    and (day == time.date(now) or (asked is some(:at(moment)) and day == time.date(moment)))
}

fn proposal_text(
  proposal: proposals.Proposal,
  columns: [Text],
  present: Present,
  options: Options,
) -> Text {
  if options.json {
    json_report.proposal(proposal, columns, present)
  } else {
    text_report.proposal(proposal, columns, present)
  }
}

// If there's a list of tasks, it takes the place of the proposals.
fn print(
  findings: proposals.Findings,
  tasks: List<todo.Task>?,
  rules: [Rule],
  histories: [history.History],
  columns: [Text],
  end: Moment,
  present: Present,
  options: Options,
) {
  io.with_stdout(add => {
    if tasks is some(listed) {
      for task in listed {
        add(if options.json { json_report.task(task, end) } else { text_report.task(task, end) })
        for at in task.latest(findings.proposals, rules) {
          add(proposal_text(findings.proposals[at], columns, present, options))
        }
      }
    } else {
      for each in findings.proposals { add(proposal_text(each, columns, present, options)) }
    }

    if options.pending {
      for each in findings.watches {
        add(
          if options.json {
            json_report.watch(each, columns)
          } else {
            text_report.watch(each, columns)
          }
        )
      }
    }

    if options.duplicates {
      for past in histories {
        for each in past.duplicates {
          add(
            if options.json {
              json_report.duplicate(past.account, each)
            } else {
              text_report.duplicate(past.account, each)
            }
          )
        }
      }
    }
  })
}

fn run(options: Options) {
  // What's handed to `print` is the whole replay of the good rows, less what's in doubt.
  claim before print(findings, tasks, rules, histories, _, until, present, _) {
    last read_events(_, _, _) returned given
      and last read_patterns(_, _, _) returned patterns
      and last end_of_replay(asked, ended, assumed) returned some(end)
      and last Clock.now() returned clock
      and assumed == clock
      and present.now == clock
      and asked == options.until
      and (if options.skip_bad {
        ended.is_sifted_from(given, patterns.kinds)
      } else {
        ended == given and given.skipped.is_empty()
      })
      and events.have_one_form(ended.events)
      and (every event in ended.events { patterns.kinds.has(event.kind) })
      and (every event in ended.events { event.time <= max(clock, end) + 24h })
      and history.are_histories_of(histories, ended.events, end)
      and (if ended.skipped.is_empty() { findings.are_of(patterns.rules, histories) })
      and last doubts.find(ended, patterns) returned doubted
      and doubts.miss_no_repair(doubted, ended, patterns)
      and last proposals.replay(_, _) returned whole
      and whole.are_of(patterns.rules, histories)
      and withholding.is_rest_of(findings, whole, doubted)
      and findings.are_in_time_order()
      and (every each in findings.proposals {
        each.is_forecast(present)
          == (each.time() > clock or could_still_break(each, ended, asked, clock))
      })
      and rules == patterns.rules
      and until == end
      and (tasks is not none) == options.todo
      and if tasks is some(listed) {
        todo.are_tasks_of(listed, findings.proposals, present)
          and todo.are_in_due_order(listed)
          and end <= clock
      }
  }

  // The skipped rows are named once, even if none is left to replay.
  claim before end_of_replay(_, ended, _) {
    ended.skipped.is_empty() or name_skipped(_, ended.skipped) returned _
  }

  claim name_skipped.calls.size <= 1
  claim print.calls.size <= 1
  claim if succeeds { print returned _ or end_of_replay returned none }

  text = read_text(options.events)
  now = Clock.now()  // This comes second, since a slow feed may send rows from after the run began.
  var file = read_events(text, options, now)
  patterns = read_patterns(options.patterns, file.columns, needs_done_by: options.todo)
  if options.skip_bad {
    file.skip_undeclared(patterns.kinds)
    name_skipped(options.events, file.skipped)
    file.check_forms() catch row { fail bad_row(options.events, row) }
  } else {
    file.check_kinds(patterns.kinds) catch row { fail bad_row(options.events, row) }
  }

  until = end_of_replay(options.until, file, now) catch row { fail bad_row(options.events, row) }
  end = until else return io.print_error("There are no events to replay.")
  if options.todo and end > now { fail FutureTodo {} }
  present = present_for(file, options.until, now)
  doubted = DoubtIndex.of(doubts.find(file, patterns))
  histories = history.by_account(take file.events, end)
  var findings = proposals.replay(patterns.rules, histories)
  withheld = name_withheld(findings, doubted, options.pending)
  doubted.withhold(edit findings)
  tasks = if options.todo { todo.gather(findings.proposals, present) } else { none }
  print(findings, tasks, patterns.rules, histories, file.columns.details, end, present, options)
  skipped = if options.skip_bad { file.skipped.size } else { none }
  io.print_error(
    text_report.summary(histories, skipped, end, findings.proposals, tasks, withheld, present)
  )
  if end > now {
    io.print_error("That time is still to come, so whatever is dated after now is only a forecast.")
  }
}

fn main() -> u8 {
  options = cli.read<Options>("complaints") catch e { return cli.report(e) }
  run(options) catch e {
    return match e {
      BadInput(bad) => io.report(1, "complaints: {system.unquoted_line(bad.message)}")
      FutureTodo(_) =>
        io.report(2, "complaints: with --todo, --until can't be later than the present")
      io.Error(reason) => io.report(2, "complaints: {reason}")
    }
  }

  0
}
