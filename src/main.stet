import cli
import io
import system
import ./doubts
import ./history
import ./horizon { Horizon }
import ./input { BadInput, Input }
import ./json_report
import ./notices { name_skipped, name_withheld }
import ./options { Options }
import ./proposals
import ./rules { Rule }
import ./text_report
import ./todo
import ./withholding { DoubtIndex }

// A to-do list can't be made for a time that's still to come, as it would have forecasts in it.
data FutureTodo {}

fn proposal_text(
  proposal: proposals.Proposal,
  columns: [Text],
  horizon: Horizon,
  options: Options,
) -> Text {
  if options.json {
    json_report.proposal(proposal, columns, horizon)
  } else {
    text_report.proposal(proposal, columns, horizon)
  }
}

// If there's a list of tasks, it takes the place of the proposals.
fn print(
  findings: proposals.Findings,
  tasks: List<todo.Task>?,
  rules: [Rule],
  histories: [history.History],
  columns: [Text],
  horizon: Horizon,
  options: Options,
) {
  io.with_stdout(add => {
    if tasks is some(listed) {
      for task in listed {
        add(
          if options.json {
            json_report.task(task, horizon.end)
          } else {
            text_report.task(task, horizon.end)
          }
        )
        for at in task.latest(findings.proposals, rules) {
          add(proposal_text(findings.proposals[at], columns, horizon, options))
        }
      }
    } else {
      for each in findings.proposals { add(proposal_text(each, columns, horizon, options)) }
    }

    if options.pending {
      for each in findings.pending {
        add(
          if options.json {
            json_report.pending_match(each, columns)
          } else {
            text_report.pending_match(each, columns)
          }
        )
      }
    }

    if options.duplicates {
      for past in histories {
        for each in past.duplicates {
          add(
            if options.json {
              json_report.duplicate(past.account, each)
            } else {
              text_report.duplicate(past.account, each)
            }
          )
        }
      }
    }
  })
}

fn run(options: Options) {
  // What's handed to `print` is the whole replay of the good rows, less what's in doubt.
  claim before print(findings, tasks, rules, histories, _, horizon, _) {
    last input.load(options) returned some(given)
      and given.is_what_was_read(options)
      and given.has_only_good_events()
      and horizon == given.horizon
      and history.are_histories_of(histories, given.file.events, horizon.end)
      and (if given.file.skipped.is_empty() { findings.are_of(given.patterns.rules, histories) })
      and last doubts.find(given.file, given.patterns) returned doubted
      and doubts.miss_no_repair(doubted, given.file, given.patterns)
      and last proposals.replay(_, _) returned whole
      and whole.are_of(given.patterns.rules, histories)
      and withholding.is_rest_of(findings, whole, doubted)
      and findings.are_in_time_order()
      and rules == given.patterns.rules
      and (tasks is not none) == options.todo
      and if tasks is some(listed) {
        todo.are_tasks_of(listed, findings.proposals, horizon)
          and todo.are_in_due_order(listed)
          and horizon.end <= horizon.now
      }
  }

  claim name_skipped.calls.size <= 1
  claim print.calls.size <= 1
  claim if succeeds { print returned _ or Horizon.of returned none }

  loaded = input.load(options) else return io.print_error("There are no events to replay.")
  Input { file, patterns, horizon } = take loaded
  if options.todo and horizon.ends_in_future() { fail FutureTodo {} }
  doubted = DoubtIndex.of(doubts.find(file, patterns))
  histories = history.by_account(take file.events, horizon.end)
  var findings = proposals.replay(patterns.rules, histories)
  withheld = name_withheld(doubted.withhold(edit findings), options.pending)
  tasks = if options.todo { todo.gather(findings.proposals, horizon) } else { none }
  print(findings, tasks, patterns.rules, histories, file.columns.details, horizon, options)
  skipped = if options.skip_bad { file.skipped.size } else { none }
  io.print_error(
    text_report.summary(histories, skipped, findings.proposals, tasks, withheld, horizon)
  )
  if horizon.ends_in_future() {
    io.print_error("That time is still to come, so whatever is dated after now is only a forecast.")
  }
}

fn main() -> u8 {
  options = cli.read<Options>("complaints") catch e { return cli.report(e) }
  run(options) catch e {
    return match e {
      BadInput(bad) => io.report(1, "complaints: {system.unquoted_line(bad.message)}")
      FutureTodo(_) =>
        io.report(2, "complaints: with --todo, --until can't be later than the present")
      io.Error(reason) => io.report(2, "complaints: {reason}")
    }
  }

  0
}
