// Prints what a replay found, and its summary.
import io
import ./history { Duplicate }
import ./horizon { Horizon }
import ./json_report
import ./notices { name_withheld }
import ./options { Options }
import ./proposals { PendingMatch, Proposal }
import ./replay { Outcome, Setup }
import ./text_report
import ./todo { Task }

// How each thing on standard output is written.
data Format {
  proposal: fn(Proposal, [Text], Horizon) -> Text,
  task: fn(Task, Moment) -> Text,
  pending_match: fn(PendingMatch, [Text]) -> Text,
  duplicate: fn(Str, Duplicate) -> Text,
}

const text_format = Format {
  proposal: text_report.proposal,
  task: text_report.task,
  pending_match: text_report.pending_match,
  duplicate: text_report.duplicate,
}

const json_format = Format {
  proposal: json_report.proposal,
  task: json_report.task,
  pending_match: json_report.pending_match,
  duplicate: json_report.duplicate,
}

pub fn print(outcome: Outcome, setup: Setup, options: Options) {
  withheld = name_withheld(outcome.withheld, options.pending)
  print_lists(outcome, setup, options)
  skipped = if options.skip_bad { setup.skipped_count } else { none }
  found = outcome.findings.proposals
  io.print_error(
    text_report.summary(setup.histories, skipped, found, outcome.tasks, withheld, setup.horizon)
  )
  if setup.horizon.ends_in_future() {
    io.print_error("That time is still to come, so whatever is dated after now is only a forecast.")
  }
}

// If there's a list of tasks, it takes the place of the proposals.
fn print_lists(outcome: Outcome, setup: Setup, options: Options) {
  format = if options.json { json_format } else { text_format }
  Setup { rules, histories, horizon, detail_columns, .. } = setup
  found = outcome.findings.proposals
  io.with_stdout(add => {
    if outcome.tasks is some(tasks) {
      for task in tasks {
        add(format.task(task, horizon.end))
        for at in task.latest(found, rules) {
          add(format.proposal(found[at], detail_columns, horizon))
        }
      }
    } else {
      for each in found { add(format.proposal(each, detail_columns, horizon)) }
    }

    if options.pending {
      for each in outcome.findings.pending { add(format.pending_match(each, detail_columns)) }
    }

    if options.duplicates {
      for history in histories {
        for each in history.duplicates { add(format.duplicate(history.account, each)) }
      }
    }
  })
}
