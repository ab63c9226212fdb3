// Takes the input to what's reported. That has two steps, since the findings borrow the histories.
import ./doubts { miss_no_repair }
import ./history { History, are_histories_of, have_different_accounts }
import ./horizon { Horizon }
import ./input { Input }
import ./proposals { Findings }
import ./rules { Rule, have_different_names }
import ./todo { Task, are_in_due_order, are_tasks_of }
import ./withholding { DoubtIndex, Withheld, is_rest_of }

// The input, with its events sorted into histories, and its skipped rows turned into doubts.
pub data Setup {
  rules: List<Rule>,
  histories: List<History>,
  doubted: DoubtIndex,
  horizon: Horizon,
  detail_columns: List<Text>,
  skipped_count: Size,
}

pub fn Setup.of(take given: Input) -> Setup {
  proved require given.has_only_good_events()
  claim result.is_from(old given)

  Input { file, patterns, horizon } = take given
  doubted = DoubtIndex.of(doubts.find(file, patterns))
  Setup {
    rules: patterns.rules,
    histories: history.by_account(take file.events, horizon.end),
    doubted,
    horizon,
    detail_columns: file.columns.details,
    skipped_count: file.skipped.size,
  }
}

// The findings are those that weren't withheld.
pub data Outcome { findings: Findings, withheld: List<Withheld>, tasks: List<Task>? }

pub fn Setup.replay(self, with_tasks: Bool) -> Outcome {
  proved require have_different_names(@rules) and have_different_accounts(@histories)
  claim result.has_all_but_the_doubted(self) and result.has_right_tasks(@horizon, with_tasks)

  var findings = proposals.replay(@rules, @histories)
  withheld = @doubted.withhold(edit findings)
  tasks = if with_tasks { todo.gather(findings.proposals, @horizon) } else { none }
  Outcome { findings, withheld, tasks }
}

pub spec fn Setup.is_from(self, given: Input) -> Bool {
  @rules == given.patterns.rules
    and @horizon == given.horizon
    and are_histories_of(@histories, given.file.events, @horizon.end)
    and last doubts.find(given.file, given.patterns) returned found
    and @doubted.all == found
    and miss_no_repair(found, given.file, given.patterns)
    and if given.file.skipped.is_empty() { found.is_empty() }
}

// The findings are the whole replay, in order, less what's in doubt.
pub spec fn Outcome.has_all_but_the_doubted(self, setup: Setup) -> Bool {
  last proposals.replay returned whole
    and whole.are_of(setup.rules, setup.histories)
    and is_rest_of(@findings, whole, setup.doubted.all)
    and (if setup.doubted.all.is_empty() { @findings.are_of(setup.rules, setup.histories) })
    and @findings.are_in_time_order()
}

pub spec fn Outcome.has_right_tasks(self, horizon: Horizon, are_wanted: Bool) -> Bool {
  (@tasks is not none) == are_wanted
    and if @tasks is some(listed) {
      are_tasks_of(listed, @findings.proposals, horizon) and are_in_due_order(listed)
    }
}
