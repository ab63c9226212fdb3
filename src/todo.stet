// Gathers the open proposals into tasks. A task refers to proposals by their position in the
// replay's list of them, which is in order of time.
import ./horizon { Horizon }
import ./proposals { Proposal }
import ./rules { Action, Rule }

// All of one account's open proposals of one action, apart from forecasts.
pub data Task { account: Text, action: Action, open: List<Size>, since: Moment, due: Moment? }

spec fn is_to_do(proposal: Proposal, horizon: Horizon) -> Bool {
  proposal.settlement is none and not horizon.is_forecast(proposal)
}

spec fn Task.is_for(self, proposal: Proposal, horizon: Horizon) -> Bool {
  is_to_do(proposal, horizon)
    and proposal.history.account == @account
    and proposal.rule.action == @action
}

spec fn is_due_at(proposal: Proposal, time: Moment) -> Bool {
  proposal.rule.follow_up.due_in is some(period) and time == proposal.time() + period
}

// Of the first `count` proposals, the task has each of its own once, and their earliest times.
pub spec fn Task.sums_up(self, proposals: [Proposal], horizon: Horizon, count: Int) -> Bool {
  count <= proposals.size
    and (every at in @open { at < count and @is_for(proposals[at], horizon) })
    and (every at in 0..count { not @is_for(proposals[at], horizon) or @open.has(at) })
    and (every j in 0..@open.size {
      every i in 0..j { @open[i] < @open[j] }
    })
    and (any at in @open { proposals[at].time() == @since })
    and (every at in @open { @since <= proposals[at].time() })
    and (if @due is some(due) {
      any at in @open { is_due_at(proposals[at], due) }
    })
    and every at in @open {
      if proposals[at].rule.follow_up.due_in is some(period) {
        @due is some(due) and due <= proposals[at].time() + period
      }
    }
}

spec fn are_different_work(a: Task, b: Task) -> Bool {
  a.account != b.account or a.action != b.action
}

pub spec fn are_tasks_of(tasks: [Task], proposals: [Proposal], horizon: Horizon) -> Bool {
  (every task in tasks { task.sums_up(proposals, horizon, proposals.size) })
    and (every j in 0..tasks.size {
      every i in 0..j { are_different_work(tasks[i], tasks[j]) }
    })
    and every proposal in proposals {
      not is_to_do(proposal, horizon) or any task in tasks { task.is_for(proposal, horizon) }
    }
}

pub spec fn are_in_due_order(tasks: [Task]) -> Bool {
  every i in 1..tasks.size {
    if tasks[i].due is some(later) { tasks[i - 1].due is some(due) and due <= later }
  }
}

pub fn Task.is_overdue(self, end: Moment) -> Bool { @due is some(due) and end > due }

// Returns the latest open proposal of each rule that has one, in the rules' order.
pub fn Task.latest(self, proposals: [Proposal], rules: [Rule]) -> List<Size> {
  rules.filter_map(rule => @open.last_where(at => proposals[at].rule.name == rule.name))
}

// Returns the tasks with the most urgent first.
pub fn gather(proposals: [Proposal], horizon: Horizon) -> List<Task> {
  proved require every j in 0..proposals.size {
    every i in 0..j { proposals[i].time() <= proposals[j].time() }
  }

  claim are_tasks_of(result, proposals, horizon) and are_in_due_order(result)

  var by_key = Map<(Text, Action), Task>()
  for at, proposal in proposals {
    invariant every key, task in by_key {
      key == (task.account, task.action) and task.sums_up(proposals, horizon, at)
    }

    invariant every i in 0..at {
      not is_to_do(proposals[i], horizon)
        or by_key.has((proposals[i].history.account, proposals[i].rule.action))
    }

    if proposal.settlement is not none or horizon.is_forecast(proposal) { continue }
    (account, action) = (proposal.history.account, proposal.rule.action)
    edit task = by_key.get_or_insert_by((account, action), () => Task {
      account,
      action,
      open: [],
      since: proposal.time(),
      due: none,
    })

    task.open.push(at)
    if proposal.due() is some(due) { task.due = min(task.due else due, due) }
  }

  var tasks = by_key.values()
  spec unsorted = tasks
  prove are_tasks_of(unsorted, proposals, horizon)
  tasks.sort_by(
    task => (
      task.due is none,
      task.due else task.since,
      task.since,
      task.account[..],
      Int(task.action),
    )
  )
  proof permutation_has_same_items(tasks, unsorted)
  proof permutation_all_pairs(tasks, unsorted, (a, b) => are_different_work(a, b))
  tasks
}
