// Gathers the open proposals into tasks. A task refers to proposals by their position in the
// replay's list of them, which is in order of time.
import ./proposals { Proposal }
import ./rules { Action, Rule }

// All of one account's open proposals of one action.
pub data Task { account: Text, action: Action, open: List<Size>, since: Moment, due: Moment? }

pub fn Task.is_overdue(self, end: Moment) -> Bool { @due is some(due) and end > due }

// Returns the latest open proposal of each rule that has one, in the rules' order.
pub fn Task.latest(self, proposals: [Proposal], rules: [Rule]) -> List<Size> {
  rules.filter_map(rule => @open.last_where(at => proposals[at].rule.name == rule.name))
}

// Returns the tasks with the most urgent first.
pub fn gather(proposals: [Proposal]) -> List<Task> {
  var by_key = Map<(Text, Action), Task>()
  for at, proposal in proposals {
    if proposal.settlement is not none { continue }
    (account, action) = (proposal.history.account, proposal.rule.action)
    edit task = by_key.get_or_insert_by((account, action), () => Task {
      account,
      action,
      open: [],
      since: proposal.time(),
      due: none,
    })

    task.open.push(at)
    if proposal.due() is some(due) { task.due = min(task.due else due, due) }
  }

  var tasks = by_key.values()
  tasks.sort_by(
    task => (
      task.due is none,
      task.due else task.since,
      task.since,
      task.account[..],
      Int(task.action),
    )
  )
  tasks
}
