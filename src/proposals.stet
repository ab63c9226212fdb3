// Runs every rule over every account.
must only panic explicitly

part proofs/proposals

import ./history { History, have_different_accounts }
import ./matcher
import ./matches {
  Match, Pending, end_of, forestalls, is_as_far, is_open, is_within, justifies, next_free, outlasts,
  start_time,
}
import ./rules { Rule, Threshold, have_different_names }
import ./settling { Settlement, is_settled_by }

// A rule's action, proposed for an account because of this match.
pub type Proposal {
  pub readonly rule: read Rule,
  pub readonly history: read History,
  pub readonly evidence: Match,
  pub readonly settlement: Settlement?,  // none while it's open
}
  claim justifies(@rule, @history, @evidence)
  claim is_settled_by(@rule, @history, @evidence, @settlement)

pub fn Proposal.time(self) -> Moment {
  claim result == end_of(@evidence)

  @evidence.end()
}

pub fn Proposal.due(self) -> Moment? { @time() + try @rule.follow_up.due_in }

// A rule that an account had begun to meet when the replay ended.
pub type PendingMatch {
  pub readonly rule: read Rule,
  pub readonly history: read History,
  pub readonly evidence: Pending,
}
  claim is_open(@rule, @history, @evidence)

// What the next step still takes: this many events between these times, or with 0, silence until
// `end`. `after` is only given while a grace period is running.
pub data Need { events: Int, after: Moment? = none, end: Moment? = none }

pub spec fn Need.allows(self, time: Moment) -> Bool {
  not (@after is some(after) and time <= after) and not (@end is some(end) and time > end)
}

// An event at this time would count toward the next step, with those that have been counted.
pub spec fn PendingMatch.is_on_time(self, threshold: Threshold, time: Moment) -> Bool {
  start = start_time(@evidence.partial, @evidence.partial.stages.size)
  outlasts(threshold.grace, start, time)
    and is_within(threshold.deadline, start, time)
    and every at in @evidence.counted {
      is_within(threshold.window, @history.events[at].time, time)
    }
}

// Of the times still to come, a need allows just those that would do.
pub spec fn PendingMatch.takes(self, need: Need) -> Bool {
  match @rule.steps[@evidence.partial.stages.size].demand {
    :silence(period) =>
      need.events == 0 and need.after is none and need.end == end_of(@evidence.partial) + period
    :events(threshold) => need.events + @evidence.counted.size == threshold.count
      and every time: Moment {
        time <= @history.end or need.allows(time) == @is_on_time(threshold, time)
      }
  }
}

pub fn PendingMatch.need(self) -> Need {
  claim @takes(result)

  Pending { partial, counted } = @evidence
  match @rule.steps[partial.stages.size].demand {
    :silence(period) => Need { events: 0, end: partial.end() + period }
    :events(threshold) => {
      var need = Need { events: threshold.count - counted.size }
      if threshold.grace is some(grace) and partial.end() + grace > @history.end {
        need.after = partial.end() + grace
      }

      if threshold.deadline is some(deadline) { need.end = partial.end() + deadline }
      if threshold.window is some(window) and counted.first() is some(first) {
        window_end = @history.events[first].time + window
        need.end = min(need.end else window_end, window_end)
      }

      need
    }
  }
}

pub data Findings { proposals: List<Proposal>, pending: List<PendingMatch> }

pub spec fn Proposal.is_for(self, rule: Rule, history: History) -> Bool {
  @rule.name == rule.name and @history.account == history.account
}

pub spec fn PendingMatch.is_for(self, rule: Rule, history: History) -> Bool {
  @rule.name == rule.name and @history.account == history.account
}

pub spec fn reuse_no_event(a: Proposal, b: Proposal) -> Bool {
  not a.is_for(b.rule, b.history)
    or next_free(a.evidence) <= b.evidence.start
    or next_free(b.evidence) <= a.evidence.start
}

// No proposal has used up this partial match's events.
spec fn Findings.leave_free(self, partial: Match, rule: Rule, history: History) -> Bool {
  every proposal in @proposals {
    not proposal.is_for(rule, history) or next_free(proposal.evidence) <= partial.start
  }
}

// For one rule and account, no event serves twice, and there's at most one pending match.
pub spec fn Findings.repeat_nothing(self) -> Bool {
  (every j in 0..@proposals.size {
    every i in 0..j { reuse_no_event(@proposals[i], @proposals[j]) }
  })
    and (every j in 0..@pending.size {
      every i in 0..j {
        not @pending[i].is_for(@pending[j].rule, @pending[j].history)
      }
    })
    and every pending in @pending {
      @leave_free(pending.evidence.partial, pending.rule, pending.history)
    }
}

// Each way to meet the rule is proposed or forestalled, and the furthest open one is pending.
pub spec fn Findings.miss_nothing(self, rule: Rule, history: History) -> Bool {
  (every rival: Match {
    if justifies(rule, history, rival) {
      any proposal in @proposals {
        proposal.is_for(rule, history) and forestalls(proposal.evidence, rival)
      }
    }
  })
    and every rival: Pending {
      if is_open(rule, history, rival) and @leave_free(rival.partial, rule, history) {
        any pending in @pending {
          pending.is_for(rule, history) and is_as_far(pending.evidence, rival)
        }
      }
    }
}

pub spec fn Findings.come_from(self, rules: [Rule], histories: [History]) -> Bool {
  (every proposal in @proposals { rules.has(proposal.rule) and histories.has(proposal.history) })
    and every pending in @pending { rules.has(pending.rule) and histories.has(pending.history) }
}

pub spec fn Findings.are_of(self, rules: [Rule], histories: [History]) -> Bool {
  @come_from(rules, histories) and @repeat_nothing() and every history in histories {
    every rule in rules { @miss_nothing(rule, history) }
  }
}

pub spec fn Findings.are_in_time_order(self) -> Bool {
  every j in 0..@proposals.size {
    every i in 0..j { @proposals[i].time() <= @proposals[j].time() }
  }
}

fn Findings.add(edit self, rule: Rule, history: History) {
  from rule, history
  proved require @repeat_nothing() and @have_none_for(rule, history)
  claim @repeat_nothing() and @miss_nothing(rule, history)
  claim @extend(old self, rule, history)

  matcher.Replay { matches, pending } = matcher.replay(rule, history)
  settlements = settling.settle(rule, history, matches)
  spec known = @proposals.size
  for at, evidence in matches {
    invariant @proposals.size == known + at and identical(@proposals[..known], old @proposals)
    invariant every i in 0..at {
      identical(@proposals[known + i].evidence, matches[i])
        and identical(@proposals[known + i].rule, rule)
        and identical(@proposals[known + i].history, history)
    }

    @proposals.push(Proposal { rule, history, evidence, settlement: settlements[at] })
  }

  if pending is some(begun) {
    @pending.push(PendingMatch { rule, history, evidence: begun })
  }
}

// The proposals come in order of time, then of account, and then of rule as they were given. The
// pending matches come in order of account and rule.
pub fn replay(rules: [Rule], histories: [History]) -> Findings {
  proved require have_different_names(rules) and have_different_accounts(histories)
  claim result.are_of(rules, histories)
  claim every i in 1..result.proposals.size {
    result.proposals[i - 1].time() <= result.proposals[i].time()
  }

  var findings = Findings { proposals: [], pending: [] }
  for at, history in histories {
    for index, rule in rules {
      invariant findings.are_done_to(rules, histories, at, index)

      findings.add(rule, history)
    }
  }

  spec unsorted = findings
  findings.proposals.sort_by(each => (each.time(), each.history.account[..]))
  findings.pending.sort_by(each => each.history.account[..])
  proof order_is_ignored(unsorted, findings, rules, histories)
  findings
}
