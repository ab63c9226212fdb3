// Runs every rule over every account.
import ./history { History }
import ./matcher
import ./matches { Match, Pending, end_of, is_open, is_within, justifies, outlasts, start_time }
import ./rules { Rule, Threshold }

// A rule's action, proposed for an account because of this match.
pub type Proposal {
  pub readonly rule: read Rule,
  pub readonly history: read History,
  pub readonly evidence: Match,
}
  claim justifies(@rule, @history, @evidence)

pub fn Proposal.time(self) -> Moment { @evidence.end() }

// A rule that an account had begun to meet when the replay ended.
pub type Watch {
  pub readonly rule: read Rule,
  pub readonly history: read History,
  pub readonly pending: Pending,
}
  claim is_open(@rule, @history, @pending)

// What the next step still takes: this many events between these times, or with 0, silence until
// `end`. `after` is only given while a grace period is running.
pub data Need { events: Size, after: Moment? = none, end: Moment? = none }

pub spec fn Need.allows(self, time: Moment) -> Bool {
  not (@after is some(after) and time <= after) and not (@end is some(end) and time > end)
}

// An event at this time would count toward the next step, with those that have been counted.
pub spec fn Watch.is_on_time(self, threshold: Threshold, time: Moment) -> Bool {
  start = start_time(@pending.partial, @pending.partial.stages.size)
  outlasts(threshold.grace, start, time)
    and is_within(threshold.deadline, start, time)
    and every at in @pending.counted { is_within(threshold.window, @history.events[at].time, time) }
}

// Of the times still to come, a need allows just those that would do.
pub spec fn Watch.takes(self, need: Need) -> Bool {
  match @rule.steps[@pending.partial.stages.size].demand {
    :silence(period) =>
      need.events == 0 and need.after is none and need.end == end_of(@pending.partial) + period
    :events(threshold) => need.events + @pending.counted.size == threshold.count
      and every time: Moment {
        time <= @history.until or need.allows(time) == @is_on_time(threshold, time)
      }
  }
}

pub fn Watch.need(self) -> Need {
  claim @takes(result)

  Pending { partial, counted } = @pending
  match @rule.steps[partial.stages.size].demand {
    :silence(period) => Need { events: 0, end: partial.end() + period }
    :events(threshold) => {
      var need = Need { events: threshold.count - counted.size }
      if threshold.grace is some(grace) and partial.end() + grace > @history.until {
        need.after = partial.end() + grace
      }

      if threshold.deadline is some(deadline) { need.end = partial.end() + deadline }
      if threshold.window is some(window) and counted.first() is some(first) {
        window_end = @history.events[first].time + window
        need.end = min(need.end else window_end, window_end)
      }

      need
    }
  }
}

pub data Findings { proposals: List<Proposal>, watches: List<Watch> }

// The proposals come in order of time, then of account, and then of rule as they were given. The
// watches come in order of account and rule.
pub fn replay(rules: [Rule], histories: [History]) -> Findings {
  var proposals = List<Proposal>(), watches = List<Watch>()
  for history in histories {
    for rule in rules {
      matcher.Replay { matches, pending } = matcher.replay(rule, history)
      for evidence in matches { proposals.push(Proposal { rule, history, evidence }) }
      if pending is some(begun) { watches.push(Watch { rule, history, pending: begun }) }
    }
  }

  proposals.sort_by(each => (each.time(), each.history.account[..]))
  watches.sort_by(each => each.history.account[..])
  Findings { proposals, watches }
}
