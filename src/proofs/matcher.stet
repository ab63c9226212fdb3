// Why no match is missed. Each step covers every rival that has reached it, so no rival can meet
// the whole rule before the attempt does.
part of matcher

// Any way to meet the rule's first few steps, or all of them, with events that the attempt may use.
spec fn is_rival(rival: Match, scope: Scope) -> Bool {
  opaque
  meets_steps(scope.rule, scope.history, rival, rival.stages.size) and rival.start >= scope.start
}

// The rival has met every step before `index`, with the events that were seen and before `now`.
spec fn has_arrived(rival: Match, scope: Scope, index: Int, seen: Int, now: Moment) -> Bool {
  index == 0
    or (0 < index <= rival.stages.size
      and index <= scope.rule.steps.size
      and rival.stages[index - 1].next <= seen
      and (scope.rule.steps[index - 1].demand is :events(_) or rival.stages[index - 1].end < now))
}

spec fn is_waiting_at(rival: Match, scope: Scope, index: Int, seen: Int, now: Moment) -> Bool {
  has_arrived(rival, scope, index, seen, now) and not is_over(rival, scope, index, now)
}

spec fn keeps_up(steps: [Progress], rival: Match, scope: Scope, index: Int, seen: Int) -> Bool {
  0 <= index < steps.size and steps[index].covers(rival, scope, index, seen)
}

// The rival is covered wherever it's waiting. There's no step after the last, so it can't be there.
spec fn tracks(
  steps: [Progress],
  rival: Match,
  scope: Scope,
  index: Int,
  seen: Int,
  now: Moment,
) -> Bool {
  if is_rival(rival, scope) and is_waiting_at(rival, scope, index, seen, now) {
    keeps_up(steps, rival, scope, index, seen)
  }
}

spec fn Attempt.misses_nothing(self, seen: Int, now: Moment) -> Bool {
  every rival: Match {
    every index in 0..@steps.size + 1 { tracks(@steps, rival, @scope, index, seen, now) }
  }
}

// The steps before `index` have caught up with `now`, and the others are still at `since`.
spec fn are_tracked(
  steps: [Progress],
  scope: Scope,
  index: Int,
  seen: Int,
  since: Moment,
  now: Moment,
) -> Bool {
  every rival: Match {
    every at in 0..steps.size + 1 {
      tracks(steps, rival, scope, at, seen, if at < index { now } else { since })
    }
  }
}

// A silence takes the rival to this step between these times.
spec fn arrives_between(
  rival: Match,
  scope: Scope,
  index: Int,
  seen: Int,
  since: Moment,
  now: Moment,
) -> Bool {
  is_rival(rival, scope)
    and has_arrived(rival, scope, index, seen, now)
    and not has_arrived(rival, scope, index, seen, since)
}

spec fn is_first(found: Match, scope: Scope) -> Bool {
  every rival: Match {
    if is_rival(rival, scope) and rival.stages.size == scope.rule.steps.size {
      is_no_later(found, rival)
    }
  }
}

// Every way to meet the rule that starts before `start` has been dealt with.
spec fn forestall_before(matches: [Match], rule: Rule, history: History, start: Int) -> Bool {
  every rival: Match {
    if justifies(rule, history, rival) and rival.start < start {
      any found in matches { forestalls(found, rival) }
    }
  }
}

proof fn starts_with_an_event(rival: Match, scope: Scope, count: Size) {
  require is_rival(rival, scope) and count <= rival.stages.size
  claim every index in 0..count { rival.stages[index].next > rival.start }

  if count > 0 { starts_with_an_event(rival, scope, count - 1) }
}

proof fn arrives_by_event(rival: Match, scope: Scope, index: Size, position: Size, now: Moment) {
  require is_rival(rival, scope) and position < scope.history.events.size
  require now == scope.history.events[position].time
  require has_arrived(rival, scope, index + 1, position + 1, now)
  require not has_arrived(rival, scope, index + 1, position, now)
  claim ends_at_event(rival, scope, index, position) and rival.stages[index].end == now
  claim is_waiting_at(rival, scope, index, position, now)
}

proof fn arrives_by_silence(
  rival: Match,
  scope: Scope,
  index: Size,
  seen: Size,
  since: Moment,
  now: Moment,
) {
  require arrives_between(rival, scope, index + 1, seen, since, now)
    and is_quiet_between(scope.history, seen, since, now)
  claim ends_in_silence(rival, scope, index, now, seen)
  claim has_arrived(rival, scope, index, seen, now) and not is_over(rival, scope, index, since)
}

spec fn is_between(history: History, seen: Int, now: Moment) -> Bool {
  0 <= seen <= history.events.size
    and every at in 0..seen { history.events[at].time <= now }
    and every at in seen..history.events.size { history.events[at].time >= now }
}

// A rival that hasn't met the rule yet will do so no sooner than now.
proof fn is_still_to_come(rival: Match, scope: Scope, seen: Size, now: Moment) {
  require is_rival(rival, scope) and rival.stages.size == scope.rule.steps.size
  require is_between(scope.history, seen, now)
  require not has_arrived(rival, scope, rival.stages.size, seen, now)
  claim end_of(rival) >= now and next_free(rival) >= seen
  claim seen == scope.history.events.size
    or scope.history.events[seen].time > now
    or next_free(rival) > seen
  claim scope.rule.steps[rival.stages.size - 1].demand is :silence(_) or next_free(rival) > seen

  prove goes_on(rival, scope, rival.stages.size - 1)
}

proof fn match_forestalls(matches: [Match], found: Match, scope: Scope) {
  require forestall_before(matches, scope.rule, scope.history, scope.start)
    and is_first(found, scope)
  claim forestall_before(matches + [found], scope.rule, scope.history, next_free(found))
}

// No rival has met the rule yet, and none can with this event in it.
proof fn cancel_loses_nothing(matches: [Match], attempt: Attempt, scope: Scope, position: Size) {
  require identical(scope, attempt.scope)
  require attempt.steps.size == scope.rule.steps.size and position < scope.history.events.size
  require attempt.misses_nothing(position, scope.history.events[position].time)
  require scope.rule.is_canceled_by(scope.history.events[position])
  require forestall_before(matches, scope.rule, scope.history, scope.start)
  claim forestall_before(matches, scope.rule, scope.history, position + 1)
}

proof fn no_rival_is_left(matches: [Match], attempt: Attempt, scope: Scope) {
  require identical(scope, attempt.scope)
  require attempt.steps.size == scope.rule.steps.size
  require attempt.misses_nothing(scope.history.events.size, scope.history.end + 1us)
  require forestall_before(matches, scope.rule, scope.history, scope.start)
  claim miss_nothing(matches, scope.rule, scope.history)
}

proof fn all_are_used_up(matches: [Match], rule: Rule, history: History) {
  require forestall_before(matches, rule, history, history.events.size)
  claim miss_nothing(matches, rule, history)
}

// An attempt only starts afresh after a match, or after an event that cancels it.
spec fn had_to_restart(matches: [Match], scope: Scope) -> Bool {
  scope.start == 0
    or (any found in matches { next_free(found) == scope.start })
    or (scope.start <= scope.history.events.size
      and scope.rule.is_canceled_by(scope.history.events[scope.start - 1]))
}

spec fn is_open_in(pending: Pending, scope: Scope) -> Bool {
  is_open(scope.rule, scope.history, pending) and pending.partial.start >= scope.start
}

proof fn nothing_is_open(matches: [Match], rule: Rule, history: History) {
  require matches.size > 0 and next_free(matches[matches.size - 1]) == history.events.size
  claim every rival: Pending {
    not (is_open(rule, history, rival) and starts_after_all(rival.partial, matches))
  }
}
