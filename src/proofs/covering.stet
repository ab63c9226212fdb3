// Why a step can forget all but the latest events. A rival is any other way to meet the steps
// before this one. A Progress covers it if whatever would complete the step for the rival also
// completes it for one of the partial matches that were kept.
part of progress

pub spec fn arrival(rival: Match, index: Int) -> Moment {
  start_time(rival, index) else Moment.epoch()
}

spec fn is_final_silence(rule: Rule, index: Int) -> Bool {
  0 <= index and index + 1 == rule.steps.size and rule.steps[index].demand is :silence(_)
}

// The event at `at` could count toward the rival's step.
pub spec fn counts_for(
  rival: Match,
  scope: Scope,
  index: Int,
  threshold: Threshold,
  at: Int,
) -> Bool {
  0 <= index < scope.rule.steps.size
    and 0 <= at < scope.history.events.size
    and first_free(rival, index) <= at
    and counts(threshold, scope.rule.steps[index].filter, scope.history.events[at])
    and outlasts(threshold.grace, start_time(rival, index), scope.history.events[at].time)
}

// The event at `later` is the one at `at`, or has taken its place as the latest from its source.
spec fn stands_for(events: [Event], threshold: Threshold, later: Int, at: Int) -> Bool {
  0 <= at <= later < events.size
    and (later == at
      or (threshold.is_independent and events[later].reporter == events[at].reporter))
}

// Nothing was lost if the event at `at` was dropped.
spec fn makes_up_for(counted: [Counted], events: [Event], threshold: Threshold, at: Int) -> Bool {
  (counted.size == threshold.count and counted[0].position >= at)
    or any each in counted { stands_for(events, threshold, each.position, at) }
}

spec fn has_later_deadline(partial: Match, rival: Match, index: Int) -> Bool {
  index == 0 or end_of(partial) >= arrival(rival, index)
}

spec fn covers_events(
  counted: [Counted],
  rival: Match,
  scope: Scope,
  index: Int,
  threshold: Threshold,
  seen: Int,
) -> Bool {
  (every at in 0..seen {
    if counts_for(rival, scope, index, threshold, at) {
      makes_up_for(counted, scope.history.events, threshold, at)
    }
  })
    and every each in counted {
      if counts_for(rival, scope, index, threshold, each.position) {
        has_later_deadline(each.follows, rival, index)
      }
    }
}

spec fn Progress.is_ready_for(self, rival: Match, index: Int) -> Bool {
  @ready is some(partial) and has_later_deadline(partial, rival, index)
}

spec fn Progress.waits_for(self, rival: Match, index: Int) -> Bool {
  any partial in @waiting.items() { end_of(partial) == arrival(rival, index) }
}

spec fn Progress.covers_start(self, rival: Match, index: Int) -> Bool {
  @is_ready_for(rival, index) or @waits_for(rival, index)
}

pub spec fn Progress.covers(self, rival: Match, scope: Scope, index: Int, seen: Int) -> Bool {
  opaque
  0 <= index < scope.rule.steps.size
    and index <= rival.stages.size
    and match scope.rule.steps[index].demand {
      :events(threshold) => @covers_start(rival, index)
        and covers_events(@counted, rival, scope, index, threshold, seen)
      :silence(_) => first_free(rival, index) <= seen
        and if has_none(
          scope.rule.steps[index].filter,
          scope.history.events,
          first_free(rival, index),
          seen,
        ) {
          any partial in @waiting.items() {
            end_of(partial) == arrival(rival, index)
              or (is_final_silence(scope.rule, index) and end_of(partial) <= arrival(rival, index))
          }
        }
    }
}

// The rival meets this step too.
pub spec fn goes_on(rival: Match, scope: Scope, index: Int) -> Bool {
  0 <= index < scope.rule.steps.size
    and index < rival.stages.size
    and meets_step(
      scope.rule.steps[index],
      scope.history,
      first_free(rival, index),
      start_time(rival, index),
      rival.stages[index],
    )
}

pub spec fn ends_at_event(rival: Match, scope: Scope, index: Int, position: Int) -> Bool {
  goes_on(rival, scope, index)
    and scope.rule.steps[index].demand is :events(_)
    and rival.stages[index].next == position + 1
}

// The rival's silence ends before `now`, with the event at `next` still to come.
pub spec fn ends_in_silence(
  rival: Match,
  scope: Scope,
  index: Int,
  now: Moment,
  next: Int,
) -> Bool {
  goes_on(rival, scope, index)
    and scope.rule.steps[index].demand is :silence(_)
    and rival.stages[index].next == next
    and rival.stages[index].end < now
}

// The period that the rival would have to be silent for ended before `now`.
pub spec fn is_over(rival: Match, scope: Scope, index: Int, now: Moment) -> Bool {
  0 <= index < scope.rule.steps.size
    and scope.rule.steps[index].demand is :silence(period)
    and now - arrival(rival, index) > period
}

pub spec fn arrives_with(rival: Match, index: Int, partial: Match) -> Bool {
  0 < index <= rival.stages.size
    and first_free(rival, index) == next_free(partial)
    and arrival(rival, index) == end_of(partial)
}

// Each of the rival's events has its own stand-in, so there are enough, and none is any earlier.
proof fn enough_were_counted(
  counted: [Counted],
  rival: Match,
  scope: Scope,
  index: Size,
  threshold: Threshold,
  position: Size,
) {
  require ends_at_event(rival, scope, index, position)
    and scope.rule.steps[index].demand == :events(threshold)
  require are_counted(counted, scope, index, threshold, position + 1)
  require covers_events(counted, rival, scope, index, threshold, position + 1)
  claim counted.size == threshold.count and counted[0].position >= rival.stages[index].positions[0]

  events = scope.history.events
  positions = rival.stages[index].positions

  if not (counted.size == threshold.count and counted[0].position >= positions[0]) {
    pigeonhole_in_range(positions, at => stand_in(counted, events, threshold, at), 0, counted.size)
    prove any at in positions { stand_in(counted, events, threshold, at) == 0 }
  }
}

spec fn stand_in(counted: [Counted], events: [Event], threshold: Threshold, at: Int) -> Int {
  counted.find_where(each => stands_for(events, threshold, each.position, at)) else -1
}

proof fn rival_is_matched(
  counted: [Counted],
  rival: Match,
  scope: Scope,
  index: Size,
  threshold: Threshold,
  position: Size,
) {
  require ends_at_event(rival, scope, index, position)
    and scope.rule.steps[index].demand == :events(threshold)
  require are_counted(counted, scope, index, threshold, position + 1)
  require covers_events(counted, rival, scope, index, threshold, position + 1)
  claim is_complete(counted, scope, index, threshold, position)

  enough_were_counted(counted, rival, scope, index, threshold, position)
}

spec fn is_complete(
  counted: [Counted],
  scope: Scope,
  index: Int,
  threshold: Threshold,
  position: Int,
) -> Bool {
  events = scope.history.events
  counted.size == threshold.count
    and 0 <= position < events.size
    and counted[0].position < events.size
    and is_within(threshold.window, events[counted[0].position].time, events[position].time)
    and is_within(threshold.deadline, start_time(counted[0].follows, index), events[position].time)
}
