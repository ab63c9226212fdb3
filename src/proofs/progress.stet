// What each step's Progress keeps true. `seen` is how many of the history's events have been seen.
part of progress

// The partial match meets every step before `index`.
pub spec fn reaches(partial: Match, scope: Scope, index: Int, seen: Int) -> Bool {
  meets_steps(scope.rule, scope.history, partial, index)
    and partial.start == scope.start
    and next_free(partial) <= seen
}

pub spec fn has_just_met(partial: Match, scope: Scope, index: Int, seen: Int) -> Bool {
  reaches(partial, scope, index + 1, seen) and next_free(partial) == seen
}

// No event has been skipped between these times, and the replay hasn't gone past its end.
pub spec fn is_quiet_between(history: History, seen: Int, since: Moment, now: Moment) -> Bool {
  0 <= seen <= history.events.size
    and since <= now
    and now - history.end <= 1us
    and every at in 0..seen { history.events[at].time <= since }
    and every at in seen..history.events.size { history.events[at].time >= now }
}

spec fn is_counted(each: Counted, scope: Scope, index: Int, threshold: Threshold) -> Bool {
  0 <= index < scope.rule.steps.size
    and each.position < scope.history.events.size
    and reaches(each.follows, scope, index, each.position)
    and counts(threshold, scope.rule.steps[index].filter, scope.history.events[each.position])
    and outlasts(
      threshold.grace,
      start_time(each.follows, index),
      scope.history.events[each.position].time,
    )
}

spec fn are_counted(
  counted: [Counted],
  scope: Scope,
  index: Int,
  threshold: Threshold,
  seen: Int,
) -> Bool {
  events = scope.history.events
  counted.size <= threshold.count
    and every each in counted {
      each.position < seen and is_counted(each, scope, index, threshold)
    }
    and every j in 0..counted.size {
      every i in 0..j {
        counted[i].position < counted[j].position
          and not (threshold.is_independent
            and events[counted[i].position].reporter == events[counted[j].position].reporter)
      }
    }
}

spec fn is_ready(
  partial: Match,
  scope: Scope,
  index: Int,
  threshold: Threshold,
  seen: Int,
) -> Bool {
  0 <= seen
    and reaches(partial, scope, index, seen)
    and every at in seen..scope.history.events.size {
      outlasts(threshold.grace, start_time(partial, index), scope.history.events[at].time)
    }
}

pub spec fn Progress.is_sound(self, scope: Scope, index: Int, seen: Int) -> Bool {
  waiting = @waiting.items()
  0 <= index < scope.rule.steps.size
    and 0 <= seen <= scope.history.events.size
    and every partial in waiting { index > 0 and reaches(partial, scope, index, seen) }
    and every j in 0..waiting.size {
      every i in 0..j { end_of(waiting[i]) <= end_of(waiting[j]) }
    }
    and match scope.rule.steps[index].demand {
      :events(threshold) => are_counted(@counted, scope, index, threshold, seen)
        and (if @ready is some(partial) {
          is_ready(partial, scope, index, threshold, seen)
            and every later in waiting { end_of(partial) <= end_of(later) }
        } else {
          true
        })
      :silence(_) => every partial in waiting {
        has_none(scope.rule.steps[index].filter, scope.history.events, next_free(partial), seen)
      }
    }
}

pub spec fn Progress.has_no_waiting(self) -> Bool {
  @waiting.items().size == 0 and not (@ready is some(partial) and partial.stages.size > 0)
}

pub spec fn Progress.ends_by(self, time: Moment) -> Bool {
  (every partial in @waiting.items() { end_of(partial) <= time })
    and not (@ready is some(partial) and partial.stages.size > 0 and end_of(partial) > time)
}

// No silence that ended before this time is still waiting.
pub spec fn Progress.is_open_at(self, scope: Scope, index: Int, time: Moment) -> Bool {
  if 0 <= index < scope.rule.steps.size and scope.rule.steps[index].demand is :silence(period) {
    every partial in @waiting.items() { time - end_of(partial) <= period }
  } else {
    true
  }
}

pub spec fn Progress.is_current(self, scope: Scope, index: Int, now: Moment) -> Bool {
  @ends_by(now) and @is_open_at(scope, index, now)
}
