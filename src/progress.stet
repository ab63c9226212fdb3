// The partial matches that have reached one step of a rule.
//
// A step never tries combinations of events, because the latest are always the best: they span the
// least time, and they follow the latest partial match, which has the latest deadline.
part proofs/progress, proofs/covering

import ./events { Event }
import ./history { History }
import ./matches {
  Match, Pending, Stage, can_go_on, counts, end_of, first_free, has_begun, has_none, is_within,
  meets_step, meets_steps, next_free, outlasts, start_time,
}
import ./rules { Rule, Threshold }

// What an attempt at a match has to work with: one rule, and one history from `start` on.
pub data Scope { rule: read Rule, history: read History, start: Size }

// An event that counts toward a step, and the latest partial match that it could follow.
data Counted { position: Size, follows: Frozen<Match> }

pub type Progress {
  waiting: Deque<Match> = Deque(),  // those whose grace or silence is still running, oldest first
  ready: Frozen<Match>? = none,     // the latest whose grace is over
  counted: List<Counted> = [],      // the latest events that count, and no more than the step needs
}

pub fn Progress.new(scope: Scope, index: Size) -> Progress {
  proved require index < scope.rule.steps.size and scope.start <= scope.history.events.size
  claim result.is_sound(scope, index, scope.start)
  claim result.has_no_waiting()
  claim every rival: Match {
    if index == 0 and rival.start >= scope.start { result.covers(rival, scope, index, scope.start) }
  }

  // The first step has nothing to wait for.
  Progress { ready: if index == 0 { Frozen.of(Match { start: scope.start }) } else { none } }
}

// Takes a partial match that has just met the step before this one.
pub fn Progress.admit(edit self, scope: Scope, index: Size, take partial: Match) {
  proved require index > 0 and has_just_met(partial, scope, index - 1, next_free(partial))
  proved require @is_sound(scope, index, next_free(partial)) and @ends_by(end_of(partial))
  claim identical(self, Progress { ..old self, waiting: @waiting })
  claim identical(@waiting.items(), old @waiting.items() + [old partial])
    or identical(@waiting.items(), old @waiting.items())
  claim every rival: Match {
    if (old self).covers(rival, scope, index, next_free(old partial))
        or arrives_with(rival, index, old partial) {
      @covers(rival, scope, index, next_free(old partial))
    }
  }

  // In a rule's final silence only the oldest matters: either it fires, or one event breaks them
  // all.
  steps = scope.rule.steps
  is_last_silence = index + 1 == steps.size and steps[index].demand is :silence(_)
  if not is_last_silence or @waiting.is_empty() { @waiting.push_back(partial) }
}

// Returns a match that's one step longer, if the event at `position` completes this step.
pub fn Progress.see(edit self, scope: Scope, index: Size, position: Size) -> Match? {
  proved require position < scope.history.events.size and @is_sound(scope, index, position)
  proved require @is_current(scope, index, scope.history.events[position].time)
  claim @is_sound(scope, index, position + 1)
  claim @is_current(scope, index, scope.history.events[position].time)
  claim if result is some(longer) {
    has_just_met(longer, scope, index, position + 1)
      and end_of(longer) == scope.history.events[position].time
      and scope.rule.steps[index].demand is :events(_)
  }

  claim every rival: Match {
    if (old self).covers(rival, scope, index, position) {
      @covers(rival, scope, index, position + 1)
        and (result is not none or not ends_at_event(rival, scope, index, position))
    }
  }

  step = scope.rule.steps[index]
  event = scope.history.events[position]
  match step.demand {
    :events(threshold) => {
      @end_grace(scope, index, threshold, position)
      prove every rival: Match {
        if (old self).covers(rival, scope, index, position) {
          index <= rival.stages.size
            and @covers_start(rival, index)
            and covers_events(@counted, rival, scope, index, threshold, position)
            and (@is_ready_for(rival, index)
              or not counts_for(rival, scope, index, threshold, position))
        }
      }

      if not step.filter.matches(event) or not threshold.can_count(event) { return none }
      @count(scope, index, threshold, Counted { position, follows: try @ready })

      prove every rival: Match {
        if (old self).covers(rival, scope, index, position)
            and ends_at_event(rival, scope, index, position) {
          is_complete(@counted, scope, index, threshold, position)
        }
      } by {
        rival_is_matched(@counted, rival, scope, index, threshold, position)
      }

      @completed(scope, index, threshold, position)
    }
    :silence(_) => {
      if step.filter.matches(event) { @waiting.clear() }
      none
    }
  }
}

fn Progress.end_grace(edit self, scope: Scope, index: Size, threshold: Threshold, position: Size) {
  proved require position < scope.history.events.size and @is_sound(scope, index, position)
  proved require scope.rule.steps[index].demand == :events(threshold)
  proved require @is_current(scope, index, scope.history.events[position].time)
  claim @is_sound(scope, index, position)
  claim @is_current(scope, index, scope.history.events[position].time)
  claim identical(@counted, old @counted)
  claim every rival: Match {
    if index <= rival.stages.size and (old self).covers_start(rival, index) {
      @covers_start(rival, index)
        and (@is_ready_for(rival, index)
          or not counts_for(rival, scope, index, threshold, position))
    }
  }

  now = scope.history.events[position].time
  while @waiting.first() is some(oldest) and threshold.is_past_grace(oldest.end(), now) {
    invariant every rival: Match {
      if (old self).covers_start(rival, index) { @covers_start(rival, index) }
    }

    @ready = Frozen.of(oldest)
    @waiting.pop_front()
  }
}

fn Progress.count(
  edit self,
  scope: Scope,
  index: Size,
  threshold: Threshold,
  take newest: Counted,
) {
  proved require are_counted(@counted, scope, index, threshold, newest.position)
  proved require is_counted(newest, scope, index, threshold)
  claim are_counted(@counted, scope, index, threshold, old newest.position + 1)
  claim @counted.size > 0 and @counted[@counted.size - 1].position == old newest.position
  claim identical(self, Progress { ..old self, counted: @counted })
  claim every each in @counted {
    identical(each, old newest) or any kept in old @counted { identical(each, kept) }
  }

  claim every at in 0..old newest.position + 1 {
    if at == old newest.position
        or makes_up_for(old @counted, scope.history.events, threshold, at) {
      makes_up_for(@counted, scope.history.events, threshold, at)
    }
  }

  events = scope.history.events
  if threshold.is_independent {
    reporter = events[newest.position].reporter
    if @counted.find_where(each => events[each.position].reporter == reporter) is some(at) {
      @counted.remove(at)
    }
  }

  if @counted.size == threshold.count { @counted.remove(0) }
  @counted.push(newest)
}

// Returns the longer match if enough events have been counted in time. The last is at `position`.
fn Progress.completed(
  self,
  scope: Scope,
  index: Size,
  threshold: Threshold,
  position: Size,
) -> Match? {
  proved require index < scope.rule.steps.size
    and scope.rule.steps[index].demand == :events(threshold)
  proved require are_counted(@counted, scope, index, threshold, position + 1)
  proved require @counted.size > 0 and @counted[@counted.size - 1].position == position
  claim if result is some(longer) {
    has_just_met(longer, scope, index, position + 1)
      and end_of(longer) == scope.history.events[position].time
  }

  claim if is_complete(@counted, scope, index, threshold, position) { result is not none }

  if @counted.size < threshold.count { return none }
  first = @counted[0]
  now = scope.history.events[position].time
  if not is_in_time(threshold, scope.history.events, first, now) { return none }
  stage = Stage { positions: @counted.map(each => each.position), end: now, next: position + 1 }
  first.follows.followed_by(stage)
}

// Returns whether a step that began with `first` could end now.
fn is_in_time(threshold: Threshold, events: [Event], first: Counted, now: Moment) -> Bool {
  threshold.fits_window(events[first.position].time, now)
    and (first.follows.stages.is_empty() or threshold.meets_deadline(first.follows.end(), now))
}

// Returns a match that's one step longer, if the oldest one's silence ended before `now`. The event
// at `next`, if there is one, is the first that hasn't been seen, and is no earlier than `now`.
pub fn Progress.end_silence(
  edit self,
  scope: Scope,
  index: Size,
  now: Moment,
  next: Size,
  since: ProofOnly<Moment>,
) -> Match? {
  proved require @is_sound(scope, index, next) and is_quiet_between(scope.history, next, since, now)
  proved require @ends_by(now) and @is_open_at(scope, index, since)
  claim @is_sound(scope, index, next) and @ends_by(now)
  claim if result is some(longer) {
    has_just_met(longer, scope, index, next)
      and since <= end_of(longer) <= now
      and @is_open_at(scope, index, end_of(longer))
  } else {
    @is_open_at(scope, index, now)
  }

  claim if result is none {
    identical(self, old self)
  } else {
    scope.rule.steps[index].demand is :silence(_)
  }

  claim every rival: Match {
    if (old self).covers(rival, scope, index, next)
        and ends_in_silence(rival, scope, index, now, next) {
      result is some(longer)
        and end_of(longer) <= rival.stages[index].end
        and (is_final_silence(scope.rule, index)
          or @covers(rival, scope, index, next)
          or arrives_with(rival, index + 1, longer))
    }
  }

  claim every rival: Match {
    if (old self).covers(rival, scope, index, next) and not is_over(rival, scope, index, now) {
      is_final_silence(scope.rule, index) or @covers(rival, scope, index, next)
    }
  }

  :silence(period) = scope.rule.steps[index].demand else return none
  start = (try @waiting.first()).end()
  if now - start <= period { return none }
  oldest = try @waiting.pop_front()
  stage = Stage { positions: [], end: start + period, next }
  oldest.followed_by(stage)
}

// Returns the partial match that's nearest to meeting this step, of those that still can.
pub fn Progress.pending(self, scope: Scope, index: Size, now: Moment) -> Pending? {
  proved require @is_sound(scope, index, scope.history.events.size)
  proved require now == scope.history.end + 1us and @is_open_at(scope, index, now)
  claim if result is some(pending) {
    reaches(pending.partial, scope, index, scope.history.events.size)
      and has_begun(pending)
      and can_go_on(scope.rule.steps[index], scope.history, pending)
  }

  claim every rival: Pending {
    if rival.partial.stages.size == index
        and has_begun(rival)
        and can_go_on(scope.rule.steps[index], scope.history, rival)
        and @covers(rival.partial, scope, index, scope.history.events.size) {
      result is not none
    }
  }

  :events(threshold) = scope.rule.steps[index].demand
    else return Pending { partial: try @waiting.first() }

  // The step has to end with a new event, so one that's been counted may have to make room.
  counted = @counted.last_items(threshold.count - 1)
    .filter(each => is_in_time(threshold, scope.history.events, each, now))
  if counted.first() is some(first) {
    return Pending { partial: first.follows, counted: counted.map(each => each.position) }
  }

  if index == 0 { return none }
  var shown: read Match? = none
  if @ready is some(partial) and threshold.meets_deadline(partial.end(), now) { shown = partial }
  for partial in @waiting {
    if not threshold.meets_deadline(partial.end(), now) { continue }
    if shown is some(earlier) and not gives_more_time(threshold, partial, earlier, now) { continue }
    shown = partial
  }

  Pending { partial: try shown }
}

// A later deadline is no use yet to a partial match whose grace is still running.
fn gives_more_time(threshold: Threshold, partial: Match, other: Match, now: Moment) -> Bool {
  threshold.deadline is not none
    and partial.end() > other.end()
    and threshold.is_past_grace(partial.end(), now)
}
