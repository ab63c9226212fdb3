// Replays one account's history against one rule.
must only panic explicitly

part proofs/matcher

import ./history { History }
import ./matches {
  Match, Pending, starts_after_all, end_of, forestalls, is_as_far, is_no_later, is_not_canceled,
  is_open, justifies, meets_steps, miss_nothing, next_free,
}
import ./progress {
  Progress, Scope, ends_at_event, ends_in_silence, goes_on, is_over, is_quiet_between,
}
import ./rules { Rule }

// A rule's progress at each of its steps, since it last started afresh.
type Attempt { scope: Scope, steps: List<Progress> }

spec fn Attempt.is_sound(self, seen: Int, now: Moment) -> Bool {
  @steps.size == @scope.rule.steps.size
    and is_not_canceled(@scope.rule, @scope.history, @scope.start, seen)
    and every index, step in @steps {
      step.is_sound(@scope, index, seen) and step.is_current(@scope, index, now)
    }
}

spec fn is_whole(found: Match, scope: Scope, seen: Int) -> Bool {
  justifies(scope.rule, scope.history, found)
    and found.start == scope.start
    and next_free(found) == seen
}

fn Attempt.new(scope: Scope) -> Attempt {
  proved require scope.start <= scope.history.events.size
  claim identical(result.scope, scope)
  claim every now: Moment { result.is_sound(scope.start, now) }
  claim every now: Moment { result.misses_nothing(scope.start, now) }

  var steps = List<Progress>()
  for index in 0..scope.rule.steps.size { steps.push(Progress(scope, index)) }
  prove every rival: Match {
    if is_rival(rival, scope) {
      keeps_up(steps, rival, scope, 0, scope.start)
        and every stage in rival.stages { stage.next > scope.start }
    }
  } by {
    starts_with_an_event(rival, scope, rival.stages.size)
  }

  Attempt { scope, steps }
}

// Returns a whole match, if the event at `position` completes one.
fn Attempt.see(edit self, position: Size) -> Match? {
  proved require position < @scope.history.events.size
  proved require @is_sound(position, @scope.history.events[position].time)
  proved require @misses_nothing(position, @scope.history.events[position].time)
  proved require not @scope.rule.is_canceled_by(@scope.history.events[position])
  claim identical(@scope, old @scope)
  claim if result is some(found) {
    is_whole(found, @scope, position + 1) and is_first(found, @scope)
  } else {
    @is_sound(position + 1, @scope.history.events[position].time)
      and @misses_nothing(position + 1, @scope.history.events[position].time)
  }

  spec now = @scope.history.events[position].time

  // Going backward keeps one event from meeting two steps of the same match.
  for index in reverse 0..@steps.size {
    invariant every at, step in @steps { step.is_current(@scope, at, now) }
    invariant every at in index..@steps.size { @steps[at].is_sound(@scope, at, position + 1) }
    invariant every at in 0..index { identical(@steps[at], old @steps[at]) }

    // The rivals that this event takes to the step at `index` have yet to be admitted.
    invariant every rival: Match {
      every at in index..@steps.size + 1 {
        if is_rival(rival, @scope)
            and is_waiting_at(
              rival,
              @scope,
              at,
              if at == index { position } else { position + 1 },
              now,
            ) {
          keeps_up(@steps, rival, @scope, at, position + 1)
        }
      }
    }

    prove every rival: Match {
      if is_rival(rival, @scope)
          and has_arrived(rival, @scope, index + 1, position + 1, now)
          and not has_arrived(rival, @scope, index + 1, position, now) {
        ends_at_event(rival, @scope, index, position)
          and rival.stages[index].end == now
          and keeps_up(@steps, rival, @scope, index, position)
      }
    } by {
      arrives_by_event(rival, @scope, index, position, now)
    }

    longer = @steps[index].see(@scope, index, position) else continue
    if index + 1 == @steps.size {
      prove every rival: Match {
        if is_rival(rival, @scope) and rival.stages.size == @steps.size {
          is_no_later(longer, rival)
        }
      } by {
        is_still_to_come(rival, @scope, position, now)
      }

      return longer
    }

    @steps[index + 1].admit(@scope, index + 1, longer)
  }

  none
}

// Returns the earliest whole match that a silence completes before `now`. For the proof, `since` is
// the time of the last event that was seen.
fn Attempt.pass_time(edit self, now: Moment, next: Size, since: ProofOnly<Moment>) -> Match? {
  proved require @is_sound(next, since) and is_quiet_between(@scope.history, next, since, now)
  proved require @misses_nothing(next, since)
  claim identical(@scope, old @scope)
  claim if result is some(found) {
    is_whole(found, @scope, next) and is_first(found, @scope)
  } else {
    @is_sound(next, now) and @misses_nothing(next, now)
  }

  // Going forward lets one silence end and the next one pass, with no event between them.
  for index in 0..@steps.size {
    invariant every at, step in @steps { step.is_sound(@scope, at, next) and step.ends_by(now) }
    invariant every at in index + 1..@steps.size { @steps[at].ends_by(since) }

    // The steps that are done have caught up with `now`, and the others are still at `since`.
    invariant every at in 0..index { @steps[at].is_open_at(@scope, at, now) }
    invariant every at in index..@steps.size { @steps[at].is_open_at(@scope, at, since) }

    invariant are_tracked(@steps, @scope, index, next, since, now)
    invariant every rival: Match {
      if arrives_between(rival, @scope, index, next, since, now) {
        keeps_up(@steps, rival, @scope, index, next)
      }
    }

    prove every rival: Match {
      if arrives_between(rival, @scope, index + 1, next, since, now) {
        ends_in_silence(rival, @scope, index, now, next)
          and keeps_up(@steps, rival, @scope, index, next)
      }
    } by {
      arrives_by_silence(rival, @scope, index, next, since, now)
    }

    spec var reached: Moment = since
    loop {
      invariant @steps.size == @scope.rule.steps.size and since <= reached <= now
      invariant every at, step in @steps { step.is_sound(@scope, at, next) and step.ends_by(now) }
      invariant every at in 0..index { @steps[at].is_open_at(@scope, at, now) }

      invariant are_tracked(@steps, @scope, index + 1, next, since, now)
      invariant every rival: Match {
        if arrives_between(rival, @scope, index + 1, next, since, now) {
          keeps_up(@steps, rival, @scope, index, next)
            or keeps_up(@steps, rival, @scope, index + 1, next)
        }
      }

      longer = @steps[index].end_silence(@scope, index, now, next, proof_only(reached)) else break
      if index + 1 == @steps.size {
        prove every rival: Match {
          if is_rival(rival, @scope) and rival.stages.size == @steps.size {
            is_no_later(longer, rival)
          }
        } by {
          if not has_arrived(rival, @scope, index + 1, next, now) {
            is_still_to_come(rival, @scope, next, now)
          }
        }

        return longer
      }

      spec reached = end_of(longer)
      @steps[index + 1].admit(@scope, index + 1, longer)
    }
  }

  none
}

// Returns the partial match that has come furthest.
fn Attempt.pending(self, now: Moment) -> Pending? {
  proved require now == @scope.history.end + 1us
  proved require @is_sound(@scope.history.events.size, now)
    and @misses_nothing(@scope.history.events.size, now)
  claim if result is some(pending) { is_open_in(pending, @scope) }
  claim every rival: Pending {
    if is_open_in(rival, @scope) { is_as_far(result, rival) }
  }

  prove every rival: Pending {
    if is_open_in(rival, @scope) {
      keeps_up(@steps, rival.partial, @scope, rival.partial.stages.size, @scope.history.events.size)
    }
  }

  for index, step in reverse @steps {
    if step.pending(@scope, index, now) is some(pending) { return pending }
  }

  none
}

// Each match starts after the one before it has ended.
pub spec fn are_in_sequence(matches: [Match]) -> Bool {
  every j in 0..matches.size {
    every i in 0..j { next_free(matches[i]) <= matches[j].start }
  }
}

pub data Replay { matches: List<Match>, pending: Pending? }

// If the events that weren't used up hold any open partial match, one is shown, and none has met
// more steps.
pub spec fn Replay.shows_furthest(self, rule: Rule, history: History) -> Bool {
  (if @pending is some(pending) {
    is_open(rule, history, pending) and starts_after_all(pending.partial, @matches)
  })
    and every rival: Pending {
      if is_open(rule, history, rival) and starts_after_all(rival.partial, @matches) {
        is_as_far(@pending, rival)
      }
    }
}

pub fn replay(rule: Rule, history: History) -> Replay {
  claim every found in result.matches { justifies(rule, history, found) }
  claim are_in_sequence(result.matches)
  claim miss_nothing(result.matches, rule, history)
  claim result.shows_furthest(rule, history)

  var matches = List<Match>(), attempt = Attempt(Scope { rule, history, start: 0 })
  spec var since = history.events.first()?.time else history.end
  for position, event in history.events {
    invariant identical(attempt.scope.rule, rule) and identical(attempt.scope.history, history)
    invariant attempt.is_sound(position, since) and attempt.misses_nothing(position, since)

    // The attempt tracks the rivals that start inside it, and the matches have dealt with the rest.
    invariant forestall_before(matches, rule, history, attempt.scope.start)
    invariant had_to_restart(matches, attempt.scope)

    // Every match so far ended before the current attempt began, so the next can't overlap them.
    invariant are_in_sequence(matches)
    invariant every found in matches {
      justifies(rule, history, found) and next_free(found) <= attempt.scope.start
    }

    // A match uses up every event so far, so the rule starts afresh after each one.
    if attempt.pass_time(event.time, position, proof_only(since)) is some(found) {
      proof match_forestalls(matches, found, attempt.scope)
      matches.push(found)
      attempt = Attempt(Scope { rule, history, start: position })
    }

    if rule.is_canceled_by(event) {
      proof cancel_loses_nothing(matches, attempt, attempt.scope, position)
      attempt = Attempt(Scope { rule, history, start: position + 1 })
    } else if attempt.see(position) is some(found) {
      proof match_forestalls(matches, found, attempt.scope)
      matches.push(found)
      attempt = Attempt(Scope { rule, history, start: position + 1 })
    }

    spec since = event.time
  }

  // The history includes its last instant.
  after_end = history.end + 1us
  if attempt.pass_time(after_end, history.events.size, proof_only(since)) is some(found) {
    matches.push(found)
    proof all_are_used_up(matches, rule, history)
    proof nothing_is_open(matches, rule, history)
    return Replay { matches, pending: none }
  }

  proof no_rival_is_left(matches, attempt, attempt.scope)
  Replay { matches, pending: attempt.pending(after_end) }
}
