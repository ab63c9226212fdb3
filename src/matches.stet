// A match of a rule, or of its first few steps, and what it takes for one to be right. A match
// refers to events by their position in one account's history.
import ./events { Event }
import ./history { History }
import ./rules { Filter, Period, Rule, Step, Threshold }

// How one step was met. The next step starts at the time `end`, with the event at `next`. A silence
// has no positions.
pub data Stage { positions: List<Size>, end: Moment, next: Size }

// One stage for each step that has been met. The events before `start` were used up or canceled.
pub data Match { start: Size, stages: List<Stage> = [] }

// A partial match that can still go on, and the events that count toward its next step so far.
pub data Pending { partial: Match, counted: List<Size> = [] }

pub fn Match.followed_by(self, take stage: Stage) -> Match {
  Match { start: @start, stages: @stages + [stage] }
}

pub fn Match.end(self) -> Moment {
  require @stages.size > 0

  @stages[@stages.size - 1].end
}

// Where and when the step with this index starts. The first step has no time.
pub spec fn first_free(found: Match, index: Int) -> Int {
  if 0 < index <= found.stages.size { found.stages[index - 1].next } else { found.start }
}

pub spec fn start_time(found: Match, index: Int) -> Moment? {
  if 0 < index <= found.stages.size { found.stages[index - 1].end } else { none }
}

pub spec fn next_free(found: Match) -> Int { first_free(found, found.stages.size) }

pub spec fn end_of(partial: Match) -> Moment {
  start_time(partial, partial.stages.size) else Moment.epoch()
}

pub spec fn counts(threshold: Threshold, filter: Filter, event: Event) -> Bool {
  filter.matches(event) and not (threshold.is_independent and event.reporter.is_empty())
}

pub spec fn outlasts(grace: Period?, start: Moment?, time: Moment) -> Bool {
  if grace is some(period) and start is some(since) { time - since > period } else { true }
}

pub spec fn is_within(limit: Period?, start: Moment?, time: Moment) -> Bool {
  if limit is some(period) and start is some(since) { time - since <= period } else { true }
}

pub spec fn meets_threshold(
  threshold: Threshold,
  filter: Filter,
  events: [Event],
  from: Int,
  start: Moment?,
  stage: Stage,
) -> Bool {
  positions = stage.positions
  positions.size == threshold.count
    and stage.next <= events.size
    and every at in positions {
      from <= at < stage.next and counts(threshold, filter, events[at])
    }
    and every j in 0..positions.size {
      every i in 0..j {
        positions[i] < positions[j]
          and not (threshold.is_independent
            and events[positions[i]].reporter == events[positions[j]].reporter)
      }
    }
    and stage.next == positions[positions.size - 1] + 1
    and stage.end == events[stage.next - 1].time
    and is_within(threshold.window, events[positions[0]].time, stage.end)
    and outlasts(threshold.grace, start, events[positions[0]].time)
    and is_within(threshold.deadline, start, stage.end)
}

pub spec fn has_none(filter: Filter, events: [Event], from: Int, to: Int) -> Bool {
  0 <= from <= to <= events.size and every at in from..to { not filter.matches(events[at]) }
}

pub spec fn meets_silence(
  period: Period,
  filter: Filter,
  events: [Event],
  from: Int,
  start: Moment?,
  stage: Stage,
) -> Bool {
  stage.positions.is_empty()
    and start is some(since)
    and stage.end - since == period
    and has_none(filter, events, from, stage.next)
    and every at in stage.next..events.size { events[at].time > stage.end }
}

pub spec fn meets_step(
  step: Step,
  history: History,
  from: Int,
  start: Moment?,
  stage: Stage,
) -> Bool {
  from <= stage.next <= history.events.size
    and stage.end <= history.end
    and every at in 0..stage.next { history.events[at].time <= stage.end }
    and match step.demand {
      :events(threshold) =>
        meets_threshold(threshold, step.filter, history.events, from, start, stage)
      :silence(period) => meets_silence(period, step.filter, history.events, from, start, stage)
    }
}

pub spec fn meets_steps(rule: Rule, history: History, found: Match, count: Int) -> Bool {
  found.stages.size == count
    and count <= rule.steps.size
    and found.start <= next_free(found)
    and every index in 0..count {
      meets_step(
        rule.steps[index],
        history,
        first_free(found, index),
        start_time(found, index),
        found.stages[index],
      )
    }
    and every stage in found.stages {
      every at in stage.positions { found.start <= at < next_free(found) }
    }
}

pub spec fn is_not_canceled(rule: Rule, history: History, from: Int, to: Int) -> Bool {
  0 <= from <= to <= history.events.size
    and every at in from..to { not rule.is_canceled_by(history.events[at]) }
}

pub spec fn justifies(rule: Rule, history: History, found: Match) -> Bool {
  meets_steps(rule, history, found, rule.steps.size)
    and is_not_canceled(rule, history, found.start, next_free(found))
}

pub spec fn cites(found: Match, position: Int) -> Bool {
  any stage in found.stages {
    any at in stage.positions { at == position }
  }
}

pub spec fn is_no_later(found: Match, rival: Match) -> Bool {
  end_of(found) <= end_of(rival) and next_free(found) <= next_free(rival)
}

// The one reason that a way to meet a rule may not fire: a match that fired no later has used up
// events from where it starts. A match forestalls itself.
pub spec fn forestalls(found: Match, rival: Match) -> Bool {
  is_no_later(found, rival) and rival.start < next_free(found)
}

pub spec fn miss_nothing(matches: [Match], rule: Rule, history: History) -> Bool {
  every rival: Match {
    if justifies(rule, history, rival) {
      any found in matches { forestalls(found, rival) }
    }
  }
}

// These events could be the first of a step's, if it ended at `now`.
pub spec fn are_a_start(
  threshold: Threshold,
  filter: Filter,
  events: [Event],
  partial: Match,
  positions: [Size],
  now: Moment,
) -> Bool {
  start = start_time(partial, partial.stages.size)
  positions.size < threshold.count
    and is_within(threshold.deadline, start, now)
    and every at in positions {
      0 <= next_free(partial) <= at < events.size
        and counts(threshold, filter, events[at])
        and outlasts(threshold.grace, start, events[at].time)
        and is_within(threshold.window, events[at].time, now)
    }
    and every j in 0..positions.size {
      every i in 0..j {
        positions[i] < positions[j]
          and not (threshold.is_independent
            and events[positions[i]].reporter == events[positions[j]].reporter)
      }
    }
}

// The step hasn't been met by the end of the replay, and nothing so far rules it out.
pub spec fn can_go_on(step: Step, history: History, pending: Pending) -> Bool {
  match step.demand {
    :events(threshold) => are_a_start(
      threshold,
      step.filter,
      history.events,
      pending.partial,
      pending.counted,
      history.end + 1us,
    )
    :silence(period) => pending.counted.size == 0
      and history.end - end_of(pending.partial) < period
      and has_none(step.filter, history.events, next_free(pending.partial), history.events.size)
  }
}

pub spec fn has_begun(pending: Pending) -> Bool {
  pending.partial.stages.size > 0 or pending.counted.size > 0
}

pub spec fn is_open(rule: Rule, history: History, pending: Pending) -> Bool {
  index = pending.partial.stages.size
  index < rule.steps.size
    and has_begun(pending)
    and meets_steps(rule, history, pending.partial, index)
    and is_not_canceled(rule, history, pending.partial.start, history.events.size)
    and can_go_on(rule.steps[index], history, pending)
}

pub spec fn starts_after_all(partial: Match, matches: [Match]) -> Bool {
  every found in matches { next_free(found) <= partial.start }
}

pub spec fn is_as_far(shown: Pending?, rival: Pending) -> Bool {
  shown is some(pending) and pending.partial.stages.size >= rival.partial.stages.size
}
