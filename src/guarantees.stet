// The harm that a proposal must never do, in terms of its events and their times alone.
import ./doubts { Doubt, is_new_repair, miss_no_repair }
import ./events { Event, EventFile, SkippedRow }
import ./history {
  History, are_histories_of, in_order, is_duplicate, is_same_complaint, is_sent_again,
  new_id_is_kept, timeline,
}
import ./horizon { Horizon }
import ./impossible
import ./matches {
  Match, Pending, Stage, cites, counts, end_of, is_open, is_within, justifies, meets_threshold,
  next_free, start_time,
}
import ./parser { Patterns }
import ./proposals { Findings, Need, Proposal, PendingMatch }
import ./rules { Rule, Threshold }
import ./todo { Task, are_tasks_of }
import ./withholding { is_in_doubt }

// A threshold is met by that many complaints, and none is a copy of another.
pub proof fn duplicates_never_count_twice(rule: Rule, history: History, found: Match, index: Size) {
  require justifies(rule, history, found) and index < rule.steps.size
  claim if rule.steps[index].demand is :events(threshold) {
    found.stages[index].positions.size == threshold.count
  }

  claim every i, a in found.stages[index].positions {
    every j, b in found.stages[index].positions {
      i == j or not is_same_complaint(history.events[a], history.events[b])
    }
  }
}

// The whole period lies inside the replay, and nothing that the step rules out happened in it.
pub proof fn silence_is_whole(rule: Rule, history: History, found: Match, index: Size) {
  require justifies(rule, history, found) and index < rule.steps.size
  claim if rule.steps[index].demand is :silence(period) {
    index > 0
      and history.end - found.stages[index - 1].end >= period
      and every event in history.events {
        not (0s < event.time - found.stages[index - 1].end <= period
          and rule.steps[index].filter.matches(event))
      }
  }
}

pub proof fn accounts_never_combine(rule: Rule, history: History, found: Match) {
  require justifies(rule, history, found)
  claim every stage in found.stages {
    every at in stage.positions { history.events[at].account == history.account }
  }
}

pub proof fn no_event_triggers_a_rule_twice(findings: Findings, position: Size) {
  require findings.repeat_nothing()
  claim every i, a in findings.proposals {
    every j, b in findings.proposals {
      i == j
        or not (a.is_for(b.rule, b.history)
          and cites(a.evidence, position)
          and cites(b.evidence, position))
    }
  }
}

// However the events meet a rule, staff hear of it by then.
pub proof fn no_account_is_overlooked(
  findings: Findings,
  rule: Rule,
  history: History,
  way: Match,
) {
  require findings.miss_nothing(rule, history) and justifies(rule, history, way)
  claim any proposal in findings.proposals {
    proposal.is_for(rule, history) and proposal.time() <= end_of(way)
  }
}

pub proof fn no_event_is_made_up(histories: [History], events: [Event], end: Moment) {
  require are_histories_of(histories, events, end)
  claim every history in histories {
    every event in history.events { events.has(event) }
  }
}

spec fn are_alike(a: Event, b: Event) -> Bool {
  a.account == b.account and a.kind == b.kind and a.time == b.time
}

// However many copies arrive at one moment, one is kept, unless a complaint from before that moment
// was sent again in it.
pub proof fn copies_never_drop_each_other(
  histories: [History],
  events: [Event],
  end: Moment,
  event: Event,
) {
  require are_histories_of(histories, events, end) and events.has(event) and event.time <= end
  require every other in events {
    every earlier in events {
      not (are_alike(other, event)
        and earlier.time < event.time
        and is_same_complaint(earlier, other))
    }
  }

  claim any history in histories {
    any kept in history.events { are_alike(kept, event) }
  }

  happened = timeline(events, event.account, end)
  if happened.find_where(each => are_alike(each, event) and not each.id.is_empty()) is some(first) {
    new_id_is_kept(happened, first)
  } else if happened.find_where(each => are_alike(each, event)) is some(first) {
    prove not is_duplicate(happened, first)
  }
}

// No rule can tell these two apart.
spec fn say_the_same(a: Event, b: Event) -> Bool {
  are_alike(a, b) and a.reporter == b.reporter and a.details == b.details
}

spec fn share_an_id(a: Event, b: Event) -> Bool {
  a.account == b.account and a.kind == b.kind and a.id == b.id and not a.id.is_empty()
}

// A complaint whose id is new is replayed, whatever else arrives with it and in whichever order.
pub proof fn a_new_complaint_is_never_lost(
  histories: [History],
  events: [Event],
  end: Moment,
  event: Event,
) {
  require are_histories_of(histories, events, end) and events.has(event) and event.time <= end
  require not event.id.is_empty()
  require every other in events {
    if share_an_id(other, event) { other.time > event.time or say_the_same(other, event) }
  }

  claim any history in histories {
    any kept in history.events { say_the_same(kept, event) }
  }

  happened = timeline(events, event.account, end)
  if happened.find_where(each => share_an_id(each, event)) is some(first) {
    prove say_the_same(happened[first], event)
    new_id_is_kept(happened, first)
  }
}

// A day can hold any number of complaints that look alike, so each id is replayed, and on time.
pub proof fn with_bare_dates_no_id_is_lost(
  histories: [History],
  events: [Event],
  end: Moment,
  event: Event,
) {
  require are_histories_of(histories, events, end) and events.has(event) and event.time <= end
  require every each in events { each.has_bare_date }
  require not event.id.is_empty()
  claim any history in histories {
    any kept in history.events { share_an_id(kept, event) and kept.time <= event.time }
  }

  happened = timeline(events, event.account, end)
  if happened.find_where(each => share_an_id(each, event)) is some(first) {
    prove not is_duplicate(happened, first)
  }
}

pub proof fn no_id_is_replayed_twice(history: History) {
  claim every i, a in history.events {
    every j, b in history.events { i == j or not share_an_id(a, b) }
  }
}

// A complaint that's sent again isn't replayed, and nor is any copy of it, unless one has a new id.
pub proof fn an_old_complaint_never_comes_back(
  histories: [History],
  events: [Event],
  end: Moment,
  event: Event,
) {
  require are_histories_of(histories, events, end) and events.has(event)
  require not event.id.is_empty()
  require every other in events {
    if say_the_same(other, event) and not other.id.is_empty() {
      any earlier in events { earlier.time < other.time and share_an_id(earlier, other) }
    }
  }

  claim every history in histories {
    every kept in history.events { not say_the_same(kept, event) }
  }

  if event.time > end { return }
  happened = timeline(events, event.account, end)
  prove every at, other in happened {
    if say_the_same(other, event) and not other.id.is_empty() { is_sent_again(happened, at) }
  }

  prove every at, other in happened {
    if say_the_same(other, event) { is_duplicate(happened, at) }
  }
}

// A closure is never proposed over a real report: whatever the file has in a silence is a
// duplicate.
pub proof fn only_duplicates_fall_in_a_silence(
  rule: Rule,
  history: History,
  found: Match,
  index: Size,
  happened: [Event],
) {
  require justifies(rule, history, found) and 0 < index < rule.steps.size
  require history.keeps_originals(happened)
  claim if rule.steps[index].demand is :silence(period) {
    every at, event in happened {
      if 0s < event.time - found.stages[index - 1].end <= period
          and rule.steps[index].filter.matches(event) {
        is_duplicate(happened, at)
      }
    }
  }
}

// Nor is anything proposed over a new event whose row was skipped, however that row is repaired,
// and whether the rule names it in the silence or in an `unless`.
pub proof fn no_skipped_row_breaks_or_cancels_a_silence(
  proposal: Proposal,
  index: Size,
  all: [Doubt],
  file: EventFile,
  patterns: Patterns,
  row: SkippedRow,
  event: Event,
) {
  require miss_no_repair(all, file, patterns) and patterns.rules.has(proposal.rule)
  require not is_in_doubt(all, proposal.rule, proposal.history, proposal.evidence)
  require file.skipped.has(row) and is_new_repair(event, row, file, patterns.kinds)
  require event.account == proposal.history.account and 0 < index < proposal.rule.steps.size
  claim if proposal.rule.steps[index].demand is :silence(period) {
    not (0s < event.time - proposal.evidence.stages[index - 1].end <= period
      and (proposal.rule.steps[index].filter.matches(event) or proposal.rule.is_canceled_by(event)))
  }
}

// The step is met by those that were counted and as many new events as a need asks for, at times
// that it allows. `events` is the history with the new ones added, and `stage` cites them all.
pub proof fn doing_what_is_needed_meets_the_step(
  pending: PendingMatch,
  need: Need,
  threshold: Threshold,
  events: [Event],
  stage: Stage,
) {
  spec step = pending.rule.steps[pending.evidence.partial.stages.size]
  spec known = pending.history.events.size

  require step.demand == :events(threshold) and pending.takes(need)
  require events.size == known + need.events
    and events[..known] == pending.history.events
    and in_order(events)
  require stage.positions == pending.evidence.counted + range_list(known, events.size)
  require stage.next == events.size and stage.end == events[events.size - 1].time
  require every at in known..events.size {
    events[at].time > pending.history.end
      and need.allows(events[at].time)
      and counts(threshold, step.filter, events[at])
  }

  // A need leaves these two to the step's own words, which are printed with it.
  require is_within(threshold.window, events[known].time, stage.end)
  require every at in known..events.size {
    every other in stage.positions {
      other == at
        or not (threshold.is_independent and events[other].reporter == events[at].reporter)
    }
  }

  claim meets_threshold(
    threshold,
    step.filter,
    events,
    next_free(pending.evidence.partial),
    start_time(pending.evidence.partial, pending.evidence.partial.stages.size),
    stage,
  )
}

// A step is only called impossible if no events at all could make its rule fire.
pub proof fn no_rule_that_could_fire_is_impossible(
  rule: Rule,
  history: History,
  found: Match,
  index: Size,
  threshold: Threshold,
) {
  require justifies(rule, history, found) and index < rule.steps.size
  require rule.steps[index].demand == :events(threshold)
  claim impossible.obstacle(rule, threshold, rule.steps[index].filter) is none

  cited = found.stages[index].positions
  if impossible.obstacle(rule, threshold, rule.steps[index].filter)
      is some(:only_sources(sources)) {
    pigeonhole(cited, at => history.events[at].reporter, sources)
  }
}

// Work isn't struck off by another account's event, or by one from before the proposal, unless the
// rule says that it lasts that long.
pub proof fn nothing_stale_or_foreign_settles(proposal: Proposal, event: Event) {
  require proposal.settlement is some(settlement)
    and proposal.history.events.get(settlement.position) == event
  claim event.account == proposal.history.account and event.time <= proposal.history.end
  claim event.time >= proposal.time() or any line in proposal.rule.follow_up.done_by {
    line.cover is some(cover) and proposal.time() - event.time <= cover
  }
}

// Staff aren't asked for what they've since done, or for what has since become needless.
pub proof fn nothing_overtaken_stays_open(proposal: Proposal) {
  require proposal.settlement is none
  claim every event in proposal.history.events {
    if event.time > proposal.time() {
      (every line in proposal.rule.follow_up.done_by { not line.filter.matches(event) })
        and every filter in proposal.rule.follow_up.dropped_by { not filter.matches(event) }
    }
  }
}

pub proof fn follow_up_changes_no_match(a: Rule, b: Rule, history: History) {
  require a.steps == b.steps and a.unless == b.unless
  claim every found: Match { justifies(a, history, found) == justifies(b, history, found) }
  claim every pending: Pending { is_open(a, history, pending) == is_open(b, history, pending) }
}

// No work is lost, none is listed twice, and none is listed once it's settled or before it's sure.
pub proof fn each_open_proposal_is_in_one_task(
  tasks: [Task],
  proposals: [Proposal],
  horizon: Horizon,
  at: Size,
) {
  require are_tasks_of(tasks, proposals, horizon) and at < proposals.size
  claim (any task in tasks { task.open.has(at) })
    == (proposals[at].settlement is none and not horizon.is_forecast(proposals[at]))
  claim every i, a in tasks {
    every j, b in tasks {
      every m, first in a.open {
        every n, second in b.open { first != second or (i == j and m == n) }
      }
    }
  }
}

// A task is overdue just when the time allowed for one of its proposals has run out.
pub proof fn no_late_work_looks_on_time(
  task: Task,
  proposals: [Proposal],
  horizon: Horizon,
  end: Moment,
) {
  require task.sums_up(proposals, horizon, proposals.size)
  claim task.is_overdue(end) == any at in task.open {
    proposals[at].rule.follow_up.due_in is some(period) and proposals[at].time() + period < end
  }
}
