// Finds the event, if any, that shows a proposal was carried out or is no longer needed.
must only panic explicitly

import ./history { History }
import ./matcher { are_in_sequence }
import ./matches { Match, end_of, justifies, next_free }
import ./rules { Rule }

pub type Outcome = done | dropped

// `position` is the event's place in the account's history.
pub data Settlement { outcome: Outcome, position: Size }

spec fn event_follows(rule: Rule, history: History, found: Match, at: Int) -> Bool {
  0 <= at < history.events.size and match rule.steps[rule.steps.size - 1].demand {
    :events(_) => every stage in found.stages {
      every cited in stage.positions { cited < at }
    }
    :silence(_) => history.events[at].time >= end_of(found)
  }
}

spec fn shows_done(rule: Rule, history: History, found: Match, at: Int) -> Bool {
  0 <= at < history.events.size and any line in rule.follow_up.done_by {
    line.filter.matches(history.events[at])
      and (event_follows(rule, history, found, at)
        or (line.cover is some(cover) and 0s <= end_of(found) - history.events[at].time <= cover))
  }
}

spec fn shows_dropped(rule: Rule, history: History, found: Match, at: Int) -> Bool {
  event_follows(rule, history, found, at)
    and any filter in rule.follow_up.dropped_by { filter.matches(history.events[at]) }
}

spec fn can_settle(rule: Rule, history: History, found: Match, at: Int) -> Bool {
  shows_done(rule, history, found, at) or shows_dropped(rule, history, found, at)
}

// The first event that can settle a match does, and if it could do both, the match is done.
pub spec fn is_settled_by(
  rule: Rule,
  history: History,
  found: Match,
  settlement: Settlement?,
) -> Bool {
  if settlement is some(first) {
    can_settle(rule, history, found, first.position)
      and (first.outcome is :done) == shows_done(rule, history, found, first.position)
      and every at in 0..first.position { not can_settle(rule, history, found, at) }
  } else {
    every at in 0..history.events.size { not can_settle(rule, history, found, at) }
  }
}

// Returns what the event at `position` would make of this match's proposal.
fn outcome_of(rule: Rule, history: History, found: Match, position: Size) -> Outcome? {
  proved require justifies(rule, history, found) and position < history.events.size
  claim (result is not none) == can_settle(rule, history, found, position)
  claim (result is some(:done)) == shows_done(rule, history, found, position)

  event = history.events[position]
  last = rule.steps.size - 1
  is_after = match rule.steps[last].demand {
    :events(_) => position >= found.stages[last].next
    :silence(_) => event.time >= found.end()
  }

  is_done = rule.follow_up.done_by.any(
    line => (is_after or (line.cover is some(cover) and found.end() - event.time <= cover))
      and line.filter.matches(event)
  )
  if is_done { return :done }
  is_dropped = is_after and rule.follow_up.dropped_by.any(filter => filter.matches(event))
  if is_dropped { :dropped } else { none }
}

// Returns the settlement of each of one rule's matches for an account, or none if it's open.
pub fn settle(rule: Rule, history: History, matches: [Match]) -> List<Settlement?> {
  proved require are_in_sequence(matches)
    and every found in matches { justifies(rule, history, found) }
  claim result.size == matches.size
  claim every index, found in matches { is_settled_by(rule, history, found, result[index]) }

  // An event that can't settle one match can't settle a later one, so the search never goes back.
  var settlements = List<Settlement?>(), position: Size = 0
  for index, found in matches {
    invariant settlements.size == index and position <= history.events.size
    invariant index > 0 or position == 0
    invariant if index > 0 {
      every at in 0..position { not can_settle(rule, history, matches[index - 1], at) }
    }

    if index > 0 {
      proof settles_earlier_too(rule, history, matches[index - 1], found)
    }

    var settlement: Settlement? = none
    while position < history.events.size {
      // So the event that's found is the first that can settle the match.
      invariant every at in 0..position { not can_settle(rule, history, found, at) }

      if outcome_of(rule, history, found, position) is some(outcome) {
        settlement = Settlement { outcome, position }
        break
      }

      position += 1
    }

    settlements.push(settlement)
  }

  settlements
}

proof fn settles_earlier_too(rule: Rule, history: History, earlier: Match, later: Match) {
  require justifies(rule, history, earlier) and justifies(rule, history, later)
  require next_free(earlier) <= later.start
  claim every at in 0..history.events.size {
    if can_settle(rule, history, later, at) { can_settle(rule, history, earlier, at) }
  }
}
