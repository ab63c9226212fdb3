// Finds the event, if any, that shows a proposal was carried out or is no longer needed.
must only panic explicitly

import ./history { History }
import ./matcher { are_apart }
import ./matches { Match, justifies }
import ./rules { Rule }

pub type Outcome = done | dropped

// `position` is the event's place in the account's history.
pub data Settlement { outcome: Outcome, position: Size }

// Returns what the event at `position` would make of this match's proposal.
fn outcome_of(rule: Rule, history: History, found: Match, position: Size) -> Outcome? {
  proved require justifies(rule, history, found) and position < history.events.size

  event = history.events[position]
  last = rule.steps.size - 1
  is_after = match rule.steps[last].demand {
    :events(_) => position >= found.stages[last].next
    :silence(_) => event.time >= found.end()
  }

  is_done = rule.follow_up.done_by.any(
    line => (is_after or (line.cover is some(cover) and found.end() - event.time <= cover))
      and line.filter.matches(event)
  )
  if is_done { return :done }
  is_dropped = is_after and rule.follow_up.dropped_by.any(filter => filter.matches(event))
  if is_dropped { :dropped } else { none }
}

// Returns the settlement of each of one rule's matches for an account, or none if it's open.
pub fn settle(rule: Rule, history: History, matches: [Match]) -> List<Settlement?> {
  proved require are_apart(matches) and every found in matches { justifies(rule, history, found) }

  // An event that can't settle one match can't settle a later one, so the search never goes back.
  var settlements = List<Settlement?>(), position: Size = 0
  for found in matches {
    var settlement: Settlement? = none
    while position < history.events.size {
      if outcome_of(rule, history, found, position) is some(outcome) {
        settlement = Settlement { outcome, position }
        break
      }

      position += 1
    }

    settlements.push(settlement)
  }

  settlements
}
