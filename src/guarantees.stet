// The harm that a proposal must never do, in terms of its events and their times alone.
import ./history { History, is_same_complaint }
import ./matches { Match, justifies }
import ./rules { Rule }

// A threshold is met by that many complaints, and none is a copy of another.
pub proof fn duplicates_never_count_twice(rule: Rule, history: History, found: Match, index: Size) {
  require justifies(rule, history, found) and index < rule.steps.size
  claim if rule.steps[index].demand is :events(threshold) {
    found.stages[index].positions.size == threshold.count
  }

  claim every i, a in found.stages[index].positions {
    every j, b in found.stages[index].positions {
      i == j or not is_same_complaint(history.events[a], history.events[b])
    }
  }
}

// The whole period lies inside the replay, and nothing that the step rules out happened in it.
pub proof fn silence_is_whole(rule: Rule, history: History, found: Match, index: Size) {
  require justifies(rule, history, found) and index < rule.steps.size
  claim if rule.steps[index].demand is :silence(period) {
    index > 0
      and history.until - found.stages[index - 1].end >= period
      and every event in history.events {
        not (0s < event.time - found.stages[index - 1].end <= period
          and rule.steps[index].filter.matches(event))
      }
  }
}

pub proof fn accounts_never_combine(rule: Rule, history: History, found: Match) {
  require justifies(rule, history, found)
  claim every stage in found.stages {
    every at in stage.positions { history.events[at].account == history.account }
  }
}
