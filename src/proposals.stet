// Runs every rule over every account.
import ./history { History }
import ./matcher
import ./matches { Match, justifies }
import ./rules { Rule }

// A rule's action, proposed for an account because of this match.
pub type Proposal {
  pub readonly rule: read Rule,
  pub readonly history: read History,
  pub readonly evidence: Match,
}
  claim justifies(@rule, @history, @evidence)

pub fn Proposal.time(self) -> Moment { @evidence.end() }

// Returns the proposals in order of time, then of account, and then of rule as they were given.
pub fn propose(rules: [Rule], histories: [History]) -> List<Proposal> {
  var proposals = List<Proposal>()
  for history in histories {
    for rule in rules {
      for evidence in matcher.find_matches(rule, history) {
        proposals.push(Proposal { rule, history, evidence })
      }
    }
  }

  proposals.sort_by(each => (each.time(), each.history.account[..]))
  proposals
}
