// Why the findings for each rule and account are left alone by those for the others, and by
// sorting.
part of proposals

spec fn Findings.have_none_for(self, rule: Rule, history: History) -> Bool {
  (every proposal in @proposals { not proposal.is_for(rule, history) })
    and every pending in @pending { not pending.is_for(rule, history) }
}

// These are the findings from before, and then some for this rule and history.
spec fn Findings.extend(self, before: Findings, rule: Rule, history: History) -> Bool {
  before.proposals.size <= @proposals.size
    and before.pending.size <= @pending.size
    and (every at, proposal in @proposals {
      if at < before.proposals.size {
        identical(proposal, before.proposals[at])
      } else {
        identical(proposal.rule, rule) and identical(proposal.history, history)
      }
    })
    and every at, pending in @pending {
      if at < before.pending.size {
        identical(pending, before.pending[at])
      } else {
        identical(pending.rule, rule) and identical(pending.history, history)
      }
    }
}

// Every rule has been run over the histories before `at`, and those before `index` over that one.
spec fn Findings.are_done_to(
  self,
  rules: [Rule],
  histories: [History],
  at: Int,
  index: Int,
) -> Bool {
  @come_from(rules, histories) and @repeat_nothing() and every h, history in histories {
    every r, rule in rules {
      if h < at or (h == at and r < index) {
        @miss_nothing(rule, history)
      } else {
        @have_none_for(rule, history)
      }
    }
  }
}

proof fn order_is_ignored(
  unsorted: Findings,
  sorted: Findings,
  rules: [Rule],
  histories: [History],
) {
  require is_permutation(sorted.proposals, unsorted.proposals)
    and is_permutation(sorted.pending, unsorted.pending)
  require unsorted.are_of(rules, histories)
  claim sorted.are_of(rules, histories)

  permutation_has_same_items(sorted.proposals, unsorted.proposals)
  permutation_has_same_items(sorted.pending, unsorted.pending)
  permutation_all_pairs(sorted.proposals, unsorted.proposals, (a, b) => reuse_no_event(a, b))
  permutation_all_pairs(sorted.pending, unsorted.pending, (a, b) => not a.is_for(b.rule, b.history))
}
