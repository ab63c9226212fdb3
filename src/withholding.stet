// Withholds the findings that rely on a silence which is in doubt. It's in doubt if a skipped row
// may fall in it, and either break it or be one of the rule's `unless` events.
import ./doubts { Doubt, Place, Span, Target, last_place_at, place_of }
import ./history { History }
import ./matches { Match }
import ./proposals { Findings }
import ./rules { Action, Rule }

// The places after `start`, up to and including `end`.
pub data Silence { start: Place, end: Place }

// Returns the silence at this step, if the match has met it or is in it, as far as the replay goes.
pub fn silence_at(rule: Rule, history: History, found: Match, index: Size) -> Silence? {
  :silence(period) = (try rule.steps.get(index)).demand else return none
  previous = try found.stages.get(index - 1)
  start = if previous.positions.last() is some(at) {
    place_of(history.events[at])
  } else {
    last_place_at(previous.end)
  }

  Silence { start, end: last_place_at(min(previous.end + period, history.end)) }
}

spec fn overlap(span: Span, silence: Silence) -> Bool {
  span.earliest <= silence.end and span.latest > silence.start
}

pub spec fn is_in_doubt(all: [Doubt], rule: Rule, history: History, found: Match) -> Bool {
  any doubt in all {
    doubt.target.rule == rule.name
      and (doubt.target.account == history.account or doubt.target.account == "")
      and silence_at(rule, history, found, doubt.target.step) is some(silence)
      and overlap(doubt.span, silence)
  }
}

// Just what's in doubt has been withheld.
pub spec fn is_rest_of(rest: Findings, whole: Findings, all: [Doubt]) -> Bool {
  rest.proposals == whole.proposals.filter(
    each => not is_in_doubt(all, each.rule, each.history, each.evidence)
  )
    and rest.pending == whole.pending.filter(
      each => not is_in_doubt(all, each.rule, each.history, each.evidence.partial)
    )
}

spec fn are_rising(spans: [Span]) -> Bool {
  every j in 0..spans.size {
    every i in 0..j {
      spans[i].earliest <= spans[j].earliest and spans[i].latest < spans[j].latest
    }
  }
}

spec fn sum_up(spans: Map<Target, List<Span>>, all: [Doubt]) -> Bool {
  (every target, kept in spans {
    are_rising(kept) and every span in kept {
      any doubt in all { doubt.target == target and doubt.span == span }
    }
  })
    and every doubt in all {
      spans.get(doubt.target) is some(kept) and any span in kept {
        span.earliest <= doubt.span.earliest and doubt.span.latest <= span.latest
      }
    }
}

// Each target's spans are in order of both their ends, since one that's inside another is left out.
// So a silence takes one binary search, however many rows were skipped.
pub type DoubtIndex { spans: Map<Target, List<Span>>, pub readonly all: ProofOnly<List<Doubt>> }
  claim sum_up(@spans, @all)

pub fn DoubtIndex.of(take all: List<Doubt>) -> DoubtIndex {
  claim result.all == old all

  spec unsorted = all
  all.sort_by(doubt => doubt.span.earliest)
  var spans = Map<Target, List<Span>>()
  for at, doubt in all {
    invariant sum_up(spans, all[..at])

    edit kept = spans.get_or_insert(doubt.target, [])
    if kept.last() is some(last) and doubt.span.latest <= last.latest { continue }
    kept.push(doubt.span)
  }

  DoubtIndex { spans, all: proof_only(unsorted) }
}

fn DoubtIndex.has_any_in(self, silence: Silence, target: Target) -> Bool {
  claim result == any doubt in @all { doubt.target == target and overlap(doubt.span, silence) }

  spans = @spans.get(target) else return false
  begun = spans.partition_point(span => span.earliest <= silence.end)
  begun > 0 and spans[begun - 1].latest > silence.start
}

// Returns the first step of a whole or partial match whose silence is in doubt.
fn DoubtIndex.step_in_doubt(self, rule: Rule, history: History, found: Match) -> Size? {
  claim (result is not none) == is_in_doubt(@all, rule, history, found)

  for step in 1..rule.steps.size {
    silence = silence_at(rule, history, found, step) else continue
    if @has_any_in(silence, Target { rule: rule.name, step, account: history.account })
        or @has_any_in(silence, Target { rule: rule.name, step, account: "" }) {
      return step
    }
  }

  none
}

// A proposal or a pending match that was withheld, and when its silence that's in doubt began.
pub data Withheld {
  rule: Text,
  action: Action,
  account: Text,
  is_pending: Bool,
  silent_from: Moment,
}

fn Withheld.of(rule: Rule, history: History, found: Match, step: Size) -> Withheld {
  Withheld {
    rule: rule.name,
    action: rule.action,
    account: history.account,
    is_pending: found.stages.size < rule.steps.size,
    silent_from: found.stages[step - 1].end,
  }
}

// Takes what's in doubt out of the findings, and returns it, with the proposals first.
pub fn DoubtIndex.withhold(self, edit findings: Findings) -> List<Withheld> {
  claim is_rest_of(findings, old findings, @all)
  claim if @all.is_empty() { identical(findings, old findings) }
  claim if (old findings).are_in_time_order() { findings.are_in_time_order() }

  // Whatever is taken out is returned, so that it can be named.
  claim result.count(each => not each.is_pending)
    == old findings.proposals.size - findings.proposals.size
  claim result.count(each => each.is_pending) == old findings.pending.size - findings.pending.size

  if @spans.is_empty() { return [] }
  Findings { proposals, pending } = replace(edit findings, Findings { proposals: [], pending: [] })
  var withheld = List<Withheld>()
  for each in take proposals {
    match @step_in_doubt(each.rule, each.history, each.evidence) {
      some(step) => withheld.push(Withheld.of(each.rule, each.history, each.evidence, step))
      none => findings.proposals.push(each)
    }
  }

  for each in take pending {
    match @step_in_doubt(each.rule, each.history, each.evidence.partial) {
      some(step) => withheld.push(Withheld.of(each.rule, each.history, each.evidence.partial, step))
      none => findings.pending.push(each)
    }
  }

  withheld
}
