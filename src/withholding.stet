// Withholds the findings that rely on a silence which a skipped row may have broken.
import ./doubts { Doubt, Place, Span, Target, last_place_at, place_of }
import ./history { History }
import ./matches { Match }
import ./proposals { Findings }
import ./rules { Rule }

// The places after `start`, up to and including `end`.
pub data Silence { start: Place, end: Place }

// Returns the silence at this step, if the match has met it or is in it, as far as the replay goes.
pub fn silence_at(rule: Rule, history: History, found: Match, index: Size) -> Silence? {
  :silence(period) = (try rule.steps.get(index)).demand else return none
  previous = try found.stages.get(index - 1)
  start = if previous.positions.last() is some(at) {
    place_of(history.events[at])
  } else {
    last_place_at(previous.end)
  }

  Silence { start, end: last_place_at(min(previous.end + period, history.until)) }
}

// Each target's spans are in order of both their ends, since one that's inside another is left out.
// So a silence takes one binary search, however many rows were skipped.
pub type DoubtIndex { spans: Map<Target, List<Span>> }

pub fn DoubtIndex.of(take all: List<Doubt>) -> DoubtIndex {
  all.sort_by(doubt => doubt.span.earliest)
  var spans = Map<Target, List<Span>>()
  for doubt in all {
    edit kept = spans.get_or_insert(doubt.target, [])
    if kept.last() is some(last) and doubt.span.latest <= last.latest { continue }
    kept.push(doubt.span)
  }

  DoubtIndex { spans }
}

fn DoubtIndex.has_any_in(self, silence: Silence, target: Target) -> Bool {
  spans = @spans.get(target) else return false
  begun = spans.partition_point(span => span.earliest <= silence.end)
  begun > 0 and spans[begun - 1].latest > silence.start
}

// Returns the first step of a whole or partial match whose silence may have been broken.
pub fn DoubtIndex.step_in_doubt(self, rule: Rule, history: History, found: Match) -> Size? {
  if @spans.is_empty() { return none }
  for step in 1..rule.steps.size {
    silence = silence_at(rule, history, found, step) else continue
    if @has_any_in(silence, Target { rule: rule.name, step, account: history.account })
        or @has_any_in(silence, Target { rule: rule.name, step, account: "" }) {
      return step
    }
  }

  none
}

pub fn DoubtIndex.withhold(self, edit findings: Findings) {
  findings.proposals.retain(each => @step_in_doubt(each.rule, each.history, each.evidence) is none)
  findings.watches.retain(
    each => @step_in_doubt(each.rule, each.history, each.pending.partial) is none
  )
}
