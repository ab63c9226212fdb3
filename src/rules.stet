// What a rule says, once it has been read.
must only panic explicitly

import ./events { Event }

// Tasks that are otherwise alike are listed in this order.
pub type Action = warning | escalation | closure

// What a condition looks at. A detail is known by its place among the file's detail columns.
pub type Field = reporter | detail(Size)

pub data Condition { field: Field, values: List<Text>, is_negated: Bool = false }

// Returns whether an event with this value in the field would meet the condition.
pub fn Condition.accepts(self, value: Str) -> Bool {
  is_listed = match @field {
    :reporter => @values.has(value)
    :detail(_) => @values.any(each => each.equals_no_case_ascii(value))
  }

  is_listed != @is_negated
}

// The parser only names columns that every event has. But the claims call this for any rule and
// event, so it has to answer for a missing detail too.
pub fn Condition.holds_for(self, reporter: Str, details: [Text]) -> Bool {
  match @field {
    :reporter => @accepts(reporter)
    :detail(index) => if details.get(index) is some(detail) {
      @accepts(detail)
    } else {
      @is_negated
    }
  }
}

pub fn Condition.holds(self, event: Event) -> Bool { @holds_for(event.reporter, event.details) }

// Picks out the events that a step is about.
pub data Filter { kinds: List<Text>, conditions: List<Condition> = [] }

pub fn Filter.matches(self, event: Event) -> Bool {
  @kinds.has(event.kind) and @conditions.all(condition => condition.holds(event))
}

pub type Count = Int where it >= 1
pub type Period = Duration where it > 0s

// How many events a step needs, and when. Each period includes its last instant.
pub data Threshold {
  count: Count = 1,
  is_independent: Bool = false,  // each event has to name a source, and a different one
  window: Period? = none,        // the most time from its first event to its last
  grace: Period? = none,         // how long after the previous step its events don't count
  deadline: Period? = none,      // the most time from the previous step to its last event
}

// Nothing shows that an event with no source is independent of the others.
pub fn Threshold.can_count(self, event: Event) -> Bool {
  not @is_independent or not event.reporter.is_empty()
}

pub fn Threshold.fits_window(self, first: Moment, last: Moment) -> Bool {
  if @window is some(window) { last - first <= window } else { true }
}

pub fn Threshold.is_past_grace(self, previous_end: Moment, now: Moment) -> Bool {
  if @grace is some(grace) { now - previous_end > grace } else { true }
}

pub fn Threshold.meets_deadline(self, previous_end: Moment, now: Moment) -> Bool {
  if @deadline is some(deadline) { now - previous_end <= deadline } else { true }
}

// A step needs some events that match its filter, or else a period with none.
pub type Demand = events(Threshold) | silence(Period)

pub data Step { text: Text, filter: Filter, demand: Demand }

// The first step has no previous one to measure time from.
pub fn Step.can_be_first(self) -> Bool {
  @demand is :events(threshold) and threshold.grace is none and threshold.deadline is none
}

// An event that matches the filter shows that staff acted. With `cover`, it also stands for the
// proposals that are made up to that long after it.
pub data DoneBy { filter: Filter, cover: Period? = none }

// What becomes of a rule's proposals once they're made. It has no part in matching.
pub data FollowUp {
  done_by: List<DoneBy> = [],
  dropped_by: List<Filter> = [],  // an event that matches one of these makes the action needless
  due_in: Period? = none,         // the time allowed from a proposal
}

pub data Rule {
  name: Text,
  steps: List<Step>,
  unless: List<Filter> = [],  // an event that matches one of these drops every partial match
  action: Action,
  note: Text? = none,
  follow_up: FollowUp = FollowUp {},
} where steps.size > 0 and steps[0].can_be_first()

pub fn Rule.ends_in_silence(self) -> Bool { @steps[@steps.size - 1].demand is :silence(_) }

pub fn Rule.is_canceled_by(self, event: Event) -> Bool {
  @unless.any(filter => filter.matches(event))
}

pub spec fn have_different_names(rules: [Rule]) -> Bool {
  every j in 0..rules.size {
    every i in 0..j { rules[i].name != rules[j].name }
  }
}
