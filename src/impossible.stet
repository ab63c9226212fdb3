// Finds the parts of a rule that no events could meet. It only looks at one step and one `unless`
// at a time, so a rule that it finds nothing wrong with may still be impossible.
import ./events { Event }
import ./matches { counts }
import ./rules { Condition, Field, Filter, Rule, Threshold }

fn allow(conditions: [Condition], field: Field, value: Str) -> Bool {
  conditions.all(each => each.field != field or each.accepts(value))
}

spec fn all_hold(conditions: [Condition], event: Event) -> Bool {
  every each in conditions { each.holds(event) }
}

// Returns a field for which no value meets all the conditions. Only an `is` can leave none,
// since there are always values that no `is not` lists.
pub fn clashing_field(conditions: [Condition]) -> Field? {
  claim if result is not none {
    every event: Event { not all_hold(conditions, event) }
  }

  conditions.first_where(
    each => not each.is_negated
      and not each.values.any(value => allow(conditions, each.field, value))
  )?.field
}

// Returns whether every event that meets the conditions also meets `other`.
fn imply(conditions: [Condition], other: Condition) -> Bool {
  claim if result {
    every event: Event { not all_hold(conditions, event) or other.holds(event) }
  }

  opposite = Condition { ..other, is_negated: not other.is_negated }
  clashing_field(conditions + [opposite]) is not none
}

const has_source = Condition { field: :reporter, values: [""], is_negated: true }

// Returns the conditions that an event has to meet to count toward a step.
fn conditions_to_count(threshold: Threshold, filter: Filter) -> List<Condition> {
  if threshold.is_independent { filter.conditions + [has_source] } else { filter.conditions }
}

// Returns all the sources that the conditions allow, if there are fewer than `count`.
fn too_few_sources(conditions: [Condition], count: Int) -> List<Text>? {
  claim if result is some(sources) {
    sources.size < count and every event: Event {
      not all_hold(conditions, event) or sources.has(event.reporter)
    }
  }

  listed = try conditions.first_where(each => each.field is :reporter and not each.is_negated)
  var sources = List<Text>()
  for at, value in listed.values {
    invariant every earlier in listed.values[..at] {
      not allow(conditions, :reporter, earlier) or sources.has(earlier)
    }

    if sources.size >= count { return none }
    if allow(conditions, :reporter, value) { sources.push_unique(value) }
  }

  if sources.size < count { sources } else { none }
}

pub type Obstacle = only_sources(List<Text>) | always_canceled

// Returns why a step of the rule that needs these events can never be met.
pub fn obstacle(rule: Rule, threshold: Threshold, filter: Filter) -> Obstacle? {
  claim if result is some(:only_sources(sources)) {
    threshold.is_independent and sources.size < threshold.count and every event: Event {
      not counts(threshold, filter, event) or sources.has(event.reporter)
    }
  }

  claim if result is some(:always_canceled) {
    every event: Event {
      not counts(threshold, filter, event) or rule.is_canceled_by(event)
    }
  }

  conditions = conditions_to_count(threshold, filter)
  if threshold.is_independent and too_few_sources(conditions, threshold.count) is some(sources) {
    return :only_sources(sources)
  }

  is_always_canceled = filter.kinds.all(
    kind => rule.unless.any(
      unless => unless.kinds.has(kind) and unless.conditions.all(each => imply(conditions, each))
    )
  )
  if is_always_canceled { :always_canceled } else { none }
}
