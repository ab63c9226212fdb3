// A match of a rule, or of its first few steps. It refers to events by their position in one
// history.

// How one step was met. The next step starts at the time `end`, with the event at `next`.
// A silence has no positions.
pub data Stage { positions: List<Size>, end: Moment, next: Size }

// One stage for each step that has been met.
pub data Match { stages: List<Stage> = [] }

pub fn Match.followed_by(self, take stage: Stage) -> Match { Match { stages: @stages + [stage] } }

pub fn Match.end(self) -> Moment {
  require @stages.size > 0

  @stages[@stages.size - 1].end
}
