// Replays one account's history against one rule.
//
// Each step keeps the partial matches that have reached it. It never tries combinations of events,
// because the latest are always the best: they span the least time, and they follow the latest
// partial match, which has the latest deadline.
import ./events { Event }
import ./history { History }
import ./matches { Match, Stage }
import ./rules { Filter, Period, Rule, Step, Threshold }

// An event that counts toward a step, and the latest partial match that it could follow.
data Counted { position: Size, follows: Frozen<Match> }

// The partial matches that have met every step before one.
type Progress {
  waiting: Deque<Match> = Deque(),  // those whose period is still running, oldest first
  ready: Frozen<Match>? = none,     // the latest whose grace is over
  counted: List<Counted> = [],      // the latest events that count, and no more than the step needs
}

fn Progress.end_grace(edit self, threshold: Threshold, now: Moment) {
  while @waiting.first() is some(oldest) and threshold.is_past_grace(oldest.end(), now) {
    @ready = Frozen.of(oldest)
    @waiting.pop_front()
  }
}

fn Progress.count(edit self, threshold: Threshold, events: [Event], take newest: Counted) {
  if threshold.is_independent {
    reporter = events[newest.position].reporter
    @counted.retain(each => events[each.position].reporter != reporter)
  }

  if @counted.size == threshold.count { @counted.remove(0) }
  @counted.push(newest)
}

// Returns a match that's one step longer, if the event at `position` completes this step.
fn Progress.see(edit self, step: Step, events: [Event], position: Size) -> Match? {
  match step.demand {
    :events(threshold) => @see_toward(threshold, step.filter, events, position)
    :silence(_) => {
      if step.filter.matches(events[position]) { @waiting.clear() }
      none
    }
  }
}

fn Progress.see_toward(
  edit self,
  threshold: Threshold,
  filter: Filter,
  events: [Event],
  position: Size,
) -> Match? {
  event = events[position]
  @end_grace(threshold, event.time)
  if not filter.matches(event) or not threshold.can_count(event) { return none }
  @count(threshold, events, Counted { position, follows: try @ready })

  if @counted.size < threshold.count { return none }
  first = @counted[0]
  if not is_in_time(threshold, events, first, event.time) { return none }
  positions = @counted.map(each => each.position)
  first.follows.followed_by(Stage { positions, end: event.time, next: position + 1 })
}

// Returns whether a step that began with `first` could end now.
fn is_in_time(threshold: Threshold, events: [Event], first: Counted, now: Moment) -> Bool {
  threshold.fits_window(events[first.position].time, now)
    and (first.follows.stages.is_empty() or threshold.meets_deadline(first.follows.end(), now))
}

// Returns a match that's one step longer, if the oldest has been silent for the whole period. The
// events before `next` have been seen, and there are no others up to and including `through`.
fn Progress.end_silence(edit self, period: Period, through: Moment, next: Size) -> Match? {
  start = (try @waiting.first()).end()
  if through - start < period { return none }
  (try @waiting.pop_front()).followed_by(Stage { positions: [], end: start + period, next })
}

// One rule's progress at each of its steps, since the last match.
type Attempt { steps: List<Progress> }

fn Attempt.new(rule: Rule) -> Attempt {
  var steps = List.filled(rule.steps.size, Progress {})
  steps[0].ready = Frozen.of(Match {})
  Attempt { steps }
}

// Returns a whole match, if the event at `position` completes one.
fn Attempt.see(edit self, rule: Rule, events: [Event], position: Size) -> Match? {
  if rule.is_canceled_by(events[position]) {
    self = Attempt(rule)
    return none
  }

  // Going backward keeps one event from meeting two steps of the same match.
  for index in reverse 0..rule.steps.size {
    longer = @steps[index].see(rule.steps[index], events, position) else continue
    if index + 1 == rule.steps.size { return longer }
    @steps[index + 1].waiting.push_back(longer)
  }

  none
}

// Returns the earliest whole match that a silence completes, up to and including `through`.
fn Attempt.pass_time(edit self, rule: Rule, through: Moment, next: Size) -> Match? {
  // Going forward lets one silence end and the next one pass, with no event between them.
  for index, step in rule.steps {
    :silence(period) = step.demand else continue
    while @steps[index].end_silence(period, through, next) is some(longer) {
      if index + 1 == rule.steps.size { return longer }
      @steps[index + 1].waiting.push_back(longer)
    }
  }

  none
}

// One rule's run through one history.
type Replay { matches: List<Match> = [], attempt: Attempt }

// A match uses up every event so far, so the rule starts afresh after each one.
fn Replay.record(edit self, rule: Rule, take found: Match?) {
  if found is some(whole) {
    @matches.push(whole)
    @attempt = Attempt(rule)
  }
}

pub fn find_matches(rule: Rule, history: History) -> List<Match> {
  var replay = Replay { attempt: Attempt(rule) }
  for position, event in history.events {
    // An event at the last instant of a silence still breaks it.
    replay.record(rule, replay.attempt.pass_time(rule, event.time - 1us, position))
    replay.record(rule, replay.attempt.see(rule, history.events, position))
  }

  replay.record(rule, replay.attempt.pass_time(rule, history.until, history.events.size))
  replay.matches
}
