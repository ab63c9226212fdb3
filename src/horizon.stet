// When a replay ends, and what's still to come. Throughout the program, `until` is what was asked
// for, and `end` is the moment that it comes to.
import time
import ./events { BadRow, Event, EventFile }
import ./moments
import ./proposals { Proposal }

// The value of --until.
pub type Until = now | on(time.Date) | at(Moment)

fn Until.moment(self, now: Moment) -> Moment {
  match self {
    :now => now
    :on(date) => date.start_of_day()
    :at(moment) => moment
  }
}

Until is Shown {
  fn text(self) -> Text {
    match self {
      :now => "now"
      :on(date) => "{date}"
      :at(moment) => moments.format(moment)
    }
  }
}

pub Until is FromText {
  misfit = "must be now, a date such as 2027-01-31, or a time such as 2027-01-31T09:30:00Z"

  fn read(text: Str) -> Until? {
    if text == "now" { return :now }
    if time.Date.parse(text) is some(date) { :on(date) } else { :at(try moments.parse(text)) }
  }
}

// A row that's dated later than this is taken to be mistyped. It mustn't just be left out, like one
// after the end, or a report with the wrong year would pass for silence.
pub fn latest_good_time(until: Until?, now: Moment) -> Moment {
  max((until else :now).moment(now), now) + 24h
}

// A row with a bare date counts from the start of its day, but may be added until that day is over.
// `open_days` are those for which that may still happen, so a file with times has none.
pub data Horizon { end: Moment, now: Moment, open_days: List<time.Date> }

// Returns none if nothing was asked for and there are no events.
pub fn Horizon.of(until: Until?, file: EventFile, now: Moment) -> Horizon? {
  claim succeeds == (until is not none or every event in file.events { event.time <= now })
  claim if succeeds {
    if result is some(horizon) {
      horizon.is_for(until, file.events, now)
    } else {
      until is none and file.events.is_empty()
    }
  }

  end = if until is some(asked) { asked.moment(now) } else { try last_time(file.events, now) }
  var open_days = List<time.Date>()
  if file.has_bare_dates() {
    open_days.push(time.date(now))

    // A past day is taken as over, unless the replay was asked to stop partway through it.
    if until is some(:at(moment)) { open_days.push(time.date(moment)) }
  }

  Horizon { end, now, open_days }
}

// An event from the future is refused, since one mistyped year would end every account's silence.
fn last_time(events: [Event], now: Moment) -> Moment? {
  last = try events.max_by(event => event.time)
  if last.time > now {
    message =
      "{moments.format(last.time)} is in the future. Correct it, or choose an end with --until"
    fail BadRow { line: last.line, message }
  }

  last.time
}

pub fn Horizon.ends_in_future(self) -> Bool { @end > @now }

// A replay can go past the present, but what it finds there isn't due yet, and may never be. Nor is
// a silence that a later row of its last day could still break.
pub fn Horizon.is_forecast(self, proposal: Proposal) -> Bool {
  proposal.time() > @now
    or (proposal.rule.ends_in_silence() and @open_days.has(time.date(proposal.time())))
}

pub spec fn Horizon.is_for(self, until: Until?, events: [Event], now: Moment) -> Bool {
  @now == now and is_end_for(@end, until, events, now) and every proposal: Proposal {
    @is_forecast(proposal)
      == (proposal.time() > now or could_still_break(proposal, until, events, now))
  }
}

// Time only passes beyond the last event, or the present, if --until says so.
spec fn is_end_for(end: Moment, until: Until?, events: [Event], now: Moment) -> Bool {
  match until {
    none => end <= now
      and (any event in events { event.time == end })
      and every event in events { event.time <= end }
    some(:now) => end == now
    some(:on(date)) => end == date.start_of_day()
    some(:at(moment)) => end == moment
  }
}

// Returns whether more rows could still come with the date on which the match's final silence ends.
spec fn could_still_break(proposal: Proposal, until: Until?, events: [Event], now: Moment) -> Bool {
  day = time.date(proposal.time())
  (any event in events { event.has_bare_date })
    and proposal.rule.steps[proposal.rule.steps.size - 1].demand is :silence(_)
    and (day == time.date(now) or (until is some(:at(moment)) and day == time.date(moment)))
}
