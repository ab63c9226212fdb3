// Sorts events into one history for each account, and sets the duplicates aside.
import ./events { Event }

pub data Duplicate { line: Size, earlier_line: Size }

// The last instant of a replay. A silence can only end then if there's an instant after it, as
// there is after every time that can be written, since a Moment goes on for 10,000 years longer.
pub type Cutoff = Moment where it + 1us > it

// All that happened to one account up to and including `until`. A rule only ever sees one of these.
pub type History {
  pub readonly account: Text,
  pub readonly until: Cutoff,
  pub readonly events: List<Event>,
  pub readonly duplicates: List<Duplicate>,
}
  claim every event in @events { event.account == @account and event.time <= @until }
  claim in_order(@events)
  claim every j in 0..@events.size {
    every i in 0..j { not is_same_complaint(@events[i], @events[j]) }
  }

pub spec fn in_order(events: [Event]) -> Bool {
  every j in 0..events.size {
    every i in 0..j { events[i].time <= events[j].time }
  }
}

pub spec fn is_same_complaint(a: Event, b: Event) -> Bool {
  same_id = not a.id.is_empty() and a.id == b.id
  same_content = a.time == b.time and a.reporter == b.reporter and a.details == b.details
  a.account == b.account and a.kind == b.kind and (same_id or same_content)
}

pub spec fn is_replayed(event: Event, account: Str, until: Moment) -> Bool {
  event.account == account and event.time <= until
}

// The events by time. Those with the same time stay in the file's order.
spec fn by_time(events: [Event]) -> [Event] { events.sorted_by(event => event.time.micros()) }

// One account's events as they happened, with the duplicates still among them.
pub spec fn timeline(events: [Event], account: Str, until: Moment) -> [Event] {
  claim in_order(result)
  claim every event in result { events.has(event) and is_replayed(event, account, until) }
  claim every event in events { not is_replayed(event, account, until) or result.has(event) }

  by_time(events.filter(event => is_replayed(event, account, until)))
}

// Only an event that comes strictly earlier makes a duplicate, so two copies can't drop each other.
pub spec fn is_duplicate(happened: [Event], at: Int) -> Bool {
  at < happened.size and any earlier in 0..at { is_same_complaint(happened[earlier], happened[at]) }
}

// Those of the first `count` events that aren't duplicates, in their order.
pub spec fn originals(happened: [Event], count: Int) -> [Event] {
  claim every event in result { happened.has(event) }
  claim if count <= happened.size {
    every at in 0..count { is_duplicate(happened, at) or result.has(happened[at]) }
  }

  if not 0 < count <= happened.size { return [] }
  originals(happened, count - 1)
    + if is_duplicate(happened, count - 1) { [] } else { [happened[count - 1]] }
}

pub spec fn History.keeps_originals(self, happened: [Event]) -> Bool {
  @events == originals(happened, happened.size)
}

// Each account with an event up to `until` has one history, which is all of its timeline but the
// duplicates.
pub spec fn are_histories_of(histories: [History], events: [Event], until: Moment) -> Bool {
  have_different_accounts(histories)
    and every history in histories {
      history.until == until and history.keeps_originals(timeline(events, history.account, until))
    }
    and every event in events {
      event.time > until or any history in histories { history.account == event.account }
    }
}

pub spec fn have_different_accounts(histories: [History]) -> Bool {
  every j in 0..histories.size {
    every i in 0..j { histories[i].account != histories[j].account }
  }
}

// The two ways to recognize a complaint that has come before.
data IdKey { kind: Text, id: Text }
data ContentKey { kind: Text, time: Moment, reporter: Text, details: List<Text> }

fn id_key(event: Event) -> IdKey { IdKey { kind: event.kind, id: event.id } }

fn content_key(event: Event) -> ContentKey {
  ContentKey {
    kind: event.kind,
    time: event.time,
    reporter: event.reporter,
    details: event.details,
  }
}

fn History.of(account: Str, take events: List<Event>, until: Cutoff) -> History {
  proved require every event in events { event.account == account and event.time <= until }
  claim result.account == account and result.until == until
  claim result.keeps_originals(by_time(old events))

  // The sort is stable, so events with the same time stay in the file's order.
  events.sort_by_int(event => event.time.micros())
  var kept = List<Event>(), duplicates = List<Duplicate>()
  var line_by_id = Map<IdKey, Size>(), line_by_content = Map<ContentKey, Size>()
  spec sorted = events
  proof stable_sorts_agree(
    sorted,
    by_time(old events),
    old events,
    (a, b) => a.time.micros() < b.time.micros(),
  )
  for at, event in take events {
    // The maps have the keys of just the events so far, so a lookup decides what's a duplicate.
    invariant kept == originals(sorted, at)
    invariant every each in kept {
      any i in 0..at { sorted[i] == each }
    }

    invariant every i in 0..at {
      line_by_content.has(content_key(sorted[i]))
        and (sorted[i].id.is_empty() or line_by_id.has(id_key(sorted[i])))
    }

    invariant every id, _ in line_by_id {
      any i in 0..at { id_key(sorted[i]) == id and not id.id.is_empty() }
    }

    invariant every content, _ in line_by_content {
      any i in 0..at { content_key(sorted[i]) == content }
    }

    id = id_key(event)
    content = content_key(event)
    earlier = line_by_id.get(id) else line_by_content.get(content)
    prove (earlier is not none) == is_duplicate(sorted, at)

    // A duplicate is remembered too, since a copy of it may share only its id.
    first_line = earlier else event.line
    if not event.id.is_empty() { line_by_id[id] = first_line }
    line_by_content[content] = first_line

    if earlier is some(earlier_line) {
      duplicates.push(Duplicate { line: event.line, earlier_line })
    } else {
      kept.push(event)
    }
  }

  History { account, until, events: kept, duplicates }
}

// Events after `until` are left out.
pub fn by_account(take events: List<Event>, until: Cutoff) -> List<History> {
  claim are_histories_of(result, old events, until)

  spec all = events
  var groups = Map<Text, List<Event>>()
  for at, event in take events {
    invariant every account, group in groups {
      group == all[..at].filter(each => is_replayed(each, account, until))
    }

    invariant every i in 0..at { all[i].time > until or groups.has(all[i].account) }

    if event.time <= until { groups.get_or_insert(event.account, []).push(event) }
  }

  spec entries = groups.entry_list()
  var histories = List<History>()
  for account, group in take groups {
    invariant every i, history in histories {
      i < entries.size
        and history.account == entries[i].key
        and history.until == until
        and history.keeps_originals(by_time(entries[i].value))
    }

    histories.push(History.of(account, group, until))
  }

  histories
}
