// Sorts events into one history for each account, and sets the duplicates aside.
import ./events { Event }

pub data Duplicate { line: Size, earlier_line: Size }

// All that happened to one account up to and including `until`. A rule only ever sees one of these.
pub type History {
  pub readonly account: Text,
  pub readonly until: Moment,
  pub readonly events: List<Event>,
  pub readonly duplicates: List<Duplicate>,
}
  claim every event in @events { event.account == @account and event.time <= @until }
  claim in_order(@events)
  claim every j in 0..@events.size {
    every i in 0..j { not is_same_complaint(@events[i], @events[j]) }
  }

pub spec fn in_order(events: [Event]) -> Bool {
  every j in 0..events.size {
    every i in 0..j { events[i].time <= events[j].time }
  }
}

pub spec fn is_same_complaint(a: Event, b: Event) -> Bool {
  same_id = not a.id.is_empty() and a.id == b.id
  same_content = a.time == b.time and a.reporter == b.reporter and a.details == b.details
  a.account == b.account and a.kind == b.kind and (same_id or same_content)
}

pub spec fn repeats_another(event: Event, events: [Event]) -> Bool {
  any other in events {
    other != event and other.time <= event.time and is_same_complaint(other, event)
  }
}

spec fn keeps(history: History, events: [Event]) -> Bool {
  every event in events { history.events.has(event) or repeats_another(event, events) }
}

// The two ways to recognize a complaint that has come before.
data IdKey { kind: Text, id: Text }
data ContentKey { kind: Text, time: Moment, reporter: Text, details: List<Text> }

fn id_key(event: Event) -> IdKey { IdKey { kind: event.kind, id: event.id } }

fn content_key(event: Event) -> ContentKey {
  ContentKey {
    kind: event.kind,
    time: event.time,
    reporter: event.reporter,
    details: event.details,
  }
}

fn History.of(account: Str, take events: List<Event>, until: Moment) -> History {
  proved require every event in events { event.account == account and event.time <= until }
  claim result.account == account and result.until == until
  claim every event in result.events { (old events).has(event) }
  claim keeps(result, old events)

  // The sort is stable, so events with the same time stay in the file's order.
  events.sort_by_int(event => event.time.micros())
  var kept = List<Event>(), duplicates = List<Duplicate>()
  var line_by_id = Map<IdKey, Size>(), line_by_content = Map<ContentKey, Size>()
  spec sorted = events
  for at, event in take events {
    invariant every id, _ in line_by_id {
      any i in 0..at { id_key(sorted[i]) == id and not id.id.is_empty() }
    }

    invariant every content, _ in line_by_content {
      any i in 0..at { content_key(sorted[i]) == content }
    }

    id = id_key(event)
    content = content_key(event)
    earlier = line_by_id.get(id) else line_by_content.get(content)

    // A duplicate is remembered too, since a copy of it may share only its id.
    first_line = earlier else event.line
    if not event.id.is_empty() { line_by_id[id] = first_line }
    line_by_content[content] = first_line

    if earlier is some(earlier_line) {
      duplicates.push(Duplicate { line: event.line, earlier_line })
    } else {
      kept.push(event)
    }
  }

  History { account, until, events: kept, duplicates }
}

// Events after `until` are left out.
pub fn by_account(take events: List<Event>, until: Moment) -> List<History> {
  claim every history in result { history.until == until }
  claim every j in 0..result.size {
    every i in 0..j { result[i].account != result[j].account }
  }

  // Nothing but a duplicate is lost, so a silence in a history is a silence in the events.
  claim every event in old events {
    event.time > until
      or repeats_another(event, old events)
      or any history in result { history.events.has(event) }
  }

  spec all = events
  var groups = Map<Text, List<Event>>()
  for at, event in take events {
    invariant every account, group in groups {
      every each in group {
        each.account == account and each.time <= until and all.has(each)
      }
    }

    invariant every i in 0..at {
      all[i].time > until or (groups.get(all[i].account) is some(group) and group.has(all[i]))
    }

    if event.time <= until { groups.get_or_insert(event.account, []).push(event) }
  }

  spec entries = groups.entry_list()
  var histories = List<History>()
  for account, group in take groups {
    invariant every i, history in histories {
      i < entries.size
        and history.account == entries[i].key
        and history.until == until
        and keeps(history, entries[i].value)
    }

    histories.push(History.of(account, group, until))
  }

  prove every entry in entries {
    every event in entry.value {
      repeats_another(event, all) or any history in histories { history.events.has(event) }
    }
  }

  histories
}
