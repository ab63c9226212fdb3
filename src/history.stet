// Sorts events into one history for each account, and sets the duplicates aside.
import ./events { Event, have_one_form }

pub data Duplicate { line: Size, kept_line: Size }

// The last instant of a replay. A silence can only end then if there's an instant after it, as
// there is after every time that can be written, since a Moment goes on for 10,000 years longer.
pub type Cutoff = Moment where it + 1us > it

// All that happened to one account up to and including `end`. A rule only ever sees one of these.
pub type History {
  pub readonly account: Text,
  pub readonly end: Cutoff,
  pub readonly events: List<Event>,
  pub readonly duplicates: List<Duplicate>,
}
  claim every event in @events { event.account == @account and event.time <= @end }
  claim in_order(@events)
  claim every j in 0..@events.size {
    every i in 0..j { not is_same_complaint(@events[i], @events[j]) }
  }

pub spec fn in_order(events: [Event]) -> Bool {
  every j in 0..events.size {
    every i in 0..j { events[i].time <= events[j].time }
  }
}

spec fn have_same_id(a: Event, b: Event) -> Bool {
  a.account == b.account and a.kind == b.kind and not a.id.is_empty() and a.id == b.id
}

spec fn have_same_content(a: Event, b: Event) -> Bool {
  a.account == b.account
    and a.kind == b.kind
    and a.time == b.time
    and a.reporter == b.reporter
    and a.details == b.details
}

// One source can send many complaints in a day, so with bare dates, ids tell them apart.
pub spec fn is_same_complaint(a: Event, b: Event) -> Bool {
  ids_decide = a.has_bare_date and b.has_bare_date and not a.id.is_empty() and not b.id.is_empty()
  have_same_id(a, b) or (have_same_content(a, b) and not ids_decide)
}

pub spec fn is_replayed(event: Event, account: Str, end: Moment) -> Bool {
  event.account == account and event.time <= end
}

// The events by time. Those with the same time stay in the file's order.
spec fn by_time(events: [Event]) -> [Event] { events.sorted_by(event => event.time.micros()) }

// One account's events as they happened, with the duplicates still among them.
pub spec fn timeline(events: [Event], account: Str, end: Moment) -> [Event] {
  claim in_order(result)
  claim every event in result { events.has(event) and is_replayed(event, account, end) }
  claim every event in events { not is_replayed(event, account, end) or result.has(event) }

  by_time(events.filter(event => is_replayed(event, account, end)))
}

pub spec fn is_sent_again(happened: [Event], at: Int) -> Bool {
  at < happened.size and any earlier in 0..at { have_same_id(happened[earlier], happened[at]) }
}

pub spec fn has_new_id(happened: [Event], at: Int) -> Bool {
  0 <= at < happened.size and not happened[at].id.is_empty() and not is_sent_again(happened, at)
}

// An event that's sent again doesn't count here, or it would hide a new one that comes with it.
spec fn repeats_content(happened: [Event], at: Int) -> Bool {
  at < happened.size and any earlier in 0..at {
    have_same_content(happened[earlier], happened[at]) and not is_sent_again(happened, earlier)
  }
}

// The events with this one's content have ids, and all of those have come before.
spec fn is_old_news(happened: [Event], event: Event) -> Bool {
  (any at in 0..happened.size {
    have_same_content(happened[at], event) and is_sent_again(happened, at)
  })
    and not any at in 0..happened.size {
      have_same_content(happened[at], event) and has_new_id(happened, at)
    }
}

// The event has no id, and its content is that of one that has, or of an earlier one.
spec fn adds_nothing(happened: [Event], at: Int) -> Bool {
  0 <= at < happened.size and happened[at].id.is_empty() and any i, other in happened {
    have_same_content(other, happened[at]) and (i < at or not other.id.is_empty())
  }
}

pub spec fn is_duplicate(happened: [Event], at: Int) -> Bool {
  0 <= at < happened.size
    and (is_sent_again(happened, at)
      or if happened[at].has_bare_date {
        adds_nothing(happened, at)
      } else {
        repeats_content(happened, at) or is_old_news(happened, happened[at])
      })
}

// With bare dates, an event whose id is new is kept itself. Otherwise, of those with its content,
// the first that isn't sent again is.
pub proof fn new_id_is_kept(happened: [Event], at: Int) {
  require have_one_form(happened) and has_new_id(happened, at)
  claim any i in 0..happened.size {
    have_same_content(happened[i], happened[at]) and not is_duplicate(happened, i)
  }

  if happened[at].has_bare_date { return }
  positions = range_list(0, happened.size)
  if positions.find_where(
    i => 0 <= i < happened.size
      and have_same_content(happened[i], happened[at])
      and not is_sent_again(happened, i)
  ) is some(first) {
    prove not repeats_content(happened, first)
  }
}

// Those of the first `count` events that aren't duplicates, in their order.
pub spec fn originals(happened: [Event], count: Int) -> [Event] {
  claim every event in result {
    any at in 0..happened.size { happened[at] == event and not is_duplicate(happened, at) }
  }

  claim if count <= happened.size {
    every at in 0..count { is_duplicate(happened, at) or result.has(happened[at]) }
  }

  if not 0 < count <= happened.size { return [] }
  originals(happened, count - 1)
    + if is_duplicate(happened, count - 1) { [] } else { [happened[count - 1]] }
}

pub spec fn History.keeps_originals(self, happened: [Event]) -> Bool {
  @events == originals(happened, happened.size)
}

// Each account with an event up to `end` has one history, which is all of its timeline but the
// duplicates.
pub spec fn are_histories_of(histories: [History], events: [Event], end: Moment) -> Bool {
  have_one_form(events)
    and have_different_accounts(histories)
    and every history in histories {
      history.end == end and history.keeps_originals(timeline(events, history.account, end))
    }
    and every event in events {
      event.time > end or any history in histories { history.account == event.account }
    }
}

pub spec fn have_different_accounts(histories: [History]) -> Bool {
  every j in 0..histories.size {
    every i in 0..j { histories[i].account != histories[j].account }
  }
}

// The two ways to recognize a complaint that has come before.
data IdKey { kind: Text, id: Text }
data ContentKey { kind: Text, time: Moment, reporter: Text, details: List<Text> }

fn id_key(event: Event) -> IdKey { IdKey { kind: event.kind, id: event.id } }

fn content_key(event: Event) -> ContentKey {
  ContentKey {
    kind: event.kind,
    time: event.time,
    reporter: event.reporter,
    details: event.details,
  }
}

spec fn have_one_account(events: [Event]) -> Bool {
  every a in events {
    every b in events { a.account == b.account }
  }
}

spec fn mark_duplicates(kept_lines: [Size?], events: [Event]) -> Bool {
  kept_lines.size == events.size
    and every at in 0..events.size { (kept_lines[at] is not none) == is_duplicate(events, at) }
}

// For each of one account's events, returns the line of the one that's kept in its place, or none
// if it isn't a duplicate.
fn find_duplicates(events: [Event]) -> List<Size?> {
  proved require have_one_account(events) and have_one_form(events)
  claim mark_duplicates(result, events)

  if events.any(event => event.has_bare_date) {
    duplicates_with_bare_dates(events)
  } else {
    duplicates_with_times(events)
  }
}

fn duplicates_with_bare_dates(events: [Event]) -> List<Size?> {
  proved require have_one_account(events) and every event in events { event.has_bare_date }
  claim mark_duplicates(result, events)

  var kept_lines = List<Size?>.filled(events.size, none)
  var line_by_id = Map<IdKey, Size>(), line_by_content = Map<ContentKey, Size>()
  for at, event in events {
    invariant every i in 0..events.size {
      (kept_lines[i] is not none) == (i < at and is_sent_again(events, i))
    }

    invariant every id: IdKey {
      line_by_id.has(id) == any i in 0..at { id_key(events[i]) == id and not id.id.is_empty() }
    }

    invariant every content: ContentKey {
      line_by_content.has(content) == any i in 0..at {
        content_key(events[i]) == content and not events[i].id.is_empty()
      }
    }

    if event.id.is_empty() { continue }
    id = id_key(event)
    kept_lines[at] = line_by_id.get(id)
    first_line = line_by_id.get_or_insert(id, event.line)
    _ = line_by_content.get_or_insert(content_key(event), first_line)
  }

  // An event with no id gives way to one that has, even if that's later in the file.
  for at, event in events {
    invariant every content: ContentKey {
      line_by_content.has(content) == any i, other in events {
        content_key(other) == content and (i < at or not other.id.is_empty())
      }
    }

    if not event.id.is_empty() { continue }
    content = content_key(event)
    kept_lines[at] = line_by_content.get(content)
    _ = line_by_content.get_or_insert(content, event.line)
  }

  kept_lines
}

fn duplicates_with_times(events: [Event]) -> List<Size?> {
  proved require have_one_account(events) and every event in events { not event.has_bare_date }
  claim mark_duplicates(result, events)

  var kept_lines = List<Size?>()
  var line_by_id = Map<IdKey, Size>(), line_by_content = Map<ContentKey, Size>()
  var sent_again = Map<ContentKey, Size>(), with_new_id = Set<ContentKey>()
  for at, event in events {
    invariant kept_lines.size == at
    invariant every i in 0..at {
      (kept_lines[i] is not none) == (is_sent_again(events, i) or repeats_content(events, i))
    }

    // Each table has the keys of just its own sort of event, of those so far.
    invariant every id: IdKey {
      line_by_id.has(id) == any i in 0..at { id_key(events[i]) == id and not id.id.is_empty() }
    }

    invariant every content: ContentKey {
      line_by_content.has(content) == any i in 0..at {
        content_key(events[i]) == content and not is_sent_again(events, i)
      }
    }

    invariant every content: ContentKey {
      sent_again.has(content) == any i in 0..at {
        content_key(events[i]) == content and is_sent_again(events, i)
      }
    }

    invariant every content: ContentKey {
      with_new_id.has(content)
        == any i in 0..at { content_key(events[i]) == content and has_new_id(events, i) }
    }

    id = id_key(event)
    content = content_key(event)
    prove line_by_id.has(id) == is_sent_again(events, at)
    if line_by_id.get(id) is some(line) {
      kept_lines.push(line)
      sent_again[content] = line
      continue
    }

    prove line_by_content.has(content) == repeats_content(events, at)
    kept_lines.push(line_by_content.get(content))
    first_line = line_by_content.get(content) else event.line
    line_by_content[content] = first_line

    // A duplicate's id is remembered too, since a copy of it may share nothing else.
    if not event.id.is_empty() {
      line_by_id[id] = first_line
      with_new_id.add(content)
    }
  }

  // A copy with no id may come before the one whose id shows that it's old.
  for at, event in events {
    invariant kept_lines.size == events.size
    invariant every i in 0..at { (kept_lines[i] is not none) == is_duplicate(events, i) }
    invariant every i in at..events.size {
      (kept_lines[i] is not none) == (is_sent_again(events, i) or repeats_content(events, i))
    }

    if not event.id.is_empty() { continue }
    content = content_key(event)
    if sent_again.get(content) is some(line) and not with_new_id.has(content) {
      kept_lines[at] = line
    }
  }

  kept_lines
}

fn History.of(account: Str, take events: List<Event>, end: Cutoff) -> History {
  proved require every event in events { event.account == account and event.time <= end }
  proved require have_one_form(events)
  claim result.account == account and result.end == end
  claim result.keeps_originals(by_time(old events))

  // The sort is stable, so events with the same time stay in the file's order.
  events.sort_by_int(event => event.time.micros())
  var kept = List<Event>(), duplicates = List<Duplicate>()
  spec sorted = events
  proof stable_sorts_agree(
    sorted,
    by_time(old events),
    old events,
    (a, b) => a.time.micros() < b.time.micros(),
  )
  kept_lines = find_duplicates(events)
  for at, event in take events {
    // What's kept is all the events so far but the duplicates.
    invariant kept == originals(sorted, at)
    invariant every each in kept {
      any i in 0..at { sorted[i] == each and not is_duplicate(sorted, i) }
    }

    if kept_lines[at] is some(kept_line) {
      duplicates.push(Duplicate { line: event.line, kept_line })
    } else {
      kept.push(event)
    }
  }

  History { account, end, events: kept, duplicates }
}

// Events after `end` are left out.
pub fn by_account(take events: List<Event>, end: Cutoff) -> List<History> {
  proved require have_one_form(events)
  claim are_histories_of(result, old events, end)

  spec all = events
  var groups = Map<Text, List<Event>>()
  for at, event in take events {
    invariant every account, group in groups {
      group == all[..at].filter(each => is_replayed(each, account, end))
    }

    invariant every i in 0..at { all[i].time > end or groups.has(all[i].account) }

    if event.time <= end { groups.get_or_insert(event.account, []).push(event) }
  }

  spec entries = groups.entry_list()
  var histories = List<History>()
  for account, group in take groups {
    invariant every i, history in histories {
      i < entries.size
        and history.account == entries[i].key
        and history.end == end
        and history.keeps_originals(by_time(entries[i].value))
    }

    histories.push(History.of(account, group, end))
  }

  histories
}
