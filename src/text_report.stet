// Writes what a replay found, for people to read.
import json
import printf
import ./events { Event }
import ./history { Duplicate, History }
import ./horizon { Horizon }
import ./matches { Match }
import ./moments
import ./proposals { Proposal, PendingMatch }
import ./rules { Rule }
import ./todo { Task }
import ./withholding { Withheld }

pub fn proposal(proposed: Proposal, detail_columns: [Text], horizon: Horizon) -> Text {
  rule = proposed.rule
  var text = "{moments.format(proposed.time())} {quoted(proposed.history.account)}: "
  verb = if horizon.is_forecast(proposed) { "forecast" } else { "propose" }
  text.add("{verb} {rule.action.name} (rule {rule.name})\n")
  if rule.note is some(note) { text.add("  note: {printf.replace_control_chars(note)}\n") }
  text.add(stages(rule, proposed.history, proposed.evidence, detail_columns))
  if proposed.settlement is some(settlement) {
    event = proposed.history.events[settlement.position]
    text.add("  {settlement.outcome.name}: {event_line(event, detail_columns)}\n")
  }

  text + "\n"
}

pub fn task(to_do: Task, end: Moment) -> Text {
  var text = "{quoted(to_do.account)}: to do {to_do.action.name} "
  text.add("({to_do.open.size} open since {moments.format(to_do.since)}")
  if to_do.due is some(due) { text.add(", due {moments.format(due)}") }
  if to_do.is_overdue(end) { text.add(", overdue") }
  text + ")\n"
}

pub fn pending_match(pending: PendingMatch, detail_columns: [Text]) -> Text {
  PendingMatch { rule, history, evidence } = pending
  index = evidence.partial.stages.size
  var text = "{quoted(history.account)}: pending {rule.action.name} (rule {rule.name})\n"
  text.add(stages(rule, history, evidence.partial, detail_columns))
  text.add("  {step_title(rule, index)}\n")
  for at in evidence.counted {
    text.add("    {event_line(history.events[at], detail_columns)}\n")
  }

  need = pending.need()
  text.add(if need.events > 0 { "    needs {need.events} more" } else { "    needs silence" })
  if need.after is some(time) { text.add(" after {moments.format(time)}") }
  if need.end is some(time) {
    text.add(" {if need.events > 0 { "by" } else { "until" }} {moments.format(time)}")
  }

  text + "\n\n"
}

pub fn duplicate(account: Str, repeat: Duplicate) -> Text {
  "{quoted(account)}: line {repeat.line} is a duplicate of line {repeat.kept_line}\n"
}

pub fn withheld(finding: Withheld) -> Text {
  Withheld { rule, action, account, is_pending, silent_from } = finding
  pending = if is_pending { "pending " } else { "" }
  "withheld {pending}{action.name} for {quoted(account)} (rule {rule}): "
    + "a bad row may break the silence from {moments.format(silent_from)}"
}

pub fn summary(
  histories: [History],
  skipped: Int?,
  found: [Proposal],
  tasks: List<Task>?,
  withheld_count: Int,
  horizon: Horizon,
) -> Text {
  events = histories.sum(each => each.events.size).with_noun("event", "events")
  accounts = histories.size.with_noun("account", "accounts")
  var left_out = histories.sum(each => each.duplicates.size).with_noun("duplicate", "duplicates")
  if skipped is some(rows) {
    left_out.add(" and {rows.with_noun("skipped row", "skipped rows")}")
  }

  forecasts = found.count(each => horizon.is_forecast(each))
  var proposed = (found.size - forecasts).with_noun("proposal", "proposals")
  if horizon.ends_in_future() or forecasts > 0 {
    proposed.add(" and {forecasts.with_noun("forecast", "forecasts")}")
  }

  if tasks is some(listed) {
    overdue = listed.count(each => each.is_overdue(horizon.end))
    proposed.add(", {listed.size.with_noun("task", "tasks")}, {overdue.with_commas()} overdue")
  }

  if withheld_count > 0 { proposed.add(", {withheld_count.with_commas()} withheld") }
  "Replayed {events} of {accounts} up to {moments.format(horizon.end)}, leaving out {left_out}: {proposed}."
}

fn stages(rule: Rule, history: History, evidence: Match, detail_columns: [Text]) -> Text {
  var text = ""
  for index, stage in evidence.stages {
    text.add("  {step_title(rule, index)}\n")
    if rule.steps[index].demand is :silence(_) {
      start = evidence.stages[index - 1].end
      text.add("    silent from {moments.format(start)} to {moments.format(stage.end)}\n")
    }

    for at in stage.positions {
      text.add("    {event_line(history.events[at], detail_columns)}\n")
    }
  }

  text
}

fn step_title(rule: Rule, index: Size) -> Text {
  title = printf.replace_control_chars(rule.steps[index].text)
  if index == 0 { title } else { "then {title}" }
}

fn event_line(event: Event, detail_columns: [Text]) -> Text {
  var text = "line {event.line}: {moments.format(event.time)} {event.kind}"
  text.add(field("id", event.id) + field("source", event.source))
  for index, detail in event.details { text.add(field(detail_columns[index], detail)) }
  text
}

fn field(name: Str, value: Str) -> Text {
  if value.is_empty() { "" } else { " {quoted(name)}={quoted(value)}" }
}

const plain = ascii_set_where(c => c.is_letter() or c.is_digit() or "-_.@:/+".has(c))

// Outsiders write complaints, so a value mustn't be able to forge a line or drive the terminal.
fn quoted(value: Str) -> Text {
  is_plain = not value.is_empty() and value.bytes.all(byte => plain.has(byte))
  if is_plain { value } else { printf.replace_control_chars(json.quote(value)) }
}

test quoted {
  "abuse@example.net" => "abuse@example.net"
  "port scan"         => `"port scan"`
  "a\nline 9: \"b\""  => `"a\nline 9: \"b\""`
  "\u{202e}x"         => "\"\u{fffd}x\""
}
