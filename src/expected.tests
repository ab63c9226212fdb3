// Writes the model's answers as the program should print them, in text and in JSON.
import ./cases { step_text }
import ./model { Case, Proposed, Row, Settled, Task, Waiting }

pub data Printed { text: Text, json: Text }

pub fn time_of(day: Int) -> Text { "{cases.moment_of(day)}".replace(".000Z", "Z") }

pub fn until_option(case: Case) -> Text {
  until = time_of(case.until)
  "--until {if case.has_bare_until { until[..10] } else { until[..] }}"
}

fn event(row: Row) -> Printed {
  var text = "    line {row.line}: {time_of(row.day)} {row.kind}"
  cells = [("id", row.id), ("source", row.source), ("category", row.category), ("note", row.note)]
  for (name, value) in cells {
    if value != "" { text.add(" {name}={value}") }
  }

  Printed {
    text: text + "\n",
    json: "\{'line':{row.line},'time':'{time_of(row.day)}','kind':'{row.kind}','id':'{row.id}',"
      + "'source':'{row.source}',"
      + "'details':\{'category':'{row.category}','note':'{row.note}','serial':''}}",
  }
}

fn list(items: [Printed]) -> Printed {
  Printed {
    text: items.map(item => item.text).join(""),
    json: "[{items.map(item => item.json).join(",")}]",
  }
}

fn events(case: Case, lines: [Int]) -> Printed {
  list(lines.map(line => event(case.rows[line - 2])))
}

fn title(index: Int, step: Str) -> Text { "  {if index > 0 { "then " } else { "" }}{step}\n" }

fn met_steps(case: Case, rule: Str, lines: [List<Int>]) -> Printed {
  var steps = List<Printed>(), day = 0
  for index, step in case.rule_named(rule).steps[..lines.size] {
    var text = title(index, step_text(step))
    var json = "\{'step':'{step_text(step).replace("\"", "\\\"")}',"
    if step.silence is some(days) {
      text.add("    silent from {time_of(day)} to {time_of(day + days)}\n")
      json.add("'silent_from':'{time_of(day)}',")
      day += days
    }

    for line in lines[index] { day = case.rows[line - 2].day }
    cited = events(case, lines[index])
    json.add("'end':'{time_of(day)}','events':{cited.json}}")
    steps.push(Printed { text: text + cited.text, json })
  }

  list(steps)
}

// The JSON above is written with single quotes, to be easier to read.
fn finished(text: Str, json: Str) -> Printed { Printed { text, json: json.replace("'", "\"") } }

fn settlement(case: Case, settled: Settled?) -> Printed {
  Settled { outcome, line } = settled else return Printed { text: "", json: "" }
  cited = event(case.rows[line - 2])
  Printed { text: "  {outcome}: {cited.text.trim_start()}", json: ",'{outcome}':{cited.json}" }
}

pub fn proposal(case: Case, proposed: Proposed) -> Printed {
  Proposed { day, account, rule, lines, settled } = proposed
  action = case.rule_named(rule).action
  steps = met_steps(case, rule, lines)
  ending = settlement(case, settled)
  (verb, noun) = if case.is_forecast(proposed) {
    ("forecast", "forecast")
  } else {
    ("propose", "proposal")
  }

  finished(
    "{time_of(day)} {account}: {verb} {action} (rule {rule})\n{steps.text}{ending.text}\n",
    "\{'type':'{noun}','time':'{time_of(day)}','account':'{account}','action':'{action}',"
      + "'rule':'{rule}','steps':{steps.json}{ending.json}}\n",
  )
}

// Returns the task's line, and then its proposals.
pub fn task(case: Case, to_do: Task) -> List<Printed> {
  Task { account, action, open, since, due, shown } = to_do
  var text = "{account}: to do {action} ({open} open since {time_of(since)}"
  var json = "\{'type':'task','account':'{account}','action':'{action}','open':{open},"
  json.add("'since':'{time_of(since)}'")
  if due is some(day) {
    text.add(", due {time_of(day)}")
    json.add(",'due':'{time_of(day)}'")
  }

  is_overdue = (due else case.until) < case.until
  text.add(if is_overdue { ", overdue)\n" } else { ")\n" })
  json.add(",'overdue':{is_overdue}}\n")
  [finished(text, json)] + shown.map(each => proposal(case, each))
}

pub fn pending_match(case: Case, waiting: Waiting) -> Printed {
  Waiting { account, rule, lines, counted, needed, after, end } = waiting
  action = case.rule_named(rule).action
  steps = met_steps(case, rule, lines)
  cited = events(case, counted)
  next = step_text(case.rule_named(rule).steps[lines.size])
  var text =
    "{account}: pending {action} (rule {rule})\n{steps.text}{title(lines.size, next)}{cited.text}"
  text.add(if needed > 0 { "    needs {needed} more" } else { "    needs silence" })
  var json = "\{'type':'pending','account':'{account}','action':'{action}','rule':'{rule}',"
  json.add("'steps':{steps.json},'next':\{'step':'{next.replace("\"", "\\\"")}',")
  json.add("'events':{cited.json},'events_needed':{needed}")
  if after is some(day) {
    text.add(" after {time_of(day)}")
    json.add(",'after':'{time_of(day)}'")
  }

  if end is some(day) {
    text.add(" {if needed > 0 { "by" } else { "until" }} {time_of(day)}")
    json.add(",'end':'{time_of(day)}'")
  }

  finished(text + "\n\n", json + "}}\n")
}
