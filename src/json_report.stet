// Writes what a replay found for other programs, as one JSON object on each line.
import json { Json }
import ./events { Event }
import ./history { Duplicate, History }
import ./horizon { Horizon }
import ./matches { Match }
import ./moments
import ./proposals { Proposal, PendingMatch }
import ./rules { Action, Rule }
import ./todo { Task }

type Line =
  | proposal(ProposalLine)
  | forecast(ProposalLine)
  | task(TaskLine)
  | pending(PendingLine)
  | duplicate(DuplicateLine)

Line is Json { tag = :member("type") }

data ProposalLine {
  time: Text,
  account: Text,
  action: Action,
  rule: Text,
  note: Text?,
  steps: List<MetStep>,
  done: CitedEvent? = none,
  dropped: CitedEvent? = none,
}

data TaskLine { account: Text, action: Action, open: Int, since: Text, due: Text?, overdue: Bool }
data PendingLine { account: Text, action: Action, rule: Text, steps: List<MetStep>, next: NextStep }
data DuplicateLine { account: Text, line: Int, duplicate_of: Int }
data MetStep { step: Text, silent_from: Text?, end: Text, events: List<CitedEvent> }
data NextStep { step: Text, events: List<CitedEvent>, events_needed: Int, after: Text?, end: Text? }

data CitedEvent {
  line: Int,
  time: Text,
  kind: Text,
  id: Text,
  source: Text,
  details: Map<Text, Text>,
}

pub fn proposal(proposed: Proposal, detail_columns: [Text], horizon: Horizon) -> Text {
  var line = ProposalLine {
    time: moments.format(proposed.time()),
    account: proposed.history.account,
    action: proposed.rule.action,
    rule: proposed.rule.name,
    note: proposed.rule.note,
    steps: met_steps(proposed.rule, proposed.history, proposed.evidence, detail_columns),
  }

  if proposed.settlement is some(settlement) {
    event = cite(proposed.history.events[settlement.position], detail_columns)
    match settlement.outcome {
      :done => line.done = event
      :dropped => line.dropped = event
    }
  }

  encode(if horizon.is_forecast(proposed) { :forecast(line) } else { :proposal(line) })
}

pub fn task(to_do: Task, end: Moment) -> Text {
  encode(:task(TaskLine {
    account: to_do.account,
    action: to_do.action,
    open: to_do.open.size,
    since: moments.format(to_do.since),
    due: to_do.due.map(time => moments.format(time)),
    overdue: to_do.is_overdue(end),
  }))
}

pub fn pending_match(pending: PendingMatch, detail_columns: [Text]) -> Text {
  PendingMatch { rule, history, evidence } = pending
  need = pending.need()
  next = NextStep {
    step: rule.steps[evidence.partial.stages.size].text,
    events: evidence.counted.map(at => cite(history.events[at], detail_columns)),
    events_needed: need.events,
    after: need.after.map(time => moments.format(time)),
    end: need.end.map(time => moments.format(time)),
  }

  steps = met_steps(rule, history, evidence.partial, detail_columns)
  encode(:pending(PendingLine {
    account: history.account,
    action: rule.action,
    rule: rule.name,
    steps,
    next,
  }))
}

pub fn duplicate(account: Str, repeat: Duplicate) -> Text {
  encode(:duplicate(DuplicateLine { account, line: repeat.line, duplicate_of: repeat.kept_line }))
}

fn encode(line: Line) -> Text { json.encode(line) + "\n" }

fn met_steps(
  rule: Rule,
  history: History,
  evidence: Match,
  detail_columns: [Text],
) -> List<MetStep> {
  var steps = List<MetStep>()
  for index, stage in evidence.stages {
    is_silence = rule.steps[index].demand is :silence(_)
    steps.push(MetStep {
      step: rule.steps[index].text,
      silent_from: if is_silence { moments.format(evidence.stages[index - 1].end) } else { none },
      end: moments.format(stage.end),
      events: stage.positions.map(at => cite(history.events[at], detail_columns)),
    })
  }

  steps
}

fn cite(event: Event, detail_columns: [Text]) -> CitedEvent {
  var details = Map<Text, Text>()
  for index, detail in event.details { details[detail_columns[index]] = detail }
  CitedEvent {
    line: event.line,
    time: moments.format(event.time),
    kind: event.kind,
    id: event.id,
    source: event.source,
    details,
  }
}
