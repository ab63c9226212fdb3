# complaints

An internet provider's abuse desk gets many complaints about the same few accounts. This command
helps its staff decide what to do about them. Staff write patterns, such as three independent
reports, then a warning, then another report. The command replays the desk's dated events against
those patterns, and proposes warnings, escalations and closures, each with the events that justify
it. It can also list what's still to be done. It only reads and prints.

## A first run
The events are a CSV file, with a row for each complaint and for each thing that staff did. These
are the first rows of example/events.csv:

    time,account,kind,id,source,category
    2026-11-02T08:10:00Z,acct-17,report,sc-901,spamcop,spam
    2026-11-02T11:45:00Z,acct-42,report,ax-310,abusix,spam
    2026-11-03T06:00:00Z,acct-17,report,ax-322,abusix,spam
    2026-11-03T09:30:00Z,acct-17,report,sc-901,helpdesk,spam
    2026-11-04T14:20:00Z,acct-17,report,ce-77,cert,botnet
    2026-11-04T16:00:00Z,acct-17,warning,,desk,

The patterns are a file of rules. This is the first of the four in example/desk.patterns:

    rule first-warning:
      3 independent reports in 7d
      unless warning
      propose warning "Ask the customer to scan their machines"
      done by warning for 7d
      dropped by fixed or closed
      due in 24h

Build the command, and give it both files:

    stet build -o complaints
    ./complaints example/desk.patterns example/events.csv

It prints three proposals, and then a summary:

    2026-11-04T14:20:00Z acct-17: propose warning (rule first-warning)
      note: Ask the customer to scan their machines
      3 independent reports in 7d
        line 2: 2026-11-02T08:10:00Z report id=sc-901 source=spamcop category=spam
        line 4: 2026-11-03T06:00:00Z report id=ax-322 source=abusix category=spam
        line 6: 2026-11-04T14:20:00Z report id=ce-77 source=cert category=botnet
      done: line 7: 2026-11-04T16:00:00Z warning source=desk

    2026-11-09T07:15:00Z acct-17: propose escalation (rule still-infected)
      3 independent reports in 7d
        line 2: 2026-11-02T08:10:00Z report id=sc-901 source=spamcop category=spam
        line 4: 2026-11-03T06:00:00Z report id=ax-322 source=abusix category=spam
        line 6: 2026-11-04T14:20:00Z report id=ce-77 source=cert category=botnet
      then warning
        line 7: 2026-11-04T16:00:00Z warning source=desk
      then report after 48h within 30d
        line 10: 2026-11-09T07:15:00Z report id=ax-371 source=abusix category=spam

    2026-11-19T12:00:00Z acct-42: propose closure (rule gone-quiet)
      warning or fixed or escalated
        line 9: 2026-11-05T12:00:00Z warning source=desk
      then no report or warning or escalated or closed for 14d
        silent from 2026-11-05T12:00:00Z to 2026-11-19T12:00:00Z

    Replayed 9 events of 3 accounts up to 2026-11-20T13:00:00Z, leaving out 1 duplicate: 3 proposals.

Line 5 isn't cited, since it's a copy of the complaint on line 2. The first proposal is marked done,
since line 7 shows that the warning was sent.

The rest of this page covers [the morning's routine](#a-mornings-routine), [the options](#options),
[the events](#events), [the patterns](#patterns), [the limits](#limits) and
[what's proved](#whats-proved-and-whats-tested).

## A morning's routine
These commands name a time on 22 November 2026, so that they print the same whenever you run them.
On a real morning, write `--until now`. Without it, the replay ends at the last event, so it misses
the silences that have ended since, and what has become overdue.

1. Bring the events up to date, and ask for the day's work.

       ./complaints example/desk.patterns example/events.csv --todo --until 2026-11-22T08:00:00Z --skip-bad

   That prints these tasks, each with its proposals under it:

       acct-17: to do escalation (1 open since 2026-11-09T07:15:00Z, due 2026-11-11T07:15:00Z, overdue)
       acct-58: to do escalation (1 open since 2026-11-21T13:00:00Z, due 2026-11-21T17:00:00Z, overdue)
       acct-42: to do closure (1 open since 2026-11-19T12:00:00Z, due 2026-11-26T12:00:00Z)

   The warning that was proposed for acct-17 isn't there, since line 7 shows that it was sent.
2. Repair any rows that standard error says were skipped, and run it again. Until then, the list
   may lack a task that rests on one of them, or have one that it would have canceled or settled.
3. Work from the top, and add a row to the events for each thing that you do. To try that, use a
   copy of the example:

       mkdir -p tmp && cp example/events.csv tmp/events.csv
       echo '2026-11-22T08:30:00Z,acct-17,escalated,,desk,' >> tmp/events.csv

4. Ask again an hour later, and acct-17's task is gone.

       ./complaints example/desk.patterns tmp/events.csv --todo --until 2026-11-22T09:00:00Z --skip-bad

   Without `--todo`, its proposal now ends with this line:

       done: line 12: 2026-11-22T08:30:00Z escalated source=desk

A task gathers all of one account's open proposals of one action, from any rules. "since" is the
time of the earliest. "due" is the earliest time at which any is due, and is left out if none has a
`due in`. A task is overdue if the replay ends later than that. Under its line comes the latest open
proposal of each of its rules, in the rules' order.

Tasks are in order of due time, with those that have none last, then of "since", then of account,
and then warning, escalation, closure. `--pending` and `--duplicates` follow them, and the summary
counts the tasks and those overdue. In JSON, a task has `account`, `action`, `open`, `since`, any
`due`, and `overdue`, and its proposals follow on their own lines.

## Options
| Option | What it does |
|-|-|
| `--until TIME` | Replays up to and including this time, or `now`. Without it, the replay ends at the last event. Only go past that if the file is complete up to then. A match that ends in the future is printed with `forecast` in place of `propose`. With [bare dates](#events), so is one that ends in a silence whose last day isn't over. |
| `--todo` | Prints tasks in place of the proposals. Each rule needs a `done by`, and `--until` can't be in the future. |
| `--pending` | Also shows each rule's furthest open partial match for each account, and what it still needs. Of those that need the fewest events, it's the one with the latest deadline that isn't still in a grace period, or else the one whose grace ends first. |
| `--duplicates` | Also lists the events that were left out as duplicates. |
| `--skip-bad` | Skips and names each row that has a bad time, account or kind, in place of refusing the file. See [Bad rows](#bad-rows). |
| `--json` | Prints one JSON object on each line, whose `type` is `proposal`, `forecast`, `task`, `pending` or `duplicate`. |

A summary goes to standard error. The exit code is 0 after a replay, 1 for a mistake in either file,
2 for a wrong option, a file that can't be read or output that can't be written, and 141 if the
output's pipe is closed.

## Events
The events are a CSV file with a header, or `-` for standard input. Rows may come in any order, but
those with the same time happen in the file's order.

| Column | What it holds |
|-|-|
| `time` | `2026-11-02T08:10:00Z`, with any offset, or `2026-11-02`, which is the start of that day in UTC |
| `account` | Whose event it is |
| `kind` | One of the kinds that the patterns declare |
| `id` (optional) | The complaint's own reference |
| `source` (optional) | Who reported it |
| any others | Details, which are printed and can be tested |

Either every row has a time of day, or none does, since nothing says where a bare date falls among
that day's times. A file with both is refused, even if they're for different accounts or come after
`--until`, which itself takes either form with either file.

An event is a duplicate if an earlier one of its account and kind has the same id, whatever its
source. Rows are also compared by their account, kind, time, source and details:
- With times of day, those that agree are one complaint. It counts once if it has a new id among
  them, or no id at all, and doesn't count if all of its ids have come before.
- With bare dates, a new id always counts. A row with no id is a duplicate if it agrees with any row
  that has one, or with an earlier row that has none. `--duplicates` names the row that's kept for
  the first of those with an id, if there is one.

A duplicate is left out of the replay altogether, so it doesn't break a silence.

With bare dates, a later row could still break a silence on its last day. So a match that ends in a
silence is only a forecast, and in no task, if that silence ends today, or on the day of an
`--until` that has a time of day. Days are in UTC, and the summary counts these forecasts. A past
day that's given as a bare `--until`, or is the last event's, is taken as over.

### Bad rows
A row is bad if:
- its time is blank, can't be read, or is more than 24 hours after both the present and any
  `--until`,
- its account is blank, or
- its kind is blank or isn't declared.

One bad row refuses the file, unless `--skip-bad` is given. Then each is named on standard error, in
the file's order, for the first of those mistakes, and the summary counts them:

    complaints: skipped events.csv:7: the account is blank

A skipped row cancels no match, and has no part in thresholds, duplicates, settling, the end of the
replay, or the checks for mixed dates and times and for the future. It doesn't change the exit code.
Any other mistake is still refused, such as a broken quote or a row with the wrong number of cells.

A skipped report mustn't pass for silence. So a proposal, forecast or pending match is withheld if a
skipped row may break a silence that it relies on, or may be one of its rule's `unless` events
during that silence. The summary ends with how many there are, as in `, 2 withheld.`, and each is
named after the skipped rows:

    complaints: withheld closure for acct-42 (rule gone-quiet): a bad row may break the silence from 2026-11-05T12:00:00Z

The row's good cells are believed, and its bad ones could be anything. So one that's dated too
far ahead could have had any time, one with no account could be anyone's, and one of an undeclared
kind could be a misspelled report. To release what's withheld, repair the row, remove it, or
declare its kind. These withhold nothing:
- A row that's wholly blank, or has only one cell filled, which isn't a good time, account or kind.
  So a footer such as `Total: 1,,,,,` is harmless, but so is a real report of which only the id or a
  garbled time is left. A footer with two cells filled withholds like any other bad row.
- A row that could only be an `unless` event outside the rule's silences. So a rule with no silence
  is never withheld, though a skipped `fixed` might have canceled it.
- A row at a time when it would be a duplicate, after a good row with its account, kind and id.

## Patterns
A file declares its kinds of event, as in `events report, warning, fixed`, and then has its rules.
A rule is `rule NAME:`, its steps joined by `then`, any `unless` lines, and `propose warning`,
`propose escalation` or `propose closure`, which may be followed by a note in quotes. `#` starts a
comment, and line breaks don't matter. Other events may come between those of a match.

| Write | For |
|-|-|
| `report`, `warning or fixed` | One event of such a kind |
| `3 reports` | Three of them. A kind may be written in the plural |
| `3 independent reports` | Three from different sources. One with no source doesn't count |
| `report where category is "spam" or "scan" and source is not "test"` | Only those with such details. Put a column's name in quotes if it has spaces |
| `3 reports in 7d` | At most 7 days from the first to the last |
| `then report after 48h` | A grace period: only those more than 48 hours after the previous step count |
| `then warning within 3d` | A deadline: the step ends at most 3 days after the previous one |
| `then no report for 14d` | Silence for 14 days from the previous step. A report at the last instant still breaks it |
| `unless fixed` | Such an event drops all of this rule's partial matches for the account |

A period is a whole number of `min`, `h`, `d` or `w`, which may be spelled out, as in `2 weeks`.

A rule fires as soon as an account meets it. That uses up the account's events so far, for that rule
only, and the rule starts afresh. A broken silence doesn't restart by itself: to wait for 14 quiet
days after the latest report, write `report then no report for 14d`.

After its action and note, a rule may have these lines, in any order. They never change what's
proposed or pending, and their words can still name kinds.

| Write | For |
|-|-|
| `done by warning` | Such an event after a proposal shows that staff acted |
| `done by warning for 7d` | It also covers the proposals that are made up to exactly 7 days after it |
| `dropped by fixed or closed` | Such an event after a proposal makes the action needless |
| `due in 24h` | The time allowed from a proposal. A rule has at most one |

`done by` and `dropped by` may repeat, and pick out events as `unless` does, with any `where`. A
proposal is settled by its account's first replayed event that comes after it and fits one of them,
or that covers it. If that event could do both, the proposal is done. Until then it's open. One
event may settle many proposals, and still counts toward patterns. A settled proposal or forecast
ends with a line `done:` or `dropped:` that cites the event, or in JSON with a member of that name.

"After" means later in the replay than the proposal's last event, so the file's order breaks ties.
If the rule ends in a silence, it means dated at or after the silence's end. Write such a rule as
the example's last two are written:
- Name in the silence every kind that's in its `done by` or `dropped by`, as in `no warning or fixed
  or escalated or closed for 24h`. Otherwise the rule fires even though staff acted in time.
- Don't give its `done by` a `for` instead. The rule would still fire, already done, and use up any
  report that came after staff acted, which would then never get a task.
- To have an event start the wait again, name its kind in the step before the silence too.

Patterns that can never be met are refused, in these cases. Values are compared as they are in
matching.
- A `where` that no event could meet, even in a silence, an `unless`, a `done by` or a `dropped by`.
- An `independent` step whose `where` allows fewer named sources than its count.
- A step that needs events, if for each of its kinds, some one `unless` picks out every event of
  that kind that the step does. So `report then warning unless warning` is refused, but `warning or
  fixed` may go with `unless fixed`, and `no warning for 24h` with `unless warning`.
- A `within` that's no longer than its `after`.

## Limits
### Ids and duplicates
- Only a column headed `id` is an id. One headed `Complaint ID` is just a detail. A column of row
  numbers is a detail too, so it makes copies differ, and they count twice unless they share an id.
- `-`, `N/A` and `unknown` are believed as ids, sources and accounts. So reports with the id `-` are
  duplicates of each other, and those three words are three independent sources. Leave the cell
  blank if you don't know an id or a source.
- The first copy of a complaint is kept, even if a later one is fuller. A category that only the
  later copy has is never seen.
- An id names one event, and not a ticket that gathers several. So a second warning under one ticket
  number is a duplicate.
- An id is the same whichever source gives it. If two reporters' numbers can collide, put the
  reporter's name in the id, as in `spamcop-1001`.
- A complaint counts twice if it's sent again at another time without its id, or, with bare dates,
  if it's logged under two ids. It also does in `2 reports or complaints`, if it's filed as both.

### Dates
- With bare dates, each day's events happen in the file's order, so a file that's newest first runs
  each day backward. A silence is measured between the starts of days.
- In a file with times, a bare `--until` is the start of that day. So `--until 2026-11-02` leaves
  out a report at 08:00 on 2 November.
- A mistyped date is only caught if it can't be read or is too far ahead, as described above. A
  report that's dated 2025 for 2026, or has its day and month swapped and isn't that far ahead, is
  believed, and may pass for silence.

### Rules
- A `where` after `or` tests every kind. So `no warning or report where category is "spam" for 7d`
  isn't broken by a warning that has no category.
- A rule that's impossible only in a way that isn't listed above, such as by two `unless` lines
  together, is accepted. It never fires, though `--pending` may list it.
- A skipped row only withholds what relies on a silence. Until it's repaired, there may be a task
  that it would have canceled or settled. [Bad rows](#bad-rows) has the details.

### The example's rules
- They never close a case whose last event is a report, however long it has been quiet since.
- A later `fixed` doesn't restart the wait for a closure. A warning on the 1st and a fix on the 14th
  give a closure on the 15th.
- An escalation alone starts that wait, even with no warning before it.
- A late warning leaves the phishing escalation open. One that's sent after the 24 hours doesn't
  take "Nobody has acted on this yet" off the list.

### Time and memory
The events are held in memory. Two million took about 6 seconds and 1 GB. Settling and `--todo`
added nothing to that, even with most proposals in one account. Each event also costs time in
proportion to a step's count, and so does the memory of each partial match that's waiting. For
300,000 reports about one account, `100 reports then report after 30d` took 0.3 GB, and a count of
1,000 took 2.4 GB. With `--skip-bad`, each bad row costs time and memory for every silence that it
might break. Two million rows, half of them of an undeclared kind, took 6 seconds and 1.3 GB with
the example's rules, but 20 seconds and 6.5 GB with 30 rules that each had a silence.

## What's proved, and what's tested
A proved statement has been checked by Stet's prover for every input, and a tested one only on some.
`stet prove --thorough` runs the proofs, and `stet test --thorough --scripts` runs the tests.

The proofs begin once the rules and events have been read, and stop before anything is printed. In
between, these hold for any rules and events. A skipped row isn't an event, and what's called
proposed or pending here may still be withheld because of one.

### The four promises
SPEC.md makes four promises, and src/guarantees.stet proves each of them.
1. **Duplicate reports never count twice toward a threshold.** [Events](#events) says what a
   duplicate is, and [Limits](#limits) says which copies aren't recognized.
2. **A pattern that requires silence fires only after the whole period has passed.** The period has
   no event in it that the silence rules out, apart from duplicates. An event at the same time as
   the one that starts the silence is only in it if it's later in the file.
3. **Events used up by one match never trigger the same rule again.** No event is in two proposals
   of one rule, and each proposal starts after all that the one before it used up.
4. **Events from different accounts never combine.** A proposal's events all come from one account's
   history.

### What else is proved
These are proved of events and duplicates:
- Each account's history is exactly its events up to the end, in order of time and then of the file,
  less the duplicates.
- Copies can't drop each other. A complaint with a new id is replayed, or else a copy with its time,
  source and details is. One whose ids have all come before isn't, and nor is such a copy of it.
- An id is never replayed twice for one account and kind. With bare dates, each id that has come by
  the end is replayed, on its earliest date.
- Without `--until`, the replay ends at the last event, and an event in the future is refused. With
  it, even as `--until now`, events after the end are left out with no warning. But none of those is
  more than 24 hours after both the present and the end, since such a row is never read as an event.
- Without `--skip-bad`, an event of an undeclared kind is refused, and no row is skipped.
- Bare dates and times of day are never replayed together.

These are proved of proposals:
- A proposal's events meet every step of its rule, in order, in number, from different sources if it
  asks for that, and on time, with no `unless` event among them.
- A match is a forecast just if it ends after the present, or, with bare dates, ends in a silence
  whose last day is today or that of an `--until` with a time of day. That no later row of that day
  can break a silence earlier in a proposal is only tested.
- No event is in two proposals of one rule, and each starts after all that the one before used up.
- Nothing is missed or late. Whenever an account's events meet a rule, that's proposed, unless a
  proposal of that rule has used up some of them by then.
- Proposals are in order of time.
- If an account has open partial matches of a rule, exactly one is pending, and none has met more
  steps. What it's said to need is right: when its silence ends, or how many events, and which times
  will do. That many at such times meet the step, if they also keep to its own `in`, `independent`
  and `where`, and no `unless` event comes.
- A `where` is only found impossible if no event could meet it. A step is only found to have too few
  sources, or to be always canceled, if no events at all could make its rule fire.

These are proved of settling and tasks:
- A proposal is settled by the first event of its account's history that its rule allows, and always
  if there is one. If that event could make it either done or dropped, it's done.
- `done by`, `dropped by` and `due in` have no part in what meets a rule, or in which partial
  matches are open.
- With `--todo`, every open proposal that isn't withheld or a forecast is counted once, in the one
  task for its account and action. No task has a settled proposal or a forecast.
- A task's "since" and "due" are the earliest of its proposals', and it's overdue just if one of
  them is. Tasks are in order of due time, with those that have none last.

These are proved of `--skip-bad`:
- A row that was read as an event is skipped just if its kind isn't declared, and is then left out
  of the replay. Each skipped row is on the list to be named once, in the file's order.
- A proposal is withheld, and is in no task, if correcting a skipped row's bad cells could make that
  row break its silence, or match an `unless` during it. The row's other cells are believed, even if
  they're wrong. This is only tested for a row that shares an id with a good row, has the very time
  at which the silence starts, or has a bare date among times of day or the reverse. Blank rows and
  footers, as described above, are left out, and telling which those are is only tested.
- Nothing is withheld if no row is skipped.

### What's only tested
- Reading the options, the clock and the two files is only tested. That includes accepting good
  files, which mistake is reported first, telling a bare date from a time, and which sources count
  as the same.
- So is which events a kind, a `where` and an `unless` pick out, which goes for `done by` and
  `dropped by` too. The proofs take that as the code has it.
- So is all printing, which includes what `--duplicates` lists, the word `forecast` and the
  summary's counts.
- Tests check that each impossible pattern in the list above is found, and that the parser refuses
  just those.
- They check which rows have a bad time, a blank account or a blank kind, that each of those is
  skipped once, and that `--skip-bad` doesn't change the standard output for a file with no bad row.
- They check that no more is withheld than should be, which pending matches are withheld, and that
  all that's withheld is named and counted.
- They check that adding `done by`, `dropped by` or `due in` changes nothing else that's printed,
  such as the events cited.
- They check which proposals are shown under a task, the order of tasks with the same due time or
  none, and that `--todo` refuses a rule with no `done by`.
- They check that a proposal cites the latest events that would do, and the order of proposals with
  the same time.
- They check which partial match is pending if several have met as many steps, which includes
  choosing the latest deadline, and the order of that list.
- They check that the example's last two rules list just the work that's owed, and that the commands
  on this page print what's shown.

Beside hand-written cases, the tests run random files of several rules through the whole command,
and compare its text and JSON with a search of every combination of events (src/model.tests). They
also add the events that `--pending` asks for, and replay again, and they try random rules on every
sort of event, to see which have to be refused. With bad rows, the search tries every repair. The
tests of the whole command are in src/end_to_end/, with a file for each subject.

Two things are checked at run time: that a rule's first step needs no earlier one, and that a replay
doesn't end at the last instant that the program can hold, some 18,000 years from now. Input that
breaks either is refused before that. It isn't proved that the program never panics, though no index
or arithmetic in src/parser.stet, rules.stet, matcher.stet, proposals.stet or settling.stet can make
it, apart from counters.
