# Notes

## Open questions
- Should the example's `gone-quiet` also wait 14 days from a later `fixed`? Only a warning and an
  escalation were asked for, so a warning on the 1st and a fix on the 14th give a closure on the
  15th. Since an escalation starts the wait, one with no warning before it leads to a closure too.
- Should a late warning drop the example's phishing escalation? It doesn't, so one that's sent after
  the 24 hours leaves "Nobody has acted on this yet" on the list.

## Rules that always hold
1. A duplicate report never counts twice toward a threshold.
2. A pattern that requires silence fires only after the whole period has passed, with nothing in it
   that breaks the silence, and no skipped row that may break it or be an `unless` event in it,
   apart from a blank row or a footer. Nothing that's dated after the present is proposed. With bare
   dates, nothing is proposed on a silence whose last day isn't over, because it's today or the day
   of an `--until` that has a time of day.
3. Events used up by one match never trigger the same rule again.
4. Events from different accounts never combine.
5. The events printed with a proposal justify it: they meet every step of its rule, in order and
   on time.
6. No pattern is missed: a rule fires at the first moment that the events it hasn't used up meet it.
   If rule 2 withholds that proposal, it's named on standard error, and counted in the summary.
7. Only duplicates, events after the end and the bad rows that `--skip-bad` skips are left out of a
   replay, and no event is made up.
8. `--pending` lists each rule that an account has begun to meet and still can, and doing what it
   says meets the next step. The only exception is a rule that's impossible in a way that isn't
   refused, such as by two `unless` lines together. If rule 2 withholds the partial match, it's
   named on standard error and counted, in place of being listed.
9. A file that has both bare dates and times of day is refused, and nothing is proposed from it.
   Skipped rows don't count for that.
10. With bare dates, a new id is never a duplicate, and a repeated id never counts twice.
11. No rule that could fire is refused as impossible, unless it has a `where` that nothing can meet.
12. Every open proposal is counted in exactly one task, and no settled one or forecast is in any.
13. A proposal is settled only by an event of its own account that its rule allows, and always when
    there is one.
14. `done by`, `dropped by` and `due in` never change what's proposed or pending.
15. Every skipped row is named exactly once, and no good row is skipped.
16. A skipped row never counts toward a threshold.
17. `--skip-bad` doesn't change the standard output for a file that has no bad row.
18. A row that's dated more than 24 hours after both the present and any `--until` has a bad time,
    so it's never left out without being named.

## Other rules
- An id names one complaint, and not a ticket that gathers several. It's unique across sources, so
  that a forwarded complaint is caught.
- A new id counts, even if it looks like an old complaint that's sent again beside it.
- A duplicate has the same kind, so `2 reports or complaints` counts an id twice if it's filed as
  both.
- A duplicate is left out of the replay altogether, so it doesn't break a silence.
- A match uses up all of its account's events up to its end, for that rule alone, and not only those
  that it cites. So a report that comes during a rule's final silence gets no proposal of its own.
- A second warning doesn't restart a grace period. `warning then report after 48h` is met by an old
  warning and a report that comes an hour after a new one.
- A replay ends at the last event, or at `--until`, and not at the present. Without `--until`, an
  event dated in the future is refused. A future `--until` is allowed, but a match that ends after
  the present is a forecast, and never a proposal.
- Without `--until`, a row that's at most 24 hours ahead refuses the file even with `--skip-bad`,
  since it isn't a bad row. How far ahead a bare date is counts from the start of its day, and so
  does a bare `--until`.
- An `--until` at midnight, such as `2026-11-15T00:00:00Z`, has a time of day, so with bare dates
  that day isn't over. A match that's a forecast for that reason still uses up its events, so
  `--pending` doesn't list it. The summary only mentions forecasts if there's one, or the end is in
  the future.
- A proposal isn't an event. A rule that waits for a warning needs the row that says that staff sent
  one.
- Accounts and ids are compared exactly. Kinds, keywords, column names and sources ignore case. A
  `where` ignores ASCII case in a detail, but telling duplicates apart doesn't, so `spam` isn't a
  copy of `SPAM`. Spaces around a cell never count.
- Of an event and its duplicates, the earliest is kept, except that with bare dates, a row with no
  id gives way to one of that day that has one. A copy of a duplicate is a duplicate, whichever is
  first in the file, unless it has a new id.
- Without `--skip-bad`, one bad row, or one of a kind that isn't declared, refuses the whole file,
  even if it's dated after `--until`.
- Skipped rows are named once both files have been read. So they come before a refusal for mixed
  dates and times or for the future, but a broken CSV file or a mistake in the patterns is reported
  alone.
- "There are no events to replay." has no count of skipped rows.
- A withheld proposal still uses up its events, and is withheld even if it's settled. The summary
  counts it as withheld, and not as a proposal. Its line doesn't say which row is the cause, since a
  row is only named once, and says "may break the silence" for a possible `unless` event too.
- A pending match is only named and counted as withheld with `--pending`.
- One row with no account can hold back every account's silences around its time, or all of them if
  it has no good time either, unless it's blank or a footer. That includes escalations.
- A column with no heading is a detail that's printed by its place, as `Column 4`. A `where` can't
  test it.
- A time of day needs `Z` or an offset. A day is 24 hours.
- A line of the patterns may end with LF, CR LF or CR.
- `m` isn't a unit, since it could mean minutes or months.
- If several sets of events would do, a proposal cites the latest, apart from a final silence, which
  is counted from the earliest point that it can be.
- Of the open partial matches that have met the most steps, `--pending` shows one that needs the
  fewest events, or whose silence ends first. Of those with a "by", it shows the one with the latest
  that isn't still in a grace period, or if all are, the one whose grace ends first. So one that
  needs more events, or is still in its grace period, may allow longer.
- The events that `--pending` asks for still have to keep to the step's `in`, `independent` and
  `where`. Its list is in order of account, and then of rule.
- An `independent` step doesn't pick out events that have no source, since they don't count toward
  it. So `2 independent reports unless report where source is not ""` is refused, as it can never
  fire.
- An event that matches an `unless` doesn't count toward any step of that rule.
- Rules don't affect each other, so two of them may propose different actions for one account.
- Proposals are printed in order of time, then of account, and then of the rules in the file.
- The first event that can settle a proposal decides for good. A proposal that was dropped stays
  dropped if staff then act on it, and one that's covered by `for` cites the earliest such event.
- `for` lets any event up to the proposal cover it, even one that the proposal cites or an `unless`
  picks out. Without `for`, an event during a rule's final silence doesn't settle its proposal.
- With a future `--until`, an event that's dated after the present settles proposals like any other.
- `due in` counts from the proposal's time, which for a final silence is the silence's end.
- If two open proposals of a rule have the same time, a task shows the one that's later in the
  replay.
- Tasks are only counted in the summary with `--todo`.
- With `--todo`, a mistake in either file may be reported before an `--until` that's in the future.
