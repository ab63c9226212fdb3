# Notes

## Rules that always hold
1. A duplicate report never counts twice toward a threshold, and nor does a repeated id. With bare
   dates, a new id is never a duplicate.
2. A pattern that requires silence fires only after the whole period has passed, with nothing in it
   that breaks the silence, and no skipped row that may break it or be an `unless` event in it,
   apart from a blank row or a footer.
3. Events used up by one match never trigger the same rule again.
4. Events from different accounts never combine.
5. The events printed with a proposal justify it: they meet every step of its rule, in order and
   on time.
6. No pattern is missed: a rule fires at the first moment that the events it hasn't used up meet it.
7. `--pending` lists each rule that an account has begun to meet and still can, and doing what it
   says meets the next step. The only exception is a rule that's impossible in a way that isn't
   refused, such as by two `unless` lines together.
8. Whatever rule 2 withholds from those two lists, because of a skipped row, is named on standard
   error and counted in the summary.
9. Only duplicates, events after the end and the bad rows that `--skip-bad` skips are left out of a
   replay, and no event is made up. So with no bad row, that option doesn't change what's listed.
   Every skipped row is named exactly once, and never counts toward a threshold.
10. The future is never taken as known. Nothing that's dated after the present is proposed, and with
    bare dates, nor is anything that rests on a silence whose last day isn't over, because it's
    today or the day of an `--until` that has a time of day. A row that's dated more than 24 hours
    after both the present and any `--until` is bad, so it's never left out without being named.
11. A file that has both bare dates and times of day is refused, and nothing is proposed from it.
    Skipped rows don't count for that.
12. No rule that could fire is refused as impossible, unless it has a `where` that nothing can meet.
13. A proposal is settled only by an event of its own account that its rule allows, and always when
    there is one. `done by`, `dropped by` and `due in` have no part in what's proposed or pending.
14. Every open proposal is counted in exactly one task, and no settled one or forecast is in any.

## Other rules
Reading the files:
- Accounts and ids are compared exactly. Kinds, keywords, column names and sources ignore case. A
  `where` ignores ASCII case in a detail, but telling duplicates apart doesn't, so `spam` isn't a
  copy of `SPAM`. Spaces around a cell never count.
- A column with no heading is a detail that's printed by its place, as `Column 4`. A `where` can't
  test it.
- A time of day needs `Z` or an offset. A day is 24 hours.
- A line of the patterns may end with LF, CR LF or CR.
- `m` isn't a unit, since it could mean minutes or months.

The end of a replay, and future dates:
- A row that's at most 24 hours ahead isn't a bad row, so without `--until` it refuses the file even
  with `--skip-bad`. How far ahead a bare date is counts from the start of its day, and so does a
  bare `--until`. With a future `--until`, an event that's dated after the present settles proposals
  like any other.
- An `--until` at midnight, such as `2026-11-15T00:00:00Z`, has a time of day, so with bare dates
  that day isn't over. A match that's a forecast for that reason still uses up its events, so
  `--pending` doesn't list it.
- The summary only mentions forecasts if there's one, or the end is in the future.

Matching:
- A match uses up all of its account's events up to its end, and not only those that it cites. So a
  report that comes during a rule's final silence gets no proposal of its own.
- A second warning doesn't restart a grace period. `warning then report after 48h` is met by an old
  warning and a report that comes an hour after a new one.
- A proposal isn't an event. A rule that waits for a warning needs the row that says that staff sent
  one.
- If several sets of events would do, a proposal cites the latest, apart from a final silence, which
  is counted from the earliest point that it can be.
- An `independent` step doesn't pick out events that have no source, since they don't count toward
  it. So `2 independent reports unless report where source is not ""` is refused, as it can never
  fire.
- An event that matches an `unless` doesn't count toward any step of that rule.
- Rules don't affect each other, so two of them may propose different actions for one account.
- Proposals with the same time are printed in order of account, and then of the rules in the file.
  So are all pending matches.
- Of the open partial matches that have met the most steps and are waiting on a silence, `--pending`
  shows the one whose silence ends first. Of those that need events, one that isn't shown may allow
  longer, if it needs more events or is still in its grace period.

Settling and tasks:
- The first event that can settle a proposal decides for good. A proposal that was dropped stays
  dropped if staff then act on it, and one that's covered by `for` cites the earliest such event.
- `for` lets any event up to the proposal cover it, even one that the proposal cites or an `unless`
  picks out. Without `for`, an event during a rule's final silence doesn't settle its proposal.
- `due in` counts from the proposal's time, which for a final silence is the silence's end.
- If two open proposals of a rule have the same time, a task shows the one that's later in the
  replay.

Mistakes and bad rows:
- A row is bad even if it's dated after `--until`.
- Skipped rows are named once both files have been read. So they come before a refusal for mixed
  dates and times or for the future, but a broken CSV file or a mistake in the patterns is reported
  alone. With `--todo`, a mistake in either file is reported before an `--until` in the future.
- A withheld proposal still uses up its events, and is withheld even if it's settled. The summary
  counts it as withheld, and not as a proposal. Its line doesn't say which row is the cause, since a
  row is only named once, and says "may break the silence" for a possible `unless` event too.
- A pending match is only named and counted as withheld with `--pending`.
- One row with no account can hold back every account's silences around its time, or all of them if
  it has no good time either, unless it's blank or a footer. That includes escalations.
