# Reviews

## 2027-01-07, of c62d02f: no bug found

### What was tried
- The 24 given cases, through the built program.
- Odd text: years 0 and 9999, leap seconds, offsets, microseconds, byte-order marks, line endings,
  stray quotes, control characters, Unicode sources and headings, plural kinds and huge periods.
- Files that were joined, cut short, linked or piped, the program's own output, and a full disk.
- About 24,000 random files with bad rows, in both forms of date. Each bad row was named once. The
  output was that of the good rows alone, less as many findings as were said to be withheld. No row,
  once restored, broke a printed silence (but see 7). Repeating every row added only duplicates.
- Two million rows, and 300,000 reports about one account, both spread out and at one instant. Each
  run took under 7 seconds, apart from 4 below.

### For the owner to decide
None of these breaks a stated rule, but each was seen and could hurt a user. The worst are first.
Unless a rule is given, they use example/desk.patterns with `--todo --until now --skip-bad`, and the
header `time,account,kind,id,source,category`.

1. **A mistyped year passes for silence in the morning's routine.** `2026-11-01,a,warning,,,` and
   `2062-11-05,a,report,r,s,` give an overdue closure. The report is after the end, so it's neither
   named nor counted. Without `--until`, it's refused. Should `--until now` name such rows?
2. **A reused id hides a real event.** spamcop's report `1001` on 1 October, a warning on 1 November
   and abusix's own `1001` on 5 November give a closure. A feed that writes `-` for no id loses its
   reports the same way. A second warning under the same ticket number is dropped too, so a phishing
   report that staff had answered was escalated with "Nobody has acted on this yet". The only sign
   is the count of duplicates. Should a proposal mention a duplicate that falls in its silence?
3. **One bad row can take urgent work off the list.** A footer such as `Total: 1,,,,,` withholds
   every account's phishing escalation, and a row of an undeclared kind such as `note` withholds its
   own account's. Standard output can then be empty, even with `--json`, and the exit code is 0.
   Work is withheld even if every repair would leave it to do: phishing reports at 00:00 and 05:00,
   with a warning that has no account at 01:00, give no task, though nothing could break the second
   report's silence. This bears on the open question in NOTES.md.
4. **Skipping costs time and memory for each bad row times each silence.** Of two million rows, half
   had the undeclared kind `note`. With 30 rules like `report where category is "c1" then no warning
   or fixed for 24h`, `--skip-bad` took 28 s and 9.4 GB. With `note` declared, it took 4 s and
   1.1 GB.
5. **A skipped row can still lead to a wrong task.** The row is named, but the task isn't marked.
   After `2026-11-01,a,warning,,,`, the swapped cells of `a,2026-11-05,report,r,s,` give a closure,
   since the date is believed to be the account. A `fixed` row dated `5 Nov` leaves an overdue
   escalation that it would have canceled.
6. **A second warning gives no new grace.** After three reports and warnings on 4 and 9 November, a
   report an hour after the second warning is escalated, and only the first warning is cited.
7. **Rows that look alike are told apart only by their times and ids.**
   - A report with no id that's logged again a second later meets `2 reports`. So does one that's
     logged under two ids, with bare dates.
   - With bare dates and `report propose warning done by warning`, a day's report, warning, new
     report and second warning leave a task open, if the warnings have no ids.
   - With times, report `3`, a warning and report `2`, in that order at one instant and with one
     source for both reports, meet `warning then no report for 14d`. They do so even if an earlier
     report `3` was skipped, though repairing that row makes `2` count, and break the silence.
8. **With bare dates, a silence ends as its last day begins.** A warning on 1 November gives a
   closure with `--until 2026-11-15T08:00:00Z`, though a report dated the 15th would undo it.
9. **A `where` can miss without a word.** `is "hameçonnage"` picks out `Hameçonnage` but not
   `HAMEÇONNAGE`. A file that's cut short in its last cell, at `phish`, gives no phishing task.

## 2027-01-07, second review, of e2be7b6: no bug found

### What was tried
The first review was mostly of the events file and `--skip-bad`. This one is mostly of the patterns,
what's only tested in the output, and the example's rules in daily use.
- About 195,000 random cases, whose JSON agreed with a new search of every combination of events.
  It checked the events cited and their lines, the choice of pending match, settling, duplicates by
  id, and the tasks and their order. Rules had up to five steps, every unit, odd case, spacing and
  comments, and kinds called `done`, `by` or `d`. Rows had ties, offsets, times a microsecond from a
  limit, shuffled columns, and cells of several lines that look like rows.
- 30,000 damaged copies of example/desk.patterns. Each ran, or was refused in one line with a place.
- Wrong options, swapped files, input that stalls for 40 s, and a slow reader of standard error.
- 300,000 to 500,000 rows against 100 rules, 22 steps, chained silences, a count of 10,000 and a
  `where` of 5,000 values. Also 200 extra columns, and 20,000 cells of 500 lines. The worst was the
  100 rules, at 7.4 s and 1.9 GB.

### For the owner to decide
As above, each was seen, none breaks a stated rule, and the worst are first. They use the same
patterns, options and header unless others are given.

1. **The example's rules can lose a phishing report.** One comes at 08:00, staff escalate at 09:00,
   and another source reports phishing at 07:00 the next day. There's never a task, though nobody
   acts after the second report. The first one's proposal uses it up, and is already done. NOTES.md
   names this gap. Should a report during a final silence stay free for the next match?
2. **The example's rules give tasks that events have overtaken.** Each of these is overdue:
   - A warning on 1 November and `escalated` on the 14th give a closure on the 15th.
   - Warnings on 1 November and 7 January leave that closure to do on the day of the new warning.
   - A phishing report, and `closed` an hour later, give "Nobody has acted on this yet". `dropped by
     closed` doesn't reach back into the silence, and can't be given a `for`.
3. **The example's rules never close a case whose last event is a report.** A warning on 1 October
   and a spam report on the 2nd give no task after three quiet months.
4. **An export's columns can defeat the check for duplicates, with no warning.**
   - Under the heading `Complaint ID`, one complaint that three sources pass on meets `3 independent
     reports`, since only `id` is an id.
   - With a first column of row numbers that has no heading, as pandas writes, two copies of a
     report with no id meet `2 reports`. Should a file with no `id` column be remarked on?
5. **A `where` after `or` tests every kind, which README.md doesn't say.** `report then no warning
   or report where category is "spam" for 1d` fires over that day's warning, as it has no category.
6. **A fuller copy of a complaint is thrown away.** If report `1` has no category, and is sent again
   the next day as `phishing`, there's no phishing task. It's the same if only the copy has a source.
7. **With bare dates, a file that's newest first runs each day backward.** A phishing report that
   was answered the same day is escalated, since the warning's row is above it.
8. **A feed's words for "unknown" are believed.** The sources `unknown`, `-` and `N/A` are three
   independent ones. Three sources' reports with the account `-` combine into a warning for `-`.
9. **Two accidents of text let a report pass for silence.** Each gave a closure, with no row skipped:
   a zero-width space after the report's account, and a lone `"` as the last cell of a row above it
   and of one below, which makes all that's between them one cell.
10. **`--until 2026-11-01` leaves out nearly all of that day** in a file with times, such as a report
    at 08:00. In a file of bare dates, it takes in the whole day's rows.
11. **A line with just a space refuses the file, even with `--skip-bad`,** for its number of cells.
