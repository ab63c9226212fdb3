# Reviews

## 2027-01-07, of c62d02f: no bug found

### What was tried
- The 24 given cases, through the built program.
- Odd text: years 0 and 9999, leap seconds, offsets, microseconds, byte-order marks, line endings,
  stray quotes, control characters, Unicode sources and headings, plural kinds and huge periods.
- Files that were joined, cut short, linked or piped, the program's own output, and a full disk.
- About 24,000 random files with bad rows, in both forms of date. Each bad row was named once. The
  output was that of the good rows alone, less as many findings as were said to be withheld. No row,
  once restored, broke a printed silence (but see 7). Repeating every row added only duplicates.
- Two million rows, and 300,000 reports about one account, both spread out and at one instant. Each
  run took under 7 seconds, apart from 4 below.

### For the owner to decide
None of these breaks a stated rule, but each was seen and could hurt a user. The worst are first.
Unless a rule is given, they use example/desk.patterns with `--todo --until now --skip-bad`, and the
header `time,account,kind,id,source,category`.

1. **A mistyped year passes for silence in the morning's routine.** `2026-11-01,a,warning,,,` and
   `2062-11-05,a,report,r,s,` give an overdue closure. The report is after the end, so it's neither
   named nor counted. Without `--until`, it's refused. Should `--until now` name such rows?
2. **A reused id hides a real event.** spamcop's report `1001` on 1 October, a warning on 1 November
   and abusix's own `1001` on 5 November give a closure. A feed that writes `-` for no id loses its
   reports the same way. A second warning under the same ticket number is dropped too, so a phishing
   report that staff had answered was escalated with "Nobody has acted on this yet". The only sign
   is the count of duplicates. Should a proposal mention a duplicate that falls in its silence?
3. **One bad row can take urgent work off the list.** A footer such as `Total: 1,,,,,` withholds
   every account's phishing escalation, and a row of an undeclared kind such as `note` withholds its
   own account's. Standard output can then be empty, even with `--json`, and the exit code is 0.
   Work is withheld even if every repair would leave it to do: phishing reports at 00:00 and 05:00,
   with a warning that has no account at 01:00, give no task, though nothing could break the second
   report's silence. This bears on the open question in NOTES.md.
4. **Skipping costs time and memory for each bad row times each silence.** Of two million rows, half
   had the undeclared kind `note`. With 30 rules like `report where category is "c1" then no warning
   or fixed for 24h`, `--skip-bad` took 28 s and 9.4 GB. With `note` declared, it took 4 s and
   1.1 GB.
5. **A skipped row can still lead to a wrong task.** The row is named, but the task isn't marked.
   After `2026-11-01,a,warning,,,`, the swapped cells of `a,2026-11-05,report,r,s,` give a closure,
   since the date is believed to be the account. A `fixed` row dated `5 Nov` leaves an overdue
   escalation that it would have canceled.
6. **A second warning gives no new grace.** After three reports and warnings on 4 and 9 November, a
   report an hour after the second warning is escalated, and only the first warning is cited.
7. **Rows that look alike are told apart only by their times and ids.**
   - A report with no id that's logged again a second later meets `2 reports`. So does one that's
     logged under two ids, with bare dates.
   - With bare dates and `report propose warning done by warning`, a day's report, warning, new
     report and second warning leave a task open, if the warnings have no ids.
   - With times, report `3`, a warning and report `2`, in that order at one instant and with one
     source for both reports, meet `warning then no report for 14d`. They do so even if an earlier
     report `3` was skipped, though repairing that row makes `2` count, and break the silence.
8. **With bare dates, a silence ends as its last day begins.** A warning on 1 November gives a
   closure with `--until 2026-11-15T08:00:00Z`, though a report dated the 15th would undo it.
9. **A `where` can miss without a word.** `is "hameçonnage"` picks out `Hameçonnage` but not
   `HAMEÇONNAGE`. A file that's cut short in its last cell, at `phish`, gives no phishing task.
