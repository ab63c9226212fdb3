# complaints

Replays an abuse desk's dated events against patterns that its staff write, and proposes warnings,
escalations and closures, each with the events that justify it. It only reads and prints.

    stet build -o complaints
    ./complaints example/desk.patterns example/events.csv

With this rule, among others,

    rule still-infected:
      3 independent reports in 7d
      then warning
      then report after 48h within 30d
      unless fixed
      propose escalation

it prints

    2026-11-09T07:15:00Z acct-17: propose escalation (rule still-infected)
      3 independent reports in 7d
        line 2: 2026-11-02T08:10:00Z report id=sc-901 source=spamcop category=spam
        line 4: 2026-11-03T06:00:00Z report id=ax-322 source=abusix category=spam
        line 6: 2026-11-04T14:20:00Z report id=ce-77 source=cert category=botnet
      then warning
        line 7: 2026-11-04T16:00:00Z warning source=desk
      then report after 48h within 30d
        line 10: 2026-11-09T07:15:00Z report id=ax-371 source=abusix category=spam

| Option | What it does |
|-|-|
| `--until TIME` | Replays up to and including this time, or `now`. Without it, the replay ends at the last event. Only go past that if the file is complete up to then. |
| `--pending` | Also shows each rule's furthest open partial match for each account, and what it still needs. |
| `--duplicates` | Also lists the events that were left out as duplicates. |
| `--json` | Prints one JSON object on each line, whose `type` is `proposal`, `pending` or `duplicate`. |

A summary goes to standard error. The exit code is 0 after a replay, 1 for a mistake in either file,
and 2 for a wrong option or a file that can't be read.

## Events
The events are a CSV file with a header, or `-` for standard input. Rows may come in any order, but
those with the same time happen in the file's order.

| Column | What it holds |
|-|-|
| `time` | `2026-11-02T08:10:00Z`, with any offset, or `2026-11-02`, which is the start of that day in UTC |
| `account` | Whose event it is |
| `kind` | One of the kinds that the patterns declare |
| `id` (optional) | The complaint's own reference |
| `source` (optional) | Who reported it |
| any others | Details, which are printed and can be tested |

An event is a duplicate if an earlier one of its account and kind has the same id, or the same time,
source and details.

## Patterns
A file declares its kinds of event, as in `events report, warning, fixed`, and then has its rules.
A rule is `rule NAME:`, its steps joined by `then`, any `unless` lines, and `propose warning`,
`propose escalation` or `propose closure`, which may be followed by a note in quotes. `#` starts a
comment, and line breaks don't matter. Other events may come between those of a match.

| Write | For |
|-|-|
| `report`, `warning or fixed` | One event of such a kind |
| `3 reports` | Three of them. A kind may be written in the plural |
| `3 independent reports` | Three from different sources. One with no source doesn't count |
| `report where category is "spam" or "scan" and source is not "test"` | Only those with such details. Put a column's name in quotes if it has spaces |
| `3 reports in 7d` | At most 7 days from the first to the last |
| `then report after 48h` | A grace period: only those more than 48 hours after the previous step count |
| `then warning within 3d` | A deadline: the step ends at most 3 days after the previous one |
| `then no report for 14d` | Silence for 14 days from the previous step. A report at the last instant still breaks it |
| `unless fixed` | Such an event drops all of this rule's partial matches for the account |

A period is a whole number of `min`, `h`, `d` or `w`, which may be spelled out, as in `2 weeks`.

A rule fires as soon as an account meets it. That uses up the account's events so far, for that rule
only, and the rule starts afresh. A broken silence doesn't restart by itself: to wait for 14 quiet
days after the latest report, write `report then no report for 14d`.

## What's proved, and what's tested
These are proved of the replay, for any rules and events once they've been read:
- Duplicate reports never count twice toward a threshold, and only duplicates and events after the
  end are left out.
- A silence is only met if its whole period lies before the end of the replay, and no event that it
  rules out falls in that period.
- When a rule is run over an account, no event is in two of its matches.
- Each account has one history, and a proposal's events all come from that history.
- A proposal's events meet every step of its rule, in order, in number, from different sources if
  it asks for that, and on time, with no `unless` event among them.

These are only tested:
- That no match is missed, or fires late. Random rules and events are compared with a search of
  every combination.
- That the first of a set of duplicates is the one that's kept.
- Reading the two files, which events a kind and a `where` pick out, choosing the end of the replay,
  `--pending`, and all printing.

The events are held in memory. Two million took about 6 seconds and 1 GB. Each event also costs time
in proportion to a step's count, and so does the memory of each partial match that's waiting, which
only shows with counts in the thousands.
