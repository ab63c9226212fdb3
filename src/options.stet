import cli
import ./horizon { Until }

// Replays an abuse desk's events against its patterns, and proposes warnings, escalations and
// closures.
pub data Options {
  patterns: cli.File,      // the rules
  events: cli.FileOrDash,  // CSV with the columns time, account and kind, or - for standard input
  until: Until?,           // replay to this date or time, or "now", instead of to the last event
  todo: Bool,              // list what's still to be done, in place of every proposal
  pending: Bool,           // also list the partial matches that are still open at the end
  duplicates: Bool,        // also list the events that were left out as duplicates
  skip_bad: Bool,          // skip and name each row that has a bad time, account or kind
  json: Bool,              // print one JSON object on each line
}

pub Options is cli.Cli {
  patterns as "PATTERNS", events as "EVENTS", until as "--until TIME"
}
