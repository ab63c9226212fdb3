import cli
import io
import system
import ./events
import ./history
import ./parser
import ./proposals
import ./text_report

// Replays an abuse desk's events against its patterns, and proposes warnings, escalations and
// closures.
data Options {
  patterns: cli.File,      // the rules
  events: cli.FileOrDash,  // CSV with the columns time, account and kind, or - for standard input
}

Options is cli.Cli { patterns as "PATTERNS", events as "EVENTS" }

// A mistake in one of the files, with its place.
data BadInput { message: Text }

fn bad_row(file: cli.FileOrDash, row: events.BadRow) -> BadInput {
  BadInput { message: "{name_of(file)}:{row.line}: {row.message}" }
}

fn name_of(file: cli.FileOrDash) -> Str {
  if file.file() is none { "standard input" } else { file.text() }
}

fn read_events(file: cli.FileOrDash) -> events.EventFile {
  text = io.reader_or_stdin(file.path()).read_all().into_text()
    else fail BadInput { message: "{name_of(file)}: the file isn't UTF-8" }
  events.parse(text) catch row { fail bad_row(file, row) }
}

fn read_patterns(file: cli.File, event_file: events.EventFile) -> parser.Patterns {
  text = io.read(file.path()).into_text()
    else fail BadInput { message: "{file.text()}: the file isn't UTF-8" }
  parser.parse(text, event_file.has_source) catch e {
    fail BadInput { message: "{file.text()}:{e.line}:{e.column}: {e.message}" }
  }
}

fn run(options: Options) {
  var file = read_events(options.events)
  patterns = read_patterns(options.patterns, file)
  file.check_kinds(patterns.kinds) catch row { fail bad_row(options.events, row) }

  until = file.events.map(event => event.time).max()
    else return io.print_error("There are no events to replay.")
  histories = history.by_account(take file.events, until)
  proposed = proposals.propose(patterns.rules, histories)
  io.with_stdout(add => {
    for proposal in proposed { add(text_report.proposal(proposal, file.detail_columns)) }
  })

  io.print_error(text_report.summary(histories, until, proposed.size))
}

fn main() -> u8 {
  options = cli.read<Options>("complaints") catch e { return cli.report(e) }
  run(options) catch e {
    return match e {
      BadInput(bad) => io.report(1, "complaints: {system.unquoted_line(bad.message)}")
      io.Error(reason) => io.report(2, "complaints: {reason}")
    }
  }

  0
}
