import cli
import io
import system
import ./events
import ./parser

// Checks a file of patterns against a file of events.
data Options { patterns: cli.File, events: cli.FileOrDash }

Options is cli.Cli { patterns as "PATTERNS", events as "EVENTS" }

// A mistake in one of the files, with its place.
data BadInput { message: Text }

fn read_events(file: cli.FileOrDash) -> events.EventFile {
  name = if file.file() is none { "standard input" } else { file.text() }
  text = io.reader_or_stdin(file.path()).read_all().into_text()
    else fail BadInput { message: "{name}: the file isn't UTF-8" }
  events.parse(text) catch e { fail BadInput { message: "{name}:{e.line}: {e.message}" } }
}

fn read_patterns(file: cli.File, event_file: events.EventFile) -> parser.Patterns {
  text = io.read(file.path()).into_text()
    else fail BadInput { message: "{file.text()}: the file isn't UTF-8" }
  parser.parse(text, event_file.has_source) catch e {
    fail BadInput { message: "{file.text()}:{e.line}:{e.column}: {e.message}" }
  }
}

fn run(options: Options) {
  event_file = read_events(options.events)
  _ = read_patterns(options.patterns, event_file)
}

fn main() -> u8 {
  options = cli.read<Options>("complaints") catch e { return cli.report(e) }
  run(options) catch e {
    return match e {
      BadInput(bad) => io.report(1, "complaints: {system.unquoted_line(bad.message)}")
      io.Error(reason) => io.report(2, "complaints: {reason}")
    }
  }

  0
}
