// Reads the two files and the clock, and refuses any mistake in them.
import cli
import io
import ./events { BadRow, Columns, EventFile, have_one_form }
import ./horizon { Horizon, latest_good_time }
import ./notices { name_skipped }
import ./options { Options }
import ./parser { Patterns }
import ./screening { Draft, Policy, are_declared }

pub data Input { file: EventFile, patterns: Patterns, horizon: Horizon }

// A mistake in one of the files, with its place.
pub data BadInput { message: Text }

// Returns none if there are no events and no --until, so that a replay would have no end.
pub fn load(options: Options) -> Input? {
  claim if succeeds {
    if result is some(given) {
      given.is_what_was_read(options) and given.has_only_good_events()
    } else {
      Horizon.of returned none
    }
  }

  // The skipped rows are named, even if none is left to replay.
  claim before Horizon.of(_, screened, _) {
    screened.skipped.is_empty() or name_skipped(_, screened.skipped) returned _
  }

  name = name_of(options.events)
  text = read_text(options.events)
  now = Clock.now()  // This comes second, since a slow feed may send rows from after the run began.
  {
    draft = parse_events(text, options, now)
    patterns = read_patterns(options.patterns, draft.columns, needs_done_by: options.todo)
    file = draft.finish(patterns.kinds, rows => name_skipped(name, rows))
    horizon = try Horizon.of(options.until, file, now)
    Input { file, patterns, horizon }
  } catch BadRow(row) {
    fail BadInput { message: "{name}:{row.line}: {row.message}" }
  }
}

fn name_of(file: cli.FileOrDash) -> Str {
  if file.file() is none { "standard input" } else { file.text() }
}

fn read_text(file: cli.FileOrDash) -> Text {
  io.reader_or_stdin(file.path()).read_all().into_text()
    else fail BadInput { message: "{name_of(file)}: the file isn't UTF-8" }
}

// The text is taken, so that it's freed before the replay.
fn parse_events(take text: Text, options: Options, now: Moment) -> Draft {
  latest = latest_good_time(options.until, now)
  policy: Policy = if options.skip_bad { :skip } else { :refuse }
  screening.parse(text, policy, latest)
}

fn read_patterns(file: cli.File, columns: Columns, needs_done_by: Bool) -> Patterns {
  text = io.read(file.path()).into_text()
    else fail BadInput { message: "{file.text()}: the file isn't UTF-8" }
  parser.parse(text, columns, needs_done_by) catch e {
    fail BadInput { message: "{file.text()}:{e.line}:{e.column}: {e.message}" }
  }
}

pub spec fn Input.is_what_was_read(self, options: Options) -> Bool {
  last parse_events returned draft
    and last read_patterns returned patterns
    and last Clock.now() returned now
    and (draft.policy is :skip) == options.skip_bad
    and draft.leads_to(@file, patterns.kinds)
    and @patterns == patterns
    and @horizon.is_for(options.until, @file.events, now)
}

pub spec fn Input.has_only_good_events(self) -> Bool {
  have_one_form(@file.events)
    and are_declared(@file.events, @patterns.kinds)
    and every event in @file.events { event.time <= max(@horizon.now, @horizon.end) + 24h }
}
