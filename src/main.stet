import cli
import io
import system
import ./input { BadInput }
import ./notices
import ./options { Options }
import ./replay { Setup }
import ./report

// A to-do list can't be made for a time that's still to come, as it would have forecasts in it.
data FutureTodo {}

fn run(options: Options) {
  // What's handed to `print` is the whole replay of the good rows, less what's in doubt.
  claim before report.print(outcome, setup, _) {
    last input.load returned some(loaded)
      and loaded.is_what_was_read(options)
      and loaded.has_only_good_events()
      and setup.is_from(loaded)
      and outcome.has_all_but_the_doubted(setup)
      and outcome.has_right_tasks(setup.horizon, options.todo)
      and if options.todo { setup.horizon.end <= setup.horizon.now }
  }

  claim notices.name_skipped.calls.size <= 1
  claim report.print.calls.size <= 1
  claim if succeeds { report.print returned _ or input.load returned none }

  given = input.load(options) else return io.print_error("There are no events to replay.")
  if options.todo and given.horizon.ends_in_future() { fail FutureTodo {} }
  prepared = Setup.of(given)
  report.print(prepared.replay(with_tasks: options.todo), prepared, options)
}

fn main() -> u8 {
  options = cli.read<Options>("complaints") catch e { return cli.report(e) }
  run(options) catch e {
    return match e {
      BadInput(bad) => io.report(1, "complaints: {system.unquoted_line(bad.message)}")
      FutureTodo(_) =>
        io.report(2, "complaints: with --todo, --until can't be later than the present")
      io.Error(reason) => io.report(2, "complaints: {reason}")
    }
  }

  0
}
