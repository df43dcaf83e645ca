// hearings FILE --as-of DATE
import cli
import io
import printf
import system
import time { Date }
import ./calendars
import ./report

const exit_bad_entries: u8 = 1
const exit_unreadable: u8 = 2
const exit_output_lost: u8 = 3

// Prints a court's hearing calendar as it was known on a date.
data Options {
  file: cli.FileOrDash,  // the calendar file, or - for standard input
  as_of: Date,           // leave out what was entered after this day (YYYY-MM-DD)
}

Options is cli.Cli { file as "FILE", as_of as "--as-of DATE" }

fn main() -> u8 {
  options = cli.read<Options>("hearings") catch e { return cli.report(e) }
  file = io.reader_or_stdin(options.file.path()).read_all() catch e {
    return io.report(exit_unreadable, "hearings: {e}")
  }

  calendar = calendars.parse(file) catch rejected {
    for mistake in rejected.mistakes {
      message = printf.replace_control_chars(mistake.message)
      Log.line("hearings: line {mistake.line_number}: {system.unquoted_line(message)}")
    }

    return exit_bad_entries
  }

  io.with_stdout(add => add(report.render(calendar, options.as_of))) catch e {
    return io.report(exit_output_lost, "hearings: the output is incomplete: {e}")
  }

  0
}
