// hearings FILE --as-of DATE [--on DAY [--through DAY]] [--room ROOM] [--judge JUDGE]
//   [--since DAY]
import cli
import io
import printf
import system
import time { Date }
import unicode
import ./calendars { Calendar }
import ./choices { Choices, Dates, Name }
import ./entries
import ./report

const exit_bad_entries: u8 = 1
const exit_unreadable: u8 = 2
const exit_output_lost: u8 = 3

type TypedName = Text where not entries.looks_empty(it), "can't be empty or invisible"

// Prints a court's hearing calendar as it was known on a date. Any of --on, --room and --judge
// prints a list of the hearings that fit them all instead.
data Options {
  file: cli.FileOrDash,  // the calendar file, or - for standard input
  as_of: Date,           // leave out what was entered after this day (YYYY-MM-DD)
  on: Date?,             // list the hearings that are set for this day
  through: Date?,        // with --on, list those up to and including this day too
  room: TypedName?,      // list the hearings in this room
  judge: TypedName?,     // list the hearings before this judge
  since: Date?,          // leave out what had already moved off the list on this day
}
  where through is none or on is not none, "--through needs --on",
    not (on is some(first) and through is some(last) and last < first), "--through is before --on",
    (since else as_of) <= as_of, "--since is after --as-of",
    since is none or on is not none or room is not none or judge is not none,
    "--since needs --on, --room or --judge"

Options is cli.Cli {
  file as "FILE",
  as_of as "--as-of DATE",
  on as "--on DAY",
  through as "--through DAY",
  room as "--room ROOM",
  judge as "--judge JUDGE",
  since as "--since DAY"
}

spec fn is_as_typed(name: Name?, typed: TypedName?) -> Bool {
  if typed is some(text) {
    name is some(found) and found.spelling == unicode.trim(text)
  } else {
    name is none
  }
}

// Returns none if the whole calendar is wanted.
fn Options.chosen(self) -> Choices? {
  claim (result is none) == (@on is none and @room is none and @judge is none)
  claim if result is some(list) {
    list.dates?.on == @on
      and (if list.dates is some(dates) { dates.through == @through })
      and is_as_typed(list.room, @room)
      and is_as_typed(list.judge, @judge)
      and list.since == @since
      and (list.since else @as_of) <= @as_of
  }

  if @on is none and @room is none and @judge is none { return none }
  Choices {
    dates: @on.map(on => Dates { on, through: @through }),
    room: @room.map(room => Name(room)),
    judge: @judge.map(judge => Name(judge)),
    since: @since,
  }
}

fn main() -> u8 {
  // The file that's read is the one that was named.
  claim before io.reader_or_stdin(path) {
    any cli.read<Options> returned options { identical(path, options.file.path()) }
  }

  // All of the file is used, on the day and with the choices that were asked for.
  claim before print_calendar(file, day, chosen) {
    (any io.Reader.read_all returned contents { file == contents })
      and any cli.read<Options> returned options {
        day == options.as_of and chosen == options.chosen()
      }
  }

  // Only a bad command line or a failed read keeps it from being used.
  claim print_calendar.calls.size == 1
    or (print_calendar never called and cli.read<Options> failed _)
    or (print_calendar never called
      and result == 2
      and (io.reader_or_stdin failed _ or io.Reader.read_all failed _))

  claim every print_calendar returned exit_code { result == exit_code }
  claim never uses Stdout except [cli.read, cli.report, print_calendar]

  options = cli.read<Options>("hearings", reject_repeats: true) catch e { return cli.report(e) }
  file = io.reader_or_stdin(options.file.path()).read_all() catch e {
    return io.report(exit_unreadable, "hearings: {e}")
  }

  print_calendar(file, options.as_of, options.chosen())
}

// Returns the exit code.
fn print_calendar(take file: List<u8>, as_of: Date, chosen: Choices?) -> u8 {
  // A refused file gets an error for each mistake, and no calendar.
  claim if calendars.parse(file) fails rejected {
    result == 1 and io.printed() == "" and Log.line.calls.size == rejected.mistakes.size
  }

  // Any other gets its whole calendar or list, unless the output is lost.
  claim if calendars.parse(file) returns calendar {
    (result == 0 and io.printed() == page(calendar, as_of, chosen).bytes)
      or (result == 3 and io.with_stdout failed _)
  }

  // A local is freed after its last use, so the file is gone before the tables are built.
  contents = take file
  calendar = calendars.parse(contents) catch rejected {
    for mistake in rejected.mistakes {
      message = printf.replace_control_chars(mistake.message)
      Log.line("hearings: line {mistake.line_number}: {system.unquoted_line(message)}")
    }

    return exit_bad_entries
  }

  io.with_stdout(add => add(page(calendar, as_of, chosen))) catch e {
    return io.report(exit_output_lost, "hearings: the output is incomplete: {e}")
  }

  0
}

fn page(calendar: Calendar, as_of: Date, chosen: Choices?) -> Text {
  claim if chosen is some(list) {
    result == report.render_list(calendar, as_of, list)
  } else {
    result == report.render(calendar, as_of)
  }

  list = chosen else return report.render(calendar, as_of)
  report.render_list(calendar, as_of, list)
}
