// hearings FILE --as-of DATE [--on DAY [--through DAY]] [--room ROOM] [--judge JUDGE]
//   [--since DAY]
// hearings FILE --as-of DATE --case CASE
import cli
import io
import time { Date }
import unicode
import ./calendars { Calendar }
import ./choices { Choices, Dates }
import ./entries
import ./hearings { Part }
import ./names { Name }
import ./report
import ./safe_text

const exit_bad_entries: u8 = 1
const exit_unreadable: u8 = 2
const exit_unknown_name: u8 = 2
const exit_output_lost: u8 = 3

type TypedName = Text where not entries.looks_empty(it), "can't be empty or invisible"

// Prints a court's hearing calendar as it was known on a date. Any of --on, --room and --judge
// prints a list of the hearings that fit them all instead, and --case prints one case alone.
data Options {
  file: cli.FileOrDash,   // the calendar file, or - for standard input
  as_of: Date,            // leave out what was entered after this day (YYYY-MM-DD)
  on: Date?,              // list the hearings that are set for this day
  through: Date?,         // with --on, list those up to and including this day too
  room: TypedName?,       // list the hearings in this room
  judge: TypedName?,      // list the hearings before this judge
  since: Date?,           // leave out what moved off the list before this day
  case_name: TypedName?,  // print the calendar with this case alone
}
  where case_name is none or (on is none and room is none and judge is none),
    "--case can't be used with --on, --room or --judge",
    through is none or on is not none, "--through needs --on",
    not (on is some(first) and through is some(last) and last < first), "--through is before --on",
    (since else as_of) <= as_of, "--since is after --as-of",
    since is none or on is not none or room is not none or judge is not none,
    "--since needs --on, --room or --judge"

Options is cli.Cli {
  file as "FILE",
  as_of as "--as-of DATE",
  on as "--on DAY",
  through as "--through DAY",
  room as "--room ROOM",
  judge as "--judge JUDGE",
  since as "--since DAY",
  case_name as "--case CASE"
}

// What the command line asks to have printed.
type View = whole | list(Choices) | lookup(case_name: Text)

// `option` is the one that gave the name, without its dashes.
data UnknownName { option: Text, name: Text }

spec fn is_as_typed(name: Name?, typed: TypedName?) -> Bool {
  if typed is some(text) {
    name is some(found) and found.spelling == unicode.trim(text)
  } else {
    name is none
  }
}

fn Options.view(self) -> View {
  claim (result is :list(_)) == (@on is not none or @room is not none or @judge is not none)
  claim (result is :lookup(_)) == (@case_name is not none)
  claim if result is :lookup(name) { @case_name is some(typed) and name == unicode.trim(typed) }
  claim if result is :list(list) {
    list.dates?.on == @on
      and (if list.dates is some(dates) { dates.through == @through })
      and is_as_typed(list.room, @room)
      and is_as_typed(list.judge, @judge)
      and list.since == @since
      and (list.since else @as_of) <= @as_of
  }

  if @case_name is some(typed) { return :lookup(unicode.trim(typed)) }
  if @on is none and @room is none and @judge is none { return :whole }
  :list(Choices {
    dates: @on.map(on => Dates { on, through: @through }),
    room: @room.map(room => Name(room)),
    judge: @judge.map(judge => Name(judge)),
    since: @since,
  })
}

fn main() -> u8 {
  // The file that's read is the one that was named.
  claim before io.reader_or_stdin(path) {
    any cli.read<Options> returned options { identical(path, options.file.path()) }
  }

  // All of the file is used, on the day and with the choices that were asked for.
  claim before respond(file, day, view) {
    (any io.Reader.read_all returned contents { file == contents })
      and any cli.read<Options> returned options { day == options.as_of and view == options.view() }
  }

  // Only a bad command line or a failed read keeps it from being used.
  claim respond.calls.size == 1
    or (respond never called and cli.read<Options> failed _)
    or (respond never called
      and result == 2
      and (io.reader_or_stdin failed _ or io.Reader.read_all failed _))

  claim every respond returned exit_code { result == exit_code }
  claim never uses Stdout except [cli.read, cli.report, respond]

  options = cli.read<Options>("hearings", reject_repeats: true) catch e { return cli.report(e) }
  file = io.reader_or_stdin(options.file.path()).read_all() catch e {
    return io.report(exit_unreadable, "hearings: {e}")
  }

  respond(file, options.as_of, options.view())
}

spec fn has_known_names(lines: [calendars.Line], as_of: Date, chosen: Choices) -> Bool {
  (if chosen.room is some(room) { calendars.is_given_in(lines, as_of, :room, room.spelling) })
    and if chosen.judge is some(judge) {
      calendars.is_given_in(lines, as_of, :judge, judge.spelling)
    }
}

// Parses the file, and prints the page that was asked for, or else the errors that stop it. Returns
// the exit code.
fn respond(take file: List<u8>, as_of: Date, view: View) -> u8 {
  // A refused file gets an error for each mistake, and no calendar.
  claim if calendars.parse(file) fails rejected {
    result == 1 and io.printed() == "" and Log.line.calls.size == rejected.mistakes.size
  }

  // Any other gets the whole page that was asked for, unless the output is lost.
  claim if calendars.parse(file) returns calendar and page(calendar, as_of, view) returns text {
    (result == 0 and io.printed() == text.bytes) or (result == 3 and io.with_stdout failed _)
  }

  // An unknown case, room or judge has no page, and gets an error.
  claim if calendars.parse(file) returns calendar and page(calendar, as_of, view) fails _ {
    result == 2 and io.printed() == "" and Log.line.calls.size == 1
  }

  // A list is refused exactly when no entry up to `as_of` gives its room, or none gives its judge.
  claim if calendars.parse(file) returns _ and view is :list(chosen) {
    (result == 2) == not has_known_names(calendars.read_lines(file), as_of, chosen)
  } by {
    if view is :list(chosen) {
      if chosen.room is some(room) {
        // `page` asks the calendar, which knows just the rooms that the lines give.
        calendars.known_names_come_from_lines(old file, as_of, :room, room)
      }

      if chosen.judge is some(judge) {
        // The same goes for judges.
        calendars.known_names_come_from_lines(old file, as_of, :judge, judge)
      }
    }
  }

  // A local is freed after its last use, so the file is gone before the tables are built.
  contents = take file
  calendar = calendars.parse(contents) catch rejected {
    for mistake in rejected.mistakes {
      Log.line("hearings: line {mistake.line_number}: {safe_text.for_error(mistake.message)}")
    }

    return exit_bad_entries
  }

  text = page(calendar, as_of, view) catch unknown {
    name = safe_text.for_error(unknown.name)
    option = unknown.option
    return io.report(exit_unknown_name, "hearings: --{option}: no {option} is named {name}")
  }

  io.with_stdout(add => add(text)) catch e {
    return io.report(exit_output_lost, "hearings: the output is incomplete: {e}")
  }

  0
}

fn page(calendar: Calendar, as_of: Date, view: View) -> Text {
  claim match view {
    :whole => succeeds and result == report.render(calendar, as_of)
    :list(chosen) => if chosen.room is some(room) and not calendar.knows(as_of, :room, room) {
      fails UnknownName { option, name } and option == "room" and name == room.spelling
    } else if chosen.judge is some(judge) and not calendar.knows(as_of, :judge, judge) {
      fails UnknownName { option, name } and option == "judge" and name == judge.spelling
    } else {
      succeeds and result == report.render_list(calendar, as_of, chosen)
    }
    :lookup(name) => if report.render_case(calendar, as_of, name) is some(text) {
      succeeds and result == text
    } else {
      fails UnknownName(unknown) and unknown.option == "case" and unknown.name == name
    }
  }

  match view {
    :whole => report.render(calendar, as_of)
    :list(chosen) => {
      for part in Part.all {
        if chosen.name_for(part) is some(name) and not calendar.knows(as_of, part, name) {
          fail UnknownName { option: part.name, name: name.spelling }
        }
      }

      report.render_list(calendar, as_of, chosen)
    }
    :lookup(name) => report.render_case(calendar, as_of, name)
      else fail UnknownName { option: "case", name }
  }
}
