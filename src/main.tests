// Tests of the command line, and the helpers that the tests in command_tests/ share. They all run
// the real main on a simulated machine.
import server/scenarios { CommandResult, run_command, start_command }

pub const sample = """
  2027-01-04 | CV-101 | listing | 2027-02-10 | 4 | Ames
  2027-01-04 | CR-7 | listing | 2027-02-15 | 2 | Bell
  2027-01-08 | CV-101 | O-1 | adjourn | 2027-03-01
  2027-01-11 | CV-101 | O-2 | room | 7
  2027-01-12 | CR-7 | O-3 | judge | Inés Ruiz
  2027-01-14 | CV-101 | O-4 | vacate | O-1
  2027-01-20 | CV-101 | O-5 | vacate | O-4
  """

pub const listed = "2027-01-04 | CV-1 | listing | 2027-02-10 | 4 | Ames"

pub const two_days = """
  2027-01-04 | CV-1 | listing | 2027-02-10 | 4 | Ames
  2027-01-04 | CV-2 | listing | 2027-02-10 | 4 | Ames
  2027-01-04 | CR-7 | listing | 2027-02-11 | 2 | Bell
  2027-01-08 | CV-2 | O-1 | adjourn | 2027-03-01
  2027-01-11 | CV-2 | O-2 | room | 7
  2027-01-20 | CV-2 | O-3 | vacate | O-1
  2027-01-20 | CV-9 | listing | 2027-02-10 | 4 | Ames
  """

pub const similar_names = """
  2027-01-04 | CV-1 | listing | 2027-02-10 | 4 | Ames
  2027-01-04 | CV-10 | listing | 2027-02-08 | Annex 12 | Lindqvist
  2027-01-05 | Peña v. Roe | listing | 2027-02-15 | 2 | Bell
  2027-01-08 | CV-1 | O-1 | adjourn | 2027-03-01
  2027-01-08 | CV-10 | O-1 | judge | Inés Ruiz
  2027-01-11 | cv-1 | O-2 | room | 7
  2027-01-12 | CV-1 | O-3 | room | 9
  2027-01-14 | CV-1 | O-4 | vacate | O-1
  2027-01-20 | CV-1 | O-5 | vacate | O-4
  """

pub fn with_tool(scene: fn()) {
  scenarios.run(main, autostart: false, files: [("in", sample)], scene)
}

// Runs the command with `file` as its standard input.
pub fn run(file: Str, as_of: Str, options: Str = "") -> CommandResult {
  run_command("- --as-of {as_of} {options}", input: file)
}

pub fn printing(lines: Str) -> CommandResult { CommandResult { stdout: "{lines}\n" } }

pub fn refusing(error: Str) -> CommandResult {
  CommandResult { exit_code: 1, stderr: "hearings: {error}\n" }
}

// `kind` is "case", "room" or "judge".
pub fn not_knowing(kind: Str, name: Str) -> CommandResult {
  CommandResult { exit_code: 2, stderr: "hearings: --{kind}: no {kind} is named {name}\n" }
}

test "a file that's named is read as standard input is" with scenarios {
  as_of = each("2027-01-03", "2027-01-19", "2027-01-20")
  with_tool(() => {
    expect run_command("in --as-of {as_of}") == run(sample, as_of)
  })
}

test "a missing file or a bad command line exits with 2" with scenarios {
  with_tool(() => {
    expect run_command("x --as-of 2027-01-10")
      == CommandResult { exit_code: 2, stderr: "hearings: \"x\": no such file or folder\n" }
    for arguments in ["in", "--as-of 2027-01-10", "in --as-of 2027-02-30"] {
      refused = run_command(arguments)
      expect refused.exit_code == 2 and refused.stdout == ""
    }
  })
}

test "a wrong choice exits with 2, and its option is named" with scenarios {
  (arguments, error) = each(
    ("--through 2027-02-10", "--through needs --on"),
    ("--room 4 --through 2027-02-10", "--through needs --on"),
    ("--on 2027-02-10 --through 2027-02-09", "--through is before --on"),
    ("--on 2027-02-30", "--on"),
    ("--on 2027-02-10 --through tomorrow", "--through"),
    ("--room ''", "--room: can't be empty or invisible"),
    ("--room ' \u{a0}'", "--room: can't be empty or invisible"),
    ("--judge ''", "--judge: can't be empty or invisible"),
    ("--judge '\u{200b} \u{200e}'", "--judge: can't be empty or invisible"),
    ("--room '\u{2800}'", "--room: can't be empty or invisible"),
    ("--judge '\u{2800} \u{200b}'", "--judge: can't be empty or invisible"),
    ("--room 4 --since 2027-01-20", "--since is after --as-of"),
    ("--since 2027-01-10", "--since needs --on, --room or --judge"),
    ("--room 4 --since 2027-1-10", "--since"),
    ("--room 4 --since 2027-01-10 --since 2027-01-11", "--since was given twice"),
    ("--as-of 2027-01-19", "--as-of was given twice"),
    ("--on 2027-02-10 --on 2027-02-10", "--on was given twice"),
    ("--on 2027-02-10 --through 2027-02-11 --through 2027-02-12", "--through was given twice"),
    ("--room 4 --room=7", "--room was given twice"),
    ("--judge Ames --judge Bell", "--judge was given twice"),
    ("--case ''", "--case: can't be empty or invisible"),
    ("--case ' '", "--case: can't be empty or invisible"),
    ("--case '\u{200b} \u{200e}'", "--case: can't be empty or invisible"),
    ("--case '\u{2800}'", "--case: can't be empty or invisible"),
    ("--case CV-1 --case=CV-1", "--case was given twice"),
    ("--case CV-1 --on 2027-02-10", "--case can't be used with --on, --room or --judge"),
    ("--room 4 --case CV-1", "--case can't be used with --on, --room or --judge"),
    ("--case CV-1 --judge Ames", "--case can't be used with --on, --room or --judge"),
    ("--case CV-1 --through 2027-02-10", "--through needs --on"),
    ("--case CV-1 --since 2027-01-10", "--since needs --on, --room or --judge"),
  )
  with_tool(() => {
    refused = run(two_days, "2027-01-19", arguments)
    expect refused.exit_code == 2 and refused.stdout == ""
    expect refused.stderr.starts_with("hearings: {error}")
  })
}

test "a reader that goes away ends the tool with 141" with scenarios {
  with_tool(() => {
    process = start_command("in --as-of 2027-01-10")
    process.close_output()
    expect process.wait_for_exit(1m) == 141
  })
}
