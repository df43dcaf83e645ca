// No name can disturb a terminal, from a table, a second line or an error.
import server/scenarios { CommandResult }
import ../main { listed, not_knowing, printing, run, similar_names, with_tool }

// A tab, the C1 controls NEL and CSI, a line separator, and a direction override and isolate.
const disturbing: List<Char> = ['\t', '\u{85}', '\u{9b}', '\u{2028}', '\u{202e}', '\u{2066}']

// A file that has `mark` in each kind of name, and in each column that can show one.
fn names_with(mark: Str) -> Text {
  """
    2027-01-04 | C{mark}1 | listing | 2027-03-01 | R{mark}1 | J{mark}1
    2027-01-04 | C{mark}2 | listing | 2027-03-01 | R{mark}1 | J{mark}1
    2027-01-05 | C{mark}2 | O{mark}1 | adjourn | 2027-03-09
    2027-01-05 | C{mark}2 | O{mark}2 | room | R{mark}2
    2027-01-05 | C{mark}2 | O{mark}3 | judge | J{mark}2
    2027-01-05 | C{mark}2 | O{mark}4 | room | R{mark}3
    2027-01-05 | C{mark}2 | O{mark}5 | vacate | O{mark}4
    """
}

test "a name can't disturb a terminal from the tables" with scenarios {
  with_tool(() => {
    expected = """
      Hearing calendar as known on 2027-01-09

      Date        Case  Room  Judge  Date from  Room from  Judge from
      2027-03-01  C?1   R?1   J?1    listing    listing    listing
      2027-03-09  C?2   R?2   J?2    O?1        O?2        O?3

      Case  Order  Entered     Action                 Status
      C?2   O?1    2027-01-05  adjourn to 2027-03-09  in force
      C?2   O?2    2027-01-05  room R?2               in force
      C?2   O?3    2027-01-05  judge J?2              in force
      C?2   O?4    2027-01-05  room R?3               vacated by O?5
      C?2   O?5    2027-01-05  vacate O?4             in force
      """.replace("?", "\u{fffd}")
    for char in disturbing {
      expect run(names_with("{char}"), "2027-01-09") == printing(expected)
    }

    for mark in ["\u{200e}", "\u{200f}", "\u{61c}"] {
      expect run(names_with(mark), "2027-01-09") == run(names_with(""), "2027-01-09")
    }
  })
}

test "a name can't disturb a terminal from the table of moves" with scenarios {
  input = """
    2027-01-04 | C?1 | listing | 2027-03-01 | R?1 | J?1
    2027-01-05 | C?1 | O?1 | room | R?2
    2027-01-05 | C?1 | O?2 | judge | J?2
    """
  expected = """
    Hearing list as known on 2027-01-09
    For room r?1

    No hearings are on this list.

    Moved off this list

    Old date    Case  Old room  Old judge  Moved       By        Date        Room  Judge
    2027-03-01  C?1   R?1       J?1        2027-01-05  O?1, O?2  2027-03-01  R?2   J?2
    """.replace("?", "\u{fffd}")
  with_tool(() => {
    for char in disturbing {
      options = "--room 'r{char}1'"
      expect run(input.replace("?", "{char}"), "2027-01-09", options) == printing(expected)
    }
  })
}

test "a right-to-left name is marked off from the cells beside it" with scenarios {
  name = "\u{5db}\u{5d4}\u{5df}"
  marked = "\u{200e}{name}\u{200e}"
  input = """
    {listed}
    2027-01-05 | CV-1 | O-1 | judge | {name}
    2027-01-08 | CV-1 | 2 | adjourn | 2027-03-01
    """
  with_tool(() => {
    expect run(input, "2027-01-20", "--on 2027-02-10") == printing("""
      Hearing list as known on 2027-01-20
      For 2027-02-10

      No hearings are on this list.

      Moved off this list

      Old date    Case  Old room  Old judge  Moved       By  Date        Room  Judge
      2027-02-10  CV-1  4         {marked}        2027-01-08  2   2027-03-01  4     {marked}
      """)
    expect run(input, "2027-01-20", "--room {name}") == not_knowing("room", name)
  })
}

test "a list's choices are shown in a fixed order, trimmed, and safe for a terminal"
    with scenarios {
  with_tool(() => {
    for char in disturbing {
      typed = "--judge ' A{char}B\u{200e}\u{a0}' --room '\t4{char}b ' --through 2027-02-10"
      input = "2027-01-04 | A | listing | 2027-03-01 | 4{char}b | A{char}B"
      expect run(input, "2027-01-10", "{typed} --on 2027-02-10") == printing("""
        Hearing list as known on 2027-01-10
        For 2027-02-10 through 2027-02-10, room 4\u{fffd}b, judge A\u{fffd}B

        No hearings are on this list.
        """)
    }
  })
}

test "a name can't disturb a terminal from a lookup or its error" with scenarios {
  input = "2027-01-04 | C?1\u{200e} | listing | 2027-03-01 | 4 | Ames"
  expected = """
    Hearing calendar as known on 2027-01-09
    For case C\u{fffd}1

    Date        Case  Room  Judge  Date from  Room from  Judge from
    2027-03-01  C\u{fffd}1   4     Ames   listing    listing    listing
    """
  with_tool(() => {
    for char in disturbing {
      expect run(input.replace("?", "{char}"), "2027-01-09", "--case 'c{char}1'")
        == printing(expected)
    }

    for char in disturbing + ['\n', '\u{1b}', '\u{200e}'] {
      expect run(similar_names, "2027-01-09", "--case '\tC{char}2 '")
        == not_knowing("case", "C\u{fffd}2")
    }
  })
}

test "a name can't disturb a terminal from an error" with scenarios {
  input = """
    2027-01-04 | C?1 | listing | 2027-03-01 | 4 | Ames
    2027-01-06 | C?1 | O?1 | room | 7
    2027-01-04 | C?1 | listing | 2027-03-01 | 4 | Ames
    2027-01-06 | C?2 | O?1 | room | 7
    2027-01-06 | C?1 | O?1 | room | 7
    2027-01-06 | C?1 | O?2 | vacate | O?3
    2027-01-05 | C?1 | O?2 | vacate | O?1
    2027-01-06 | C?1 | O?2 | ro?om | 7
    2027?01-06 | C?1 | O?2 | room | 7
    2027-01-06 | C?1 | O?2 | room | \u{1b}[2J
    """
  stderr = """
    hearings: line 3: case "C?1" is already listed
    hearings: line 4: case "C?2" has no valid listing above this line
    hearings: line 5: this case already has an order "O?1"
    hearings: line 6: this case has no valid order "O?3" above this line
    hearings: line 7: the order is dated before "O?1" was entered, on 2027-01-06
    hearings: line 8: "ro?om" isn't an action: expected adjourn, room, judge or vacate
    hearings: line 9: "2027?01-06" isn't a real date in the form YYYY-MM-DD
    hearings: line 10: the line has a control character in it

    """.replace("?", "\u{fffd}")
  with_tool(() => {
    for char in disturbing + ['\u{200e}'] {
      expect run(input.replace("?", "{char}"), "2027-01-09")
        == CommandResult { exit_code: 1, stderr }
    }
  })
}

test "an unknown room or judge can't disturb a terminal from its error" with scenarios {
  kind = each("room", "judge")
  with_tool(() => {
    for char in disturbing + ['\n', '\u{1b}', '\u{200e}'] {
      expect run(listed, "2027-01-20", "--{kind} '\tA{char}b\u{a0}'")
        == not_knowing(kind, "A\u{fffd}b")
    }
  })
}
