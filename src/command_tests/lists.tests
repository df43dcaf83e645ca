// Which hearings are on a list, and when a list is refused.
import server/scenarios
import ../main { listed, not_knowing, printing, refusing, run, two_days, with_tool }

test "a day's list has that day's hearings, including one that's back, and no orders"
    with scenarios {
  with_tool(() => {
    expect run(two_days, "2027-01-20", "--on 2027-02-10") == printing("""
      Hearing list as known on 2027-01-20
      For 2027-02-10

      Date        Case  Room  Judge  Date from  Room from  Judge from
      2027-02-10  CV-1  4     Ames   listing    listing    listing
      2027-02-10  CV-2  7     Ames   listing    O-2        listing
      2027-02-10  CV-9  4     Ames   listing    listing    listing
      """)
  })
}

test "a list may be empty, as for a room that only a vacated order gives" with scenarios {
  input = """
    {listed}
    2027-01-05 | CV-1 | O-1 | room | Court #4
    2027-01-05 | CV-1 | O-2 | vacate | O-1
    """
  with_tool(() => {
    expect run(input, "2027-01-20", "--room 'COURT #4'") == printing("""
      Hearing list as known on 2027-01-20
      For room COURT #4

      No hearings are on this list.
      """)
  })
}

test "a setting has to meet all the choices at once, in any spelling" with scenarios {
  input = """
    2027-01-04 | CV-1 | listing | 2027-02-10 | Annex | Inés Ruiz
    2027-01-04 | CV-2 | listing | 2027-02-10 | ANNEX | Inés Ruiz
    2027-01-04 | CV-3 | listing | 2027-02-10 | Annex | Ines Ruiz
    2027-01-04 | CV-4 | listing | 2027-02-10 | Annex | Ames
    2027-01-05 | CV-4 | O-1 | room | 2
    2027-01-06 | CV-4 | O-2 | judge | Inés Ruiz
    2027-01-12 | CV-2 | O-1 | room | 7
    2027-01-07 | CV-2 | O-2 | judge | Bell
    """
  with_tool(() => {
    options = "--judge 'INÉS RUIZ' --room annex --on 2027-02-10"
    expect run(input, "2027-01-15", options) == printing("""
      Hearing list as known on 2027-01-15
      For 2027-02-10, room annex, judge INÉS RUIZ

      Date        Case  Room   Judge      Date from  Room from  Judge from
      2027-02-10  CV-1  Annex  Inés Ruiz  listing    listing    listing

      Moved off this list

      Old date    Case  Old room  Old judge  Moved       By   Date        Room  Judge
      2027-02-10  CV-2  ANNEX     Inés Ruiz  2027-01-07  O-2  2027-02-10  7     Bell
      """)
  })
}

test "a room's dash isn't a hyphen, and its no-break space isn't a plain one" with scenarios {
  input = """
    2027-01-04 | A | listing | 2027-02-10 | Hall 4-B | Ames
    2027-01-04 | B | listing | 2027-02-10 | Hall 4\u{2013}B | Ames
    2027-01-04 | C | listing | 2027-02-10 | Hall\u{a0}4-B | Ames
    """
  with_tool(() => {
    expect run(input, "2027-01-04", "--room 'hall 4-b'") == printing("""
      Hearing list as known on 2027-01-04
      For room hall 4-b

      Date        Case  Room      Judge  Date from  Room from  Judge from
      2027-02-10  A     Hall 4-B  Ames   listing    listing    listing
      """)
  })
}

test "a mistyped judge or room exits with 2, and of the two, the room is reported" with scenarios {
  with_tool(() => {
    expect run(listed, "2027-01-20", "--judge Amse") == not_knowing("judge", "Amse")
    expect run(listed, "2027-01-20", "--room 9") == not_knowing("room", "9")
    expect run(listed, "2027-01-20", "--room 4 --judge Ame") == not_knowing("judge", "Ame")
    expect run(listed, "2027-01-20", "--judge 4 --room ' Ames '") == not_knowing("room", "Ames")
    expect run("", "2027-01-20", "--on 2027-02-10 --room 4") == not_knowing("room", "4")
  })
}

test "a room isn't known before the day that an entry gives it" with scenarios {
  with_tool(() => {
    expect run(two_days, "2027-01-10", "--room 7") == not_knowing("room", "7")
    expect run(two_days, "2027-01-11", "--room 7").exit_code == 0
  })
}

test "a bad entry stops a list, even if it's later and about a case that isn't on it"
    with scenarios {
  input = """
    2027-01-04 | CV-1 | listing | 2027-02-10 | 4 | Ames
    2027-01-04 | CV-2 | listing | 2027-03-10 | 2 | Bell
    2027-01-25 | CV-2 | O-1 | vacate | O-9
    """
  with_tool(() => {
    for choice in ["--on 2027-02-10", "--room 9", "--judge Amse"] {
      expect run(input, "2027-01-19", choice)
        == refusing(`line 3: this case has no valid order "O-9" above this line`)
    }
  })
}
