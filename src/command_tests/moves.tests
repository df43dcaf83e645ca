// A list's table of the hearings that have moved off it, with and without --since.
import server/scenarios
import ../main { listed, printing, run, two_days, with_tool }

test "an adjourned hearing has moved off its day's list" with scenarios {
  with_tool(() => {
    options = "--on 2027-02-10"
    expect run(two_days, "2027-01-19", options) == printing("""
      Hearing list as known on 2027-01-19
      For 2027-02-10

      Date        Case  Room  Judge  Date from  Room from  Judge from
      2027-02-10  CV-1  4     Ames   listing    listing    listing

      Moved off this list

      Old date    Case  Old room  Old judge  Moved       By   Date        Room  Judge
      2027-02-10  CV-2  4         Ames       2027-01-08  O-1  2027-03-01  7     Ames
      """)
  })
}

test "a hearing can move within a span, off it by vacating, or be on no day's calendar"
    with scenarios {
  input = """
    2027-01-04 | CV-1 | listing | 2027-02-08 | 4 | Ames
    2027-01-04 | CV-2 | listing | 2027-02-01 | 4 | Ames
    2027-01-04 | CV-3 | listing | 2027-02-09 | 4 | Ames
    2027-01-04 | CV-4 | listing | 2027-02-09 | 4 | Ames
    2027-01-05 | CV-1 | O-1 | adjourn | 2027-02-12
    2027-01-05 | CV-2 | O-1 | adjourn | 2027-02-11
    2027-01-06 | CV-3 | O-1 | adjourn | 2027-02-13
    2027-01-07 | CV-3 | O-2 | vacate | O-1
    2027-01-08 | CV-3 | O-3 | judge | Bell
    2027-01-11 | CV-2 | O-2 | vacate | o-1
    2027-01-12 | CV-3 | O-4 | room | 2
    2027-01-12 | CV-3 | O-5 | vacate | O-2
    2027-01-04 | CV-4 | O-1 | adjourn | 2027-03-01
    """
  with_tool(() => {
    options = "--on 2027-02-08 --through 2027-02-12"
    expect run(input, "2027-01-15", options) == printing("""
      Hearing list as known on 2027-01-15
      For 2027-02-08 through 2027-02-12

      Date        Case  Room  Judge  Date from  Room from  Judge from
      2027-02-12  CV-1  4     Ames   O-1        listing    listing

      Moved off this list

      Old date    Case  Old room  Old judge  Moved       By        Date        Room  Judge
      2027-02-09  CV-3  4         Bell       2027-01-12  O-4, O-5  2027-02-13  2     Bell
      2027-02-11  CV-2  4         Ames       2027-01-11  O-2       2027-02-01  4     Ames
      """)
  })
}

test "--since shows the moves of that day and later ones" with scenarios {
  input = """
    2027-01-04 | CV-1 | listing | 2027-02-10 | 4 | Ames
    2027-01-04 | CV-2 | listing | 2027-02-17 | 4 | Ames
    2027-01-04 | CV-3 | listing | 2027-02-03 | 4 | Ames
    2027-01-11 | CV-1 | O-1 | judge | Bell
    2027-01-12 | CV-2 | O-1 | judge | Bell
    2027-01-15 | CV-3 | O-1 | judge | Chen
    """
  with_tool(() => {
    options = "--judge Ames --since 2027-01-11"
    expect run(input, "2027-01-15", options) == printing("""
      Hearing list as known on 2027-01-15
      For judge Ames

      No hearings are on this list.

      Moved off this list since 2027-01-11

      Old date    Case  Old room  Old judge  Moved       By   Date        Room  Judge
      2027-02-03  CV-3  4         Ames       2027-01-15  O-1  2027-02-03  4     Chen
      2027-02-10  CV-1  4         Ames       2027-01-11  O-1  2027-02-10  4     Bell
      2027-02-17  CV-2  4         Ames       2027-01-12  O-1  2027-02-17  4     Bell
      """)
  })
}

test "--since shows a move that was made on its own day, and none from the day before"
    with scenarios {
  input = """
    {listed}
    2027-01-04 | CV-2 | listing | 2027-02-10 | 4 | Ames
    2027-01-09 | CV-2 | O-1 | adjourn | 2027-03-02
    2027-01-10 | CV-1 | O-1 | adjourn | 2027-03-01
    """
  with_tool(() => {
    expect run(input, "2027-01-20", "--on 2027-02-10 --since 2027-01-10") == printing("""
      Hearing list as known on 2027-01-20
      For 2027-02-10

      No hearings are on this list.

      Moved off this list since 2027-01-10

      Old date    Case  Old room  Old judge  Moved       By   Date        Room  Judge
      2027-02-10  CV-1  4         Ames       2027-01-10  O-1  2027-03-01  4     Ames
      """)
  })
}

test "--since may be the chosen date, and then shows that day's moves" with scenarios {
  input = """
    {listed}
    2027-01-04 | CV-2 | listing | 2027-02-10 | 4 | Ames
    2027-01-20 | CV-1 | O-1 | room | 7
    2027-01-21 | CV-2 | O-1 | room | 7
    """
  with_tool(() => {
    expect run(input, "2027-01-20", "--room 4 --since 2027-01-20") == printing("""
      Hearing list as known on 2027-01-20
      For room 4

      Date        Case  Room  Judge  Date from  Room from  Judge from
      2027-02-10  CV-2  4     Ames   listing    listing    listing

      Moved off this list since 2027-01-20

      Old date    Case  Old room  Old judge  Moved       By   Date        Room  Judge
      2027-02-10  CV-1  4         Ames       2027-01-20  O-1  2027-02-10  7     Ames
      """)
  })
}

test "a hearing can move off on the second day that there is, or on the last" with scenarios {
  (day, since) = each(
    ("0000-01-02", "0000-01-01"),
    ("0000-01-02", "0000-01-02"),
    ("9999-12-31", "9999-12-30"),
    ("9999-12-31", "9999-12-31"),
  )
  input = """
    0000-01-01 | A | listing | 9999-12-31 | 4 | Ames
    {day} | A | O-1 | room | 7
    """
  with_tool(() => {
    expect run(input, "9999-12-31", "--room 4 --since {since}").stdout
      .ends_with("9999-12-31  A     4         Ames       {day}  O-1  9999-12-31  7     Ames\n")
  })
}
