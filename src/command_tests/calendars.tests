// The whole calendar, as the command prints it on each day.
import server/scenarios
import ../main { listed, printing, run, sample, with_tool }

test "before any case was listed" with scenarios {
  file = each(sample, listed)
  with_tool(() => {
    expect run(file, "2027-01-03") == printing("""
      Hearing calendar as known on 2027-01-03

      No hearings were listed.
      """)
  })
}

test "before any order" with scenarios {
  with_tool(() => {
    expect run(sample, "2027-01-04") == printing("""
      Hearing calendar as known on 2027-01-04

      Date        Case    Room  Judge  Date from  Room from  Judge from
      2027-02-10  CV-101  4     Ames   listing    listing    listing
      2027-02-15  CR-7    2     Bell   listing    listing    listing
      """)
  })
}

test "after an adjournment is vacated" with scenarios {
  with_tool(() => {
    expect run(sample, "2027-01-19") == printing("""
      Hearing calendar as known on 2027-01-19

      Date        Case    Room  Judge      Date from  Room from  Judge from
      2027-02-10  CV-101  7     Ames       listing    O-2        listing
      2027-02-15  CR-7    2     Inés Ruiz  listing    listing    O-3

      Case    Order  Entered     Action                 Status
      CV-101  O-1    2027-01-08  adjourn to 2027-03-01  vacated by O-4
      CV-101  O-2    2027-01-11  room 7                 in force
      CV-101  O-4    2027-01-14  vacate O-1             in force
      CR-7    O-3    2027-01-12  judge Inés Ruiz        in force
      """)
  })
}

test "after that cancellation is vacated" with scenarios {
  with_tool(() => {
    expect run(sample, "2027-01-20") == printing("""
      Hearing calendar as known on 2027-01-20

      Date        Case    Room  Judge      Date from  Room from  Judge from
      2027-02-15  CR-7    2     Inés Ruiz  listing    listing    O-3
      2027-03-01  CV-101  7     Ames       O-1        O-2        listing

      Case    Order  Entered     Action                 Status
      CR-7    O-3    2027-01-12  judge Inés Ruiz        in force
      CV-101  O-1    2027-01-08  adjourn to 2027-03-01  in force
      CV-101  O-2    2027-01-11  room 7                 in force
      CV-101  O-4    2027-01-14  vacate O-1             vacated by O-5
      CV-101  O-5    2027-01-20  vacate O-4             in force
      """)
  })
}

test "an order that another has replaced is shown as superseded" with scenarios {
  input = "{sample}\n2027-01-21 | CV-101 | O-6 | room | 9\n"
  with_tool(() => {
    stdout = run(input, "2027-01-21").stdout
    expect stdout.contains("CV-101  O-2    2027-01-11  room 7                 superseded\n")
    expect stdout.contains("CV-101  O-6    2027-01-21  room 9                 in force\n")
  })
}

test "a hearing may be set for the same day, and other orders may follow it" with scenarios {
  input = """
    2026-12-10 | CV-1 | listing | 2026-12-10 | 4 | Ames
    2027-01-06 | CV-1 | O-1 | adjourn | 2027-01-06
    2027-01-07 | CV-1 | O-2 | judge | Bell
    2027-01-08 | CV-1 | O-3 | vacate | O-1
    """
  with_tool(() => {
    expect run(input, "2027-01-20") == printing("""
      Hearing calendar as known on 2027-01-20

      Date        Case  Room  Judge  Date from  Room from  Judge from
      2026-12-10  CV-1  4     Bell   listing    listing    O-2

      Case  Order  Entered     Action                 Status
      CV-1  O-1    2027-01-06  adjourn to 2027-01-06  vacated by O-3
      CV-1  O-2    2027-01-07  judge Bell             in force
      CV-1  O-3    2027-01-08  vacate O-1             in force
      """)
  })
}

test "an order that's vacated twice stays vacated while one cancellation stands" with scenarios {
  input = """
    2027-01-04 | CV-1 | listing | 2027-02-10 | 4 | Ames
    2027-01-05 | CV-1 | O-1 | adjourn | 2027-03-01
    2027-01-06 | CV-1 | O-2 | vacate | O-1
    2027-01-07 | CV-1 | O-3 | vacate | O-1
    2027-01-08 | CV-1 | O-4 | vacate | O-3
    """
  with_tool(() => {
    expect run(input, "2027-01-20") == printing("""
      Hearing calendar as known on 2027-01-20

      Date        Case  Room  Judge  Date from  Room from  Judge from
      2027-02-10  CV-1  4     Ames   listing    listing    listing

      Case  Order  Entered     Action                 Status
      CV-1  O-1    2027-01-05  adjourn to 2027-03-01  vacated by O-2
      CV-1  O-2    2027-01-06  vacate O-1             in force
      CV-1  O-3    2027-01-07  vacate O-1             vacated by O-4
      CV-1  O-4    2027-01-08  vacate O-3             in force
      """)
  })
}

test "an adjournment that's brought back supersedes a newer one to an earlier date" with scenarios {
  input = """
    2027-01-04 | CV-1 | listing | 2027-02-10 | 4 | Ames
    2027-01-05 | CV-1 | O-1 | adjourn | 2027-03-22
    2027-01-06 | CV-1 | O-2 | vacate | O-1
    2027-01-07 | CV-1 | O-3 | adjourn | 2027-03-01
    2027-01-08 | CV-1 | O-4 | vacate | O-2
    """
  with_tool(() => {
    expect run(input, "2027-01-20") == printing("""
      Hearing calendar as known on 2027-01-20

      Date        Case  Room  Judge  Date from  Room from  Judge from
      2027-03-22  CV-1  4     Ames   O-1        listing    listing

      Case  Order  Entered     Action                 Status
      CV-1  O-1    2027-01-05  adjourn to 2027-03-22  in force
      CV-1  O-2    2027-01-06  vacate O-1             vacated by O-4
      CV-1  O-3    2027-01-07  adjourn to 2027-03-01  superseded
      CV-1  O-4    2027-01-08  vacate O-2             in force
      """)
  })
}

test "the lower of one day's orders wins, even over a backdated order below it" with scenarios {
  input = """
    2027-01-04 | CV-1 | listing | 2027-02-10 | 4 | Ames
    2027-01-08 | CV-1 | O-1 | room | 7
    2027-01-08 | CV-1 | O-2 | room | 5
    2027-01-06 | CV-1 | O-3 | room | 9
    """
  with_tool(() => {
    expect run(input, "2027-01-20") == printing("""
      Hearing calendar as known on 2027-01-20

      Date        Case  Room  Judge  Date from  Room from  Judge from
      2027-02-10  CV-1  5     Ames   listing    O-2        listing

      Case  Order  Entered     Action  Status
      CV-1  O-1    2027-01-08  room 7  superseded
      CV-1  O-2    2027-01-08  room 5  in force
      CV-1  O-3    2027-01-06  room 9  superseded
      """)
  })
}

test "a byte-order mark, CR LF and a last line with no ending are accepted" with scenarios {
  input = "\u{feff}# Listings\r\n{listed}\r\n\r\n2027-01-05|CV-1|O-1|judge|Bell"
  with_tool(() => {
    expect run(input, "2027-01-20") == printing("""
      Hearing calendar as known on 2027-01-20

      Date        Case  Room  Judge  Date from  Room from  Judge from
      2027-02-10  CV-1  4     Bell   listing    listing    O-1

      Case  Order  Entered     Action      Status
      CV-1  O-1    2027-01-05  judge Bell  in force
      """)
  })
}
