// A file with bad entries gets an error for each, and no calendar.
import server/scenarios { CommandResult }
import ../main { listed, printing, refusing, run, sample, with_tool }

test "bad entries stop the calendar, even if they're dated after the chosen day" with scenarios {
  input = "{sample}\n2027-01-21 | CR-7 | O-6 | vacate | O-9\n2027-01-21 | CR-7 | O-7 | move | 3\n"
  stderr = """
    hearings: line 8: this case has no valid order "O-9" above this line
    hearings: line 9: "move" isn't an action: expected adjourn, room, judge or vacate

    """
  with_tool(() => {
    expect run(input, "2027-01-10") == CommandResult { exit_code: 1, stderr }
  })
}

test "a hearing can't be listed for a day before its entry" with scenarios {
  input = """
    2027-01-06 | CV-2 | listing | 2027-02-10 | 4 | Ames
    2027-01-06 | CV-1 | listing | 2026-02-10 | 4 | Ames
    """
  with_tool(() => {
    expect run(input, "2027-01-20")
      == refusing("line 2: the hearing's date, 2026-02-10, is before the entry's own, 2027-01-06")
  })
}

test "nor adjourned to one, even if the order is dated after the chosen day" with scenarios {
  input = """
    2026-11-02 | CV-1 | listing | 2026-12-10 | 4 | Ames
    2027-01-06 | CV-1 | O-1 | adjourn | 2027-01-05
    """
  with_tool(() => {
    expect run(input, "2026-12-01")
      == refusing("line 2: the hearing's date, 2027-01-05, is before the entry's own, 2027-01-06")
  })
}

test "a remark after a room or a judge is reported, and doesn't join its name" with scenarios {
  (line, field) = each(
    ("2027-01-05 | CV-1 | O-1 | room | 7 # leak", "7 # leak"),
    ("2027-01-05 | CV-1 | O-1 | judge | Bell #", "Bell #"),
    ("2027-01-25 | CV-2 | listing | 2027-02-10 | 7 | Ames # for now", "Ames # for now"),
  )
  with_tool(() => {
    expect run("{listed}\n{line}\n", "2027-01-20", "--room 7")
      == refusing("line 2: \"{field}\" holds a remark, and a remark needs its own line")
  })
}

test "a # before a letter or a no-break space stays part of the name" with scenarios {
  input = """
    2027-01-04 | CV-1 | listing | 2027-02-10 | 4 | Ames
    2027-01-05 | CV-1 | O-1 | room | 7 #leak
    2027-01-06 | CV-1 | O-2 | room | 7 #\u{a0}leak
    """
  with_tool(() => {
    expect run(input, "2027-01-20") == printing("""
      Hearing calendar as known on 2027-01-20

      Date        Case  Room      Judge  Date from  Room from  Judge from
      2027-02-10  CV-1  7 #\u{a0}leak  Ames   listing    O-2        listing

      Case  Order  Entered     Action         Status
      CV-1  O-1    2027-01-05  room 7 #leak   superseded
      CV-1  O-2    2027-01-06  room 7 #\u{a0}leak  in force
      """)
  })
}

test "an order that an editor shows below a comment isn't skipped with it" with scenarios {
  input = "{sample}\n# Bell is away\u{2028}2027-01-21 | CR-7 | O-6 | adjourn | 2027-04-01\n"
  stderr =
    "hearings: line 8: the comment has a Unicode line break in it, which could hide an entry\n"
  with_tool(() => {
    expect run(input, "2027-01-21") == CommandResult { exit_code: 1, stderr }
  })
}
