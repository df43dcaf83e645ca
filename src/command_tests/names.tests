// Which spellings in a file are the same name, and which of them is shown.
import server/scenarios
import ../main { listed, printing, refusing, run, with_tool }

test "any spelling finds a case or an order, and the tables show its own" with scenarios {
  input = """
    2027-01-06 | CV-1\u{200e} | listing | 2027-02-10 | 4 | Ames
    2027-01-07 | cv-1 | O-1a | adjourn | 2027-03-01
    2027-01-08 | CV-1 | o-2 | room | 7
    2027-01-09 | C\u{200b}V-1 | O-3 | vacate | o-1A
    """
  with_tool(() => {
    expect run(input, "2027-01-20") == printing("""
      Hearing calendar as known on 2027-01-20

      Date        Case  Room  Judge  Date from  Room from  Judge from
      2027-02-10  CV-1  7     Ames   listing    o-2        listing

      Case  Order  Entered     Action                 Status
      CV-1  O-1a   2027-01-07  adjourn to 2027-03-01  vacated by O-3
      CV-1  o-2    2027-01-08  room 7                 in force
      CV-1  O-3    2027-01-09  vacate O-1a            in force
      """)
  })
}

test "a case can't be listed again under another spelling" with scenarios {
  pasted = """
    2027-01-06 | CV-1\u{200e} | listing | 2027-02-10 | 4 | Ames
    2027-01-07 | CV-1 | listing | 2027-02-17 | 2 | Bell
    """
  retyped = """
    2027-01-06 | Pe\u{f1}a v. Roe | listing | 2027-02-10 | 4 | Ames
    # the same case again
    2027-01-07 | PEN\u{303}A V. ROE | listing | 2027-02-17 | 2 | Bell
    """
  with_tool(() => {
    expect run(pasted, "2027-01-20") == refusing(`line 2: case "CV-1" is already listed`)
    expect run(retyped, "2027-01-20")
      == refusing("line 3: case \"PEN\u{303}A V. ROE\" is already listed")
  })
}

test "an order's name can't be used again under another spelling" with scenarios {
  input = """
    2027-01-06 | CV-1 | listing | 2027-02-10 | 4 | Ames
    2027-01-07 | CV-1 | O-1 \u{200b} | adjourn | 2027-03-01
    2027-01-08 | CV-1 | o-1 | room | 2
    2027-01-09 | CV-1 | O-2 | vacate | o-1
    """
  with_tool(() => {
    expect run(input, "2027-01-20") == refusing(`line 3: this case already has an order "o-1"`)
  })
}

test "accents and inner spaces tell cases apart, and they sort as they're listed" with scenarios {
  input = """
    2027-01-06 | Peña | listing | 2027-02-10 | 1 | Ames
    2027-01-06 | Pena | listing | 2027-02-10 | 2 | ames
    2027-01-06 | cv 1 | listing | 2027-02-10 | 3 | Bell
    2027-01-06 | CV1 | listing | 2027-02-10 | 4 | Bell
    2027-01-07 | CV 1 | O-1 | room | 9
    """
  with_tool(() => {
    expect run(input, "2027-01-20") == printing("""
      Hearing calendar as known on 2027-01-20

      Date        Case  Room  Judge  Date from  Room from  Judge from
      2027-02-10  CV1   4     Bell   listing    listing    listing
      2027-02-10  Pena  2     ames   listing    listing    listing
      2027-02-10  Peña  1     Ames   listing    listing    listing
      2027-02-10  cv 1  9     Bell   listing    O-1        listing

      Case  Order  Entered     Action  Status
      cv 1  O-1    2027-01-07  room 9  in force
      """)
  })
}

test "invisible characters can't blank a room, or pass an order off as the listing" with scenarios {
  input = """
    2027-01-04 | A | listing | 2027-03-01 | 4 | Ames
    2027-01-05 | A | O-1 | room | \u{200b}
    2027-01-05 | A | listing\u{200e} | adjourn | 2027-04-01
    """
  with_tool(() => {
    refused = run(input, "2027-01-05")
    expect refused.exit_code == 1 and refused.stdout == ""
    expect refused.stderr.starts_with(
      "hearings: line 2: field 5 is empty\nhearings: line 3: expected "
    )
  })
}

test "the blank Braille character is invisible in a name, but is still printed" with scenarios {
  with_tool(() => {
    refused = run("{listed}\n2027-01-05 | CV-1 | listing\u{2800} | room | 7\n", "2027-01-20")
    expect refused.exit_code == 1 and refused.stdout == ""
    expect refused.stderr.starts_with("hearings: line 2: expected ")

    input = "2027-01-04 | CV-1 | listing | 2027-02-10 | 7\u{2800} | Ames"
    expect run(input, "2027-01-20", "--room 7 --judge '\u{2800}Ames'") == printing("""
      Hearing list as known on 2027-01-20
      For room 7, judge \u{2800}Ames

      Date        Case  Room  Judge  Date from  Room from  Judge from
      2027-02-10  CV-1  7\u{2800}    Ames   listing    listing    listing
      """)
  })
}
