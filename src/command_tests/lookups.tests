// Looking up one case with --case.
import server/scenarios
import ../main { listed, not_knowing, printing, refusing, run, similar_names, with_tool }

test "a lookup has one case's rows, aligned to those alone" with scenarios {
  with_tool(() => {
    expect run(similar_names, "2027-01-19", "--case 'CV-1'") == printing("""
      Hearing calendar as known on 2027-01-19
      For case CV-1

      Date        Case  Room  Judge  Date from  Room from  Judge from
      2027-02-10  CV-1  9     Ames   listing    O-3        listing

      Case  Order  Entered     Action                 Status
      CV-1  O-1    2027-01-08  adjourn to 2027-03-01  vacated by O-4
      CV-1  O-2    2027-01-11  room 7                 superseded
      CV-1  O-3    2027-01-12  room 9                 in force
      CV-1  O-4    2027-01-14  vacate O-1             in force
      """)
    expect run(similar_names, "2027-01-19", "--case 'CV-10'") == printing("""
      Hearing calendar as known on 2027-01-19
      For case CV-10

      Date        Case   Room      Judge      Date from  Room from  Judge from
      2027-02-08  CV-10  Annex 12  Inés Ruiz  listing    listing    O-1

      Case   Order  Entered     Action           Status
      CV-10  O-1    2027-01-08  judge Inés Ruiz  in force
      """)
  })
}

test "a lookup spells its case as the listing does" with scenarios {
  with_tool(() => {
    expect run(similar_names, "2027-01-20", "--case 'cv-1'") == printing("""
      Hearing calendar as known on 2027-01-20
      For case CV-1

      Date        Case  Room  Judge  Date from  Room from  Judge from
      2027-03-01  CV-1  9     Ames   O-1        O-3        listing

      Case  Order  Entered     Action                 Status
      CV-1  O-1    2027-01-08  adjourn to 2027-03-01  in force
      CV-1  O-2    2027-01-11  room 7                 superseded
      CV-1  O-3    2027-01-12  room 9                 in force
      CV-1  O-4    2027-01-14  vacate O-1             vacated by O-5
      CV-1  O-5    2027-01-20  vacate O-4             in force
      """)
  })
}

test "any spelling looks up a case, and with no orders there's no table of them" with scenarios {
  with_tool(() => {
    for name in [" PEÑA V. ROE ", "pen\u{303}a v. roe", "\u{200b} Peña v. Roe\u{a0}\u{200e}"] {
      expect run(similar_names, "2027-01-19", "--case '{name}'") == printing("""
        Hearing calendar as known on 2027-01-19
        For case Peña v. Roe

        Date        Case         Room  Judge  Date from  Room from  Judge from
        2027-02-15  Peña v. Roe  2     Bell   listing    listing    listing
        """)
    }
  })
}

test "a mistyped case, or part of a name, exits with 2" with scenarios {
  with_tool(() => {
    for name in ["Pena v. Roe", "CV-99", "CV-", "Peña", "O-1"] {
      expect run(similar_names, "2027-01-19", "--case '{name}'") == not_knowing("case", name)
    }

    expect run(similar_names, "2027-01-19", "--case ' cv-99\u{a0}'") == not_knowing("case", "cv-99")
    expect run("", "2027-01-19", "--case 'CV-1'") == not_knowing("case", "CV-1")
  })
}

test "a case can't be looked up before the day that its listing was entered" with scenarios {
  with_tool(() => {
    expect run(listed, "2027-01-03", "--case cv-1") == not_knowing("case", "cv-1")
    expect run(similar_names, "2027-01-04", "--case 'PEÑA V. ROE'")
      == not_knowing("case", "PEÑA V. ROE")
    expect run(similar_names, "2027-01-05", "--case 'PEÑA V. ROE'").exit_code == 0
  })
}

test "a bad entry stops a lookup, even of another case or a mistyped one" with scenarios {
  input = "{similar_names}\n2027-01-15 | CV-10 | O-2 | vacate | O-9\n"
  with_tool(() => {
    for name in ["CV-1", "CV-99"] {
      expect run(input, "2027-01-19", "--case '{name}'")
        == refusing(`line 10: this case has no valid order "O-9" above this line`)
    }
  })
}
