fn mistakes_in(file: Str) -> List<Text> {
  _ = parse(file) catch rejected {
    return rejected.mistakes.map(mistake => "{mistake.line_number}: {mistake.message}")
  }

  []
}

test "each order goes to its own case, and two cases may use the same name for one" {
  calendar = parse("""
    2027-01-04 | A | listing | 2027-03-01 | 4 | Ames
    2027-01-05 | A | 1 | room | 7
    2027-01-06 | B | listing | 2027-03-01 | 4 | Ames
    2027-01-07 | B | 1 | room | 8
    2027-01-08 | A | 2 | vacate | 1
    """)
  expect calendar.dockets.map((name, docket) => "{name}: {docket.orders.size}") == ["A: 2", "B: 1"]
}

test "an empty file is an empty calendar" { expect parse("").dockets.is_empty() }

test "a file from a Windows editor is read" {
  calendar = parse("\u{feff}2027-01-04 | A | listing | 2027-03-01 | 4 | Ames\r\n\r\n")
  expect calendar.dockets.get("A")?.listing.judge == "Ames"
}

test "every mistake is reported, by a line number that counts comments and blank lines" {
  file = """
    # Listings

    2027-01-04 | A | listing | 2027-03-01 | 4 | Ames
    2027-01-04 | B | listing | 2027-03-01 | 4 | Ames
    2027-01-04 | A | listing | 2027-03-02 | 4 | Ames
    2027-01-05 | C | O-1 | room | 7
    2027-01-05 | A | O-1 | vacate | O-2
    2027-01-05 | A | O-2 | room | 7
    2027-01-05 | B | O-3 | vacate | O-2
    2027-01-32 | A | O-4 | room | 7
    2027-01-05 | A | O-5 | adjourn | 2026-03-09
    2027-01-05 | A | O-2 | judge | Bell
    2027-01-03 | A | O-6 | judge | Bell
    2027-01-04 | A | O-7 | vacate | O-2
    """
  expect mistakes_in(file) == [
    `5: case "A" is already listed`,
    `6: case "C" has no valid listing above this line`,
    `7: this case has no valid order "O-2" above this line`,
    `9: this case has no valid order "O-2" above this line`,
    `10: "2027-01-32" isn't a real date in the form YYYY-MM-DD`,
    `11: an adjournment must be to a date after 2027-03-01, the hearing's date`,
    `12: this case already has an order "O-2"`,
    `13: the order is dated before its case was listed, on 2027-01-04`,
    `14: the order is dated before "O-2" was entered, on 2027-01-05`,
  ]
}
