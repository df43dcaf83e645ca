import ./file_model { Fields }
import ./helpers { Spelling }

fn mistakes_in(file: Str) -> List<Text> {
  _ = parse(file) catch rejected {
    return rejected.mistakes.map(mistake => "{mistake.line_number}: {mistake.message}")
  }

  []
}

test "each order goes to its own case, and two cases may use the same name for one" {
  calendar = parse("""
    2027-01-04 | A | listing | 2027-03-01 | 4 | Ames
    2027-01-05 | A | 1 | room | 7
    2027-01-06 | B | listing | 2027-03-01 | 4 | Ames
    2027-01-07 | B | 1 | room | 8
    2027-01-08 | A | 2 | vacate | 1
    """)
  expect calendar.dockets.map((_, docket) => "{docket.case_name}: {docket.orders.size}")
    == ["A: 2", "B: 1"]
}

test "an empty file is an empty calendar" { expect parse("").dockets.is_empty() }

test "a file from a Windows editor is read" {
  calendar = parse("\u{feff}2027-01-04 | A | listing | 2027-03-01 | 4 | Ames\r\n\r\n")
  expect calendar.dockets.get(names.key("A"))?.listing.judge == "Ames"
}

test "every mistake is reported, by a line number that counts comments and blank lines" {
  file = """
    # Listings

    2027-01-04 | A | listing | 2027-03-01 | 4 | Ames
    2027-01-04 | B | listing | 2027-03-01 | 4 | Ames
    2027-01-04 | A | listing | 2027-03-02 | 4 | Ames
    2027-01-05 | C | O-1 | room | 7
    2027-01-05 | A | O-1 | vacate | O-2
    2027-01-05 | A | O-2 | room | 7
    2027-01-05 | B | O-3 | vacate | O-2
    2027-01-32 | A | O-4 | room | 7
    2027-01-05 | A | O-5 | adjourn | 2026-03-09
    2027-01-05 | A | O-2 | judge | Bell
    2027-01-03 | A | O-6 | judge | Bell
    2027-01-04 | A | O-7 | vacate | O-2
    """
  expect mistakes_in(file) == [
    `5: case "A" is already listed`,
    `6: case "C" has no valid listing above this line`,
    `7: this case has no valid order "O-2" above this line`,
    `9: this case has no valid order "O-2" above this line`,
    `10: "2027-01-32" isn't a real date in the form YYYY-MM-DD`,
    `11: an adjournment must be to a date after 2027-03-01, the hearing's date`,
    `12: this case already has an order "O-2"`,
    `13: the order is dated before its case was listed, on 2027-01-04`,
    `14: the order is dated before "O-2" was entered, on 2027-01-05`,
  ]
}

// Writes a calendar out again, a case at a time.
fn fields_in(calendar: Calendar) -> List<Fields> {
  var lines = List<Fields>()
  for _, docket in calendar.dockets {
    (name, listing) = (docket.case_name, docket.listing)
    lines.push([
      "{listing.entered}",
      name,
      "listing",
      "{listing.date}",
      listing.room,
      listing.judge,
    ])
    for order in docket.orders {
      action: Fields = match order.action {
        :adjourn(date) => ["adjourn", "{date}"]
        :room(room) => ["room", room]
        :judge(judge) => ["judge", judge]
        :vacate(target) => ["vacate", docket.orders[target].name]
      }

      start: Fields = ["{order.entered}", name, order.name]
      lines.push(start + action)
    }
  }

  lines
}

// Either just the model's bad lines are reported, or every entry is kept as it was written.
fn expect_models_verdict(file: [u8]) {
  verdict = file_model.judge(file)
  calendar = parse(file) catch rejected {
    expect rejected.mistakes.map(mistake => mistake.line_number) == verdict.bad_lines
    expect not verdict.bad_lines.is_empty()
    return
  }

  expect verdict.bad_lines == []
  expect fields_in(calendar).sorted_by(fields => fields[1])
    == verdict.accepted.sorted_by(fields => fields[1])
}

// These have few values, so that names clash and dates tie.
table Case | label: Str {
  a        | "Peña"
  b        | "Pena"
  c        | "Pe ña"
}

type Few = Int where 1 <= it <= 4
type Kind = listing | adjourn | room | judge | vacate | comment | blank | garbage

data Draft {
  of: Case,
  day: Few,
  name: Few,
  kind: Kind,
  value: Few,
  spellings: [Spelling; 3],
  is_for_january: Bool,  // The hearing may then be before the entry, or on the same day.
}

fn Draft.text(self) -> Text {
  date = if @is_for_january { "2027-01-0{@value}" } else { "2027-03-0{@value}" }
  start = "2027-01-0{@day} | {@spellings[0].apply(@of.label)}"
  name = @spellings[1].apply("Órden {@name}")
  match @kind {
    :listing => "{start} | listing | {date} | {@name} | J{@value}"
    :adjourn => "{start} | {name} | adjourn | {date}"
    :room | :judge => "{start} | {name} | {@kind.name} | {@value}"
    :vacate => "{start} | {name} | vacate | {@spellings[2].apply("Órden {@value}")}"
    :comment => "# {start} | {@name} | room | {@value}"
    :blank => ""
    :garbage => "{start} | {@name} | {@value}"
  }
}

test "a file of any lines is judged as the model judges it" (drafts: List<Draft>) {
  texts: List<Text> =
    ["2027-01-02 | Peña | listing | 2027-03-01 | 4 | Ames"] + drafts.map(draft => draft.text())
  file = texts.join("\n")
  expect_models_verdict(file)

  // Few such files are valid, so also try one without the bad lines.
  bad_lines = file_model.judge(file).bad_lines
  var mended = ""
  for at, text in texts {
    if not bad_lines.has(at + 1) { mended.add("{text}\n") }
  }

  expect parse(mended) succeeds
  expect_models_verdict(mended)
}

test "a case is accepted just if its dates run forward, across the new year" {
  days = ["2026-12-30", "2026-12-31", "2027-01-01", "2027-01-02"]
  (listed, first, ordered, second) = (each(0..4), each(0..4), each(0..4), each(0..4))
  file = """
    {days[listed]} | A | listing | {days[first]} | 4 | Ames
    {days[ordered]} | A | 1 | adjourn | {days[second]}
    """
  expect mistakes_in(file).is_empty() == (listed <= first < second and listed <= ordered <= second)
  expect_models_verdict(file)
}

const each_kind_of_line = "\u{feff}# Orders\r\n" + """
  2027-01-01|A|listing|2027-02-28|4|Inés

  2027-01-02|A|1|adjourn|2027-03-09
  2027-01-03 | A | 2 | room | 7
  2027-01-03|A|3|judge|Bell
  2027-01-04|A|4|vacate|1
  2027-01-05|A|5|adjourn|2027-03-02
  """

test "a file that's cut short, or has lost a byte, is judged as the model judges it" {
  file = each_kind_of_line.bytes
  for at in 0..file.size {
    expect_models_verdict(file[..at])
    expect_models_verdict(concat([file[..at], file[at + 1..]]))
  }
}

test "a file with a changed or an added byte is judged as the model judges it" {
  byte: u8 = each('|', '\n', '\r', '\t', ' ', '#', '0', '2', '9', 'x', 0, 0x1f, 0x7f, 0xff)
  file = each_kind_of_line.bytes
  for at in 0..file.size {
    expect_models_verdict(concat([file[..at], [byte], file[at + 1..]]))
    expect_models_verdict(concat([file[..at], [byte], file[at..]]))
  }
}

test "whichever line break ends one of a file's lines, no entry is lost without an error" {
  line_break = each("\n", "\u{b}", "\u{c}", "\r", "\r\n", "\u{85}", "\u{2028}", "\u{2029}")
  lines = each_kind_of_line.lines()
  for at in 1..lines.size {
    file = lines[..at].join("\n") + line_break + lines[at..].join("\n")
    expect_models_verdict(file)
    calendar = parse(file) catch _ { continue }
    expect fields_in(calendar) == fields_in(parse(each_kind_of_line))
  }
}
