import ./helpers { chars_with, invisible_chars, january, march }

test "a listing, whose names may hold spaces" {
  listing = Listing { entered: january(4), date: march(1), room: "Annex #2", judge: "Inés Ruiz" }
  expect parse("2027-01-04 | Doe v. Roe | listing | 2027-03-01 | Annex #2 | Inés Ruiz")
    == Entry { case_name: "Doe v. Roe", body: :listing(listing) }
}

fn order(action: WrittenAction) -> Entry {
  Entry { case_name: "C", body: :order(WrittenOrder { name: "O-2", entered: january(5), action }) }
}

test "each kind of order, however it's spaced" {
  expect parse("2027-01-05 | C | O-2 | adjourn | 2027-03-09") == order(:adjourn(march(9)))
  expect parse("2027-01-05|C|O-2|room|7") == order(:room("7"))
  expect parse("  2027-01-05\t| C\u{a0}| O-2 | judge | Bell ") == order(:judge("Bell"))
  expect parse("2027-01-05 | C | O-2 | vacate | O-1") == order(:vacate("O-1"))
}

test "blank lines and comments hold no entry" {
  expect parse(each("", " \t", "# a | b", "  #", "# a\u{2028}")) is none
}

test "a line with too few or too many fields is malformed" {
  line = each(
    "adjourned",
    "2027-01-05 | C | O-2 | room",
    "2027-01-05 | C | O-2 | room | 7 | 8",
    "2027-01-05 | C | listing | room | 7",
    "2027-01-05 | C | listing | 2027-03-01 | 4 | Ames | Bell",
  )
  expect parse(line) fails :wrong_shape
}

test "a bad date is malformed wherever it stands" {
  date = each("2027-02-29", "2027-13-01", "2027-1-5", "5 Jan", "2027-01-05 10:00")
  line = each(
    "{date} | C | listing | 2027-03-01 | 4 | Ames",
    "2027-01-05 | C | listing | {date} | 4 | Ames",
    "{date} | C | O-2 | room | 7",
    "2027-01-05 | C | O-2 | adjourn | {date}",
  )
  expect parse(line) fails :bad_date(text) and text == date
}

test "other malformed lines" {
  expect parse("2027-01-05 | C | O-2 | room | ") fails :empty_field(5)
  expect parse("2027-01-05 | C | O-2 | move | 7") fails :unknown_action("move")
  expect parse("# note\r2027-01-05 | C | O-2 | room | 7") fails :control_character
  expect parse([0xff]) fails :not_utf8
}

fn unseen_chars() -> List<Char> { invisible_chars() + chars_with("White_Space") }

test "no field may look empty" {
  fields = each(
    "2027-01-05|C|listing|2027-03-01|4|Ames",
    "2027-01-05|C|O-2|room|7",
    "2027-01-05|C|O-2|judge|Bell",
    "2027-01-05|C|O-2|vacate|O-1",
  )
    .split('|')
    .map(field => "{field}")
  var changed = copy fields
  at = each(0..fields.size)
  for char in unseen_chars() {
    changed[at] = "{char} {char}"
    expect parse(changed.join("|")) fails
  }
}

test "no order's name may look like the word that credits the listing" {
  at = each(0, 4, 7)
  for char in unseen_chars() {
    expect parse("2027-01-05 | C | {"listing"[..at]}{char}{"listing"[at..]} | room | 7") fails
  }
}

test "nor may it be that word in other capitals" {
  name = each("Listing", "LISTING", "lIsTiNg", "LIST ING", "Listing\u{200e}", "li\u{fb06}ing")
  expect parse("2027-01-05 | C | {name} | room | 7") fails :wrong_shape
}

test "the grammar's own words are in lower case, and other names may be like them" {
  expect parse("2027-01-05 | C | Listing | 2027-03-01 | 4 | Ames") fails :wrong_shape
  expect parse("2027-01-05 | C | O-2 | Room | 7") fails :unknown_action("Room")
  expect parse("2027-01-05 | Listing | {each("Listings", "Lísting")} | room | Listing") succeeds
}

test "a name keeps the invisible characters that its script needs" {
  name = each("علی\u{200c}زاده", "葛\u{e0100}", "\u{200f}כהן")
  expect parse("2027-01-05 | C | O-2 | judge | {name}") == order(:judge(name))
}

table Piece      | text: Str {
  hash           | "#"
  space          | " "
  tab            | "\t"
  no_break_space | "\u{a0}"
  digit          | "7"
}

test "a room or a judge is refused just if it holds a remark, and any other name may hold one" (
  start: List<Piece>,
  end: List<Piece>,
) {
  name = start.map(piece => piece.text).join("") + "x" + end.map(piece => piece.text).join("")
  has_word_that_ends_in_hash = unicode.trim(name).words().any(word => word.ends_with("#"))
  for line in [
    "2027-01-05 | C | listing | 2027-03-01 |{name}| Ames",
    "2027-01-05 | C | listing | 2027-03-01 | 4 |{name}",
    "2027-01-05 | C | O-2 | room |{name}",
    "2027-01-05 | C | O-2 | judge |{name}",
  ] {
    if has_word_that_ends_in_hash { expect parse(line) fails } else { expect parse(line) succeeds }
  }

  expect parse("2027-01-05 |{name}| listing | 2027-03-01 | 4 | Ames") succeeds
  expect parse("2027-01-05 |{name}|{name}| vacate |{name}") succeeds
}

test "a # that's followed by anything else is part of the name" {
  name = each("Court #4", "7 #leak", "#7", "7 #\u{a0}leak", "7 #\u{200b}")
  expect parse("2027-01-05 | C | O-2 | room | {name}") == order(:room(name))
}
