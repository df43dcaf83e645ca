// The grammar of one line of a calendar file. README.md describes it.
import time { Date }
import unicode
import ./hearings { Listing }
import ./names

pub data Entry { case_name: Text, body: Body }

pub type Body = listing(Listing) | order(WrittenOrder)

// An order as the clerk wrote it, before its case or its target has been looked up.
pub data WrittenOrder { name: Text, entered: Date, action: WrittenAction }

pub type WrittenAction = adjourn(Date) | room(Text) | judge(Text) | vacate(Text)

pub type Malformed =
  | not_utf8
  | control_character
  | line_break_in_comment
  | wrong_shape
  | empty_field(number: Int)
  | bad_date(Text)
  | unknown_action(Text)
  | remark(Text)

pub fn Malformed.message(self) -> Text {
  match self {
    :not_utf8 => "the line isn't UTF-8 text"
    :control_character => "the line has a control character in it"
    :line_break_in_comment =>
      "the comment has a Unicode line break in it, which could hide an entry"
    :wrong_shape => "expected \"ENTERED | CASE | listing | DATE | ROOM | JUDGE\""
      + " or \"ENTERED | CASE | ORDER | ACTION | VALUE\""
    :empty_field(number) => "field {number} is empty"
    :bad_date(text) => "\"{text}\" isn't a real date in the form YYYY-MM-DD"
    :unknown_action(text) => "\"{text}\" isn't an action: expected adjourn, room, judge or vacate"
    :remark(text) => "\"{text}\" holds a remark, and a remark needs its own line"
  }
}

spec fn has_control_character(line: [u8]) -> Bool {
  any byte in line { byte is 0..=8 | 10..=31 | 127 }
}

// Whether an editor may show this as several lines. These are all of Unicode's line breaks.
spec fn has_line_break(text: Str) -> Bool {
  any char in text.chars { char is '\n'..='\r' | '\u{85}' | '\u{2028}' | '\u{2029}' }
}

// The characters of a field that a reader can see.
pub spec fn seen(field: Str) -> [Char] {
  field.char_list().filter(
    char => not char.is_space() and not unicode.is_default_ignorable(char) and char != '\u{2800}'
  )
}

// Whether this is the word "listing", in any capitals and with any spaces.
spec fn spells_listing(name: Str) -> Bool { seen(Str(names.key_of(name))) == "listing".char_list() }

// A remark begins with a `#` that's at the end, or before a space or a tab.
pub spec fn holds_remark(name: Str) -> Bool {
  any at, byte in name.bytes {
    byte == '#' and (at + 1 == name.size or name[at + 1] is ' ' | '\t')
  }
}

spec fn is_date(field: Str) -> Bool { time.parsed_date(field) is not none }

// Whether a line's fields have one of the five forms in README.md.
spec fn are_well_formed(fields: [Str]) -> Bool {
  if fields.size < 5 or not is_date(fields[0]) { return false }
  if any field in fields { seen(field).is_empty() } { return false }
  if fields[2] == "listing" {
    return fields.size == 6
      and is_date(fields[3])
      and not holds_remark(fields[4])
      and not holds_remark(fields[5])
  }

  fields.size == 5 and not spells_listing(fields[2]) and match fields[3] {
    "adjourn" => is_date(fields[4])
    "room" | "judge" => not holds_remark(fields[4])
    "vacate" => true
    else => false
  }
}

// Whether `entry` says just what these fields do.
spec fn spell(fields: [Str], entry: Entry) -> Bool {
  fields.size >= 5 and fields[1] == entry.case_name and match entry.body {
    :listing(listing) => fields.size == 6
      and time.parsed_date(fields[0]) == listing.entered
      and fields[2] == "listing"
      and time.parsed_date(fields[3]) == listing.date
      and fields[4] == listing.room
      and fields[5] == listing.judge
    :order(order) => time.parsed_date(fields[0]) == order.entered
      and fields[2] == order.name
      and order.name != "listing"
      and match order.action {
        :adjourn(date) => fields[3] == "adjourn" and time.parsed_date(fields[4]) == date
        :room(room) => fields[3] == "room" and fields[4] == room
        :judge(judge) => fields[3] == "judge" and fields[4] == judge
        :vacate(name) => fields[3] == "vacate" and fields[4] == name
      }
  }
}

// Returns none for a blank line or a comment.
pub fn parse(line: [u8]) -> Entry? {
  claim never panics
  claim terminates

  // A line is refused exactly when it's malformed, and skipped only if it's blank or a comment.
  // No line that an editor shows below a comment is skipped with it.
  claim if line.utf8() is some(whole) and not has_control_character(line) {
    text = unicode.trim(whole)
    fields = text.split('|').map(field => unicode.trim(field))
    if text.is_empty() or text[0] == '#' {
      if has_line_break(text) { fails } else { succeeds and result is none }
    } else if are_well_formed(fields) {
      succeeds and result is some(entry) and spell(fields, entry)
    } else {
      fails
    }
  } else {
    fails
  }

  text = unicode.trim(decode(line))
  if text.is_empty() { return none }
  if text.starts_with("#") {
    if text.chars.any(is_line_break) { fail Malformed.line_break_in_comment }
    return none
  }

  match split_fields(text) {
    [entered, case_name, "listing", date, room, judge] => {
      listing = Listing {
        entered: parse_date(entered),
        date: parse_date(date),
        room: parse_room_or_judge(room),
        judge: parse_room_or_judge(judge),
      }

      Entry { case_name, body: :listing(listing) }
    }
    [entered, case_name, name, action, value] if not looks_like_listing(name) => {
      order = WrittenOrder {
        name,
        entered: parse_date(entered),
        action: parse_action(action, value),
      }

      Entry { case_name, body: :order(order) }
    }
    else => fail Malformed.wrong_shape
  }
}

// This covers comments too, since one with a bare CR could hide an entry that an editor shows.
fn decode(line: [u8]) -> Str {
  if line.any(byte => (byte < ' ' and byte != '\t') or byte == 0x7f) {
    fail Malformed.control_character
  }

  line.utf8() else fail Malformed.not_utf8
}

// These are what some editors take for the end of a line.
fn is_line_break(char: Char) -> Bool { char is '\n'..='\r' | '\u{85}' | '\u{2028}' | '\u{2029}' }

fn split_fields(text: Str) -> List<Str> {
  fields = text.split('|').map(field => unicode.trim(field))
  if fields.find_where(field => looks_empty(field)) is some(at) {
    fail Malformed.empty_field(at + 1)
  }

  fields
}

fn is_visible(char: Char) -> Bool { not char.is_space() and not names.is_invisible(char) }

pub fn looks_empty(field: Str) -> Bool {
  claim result == seen(field).is_empty()

  not field.chars.any(is_visible)
}

// The tables credit the listing by this word, so an order mustn't be mistaken for it.
fn looks_like_listing(name: Str) -> Bool {
  claim result == spells_listing(name)
  claim if name == "listing" { result } by { unfold names.key_of(name) }

  Str(names.key(name)).char_list().filter(is_visible) == "listing".char_list()
}

fn parse_action(action: Str, value: Str) -> WrittenAction {
  match action {
    "adjourn" => :adjourn(parse_date(value))
    "room" => :room(parse_room_or_judge(value))
    "judge" => :judge(parse_room_or_judge(value))
    "vacate" => :vacate(value)
    else => fail Malformed.unknown_action(action)
  }
}

fn parse_room_or_judge(text: Str) -> Str {
  claim if holds_remark(text) { fails } else { succeeds and result == text }

  if text.ends_with("#") or text.contains("# ") or text.contains("#\t") {
    fail Malformed.remark(text)
  }

  text
}

fn parse_date(text: Str) -> Date { Date.parse(text) else fail Malformed.bad_date(text) }
