// The grammar of one line of a calendar file. README.md describes it.
import time { Date }
import unicode
import ./hearings { Listing }

pub data Entry { case_name: Text, body: Body }

pub type Body = listing(Listing) | order(WrittenOrder)

// An order as the clerk wrote it, before its case or its target has been looked up.
pub data WrittenOrder { name: Text, entered: Date, action: WrittenAction }

pub type WrittenAction = adjourn(Date) | room(Text) | judge(Text) | vacate(Text)

pub type Malformed =
  | not_utf8
  | control_character
  | wrong_shape
  | empty_field(number: Int)
  | bad_date(Text)
  | unknown_action(Text)

pub fn Malformed.message(self) -> Text {
  match self {
    :not_utf8 => "the line isn't UTF-8 text"
    :control_character => "the line has a control character in it"
    :wrong_shape => "expected \"ENTERED | CASE | listing | DATE | ROOM | JUDGE\""
      + " or \"ENTERED | CASE | ORDER | ACTION | VALUE\""
    :empty_field(number) => "field {number} is empty"
    :bad_date(text) => "\"{text}\" isn't a real date in the form YYYY-MM-DD"
    :unknown_action(text) => "\"{text}\" isn't an action: expected adjourn, room, judge or vacate"
  }
}

// Returns none for a blank line or a comment.
pub fn parse(line: [u8]) -> Entry? {
  text = unicode.trim(decode(line))
  if text.is_empty() or text.starts_with("#") { return none }

  match split_fields(text) {
    [entered, case_name, "listing", date, room, judge] => {
      listing = Listing { entered: parse_date(entered), date: parse_date(date), room, judge }
      Entry { case_name, body: :listing(listing) }
    }
    [entered, case_name, name, action, value] if name != "listing" => {
      order = WrittenOrder {
        name,
        entered: parse_date(entered),
        action: parse_action(action, value),
      }

      Entry { case_name, body: :order(order) }
    }
    else => fail Malformed.wrong_shape
  }
}

// This covers comments too, since one with a bare CR could hide an entry that an editor shows.
fn decode(line: [u8]) -> Str {
  if line.any(byte => (byte < ' ' and byte != '\t') or byte == 0x7f) {
    fail Malformed.control_character
  }

  line.utf8() else fail Malformed.not_utf8
}

fn split_fields(text: Str) -> List<Str> {
  fields = text.split('|').map(field => unicode.trim(field))
  if fields.find_where(field => field.is_empty()) is some(at) { fail Malformed.empty_field(at + 1) }
  fields
}

fn parse_action(action: Str, value: Str) -> WrittenAction {
  match action {
    "adjourn" => :adjourn(parse_date(value))
    "room" => :room(value)
    "judge" => :judge(value)
    "vacate" => :vacate(value)
    else => fail Malformed.unknown_action(action)
  }
}

fn parse_date(text: Str) -> Date { Date.parse(text) else fail Malformed.bad_date(text) }
