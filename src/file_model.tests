// A slow model of README.md's rules for a file. It calls none of the program's code, and doesn't
// use the libraries for dates, trimming and name keys that the program does. Dates are compared as
// text.
import unicode

// An entry's fields: ENTERED, CASE, "listing" or ORDER, and the rest.
pub type Fields = List<Text>

// In `accepted`, an order's case and target are spelled as their own lines spell them.
pub data Verdict { bad_lines: List<Int> = [], accepted: List<Fields> = [] }

pub fn judge(file: [u8]) -> Verdict {
  var verdict = Verdict {}
  for at, bytes in lines_of(file) {
    line = bytes.utf8() else "\u{0}"
    text = without_spaces(line)
    fields = text.split('|').map(field => without_spaces(field))
    if line.char_list().any(char => Int(char) is 0..=8 | 10..=31 | 127) {
      verdict.bad_lines.push(at + 1)
    } else if text == "" or text[0] == '#' {
      if text.char_list().any(char => Int(char) is 0x85 | 0x2028 | 0x2029) {
        verdict.bad_lines.push(at + 1)
      }
    } else if is_well_formed(fields)
        and may_follow(verdict.accepted, resolved(verdict.accepted, fields)) {
      verdict.accepted.push(resolved(verdict.accepted, fields))
    } else {
      verdict.bad_lines.push(at + 1)
    }
  }

  verdict
}

fn lines_of(file: [u8]) -> List<List<u8>> {
  var lines: List<List<u8>> = [[]]
  start = if file.starts_with([0xef, 0xbb, 0xbf]) { 3 } else { 0 }
  for at in start..file.size {
    ends_line = file[at] == '\r' and (file.get(at + 1) else '\n') == '\n'
    if file[at] == '\n' {
      lines.push([])
    } else if not ends_line {
      lines[lines.size - 1].push(file[at])
    }
  }

  lines
}

fn without_spaces(text: Str) -> Text {
  chars = text.char_list()
  first = chars.find_where(char => not char.is_space()) else return ""
  last = chars.find_last_where(char => not char.is_space()) else first
  chars[first..last + 1].map(char => "{char}").join("")
}

fn is_date(text: Str) -> Bool {
  [year, month, day] = text.split('-').list() else return false
  if (year.size, month.size, day.size) != (4, 2, 2) { return false }
  y = year.parse_digits(10) else return false
  m = month.parse_digits(10) else return false
  d = day.parse_digits(10) else return false
  february = if y % 400 == 0 or (y % 4 == 0 and y % 100 != 0) { 29 } else { 28 }
  1 <= m <= 12 and 1 <= d <= [31, february, 31, 30, 31, 30, 31, 31, 30, 31, 30, 31][m - 1]
}

fn is_invisible(char: Char) -> Bool { Int(char) == 0x2800 or unicode.is_default_ignorable(char) }

fn as_seen(text: Str) -> Text {
  chars = text.char_list().filter(char => not (char.is_space() or is_invisible(char)))
  chars.map(char => "{char}").join("")
}

// This is the Unicode Standard's "canonical caseless match", of what can be seen.
fn is_same_name(a: Str, b: Str) -> Bool { caseless(a) == caseless(b) }

fn caseless(name: Str) -> Text {
  shown = name.char_list().map(char => if is_invisible(char) { "" } else { "{char}" })
  unicode.nfd(unicode.fold_full(unicode.nfd(without_spaces(shown.join("")))))
}

// Spells the entry's case, and any target, as the line above that gave the name.
fn resolved(above: [Fields], take entry: Fields) -> Fields {
  for other in above {
    if not is_same_name(other[1], entry[1]) { continue }
    entry[1] = other[1]
    if entry[3] == "vacate" and is_same_name(other[2], entry[4]) { entry[4] = other[2] }
  }

  entry
}

fn has_remark(name: Str) -> Bool {
  name.split('#').list()[1..].any(after => after == "" or after[0] is ' ' | '\t')
}

fn is_well_formed(fields: Fields) -> Bool {
  seen = fields.map(field => as_seen(field))
  if fields.size < 5 or seen.has("") or not is_date(fields[0]) { return false }
  if fields[2] == "listing" {
    return fields.size == 6 and is_date(fields[3]) and not fields[4..].any(name => has_remark(name))
  }

  fields.size == 5 and not is_same_name(seen[2], "listing") and match fields[3] {
    "adjourn" => is_date(fields[4])
    "room" | "judge" => not has_remark(fields[4])
    "vacate" => true
    else => false
  }
}

fn may_follow(above: [Fields], entry: Fields) -> Bool {
  of_case = above.filter(other => other[1] == entry[1])
  if entry[2] == "listing" { return of_case.is_empty() and entry[3] >= entry[0] }

  known = of_case.filter(other => other[0] <= entry[0])
  listing = known.first_where(other => other[2] == "listing") else return false
  orders = known.filter(other => other[2] != "listing")
  if of_case.any(other => is_same_name(other[2], entry[2])) { return false }
  match entry[3] {
    "vacate" => orders.any(order => order[2] == entry[4])
    "adjourn" => entry[4] >= entry[0] and entry[4] > listing[3] and not orders.any(order => {
      order[3] == "adjourn" and order[4] >= entry[4] and stands(orders, order)
    })
    else => true
  }
}

fn stands(orders: [Fields], order: Fields) -> Bool {
  not orders.any(other => other[3] == "vacate" and other[4] == order[2] and stands(orders, other))
}
