// Reads a whole calendar file.
part proofs/calendars/mistakes
part proofs/calendars/known_names
part proofs/calendars/later_entries
part proofs/calendars/respelling
part proofs/calendars/remarks

import time { Date }
import ./dockets { Docket }
import ./entries { Body, Entry }
import ./hearings { Listing, Order, Part }
import ./names { Name }

// Each case's docket, by the case's name.
pub type Calendar { pub readonly dockets: Map<names.Key, Docket> = Map() }
  claim every key, docket in @dockets { names.key_of(docket.case_name) == key }

  // No two cases have the same name.
  claim every a, first in @dockets {
    every b, second in @dockets {
      a == b or not names.are_same(first.case_name, second.case_name)
    }
  }

pub data Mistake { line_number: Int, message: Text }
pub data Rejected { mistakes: List<Mistake> }

type CaseProblem = listed_twice(Text) | not_listed(Text)

fn CaseProblem.message(self) -> Text {
  match self {
    :listed_twice(name) => "case \"{name}\" is already listed"
    :not_listed(name) => "case \"{name}\" has no valid listing above this line"
  }
}

// All that a file says of one case.
pub spec data History { case_name: Text, listing: Listing, orders: List<Order> }

pub spec fn Calendar.history(self, key: names.Key) -> History? {
  docket = try @dockets.get(key)
  History { case_name: docket.case_name, listing: docket.listing, orders: docket.orders }
}

// A case is listed once, not for a day already past, and each order has to fit what's above it.
pub spec fn may_follow(above: History?, body: Body) -> Bool {
  match body {
    :listing(listing) => above is none and listing.date >= listing.entered
    :order(written) =>
      above is some(history) and dockets.fits(history.listing, history.orders, written)
  }
}

pub spec fn extended(above: History?, entry: Entry) -> History? {
  match entry.body {
    :listing(listing) => History { case_name: entry.case_name, listing, orders: [] }
    :order(written) => {
      History { case_name, listing, orders } = try above
      History { case_name, listing, orders: orders + [dockets.recorded(orders, written)] }
    }
  }
}

// What a line holds when it's read by itself. Only claims use this.
pub type Line = skipped | malformed | entry(Entry)

fn read_line(line: [u8]) -> Line {
  entry = entries.parse(line) catch _ { return :malformed }
  :entry(entry else return :skipped)
}

pub fn read_lines(file: [u8]) -> List<Line> { split_lines(file).map(read_line) }

spec fn is_entered_by(line: Line, as_of: Date) -> Bool {
  line is :entry(entry) and match entry.body {
    :listing(listing) => listing.entered <= as_of
    :order(order) => order.entered <= as_of
  }
}

// The listings and orders that were entered by `as_of`, in the file's order.
pub spec fn known_entries(lines: [Line], as_of: Date) -> [Line] {
  lines.filter(line => is_entered_by(line, as_of))
}

// What the good lines say of a case.
pub spec fn history_in(lines: [Line], key: names.Key) -> History? {
  last = lines.last() else return none
  above = history_in(lines[..lines.size - 1], key)
  if last is :entry(entry)
      and names.key_of(entry.case_name) == key
      and may_follow(above, entry.body) {
    extended(above, entry)
  } else {
    above
  }
}

spec fn is_bad(line: Line, above: [Line]) -> Bool {
  match line {
    :skipped => false
    :malformed => true
    :entry(entry) => not may_follow(history_in(above, names.key_of(entry.case_name)), entry.body)
  }
}

pub spec fn bad_line_numbers(lines: [Line]) -> [Int] {
  last = lines.last() else return []
  above = lines[..lines.size - 1]
  if is_bad(last, above) { bad_line_numbers(above) + [lines.size] } else { bad_line_numbers(above) }
}

// Goes on past a bad line, so that the clerk hears of all the mistakes at once.
pub fn parse(file: [u8]) -> Calendar {
  spec lines = read_lines(file)
  claim never panics

  // A file is refused exactly when it has a bad line, and each of those is reported once, in order.
  claim succeeds == bad_line_numbers(lines).is_empty()
  claim if fails Rejected { mistakes } {
    mistakes.map(mistake => mistake.line_number) == bad_line_numbers(lines)
  }

  // No entry is lost, added or given to another case.
  claim if succeeds {
    every key: names.Key { result.history(key) == history_in(lines, key) }
  }

  var calendar = Calendar {}, mistakes = List<Mistake>()
  for at, line in split_lines(file) {
    invariant every key: names.Key { calendar.history(key) == history_in(lines[..at], key) }
    invariant mistakes.map(mistake => mistake.line_number) == bad_line_numbers(lines[..at])

    calendar.add_line(line) catch problem {
      message = match problem {
        entries.Malformed(malformed) => malformed.message()
        dockets.Refusal(refusal) => refusal.message()
        CaseProblem(case_problem) => case_problem.message()
      }

      mistakes.push(Mistake { line_number: at + 1, message })
    }
  }

  if not mistakes.is_empty() { fail Rejected { mistakes } }
  calendar
}

// Allows for the byte-order mark and the CR LF line endings of Windows editors.
fn split_lines(file: [u8]) -> List<[u8]> {
  // Each LF ends a line, and a line loses nothing but a CR at its end.
  spec parts = file[if file.starts_with("\u{feff}") { 3 } else { 0 }..].parts('\n')
  claim result.size == parts.size
  claim every at, whole in parts {
    if whole.ends_with("\r") { whole == result[at] + ['\r'] } else { whole == result[at] }
  }

  body = file.strip_prefix("\u{feff}") else file
  body.split('\n').map(line => line.strip_suffix("\r") else line)
}

fn Calendar.add_line(edit self, line: [u8]) {
  if entries.parse(line) is some(entry) { @add(entry) }
}

fn Calendar.add(edit self, take entry: Entry) {
  spec own = names.key_of((old entry).case_name)

  // An entry changes its own case alone, and one that's refused changes nothing.
  claim every key: names.Key {
    if key != own or fails { @history(key) == (old self).history(key) }
  }

  claim succeeds == may_follow((old self).history(own), entry.body)
  claim if succeeds { @history(own) == extended((old self).history(own), entry) }

  Entry { case_name, body } = take entry
  key = names.key(case_name)
  match take body {
    :listing(listing) => {
      if @dockets.has(key) { fail CaseProblem.listed_twice(case_name) }
      @dockets[key] = Docket(case_name, listing)
    }
    :order(order) => {
      edit docket = @dockets.get(key) else fail CaseProblem.not_listed(case_name)
      docket.add(order)
    }
  }
}

// Whether anything entered by `as_of` gives this room or judge, even if it's vacated or superseded.
pub fn Calendar.knows(self, as_of: Date, part: Part, name: Name) -> Bool {
  claim result == any key: names.Key { history_gives(@history(key), as_of, part, name.spelling) }

  @dockets.any((_, docket) => {
    listing = docket.listing
    (listing.entered <= as_of and listing.name_for(part) is some(listed) and name.matches(listed))
      or docket.orders.any(order => {
        order.entered <= as_of and order.name_for(part) is some(written) and name.matches(written)
      })
  })
}
