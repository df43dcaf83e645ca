// A calendar knows just the rooms and the judges that its file's lines give.
part of calendars

spec fn line_gives(line: Line, part: Part, name: Str) -> Bool {
  :entry(entry) = line else return false
  match entry.body {
    :listing(listing) => (part is :room and names.are_same(listing.room, name))
      or (part is :judge and names.are_same(listing.judge, name))
    :order(order) => match order.action {
      :room(room) => part is :room and names.are_same(room, name)
      :judge(judge) => part is :judge and names.are_same(judge, name)
      :adjourn(_) | :vacate(_) => false
    }
  }
}

// Whether any listing or order that was entered by `as_of` gives this room or judge.
pub spec fn is_given_in(lines: [Line], as_of: Date, part: Part, name: Str) -> Bool {
  any line in known_entries(lines, as_of) { line_gives(line, part, name) }
}

pub spec fn history_gives(history: History?, as_of: Date, part: Part, name: Str) -> Bool {
  History { listing, orders, .. } = history else return false
  (listing.entered <= as_of
      and listing.name_for(part) is some(listed)
      and names.are_same(listed, name))
    or any order in orders {
      order.entered <= as_of
        and order.name_for(part) is some(written)
        and names.are_same(written, name)
    }
}

// An accepted file's calendar knows just the rooms and judges that its lines give.
pub proof fn known_names_come_from_lines(file: [u8], as_of: Date, part: Part, name: Name) {
  claim if parse(file) returns calendar {
    calendar.knows(as_of, part, name) == is_given_in(read_lines(file), as_of, part, name.spelling)
  } by {
    if parse(file) returns _ {
      histories_give_what_lines_do(read_lines(file), as_of, part, name.spelling)
    }
  }
}

proof fn histories_give_what_lines_do(lines: [Line], as_of: Date, part: Part, name: Str) {
  require bad_line_numbers(lines).is_empty()
  claim is_given_in(lines, as_of, part, name)
    == any key: names.Key { history_gives(history_in(lines, key), as_of, part, name) }

  if lines.last() is some(last) {
    above = lines[..lines.size - 1]
    histories_give_what_lines_do(above, as_of, part, name)
    last_gives = is_entered_by(last, as_of) and line_gives(last, part, name)
    prove is_given_in(lines, as_of, part, name)
      == (is_given_in(above, as_of, part, name) or last_gives)
    if last is :entry(entry) {
      own = names.key_of(entry.case_name)
      prove history_gives(history_in(lines, own), as_of, part, name)
        == (history_gives(history_in(above, own), as_of, part, name) or last_gives)
      prove every key: names.Key {
        key == own or history_in(lines, key) == history_in(above, key)
      }
    } else {
      prove every key: names.Key { history_in(lines, key) == history_in(above, key) }
    }
  }
}
