// Rules about the lines of a whole file.
part of calendars

spec fn is_order_named(line: Line, key: names.Key, name: Text) -> Bool {
  line is :entry(entry)
    and names.key_of(entry.case_name) == key
    and entry.body is :order(order)
    and names.are_same(order.name, name)
}

// Whether the line at `at` vacates an order that no line above it gives to the same case.
spec fn dangles(lines: [Line], at: Int) -> Bool {
  0 <= at < lines.size
    and lines[at] is :entry(entry)
    and entry.body is :order(order)
    and order.action is :vacate(name)
    and every above in lines[..at] {
      not is_order_named(above, names.key_of(entry.case_name), name)
    }
}

// This is the rule as SPEC.md words it, which doesn't rely on `may_follow`.
pub proof fn malformed_and_dangling_lines_are_reported(lines: [Line], at: Size) {
  require at < lines.size, lines[at] is :malformed or dangles(lines, at)
  claim bad_line_numbers(lines).has(at + 1)

  if at + 1 < lines.size {
    malformed_and_dangling_lines_are_reported(lines[..lines.size - 1], at)
  } else if lines[at] is :entry(entry) {
    orders_come_from_lines(lines[..at], names.key_of(entry.case_name))
  }
}

proof fn orders_come_from_lines(lines: [Line], key: names.Key) {
  claim if history_in(lines, key) is some(history) {
    every order in history.orders {
      any line in lines { is_order_named(line, key, order.name) }
    }
  }

  if lines.size > 0 { orders_come_from_lines(lines[..lines.size - 1], key) }
}

spec fn is_entered_by(line: Line, as_of: Date) -> Bool {
  line is :entry(entry) and match entry.body {
    :listing(listing) => listing.entered <= as_of
    :order(order) => order.entered <= as_of
  }
}

// The listings and orders that were entered by `as_of`, in the file's order.
pub spec fn known_entries(lines: [Line], as_of: Date) -> [Line] {
  lines.filter(line => is_entered_by(line, as_of))
}

spec fn line_gives(line: Line, part: Part, name: Str) -> Bool {
  :entry(entry) = line else return false
  match entry.body {
    :listing(listing) => (part is :room and names.are_same(listing.room, name))
      or (part is :judge and names.are_same(listing.judge, name))
    :order(order) => match order.action {
      :room(room) => part is :room and names.are_same(room, name)
      :judge(judge) => part is :judge and names.are_same(judge, name)
      :adjourn(_) | :vacate(_) => false
    }
  }
}

// Whether any listing or order that was entered by `as_of` gives this room or judge.
pub spec fn is_given_in(lines: [Line], as_of: Date, part: Part, name: Str) -> Bool {
  any line in known_entries(lines, as_of) { line_gives(line, part, name) }
}

pub spec fn history_gives(history: History?, as_of: Date, part: Part, name: Str) -> Bool {
  History { listing, orders, .. } = history else return false
  (listing.entered <= as_of
      and listing.name_for(part) is some(listed)
      and names.are_same(listed, name))
    or any order in orders {
      order.entered <= as_of
        and order.name_for(part) is some(written)
        and names.are_same(written, name)
    }
}

// An accepted file's calendar knows just the rooms and judges that its lines give.
pub proof fn known_names_come_from_lines(file: [u8], as_of: Date, part: Part, name: Name) {
  claim if parse(file) returns calendar {
    calendar.knows(as_of, part, name) == is_given_in(read_lines(file), as_of, part, name.spelling)
  } by {
    if parse(file) returns _ {
      histories_give_what_lines_do(read_lines(file), as_of, part, name.spelling)
    }
  }
}

proof fn histories_give_what_lines_do(lines: [Line], as_of: Date, part: Part, name: Str) {
  require bad_line_numbers(lines).is_empty()
  claim is_given_in(lines, as_of, part, name)
    == any key: names.Key { history_gives(history_in(lines, key), as_of, part, name) }

  if lines.last() is some(last) {
    above = lines[..lines.size - 1]
    histories_give_what_lines_do(above, as_of, part, name)
    last_gives = is_entered_by(last, as_of) and line_gives(last, part, name)
    prove is_given_in(lines, as_of, part, name)
      == (is_given_in(above, as_of, part, name) or last_gives)
    if last is :entry(entry) {
      own = names.key_of(entry.case_name)
      prove history_gives(history_in(lines, own), as_of, part, name)
        == (history_gives(history_in(above, own), as_of, part, name) or last_gives)
      prove every key: names.Key {
        key == own or history_in(lines, key) == history_in(above, key)
      }
    } else {
      prove every key: names.Key { history_in(lines, key) == history_in(above, key) }
    }
  }
}

pub spec fn is_listed_by(history: History?, as_of: Date) -> Bool {
  history is some(found) and found.listing.entered <= as_of
}

// Whether two histories of a case differ only in what was entered after `as_of`.
pub spec fn histories_agree(a: History?, b: History?, as_of: Date) -> Bool {
  if a is some(x) and b is some(y) and is_listed_by(a, as_of) {
    x.case_name == y.case_name
      and x.listing == y.listing
      and hearings.agree(x.orders, y.orders, as_of)
  } else {
    not is_listed_by(a, as_of) and not is_listed_by(b, as_of)
  }
}

pub proof fn the_same_known_entries_give_agreeing_histories(
  a: [Line],
  b: [Line],
  as_of: Date,
  key: names.Key,
) {
  require bad_line_numbers(a).is_empty(), bad_line_numbers(b).is_empty()
  require known_entries(a, as_of) == known_entries(b, as_of)
  require a.size <= hearings.max_orders, b.size <= hearings.max_orders
  claim histories_agree(history_in(a, key), history_in(b, key), as_of)

  decreases a.size + b.size

  // Take the last line off a file if it isn't known. Otherwise, both end with the same entry.
  (a_above, b_above) = (a[..max(a.size - 1, 0)], b[..max(b.size - 1, 0)])
  if a.last() is some(last) and not is_entered_by(last, as_of) {
    the_same_known_entries_give_agreeing_histories(a_above, b, as_of, key)
    if history_in(a_above, key) is some(x)
        and history_in(b, key) is some(y)
        and x.listing.entered <= as_of
        and last is :entry(entry)
        and entry.body is :order(written) {
      dockets.a_later_order_keeps_agreement(
        x.orders,
        y.orders,
        as_of,
        dockets.recorded(x.orders, written),
      )
    }
  } else if b.last() is some(last) and not is_entered_by(last, as_of) {
    the_same_known_entries_give_agreeing_histories(a, b_above, as_of, key)
    if history_in(a, key) is some(x)
        and history_in(b_above, key) is some(y)
        and x.listing.entered <= as_of
        and last is :entry(entry)
        and entry.body is :order(written) {
      dockets.a_later_order_keeps_agreement(
        x.orders,
        y.orders,
        as_of,
        dockets.recorded(y.orders, written),
      )
    }
  } else if a.last() is some(last) {
    prove known_entries(a, as_of) == known_entries(a_above, as_of) + [last]
    prove b.size > 0
    prove known_entries(b, as_of) == known_entries(b_above, as_of) + [b[b.size - 1]]
    prove b[b.size - 1] == last
    the_same_known_entries_give_agreeing_histories(a_above, b_above, as_of, key)
    orders_are_distinct_and_no_more_than_lines(a_above, key)
    orders_are_distinct_and_no_more_than_lines(b_above, key)
    if history_in(a_above, key) is some(x)
        and history_in(b_above, key) is some(y)
        and last is :entry(entry)
        and names.key_of(entry.case_name) == key
        and entry.body is :order(written) {
      dockets.a_shared_order_keeps_agreement(x.listing, x.orders, y.orders, as_of, written)
    }
  }
}

// A case has no two orders of the same name, and no more orders than the file has lines.
proof fn orders_are_distinct_and_no_more_than_lines(lines: [Line], key: names.Key) {
  claim if history_in(lines, key) is some(history) {
    history.orders.size <= lines.size and dockets.have_distinct_names(history.orders)
  }

  if lines.size > 0 {
    orders_are_distinct_and_no_more_than_lines(lines[..lines.size - 1], key)
  }
}

// Whether the lines are the same, except for how an order spells its case or its target.
spec fn is_respelled(a: Line, b: Line) -> Bool {
  if a is :entry(x) and x.body is :order(p) and b is :entry(y) and y.body is :order(q) {
    names.are_same(x.case_name, y.case_name)
      and p.name == q.name
      and p.entered == q.entered
      and match p.action {
        :vacate(target) => q.action is :vacate(other) and names.are_same(target, other)
        else => p.action == q.action
      }
  } else {
    a == b
  }
}

pub spec fn are_respelled(a: [Line], b: [Line]) -> Bool {
  a.size == b.size and every at, line in a { is_respelled(line, b[at]) }
}

pub proof fn respelled_lines_give_the_same_history(a: [Line], b: [Line], key: names.Key) {
  require are_respelled(a, b)
  claim history_in(a, key) == history_in(b, key)

  if a.size > 0 {
    respelled_lines_give_the_same_history(a[..a.size - 1], b[..b.size - 1], key)
  }
}

pub proof fn respelled_lines_are_judged_alike(a: [Line], b: [Line]) {
  require are_respelled(a, b)
  claim bad_line_numbers(a) == bad_line_numbers(b)

  if a.last() is some(last) {
    (a_above, b_above) = (a[..a.size - 1], b[..b.size - 1])
    respelled_lines_are_judged_alike(a_above, b_above)
    if last is :entry(entry) {
      respelled_lines_give_the_same_history(a_above, b_above, names.key_of(entry.case_name))
    }
  }
}

spec fn is_free_of_remarks(history: History?) -> Bool {
  History { listing, orders, .. } = history else return true
  not entries.holds_remark(listing.room)
    and not entries.holds_remark(listing.judge)
    and every order in orders {
      if order.action is :room(name) | :judge(name) { not entries.holds_remark(name) }
    }
}

pub proof fn no_accepted_room_or_judge_holds_a_remark(file: [u8], key: names.Key) {
  claim if read_lines(file) returns _ and parse(file) returns calendar {
    is_free_of_remarks(calendar.history(key))
  } by {
    if read_lines(file) returns lines { histories_add_no_remark(lines, key) }
  }
}

spec fn has_remark(line: Line) -> Bool {
  line is :entry(entry) and match entry.body {
    :listing(listing) => entries.holds_remark(listing.room) or entries.holds_remark(listing.judge)
    :order(order) => order.action is :room(name) | :judge(name) and entries.holds_remark(name)
  }
}

proof fn histories_add_no_remark(lines: [Line], key: names.Key) {
  require every line in lines { not has_remark(line) }
  claim is_free_of_remarks(history_in(lines, key))

  if lines.size > 0 { histories_add_no_remark(lines[..lines.size - 1], key) }
}
