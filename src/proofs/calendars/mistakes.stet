// A malformed line, or a reference to an order that isn't above it, is always reported.
part of calendars

spec fn is_order_named(line: Line, key: names.Key, name: Text) -> Bool {
  line is :entry(entry)
    and names.key_of(entry.case_name) == key
    and entry.body is :order(order)
    and names.are_same(order.name, name)
}

// Whether the line at `at` vacates an order that no line above it gives to the same case.
spec fn dangles(lines: [Line], at: Int) -> Bool {
  0 <= at < lines.size
    and lines[at] is :entry(entry)
    and entry.body is :order(order)
    and order.action is :vacate(name)
    and every above in lines[..at] {
      not is_order_named(above, names.key_of(entry.case_name), name)
    }
}

// This is the rule as SPEC.md words it, which doesn't rely on `may_follow`.
pub proof fn malformed_and_dangling_lines_are_reported(lines: [Line], at: Size) {
  require at < lines.size, lines[at] is :malformed or dangles(lines, at)
  claim bad_line_numbers(lines).has(at + 1)

  if at + 1 < lines.size {
    malformed_and_dangling_lines_are_reported(lines[..lines.size - 1], at)
  } else if lines[at] is :entry(entry) {
    orders_come_from_lines(lines[..at], names.key_of(entry.case_name))
  }
}

proof fn orders_come_from_lines(lines: [Line], key: names.Key) {
  claim if history_in(lines, key) is some(history) {
    every order in history.orders {
      any line in lines { is_order_named(line, key, order.name) }
    }
  }

  if lines.size > 0 { orders_come_from_lines(lines[..lines.size - 1], key) }
}
