// Rules about the lines of a whole file.
part of calendars

spec fn is_order_named(line: Line, case_name: Text, name: Text) -> Bool {
  line is :entry(entry)
    and entry.case_name == case_name
    and entry.body is :order(order)
    and order.name == name
}

// Whether the line at `at` vacates an order that no line above it gives to the same case.
spec fn dangles(lines: [Line], at: Int) -> Bool {
  0 <= at < lines.size
    and lines[at] is :entry(entry)
    and entry.body is :order(order)
    and order.action is :vacate(name)
    and every above in lines[..at] { not is_order_named(above, entry.case_name, name) }
}

// This is the rule as SPEC.md words it, which doesn't rely on `may_follow`.
pub proof fn malformed_and_dangling_lines_are_reported(lines: [Line], at: Size) {
  require at < lines.size, lines[at] is :malformed or dangles(lines, at)
  claim bad_line_numbers(lines).has(at + 1)

  if at + 1 < lines.size {
    malformed_and_dangling_lines_are_reported(lines[..lines.size - 1], at)
  } else if lines[at] is :entry(entry) {
    orders_come_from_lines(lines[..at], entry.case_name)
  }
}

proof fn orders_come_from_lines(lines: [Line], case_name: Text) {
  claim if history_in(lines, case_name) is some(history) {
    every order in history.orders {
      any line in lines { is_order_named(line, case_name, order.name) }
    }
  }

  if lines.size > 0 { orders_come_from_lines(lines[..lines.size - 1], case_name) }
}
