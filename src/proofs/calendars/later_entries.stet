// Files with the same entries up to a day give each case the same history up to that day.
part of calendars

pub spec fn is_listed_by(history: History?, as_of: Date) -> Bool {
  history is some(found) and found.listing.entered <= as_of
}

// Whether two histories of a case differ only in what was entered after `as_of`.
pub spec fn histories_agree(a: History?, b: History?, as_of: Date) -> Bool {
  if a is some(x) and b is some(y) and is_listed_by(a, as_of) {
    x.case_name == y.case_name
      and x.listing == y.listing
      and hearings.agree(x.orders, y.orders, as_of)
  } else {
    not is_listed_by(a, as_of) and not is_listed_by(b, as_of)
  }
}

pub proof fn the_same_known_entries_give_agreeing_histories(
  a: [Line],
  b: [Line],
  as_of: Date,
  key: names.Key,
) {
  require bad_line_numbers(a).is_empty(), bad_line_numbers(b).is_empty()
  require known_entries(a, as_of) == known_entries(b, as_of)
  require a.size <= hearings.max_orders, b.size <= hearings.max_orders
  claim histories_agree(history_in(a, key), history_in(b, key), as_of)

  decreases a.size + b.size

  // Take the last line off a file if it isn't known. Otherwise, both end with the same entry.
  (a_above, b_above) = (a[..max(a.size - 1, 0)], b[..max(b.size - 1, 0)])
  if a.last() is some(last) and not is_entered_by(last, as_of) {
    the_same_known_entries_give_agreeing_histories(a_above, b, as_of, key)
    if history_in(a_above, key) is some(x)
        and history_in(b, key) is some(y)
        and x.listing.entered <= as_of
        and last is :entry(entry)
        and entry.body is :order(written) {
      dockets.a_later_order_keeps_agreement(
        x.orders,
        y.orders,
        as_of,
        dockets.recorded(x.orders, written),
      )
    }
  } else if b.last() is some(last) and not is_entered_by(last, as_of) {
    the_same_known_entries_give_agreeing_histories(a, b_above, as_of, key)
    if history_in(a, key) is some(x)
        and history_in(b_above, key) is some(y)
        and x.listing.entered <= as_of
        and last is :entry(entry)
        and entry.body is :order(written) {
      dockets.a_later_order_keeps_agreement(
        x.orders,
        y.orders,
        as_of,
        dockets.recorded(y.orders, written),
      )
    }
  } else if a.last() is some(last) {
    prove known_entries(a, as_of) == known_entries(a_above, as_of) + [last]
    prove b.size > 0
    prove known_entries(b, as_of) == known_entries(b_above, as_of) + [b[b.size - 1]]
    prove b[b.size - 1] == last
    the_same_known_entries_give_agreeing_histories(a_above, b_above, as_of, key)
    orders_are_distinct_and_no_more_than_lines(a_above, key)
    orders_are_distinct_and_no_more_than_lines(b_above, key)
    if history_in(a_above, key) is some(x)
        and history_in(b_above, key) is some(y)
        and last is :entry(entry)
        and names.key_of(entry.case_name) == key
        and entry.body is :order(written) {
      dockets.a_shared_order_keeps_agreement(x.listing, x.orders, y.orders, as_of, written)
    }
  }
}

// A case has no two orders of the same name, and no more orders than the file has lines.
proof fn orders_are_distinct_and_no_more_than_lines(lines: [Line], key: names.Key) {
  claim if history_in(lines, key) is some(history) {
    history.orders.size <= lines.size and dockets.have_distinct_names(history.orders)
  }

  if lines.size > 0 {
    orders_are_distinct_and_no_more_than_lines(lines[..lines.size - 1], key)
  }
}
