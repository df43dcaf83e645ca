// No accepted room or judge holds a remark.
part of calendars

spec fn is_free_of_remarks(history: History?) -> Bool {
  History { listing, orders, .. } = history else return true
  not entries.holds_remark(listing.room)
    and not entries.holds_remark(listing.judge)
    and every order in orders {
      if order.action is :room(name) | :judge(name) { not entries.holds_remark(name) }
    }
}

pub proof fn no_accepted_room_or_judge_holds_a_remark(file: [u8], key: names.Key) {
  claim if read_lines(file) returns _ and parse(file) returns calendar {
    is_free_of_remarks(calendar.history(key))
  } by {
    if read_lines(file) returns lines { histories_add_no_remark(lines, key) }
  }
}

spec fn has_remark(line: Line) -> Bool {
  line is :entry(entry) and match entry.body {
    :listing(listing) => entries.holds_remark(listing.room) or entries.holds_remark(listing.judge)
    :order(order) => order.action is :room(name) | :judge(name) and entries.holds_remark(name)
  }
}

proof fn histories_add_no_remark(lines: [Line], key: names.Key) {
  require every line in lines { not has_remark(line) }
  claim is_free_of_remarks(history_in(lines, key))

  if lines.size > 0 { histories_add_no_remark(lines[..lines.size - 1], key) }
}
