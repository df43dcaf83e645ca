// What each cell of the tables holds.
part of report

spec fn hearing_headings() -> [[u8]] {
  ["Date", "Case", "Room", "Judge", "Date from", "Room from", "Judge from"]
}

spec fn order_headings() -> [[u8]] { ["Case", "Order", "Entered", "Action", "Status"] }

spec fn name_at(orders: [Order], at: Int) -> [u8] {
  if 0 <= at < orders.size { orders[at].name.bytes } else { [] }
}

spec fn credit(orders: [Order], source: Size?) -> [u8] {
  if source is some(at) { name_at(orders, at) } else { "listing".bytes }
}

spec fn hearing_cells(hearing: Hearing) -> [[u8]] {
  Setting { date, room, judge } = hearing.setting
  orders = hearing.docket.orders
  [
    time.date_text(date.value),
    hearing.docket.case_name.bytes,
    room.value.bytes,
    judge.value.bytes,
    credit(orders, date.source),
    credit(orders, room.source),
    credit(orders, judge.source),
  ]
}

spec fn action_cell(orders: [Order], action: Action) -> [u8] {
  match action {
    :adjourn(date) => "adjourn to ".bytes + time.date_text(date)
    :room(room) => "room ".bytes + room.bytes
    :judge(judge) => "judge ".bytes + judge.bytes
    :vacate(target) => "vacate ".bytes + name_at(orders, target)
  }
}

// The lowest order in force above `end` that vacates the one at `at`, or -1 if there is none.
spec fn lowest_cancellation(orders: [Order], as_of: Date, at: Int, end: Int) -> Int {
  claim result == -1
    or (0 <= result < min(end, orders.size)
      and hearings.vacates(orders[result], at)
      and hearings.is_in_force(orders, as_of, result))
  claim every by in result + 1..min(end, orders.size) {
    not (hearings.vacates(orders[by], at) and hearings.is_in_force(orders, as_of, by))
  }

  if end <= 0 { return -1 }
  if hearings.is_in_force(orders, as_of, end - 1) and hearings.vacates(orders[end - 1], at) {
    return end - 1
  }

  lowest_cancellation(orders, as_of, at, end - 1)
}

spec fn status_cell(hearing: Hearing, as_of: Date, at: Int) -> [u8] {
  orders = hearing.docket.orders
  if not hearings.is_in_force(orders, as_of, at) {
    return "vacated by ".bytes
      + name_at(orders, lowest_cancellation(orders, as_of, at, orders.size))
  }

  Setting { date, room, judge } = hearing.setting
  gives_a_part = date.source == at or room.source == at or judge.source == at
  if gives_a_part or orders[at].action is :vacate(_) {
    "in force".bytes
  } else {
    "superseded".bytes
  }
}

// A row for each of a case's orders above `end` that has been entered, in the file's order.
spec fn order_cells_above(hearing: Hearing, as_of: Date, end: Int) -> [[[u8]]] {
  orders = hearing.docket.orders
  if end <= 0 or end > orders.size { return [] }
  above = order_cells_above(hearing, as_of, end - 1)
  order = orders[end - 1]
  if order.entered > as_of { return above }
  above + [
    [
      hearing.docket.case_name.bytes,
      order.name.bytes,
      time.date_text(order.entered),
      action_cell(orders, order.action),
      status_cell(hearing, as_of, end - 1),
    ],
  ]
}

spec fn all_order_cells(known: [Hearing], as_of: Date) -> [[[u8]]] {
  last = known.last() else return []
  all_order_cells(known[..known.size - 1], as_of)
    + order_cells_above(last, as_of, last.docket.orders.size)
}

spec fn moved_heading(since: Date?) -> [u8] {
  day = since else return "\nMoved off this list\n\n".bytes
  "\nMoved off this list since ".bytes + time.date_text(day) + "\n\n"
}

spec fn moved_headings() -> [[u8]] {
  ["Old date", "Case", "Old room", "Old judge", "Moved", "By", "Date", "Room", "Judge"]
}

spec fn names_of_day(orders: [Order], day: Date) -> [Text] {
  orders.filter(order => order.entered == day).map(order => order.name)
}

spec fn moved_cells(row: MovedHearing) -> [[u8]] {
  (was, now) = (row.move.old_setting, row.hearing.setting)
  [
    time.date_text(was.date.value),
    row.hearing.docket.case_name.bytes,
    was.room.value.bytes,
    was.judge.value.bytes,
    time.date_text(row.move.day),
    names_of_day(row.hearing.docket.orders, row.move.day).join(", "),
    time.date_text(now.date.value),
    now.room.value.bytes,
    now.judge.value.bytes,
  ]
}
