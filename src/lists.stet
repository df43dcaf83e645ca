// Lays out a list, which has the hearings that fit a clerk's choices, and those that used to.
part of report

data MovedHearing { hearing: Hearing, move: Move }

data Tables { fitting: List<Hearing>, moved: List<MovedHearing> }

pub fn render_list(calendar: Calendar, as_of: Date, chosen: Choices) -> Text {
  // The page holds the rows of the two tables, and nothing else.
  spec shown = list_tables(calendar, as_of, chosen)
  spec heading =
    "Hearing list as known on ".bytes + time.date_text(as_of) + "\n" + choices_line(chosen) + "\n"
  spec start = if shown.fitting.is_empty() {
    heading + "No hearings are on this list.\n"
  } else {
    heading + columns.format(hearing_rows(shown.fitting))
  }

  claim if shown.moved.is_empty() {
    result == start
  } else {
    result == start + moved_heading(chosen.since) + columns.format(moved_rows(shown.moved))
  }

  Tables { fitting, moved } = list_tables(calendar, as_of, chosen)
  var page = "Hearing list as known on {as_of}\n{choices_line(chosen)}\n"
  page.add(
    if fitting.is_empty() { "No hearings are on this list.\n" } else { hearings_table(fitting) }
  )
  if moved.is_empty() { return page }

  page.add("\nMoved off this list")
  if chosen.since is some(day) { page.add(" since {day}") }
  page + "\n\n" + columns.format(moved_rows(moved))
}

spec fn is_on_list(calendar: Calendar, as_of: Date, chosen: Choices, hearing: Hearing) -> Bool {
  is_known_hearing(calendar, as_of, hearing) and chosen.are_met_by(hearing.setting)
}

spec fn has_moved_off(calendar: Calendar, as_of: Date, chosen: Choices, row: MovedHearing) -> Bool {
  is_known_hearing(calendar, as_of, row.hearing)
    and not chosen.are_met_by(row.hearing.setting)
    and moves.is_last_move(row.hearing.docket, chosen, as_of, row.move)
}

spec fn moved_are_in_order(moved: [MovedHearing]) -> Bool {
  every i, first in moved {
    every j in i + 1..moved.size {
      first.hearing.docket.case_name != moved[j].hearing.docket.case_name
        and moved_comes_before(first, moved[j])
    }
  }
}

spec fn moved_comes_before(a: MovedHearing, b: MovedHearing) -> Bool {
  (x, y) = (a.move.old_setting.date.value, b.move.old_setting.date.value)
  x < y or (x == y and a.hearing.docket.case_name < b.hearing.docket.case_name)
}

spec fn has_case(fitting: [Hearing], name: Str) -> Bool {
  any hearing in fitting { hearing.docket.case_name == name }
}

spec fn has_moved_case(moved: [MovedHearing], name: Str) -> Bool {
  any row in moved { row.hearing.docket.case_name == name }
}

spec fn ever_fitted(docket: Docket, chosen: Choices, as_of: Date) -> Bool {
  any day: Date { day <= as_of and moves.fitted_on(docket, chosen, day) }
}

fn list_tables(calendar: Calendar, as_of: Date, chosen: Choices) -> Tables {
  // Each row belongs in its table, and has its own case's setting.
  claim every hearing in result.fitting { is_on_list(calendar, as_of, chosen, hearing) }
  claim every row in result.moved { has_moved_off(calendar, as_of, chosen, row) }

  // No hearing that fitted is left out.
  claim every _, docket in calendar.dockets {
    if ever_fitted(docket, chosen, as_of) {
      has_case(result.fitting, docket.case_name) or has_moved_case(result.moved, docket.case_name)
    }
  }

  // Each table is in order, and has no case twice.
  claim are_in_order(result.fitting) and moved_are_in_order(result.moved)

  var fitting = List<Hearing>(), moved = List<MovedHearing>()
  for _, docket in calendar.dockets {
    invariant every hearing in fitting { is_on_list(calendar, as_of, chosen, hearing) }
    invariant every row in moved { has_moved_off(calendar, as_of, chosen, row) }
    invariant every key, done in calendar.dockets {
      if not _rest.has(key) and ever_fitted(done, chosen, as_of) {
        has_case(fitting, done.case_name) or has_moved_case(moved, done.case_name)
      }
    }

    invariant every hearing in fitting { not _rest.has(names.key_of(hearing.docket.case_name)) }
    invariant every row in moved { not _rest.has(names.key_of(row.hearing.docket.case_name)) }
    invariant every i, first in fitting {
      every j, second in fitting { i == j or first.docket.case_name != second.docket.case_name }
    }

    invariant every i, first in moved {
      every j, second in moved {
        i == j or first.hearing.docket.case_name != second.hearing.docket.case_name
      }
    }

    hearing = hearing_as_of(docket, as_of) else continue
    if chosen.fit(hearing.setting) {
      fitting.push(hearing)
    } else if moves.last_move(docket, chosen, as_of) is some(move) {
      moved.push(MovedHearing { hearing, move })
    }
  }

  sort_hearings(edit fitting)
  moved.sort_by(row => row.hearing.docket.case_name[..])
  moved.sort_by(row => row.move.old_setting.date.value)
  Tables { fitting, moved }
}

fn choices_line(chosen: Choices) -> Text {
  var parts = List<Text>()
  if chosen.dates is some(Dates { on, through }) {
    parts.push(if through is some(last) { "{on} through {last}" } else { "{on}" })
  }

  if chosen.room is some(room) { parts.push("room {room.spelling}") }
  if chosen.judge is some(judge) { parts.push("judge {judge.spelling}") }
  "For {safe_text.for_page(parts.join(", "))}\n"
}

fn moved_rows(moved: [MovedHearing]) -> List<List<Text>> {
  claim result == [moved_headings()] + moved.map(moved_cells)

  var rows: List<List<Text>> = [
    ["Old date", "Case", "Old room", "Old judge", "Moved", "By", "Date", "Room", "Judge"],
  ]
  for at, row in moved {
    invariant rows == [moved_headings()] + moved[..at].map(moved_cells)

    MovedHearing { hearing, move } = row
    rows.push([
      "{move.old_setting.date.value}",
      hearing.docket.case_name,
      move.old_setting.room.value,
      move.old_setting.judge.value,
      "{move.day}",
      names_entered_on(hearing.docket.orders, move.day),
      "{hearing.setting.date.value}",
      hearing.setting.room.value,
      hearing.setting.judge.value,
    ])
  }

  rows
}

fn names_entered_on(orders: [Order], day: Date) -> Text {
  claim result == names_of_day(orders, day).join(", ")

  orders.filter(order => order.entered == day).map(order => order.name).join(", ")
}
