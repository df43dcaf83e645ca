// Lays out a list, which has the hearings that fit a clerk's choices, and those that used to.
part of report

data MovedHearing { hearing: Hearing, move: Move }

data Tables { fitting: List<Hearing>, moved: List<MovedHearing> }

pub fn render_list(calendar: Calendar, as_of: Date, chosen: Choices) -> Text {
  Tables { fitting, moved } = list_tables(calendar, as_of, chosen)
  var page = "Hearing list as known on {as_of}\n{choices_line(chosen)}\n"
  page.add(
    if fitting.is_empty() { "No hearings are on this list.\n" } else { hearings_table(fitting) }
  )
  if moved.is_empty() { return page }

  page.add("\nMoved off this list")
  if chosen.since is some(day) { page.add(" since {day}") }
  page + "\n\n" + unicode.format_table(moved_rows(moved), [])
}

fn list_tables(calendar: Calendar, as_of: Date, chosen: Choices) -> Tables {
  var fitting = List<Hearing>(), moved = List<MovedHearing>()
  for _, docket in calendar.dockets {
    if docket.listing.entered > as_of { continue }
    setting = hearings.setting(docket.listing, docket.orders, as_of)
    hearing = Hearing { case_name: docket.case_name, setting, docket }
    if chosen.fit(hearing.setting) {
      fitting.push(hearing)
    } else if moves.last_move(docket, chosen, as_of) is some(move) {
      moved.push(MovedHearing { hearing, move })
    }
  }

  fitting.sort_by(hearing => (hearing.setting.date.value, hearing.case_name))
  moved.sort_by(row => (row.move.old_setting.date.value, row.hearing.case_name))
  Tables { fitting, moved }
}

fn choices_line(chosen: Choices) -> Text {
  var parts = List<Text>()
  if chosen.dates is some(Dates { on, through }) {
    parts.push(if through is some(last) { "{on} through {last}" } else { "{on}" })
  }

  if chosen.room is some(room) { parts.push("room {room.spelling}") }
  if chosen.judge is some(judge) { parts.push("judge {judge.spelling}") }

  // As a table of one cell, it shows names just as the tables below it do.
  unicode.format_table([["For " + parts.join(", ")]], [])
}

fn moved_rows(moved: [MovedHearing]) -> List<List<Text>> {
  var rows: List<List<Text>> = [
    ["Old date", "Case", "Old room", "Old judge", "Moved", "By", "Date", "Room", "Judge"],
  ]
  for row in moved {
    MovedHearing { hearing, move } = row
    rows.push([
      "{move.old_setting.date.value}",
      hearing.case_name,
      move.old_setting.room.value,
      move.old_setting.judge.value,
      "{move.day}",
      names_entered_on(hearing.docket.orders, move.day),
      "{hearing.setting.date.value}",
      hearing.setting.room.value,
      hearing.setting.judge.value,
    ])
  }

  rows
}

fn names_entered_on(orders: [Order], day: Date) -> Text {
  orders.filter(order => order.entered == day).map(order => order.name).join(", ")
}
