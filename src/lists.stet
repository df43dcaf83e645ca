// Lays out a list, which has just the hearings that fit a clerk's choices.
part of report

pub fn render_list(calendar: Calendar, as_of: Date, chosen: Choices) -> Text {
  title = "Hearing list as known on {as_of}\n{choices_line(chosen)}\n"
  var known = known_hearings(calendar, as_of)
  known.retain(hearing => chosen.fit(hearing.setting))
  if known.is_empty() { return title + "No hearings are on this list.\n" }

  title + hearings_table(known)
}

fn choices_line(chosen: Choices) -> Text {
  var parts = List<Text>()
  if chosen.dates is some(Dates { on, through }) {
    parts.push(if through is some(last) { "{on} through {last}" } else { "{on}" })
  }

  if chosen.room is some(room) { parts.push("room {room.spelling}") }
  if chosen.judge is some(judge) { parts.push("judge {judge.spelling}") }

  // As a table of one cell, it shows names just as the tables below it do.
  unicode.format_table([["For " + parts.join(", ")]], [])
}
