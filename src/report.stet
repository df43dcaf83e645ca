// Lays out the calendar as it was known on a date.
import time { Date }
import unicode
import ./calendars { Calendar }
import ./hearings { Order, Setting }

data Hearing { case_name: Str, setting: Setting, orders: [Order] }

pub fn render(calendar: Calendar, as_of: Date) -> Text {
  title = "Hearing calendar as known on {as_of}\n\n"
  known = known_hearings(calendar, as_of)
  if known.is_empty() { return title + "No hearings were listed.\n" }

  title + hearings_table(known)
}

// Sorted by the hearing's date, and then by the case's name.
fn known_hearings(calendar: Calendar, as_of: Date) -> List<Hearing> {
  var known = List<Hearing>()
  for case_name, docket in calendar.dockets {
    if docket.listing.entered > as_of { continue }
    setting = hearings.setting(docket.listing, docket.orders, as_of)
    known.push(Hearing { case_name, setting, orders: docket.orders })
  }

  known.sort_by(hearing => (hearing.setting.date.value, hearing.case_name))
  known
}

fn hearings_table(known: [Hearing]) -> Text {
  var rows: List<List<Text>> = [
    ["Date", "Case", "Room", "Judge", "Date from", "Room from", "Judge from"],
  ]
  for hearing in known {
    Setting { date, room, judge } = hearing.setting
    rows.push([
      "{date.value}",
      hearing.case_name,
      room.value,
      judge.value,
      source_name(hearing.orders, date.source),
      source_name(hearing.orders, room.source),
      source_name(hearing.orders, judge.source),
    ])
  }

  unicode.format_table(rows, [])
}

// The grammar keeps the name "listing" from any order.
fn source_name(orders: [Order], source: Size?) -> Text {
  if source is some(at) { orders[at].name } else { "listing" }
}
