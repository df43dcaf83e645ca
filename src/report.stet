// Lays out the calendar as it was known on a date.
part lists
part lookups
part proofs/tables
part proofs/lists
part proofs/lookups
part proofs/later_entries
part proofs/respelling

import time { Date }
import ./calendars { Calendar }
import ./choices { Choices, Dates }
import ./columns
import ./day_sets
import ./dockets { Docket }
import ./hearings { Action, Order, Part, Setting }
import ./moves { Move }
import ./names
import ./safe_text

// A case, with its setting on the chosen day.
data Hearing { docket: read Docket, setting: Setting }

// Returns none if the case wasn't listed by `as_of`. A later listing mustn't influence a page, even
// by showing that its case exists.
fn hearing_as_of(docket: Docket, as_of: Date) -> Hearing? {
  if docket.listing.entered > as_of { return none }
  Hearing { docket, setting: hearings.setting(docket.listing, docket.orders, as_of) }
}

// By the hearing's date, and then by the case's name. Two stable sorts are faster than one by the
// pair, which would fetch both dockets for each comparison.
fn sort_hearings(edit shown: List<Hearing>) {
  shown.sort_by(hearing => hearing.docket.case_name[..])
  shown.sort_by(hearing => hearing.setting.date.value)
}

pub fn render(calendar: Calendar, as_of: Date) -> Text {
  // The page holds the rows of all the known hearings and their orders, and nothing else.
  spec shown = known_hearings(calendar, as_of)
  spec heading = "Hearing calendar as known on ".bytes + time.date_text(as_of) + "\n\n"
  claim if shown.is_empty() {
    result == heading + "No hearings were listed.\n"
  } else {
    start = heading + columns.format(hearing_rows(shown))
    orders_part = columns.format(order_rows(shown, as_of))
    if all_order_cells(shown, as_of).is_empty() {
      result == start
    } else {
      result == start + "\n" + orders_part
    }
  }

  title = "Hearing calendar as known on {as_of}\n\n"
  known = known_hearings(calendar, as_of)
  if known.is_empty() { return title + "No hearings were listed.\n" }

  title + hearings_table(known) + orders_table(known, as_of)
}

spec fn is_known_hearing(calendar: Calendar, as_of: Date, hearing: Hearing) -> Bool {
  calendar.dockets.get(names.key_of(hearing.docket.case_name)) is some(docket)
    and hearing.docket.case_name == docket.case_name
    and hearing.docket.listing == docket.listing
    and hearing.docket.orders == docket.orders
    and docket.listing.entered <= as_of
    and has_right_setting(hearing, as_of)
}

spec fn has_right_setting(hearing: Hearing, as_of: Date) -> Bool {
  hearings.is_right(hearing.docket.listing, hearing.docket.orders, as_of, hearing.setting)
}

spec fn comes_before(a: Hearing, b: Hearing) -> Bool {
  a.setting.date.value < b.setting.date.value
    or (a.setting.date.value == b.setting.date.value and a.docket.case_name < b.docket.case_name)
}

spec fn are_in_order(known: [Hearing]) -> Bool {
  every i, first in known {
    every j in i + 1..known.size {
      first.docket.case_name != known[j].docket.case_name and comes_before(first, known[j])
    }
  }
}

fn known_hearings(calendar: Calendar, as_of: Date) -> List<Hearing> {
  // Each hearing is that of a known case, and has that case's own setting.
  claim every hearing in result { is_known_hearing(calendar, as_of, hearing) }

  // No known case is left out.
  claim every _, docket in calendar.dockets {
    if docket.listing.entered <= as_of {
      any hearing in result { hearing.docket.case_name == docket.case_name }
    }
  }

  // They're in order, and no case is there twice.
  claim are_in_order(result)

  var known = List<Hearing>()
  for _, docket in calendar.dockets {
    invariant every hearing in known { not _rest.has(names.key_of(hearing.docket.case_name)) }
    invariant every i, first in known {
      every j, second in known { i == j or first.docket.case_name != second.docket.case_name }
    }

    hearing = hearing_as_of(docket, as_of) else continue
    known.push(hearing)
  }

  sort_hearings(edit known)
  known
}

fn hearings_table(known: [Hearing]) -> Text { columns.format(hearing_rows(known)) }

fn hearing_rows(known: [Hearing]) -> List<List<Text>> {
  claim result == [hearing_headings()] + known.map(hearing_cells)

  var rows: List<List<Text>> = [
    ["Date", "Case", "Room", "Judge", "Date from", "Room from", "Judge from"],
  ]
  for at, hearing in known {
    invariant rows == [hearing_headings()] + known[..at].map(hearing_cells)

    Setting { date, room, judge } = hearing.setting
    rows.push([
      "{date.value}",
      hearing.docket.case_name,
      room.value,
      judge.value,
      source_name(hearing.docket.orders, date.source),
      source_name(hearing.docket.orders, room.source),
      source_name(hearing.docket.orders, judge.source),
    ])
  }

  rows
}

// The grammar keeps the name "listing" from any order.
fn source_name(orders: [Order], source: Size?) -> Text {
  if source is some(at) { orders[at].name } else { "listing" }
}

// Shows how each setting came about, including the orders that no longer give any part of it.
fn orders_table(known: [Hearing], as_of: Date) -> Text {
  proved require every hearing in known { has_right_setting(hearing, as_of) }

  rows = order_rows(known, as_of)
  if rows.size == 1 { "" } else { "\n" + columns.format(rows) }
}

fn order_rows(known: [Hearing], as_of: Date) -> List<List<Text>> {
  proved require every hearing in known { has_right_setting(hearing, as_of) }
  claim result == [order_headings()] + all_order_cells(known, as_of)

  var rows: List<List<Text>> = [["Case", "Order", "Entered", "Action", "Status"]]
  for done, hearing in known {
    invariant rows == [order_headings()] + all_order_cells(known[..done], as_of)

    statuses = hearings.statuses(hearing.docket.orders, as_of)
    for at, order in hearing.docket.orders {
      invariant rows
        == [order_headings()]
          + all_order_cells(known[..done], as_of)
          + order_cells_above(hearing, as_of, at)

      status: Text = match statuses[at] {
        :not_yet_entered => continue
        :vacated(by) => "vacated by {hearing.docket.orders[by].name}"
        :in_force => if is_superseded(hearing, at) { "superseded" } else { "in force" }
      }

      action = describe(hearing.docket.orders, order.action)
      rows.push([hearing.docket.case_name, order.name, "{order.entered}", action, status])
    }
  }

  rows
}

// Whether another order gives the part of the setting that this one, which is in force, would.
fn is_superseded(hearing: Hearing, at: Size) -> Bool {
  match hearing.docket.orders[at].action {
    :adjourn(_) => hearing.setting.date.source != at
    :room(_) => hearing.setting.room.source != at
    :judge(_) => hearing.setting.judge.source != at
    :vacate(_) => false
  }
}

fn describe(orders: [Order], action: Action) -> Text {
  match action {
    :adjourn(date) => "adjourn to {date}"
    :room(room) => "room {room}"
    :judge(judge) => "judge {judge}"
    :vacate(target) => "vacate {orders[target].name}"
  }
}
