// Rules that compare a lookup with the whole calendar, or with another lookup.
part of report

// The rows of a table that have this case's name in the given column.
spec fn rows_of(rows: [[[u8]]], column: Size, case_name: Str) -> [[[u8]]] {
  rows.filter(row => column < row.size and row[column] == case_name.bytes)
}

// A lookup has just the whole calendar's rows for the case of that name, in both tables. It finds
// nothing only if the calendar has no such case.
pub proof fn a_lookup_agrees_with_the_calendar(calendar: Calendar, as_of: Date, name: Str) {
  claim if known_hearings(calendar, as_of) returns known
      and find_hearing(calendar, as_of, name) returns answer {
    if answer is some(found) {
      names.are_same(found.docket.case_name, name)
        and [hearing_cells(found)] == rows_of(known.map(hearing_cells), 1, found.docket.case_name)
        and all_order_cells([found], as_of)
          == rows_of(all_order_cells(known, as_of), 0, found.docket.case_name)
    } else {
      every hearing in known { not names.are_same(hearing.docket.case_name, name) }
    }
  } by {
    if known_hearings(calendar, as_of) returns known
        and find_hearing(calendar, as_of, name) returns answer
        and answer is some(found) {
      prove every hearing in known {
        if hearing.docket.case_name == found.docket.case_name { show_alike(hearing, found, as_of) }
      } by {
        hearings.one_setting_is_right(
          found.docket.listing, found.docket.orders, as_of, hearing.setting, found.setting,
        )
      }

      a_case_has_only_its_own_rows(known, found, as_of)
    }
  }
}

proof fn a_case_has_only_its_own_rows(known: [Hearing], found: Hearing, as_of: Date) {
  spec hearing_part = rows_of(known.map(hearing_cells), 1, found.docket.case_name)
  spec orders_part = rows_of(all_order_cells(known, as_of), 0, found.docket.case_name)

  require are_in_order(known)
  require every hearing in known {
    if hearing.docket.case_name == found.docket.case_name { show_alike(hearing, found, as_of) }
  }

  claim if has_case(known, found.docket.case_name) {
    hearing_part == [hearing_cells(found)]
      and orders_part == order_cells_above(found, as_of, found.docket.orders.size)
  } else {
    hearing_part.is_empty() and orders_part.is_empty()
  }

  if known.last() is some(last) {
    a_case_has_only_its_own_rows(known[..known.size - 1], found, as_of)
    order_rows_name_their_case(last, as_of, last.docket.orders.size, found.docket.case_name)
  }
}

proof fn order_rows_name_their_case(hearing: Hearing, as_of: Date, end: Int, case_name: Str) {
  spec rows = order_cells_above(hearing, as_of, end)
  claim rows_of(rows, 0, case_name) == if hearing.docket.case_name == case_name { rows } else { [] }

  if end > 0 {
    order_rows_name_their_case(hearing, as_of, end - 1, case_name)
  }
}

// Every spelling of a name prints the same bytes, or else none of them finds a case.
pub proof fn any_spelling_gives_the_same_lookup(calendar: Calendar, as_of: Date, a: Str, b: Str) {
  require names.are_same(a, b)
  claim render_case(calendar, as_of, a) == render_case(calendar, as_of, b)
}

// Two valid files give the same lookup, or both give none, if they have the same entries up to
// `as_of`.
pub proof fn later_entries_have_no_influence_on_a_lookup(a: [u8], b: [u8], as_of: Date, name: Str) {
  spec (a_lines, b_lines) = (calendars.read_lines(a), calendars.read_lines(b))
  claim if calendars.parse(a) returns x
      and calendars.parse(b) returns y
      and calendars.known_entries(a_lines, as_of) == calendars.known_entries(b_lines, as_of) {
    render_case(x, as_of, name) == render_case(y, as_of, name)
  } by {
    if calendars.parse(a) returns x and calendars.parse(b) returns y {
      key = names.key_of(name)
      calendars.the_same_known_entries_give_agreeing_histories(a_lines, b_lines, as_of, key)
      agreeing_cases_look_up_alike(x, y, as_of, name)
    }
  }
}

proof fn agreeing_cases_look_up_alike(a: Calendar, b: Calendar, as_of: Date, name: Str) {
  spec key = names.key_of(name)

  require calendars.histories_agree(a.history(key), b.history(key), as_of)

  claim render_case(a, as_of, name) == render_case(b, as_of, name)

  if find_hearing(a, as_of, name) is some(x) and find_hearing(b, as_of, name) is some(y) {
    a_case_shows_alike(x, y, as_of)
  }
}
