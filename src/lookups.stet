// Lays out a lookup, which is the calendar with one case alone.
part of report

// Returns none if no case of that name was listed by `as_of`.
pub fn render_case(calendar: Calendar, as_of: Date, name: Str) -> Text? {
  // The page holds the rows of the hearing that was found and its orders, and nothing else.
  claim if find_hearing(calendar, as_of, name) is some(found) {
    heading = "Hearing calendar as known on ".bytes + time.date_text(as_of) + "\n"
    start =
      heading + case_line(found.docket.case_name) + "\n" + columns.format(hearing_rows([found]))
    orders_part = columns.format(order_rows([found], as_of))
    result is some(page)
      and if all_order_cells([found], as_of).is_empty() {
        page == start
      } else {
        page == start + "\n" + orders_part
      }
  } else {
    result is none
  }

  hearing = try find_hearing(calendar, as_of, name)
  title = "Hearing calendar as known on {as_of}\n{case_line(hearing.docket.case_name)}\n"
  shown = [hearing]
  title + hearings_table(shown) + orders_table(shown, as_of)
}

fn find_hearing(calendar: Calendar, as_of: Date, name: Str) -> Hearing? {
  claim (result is not none) == calendars.is_listed_by(calendar.history(names.key_of(name)), as_of)
  claim if result is some(hearing) {
    names.are_same(hearing.docket.case_name, name) and is_known_hearing(calendar, as_of, hearing)
  }

  hearing_as_of(try calendar.dockets.get(names.key(name)), as_of)
}

fn case_line(case_name: Str) -> Text { "For case {safe_text.for_page(case_name)}\n" }
