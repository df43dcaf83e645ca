// Lays out a lookup, which is the calendar with one case alone.
part of report

// Returns none if no case of that name was listed by `as_of`.
pub fn render_case(calendar: Calendar, as_of: Date, name: Str) -> Text? {
  hearing = try find_hearing(calendar, as_of, name)
  title = "Hearing calendar as known on {as_of}\n{case_line(hearing.case_name)}\n"
  shown = [hearing]
  title + hearings_table(shown) + orders_table(shown, as_of)
}

fn find_hearing(calendar: Calendar, as_of: Date, name: Str) -> Hearing? {
  docket = try calendar.dockets.get(names.key(name))

  // A later listing mustn't influence the answer, even by showing that its case exists.
  if docket.listing.entered > as_of { return none }
  setting = hearings.setting(docket.listing, docket.orders, as_of)
  Hearing { case_name: docket.case_name, setting, docket }
}

// As a table of one cell, it shows the name just as the tables below it do.
fn case_line(case_name: Str) -> Text { unicode.format_table([["For case {case_name}"]], []) }
