// Nothing entered after the chosen date influences what's printed.
part of report

// Two valid files print the same bytes if they have the same entries up to `as_of`. Later listings
// and orders, comments and blank lines may be added, removed or rewritten anywhere.
pub proof fn later_entries_have_no_influence(a: [u8], b: [u8], as_of: Date) {
  spec (a_lines, b_lines) = (calendars.read_lines(a), calendars.read_lines(b))
  claim if calendars.parse(a) returns x
      and calendars.parse(b) returns y
      and calendars.known_entries(a_lines, as_of) == calendars.known_entries(b_lines, as_of) {
    render(x, as_of) == render(y, as_of)
  } by {
    if calendars.parse(a) returns x and calendars.parse(b) returns y {
      prove every key: names.Key {
        calendars.histories_agree(x.history(key), y.history(key), as_of)
      } by {
        calendars.the_same_known_entries_give_agreeing_histories(a_lines, b_lines, as_of, key)
      }

      agreeing_calendars_print_alike(x, y, as_of)
    }
  }
}

proof fn agreeing_calendars_print_alike(a: Calendar, b: Calendar, as_of: Date) {
  require every key: names.Key {
    calendars.histories_agree(a.history(key), b.history(key), as_of)
  }

  claim render(a, as_of) == render(b, as_of)

  (xs, ys) = (known_hearings(a, as_of), known_hearings(b, as_of))

  // Both know the same cases, each of which gives the same rows, and sorting leaves only one order.
  prove every x in xs {
    every y in ys {
      if x.docket.case_name == y.docket.case_name { show_alike(x, y, as_of) }
    }
  } by {
    a_case_shows_alike(x, y, as_of)
  }

  the_same_cases_give_the_same_tables(xs, ys, as_of)
}

spec fn show_alike(x: Hearing, y: Hearing, as_of: Date) -> Bool {
  x.setting.date.value == y.setting.date.value
    and hearing_cells(x) == hearing_cells(y)
    and order_cells_above(x, as_of, x.docket.orders.size)
      == order_cells_above(y, as_of, y.docket.orders.size)
}

proof fn the_same_cases_give_the_same_tables(xs: [Hearing], ys: [Hearing], as_of: Date) {
  require are_in_order(xs), are_in_order(ys)
  require every x in xs {
    any y in ys { x.docket.case_name == y.docket.case_name }
  }

  require every y in ys {
    any x in xs { x.docket.case_name == y.docket.case_name }
  }

  require every x in xs {
    every y in ys {
      if x.docket.case_name == y.docket.case_name { show_alike(x, y, as_of) }
    }
  }

  claim xs.map(hearing_cells) == ys.map(hearing_cells)
  claim all_order_cells(xs, as_of) == all_order_cells(ys, as_of)

  if xs.last() is some(x) and ys.last() is some(y) {
    prove x.docket.case_name == y.docket.case_name
    the_same_cases_give_the_same_tables(xs[..xs.size - 1], ys[..ys.size - 1], as_of)
  }
}

spec fn are_twin_hearings(x: Hearing, y: Hearing, as_of: Date) -> Bool {
  (a, b) = (x.docket.orders, y.docket.orders)
  x.docket.case_name == y.docket.case_name
    and hearings.agree(a, b, as_of)
    and hearings.are_in_force_alike(a, b, as_of, 0)
    and hearings.are_twin_settings(a, b, as_of, x.setting, y.setting)
}

proof fn a_case_shows_alike(x: Hearing, y: Hearing, as_of: Date) {
  spec (a, b) = (x.docket.orders, y.docket.orders)

  require x.docket.case_name == y.docket.case_name, x.docket.listing == y.docket.listing
  require hearings.agree(a, b, as_of), has_right_setting(x, as_of), has_right_setting(y, as_of)

  claim show_alike(x, y, as_of)

  hearings.twins_are_in_force_alike(a, b, as_of, 0)
  hearings.agreeing_orders_give_twin_settings(x.docket.listing, a, b, as_of, x.setting, y.setting)
  order_rows_match_above(x, y, as_of, a.size, b.size)
}

proof fn order_rows_match_above(x: Hearing, y: Hearing, as_of: Date, x_end: Size, y_end: Size) {
  spec (a, b) = (x.docket.orders, y.docket.orders)

  require are_twin_hearings(x, y, as_of), x_end <= a.size, y_end <= b.size
  require hearings.split_alike(a, b, as_of, x_end, y_end)

  claim order_cells_above(x, as_of, x_end) == order_cells_above(y, as_of, y_end)

  decreases x_end + y_end

  if x_end > 0 and a[x_end - 1].entered > as_of {
    order_rows_match_above(x, y, as_of, x_end - 1, y_end)
  } else if y_end > 0 and b[y_end - 1].entered > as_of {
    order_rows_match_above(x, y, as_of, x_end, y_end - 1)
  } else if x_end > 0 and y_end > 0 {
    prove hearings.are_twins(a, b, as_of, x_end - 1, y_end - 1)
    order_rows_match_above(x, y, as_of, x_end - 1, y_end - 1)
    twins_have_the_same_status(x, y, as_of, x_end - 1, y_end - 1)
    prove action_cell(a, a[x_end - 1].action) == action_cell(b, b[y_end - 1].action)
  }
}

proof fn twins_have_the_same_status(x: Hearing, y: Hearing, as_of: Date, i: Size, j: Size) {
  spec (a, b) = (x.docket.orders, y.docket.orders)

  require are_twin_hearings(x, y, as_of), hearings.are_twins(a, b, as_of, i, j)

  claim status_cell(x, as_of, i) == status_cell(y, as_of, j)

  (p, q) = (lowest_cancellation(a, as_of, i, a.size), lowest_cancellation(b, as_of, j, b.size))

  // Each cancellation has a twin that cancels too, so neither can be lower than the other's twin.
  prove every by in 0..a.size {
    every twin in 0..b.size {
      if hearings.are_twins(a, b, as_of, by, twin) {
        hearings.vacates(a[by], i) == hearings.vacates(b[twin], j)
      }
    }
  }

  prove if p >= 0 {
    any twin in 0..=q { hearings.are_twins(a, b, as_of, p, twin) }
  }

  prove if q >= 0 {
    any twin in 0..=p { hearings.are_twins(a, b, as_of, twin, q) }
  }

  prove if p >= 0 or q >= 0 { hearings.are_twins(a, b, as_of, p, q) }
}
