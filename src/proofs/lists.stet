// Rules that compare a list with the calendars, or with another list.
part of report

// A hearing that fitted on any calendar that counts is in exactly one table, and any other is in
// neither. It's in the first if it fits on `as_of`.
pub proof fn a_hearing_that_fitted_is_in_one_table(
  calendar: Calendar,
  as_of: Date,
  chosen: Choices,
  key: names.Key,
) {
  require (chosen.since else as_of) <= as_of
  claim if list_tables(calendar, as_of, chosen) returns tables
      and calendar.dockets.get(key) is some(docket) {
    fits_now = moves.fitted_on(docket, chosen, as_of)
    has_case(tables.fitting, docket.case_name) == fits_now
      and has_moved_case(tables.moved, docket.case_name)
        == (ever_fitted(docket, chosen, as_of) and not fits_now)
  }
}

// With `--since`, the moves are just those of the list without it that were made on that day or
// later, cell for cell and in the same order.
pub proof fn since_leaves_out_just_the_earlier_moves(
  calendar: Calendar,
  as_of: Date,
  chosen: Choices,
  since: Date,
) {
  spec narrowed = Choices { ..chosen, since }

  require chosen.since is none

  claim if list_tables(calendar, as_of, chosen) returns whole
      and list_tables(calendar, as_of, narrowed) returns recent {
    recent.moved.map(moved_cells)
      == whole.moved.filter(row => row.move.day >= since).map(moved_cells)
  } by {
    if list_tables(calendar, as_of, chosen) returns whole
        and list_tables(calendar, as_of, narrowed) returns recent {
      kept = whole.moved.filter(row => row.move.day >= since)

      // A case that's in both tables has the same move in each.
      prove every x in recent.moved {
        every y in whole.moved {
          if x.hearing.docket.case_name == y.hearing.docket.case_name {
            y.move.day >= since and moves_show_alike(x, y)
          }
        }
      } by {
        since_changes_no_move(calendar, as_of, chosen, since, x, y)
      }

      prove every x in recent.moved { has_moved_case(whole.moved, x.hearing.docket.case_name) } by {
        a_move_that_counts_is_shown(calendar, as_of, narrowed, chosen, x, whole)
      }

      prove every y in kept { has_moved_case(recent.moved, y.hearing.docket.case_name) } by {
        a_move_that_counts_is_shown(calendar, as_of, chosen, narrowed, y, recent)
      }

      the_same_moves_give_the_same_table(recent.moved, kept)
    }
  }
}

proof fn since_changes_no_move(
  calendar: Calendar,
  as_of: Date,
  chosen: Choices,
  since: Date,
  x: MovedHearing,
  y: MovedHearing,
) {
  require chosen.since is none, x.hearing.docket.case_name == y.hearing.docket.case_name
  require has_moved_off(calendar, as_of, Choices { ..chosen, since }, x)
  require has_moved_off(calendar, as_of, chosen, y)
  claim y.move.day >= since and moves_show_alike(x, y)

  (listing, orders) = (x.hearing.docket.listing, x.hearing.docket.orders)
  hearings.one_setting_is_right(listing, orders, as_of, x.hearing.setting, y.hearing.setting)
  prove x.move.day == y.move.day
  prove every day: Date {
    if day_sets.is_day_before(day, x.move.day) { x.move.old_setting == y.move.old_setting }
  } by {
    hearings.one_setting_is_right(listing, orders, day, x.move.old_setting, y.move.old_setting)
  }
}

// `chosen` and `other` differ only in `since`.
proof fn a_move_that_counts_is_shown(
  calendar: Calendar,
  as_of: Date,
  chosen: Choices,
  other: Choices,
  row: MovedHearing,
  tables: Tables,
) {
  require other == Choices { ..chosen, since: other.since }
  require has_moved_off(calendar, as_of, chosen, row),
    row.move.day >= (other.since else row.move.day)
  require hold_the_right_cases(calendar, as_of, other, tables)
  claim has_moved_case(tables.moved, row.hearing.docket.case_name)

  if calendar.dockets.get(names.key_of(row.hearing.docket.case_name)) is some(docket) {
    prove ever_fitted(docket, other, as_of)
  }
}

spec fn is_on_calendar(known: [Hearing], hearing: Hearing) -> Bool {
  any other in known {
    other.setting == hearing.setting and hearing_cells(other) == hearing_cells(hearing)
  }
}

// Each hearing in either table has the setting and the sources that the calendar shows for it.
pub proof fn a_list_agrees_with_the_calendar(calendar: Calendar, as_of: Date, chosen: Choices) {
  claim if list_tables(calendar, as_of, chosen) returns tables
      and known_hearings(calendar, as_of) returns known {
    (every hearing in tables.fitting { is_on_calendar(known, hearing) })
      and every row in tables.moved { is_on_calendar(known, row.hearing) }
  } by {
    if known_hearings(calendar, as_of) returns known {
      prove every hearing: Hearing {
        if is_known_hearing(calendar, as_of, hearing) { is_on_calendar(known, hearing) }
      } by {
        prove every other in known {
          if other.docket.case_name == hearing.docket.case_name {
            other.setting == hearing.setting and hearing_cells(other) == hearing_cells(hearing)
          }
        } by {
          hearings.one_setting_is_right(
            hearing.docket.listing, hearing.docket.orders, as_of, other.setting, hearing.setting,
          )
        }
      }
    }
  }
}

// Two valid files print the same list if they have the same entries up to `as_of`.
pub proof fn later_entries_have_no_influence_on_a_list(
  a: [u8],
  b: [u8],
  as_of: Date,
  chosen: Choices,
) {
  spec (a_lines, b_lines) = (calendars.read_lines(a), calendars.read_lines(b))

  require (chosen.since else as_of) <= as_of

  claim if calendars.parse(a) returns x
      and calendars.parse(b) returns y
      and calendars.known_entries(a_lines, as_of) == calendars.known_entries(b_lines, as_of) {
    render_list(x, as_of, chosen) == render_list(y, as_of, chosen)
  } by {
    if calendars.parse(a) returns x and calendars.parse(b) returns y {
      prove calendars_agree(x, y, as_of) by {
        prove every key: names.Key {
          calendars.histories_agree(x.history(key), y.history(key), as_of)
            and calendars.histories_agree(y.history(key), x.history(key), as_of)
        } by {
          calendars.the_same_known_entries_give_agreeing_histories(a_lines, b_lines, as_of, key)
          calendars.the_same_known_entries_give_agreeing_histories(b_lines, a_lines, as_of, key)
        }
      }

      agreeing_calendars_list_alike(x, y, as_of, chosen)
    }
  }
}

spec fn calendars_agree(a: Calendar, b: Calendar, as_of: Date) -> Bool {
  every key: names.Key {
    calendars.histories_agree(a.history(key), b.history(key), as_of)
      and calendars.histories_agree(b.history(key), a.history(key), as_of)
  }
}

proof fn agreeing_calendars_list_alike(a: Calendar, b: Calendar, as_of: Date, chosen: Choices) {
  require calendars_agree(a, b, as_of), (chosen.since else as_of) <= as_of
  claim render_list(a, as_of, chosen) == render_list(b, as_of, chosen)

  (xs, ys) = (list_tables(a, as_of, chosen), list_tables(b, as_of, chosen))

  // Each table has the same cases in both, and each case gives the same row.
  cases_carry_over(a, b, as_of, chosen, xs, ys)
  cases_carry_over(b, a, as_of, chosen, ys, xs)
  prove every x in xs.fitting {
    every y in ys.fitting {
      if x.docket.case_name == y.docket.case_name { show_alike(x, y, as_of) }
    }
  } by {
    a_case_shows_alike(x, y, as_of)
  }

  prove every x in xs.moved {
    every y in ys.moved {
      if x.hearing.docket.case_name == y.hearing.docket.case_name { moves_show_alike(x, y) }
    }
  } by {
    a_move_shows_alike(a, b, as_of, chosen, x, y)
  }

  the_same_cases_give_the_same_tables(xs.fitting, ys.fitting, as_of)
  the_same_moves_give_the_same_table(xs.moved, ys.moved)
}

// Whether each case is in the table that its calendars call for, and no other case is in either.
spec fn hold_the_right_cases(
  calendar: Calendar,
  as_of: Date,
  chosen: Choices,
  tables: Tables,
) -> Bool {
  (every hearing in tables.fitting { is_on_list(calendar, as_of, chosen, hearing) })
    and (every row in tables.moved { has_moved_off(calendar, as_of, chosen, row) })
    and every _, docket in calendar.dockets {
      if ever_fitted(docket, chosen, as_of) {
        has_case(tables.fitting, docket.case_name) or has_moved_case(tables.moved, docket.case_name)
      }
    }
}

proof fn cases_carry_over(
  a: Calendar,
  b: Calendar,
  as_of: Date,
  chosen: Choices,
  xs: Tables,
  ys: Tables,
) {
  require calendars_agree(a, b, as_of), (chosen.since else as_of) <= as_of
  require hold_the_right_cases(a, as_of, chosen, xs), hold_the_right_cases(b, as_of, chosen, ys)
  claim every x in xs.fitting { has_case(ys.fitting, x.docket.case_name) } by {
    a_case_carries_over(a, b, as_of, chosen, x, ys, as_of)
  }

  claim every x in xs.moved { has_moved_case(ys.moved, x.hearing.docket.case_name) } by {
    prove every day: Date {
      if day <= as_of and moves.fitted_as(x.hearing.docket, chosen, day, x.move.old_setting) {
        has_moved_case(ys.moved, x.hearing.docket.case_name)
      }
    } by {
      a_case_carries_over(a, b, as_of, chosen, x.hearing, ys, day)
    }
  }
}

proof fn a_case_carries_over(
  a: Calendar,
  b: Calendar,
  as_of: Date,
  chosen: Choices,
  x: Hearing,
  ys: Tables,
  day: Date,
) {
  require calendars_agree(a, b, as_of), hold_the_right_cases(b, as_of, chosen, ys)
  require is_known_hearing(a, as_of, x), day <= as_of, moves.fitted_on(x.docket, chosen, day)
  claim if chosen.are_met_by(x.setting) {
    has_case(ys.fitting, x.docket.case_name)
  } else {
    has_moved_case(ys.moved, x.docket.case_name)
  }

  key = names.key_of(x.docket.case_name)
  prove calendars.histories_agree(a.history(key), b.history(key), as_of)
    and calendars.histories_agree(b.history(key), a.history(key), as_of)
  if b.dockets.get(key) is some(docket) {
    moves.a_fit_carries_over(x.docket, docket, chosen, as_of, day)
    prove ever_fitted(docket, chosen, as_of)
    prove every y: Hearing {
      if is_known_hearing(b, as_of, y) and y.docket.case_name == x.docket.case_name {
        chosen.are_met_by(y.setting) == chosen.are_met_by(x.setting)
      }
    } by {
      hearings.agreeing_orders_give_twin_settings(
        docket.listing, x.docket.orders, docket.orders, as_of, x.setting, y.setting,
      )
    }
  }
}

spec fn moves_show_alike(x: MovedHearing, y: MovedHearing) -> Bool {
  x.move.old_setting.date.value == y.move.old_setting.date.value
    and moved_cells(x) == moved_cells(y)
}

proof fn a_move_shows_alike(
  a: Calendar,
  b: Calendar,
  as_of: Date,
  chosen: Choices,
  x: MovedHearing,
  y: MovedHearing,
) {
  require calendars_agree(a, b, as_of), x.hearing.docket.case_name == y.hearing.docket.case_name
  require has_moved_off(a, as_of, chosen, x), has_moved_off(b, as_of, chosen, y)
  claim moves_show_alike(x, y)

  key = names.key_of(x.hearing.docket.case_name)
  (p, q) = (x.hearing.docket, y.hearing.docket)
  prove calendars.histories_agree(a.history(key), b.history(key), as_of)
    and calendars.histories_agree(b.history(key), a.history(key), as_of)
  moves.agreeing_dockets_move_alike(p, q, chosen, as_of, x.move, y.move)
  hearings.agreeing_orders_give_twin_settings(
    p.listing, p.orders, q.orders, as_of, x.hearing.setting, y.hearing.setting,
  )
  hearings.agreeing_orders_have_the_same_names_on_a_day(
    p.orders, q.orders, as_of, x.move.day, p.orders.size, q.orders.size,
  )
}

proof fn the_same_moves_give_the_same_table(xs: [MovedHearing], ys: [MovedHearing]) {
  require moved_are_in_order(xs), moved_are_in_order(ys)
  require every x in xs { has_moved_case(ys, x.hearing.docket.case_name) }
  require every y in ys { has_moved_case(xs, y.hearing.docket.case_name) }
  require every x in xs {
    every y in ys {
      if x.hearing.docket.case_name == y.hearing.docket.case_name { moves_show_alike(x, y) }
    }
  }

  claim xs.map(moved_cells) == ys.map(moved_cells)

  if xs.last() is some(x) and ys.last() is some(y) {
    prove x.hearing.docket.case_name == y.hearing.docket.case_name
    the_same_moves_give_the_same_table(xs[..xs.size - 1], ys[..ys.size - 1])
  }
}
