// Rules that compare a list with the calendars.
part of report

// A hearing that fitted on any calendar that counts is in exactly one table, and any other is in
// neither. It's in the first if it fits on `as_of`.
pub proof fn a_hearing_that_fitted_is_in_one_table(
  calendar: Calendar,
  as_of: Date,
  chosen: Choices,
  key: names.Key,
) {
  require (chosen.since else as_of) <= as_of
  claim if list_tables(calendar, as_of, chosen) returns tables
      and calendar.dockets.get(key) is some(docket) {
    fits_now = moves.fitted_on(docket, chosen, as_of)
    has_case(tables.fitting, docket.case_name) == fits_now
      and has_moved_case(tables.moved, docket.case_name)
        == (ever_fitted(docket, chosen, as_of) and not fits_now)
  }
}

spec fn is_on_calendar(known: [Hearing], hearing: Hearing) -> Bool {
  any other in known {
    other.setting == hearing.setting and hearing_cells(other) == hearing_cells(hearing)
  }
}

// Each hearing in either table has the setting and the sources that the calendar shows for it.
pub proof fn a_list_agrees_with_the_calendar(calendar: Calendar, as_of: Date, chosen: Choices) {
  claim if list_tables(calendar, as_of, chosen) returns tables
      and known_hearings(calendar, as_of) returns known {
    (every hearing in tables.fitting { is_on_calendar(known, hearing) })
      and every row in tables.moved { is_on_calendar(known, row.hearing) }
  } by {
    if known_hearings(calendar, as_of) returns known {
      prove every hearing: Hearing {
        if is_known_hearing(calendar, as_of, hearing) { is_on_calendar(known, hearing) }
      } by {
        prove any other in known { other.case_name == hearing.case_name }
        prove every other in known {
          if other.case_name == hearing.case_name {
            other.setting == hearing.setting and hearing_cells(other) == hearing_cells(hearing)
          }
        } by {
          hearings.one_setting_is_right(
            hearing.docket.listing, hearing.docket.orders, as_of, other.setting, hearing.setting,
          )
        }
      }
    }
  }
}
