// Finds when a hearing moved off a list.
import time { Date }
import ./choices { Choices }
import ./dockets { Docket }
import ./hearings { Setting }

// `old_setting` is that of the last day on which the hearing fitted, and `day` is the day after.
pub data Move { day: Date, old_setting: Setting }

// For a hearing that doesn't fit on `as_of`. Returns none if it fitted on no calendar that counts.
pub fn last_move(docket: Docket, chosen: Choices, as_of: Date) -> Move? {
  first = max(docket.listing.entered, chosen.since else docket.listing.entered)

  // A setting only changes on a day when an order is entered.
  var days = docket.orders.map(order => order.entered).filter(day => first < day <= as_of)
  days.sort()
  days.dedup()
  for day in reverse days {
    day_before = day.plus_days(-1) else panic("the listing's day is earlier")
    old_setting = hearings.setting(docket.listing, docket.orders, day_before)
    if chosen.fit(old_setting) { return Move { day, old_setting } }
  }

  none
}
