// Finds when a hearing moved off a list. It works on whole sets of days, since working out the
// setting of each day in turn takes quadratic time on a long docket.
import time { Date }
import ./choices { Choices, Part }
import ./day_sets { DaySet, Layer }
import ./dockets { Docket }
import ./hearings { Order, Setting }

// `old_setting` is that of the last day on which the hearing fitted, and `day` is the day after.
pub data Move { day: Date, old_setting: Setting }

// For a hearing that doesn't fit on `as_of`. Returns none if it fitted on no calendar that counts.
pub fn last_move(docket: Docket, chosen: Choices, as_of: Date) -> Move? {
  if docket.orders.is_empty() { return none }
  day = try fitting_days(docket, chosen).last_edge(as_of)
  day_before = day.plus_days(-1) else panic("a stretch that has ended has a last day")
  Move { day, old_setting: hearings.setting(docket.listing, docket.orders, day_before) }
}

// The days whose calendars count, and have the hearing with a setting that fits.
fn fitting_days(docket: Docket, chosen: Choices) -> DaySet {
  listed = docket.listing.entered
  var days = day_sets.from(max(listed, chosen.since else listed))
  in_force = days_in_force(docket.orders)
  for part in Part.all {
    if days.is_empty() or not chosen.has(part) { continue }
    days = days.intersection(day_sets.yes_days(layers(docket, in_force, chosen, part)))
  }

  days
}

// The days on which each order is in force. Those of a `vacate` are spent on its target, and so are
// left empty.
fn days_in_force(orders: [Order]) -> List<DaySet> {
  var in_force = List.filled(orders.size, day_sets.empty())
  var cancellations = List.filled(orders.size, List<DaySet>())

  // An order is only vacated from below, so going upward, we've seen all of its cancellations.
  for at, order in reverse orders {
    vacated = day_sets.union_of(replace(edit cancellations[at], []))
    days = day_sets.from(order.entered, except: vacated)
    if order.action is :vacate(target) {
      cancellations[target].push(days)
    } else {
      in_force[at] = days
    }
  }

  in_force
}

// A layer for each entry that gives this part of the setting, which says whether its value fits.
// They rank as in `hearings.setting`, with the listing at position -1.
fn layers(docket: Docket, in_force: [DaySet], chosen: Choices, part: Part) -> List<Layer> {
  listing = docket.listing
  (rank, is_yes) = match part {
    :date => ((listing.date, 1), chosen.allow_date(listing.date))
    :room => ((listing.entered, -1), chosen.allow_room(listing.room))
    :judge => ((listing.entered, -1), chosen.allow_judge(listing.judge))
  }

  var found: List<Layer> = [Layer { rank, days: day_sets.from(listing.entered), is_yes }]
  for at, order in docket.orders {
    (order_rank, fits) = match order.action {
      :adjourn(date) if part is :date => ((date, -at), chosen.allow_date(date))
      :room(room) if part is :room => ((order.entered, at), chosen.allow_room(room))
      :judge(judge) if part is :judge => ((order.entered, at), chosen.allow_judge(judge))
      else => continue
    }

    found.push(Layer { rank: order_rank, days: in_force[at], is_yes: fits })
  }

  found
}
