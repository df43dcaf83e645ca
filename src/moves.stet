// Finds when a hearing moved off a list. It works on whole sets of days, since working out the
// setting of each day in turn takes quadratic time on a long docket.
part proofs/moves

import time { Date }
import ./choices { Choices }
import ./day_sets { DaySet, Layer }
import ./dockets { Docket }
import ./hearings { Listing, Order, Part, Setting }

// `old_setting` is that of the last day on which the hearing fitted, and `day` is the day after.
pub data Move { day: Date, old_setting: Setting }

// Whether this day's calendar has the hearing, and counts for moving off the list.
pub spec fn counts(listing: Listing, chosen: Choices, day: Date) -> Bool {
  since = chosen.since else day
  day >= listing.entered and (day >= since or day_sets.is_day_before(day, since))
}

// Whether this day's calendar counts, and gives the hearing this setting, which fits.
pub spec fn fitted_as(docket: Docket, chosen: Choices, day: Date, setting: Setting) -> Bool {
  counts(docket.listing, chosen, day)
    and hearings.is_right(docket.listing, docket.orders, day, setting)
    and chosen.are_met_by(setting)
}

pub spec fn fitted_on(docket: Docket, chosen: Choices, day: Date) -> Bool {
  any setting: Setting { fitted_as(docket, chosen, day, setting) }
}

pub spec fn is_last_move(docket: Docket, chosen: Choices, as_of: Date, move: Move) -> Bool {
  move.day <= as_of
    and (any day: Date {
      day_sets.is_day_before(day, move.day) and fitted_as(docket, chosen, day, move.old_setting)
    })
    and every day: Date {
      if move.day <= day <= as_of { not fitted_on(docket, chosen, day) }
    }
}

// For a hearing that doesn't fit on `as_of`. Returns none if it fitted on no calendar that counts.
pub fn last_move(docket: Docket, chosen: Choices, as_of: Date) -> Move? {
  proved require any now: Setting {
    hearings.is_right(docket.listing, docket.orders, as_of, now) and not chosen.are_met_by(now)
  }

  claim if result is some(move) {
    is_last_move(docket, chosen, as_of, move)
  } else {
    every day: Date { day > as_of or not fitted_on(docket, chosen, day) }
  }

  if docket.orders.is_empty() { return none }
  day = try fitting_days(docket, chosen).last_edge(as_of)
  day_before = day.plus_days(-1) else panic("a stretch that has ended has a last day")
  Move { day, old_setting: hearings.setting(docket.listing, docket.orders, day_before) }
}

// The days whose calendars count, and have the hearing with a setting that fits.
fn fitting_days(docket: Docket, chosen: Choices) -> DaySet {
  claim every day: Date {
    every setting: Setting {
      if hearings.is_right(docket.listing, docket.orders, day, setting) {
        result.has(day) == (counts(docket.listing, chosen, day) and chosen.are_met_by(setting))
      }
    }
  }

  var days = day_sets.from(first_day_that_counts(docket.listing, chosen))
  in_force = days_in_force(docket.orders)
  for done, part in Part.all {
    invariant every day: Date {
      every setting: Setting {
        if hearings.is_right(docket.listing, docket.orders, day, setting) {
          days.has(day)
            == (counts(docket.listing, chosen, day)
              and every earlier in Part.all[..done] { part_fits(chosen, earlier, setting) })
        }
      }
    }

    if days.is_empty() or not chosen.has(part) { continue }
    days = days.intersection(days_that_part_fits(docket, in_force, chosen, part))
  }

  days
}

// A day's calendar is that of its end, so a list that's posted in the morning is the day before's.
fn first_day_that_counts(listing: Listing, chosen: Choices) -> Date {
  claim every day: Date { (day >= result) == counts(listing, chosen, day) }

  if chosen.since is some(since) and since > listing.entered {
    since.plus_days(-1) else panic("the listing was entered on an earlier day")
  } else {
    listing.entered
  }
}

fn days_that_part_fits(docket: Docket, in_force: [DaySet], chosen: Choices, part: Part) -> DaySet {
  proved require are_days_in_force(docket.orders, in_force, 0)
  claim every day: Date {
    every setting: Setting {
      if day >= docket.listing.entered
          and hearings.is_right(docket.listing, docket.orders, day, setting) {
        result.has(day) == part_fits(chosen, part, setting)
      }
    }
  }

  found = layers(docket, in_force, chosen, part)
  prove every day: Date {
    every setting: Setting {
      if day >= docket.listing.entered
          and hearings.is_right(docket.listing, docket.orders, day, setting) {
        any layer in found {
          day_sets.decides(found, layer, day) and layer.is_yes == part_fits(chosen, part, setting)
        }
      }
    }
  } by {
    the_source_decides(docket, chosen, part, found, day, setting)
  }

  day_sets.yes_days(found)
}

// The days on which each order is in force. Those of a `vacate` are spent on its target, and so are
// left empty.
fn days_in_force(orders: [Order]) -> List<DaySet> {
  proved require hearings.targets_are_above(orders), hearings.targets_are_no_later(orders)
  claim are_days_in_force(orders, result, 0)

  var in_force = List.filled(orders.size, day_sets.empty())
  var cancellations = List.filled(orders.size, List<DaySet>())

  // An order is only vacated from below, so going upward, we've seen all of its cancellations.
  for at, order in reverse orders {
    invariant cancellations.size == orders.size and are_days_in_force(orders, in_force, at)
    invariant every above in 0..at {
      every day: Date {
        (any set in cancellations[above] { set.has(day) })
          == hearings.is_vacated_from(orders, day, above, at)
      }
    }

    vacated = day_sets.union_of(replace(edit cancellations[at], []))
    days = day_sets.from(order.entered, except: vacated)
    if order.action is :vacate(target) {
      cancellations[target].push(days)
    } else {
      in_force[at] = days
    }
  }

  in_force
}

// A layer for each entry that gives this part of the setting, which says whether its value fits.
// The highest rank wins, so the ranks follow `hearings.setting`:
// - A room or a judge ranks by the day that it was entered. On a tie the lower in the file wins, so
//   an order then ranks by its position `at`, and the listing, which is above them all, by -1.
// - A date ranks by the hearing's date. On a tie the higher in the file wins, so an order then
//   ranks by `-at`, which is at most 0, and the listing by 1.
fn layers(docket: Docket, in_force: [DaySet], chosen: Choices, part: Part) -> List<Layer> {
  proved require are_days_in_force(docket.orders, in_force, 0)
  claim are_layers(docket, chosen, part, result, docket.orders.size)

  listing = docket.listing
  (rank, is_yes) = match part {
    :date => ((listing.date, 1), chosen.allow_date(listing.date))
    :room => ((listing.entered, -1), chosen.allow_room(listing.room))
    :judge => ((listing.entered, -1), chosen.allow_judge(listing.judge))
  }

  var found: List<Layer> = [Layer { rank, days: day_sets.from(listing.entered), is_yes }]
  for at, order in docket.orders {
    invariant are_layers(docket, chosen, part, found, at)

    (order_rank, fits) = match order.action {
      :adjourn(date) if part is :date => ((date, -at), chosen.allow_date(date))
      :room(room) if part is :room => ((order.entered, at), chosen.allow_room(room))
      :judge(judge) if part is :judge => ((order.entered, at), chosen.allow_judge(judge))
      else => continue
    }

    found.push(Layer { rank: order_rank, days: in_force[at], is_yes: fits })
  }

  found
}
