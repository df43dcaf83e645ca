// Rules that compare two settings of one case.
part of hearings

// `is_right` leaves no choice, so two right settings of one day are the same.
pub proof fn one_setting_is_right(
  listing: Listing,
  orders: [Order],
  as_of: Date,
  x: Setting,
  y: Setting,
) {
  require is_right(listing, orders, as_of, x), is_right(listing, orders, as_of, y)
  claim x == y
}

// Whether the order at `at` has been entered, and no order in force at `end` or below vacates it.
pub spec fn survives_from(orders: [Order], as_of: Date, at: Int, end: Int) -> Bool {
  is_known(orders, as_of, at) and not is_vacated_from(orders, as_of, at, end)
}

// This is the induction behind each rule on appending an order. Above `end`, the two lists have the
// same cancellations that survive what's below. So an order there that survives in both, or in
// neither, is in force in both or in neither.
pub proof fn in_force_alike_above(a: [Order], b: [Order], as_of: Date, end: Int, start: Size) {
  require end <= a.size, end <= b.size
  require every at in 0..end {
    every target in 0..at {
      (vacates(a[at], target) and survives_from(a, as_of, at, end))
        == (vacates(b[at], target) and survives_from(b, as_of, at, end))
    }
  }

  claim every at in start..end {
    if survives_from(a, as_of, at, end) == survives_from(b, as_of, at, end) {
      is_in_force(a, as_of, at) == is_in_force(b, as_of, at)
    }
  }

  decreases end - start

  if start < end { in_force_alike_above(a, b, as_of, end, start + 1) }
}

// Whether `after` is `before` and one more order, entered by `as_of`, that vacates `target`.
spec fn adds_cancellation(before: [Order], after: [Order], as_of: Date, target: Int) -> Bool {
  after.size == before.size + 1
    and before.is_prefix_of(after)
    and 0 <= target < before.size
    and vacates(after[before.size], target)
    and after[before.size].entered <= as_of
}

// Vacating an adjournment takes it out of force, and leaves every other order as it was.
pub proof fn vacating_an_adjournment_undoes_only_that(
  listing: Listing,
  before: [Order],
  after: [Order],
  as_of: Date,
  adjournment: Size,
) {
  require targets_are_above(before), adds_cancellation(before, after, as_of, adjournment)
  require before[adjournment].action is :adjourn(_)
  claim every at in 0..before.size {
    is_in_force(after, as_of, at) == (at != adjournment and is_in_force(before, as_of, at))
  }

  claim setting(listing, after, as_of).date.source != adjournment
  claim setting(listing, after, as_of).room == setting(listing, before, as_of).room
  claim setting(listing, after, as_of).judge == setting(listing, before, as_of).judge

  in_force_alike_above(before, after, as_of, before.size, 0)
}

// Vacating an adjournment's only cancellation brings it back, whatever else has been ordered. The
// hearing is then on its date, unless another adjournment in force gives a later one.
pub proof fn vacating_a_cancellation_restores(
  listing: Listing,
  before: [Order],
  after: [Order],
  as_of: Date,
  adjournment: Size,
  cancellation: Size,
  to: Date,
) {
  require targets_are_above(before), adds_cancellation(before, after, as_of, cancellation)
  require is_known(before, as_of, adjournment), before[adjournment].action == :adjourn(to)
  require every at, order in before { vacates(order, adjournment) == (at == cancellation) }
  claim is_in_force(after, as_of, adjournment)
  claim if setting(listing, after, as_of) returns restored { restored.date.value >= to }

  // Nothing lies below the new order, so it's in force, and the cancellation therefore isn't.
  prove not is_in_force(after, as_of, cancellation)
}

// Vacating a cancellation at once gives back the very setting from before it, and every order's
// status. What was canceled may be of any kind, and needn't have been in force.
pub proof fn vacating_a_cancellation_at_once_undoes_it(
  listing: Listing,
  before: [Order],
  canceled: [Order],
  restored: [Order],
  as_of: Date,
  target: Size,
) {
  require targets_are_above(before), adds_cancellation(before, canceled, as_of, target)
  require adds_cancellation(canceled, restored, as_of, before.size)
  claim setting(listing, restored, as_of) == setting(listing, before, as_of)
  claim every at in 0..before.size { statuses(restored, as_of)[at] == statuses(before, as_of)[at] }

  // The last order is in force, so the cancellation isn't, and the orders above are as they were.
  prove not is_in_force(restored, as_of, before.size)

  in_force_alike_above(before, restored, as_of, before.size, 0)
}

// Whether `without` is `orders`, except that the one at `target` hasn't been entered by `as_of`.
spec fn leaves_out(orders: [Order], without: [Order], as_of: Date, target: Int) -> Bool {
  without.size == orders.size and every at, order in without {
    if at == target { order.entered > as_of } else { order == orders[at] }
  }
}

// Vacating any order gives the setting that the remaining orders give, as if it had never been
// entered. So vacating a cancellation undoes it exactly, whatever was ordered in between.
pub proof fn a_vacated_order_might_never_have_been_entered(
  listing: Listing,
  before: [Order],
  after: [Order],
  without: [Order],
  as_of: Date,
  target: Size,
) {
  require targets_are_above(before), targets_are_above(without)
  require adds_cancellation(before, after, as_of, target),
    leaves_out(before, without, as_of, target)
  claim setting(listing, after, as_of) == setting(listing, without, as_of)

  in_force_alike_above(after, without, as_of, before.size, 0)
}
