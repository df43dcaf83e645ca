// Rules about what an accepted order does to its case's setting.
part of dockets

// An accepted adjournment never calls anyone to court sooner, on whatever day the calendar is read.
// On the day that it's entered, it moves the hearing later, to the date that the clerk wrote.
pub proof fn an_adjournment_only_moves_a_hearing_later(
  listing: Listing,
  before: [Order],
  after: [Order],
  written: WrittenOrder,
  to: Date,
  as_of: Date,
) {
  require hearings.targets_are_above(before), written.action == :adjourn(to)
  require fits(listing, before, written), after == before + [recorded(before, written)]

  spec was = hearings.setting(listing, before, as_of).date.value
  spec now = hearings.setting(listing, after, as_of).date.value
  claim now >= was
  claim if as_of == written.entered { now == to and now > was }

  hearings.in_force_alike_above(before, after, as_of, before.size, 0)
}

pub spec fn have_distinct_names(orders: [Order]) -> Bool {
  every i, first in orders {
    every j, second in orders { i == j or not names.are_same(first.name, second.name) }
  }
}

pub proof fn a_later_order_keeps_agreement(a: [Order], b: [Order], as_of: Date, later: Order) {
  require hearings.agree(a, b, as_of), later.entered > as_of
  claim hearings.agree(a + [later], b, as_of)
  claim hearings.agree(a, b + [later], as_of)

  prove every i in 0..=a.size {
    every j in 0..=b.size {
      hearings.are_twins(a + [later], b, as_of, i, j) == hearings.are_twins(a, b, as_of, i, j)
        and hearings.are_twins(a, b + [later], as_of, i, j) == hearings.are_twins(a, b, as_of, i, j)
    }
  }
}

pub proof fn a_shared_order_keeps_agreement(
  listing: Listing,
  a: [Order],
  b: [Order],
  as_of: Date,
  written: WrittenOrder,
) {
  require hearings.agree(a, b, as_of), have_distinct_names(a), have_distinct_names(b)
  require written.entered <= as_of, fits(listing, a, written), fits(listing, b, written)
  require a.size <= hearings.max_orders, b.size <= hearings.max_orders

  spec (x, y) = (recorded(a, written), recorded(b, written))
  claim hearings.agree(a + [x], b + [y], as_of)

  prove hearings.say_the_same(a, b, as_of, x, y)
  prove every i in 0..=a.size {
    every j in 0..=b.size {
      hearings.are_twins(a + [x], b + [y], as_of, i, j)
        == (hearings.are_twins(a, b, as_of, i, j) or (i == a.size and j == b.size))
    }
  }
}
