// Works out one case's setting from its listing and its orders.
part proofs/hearings, proofs/agreement

import time { Date }

pub data Listing { entered: Date, date: Date, room: Text, judge: Text }

// `vacate` holds the position of its target among the case's orders.
pub type Action = adjourn(Date) | room(Text) | judge(Text) | vacate(Size)

// A case's orders are kept in the file's order, which needn't be the order of their dates.
pub data Order { name: Text, entered: Date, action: Action }

// `source` is the position of the order that gave the value, or none if the listing did.
pub data Sourced<T> { value: T, source: Size? = none }

pub data Setting { date: Sourced<Date>, room: Sourced<Text>, judge: Sourced<Text> }

// One part of a setting. The room and the judge are names, and the date isn't.
pub type Part = date | room | judge

pub fn Listing.name_for(self, part: Part) -> Str? {
  match part {
    :date => none
    :room => @room
    :judge => @judge
  }
}

pub fn Order.name_for(self, part: Part) -> Str? {
  match @action {
    :room(room) if part is :room => room
    :judge(judge) if part is :judge => judge
    else => none
  }
}

pub type Status = not_yet_entered | in_force | vacated(by: Size)

pub spec fn vacates(order: Order, at: Int) -> Bool {
  order.action is :vacate(target) and target == at
}

pub spec fn targets_are_above(orders: [Order]) -> Bool {
  every at, order in orders {
    if order.action is :vacate(target) { target < at }
  }
}

pub spec fn targets_are_no_later(orders: [Order]) -> Bool {
  every order in orders {
    if order.action is :vacate(target) {
      target < orders.size and orders[target].entered <= order.entered
    }
  }
}

spec fn is_known(orders: [Order], as_of: Date, at: Int) -> Bool {
  0 <= at < orders.size and orders[at].entered <= as_of
}

// An order is in force if it has been entered, and no order that's in force vacates it.
pub spec fn is_in_force(orders: [Order], as_of: Date, at: Int) -> Bool {
  decreases orders.size - at

  0 <= at < orders.size and orders[at].entered <= as_of and every below in at + 1..orders.size {
    not (vacates(orders[below], at) and is_in_force(orders, as_of, below))
  }
}

// Whether an order in force, at `start` or below, vacates the one at `at`.
pub spec fn is_vacated_from(orders: [Order], as_of: Date, at: Int, start: Int) -> Bool {
  any by, order in orders {
    by >= start and vacates(order, at) and is_in_force(orders, as_of, by)
  }
}

// Returns each order's status at the end of the day `as_of`.
pub fn statuses(orders: [Order], as_of: Date) -> List<Status> {
  proved require targets_are_above(orders)
  claim result.size == orders.size
  claim every at, status in result { (status is :in_force) == is_in_force(orders, as_of, at) }
  claim every at, status in result { (status is :not_yet_entered) == (orders[at].entered > as_of) }
  claim every at, status in result {
    if status is :vacated(by) { is_in_force(orders, as_of, by) and vacates(orders[by], at) }
  }

  // Of several cancellations in force, the lowest in the file is named.
  claim every at, status in result {
    if status is :vacated(by) { not is_vacated_from(orders, as_of, at, by + 1) }
  }

  var found: List<Status> =
    orders.map(order => if order.entered <= as_of { :in_force } else { :not_yet_entered })

  // An order is only vacated from below, so going upward, its status is final when we reach it.
  for at, order in reverse orders {
    invariant every i, status in found {
      (status is :not_yet_entered) == (orders[i].entered > as_of)
    }

    invariant every i, status in found {
      if status is :vacated(by) { is_in_force(orders, as_of, by) and vacates(orders[by], i) }
    }

    invariant every i in at..orders.size {
      if is_in_force(orders, as_of, i) and orders[i].action is :vacate(target) {
        found[target] is not :in_force
      }
    }

    if found[at] is :in_force and order.action is :vacate(target) and found[target] is :in_force {
      found[target] = :vacated(at)
    }
  }

  found
}

// The date is the latest that the listing or an adjournment in force gives. Of several that give
// it, the source is the first.
pub spec fn is_right_date(
  listing: Listing,
  orders: [Order],
  as_of: Date,
  date: Sourced<Date>,
) -> Bool {
  has_source = if date.source is some(at) {
    is_in_force(orders, as_of, at)
      and orders[at].action == :adjourn(date.value)
      and date.value > listing.date
  } else {
    date.value == listing.date
  }

  has_source and every other, order in orders {
    if is_in_force(orders, as_of, other) and order.action is :adjourn(to) {
      to <= date.value and (date.source is none or to < date.value or (date.source else 0) <= other)
    }
  }
}

// Whether `source` is the order at `other`, or was entered after it. A day's orders go by position.
pub spec fn is_no_older(orders: [Order], source: Size?, other: Int) -> Bool {
  at = source else return false
  at < orders.size
    and 0 <= other < orders.size
    and (orders[other].entered < orders[at].entered
      or (orders[other].entered == orders[at].entered and other <= at))
}

// The room is that of the newest room order in force, or the listing's if there is none.
pub spec fn is_right_room(
  listing: Listing,
  orders: [Order],
  as_of: Date,
  room: Sourced<Text>,
) -> Bool {
  has_source = if room.source is some(at) {
    is_in_force(orders, as_of, at) and orders[at].action == :room(room.value)
  } else {
    room.value == listing.room
  }

  has_source and every other, order in orders {
    if is_in_force(orders, as_of, other) and order.action is :room(_) {
      is_no_older(orders, room.source, other)
    }
  }
}

// The same goes for the judge.
pub spec fn is_right_judge(
  listing: Listing,
  orders: [Order],
  as_of: Date,
  judge: Sourced<Text>,
) -> Bool {
  has_source = if judge.source is some(at) {
    is_in_force(orders, as_of, at) and orders[at].action == :judge(judge.value)
  } else {
    judge.value == listing.judge
  }

  has_source and every other, order in orders {
    if is_in_force(orders, as_of, other) and order.action is :judge(_) {
      is_no_older(orders, judge.source, other)
    }
  }
}

// Whether this is the case's setting at the end of the day `as_of`. The claims about calendars,
// lists and lookups all rest on this.
pub spec fn is_right(listing: Listing, orders: [Order], as_of: Date, found: Setting) -> Bool {
  is_right_date(listing, orders, as_of, found.date)
    and is_right_room(listing, orders, as_of, found.room)
    and is_right_judge(listing, orders, as_of, found.judge)
}

// Returns the setting as it was known at the end of the day `as_of`.
pub fn setting(listing: Listing, orders: [Order], as_of: Date) -> Setting {
  proved require targets_are_above(orders)
  claim never panics
  claim terminates
  claim is_right_date(listing, orders, as_of, result.date)
  claim is_right_room(listing, orders, as_of, result.room)
  claim is_right_judge(listing, orders, as_of, result.judge)

  // Nobody is called to court before the date that they were first given.
  claim result.date.value >= listing.date

  status = statuses(orders, as_of)
  var date = Sourced { value: listing.date }
  var room = Sourced { value: listing.room }
  var judge = Sourced { value: listing.judge }
  for at, order in orders {
    if status[at] is not :in_force { continue }
    match order.action {
      :adjourn(value) => if value > date.value { date = Sourced { value, source: at } }
      :room(value) => if replaces(orders, at, room.source) { room = Sourced { value, source: at } }
      :judge(value) => if replaces(orders, at, judge.source) {
        judge = Sourced { value, source: at }
      }
      :vacate(_) => {}
    }
  }

  Setting { date, room, judge }
}

// Whether the order at `at` replaces one above it in the file. On the same day, it does.
fn replaces(orders: [Order], at: Size, above: Size?) -> Bool {
  rival = above else return true
  orders[at].entered >= orders[rival].entered
}
