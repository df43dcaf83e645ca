// Works out one case's setting from its listing and its orders.
import time { Date }

pub data Listing { entered: Date, date: Date, room: Text, judge: Text }

// `vacate` holds the position of its target among the case's orders.
pub type Action = adjourn(Date) | room(Text) | judge(Text) | vacate(Size)

// A case's orders are kept in the file's order, which needn't be the order of their dates.
pub data Order { name: Text, entered: Date, action: Action }

// `source` is the position of the order that gave the value, or none if the listing did.
pub data Sourced<T> { value: T, source: Size? = none }

pub data Setting { date: Sourced<Date>, room: Sourced<Text>, judge: Sourced<Text> }

pub type Status = not_yet_entered | in_force | vacated(by: Size)

// Returns each order's status at the end of the day `as_of`.
pub fn statuses(orders: [Order], as_of: Date) -> List<Status> {
  var found: List<Status> =
    orders.map(order => if order.entered <= as_of { :in_force } else { :not_yet_entered })

  // An order is only vacated from below, so going upward, its status is final when we reach it.
  for at, order in reverse orders {
    if found[at] is :in_force and order.action is :vacate(target) and found[target] is :in_force {
      found[target] = :vacated(at)
    }
  }

  found
}

// Returns the setting as it was known at the end of the day `as_of`.
pub fn setting(listing: Listing, orders: [Order], as_of: Date) -> Setting {
  status = statuses(orders, as_of)
  var date = Sourced { value: listing.date }
  var room = Sourced { value: listing.room }
  var judge = Sourced { value: listing.judge }
  for at, order in orders {
    if status[at] is not :in_force { continue }
    match order.action {
      :adjourn(value) => if value > date.value { date = Sourced { value, source: at } }
      :room(value) => if replaces(orders, at, room.source) { room = Sourced { value, source: at } }
      :judge(value) => if replaces(orders, at, judge.source) {
        judge = Sourced { value, source: at }
      }
      :vacate(_) => {}
    }
  }

  Setting { date, room, judge }
}

// Whether the order at `at` replaces one above it in the file. On the same day, it does.
fn replaces(orders: [Order], at: Size, above: Size?) -> Bool {
  rival = above else return true
  orders[at].entered >= orders[rival].entered
}
