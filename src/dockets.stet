// A docket is one case's listing and orders. It refuses an entry that doesn't fit those before it.
part proofs/dockets

import time { Date }
import ./entries { WrittenOrder }
import ./hearings { Action, Listing, Order }
import ./names

pub type Docket {
  pub readonly case_name: Text,  // As the listing spells it.
  pub readonly listing: Listing,
  pub readonly orders: List<Order> = [],
  positions: Map<names.Key, Size> = Map(),  // Each order's position, by its name.
}
  claim hearings.targets_are_above(@orders)
  claim have_distinct_names(@orders)
  claim every key, at in @positions { at < @orders.size and names.key_of(@orders[at].name) == key }
  claim every at, order in @orders { @positions.get(names.key_of(order.name)) == at }

  // No listing or adjournment is for a day before it was entered.
  claim @listing.date >= @listing.entered
  claim every order in @orders {
    if order.action is :adjourn(date) { date >= order.entered }
  }

  // No order is dated before its listing, or before what it vacates.
  claim every order in @orders { order.entered >= @listing.entered }
  claim hearings.targets_are_no_later(@orders)

pub type Refusal =
  | name_taken(Text)
  | before_listing(entered: Date)
  | not_later(current: Date)
  | already_past(date: Date, entered: Date)
  | unknown_target(Text)
  | before_target(name: Text, entered: Date)

pub fn Refusal.message(self) -> Text {
  match self {
    :name_taken(name) => "this case already has an order \"{name}\""
    :before_listing(entered) => "the order is dated before its case was listed, on {entered}"
    :not_later(current) => "an adjournment must be to a date after {current}, the hearing's date"
    :already_past(date, entered) =>
      "the hearing's date, {date}, is before the entry's own, {entered}"
    :unknown_target(name) => "this case has no valid order \"{name}\" above this line"
    :before_target(name, entered) =>
      "the order is dated before \"{name}\" was entered, on {entered}"
  }
}

pub fn Docket.new(take case_name: Text, take listing: Listing) -> Docket {
  if listing.date < listing.entered { fail Refusal.already_past(listing.date, listing.entered) }
  Docket { case_name, listing }
}

// Whether the clerk's order may follow these. An adjournment is judged by what was known on its own
// date, so appending a line never makes one above it wrong.
pub spec fn fits(listing: Listing, orders: [Order], written: WrittenOrder) -> Bool {
  is_new = every order in orders { not names.are_same(order.name, written.name) }
  is_new and written.entered >= listing.entered and match written.action {
    :adjourn(date) => date >= written.entered
      and date > listing.date
      and every at, order in orders {
        if hearings.is_in_force(orders, written.entered, at) and order.action is :adjourn(to) {
          date > to
        }
      }
    :vacate(name) => any order in orders {
      names.are_same(order.name, name) and order.entered <= written.entered
    }
    :room(_) | :judge(_) => true
  }
}

// Whether `order` says what the clerk wrote, where `above` are the orders before it.
pub spec fn records(order: Order, written: WrittenOrder, above: [Order]) -> Bool {
  order.name == written.name and order.entered == written.entered and match written.action {
    :adjourn(date) => order.action == :adjourn(date)
    :room(room) => order.action == :room(room)
    :judge(judge) => order.action == :judge(judge)
    :vacate(name) =>
      order.action is :vacate(at) and at < above.size and names.are_same(above[at].name, name)
  }
}

// The order that the clerk's becomes. For one that fits, the target is always found.
pub spec fn recorded(above: [Order], written: WrittenOrder) -> Order {
  action: Action = match written.action {
    :adjourn(date) => :adjourn(date)
    :room(room) => :room(room)
    :judge(judge) => :judge(judge)
    :vacate(name) => {
      target = above.find_where(order => names.are_same(order.name, name)) else 0
      :vacate(Size.of(target) else 0)
    }
  }

  Order { name: written.name, entered: written.entered, action }
}

pub fn Docket.add(edit self, written: WrittenOrder) {
  claim succeeds == fits(@listing, old @orders, written)
  claim @case_name == old @case_name and @listing == old @listing
  claim if fails { @orders == old @orders }
  claim if succeeds {
    @orders.last() is some(added)
      and @orders == old @orders + [added]
      and records(added, written, old @orders)
      and added == recorded(old @orders, written)
  }

  key = names.key(written.name)
  if @positions.has(key) { fail Refusal.name_taken(written.name) }
  if written.entered < @listing.entered { fail Refusal.before_listing(@listing.entered) }
  action = @checked_action(written)

  @positions[key] = @orders.size
  @orders.push(Order { name: written.name, entered: written.entered, action })
}

fn Docket.checked_action(self, written: WrittenOrder) -> Action {
  match written.action {
    :adjourn(date) => {
      current = hearings.setting(@listing, @orders, written.entered).date.value
      if date <= current { fail Refusal.not_later(current) }
      if date < written.entered { fail Refusal.already_past(date, written.entered) }
      :adjourn(date)
    }
    :room(room) => :room(room)
    :judge(judge) => :judge(judge)
    :vacate(name) => {
      target = @positions.get(names.key(name)) else fail Refusal.unknown_target(name)
      entered = @orders[target].entered
      if written.entered < entered { fail Refusal.before_target(name, entered) }
      :vacate(target)
    }
  }
}
