// A docket is one case's listing and orders. It refuses an order that doesn't fit those before it.
import time { Date }
import ./entries { WrittenOrder }
import ./hearings { Action, Listing, Order }

pub type Docket {
  pub readonly listing: Listing,
  pub readonly orders: List<Order> = [],
  positions: Map<Text, Size> = Map(),  // Each order's position, by its name.
}
  claim hearings.targets_are_above(@orders)
  claim every name, at in @positions { at < @orders.size and @orders[at].name == name }

pub type Refusal =
  | name_taken(Text)
  | before_listing(entered: Date)
  | not_later(current: Date)
  | unknown_target(Text)
  | before_target(name: Text, entered: Date)

pub fn Refusal.message(self) -> Text {
  match self {
    :name_taken(name) => "this case already has an order \"{name}\""
    :before_listing(entered) => "the order is dated before its case was listed, on {entered}"
    :not_later(current) => "an adjournment must be to a date after {current}, the hearing's date"
    :unknown_target(name) => "this case has no valid order \"{name}\" above this line"
    :before_target(name, entered) =>
      "the order is dated before \"{name}\" was entered, on {entered}"
  }
}

pub fn Docket.new(take listing: Listing) -> Docket { Docket { listing } }

pub fn Docket.add(edit self, written: WrittenOrder) {
  if @positions.has(written.name) { fail Refusal.name_taken(written.name) }
  if written.entered < @listing.entered { fail Refusal.before_listing(@listing.entered) }
  action = @checked_action(written)

  @positions[written.name] = @orders.size
  @orders.push(Order { name: written.name, entered: written.entered, action })
}

fn Docket.checked_action(self, written: WrittenOrder) -> Action {
  match written.action {
    :adjourn(date) => {
      current = hearings.setting(@listing, @orders, written.entered).date.value
      if date <= current { fail Refusal.not_later(current) }
      :adjourn(date)
    }
    :room(room) => :room(room)
    :judge(judge) => :judge(judge)
    :vacate(name) => {
      target = @positions.get(name) else fail Refusal.unknown_target(name)
      entered = @orders[target].entered
      if written.entered < entered { fail Refusal.before_target(name, entered) }
      :vacate(target)
    }
  }
}
