import ./helpers { january, march }

fn order(day: Int, action: Action) -> Order { Order { name: "O", entered: january(day), action } }

// The setting on a day in January, of a case that's listed for March 1 in room 4 before Ames.
fn known_on(day: Int, orders: [Order]) -> Setting {
  listing = Listing { entered: january(1), date: march(1), room: "4", judge: "Ames" }
  setting(listing, orders, january(day))
}

test "with no orders, the listing gives the setting" {
  expect known_on(1, []) == Setting {
    date: Sourced { value: march(1) },
    room: Sourced { value: "4" },
    judge: Sourced { value: "Ames" },
  }
}

test "each order changes its own part, from the day that it's entered" {
  orders = [order(2, :adjourn(march(9))), order(3, :room("7")), order(4, :judge("Bell"))]
  expect known_on(1, orders) == known_on(1, [])
  expect known_on(3, orders) == Setting {
    date: Sourced { value: march(9), source: 0 },
    room: Sourced { value: "7", source: 1 },
    judge: Sourced { value: "Ames" },
  }

  expect known_on(4, orders).judge == Sourced { value: "Bell", source: 2 }
}

test "of two orders on one day, the lower in the file wins" {
  expect known_on(2, [order(2, :room("7")), order(2, :room("5"))]).room.value == "5"
}

test "a backdated order counts from its own date" {
  orders = [order(9, :judge("Bell")), order(5, :judge("Cruz"))]
  expect known_on(5, orders).judge.value == "Cruz"
  expect known_on(9, orders).judge.value == "Bell"
}

test "vacating an adjournment keeps a later change of room" {
  orders = [order(2, :adjourn(march(9))), order(3, :room("7")), order(4, :vacate(0))]
  expect known_on(3, orders).date == Sourced { value: march(9), source: 0 }
  expect known_on(4, orders).date == Sourced { value: march(1) }
  expect known_on(4, orders).room == Sourced { value: "7", source: 1 }
}

test "vacating one of two adjournments leaves the other" {
  first = order(2, :adjourn(march(9)))
  second = order(3, :adjourn(march(20)))
  expect known_on(4, [first, second, order(4, :vacate(0))]).date.value == march(20)
  expect known_on(4, [first, second, order(4, :vacate(1))]).date.value == march(9)
}

test "each link in a chain of cancellations undoes the one before" {
  orders = [
    order(2, :adjourn(march(9))),
    order(3, :vacate(0)),
    order(4, :vacate(1)),
    order(5, :vacate(2)),
  ]
  expect known_on(3, orders).date.value == march(1)
  expect known_on(4, orders).date == Sourced { value: march(9), source: 0 }
  expect known_on(5, orders).date.value == march(1)
  expect statuses(orders, january(4)) == [:in_force, :vacated(2), :in_force, :not_yet_entered]
}

test "an order that's vacated twice returns only when both cancellations are vacated" {
  orders = [
    order(2, :room("7")),
    order(3, :vacate(0)),
    order(4, :vacate(0)),
    order(5, :vacate(2)),
    order(6, :vacate(1)),
  ]
  expect known_on(5, orders).room.value == "4"
  expect known_on(6, orders).room.value == "7"
}

test "of two adjournments in force, the one to the later date holds" {
  orders = [
    order(2, :adjourn(march(20))),
    order(3, :vacate(0)),
    order(4, :adjourn(march(9))),
    order(5, :vacate(1)),
  ]
  expect known_on(4, orders).date.value == march(9)
  expect known_on(5, orders).date == Sourced { value: march(20), source: 0 }
}
