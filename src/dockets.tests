import ./entries { WrittenAction }
import ./helpers { january, march }

fn order(name: Str, day: Int, action: WrittenAction) -> WrittenOrder {
  WrittenOrder { name, entered: january(day), action }
}

// A case that was listed on January 4 for March 1, and adjourned on January 10 to March 20.
fn adjourned() -> Docket {
  var docket =
    Docket("C", Listing { entered: january(4), date: march(1), room: "4", judge: "Ames" })
  docket.add(order("A", 10, :adjourn(march(20))))
  docket
}

test "an order can only vacate one that's above it, and not dated after it" {
  var docket = adjourned()
  expect docket.add(order("V", 11, :vacate("B"))) fails :unknown_target("B")
  expect docket.add(order("V", 11, :vacate("V"))) fails :unknown_target("V")
  expect docket.add(order("V", 9, :vacate("A"))) fails :before_target("A", _)
  docket.add(order("V", 10, :vacate("A")))
  expect docket.orders.map(each_order => each_order.action) == [:adjourn(march(20)), :vacate(0)]
}

test "an order needs a new name, and can't be dated before the listing" {
  var docket = adjourned()
  expect docket.add(order("A", 11, :room("7"))) fails :name_taken("A")
  expect docket.add(order("B", 3, :room("7"))) fails :before_listing(_)
  docket.add(order("B", 4, :room("7")))
}

test "an adjournment must move the hearing later" {
  var docket = adjourned()
  expect docket.add(order("B", 11, :adjourn(march(each(9, 20))))) fails :not_later(current)
    and current == march(20)
  docket.add(order("B", 11, :adjourn(march(21))))
}

test "a vacated adjournment doesn't stand in the way of a shorter one" {
  var docket = adjourned()
  docket.add(order("V", 11, :vacate("A")))
  docket.add(order("B", 11, :adjourn(march(9))))
}

test "an adjournment is judged by what was known on its own date" {
  var docket = adjourned()
  docket.add(order("B", 9, :adjourn(march(9))))
}
