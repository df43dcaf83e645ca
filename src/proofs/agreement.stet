// Compares two lists of one case's orders, which differ only in orders entered after `as_of`. Those
// may stand anywhere, so an order's position can differ between the lists, but its name doesn't.
part of hearings

// An order's position is a Size, so a lemma that finds one needs the orders to be this few. The
// program's own lists always are, but those that a proof builds have no limit.
pub const max_orders = Size.largest()

// Whether `a[i]` and `b[j]` are the same order, and it was entered by `as_of`.
pub spec fn are_twins(a: [Order], b: [Order], as_of: Date, i: Int, j: Int) -> Bool {
  is_known(a, as_of, i) and is_known(b, as_of, j) and a[i].name == b[j].name
}

pub spec fn say_the_same(a: [Order], b: [Order], as_of: Date, x: Order, y: Order) -> Bool {
  x.entered == y.entered and match x.action {
    :vacate(i) => y.action is :vacate(j) and are_twins(a, b, as_of, i, j)
    else => x.action == y.action
  }
}

// Whether the lists have the same known orders, in the same sequence.
pub spec fn agree(a: [Order], b: [Order], as_of: Date) -> Bool {
  covers_a = every i, order in a {
    if order.entered <= as_of {
      any j in 0..b.size { are_twins(a, b, as_of, i, j) }
    }
  }

  covers_b = every j, order in b {
    if order.entered <= as_of {
      any i in 0..a.size { are_twins(a, b, as_of, i, j) }
    }
  }

  covers_a and covers_b and every i in 0..a.size {
    every j in 0..b.size {
      if are_twins(a, b, as_of, i, j) {
        say_the_same(a, b, as_of, a[i], b[j])
          and split_alike(a, b, as_of, i, j)
          and split_alike(a, b, as_of, i + 1, j + 1)
      }
    }
  }
}

// Whether `a[..a_end]` and `b[..b_end]` hold the same known orders.
pub spec fn split_alike(a: [Order], b: [Order], as_of: Date, a_end: Int, b_end: Int) -> Bool {
  every i in 0..a.size {
    every j in 0..b.size {
      if are_twins(a, b, as_of, i, j) { (i < a_end) == (j < b_end) }
    }
  }
}

pub spec fn are_in_force_alike(a: [Order], b: [Order], as_of: Date, start: Int) -> Bool {
  every i in start..a.size {
    every j in 0..b.size {
      if are_twins(a, b, as_of, i, j) { is_in_force(a, as_of, i) == is_in_force(b, as_of, j) }
    }
  }
}

pub proof fn twins_are_in_force_alike(a: [Order], b: [Order], as_of: Date, start: Size) {
  require agree(a, b, as_of)
  claim are_in_force_alike(a, b, as_of, start)

  decreases a.size - start

  if start < a.size { twins_are_in_force_alike(a, b, as_of, start + 1) }
}

pub spec fn are_twin_sources(a: [Order], b: [Order], as_of: Date, x: Size?, y: Size?) -> Bool {
  if x is some(i) { y is some(j) and are_twins(a, b, as_of, i, j) } else { y is none }
}

// Whether the settings have the same date, room and judge, each from the same order.
pub spec fn are_twin_settings(a: [Order], b: [Order], as_of: Date, x: Setting, y: Setting) -> Bool {
  (x.date.value, x.room.value, x.judge.value) == (y.date.value, y.room.value, y.judge.value)
    and are_twin_sources(a, b, as_of, x.date.source, y.date.source)
    and are_twin_sources(a, b, as_of, x.room.source, y.room.source)
    and are_twin_sources(a, b, as_of, x.judge.source, y.judge.source)
}

pub proof fn agreeing_orders_give_twin_settings(
  listing: Listing,
  a: [Order],
  b: [Order],
  as_of: Date,
  x: Setting,
  y: Setting,
) {
  require agree(a, b, as_of), is_right(listing, a, as_of, x), is_right(listing, b, as_of, y)
  claim are_twin_settings(a, b, as_of, x, y)

  twins_are_in_force_alike(a, b, as_of, 0)
  prove x.date.value == y.date.value and are_twin_sources(a, b, as_of, x.date.source, y.date.source)
  prove x.room.value == y.room.value and are_twin_sources(a, b, as_of, x.room.source, y.room.source)
  prove x.judge.value == y.judge.value
    and are_twin_sources(a, b, as_of, x.judge.source, y.judge.source)
}

pub proof fn agreement_holds_on_earlier_days(a: [Order], b: [Order], as_of: Date, day: Date) {
  require agree(a, b, as_of), targets_are_no_later(a), day <= as_of
  claim agree(a, b, day)

  prove every i in 0..a.size {
    every j in 0..b.size {
      are_twins(a, b, day, i, j) == (are_twins(a, b, as_of, i, j) and a[i].entered <= day)
    }
  }
}

spec fn twin_source(a: [Order], b: [Order], as_of: Date, source: Size?) -> Size? {
  order = try a.get(try source)
  Size.of(try b.find_where(other => other.name == order.name and other.entered <= as_of))
}

// A setting that's right for one list has a twin that's right for the other.
pub proof fn a_right_setting_has_a_twin(
  listing: Listing,
  a: [Order],
  b: [Order],
  as_of: Date,
  x: Setting,
) {
  require agree(a, b, as_of), is_right(listing, a, as_of, x), b.size <= max_orders
  claim any y: Setting {
    is_right(listing, b, as_of, y) and are_twin_settings(a, b, as_of, x, y)
  }

  twins_are_in_force_alike(a, b, as_of, 0)
  y = Setting {
    date: Sourced { value: x.date.value, source: twin_source(a, b, as_of, x.date.source) },
    room: Sourced { value: x.room.value, source: twin_source(a, b, as_of, x.room.source) },
    judge: Sourced { value: x.judge.value, source: twin_source(a, b, as_of, x.judge.source) },
  }

  prove are_twin_settings(a, b, as_of, x, y)

  // The twin's date is right, since twins are in force alike.
  prove is_right_date(listing, b, as_of, y.date)

  // So is the room.
  prove is_right_room(listing, b, as_of, y.room)

  // With the judge, all three parts are right.
  prove is_right_judge(listing, b, as_of, y.judge)
}

pub proof fn agreeing_orders_have_the_same_names_on_a_day(
  a: [Order],
  b: [Order],
  as_of: Date,
  day: Date,
  a_end: Size,
  b_end: Size,
) {
  require agree(a, b, as_of), day <= as_of, a_end <= a.size, b_end <= b.size
  require split_alike(a, b, as_of, a_end, b_end)
  claim a[..a_end].filter(order => order.entered == day).map(order => order.name)
    == b[..b_end].filter(order => order.entered == day).map(order => order.name)

  decreases a_end + b_end

  if a_end > 0 and a[a_end - 1].entered > as_of {
    agreeing_orders_have_the_same_names_on_a_day(a, b, as_of, day, a_end - 1, b_end)
  } else if b_end > 0 and b[b_end - 1].entered > as_of {
    agreeing_orders_have_the_same_names_on_a_day(a, b, as_of, day, a_end, b_end - 1)
  } else if a_end > 0 and b_end > 0 {
    prove are_twins(a, b, as_of, a_end - 1, b_end - 1)
    agreeing_orders_have_the_same_names_on_a_day(a, b, as_of, day, a_end - 1, b_end - 1)
  }
}
