// Why the layers of a part decide each day as that day's setting does, and why later entries don't
// change a move.
part of moves

spec fn part_fits(chosen: Choices, part: Part, setting: Setting) -> Bool {
  match part {
    :date => choices.is_among(setting.date.value, chosen.dates)
    :room => choices.is_named(setting.room.value, chosen.room)
    :judge => choices.is_named(setting.judge.value, chosen.judge)
  }
}

spec fn are_days_in_force(orders: [Order], in_force: [DaySet], start: Int) -> Bool {
  in_force.size == orders.size and every at, order in orders {
    if at >= start and order.action is not :vacate(_) {
      every day: Date {
        in_force[at].has(day) == hearings.is_in_force(orders, day, at)
      }
    }
  }
}

spec fn gives(order: Order, part: Part) -> Bool {
  match part {
    :date => order.action is :adjourn(_)
    :room => order.action is :room(_)
    :judge => order.action is :judge(_)
  }
}

spec fn is_listings_layer(listing: Listing, chosen: Choices, part: Part, layer: Layer) -> Bool {
  (every day: Date { layer.days.has(day) == (day >= listing.entered) }) and match part {
    :date => layer.rank == (listing.date, 1)
      and layer.is_yes == choices.is_among(listing.date, chosen.dates)
    :room => layer.rank == (listing.entered, -1)
      and layer.is_yes == choices.is_named(listing.room, chosen.room)
    :judge => layer.rank == (listing.entered, -1)
      and layer.is_yes == choices.is_named(listing.judge, chosen.judge)
  }
}

spec fn is_orders_layer(
  orders: [Order],
  at: Int,
  chosen: Choices,
  part: Part,
  layer: Layer,
) -> Bool {
  order = orders.get(at) else return false
  (day_rank, position) = layer.rank
  gives(order, part)
    and (every day: Date { layer.days.has(day) == hearings.is_in_force(orders, day, at) })
    and match order.action {
      :adjourn(date) => day_rank == date
        and position == -at
        and layer.is_yes == choices.is_among(date, chosen.dates)
      :room(room) => day_rank == order.entered
        and position == at
        and layer.is_yes == choices.is_named(room, chosen.room)
      :judge(judge) => day_rank == order.entered
        and position == at
        and layer.is_yes == choices.is_named(judge, chosen.judge)
      :vacate(_) => false
    }
}

// Whether these are the layers of the listing, and of the orders above `end` that give this part.
spec fn are_layers(docket: Docket, chosen: Choices, part: Part, found: [Layer], end: Int) -> Bool {
  orders = docket.orders
  found.size > 0
    and is_listings_layer(docket.listing, chosen, part, found[0])
    and (every i in 1..found.size {
      any at in 0..end { is_orders_layer(orders, at, chosen, part, found[i]) }
    })
    and every at, order in orders {
      if at < end and gives(order, part) {
        any layer in found { is_orders_layer(orders, at, chosen, part, layer) }
      }
    }
}

proof fn the_source_decides(
  docket: Docket,
  chosen: Choices,
  part: Part,
  found: [Layer],
  day: Date,
  setting: Setting,
) {
  require are_layers(docket, chosen, part, found, docket.orders.size), day >= docket.listing.entered
  require hearings.is_right(docket.listing, docket.orders, day, setting)
  claim any layer in found {
    day_sets.decides(found, layer, day) and layer.is_yes == part_fits(chosen, part, setting)
  }

  source = match part {
    :date => setting.date.source
    :room => setting.room.source
    :judge => setting.judge.source
  }

  if source is some(at) {
    prove every layer in found {
      if is_orders_layer(docket.orders, at, chosen, part, layer) {
        day_sets.decides(found, layer, day) and layer.is_yes == part_fits(chosen, part, setting)
      }
    }
  } else {
    prove day_sets.decides(found, found[0], day)
  }
}

pub spec fn dockets_agree(a: Docket, b: Docket, as_of: Date) -> Bool {
  a.listing == b.listing
    and hearings.agree(a.orders, b.orders, as_of)
    and hearings.agree(b.orders, a.orders, as_of)
}

pub proof fn a_fit_carries_over(a: Docket, b: Docket, chosen: Choices, as_of: Date, day: Date) {
  require dockets_agree(a, b, as_of), day <= as_of, fitted_on(a, chosen, day)
  claim fitted_on(b, chosen, day)

  hearings.agreement_holds_on_earlier_days(a.orders, b.orders, as_of, day)
  prove every setting: Setting {
    if fitted_as(a, chosen, day, setting) { fitted_on(b, chosen, day) }
  } by {
    hearings.a_right_setting_has_a_twin(a.listing, a.orders, b.orders, day, setting)
  }
}

pub spec fn values(setting: Setting) -> (Date, Text, Text) {
  (setting.date.value, setting.room.value, setting.judge.value)
}

pub proof fn agreeing_dockets_move_alike(
  a: Docket,
  b: Docket,
  chosen: Choices,
  as_of: Date,
  x: Move,
  y: Move,
) {
  require dockets_agree(a, b, as_of),
    is_last_move(a, chosen, as_of, x),
    is_last_move(b, chosen, as_of, y)
  claim x.day == y.day and values(x.old_setting) == values(y.old_setting)

  prove every day: Date {
    if day <= as_of { fitted_on(a, chosen, day) == fitted_on(b, chosen, day) }
  } by {
    // A fit carries over in both directions.
    if fitted_on(a, chosen, day) { a_fit_carries_over(a, b, chosen, as_of, day) }
    if fitted_on(b, chosen, day) { a_fit_carries_over(b, a, chosen, as_of, day) }
  }

  prove x.day == y.day
  prove every day: Date {
    if day_sets.is_day_before(day, x.day) { values(x.old_setting) == values(y.old_setting) }
  } by {
    hearings.agreement_holds_on_earlier_days(a.orders, b.orders, as_of, day)
    hearings.agreeing_orders_give_twin_settings(
      a.listing, a.orders, b.orders, day, x.old_setting, y.old_setting,
    )
  }
}
