// Sets of days, whose cost depends on how many stretches they have and not on how long those are.
part proofs/day_sets

import time { Date }

// `edges` has the first day of each stretch and the day after its last, from latest to earliest.
// The latest stretch may have no end.
pub type DaySet { edges: List<Date> = [] }
  claim descend(@edges)

pub spec fn DaySet.has(self, day: Date) -> Bool { is_inside(@edges, day) }

pub fn empty() -> DaySet {
  claim every day: Date { not result.has(day) }

  DaySet {}
}

// Every day from `first` on, but for those in `except`, which has none before `first`. This takes
// constant time.
pub fn from(first: Date, take except: DaySet = DaySet {}) -> DaySet {
  proved require every day: Date {
    if except.has(day) { day >= first }
  }

  claim every day: Date {
    result.has(day) == (day >= first and not (old except).has(day))
  }

  var edges = take except.edges
  if edges.last() == first { _ = edges.pop() } else { edges.push(first) }
  DaySet { edges }
}

pub fn DaySet.is_empty(self) -> Bool {
  claim if result {
    every day: Date { not @has(day) }
  }

  @edges.is_empty()
}

// The latest day up to `limit` on which a stretch begins, or that comes just after one.
pub fn DaySet.last_edge(self, limit: Date) -> Date? {
  claim if result is some(edge) { edge <= limit }
  claim every day: Date {
    if result is some(edge) {
      (if edge <= day <= limit { @has(day) == @has(limit) })
        and (if is_day_before(day, edge) { @has(day) != @has(limit) })
    } else {
      day > limit or not @has(day)
    }
  } by {
    if @edges.find_where(edge => edge <= limit) is some(at) {
      an_edge_starts_a_run(@edges, at, limit, day)
    }
  }

  @edges.first_where(edge => edge <= limit)
}

pub spec fn is_day_before(day: Date, next: Date) -> Bool {
  time.epoch_day(day) + 1 == time.epoch_day(next)
}

pub fn DaySet.union(take self, take other: DaySet) -> DaySet {
  claim every day: Date {
    result.has(day) == ((old self).has(day) or (old other).has(day))
  }

  combine(self, other, :either)
}

pub fn DaySet.intersection(take self, take other: DaySet) -> DaySet {
  claim every day: Date {
    result.has(day) == ((old self).has(day) and (old other).has(day))
  }

  combine(self, other, :both)
}

pub fn DaySet.difference(take self, take other: DaySet) -> DaySet {
  claim every day: Date {
    result.has(day) == ((old self).has(day) and not (old other).has(day))
  }

  combine(self, other, :only_first)
}

type Rule = either | both | only_first

fn Rule.keeps(self, in_first: Bool, in_second: Bool) -> Bool {
  match self {
    :either => in_first or in_second
    :both => in_first and in_second
    :only_first => in_first and not in_second
  }
}

// Goes from the earliest edge only as far as both sets have any, so that adding a few early days to
// a long set is quick.
fn combine(take a: DaySet, take b: DaySet, rule: Rule) -> DaySet {
  claim every day: Date {
    result.has(day) == rule.keeps((old a).has(day), (old b).has(day))
  }

  var first = take a.edges, second = take b.edges, passed = List<Date>()
  var in_first = false, in_second = false
  while first.last() is some(x) and second.last() is some(y) {
    invariant descend(first) and descend(second) and ascend(passed)
    invariant every edge in passed {
      (every later in first { edge < later }) and every later in second { edge < later }
    }

    invariant every any_day: Date {
      rule.keeps((old a).has(any_day), (old b).has(any_day))
        == (is_inside(passed, any_day)
          != (rule.keeps(in_first, in_second) != rule.keeps(
            in_first != is_inside(first, any_day),
            in_second != is_inside(second, any_day),
          )))
    }

    day = min(x, y)
    was_kept = rule.keeps(in_first, in_second)
    if x == day {
      _ = first.pop()
      in_first = not in_first
    }

    if y == day {
      _ = second.pop()
      in_second = not in_second
    }

    if rule.keeps(in_first, in_second) != was_kept { passed.push(day) }
  }

  // One set never changes again, so either all of the other's edges count, or none does.
  is_kept = rule.keeps(in_first, in_second)
  if rule.keeps(not in_first, in_second) == is_kept { first.clear() }
  if rule.keeps(in_first, not in_second) == is_kept { second.clear() }
  var edges = if first.is_empty() { second } else { first }
  passed.reverse()
  edges.append(passed)
  DaySet { edges }
}

// Joins halves, since adding one set at a time would copy the total for each.
pub fn union_of(take sets: List<DaySet>) -> DaySet {
  claim every day: Date {
    result.has(day) == any set in old sets { set.has(day) }
  }

  if sets.size <= 1 { return sets.pop() else empty() }
  second_half = sets.split_off(sets.size / 2)
  union_of(sets).union(union_of(second_half))
}

// A yes or a no, which holds on its days unless a layer of a higher rank has that day too.
pub data Layer { rank: (Date, Int), days: DaySet, is_yes: Bool }

// Whether `layer` has this day, and outranks each layer that has it and says otherwise.
pub spec fn decides(layers: [Layer], layer: Layer, day: Date) -> Bool {
  layer.days.has(day) and every other in layers {
    if other.days.has(day) and other.is_yes != layer.is_yes { other.rank < layer.rank }
  }
}

// The days on which the highest layer says yes.
pub fn yes_days(take layers: List<Layer>) -> DaySet {
  claim every day: Date {
    every layer in old layers {
      if decides(old layers, layer, day) { result.has(day) == layer.is_yes }
    }
  }

  layers.sort_by(layer => layer.rank)
  flatten(layers).yes
}

data Flattened { covered: DaySet, yes: DaySet }

fn flatten(layers: [Layer]) -> Flattened {
  claim every day: Date {
    result.covered.has(day) == any layer in layers { layer.days.has(day) }
  }

  claim every day: Date {
    if result.yes.has(day) { result.covered.has(day) }
  }

  claim every day: Date {
    if result.covered.has(day) {
      any at, layer in layers {
        layer.days.has(day)
          and layer.is_yes == result.yes.has(day)
          and every above in at + 1..layers.size { not layers[above].days.has(day) }
      }
    }
  }

  match layers {
    [] => Flattened { covered: empty(), yes: empty() }
    [only] => Flattened { covered: only.days, yes: if only.is_yes { only.days } else { empty() } }
    else => {
      low = flatten(layers[..layers.size / 2])
      high = flatten(layers[layers.size / 2..])
      yes = high.yes.union(low.yes.difference(high.covered))
      Flattened { covered: high.covered.union(low.covered), yes }
    }
  }
}
