// Sets of days, whose cost depends on how many stretches they have and not on how long those are.
import time { Date }

// `edges` has the first day of each stretch and the day after its last, from latest to earliest.
// The latest stretch may have no end.
pub type DaySet { edges: List<Date> = [] }

pub fn empty() -> DaySet { DaySet {} }

// Every day from `first` on, but for those in `except`, which has none before `first`. This takes
// constant time.
pub fn from(first: Date, take except: DaySet = DaySet {}) -> DaySet {
  var edges = take except.edges
  if edges.last() == first { _ = edges.pop() } else { edges.push(first) }
  DaySet { edges }
}

pub fn DaySet.is_empty(self) -> Bool { @edges.is_empty() }

// The latest day up to `limit` on which a stretch begins, or that comes just after one.
pub fn DaySet.last_edge(self, limit: Date) -> Date? { @edges.first_where(edge => edge <= limit) }

pub fn DaySet.union(take self, take other: DaySet) -> DaySet { combine(self, other, :either) }
pub fn DaySet.intersection(take self, take other: DaySet) -> DaySet { combine(self, other, :both) }

pub fn DaySet.difference(take self, take other: DaySet) -> DaySet {
  combine(self, other, :only_first)
}

type Rule = either | both | only_first

fn Rule.keeps(self, in_first: Bool, in_second: Bool) -> Bool {
  match self {
    :either => in_first or in_second
    :both => in_first and in_second
    :only_first => in_first and not in_second
  }
}

// Goes from the earliest edge only as far as both sets have any, so that adding a few early days to
// a long set is quick.
fn combine(take a: DaySet, take b: DaySet, rule: Rule) -> DaySet {
  var first = take a.edges, second = take b.edges, passed = List<Date>()
  var in_first = false, in_second = false
  while first.last() is some(x) and second.last() is some(y) {
    day = min(x, y)
    was_kept = rule.keeps(in_first, in_second)
    if x == day {
      _ = first.pop()
      in_first = not in_first
    }

    if y == day {
      _ = second.pop()
      in_second = not in_second
    }

    if rule.keeps(in_first, in_second) != was_kept { passed.push(day) }
  }

  // One set never changes again, so either all of the other's edges count, or none does.
  is_kept = rule.keeps(in_first, in_second)
  if rule.keeps(not in_first, in_second) == is_kept { first.clear() }
  if rule.keeps(in_first, not in_second) == is_kept { second.clear() }
  var edges = if first.is_empty() { second } else { first }
  passed.reverse()
  edges.append(passed)
  DaySet { edges }
}

// Joins halves, since adding one set at a time would copy the total for each.
pub fn union_of(take sets: List<DaySet>) -> DaySet {
  if sets.size <= 1 { return sets.pop() else empty() }
  second_half = sets.split_off(sets.size / 2)
  union_of(sets).union(union_of(second_half))
}

// A yes or a no, which holds on its days unless a layer of a higher rank has that day too.
pub data Layer { rank: (Date, Int), days: DaySet, is_yes: Bool }

// The days on which the highest layer says yes.
pub fn yes_days(take layers: List<Layer>) -> DaySet {
  layers.sort_by(layer => layer.rank)
  flatten(layers).yes
}

data Flattened { covered: DaySet, yes: DaySet }

fn flatten(layers: [Layer]) -> Flattened {
  match layers {
    [] => Flattened { covered: empty(), yes: empty() }
    [only] => Flattened { covered: only.days, yes: if only.is_yes { only.days } else { empty() } }
    else => {
      low = flatten(layers[..layers.size / 2])
      high = flatten(layers[layers.size / 2..])
      yes = high.yes.union(low.yes.difference(high.covered))
      Flattened { covered: high.covered.union(low.covered), yes }
    }
  }
}
