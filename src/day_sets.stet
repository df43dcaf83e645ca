// Sets of days, whose cost depends on how many stretches they have and not on how long those are.
import time { Date }

// `edges` has the first day of each stretch and the day after its last, from latest to earliest.
// The latest stretch may have no end.
pub type DaySet { edges: List<Date> = [] }

pub fn empty() -> DaySet { DaySet {} }

// Every day from `first` on, but for those in `except`, which has none before `first`. This takes
// constant time.
pub fn from(first: Date, take except: DaySet = DaySet {}) -> DaySet {
  var edges = take except.edges
  if edges.last() == first { _ = edges.pop() } else { edges.push(first) }
  DaySet { edges }
}

pub fn DaySet.is_empty(self) -> Bool { @edges.is_empty() }

// The latest day up to `limit` on which a stretch begins, or that comes just after one.
pub fn DaySet.last_edge(self, limit: Date) -> Date? { @edges.first_where(edge => edge <= limit) }

pub fn DaySet.union(self, other: DaySet) -> DaySet { combine(self, other, :either) }
pub fn DaySet.intersection(self, other: DaySet) -> DaySet { combine(self, other, :both) }
pub fn DaySet.difference(self, other: DaySet) -> DaySet { combine(self, other, :only_first) }

type Rule = either | both | only_first

fn Rule.keeps(self, in_first: Bool, in_second: Bool) -> Bool {
  match self {
    :either => in_first or in_second
    :both => in_first and in_second
    :only_first => in_first and not in_second
  }
}

fn combine(a: DaySet, b: DaySet, rule: Rule) -> DaySet {
  var edges = List<Date>(), i = a.edges.size, j = b.edges.size
  var in_a = false, in_b = false
  while i > 0 or j > 0 {
    is_a_next = j == 0 or (i > 0 and a.edges[i - 1] <= b.edges[j - 1])
    day = if is_a_next { a.edges[i - 1] } else { b.edges[j - 1] }
    was_kept = rule.keeps(in_a, in_b)
    if is_a_next {
      i -= 1
      in_a = not in_a
    }

    if j > 0 and b.edges[j - 1] == day {
      j -= 1
      in_b = not in_b
    }

    if rule.keeps(in_a, in_b) != was_kept { edges.push(day) }
  }

  edges.reverse()
  DaySet { edges }
}

// Joins halves, since adding one set at a time would copy the total for each.
pub fn union_of(take sets: List<DaySet>) -> DaySet {
  if sets.size <= 1 { return sets.pop() else empty() }
  second_half = sets.split_off(sets.size / 2)
  union_of(sets).union(union_of(second_half))
}

// A yes or a no, which holds on its days unless a layer of a higher rank has that day too.
pub data Layer { rank: (Date, Int), days: DaySet, is_yes: Bool }

// The days on which the highest layer says yes.
pub fn yes_days(take layers: List<Layer>) -> DaySet {
  layers.sort_by(layer => layer.rank)
  flatten(layers).yes
}

data Flattened { covered: DaySet, yes: DaySet }

fn flatten(layers: [Layer]) -> Flattened {
  match layers {
    [] => Flattened { covered: empty(), yes: empty() }
    [only] => Flattened { covered: only.days, yes: if only.is_yes { only.days } else { empty() } }
    else => {
      (low, high) = (flatten(layers[..layers.size / 2]), flatten(layers[layers.size / 2..]))
      Flattened {
        covered: high.covered.union(low.covered),
        yes: high.yes.union(low.yes.difference(high.covered)),
      }
    }
  }
}
