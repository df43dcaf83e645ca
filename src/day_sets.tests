import ./helpers { january }

// Whether each day from January 1 is in a set. The last stands for all the days after it too.
type Marks = [Bool; 6]

// Each set has just one form, so two that have the same days are equal.
fn set_of(marks: [Bool]) -> DaySet {
  var edges = List<Date>()
  for at, mark in marks {
    if mark != (at > 0 and marks[at - 1]) { edges.insert(0, january(at + 1)) }
  }

  DaySet { edges }
}

fn set_where(is_in: fn(Int) -> Bool) -> DaySet { set_of(List.filled_by(6, is_in)) }

test "two sets combine a day at a time" (a: Marks, b: Marks) {
  expect set_of(a).union(set_of(b)) == set_where(at => a[at] or b[at])
  expect set_of(a).intersection(set_of(b)) == set_where(at => a[at] and b[at])
  expect set_of(a).difference(set_of(b)) == set_where(at => a[at] and not b[at])
}

test "a set can run on from a day, with exceptions" (except: Marks) {
  for first in 0..6 {
    expect from(january(first + 1), set_where(at => at >= first and except[at]))
      == set_where(at => at >= first and not except[at])
  }
}

test "any number of sets are joined" (sets: List<Marks>) {
  expect union_of(sets.map(marks => set_of(marks))) == set_where(at => sets.any(marks => marks[at]))
}

test "the highest layer that has a day decides it" (drafts: List<(u8, Marks, Bool)>) {
  layers = List.filled_by(drafts.size, at => {
    (rank, marks, is_yes) = drafts[at]
    Layer { rank: (january(Int(rank % 4) + 1), at), days: set_of(marks), is_yes }
  })

  expect yes_days(layers) == set_where(day => {
    present = List.filled_by(drafts.size, at => at).filter(at => drafts[at].1[day])
    present.max_by(at => layers[at].rank) is some(top) and layers[top].is_yes
  })
}

test "the last edge is found at or before a day" {
  days = set_of([false, true, true, false])
  expect days.last_edge(january(1)) is none
  expect days.last_edge(january(3)) == january(2)
  expect days.last_edge(january(4)) == january(4)
}
