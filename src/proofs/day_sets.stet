// How a set's edges give its days.
part of day_sets

spec fn descend(edges: [Date]) -> Bool {
  every i, edge in edges {
    every j in i + 1..edges.size { edges[j] < edge }
  }
}

spec fn ascend(edges: [Date]) -> Bool {
  every i, edge in edges {
    every j in i + 1..edges.size { edge < edges[j] }
  }
}

// Each edge that's passed leads into a stretch, or out of one.
spec fn is_inside(edges: [Date], day: Date) -> Bool {
  claim if result {
    any edge in edges { edge <= day }
  }

  edges.count(edge => edge <= day) % 2 == 1
}

proof fn inside_by_position(edges: [Date], day: Date, at: Int) {
  require 0 <= at <= edges.size
  require every i, edge in edges { (edge <= day) == (i >= at) }
  claim edges.count(edge => edge <= day) == edges.size - at

  if edges.size > at { inside_by_position(edges[..edges.size - 1], day, at) }
}

proof fn an_edge_starts_a_run(edges: [Date], at: Int, limit: Date, day: Date) {
  require descend(edges), 0 <= at < edges.size, edges[at] <= limit
  require at == 0 or edges[at - 1] > limit
  claim if edges[at] <= day <= limit { is_inside(edges, day) == is_inside(edges, limit) }
  claim if is_day_before(day, edges[at]) { is_inside(edges, day) != is_inside(edges, limit) }

  inside_by_position(edges, limit, at)
  if is_day_before(day, edges[at]) {
    if at + 1 < edges.size { time.epoch_day_is_monotonic(day, edges[at + 1]) }

    inside_by_position(edges, day, at + 1)
  }
}
