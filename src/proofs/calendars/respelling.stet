// How an order spells its case or its target changes no history, and no line's verdict.
part of calendars

// Whether the lines are the same, except for how an order spells its case or its target.
spec fn is_respelled(a: Line, b: Line) -> Bool {
  if a is :entry(x) and x.body is :order(p) and b is :entry(y) and y.body is :order(q) {
    names.are_same(x.case_name, y.case_name)
      and p.name == q.name
      and p.entered == q.entered
      and match p.action {
        :vacate(target) => q.action is :vacate(other) and names.are_same(target, other)
        else => p.action == q.action
      }
  } else {
    a == b
  }
}

pub spec fn are_respelled(a: [Line], b: [Line]) -> Bool {
  a.size == b.size and every at, line in a { is_respelled(line, b[at]) }
}

pub proof fn respelled_lines_give_the_same_history(a: [Line], b: [Line], key: names.Key) {
  require are_respelled(a, b)
  claim history_in(a, key) == history_in(b, key)

  if a.size > 0 {
    respelled_lines_give_the_same_history(a[..a.size - 1], b[..b.size - 1], key)
  }
}

pub proof fn respelled_lines_are_judged_alike(a: [Line], b: [Line]) {
  require are_respelled(a, b)
  claim bad_line_numbers(a) == bad_line_numbers(b)

  if a.last() is some(last) {
    (a_above, b_above) = (a[..a.size - 1], b[..b.size - 1])
    respelled_lines_are_judged_alike(a_above, b_above)
    if last is :entry(entry) {
      respelled_lines_give_the_same_history(a_above, b_above, names.key_of(entry.case_name))
    }
  }
}
