// Compares the whole printed calendar with a slow model, which calls none of the program's code.
import tasks
import ./helpers { Spelling, january, march }

// By their bytes, these sort differently than they would by number, or with case ignored.
table Case | label: Str {
  a        | "b"
  b        | "C9"
  c        | "C10"
}

// These have few values, so that ties and backdated orders are common.
type Day = Int where 1 <= it <= 5
type Kind = adjourn | room | judge | vacate

// An order's name is its position in the list of steps. `value` is the day in March, the number of
// the room or the judge, or how many of the case's orders back the target is. `spelling` is how the
// order writes its case and its target, and the model's tables never look at it.
data Step { of: Case, day: Day, kind: Kind, value: Day, spelling: Spelling }
data Filed { name: Int, of: Case, day: Int, kind: Kind, value: Int, spelling: Spelling }

// Each case has its own room and judge. It's listed on a day in January, for a day in March.
type EarlyDay = Int where 1 <= it <= 2
data Listed { on: EarlyDay, date: EarlyDay }
data Listings { by_case: [Listed; 3] }

fn Listings.get(self, of: Case) -> Listed { @by_case[Int(of)] }

// Turns any steps into a valid file's orders, by leaving out those that the grammar forbids.
fn file_orders(listings: Listings, steps: [Step]) -> List<Filed> {
  var filed = List<Filed>()
  for name, step in steps {
    var order = Filed {
      name,
      of: step.of,
      day: step.day,
      kind: step.kind,
      value: step.value,
      spelling: step.spelling,
    }

    if step.day < listings.get(step.of).on { continue }
    if step.kind is :adjourn {
      current =
        deciding(known(filed, step.of, step.day), :adjourn)?.value else listings.get(step.of).date
      if step.value <= current { continue }
    }

    if step.kind is :vacate {
      above = known(filed, step.of, step.day).reversed()
      if above.is_empty() { continue }
      order.value = above[(step.value - 1) % above.size].name
    }

    filed.push(order)
  }

  filed
}

// Each listing is just above its case's first order, or else at the end.
fn file_text(listings: Listings, filed: [Filed], cases: [Case]) -> Text {
  var text = "", unlisted = copy cases
  for order in filed {
    if unlisted.find(order.of) is some(at) { text.add(listing_text(listings, unlisted.remove(at))) }
    case_name = order.spelling.apply(order.of.label)
    value = match order.kind {
      :adjourn => "{march(order.value)}"
      :room | :judge => "{order.value}"
      :vacate => order.spelling.apply("{order.value}")
    }

    text.add("{january(order.day)} | {case_name} | {order.name} | {order.kind.name} | {value}\n")
  }

  for of in unlisted { text.add(listing_text(listings, of)) }
  text
}

fn listing_text(listings: Listings, of: Case) -> Text {
  Listed { on, date } = listings.get(of)
  "{january(on)} | {of.label} | listing | {march(date)} | R{of.name} | J{of.name}\n"
}

fn known(filed: [Filed], of: Case, day: Int) -> List<Filed> {
  filed.filter(order => order.of == of and order.day <= day)
}

fn canceled_by(orders: [Filed], order: Filed) -> Int? {
  orders.last_where(other => {
    other.kind is :vacate and other.value == order.name and canceled_by(orders, other) is none
  })?.name
}

fn deciding(orders: [Filed], kind: Kind) -> Filed? {
  remaining = orders.filter(order => order.kind == kind and canceled_by(orders, order) is none)
  if kind is :adjourn { return remaining.max_by(order => (order.value, -order.name)) }
  remaining.max_by(order => (order.day, order.name))
}

fn model_source(order: Filed?) -> Text { order.map(found => "{found.name}") else "listing" }

fn model_hearing(listings: Listings, of: Case, orders: [Filed]) -> Text {
  date = deciding(orders, :adjourn)
  room = deciding(orders, :room)
  judge = deciding(orders, :judge)
  room_name = room.map(order => "{order.value}") else "R{of.name}"
  judge_name = judge.map(order => "{order.value}") else "J{of.name}"
  "{march(date?.value else listings.get(of).date)} {of.label} {room_name} {judge_name} "
    + "{model_source(date)} {model_source(room)} {model_source(judge)}"
}

fn model_order(orders: [Filed], order: Filed) -> Text {
  value = if order.kind is :adjourn { "to {march(order.value)}" } else { "{order.value}" }
  status: Text = if canceled_by(orders, order) is some(name) {
    "vacated by {name}"
  } else if order.kind is :vacate or deciding(orders, order.kind) == order {
    "in force"
  } else {
    "superseded"
  }

  "{order.of.label} {order.name} {january(order.day)} {order.kind.name} {value} {status}"
}

// The lines of the calendar, with one space between words.
fn model(listings: Listings, filed: [Filed], day: Int) -> List<Text> {
  cases = Case.all
    .filter(of => listings.get(of).on <= day)
    .sorted_by(of => model_hearing(listings, of, known(filed, of, day)))
  var lines: List<Text> = ["Hearing calendar as known on {january(day)}", ""]
  if cases.is_empty() { return lines + ["No hearings were listed."] }
  lines.push("Date Case Room Judge Date from Room from Judge from")
  for of in cases {
    lines.push(model_hearing(listings, of, known(filed, of, day)))
  }

  if filed.any(order => order.day <= day) { lines.append(["", "Case Order Entered Action Status"]) }
  for of in cases {
    orders = known(filed, of, day)
    for order in orders { lines.push(model_order(orders, order)) }
  }

  lines
}

fn printed(file: [u8], day: Int) -> Text { render(calendars.parse(file), january(day)) }

test "matches the model on every day" (listings: Listings, steps: List<Step>) {
  filed = file_orders(listings, steps)
  for day in 1..=5 {
    lines = printed(file_text(listings, filed, Case.all), day)
      .lines()
      .map(line => line.words().list().join(" "))
    expect lines == model(listings, filed, day)
  }
}

test "deleting all that was entered after a day doesn't change that day's calendar" (
  listings: Listings,
  steps: List<Step>,
) {
  filed = file_orders(listings, steps)
  for day in 1..=5 {
    cases = Case.all.filter(of => listings.get(of).on <= day)
    earlier = filed.filter(order => order.day <= day)
    expect printed(file_text(listings, filed, Case.all), day)
      == printed(file_text(listings, earlier, cases), day)
  }
}

test "a damaged file is printed or rejected, with no panic or hang" (position: u16, new_byte: u8?) {
  var file = copy """
    # Each kind of line
    2027-01-01 | A | listing | 2027-03-01 | 4 | Inés
    2027-01-02 | A | 1 | adjourn | 2027-03-09
    2027-01-03 | A | 2 | room | 7
    2027-01-03 | A | 3 | judge | Bell
    2027-01-04 | A | 4 | vacate | 1
    2027-01-05 | A | 5 | vacate | 4
    """.bytes
  at = Int(position) % file.size
  if new_byte is some(byte) { file[at] = byte } else { file.truncate(at) }
  damaged_line = file[..at].count(byte => byte == '\n') + 1
  tasks.isolated(limits: tasks.Limits { cpu: :total(1s), memory: 1 << 28 }, () => {
    _ = printed(file, 31) catch rejected { expect rejected.mistakes[0].line_number >= damaged_line }
  })
}
