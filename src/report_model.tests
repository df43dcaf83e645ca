// A slow model of README.md's calendars, lists and lookups, and the generated files that it reads.
// It calls none of the program's code.
import ./helpers { Spelling, january, march }

// By their bytes, these sort differently than they would by number, or with case ignored.
pub table Case | label: Str {
  a            | "b"
  b            | "C9"
  c            | "C10"
}

// These have few values, so that ties and backdated orders are common.
pub type Day = Int where 1 <= it <= 5
pub type Kind = adjourn | room | judge | vacate

// An order's name is its position in the list of steps. `value` is the day in March, the number of
// the room or the judge, or how many of the case's orders back the target is. `spelling` is how the
// order writes its case and its target, and the model's tables never look at it.
pub data Step { of: Case, day: Day, kind: Kind, value: Day, spelling: Spelling }
pub data Filed { name: Int, of: Case, day: Int, kind: Kind, value: Int, spelling: Spelling }

// Each case has its own room and judge. It's listed on a day in January, for a day in March.
pub type EarlyDay = Int where 1 <= it <= 2
pub data Listed { on: EarlyDay, date: EarlyDay }
pub data Listings { by_case: [Listed; 3] }

pub fn Listings.get(self, of: Case) -> Listed { @by_case[Int(of)] }

// Turns any steps into a valid file's orders, by leaving out those that the grammar forbids.
pub fn file_orders(listings: Listings, steps: [Step]) -> List<Filed> {
  var filed = List<Filed>()
  for name, step in steps {
    var order = Filed {
      name,
      of: step.of,
      day: step.day,
      kind: step.kind,
      value: step.value,
      spelling: step.spelling,
    }

    if step.day < listings.get(step.of).on { continue }
    if step.kind is :adjourn {
      current =
        deciding(known(filed, step.of, step.day), :adjourn)?.value else listings.get(step.of).date
      if step.value <= current { continue }
    }

    if step.kind is :vacate {
      above = known(filed, step.of, step.day).reversed()
      if above.is_empty() { continue }
      order.value = above[(step.value - 1) % above.size].name
    }

    filed.push(order)
  }

  filed
}

// Each listing is just above its case's first order, or else at the end.
pub fn file_text(listings: Listings, filed: [Filed], cases: [Case] = Case.all) -> Text {
  var text = "", unlisted = copy cases
  for order in filed {
    if unlisted.find(order.of) is some(at) { text.add(listing_text(listings, unlisted.remove(at))) }
    case_name = order.spelling.apply(order.of.label)
    value = match order.kind {
      :adjourn => "{march(order.value)}"
      :room | :judge => "{order.value}"
      :vacate => order.spelling.apply("{order.value}")
    }

    text.add("{january(order.day)} | {case_name} | {order.name} | {order.kind.name} | {value}\n")
  }

  for of in unlisted { text.add(listing_text(listings, of)) }
  text
}

// The file as it would be with nothing that was entered after `day`.
pub fn file_text_up_to(listings: Listings, filed: [Filed], day: Int) -> Text {
  cases = Case.all.filter(of => listings.get(of).on <= day)
  file_text(listings, filed.filter(order => order.day <= day), cases)
}

fn listing_text(listings: Listings, of: Case) -> Text {
  Listed { on, date } = listings.get(of)
  "{january(on)} | {of.label} | listing | {march(date)} | R{of.name} | J{of.name}\n"
}

fn known(filed: [Filed], of: Case, day: Int) -> List<Filed> {
  filed.filter(order => order.of == of and order.day <= day)
}

fn canceled_by(orders: [Filed], order: Filed) -> Int? {
  orders.last_where(other => {
    other.kind is :vacate and other.value == order.name and canceled_by(orders, other) is none
  })?.name
}

fn deciding(orders: [Filed], kind: Kind) -> Filed? {
  remaining = orders.filter(order => order.kind == kind and canceled_by(orders, order) is none)
  if kind is :adjourn { return remaining.max_by(order => (order.value, -order.name)) }
  remaining.max_by(order => (order.day, order.name))
}

fn model_source(order: Filed?) -> Text { order.map(found => "{found.name}") else "listing" }

fn model_hearing(listings: Listings, of: Case, orders: [Filed]) -> Text {
  date = deciding(orders, :adjourn)
  room = deciding(orders, :room)
  judge = deciding(orders, :judge)
  room_name = room.map(order => "{order.value}") else "R{of.name}"
  judge_name = judge.map(order => "{order.value}") else "J{of.name}"
  "{march(date?.value else listings.get(of).date)} {of.label} {room_name} {judge_name} "
    + "{model_source(date)} {model_source(room)} {model_source(judge)}"
}

fn model_order(orders: [Filed], order: Filed) -> Text {
  value = if order.kind is :adjourn { "to {march(order.value)}" } else { "{order.value}" }
  status: Text = if canceled_by(orders, order) is some(name) {
    "vacated by {name}"
  } else if order.kind is :vacate or deciding(orders, order.kind) == order {
    "in force"
  } else {
    "superseded"
  }

  "{order.of.label} {order.name} {january(order.day)} {order.kind.name} {value} {status}"
}

// The lines of the calendar, with one space between words.
pub fn model_calendar(listings: Listings, filed: [Filed], day: Int) -> List<Text> {
  cases = Case.all
    .filter(of => listings.get(of).on <= day)
    .sorted_by(of => model_hearing(listings, of, known(filed, of, day)))
  var lines: List<Text> = ["Hearing calendar as known on {january(day)}", ""]
  if cases.is_empty() { return lines + ["No hearings were listed."] }
  lines.push("Date Case Room Judge Date from Room from Judge from")
  for of in cases {
    lines.push(model_hearing(listings, of, known(filed, of, day)))
  }

  if filed.any(order => order.day <= day) { lines.append(["", "Case Order Entered Action Status"]) }
  for of in cases {
    orders = known(filed, of, day)
    for order in orders { lines.push(model_order(orders, order)) }
  }

  lines
}

pub data ModelSetting { date: Int, room: Text, judge: Text }

pub fn model_setting(listings: Listings, filed: [Filed], of: Case, day: Int) -> ModelSetting {
  orders = known(filed, of, day)
  ModelSetting {
    date: deciding(orders, :adjourn)?.value else listings.get(of).date,
    room: deciding(orders, :room).map(order => "{order.value}") else "R{of.name}",
    judge: deciding(orders, :judge).map(order => "{order.value}") else "J{of.name}",
  }
}

// `on` and `through` are days in March, and `since` is one in January.
pub data Asked { on: Int?, through: Int?, room: Text?, judge: Text?, since: Int? }

fn Asked.is_met_by(self, setting: ModelSetting) -> Bool {
  if @on is some(on) and not (on <= setting.date <= (@through else on)) { return false }
  (@room else setting.room).equals_no_case_ascii(setting.room)
    and (@judge else setting.judge).equals_no_case_ascii(setting.judge)
}

fn Asked.line(self) -> Text {
  through = @through.map(last => " through {march(last)}") else ""
  parts = [
    @on.map(on => "{march(on)}{through}"),
    @room.map(room => "room {room}"),
    @judge.map(judge => "judge {judge}"),
  ]
  "For " + parts.filter_map(part => part).join(", ")
}

// The lines of a list, with one space between words. It looks at every day's calendar.
pub fn model_list(listings: Listings, filed: [Filed], day: Int, asked: Asked) -> List<Text> {
  var fitting = List<Text>(), moved = List<Text>()
  for of in Case.all {
    var last_fit: Int? = none
    for earlier in max(listings.get(of).on, (asked.since else 1) - 1)..=day {
      if asked.is_met_by(model_setting(listings, filed, of, earlier)) { last_fit = earlier }
    }

    last = last_fit else continue
    if last == day {
      fitting.push(model_hearing(listings, of, known(filed, of, day)))
      continue
    }

    (was, now) = (model_setting(listings, filed, of, last), model_setting(listings, filed, of, day))
    by = filed.filter(order => order.of == of and order.day == last + 1)
    moved.push(
      "{march(was.date)} {of.label} {was.room} {was.judge} {january(last + 1)} "
        + by.map(order => "{order.name}").join(", ")
        + " {march(now.date)} {now.room} {now.judge}"
    )
  }

  var lines: List<Text> = ["Hearing list as known on {january(day)}", asked.line(), ""]
  if fitting.is_empty() {
    lines.push("No hearings are on this list.")
  } else {
    lines.push("Date Case Room Judge Date from Room from Judge from")
    lines.append(fitting.sorted())
  }

  if moved.is_empty() { return lines }
  since = asked.since.map(first => " since {january(first)}") else ""
  lines.append(["", "Moved off this list{since}", ""])
  lines.push("Old date Case Old room Old judge Moved By Date Room Judge")
  lines + moved.sorted()
}

// The lines of a lookup, with one space between words. They're cut out of the whole calendar.
pub fn model_lookup(listings: Listings, filed: [Filed], day: Int, of: Case) -> List<Text>? {
  whole = model_calendar(listings, filed, day)
  hearing = try whole.first_where(line => line.words().get(1) == of.label)
  orders = whole.filter(line => line.words().first() == of.label)
  lines: List<Text> = [whole[0], "For case {of.label}", "", whole[2], hearing]
  if orders.is_empty() { return lines }
  lines + ["", "Case Order Entered Action Status"] + orders
}
