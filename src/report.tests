// Compares the whole printed calendar, and each list and lookup, with a slow model, which calls
// none of the program's code.
import tasks
import unicode
import ./choices { Name }
import ./helpers { Spelling, january, march }

// By their bytes, these sort differently than they would by number, or with case ignored.
table Case | label: Str {
  a        | "b"
  b        | "C9"
  c        | "C10"
}

// These have few values, so that ties and backdated orders are common.
type Day = Int where 1 <= it <= 5
type Kind = adjourn | room | judge | vacate

// An order's name is its position in the list of steps. `value` is the day in March, the number of
// the room or the judge, or how many of the case's orders back the target is. `spelling` is how the
// order writes its case and its target, and the model's tables never look at it.
data Step { of: Case, day: Day, kind: Kind, value: Day, spelling: Spelling }
data Filed { name: Int, of: Case, day: Int, kind: Kind, value: Int, spelling: Spelling }

// Each case has its own room and judge. It's listed on a day in January, for a day in March.
type EarlyDay = Int where 1 <= it <= 2
data Listed { on: EarlyDay, date: EarlyDay }
data Listings { by_case: [Listed; 3] }

fn Listings.get(self, of: Case) -> Listed { @by_case[Int(of)] }

// Turns any steps into a valid file's orders, by leaving out those that the grammar forbids.
fn file_orders(listings: Listings, steps: [Step]) -> List<Filed> {
  var filed = List<Filed>()
  for name, step in steps {
    var order = Filed {
      name,
      of: step.of,
      day: step.day,
      kind: step.kind,
      value: step.value,
      spelling: step.spelling,
    }

    if step.day < listings.get(step.of).on { continue }
    if step.kind is :adjourn {
      current =
        deciding(known(filed, step.of, step.day), :adjourn)?.value else listings.get(step.of).date
      if step.value <= current { continue }
    }

    if step.kind is :vacate {
      above = known(filed, step.of, step.day).reversed()
      if above.is_empty() { continue }
      order.value = above[(step.value - 1) % above.size].name
    }

    filed.push(order)
  }

  filed
}

// Each listing is just above its case's first order, or else at the end.
fn file_text(listings: Listings, filed: [Filed], cases: [Case] = Case.all) -> Text {
  var text = "", unlisted = copy cases
  for order in filed {
    if unlisted.find(order.of) is some(at) { text.add(listing_text(listings, unlisted.remove(at))) }
    case_name = order.spelling.apply(order.of.label)
    value = match order.kind {
      :adjourn => "{march(order.value)}"
      :room | :judge => "{order.value}"
      :vacate => order.spelling.apply("{order.value}")
    }

    text.add("{january(order.day)} | {case_name} | {order.name} | {order.kind.name} | {value}\n")
  }

  for of in unlisted { text.add(listing_text(listings, of)) }
  text
}

fn listing_text(listings: Listings, of: Case) -> Text {
  Listed { on, date } = listings.get(of)
  "{january(on)} | {of.label} | listing | {march(date)} | R{of.name} | J{of.name}\n"
}

fn known(filed: [Filed], of: Case, day: Int) -> List<Filed> {
  filed.filter(order => order.of == of and order.day <= day)
}

fn canceled_by(orders: [Filed], order: Filed) -> Int? {
  orders.last_where(other => {
    other.kind is :vacate and other.value == order.name and canceled_by(orders, other) is none
  })?.name
}

fn deciding(orders: [Filed], kind: Kind) -> Filed? {
  remaining = orders.filter(order => order.kind == kind and canceled_by(orders, order) is none)
  if kind is :adjourn { return remaining.max_by(order => (order.value, -order.name)) }
  remaining.max_by(order => (order.day, order.name))
}

fn model_source(order: Filed?) -> Text { order.map(found => "{found.name}") else "listing" }

fn model_hearing(listings: Listings, of: Case, orders: [Filed]) -> Text {
  date = deciding(orders, :adjourn)
  room = deciding(orders, :room)
  judge = deciding(orders, :judge)
  room_name = room.map(order => "{order.value}") else "R{of.name}"
  judge_name = judge.map(order => "{order.value}") else "J{of.name}"
  "{march(date?.value else listings.get(of).date)} {of.label} {room_name} {judge_name} "
    + "{model_source(date)} {model_source(room)} {model_source(judge)}"
}

fn model_order(orders: [Filed], order: Filed) -> Text {
  value = if order.kind is :adjourn { "to {march(order.value)}" } else { "{order.value}" }
  status: Text = if canceled_by(orders, order) is some(name) {
    "vacated by {name}"
  } else if order.kind is :vacate or deciding(orders, order.kind) == order {
    "in force"
  } else {
    "superseded"
  }

  "{order.of.label} {order.name} {january(order.day)} {order.kind.name} {value} {status}"
}

// The lines of the calendar, with one space between words.
fn model(listings: Listings, filed: [Filed], day: Int) -> List<Text> {
  cases = Case.all
    .filter(of => listings.get(of).on <= day)
    .sorted_by(of => model_hearing(listings, of, known(filed, of, day)))
  var lines: List<Text> = ["Hearing calendar as known on {january(day)}", ""]
  if cases.is_empty() { return lines + ["No hearings were listed."] }
  lines.push("Date Case Room Judge Date from Room from Judge from")
  for of in cases {
    lines.push(model_hearing(listings, of, known(filed, of, day)))
  }

  if filed.any(order => order.day <= day) { lines.append(["", "Case Order Entered Action Status"]) }
  for of in cases {
    orders = known(filed, of, day)
    for order in orders { lines.push(model_order(orders, order)) }
  }

  lines
}

// The file as it would be with nothing that was entered after `day`.
fn file_text_up_to(listings: Listings, filed: [Filed], day: Int) -> Text {
  cases = Case.all.filter(of => listings.get(of).on <= day)
  file_text(listings, filed.filter(order => order.day <= day), cases)
}

// A page's lines with one space between words, as the model writes them.
fn squeezed(page: Str) -> List<Text> { page.lines().map(line => line.words().list().join(" ")) }

fn printed(file: [u8], day: Int) -> Text { render(calendars.parse(file), january(day)) }

test "matches the model on every day" (listings: Listings, steps: List<Step>) {
  filed = file_orders(listings, steps)
  for day in 1..=5 {
    expect squeezed(printed(file_text(listings, filed), day)) == model(listings, filed, day)
  }
}

test "deleting all that was entered after a day doesn't change that day's calendar" (
  listings: Listings,
  steps: List<Step>,
) {
  filed = file_orders(listings, steps)
  for day in 1..=5 {
    expect printed(file_text(listings, filed), day)
      == printed(file_text_up_to(listings, filed, day), day)
  }
}

test "a damaged file is printed or rejected, with no panic or hang" (position: u16, new_byte: u8?) {
  var file = copy """
    # Each kind of line
    2027-01-01 | A | listing | 2027-03-01 | 4 | Inés
    2027-01-02 | A | 1 | adjourn | 2027-03-09
    2027-01-03 | A | 2 | room | 7
    2027-01-03 | A | 3 | judge | Bell
    2027-01-04 | A | 4 | vacate | 1
    2027-01-05 | A | 5 | vacate | 4
    """.bytes
  at = Int(position) % file.size
  if new_byte is some(byte) { file[at] = byte } else { file.truncate(at) }
  damaged_line = file[..at].count(byte => byte == '\n') + 1
  tasks.isolated(limits: tasks.Limits { cpu: :total(1s), memory: 1 << 28 }, () => {
    _ = printed(file, 31) catch rejected { expect rejected.mistakes[0].line_number >= damaged_line }
  })
}

data ModelSetting { date: Int, room: Text, judge: Text }

fn model_setting(listings: Listings, filed: [Filed], of: Case, day: Int) -> ModelSetting {
  orders = known(filed, of, day)
  ModelSetting {
    date: deciding(orders, :adjourn)?.value else listings.get(of).date,
    room: deciding(orders, :room).map(order => "{order.value}") else "R{of.name}",
    judge: deciding(orders, :judge).map(order => "{order.value}") else "J{of.name}",
  }
}

// `on` and `through` are days in March, and `since` is one in January.
data Asked { on: Int?, through: Int?, room: Text?, judge: Text?, since: Int? }

// Each way to ask for parts of one setting, so that few lists are empty.
fn ways_to_ask(setting: ModelSetting, since: Int?) -> List<Asked> {
  var ways = List<Asked>()
  spans: List<(Int?, Int?)> = [(none, none), (setting.date, none), (setting.date, setting.date + 1)]
  rooms: List<Text?> = [none, setting.room.lower_ascii()]
  judges: List<Text?> = [none, setting.judge.upper_ascii()]
  for (on, through) in spans {
    for room in rooms {
      for judge in judges { ways.push(Asked { on, through, room, judge, since }) }
    }
  }

  ways.filter(way => way.on is not none or way.room is not none or way.judge is not none)
}

fn Asked.is_met_by(self, setting: ModelSetting) -> Bool {
  if @on is some(on) and not (on <= setting.date <= (@through else on)) { return false }
  (@room else setting.room).equals_no_case_ascii(setting.room)
    and (@judge else setting.judge).equals_no_case_ascii(setting.judge)
}

fn Asked.line(self) -> Text {
  through = @through.map(last => " through {march(last)}") else ""
  parts = [
    @on.map(on => "{march(on)}{through}"),
    @room.map(room => "room {room}"),
    @judge.map(judge => "judge {judge}"),
  ]
  "For " + parts.filter_map(part => part).join(", ")
}

// The lines of a list, with one space between words. It looks at every day's calendar.
fn model_list(listings: Listings, filed: [Filed], day: Int, asked: Asked) -> List<Text> {
  var fitting = List<Text>(), moved = List<Text>()
  for of in Case.all {
    var last_fit: Int? = none
    for earlier in max(listings.get(of).on, (asked.since else 1) - 1)..=day {
      if asked.is_met_by(model_setting(listings, filed, of, earlier)) { last_fit = earlier }
    }

    last = last_fit else continue
    if last == day {
      fitting.push(model_hearing(listings, of, known(filed, of, day)))
      continue
    }

    (was, now) = (model_setting(listings, filed, of, last), model_setting(listings, filed, of, day))
    by = filed.filter(order => order.of == of and order.day == last + 1)
    moved.push(
      "{march(was.date)} {of.label} {was.room} {was.judge} {january(last + 1)} "
        + by.map(order => "{order.name}").join(", ")
        + " {march(now.date)} {now.room} {now.judge}"
    )
  }

  var lines: List<Text> = ["Hearing list as known on {january(day)}", asked.line(), ""]
  if fitting.is_empty() {
    lines.push("No hearings are on this list.")
  } else {
    lines.push("Date Case Room Judge Date from Room from Judge from")
    lines.append(fitting.sorted())
  }

  if moved.is_empty() { return lines }
  since = asked.since.map(first => " since {january(first)}") else ""
  lines.append(["", "Moved off this list{since}", ""])
  lines.push("Old date Case Old room Old judge Moved By Date Room Judge")
  lines + moved.sorted()
}

fn printed_list(calendar: Calendar, day: Int, asked: Asked) -> Text {
  render_list(calendar, january(day), Choices {
    dates: asked.on.map(on => Dates { on: march(on), through: asked.through.map(march) }),
    room: asked.room.map(room => Name(room)),
    judge: asked.judge.map(judge => Name(judge)),
    since: asked.since.map(january),
  })
}

test "a list matches the model on every day, with or without the later entries" (
  listings: Listings,
  steps: List<Step>,
  wanted: Case,
  wanted_on: Day,
  since: Day?,
) {
  filed = file_orders(listings, steps)
  whole = calendars.parse(file_text(listings, filed))
  for day in (since else 1)..=5 {
    so_far = calendars.parse(file_text_up_to(listings, filed, day))
    for asked in ways_to_ask(model_setting(listings, filed, wanted, wanted_on), since) {
      list = printed_list(whole, day, asked)
      expect squeezed(list) == model_list(listings, filed, day, asked)
      expect list == printed_list(so_far, day, asked)
    }
  }
}

test "a room or a judge is known, in any spelling, from the day that an entry first gives it" (
  listings: Listings,
  steps: List<Step>,
  spelling: Spelling,
) {
  filed = file_orders(listings, steps)
  calendar = calendars.parse(file_text(listings, filed))
  for day in 1..=5 {
    for role in Role.all {
      for of in Case.all {
        is_listed = listings.get(of).on <= day
        expect calendar.knows(january(day), role, Name(spelling.apply("R{of.name}")))
          == (is_listed and role is :room)
        expect calendar.knows(january(day), role, Name(spelling.apply("J{of.name}")))
          == (is_listed and role is :judge)
      }

      given = filed.filter(order => order.day <= day and order.kind.name == role.name)
      for number in 1..=5 {
        expect calendar.knows(january(day), role, Name(spelling.apply("{number}")))
          == given.any(order => order.value == number)
      }
    }
  }
}

// The words of each row in a list's table of moves.
fn moves_in(list: Str) -> List<List<Text>> {
  lines = list.lines()
  headings = lines.find_where(line => line.starts_with("Old date")) else return []
  lines[headings + 1..].map(line => line.words().map(word => "{word}"))
}

test "--since leaves out just the moves that were made before its day" (
  listings: Listings,
  steps: List<Step>,
  wanted: Case,
  wanted_on: Day,
  since: Day,
) {
  filed = file_orders(listings, steps)
  calendar = calendars.parse(file_text(listings, filed))
  for day in since..=5 {
    for asked in ways_to_ask(model_setting(listings, filed, wanted, wanted_on), none) {
      all_moves = moves_in(printed_list(calendar, day, asked))
      expect moves_in(printed_list(calendar, day, Asked { ..asked, since }))
        == all_moves.filter(row => row[4] >= "{january(since)}")
    }
  }
}

// The lines of a lookup, with one space between words. They're cut out of the whole calendar.
fn model_lookup(listings: Listings, filed: [Filed], day: Int, of: Case) -> List<Text>? {
  whole = model(listings, filed, day)
  hearing = try whole.first_where(line => line.words().get(1) == of.label)
  orders = whole.filter(line => line.words().first() == of.label)
  lines: List<Text> = [whole[0], "For case {of.label}", "", whole[2], hearing]
  if orders.is_empty() { return lines }
  lines + ["", "Case Order Entered Action Status"] + orders
}

test "a lookup matches the model on every day, in any spelling, with or without the later entries" (
  listings: Listings,
  steps: List<Step>,
  spelling: Spelling,
) {
  filed = file_orders(listings, steps)
  whole = calendars.parse(file_text(listings, filed))
  for day in 1..=5 {
    so_far = calendars.parse(file_text_up_to(listings, filed, day))
    for of in Case.all {
      page = render_case(whole, january(day), of.label)
      expect page.map(text => squeezed(text)) == model_lookup(listings, filed, day, of)
      expect page == render_case(whole, january(day), spelling.apply(of.label))
      expect page == render_case(so_far, january(day), of.label)
    }
  }
}

// Parts of a name, how a table shows each, and whether its cell then needs marks. They include both
// ends of each right-to-left range, and the characters just outside it.
table Piece     | written: Str               | shown: Str                 | needs_marks: Bool {
  digit         | "7"                        | "7"                        | false
  space         | " "                        | " "                        | false
  wide          | "葛"                       | "葛"                       | false
  override      | "\u{202e}"                 | "\u{fffd}"                 | false
  own_marks     | "\u{200e}\u{200f}"         | ""                         | false
  arabic_mark   | "\u{61c}"                  | ""                         | false
  outside       | "\u{58f}\u{900}\u{fb1c}"   | "\u{58f}\u{900}\u{fb1c}"   | false
  outside_forms | "\u{fe00}\u{fe6f}\u{fefd}" | "\u{fe00}\u{fe6f}\u{fefd}" | false
  hebrew        | "\u{5db}"                  | "\u{5db}"                  | true
  arabic_digit  | "\u{667}"                  | "\u{667}"                  | true
  scripts_start | "\u{590}"                  | "\u{590}"                  | true
  scripts_end   | "\u{8ff}"                  | "\u{8ff}"                  | true
  forms_a_start | "\u{fb1d}"                 | "\u{fb1d}"                 | true
  forms_a_end   | "\u{fdff}"                 | "\u{fdff}"                 | true
  forms_b_start | "\u{fe70}"                 | "\u{fe70}"                 | true
  forms_b_end   | "\u{fefc}"                 | "\u{fefc}"                 | true
}

// Each kind of page, for a file that has `part` in every column that can show a name.
fn pages_with(part: Str) -> Text {
  calendar = calendars.parse("""
    2027-01-01 | C<{part}> | listing | 2027-03-01 | R<{part}> | J<{part}>
    2027-01-01 | Plain | listing | 2027-03-01 | 4 | Ames
    2027-01-02 | C<{part}> | 1<{part}> | adjourn | 2027-03-09
    2027-01-02 | C<{part}> | 2<{part}> | room | S<{part}>
    2027-01-02 | C<{part}> | 3<{part}> | judge | K<{part}>
    2027-01-03 | C<{part}> | 4<{part}> | room | 7
    2027-01-03 | C<{part}> | 5<{part}> | vacate | 4<{part}>
    """)
  day = january(5)
  render(calendar, day)
    + render_list(calendar, day, Choices { room: Name("R<{part}>") })
    + render_list(calendar, day, Choices { judge: Name("K<{part}>") })
    + (render_case(calendar, day, "C<{part}>") else panic("the case is listed"))
}

// Puts marks around each cell of a row that has a name from `pages_with`.
fn with_marks(line: Str) -> Text {
  if line.starts_with("For ") { return line }
  line.split_text("  ")
    .map(part => {
      cell = part.trim()
      if cell.has('<') { part.replace(cell, "\u{200e}{cell}\u{200e}") } else { "{part}" }
    })
    .join("  ")
}

test "just the cells that show right-to-left text get marks, which take no width" {
  (first, second) = (each(Piece.all), each(Piece.all))
  pages = pages_with("{first.written}-{second.written}")

  // The layout is that of plain names of the same width.
  shown = "{first.shown}-{second.shown}"
  plain = "?".repeat(unicode.display_width(shown))
  unmarked = pages_with(plain).replace(plain, shown)
  needs_marks = first.needs_marks or second.needs_marks
  expect pages.lines().map(line => "{line}")
    == unmarked.lines().map(line => if needs_marks { with_marks(line) } else { "{line}" })
}
