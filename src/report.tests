// Compares the whole printed calendar, and each list and lookup, with the slow model.
import tasks
import unicode
import ./helpers { Spelling, january, march }
import ./names { Name }
import ./report_model { Asked, Case, Day, Listings, ModelSetting, Step }
import ./report_model { file_orders, file_text, file_text_up_to }
import ./report_model { model_calendar, model_list, model_lookup, model_setting }

// A page's lines with one space between words, as the model writes them.
fn squeezed(page: Str) -> List<Text> { page.lines().map(line => line.words().list().join(" ")) }

fn printed(file: [u8], day: Int) -> Text { render(calendars.parse(file), january(day)) }

fn printed_list(calendar: Calendar, day: Int, asked: Asked) -> Text {
  render_list(calendar, january(day), Choices {
    dates: asked.on.map(on => Dates { on: march(on), through: asked.through.map(march) }),
    room: asked.room.map(room => Name(room)),
    judge: asked.judge.map(judge => Name(judge)),
    since: asked.since.map(january),
  })
}

// Each way to ask for parts of one setting, so that few lists are empty.
fn ways_to_ask(setting: ModelSetting, since: Int?) -> List<Asked> {
  var ways = List<Asked>()
  spans: List<(Int?, Int?)> = [(none, none), (setting.date, none), (setting.date, setting.date + 1)]
  rooms: List<Text?> = [none, setting.room.lower_ascii()]
  judges: List<Text?> = [none, setting.judge.upper_ascii()]
  for (on, through) in spans {
    for room in rooms {
      for judge in judges { ways.push(Asked { on, through, room, judge, since }) }
    }
  }

  ways.filter(way => way.on is not none or way.room is not none or way.judge is not none)
}

// The words of each row in a list's table of moves.
fn moves_in(list: Str) -> List<List<Text>> {
  lines = list.lines()
  headings = lines.find_where(line => line.starts_with("Old date")) else return []
  lines[headings + 1..].map(line => line.words().map(word => "{word}"))
}

test "matches the model on every day" (listings: Listings, steps: List<Step>) {
  filed = file_orders(listings, steps)
  for day in 1..=5 {
    expect squeezed(printed(file_text(listings, filed), day))
      == model_calendar(listings, filed, day)
  }
}

test "deleting all that was entered after a day doesn't change that day's calendar" (
  listings: Listings,
  steps: List<Step>,
) {
  filed = file_orders(listings, steps)
  for day in 1..=5 {
    expect printed(file_text(listings, filed), day)
      == printed(file_text_up_to(listings, filed, day), day)
  }
}

test "a damaged file is printed or rejected, with no panic or hang" (position: u16, new_byte: u8?) {
  var file = copy """
    # Each kind of line
    2027-01-01 | A | listing | 2027-03-01 | 4 | Inés
    2027-01-02 | A | 1 | adjourn | 2027-03-09
    2027-01-03 | A | 2 | room | 7
    2027-01-03 | A | 3 | judge | Bell
    2027-01-04 | A | 4 | vacate | 1
    2027-01-05 | A | 5 | vacate | 4
    """.bytes
  at = Int(position) % file.size
  if new_byte is some(byte) { file[at] = byte } else { file.truncate(at) }
  damaged_line = file[..at].count(byte => byte == '\n') + 1
  tasks.isolated(limits: tasks.Limits { cpu: :total(1s), memory: 1 << 28 }, () => {
    _ = printed(file, 31) catch rejected { expect rejected.mistakes[0].line_number >= damaged_line }
  })
}

test "a list matches the model on every day, with or without the later entries" (
  listings: Listings,
  steps: List<Step>,
  wanted: Case,
  wanted_on: Day,
  since: Day?,
) {
  filed = file_orders(listings, steps)
  whole = calendars.parse(file_text(listings, filed))
  for day in (since else 1)..=5 {
    so_far = calendars.parse(file_text_up_to(listings, filed, day))
    for asked in ways_to_ask(model_setting(listings, filed, wanted, wanted_on), since) {
      list = printed_list(whole, day, asked)
      expect squeezed(list) == model_list(listings, filed, day, asked)
      expect list == printed_list(so_far, day, asked)
    }
  }
}

test "--since leaves out just the moves that were made before its day" (
  listings: Listings,
  steps: List<Step>,
  wanted: Case,
  wanted_on: Day,
  since: Day,
) {
  filed = file_orders(listings, steps)
  calendar = calendars.parse(file_text(listings, filed))
  for day in since..=5 {
    for asked in ways_to_ask(model_setting(listings, filed, wanted, wanted_on), none) {
      all_moves = moves_in(printed_list(calendar, day, asked))
      expect moves_in(printed_list(calendar, day, Asked { ..asked, since }))
        == all_moves.filter(row => row[4] >= "{january(since)}")
    }
  }
}

test "a room or a judge is known, in any spelling, from the day that an entry first gives it" (
  listings: Listings,
  steps: List<Step>,
  spelling: Spelling,
) {
  filed = file_orders(listings, steps)
  calendar = calendars.parse(file_text(listings, filed))
  for day in 1..=5 {
    for part in Part.all {
      for of in Case.all {
        is_listed = listings.get(of).on <= day
        expect calendar.knows(january(day), part, Name(spelling.apply("R{of.name}")))
          == (is_listed and part is :room)
        expect calendar.knows(january(day), part, Name(spelling.apply("J{of.name}")))
          == (is_listed and part is :judge)
      }

      given = filed.filter(order => order.day <= day and order.kind.name == part.name)
      for number in 1..=5 {
        expect calendar.knows(january(day), part, Name(spelling.apply("{number}")))
          == given.any(order => order.value == number)
      }
    }
  }
}

test "a lookup matches the model on every day, in any spelling, with or without the later entries" (
  listings: Listings,
  steps: List<Step>,
  spelling: Spelling,
) {
  filed = file_orders(listings, steps)
  whole = calendars.parse(file_text(listings, filed))
  for day in 1..=5 {
    so_far = calendars.parse(file_text_up_to(listings, filed, day))
    for of in Case.all {
      page = render_case(whole, january(day), of.label)
      expect page.map(text => squeezed(text)) == model_lookup(listings, filed, day, of)
      expect page == render_case(whole, january(day), spelling.apply(of.label))
      expect page == render_case(so_far, january(day), of.label)
    }
  }
}

// Parts of a name, how a table shows each, and whether its cell then needs marks. They include both
// ends of each right-to-left range, and the characters just outside it.
table Piece     | written: Str               | shown: Str                 | needs_marks: Bool {
  digit         | "7"                        | "7"                        | false
  space         | " "                        | " "                        | false
  wide          | "葛"                       | "葛"                       | false
  override      | "\u{202e}"                 | "\u{fffd}"                 | false
  own_marks     | "\u{200e}\u{200f}"         | ""                         | false
  arabic_mark   | "\u{61c}"                  | ""                         | false
  outside       | "\u{58f}\u{900}\u{fb1c}"   | "\u{58f}\u{900}\u{fb1c}"   | false
  outside_forms | "\u{fe00}\u{fe6f}\u{fefd}" | "\u{fe00}\u{fe6f}\u{fefd}" | false
  hebrew        | "\u{5db}"                  | "\u{5db}"                  | true
  arabic_digit  | "\u{667}"                  | "\u{667}"                  | true
  scripts_start | "\u{590}"                  | "\u{590}"                  | true
  scripts_end   | "\u{8ff}"                  | "\u{8ff}"                  | true
  forms_a_start | "\u{fb1d}"                 | "\u{fb1d}"                 | true
  forms_a_end   | "\u{fdff}"                 | "\u{fdff}"                 | true
  forms_b_start | "\u{fe70}"                 | "\u{fe70}"                 | true
  forms_b_end   | "\u{fefc}"                 | "\u{fefc}"                 | true
}

// Each kind of page, for a file that has `part` in every column that can show a name.
fn pages_with(part: Str) -> Text {
  calendar = calendars.parse("""
    2027-01-01 | C<{part}> | listing | 2027-03-01 | R<{part}> | J<{part}>
    2027-01-01 | Plain | listing | 2027-03-01 | 4 | Ames
    2027-01-02 | C<{part}> | 1<{part}> | adjourn | 2027-03-09
    2027-01-02 | C<{part}> | 2<{part}> | room | S<{part}>
    2027-01-02 | C<{part}> | 3<{part}> | judge | K<{part}>
    2027-01-03 | C<{part}> | 4<{part}> | room | 7
    2027-01-03 | C<{part}> | 5<{part}> | vacate | 4<{part}>
    """)
  day = january(5)
  render(calendar, day)
    + render_list(calendar, day, Choices { room: Name("R<{part}>") })
    + render_list(calendar, day, Choices { judge: Name("K<{part}>") })
    + (render_case(calendar, day, "C<{part}>") else panic("the case is listed"))
}

// Puts marks around each cell of a row that has a name from `pages_with`.
fn with_marks(line: Str) -> Text {
  if line.starts_with("For ") { return line }
  line.split_text("  ")
    .map(part => {
      cell = part.trim()
      if cell.has('<') { part.replace(cell, "\u{200e}{cell}\u{200e}") } else { "{part}" }
    })
    .join("  ")
}

test "just the cells that show right-to-left text get marks, which take no width" {
  (first, second) = (each(Piece.all), each(Piece.all))
  pages = pages_with("{first.written}-{second.written}")

  // The layout is that of plain names of the same width.
  shown = "{first.shown}-{second.shown}"
  plain = "?".repeat(unicode.display_width(shown))
  unmarked = pages_with(plain).replace(plain, shown)
  needs_marks = first.needs_marks or second.needs_marks
  expect pages.lines().map(line => "{line}")
    == unmarked.lines().map(line => if needs_marks { with_marks(line) } else { "{line}" })
}
