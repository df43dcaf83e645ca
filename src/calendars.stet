// Reads a whole calendar file.
import ./dockets { Docket }
import ./entries { Entry }

// Each case's docket, by the case's name.
pub type Calendar { pub readonly dockets: Map<Text, Docket> = Map() }

pub data Mistake { line_number: Int, message: Text }
pub data Rejected { mistakes: List<Mistake> }

type CaseProblem = listed_twice(Text) | not_listed(Text)

fn CaseProblem.message(self) -> Text {
  match self {
    :listed_twice(name) => "case \"{name}\" is already listed"
    :not_listed(name) => "case \"{name}\" has no valid listing above this line"
  }
}

// Goes on past a bad line, so that the clerk hears of all the mistakes at once.
pub fn parse(file: [u8]) -> Calendar {
  var calendar = Calendar {}, mistakes = List<Mistake>()
  for at, line in split_lines(file) {
    calendar.add_line(line) catch problem {
      message = match problem {
        entries.Malformed(malformed) => malformed.message()
        dockets.Refusal(refusal) => refusal.message()
        CaseProblem(case_problem) => case_problem.message()
      }

      mistakes.push(Mistake { line_number: at + 1, message })
    }
  }

  if not mistakes.is_empty() { fail Rejected { mistakes } }
  calendar
}

// Allows for the byte-order mark and the CR LF line endings of Windows editors.
fn split_lines(file: [u8]) -> List<[u8]> {
  body = file.strip_prefix("\u{feff}") else file
  body.split('\n').map(line => line.strip_suffix("\r") else line)
}

fn Calendar.add_line(edit self, line: [u8]) {
  Entry { case_name, body } = entries.parse(line) else return
  match body {
    :listing(listing) => {
      if @dockets.has(case_name) { fail CaseProblem.listed_twice(case_name) }
      @dockets[case_name] = Docket(listing)
    }
    :order(order) => {
      edit docket = @dockets.get(case_name) else fail CaseProblem.not_listed(case_name)
      docket.add(order)
    }
  }
}
