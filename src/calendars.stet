// Reads a whole calendar file.
import ./dockets { Docket }
import ./entries { Body, Entry }
import ./hearings { Listing, Order }

// Each case's docket, by the case's name.
pub type Calendar { pub readonly dockets: Map<Text, Docket> = Map() }

pub data Mistake { line_number: Int, message: Text }
pub data Rejected { mistakes: List<Mistake> }

type CaseProblem = listed_twice(Text) | not_listed(Text)

fn CaseProblem.message(self) -> Text {
  match self {
    :listed_twice(name) => "case \"{name}\" is already listed"
    :not_listed(name) => "case \"{name}\" has no valid listing above this line"
  }
}

// All that a file says of one case.
pub spec data History { listing: Listing, orders: List<Order> }

pub spec fn Calendar.history(self, case_name: Text) -> History? {
  docket = try @dockets.get(case_name)
  History { listing: docket.listing, orders: docket.orders }
}

// A case is listed once, and each of its orders has to fit what's above it.
pub spec fn may_follow(above: History?, body: Body) -> Bool {
  match body {
    :listing(_) => above is none
    :order(written) =>
      above is some(history) and dockets.fits(history.listing, history.orders, written)
  }
}

pub spec fn extended(above: History?, body: Body) -> History? {
  match body {
    :listing(listing) => History { listing, orders: [] }
    :order(written) => {
      History { listing, orders } = try above
      History { listing, orders: orders + [dockets.recorded(orders, written)] }
    }
  }
}

// Goes on past a bad line, so that the clerk hears of all the mistakes at once.
pub fn parse(file: [u8]) -> Calendar {
  var calendar = Calendar {}, mistakes = List<Mistake>()
  for at, line in split_lines(file) {
    calendar.add_line(line) catch problem {
      message = match problem {
        entries.Malformed(malformed) => malformed.message()
        dockets.Refusal(refusal) => refusal.message()
        CaseProblem(case_problem) => case_problem.message()
      }

      mistakes.push(Mistake { line_number: at + 1, message })
    }
  }

  if not mistakes.is_empty() { fail Rejected { mistakes } }
  calendar
}

// Allows for the byte-order mark and the CR LF line endings of Windows editors.
fn split_lines(file: [u8]) -> List<[u8]> {
  body = file.strip_prefix("\u{feff}") else file
  body.split('\n').map(line => line.strip_suffix("\r") else line)
}

fn Calendar.add_line(edit self, line: [u8]) {
  if entries.parse(line) is some(entry) { @add(entry) }
}

fn Calendar.add(edit self, take entry: Entry) {
  // An entry changes its own case alone, and one that's refused changes nothing.
  claim every name: Text {
    if name != entry.case_name or fails { @history(name) == (old self).history(name) }
  }

  claim succeeds == may_follow((old self).history(entry.case_name), entry.body)
  claim if succeeds {
    @history(entry.case_name) == extended((old self).history(entry.case_name), entry.body)
  }

  Entry { case_name, body } = take entry
  match take body {
    :listing(listing) => {
      if @dockets.has(case_name) { fail CaseProblem.listed_twice(case_name) }
      @dockets[case_name] = Docket(listing)
    }
    :order(order) => {
      edit docket = @dockets.get(case_name) else fail CaseProblem.not_listed(case_name)
      docket.add(order)
    }
  }
}
