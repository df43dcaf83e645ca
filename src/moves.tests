// Compares the sets of days with working out each day's setting in turn, on longer dockets than
// the model in report.tests has.
import ./choices { Dates }
import ./entries { WrittenAction, WrittenOrder }
import ./hearings { Listing }
import ./helpers { january, march }
import ./names { Name }

type Day = Int where 1 <= it <= 31
type Few = Int where 1 <= it <= 3
type Kind = adjourn | room | judge | vacate_last | vacate_recent | vacate_early

// `days_on` is counted from the step before, and may go back.
type DaysOn = Int where -1 <= it <= 2
data Step { days_on: DaysOn, kind: Kind, value: Few }

fn docket_of(steps: [Step]) -> Docket {
  var docket = Docket("C", Listing { entered: january(2), date: march(1), room: "1", judge: "1" })
  var day = 2
  for step in steps {
    day = (day + step.days_on).clamp(2, 31)
    next = docket.orders.size
    action: WrittenAction = match step.kind {
      :adjourn => :adjourn(march(1 + step.value))
      :room => :room("{step.value}")
      :judge => :judge("{step.value}")
      :vacate_last => :vacate("{next - 1}")
      :vacate_recent => :vacate("{next - 1 - step.value}")
      :vacate_early => :vacate("{step.value - 1}")
    }

    docket.add(WrittenOrder { name: "{next}", entered: january(day), action }) catch _ { continue }
  }

  docket
}

test "the last move is the one that trying each day finds" (
  steps: List<Step>,
  date: Few?,
  room: Few?,
  judge: Few?,
  since: Day?,
) {
  docket = docket_of(steps)
  chosen = Choices {
    dates: date.map(day => Dates { on: march(day) }),
    room: room.map(number => Name("{number}")),
    judge: judge.map(number => Name("{number}")),
    since: since.map(day => january(day)),
  }

  var expected: Move? = none
  for day in max(2, (since else 2) - 1)..31 {
    setting = hearings.setting(docket.listing, docket.orders, january(day))
    if chosen.fit(setting) {
      expected = Move { day: january(day + 1), old_setting: setting }
    } else {
      expect last_move(docket, chosen, january(day)) == expected
    }
  }
}
