// What a clerk has chosen for a list, and which settings fit it.
import time { Date }
import ./hearings { Listing, Order, Setting }
import ./names { Name }

// A part that's none wasn't chosen, so anything fits it.
pub data Choices {
  dates: Dates? = none,
  room: Name? = none,
  judge: Name? = none,
  since: Date? = none,  // Moves that were made before this day are left out.
}

// One hearing date, or a span that includes both ends.
pub data Dates { on: Date, through: Date? = none }

// What a name is given as.
pub type Role = room | judge

pub fn Role.in_listing(self, listing: Listing) -> Str {
  match self {
    :room => listing.room
    :judge => listing.judge
  }
}

pub fn Role.in_order(self, order: Order) -> Str? {
  match order.action {
    :room(room) if self is :room => room
    :judge(judge) if self is :judge => judge
    else => none
  }
}

pub type Part = date | room | judge

pub fn Choices.has(self, part: Part) -> Bool {
  match part {
    :date => @dates is not none
    :room => @room is not none
    :judge => @judge is not none
  }
}

pub spec fn is_among(date: Date, choice: Dates?) -> Bool {
  Dates { on, through } = choice else return true
  if through is some(last) { on <= date and date <= last } else { date == on }
}

pub spec fn is_named(written: Str, choice: Name?) -> Bool {
  if choice is some(name) { names.are_same(written, name.spelling) } else { true }
}

pub spec fn Choices.are_met_by(self, setting: Setting) -> Bool {
  is_among(setting.date.value, @dates)
    and is_named(setting.room.value, @room)
    and is_named(setting.judge.value, @judge)
}

pub fn Choices.fit(self, setting: Setting) -> Bool {
  claim result == @are_met_by(setting)

  @allow_date(setting.date.value)
    and @allow_room(setting.room.value)
    and @allow_judge(setting.judge.value)
}

pub fn Choices.allow_date(self, date: Date) -> Bool {
  claim result == is_among(date, @dates)

  dates = @dates else return true
  dates.on <= date <= (dates.through else dates.on)
}

pub fn Choices.allow_room(self, room: Str) -> Bool { allows(@room, room) }
pub fn Choices.allow_judge(self, judge: Str) -> Bool { allows(@judge, judge) }

fn allows(choice: Name?, written: Str) -> Bool {
  claim result == is_named(written, choice)

  name = choice else return true
  name.matches(written)
}
