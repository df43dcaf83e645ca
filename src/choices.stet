// What a clerk has chosen for a list, and which settings fit it.
import time { Date }
import ./hearings { Part, Setting }
import ./names { Name }

// A part that's none wasn't chosen, so anything fits it.
pub data Choices {
  dates: Dates? = none,
  room: Name? = none,
  judge: Name? = none,
  since: Date? = none,  // Moves that were made before this day are left out.
}

// One hearing date, or a span that includes both ends.
pub data Dates { on: Date, through: Date? = none }

pub fn Choices.has(self, part: Part) -> Bool {
  if part is :date { @dates is not none } else { @name_for(part) is not none }
}

// The room or the judge that was chosen.
pub fn Choices.name_for(self, part: Part) -> read Name? {
  match part {
    :date => none
    :room => @room
    :judge => @judge
  }
}

pub spec fn is_among(date: Date, choice: Dates?) -> Bool {
  Dates { on, through } = choice else return true
  if through is some(last) { on <= date and date <= last } else { date == on }
}

pub spec fn is_named(written: Str, choice: Name?) -> Bool {
  if choice is some(name) { names.are_same(written, name.spelling) } else { true }
}

pub spec fn Choices.are_met_by(self, setting: Setting) -> Bool {
  is_among(setting.date.value, @dates)
    and is_named(setting.room.value, @room)
    and is_named(setting.judge.value, @judge)
}

pub fn Choices.fit(self, setting: Setting) -> Bool {
  claim result == @are_met_by(setting)

  @allow_date(setting.date.value)
    and @allow_room(setting.room.value)
    and @allow_judge(setting.judge.value)
}

pub fn Choices.allow_date(self, date: Date) -> Bool {
  claim result == is_among(date, @dates)

  dates = @dates else return true
  dates.on <= date <= (dates.through else dates.on)
}

pub fn Choices.allow_room(self, room: Str) -> Bool { allows(@room, room) }
pub fn Choices.allow_judge(self, judge: Str) -> Bool { allows(@judge, judge) }

fn allows(choice: Name?, written: Str) -> Bool {
  claim result == is_named(written, choice)

  name = choice else return true
  name.matches(written)
}
