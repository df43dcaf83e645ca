// What a clerk has chosen for a list, and which settings fit it.
import time { Date }
import unicode
import ./hearings { Setting }
import ./names

// A part that's none wasn't chosen, so anything fits it.
pub data Choices {
  dates: Dates? = none,
  room: Name? = none,
  judge: Name? = none,
  since: Date? = none,  // The first day whose calendar counts for moving off the list.
}

// One hearing date, or a span that includes both ends.
pub data Dates { on: Date, through: Date? = none }

// A room or a judge.
pub type Name { pub readonly spelling: Text, key: names.Key }

pub fn Name.new(typed: Str) -> Name {
  spelling = unicode.trim(typed)
  Name { spelling, key: names.key(spelling) }
}

pub type Part = date | room | judge

pub fn Choices.has(self, part: Part) -> Bool {
  match part {
    :date => @dates is not none
    :room => @room is not none
    :judge => @judge is not none
  }
}

pub fn Choices.fit(self, setting: Setting) -> Bool {
  @allow_date(setting.date.value)
    and @allow_room(setting.room.value)
    and @allow_judge(setting.judge.value)
}

pub fn Choices.allow_date(self, date: Date) -> Bool {
  dates = @dates else return true
  dates.on <= date <= (dates.through else dates.on)
}

pub fn Choices.allow_room(self, room: Str) -> Bool { allows(@room, room) }
pub fn Choices.allow_judge(self, judge: Str) -> Bool { allows(@judge, judge) }

fn allows(choice: Name?, written: Str) -> Bool {
  name = choice else return true
  written == name.spelling or names.key(written) == name.key
}
