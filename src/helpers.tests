import time { Date }

pub fn january(day: Int) -> Date { Date.of(2027, 1, day) else panic("not a day in January") }
pub fn march(day: Int) -> Date { Date.of(2027, 3, day) else panic("not a day in March") }
