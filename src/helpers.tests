import time { Date }
import unicode

pub fn january(day: Int) -> Date { Date.of(2027, 1, day) else panic("not a day in January") }
pub fn march(day: Int) -> Date { Date.of(2027, 3, day) else panic("not a day in March") }

// Each character that has one of Unicode's properties.
pub fn chars_with(property: Str) -> List<Char> {
  var chars = List<Char>()
  ranges = unicode.property_ranges(property) else panic("Unicode has this property")
  for range in ranges.chunks(2) {
    for code in range[0]..=range[1] {
      chars.push(Char.of(u32(code)) else panic("none of these is a surrogate"))
    }
  }

  chars
}

pub fn invisible_chars() -> List<Char> { chars_with("Default_Ignorable_Code_Point") + ['\u{2800}'] }

// Ways to write the same name.
pub type Spelling = unchanged | upper | lower | accents_apart | marked | padded | blanked

pub fn Spelling.apply(self, name: Str) -> Text {
  match self {
    :unchanged => name
    :upper => unicode.upper(name)
    :lower => unicode.lower(name)
    :accents_apart => unicode.nfd(name)
    :marked => unicode.nfd(name).char_list().map(char => "{char}\u{200e}").join("")
    :padded => "\u{200b} {name}\u{a0}\u{feff}"
    :blanked => "\u{2800} " + unicode.nfd(name).char_list().map(char => "{char}\u{2800}").join("")
  }
}
