// When two spellings are the same name, of a case, an order, a room or a judge.
import unicode

// What a name is compared by, in lower case. It's never shown.
pub type Key = distinct Text

// Two names have the same key if, once invisible characters are left out, they differ only in
// capitals, in spaces at either end, or in whether an accented letter is one character or two.
pub fn key(name: Str) -> Key {
  claim never panics
  claim terminates
  claim result == key_of(name)

  Key(normalized(name))
}

// What claims say in place of `key`. It has a value even for a name that would exhaust memory.
pub spec fn key_of(name: Str) -> Key {
  opaque

  if normalized(name) returns _ { Key(normalized(name)) } else { Key("") }
}

pub spec fn are_same(a: Str, b: Str) -> Bool { key_of(a) == key_of(b) }

fn normalized(name: Str) -> Text {
  // Most names are ASCII, which has no accents or invisible characters.
  if name.bytes.is_ascii() { return unicode.trim(name).lower_ascii() }

  // Invisible characters go first, since one could shield a space or part a letter from its accent.
  visible = name.char_list().filter(char => not is_invisible(char))
  unicode.name_key(Text.from_chars(visible))
}

// U+2800 is the Braille pattern with no dots, which Unicode doesn't call ignorable.
pub fn is_invisible(char: Char) -> Bool { unicode.is_default_ignorable(char) or char == '\u{2800}' }

// A name as it was typed, with its key worked out once, to compare with many that a file gives.
pub type Name { pub readonly spelling: Text, key: Key }
  claim @key == key_of(@spelling)

pub fn Name.new(typed: Str) -> Name {
  claim result.spelling == unicode.trim(typed)

  spelling = unicode.trim(typed)
  Name { spelling, key: key(spelling) }
}

pub fn Name.matches(self, written: Str) -> Bool {
  claim result == are_same(written, @spelling)

  written == @spelling or key(written) == @key
}
