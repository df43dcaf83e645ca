// When two spellings are the same name, of a case or an order.
import unicode

// What a name is compared by. It's never shown.
pub type Key = distinct Text

// Two names have the same key if, once invisible characters are left out, they differ only in
// capitals, in spaces at either end, or in whether an accented letter is one character or two.
pub fn key(name: Str) -> Key {
  claim never panics
  claim terminates

  // These go first, since one could shield a space at the end, or part a letter from its accent.
  visible = name.char_list().filter(char => not unicode.is_default_ignorable(char))
  Key(unicode.name_key(Text.from_chars(visible)))
}

pub spec fn are_same(a: Str, b: Str) -> Bool { key(a) == key(b) }
