// Makes text from a file or the command line safe to show. Whatever could disturb a terminal, such
// as a tab or an escape, becomes U+FFFD. Pages and errors differ, on purpose, in direction marks.
import printf
import system

// For a table's cell or a page's second line. Direction marks are left out, since they're no part
// of a name, and a pasted name often has one.
pub fn for_page(text: Str) -> Text {
  unmarked = text.char_list().filter(char => char is not '\u{200e}' | '\u{200f}' | '\u{61c}')
  printf.replace_control_chars(Text.from_chars(unmarked))
}

// Direction marks become U+FFFD too, since an error shows the clerk what was written, and a hidden
// mark may be the very mistake, as it is in a date.
pub fn for_error(text: Str) -> LogLine {
  // `unquoted_line` keeps the log from putting quotes around the text. By itself it would write
  // those characters as escapes, so they're replaced first.
  system.unquoted_line(printf.replace_control_chars(text))
}
