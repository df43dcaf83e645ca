// Lines up a table's cells. `unicode.format_table` would drop the marks that keep them in order.
import unicode
import ./safe_text

const gap = 2
const left_to_right_mark = '\u{200e}'

pub fn format(take rows: List<List<Text>>) -> Text {
  claim never panics
  claim terminates

  var widths = List<Size>()
  for done, edit row in rows {
    invariant every measured in rows[..done] { measured.size <= widths.size }

    widths.grow_to(row.size, 0)
    for at, edit cell in row {
      // Most cells are printable ASCII, which is shown as it is.
      if not cell.bytes.all(byte => byte is ' '..='~') {
        cell = kept_in_place(safe_text.for_page(cell))
      }

      widths[at] = max(widths[at], unicode.display_width(cell))
    }
  }

  var text = ""
  for row in rows {
    for at, cell in row {
      text.add(cell)
      if at == row.size - 1 { break }
      for _ in unicode.display_width(cell)..widths[at] + gap { text.push(' ') }
    }

    text.push('\n')
  }

  text
}

// Unicode's rules would lay out right-to-left text together with the numbers and other such text
// beside it, and so reverse their cells.
fn kept_in_place(take cell: Text) -> Text {
  if cell.chars.any(is_right_to_left) {
    "{left_to_right_mark}{cell}{left_to_right_mark}"
  } else {
    cell
  }
}

fn is_right_to_left(char: Char) -> Bool {
  char is '\u{590}'..='\u{8ff}' | '\u{fb1d}'..='\u{fdff}' | '\u{fe70}'..='\u{fefc}'
}
