test "a page leaves out a direction mark, and an error shows where it was" {
  mark = each('\u{200e}', '\u{200f}', '\u{61c}')
  expect for_page("Room{mark} 4\tB") == "Room 4\u{fffd}B"
  expect for_error("Room{mark} 4\tB").unquoted() == "Room\u{fffd} 4\u{fffd}B"
}
