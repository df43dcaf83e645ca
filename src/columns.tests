test "but for its marks, a table is laid out as the library's is" (
  cells: List<(Text, Text, Text)>,
) {
  var rows: List<List<Text>> = [["Case", "Room", "Judge"]]

  // The grammar allows no empty name, so no row ends with an empty cell.
  for (a, b, c) in cells { rows.push([a, b, "J{c}"]) }
  expect format(rows).replace("\u{200e}", "") == unicode.format_table(rows, [])
}
