import csv

fn cells_of(text: [u8], grid: Grid) -> List<List<Text>> {
  grid.rows.map(row => {
    List.filled_by(row.width, column => unquoted(grid.written(text, row, column)).utf8_lossy())
  })
}

fn rows_of(text: Str, width: Size) -> List<List<Text>> {
  cells_of(text, scan_table(text, ',', width))
}

test "quotes, line endings and blank lines are read at every alignment" {
  padding = "x".repeat(each(0..130))
  rows = rows_of("{padding},\"a,\"\"b\"\"\r\n\"\r\n\r\n\n\"\",c{each("", "\n", "\r\n")}", 2)
  expect rows.map(row => row.join("|")).join("/") == "{padding}|a,\"b\"\r\n/|c"
}

test "a blank line is a row of a table with one column" {
  expect rows_of("a\n\nb\n", 1).size == 3
  expect rows_of("", 1).is_empty()
}

test "each flaw is found, at every alignment" {
  size = each(1..130)
  good = "{"x".repeat(size)},\n"
  at = good.size
  expect rows_of("{good}a\"b,c", 2) fails Malformed { at: at + 1, flaw: :stray_quote }
  expect rows_of("{good}\"a\"b,c", 2) fails Malformed { at: at + 3, flaw: :stray_quote }
  expect rows_of("{good}a,\"b\n", 2) fails Malformed { at, flaw: :unclosed_quote }
  expect rows_of("{good}a\rb,c", 2) fails Malformed { at: at + 2, flaw: :stray_return }
  expect rows_of("{good}a\n", 2) fails Malformed { at, flaw: :too_few_cells }
  expect rows_of("{good}a,b,", 2) fails Malformed { at, flaw: :too_many_cells }
}

test "a row ends at the first line feed that isn't quoted" {
  text = "a,\"b\n\"\"\"\nc\n"
  expect row_end(text, each(0..9)) == 9 and row_end(text, 9) == 11
  expect row_end("a,b", 0) is none
}

table Piece | text: Str {
  letter    | "a"
  run       | "abcdefghijklmnopqrstuvwxyz"
  separator | ","
  feed      | "\n"
  ending    | "\r\n"
  quoted    | ",\"x\"\",\n\","
  quote     | "\""
  stray     | "\rz"
}

test "the plain scanner accepts and splits what the library's reader does" (
  pieces: List<Piece>,
  padding: u8,
) {
  text = "x".repeat(padding % 64) + pieces.map(piece => piece.text).join("")
  var reader = csv.reader_with_blank_lines(text, ',')
  expected = reader.read_all() catch _ {
    expect scan(text, ',') fails Malformed { .. }
    return
  }

  expect cells_of(text, scan(text, ',')) == expected
}
