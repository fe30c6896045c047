// One copy of the table: CSV text with a header, and the rules for reading it.
import json
import parallel
import ./cells
import ./rules { Column, Dialect }
import ./values

pub data Unreadable { line: Size, message: Text }

const byte_order_mark = "\u{feff}"
const page_size = 2048

// `positions` says which cell of a row holds each of the rules' columns.
pub type Export {
  pub readonly text: List<u8>,
  pub readonly columns: List<Column>,
  pub readonly dialect: Dialect,
  pub readonly positions: List<Size> = [],
  pub readonly width: Size = 0,
  pub readonly body_start: Size = 0,
  lines_before_page: List<Size>,
}

// A row's cells as they're written, in the order of the rules' columns.
pub data Row { start: Size, written: List<[u8]> }

// Reads the header. Each heading has to be declared or ignored, so that a column that's added to
// the table can't go unchecked by accident.
pub fn Export.new(take text: List<u8>, columns: [Column], dialect: Dialect) -> Export {
  var export = Export { lines_before_page: count_lines(text), text, columns, dialect }
  start = if export.text.starts_with(byte_order_mark) { byte_order_mark.size } else { 0 }
  header = cells.first_row(export.text[start..])
  grid = cells.scan(header, dialect.separator) catch e { fail export.flaw(start, e) }
  [row] = grid.rows else fail Unreadable { line: 1, message: "there's no header" }
  headings =
    List.filled_by(row.width, at => cells.unquoted(grid.written(header, row, at)).utf8_lossy())

  for heading in headings {
    if not dialect.names.has(heading) and not dialect.ignore.has(heading) {
      message = "the rules neither declare nor ignore the column {json.quote(heading)}"
      fail Unreadable { line: 1, message }
    }
  }

  export.body_start = start + header.size
  export.width = row.width
  export.positions = dialect.names.map(name => position(headings, name))
  export
}

fn position(headings: [Text], name: Text) -> Size {
  at = headings.find(name)
    else fail Unreadable { line: 1, message: "there's no column {json.quote(name)}" }
  if headings[at + 1..].has(name) {
    fail Unreadable { line: 1, message: "there are two columns called {json.quote(name)}" }
  }

  at
}

simd fn count_feeds(text: [u8]) -> Size { text.count(byte => byte == '\n') }

fn count_lines(text: [u8]) -> List<Size> {
  var counts = parallel.filled_by(
    text.size / page_size,
    page => count_feeds(text[page * page_size..][..page_size]),
  )
  counts.insert(0, 0)
  for page in 1..counts.size { counts[page] += counts[page - 1] }
  counts
}

pub fn Export.line_at(self, offset: Size) -> Size {
  1
    + @lines_before_page[offset / page_size]
    + count_feeds(@text[offset.round_down(page_size)..offset])
}

// Describes a flaw in the part of the text that begins at `start`.
pub fn Export.flaw(self, start: Size, malformed: cells.Malformed) -> Unreadable {
  Unreadable { line: @line_at(start + malformed.at), message: malformed.flaw.message }
}

// Reads a row again, after the whole export has been scanned.
pub fn Export.row_at(self, start: Size) -> Row {
  text = cells.first_row(@text[start..])
  grid = cells.scan(text, @dialect.separator) catch _ { panic("the row was scanned before") }
  Row { start, written: @positions.map(at => grid.written(text, grid.rows[0], at)) }
}

// No marker has a quote in it, so a quoted cell is never missing.
pub inline fn Export.is_missing(self, written: [u8]) -> Bool {
  @dialect.missing.any(marker => marker.bytes == written)
}

// Returns a cell's text, or none if its value is missing.
pub fn Export.value(self, written: [u8]) -> List<u8>? {
  claim (result is none) == @dialect.missing.any(marker => marker.bytes == written)

  if @is_missing(written) { none } else { cells.unquoted(written) }
}

pub fn Export.normal_form(self, written: [u8], column: Size) -> List<u8> {
  values.normalize(@value(written), @columns[column].kind)
}

pub fn Export.normal_row(self, row: Row) -> List<u8> {
  var form = List<u8>()
  for column, written in row.written { form.append(@normal_form(written, column)) }
  form
}
