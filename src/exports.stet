// One copy of the table: CSV text with a header, and the rules for reading it.
import json
import ./cells
import ./inputs { Input }
import ./rules { Column, Dialect }
import ./runs { Body, Flaw }

pub data Unreadable { line: Size, message: Text }

const byte_order_mark = "\u{feff}"

// `positions` says which cell of a row holds each of the rules' columns.
pub type Export {
  pub readonly input: Input,
  pub readonly columns: List<Column>,
  pub readonly dialect: Dialect,
  pub readonly positions: List<Size> = [],
  pub readonly width: Size = 0,
  pub readonly body_start: Size = 0,
}

// Reads the header. Each heading has to be declared or ignored, so that a column that's added to
// the table can't go unchecked by accident.
pub fn Export.new(take input: Input, columns: [Column], dialect: Dialect) -> Export {
  var export = Export { input, columns, dialect }
  start = if export.input.bytes(0, 3) == byte_order_mark.bytes { byte_order_mark.size } else { 0 }
  (header, grid) = {
    text = first_row(export.input, start, dialect.separator)
    (text, cells.scan(text, dialect.separator))
  } catch cells.Malformed(e) {
    fail export.unreadable(Flaw { at: start + e.at, message: e.flaw.message })
  }

  [row] = grid.rows else fail Unreadable { line: 1, message: "there's no header" }
  headings =
    List.filled_by(row.width, at => cells.unquoted(grid.written(header, row, at)).utf8_lossy())

  for heading in headings {
    if not dialect.names.has(heading) and not dialect.ignore.has(heading) {
      message = "the rules neither declare nor ignore the column {json.quote(heading)}"
      fail Unreadable { line: 1, message }
    }
  }

  export.body_start = start + header.size
  export.width = row.width
  export.positions = dialect.names.map(name => position(headings, name))
  export
}

fn first_row(input: Input, start: Size, separator: u8) -> List<u8> {
  if start == input.stored_size { return [] }

  var size = 4096
  loop {
    text = input.bytes(start, size)
    if cells.row_end(text, 0) is some(end) { return text[..end] }
    if text.size < size { return text }
    cells.check_unfinished(text, separator)
    size *= 4
  }
}

fn position(headings: [Text], name: Text) -> Size {
  at = headings.find(name)
    else fail Unreadable { line: 1, message: "there's no column {json.quote(name)}" }
  if headings[at + 1..].has(name) {
    fail Unreadable { line: 1, message: "there are two columns called {json.quote(name)}" }
  }

  at
}

pub fn Export.body(self) -> Body {
  Body { input: @input, start: @body_start, separator: @dialect.separator, width: @width }
}

pub fn Export.unreadable(self, flaw: Flaw) -> Unreadable {
  Unreadable { line: @input.line_at(flaw.at), message: flaw.message }
}

// No marker has a quote in it, so a quoted cell is never missing.
pub inline fn Export.is_missing(self, written: [u8]) -> Bool {
  @dialect.missing.any(marker => marker.bytes == written)
}

// Returns a cell's text, or none if its value is missing.
pub fn Export.value(self, written: [u8]) -> List<u8>? {
  claim (result is none) == @dialect.missing.any(marker => marker.bytes == written)

  if @is_missing(written) { none } else { cells.unquoted(written) }
}

pub type Side = source | warehouse
