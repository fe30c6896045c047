// The repair: a CSV file that says which rows to delete from the warehouse, and which to insert.
import ./exports { Export }
import ./rules { Dialect }

pub const action_heading = "repair_action"

// `columns` has the numbers of the rules' columns, in the warehouse's order. `special` has the
// bytes that get a cell quoted.
pub type Format { dialect: Dialect, columns: List<Size>, special: AsciiSet }

pub fn Format.of(warehouse: Export) -> Format {
  separator = warehouse.dialect.separator
  Format {
    dialect: warehouse.dialect,
    columns: List
      .filled_by(warehouse.columns.size, column => Size(column))
      .sorted_by(column => warehouse.positions[column]),
    special: ascii_set_where(byte => byte == separator or byte is '"' | '\r' | '\n'),
  }
}

fn Format.header(self) -> List<u8> {
  var text = List<u8>()
  @add_value(edit text, action_heading)
  for column in @columns {
    text.push(@dialect.separator)
    @add_value(edit text, @dialect.names[column])
  }

  text.push('\n')
  text
}

fn Format.needs_quotes(self, value: [u8]) -> Bool {
  value.is_empty()
    or value.find_in(@special) is not none
    or @dialect.missing.any(marker => marker.bytes == value)
}

fn Format.add_value(self, edit text: List<u8>, value: [u8]) {
  if not @needs_quotes(value) { return text.extend(value) }

  text.push('"')
  for byte in value {
    if byte == '"' { text.push('"') }
    text.push(byte)
  }

  text.push('"')
}

// Adds a value, or a marker if it's missing. Returns false if there's no marker to add.
fn Format.add_cell(self, edit text: List<u8>, cell: [u8]?) -> Bool {
  if cell is some(value) {
    @add_value(edit text, value)
  } else {
    text.extend(@dialect.missing.first() else return false)
  }

  true
}
