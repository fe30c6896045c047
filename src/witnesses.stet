// Reads rows a second way, with the plain scanner and the plain normalizer, so that a slip in the
// vector code can't get a row blamed.
import ./cells { Grid }
import ./periods { Period }
import ./rereading { Rows }
import ./values

pub type Witness { pub readonly rows: read Rows, grid: Grid }

pub fn Witness.of(rows: Rows) -> Witness {
  grid = cells.scan_table(rows.text(), rows.export.dialect.separator, rows.export.width) catch _ {
    panic("the plain scanner refuses rows that the vector one took")
  }

  if grid.rows.size != rows.spots.size { panic("the two scanners find different rows") }
  Witness { rows, grid }
}

// Calls `use` with a cell's text, or with none if its value is missing.
inline fn Witness.with_value<T: Owned>(self, row: Size, column: Size, use: fn([u8]?) -> T) -> T {
  written = @grid.written(@rows.text(), @grid.rows[row], @rows.export.positions[column])
  if @rows.export.is_missing(written) { return use(none) }
  if written.starts_with("\"") { use(cells.unquoted(written)[..]) } else { use(written) }
}

// Panics unless the form that a cell was judged by is the plain one.
pub fn Witness.confirm_form(self, row: Size, column: Size) {
  form = @with_value(row, column, cell => values.normalize(cell, @rows.export.columns[column].kind))
  if form != @rows.forms(row, column, column + 1) {
    panic("the two normalizers give a cell different forms")
  }
}

// Panics if the row is newer than the cutoff, or might be.
pub fn Witness.confirm_is_due(self, row: Size, period: Period) {
  if period.cutoff is none { return }

  if @with_value(row, period.column, cell => period.age_of(cell)) is none | some(:newer) {
    panic("a row that's newer than the cutoff wasn't set aside")
  }
}
