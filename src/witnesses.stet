// Reads rows a second way, with the plain scanner and the plain normalizer, so that a slip in the
// vector code can't get a row blamed.
import ./cells { Grid }
import ./cutoffs { Cutoff }
import ./rereading { Rows }
import ./values

pub type Witness { pub readonly rows: read Rows, grid: Grid }

pub fn Witness.of(rows: Rows) -> Witness {
  grid = cells.scan_table(rows.text(), rows.export.dialect.separator, rows.export.width) catch _ {
    panic("the plain scanner refuses rows that the vector one took")
  }

  if grid.rows.size != rows.spots.size { panic("the two scanners find different rows") }
  Witness { rows, grid }
}

fn Witness.value(self, row: Size, column: Size) -> List<u8>? {
  export = @rows.export
  export.value(@grid.written(@rows.text(), @grid.rows[row], export.positions[column]))
}

// Panics unless the form that a cell was judged by is the plain one.
pub fn Witness.confirm_form(self, row: Size, column: Size) {
  form = values.normalize(@value(row, column), @rows.export.columns[column].kind)
  if form != @rows.forms(row, column, column + 1) {
    panic("the two normalizers give a cell different forms")
  }
}

// Panics if the row is newer than the cutoff, or might be.
pub fn Witness.confirm_is_due(self, row: Size, cutoff: Cutoff) {
  if cutoff.protects(@value(row, cutoff.column)) != false {
    panic("a row that's newer than the cutoff wasn't set aside")
  }
}
