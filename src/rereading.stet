// Reads chosen rows of an export again, so that no verdict rests on a fingerprint.
import cores
import time { DayNumber }
import ./batches { Batch }
import ./cells
import ./checksum { Checksum, Fingerprint }
import ./exports { Export }
import ./inputs { Input }
import ./sheets { Sheet, batch_rows }
import ./values { Tag }

// Where a row is. `start` is an offset in the export, or in one piece of a stash.
pub data Spot { rank: u64, start: Size, size: Size, line: Size, piece: Size = 0 }

// Rows are read together unless this many bytes are between them, which cost as much as a new read.
const widest_gap = 3072
const longest_read = 1 << 16

// Copies the rows end to end. They have to be in the export's order.
fn copy_rows(input: Input, spots: [Spot], edit into: [u8], edit buffer: List<u8>) {
  // Nothing that it read is used unless the file was then found to be unchanged.
  claim if succeeds {
    after Input.read returned _ { Input.check_unchanged returned _ }
  }

  var first = 0, size = 0
  while first < spots.size {
    start = spots[first].start
    var next = first + 1, end = start + spots[first].size
    while next < spots.size
        and spots[next].start - end < widest_gap
        and end - start < longest_read {
      end = spots[next].start + spots[next].size
      next += 1
    }

    buffer.grow_to(end - start, 0)
    input.read(start, edit buffer[..end - start])
    for spot in spots[first..next] {
      into[size..size + spot.size].copy_from(buffer[spot.start - start..][..spot.size])
      size += spot.size
    }

    first = next
  }

  input.check_unchanged()
}

// Copies of rows, for when they're wanted in another order than the export's.
pub type Stash { pieces: List<List<u8>> }

// Copies the rows, which have to be in the export's order, and points the spots at the copies.
pub fn Stash.of(export: Export, edit spots: [Spot], piece_rows: Size) -> Stash {
  pieces = cores.map(spots.chunks(piece_rows).list(), some_spots => {
    var text = List.filled(some_spots.sum(spot => spot.size), u8(0)), buffer = List<u8>()
    copy_rows(export.input, some_spots, edit text, edit buffer)
    text
  })

  spots.parallel_chunks(piece_rows, (first, edit some_spots) => {
    var start = 0
    for edit spot in some_spots {
      (spot.piece, spot.start) = (first / piece_rows, start)
      start += spot.size
    }
  })

  Stash { pieces }
}

fn Stash.copy_rows(self, spots: [Spot], edit into: [u8]) {
  var at = 0
  for number, spot in spots {
    if spots.get(number + 8) is some(soon) {
      for offset in [0, soon.size / 2, soon.size - 1] {
        @pieces[soon.piece].prefetch(soon.start + offset)
      }
    }

    into[at..at + spot.size].copy_from(@pieces[spot.piece][spot.start..][..spot.size])
    at += spot.size
  }
}

// Some rows of an export, as they're written and as normal forms. Its buffers can be used again.
pub type Rows {
  pub readonly export: read Export,
  pub readonly spots: List<Spot> = [],
  sheet: Sheet = Sheet(),
  batches: List<Batch> = [],
  buffer: List<u8> = [],
}

pub fn Rows.new(export: Export) -> Rows { Rows { export } }

// Without a stash, the spots have to be in the export's order.
pub fn Rows.read(edit self, spots: [Spot], stash: read Stash? = none) {
  size = spots.sum(spot => spot.size)
  edit buffer = @buffer
  input = @export.input
  @sheet.write(0, size, (edit room) => {
    if stash is some(copies) {
      copies.copy_rows(spots, edit room)
    } else {
      copy_rows(input, spots, edit room, edit buffer)
    }
  })

  _ = @sheet.scan(size, max(size - 1, 0), true, @export.dialect.separator, @export.width) catch _ {
    panic("the rows were scanned before")
  }

  if @sheet.rows != spots.size { panic("the rows aren't where they were") }

  @spots.clear()
  @spots.extend(spots)
  for number in 0..spots.size.ceil_div(batch_rows) {
    if number == @batches.size { @batches.push(Batch(@export.columns.size)) }
    @batches[number].fill(@sheet, number * batch_rows, @export)
  }
}

// The rows end to end, as the export has them.
pub inline fn Rows.text(self) -> [u8] { @sheet.bytes[..@sheet.start(@sheet.rows)] }

// Calls `use` with a cell's text, or with none if its value is missing. The text is only copied if
// it has a quote in it.
pub inline fn Rows.with_value<T: Owned>(self, row: Size, column: Size, use: fn([u8]?) -> T) -> T {
  written = @sheet.written(row, @export.positions[column])
  inside = if written.starts_with("\"") { written[1..written.size - 1] } else { written }
  has_quote = @sheet.has_escapes and inside.has('"')
  unescaped = if has_quote { cells.unquoted(written) } else { List<u8>() }
  is_missing = @forms(row, column, column + 1)[0] == Tag.missing.byte
  use(if is_missing { none } else if has_quote { unescaped[..] } else { inside })
}

// Returns the forms of a row's cells, from column `first` up to column `end`.
pub inline fn Rows.forms(self, row: Size, first: Size, end: Size) -> [u8] {
  @batches[row / batch_rows].forms(row % batch_rows, first, end)
}

pub inline fn Rows.form(self, row: Size) -> [u8] { @forms(row, 0, @export.columns.size) }

pub inline fn Rows.is_unreadable(self, row: Size, column: Size) -> Bool {
  @forms(row, column, column + 1)[0] == Tag.unreadable.byte
}

// Visits the columns in which a row differs, under the rules, from one of `others`.
pub inline fn Rows.each_changed_column(
  self,
  row: Size,
  others: Rows,
  other: Size,
  visit: fn(Size),
) {
  (same, count) = (@form(row).common_prefix(others.form(other)).size, @export.columns.size)
  var end: Size = 0
  for column in 0..count {
    form = @forms(row, column, column + 1)
    end += form.size
    if end <= same or form == others.forms(other, column, column + 1) { continue }

    visit(column)
    if @forms(row, column + 1, count) == others.forms(other, column + 1, count) { return }
  }
}

// Returns the day of a cell in a column of times.
pub inline fn Rows.day(self, row: Size, column: Size?) -> DayNumber? {
  DayNumber.of(@batches[row / batch_rows].days[try column][row % batch_rows])
}

pub fn Rows.checksum(self) -> Checksum {
  var total = Checksum {}
  var fingerprints = [Fingerprint { lanes: [0; checksum.lane_count] }; batch_rows]
  for batch in @batches[..@spots.size.ceil_div(batch_rows)] {
    batch.find_fingerprints(edit fingerprints)
    total.merge(checksum.fold(fingerprints[..batch.count]))
  }

  total
}
