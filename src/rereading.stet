// Reads chosen rows of an export again, so that no verdict rests on a fingerprint.
import cores
import time { DayNumber }
import ./batches { Batch }
import ./checksum { Checksum, Fingerprint }
import ./exports { Export }
import ./inputs { Input }
import ./sheets { Sheet, batch_rows }

// Where a row is. `start` is an offset in the export, or in one piece of a stash.
pub data Spot { rank: u64, start: Size, size: Size, line: Size, piece: Size = 0 }

// Rows are read together unless this many bytes are between them, which cost as much as a new read.
const widest_gap = 1536
const longest_read = 1 << 16

// Copies the rows end to end. They have to be in the export's order.
fn copy_rows(input: Input, spots: [Spot], edit into: [u8]) {
  var buffer = List<u8>(), first = 0, size = 0
  while first < spots.size {
    start = spots[first].start
    var next = first + 1, end = start + spots[first].size
    while next < spots.size
        and spots[next].start - end < widest_gap
        and end - start < longest_read {
      end = spots[next].start + spots[next].size
      next += 1
    }

    buffer.grow_to(end - start, 0)
    input.read(start, edit buffer[..end - start])
    for spot in spots[first..next] {
      into[size..size + spot.size].copy_from(buffer[spot.start - start..][..spot.size])
      size += spot.size
    }

    first = next
  }

  input.check_unchanged()
}

// Copies of rows, for when they're wanted in another order than the export's.
pub type Stash { pieces: List<List<u8>> }

// Copies the rows, which have to be in the export's order, and points the spots at the copies.
pub fn Stash.of(export: Export, edit spots: [Spot], piece_rows: Size) -> Stash {
  pieces = cores.map(spots.chunks(piece_rows).list(), some_spots => {
    var text = List.filled(some_spots.sum(spot => spot.size), u8(0))
    copy_rows(export.input, some_spots, edit text)
    text
  })

  spots.parallel_chunks(piece_rows, (first, edit some_spots) => {
    var start = 0
    for edit spot in some_spots {
      (spot.piece, spot.start) = (first / piece_rows, start)
      start += spot.size
    }
  })

  Stash { pieces }
}

// Some rows of an export, as they're written and as normal forms.
pub type Rows {
  pub readonly export: read Export,
  pub readonly spots: List<Spot>,
  sheet: Sheet,
  batches: List<Batch>,
}

// The spots have to be in the export's order.
pub fn Rows.read(export: Export, spots: [Spot]) -> Rows {
  from export

  var sheet = Sheet()
  size = spots.sum(spot => spot.size)
  sheet.write(0, size, (edit room) => copy_rows(export.input, spots, edit room))
  Rows.scanned(export, spots, sheet, size)
}

pub fn Stash.rows(self, export: Export, spots: [Spot]) -> Rows {
  from export

  var sheet = Sheet()
  size = spots.sum(spot => spot.size)
  sheet.write(0, size, (edit room) => {
    var at = 0
    for number, spot in spots {
      if spots.get(number + 8) is some(soon) {
        @pieces[soon.piece].prefetch(soon.start)
        @pieces[soon.piece].prefetch(soon.start + soon.size / 2)
        @pieces[soon.piece].prefetch(soon.start + soon.size - 1)
      }

      room[at..at + spot.size].copy_from(@pieces[spot.piece][spot.start..][..spot.size])
      at += spot.size
    }
  })

  Rows.scanned(export, spots, sheet, size)
}

fn Rows.scanned(export: Export, spots: [Spot], take text: Sheet, size: Size) -> Rows {
  from export

  var sheet = text
  _ = sheet.scan(size, max(size - 1, 0), true, export.dialect.separator, export.width) catch _ {
    panic("the rows were scanned before")
  }

  if sheet.rows != spots.size { panic("the rows aren't where they were") }

  batches = List.filled_by(sheet.rows.ceil_div(batch_rows), number => {
    var batch = Batch(export.columns.size)
    batch.fill(sheet, number * batch_rows, export)
    batch
  })

  Rows { export, spots, sheet, batches }
}

// Returns a cell with its quotes.
pub inline fn Rows.written(self, row: Size, column: Size) -> [u8] {
  @sheet.written(row, @export.positions[column])
}

// Returns the forms of a row's cells, from column `first` up to column `end`.
pub inline fn Rows.forms(self, row: Size, first: Size, end: Size) -> [u8] {
  @batches[row / batch_rows].forms(row % batch_rows, first, end)
}

pub inline fn Rows.form(self, row: Size) -> [u8] { @forms(row, 0, @export.columns.size) }

// Returns the day of a cell in a column of times.
pub inline fn Rows.day(self, row: Size, column: Size?) -> DayNumber? {
  DayNumber.of(@batches[row / batch_rows].days[try column][row % batch_rows])
}

pub fn Rows.checksum(self) -> Checksum {
  var total = Checksum {}
  var fingerprints = [Fingerprint { lanes: [0; checksum.lane_count] }; batch_rows]
  for batch in @batches {
    batch.find_fingerprints(edit fingerprints)
    total.merge(checksum.fold(fingerprints[..batch.count]))
  }

  total
}
