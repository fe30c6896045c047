// Writes the normal forms of 64 rows at once, a column at a time. Each kind of column has vector
// code for its usual spellings, which leaves any other cell to a FormWriter.
import masks
import ./checksum { Fingerprint }
import ./decimal_forms
import ./exports { Export }
import ./form_writer { FormWriter }
import ./ranks
import ./sheets { RowCount, Sheet, ShortSizes, Strip, batch_rows, for_each_row }
import ./text_forms
import ./time_forms
import ./values { Kind, Tag }

// Stands for the day of a cell that isn't a time.
pub const no_day = i32.min_value()

// A form is at most this much longer than its cell, unless a FormWriter wrote it.
const usual_growth = 3

// Vectors are written whole, so they reach this far past a form.
const margin = 72

// Each row has a stretch of `bytes`, and its form in column c is from `starts[c][row]` up to
// `starts[c + 1][row]`. A mask has a bit for each row.
pub type Batch {
  pub readonly bytes: List<u8> = [],
  pub readonly starts: List<[Size; batch_rows]>,
  pub readonly days: List<[i32; batch_rows]>,  // for each column of times
  pub readonly unreadable: List<u64>,          // for each column, a mask of cells of another kind
  pub readonly count: RowCount = 0,
  sizes: ShortSizes = [0; batch_rows],  // of the cells in the latest column
  has_quotes: List<Bool>,  // for each column, whether one of its unusual cells was quoted
  spread: Size = 1,  // how many times its usual room a form may take
  writer: FormWriter = FormWriter(),
}

pub fn Batch.new(columns: Size) -> Batch {
  Batch {
    starts: List.filled(columns + 1, [0; batch_rows]),
    days: List.filled(columns, [no_day; batch_rows]),
    unreadable: List.filled(columns, 0),
    has_quotes: List.filled(columns, false),
  }
}

// Returns the forms of a row's cells, from column `first` up to column `end`.
pub inline fn Batch.forms(self, row: Size, first: Size, end: Size) -> [u8] {
  @bytes[@starts[first][row]..@starts[end][row]]
}

pub simd fn Batch.find_fingerprints(self, edit fingerprints: [Fingerprint; batch_rows]) {
  (bytes, starts, ends) = (@bytes[..], @starts[0], @starts[@starts.size - 1])
  for row in 0..@count {
    fingerprints[row] = checksum.fingerprint(bytes[starts[row]..ends[row]])
  }
}

// The key is the first `key_width` columns.
pub simd fn Batch.find_ranks(self, key_width: Size, edit found: [u64; batch_rows]) {
  if key_width == 1 {
    return ranks.rank_cells(@bytes, @starts[0], @starts[1], @count, edit found)
  }

  for row in 0..@count { found[row] = ranks.plain_rank(@forms(row, 0, key_width)) }
}

// Takes the sheet's rows from `first` on, or as many of them as fit.
pub fn Batch.fill(edit self, sheet: Sheet, first: Size, export: Export) {
  @count = min(sheet.rows - first, batch_rows)
  while not @try_to_fill(sheet, first, export) { @spread *= 2 }
}

// Returns false if a form didn't have room.
fn Batch.try_to_fill(edit self, sheet: Sheet, first: Size, export: Export) -> Bool {
  gap = usual_growth * export.columns.size * @spread + margin
  @bytes.grow_to((sheet.start(first + @count) - sheet.start(first)) * @spread + gap * @count, 0)
  edit starts = @starts[0]
  var shift = -sheet.start(first) * @spread
  for row, start in sheet.starts[first..first + @count] {
    starts[row] = start * @spread + shift
    shift += gap
  }

  for column, position in export.positions {
    strip = sheet.strip(first, @count, position)
    kind = export.columns[column].kind
    var left = strip.all() & @write_usual(strip, column, kind)
    left &= ~@write_missing(strip, column, export)
    @unreadable[column] = 0
    while left != 0 {
      if not @write_unusual(strip, column, masks.first_set_bit(left), kind) { return false }
      left = masks.clear_first_set_bit(left)
    }
  }

  true
}

// Returns a mask of the cells that are still to be written.
inline fn Batch.write_usual(edit self, strip: Strip, column: Size, kind: Kind) -> u64 {
  match kind {
    :text(rules) => text_forms.write(
      strip,
      rules,
      edit @bytes,
      @starts[column],
      edit @starts[column + 1],
      edit @sizes,
    )
    :decimal(precision) => decimal_forms.write(
      strip,
      precision,
      @has_quotes[column],
      edit @bytes,
      @starts[column],
      edit @starts[column + 1],
      edit @sizes,
    )
    :time => time_forms.write(
      strip,
      @has_quotes[column],
      edit @bytes,
      @starts[column],
      edit @starts[column + 1],
      edit @sizes,
      edit @days[column],
    )
  }
}

// Writes over the forms of the missing cells, and returns a mask of them.
simd fn Batch.write_missing(edit self, strip: Strip, column: Size, export: Export) -> u64 {
  var missing: u64 = 0
  for marker in export.dialect.missing {
    size = u8(min(marker.size, 255))
    likely = strip.all() & masks.bitmask_x64(row => @sizes[row] == size)
    if likely != 0 { missing |= strip.cells_equal_to(marker, likely) }
  }

  if missing == 0 { return 0 }

  edit bytes = @bytes[..]
  starts = copy @starts[column]
  edit ends = @starts[column + 1]
  for_each_row(missing, row => {
    bytes[starts[row]] = Tag.missing.byte
    ends[row] = starts[row] + 1
  })

  if export.columns[column].kind is :time {
    for_each_row(missing, row => { @days[column][row] = no_day })
  }

  missing
}

// Returns false if the form didn't have room.
simd fn Batch.write_unusual(edit self, strip: Strip, column: Size, row: Size, kind: Kind) -> Bool {
  (start, end) = strip.span(row)
  @has_quotes[column] |= strip.text[start] == '"'
  @writer.clear()
  time = @writer.add(strip.text, start, end, kind)
  form = @writer.forms()
  if form.size > (end - start + usual_growth) * @spread { return false }

  at = @starts[column][row]
  @bytes[at..at + form.size].copy_from(form)
  @starts[column + 1][row] = at + form.size
  @days[column][row] = if time is some(known) { i32(known.day()) } else { no_day }
  @unreadable[column] |= u64(Int(form[0] == Tag.unreadable.byte)) << row
  true
}
