// Writes the normal forms of 64 rows at once, a column at a time. Each kind of column has vector
// code for its usual spellings, which leaves any other cell to a FormWriter.
import masks
import ./checksum { Fingerprint }
import ./decimal_forms
import ./exports { Export }
import ./form_writer { FormWriter }
import ./ranks
import ./sheets { RowCount, Sheet, ShortSizes, Strip, batch_rows, for_each_row }
import ./stretches { reach }
import ./text_forms
import ./time_forms
import ./values { Kind, Tag }

// Stands for the day of a cell that isn't a time.
pub const no_day = i32.min_value()

// A form is at most this much longer than its cell, unless a FormWriter wrote it.
const usual_growth = 3

// Each row has a stretch of `bytes`, and its form in column c is from `starts[c][row]` up to
// `starts[c + 1][row]`. A mask has a bit for each row.
pub type Batch {
  pub readonly bytes: List<u8> = [],
  pub readonly starts: List<[Size; batch_rows]>,
  pub readonly days: List<[i32; batch_rows]>,  // for each column of times
  pub readonly unreadable: List<u64>,          // for each column, a mask of cells of another kind
  pub readonly count: RowCount = 0,
  limits: [Size; batch_rows] = [0; batch_rows],  // where the rows' stretches end
  sizes: ShortSizes = [0; batch_rows],  // of the cells in the latest column
  has_quotes: List<Bool>,  // for each column, whether one of its unusual cells was quoted
  spread: Size = 1,  // how many times its usual room a form may take
  writer: FormWriter = FormWriter(),
}

pub fn Batch.new(columns: Size) -> Batch {
  Batch {
    starts: List.filled(columns + 1, [0; batch_rows]),
    days: List.filled(columns, [no_day; batch_rows]),
    unreadable: List.filled(columns, 0),
    has_quotes: List.filled(columns, false),
  }
}

// Returns the forms of a row's cells, from column `first` up to column `end`.
pub inline fn Batch.forms(self, row: Size, first: Size, end: Size) -> [u8] {
  @bytes[@starts[first][row]..@starts[end][row]]
}

pub simd fn Batch.find_fingerprints(self, edit fingerprints: [Fingerprint; batch_rows]) {
  (bytes, starts, ends) = (@bytes[..], @starts[0], @starts[@starts.size - 1])
  for row in 0..@count {
    fingerprints[row] = checksum.fingerprint(bytes[starts[row]..ends[row]])
  }
}

// The key is the first `key_width` columns.
pub simd fn Batch.find_ranks(self, key_width: Size, edit found: [u64; batch_rows]) {
  if key_width == 1 {
    return ranks.rank_cells(@bytes, @starts[0], @starts[1], @count, edit found)
  }

  for row in 0..@count { found[row] = ranks.plain_rank(@forms(row, 0, key_width)) }
}

// Says that a cell has a missing value's form only if it's written as one of the markers, and
// always then, unless it starts with a quote.
spec fn has_right_tag(forms: [u8], start: Size, strip: Strip, row: Int, markers: [Text]) -> Bool {
  tag = forms.get(start) else return false
  if tag == Tag.missing.byte {
    is_marker(strip, row, markers)
  } else {
    strip.is_quoted(row) or not is_marker(strip, row, markers)
  }
}

spec fn is_marker(strip: Strip, row: Int, markers: [Text]) -> Bool {
  any marker in markers { strip.is_written_as(row, marker.bytes) }
}

// So the plain version takes the same cells to be missing.
pub proof fn markers_are_the_plain_ones(
  sheet: Sheet,
  first: Size,
  row: masks.Lane64,
  position: Size,
  export: Export,
) {
  require first + row <= sheet.rows
  claim if sheet.strip(first, batch_rows, position) returns strip
      and sheet.written(first + row, position) returns cell {
    is_marker(strip, row, export.dialect.missing) == export.is_missing(cell)
  }
}

// Says that each of a column's forms has at least a tag, and that it's the right one.
spec fn Batch.has_right_tags(self, column: Int, strip: Strip, markers: [Text]) -> Bool {
  0 <= column < @starts.size - 1 and every row in 0..@count {
    start = @starts[column][row]
    start < @starts[column + 1][row] and has_right_tag(@bytes, start, strip, row, markers)
  }
}

// Takes the sheet's rows from `first` on, or as many of them as fit.
pub fn Batch.fill(edit self, sheet: Sheet, first: Size, export: Export) {
  // A missing value differs from zero, empty text and every other value in its first byte.
  claim @count == min(sheet.rows - first, batch_rows)
  claim every column, position in export.positions {
    if sheet.strip(first, @count, position) returns strip {
      @has_right_tags(column, strip, export.dialect.missing)
    }
  }

  @count = min(sheet.rows - first, batch_rows)
  while not @try_to_fill(sheet, first, export) { @spread *= 2 }
}

// Returns false if a form didn't have room.
fn Batch.try_to_fill(edit self, sheet: Sheet, first: Size, export: Export) -> Bool {
  require export.positions.size < @starts.size
  claim @count == old @count
  claim if result {
    every column, position in export.positions {
      if sheet.strip(first, @count, position) returns strip {
        @has_right_tags(column, strip, export.dialect.missing)
      }
    }
  }

  @lay_out(sheet, first, export.columns.size)
  spec firsts = @starts[0]
  for column, position in export.positions {
    invariant every done in 0..column + 1 {
      every row in 0..@count {
        firsts[row] <= @starts[done][row]
          and (done == column or @starts[done][row] < @starts[column][row])
      }
    }

    // The earlier columns stay right, since their forms lie before all that this one may write.
    invariant every done in 0..column {
      if sheet.strip(first, @count, export.positions[done]) returns earlier {
        @has_right_tags(done, earlier, export.dialect.missing)
      }
    }

    stretches.check_room(@starts[column], @limits, @count)
    if not @write_column(sheet.strip(first, @count, position), column, export) { return false }
  }

  true
}

// Gives each row a stretch with room for its forms.
simd fn Batch.lay_out(edit self, sheet: Sheet, first: Size, columns: Size) {
  require @starts.size > 0
  claim @starts.size == old @starts.size and stretches.are_separate(@starts[0], @limits, @count)

  gap = usual_growth * columns * @spread + reach
  @bytes.grow_to((sheet.start(first + @count) - sheet.start(first)) * @spread + gap * @count, 0)
  edit starts = @starts[0]
  var shift = -sheet.start(first) * @spread
  for row, start in sheet.starts[first..first + @count] {
    starts[row] = start * @spread + shift
    shift += gap
  }

  @limits = stretches.limits_of(starts, @count, @bytes.size)
}

// Returns false if a form didn't have room.
inline fn Batch.write_column(edit self, strip: Strip, column: Size, export: Export) -> Bool {
  proved require column + 1 < @starts.size and strip.count == @count
  proved require stretches.are_separate(@starts[column], @limits, @count)
  claim @count == old @count and @limits == old @limits and @starts.size == old @starts.size
  claim every other, starts in @starts { other == column + 1 or starts == (old @starts)[other] }
  claim stretches.keeps_earlier_forms(@bytes, old @bytes, @starts[column], @limits, @count)
  claim if result { @has_right_tags(column, strip, export.dialect.missing) }

  (kind, markers) = (export.columns[column].kind, export.dialect.missing[..])
  unusual = @write_usual(strip, column, kind)
  missing = find_missing(strip, markers, @sizes)
  write_missing(missing, @count, edit @bytes, @starts[column], edit @starts[column + 1])
  if kind is :time {
    for_each_row(missing, row => { @days[column][row] = no_day })
  }

  @unreadable[column] = 0
  var left = strip.all() & unusual & ~missing
  spec starts = @starts[column]
  while left != 0 {
    invariant every other in 0..@starts.size {
      other == column + 1 or @starts[other] == (old @starts)[other]
    }

    invariant stretches.keeps_earlier_forms(@bytes, old @bytes, starts, @limits, @count)
    invariant every row in 0..batch_rows {
      not has_bit(left, row) or (row < @count and not has_bit(missing, row))
    }

    invariant every row in 0..@count {
      @bytes.get(starts[row]) is some(tag)
        and (tag == Tag.missing.byte) == has_bit(missing, row)
        and (has_bit(left, row) or starts[row] < @starts[column + 1][row])
    }

    if not @write_unusual(strip, column, masks.first_set_bit(left), kind) { return false }
    left = masks.clear_first_set_bit(left)
  }

  true
}

// Returns a mask of the cells that are still to be written.
inline fn Batch.write_usual(edit self, strip: Strip, column: Size, kind: Kind) -> u64 {
  match kind {
    :text(rules) => text_forms.write(
      strip,
      rules,
      edit @bytes,
      @starts[column],
      edit @starts[column + 1],
      edit @sizes,
    )
    :decimal(precision) => decimal_forms.write(
      strip,
      precision,
      @has_quotes[column],
      edit @bytes,
      @starts[column],
      edit @starts[column + 1],
      edit @sizes,
    )
    :time => time_forms.write(
      strip,
      @has_quotes[column],
      edit @bytes,
      @starts[column],
      edit @starts[column + 1],
      edit @sizes,
      edit @days[column],
    )
  }
}

// Returns a mask of the cells whose values are missing.
simd fn find_missing(strip: Strip, markers: [Text], sizes: ShortSizes) -> u64 {
  proved require strip.has_sizes(sizes)
  claim are_found(result, strip, markers)

  var missing: u64 = 0
  for at, marker in markers {
    invariant are_found(missing, strip, markers[..at])

    size = u8(min(marker.size, 255))
    likely = strip.all() & masks.bitmask_x64(row => sizes[row] == size)
    if likely != 0 { missing |= strip.cells_equal_to(marker, likely) }
  }

  missing
}

spec fn are_found(missing: u64, strip: Strip, markers: [Text]) -> Bool {
  every row in 0..batch_rows {
    if has_bit(missing, row) {
      row < strip.count and is_marker(strip, row, markers)
    } else {
      row >= strip.count or strip.is_quoted(row) or not is_marker(strip, row, markers)
    }
  }
}

// Writes over the forms of the cells in the mask.
inline fn write_missing(
  missing: u64,
  count: RowCount,
  edit forms: [u8],
  starts: [Size; batch_rows],
  edit ends: [Size; batch_rows],
) {
  claim every at, byte in forms {
    is_written = any row in 0..count { has_bit(missing, row) and starts[row] == at }
    byte == if is_written { Tag.missing.byte } else { (old forms)[at] }
  }

  claim every row in 0..count {
    ends[row] == if has_bit(missing, row) { starts[row] + 1 } else { (old ends)[row] }
  }

  var left = missing & sheets.low_bits(count)
  while left != 0 {
    invariant every at in 0..batch_rows {
      not has_bit(left, at) or (at < count and has_bit(missing, at))
    }

    invariant every at, byte in forms {
      is_written = any done in 0..count {
        has_bit(missing, done) and not has_bit(left, done) and starts[done] == at
      }

      byte == if is_written { Tag.missing.byte } else { (old forms)[at] }
    }

    invariant every at in 0..count {
      ends[at]
        == if has_bit(missing, at) and not has_bit(left, at) {
          starts[at] + 1
        } else {
          (old ends)[at]
        }
    }

    row = masks.first_set_bit(left)
    forms[starts[row]] = Tag.missing.byte
    ends[row] = starts[row] + 1
    left = masks.clear_first_set_bit(left)
  }
}

// Returns false if the form didn't have room.
simd fn Batch.write_unusual(
  edit self,
  strip: Strip,
  column: Size,
  row: masks.Lane64,
  kind: Kind,
) -> Bool {
  require column + 1 < @starts.size
  spec first = (old @starts)[column][row]
  claim @starts.size == old @starts.size and @bytes.size == old @bytes.size
  claim every other in 0..@starts.size {
    other == column + 1 or @starts[other] == (old @starts)[other]
  }

  claim every other in 0..batch_rows {
    other == row or @starts[column + 1][other] == (old @starts)[column + 1][other]
  }

  claim every offset, byte in @bytes {
    byte == (old @bytes)[offset] or first <= offset < @limits[row]
  }

  claim if result {
    stretches.starts_value(@bytes, first) and first < @starts[column + 1][row]
  }

  (start, end) = strip.span(row)
  @has_quotes[column] |= strip.text[start] == '"'
  @writer.clear()
  time = @writer.add(strip.text, start, end, kind)
  form = @writer.forms()
  at = @starts[column][row]
  if form.size > min((end - start + usual_growth) * @spread, @limits[row] - at) { return false }

  @bytes[at..at + form.size].copy_from(form)
  @starts[column + 1][row] = at + form.size
  @days[column][row] = if time is some(known) { i32(known.day()) } else { no_day }
  @unreadable[column] |= u64(Int(form[0] == Tag.unreadable.byte)) << row
  true
}
