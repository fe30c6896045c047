// Narrows a mismatch down to a few rows. The whole range of keys is cut into parts, each part gets
// the sum of its source rows' checks less that of its warehouse rows', and only the parts whose
// sums aren't 0 are cut again.
import masks
import parallel
import ./digests { Part }
import ./sheets

// These only affect speed. Tests make them small, so that small tables take every path.
pub data Limits {
  most_bits: Int where 1 <= it <= 16 = 16,  // a range is cut into at most 2^most_bits parts
  small_table: Size = 1 << 18,              // each core can have its own copy of this many sums
}

// How many shares the cores divide a table of sums into.
const share_count = 4

// One round of cutting, into parts of 2^shift ranks. `wanted` has a bit for each part that
// disagrees, and `before` has the number of such parts before each of its words.
type Level { bits: Int, shift: Int, wanted: List<u64>, before: List<Size> }

// The ranges that disagree. Each has the 2^shift ranks from one of `starts` on.
type Ranges { lowest: u64, starts: List<u64>, shift: Int, levels: List<Level> = [] }

// Returns the number of the range that a rank is in.
inline fn Ranges.find(self, rank: u64) -> Size? {
  var range: Size = 0
  for level in @levels {
    part = part_number(range, rank - @lowest, level.bits, level.shift)
    upward = level.wanted[part / 64] >> (part % 64)
    if (upward & 1) == 0 { return none }

    range = level.before[part / 64 + 1] - upward.count_ones()
  }

  range
}

inline fn part_number(range: Size, offset: u64, bits: Int, shift: Int) -> Size {
  require 0 <= bits <= 16, 0 <= shift < 64

  (range << bits) | Int((offset >> shift) & ((u64(1) << bits) - 1))
}

// Cuts each range into 2^bits parts, and keeps those whose sums aren't 0.
fn Ranges.keep_parts(edit self, bits: Int, sums: [u32]) {
  var level = Level { bits, shift: @shift - bits, wanted: [], before: [0] }, starts = List<u64>()
  for first in 0..sums.size by 64 {
    word = nonzero_mask(sums[first..].first_items(64))
    sheets.for_each_row(word, bit => {
      part = first + bit
      starts.push(@starts[part >> bits] + (u64(part % (1 << bits)) << level.shift))
    })

    level.wanted.push(word)
    level.before.push(starts.size)
  }

  (@starts, @shift) = (starts, level.shift)
  @levels.push(level)
}

simd fn nonzero_mask(sums: [u32]) -> u64 {
  if sums.size == 64 { return masks.bitmask_x64(k => sums[k] != 0) }
  masks.bitmask_x64(k => k < sums.size and sums[k] != 0)
}

// The rows of one part of a digest that may be in the ranges. While those are many, `rows` is none,
// which stands for all of them, and `count` is an estimate.
type Suspects { part: read Part, is_source: Bool, rows: List<u32>? = none, count: Size }

// Visits the suspects whose ranks are from `lowest` to `highest`.
inline fn Suspects.each(self, lowest: u64, highest: u64, visit: fn(u32, u64)) {
  ranks = @part.ranks
  if ranks.highest < lowest or ranks.lowest > highest { return }

  if @rows is some(rows) {
    for row in rows {
      if lowest <= ranks.at(row) <= highest { visit(row, ranks.at(row)) }
    }
  } else if lowest <= ranks.lowest and ranks.highest <= highest {
    for row in 0..ranks.size { visit(u32(row), ranks.at(row)) }
  } else {
    // Rows are chosen without a branch, which would be mispredicted in a shuffled export.
    var chosen = [u32(0); 256]
    for first in 0..ranks.size by 256 {
      var count = 0
      for row in first..min(first + 256, ranks.size) {
        chosen[count] = u32(row)
        count += Int(ranks.at(row) -% lowest <= highest - lowest)
      }

      for row in chosen[..count] { visit(row, ranks.at(row)) }
    }
  }
}

// Returns the lowest and the highest rank of the ranges from `first` up to `end`.
fn Ranges.extent(self, first: Size, end: Size) -> (u64, u64) {
  width = if @shift == 64 { u64.max_value() } else { (u64(1) << @shift) - 1 }
  (@starts[first], @starts[end - 1].saturating_add(width))
}

// Adds the checks to `sums`, which has 2^bits parts for each of the ranges from `first` on.
simd fn Suspects.add_checks(self, ranges: Ranges, bits: Int, first: Size, edit sums: [u32]) {
  (lowest, highest) = ranges.extent(first, first + (sums.size >> bits))
  (sign, shift, checks) =
    (if @is_source { u32(1) } else { u32.max_value() }, ranges.shift - bits, @part.checks[..])
  @each(lowest, highest, (row, rank) => {
    if ranges.find(rank) is some(range) {
      edit sum = sums[part_number(range - first, rank - ranges.lowest, bits, shift)]
      sum = sum +% checks[row] *% sign
    }
  })
}

fn sums_of_parts(all: [Suspects], ranges: Ranges, bits: Int, limits: Limits) -> List<u32> {
  var sums = List.filled(ranges.starts.size << bits, u32(0))
  if sums.size > limits.small_table {
    sums.parallel_chunks(ranges.starts.size.ceil_div(share_count) << bits, (start, edit share) => {
      for suspects in all { suspects.add_checks(ranges, bits, start >> bits, edit share) }
    })

    return sums
  }

  parallel.fold(
    all.size,
    16,
    sums,
    (edit own, at) => all[at].add_checks(ranges, bits, 0, edit own),
    (edit total, take own) => {
      for part, sum in own { total[part] = total[part] +% sum }
    },
  )
}

const sample_size = 32

// Drops the rows that aren't in the ranges, or are set aside. Unless `must_list`, it only estimates
// how many are left if a sample says that it's more than a quarter.
simd fn Suspects.narrow(edit self, ranges: Ranges, must_list: Bool) {
  size = @part.ranks.size
  if @rows is none and not must_list and size > 0 {
    var hits = 0
    for k in 0..sample_size {
      hits += Int(ranges.find(@part.ranks.at(k * size / sample_size)) is not none)
    }

    @count = size * hits / sample_size
    if hits * 4 > sample_size { return }
  }

  var rows = List<u32>()
  if not ranges.starts.is_empty() {
    (lowest, highest) = ranges.extent(0, ranges.starts.size)
    @each(lowest, highest, (row, rank) => {
      if ranges.find(rank) is not none and @part.checks[row] != 0 { rows.push(row) }
    })
  }

  @count = rows.size
  @rows = rows
}

// For each part of a digest, the rows that have to be looked at. `subdivided_rows` counts a row
// once for each range that it's in that was cut.
pub data Found { source: List<List<u32>>, warehouse: List<List<u32>>, subdivided_rows: Int = 0 }

// Finds the rows of each rank whose checks have different sums in the two exports. It stops when it
// would be quicker to read the rows than to cut again, so it may find some others too.
pub fn search(source: [Part], warehouse: [Part], limits: Limits = Limits {}) -> Found {
  var all = source.map(part => Suspects { part, is_source: true, count: part.ranks.size })
    + warehouse.map(part => Suspects { part, is_source: false, count: part.ranks.size })
  var ranges = whole_range(all), rows = all.sum(suspects => suspects.count), subdivided_rows = 0
  while ranges.shift > 0 and rows > 4 * ranges.starts.size > 0 {
    (ranges_before, rows_before) = (ranges.starts.size, rows)
    bits = min(min(ranges.shift, limits.most_bits), (rows / ranges_before).bit_width() - 1)
    ranges.keep_parts(bits, sums_of_parts(all, ranges, bits, limits))
    subdivided_rows += rows
    if ranges.shift == 0 { break }

    all.parallel_each((_, edit suspects) => suspects.narrow(ranges, false))
    rows = all.sum(suspects => suspects.count)

    // If there was room for a part for each row, and that didn't help, the rows share their keys.
    if bits < limits.most_bits and ranges.starts.size <= ranges_before and rows * 2 > rows_before {
      break
    }
  }

  all.parallel_each((_, edit suspects) => suspects.narrow(ranges, true))
  var lists = all.map(suspects => suspects.rows else panic("the rows were just listed"))
  warehouse_lists = lists.split_off(source.size)
  Found { source: lists, warehouse: warehouse_lists, subdivided_rows }
}

fn whole_range(all: [Suspects]) -> Ranges {
  lowest =
    all.filter_map(one => if one.count > 0 { one.part.ranks.lowest } else { none }).min() else 0
  highest = all.map(one => one.part.ranks.highest).max() else 0
  Ranges { lowest, starts: [lowest], shift: (highest - lowest).bit_width() }
}

// Finds every row that isn't set aside.
pub fn everything(source: [Part], warehouse: [Part]) -> Found {
  Found { source: source.map(compared_rows), warehouse: warehouse.map(compared_rows) }
}

fn compared_rows(part: Part) -> List<u32> {
  List.filled_by(part.checks.size, row => u32(row)).filter(row => part.checks[row] != 0)
}
