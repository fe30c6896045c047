// Narrows a mismatch down to a few rows. The whole range of keys is cut into parts, each part gets
// the sum of its source rows' checks less that of its warehouse rows', and only the parts whose
// sums aren't 0 are cut again.
import masks
import parallel
import ./digests { Part }
import ./sheets
import ./standings { standing_of, weight_of }

// These only affect speed. Tests make them small, so that small tables take every path.
pub data Limits {
  most_bits: Int where 1 <= it <= 16 = 16,  // a range is cut into at most 2^most_bits parts
  small_table: Size = 1 << 18,              // each core can have its own copy of this many sums
}

// How many shares the cores divide a table of sums into.
const share_count = 4

type Bits = Int where 0 <= it <= 16
type Shift = Int where 0 <= it < 64

// One round of cutting, into parts of 2^shift ranks. `wanted` has a bit for each part that
// disagrees, and `through` has the number of such parts up to the end of each of its words.
type Level { bits: Bits, shift: Shift, wanted: List<u64> = [], through: List<u64> = [] }

// The ranges that disagree. Each has the 2^shift ranks from one of `starts` on.
type Ranges { lowest: u64, starts: List<u64>, shift: Int, levels: List<Level> = [] }

// Returns the number of the part that an offset is in, given the number of its range.
inline fn part_number(range: u32, offset: u64, bits: Bits, shift: Shift) -> u64 {
  (u64(range) << bits) | ((offset >> shift) & ((u64(1) << bits) - 1))
}

// The most rows that are sifted together. Each step takes them all in a loop with no branch to
// mispredict, so that many of its reads from a large table can be under way at once.
const sieve_size = 512

// The first `count` rows are still in. Each has its rank's offset from the lowest, and the number
// of the range that it's in.
type Sieve {
  count: Int where 0 <= it <= sieve_size = 0,
  rows: [u32; sieve_size] = [0; sieve_size],
  offsets: [u64; sieve_size] = [0; sieve_size],
  ranges: [u32; sieve_size] = [0; sieve_size],
}

inline fn Sieve.keep_between(edit self, lowest: u64, highest: u64) {
  var kept = 0
  for at in 0..@count {
    (row, offset) = (@rows[at], @offsets[at])
    (@rows[kept], @offsets[kept]) = (row, offset)
    kept += Int(offset -% lowest <= highest -% lowest)
  }

  @count = kept
}

// Keeps the rows that are in one of the ranges, and sets the ranges' numbers if they can be cut.
inline fn Sieve.keep_in(edit self, ranges: Ranges) {
  @ranges[..@count].fill(0)
  for level in ranges.levels {
    (wanted, through) = (level.wanted[..], level.through[..level.wanted.size])
    var parts = [u64(0); sieve_size], kept = 0
    for at in 0..@count {
      parts[at] = part_number(@ranges[at], @offsets[at], level.bits, level.shift)
    }

    for at in 0..@count {
      (part, row, offset) = (parts[at], @rows[at], @offsets[at])
      (parts[kept], @rows[kept], @offsets[kept]) = (part, row, offset)
      kept += Int((wanted[part / 64] >> (part % 64)) & 1)
    }

    @count = kept
    if level.shift == 0 { return }

    for at in 0..kept {
      part = parts[at]
      @ranges[at] = u32(through[part / 64] - u64((wanted[part / 64] >> (part % 64)).count_ones()))
    }
  }
}

// Cuts each range into 2^bits parts, and keeps those whose sums aren't 0.
fn Ranges.keep_parts(edit self, bits: Int, sums: [u32]) {
  var level = Level { bits, shift: @shift - bits }, starts = List<u64>()
  for first in 0..sums.size by 64 {
    word = nonzero_mask(sums[first..].first_items(64))
    sheets.for_each_row(word, bit => {
      part = first + bit
      starts.push(@starts[part >> bits] + (u64(part % (1 << bits)) << level.shift))
    })

    level.wanted.push(word)
    level.through.push(u64(starts.size))
  }

  (@starts, @shift) = (starts, level.shift)
  @levels.push(level)
}

simd fn nonzero_mask(sums: [u32]) -> u64 {
  if sums.size == 64 { return masks.bitmask_x64(k => sums[k] != 0) }
  masks.bitmask_x64(k => k < sums.size and sums[k] != 0)
}

// The rows of one part of a digest that may be in the ranges. While those are many, `rows` is none,
// which stands for all of them, and `count` is an estimate.
type Suspects { part: read Part, is_source: Bool, rows: List<u32>? = none, count: Size }
  claim if @rows is some(rows) { are_compared(@part, rows) }

// Says that the part has these rows, and none of them is set aside or left out.
spec fn are_compared(part: Part, rows: [u32]) -> Bool {
  every row in rows {
    row < part.checks.size and standing_of(part.checks[row]) is :compared
  }
}

// Visits the suspects that are in the ranges from `first` up to `end`, some at a time.
inline fn Suspects.sift(self, ranges: Ranges, first: Size, end: Size, visit: fn(Sieve)) {
  ranks = @part.ranks
  starts = ranges.starts[first..end]
  width = if ranges.shift == 64 { u64.max_value() } else { (u64(1) << ranges.shift) - 1 }

  // In an export that's in order, most parts of a digest are far from any range.
  nearest = starts.partition_point(start => start.saturating_add(width) < ranks.lowest)
  if nearest == starts.size or starts[nearest] > ranks.highest { return }

  (lowest, highest) = (starts[0], starts[starts.size - 1].saturating_add(width))
  size = if @rows is some(rows) { rows.size } else { ranks.size }
  var sieve = Sieve {}
  for from in 0..size by sieve_size {
    count = min(size - from, sieve_size)
    sieve.count = count
    if @rows is some(rows) {
      sieve.rows[..count].copy_from(rows[from..from + count])
      for at in 0..count { sieve.offsets[at] = ranks.at(sieve.rows[at]) }
    } else {
      first_row = u32(from + count) - u32(count)
      for at in 0..count { sieve.rows[at] = first_row +% u32(at) }
      ranks.unpack(from, edit sieve.offsets[..count])
    }

    if ranks.lowest < lowest or highest < ranks.highest { sieve.keep_between(lowest, highest) }
    for edit offset in sieve.offsets[..sieve.count] { offset = offset -% ranges.lowest }
    sieve.keep_in(ranges)
    visit(sieve)
  }
}

// Adds the checks to `sums`, which has 2^bits parts for each of the ranges from `first` on.
simd fn Suspects.add_checks(self, ranges: Ranges, bits: Bits, first: Size, edit sums: [u32]) {
  (checks, sign) = (@part.checks[..], if @is_source { u32(1) } else { u32.max_value() })
  shift: Shift = ranges.shift - bits
  @sift(ranges, first, first + (sums.size >> bits), sieve => {
    var parts = [u64(0); sieve_size]
    for at in 0..sieve.count {
      parts[at] = part_number(sieve.ranges[at] -% u32(first), sieve.offsets[at], bits, shift)
    }

    for at in 0..sieve.count {
      sums[parts[at]] = sums[parts[at]] +% weight_of(checks[sieve.rows[at]]) *% sign
    }
  })
}

fn sums_of_parts(all: [Suspects], ranges: Ranges, bits: Int, limits: Limits) -> List<u32> {
  var sums = List.filled(ranges.starts.size << bits, u32(0))
  if sums.size > limits.small_table {
    sums.parallel_chunks(ranges.starts.size.ceil_div(share_count) << bits, (start, edit share) => {
      for suspects in all { suspects.add_checks(ranges, bits, start >> bits, edit share) }
    })

    return sums
  }

  parallel.fold(
    all.size,
    16,
    sums,
    (edit own, at) => all[at].add_checks(ranges, bits, 0, edit own),
    (edit total, take own) => {
      for part, sum in own { total[part] = total[part] +% sum }
    },
  )
}

const sample_size = 16

// Drops the rows that aren't in the ranges, or aren't compared. Unless `must_list`, it only
// estimates how many are left if a sample says that it's more than a quarter.
simd fn Suspects.narrow(edit self, ranges: Ranges, must_list: Bool) {
  size = @part.ranks.size
  if @rows is none and not must_list and size > 0 {
    var sample = Sieve { count: sample_size }
    for at in 0..sample_size {
      sample.offsets[at] = @part.ranks.at(at * size / sample_size) - ranges.lowest
    }

    sample.keep_in(ranges)
    @count = size * sample.count / sample_size
    if sample.count * 4 > sample_size { return }
  }

  var rows = List<u32>()
  @sift(ranges, 0, ranges.starts.size, sieve => {
    for row in sieve.rows[..sieve.count] {
      if @part.standing(row) is :compared { rows.push(row) }
    }
  })

  @count = rows.size
  @rows = rows
}

// For each part of a digest, the rows that have to be looked at. `subdivided_rows` counts a row
// once for each range that it's in that was cut.
pub data Found { source: List<List<u32>>, warehouse: List<List<u32>>, subdivided_rows: Int = 0 }

// Finds the rows of each rank whose checks have different sums in the two exports. It stops when it
// would be quicker to read the rows than to cut again, so it may find some others too.
pub fn search(source: [Part], warehouse: [Part], limits: Limits = Limits {}) -> Found {
  // It never finds a row that's set aside or left out.
  claim result.source.size == source.size and result.warehouse.size == warehouse.size
  claim every at, found in result.source { are_compared(source[at], found) }
  claim every at, found in result.warehouse { are_compared(warehouse[at], found) }

  var all = source.map(part => Suspects { part, is_source: true, count: part.ranks.size })
    + warehouse.map(part => Suspects { part, is_source: false, count: part.ranks.size })
  var ranges = whole_range(all), rows = all.sum(suspects => suspects.count), subdivided_rows = 0
  while ranges.shift > 0 and rows > 4 * ranges.starts.size > 0 {
    (ranges_before, rows_before) = (ranges.starts.size, rows)
    bits = min(min(ranges.shift, limits.most_bits), (rows / ranges_before).bit_width() - 1)
    ranges.keep_parts(bits, sums_of_parts(all, ranges, bits, limits))
    subdivided_rows += rows
    if ranges.shift == 0 { break }

    all.parallel_each((_, edit suspects) => suspects.narrow(ranges, false))
    rows = all.sum(suspects => suspects.count)

    // If a cut doesn't help, the rows may share their keys, or those may just be close together.
    did_help = ranges.starts.size > ranges_before or rows * 2 <= rows_before
    if not did_help and not has_range_with_two_ranks(all, ranges) { break }
  }

  all.parallel_each((_, edit suspects) => suspects.narrow(ranges, true))
  var lists = all.map(suspects => suspects.rows else panic("the rows were just listed"))
  warehouse_lists = lists.split_off(source.size)
  Found { source: lists, warehouse: warehouse_lists, subdivided_rows }
}

fn has_range_with_two_ranks(all: [Suspects], ranges: Ranges) -> Bool {
  var latest: List<u64?> = List.filled(ranges.starts.size, none), is_found = false
  for suspects in all {
    suspects.sift(ranges, 0, ranges.starts.size, sieve => {
      for at in 0..sieve.count {
        edit offset = latest[sieve.ranges[at]]
        is_found |= offset is some(other) and other != sieve.offsets[at]
        offset = sieve.offsets[at]
      }
    })

    if is_found { return true }
  }

  false
}

fn whole_range(all: [Suspects]) -> Ranges {
  lowest =
    all.filter_map(one => if one.count > 0 { one.part.ranks.lowest } else { none }).min() else 0
  highest = all.map(one => one.part.ranks.highest).max() else 0
  Ranges { lowest, starts: [lowest], shift: (highest - lowest).bit_width() }
}

// Finds every row that's compared.
pub fn everything(source: [Part], warehouse: [Part]) -> Found {
  Found { source: source.map(compared_rows), warehouse: warehouse.map(compared_rows) }
}

fn compared_rows(part: Part) -> List<u32> {
  claim are_compared(part, result)
  claim every row, check in part.checks {
    standing_of(check) is not :compared or any found in result { found == row }
  }

  List.filled_by(part.checks.size, row => u32(row)).filter(row => part.standing(row) is :compared)
}
