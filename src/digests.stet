// What's kept of an export once it's read: its checksum and counts, and a few bytes for each row,
// with which a mismatch can be narrowed down and the row found again.
import masks
import ./checksum { Checksum }
import ./day_counts { DayCounts }
import ./exports { Side }
import ./packed { Packed }
import ./ranks { KeySet, RankFilter }
import ./rereading { Spot }
import ./sheets { batch_rows }
import ./standings { Check, Standing, standing_of }

pub data Digest {
  side: Side,
  summary: Summary,
  parts: List<Part> = [],
  days: DayCounts = DayCounts(),
}

// `unreadable` has, for each column, the number of compared rows whose cell isn't of its kind.
pub data Summary {
  checksum: Checksum = Checksum {},
  rows_set_aside: Int = 0,
  rows_left_out: Int = 0,
  unreadable: List<Int>,
}

pub spec fn Summary.total(self) -> Int { @checksum.rows + @rows_set_aside + @rows_left_out }

pub fn Summary.new(columns: Size) -> Summary { Summary { unreadable: List.filled(columns, 0) } }

pub fn Summary.merge(edit self, other: Summary) {
  claim @total() == (old self).total() + other.total()
  claim @rows_set_aside == old @rows_set_aside + other.rows_set_aside

  @checksum.merge(other.checksum)
  @rows_set_aside += other.rows_set_aside
  @rows_left_out += other.rows_left_out
  for column, count in other.unreadable { @unreadable[column] += count }
}

// Undoes a merge.
pub fn Summary.remove(edit self, other: Summary) {
  claim @total() == (old self).total() - other.total()
  claim @rows_set_aside == old @rows_set_aside - other.rows_set_aside

  @checksum.remove(other.checksum)
  @rows_set_aside -= other.rows_set_aside
  @rows_left_out -= other.rows_left_out
  for column, count in other.unreadable { @unreadable[column] -= count }
}

// What's kept of some consecutive rows.
pub data Part {
  ranks: Packed,
  checks: List<Check>,
  start: Size,
  sizes: Packed,  // in bytes, with any blank lines after the row
  first_line: Size,
  extra_lines: Packed,  // how many lines each row has beyond one, counted in the same way
}

pub inline fn Part.standing(self, row: Int) -> Standing { standing_of(@checks[row]) }

// Returns where some of the part's rows are. They have to be in order.
pub fn Part.spots(self, rows: [u32]) -> List<Spot> {
  var spots = List<Spot>(), start = @start, line = @first_line, previous: Size = 0
  spots.reserve_exact(rows.size)
  for row in rows {
    start += Int(@sizes.sum(previous, row))
    line += row - previous + Int(@extra_lines.sum(previous, row))
    previous = row
    spots.push(Spot { rank: @ranks.at(row), start, size: Int(@sizes.at(row)), line })
  }

  spots
}

spec fn Part.has_standing(self, row: Int, standing: Standing) -> Bool {
  @checks.get(row) is some(check) and standing_of(check) == standing
}

spec fn Part.may_have_key(self, row: Int, keys: KeySet, standing: Standing) -> Bool {
  @has_standing(row, standing) and @ranks.numbers.get(row) is some(rank) and keys.has_rank(rank)
}

pub fn Part.rows_with_ranks(self, keys: KeySet, standing: Standing) -> List<u32> {
  // It finds each row that has one of the keys' ranks and this standing, and no other.
  claim every at: u32 {
    result.has(at) == (at < @ranks.size and @may_have_key(at, keys, standing))
  }

  @passing_rows(keys.filter, standing).filter(row => keys.has_rank(@ranks.at(row)))
}

spec fn Part.passes(self, row: Int, filter: RankFilter, standing: Standing) -> Bool {
  @has_standing(row, standing) and @ranks.numbers.get(row) is some(rank) and filter.passes(rank)
}

// Returns the rows that have this standing, and whose ranks pass the filter.
pub simd fn Part.passing_rows(self, filter: RankFilter, standing: Standing) -> List<u32> {
  claim every at: u32 {
    if @passes(at, filter, standing) { result.has(at) }
  }

  claim every at in result { at < @ranks.size and @has_standing(at, standing) }

  var rows = List<u32>(), found = [u64(0); batch_rows]
  for first in 0..@ranks.size by batch_rows {
    invariant every at: u32 {
      if at < first and @passes(at, filter, standing) { rows.has(at) }
    }

    count = min(@ranks.size - first, batch_rows)
    @ranks.unpack(first, edit found[..count])
    var left = sheets.low_bits(count) & filter.passing(found)
    while left != 0 {
      invariant every later in count..batch_rows { not has_bit(left, later) }
      invariant every at: u32 {
        is_done = at < first + count and not has_bit(left, at - first)
        if is_done and @passes(at, filter, standing) { rows.has(at) }
      }

      row = masks.first_set_bit(left)
      if @standing(first + row) == standing { rows.push(u32(first + row)) }
      left = masks.clear_first_set_bit(left)
    }
  }

  rows
}
