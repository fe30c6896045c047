// Counts rows by their day, for the patterns that say that a day is absent or was loaded twice.
import masks
import time { DayNumber }
import ./batches { no_day }
import ./exports { Side }
import ./sheets { batch_rows, for_each_row }
import ./standings { Standing }

// The rows that those patterns ask about. Counting the others would only slow a run down.
pub type Group = source_compared | source_left_out | warehouse_set_aside | warehouse_left_out

table group_of(side: Side, standing: Standing) -> Group? {
  :source    | :compared  => :source_compared
  :source    | :set_aside => none
  :source    | :left_out  => :source_left_out
  :warehouse | :compared  => none
  :warehouse | :set_aside => :warehouse_set_aside
  :warehouse | :left_out  => :warehouse_left_out
}

// A day may have several entries, and `rows` is negative for rows that have left the group.
data Entry { group: Group, day: DayNumber, rows: Int }

// The entries are only added up when they're asked for, so merging counts costs almost nothing.
pub type DayCounts { lists: List<List<Entry>> = [] }

pub fn DayCounts.new() -> DayCounts { DayCounts {} }

pub fn DayCounts.merge(edit self, take other: DayCounts) { @lists.append(take other.lists) }

// Gives another standing to some rows that were counted.
pub fn DayCounts.move(
  edit self,
  side: Side,
  rows_by_day: Map<DayNumber, Int>,
  before: Standing,
  after: Standing,
) {
  for (standing, sign) in [(before, -1), (after, 1)] {
    group = group_of(side, standing) else continue
    @lists.push(rows_by_day.map((day, rows) => Entry { group, day, rows: sign * rows }))
  }
}

// A day that has no such rows isn't listed.
pub fn DayCounts.rows_by_day(self, group: Group) -> Map<DayNumber, Int> {
  var counts = Map<DayNumber, Int>()
  for entries in @lists {
    for entry in entries {
      if entry.group == group { counts.get_or_insert(entry.day, 0) += entry.rows }
    }
  }

  counts.retain((_, rows) => rows > 0)
  counts
}

// Makes the DayCounts for some rows of one export, as they're read. It has a table for each group.
pub type DayCounter { side: Side, tables: List<Table> }

pub fn DayCounter.new(side: Side) -> DayCounter {
  DayCounter { side, tables: Group.all.map(_ => Table {}) }
}

// Counts the rows of a batch that are in the mask.
pub inline fn DayCounter.add(edit self, standing: Standing, days: [i32; batch_rows], mask: u64) {
  if mask != 0 and group_of(@side, standing) is some(group) { @tables[Int(group)].add(days, mask) }
}

pub fn DayCounter.counts(self) -> DayCounts {
  DayCounts { lists: Group.all.map(group => @tables[Int(group)].entries(group)) }
}

const slot_count = 2048

data Slot { day: i32 = no_day, count: Int = 0 }

// Days that are less than a few years apart each have a slot. A day that loses its slot to another
// has its count moved to `displaced`.
type Table { slots: List<Slot> = [], displaced: Map<i32, Int> = Map() }

simd fn Table.add(edit self, days: [i32; batch_rows], mask: u64) {
  @slots.grow_to(slot_count, Slot {})

  // In an export that's in order, most rows have the same day as the first.
  first = days[0]
  alike = masks.bitmask_x64(row => days[row] == first)
  @add_one(first, (mask & alike).count_ones())
  for_each_row(mask & ~alike, row => @add_one(days[row], 1))
}

inline fn Table.add_one(edit self, day: i32, count: Int) {
  edit slot = @slots[Int(day).floor_mod(slot_count)]
  if slot.day != day {
    if slot.count > 0 { @displaced.get_or_insert(slot.day, 0) += slot.count }
    slot = Slot { day }
  }

  slot.count += count
}

fn Table.entries(self, group: Group) -> List<Entry> {
  counts =
    @slots.filter(slot => slot.count > 0) + @displaced.map((day, count) => Slot { day, count })
  counts.filter_map(slot => Entry { group, day: try DayNumber.of(slot.day), rows: slot.count })
}

test "each row in the mask is counted on its day" (offsets: List<i8?>, mask: u64) {
  var counter = DayCounter(:source), days = [no_day; batch_rows], expected = Map<DayNumber, Int>()
  for row, offset in offsets.first_items(batch_rows) {
    day = (offset else continue) * Int(slot_count / 4)
    days[row] = i32(day)
    if ((mask >> row) & 1) == 1 { expected.get_or_insert(day, 0) += 2 }
  }

  for _ in 0..2 { counter.add(:compared, days, mask) }
  var counts = DayCounts()
  counts.merge(counter.counts())
  expect counts.rows_by_day(:source_compared) == expected

  counts.move(:source, expected, :compared, :left_out)
  expect counts.rows_by_day(:source_compared).is_empty()
  expect counts.rows_by_day(:source_left_out) == expected
}
