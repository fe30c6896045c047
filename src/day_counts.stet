// Counts rows by their day, for the patterns that say that a day is absent or was loaded twice.
import masks
import time { DayNumber }
import ./batches { no_day }
import ./exports { Side }
import ./sheets { batch_rows, for_each_row }
import ./standings { Standing }

// The rows that those patterns ask about. Counting the others would only slow a run down.
pub type Group = source_compared | source_left_out | warehouse_set_aside | warehouse_left_out

table group_of(side: Side, standing: Standing) -> Group? {
  :source    | :compared  => :source_compared
  :source    | :set_aside => none
  :source    | :left_out  => :source_left_out
  :warehouse | :compared  => none
  :warehouse | :set_aside => :warehouse_set_aside
  :warehouse | :left_out  => :warehouse_left_out
}

// It has a counter for each group.
pub type DayCounts { counters: List<Counter> }

pub fn DayCounts.new() -> DayCounts { DayCounts { counters: Group.all.map(_ => Counter {}) } }

// Counts the rows of a batch that are in the mask.
pub inline fn DayCounts.add(
  edit self,
  side: Side,
  standing: Standing,
  days: [i32; batch_rows],
  mask: u64,
) {
  if mask != 0 and group_of(side, standing) is some(group) {
    @counters[Int(group)].add_batch(days, mask)
  }
}

// Gives another standing to some rows that were counted.
pub fn DayCounts.move(
  edit self,
  side: Side,
  rows_by_day: Map<DayNumber, Int>,
  before: Standing,
  after: Standing,
) {
  for (standing, sign) in [(before, -1), (after, 1)] {
    group = group_of(side, standing) else continue
    for day, rows in rows_by_day { @counters[Int(group)].add(i32(day), sign * rows) }
  }
}

pub fn DayCounts.merge(edit self, other: DayCounts) {
  for group, edit counter in @counters {
    other.counters[group].each_count((day, rows) => counter.add(day, rows))
  }
}

// Frees the memory that only makes `add` fast. No count changes.
pub fn DayCounts.shrink(edit self) {
  for edit counter in @counters {
    for slot in replace(edit counter.slots, []) { counter.add(slot.day, slot.rows) }
  }
}

// A day that has no such rows isn't listed.
pub fn DayCounts.rows_by_day(self, group: Group) -> Map<DayNumber, Int> {
  var counts = Map<DayNumber, Int>()
  @counters[Int(group)].each_count((day, rows) => {
    if DayNumber.of(day) is some(known) { counts.get_or_insert(known, 0) += rows }
  })

  counts.retain((_, rows) => rows > 0)
  counts
}

const slot_count = 2048

data Slot { day: i32 = no_day, rows: Int = 0 }

// Batches are counted in the slots, where days that are less than a few years apart each have their
// own. A day's count is what its slot has, if it has one, plus its entry in `rest`.
type Counter { slots: List<Slot> = [], rest: Map<i32, Int> = Map() }

inline fn Counter.add(edit self, day: i32, rows: Int) {
  if rows != 0 { @rest.get_or_insert(day, 0) += rows }
}

simd fn Counter.add_batch(edit self, days: [i32; batch_rows], mask: u64) {
  @slots.grow_to(slot_count, Slot {})

  // In an export that's in order, most rows have the same day as the first.
  first = days[0]
  alike = masks.bitmask_x64(row => days[row] == first)
  @add_to_slot(first, (mask & alike).count_ones())
  for_each_row(mask & ~alike, row => @add_to_slot(days[row], 1))
}

inline fn Counter.add_to_slot(edit self, day: i32, rows: Int) {
  edit slot = @slots[Int(day).floor_mod(slot_count)]
  if slot.day != day {
    if slot.rows > 0 { @rest.get_or_insert(slot.day, 0) += slot.rows }
    slot = Slot { day }
  }

  slot.rows += rows
}

// A day may be visited twice, with a part of its count each time.
inline fn Counter.each_count(self, visit: fn(i32, Int)) {
  for slot in @slots { visit(slot.day, slot.rows) }
  for day, rows in @rest { visit(day, rows) }
}

test "each row in the mask is counted on its day" (offsets: List<i8?>, mask: u64) {
  var counts = DayCounts(), days = [no_day; batch_rows], expected = Map<DayNumber, Int>()
  for row, offset in offsets.first_items(batch_rows) {
    day = (offset else continue) * Int(slot_count / 4)
    days[row] = i32(day)
    if ((mask >> row) & 1) == 1 { expected.get_or_insert(day, 0) += 2 }
  }

  for _ in 0..2 { counts.add(:source, :compared, days, mask) }
  expect counts.rows_by_day(:source_compared) == expected

  // The counts are the same once they're shrunk or merged, and can all be moved.
  if each(false, true) { counts.shrink() }
  var merged = DayCounts()
  merged.merge(counts)
  expect merged.rows_by_day(:source_compared) == expected
  counts.move(:source, expected, :compared, :left_out)
  expect counts.rows_by_day(:source_compared).is_empty()
  expect counts.rows_by_day(:source_left_out) == expected
}
