// Counts rows by their day. Days that are less than a few years apart each have a slot.
import masks
import time { DayNumber }
import ./batches { no_day }
import ./sheets { batch_rows, for_each_row }

const slot_count = 2048

data Slot { day: i32 = no_day, count: Int = 0 }

// A day that loses its slot to another has its count moved to `displaced`.
pub type DayCounts { slots: List<Slot> = [], displaced: Map<i32, Int> = Map() }

pub fn DayCounts.new() -> DayCounts { DayCounts {} }

// Counts the days of the rows in the mask.
pub simd fn DayCounts.add(edit self, days: [i32; batch_rows], mask: u64) {
  @slots.grow_to(slot_count, Slot {})

  // In an export that's in order, most rows have the same day as the first.
  first = days[0]
  alike = masks.bitmask_x64(row => days[row] == first)
  @add_one(first, (mask & alike).count_ones())
  for_each_row(mask & ~alike, row => @add_one(days[row], 1))
}

inline fn DayCounts.add_one(edit self, day: i32, count: Int) {
  edit slot = @slots[Int(day).floor_mod(slot_count)]
  if slot.day != day {
    if slot.count > 0 { @displaced.get_or_insert(slot.day, 0) += slot.count }
    slot = Slot { day }
  }

  slot.count += count
}

// A day may be listed twice.
pub fn DayCounts.list(self) -> List<(DayNumber, Int)> {
  counts =
    @slots.filter(slot => slot.count > 0) + @displaced.map((day, count) => Slot { day, count })
  counts.filter_map(slot => (try DayNumber.of(slot.day), slot.count))
}

test "each row in the mask is counted on its day" (offsets: List<i8?>, mask: u64) {
  var counts = DayCounts(), days = [no_day; batch_rows], expected = Map<DayNumber, Int>()
  for row, offset in offsets.first_items(batch_rows) {
    day = (offset else continue) * Int(slot_count / 4)
    days[row] = i32(day)
    if ((mask >> row) & 1) == 1 { expected.get_or_insert(day, 0) += 2 }
  }

  for _ in 0..2 { counts.add(days, mask) }
  var found = Map<DayNumber, Int>()
  for (day, count) in counts.list() { found.get_or_insert(day, 0) += count }
  expect found == expected
}
