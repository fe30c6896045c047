// Writes the normal forms of a strip of times. Each cell has a lane, where its date and its time of
// day are checked and added up four bytes at a time.
import masks
import time { DayNumber }
import ./sheets { ShortSizes, Strip, batch_rows }
import ./stretches { has_values }
import ./times { seconds_per_day }
import ./values { Tag }

// The sizes of 2027-01-06 and 2027-01-06 14:30:00.
const date_size = 10
const plain_size = 19

// Writes each cell's form at its offset in `starts`, and sets `ends`, `sizes` and `days`. Returns a
// mask of the cells whose forms may be wrong, which includes any on the 29th of February.
pub simd fn write(
  strip: Strip,
  may_be_quoted: Bool,
  edit forms: [u8],
  starts: [Size; batch_rows],
  edit ends: [Size; batch_rows],
  edit sizes: ShortSizes,
  edit days: [i32; batch_rows],
) -> u64 {
  // No cell gets a missing value's form, and no other form is written over.
  claim has_values(forms, old forms, starts, strip.count)
  claim every row in 0..strip.count { has_bit(result, row) or starts[row] < ends[row] }
  claim strip.has_sizes(sizes)

  var heads = [u8(0); 32 * batch_rows]
  sizes = strip.gather<32>(may_be_quoted, edit heads)

  // Each field becomes a number from 0 to 99, in a byte of its own.
  var dates = [u32(0); batch_rows], clocks = [u32(0); batch_rows], flaws = [u32(0); batch_rows]
  var endings = [u8(0); batch_rows]
  for row in 0..batch_rows {
    // The first twenty bytes, with each digit as its value and each other byte as 0.
    year = heads.load_le32(row * 32) ^ word("0000")
    month = heads.load_le32(row * 32 + 4) ^ word("-00-")
    day = heads.load_le32(row * 32 + 8) ^ word("00 0")
    minute = heads.load_le32(row * 32 + 12) ^ word("0:00")
    second = heads.load_le32(row * 32 + 16) ^ word(":00Z")

    date = ((month >> 8) & 0xffff) | (day <<% 16)
    clock = (day >> 24) | ((minute & 0xff) <<% 8) | (minute & 0xffff_0000)
    seconds = (second >> 8) & 0xffff
    between = if (day & 0xff_0000) == u32('T' ^ ' ') << 16 { 0 } else { day & 0xff_0000 }
    date_flaws = ((over_nine(year) | over_nine(date)) & high_bits) | (month & 0xff00_00ff)
    clock_flaws = ((over_nine(clock) | over_nine(seconds)) & high_bits)
      | between
      | (minute & 0xff00)
      | (second & 0xff)

    has_clock = sizes[row] != date_size
    dates[row] = pairs(year) | (pairs(date) <<% 8)
    clocks[row] = if has_clock { pairs(clock) | (pairs(seconds) <<% 8) } else { 0 }
    flaws[row] = if has_clock { date_flaws | clock_flaws } else { date_flaws }
    endings[row] = u8(second >> 24)
  }

  var wrong = [u16(0); batch_rows]
  for row in 0..batch_rows {
    (low, high) = (u16.wrap(dates[row]), u16(dates[row] >> 16))
    (number, exists) = day_number(low & 0xff, high & 0xff, low >> 8, high >> 8)
    (hours, seconds, minutes) =
      (clocks[row] & 0xff, (clocks[row] >> 8) & 0xff, (clocks[row] >> 16) & 0xff)

    // This finds 24 hours, or 60 of the others.
    flaws[row] |= (clocks[row] +% 0x0044_4468) & high_bits
    wrong[row] = if exists & (flaws[row] == 0) { 0 } else { 1 }
    days[row] = number
    clocks[row] = hours * 3600 + minutes * 60 + seconds
  }

  var instants = [u64(0); batch_rows]
  for row in 0..batch_rows {
    instants[row] =
      values.sortable(Int(days[row]) * seconds_per_day + Int(clocks[row])).swap_bytes()
  }

  stretches.write_each<12>(edit forms, starts, strip.count, (row, edit instant) => {
    instant.store_le64(0, instants[row])
    instant.store_le32(8, 0)
    Tag.time.byte
  })

  for row in 0..batch_rows { ends[row] = starts[row] + 13 }
  var unusual = masks.bitmask_x64(row => wrong[row] != 0)
    | masks.bitmask_x64(row => (sizes[row] < plain_size) & (sizes[row] != date_size))
  has_tail = masks.bitmask_x64(
    row => (sizes[row] > plain_size + 1) | ((sizes[row] == plain_size + 1) & (endings[row] != 0))
  )
  stretches.amend<12>(edit forms, starts, strip.count, has_tail & ~unusual, (row, edit instant) => {
    (start, size) = strip.contents(row)
    tail = strip.text[start + plain_size..start + size]
    if not add_tail(tail, clocks[row], edit days[row], edit instant) { unusual |= u64(1) << row }
    Tag.time.byte
  })

  unusual
}

// Applies a fraction of a second and an offset. Returns false if the time then isn't valid.
fn add_tail(tail: [u8], clock: u32, edit day: i32, edit instant: [u8]) -> Bool {
  (nanos, offset) = times.parse_tail(tail) else return false
  seconds = Int(day) * seconds_per_day + Int(clock) - offset
  day = i32(DayNumber.of(seconds.floor_div(seconds_per_day)) else return false)
  instant.store_be64(0, values.sortable(seconds))
  instant.store_be32(8, nanos)
  true
}

inline fn word(text: [u8]) -> u32 { text.load_le32(0) }

const high_bits: u32 = 0x8080_8080

// Sets the high bit of some byte, unless they're all at most 9.
inline fn over_nine(bytes: u32) -> u32 { bytes | (bytes +% 0x7676_7676) }

// Turns four digits into two numbers, in the first and third bytes.
inline fn pairs(digits: u32) -> u32 {
  (((digits <<% 3) +% (digits <<% 1)) +% (digits >> 8)) & 0x00ff_00ff
}

// Bit m is set if month m has 31 days.
const long_months: u16 = 0b1_0101_1010_1010

// Counts days in years that begin in March, so that a leap day comes last. Those years are counted
// from 400 BC, so that none is negative. Also says whether the date exists in every year.
inline fn day_number(century: u16, year: u16, month: u16, day: u16) -> (i32, Bool) {
  length = if month == 2 { 28 } else { 30 + ((long_months >> Int(month & 15)) & 1) }
  exists = (month -% 1 < 12) & (day -% 1 < length)

  is_early = month <= 2
  years = century * 100 + year + if is_early { 399 } else { 400 }
  centuries = century + if is_early & (year == 0) { 3 } else { 4 }
  before_month = (((if is_early { month + 12 } else { month }) *% 979) -% 2919) >> 5
  rest = ((years >> 2) +% (centuries >> 2) +% before_month +% day) -% centuries
  (i32(years) * 365 + i32(rest) - 865_566, exists)
}
