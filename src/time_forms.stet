// Writes the normal forms of a strip of times. Each cell has a lane, where its date and its time of
// day are checked and added up four bytes at a time.
import masks
import time { DayNumber }
import ./sheets { ShortSizes, Strip, batch_rows, for_each_row }
import ./times
import ./values { Tag }

const seconds_per_day = 86_400

// The sizes of 2027-01-06 and 2027-01-06 14:30:00.
const date_size = 10
const plain_size = 19

// Writes each cell's form at its offset in `starts`, and sets `ends`, `sizes` and `days`. Returns a
// mask of the cells whose forms may be wrong, which includes any on the 29th of February.
pub simd fn write(
  strip: Strip,
  may_be_quoted: Bool,
  edit forms: [u8],
  starts: [Size; batch_rows],
  edit ends: [Size; batch_rows],
  edit sizes: ShortSizes,
  edit days: [i32; batch_rows],
) -> u64 {
  var heads = [u8(0); 32 * batch_rows]
  sizes = strip.gather<32>(may_be_quoted, edit heads)

  var clocks = [u32(0); batch_rows], flaws = [u32(0); batch_rows], tails = [u32(0); batch_rows]
  for row in 0..batch_rows {
    // The first twenty bytes, with each digit as its value and each other byte as 0.
    year = heads.load_le32(row * 32) ^ word("0000")
    month = heads.load_le32(row * 32 + 4) ^ word("-00-")
    day = heads.load_le32(row * 32 + 8) ^ word("00 0")
    minute = heads.load_le32(row * 32 + 12) ^ word("0:00")
    second = heads.load_le32(row * 32 + 16) ^ word(":00Z")

    size = u32(sizes[row])
    (number, is_date) = day_number(pairs(year), pairs(((month >> 8) & 0xffff) | (day <<% 16)))
    date_flaws =
      too_high(year, 0xffff_ffff) | too_high(month, 0x00ff_ff00) | too_high(day & 0xffff, 0xffff)

    clock = (day >> 24) | ((minute & 0xff) <<% 8) | (minute & 0xffff_0000)
    (hours, minutes) = (pairs(clock) & 0xff, pairs(clock) >> 16)
    seconds = pairs(second >> 8) & 0xff
    between = (day >> 16) & 0xff
    is_clock = (hours < 24)
      & (minutes < 60)
      & (seconds < 60)
      & (size >= plain_size)
      & ((between == 0) | (between == u32('T') ^ u32(' ')))
    clock_flaws =
      too_high(clock, 0xffff_ffff) | (minute & 0xff00) | too_high(second & 0xff_ffff, 0xff_ff00)

    days[row] = number
    clocks[row] = if size == date_size { 0 } else { (hours * 60 + minutes) * 60 + seconds }
    flaws[row] = (if is_date { date_flaws } else { 1 })
      | (if size == date_size { 0 } else if is_clock { clock_flaws } else { 1 })
    tails[row] = if size == plain_size + 1 {
      second >> 24
    } else if size > plain_size {
      1
    } else {
      0
    }
  }

  var instants = [u64(0); batch_rows]
  for row in 0..batch_rows {
    instants[row] =
      values.sortable(Int(days[row]) * seconds_per_day + Int(clocks[row])).swap_bytes()
  }

  for row in 0..strip.count {
    at = starts[row]
    edit form = forms[at..at + 13]
    form[0] = Tag.time.byte
    form.store_le64(1, instants[row])
    form.store_le32(9, 0)
    ends[row] = at + 13
  }

  var unusual = masks.bitmask_x64(row => flaws[row] != 0)
  for_each_row(strip.all() & ~unusual & masks.bitmask_x64(row => tails[row] != 0), row => {
    (start, size) = strip.contents(row)
    tail = strip.text[start + plain_size..start + size]
    if not add_tail(tail, clocks[row], edit days[row], edit forms[starts[row]..]) {
      unusual |= u64(1) << row
    }
  })

  unusual
}

// Applies a fraction of a second and an offset. Returns false if the time then isn't valid.
fn add_tail(tail: [u8], clock: u32, edit day: i32, edit form: [u8]) -> Bool {
  (nanos, offset) = times.parse_tail(tail) else return false
  seconds = Int(day) * seconds_per_day + Int(clock) - offset
  day = i32(DayNumber.of(seconds.floor_div(seconds_per_day)) else return false)
  form.store_be64(1, values.sortable(seconds))
  form.store_be32(9, nanos)
  true
}

inline fn word(text: [u8]) -> u32 { text.load_le32(0) }

// Returns 0 if the bytes that `digits` covers are at most 9, and the others are 0.
inline fn too_high(bytes: u32, digits: u32) -> u32 {
  (bytes | (bytes +% (0x7f7f_7f7f ^ (digits & 0x0909_0909)))) & 0x8080_8080
}

// Turns four digits into two numbers, in the first and third bytes.
inline fn pairs(digits: u32) -> u32 {
  (((digits <<% 3) +% (digits <<% 1)) +% (digits >> 8)) & 0x00ff_00ff
}

// Two bits for each month, from month 0 on, with how many days it has beyond 28.
const extra_days: u32 = 0x3bb_eecc

// Counts days in years that begin in March, so that a leap day comes last. Those years are counted
// from 400 BC, so that none is negative. Also says whether the date exists in every year.
inline fn day_number(year_pairs: u32, date_pairs: u32) -> (i32, Bool) {
  (month, day) = (date_pairs & 0xff, date_pairs >> 16)
  exists = (month -% 1 < 12) & (day -% 1 < 28 + ((extra_days >> Int((month * 2) & 31)) & 3))

  is_early = month <= 2
  year = (year_pairs & 0xff) * 100 + (year_pairs >> 16) + if is_early { 399 } else { 400 }
  centuries = (year * 5243) >> 19  // This divides by 100.
  before_month = ((if is_early { month + 12 } else { month }) * 979 - 2919) >> 5
  count = year * 365 + (year >> 2) + (centuries >> 2) + before_month + day
  (i32.wrap(count -% centuries -% 865_566), exists)
}
