// The fallback for a Batch, whose vector code takes a whole column at a time, and only in its usual
// spellings. This writes each of the other cells, unless it's missing.
//
// It gives the same normal forms as `values.normalize`. Its own shortcuts do that without
// allocating, and leave any cell that they can't take to that plain version.
import masks
import ./cells
import ./decimals
import ./times { Time }
import ./values { Kind, Precision, Tag, TextRules }

// Vectors are read and written whole, so they reach this far past a cell and its form.
const margin = 80

// Only the first `size` bytes are forms, and the rest is room for more.
pub type FormWriter { bytes: List<u8> = [], pub readonly size: Size = 0 }

pub fn FormWriter.new() -> FormWriter { FormWriter {} }

pub inline fn FormWriter.forms(self) -> [u8] { @bytes[..@size] }

pub inline fn FormWriter.clear(edit self) { @size = 0 }

inline fn FormWriter.make_room(edit self, count: Size) {
  if @size + count + margin > @bytes.size { @bytes.grow_to(2 * (@size + count + margin), 0) }
}

// Adds the cell that's written at `text[start..end]`. Returns its time, if its column has times.
pub inline fn FormWriter.add(edit self, text: [u8], start: Size, end: Size, kind: Kind) -> Time? {
  // No cell gets a missing value's form.
  claim old @size < @size and @bytes.get(old @size) is some(tag) and tag != Tag.missing.byte

  if end + margin > text.size { return @add_plainly(text[start..end], kind) }

  @make_room(end - start)
  quote_size = Int(text[start] == '"')
  (from, size) = (start + quote_size, end - start - 2 * quote_size)
  match kind {
    :text(rules) => if @add_text(text[from..], size, rules) { return none }
    :decimal(precision) => if @add_decimal(text[from..], size, precision) { return none }
    :time => if times.parse(text[from..from + size]) is some(time) {
      @add_time(time)
      return time
    }
  }

  @add_plainly(text[start..end], kind)
}

fn FormWriter.add_plainly(edit self, written: [u8], kind: Kind) -> Time? {
  cell = cells.unquoted(written)
  form = values.normalize(cell[..], kind)
  @make_room(form.size)
  @bytes[@size..@size + form.size].copy_from(form)
  @size += form.size
  if kind is :time { times.parse(cell) } else { none }
}

inline fn low_bits(count: Int) -> u32 { u32.wrap((u64(1) << min(count, 32)) - 1) }

// The cell is the first `size` bytes of `rest`. Returns false if it has a byte that needs escaping
// or Unicode's tables.
inline fn FormWriter.add_text(edit self, rest: [u8], size: Size, rules: TextRules) -> Bool {
  var start: Size = 0, end = size
  if rules.trim and (rest[0] <= ' ' or size == 0 or rest[size - 1] <= ' ') {
    start = size - rest[..size].trim_start().size
    end = start + rest[start..size].trim_end().size
  }

  case_bit: u8 = if rules.fold_case { 0x20 } else { 0 }
  highest: u8 = if rules.fold_case or rules.nfc { 0x7f } else { 0xff }
  for at in start..end by 32 {
    bytes = rest[at..at + 32]
    unusual = masks.bitmask_x32(k => (bytes[k] <= 1) | (bytes[k] == '"') | (bytes[k] > highest))
    if (unusual & low_bits(end - at)) != 0 { return false }

    to = @size + 1 + (at - start)
    var folded = [u8(0); 32]
    for k in 0..32 {
      folded[k] = bytes[k] | if bytes[k] -% 'A' < 26 { case_bit } else { 0 }
    }

    @bytes[to..to + 32].copy_from(folded)
  }

  @bytes[@size] = Tag.text.byte
  @bytes[@size + 1 + (end - start)] = 0
  @size += end - start + 2
  true
}

// Takes up to 32 digits and a point, with or without a minus sign.
inline fn FormWriter.add_decimal(
  edit self,
  signed: [u8],
  signed_size: Size,
  precision: Precision?,
) -> Bool {
  is_negative = signed[0] == '-'
  size = signed_size - Int(is_negative)
  if size <= 0 or size > 32 { return false }

  rest = signed[Int(is_negative)..][..65]
  cell = low_bits(size)
  digits = masks.bitmask_x32(k => rest[k] -% '0' < 10) & cell
  points = masks.bitmask_x32(k => rest[k] == '.') & cell
  if (digits | points) != cell or digits == 0 or (points & (points -% 1)) != 0 { return false }

  nonzero = digits & ~masks.bitmask_x32(k => rest[k] == '0')
  if nonzero == 0 {
    @bytes[@size] = Tag.zero.byte
    @size += 1
    return true
  }

  // The significant digits are those from `first` up to `end`, less any point among them.
  (first, end) = (nonzero.trailing_zeros(), nonzero.bit_width())
  point = min(points.trailing_zeros(), size)
  before_point = u8.wrap(point - first)  // This wraps to a large number if the point comes first.
  var joined = [u8(0); 32]
  for k in 0..32 {
    joined[k] = if u8(k) < before_point { rest[first + k] } else { rest[first + k + 1] }
  }

  edit form = @bytes[@size..][..35]
  form[2..34].copy_from(joined)
  exponent = point - first + Int(point < first)
  var count = end - first - Int((first < point) & (point < end))
  if precision is some(p) and count > exponent + Int(p.places) {
    count =
      round_digits(edit form[2..2 + count], exponent + Int(p.places), p.rounding) else return false
  }

  form[0] = if is_negative { Tag.negative.byte } else { Tag.positive.byte }
  form[1] = u8(128 + exponent)
  form[2 + count] = 0
  if is_negative {
    for at in 1..35 { form[at] = ~form[at] }
  }

  @size += count + 3
  true
}

// Returns how many digits are left, or none if the first digit would go.
fn round_digits(edit digits: [u8], keep: Int, rounding: decimals.Rounding) -> Size? {
  if keep <= 0 { return none }

  is_up = decimals.rounds_up(digits, keep, rounding)
  var count = keep
  while count > 0 and digits[count - 1] == if is_up { '9' } else { '0' } { count -= 1 }
  if count == 0 { return none }

  digits[count - 1] += u8(Int(is_up))
  count
}

inline fn FormWriter.add_time(edit self, time: Time) {
  @bytes[@size] = Tag.time.byte
  @bytes.store_be64(@size + 1, values.sortable(time.start.seconds))
  @bytes.store_be32(@size + 9, time.start.nanos)
  @size += 13
}
