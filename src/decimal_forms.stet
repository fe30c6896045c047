// Writes the normal forms of a strip of decimals. Each cell of up to 16 bytes is reduced to masks
// with a bit for each byte, so that 32 cells at once can be checked, trimmed and rounded.
import masks
import ./sheets { ShortSizes, Strip, batch_rows }
import ./stretches { ValueTag, has_values }
import ./values { Precision, Tag }

type Heads = [u8; 16 * batch_rows]
type Fours = Int where 0 <= it <= batch_rows / 4  // A vector has the heads of four cells.
type Masks = [u16; batch_rows]

// With the 0 that ends them, a form's digits fill one vector.
const most_digits = 15

// Writes each cell's form at its offset in `starts`, and sets `ends` and `sizes`. Returns a mask of
// the cells whose forms may be wrong.
pub simd fn write(
  strip: Strip,
  precision: Precision?,
  may_be_quoted: Bool,
  edit forms: [u8],
  starts: [Size; batch_rows],
  edit ends: [Size; batch_rows],
  edit sizes: ShortSizes,
) -> u64 {
  // No cell gets a missing value's form, and no other form is written over.
  claim has_values(forms, old forms, starts, strip.count)
  claim every row in 0..strip.count { has_bit(result, row) or starts[row] < ends[row] }
  claim strip.has_sizes(sizes)

  var heads: Heads = [0; 16 * batch_rows]
  sizes = strip.gather<16>(may_be_quoted, edit heads)
  fours = strip.count.ceil_div(4)
  all_digits = marked(heads, fours, byte => byte -% '0' < 10)
  all_zeros = marked(heads, fours, byte => byte == '0')
  all_points = marked(heads, fours, byte => byte == '.')

  // `significant` has the digits that aren't 0, and `points` is where each cell's point is or would
  // be.
  var digits: Masks = [0; batch_rows], significant: Masks = [0; batch_rows]
  var points: Masks = [0; batch_rows], flaws: Masks = [0; batch_rows]
  for row in 0..batch_rows {
    cell = below(u16(sizes[row]))
    point = all_points[row] & cell
    digits[row] = all_digits[row] & cell
    significant[row] = digits[row] & ~all_zeros[row]
    points[row] = lowest(point | ~cell)
    others = (cell & ~(digits[row] | point)) | (point & (point -% 1))
    flaws[row] = if digits[row] == 0 { u16.max_value() } else { others }
  }

  // A first byte that's out of place may be a minus sign.
  var negative = strip.all() & masks.bitmask_x64(row => flaws[row] == 1)
  if negative != 0 {
    minuses = marked(heads, fours, byte => byte == '-')
    negative &= masks.bitmask_x64(row => (minuses[row] & 1) != 0)
    for row in 0..batch_rows { flaws[row] &= ~(minuses[row] & 1) }
  }

  raised = if precision is some(p) {
    round(heads, fours, digits, points, p, edit significant, edit flaws)
  } else {
    0
  }

  // The form has `counts` digits from `firsts` on, and skips the point after `splits` of them.
  var firsts = [u8(0); batch_rows], splits = [u8(0); batch_rows], counts = [u8(0); batch_rows]
  var tags: [ValueTag; batch_rows] = [Tag.zero.byte; batch_rows]
  var exponents = [u8(0); batch_rows], form_sizes = [u8(0); batch_rows]
  for row in 0..batch_rows {
    invariant every at in 0..row { counts[at] > most_digits or form_sizes[at] > 0 }

    (first, end, point) = (lowest(significant[row]), u16(significant[row].bit_width()), points[row])
    count = (end -% first) -% if (first < point) & (point < end) { 1 } else { 0 }
    exponent = ((128 +% point) -% first) +% if point < first { 1 } else { 0 }
    is_zero = significant[row] == 0
    firsts[row] = u8.wrap(first)
    splits[row] = u8.wrap(point -% first)  // This wraps to a large number if the point comes first.
    counts[row] = if is_zero { 0 } else { u8.wrap(count) }
    form_sizes[row] = if is_zero { 1 } else { u8.wrap(count +% 3) }
    tags[row] = if is_zero { Tag.zero.byte } else { Tag.positive.byte }
    exponents[row] = u8.wrap(exponent)
  }

  keep_digits(edit heads, firsts, splits, counts)
  for row in 0..batch_rows { ends[row] = starts[row] + Int(form_sizes[row]) }
  unusual = masks.bitmask_x64(row => flaws[row] != 0)
    | masks.bitmask_x64(row => (sizes[row] > 16) | (counts[row] > most_digits))
  nonzero = strip.all() & ~unusual & masks.bitmask_x64(row => counts[row] != 0)
  stretches.write_each<17>(edit forms, starts, strip.count, (row, edit rest) => {
    rest[0] = exponents[row]
    for k in 0..16 { rest[1 + k] = heads[row * 16 + k] }
    tags[row]
  })

  stretches.amend<17>(edit forms, starts, strip.count, raised & nonzero, (row, edit rest) => {
    rest[counts[row]] += 1
    Tag.positive.byte
  })

  stretches.amend<17>(edit forms, starts, strip.count, negative & nonzero, (_, edit rest) => {
    for k in 0..17 { rest[k] = ~rest[k] }
    Tag.negative.byte
  })

  unusual
}

// Returns a mask of the first `count` bits, or of all 16.
inline fn below(count: u16) -> u16 {
  if count < 16 { ~(u16.max_value() <<% Int(count & 15)) } else { u16.max_value() }
}

// Returns the position of the lowest bit that's set, or 16.
inline fn lowest(mask: u16) -> u16 { u16(mask.trailing_zeros()) }

inline fn marked(heads: Heads, fours: Fours, passes: fn(u8) -> Bool) -> Masks {
  var bytes = [u8(0); 2 * batch_rows], found: Masks = [0; batch_rows]
  for four in 0..fours {
    bytes.store_le64(four * 8, masks.bitmask_x64(k => passes(heads[four * 64 + k])))
  }

  for row in 0..batch_rows { found[row] = bytes.load_le16(row * 2) }
  found
}

// Drops the digits after the last place. Returns a mask of the cells whose last significant digit
// has to be raised. A carry out of the first digit, and a tie under `half_even`, count as flaws.
inline fn round(
  heads: Heads,
  fours: Fours,
  digits: Masks,
  points: Masks,
  precision: Precision,
  edit significant: Masks,
  edit flaws: Masks,
) -> u64 {
  var kept: Masks = [0; batch_rows], dropped: u16 = 0
  places = u16(min(precision.places, 16))
  for row in 0..batch_rows {
    kept[row] = below(points[row] +% places +% 1)
    dropped |= significant[row] & ~kept[row]
  }

  if dropped == 0 { return 0 }

  half: u8 = if precision.rounding is :down { 255 } else { '5' }
  (halves, nines) =
    (marked(heads, fours, byte => byte >= half), marked(heads, fours, byte => byte == '9'))
  if precision.rounding is :half_even {
    fives = marked(heads, fours, byte => byte == '5')
    for row in 0..batch_rows {
      next = kept[row] +% 1
      flaws[row] |= if (significant[row] & ~kept[row]) == next { fives[row] & next } else { 0 }
    }
  }

  var ups: Masks = [0; batch_rows]
  for row in 0..batch_rows {
    ups[row] = halves[row] & digits[row] & (kept[row] +% 1)
    raisable = digits[row] & ~nines[row] & kept[row]
    through_last = below(u16(raisable.bit_width()))
    last = through_last ^ (through_last >> 1)
    flaws[row] |= if raisable == 0 { ups[row] } else { 0 }
    significant[row] = if ups[row] == 0 {
      significant[row] & kept[row]
    } else {
      (significant[row] & through_last) | last
    }
  }

  masks.bitmask_x64(row => ups[row] != 0)
}

// Moves each cell's digits to its front, and puts zeros after them.
inline fn keep_digits(
  edit heads: Heads,
  firsts: [u8; batch_rows],
  splits: [u8; batch_rows],
  counts: [u8; batch_rows],
) {
  for four in 0..batch_rows / 4 {
    var cells = [u8(0); 64], kept = [u8(0); 64]
    for k in 0..64 { cells[k] = heads[four * 64 + k] }
    for k in 0..64 {
      (row, place) = (four * 4 + k / 16, u8(k % 16))
      from = u8(k) +% firsts[row] +% if place < splits[row] { 0 } else { 1 }
      kept[k] = if place < counts[row] { cells[from & 63] } else { 0 }
    }

    for k in 0..64 { heads[four * 64 + k] = kept[k] }
  }
}
