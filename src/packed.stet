// A list of numbers that are close together, each in as few bytes as the furthest needs. If each
// is above the one before, its index is taken off it too, so consecutive numbers take no bytes.

type Width = Int where 0 <= it <= 8

pub type Packed {
  pub readonly size: Size,
  pub readonly lowest: u64,
  pub readonly highest: u64,
  width: Width,
  mask: u64,
  step: u64,
  bytes: List<u8>,  // how far each number is above the lowest, and room to read the last one whole
}

pub simd fn Packed.of(numbers: [u64]) -> Packed {
  var lows = [numbers.first() else 0; 8], highs = [numbers.first() else 0; 8]
  for start in 0..numbers.size - 7 by 8 {
    eight = numbers[start..start + 8]
    for k in 0..8 {
      (lows[k], highs[k]) = (min(lows[k], eight[k]), max(highs[k], eight[k]))
    }
  }

  var lowest = lows[0], highest = highs[0]
  for k in 1..8 {
    (lowest, highest) = (min(lowest, lows[k]), max(highest, highs[k]))
  }

  for number in numbers.last_items(7) {
    (lowest, highest) = (min(lowest, number), max(highest, number))
  }

  is_rising = numbers.size > 1
    and numbers[0] == lowest
    and numbers[numbers.size - 1] == highest
    and falls(numbers) == 0
  step = u64(Int(is_rising))
  width =
    (highest - lowest - if is_rising { u64(numbers.size - 1) } else { 0 }).bit_width().ceil_div(8)
  var bytes = List.filled(numbers.size * width + 8, u8(0))
  if is_rising and width > 0 {
    for at, number in numbers { bytes.store_le64(at * width, number - lowest - u64(at)) }
  } else if width == 1 {
    edit narrow = bytes[..numbers.size]
    for at, number in numbers { narrow[at] = u8.wrap(number -% lowest) }
  } else if width > 1 {
    for at, number in numbers { bytes.store_le64(at * width, number - lowest) }
  }

  mask = if width == 8 { u64.max_value() } else { (u64(1) << (8 * width)) - 1 }
  Packed { size: numbers.size, lowest, highest, width, mask, step, bytes }
}

pub fn Packed.zeros(size: Size) -> Packed {
  Packed { size, lowest: 0, highest: 0, width: 0, mask: 0, step: 0, bytes: List.filled(8, 0) }
}

// Counts the numbers that aren't above the one before.
inline fn falls(numbers: [u64]) -> Int {
  var count = 0
  for at in 1..numbers.size { count += Int(numbers[at] <= numbers[at - 1]) }
  count
}

// Fills `numbers` with those from `start` on.
pub inline fn Packed.unpack(self, start: Size, edit numbers: [u64]) {
  require start + numbers.size <= @size

  (bytes, width) = (@bytes[start * @width..], @width)
  for at in 0..numbers.size { numbers[at] = bytes.load_le64(at * width) }
  var base = @lowest + @step * u64(start)
  for edit number in numbers {
    number = base +% (number & @mask)
    base = base +% @step
  }
}

pub inline fn Packed.at(self, index: Size) -> u64 {
  require index < @size

  @lowest + @step * u64(index) + (@bytes.load_le64(index * @width) & @mask)
}

// Adds up the numbers from `start` up to `end`.
pub simd fn Packed.sum(self, start: Size, end: Size) -> u64 {
  if @highest == 0 { return 0 }
  if @width == 1 and @step == 0 {
    return @lowest * u64(end - start) + u64(@bytes[start..end].sum(byte => Int(byte)))
  }

  var total: u64 = 0
  for index in start..end { total += @at(index) }
  total
}

test "it gives back its numbers, and their sums" (
  base: u32,
  steps: List<u64>,
  shift: u8,
  is_sorted: Bool,
) {
  var numbers = steps.map(step => (step >> (shift % 64)).saturating_add(base))
  if is_sorted { numbers = Set.of(numbers).keys().sorted() }
  packed = Packed.of(numbers)
  expect List.filled_by(packed.size, at => packed.at(at)) == numbers
  var rest = List.filled(numbers.size / 2, u64(0))
  packed.unpack(numbers.size - rest.size, edit rest)
  expect rest == numbers.last_items(rest.size)
  if shift % 64 >= 16 {
    expect packed.sum(numbers.size / 2, numbers.size) == numbers[numbers.size / 2..].sum()
  }
}

expect Packed.of([7, 8, 9]).width == 0 and Packed.of([7, 8, 9]).at(2) == 9
