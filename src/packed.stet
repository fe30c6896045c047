// A list of numbers that are close together, each in as few bytes as the furthest needs. If each
// is above the one before, its index is taken off it too, so consecutive numbers take no bytes.

type Width = Int where 0 <= it <= 8

pub type Packed {
  pub readonly numbers: ProofOnly<List<u64>>,
  pub readonly size: Size,
  pub readonly lowest: u64,
  pub readonly highest: u64,
  width: Width,
  mask: u64,
  step: u64,
  bytes: List<u8>,  // how far each number is above the lowest, and room to read the last one whole
}
  claim @numbers.size == @size and @bytes.size == @size * @width + 8
  claim @step <= 1 and @mask == mask_of(@width)
  claim every number in @numbers { @lowest <= number <= @highest }
  claim every at, number in @numbers { number == @lowest + @step * at + field(@bytes, @width, at) }

inline fn mask_of(width: Width) -> u64 {
  if width == 8 { u64.max_value() } else { (u64(1) << (8 * width)) - 1 }
}

// The number that's stored at an index.
spec fn field(bytes: [u8], width: Width, index: Int) -> Int {
  if 0 <= index * width <= bytes.size - 8 {
    bytes.load_le64(index * width) & mask_of(width)
  } else {
    0
  }
}

// It writes a whole word, so the fields have to be stored in order.
inline fn store_field(edit bytes: [u8], width: Width, index: Size, value: u64) {
  proved require value <= mask_of(width)
  claim field(bytes, width, index) == value
  claim every at in 0..index { field(bytes, width, at) == field(old bytes, width, at) }

  bytes.store_le64(index * width, value)
}

// Returns the lowest and the highest.
inline fn limits(numbers: [u64]) -> (u64, u64) {
  claim every number in numbers { result.0 <= number <= result.1 }

  var lows = [numbers.first() else 0; 8], highs = [numbers.first() else 0; 8]
  for start in 0..numbers.size - 7 by 8 {
    eight = numbers[start..start + 8]
    for k in 0..8 {
      (lows[k], highs[k]) = (min(lows[k], eight[k]), max(highs[k], eight[k]))
    }
  }

  var lowest = lows[0], highest = highs[0]
  for k in 1..8 {
    (lowest, highest) = (min(lowest, lows[k]), max(highest, highs[k]))
  }

  for number in numbers.last_items(7) {
    (lowest, highest) = (min(lowest, number), max(highest, number))
  }

  (lowest, highest)
}

pub simd fn Packed.of(numbers: [u64]) -> Packed {
  claim result.numbers == numbers

  (lowest, highest) = limits(numbers)
  is_rising = numbers.size > 1
    and numbers[0] == lowest
    and numbers[numbers.size - 1] == highest
    and falls(numbers) == 0
  step = u64(Int(is_rising))
  furthest = highest - lowest - if is_rising { u64(numbers.size - 1) } else { 0 }
  width = width_of(furthest)
  if is_rising {
    proof rising_numbers_are_apart(numbers)
  }

  var bytes = List.filled(numbers.size * width + 8, u8(0))
  if is_rising and width > 0 {
    for at, number in numbers {
      store_field(edit bytes, width, at, number - lowest - u64(at))
    }
  } else if width == 1 {
    edit narrow = bytes[..numbers.size]
    for at, number in numbers { narrow[at] = u8.wrap(number -% lowest) }
    prove every at in 0..numbers.size { field(bytes, 1, at) == bytes[at] }
  } else if width > 1 {
    for at, number in numbers {
      invariant every i in 0..at { field(bytes, width, i) == numbers[i] - lowest }

      store_field(edit bytes, width, at, number - lowest)
    }
  }

  Packed {
    numbers: proof_only(numbers),
    size: numbers.size,
    lowest,
    highest,
    width,
    mask: mask_of(width),
    step,
    bytes,
  }
}

inline fn width_of(number: u64) -> Width {
  claim number <= mask_of(result)

  number.bit_width().ceil_div(8)
}

proof fn rising_numbers_are_apart(numbers: [u64]) {
  require every at in 1..numbers.size { numbers[at - 1] < numbers[at] }
  claim every at, number in numbers {
    number - at <= numbers[numbers.size - 1] - (numbers.size - 1)
  }
}

proof fn raised_sum(numbers: [u64], bytes: [u8], lowest: u64) {
  require numbers.size == bytes.size, every at, byte in bytes { numbers[at] == lowest + byte }
  claim numbers.sum() == lowest * bytes.size + bytes.sum(byte => Int(byte))
}

pub fn Packed.zeros(size: Size) -> Packed {
  claim result.size == size and every number in result.numbers { number == 0 }

  Packed {
    numbers: proof_only(range_list(0, size).map(_ => u64(0))),
    size,
    lowest: 0,
    highest: 0,
    width: 0,
    mask: 0,
    step: 0,
    bytes: List.filled(8, 0),
  }
}

// Counts the numbers that aren't above the one before.
inline fn falls(numbers: [u64]) -> Int {
  claim if result == 0 {
    every at in 1..numbers.size { numbers[at - 1] < numbers[at] }
  }

  var count = 0
  for at in 1..numbers.size { count += Int(numbers[at] <= numbers[at - 1]) }
  count
}

// Fills `numbers` with those from `start` on.
pub inline fn Packed.unpack(self, start: Size, edit numbers: [u64]) {
  require start + numbers.size <= @size
  claim numbers == @numbers[start..start + numbers.size]

  (bytes, width) = (@bytes[start * @width..], @width)
  for at in 0..numbers.size {
    invariant every i in 0..at { (numbers[i] & @mask) == field(@bytes, width, start + i) }

    numbers[at] = bytes.load_le64(at * width)
  }

  var base = @lowest + @step * u64(start)
  for at, edit number in numbers {
    invariant at == numbers.size or base == @lowest + @step * (start + at)
    invariant every i in 0..at { numbers[i] == @numbers[start + i] }

    number = base +% (number & @mask)
    base = base +% @step
  }
}

pub inline fn Packed.at(self, index: Size) -> u64 {
  require index < @size
  claim result == @numbers[index]

  @lowest + @step * u64(index) + (@bytes.load_le64(index * @width) & @mask)
}

// Adds up the numbers from `start` up to `end`.
pub simd fn Packed.sum(self, start: Size, end: Size) -> u64 {
  require start <= end <= @size
  claim result == @numbers[start..end].sum()

  if @highest == 0 { return 0 }
  if @width == 1 and @step == 0 {
    proof raised_sum(@numbers[start..end], @bytes[start..end], @lowest)
    return @lowest * u64(end - start) + u64(@bytes[start..end].sum(byte => Int(byte)))
  }

  var total: u64 = 0
  for index in start..end { total += @at(index) }
  total
}

test "a Packed gives back its numbers, and their sums" (
  base: u32,
  steps: List<u64>,
  shift: u8,
  is_sorted: Bool,
) {
  var numbers = steps.map(step => (step >> (shift % 64)).saturating_add(base))
  if is_sorted { numbers = Set.of(numbers).keys().sorted() }
  packed = Packed.of(numbers)
  expect List.filled_by(packed.size, at => packed.at(at)) == numbers
  var rest = List.filled(numbers.size / 2, u64(0))
  packed.unpack(numbers.size - rest.size, edit rest)
  expect rest == numbers.last_items(rest.size)
  if shift % 64 >= 16 {
    expect packed.sum(numbers.size / 2, numbers.size) == numbers[numbers.size / 2..].sum()
  }
}

expect Packed.of([7, 8, 9]).width == 0 and Packed.of([7, 8, 9]).at(2) == 9
