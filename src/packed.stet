// A list of numbers that are close together, each in as few bytes as the furthest needs.

type Width = Int where 0 <= it <= 8

pub type Packed {
  pub readonly size: Size,
  pub readonly lowest: u64,
  pub readonly highest: u64,
  width: Width,
  mask: u64,
  bytes: List<u8>,  // how far each number is above the lowest, and room to read the last one whole
}

pub simd fn Packed.of(numbers: [u64]) -> Packed {
  var lows = [numbers.first() else 0; 8], highs = [numbers.first() else 0; 8]
  for start in 0..numbers.size - 7 by 8 {
    eight = numbers[start..start + 8]
    for k in 0..8 {
      (lows[k], highs[k]) = (min(lows[k], eight[k]), max(highs[k], eight[k]))
    }
  }

  var lowest = lows[0], highest = highs[0]
  for k in 1..8 {
    (lowest, highest) = (min(lowest, lows[k]), max(highest, highs[k]))
  }

  for number in numbers.last_items(7) {
    (lowest, highest) = (min(lowest, number), max(highest, number))
  }

  width = (highest - lowest).bit_width().ceil_div(8)
  var bytes = List.filled(numbers.size * width + 8, u8(0))
  if width == 1 {
    edit narrow = bytes[..numbers.size]
    for at, number in numbers { narrow[at] = u8.wrap(number -% lowest) }
  } else if width == 2 {
    edit narrow = bytes[..numbers.size * 2]
    for at, number in numbers { narrow.store_le16(at * 2, u16.wrap(number -% lowest)) }
  } else if width > 2 {
    for at, number in numbers { bytes.store_le64(at * width, number - lowest) }
  }

  mask = if width == 8 { u64.max_value() } else { (u64(1) << (8 * width)) - 1 }
  Packed { size: numbers.size, lowest, highest, width, mask, bytes }
}

pub fn Packed.zeros(size: Size) -> Packed {
  Packed { size, lowest: 0, highest: 0, width: 0, mask: 0, bytes: List.filled(8, 0) }
}

// Fills `numbers` with those from `start` on.
pub inline fn Packed.unpack(self, start: Size, edit numbers: [u64]) {
  require start + numbers.size <= @size

  (bytes, width) = (@bytes[start * @width..], @width)
  for at in 0..numbers.size { numbers[at] = bytes.load_le64(at * width) }
  for edit number in numbers { number = @lowest +% (number & @mask) }
}

pub inline fn Packed.at(self, index: Size) -> u64 {
  require index < @size

  @lowest + (@bytes.load_le64(index * @width) & @mask)
}

// Adds up the numbers from `start` up to `end`.
pub simd fn Packed.sum(self, start: Size, end: Size) -> u64 {
  if @width == 1 {
    return @lowest * u64(end - start) + u64(@bytes[start..end].sum(byte => Int(byte)))
  }

  var total: u64 = 0
  for index in start..end { total += @at(index) }
  total
}

test "it gives back its numbers, and their sums" (base: u32, steps: List<u64>, shift: u8) {
  numbers = steps.map(step => (step >> (shift % 64)).saturating_add(base))
  packed = Packed.of(numbers)
  expect List.filled_by(packed.size, at => packed.at(at)) == numbers
  var rest = List.filled(numbers.size / 2, u64(0))
  packed.unpack(numbers.size - rest.size, edit rest)
  expect rest == numbers.last_items(rest.size)
  if shift % 64 >= 16 {
    expect packed.sum(numbers.size / 2, numbers.size) == numbers[numbers.size / 2..].sum()
  }
}
