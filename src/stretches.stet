// In a batch, each row's forms go one after another in a stretch of one buffer. A column's writer
// is told where each row's next form starts. It writes through the functions here, which keep it
// from touching another form, or from giving a value the tag of a missing one.
import masks { Lane64 }
import ./sheets { RowCount, batch_rows }
import ./values { Tag }

// Vectors are written whole, so writing a form can change this many bytes from its start on.
pub const reach = 72

// Says that what's left of the stretches is in order, and that each has room for a vector.
pub spec fn are_separate(
  starts: [Size; batch_rows],
  limits: [Size; batch_rows],
  count: RowCount,
) -> Bool {
  every later in 0..count {
    starts[later] + reach <= limits[later]
      and every row in 0..later { limits[row] <= starts[later] }
  }
}

// Says that only what's left of the stretches has changed.
pub spec fn keeps_earlier_forms(
  forms: [u8],
  before: [u8],
  starts: [Size; batch_rows],
  limits: [Size; batch_rows],
  count: RowCount,
) -> Bool {
  forms.size == before.size and every at in 0..forms.size {
    forms[at] == before[at] or any row in 0..count { starts[row] <= at < limits[row] }
  }
}

// Each stretch ends where the next starts, and the last at `end`.
pub inline fn limits_of(
  starts: [Size; batch_rows],
  count: RowCount,
  end: Size,
) -> [Size; batch_rows] {
  claim are_separate(starts, result, count)

  var limits = [end; batch_rows]
  for row in 0..count - 1 { limits[row] = starts[row + 1] }
  check_room(starts, limits, count)
  prove every later in 0..count {
    every row in 0..later { limits[row] <= starts[later] }
  }

  limits
}

// That the stretches are long enough isn't proved, so it's checked before each column is written.
pub simd fn check_room(starts: [Size; batch_rows], limits: [Size; batch_rows], count: RowCount) {
  claim every row in 0..count { starts[row] + reach <= limits[row] }

  for row in 0..count {
    if starts[row] + reach > limits[row] { panic("a row's forms have outgrown its stretch") }
  }
}

// Says that no row's form can be reached from another's.
pub spec fn are_apart(starts: [Size; batch_rows], count: RowCount) -> Bool {
  every later in 0..count {
    every row in 0..later { starts[row] + reach <= starts[later] }
  }
}

pub spec fn is_out_of_reach(at: Int, starts: [Size; batch_rows], count: RowCount) -> Bool {
  every row in 0..count { at < starts[row] or at >= starts[row] + reach }
}

pub spec fn starts_value(forms: [u8], start: Size) -> Bool {
  start < forms.size and forms[start] != Tag.missing.byte
}

// Says that nothing out of reach has changed, and no value's form has become a missing one's.
pub spec fn does_no_harm(
  forms: [u8],
  before: [u8],
  starts: [Size; batch_rows],
  count: RowCount,
) -> Bool {
  opaque

  forms.size == before.size
    and (every at in 0..forms.size {
      forms[at] == before[at] or not is_out_of_reach(at, starts, count)
    })
    and (not are_apart(starts, count) or every row in 0..count {
      starts_value(forms, starts[row]) or not starts_value(before, starts[row])
    })
}

proof fn harmless_steps_add_up(
  last: [u8],
  middle: [u8],
  first: [u8],
  starts: [Size; batch_rows],
  count: RowCount,
) {
  about does_no_harm(last, middle, starts, count), does_no_harm(middle, first, starts, count)
  claim if does_no_harm(last, middle, starts, count)
      and does_no_harm(middle, first, starts, count) {
    does_no_harm(last, first, starts, count)
  }
}

// Says also that each row has a value's form.
pub spec fn has_values(
  forms: [u8],
  before: [u8],
  starts: [Size; batch_rows],
  count: RowCount,
) -> Bool {
  does_no_harm(forms, before, starts, count)
    and (not are_apart(starts, count) or every row in 0..count { starts_value(forms, starts[row]) })
}

pub type ValueTag = u8 where it != Tag.missing.byte

// Has `write` fill in the n bytes after each form's tag, and return that tag. It takes four rows in
// each pass of its loop.
pub inline fn write_each<n>(
  edit forms: [u8],
  starts: [Size; batch_rows],
  count: RowCount,
  write: fn(Lane64, edit [u8]) -> ValueTag,
) {
  require n < reach
  claim has_values(forms, old forms, starts, count)

  for four in 0..count / 4 {
    invariant does_no_harm(forms, old forms, starts, count)
    invariant if are_apart(starts, count) {
      every done in 0..four * 4 { starts_value(forms, starts[done]) }
    }

    write_one<n>(edit forms, starts, count, four * 4, write)
    write_one<n>(edit forms, starts, count, four * 4 + 1, write)
    write_one<n>(edit forms, starts, count, four * 4 + 2, write)
    write_one<n>(edit forms, starts, count, four * 4 + 3, write)
  }

  for row in count / 4 * 4..count {
    invariant does_no_harm(forms, old forms, starts, count)
    invariant if are_apart(starts, count) {
      every done in 0..row { starts_value(forms, starts[done]) }
    }

    write_one<n>(edit forms, starts, count, row, write)
  }
}

inline fn write_one<n>(
  edit forms: [u8],
  starts: [Size; batch_rows],
  count: RowCount,
  row: Lane64,
  write: fn(Lane64, edit [u8]) -> ValueTag,
) {
  claim starts_value(forms, starts[row])
  claim if n < reach and row < count { does_no_harm(forms, old forms, starts, count) }

  edit form = forms[starts[row]..starts[row] + n + 1]
  form[0] = write(row, edit form[1..])
}

// Does the same again for the rows in the mask.
pub inline fn amend<n>(
  edit forms: [u8],
  starts: [Size; batch_rows],
  count: RowCount,
  mask: u64,
  write: fn(Lane64, edit [u8]) -> ValueTag,
) {
  require n < reach
  claim does_no_harm(forms, old forms, starts, count)

  var left = mask & sheets.low_bits(count)
  while left != 0 {
    invariant every row in count..batch_rows { not has_bit(left, row) }

    write_one<n>(edit forms, starts, count, masks.first_set_bit(left), write)
    left = masks.clear_first_set_bit(left)
  }
}
