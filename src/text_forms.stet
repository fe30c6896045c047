// Writes the normal forms of a strip of text cells, with one vector for each.
import masks { Lane64 }
import ./sheets { ShortSizes, Strip, batch_rows, low_bits }
import ./stretches { has_values }
import ./values { Tag, TextRules }

// Writes each cell's form at its offset in `starts`, and sets `ends`, and the cells' `sizes`
// without their quotes. Returns a mask of the cells whose forms may be wrong.
pub simd fn write(
  strip: Strip,
  rules: TextRules,
  edit forms: [u8],
  starts: [Size; batch_rows],
  edit ends: [Size; batch_rows],
  edit short_sizes: ShortSizes,
) -> u64 {
  // No cell gets a missing value's form, and no other form is written over.
  claim has_values(forms, old forms, starts, strip.count)
  claim every row in 0..strip.count { has_bit(result, row) or starts[row] < ends[row] }
  claim strip.has_sizes(short_sizes)

  if rules == (TextRules {}) {
    short_sizes = write_each(strip, edit forms, starts, (_, start, size, edit text) => {
      write_exact(strip.text[start..start + 64], size, edit text)
    })

    for row in 0..batch_rows { ends[row] = starts[row] + Int(short_sizes[row]) + 2 }
    return too_long_or_escaped(strip, short_sizes)
  }

  var kept = [u8(0); batch_rows], odd_bytes = [u64(0); batch_rows]
  short_sizes = write_each(strip, edit forms, starts, (row, start, size, edit text) => {
    (kept[row], odd_bytes[row]) =
      write_loose(strip.text[start..start + 128], size, rules, edit text)
  })

  for row in 0..batch_rows { ends[row] = starts[row] + Int(kept[row]) + 2 }
  var unusual = too_long_or_escaped(strip, short_sizes)
  odd = masks.bitmask_x64(row => odd_bytes[row] != 0) & ~unusual
  letters = two_byte_letters[Int(rules.fold_case) * 2 + Int(rules.nfc)]
  stretches.amend<65>(edit forms, starts, strip.count, odd, (row, edit text) => {
    are_known = replace_letters(edit text, odd_bytes[row], letters)
    unusual |= u64(Int(not are_known)) << row
    Tag.text.byte
  })

  unusual
}

// `write_text` is given each row, the start and the size of what's inside its cell's quotes, and
// the 65 bytes after its form's tag. A cell that's too long is given some smaller size, since it
// will be written again. Returns the cells' sizes.
inline fn write_each(
  strip: Strip,
  edit forms: [u8],
  starts: [Size; batch_rows],
  write_text: fn(Lane64, Size, Lane64, edit [u8]),
) -> ShortSizes {
  claim has_values(forms, old forms, starts, strip.count)
  claim strip.has_sizes(result)

  (text, marks, stride) = (strip.text, strip.marks, strip.stride)
  var sizes = [0; batch_rows], cell: Int = 0
  spec var done = 0
  if strip.has_quotes {
    stretches.write_each<65>(edit forms, starts, strip.count, (row, edit into) => {
      invariant cell == done * stride
      invariant every at in 0..min(done, batch_rows) {
        strip.is_quoted(at) or sizes[at] == strip.size_of(at)
      }

      prove row == done
      pair = marks[cell..cell + 2]
      quote = Int(text[pair[0]] == '"')
      sizes[row] = pair[1] - 1 - quote - (pair[0] + quote)
      write_text(row, pair[0] + quote, sizes[row] & 63, edit into)
      cell += stride
      spec done += 1
      Tag.text.byte
    })
  } else {
    stretches.write_each<65>(edit forms, starts, strip.count, (row, edit into) => {
      invariant cell == done * stride
      invariant every at in 0..min(done, batch_rows) { sizes[at] == strip.size_of(at) }

      prove row == done
      pair = marks[cell..cell + 2]
      sizes[row] = pair[1] - 1 - pair[0]
      write_text(row, pair[0], sizes[row] & 63, edit into)
      cell += stride
      spec done += 1
      Tag.text.byte
    })
  }

  sheets.shortened(sizes)
}

inline fn write_exact(bytes: [u8], size: Lane64, edit into: [u8]) {
  require bytes.size == 64, into.size == 65

  for k in 0..64 { into[k] = bytes[k] }
  into[size] = 0
}

// Trims spaces and folds ASCII. Returns how many bytes it kept, and a mask of those that are
// control characters or aren't ASCII.
inline fn write_loose(text: [u8], size: Lane64, rules: TextRules, edit into: [u8]) -> (u8, u64) {
  require text.size == 128, into.size == 65

  // A cell with a 0 in it is written again anyway, so that byte stands for trimming nothing.
  blank: u8 = if rules.trim { ' ' } else { 0 }
  solid = masks.bitmask_x64(k => text[k] != blank) & ((u64(1) << size) - 1)
  first = solid.trailing_zeros() & 63
  kept = (solid >> first).bit_width()

  case_bit: u8 = if rules.fold_case { 0x20 } else { 0 }
  bytes = text[first..first + 64]
  odd = masks.bitmask_x64(k => i8.wrap(bytes[k]) < 0x20) & ((u64(1) << (kept & 63)) - 1)
  for k in 0..64 {
    into[k] = if bytes[k] -% 'A' < 26 { bytes[k] | case_bit } else { bytes[k] }
  }

  into[kept] = 0
  (u8(kept), odd)
}

// Returns a mask of the cells that don't fit in a vector with a byte to spare, or hold a quote or
// the byte 0 or 1.
inline fn too_long_or_escaped(strip: Strip, sizes: ShortSizes) -> u64 {
  var found = masks.bitmask_x64(row => sizes[row] >= 64)
  if not strip.has_escapes { return found }

  for row in 0..strip.count {
    bytes = strip.text[strip.contents(row).0..][..64]
    escapes = masks.bitmask_x64(k => (bytes[k] <= 1) | (bytes[k] == '"')) & low_bits(sizes[row])
    found |= u64(Int(escapes != 0)) << row
  }

  found
}

// Combining accents begin here. NFC never joins a character below them to the one before it.
const first_accent = 0x300

// For each choice of `fold_case` and `nfc`, the two bytes that the plain version gives for each
// character of two bytes. It's 0 if they're more or fewer, or might depend on its neighbors.
const two_byte_letters: List<[u16; 0x800]> = List.filled_by(4, choice => {
  letters_under(TextRules { fold_case: choice >= 2, nfc: choice % 2 == 1 })
})

fn letters_under(rules: TextRules) -> [u16; 0x800] {
  var letters = [u16(0); 0x800]
  for code in 0x80..if rules.nfc { first_accent } else { 0x800 } {
    letter = [u8(0xc0 | (code >> 6)), u8(0x80 | (code & 0x3f))]
    form = values.normalize(letter[..], :text(rules))
    if form.size == 4 { letters[code] = form.load_le16(1) }
  }

  letters
}

// Returns false unless the bytes in the mask are all characters that the table has.
inline fn replace_letters(edit text: [u8], mask: u64, letters: [u16; 0x800]) -> Bool {
  var left = mask
  while left != 0 {
    at = masks.first_set_bit(left)
    pair = text.load_be16(at)
    letter = letters[Int(((pair >> 2) & 0x7c0) | (pair & 0x3f))]
    if (pair & 0xe0c0) != 0xc080 or letter == 0 { return false }

    text.store_le16(at, letter)
    left = masks.clear_first_set_bit(masks.clear_first_set_bit(left))
  }

  true
}
