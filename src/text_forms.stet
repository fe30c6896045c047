// Writes the normal forms of a strip of text cells, with one vector for each.
import masks
import ./sheets { ShortSizes, Strip, batch_rows, low_bits }
import ./values { Tag, TextRules }

// Writes each cell's form at its offset in `starts`, and sets `ends`, and the cells' `sizes`
// without their quotes. Returns a mask of the cells whose forms may be wrong.
pub simd fn write(
  strip: Strip,
  rules: TextRules,
  edit forms: [u8],
  starts: [Size; batch_rows],
  edit ends: [Size; batch_rows],
  edit short_sizes: ShortSizes,
) -> u64 {
  var sizes = [0; batch_rows]
  if rules == (TextRules {}) {
    write_exact(strip, edit forms, starts, edit ends, edit sizes)
    short_sizes = sheets.shortened(sizes)
    return too_long_or_escaped(strip, short_sizes)
  }

  var odd_bytes = [u64(0); batch_rows]
  for row in 0..strip.count {
    (start, size) = strip.contents(row)
    sizes[row] = size
    odd_bytes[row] =
      write_loose(strip.text, start, size, rules, edit forms, starts[row], edit ends[row])
  }

  short_sizes = sheets.shortened(sizes)
  unusual = too_long_or_escaped(strip, short_sizes)
  var left = masks.bitmask_x64(row => odd_bytes[row] != 0) & ~unusual, unknown: u64 = 0
  letters = two_byte_letters[Int(rules.fold_case) * 2 + Int(rules.nfc)]
  while left != 0 {
    row = masks.first_set_bit(left)
    are_known = replace_letters(edit forms[starts[row] + 1..], odd_bytes[row], letters)
    unknown |= u64(Int(not are_known)) << row
    left = masks.clear_first_set_bit(left)
  }

  unusual | unknown
}

inline fn write_exact(
  strip: Strip,
  edit forms: [u8],
  starts: [Size; batch_rows],
  edit ends: [Size; batch_rows],
  edit sizes: [Int; batch_rows],
) {
  for row in 0..strip.count {
    (start, size) = strip.contents(row)
    at = starts[row]
    bytes = strip.text[start..start + 64]
    edit form = forms[at..at + 65]
    form[0] = Tag.text.byte
    for k in 0..64 { form[1 + k] = bytes[k] }
    forms[at + 1 + size] = 0
    (ends[row], sizes[row]) = (at + size + 2, size)
  }
}

// Trims spaces and folds ASCII. Returns a mask of the form's letters that are control characters or
// aren't ASCII.
inline fn write_loose(
  text: [u8],
  start: Size,
  size: Size,
  rules: TextRules,
  edit forms: [u8],
  at: Size,
  edit end: Size,
) -> u64 {
  // A cell with a 0 in it is written again anyway, so that byte stands for trimming nothing.
  blank: u8 = if rules.trim { ' ' } else { 0 }
  whole = text[start..start + 64]
  solid = masks.bitmask_x64(k => whole[k] != blank) & low_bits(size)
  kept = solid.bit_width()
  first = min(solid.trailing_zeros(), kept)

  case_bit: u8 = if rules.fold_case { 0x20 } else { 0 }
  bytes = text[start + first..start + first + 64]
  var folded = [u8(0); 64]
  for k in 0..64 {
    folded[k] = if bytes[k] -% 'A' < 26 { bytes[k] | case_bit } else { bytes[k] }
  }

  odd = masks.bitmask_x64(k => i8.wrap(bytes[k]) < 0x20) & low_bits(kept - first)

  edit form = forms[at..at + 66]
  form[0] = Tag.text.byte
  for k in 0..64 { form[1 + k] = folded[k] }
  form[1 + kept - first] = 0
  end = at + kept - first + 2
  odd
}

// Returns a mask of the cells that are longer than a vector, or hold a quote or the byte 0 or 1.
inline fn too_long_or_escaped(strip: Strip, sizes: ShortSizes) -> u64 {
  var found = masks.bitmask_x64(row => sizes[row] > 64)
  if not strip.has_escapes { return found }

  for row in 0..strip.count {
    bytes = strip.text[strip.contents(row).0..][..64]
    escapes = masks.bitmask_x64(k => (bytes[k] <= 1) | (bytes[k] == '"')) & low_bits(sizes[row])
    found |= u64(Int(escapes != 0)) << row
  }

  found
}

// Combining accents begin here. NFC never joins a character below them to the one before it.
const first_accent = 0x300

// For each choice of `fold_case` and `nfc`, the two bytes that the plain version gives for each
// character of two bytes. It's 0 if they're more or fewer, or might depend on its neighbors.
const two_byte_letters: List<[u16; 0x800]> = List.filled_by(4, choice => {
  letters_under(TextRules { fold_case: choice >= 2, nfc: choice % 2 == 1 })
})

fn letters_under(rules: TextRules) -> [u16; 0x800] {
  var letters = [u16(0); 0x800]
  for code in 0x80..if rules.nfc { first_accent } else { 0x800 } {
    letter = [u8(0xc0 | (code >> 6)), u8(0x80 | (code & 0x3f))]
    form = values.normalize(letter[..], :text(rules))
    if form.size == 4 { letters[code] = form.load_le16(1) }
  }

  letters
}

// Returns false unless the bytes in the mask are all characters that the table has.
inline fn replace_letters(edit text: [u8], mask: u64, letters: [u16; 0x800]) -> Bool {
  var left = mask
  while left != 0 {
    at = masks.first_set_bit(left)
    pair = text.load_be16(at)
    letter = letters[Int(((pair >> 2) & 0x7c0) | (pair & 0x3f))]
    if (pair & 0xe0c0) != 0xc080 or letter == 0 { return false }

    text.store_le16(at, letter)
    left = masks.clear_first_set_bit(masks.clear_first_set_bit(left))
  }

  true
}
