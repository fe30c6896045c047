// The normal form of a cell. Two cells are the same under a column's rules exactly when their
// normal forms are the same bytes. Normal forms sort as their values do, and none is the start of
// another, so a row or a key of several columns is just its cells' normal forms, one after another.
import unicode
import ./decimals
import ./times

pub data TextRules { trim: Bool = false, fold_case: Bool = false, nfc: Bool = false }
pub data Precision { places: u32, rounding: decimals.Rounding }
pub type Kind = text(TextRules) | decimal(Precision?) | time

// The first byte of a normal form. A cell that isn't of its column's kind is `unreadable`, and
// keeps its bytes.
pub table Tag | byte: u8 {
  missing     | 0
  negative    | 1
  zero        | 2
  positive    | 3
  time        | 4
  text        | 5
  unreadable  | 6
}

pub const largest_short_exponent = 126

// Says that if this is the form of a positive number with a short exponent, it has significant
// digits and then a 0. Ranks rely on that.
pub spec fn is_well_formed(form: [u8]) -> Bool {
  if form.size == 0 { return false }
  if form[0] != Tag.positive.byte { return true }

  form.size > 3
    and (form[1] is 0 | 255
      or (decimals.are_significant(form[2..form.size - 1]) and form[form.size - 1] == 0))
}

// Returns the normal form of a cell, which is none if its value is missing.
pub fn normalize(cell: [u8]?, kind: Kind) -> List<u8> {
  // A missing value differs from zero, empty text and every other value in its first byte.
  claim result.size > 0 and (result[0] == Tag.missing.byte) == (cell is none)
  claim is_well_formed(result)

  written = cell else return [Tag.missing.byte]
  match kind {
    :text(rules) => terminated(:text, normal_text(written, rules))
    :decimal(precision) => {
      number = decimals.parse(written) else return terminated(:unreadable, written)
      number_form(if precision is some(p) { number.rounded(p.places, p.rounding) } else { number })
    }
    :time => {
      time = times.parse(written) else return terminated(:unreadable, written)
      var form: List<u8> = [Tag.time.byte]
      form.put_be64(sortable(time.start.seconds))
      form.put_be32(time.start.nanos)
      form
    }
  }
}

// Maps the Ints onto the u64s, in order.
pub fn sortable(n: Int) -> u64 { u64.wrap(n) ^ (1 << 63) }

// Text that isn't UTF-8, as when a field was cut inside a character, only has its ASCII folded.
fn normal_text(written: [u8], rules: TextRules) -> List<u8> {
  bytes = if rules.trim { written.trim() } else { written }
  text = bytes.utf8() else return if rules.fold_case { bytes.lower_ascii() } else { bytes }
  normal: Text = match (rules.fold_case, rules.nfc) {
    (false, false) => text
    (true, false) => unicode.fold_full(text)
    (false, true) => unicode.nfc(text)
    (true, true) => unicode.nfc(unicode.fold_full(unicode.nfd(text)))
  }

  normal.into_bytes()
}

// A 0 ends the text, so the bytes 0 and 1 are written as 1 1 and 1 2.
fn terminated(tag: Tag, text: [u8]) -> List<u8> {
  claim result.size > 0 and result[0] == tag.byte

  var form: List<u8> = [tag.byte]
  form.reserve(text.size + 1)
  for byte in text {
    if byte <= 1 { form.extend([1, byte + 1]) } else { form.push(byte) }
  }

  form.push(0)
  form
}

// The exponent comes before the digits, since it matters more. A negative number has all the bits
// after its tag flipped, which reverses the order.
fn number_form(number: decimals.Number) -> List<u8> {
  claim result.size > 0 and result[0] != Tag.missing.byte
  claim if decimals.are_significant(number.digits) { is_well_formed(result) }

  if number.digits.is_empty() { return [Tag.zero.byte] }

  var form: List<u8> = [if number.is_negative { Tag.negative.byte } else { Tag.positive.byte }]
  if number.exponent.abs() <= largest_short_exponent {
    form.push(u8(128 + number.exponent))
  } else {
    form.push(if number.exponent < 0 { 0 } else { 255 })
    form.put_be64(sortable(number.exponent))
  }

  form.extend(number.digits)
  form.push(0)
  if number.is_negative {
    for at in 1..form.size { form[at] = ~form[at] }
  }

  form
}
