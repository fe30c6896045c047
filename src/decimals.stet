// Decimal numbers of any length, read and rounded exactly, digit by digit.

// The number 0.DIGITS times 10^exponent. The digits neither start nor end with a 0, so each number
// has one form. Zero has no digits.
pub data Number { is_negative: Bool = false, digits: List<u8> = [], exponent: Int = 0 }

pub spec fn are_digits(text: [u8]) -> Bool {
  every byte in text { '0' <= byte <= '9' }
}

// Says that these are digits, with no 0 at either end.
pub spec fn are_significant(text: [u8]) -> Bool {
  are_digits(text) and (text.size == 0 or (text[0] != '0' and text[text.size - 1] != '0'))
}

pub type Rounding = half_up | half_even | down

const digit_set = ascii_set("0123456789")
const exponent_marks = ascii_set("eE")

fn is_all_digits(text: [u8]) -> Bool { text.skip(0, digit_set) == text.size }

// Reads a number such as 12, -0.50, +.5, 7. or 1.2E+3. An exponent has to fit in 32 bits.
pub fn parse(text: [u8]) -> Number? {
  claim if result is some(number) { are_significant(number.digits) }

  is_negative = text.starts_with("-")
  unsigned = if is_negative or text.starts_with("+") { text[1..] } else { text }
  (mantissa, power_text) = unsigned.cut_in(exponent_marks)
  power = if power_text is some(written) { Int(try i32.of(try written.to_int())) } else { 0 }
  (whole, after_point) = mantissa.cut('.')
  fraction = after_point else ""
  if whole.is_empty() and fraction.is_empty() { return none }
  if not is_all_digits(whole) or not is_all_digits(fraction) { return none }

  normalized(is_negative, concat([whole, fraction]), whole.size + power)
}

fn normalized(is_negative: Bool, digits: [u8], exponent: Int) -> Number {
  claim if are_digits(digits) { are_significant(result.digits) }

  leading_zeros = digits.skip(0, "0")
  if leading_zeros == digits.size { return Number {} }

  significant = digits[leading_zeros..].trim_end_chars("0")
  Number { is_negative, digits: significant, exponent: exponent - leading_zeros }
}

// Says whether dropping the digits from `keep` on raises the last one that's kept.
pub fn rounds_up(digits: [u8], keep: Size, rounding: Rounding) -> Bool {
  require keep < digits.size

  is_tie = digits[keep] == '5' and keep + 1 == digits.size
  is_odd = keep > 0 and (digits[keep - 1] - '0') % 2 == 1
  match rounding {
    :down => false
    :half_up => digits[keep] >= '5'
    :half_even => if is_tie { is_odd } else { digits[keep] >= '5' }
  }
}

pub fn Number.rounded(take self, places: u32, rounding: Rounding) -> Number {
  claim if are_significant(old @digits) { are_significant(result.digits) }

  keep = @exponent + Int(places)
  if keep >= @digits.size { return self }
  if keep < 0 { return Number {} }

  var digits = concat(["0", @digits[..keep]])  // The 0 takes the carry out of 999.
  if rounds_up(@digits, keep, rounding) {
    digits.truncate(digits.trim_end_chars("9").size)
    digits[digits.size - 1] += 1
  }

  normalized(@is_negative, digits, @exponent + 1)
}
