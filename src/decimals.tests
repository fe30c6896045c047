fn rounded(text: Str, places: u32, rounding: Rounding) -> Number? {
  parse(text)?.rounded(places, rounding)
}

test "every spelling of a number is the same number" {
  expect parse(each("1250", "+1250", "001250.00", "1250.", "1.25E+3", ".125e4", "12500e-1"))
    == Number { digits: "125".bytes, exponent: 4 }
  expect parse(each("0", "-0", "0.000", "-.0", "0E-8")) == Number {}
  expect parse("-0.05") == Number { is_negative: true, digits: "5".bytes, exponent: -1 }
}

test "digits beyond what a float holds still count" {
  expect parse("12345678901234567890123456789012345678.01")
    != parse("12345678901234567890123456789012345678.02")
}

test "text that isn't spelled as a decimal isn't a number" {
  text =
    each("", "-", ".", "e5", "1e", "1e1.5", "1.2.3", "--1", " 1", "1,000", "NaN", "1e9999999999")
  expect parse(text) is none
}

test "rounding handles ties, carries and numbers that vanish" {
  expect rounded("2.345", 2, :half_up) == parse("2.35")
  expect rounded("-2.345", 2, :half_up) == parse("-2.35")
  expect rounded("2.345", 2, :half_even) == parse("2.34")
  expect rounded("2.3451", 2, :half_even) == parse("2.35")
  expect rounded("2.349", 2, :down) == parse("2.34")
  expect rounded("99.995", 2, :half_up) == parse("100")
  expect rounded("0.5", 0, :half_even) == parse("0")
  expect rounded("-0.004", 2, :half_up) == parse("0")
  expect rounded("9e-2000000000", 2, :half_up) == parse("0")
}

table library_mode(rounding: Rounding) -> Round {
  :half_up   => :half_up
  :half_even => :half_even
  :down      => :down
}

test "rounding agrees with the library's integer division" {
  rounding = each(Rounding.all)
  places = each(0..=3)
  for thousandths in -1100..=1100 {
    units = try thousandths.mul_div(1, 10.pow(3 - places), library_mode(rounding))
    expect rounded("{thousandths}e-3", u32(places), rounding) == parse("{units}e-{places}")
  }
}
