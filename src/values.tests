const exact_text = Kind.text(TextRules {})
const loose_text = Kind.text(TextRules { trim: true, fold_case: true, nfc: true })
const exact_decimal = Kind.decimal(none)
const cents = Kind.decimal(Precision { places: 2, rounding: :half_up })

fn are_same(a: [u8], b: [u8], kind: Kind) -> Bool { normalize(a, kind) == normalize(b, kind) }

test "a missing value isn't zero, empty text or the start of 1970" {
  kind = each(exact_text, loose_text, exact_decimal, cents, Kind.time)
  written = each("", " ", "0", "0.001", "\u{0}", "NULL", "1970-01-01")
  expect normalize(none, kind) != normalize(written.bytes, kind)
}

test "each text rule applies only if it's declared" {
  rules = TextRules {
    trim: each(false, true),
    fold_case: each(false, true),
    nfc: each(false, true),
  }

  expect are_same(" Ann\t", "Ann", :text(rules)) == rules.trim
  expect are_same("Straße É", "STRASSE é", :text(rules)) == rules.fold_case
  expect are_same("Zoe\u{308}", "Zoë", :text(rules)) == rules.nfc
  expect not are_same("Zoe", "Zoë", :text(rules))
}

test "text that isn't UTF-8 is compared by its bytes" {
  expect are_same(['Z', 'O', 0xc3], ['z', 'o', 0xc3], loose_text)
  expect not are_same(['z', 'o', 0xc3], ['z', 'o', 0xc4], loose_text)
}

test "decimals are rounded only if the column has places" {
  expect are_same("19.90", "19.899999999999999", cents)
  expect not are_same("19.90", "19.899999999999999", exact_decimal)
}

test "a cell that can't be read equals only the same bytes" {
  kind = each(cents, Kind.time)
  expect are_same("n/a", "n/a", kind)
  expect not are_same("n/a", "N/A", kind) and not are_same("", "0", kind)
}

fn expect_ascending(cells: [Str], kind: Kind) {
  forms = cells.map(cell => normalize(cell.bytes, kind))
  for at in 1..forms.size {
    expect forms[at - 1] < forms[at] and not forms[at].starts_with(forms[at - 1])
  }
}

test "normal forms sort as their values do, and none starts another" {
  expect_ascending(
    "-1e300 -1e200 -10 -9.5 -9 -1e-200 0 1e-300 1e-200 9 9.5 10 1e125 1e126".words().list(),
    exact_decimal,
  )
  expect_ascending(["", "\u{0}", "\u{0}a", "\u{1}", "\u{2}", "a", "a\u{0}", "ab", "b"], exact_text)
  expect_ascending(["1969-12-31", "1970-01-01", "1970-01-01 00:00:00.5", "2027-01-06"], :time)
}

test "any two numbers sort as their normal forms do" (a: i32, b: i32) {
  (form_a, form_b) =
    (normalize("{a}e-3".bytes, exact_decimal), normalize("{b}e-3".bytes, exact_decimal))
  expect (form_a < form_b) == (a < b) and form_a.starts_with(form_b) == (a == b)
}
