import random

// Cells at the end of the text take the plain path, so each is tried with other bytes after it.
fn expect_plain_form(cell: [u8], kind: Kind) {
  quoted = concat(["\"", cell.replace("\"", "\"\""), "\""])
  form = values.normalize(cell, kind)
  var writer = FormWriter {}, expected = List<u8>()
  for written in if cell.has('"') { [quoted[..], quoted[..]] } else { [cell, quoted[..]] } {
    for after in [concat([",", "9.\"".repeat(30)]), concat(["\n", "0".repeat(90)]), []] {
      time = writer.add(concat(["x,", written, after]), 2, 2 + written.size, kind)
      expect time == if kind is :time { times.parse(cell) } else { none }
      expected.extend(form)
    }
  }

  expect writer.forms() == expected
}

fn spelled(edit rng: random.Rng, pieces: [Str], most: Int) -> Text {
  var text = ""
  for _ in 0..rng.below(most) { text.add(pieces[rng.below(pieces.size)]) }
  text
}

test "text gets the plain version's form" (seed: Int, rules: TextRules) {
  var rng = random.new(seed)
  usual = ["a", "Z", "@[`\{", " ", "\t", "Seventeen letters"]
  expect_plain_form(spelled(edit rng, usual, 12), :text(rules))
  rare = spelled(edit rng, ["É", "e\u{301}", "\"", "\u{0}", "\u{1}", "\u{2}", "\u{b}", "\u{7f}"], 3)
  expect_plain_form(spelled(edit rng, usual, 12) + rare + spelled(edit rng, usual, 3), :text(rules))
}

test "any bytes get the plain version's form" (cell: List<u8>, kind: Kind) {
  expect_plain_form(cell, kind)
}

test "decimals get the plain version's form" (seed: Int, places: u8?, rounding: decimals.Rounding) {
  var rng = random.new(seed)
  kind = Kind.decimal(places.map(n => Precision { places: n % 6, rounding }))
  digits = ["0", "0", "9", "5", "4", "1", "99999", "00000"]
  for _ in 0..4 {
    sign = spelled(edit rng, ["-", "-", "-", "+"], 2)
    whole = spelled(edit rng, digits, 8)
    point = spelled(edit rng, [".", ".", ".", "e", ":", "/"], 3)
    expect_plain_form(sign + whole + point + spelled(edit rng, digits, 8), kind)
  }
}

test "decimals as long as a vector get the plain version's form" {
  size = each(30..=33)
  for point in [0, 1, size - 2, size - 1, size] {
    for digits in ["7".repeat(size), "0".repeat(size - 1) + "7", "7" + "0".repeat(size - 1)] {
      var cell = copy digits.bytes
      if point < size { cell[point] = '.' }
      expect_plain_form(cell, :decimal(none))
      expect_plain_form(concat(["-", cell]), :decimal(Precision { places: 1, rounding: :half_up }))
    }
  }
}

test "times get the plain version's form" (position: u8, new_byte: u8?, size: u8) {
  var cell = copy "2024-02-29 19:59:50.123456+05:30".bytes
  cell.truncate([10, 19, 23, 26, 29, 32, Int(size)][size % 7])
  if new_byte is some(byte) and not cell.is_empty() { cell[Int(position) % cell.size] = byte }
  expect_plain_form(cell, :time)
}

test "the usual spellings take the shortcuts" {
  var writer = FormWriter {}
  writer.make_room(100)
  rest = "-12.345 Ann Lee " + " ".repeat(margin)
  expect writer.add_decimal(rest, 7, Precision { places: 2, rounding: :half_even })
  expect writer.add_text(rest, 40, TextRules { trim: true, fold_case: true, nfc: true })
}
