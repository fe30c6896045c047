import random
import ./decimals
import ./inputs { Input }
import ./plain
import ./rules { Column, Dialect }
import ./times
import ./values { Precision, TextRules }

// Puts the cells in a column between two others, quoted or not, and compares each row's forms, day
// and mask with the plain version's.
fn expect_plain_forms(edit rng: random.Rng, cells: [List<u8>], kind: Kind) {
  columns =
    [Kind.text(TextRules {}), kind, Kind.decimal(none)].map(of => Column { name: "", kind: of })
  missing: List<Text> = if rng.chance(0.5) { [""] } else { ["NULL", "-9", "1970-01-01 00:00:00"] }
  dialect = Dialect { separator: ',', missing, ignore: [], names: ["a", "b", "c"] }
  export = Export.new(Input.of("c,b,a".bytes), columns, dialect)

  var text = List<u8>(), sheet = Sheet(), batch = Batch(3)
  quoted_share = [0.0, 0.5, 1.0][rng.below(3)]
  for cell in cells {
    is_quoted = rng.chance(quoted_share) or cell.any(byte => byte is '"' | ',' | '\r' | '\n')
    written = if is_quoted { concat(["\"", cell.replace("\"", "\"\""), "\""]) } else { cell }
    text.append(concat(["{rng.below(200)},", written, ",9.5é\n"]))
  }

  sheet.write(0, text.size, (edit room) => room.copy_from(text))
  expect sheet.scan(text.size, max(text.size - 1, 0), true, ',', 3) and sheet.rows == cells.size
  for index in 0..sheet.rows {
    row = index % batch_rows
    if row == 0 { batch.fill(sheet, index, export) }
    for column, position in export.positions {
      expect batch.forms(row, column, column + 1)
        == plain.normal_form(export, sheet.written(index, position), column)
    }

    is_unreadable = batch.forms(row, 1, 2)[0] == Tag.unreadable.byte
    expect ((batch.unreadable[1] >> row) & 1) == u64(Int(is_unreadable))
    if kind is :time {
      parsed = if export.value(sheet.written(index, 1)) is some(cell) {
        times.parse(cell)
      } else {
        none
      }

      expect batch.days[1][row] == (parsed.map(known => i32(known.day())) else no_day)
    }
  }
}

fn spelled(edit rng: random.Rng, pieces: [Str], most: Int) -> List<u8> {
  var text = List<u8>()
  for _ in 0..rng.below(most) { text.extend(pieces[rng.below(pieces.size)]) }
  text
}

test "any bytes get the plain version's forms" (seed: Int, cells: List<List<u8>>, kind: Kind) {
  var rng = random.new(seed)
  expect_plain_forms(edit rng, cells, kind)
}

test "texts get the plain version's forms" (seed: Int, rules: TextRules) {
  var rng = random.new(seed), cells = List<List<u8>>()
  usual = ["a", "Z", "@[`\{", " ", " ", "NULL", "É", "ß", "Ł", "Σ", "Seventeen letters"]
  rare = ["\t", "İ", "ΐ", "ẞ", "\u{301}", "\u{b}", "\u{7f}", "\u{a0}", "\"", "\u{0}", "\u{1}"]
  kinds = 1 + rng.below(rare.size)
  for _ in 0..rng.below(80) {
    var cell = spelled(edit rng, usual, 2 + rng.below(20))
    if rng.chance(0.2) {
      cell += spelled(edit rng, rare[..kinds], 3) + spelled(edit rng, usual, 3)
    }

    if rng.chance(0.1) { cell.truncate(rng.below(cell.size + 1)) }
    cells.push(cell)
  }

  expect_plain_forms(edit rng, cells, :text(rules))
}

test "texts about as long as a vector, or that outgrow their cells, get the plain version's forms" {
  var rng = random.new(1), cells = List<List<u8>>()
  for size in 60..68 {
    for end in ["", " ", "É", "\"", "\t"] { cells.push(concat(["X".repeat(size), end])) }
    cells.append([" ".repeat(size).bytes, "ΐ".repeat(size).bytes, "\u{0}".repeat(size).bytes])
  }

  rules = TextRules { trim: each(false, true), fold_case: each(false, true) }
  expect_plain_forms(edit rng, cells, :text(rules))
}

test "each character of two bytes gets the plain version's form, whatever is beside it" {
  var rng = random.new(1), cells = List<List<u8>>()
  for code in 0x80..0x800 {
    letter = "{try Char.of(u32(code))}"
    if code < 0x300 or code % 3 == 0 { cells.push("A{letter}{letter}Å{letter}e".bytes) }
  }

  rules = TextRules { trim: true, fold_case: each(false, true), nfc: each(false, true) }
  expect_plain_forms(edit rng, cells, :text(rules))
}

test "decimals get the plain version's forms" (
  seed: Int,
  places: u8?,
  rounding: decimals.Rounding,
) {
  var rng = random.new(seed), cells = List<List<u8>>()
  digits = ["0", "0", "9", "5", "4", "6", "1", "999", "000"]
  for _ in 0..rng.below(200) {
    sign = spelled(edit rng, ["-", "-", "-", "+"], 2 + rng.below(2))
    point = if rng.chance(0.7) {
      ".".bytes
    } else {
      spelled(edit rng, [".", "e", ":", "/", "-"], 3)
    }

    most = 2 + rng.below(9)
    cells.push(concat([
      sign,
      spelled(edit rng, digits, most),
      point,
      spelled(edit rng, digits, most),
    ]))
  }

  kind =
    Kind.decimal(places.map(n => Precision { places: if n < 240 { n % 5 } else { n }, rounding }))
  expect_plain_forms(edit rng, cells, kind)
}

test "decimals about as long as a vector get the plain version's forms" {
  var rng = random.new(1), cells = List<List<u8>>()
  for size in 14..=17 {
    for digits in ["7".repeat(size), "0".repeat(size - 1) + "7", "7" + "0".repeat(size - 1)] {
      for point in 0..=size {
        var cell = copy digits.bytes
        if point < size { cell[point] = '.' }
        cells.append([concat(["-", cell]), cell])
      }
    }
  }

  precision = each(none, 0, 1, 14, 15, 16)
    .map(places => Precision { places: u32(places), rounding: :half_up })
  expect_plain_forms(edit rng, cells, :decimal(precision))
}

test "times get the plain version's forms" (seed: Int) {
  var rng = random.new(seed), cells = List<List<u8>>()
  tails = ["", "", "Z", "z", ".5", ".123456789Z", ".25+05:30", "-23:59", "+01", " "]
  for _ in 0..rng.below(200) {
    year = if rng.chance(0.5) {
      rng.below(10_000)
    } else {
      [0, 1900, 1970, 2000, 9999][rng.below(5)]
    }

    date = "{year.zero_pad(4)}-{rng.below(14).zero_pad(2)}-{rng.below(33).zero_pad(2)}"
    clock = [25, 61, 61].map(limit => rng.below(limit).zero_pad(2)).join(":")
    var cell =
      concat([date, if rng.chance(0.5) { "T" } else { " " }, clock, tails[rng.below(tails.size)]])
    if rng.chance(0.2) { cell[rng.below(cell.size)] = u8(rng.below(256)) }
    if rng.chance(0.2) {
      cell.truncate(if rng.chance(0.5) { 10 } else { rng.below(22) })
    }

    cells.push(cell)
  }

  expect_plain_forms(edit rng, cells, :time)
}

test "times at the end of a month or the calendar, or with a byte changed, get the plain forms" {
  var rng = random.new(1), cells: List<List<u8>> = ["1970-01-01 00:00:00".bytes]
  for year in ["0000", "0001", "1900", "2000", "2023", "2024", "2100", "9999"] {
    for month in 1..=12 {
      for day in ["01", "28", "29", "30", "31"] {
        cells.push("{year}-{month.zero_pad(2)}-{day}".bytes)
      }
    }
  }

  cells.append(["0000-01-01 00:00:00+01".bytes, "9999-12-31 23:00:00-02".bytes])
  for at in 0..20 {
    for byte in "/09:-TZ t\u{0}°".bytes {
      var cell = copy "2024-11-23T19:59:50Z".bytes
      cell[at] = byte
      cells.push(cell)
    }
  }

  expect_plain_forms(edit rng, cells, :time)
}
