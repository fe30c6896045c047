import random

// Mostly rows of three cells that end the same way, as the vectors need, with a few slips.
fn any_text(edit rng: random.Rng) -> Text {
  usual = ["", "7", "Twenty-one characters", `""`, `"a,b"`, "x".repeat(70)]
  rare = [
    `"a""b"`,
    "\"a\nb\"",
    "\"\r\"",
    "\u{1}",
    `a"b`,
    `"a"b`,
    `"`,
    "\r",
    "\n",
    "\r\n",
    ",",
    "\n\n",
  ]
  (ending, kinds) = (if rng.chance(0.5) { "\n" } else { "\r\n" }, 1 + rng.below(usual.size))
  var written = List.filled_by(3 * (1 + rng.below(250)), _ => "{usual[rng.below(kinds)]}")
  for _ in 0..rng.below(3) {
    written[rng.below(written.size)] = rare[rng.below(rare.size)]
  }

  written.chunks(3).map(row => row.join(",") + ending).join("")
}

fn sheet_of(text: [u8]) -> Sheet {
  var sheet = Sheet()
  sheet.write(0, text.size, (edit room) => room.copy_from(text))
  sheet
}

fn expect_plain_cells(text: [u8], least: Size, separator: u8, width: Size) {
  block = text[..cells.row_end(text, least) else text.size]
  var sheet = sheet_of(text)
  grid = cells.scan_table(block, separator, width) catch flaw {
    _ = sheet.scan(text.size, least, true, separator, width) catch found {
      expect found == flaw
      return
    }

    panic("the flaw wasn't found")
  }

  expect sheet.scan(text.size, least, true, separator, width)
  expect sheet.rows == grid.rows.size and sheet.start(sheet.rows) == block.size
  expect sheet.has_extra_lines or block.count(byte => byte == '\n') == sheet.rows
  for index, row in grid.rows {
    expect sheet.start(index) == row.start
    for position in 0..width {
      written = grid.written(block, row, position)
      expect sheet.written(index, position) == written
      expect sheet.has_quotes or not written.has('"')
      expect sheet.has_escapes or cells.unquoted(written).all(byte => byte > 1 and byte != '"')
    }
  }
}

test "a sheet has the plain scanner's cells, or its flaw" (seed: Int) {
  var rng = random.new(seed)
  separator = ",,|\t \u{0}\u{1}"[rng.below(7)]
  text = any_text(edit rng).bytes.replace(",", [separator])
  expect_plain_cells(text, rng.below(text.size + 9), separator, 3)
}

test "every text of five bytes gets the plain scanner's cells, at the start and across two words" {
  (padding, width) = ("x".repeat(each(0, 62)), each(1, 2))
  bytes = "a,\"\r\n".bytes
  for number in 0..5.pow(5) {
    text = concat([padding, List.filled_by(5, at => bytes[number / 5.pow(at) % 5]), "\n"])
    expect_plain_cells(text, text.size - 1, ',', width)
  }
}

test "a flaw is found wherever it falls among the words and groups" {
  text = "{"x".repeat(each(0..3) * 2048 + each(0, 1, 2040, 2041, 2042, 2043, 2044, 2045, 2046))}"
    + ",{each(`"a"b`, `a"b"`, "a\rb")}\nc,d\n"
  var sheet = sheet_of(text)
  expect sheet.scan(text.size, text.size - 1, true, ',', 2) fails cells.Malformed { .. }
}

test "text that stops inside a row is taken up to there, or more is asked for" {
  text = "a,b{each("\n", "\r\n")}\"c\nd\",e"
  var sheet = sheet_of(text)
  expect not sheet.scan(text.size, 5, false, ',', 2)
  expect sheet.scan(text.size, 0, false, ',', 2) and sheet.rows == 1
  expect sheet.stride == 2 + text.count("\r") and not sheet.has_escapes  // The vectors took it.
}
