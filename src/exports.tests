import io
import system { FakeDisk }
import ./plain
import ./values

with Fs, Disk, FileInfo, FileControl = FakeDisk.new()

const columns: List<Column> = [
  Column { name: "id", kind: :decimal(none) },
  Column { name: "note", kind: :text(values.TextRules {}) },
]

fn open(text: Str, missing: List<Text> = [""]) -> Export {
  dialect = Dialect { separator: ',', missing, ignore: ["loaded"], names: ["id", "note"] }
  Export.new(Input.of(text.bytes), columns, dialect)
}

test "a row's cells come in the rules' order, whatever the header's" {
  export = open("{each("", "\u{feff}")}note,loaded,\"id\"\r\n\"a\nb\",x,7\r\nc,y,8")
  row = plain.rows_of(export)[0]
  expect row.values.size == 2 and row.values[0] == "7".bytes and row.values[1] == "a\nb".bytes
}

test "a header that doesn't match the rules is refused" {
  expect open(each("", "\u{feff}")) fails Unreadable { line: 1, message: "there's no header" }
  expect open("id\n") fails Unreadable { line: 1, message: `there's no column "note"` }
  expect open("id,note,id\n") fails Unreadable {
    line: 1,
    message: `there are two columns called "id"`,
  }

  expect open("id,note,tax\n") fails Unreadable {
    line: 1,
    message: `the rules neither declare nor ignore the column "tax"`,
  }

  expect open("id,no\"te\n") fails Unreadable { line: 1, .. }
}

test "only an unquoted marker is a missing value" {
  by_default = open("id,note")
  expect by_default.value("") is none and by_default.value(`""`) == "".bytes
  expect by_default.value("NULL") == "NULL".bytes

  marked = open("id,note", ["NULL"])
  expect marked.value("NULL") is none and marked.value(`"NULL"`) == "NULL".bytes
  expect marked.value("") == "".bytes
}

test "lines are counted up to any offset" {
  export = open("id,note\n" + "1,abcde\n".repeat(1023))
  for offset in 0..=export.input.size by 4 { expect export.input.line_at(offset) == 1 + offset / 8 }
}

test "a header may be longer than the first read" {
  dialect = Dialect {
    separator: ',',
    missing: [""],
    ignore: ["x".repeat(each(4087, 4088, 4089, 9000))],
    names: ["id", "note"],
  }

  text = "id,{dialect.ignore[0]},note{each("", "\n1,2,3")}"
  export = Export.new(Input.of(text.bytes), columns, dialect)
  expect export.positions == [0, 2] and export.body_start == text.find_or_end('\n') + 1
}

// Reads a long export that begins with `start`, and fails with an io.Error if it gets far past
// that.
fn read_start(start: Str, line: Str) {
  io.save("export", start + line.repeat(30_000))
  input = inputs.open_all(["export"]).remove(0)
  io.open_to_write("export").resize(start.size + 8192)
  dialect = Dialect { separator: ',', missing: [""], ignore: [], names: ["id", "note"] }
  export = Export.new(input, columns, dialect)
  run = runs.Run { start: export.body_start, limit: start.size, block_size: 64, is_guess: false }
  _ = export.body().each_block(run, (_, _) => {}) catch Flaw(flaw) { fail export.unreadable(flaw) }
}

test "an inch mark in an unquoted cell is refused without reading the rest of the export" {
  expect read_start("id,note\n1,5\" disk\n", "2,b\n") fails Unreadable { line: 2, .. }
}

test "a stray quote or carriage return, in a row or the header, is refused without reading the rest" {
  (before, line) = (each("id,note\n1,", "id,"), each("2,b\n", "2,\"b\"\n", "2,b\r"))
  pieces = ["a", ",", "\"", "\r", "\n"]
  for number in 0..5.pow(3) {
    start = before + List.filled_by(3, at => pieces[number / 5.pow(at) % 5]).join("")
    _ = cells.scan(start + line + line, ',') catch e {
      if e.flaw is not :unclosed_quote { expect read_start(start, line) fails Unreadable { .. } }
    }
  }
}
