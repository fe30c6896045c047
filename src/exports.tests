const columns: List<Column> = [
  Column { name: "id", kind: :decimal(none) },
  Column { name: "note", kind: :text(values.TextRules {}) },
]

fn open(text: Str, missing: List<Text> = [""]) -> Export {
  dialect = Dialect { separator: ',', missing, ignore: ["loaded"], names: ["id", "note"] }
  Export.new(text.bytes, columns, dialect)
}

test "a row's cells come in the rules' order, whatever the header's" {
  export = open("{each("", "\u{feff}")}note,loaded,\"id\"\r\n\"a\nb\",x,7\r\nc,y,8")
  row = export.row_at(export.body_start)
  expect row.written.size == 2 and row.written[0] == "7" and row.written[1] == "\"a\nb\""
}

test "a header that doesn't match the rules is refused" {
  expect open("") fails Unreadable { line: 1, message: "there's no header" }
  expect open("id\n") fails Unreadable { line: 1, message: `there's no column "note"` }
  expect open("id,note,id\n") fails Unreadable {
    line: 1,
    message: `there are two columns called "id"`,
  }

  expect open("id,note,tax\n") fails Unreadable {
    line: 1,
    message: `the rules neither declare nor ignore the column "tax"`,
  }

  expect open("id,no\"te\n") fails Unreadable { line: 1, .. }
}

test "only an unquoted marker is a missing value" {
  by_default = open("id,note")
  expect by_default.value("") is none and by_default.value(`""`) == "".bytes
  expect by_default.value("NULL") == "NULL".bytes

  marked = open("id,note", ["NULL"])
  expect marked.value("NULL") is none and marked.value(`"NULL"`) == "NULL".bytes
  expect marked.value("") == "".bytes
}

test "lines are counted across pages" {
  export = open("id,note\n" + "1,abcde\n".repeat(1023))
  for offset in 0..=export.text.size by 4 { expect export.line_at(offset) == 1 + offset / 8 }
}
