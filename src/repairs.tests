import ./cells
import ./inputs { Input }

// A warehouse that has only its header. `dialect` is its entry in the rules file.
fn empty_warehouse(header: Str, dialect: Str) -> Export {
  declared = rules.parse("""
    \{
      "key": ["id"],
      "columns": [
        \{"name": "note", "kind": "text"},
        \{"name": "id", "kind": "decimal"},
        \{"name": "total", "kind": "decimal", "warehouse_name": "usd"}
      ],
      "warehouse": {dialect}
    }
    """)
  Export.new(Input.of(header.bytes), declared.columns, declared.warehouse)
}

const two_markers = `{"separator": "|", "missing": ["\\N", "NULL"]}`

test "the header has the warehouse's headings in its order, but none that's ignored" {
  warehouse =
    empty_warehouse("\u{feff}usd;batch;\"id\";note\r\n", `{"separator": ";", "ignore": ["batch"]}`)
  expect Format.of(warehouse).header() == "repair_action;usd;id;note\n".bytes
}

test "headings are quoted as values are" {
  warehouse = empty_warehouse("id_note_usd", `{"separator": "_", "missing": ["note"]}`)
  expect Format.of(warehouse).header() == "\"repair_action\"_id_\"note\"_usd\n".bytes
}

test "a value is quoted just if it's empty, is a marker, or holds a special byte" {
  format = Format.of(empty_warehouse("id|note|usd", two_markers))
  for (value, written) in [
    ("", `""`),
    (`\N`, `"\N"`),
    ("NULL", `"NULL"`),
    ("a|b", `"a|b"`),
    (`say "hi"`, `"say ""hi"""`),
    ("a\rb", "\"a\rb\""),
    ("a\n", "\"a\n\""),
    ("null", "null"),
    ("NULL ", "NULL "),
    (" a, b\t", " a, b\t"),
  ] {
    var text = List<u8>()
    expect format.add_cell(edit text, value.bytes) and text == written.bytes
  }
}

test "a missing value is the first marker, and can't be written if there's none" {
  var text = List<u8>()
  expect Format.of(empty_warehouse("id|note|usd", two_markers)).add_cell(edit text, none)
  expect text == `\N`.bytes
  expect not Format.of(empty_warehouse("id,note,usd", `{"missing": []}`)).add_cell(edit text, none)
}

test "the warehouse's rules read any cell back as it was" (value: List<u8>?) {
  warehouse = empty_warehouse("id|note|usd", each(two_markers, `{"separator": "|"}`))
  var text = copy "insert|".bytes
  expect Format.of(warehouse)
    .add_cell(edit text, if value is some(bytes) { bytes[..] } else { none })
  text.push('\n')
  grid = cells.scan_table(text, '|', 2)
  expect grid.rows is [row] and warehouse.value(grid.written(text, row, 1)) == value
}
