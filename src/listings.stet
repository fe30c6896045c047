// The lines of the report that describe one page's differences.
import ./comparison { Page }
import ./rereading { Rows }
import ./rules { Rules }
import ./verdicts { Difference, Kind }

// `count` differences of one kind. If only some will be listed, `ends` says where each one's text
// ends.
data Lines { count: Size = 0, text: Text = "", ends: List<Size> = [] }

pub type Listing { kinds: List<Lines> }

// Describes at most `max_rows` differences of each kind, and counts them all.
pub fn Listing.of(rules: Rules, page: Page, max_rows: Size?) -> Listing {
  var kinds = List.filled(Kind.all.size, Lines {})
  for difference in page.differences {
    edit lines = kinds[Int(difference.kind())]
    lines.count += 1
    if max_rows is some(most) and lines.count > most { continue }

    describe(edit lines.text, rules, page, difference)
    if max_rows is not none { lines.ends.push(lines.text.size) }
  }

  Listing { kinds }
}

pub fn Listing.count(self, kind: Kind) -> Size { @kinds[Int(kind)].count }

// Returns the lines for the first `count` differences of a kind.
pub fn Listing.text(self, kind: Kind, count: Size) -> [u8] {
  lines = @kinds[Int(kind)]
  lines.text.bytes[
    ..if count == lines.count {
      lines.text.size
    } else if count == 0 {
      0
    } else {
      lines.ends[count - 1]
    }
  ]
}

fn describe(edit text: Text, rules: Rules, page: Page, difference: Difference) {
  match difference {
    :missing(row) =>
      text.add("  {key(rules, page.source, row)}: source line {page.source.spots[row].line}\n")
    :extra(row) => text.add(
      "  {key(rules, page.warehouse, row)}: warehouse line {page.warehouse.spots[row].line}\n"
    )
    :doubled(ours, theirs) | :altered(ours, theirs) => {
      text.add("  {key(rules, page.source, ours)}: source line {page.source.spots[ours].line}")
      text.add(", warehouse line {page.warehouse.spots[theirs].line}\n")
      for column, declared in rules.columns {
        if not page.differs(ours, theirs, column) { continue }

        text.add("    {escaped(declared.name)}: {shown(page.source, ours, column)}")
        text.add(" -> {shown(page.warehouse, theirs, column)}\n")
      }
    }
  }
}

fn key(rules: Rules, rows: Rows, row: Size) -> Text {
  List
    .filled_by(
      rules.key_width,
      column => "{escaped(rules.columns[column].name)}={shown(rows, row, column)}",
    )
    .join(" ")
}

const bare_bytes = ascii_set("0123456789+-.:eETZ")

// Shows a cell as its export has it. Text is always in quotes, so none of it can pass for
// (missing).
fn shown(rows: Rows, row: Size, column: Size) -> Text {
  value = rows.export.value(rows.written(row, column)) else return "(missing)"
  is_bare = rows.export.columns[column].kind is not :text(_)
    and not value.is_empty()
    and value.skip(0, bare_bytes) == value.size
  if is_bare { escaped(value) } else { "\"{escaped(value)}\"" }
}

// Keeps an export's bytes from breaking a line of the report or controlling the terminal.
pub fn escaped(bytes: [u8]) -> Text {
  var text = "", at = 0
  while at < bytes.size {
    (char, size) = bytes.decode_char(at) else {
      text.add("\\x{Int(bytes[at]).hex(2)}")
      at += 1
      continue
    }

    match char {
      '"' | '\\' => text.add("\\{char}")
      '\n' => text.add("\\n")
      '\r' => text.add("\\r")
      '\t' => text.add("\\t")
      else => if char.is_unsafe_to_print() {
        text.add("\\u\{{Int(char).hex(1)}}")
      } else {
        text.push_char(char)
      }
    }

    at += size
  }

  text
}

expect escaped("a\"b\\\r\n\t\u{1b}[2Jé") == `a\"b\\\r\n\t\u{1b}[2Jé`
expect escaped(['Z', 'o', 0xc3]) == `Zo\xc3`
