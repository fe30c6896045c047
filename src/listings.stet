// The lines of the report that describe one page's differences.
import ./comparison { Page }
import ./rereading { Rows }
import ./rules { Rules }
import ./verdicts { Difference, Kind }

// `count` differences of one kind. If only some will be listed, `ends` says where each one's text
// ends.
data Lines { count: Size = 0, text: List<u8> = [], ends: List<Size> = [] }

pub type Listing { kinds: List<Lines> }

// Describes at most `max_rows` differences of each kind, and counts them all.
pub fn Listing.of(rules: Rules, page: Page, max_rows: Size?) -> Listing {
  claim every kind: Kind {
    result.count(kind) == page.differences.count(one => one.kind() == kind)
  }

  var kinds = List.filled(Kind.all.size, Lines {})
  writer = Writer { rules, page, names: rules.columns.map(column => escaped(column.name)) }
  for at, difference in page.differences {
    invariant every kind: Kind {
      kinds[Int(kind)].count == page.differences[..at].count(one => one.kind() == kind)
    }

    edit lines = kinds[Int(difference.kind())]
    lines.count += 1
    if max_rows is some(most) and lines.count > most { continue }

    writer.describe(edit lines.text, difference)
    if max_rows is not none { lines.ends.push(lines.text.size) }
  }

  for edit lines in kinds { lines.text.shrink_to_fit() }
  Listing { kinds }
}

pub fn Listing.count(self, kind: Kind) -> Size { @kinds[Int(kind)].count }

// Returns the lines for the first `count` differences of a kind.
pub fn Listing.text(self, kind: Kind, count: Size) -> [u8] {
  lines = @kinds[Int(kind)]
  if count == lines.count { return lines.text }
  lines.text[..if count == 0 { 0 } else { lines.ends[count - 1] }]
}

// `names` has the columns' names, ready to print.
type Writer { rules: read Rules, page: read Page, names: List<Text> }

fn Writer.describe(self, edit text: List<u8>, difference: Difference) {
  page = @page
  match difference {
    :missing(row) => @add_place(edit text, page.source, row, ": source line ")
    :extra(row) => @add_place(edit text, page.warehouse, row, ": warehouse line ")
    :doubled(ours, theirs) | :altered(ours, theirs) => {
      @add_place(edit text, page.source, ours, ": source line ")
      text.extend(", warehouse line ")
      text.extend_number(page.warehouse.spots[theirs].line, 10)
      page.source.each_changed_column(ours, page.warehouse, theirs, column => {
        text.extend("\n    ")
        text.extend(@names[column])
        text.extend(": ")
        @add_cell(edit text, page.source, ours, column)
        text.extend(" -> ")
        @add_cell(edit text, page.warehouse, theirs, column)
      })
    }
  }

  text.push('\n')
}

inline fn Writer.add_place(self, edit text: List<u8>, rows: Rows, row: Size, label: Str) {
  text.push(' ')
  for column in 0..@rules.key_width {
    text.push(' ')
    text.extend(@names[column])
    text.push('=')
    @add_cell(edit text, rows, row, column)
  }

  text.extend(label)
  text.extend_number(rows.spots[row].line, 10)
}

const bare_bytes = ascii_set("0123456789+-.:eETZ")

// Shows a cell as its export has it. Text is always in quotes, so none of it can pass for
// (missing).
fn Writer.add_cell(self, edit text: List<u8>, rows: Rows, row: Size, column: Size) {
  is_text = @rules.columns[column].kind is :text(_)
  rows.with_value(row, column, cell => {
    value = cell else return text.extend("(missing)")
    if not is_text and not value.is_empty() and value.skip(0, bare_bytes) == value.size {
      return text.extend(value)
    }

    text.push('"')
    add_escaped(edit text, value)
    text.push('"')
  })
}

const safe_bytes = ascii_set_where(byte => byte is ' '..='~' and byte is not '"' | '\\')

// Keeps an export's bytes from breaking a line of the report or controlling the terminal.
fn add_escaped(edit text: List<u8>, bytes: [u8]) {
  var at = 0
  loop {
    end = bytes.skip(at, safe_bytes)
    text.extend(bytes[at..end])
    if end == bytes.size { return }

    (char, size) = bytes.decode_char(end) else {
      text.extend("\\x{Int(bytes[end]).hex(2)}")
      at = end + 1
      continue
    }

    at = end + size
    match char {
      '"' | '\\' => text.extend(['\\', bytes[end]])
      '\n' => text.extend("\\n")
      '\r' => text.extend("\\r")
      '\t' => text.extend("\\t")
      else => if char.is_unsafe_to_print() {
        text.extend("\\u\{{Int(char).hex(1)}}")
      } else {
        text.extend(bytes[end..at])
      }
    }
  }
}

pub fn escaped(bytes: [u8]) -> Text {
  var text = List<u8>()
  add_escaped(edit text, bytes)
  text.into_text() else panic("bytes that aren't UTF-8 were escaped")
}

expect escaped("a\"b\\\r\n\t\u{1b}[2Jé") == `a\"b\\\r\n\t\u{1b}[2Jé`
expect escaped(['Z', 'o', 0xc3]) == `Zo\xc3`
