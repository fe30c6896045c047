// Writes the report: the verdict, the checksums, any patterns, and then each difference.
import parallel
import time
import ./comparison { Comparison, Side, Summary }
import ./exports { Export }
import ./patterns { Days, Pattern }
import ./rules { Rules }
import ./symptoms { Symptom }
import ./verdicts { Difference }

const rows_per_piece = 512
const pieces_at_once = 64

pub data Report {
  rules: read Rules,
  source: read Export,
  warehouse: read Export,
  comparison: read Comparison,
}

// Lists at most `max_rows` differences of each kind.
pub fn Report.write<E>(self, max_rows: Size?, add: fn([u8]) fails E) {
  add(@heading())
  found = patterns.find(@rules, @source, @warehouse, @comparison)
  if not found.is_empty() { add("\nPatterns\n") }
  for pattern in found { add("  {@describe_pattern(pattern)}\n") }

  for kind in verdicts.Kind.all {
    all = @comparison.differences.filter(difference => difference.kind() == kind)
    if all.is_empty() { continue }

    add("\n{kind.title}\n")
    listed = all.first_items(max_rows else all.size)
    for batch in listed.chunks(rows_per_piece * pieces_at_once) {
      for piece in parallel.map(
        batch.chunks(rows_per_piece).list(),
        some_rows => @describe_all(some_rows),
      ) {
        add(piece)
      }
    }

    if listed.size < all.size { add("  ({rows(all.size - listed.size)} not listed)\n") }
  }
}

fn rows(count: Int) -> Text {
  "{count.with_commas()} {if count == 1 { "row" } else { "rows" }}"
}

fn Report.heading(self) -> Text {
  summaries = @summary(:source, @comparison.source) + @summary(:warehouse, @comparison.warehouse)
  "{@verdict()}\n\n{summaries}"
}

fn Report.verdict(self) -> Text {
  differences = @comparison.differences
  if not differences.is_empty() {
    counts = verdicts.Kind.all.map(kind => {
      "{differences.count(difference => difference.kind() == kind).with_commas()} {kind.name}"
    })

    return "The copies differ: {counts.join(", ")}."
  }

  if @comparison.source.rows_set_aside + @comparison.warehouse.rows_set_aside == 0 {
    "The copies agree."
  } else if @comparison.source.checksum.rows == 0 {
    "Nothing was compared, since every key changed after the cutoff."
  } else {
    "The copies agree up to the cutoff."
  }
}

fn Report.summary(self, side: Side, summary: Summary) -> Text {
  var text = "The {side.name}: {rows(summary.checksum.rows)} compared\n"
  text.add("  checksum {summary.checksum.hex()}\n")
  if summary.rows_set_aside > 0 {
    text.add("  {rows(summary.rows_set_aside)} set aside, whose key changed after the cutoff\n")
  }

  for column, count in summary.unreadable {
    if count == 0 { continue }
    text.add("  {@name(column)} can't be read in {rows(count)}, and is taken as it's written\n")
  }

  text
}

fn Report.name(self, column: Size) -> Text { escaped(@rules.columns[column].name) }

fn dates(days: Days) -> Text {
  (first, last) = (time.Date.from_day_number(days.first), time.Date.from_day_number(days.last))
  if first == last { "{first}" } else { "{first} to {last}" }
}

fn Report.describe_pattern(self, pattern: Pattern) -> Text {
  match pattern {
    :absent(days) => "{dates(days)} is absent: the warehouse has none of its {rows(days.rows)}"
    :loaded_twice(days) =>
      "{dates(days)} was loaded twice: each of its {rows(days.rows)} is doubled"
    :damaged(damage) => {
      share = "{damage.rows.with_commas()} of the {rows(damage.changed_rows)} where it differs"
      "{@name(damage.column)} {describe_symptom(damage.symptom)}, in {share}"
    }
  }
}

fn describe_symptom(symptom: Symptom) -> Text {
  match symptom {
    :cut(:characters, width) => "is truncated to {width.with_noun("character", "characters")}"
    :cut(:bytes, width) => "is truncated to {width.with_noun("byte", "bytes")}"
    :missing_became_zero => "is zero instead of missing"
    :missing_became_empty => "is empty instead of missing"
    :became_missing => "has lost its value"
    :shifted(seconds) => {
      minutes = seconds.abs() / 60
      "is {minutes / 60}:{(minutes % 60).zero_pad(2)} hours {if seconds < 0 { "early" } else { "late" }}"
    }
  }
}

fn Report.describe_all(self, differences: [Difference]) -> Text {
  var text = ""
  for difference in differences {
    match difference {
      :missing(start) => @describe_row(edit text, :source, @source, start)
      :extra(start) => @describe_row(edit text, :warehouse, @warehouse, start)
      :doubled(ours, theirs) | :altered(ours, theirs) => @describe_pair(edit text, ours, theirs)
    }
  }

  text
}

fn Report.describe_row(self, edit text: Text, side: Side, export: Export, start: Size) {
  text.add("  {@key(export, export.row_at(start))}: {side.name} line {export.line_at(start)}\n")
}

fn Report.describe_pair(self, edit text: Text, source_start: Size, warehouse_start: Size) {
  (ours, theirs) = (@source.row_at(source_start), @warehouse.row_at(warehouse_start))
  text.add("  {@key(@source, ours)}: source line {@source.line_at(source_start)}")
  text.add(", warehouse line {@warehouse.line_at(warehouse_start)}\n")
  for column in comparison.changed_columns(@source, ours, @warehouse, theirs) {
    text.add(
      "    {@name(column)}: {shown(@source, ours, column)} -> {shown(@warehouse, theirs, column)}\n"
    )
  }
}

fn Report.key(self, export: Export, row: exports.Row) -> Text {
  List
    .filled_by(@rules.key_width, column => "{@name(column)}={shown(export, row, column)}")
    .join(" ")
}

const bare_bytes = ascii_set("0123456789+-.:eETZ")

// Shows a cell as its export has it. Text is always in quotes, so none of it can pass for
// (missing).
fn shown(export: Export, row: exports.Row, column: Size) -> Text {
  value = export.value(row.written[column]) else return "(missing)"
  is_bare = export.columns[column].kind is not :text(_)
    and not value.is_empty()
    and value.skip(0, bare_bytes) == value.size
  if is_bare { escaped(value) } else { "\"{escaped(value)}\"" }
}

// Keeps an export's bytes from breaking a line of the report or controlling the terminal.
fn escaped(bytes: [u8]) -> Text {
  var text = "", at = 0
  while at < bytes.size {
    (char, size) = bytes.decode_char(at) else {
      text.add("\\x{Int(bytes[at]).hex(2)}")
      at += 1
      continue
    }

    match char {
      '"' | '\\' => text.add("\\{char}")
      '\n' => text.add("\\n")
      '\r' => text.add("\\r")
      '\t' => text.add("\\t")
      else => if char.is_unsafe_to_print() {
        text.add("\\u\{{Int(char).hex(1)}}")
      } else {
        text.push_char(char)
      }
    }

    at += size
  }

  text
}

expect escaped("a\"b\\\r\n\t\u{1b}[2Jé") == `a\"b\\\r\n\t\u{1b}[2Jé`
expect escaped(['Z', 'o', 0xc3]) == `Zo\xc3`
