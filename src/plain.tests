// The plain version of the whole comparison, for the tests to compare the real one with. It holds
// both exports in memory, normalizes a cell at a time, and judges every key.
import ./cells
import ./checksum { Checksum }
import ./exports { Export }
import ./periods { Age, Period }
import ./rules { Dialect, Rules }
import ./values
import ./verdicts { Difference }

// `values` and `forms` are in the order of the rules' columns.
pub data Row { line: Size, values: List<List<u8>?>, forms: List<List<u8>> }

pub fn normal_form(export: Export, written: [u8], column: Size) -> List<u8> {
  values.normalize(export.value(written), export.columns[column].kind)
}

pub fn rows_of(export: Export) -> List<Row> {
  whole = export.input.bytes(0, export.input.stored_size)
  text = whole[min(export.body_start, whole.size)..]
  grid = cells.scan_table(text, export.dialect.separator, export.width)
  var line = 1, counted = 0
  grid.rows.map(row => {
    line += whole[counted..export.body_start + row.start].count(byte => byte == '\n')
    counted = export.body_start + row.start
    written = export.positions.map(position => grid.written(text, row, position))
    Row {
      line,
      values: written.map(cell => export.value(cell)),
      forms: List.filled_by(written.size, column => normal_form(export, written[column], column)),
    }
  })
}

pub fn checksum_of(rows: [Row]) -> Checksum {
  var total = Checksum { rows: rows.size }
  for row in rows {
    for lane, value in checksum.fingerprint(row.forms.flatten()).lanes {
      total.lanes[lane] += value
    }
  }

  total
}

// The rows that are compared, and their differences, which refer to them by their positions.
pub data Outcome { source: List<Row>, warehouse: List<Row>, differences: List<Difference> }

pub fn compare(source: Export, warehouse: Export, rules: Rules, period: Period?) -> Outcome {
  var ours = rows_of(source), theirs = rows_of(warehouse), newer = Set<List<u8>>()
  for row in ours + theirs {
    if row.age(period) == :newer { newer.add(row.key(rules)) }
  }

  ours.retain(row => not newer.has(row.key(rules)))
  theirs.retain(row => not newer.has(row.key(rules)))
  leave_out_old_rows(edit ours, edit theirs, rules, period)
  (our_keys, their_keys) = (by_key(ours, rules), by_key(theirs, rules))
  differences = Set.of(our_keys.keys() + their_keys.keys()).keys().sorted().flat_map(key => {
    judge((our_keys.get(key) else []).sorted(), (their_keys.get(key) else []).sorted())
  })

  Outcome { source: ours, warehouse: theirs, differences }
}

// A key's rows are left out only if all of them, in both exports, are old.
fn leave_out_old_rows(edit ours: List<Row>, edit theirs: List<Row>, rules: Rules, period: Period?) {
  recent =
    Set.of((ours + theirs).filter(row => row.age(period) != :older).map(row => row.key(rules)))
  ours.retain(row => recent.has(row.key(rules)))
  theirs.retain(row => recent.has(row.key(rules)))
}

fn Row.age(self, period: Period?) -> Age? {
  if period is some(known) { known.age_of(@values[known.column]) } else { :within }
}

pub fn Row.key(self, rules: Rules) -> List<u8> { @forms[..rules.key_width].flatten() }

// A row's form and its position.
pub type Entry = (List<u8>, Size)

fn by_key(rows: [Row], rules: Rules) -> Map<List<u8>, List<Entry>> {
  var entries = Map<List<u8>, List<Entry>>()
  for number, row in rows {
    entries.get_or_insert(row.key(rules), []).push((row.forms.flatten(), number))
  }

  entries
}

// Crosses off one equal row for each of the others.
fn without(rows: [Entry], others: [Entry]) -> List<Entry> {
  var left = copy rows
  for (form, _) in others {
    if left.find_where(row => row.0 == form) is some(at) { _ = left.remove(at) }
  }

  left
}

// Takes one key's rows, in order.
pub fn judge(source: [Entry], warehouse: [Entry]) -> List<Difference> {
  var lacking = without(source, warehouse), differences = List<Difference>()
  var not_doubled = copy source
  for (form, theirs) in without(warehouse, source) {
    original = not_doubled.find_where(row => row.0 == form).map(at => not_doubled.remove(at).1)
    if not lacking.is_empty() {
      differences.push(:altered(lacking.remove(0).1, theirs))
    } else if original is some(ours) {
      differences.push(:doubled(ours, theirs))
    } else if source.last_where(row => row.0 == form) is some((_, ours)) {
      differences.push(:doubled(ours, theirs))
    } else if (source.first_where(row => row.0 >= form) else source.last()) is some((_, ours)) {
      differences.push(:doubled(ours, theirs))
    } else {
      differences.push(:extra(theirs))
    }
  }

  differences + lacking.map(((_, ours)) => Difference.missing(ours))
}

// A line of the repair, with its values in the order of the rules' columns.
pub data Change { action: Text, values: List<List<u8>?> }

// Returns the changes for each key that has a difference, in the order of the keys.
pub fn repair(outcome: Outcome, rules: Rules) -> List<List<Change>> {
  keys = outcome.differences.map(difference => match difference {
    :missing(row) | :doubled(row, _) | :altered(row, _) => outcome.source[row].key(rules)
    :extra(row) => outcome.warehouse[row].key(rules)
  })

  (ours, theirs) = (by_key(outcome.source, rules), by_key(outcome.warehouse, rules))
  Set.of(keys).keys().sorted().map(key => {
    changes("delete", outcome.warehouse, theirs.get(key) else [])
      + changes("insert", outcome.source, ours.get(key) else [])
  })
}

fn changes(action: Str, rows: [Row], entries: [Entry]) -> List<Change> {
  entries.map(((_, number)) => Change { action, values: rows[number].values })
}

// Returns the numbers of the rules' columns, in the order that the export has them.
pub fn columns_in_order(export: Export) -> List<Int> {
  List.filled_by(export.width, at => at).filter_map(at => export.positions.find(at))
}

// Writes a row as the warehouse would, with a first cell that's `label`.
pub fn repair_line(label: Str, row: [List<u8>?], warehouse: Export) -> List<u8> {
  dialect = warehouse.dialect
  written = columns_in_order(warehouse).map(column => match row[column] {
    some(value) => repair_cell(value, dialect)
    none => copy dialect.missing[0].bytes
  })

  concat([
    repair_cell(label, dialect),
    [dialect.separator],
    written.join([dialect.separator]),
    "\n",
  ])
}

fn repair_cell(value: [u8], dialect: Dialect) -> List<u8> {
  is_quoted = value.size == 0
    or dialect.missing.map(marker => copy marker.bytes).has(value)
    or [dialect.separator, '"', '\r', '\n'].any(byte => value.has(byte))
  if is_quoted { concat(["\"", value.replace("\"", "\"\""), "\""]) } else { value }
}
