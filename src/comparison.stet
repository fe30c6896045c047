// Compares two exports: by checksum first, and then row by row for the keys that disagree.
import time { DayNumber }
import ./checksum { Checksum, Entry }
import ./cutoffs { Cutoff }
import ./digests { Digest }
import ./exports { Export }
import ./narrowing
import ./rules { Rules }
import ./verdicts { Difference }

pub type Side = source | warehouse

pub data BadExport { side: Side, reason: exports.Unreadable }

// These only affect speed. Tests make them small, so that small tables take every path.
pub data Tuning {
  block_size: Size = digests.usual_block_size,
  batch_size: Size = narrowing.usual_batch_size,
}

// `unreadable` has, for each column, the number of cells that aren't of its kind.
pub data Summary { checksum: Checksum, rows_set_aside: Int, unreadable: List<Int> }

pub data Comparison {
  source: Summary,
  warehouse: Summary,
  differences: List<Difference> = [],               // in the order of their keys
  source_rows_by_day: Map<DayNumber, Int> = Map(),  // only counted if there are differences
}

pub fn compare(
  source: Export,
  warehouse: Export,
  rules: Rules,
  cutoff: Cutoff? = none,
  tuning: Tuning = Tuning {},
) -> Comparison {
  var ours = Digest.new(source, rules, cutoff, tuning.block_size) catch reason {
    fail BadExport { side: :source, reason }
  }

  var theirs = Digest.new(warehouse, rules, cutoff, tuning.block_size) catch reason {
    fail BadExport { side: :warehouse, reason }
  }

  digests.set_aside_newer_keys(edit ours, edit theirs)
  var comparison = Comparison {
    source: summarize(ours, rules),
    warehouse: summarize(theirs, rules),
  }

  if comparison.source.checksum == comparison.warehouse.checksum { return comparison }

  search = narrowing.Search { source: ours, warehouse: theirs, batch_size: tuning.batch_size }
  found = search.run<Difference>((source_entries, warehouse_entries, edit differences) => {
    confirmed = verdicts.judge(
      actual_rows(source, ours, source_entries, cutoff),
      actual_rows(warehouse, theirs, warehouse_entries, cutoff),
    )

    if confirmed.is_empty() { panic("a key's checksums differ, but its rows don't") }
    differences.extend(confirmed)
  })

  comparison.differences = take found.items
  comparison.source_rows_by_day = ours.rows_by_day()
  comparison
}

fn summarize(digest: Digest, rules: Rules) -> Summary {
  Summary {
    checksum: digest.checksum(),
    rows_set_aside: digest.rows_set_aside(),
    unreadable: List.filled_by(rules.columns.size, column => digest.unreadable_cells(column)),
  }
}

// Reads the rows from the export again, so that no verdict rests on a fingerprint.
fn actual_rows(
  export: Export,
  digest: Digest,
  entries: [Entry],
  cutoff: Cutoff?,
) -> List<verdicts.Row> {
  var rows = entries.map(entry => {
    row = export.row_at(digest.start(entry))
    form = export.normal_row(row)
    if not form.starts_with(digest.key(entry)) { panic("a row was filed under another key") }
    if cutoff is some(agreed)
        and agreed.protects(export.value(row.written[agreed.column])) != false {
      panic("a row that's newer than the cutoff wasn't set aside")
    }

    verdicts.Row { start: row.start, form }
  })

  rows.sort_with((a, b) => a.form < b.form)
  rows
}

// Returns the columns in which two rows differ under the rules.
pub fn changed_columns(
  source: Export,
  ours: exports.Row,
  warehouse: Export,
  theirs: exports.Row,
) -> List<Size> {
  var changed = List<Size>()
  for column, written in ours.written {
    other = theirs.written[column]
    is_spelled_alike =
      written == other and source.is_missing(written) == warehouse.is_missing(other)
    if not is_spelled_alike
        and source.normal_form(written, column) != warehouse.normal_form(other, column) {
      changed.push(column)
    }
  }

  changed
}
