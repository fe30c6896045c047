import ./cutoffs { Cutoff }
import ./exports { Export }
import ./samples
import ./times

// Each row is "id,total,note,at".
fn patterns_in(source: [Text], warehouse: [Text], cutoff: Cutoff? = none) -> List<Pattern> {
  declared = samples.order_rules()
  (ours, theirs) = (export_of(source, declared), export_of(warehouse, declared))
  task = comparison.Task { source: ours, warehouse: theirs, rules: declared, cutoff }
  outcome = task.compare(page => Signs.of(declared, page))
  find(declared, outcome.pages, outcome.source_rows_by_day)
}

fn export_of(rows: [Text], declared: Rules) -> Export {
  text = "shop,id,total,note,at\n" + rows.map(row => "a,{row}\n").join("")
  samples.export_of(text, declared)
}

// Three rows for each of the days 0 to 5, so that the ids 3 to 5 are those of day 1.
fn week() -> List<Text> {
  List.filled_by(18, id => "{id},1,,1970-01-0{1 + id / 3} 12:00:00")
}

test "an absent day is noticed, and consecutive ones are joined" {
  rows = week()
  expect patterns_in(rows, rows[..3] + rows[6..]) == [:absent(Days { first: 1, last: 1, rows: 3 })]
  expect patterns_in(rows, rows[6..9] + rows[12..])
    == [:absent(Days { first: 0, last: 1, rows: 6 }), :absent(Days { first: 3, last: 3, rows: 3 })]
}

test "a day that's only partly missing, or has one row, isn't a pattern" {
  rows = week()
  expect patterns_in(rows, rows[2..]).is_empty()
  expect patterns_in(rows[2..], rows[3..]).is_empty()
  expect patterns_in(rows, ["2,9,,1970-01-01 12:00:00"] + rows[3..]).is_empty()
}

test "a day is absent even if one of its rows is there in an older version" {
  rows = week()
  expect patterns_in(rows, rows[..15] + ["17,1,,1970-01-02 00:00:07"])
    == [:absent(Days { first: 5, last: 5, rows: 3 })]
}

test "a day after the cutoff isn't absent" {
  rows = week()
  cutoff = Cutoff { column: 4, at: times.Instant { seconds: 5 * 86_400 } }
  expect patterns_in(rows, rows[..15], cutoff).is_empty()
}

test "a day was loaded twice only if each of its rows is doubled" {
  rows = week()
  expect patterns_in(rows, rows + rows[3..6])
    == [:loaded_twice(Days { first: 1, last: 1, rows: 3 })]
  expect patterns_in(rows, rows + rows[3..5] + rows[3..4]).is_empty()
}

fn with_notes(notes: [Str]) -> List<Text> {
  List.filled_by(notes.size, id => "{id},1,{notes[id]},")
}

test "a truncated field gets the one width that explains the most rows" {
  source = with_notes(["Annabel", "Zoë Lee", "Zoë Kim", "Robert", "Al", "Eve"])
  expect patterns_in(source, with_notes(["Anna", "Zoë ", "Zoë ", "Robe", "Al", "Eva"]))
    == [:damaged(Damage { column: 3, symptom: :cut(:characters, 4), rows: 4, changed_rows: 5 })]
  expect patterns_in(source, with_notes(["Ann", "Zo", "Zo", "Rob", "Al", "Eve"]))
    == [:damaged(Damage { column: 3, symptom: :cut(:bytes, 3), rows: 4, changed_rows: 4 })]
}

test "values that are cut to different widths aren't a pattern" {
  expect patterns_in(with_notes(["Annabel", "Robert"]), with_notes(["Anna", "Rob"])).is_empty()
}

test "a shift is a pattern only if it explains at least half of a column's differences" {
  source = List.filled_by(5, id => "{id},1,,1970-01-01 00:00:00")
  warehouse = List.filled_by(5, id => "{id},1,,1970-01-01 0{max(id, 1)}:00:00")
  expect patterns_in(source, warehouse).is_empty()
  expect patterns_in(source[..4], warehouse[..4])
    == [:damaged(Damage { column: 4, symptom: :shifted(3600), rows: 2, changed_rows: 4 })]
}
