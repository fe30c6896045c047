import ./cutoffs { Cutoff }
import ./samples

// Each row is "id,total,note,at".
fn patterns_in(source: [Text], warehouse: [Text], cutoff: Cutoff? = none) -> List<Pattern> {
  declared = samples.order_rules()
  (ours, theirs) = (export_of(source, declared), export_of(warehouse, declared))
  find(declared, ours, theirs, comparison.compare(ours, theirs, declared, cutoff))
}

fn export_of(rows: [Text], declared: Rules) -> Export {
  text = "shop,id,total,note,at\n" + rows.map(row => "a,{row}\n").join("")
  Export.new(text.bytes, declared.columns, declared.source)
}

// Three rows for each of the days 0 to 5, so that the ids 3 to 5 are those of day 1.
fn week() -> List<Text> {
  List.filled_by(18, id => "{id},1,,1970-01-0{1 + id / 3} 12:00:00")
}

test "an absent day is noticed, and consecutive ones are joined" {
  rows = week()
  expect patterns_in(rows, rows[..3] + rows[6..]) == [:absent(Days { first: 1, last: 1, rows: 3 })]
  expect patterns_in(rows, rows[6..9] + rows[12..])
    == [:absent(Days { first: 0, last: 1, rows: 6 }), :absent(Days { first: 3, last: 3, rows: 3 })]
}

test "a day that's only partly missing, or has one row, isn't a pattern" {
  rows = week()
  expect patterns_in(rows, rows[2..]).is_empty()
  expect patterns_in(rows[2..], rows[3..]).is_empty()
  expect patterns_in(rows, ["2,9,,1970-01-01 12:00:00"] + rows[3..]).is_empty()
}

test "a day is absent even if one of its rows is there in an older version" {
  rows = week()
  expect patterns_in(rows, rows[..15] + ["17,1,,1970-01-02 00:00:07"])
    == [:absent(Days { first: 5, last: 5, rows: 3 })]
}

test "a day after the cutoff isn't absent" {
  rows = week()
  cutoff = Cutoff { column: 4, at: times.Instant { seconds: 5 * 86_400 } }
  expect patterns_in(rows, rows[..15], cutoff).is_empty()
}

test "a day was loaded twice only if each of its rows is doubled" {
  rows = week()
  expect patterns_in(rows, rows + rows[3..6])
    == [:loaded_twice(Days { first: 1, last: 1, rows: 3 })]
  expect patterns_in(rows, rows + rows[3..5] + rows[3..4]).is_empty()
}
