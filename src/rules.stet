// The rules file, which declares the table's columns and how each export writes them.
import json { Json }
import ./decimals
import ./values

pub data Column { name: Text, kind: values.Kind }

// How one export is written. `names` has its heading for each of the rules' columns.
pub data Dialect { separator: u8, missing: List<Text>, ignore: List<Text>, names: List<Text> }

// The key is the first `key_width` columns. `cutoff_column` and `day_column` are columns of times.
pub data Rules {
  columns: List<Column>,
  key_width: Size,
  cutoff_column: Size?,
  day_column: Size?,
  source: Dialect,
  warehouse: Dialect,
}

pub data Invalid { message: Text }

data RulesFile is Json {
  key: List<Text>,
  columns: List<ColumnEntry>,
  cutoff_column: Text?,
  day_column: Text?,
  source: DialectEntry = DialectEntry {},
  warehouse: DialectEntry = DialectEntry {},
}

type KindName = text | decimal | time

data ColumnEntry {
  name: Text,
  warehouse_name: Text?,
  kind: KindName,
  trim: Bool = false,
  fold_case: Bool = false,
  nfc: Bool = false,
  places: u32?,
  rounding: decimals.Rounding?,
}

data DialectEntry { separator: Text = ",", missing: List<Text> = [""], ignore: List<Text> = [] }

pub fn parse(text: [u8]) -> Rules {
  file = json.decode_strict<RulesFile>(text) catch e { fail Invalid { message: "{e}" } }
  if file.key.is_empty() {
    fail Invalid { message: "the key needs at least one column" }
  }

  check_distinct(file.key)
  check_distinct(file.columns.map(entry => entry.name))

  entries = file.key.map(name => file.columns[position(file.columns, name)])
    + file.columns.filter(entry => not file.key.has(entry.name))

  Rules {
    columns: entries.map(entry => Column { name: entry.name, kind: entry.to_kind() }),
    key_width: file.key.size,
    cutoff_column: time_column(entries, file.cutoff_column),
    day_column: time_column(entries, file.day_column else file.cutoff_column),
    source: file.source.to_dialect(entries.map(entry => entry.name)),
    warehouse: file.warehouse.to_dialect(
      entries.map(entry => entry.warehouse_name else entry.name)
    ),
  }
}

fn check_distinct(names: [Text]) {
  var seen = Set<Text>()
  for name in names {
    if seen.has(name) {
      fail Invalid { message: "the column {json.quote(name)} is listed twice" }
    }

    seen.add(name)
  }
}

fn position(entries: [ColumnEntry], name: Str) -> Size {
  entries.find_where(entry => entry.name == name)
    else fail Invalid { message: "{json.quote(name)} isn't one of the columns" }
}

fn time_column(entries: [ColumnEntry], wanted: Text?) -> Size? {
  name = try wanted
  at = position(entries, name)
  if entries[at].kind is not :time {
    fail Invalid { message: "the column {json.quote(name)} has to be of kind time" }
  }

  at
}

// A rule that would do nothing is refused, since whoever wrote it expects it to apply.
fn ColumnEntry.to_kind(self) -> values.Kind {
  name = json.quote(@name)
  if (@trim or @fold_case or @nfc) and @kind is not :text {
    fail Invalid { message: "{name} isn't text, so it can't have trim, fold_case or nfc" }
  }

  if @places is not none and @kind is not :decimal {
    fail Invalid { message: "{name} isn't a decimal, so it can't have places" }
  }

  if @rounding is not none and @places is none {
    fail Invalid { message: "{name} has a rounding but no places" }
  }

  match @kind {
    :text => :text(values.TextRules { trim: @trim, fold_case: @fold_case, nfc: @nfc })
    :decimal => :decimal(@places.map(places => values.Precision {
      places,
      rounding: @rounding else :half_up,
    }))
    :time => :time
  }
}

fn DialectEntry.to_dialect(self, take names: List<Text>) -> Dialect {
  if @separator.size != 1 or @separator[0] is '"' | '\r' | '\n' {
    fail Invalid { message: "a separator is one ASCII character, but not a quote or a line break" }
  }

  for marker in @missing {
    if marker.bytes.any(byte => byte == @separator[0] or byte is '"' | '\r' | '\n') {
      fail Invalid { message: "no unquoted cell could be the missing value {json.quote(marker)}" }
    }
  }

  check_distinct(names + @ignore)
  Dialect { separator: @separator[0], missing: @missing, ignore: @ignore, names }
}
