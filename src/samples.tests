// Made-up orders for the tests, and exports that spell them in every way that the rules allow.
import random
import runtime
import sim
import tasks
import time
import ./comparison { Tuning }
import ./exports { Export }
import ./inputs { Input }
import ./narrowing
import ./periods { Period }
import ./rules { Dialect, Rules }
import ./runs
import ./times

pub const rules_text = """
  \{
    "key": ["shop", "id"],
    "cutoff_column": "at",
    "columns": [
      \{"name": "id", "kind": "decimal"},
      \{"name": "shop", "kind": "text", "trim": true, "fold_case": true},
      \{"name": "total", "kind": "decimal", "places": 2},
      \{"name": "note", "kind": "text"},
      \{"name": "at", "kind": "time"}
    ],
    "warehouse": \{"separator": "|", "missing": ["NULL"]}
  }
  """

// With a `key_width` of 1, the key is just the id.
pub fn order_rules(key_width: Size = 2) -> Rules {
  text = if key_width == 1 { rules_text.replace(`["shop", "id"]`, `["id"]`) } else { rules_text }
  rules.parse(text) catch e { panic("{e.message}") }
}

// Here a row's day is when it was created, so all its versions are from the same day.
pub const version_rules_text = """
  \{
    "key": ["id"],
    "cutoff_column": "updated",
    "day_column": "created",
    "columns": [
      \{"name": "id", "kind": "decimal"},
      \{"name": "status", "kind": "text", "fold_case": true},
      \{"name": "created", "kind": "time"},
      \{"name": "updated", "kind": "time"}
    ]
  }
  """

pub const version_header = "id,status,created,updated"

pub fn key(order: Order, key_width: Size) -> (Text, Int) {
  (if key_width == 1 { "" } else { order.shop }, order.id)
}

pub const header = "shop,id,total,note,at\n"

// The text is spelled as the source is, and starts with its header.
pub fn read_source(text: [u8], declared: Rules) -> Export {
  Export.new(Input.of(text), declared.columns, declared.source)
}

// Each row has the cells of `header`, spelled as the source's are.
pub fn export_of(rows: [Text], declared: Rules) -> Export {
  read_source(header + rows.map(row => "{row}\n").join(""), declared)
}

// Gives a shop to rows that are "id,total,note,at".
pub fn in_one_shop(rows: [Text]) -> List<Text> { rows.map(row => "a,{row}") }

// Small sizes, which make a small table take every path.
pub fn any_tuning(edit rng: random.Rng) -> Tuning {
  Tuning {
    sizes: runs.Sizes { block: 1 + rng.below(256), blocks_per_run: 1 + rng.below(20) },
    limits: narrowing.Limits { most_bits: 1 + rng.below(16), small_table: rng.below(16) },
    check_mask: if rng.chance(0.3) { 3 } else { u32.max_value() },
    part_rows: 1 + rng.below(40),
    page_rows: 1 + rng.below(100),
  }
}

// `at` counts hours from the start of 1970.
pub data Order { shop: Text, id: Int, cents: Int?, note: Text?, at: Int? }

// Both times count hours, as an order's does.
pub fn period(declared: Rules, since: Int? = none, cutoff: Int? = none) -> Period? {
  if since is none and cutoff is none { return none }

  Period {
    column: declared.cutoff_column else panic("the samples' rules have one"),
    since: since.map(hour => times.Instant { seconds: hour * 3600 }),
    cutoff: cutoff.map(hour => times.Instant { seconds: hour * 3600 }),
  }
}

pub fn Order.is_old(self, since_hour: Int?) -> Bool {
  since_hour is some(first) and @at is some(hour) and hour < first
}

// Some of the keys differ only after their first eight or sixteen bytes.
const shops: List<Text> = ["", "a", "north", "north side market 1", "north side market 2", "école"]
const notes: List<Text?> = [none, "", "0", "NULL", "a,b|c", "say \"hi\"\r\n", "\u{0}", "ok", "OK "]
const amounts: List<Int?> = [none, 0, 1, -1, 1000, 123_456_789_012]

pub fn any_order(edit rng: random.Rng, ids: Int) -> Order {
  Order {
    shop: shops[rng.below(shops.size)],
    id: (rng.below(ids) - ids / 2) + if rng.chance(0.3) { 1_000_000_000_000 } else { 0 },
    cents: amounts[rng.below(amounts.size)],
    note: notes[rng.below(notes.size)],
    at: if rng.chance(0.1) { none } else { rng.below(100) },
  }
}

fn spell_number(edit rng: random.Rng, units: Int, places: Int) -> Text {
  sign = if units < 0 { "-" } else if rng.chance(0.1) { "+0" } else { "" }
  (whole, fraction) = (units.abs() / 10.pow(places), units.abs() % 10.pow(places))
  match rng.below(3) {
    0 => "{sign}{units.abs()}0e-{places + 1}"
    1 if places > 0 => "{sign}{whole}.{fraction.zero_pad(places)}49"
    else => if places > 0 { "{sign}{whole}.{fraction.zero_pad(places)}" } else { "{sign}{whole}" }
  }
}

fn spell_time(edit rng: random.Rng, hours: Int) -> Text {
  if rng.chance(0.5) { return time.format(Moment.from_seconds(hours * 3600)) }
  time.format(Moment.from_seconds((hours - 2) * 3600)).replace("T", " ").replace("Z", "-02")
}

fn spell_cell(edit rng: random.Rng, value: Text?, dialect: Dialect) -> Text {
  text = value else return dialect.missing[0]
  is_special = text.bytes.any(byte => byte == dialect.separator or byte is '"' | '\r' | '\n')
  needs_quotes = is_special or dialect.missing.has(text)
  if needs_quotes or rng.chance(0.2) { "\"{text.replace("\"", "\"\"")}\"" } else { text }
}

// Returns the export, and the line on which each order starts. `ending` follows its last line.
pub fn write(
  edit rng: random.Rng,
  orders: [Order],
  declared: Rules,
  dialect: Dialect,
  ending: Str = "",
) -> (Export, List<Int>) {
  separator = "{Char(dialect.separator)}"
  headings = ["at", "id", "note", "shop", "total"].map(name => if name.contains(separator) {
    "\"{name}\""
  } else {
    "{name}"
  })

  var text = headings.join(separator), lines = List<Int>(), line = 2
  for order in orders {
    written: List<Text?> = [
      if order.at is some(hours) { spell_time(edit rng, hours) } else { none },
      spell_number(edit rng, order.id, 0),
      order.note,
      if rng.chance(0.5) { order.shop } else { " {order.shop.upper_ascii().replace("é", "É")} " },
      if order.cents is some(cents) { spell_number(edit rng, cents, 2) } else { none },
    ]

    var row = List<Text>()
    for value in written { row.push(spell_cell(edit rng, value, dialect)) }
    blank_lines = if rng.chance(0.9) { 0 } else { rng.below(4) }
    text.add((if rng.chance(0.5) { "\n" } else { "\r\n" }).repeat(1 + blank_lines))
    line += blank_lines
    text.add(row.join(separator))
    lines.push(line)
    line += 1 + row.sum(cell => cell.count("\n"))
  }

  text.add(ending)
  (Export.new(Input.of(text.into_bytes()), declared.columns, dialect), lines)
}

pub fn expect_panic(message: Str, work: concurrent fn()) {
  sim.allow_panics(1)
  tasks.isolated(() => work()) catch tasks.StopReport(_) {
    expect runtime.last_stop() is some(stop) and stop.message.contains(message)
    return
  }

  panic("it didn't panic")
}
