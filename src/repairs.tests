import random
import ./cells
import ./comparison { Tuning }
import ./inputs { Input }
import ./plain
import ./rules { Rules }
import ./samples { Order }
import ./values

// A warehouse that has only its header. `dialect` is its entry in the rules file.
fn empty_warehouse(header: Str, dialect: Str) -> Export {
  declared = rules.parse("""
    \{
      "key": ["id"],
      "columns": [
        \{"name": "note", "kind": "text"},
        \{"name": "id", "kind": "decimal"},
        \{"name": "total", "kind": "decimal", "warehouse_name": "usd"}
      ],
      "warehouse": {dialect}
    }
    """)
  Export.new(Input.of(header.bytes), declared.columns, declared.warehouse)
}

const two_markers = `{"separator": "|", "missing": ["\\N", "NULL"]}`

test "the header has the warehouse's headings in its order, but none that's ignored" {
  warehouse =
    empty_warehouse("\u{feff}usd;batch;\"id\";note\r\n", `{"separator": ";", "ignore": ["batch"]}`)
  expect Format.of(warehouse).header() == "repair_action;usd;id;note\n".bytes
}

test "headings are quoted as values are" {
  warehouse = empty_warehouse("id_note_usd", `{"separator": "_", "missing": ["note"]}`)
  expect Format.of(warehouse).header() == "\"repair_action\"_id_\"note\"_usd\n".bytes
}

test "a value is quoted just if it's empty, is a marker, or holds a special byte" {
  format = Format.of(empty_warehouse("id|note|usd", two_markers))
  for (value, written) in [
    ("", `""`),
    (`\N`, `"\N"`),
    ("NULL", `"NULL"`),
    ("a|b", `"a|b"`),
    (`say "hi"`, `"say ""hi"""`),
    ("a\rb", "\"a\rb\""),
    ("a\n", "\"a\n\""),
    ("null", "null"),
    ("NULL ", "NULL "),
    (" a, b\t", " a, b\t"),
  ] {
    var text = List<u8>()
    expect format.add_cell(edit text, value.bytes) and text == written.bytes
  }
}

test "a missing value is the first marker, and can't be written if there's none" {
  var text = List<u8>()
  expect Format.of(empty_warehouse("id|note|usd", two_markers)).add_cell(edit text, none)
  expect text == `\N`.bytes
  expect not Format.of(empty_warehouse("id,note,usd", `{"missing": []}`)).add_cell(edit text, none)
}

test "the warehouse's rules read any cell back as it was" (value: List<u8>?) {
  warehouse = empty_warehouse("id|note|usd", each(two_markers, `{"separator": "|"}`))
  var text = copy "insert|".bytes
  expect Format.of(warehouse)
    .add_cell(edit text, if value is some(bytes) { bytes[..] } else { none })
  text.push('\n')
  grid = cells.scan_table(text, '|', 2)
  expect grid.rows is [row] and warehouse.value(grid.written(text, row, 1)) == value
}

// Two exports, and the orders that they spell.
data Night {
  rules: Rules,
  orders: List<Order>,
  loaded: List<Order>,
  source: Export,
  warehouse: Export,
  hour: Int?,          // the cutoff
  since: Int? = none,  // an hour too
  tuning: Tuning,
}

// Keys and whole rows are repeated on both sides. With few ids, most keys have several rows.
fn any_night(seed: Int, count: Int, ids: Int) -> Night {
  var rng = random.new(seed), orders = List<Order>(), loaded = List<Order>()
  var declared = samples.order_rules(1 + rng.below(2))
  declared.warehouse.separator = "|,e0 ".bytes[rng.below(5)]
  declared.warehouse.missing = if rng.chance(0.5) { ["NULL"] } else { ["", "ok", "NULL"] }
  is_signed = rng.chance(0.5)
  for _ in 0..count {
    made = samples.any_order(edit rng, ids)
    order = Order { ..made, id: if is_signed { made.id } else { made.id.abs() } }
    other = Order { ..samples.any_order(edit rng, ids), shop: order.shop, id: order.id }
    for chance in [0.9, 0.05] {
      if rng.chance(chance) { orders.push(order) }
    }

    for chance in [0.9, 0.1] {
      if rng.chance(chance) { loaded.push(order) }
    }

    if rng.chance(0.1) { loaded.push(other) }
  }

  if rng.chance(0.5) { orders.sort_by(order => order.id) }
  rng.shuffle(edit loaded)
  (source, _) = samples.write(edit rng, orders, declared, declared.source, ending: "\n")
  (warehouse, _) = samples.write(edit rng, loaded, declared, declared.warehouse, ending: "\r\n")
  hour: Int? = if rng.chance(0.5) { 99 - rng.below(30) } else { none }
  Night {
    rules: declared,
    orders,
    loaded,
    source,
    warehouse,
    hour,
    tuning: samples.any_tuning(edit rng),
  }
}

fn Night.task(self) -> Task {
  period = samples.period(@rules, @since, cutoff: @hour)
  Task { source: @source, warehouse: @warehouse, rules: @rules, period, tuning: @tuning }
}

// The same night without --since, and with it.
fn any_nights(seed: Int, count: u8, ids: u8) -> List<Night> {
  List.filled_by(2, at => {
    var night = any_night(seed, count % 80, 1 + Int(ids))
    if at == 1 { night.since = seed.floor_mod(1 + (night.hour else 99)) }
    night
  })
}

fn repair_text(task: Task) -> List<u8> {
  var text = List<u8>()
  (_, draft) = report_and_draft(task, 0)
  draft.approve(none).write(bytes => text.extend(bytes))
  text
}

fn expect_plain_repair(task: Task) {
  outcome = plain.compare(task.source, task.warehouse, task.rules, task.period)
  headings: List<List<u8>?> = task.rules.warehouse.names.map(name => some(copy name.bytes))
  var expected = plain.repair_line("repair_action", headings, task.warehouse)
  keys = plain.repair(outcome, task.rules)
  for change in keys.flatten() {
    expected.append(plain.repair_line(change.action, change.values, task.warehouse))
  }

  expect repair_text(task) == expected

  // It's refused just if it covers more keys than the limit.
  (draft, count) = (report_and_draft(task, 0).1, keys.size)
  _ = draft.approve(count)
  if count > 0 { expect draft.approve(count - 1) fails :too_many(count) }
}

test "generated tables get the plain version's repair" (seed: Int, count: u8, ids: u8) {
  for night in any_nights(seed, count, ids) { expect_plain_repair(night.task()) }
}

// These fill batches and pages. With three ids, a key has more rows than a page usually does.
test "a larger table gets the plain version's repair, with the usual sizes" {
  var night = any_night(each(1, 2), 2000, each(3, 2000))
  night.tuning = Tuning {}
  expect_plain_repair(night.task())
}

test "a value keeps its bytes, even if it can't be read or isn't UTF-8" {
  declared = samples.order_rules()
  row = concat([" Zo", [0xc3], ",+01.0,n/a,\"", [0xff, 0, 1], "\"\"\",soon"])
  source = samples.read_source(concat([samples.header.trim(), "\r\n", row, "\r\n"]), declared)
  warehouse = samples.export_of([], declared)
  expect repair_text(Task { source, warehouse, rules: declared })
    == concat(["repair_action,{samples.header}insert,", row, "\n"])
}

// Reads a repair under the warehouse's rules. Each row's last value is its action.
fn read_back(repair: [u8], declared: Rules) -> List<plain.Row> {
  columns = declared.columns + [rules.Column { name: "action", kind: :text(values.TextRules {}) }]
  dialect = Dialect { ..declared.warehouse, names: declared.warehouse.names + ["repair_action"] }
  plain.rows_of(Export.new(Input.of(repair), columns, dialect))
}

test "once a repair is applied, the same comparison finds no difference" (
  seed: Int,
  count: u8,
  ids: u8,
) {
  for night in take any_nights(seed, count, ids) { expect_mended(night) }
}

fn expect_mended(take night: Night) {
  var rows = plain.rows_of(night.warehouse).map(row => row.values), added = List<List<List<u8>?>>()
  for line in read_back(repair_text(night.task()), night.rules) {
    var row = copy line.values
    if (row.pop() else none) == some(copy "delete".bytes) {
      _ = rows.remove(rows.find(row) else panic("the warehouse doesn't have that row"))
    } else {
      added.push(row)
    }
  }

  headings: List<List<u8>?> = night.rules.warehouse.names.map(name => some(copy name.bytes))
  text = ([headings] + rows + added).flat_map(row => plain.repair_line("x", row, night.warehouse))
  dialect = Dialect { ..night.rules.warehouse, ignore: ["x"] }
  night.warehouse = Export.new(Input.of(text), night.rules.columns, dialect)
  expect Report.of(night.task(), 0).verdict() is not :differ
}

// This goes by the orders themselves, and not by any version's differences.
test "a repair never touches a key that agrees or was set aside" (seed: Int, count: u8, ids: u8) {
  for night in any_nights(seed, count, ids) { expect_only_differing_keys(night) }
}

fn expect_only_differing_keys(night: Night) {
  width = night.rules.key_width
  (all, rows) =
    (night.orders + night.loaded, plain.rows_of(night.source) + plain.rows_of(night.warehouse))
  for line in read_back(repair_text(night.task()), night.rules) {
    at = rows.find_where(row => row.forms[..width] == line.forms[..width])
      else panic("neither export has that key")
    versions = all.filter(order => samples.key(order, width) == samples.key(all[at], width))
    expect not versions.any(order => night.hour is some(hour) and order.at is some(h) and h > hour)
    expect versions.any(version => {
      night.orders.count(order => order == version) != night.loaded.count(order => order == version)
    })
  }
}

fn report_text(task: Task) -> Text {
  var text = List<u8>()
  Report.of(task, none).write(bytes => text.extend(bytes))
  text.utf8_lossy()
}

// Returns the first line of each difference, with the title that it's under, and its key.
fn blamed(task: Task) -> List<(Text, Key)> {
  (ours, theirs) = (plain.rows_of(task.source), plain.rows_of(task.warehouse))
  var title = "", found = List<(Text, Key)>()
  for line in report_text(task).lines() {
    if not line.starts_with(" ") { title = line }
    (before, some(after)) = line.cut_text(" line ") else continue
    rows = if before.ends_with("source") { ours[..] } else { theirs[..] }
    row = rows.first_where(one => after.cut(',').0 == "{one.line}") else panic("no such line")
    found.push(("{title}{line}", row.key(task.rules)))
  }

  found
}

type Key = List<u8>

// The keys that have a row that isn't old, in either export.
fn Night.recent_keys(self) -> Set<Key> {
  var keys = Set<Key>()
  orders = @orders + @loaded
  for at, row in plain.rows_of(@source) + plain.rows_of(@warehouse) {
    if not orders[at].is_old(@since) { keys.add(row.key(@rules)) }
  }

  keys
}

test "--since blames and repairs each key that has a recent row as a whole run does, and no other" (
  seed: Int,
  count: u8,
  ids: u8,
) {
  expect_whole_keys(any_nights(seed, count, ids)[1])

  // Here most keys have a few versions, and most versions are old.
  expect_whole_keys(Night { ..any_night(seed, 60, 8), since: 65 })
}

fn expect_whole_keys(night: Night) {
  (recent, keys) = (night.task(), night.recent_keys())
  whole = Task { ..recent, period: samples.period(night.rules, cutoff: night.hour) }
  expect blamed(recent) == blamed(whole).filter(((_, key)) => keys.has(key))

  lines = read_back(repair_text(recent), whole.rules)
  of_those_keys =
    read_back(repair_text(whole), whole.rules).filter(line => keys.has(line.key(whole.rules)))
  expect lines.map(line => line.values) == of_those_keys.map(line => line.values)
}

test "a --since that's before every row changes nothing" (seed: Int, count: u8, ids: u8) {
  night = any_night(seed, count % 80, 1 + Int(ids))
  period = samples.period(night.rules, since: -seed.floor_mod(30), cutoff: night.hour)
  early = Task { ..night.task(), period }
  expect report_text(early) == report_text(night.task())
  expect repair_text(early) == repair_text(night.task())
}
