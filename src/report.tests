import random
import ./comparison { Tuning }
import ./exports { Export }
import ./inputs { Input }
import ./periods { Period }
import ./plain { Outcome, Row }
import ./samples { Order }
import ./times

fn plain_escaped(bytes: [u8]) -> Text {
  var text = "", at = 0
  while at < bytes.size {
    (char, size) = bytes.decode_char(at) else {
      text.add("\\x{Int(bytes[at]).hex(2)}")
      at += 1
      continue
    }

    text.add(match char {
      '"' | '\\' => "\\{char}"
      '\n' => "\\n"
      '\r' => "\\r"
      '\t' => "\\t"
      else => if char.is_unsafe_to_print() { "\\u\{{Int(char).hex(1)}}" } else { "{char}" }
    })

    at += size
  }

  text
}

test "any bytes are escaped as the plain version escapes them" (bytes: List<u8>, text: Text) {
  expect escaped(concat([text, bytes, text])) == plain_escaped(concat([text, bytes, text]))
}

fn plain_cell(rules: Rules, row: Row, column: Size) -> Text {
  value = row.values[column] else return "(missing)"
  is_bare = rules.columns[column].kind is not :text(_)
    and not value.is_empty()
    and value.all(byte => "0123456789+-.:eETZ".bytes.has(byte))
  if is_bare { plain_escaped(value) } else { "\"{plain_escaped(value)}\"" }
}

fn plain_place(rules: Rules, row: Row, side: Side) -> Text {
  key = List.filled_by(
    rules.key_width,
    at => "{rules.columns[at].name}={plain_cell(rules, row, at)}",
  )
  "  {key.join(" ")}: {side.name} line {row.line}"
}

fn plain_lines(rules: Rules, outcome: Outcome, difference: verdicts.Difference) -> Text {
  match difference {
    :missing(row) => "{plain_place(rules, outcome.source[row], :source)}\n"
    :extra(row) => "{plain_place(rules, outcome.warehouse[row], :warehouse)}\n"
    :doubled(a, b) | :altered(a, b) => {
      (ours, theirs) = (outcome.source[a], outcome.warehouse[b])
      var text = "{plain_place(rules, ours, :source)}, warehouse line {theirs.line}\n"
      for at, column in rules.columns {
        if ours.forms[at] == theirs.forms[at] { continue }
        text.add(
          "    {column.name}: {plain_cell(rules, ours, at)} -> {plain_cell(rules, theirs, at)}\n"
        )
      }

      text
    }
  }
}

fn plain_lists(rules: Rules, outcome: Outcome, max_rows: Size?) -> Text {
  var text = ""
  for kind in verdicts.Kind.all {
    all = outcome.differences.filter(difference => difference.kind() == kind)
    listed = all.first_items(max_rows else all.size)
    if not all.is_empty() { text.add("\n{kind.title}\n") }
    for difference in listed { text.add(plain_lines(rules, outcome, difference)) }
    if listed.size < all.size { text.add("  ({rows(all.size - listed.size)} not listed)\n") }
  }

  text
}

fn expect_plain_report(task: Task, max_rows: Size?) {
  expected = plain.compare(task.source, task.warehouse, task.rules, task.period)
  report = Report.of(task, max_rows)
  var text = List<u8>()
  report.write(bytes => text.extend(bytes))
  expect text.ends_with(plain_lists(task.rules, expected, max_rows))
  expect verdicts.Kind.all.sum(kind => report.count(kind)) == expected.differences.size
  expect report.do_agree() == expected.differences.is_empty()
  expect report.comparison.source.checksum == plain.checksum_of(expected.source)
  expect report.comparison.warehouse.checksum == plain.checksum_of(expected.warehouse)

  var days = Map<time.DayNumber, Int>()
  for row in expected.source {
    cell = row.values[task.rules.day_column else continue] else continue
    days.increment((times.parse(cell) else continue).day())
  }

  expect report.comparison.days.rows_by_day(:source_compared) == days
}

test "generated tables get the plain version's report" (
  seed: Int,
  is_by_id: Bool,
  cutoff_hour: u8?,
  max_rows: u8?,
) {
  declared = samples.order_rules(if is_by_id { 1 } else { 2 })
  var rng = random.new(seed), orders = List<Order>(), loaded = List<Order>()
  (ids, is_signed) = (1 + rng.below(200), rng.chance(0.5))
  for _ in 0..rng.below(100) {
    made = samples.any_order(edit rng, ids)
    order = Order { ..made, id: if is_signed { made.id } else { made.id.abs() } }
    other = Order { ..samples.any_order(edit rng, ids), shop: order.shop, id: order.id }
    if rng.chance(0.9) { orders.push(order) }
    if rng.chance(0.8) { loaded.push(order) }
    if rng.chance(0.2) { loaded.push(other) }
  }

  if rng.chance(0.5) { orders.sort_by(order => order.id) }
  rng.shuffle(edit loaded)
  (source, _) = samples.write(edit rng, orders, declared, declared.source)
  (warehouse, _) = samples.write(edit rng, loaded, declared, declared.warehouse)
  cutoff = cutoff_hour.map(n => 99 - Int(n % 100))
  period = samples.period(declared, cutoff: cutoff)
  task = Task { source, warehouse, rules: declared, period, tuning: samples.any_tuning(edit rng) }
  expect_plain_report(task, max_rows.map(n => n % 20))
  since = rng.below(1 + (cutoff else 99))
  expect_plain_report(Task { ..task, period: samples.period(declared, since, cutoff) }, none)
}

// The tables above are read in blocks of a few rows. These fill batches, blocks, parts and pages.
test "a larger table gets the plain version's report, with the usual sizes" {
  declared = samples.order_rules(each(1, 2))
  var rng = random.new(1), orders = List<Order>(), loaded = List<Order>()
  for id in 0..5000 {
    order = Order { ..samples.any_order(edit rng, 1), id }
    orders.push(order)
    if rng.chance(0.9) { loaded.push(order) }
    if rng.chance(0.1) {
      loaded.push(Order { ..samples.any_order(edit rng, 1), shop: order.shop, id })
    }
  }

  rng.shuffle(edit loaded)
  (source, _) = samples.write(edit rng, orders, declared, declared.source)
  (warehouse, _) = samples.write(edit rng, loaded, declared, declared.warehouse)
  period = samples.period(declared, since: each(none, 50), cutoff: 90)
  expect_plain_report(Task { source, warehouse, rules: declared, period }, none)
}

// Each row is "id,total,note,at", and the cutoff is an hour. The rows aren't listed, since their
// lines may have moved.
fn unlisted_report(source: [Text], warehouse: [Text], cutoff: Int?, tuning: Tuning) -> Text {
  declared = samples.order_rules(1)
  period = samples.period(declared, cutoff: cutoff)
  both = [source, warehouse].map(lines => samples.export_of(samples.in_one_shop(lines), declared))
  var text = List<u8>()
  Report.of(Task { source: both[0], warehouse: both[1], rules: declared, period, tuning }, 0)
    .write(bytes => text.extend(bytes))
  text.utf8_lossy()
}

fn any_row(edit rng: random.Rng, id: Int, at: [Str]) -> Text {
  (total, note) = (["", "0", "1", "n/a"][rng.below(4)], ["", "Ann", "Annabel"][rng.below(3)])
  "{id},{total},{note},{at[rng.below(at.size)]}"
}

test "keys that are set aside change only their count, the verdict's wording and the absent days" (
  seed: Int,
) {
  due = ["", "1970-01-01", "1970-01-02"]
  var rng = random.new(seed), sides = List.filled(2, List<Text>())
  for _ in 0..rng.below(20) {
    (side, id) = (rng.below(2), rng.below(8))
    sides[side].push(any_row(edit rng, id, due))
  }

  without_them = unlisted_report(sides[0], sides[1], none, Tuning {})
  for id in 8..9 + rng.below(5) {
    for version in 0..1 + rng.below(4) {
      row = any_row(edit rng, id, if version == 0 { ["1970-01-03"][..] } else { due[..] })
      sides[rng.below(2)].push(row)
    }
  }

  for edit side in sides { rng.shuffle(edit side) }
  with_them = unlisted_report(sides[0], sides[1], 2 * 24, samples.any_tuning(edit rng))
  var found = with_them.lines()[1..].filter(line => not line.contains("set aside"))
  var expected = copy without_them.lines()[1..]

  // If the warehouse has gained a row from an absent day, patterns.tests checks which days are
  // left.
  if expected.any(line => is_absent_day(line) and sides[1].any(row => is_named_in(line, row))) {
    (found, expected) = (without_absent_days(found), without_absent_days(expected))
  }

  expect found == expected
}

fn is_absent_day(line: Str) -> Bool { line.contains(" is absent: ") }

fn is_named_in(line: Str, row: Str) -> Bool {
  row.cut_last(',').1 is some(date) and not date.is_empty() and line.contains(date)
}

// The heading goes too, since there may be no other pattern.
fn without_absent_days(lines: [Str]) -> List<Str> {
  lines.filter(line => not is_absent_day(line) and line != "Patterns" and not line.is_empty())
}

test "what's said of an absent day is true of the two exports" (seed: Int) {
  at = ["", "1970-01-01", "1970-01-02", "1970-01-03"]
  var rng = random.new(seed)
  ids = 1 + rng.below(8)
  var source = List<Text>(), warehouse = List<Text>()
  for _ in 0..rng.below(16) {
    id = rng.below(ids)
    row = any_row(edit rng, id, at)
    if rng.chance(0.7) { source.push(row) } else { warehouse.push(row) }
  }

  for line in unlisted_report(source, warehouse, none, samples.any_tuning(edit rng)).lines() {
    (days, some(said)) = line.trim().cut_text(" is absent: ") else continue
    (first, last) = (days.first_bytes(10), days.last_bytes(10))
    expect not warehouse.any(row => is_between(row, first, last))

    // The first number is how many rows the warehouse is said to lack.
    numbers = said.words().filter_map(word => word.to_int())
    of_days = source.filter(row => is_between(row, first, last))
    expect numbers.last() == of_days.size
    expect 0
      < numbers[0]
      <= List
        .filled_by(ids, id => {
          (rows_with_id(source, id) - rows_with_id(warehouse, id)).clamp(
            0,
            rows_with_id(of_days, id),
          )
        })
        .sum()
  }
}

fn is_between(row: Str, first: Str, last: Str) -> Bool {
  row.cut_last(',').1 is some(date) and first <= date <= last
}

fn rows_with_id(lines: [Text], id: Int) -> Int { lines.count(row => row.starts_with("{id},")) }

const example_rules: [u8] = embed "../example/rules.json"
const example_source: [u8] = embed "../example/source.csv"
const example_warehouse: [u8] = embed "../example/warehouse.csv"

test "the example gets the plain version's report, and the checksums that README.md shows" {
  declared = rules.parse(example_rules)
  source = samples.read_source(example_source, declared)
  warehouse = Export.new(Input.of(example_warehouse), declared.columns, declared.warehouse)
  task = Task {
    source,
    warehouse,
    rules: declared,
    period: Period { column: 4, cutoff: (try times.parse("2027-01-06T02:00:00Z")).start },
  }

  expect_plain_report(task, none)
  expect Report.of(task, none).comparison.source.checksum.hex()
    == "0000000262f1d99d-000000051178541a-0000000362914050-00000002e2b9ef6a"
}
