import random
import ./checksum { Fingerprint }
import ./exports { Export }
import ./packed { Packed }
import ./ranks { KeySet }
import ./readers { Reader }
import ./rules { Rules }
import ./runs
import ./samples { Order, export_of }
import ./standings { Standing }

// The lines of the rows that were found.
data Lines { source: List<Size>, warehouse: List<Size>, subdivided_rows: Int }

fn lines_found(source: Export, warehouse: Export, limits: Limits, declared: Rules) -> Lines {
  (ours, theirs) = (parts_of(source, declared), parts_of(warehouse, declared))
  found = search(ours, theirs, limits)
  Lines {
    source: lines_of(ours, found.source),
    warehouse: lines_of(theirs, found.warehouse),
    subdivided_rows: found.subdivided_rows,
  }
}

fn parts_of(export: Export, declared: Rules) -> List<Part> {
  reader = Reader { side: :source, export, rules: declared, newer: KeySet() }
  reader.digest(runs.Sizes { block: 300, blocks_per_run: 20 }).0.parts
}

fn lines_of(parts: [Part], rows: [List<u32>]) -> List<Size> {
  List.filled_by(parts.size, at => parts[at].spots(rows[at]).map(spot => spot.line)).flatten()
}

test "only the ranges that disagree are subdivided" {
  shop = each("a", "a shop whose name is longer than a rank")
  declared = samples.order_rules(each(1, 2))
  rows = List.filled_by(1000, id => "{shop},{id},1,,")
  var changed = rows.reversed()
  changed[300] = "{shop},699,2,,"

  limits = Limits { most_bits: 6, small_table: each(0, 1000) }
  found = lines_found(export_of(rows, declared), export_of(changed, declared), limits, declared)
  expect found.source.has(701) and found.warehouse.has(302)
  expect found.source.size + found.warehouse.size <= 4
  expect 2000 <= found.subdivided_rows < 2100
}

test "keys that are far apart, or bunched together, are narrowed down all the same" {
  ids = each(
    List.filled_by(1000, id => id - 1),
    List.filled_by(1000, id => id % 2 * 1_000_000_000_000 + id),
  )

  rows = ids.map(id => "a,{id},1,,")
  by_id = samples.order_rules(1)
  found = lines_found(export_of(rows, by_id), export_of(rows[..998], by_id), Limits {}, by_id)
  expect found.source.has(1000) and found.source.has(1001)
  expect found.source.size + found.warehouse.size <= 8
}

test "a key that most rows share doesn't slow the search" {
  rows = List.filled_by(903, at => "a,{if at < 900 { 50 } else { at - 900 }},1,,")
  (by_id, by_shop) = (samples.order_rules(1), samples.order_rules(2))
  found = lines_found(export_of(rows, by_id), export_of([], by_id), Limits {}, by_id)
  expect found.source.size == 903 and found.subdivided_rows < 1000

  // Hashed ranks take a second round, to see that cutting again doesn't help.
  hashed = lines_found(export_of(rows, by_shop), export_of([], by_shop), Limits {}, by_shop)
  expect hashed.source.size == 903 and hashed.subdivided_rows <= 2 * 903
}

test "the search finds all the rows of each key whose rows differ, and whole keys only" (
  seed: Int,
  count: u8,
  limits: Limits,
  is_by_id: Bool,
) {
  width = if is_by_id { 1 } else { 2 }
  declared = samples.order_rules(width)
  var rng = random.new(seed), shared = List<Order>(), lost = List<Order>()
  for _ in 0..count % 60 { shared.push(samples.any_order(edit rng, 30)) }
  for _ in 0..=rng.below(8) { lost.push(samples.any_order(edit rng, 30)) }
  (source, source_lines) = samples.write(edit rng, lost + shared, declared, declared.source)
  (warehouse, warehouse_lines) =
    samples.write(edit rng, shared.reversed(), declared, declared.warehouse)
  found = lines_found(source, warehouse, limits, declared)

  ours = (lost + shared).map(order => samples.key(order, width))
  theirs = shared.reversed().map(order => samples.key(order, width))
  keys = found.source.map(line => ours[source_lines.find(line) else panic("no row starts there")])
  expect ours[..lost.size].all(key => keys.has(key))
  expect found.source.size == ours.count(key => keys.has(key))
  for at, key in theirs {
    expect found.warehouse.has(warehouse_lines[at]) == keys.has(key)
  }
}

// What a digest keeps of a row.
data Row { rank: u64, check: standings.Check }

fn Row.is_compared(self) -> Bool { standing_of(@check) is :compared }

// The ranks are in clusters of any width, which may be at either end of the whole range.
fn any_rows(edit rng: random.Rng, count: Size) -> List<Row> {
  centers = [0, u64.max_value(), 1 << 63, rng.next()][rng.below(4)..]
  spread = u64.max_value() >> rng.below(64)
  var rows = List<Row>()
  for _ in 0..count {
    rank = centers[rng.below(centers.size)] ^ (rng.next() & spread)
    standing = if rng.chance(0.1) { Standing.all[1 + rng.below(2)] } else { Standing.compared }
    fingerprint = Fingerprint { lanes: [u32.wrap(rng.next()); 4] }
    rows.push(Row { rank, check: standings.check_of(standing, fingerprint, u32.max_value()) })
  }

  rows
}

fn part_of(rows: [Row]) -> Part {
  Part {
    ranks: Packed.of(rows.map(row => row.rank)),
    checks: rows.map(row => row.check),
    start: 0,
    sizes: Packed.zeros(rows.size),
    first_line: 0,
    extra_lines: Packed.zeros(rows.size),
  }
}

test "the search finds each rank that differs, whole, few others, and no row that isn't compared" (
  seed: Int,
  limits: Limits,
) {
  var rng = random.new(seed)
  var ours = any_rows(edit rng, rng.below(3 * sieve_size)), theirs = List<Row>()
  var differing = Set<u64>()
  damage = [0.002, 0.05, 0.9][rng.below(3)]
  for row in ours {
    copies = if rng.chance(damage) { 2 * rng.below(2) } else { 1 }
    theirs.grow_by(copies, row)
    if copies != 1 and row.is_compared() { differing.add(row.rank) }
  }

  if rng.chance(0.5) { ours.sort_by(row => row.rank) }
  size = 1 + rng.below(2 * sieve_size)
  found = search(ours.chunks(size).map(part_of), theirs.chunks(size).map(part_of), limits)

  (parts, lists) =
    (ours.chunks(size).list() + theirs.chunks(size).list(), found.source + found.warehouse)
  var suspected = Set<u64>()
  for number, rows in parts { suspected.extend(lists[number].map(at => rows[at].rank)) }
  expect suspected.has_all(differing)

  // It aims for four rows in each range, by a count that may be a quarter of the true one.
  bystanders = suspected.difference(differing)
  expect (ours + theirs).count(row => row.is_compared() and bystanders.has(row.rank))
    <= 16 * differing.size
  for number, rows in parts {
    expect lists[number] == List
      .filled_by(rows.size, at => u32(at))
      .filter(at => rows[at].is_compared() and suspected.has(rows[at].rank))
  }
}
