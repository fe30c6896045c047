import csv
import random
import ./samples
import ./values
import ./whole_keys { Mover }

// The plain version: the library's CSV reader, a cell at a time, and ordinary sums. It's for an
// export whose missing values are empty cells.
fn plain_checksum(export: Export, rules: Rules) -> Checksum {
  text = export.input.bytes(0, export.input.stored_size)
  var reader = csv.named_reader(text.utf8() else panic("not UTF-8"), ',')
  var total = Checksum {}, nulls = List<Bool>()
  while reader.next_with_nulls(edit nulls) {
    var form = List<u8>()
    for column in rules.columns {
      at = reader.names.find(column.name) else panic("no such column")
      form.append(
        values.normalize(if nulls[at] { none } else { reader.row[at].bytes }, column.kind)
      )
    }

    total.rows += 1
    for lane, value in checksum.fingerprint(form).lanes { total.lanes[lane] += value }
  }

  total
}

test "the checksum is the plain one, in any order, spelling and size of block" (
  seed: Int,
  count: u8,
  block_size: u8,
) {
  rules = samples.order_rules()
  var rng = random.new(seed), orders = List<samples.Order>()
  for _ in 0..count % 40 { orders.push(samples.any_order(edit rng, 20)) }
  (source, _) = samples.write(edit rng, orders, rules, rules.source)
  rng.shuffle(edit orders)
  (warehouse, _) = samples.write(edit rng, orders, rules, rules.warehouse)

  expected = plain_checksum(source, rules)
  expect expected.rows == orders.size
  expect summary_of(source, 1 << 17).checksum == expected
  expect summary_of(warehouse, 1 + Int(block_size)).checksum == expected
}

fn summary_of(export: Export, block_size: Size) -> Summary {
  reader = Reader { side: :source, export, rules: samples.order_rules(), newer: KeySet() }

  reader.digest(runs.Sizes { block: block_size, blocks_per_run: 3 }).0.summary
}

fn digest_of(rows: [Text], block_size: Size = 1 << 17) -> Summary {
  summary_of(samples.export_of(rows, samples.order_rules()), block_size)
}

test "moving a value to another row or column changes the checksum" {
  expect digest_of(["a,1,5,,", "a,2,6,,"]).checksum != digest_of(["a,1,6,,", "a,2,5,,"]).checksum
  expect digest_of(["a,1,23,,"]).checksum != digest_of(["a,12,3,,"]).checksum
}

test "cells that aren't of their column's kind are counted" {
  digest = digest_of(["a,1,n/a,,", "a,2,\"\",,never", "a,3,,,"], each(1, 1000))
  expect digest.unreadable == [0, 0, 2, 0, 1]
}

test "a flaw is given its line, whichever block it's in" {
  rows: List<Text> = [
    "a,1,,\"x\ny\",",
    "a,2,,,",
    each("a,3,,", "a,3,,b\"c,", "a,3,,\"b,"),
    "a,4,,,",
  ]
  expect digest_of(rows, each(1..40)) fails exports.Unreadable { line: 5, .. }
}

test "old rows are only counted, and an old row of a newer key counts as set aside" (
  seed: Int,
  count: u8,
) {
  rules = samples.order_rules()
  var rng = random.new(seed), orders = List<samples.Order>(), newer = KeySet()
  for _ in 0..count { orders.push(samples.any_order(edit rng, 20)) }
  (export, _) = samples.write(edit rng, orders, rules, rules.source)
  (first, last) = (rng.below(70), 70 + rng.below(30))
  reader = Reader {
    side: :source,
    export,
    rules,
    period: samples.period(rules, since: first, cutoff: last),
    newer: KeySet(),
    part_rows: 1 + rng.below(100),
  }

  var (digest, keys) = reader.digest(runs.Sizes { block: 1 + rng.below(8000), blocks_per_run: 3 })
  newer.add(keys)
  Mover { export, rules }.set_aside(edit digest, newer)

  newer_keys =
    orders.filter(order => order.at is some(at) and at > last).map(order => samples.key(order, 2))
  due = orders.filter(order => not newer_keys.has(samples.key(order, 2)))
  recent = due.filter(order => not order.is_old(first))
  expect digest.summary.rows_set_aside == orders.size - due.size
  expect digest.summary.rows_left_out == due.size - recent.size
  expect digest.summary.checksum
    == plain_checksum(samples.write(edit rng, recent, rules, rules.source).0, rules)
}
