import random
import ./exports { Export }
import ./samples { Order }
import ./values

data Suspect { key: List<u8>, source_rows: Size, warehouse_rows: Size }

fn search(source: Export, warehouse: Export, batch_size: Size) -> Found<Suspect> {
  rules = samples.order_rules()
  (left, right) = (Digest.new(source, rules, none, 300), Digest.new(warehouse, rules, none, 300))
  Search { source: left, warehouse: right, batch_size }.run((ours, theirs, edit suspects) => {
    key = if ours.is_empty() { right.key(theirs[0]) } else { left.key(ours[0]) }
    suspects.push(Suspect { key, source_rows: ours.size, warehouse_rows: theirs.size })
  })
}

fn export_of(rows: [Text]) -> Export {
  rules = samples.order_rules()
  Export.new("shop,id,total,note,at\n{rows.join("\n")}".bytes, rules.columns, rules.source)
}

fn key_of(shop: Str, id: Int) -> List<u8> {
  columns = samples.order_rules().columns
  values.normalize(shop.bytes, columns[0].kind) + values.normalize("{id}".bytes, columns[1].kind)
}

test "only the ranges that disagree are subdivided" {
  shop = each("a", "a shop whose name fills several windows")
  rows = List.filled_by(1000, id => "{shop},{id},1,,")
  var changed = rows.reversed()
  changed[300] = "{shop},699,2,,"

  found = search(export_of(rows), export_of(changed), each(64, usual_batch_size))
  expect found.items == [Suspect { key: key_of(shop, 699), source_rows: 1, warehouse_rows: 1 }]
  expect 2000 <= found.subdivided_rows < 2100
}

test "a key that most rows share doesn't slow the search" {
  rows = List.filled_by(903, at => "a,{if at < 900 { 50 } else { at - 900 }},1,,")
  found = search(export_of(rows), export_of([]), usual_batch_size)
  expect found.items.map(suspect => suspect.source_rows) == [1, 1, 1, 900]
  expect found.subdivided_rows < 1000
}

test "it finds just the keys whose rows differ, in order" (seed: Int, count: u8, batch_size: u8) {
  rules = samples.order_rules()
  var rng = random.new(seed), shared = List<Order>(), lost = List<Order>()
  for _ in 0..count % 60 { shared.push(samples.any_order(edit rng, 30)) }
  for _ in 0..=rng.below(8) { lost.push(samples.any_order(edit rng, 30)) }
  (source, _) = samples.write(edit rng, lost + shared, rules.source)
  (warehouse, _) = samples.write(edit rng, shared.reversed(), rules.warehouse)

  var keys = lost.map(order => (order.shop, order.id)).sorted()
  keys.dedup()
  expected = keys.map(((shop, id)) => Suspect {
    key: key_of(shop, id),
    source_rows: (lost + shared).count(order => order.shop == shop and order.id == id),
    warehouse_rows: shared.count(order => order.shop == shop and order.id == id),
  })

  expect search(source, warehouse, 1 + Int(batch_size)).items == expected
}
