import random
import ./samples { Order }
import ./times

type Damage = lose | double | change | change_copy | invent

fn damaged(edit rng: random.Rng, orders: [Order], damage: [Damage]) -> List<Order> {
  var loaded = copy orders
  for step in damage {
    other = samples.any_order(edit rng, 20)
    if loaded.is_empty() or step is :invent {
      loaded.push(other)
      continue
    }

    at = rng.below(loaded.size)
    changed = match rng.below(3) {
      0 => Order { ..loaded[at], cents: other.cents }
      1 => Order { ..loaded[at], note: other.note }
      else => Order { ..loaded[at], at: other.at }
    }

    match step {
      :lose => _ = loaded.remove(at)
      :double => loaded.push(loaded[at])
      :change => loaded[at] = changed
      :change_copy | :invent => loaded.push(changed)
    }
  }

  rng.shuffle(edit loaded)
  loaded
}

fn key(order: Order) -> (Text, Int) { (order.shop, order.id) }

fn without(orders: [Order], others: [Order]) -> List<Order> {
  var left = copy orders
  for other in others {
    if left.find(other) is some(at) { _ = left.remove(at) }
  }

  left
}

// The model works on the orders themselves, and never sees how they're spelled.
fn expected_kinds(source: [Order], warehouse: [Order]) -> List<((Text, Int), verdicts.Kind)> {
  var keys = (source + warehouse).map(key).sorted(), kinds = List<((Text, Int), verdicts.Kind)>()
  keys.dedup()
  for wanted in keys {
    ours = source.filter(order => key(order) == wanted)
    theirs = warehouse.filter(order => key(order) == wanted)
    kinds.grow_by(min(without(ours, theirs).size, without(theirs, ours).size), (wanted, :altered))
    kinds.grow_by(ours.size - theirs.size, (wanted, :missing))
    kinds.grow_by(
      theirs.size - ours.size,
      (wanted, if ours.is_empty() { :extra } else { :doubled }),
    )
  }

  kinds
}

data Written { orders: List<Order>, export: Export, lines: List<Int> }

fn write(edit rng: random.Rng, orders: [Order], dialect: rules.Dialect) -> Written {
  (export, lines) = samples.write(edit rng, orders, dialect)
  Written { orders, export, lines }
}

fn Written.order_at(self, start: Size) -> Order {
  @orders[@lines.find(@export.line_at(start)) else panic("no row starts on that line")]
}

test "the differences are the model's, and mending the rows that are named mends the copy" (
  seed: Int,
  count: u8,
  damage: List<Damage>,
  cutoff_hour: u8?,
  block_size: u8,
  batch_size: u8,
) {
  declared = samples.order_rules()
  var rng = random.new(seed), orders = List<Order>()
  for _ in 0..count % 30 { orders.push(samples.any_order(edit rng, 20)) }
  source = write(edit rng, orders, declared.source)
  loaded = damaged(edit rng, orders, damage)
  warehouse = write(edit rng, loaded, declared.warehouse)
  tuning = Tuning { block_size: 1 + Int(block_size), batch_size: 1 + Int(batch_size) }

  hour = cutoff_hour.map(n => 99 - Int(n % 100))
  cutoff = hour.map(h => Cutoff { column: 4, at: times.Instant { seconds: h * 3600 } })
  outcome = compare(source.export, warehouse.export, declared, cutoff, tuning)

  var kinds = List<((Text, Int), verdicts.Kind)>(), lacking = List<Order>(), surplus = List<Order>()
  for difference in outcome.differences {
    if difference is :missing(start) | :altered(start, _) { lacking.push(source.order_at(start)) }
    if difference is :extra(start) | :altered(_, start) | :doubled(_, start) {
      surplus.push(warehouse.order_at(start))
    }

    named = try if difference is :missing(_) { lacking.last() } else { surplus.last() }
    kinds.push((key(named), difference.kind()))
  }

  newer_keys =
    (orders + loaded).filter(order => hour is some(h) and order.at is some(at) and at > h).map(key)
  due = orders.filter(order => not newer_keys.has(key(order)))
  due_loaded = loaded.filter(order => not newer_keys.has(key(order)))
  expect kinds == expected_kinds(due, due_loaded)
  expect outcome.source.rows_set_aside == orders.size - due.size
  expect outcome.warehouse.rows_set_aside == loaded.size - due_loaded.size

  mended = without(due_loaded, surplus) + lacking
  expect mended.size == due.size and without(due, mended).is_empty()
}
