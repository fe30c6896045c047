import random
import ./samples { Order, key }
import ./values

type Damage = lose | double | change | change_copy | invent

fn damaged(edit rng: random.Rng, orders: [Order], damage: [Damage]) -> List<Order> {
  var loaded = copy orders
  for step in damage {
    other = samples.any_order(edit rng, 20)
    if loaded.is_empty() or step is :invent {
      loaded.push(other)
      continue
    }

    at = rng.below(loaded.size)
    changed = match rng.below(3) {
      0 => Order { ..loaded[at], cents: other.cents }
      1 => Order { ..loaded[at], note: other.note }
      else => Order { ..loaded[at], at: other.at }
    }

    match step {
      :lose => _ = loaded.remove(at)
      :double => loaded.push(loaded[at])
      :change => loaded[at] = changed
      :change_copy | :invent => loaded.push(changed)
    }
  }

  rng.shuffle(edit loaded)
  loaded
}

fn without(orders: [Order], others: [Order]) -> List<Order> {
  var left = copy orders
  for other in others {
    if left.find(other) is some(at) { _ = left.remove(at) }
  }

  left
}

// The model works on the orders themselves, and never sees how they're spelled.
fn expected_kinds(
  source: [Order],
  warehouse: [Order],
  width: Size,
) -> List<((Text, Int), verdicts.Kind)> {
  var keys = (source + warehouse).map(order => key(order, width)).sorted()
  var kinds = List<((Text, Int), verdicts.Kind)>()
  keys.dedup()
  for wanted in keys {
    ours = source.filter(order => key(order, width) == wanted)
    theirs = warehouse.filter(order => key(order, width) == wanted)
    kinds.grow_by(min(without(ours, theirs).size, without(theirs, ours).size), (wanted, :altered))
    kinds.grow_by(ours.size - theirs.size, (wanted, :missing))
    kinds.grow_by(
      theirs.size - ours.size,
      (wanted, if ours.is_empty() { :extra } else { :doubled }),
    )
  }

  kinds
}

data Written { orders: List<Order>, export: Export, lines: List<Int> }

fn write(
  edit rng: random.Rng,
  orders: [Order],
  declared: Rules,
  dialect: rules.Dialect,
) -> Written {
  (export, lines) = samples.write(edit rng, orders, declared, dialect)
  Written { orders, export, lines }
}

fn Written.order_at(self, line: Size) -> Order {
  @orders[@lines.find(line) else panic("no row starts on that line")]
}

// Returns the page's differences, with each row as its line.
fn by_lines(page: Page) -> List<Difference> {
  (ours, theirs) = (page.source.spots, page.warehouse.spots)
  page.differences.map(difference => match difference {
    :missing(row) => Difference.missing(ours[row].line)
    :extra(row) => Difference.extra(theirs[row].line)
    :doubled(a, b) => Difference.doubled(ours[a].line, theirs[b].line)
    :altered(a, b) => Difference.altered(ours[a].line, theirs[b].line)
  })
}

// Keeps the orders whose key has a recent order, among these or the others.
fn not_left_out(orders: [Order], others: [Order], since: Int?, width: Size) -> List<Order> {
  recent =
    (orders + others).filter(order => not order.is_old(since)).map(order => key(order, width))
  orders.filter(order => recent.has(key(order, width)))
}

// `hour` is the cutoff, `since` is an hour too, and `width` is the key's.
fn expect_model(
  edit rng: random.Rng,
  orders: [Order],
  loaded: [Order],
  hour: Int?,
  width: Size,
  since: Int? = none,
) {
  declared = samples.order_rules(width)
  source = write(edit rng, orders, declared, declared.source)
  warehouse = write(edit rng, loaded, declared, declared.warehouse)
  tuning = samples.any_tuning(edit rng)
  period = samples.period(declared, since, cutoff: hour)
  outcome = Task {
    source: source.export,
    warehouse: warehouse.export,
    rules: declared,
    period,
    tuning,
  }.compare(page => by_lines(page))

  var kinds = List<((Text, Int), verdicts.Kind)>(), lacking = List<Order>(), surplus = List<Order>()
  for difference in outcome.pages.flatten() {
    if difference is :missing(line) | :altered(line, _) { lacking.push(source.order_at(line)) }
    if difference is :extra(line) | :altered(_, line) | :doubled(_, line) {
      surplus.push(warehouse.order_at(line))
    }

    named = if difference is :missing(_) { lacking } else { surplus }
    kinds.push((key(named[named.size - 1], width), difference.kind()))
  }

  newer_keys = (orders + loaded)
    .filter(order => hour is some(h) and order.at is some(at) and at > h)
    .map(order => key(order, width))
  due = orders.filter(order => not newer_keys.has(key(order, width)))
  due_loaded = loaded.filter(order => not newer_keys.has(key(order, width)))
  ours = not_left_out(due, due_loaded, since, width)
  theirs = not_left_out(due_loaded, due, since, width)
  expect kinds == expected_kinds(ours, theirs, width)
  expect outcome.source.rows_set_aside == orders.size - due.size
  expect outcome.warehouse.rows_set_aside == loaded.size - due_loaded.size
  expect outcome.source.rows_left_out == due.size - ours.size
  expect outcome.warehouse.rows_left_out == due_loaded.size - theirs.size
  expect (outcome.source.checksum.rows, outcome.warehouse.checksum.rows) == (ours.size, theirs.size)

  mended = without(theirs, surplus) + lacking
  expect mended.size == ours.size and without(ours, mended).is_empty()
}

test "the differences are the model's, and mending the rows that are named mends the copy" (
  seed: Int,
  count: u8,
  damage: List<Damage>,
  cutoff_hour: u8?,
  is_by_id: Bool,
) {
  var rng = random.new(seed), orders = List<Order>()
  for _ in 0..count % 30 { orders.push(samples.any_order(edit rng, 20)) }
  loaded = damaged(edit rng, orders, damage)
  hour = cutoff_hour.map(n => 99 - Int(n % 100))
  expect_model(edit rng, orders, loaded, hour, if is_by_id { 1 } else { 2 })
  since = rng.below(1 + (hour else 99))
  expect_model(edit rng, orders, loaded, hour, if is_by_id { 1 } else { 2 }, since)
}

// In the shop "ab", these ids have the same rank. If the hash changes, a search of the first few
// million ids will find another such pair.
const twins = [245_997, 475_885]

fn rank_of_twin(id: Int) -> u64 {
  shop = values.normalize("ab".bytes, :text(values.TextRules {}))
  ranks.plain_rank(shop + values.normalize("{id}".bytes, :decimal(none)))
}

// What an export may have for one key, if the cutoff is at hour 50.
fn versions(id: Int) -> List<List<Order>> {
  due = Order { shop: "ab", id, cents: 1, note: none, at: 10 }
  (changed, newer) = (Order { ..due, cents: 2 }, Order { ..due, at: 90 })
  [[], [due], [changed], [newer], [due, newer]]
}

test "a key that shares its rank with another is set aside and judged by itself" {
  expect rank_of_twin(twins[0]) == rank_of_twin(twins[1])

  var rng = random.new(1)
  (firsts, seconds) = (versions(twins[0]), versions(twins[1]))
  (ours, theirs) = (firsts[each(0..firsts.size)], firsts[each(0..firsts.size)])
  for more_of_ours in seconds {
    for more_of_theirs in seconds {
      expect_model(edit rng, ours + more_of_ours, more_of_theirs + theirs, 50, 2)
    }
  }
}

test "a key doesn't get its old rows back because another of its rank has a recent one" {
  var rng = random.new(1)
  (firsts, seconds) = (versions(twins[0]), versions(twins[1]))
  (ours, theirs) = (firsts[each(0..firsts.size)], firsts[each(0..firsts.size)])
  for more_of_ours in seconds {
    for more_of_theirs in seconds {
      expect_model(edit rng, ours + more_of_ours, more_of_theirs + theirs, none, 2, since: 50)
    }
  }
}

test "a difference that the checks miss is still found" {
  declared = samples.order_rules(1)
  source = samples.export_of(["a,1,1,,", "a,2,1,,", "a,3,1,,"], declared)
  warehouse = samples.export_of(["a,1,2,,", "a,2,1,,"], declared)
  task = Task { source, warehouse, rules: declared, tuning: Tuning { check_mask: 0 } }
  expect task.compare(page => by_lines(page)).pages.flatten() == [:altered(2, 2), :missing(4)]
}

test "a key gets its old rows back even if the checks miss its difference" {
  declared = samples.order_rules(1)
  source = samples.export_of(["a,1,1,,", "a,1,1,,1970-01-01"], declared)
  warehouse = samples.export_of(["a,1,2,,", "a,2,1,,1970-01-01"], declared)
  task = Task {
    source,
    warehouse,
    rules: declared,
    period: samples.period(declared, since: 24),
    tuning: Tuning { check_mask: 0 },
  }

  expect task.compare(page => by_lines(page)).pages.flatten() == [:altered(2, 2), :missing(3)]
}

test "two rows whose fingerprints share a lane still differ" {
  (lane, ours, theirs) =
    each((0, 30_139, 81_050), (1, 40_661, 53_518), (2, 54_550, 151_546), (3, 115_177, 265_115))
  declared = samples.order_rules()
  source = samples.export_of([",,,{ours},"], declared)
  warehouse = samples.export_of([",,,{theirs},"], declared)
  outcome = Task { source, warehouse, rules: declared }.compare(page => by_lines(page))
  expect outcome.source.checksum.lanes[lane] == outcome.warehouse.checksum.lanes[lane]
  expect outcome.pages.flatten() == [:altered(2, 2)]
}

test "a newer row that somehow wasn't set aside stops the run, and isn't blamed" {
  row = "a,1,1,,{each("1970-01-01 00:00:01", "soon")}"
  is_in_source = each(false, true)
  samples.expect_panic("newer than the cutoff", () => {
    declared = samples.order_rules()
    export = samples.export_of([row], declared)
    var newer = Rows(export)
    newer.read([Spot { rank: 0, start: samples.header.size, size: row.size + 1, line: 2 }])
    period = samples.period(declared, cutoff: 0)
    task = Task { source: export, warehouse: export, rules: declared, period }
    no_rows = Rows(export)
    _ = if is_in_source { task.judge(newer, no_rows) } else { task.judge(no_rows, newer) }
  })
}

// A slip in the narrowing changes no report, since every row is then judged. It only shows here.
test "only a few rows are read again for each key that differs" (seed: Int, is_by_id: Bool) {
  declared = samples.order_rules(if is_by_id { 1 } else { 2 })
  var rng = random.new(seed)
  orders =
    List.filled_by(200, id => Order { shop: "north", id, cents: 1, note: none, at: id % 100 })
  var loaded = copy orders
  rng.shuffle(edit loaded)
  for at in 0..rng.below(4) { loaded[at].cents = 2 }
  loaded.truncate(loaded.size - rng.below(3))

  (source, _) = samples.write(edit rng, orders, declared, declared.source)
  (warehouse, _) = samples.write(edit rng, loaded, declared, declared.warehouse)
  period = samples.period(declared, cutoff: 80)
  tuning = Tuning { ..samples.any_tuning(edit rng), check_mask: u32.max_value() }
  pages = Task { source, warehouse, rules: declared, period, tuning }.compare(
    page => (page.source.spots.size + page.warehouse.spots.size, page.differences.size)
  ).pages

  // The search aims for four rows, by a count that may be a quarter of the true one.
  expect pages.sum(((rows, _)) => rows) <= 16 * pages.sum(((_, differences)) => differences)
}
