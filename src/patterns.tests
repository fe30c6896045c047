import random
import ./exports { Export }
import ./plain
import ./samples { Order }
import ./truncation

// Each row is "id,total,note,at", and the cutoff is an hour.
fn patterns_in(source: [Text], warehouse: [Text], cutoff: Int? = none) -> List<Pattern> {
  declared = samples.order_rules()
  ours = samples.export_of(samples.in_one_shop(source), declared)
  theirs = samples.export_of(samples.in_one_shop(warehouse), declared)
  period = samples.period(declared, cutoff: cutoff)
  task = comparison.Task { source: ours, warehouse: theirs, rules: declared, period }
  outcome = task.compare(page => Signs.of(declared, page))
  find(declared, outcome.pages, outcome.days)
}

// Three rows for each of the days 0 to 5, so that the ids 3 to 5 are those of day 1.
fn week() -> List<Text> {
  List.filled_by(18, id => "{id},1,,1970-01-0{1 + id / 3} 12:00:00")
}

test "an absent day is noticed, and consecutive ones are joined" {
  rows = week()
  expect patterns_in(rows, rows[..3] + rows[6..])
    == [:absent(Days { first: 1, last: 1, rows: 3 }, 3)]
  expect patterns_in(rows, rows[6..9] + rows[12..]) == [
    :absent(Days { first: 0, last: 1, rows: 6 }, 6),
    :absent(Days { first: 3, last: 3, rows: 3 }, 3),
  ]
}

test "a day that's only partly missing, or has one row, isn't a pattern" {
  rows = week()
  expect patterns_in(rows, rows[2..]).is_empty()
  expect patterns_in(rows[2..], rows[3..]).is_empty()
  expect patterns_in(rows, ["2,9,,1970-01-01 12:00:00"] + rows[3..]).is_empty()
}

test "a day is absent even if one of its rows is there in an older version" {
  rows = week()
  expect patterns_in(rows, rows[..15] + ["17,1,,1970-01-02 00:00:07"])
    == [:absent(Days { first: 5, last: 5, rows: 3 }, 2)]
}

test "a day isn't absent if the warehouse has a row from it" {
  rows = week()
  others: List<Text> = each(
    ["17,1,,1970-01-02", "17,2,,1970-01-06"],                      // beside an older version
    ["17,1,,1970-01-02", "17,2,,1970-01-03", "17,3,,1970-01-06"],  // as a row's second double
    ["99,1,,1970-01-06"],                                          // under another key
  )

  expect patterns_in(rows, rows[..15] + others).is_empty()
}

test "a day isn't absent if a repeated key has lost its rows from the day before" {
  source: List<Text> = [
    "1,1,,1970-01-01", "1,1,,1970-01-02", "2,1,,1970-01-01", "2,1,,1970-01-02", "3,1,,1970-01-01",
  ]
  expect patterns_in(source, ["1,2,,1970-01-02", "2,2,,1970-01-02", source[4]]).is_empty()
}

test "a day after the cutoff isn't absent" {
  rows = week()
  expect patterns_in(rows, rows[..15], cutoff: 5 * 24).is_empty()
}

test "a day was loaded twice only if each of its rows is doubled" {
  rows = week()
  expect patterns_in(rows, rows + rows[3..6])
    == [:loaded_twice(Days { first: 1, last: 1, rows: 3 })]
  expect patterns_in(rows, rows + rows[3..5] + rows[3..4]).is_empty()
}

test "a day was loaded twice even if the source repeats one of its rows" {
  rows = week() + week()[3..4]
  expect patterns_in(rows, rows + rows[3..6] + rows[3..4])
    == [:loaded_twice(Days { first: 1, last: 1, rows: 4 })]
  expect patterns_in(rows, rows + rows[3..6]).is_empty()
  expect patterns_in(rows, rows + rows[3..5] + rows[3..4] + rows[3..4]).is_empty()
}

test "another version doesn't stand in for the second copy of a row that the source repeats" {
  rows = week() + week()[3..4]
  version = "3,{each(0, 2)},,1970-01-02 12:00:00"  // It sorts before the row, or after it.
  expect patterns_in(rows, rows + rows[3..6] + [version]).is_empty()
  expect patterns_in(rows, rows + rows[3..6] + rows[3..4] + [version])
    == [:loaded_twice(Days { first: 1, last: 1, rows: 4 })]
}

fn with_notes(notes: [Str]) -> List<Text> {
  List.filled_by(notes.size, id => "{id},1,{notes[id]},")
}

test "a truncated field gets the one width that explains the most rows" {
  source = with_notes(["Annabel", "Zoë Lee", "Zoë Kim", "Robert", "Al", "Eve"])
  expect patterns_in(source, with_notes(["Anna", "Zoë ", "Zoë ", "Robe", "Al", "Eva"]))
    == [:damaged(Damage { column: 3, symptom: :cut(:characters, 4), rows: 4, changed_rows: 5 })]
  expect patterns_in(source, with_notes(["Ann", "Zo", "Zo", "Rob", "Al", "Eve"]))
    == [:damaged(Damage { column: 3, symptom: :cut(:bytes, 3), rows: 4, changed_rows: 4 })]
}

test "values that are cut to different widths aren't a pattern" {
  expect patterns_in(with_notes(["Annabel", "Robert"]), with_notes(["Anna", "Rob"])).is_empty()
}

test "a shift is a pattern only if it explains at least half of a column's differences" {
  source = List.filled_by(5, id => "{id},1,,1970-01-01 00:00:00")
  warehouse = List.filled_by(5, id => "{id},1,,1970-01-01 0{max(id, 1)}:00:00")
  expect patterns_in(source, warehouse).is_empty()
  expect patterns_in(source[..4], warehouse[..4])
    == [:damaged(Damage { column: 4, symptom: :shifted(3600), rows: 2, changed_rows: 4 })]
}

// The warehouse has `copies` of the `loaded` version of an order.
data Load { original: Order, loaded: Order, copies: Size = 1 }

type Fault =
  | lose
  | double
  | cut_characters
  | cut_bytes
  | rewrite_note
  | fill_in
  | drop_values
  | shift
  | go_stale

// `amount` is from 1 to 5.
fn Load.suffer(edit self, fault: Fault, amount: Int) {
  edit order = @loaded
  match fault {
    :lose => @copies = 0
    :double => @copies += 1
    :cut_characters => order.note = order.note.map(note => first_characters(note, amount))
    :cut_bytes => order.note = order.note.map(note => "{note.first_bytes(amount)}")
    :rewrite_note => order.note = "Other"
    :fill_in => (order.cents, order.note) = (order.cents else 0, order.note else "")
    :drop_values => (order.cents, order.at) = (none, if amount == 1 { none } else { order.at })
    :shift => order.at = order.at.map(hours => hours + [-24, -23, -1, 1, 23][amount - 1])
    :go_stale => order.at = order.at.map(hours => hours - 30 * amount)
  }
}

fn first_characters(text: Str, count: Size) -> Text {
  text.char_list().first_items(count).map(char => "{char}").join("")
}

fn day_of(order: Order) -> Int? { order.at?.floor_div(24) }

// The model follows NOTES.md. It works on the orders, and tries every width and shift.
fn expected_days(loads: [Load], is_pattern: fn([Load]) -> Bool) -> List<Days> {
  var runs = List<Days>(), first = -2, rows = 0
  for day in -2..=5 {
    of_day = loads.filter(load => day_of(load.original) == day)
    if not of_day.is_empty() and is_pattern(of_day) {
      rows += of_day.size
      continue
    }

    if rows >= 2 { runs.push(Days { first, last: day - 1, rows }) }
    (first, rows) = (day + 1, 0)
  }

  runs
}

fn has_symptom(load: Load, column: Size, symptom: Symptom) -> Bool {
  (ours, theirs) = (load.original, load.loaded)
  match (column, symptom) {
    (2, :missing_became_zero) => ours.cents is none and theirs.cents == 0
    (2, :became_missing) => theirs.cents is none
    (3, :cut(:characters, width)) =>
      ours.note is some(note) and theirs.note == first_characters(note, width)
    (3, :cut(:bytes, width)) => ours.note is some(note) and theirs.note == note.first_bytes(width)
    (3, :missing_became_empty) => ours.note is none and theirs.note == ""
    (4, :became_missing) => theirs.at is none
    (4, :shifted(seconds)) => ours.at is some(hours) and theirs.at == hours + seconds / 3600
    else => false
  }
}

fn expected_damage(
  loads: [Load],
  column: Size,
  differs: fn(Order, Order) -> Bool,
) -> List<Pattern> {
  changed = loads.filter(load => load.copies > 0 and differs(load.original, load.loaded))
  families: List<List<Symptom>> = [
    truncation.Unit.all.flat_map(unit => List.filled_by(12, at => Symptom.cut(unit, at + 1))),
    [:missing_became_zero],
    [:missing_became_empty],
    [:became_missing],
    List.filled_by(47, at => Symptom.shifted((at - 23) * 3600)),
  ]

  families.filter_map(family => {
    symptom = try family.min_by(one => -changed.count(load => has_symptom(load, column, one)))
    rows = changed.count(load => has_symptom(load, column, symptom))
    if rows < 2 or (symptom is :shifted(_) and rows < changed.size - rows) { return none }
    Pattern.damaged(Damage { column, symptom, rows, changed_rows: changed.size })
  })
}

// `loads` are the ones that are compared, and `all` also has those that are set aside.
fn expected_patterns(loads: [Load], all: [Load]) -> List<Pattern> {
  absent = expected_days(loads, of_day => {
    of_day.any(load => load.copies == 0)
      and all.all(load => load.copies == 0 or day_of(load.loaded) != day_of(of_day[0].original))
  })

  doubled = expected_days(loads, of_day => {
    of_day.all(load => load.copies > 1 and load.loaded == load.original)
  })

  lost = loads.filter(load => load.copies == 0).filter_map(load => day_of(load.original))
  absent.map(days => Pattern.absent(days, lost.count(day => days.first <= day <= days.last)))
    + doubled.map(days => Pattern.loaded_twice(days))
    + expected_damage(loads, 2, (a, b) => a.cents != b.cents)
    + expected_damage(loads, 3, (a, b) => a.note != b.note)
    + expected_damage(loads, 4, (a, b) => a.at != b.at)
}

const names: List<Text?> = [none, none, "Al", "Annabel", "Ann Lee", "Zoë Kim", "Zoé", "Li 李明"]

// Orders from the days -2 to 2, after faults that each strike one day, or rows at random.
fn any_loads(edit rng: random.Rng) -> List<Load> {
  var loads = List<Load>()
  for id in 0..rng.below(25) {
    order = Order {
      shop: "a",
      id,
      cents: if rng.chance(0.4) { none } else { rng.below(3) },
      note: names[rng.below(names.size)],
      at: if rng.chance(0.1) { none } else { rng.below(120) - 48 },
    }

    loads.push(Load { original: order, loaded: order })
  }

  for _ in 0..rng.below(8) {
    fault = Fault.all[rng.below(if rng.chance(0.3) { 2 } else { Fault.all.size })]
    (amount, day, share) = (1 + rng.below(5), rng.below(5) - 2, [0.0, 0.0, 0.2, 0.8][rng.below(4)])
    for edit load in loads {
      is_struck = if share == 0.0 { day_of(load.original) == day } else { rng.chance(share) }
      if is_struck { load.suffer(fault, amount) }
    }
  }

  loads
}

test "the patterns are the model's, however the rows are spelled, ordered and paged" (seed: Int) {
  declared = samples.order_rules()
  var rng = random.new(seed)
  loads = any_loads(edit rng)
  var loaded = loads.flat_map(load => List.filled(load.copies, load.loaded))
  rng.shuffle(edit loaded)
  (source, _) = samples.write(edit rng, loads.map(load => load.original), declared, declared.source)
  (warehouse, _) = samples.write(edit rng, loaded, declared, declared.warehouse)

  hour = 30 + rng.below(100)
  period = samples.period(declared, cutoff: hour)
  outcome = comparison.Task {
    source,
    warehouse,
    rules: declared,
    period,
    tuning: samples.any_tuning(edit rng),
  }.compare(page => Signs.of(declared, page))

  due = loads.filter(load => {
    (load.original.at else 0) <= hour and (load.copies == 0 or (load.loaded.at else 0) <= hour)
  })

  expect find(declared, outcome.pages, outcome.days) == expected_patterns(due, loads)
}

// Changes one column that's outside the key.
fn other_version(edit rng: random.Rng, order: Order) -> Order {
  match rng.below(3) {
    0 => Order { ..order, cents: if order.cents is none { 0 } else { none } }
    1 => Order { ..order, note: if order.note is none { "" } else { none } }
    else => Order { ..order, at: (order.at else 0) + [-24, -1, 1][rng.below(3)] }
  }
}

// Returns a source that repeats some keys and rows, and a warehouse that has most of its rows
// twice, among other versions of them.
fn any_doubles(edit rng: random.Rng) -> (List<Order>, List<Order>) {
  var orders = List<Order>(), loaded = List<Order>()
  for _ in 0..rng.below(10) {
    order = samples.any_order(edit rng, 4)
    for _ in 0..1 + rng.below(2) {
      orders.push(order)
      loaded.grow_by(if rng.chance(0.7) { 2 } else { rng.below(4) }, order)
      while rng.chance(0.3) { loaded.push(other_version(edit rng, order)) }
    }
  }

  rng.shuffle(edit loaded)
  (orders, loaded)
}

test "a day was loaded twice just if each row is listed with an exact copy, and has one to spare" (
  seed: Int,
  is_by_id: Bool,
) {
  declared = samples.order_rules(if is_by_id { 1 } else { 2 })
  var rng = random.new(seed)
  (orders, loaded) = any_doubles(edit rng)
  (source, our_lines) = samples.write(edit rng, orders, declared, declared.source)
  (warehouse, _) = samples.write(edit rng, loaded, declared, declared.warehouse)
  period = samples.period(declared, cutoff: 60 + rng.below(60))
  tuning = samples.any_tuning(edit rng)
  task = comparison.Task { source, warehouse, rules: declared, period, tuning }
  outcome = task.compare(page => Signs.of(declared, page))
  found = find(declared, outcome.pages, outcome.days)
    .filter_map(pattern => if pattern is :loaded_twice(days) { days } else { none })

  // Each compared order, with the exact copies that the plain version lists beside it.
  listed = plain.compare(source, warehouse, declared, period)
  var due = listed.source.map(row => {
    order = orders[our_lines.find(row.line) else panic("no row starts on that line")]
    Load { original: order, loaded: order }
  })

  for difference in listed.differences {
    :doubled(ours, theirs) = difference else continue
    if listed.source[ours].forms == listed.warehouse[theirs].forms { due[ours].copies += 1 }
  }

  // Someone who removes a copy of each of those days' rows finds one, and loses no row by it.
  for order in due.map(load => load.original) {
    if day_of(order) is some(day) and found.any(days => days.first <= day <= days.last) {
      expect loaded.count(one => one == order) >= 2 * orders.count(one => one == order)
    }
  }

  expect found == expected_days(due, of_day => of_day.all(load => load.copies > 1))
}

// A row that belongs to one day, and last changed on another.
data Version { id: Int, created: Int?, updated: Int }

fn export_of_versions(versions: [Version], declared: Rules) -> Export {
  rows = versions.map(row => {
    created = if row.created is some(day) { "1970-01-0{day + 1}" } else { "" }
    "{row.id},new,{created},1970-01-0{row.updated + 1} 12:00:00\n"
  })

  samples.read_source("{samples.version_header}\n" + rows.join(""), declared)
}

// Rows that changed on day 5 are old, and those from day 7 are newer than the cutoff.
fn any_version(edit rng: random.Rng, id: Int) -> Version {
  created: Int? = if rng.chance(0.1) { none } else { rng.below(5) }
  Version { id, created, updated: [5, 6, 6, 6, 7][rng.below(5)] }
}

// The warehouse has lost or doubled most days, and has a few other versions.
fn any_versions(edit rng: random.Rng) -> (List<Version>, List<Version>) {
  var ours = List<Version>(), theirs = List<Version>(), copies = List<Int>()
  for _ in 0..5 { copies.push([0, 0, 1, 2, 2][rng.below(5)]) }
  for id in -4..12 {
    row = any_version(edit rng, id)
    if rng.chance(0.9) { ours.push(row) }
    theirs.grow_by(if rng.chance(0.9) { copies[row.created else 0] } else { rng.below(2) }, row)
    if rng.chance(0.2) { theirs.push(any_version(edit rng, id)) }
  }

  rng.shuffle(edit theirs)
  (ours, theirs)
}

test "what's said of a day is true of all its rows, even those that aren't compared" (seed: Int) {
  var rng = random.new(seed)
  for _ in 0..10 { expect_true_days(edit rng) }
}

fn expect_true_days(edit rng: random.Rng) {
  declared = rules.parse(samples.version_rules_text)
  (ours, theirs) = any_versions(edit rng)
  (source, warehouse) = (export_of_versions(ours, declared), export_of_versions(theirs, declared))
  since: Int? = if rng.chance(0.7) { 6 * 24 } else { none }
  cutoff: Int? = if rng.chance(0.7) { 7 * 24 } else { none }
  period = samples.period(declared, since, cutoff)
  tuning = samples.any_tuning(edit rng)
  task = comparison.Task { source, warehouse, rules: declared, period, tuning }
  outcome = task.compare(page => Signs.of(declared, page))

  all = ours + theirs
  aside =
    all.filter(row => cutoff is not none and all.any(one => one.id == row.id and one.updated == 7))
  left_out =
    all.filter(row => since is not none and all.all(one => one.id != row.id or one.updated == 5))
  compared = ours.filter(row => not aside.has(row) and not left_out.has(row))
  var counts = Map<DayNumber, Int>()
  for row in compared { counts.increment(row.created else continue) }

  lost = compared.filter(row => theirs.all(one => one.id != row.id)).filter_map(row => row.created)
  absent = runs_of_days(counts, (day, _) => lost.has(day) and theirs.all(row => row.created != day))
  doubled = runs_of_days(counts, (day, _) => {
    left_out.all(row => row.created != day)
      and compared.all(row => row.created != day or theirs.count(one => one == row) > 1)
  })

  expect find(declared, outcome.pages, outcome.days).filter(pattern => pattern is not :damaged(_))
    == absent.map(days => Pattern.absent(days, lost.count(day => days.first <= day <= days.last)))
      + doubled.map(days => Pattern.loaded_twice(days))
}
