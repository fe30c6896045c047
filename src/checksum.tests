fn entries_of(rows: [Str]) -> List<Entry> {
  rows.map(row => Entry { fingerprint: fingerprint(row), window: 0, block: 0, row: 0 })
}

test "a checksum is the plain sum of each lane" (entries: List<Entry>) {
  var expected = Checksum { rows: entries.size }
  for lane in 0..lane_count {
    for entry in entries { expected.lanes[lane] += entry.fingerprint.lanes[lane] }
  }

  expect fold(entries) == expected
  expect fold(entries.reversed()) == expected
}

test "each part gets its own entries' checksum, and the parts add up" (entries: List<Entry>) {
  var sums = List.filled(4, Checksum {}), total = Checksum {}
  fold_parts(entries, entries.map(entry => u8(entry.row % 4)), edit sums)
  for part, sum in sums {
    expect sum == fold(entries.filter(entry => entry.row % 4 == part))
    total.merge(sum)
  }

  expect total == fold(entries)
}

test "doubled rows don't cancel out" {
  expect fold(entries_of(["a", "a", "c"])) != fold(entries_of(["b", "b", "c"]))
}

test "changing any one bit of a row, or its size, changes every lane" {
  size = each(1..70)
  row = List.filled(size, u8(0))
  before = fingerprint(row).lanes
  var others: List<Fingerprint> = [fingerprint(row[1..])]
  for bit in 0..size * 8 {
    var changed = copy row
    changed[bit / 8] ^= u8(1) << (bit % 8)
    others.push(fingerprint(changed))
  }

  for other in others {
    for lane in 0..lane_count { expect other.lanes[lane] != before[lane] }
  }
}

test "swapping a value between two rows changes every lane's sum" {
  padding = "x".repeat(each(0, 5, 13, 14, 30))
  for a in 0..30 {
    for b in a + 1..30 {
      before = fold(entries_of(["1{padding},{a}", "2{padding},{b}"]))
      after = fold(entries_of(["1{padding},{b}", "2{padding},{a}"]))
      for lane in 0..lane_count { expect before.lanes[lane] != after.lanes[lane] }
    }
  }
}
