fn fingerprints_of(rows: [Str]) -> List<Fingerprint> { rows.map(row => fingerprint(row)) }

test "a checksum is the plain sum of each lane" (rows: List<Fingerprint>) {
  var expected = Checksum { rows: rows.size }
  for lane in 0..lane_count {
    for row in rows { expected.lanes[lane] += row.lanes[lane] }
  }

  expect fold(rows) == expected
  expect fold(rows.reversed()) == expected
}

test "the checksums of parts add up, and can be taken away again" (rows: List<Fingerprint>) {
  var total = Checksum {}
  parts = List.filled_by(4, part => fold(rows.filter(row => row.lanes[0] % 4 == part)))
  for part in parts { total.merge(part) }
  expect total == fold(rows)

  total.remove(parts[0])
  expect total == fold(rows.filter(row => row.lanes[0] % 4 != 0))
}

test "doubled rows don't cancel out" {
  expect fold(fingerprints_of(["a", "a", "c"])) != fold(fingerprints_of(["b", "b", "c"]))
}

test "changing any one bit of a row, or its size, changes every lane" {
  size = each(1..70)
  row = List.filled(size, u8(0))
  before = fingerprint(row).lanes
  var others: List<Fingerprint> = [fingerprint(row[1..])]
  for bit in 0..size * 8 {
    var changed = copy row
    changed[bit / 8] ^= u8(1) << (bit % 8)
    others.push(fingerprint(changed))
  }

  for other in others {
    for lane in 0..lane_count { expect other.lanes[lane] != before[lane] }
  }
}

test "swapping a value between two rows changes every lane's sum" {
  padding = "x".repeat(each(0, 5, 13, 14, 30))
  for a in 0..30 {
    for b in a + 1..30 {
      before = fold(fingerprints_of(["1{padding},{a}", "2{padding},{b}"]))
      after = fold(fingerprints_of(["1{padding},{b}", "2{padding},{a}"]))
      for lane in 0..lane_count { expect before.lanes[lane] != after.lanes[lane] }
    }
  }
}
