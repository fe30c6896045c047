import ./plain

// Each letter is a row. The source's rows are numbered 0, 1, 2 and so on, and the warehouse's
// from 10.
fn verdict(source: Str, warehouse: Str) -> List<Difference> {
  judge(
    List.filled_by(source.size, at => Row { number: at, form: source.bytes[at..at + 1] }),
    List.filled_by(warehouse.size, at => Row {
      number: 10 + at,
      form: warehouse.bytes[at..at + 1],
    }),
  )
}

expect verdict("a", "") == [:missing(0)]
expect verdict("a", "aaa") == [:doubled(0, 11), :doubled(0, 12)]
expect verdict("a", "b") == [:altered(0, 10)]
expect verdict("", "aa") == [:extra(10), :extra(11)]

test "a stale version beside the right one is doubled, and the right one isn't blamed" {
  expect verdict("b", "ab") == [:doubled(0, 10)]
  expect verdict("b", "bc") == [:doubled(0, 11)]
}

test "a wrong row that was loaded twice is both altered and doubled" {
  expect verdict("a", "bb") == [:altered(0, 10), :doubled(0, 11)]
}

test "a key that the source itself repeats is compared copy for copy" {
  expect verdict("aab", "aab").is_empty()
  expect verdict("aab", "ab") == [:missing(1)]
  expect verdict("abc", "abbc") == [:doubled(1, 12)]
  expect verdict("aa", "aaaaa") == [:doubled(0, 12), :doubled(1, 13), :doubled(1, 14)]
  expect verdict("abc", "acd") == [:altered(1, 12)]
}

// A few copies of each of three rows.
fn small_sides() -> List<Text> {
  List.filled_by(54, n => "a".repeat(n % 3) + "b".repeat(n / 9) + "c".repeat(n / 3 % 3))
}

fn entries(letters: Str, first: Size) -> List<plain.Entry> {
  List.filled_by(letters.size, at => (copy letters.bytes[at..at + 1], first + at))
}

test "each small key gets the plain version's verdict, which accounts for its sizes" {
  for source in small_sides() {
    for warehouse in small_sides() {
      found = verdict(source, warehouse)
      expect found == plain.judge(entries(source, 0), entries(warehouse, 10))
      expect found.count(one => one is :missing(_)) == max(source.size - warehouse.size, 0)
      expect found.count(one => one is :doubled(_, _) | :extra(_))
        == max(warehouse.size - source.size, 0)
    }
  }
}
