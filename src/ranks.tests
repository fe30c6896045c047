import ./values { Kind }

fn number(text: Str) -> List<u8> { values.normalize(text.bytes, :decimal(none)) }

fn rank_in_place(form: [u8]) -> u64 {
  var found = [u64(0); batch_rows]
  rank_cells(
    concat(["x", form, "7".repeat(20)]),
    [1; batch_rows],
    [1 + form.size; batch_rows],
    1,
    edit found,
  )
  found[0]
}

test "a whole number is its own rank" (digits: u64, size: u8, zeros: u8) {
  value = digits % u64(10.pow(1 + size % 18)) / u64(10.pow(zeros % 18)) * u64(10.pow(zeros % 18))
  expect plain_rank(number("{value}.0")) == value and rank_in_place(number("{value}")) == value
}

test "no other key has an exact rank" {
  form = number(each("-1", "0.5", "12.5", "1e18", "1e200", "1e-200", "n/a"))
  expect not is_exact(plain_rank(form)) and rank_in_place(form) == plain_rank(form)
  expect not is_exact(plain_rank(number(each("0", "7", "1000000")) + number(each("0", "7"))))
  expect not is_exact(plain_rank(values.normalize(none, :time)))
}

test "any cell gets the plain version's rank" (cell: List<u8>?, kind: Kind) {
  form = values.normalize(cell, kind)
  expect rank_in_place(form) == plain_rank(form)
}

test "a set has just the keys that were added" (first: List<i8>, second: List<i8>) {
  var set = KeySet()
  for added in [first, second] {
    var list = KeyList()
    for n in added { list.push(plain_rank(number("{n}")), number("{n}")) }
    set.add([list])
  }

  for n in -128..128 {
    (key, is_there) = (number("{n}"), (first + second).has(i8(n)))
    expect set.has(plain_rank(key), key) == is_there and set.has_rank(plain_rank(key)) == is_there
    expect not is_there or set.likely([plain_rank(key); batch_rows]) == u64.max_value()
  }
}

test "a key isn't taken for another of the same rank" {
  var set = KeySet(), list = KeyList()
  list.push(inexact, "a")
  set.add([list])
  expect set.has_rank(inexact) and not set.has(inexact, "b")
}
