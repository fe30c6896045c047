// Lemmas about the whole numbers that keys spell.
part of ranks

proof fn digits_give_whole_number(key: [u8]) {
  require is_whole(key), key.size > 3

  spec value = value_of_digits(key[2..key.size - 1], 10)
  claim whole_number(key) == value * 10.power(key[1] - 128 - (key.size - 3))
  claim value <= whole_number(key) < 1_000_000_000_000_000_000

  leading_digits_are_read(key, key.size - 3)
  zeros_follow(key, key[1] - 128 - (key.size - 3))
  leading_has_its_size(key, key[1] - 128)
  powers_rise(key[1] - 128, most_digits)
}

proof fn leading_digits_are_read(key: [u8], count: Int) {
  require is_whole(key), 0 <= count <= key.size - 3
  claim leading(key, count) == value_of_digits(key[2..2 + count], 10)

  if count > 0 { leading_digits_are_read(key, count - 1) }
}

proof fn zeros_follow(key: [u8], count: Int) {
  require key.size > 3, count >= 0
  claim leading(key, key.size - 3 + count) == leading(key, key.size - 3) * 10.power(count)

  if count > 0 { zeros_follow(key, count - 1) }
}

proof fn leading_has_its_size(key: [u8], places: Int) {
  require is_whole(key), key.size > 3, places > 0
  claim 10.power(places - 1) <= leading(key, places) < 10.power(places)

  if places > 1 { leading_has_its_size(key, places - 1) }
}

proof fn powers_rise(low: Int, high: Int) {
  require 0 <= low <= high
  claim 1 <= 10.power(low) <= 10.power(high)
}

proof fn numbers_compare_as_keys(a: [u8], b: [u8]) {
  require is_whole(a), is_whole(b)
  claim (whole_number(a) == whole_number(b)) == (a == b)
  claim (whole_number(a) < whole_number(b)) == (a < b)

  less_order(a, b, a)
  if a < b { earlier_key_is_smaller(a, b) }
  if b < a { earlier_key_is_smaller(b, a) }
}

proof fn earlier_key_is_smaller(a: [u8], b: [u8]) {
  require is_whole(a), is_whole(b), a < b
  claim whole_number(a) < whole_number(b)

  if b.size > 3 { leading_has_its_size(b, b[1] - 128) }
  if a.size > 3 and b.size > 3 {
    leading_has_its_size(a, a[1] - 128)
    if a[1] < b[1] { powers_rise(a[1] - 128, b[1] - 129) }
    if b[1] < a[1] { less_past(b, a, 1) }
    if a[1] == b[1] { compare_from(a, b, 0) }
  }
}

// The two have as many digits, and the same ones before `place`.
proof fn compare_from(a: [u8], b: [u8], place: Int) {
  require is_whole(a), is_whole(b), a < b
  require 0 <= place <= min(a.size, b.size) - 3, a[..2 + place] == b[..2 + place]
  require leading(a, place) == leading(b, place)
  decreases a.size - place
  claim whole_number(a) < whole_number(b)

  if b[2 + place] < a[2 + place] {
    less_past(b, a, 2 + place)
  } else if place == b.size - 3 {
    prove a == b
  } else if place == a.size - 3 {
    prove every count in place..b.size { leading(a, count) <= leading(b, count) }
    prove leading(a, b.size - 4) <= leading(b, b.size - 4)
    stays_smaller(a, b, b.size - 3, a[1] - 128)
  } else if a[2 + place] < b[2 + place] {
    stays_smaller(a, b, place + 1, a[1] - 128)
  } else {
    compare_from(a, b, place + 1)
  }
}

proof fn stays_smaller(a: [u8], b: [u8], few: Int, more: Int) {
  require is_whole(a), is_whole(b), 0 <= few <= more, leading(a, few) < leading(b, few)
  claim leading(a, more) < leading(b, more)

  if few < more { stays_smaller(a, b, few, more - 1) }
}
