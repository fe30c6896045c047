// Lemmas about the whole numbers that keys spell.
part of ranks

proof fn digits_give_whole_number(key: [u8]) {
  require is_whole(key), key.size > 3

  spec value = value_of_digits(key[2..key.size - 1], 10)
  claim whole_number(key) == value * 10.power(key[1] - 128 - (key.size - 3))
  claim value <= whole_number(key) < 1_000_000_000_000_000_000

  leading_digits_are_read(key, key.size - 3)
  zeros_follow(key, key[1] - 128 - (key.size - 3))
  leading_has_its_size(key, key[1] - 128)
}

proof fn leading_digits_are_read(key: [u8], count: Int) {
  require is_whole(key), 0 <= count <= key.size - 3
  claim leading(key, count) == value_of_digits(key[2..2 + count], 10)

  if count > 0 { leading_digits_are_read(key, count - 1) }
}

proof fn zeros_follow(key: [u8], count: Int) {
  require key.size > 3, count >= 0
  claim leading(key, key.size - 3 + count) == leading(key, key.size - 3) * 10.power(count)

  if count > 0 { zeros_follow(key, count - 1) }
}

proof fn leading_has_its_size(key: [u8], places: Int) {
  require is_whole(key), key.size > 3, places > 0
  claim 10.power(places - 1) <= leading(key, places) < 10.power(places)

  if places > 1 { leading_has_its_size(key, places - 1) }
}

proof fn numbers_compare_as_keys(a: [u8], b: [u8]) {
  require is_whole(a), is_whole(b)
  claim (whole_number(a) == whole_number(b)) == (a == b)
  claim (whole_number(a) < whole_number(b)) == (a < b)

  less_order(a, b, a)
  if a < b { earlier_key_is_smaller(a, b) }
  if b < a { earlier_key_is_smaller(b, a) }
}

proof fn earlier_key_is_smaller(a: [u8], b: [u8]) {
  require is_whole(a), is_whole(b), a < b
  claim whole_number(a) < whole_number(b)

  if a.size > 3 and b.size > 3 {
    leading_has_its_size(a, a[1] - 128)
    if a[1] == b[1] { compare_from(a, b, 0) }
  }
}

// The two have as many digits, and the same ones before `place`.
proof fn compare_from(a: [u8], b: [u8], place: Int) {
  require is_whole(a), is_whole(b), a < b
  require 0 <= place <= min(a.size, b.size) - 3, a[..2 + place] == b[..2 + place]
  require leading(a, place) == leading(b, place)
  decreases a.size - place
  claim whole_number(a) < whole_number(b)

  if b[2 + place] < a[2 + place] {
    // Then b would come first.
    less_past(b, a, 2 + place)
  } else if place == b.size - 3 {
    prove a == b
  } else if place == a.size - 3 {
    prove every count in place..b.size { leading(a, count) <= leading(b, count) }
    stays_smaller(a, b, b.size - 3, a[1] - 128)
  } else if a[2 + place] < b[2 + place] {
    stays_smaller(a, b, place + 1, a[1] - 128)
  } else {
    compare_from(a, b, place + 1)
  }
}

proof fn stays_smaller(a: [u8], b: [u8], few: Int, more: Int) {
  require is_whole(a), is_whole(b), 0 <= few <= more, leading(a, few) < leading(b, few)
  claim leading(a, more) < leading(b, more)

  if few < more { stays_smaller(a, b, few, more - 1) }
}

// The number that has a word's bytes as its digits.
spec fn spelled_by(word: u64) -> Int {
  10_000_000 * byte_of(word, 0)
    + 1_000_000 * byte_of(word, 1)
    + 100_000 * byte_of(word, 2)
    + 10_000 * byte_of(word, 3)
    + 1000 * byte_of(word, 4)
    + 100 * byte_of(word, 5)
    + 10 * byte_of(word, 6)
    + byte_of(word, 7)
}

proof fn aligned_has_digits(word: u64, count: Int, places: Int, k: Int) {
  require 0 <= count <= places, 1 <= places <= 8, 0 <= k < 8

  spec from = k - 8 + places
  claim byte_of(aligned(word, count, places), k)
    == if 0 <= from < count { byte_of(word, from) % 16 } else { 0 }
}

proof fn eight_more_digits(key: [u8], end: Int, digits: u64) {
  require every k in 0..8 { byte_of(digits, k) == digit_at(key, end - 8 + k) }
  claim leading(key, end) == 100_000_000 * leading(key, end - 8) + spelled_by(digits)
}

// The word has the key's digits from `first` on.
proof fn word_gives_digits(key: [u8], word: u64, first: Int, places: Int) {
  require is_whole(key), key.size > 3, 0 <= first, 1 <= places <= 8, first == 0 or places == 8

  spec count = max(min(key.size - 3 - first, places), 0)

  require every k in 0..count { byte_of(word, k) == key[2 + first + k] }

  claim leading(key, first + places)
    == 100_000_000 * leading(key, first) + number_of(aligned(word, count, places))

  spec digits = aligned(word, count, places)
  prove every k in 0..8 { byte_of(digits, k) == digit_at(key, first + places - 8 + k) } by {
    aligned_has_digits(word, count, places, k)
  }

  prove every k in 0..8 { byte_of(digits, k) <= 9 }
  eight_more_digits(key, first + places, digits)
}

// The form is the key, cut or padded to 18 bytes.
proof fn words_give_whole_number(key: [u8], form: [u8]) {
  require is_whole(key), key.size > 3, key[1] - 128 <= 16
  require form.size == 18, every at in 0..key.size - 1 { form[at] == key[at] }

  spec places = key[1] - 128
  spec count = key.size - 3
  claim whole_number(key)
    == if places <= 8 {
      number_of(aligned(form.load_le64(2), count, places))
    } else {
      100_000_000 * number_of(aligned(form.load_le64(2), min(count, places - 8), places - 8))
        + number_of(aligned(form.load_le64(places - 6), max(count - places + 8, 0), 8))
    }

  if places <= 8 {
    word_gives_digits(key, form.load_le64(2), 0, places)
  } else {
    word_gives_digits(key, form.load_le64(2), 0, places - 8)
    word_gives_digits(key, form.load_le64(places - 6), places - 8, 8)
  }
}

// Says that these are the first two bytes at `start`, and the next eight.
spec fn is_loaded(header: u16, word: u64, forms: [u8], start: Size) -> Bool {
  start + 10 <= forms.size
    and header == forms.load_le16(start)
    and word == forms.load_le64(start + 2)
}

proof fn short_rank_is_right(header: u16, word: u64, forms: [u8], start: Size, end: Size) {
  require is_loaded(header, word, forms, start)

  spec found = short_rank(header, word, end - start - 3)
  claim if found.0 { is_rank(found.1, forms, start, end) }

  if found.0 and end <= forms.size and values.is_well_formed(forms[start..end]) {
    loaded_word_has_bytes(forms, start + 2)
    word_gives_digits(forms[start..end], word, 0, header / 256 - 128)
  }
}

proof fn setting_keeps_bits(word: u64, bits: u64, wanted: u64) {
  claim if wanted == bits or has_all(word, wanted) { has_all(word | bits, wanted) }
}
