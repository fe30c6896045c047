// A key's rank is one number that stands for it, so that a range of keys is a range of numbers.
//
// A key that's one whole number, from 0 up to 10^18, is its own rank, and that rank is "exact". Any
// other key is ranked by its first three bytes and then by a hash, and may share its rank.
import masks
import ./checksum
import ./decimals
import ./sheets { RowCount, batch_rows }
import ./values { Tag }

part proofs/ranks

const inexact: u64 = 1 << 63
const most_digits = 18

pub inline fn is_exact(rank: u64) -> Bool { rank < inexact }

// Says that the key is the normal form of one whole number, from 0 up to 10^18.
spec fn is_whole(key: [u8]) -> Bool {
  if key.size <= 3 { return key == [Tag.zero.byte] }

  key[0] == Tag.positive.byte
    and key.size - 3 <= key[1] - 128 <= most_digits
    and decimals.are_significant(key[2..key.size - 1])
    and key[key.size - 1] == 0
}

// A digit of that number, counting from its first. There are zeros before and after them.
spec fn digit_at(key: [u8], place: Int) -> Int {
  if 0 <= place < key.size - 3 { key[2 + place] - '0' } else { 0 }
}

// The number that its first digits spell.
spec fn leading(key: [u8], places: Int) -> Int {
  if places <= 0 { 0 } else { 10 * leading(key, places - 1) + digit_at(key, places - 1) }
}

spec fn whole_number(key: [u8]) -> Int {
  if key.size <= 3 { 0 } else { leading(key, key[1] - 128) }
}

// An exact rank belongs to one key alone, and exact ranks are in the order of their keys.
pub proof fn exact_ranks_stand_for_keys(a: [u8], b: [u8]) {
  require a.size > 0, b.size > 0
  claim if plain_rank(a) returns first and plain_rank(b) returns second and is_exact(first) {
    (first == second) == (a == b) and (not is_exact(second) or (first < second) == (a < b))
  }

  if is_whole(a) and is_whole(b) { numbers_compare_as_keys(a, b) }
}

// The plain version. A key is its cells' normal forms.
pub fn plain_rank(key: [u8]) -> u64 {
  require key.size > 0
  claim never panics
  claim is_exact(result) == is_whole(key)
  claim if is_whole(key) { result == whole_number(key) }

  if key == [Tag.zero.byte] { return 0 }

  if key.size > 3 and key[0] == Tag.positive.byte and key[key.size - 1] == 0 {
    (places, digits) = (Int(key[1]) - 128, key[2..key.size - 1])
    proof if is_whole(key) { digits_give_whole_number(key) }
    if digits.size <= places <= most_digits
        and digits[0] != '0'
        and digits[digits.size - 1] != '0'
        and digits.parse_digits(10) is some(number) {
      return u64(number * 10.pow(places - digits.size))
    }
  }

  lanes = checksum.fingerprint(key).lanes
  start = key[1..].first_items(3).load_le64_padded().swap_bytes()
  inexact | (start >> 1) | (u64(lanes[0] & 0x7f) << 32) | u64(lanes[1])
}

// Says that if `forms[start..end]` is a cell's normal form, this is the plain version's rank for
// it.
spec fn is_rank(rank: u64, forms: [u8], start: Size, end: Size) -> Bool {
  if start > end or end > forms.size or not values.is_well_formed(forms[start..end]) { return true }

  rank == plain_rank(forms[start..end])
}

// Ranks the first `count` keys of one column. Whole numbers of up to eight digits get a lane each.
pub simd fn rank_cells(
  forms: [u8],
  starts: [Size; batch_rows],
  ends: [Size; batch_rows],
  count: RowCount,
  edit ranks: [u64; batch_rows],
) {
  claim every row in 0..count { is_rank(ranks[row], forms, starts[row], ends[row]) }

  short = rank_short_cells(forms, starts, ends, count, edit ranks)
  var left = sheets.low_bits(count) & ~short
  while left != 0 {
    invariant every done in 0..count {
      has_bit(left, done) or is_rank(ranks[done], forms, starts[done], ends[done])
    }

    row = masks.first_set_bit(left)
    ranks[row] = rank_of_cell(forms, starts[row], ends[row])
    left = masks.clear_first_set_bit(left)
  }
}

// Returns a mask of the cells that it could rank.
inline fn rank_short_cells(
  forms: [u8],
  starts: [Size; batch_rows],
  ends: [Size; batch_rows],
  count: RowCount,
  edit ranks: [u64; batch_rows],
) -> u64 {
  claim every row in 0..count {
    if has_bit(result, row) { is_rank(ranks[row], forms, starts[row], ends[row]) }
  }

  var headers = [u16(0); batch_rows], are_short = [u8(0); batch_rows]
  for row in 0..count {
    invariant every done in 0..row { is_loaded(headers[done], ranks[done], forms, starts[done]) }

    form = forms[starts[row]..starts[row] + 10]
    (headers[row], ranks[row]) = (form.load_le16(0), form.load_le64(2))
  }

  for row in 0..batch_rows {
    invariant every done in 0..min(row, count) {
      are_short[done] == 0 or is_rank(ranks[done], forms, starts[done], ends[done])
    }

    proof if row < count {
      short_rank_is_right(headers[row], ranks[row], forms, starts[row], ends[row])
    }

    (is_short, rank) = short_rank(headers[row], ranks[row], ends[row] - starts[row] - 3)
    are_short[row] = if is_short { 1 } else { 0 }
    ranks[row] = rank
  }

  masks.bitmask_x64(row => are_short[row] != 0)
}

// Takes a form's first two bytes, its next eight, and how many digits it would have. Says whether
// it's a whole number of up to eight digits, and if so which.
inline fn short_rank(header: u16, word: u64, count: Int) -> (Bool, u64) {
  claim result.0 == (header % 256 == Tag.positive.byte and 1 <= count <= header / 256 - 128 <= 8)
  claim if result.0 {
    result.1 == number_of(aligned(word, count, header / 256 - 128))
  }

  // A size that's out of range wraps to a large one.
  (places, size) = (u64(header >> 8) -% 128, u64.wrap(count))
  is_short = ((header & 0xff) == Tag.positive.byte) & (size -% 1 < places) & (places <= 8)
  digits = ((word & digit_bits) <<% ((0 -% (size <<% 3)) & 63)) >> (((places -% size) <<% 3) & 63)
  (is_short, number_of(digits))
}

const digit_bits: u64 = 0x0f0f_0f0f_0f0f_0f0f

// Returns the rank of a key of one column, which is at `forms[start..end]` with 16 bytes after it.
inline fn rank_of_cell(forms: [u8], start: Size, end: Size) -> u64 {
  claim is_rank(result, forms, start, end)

  form = forms[start..start + 18]
  (places, count) = (Int(form[1]) - 128, end - start - 3)
  if form[0] != Tag.positive.byte or not (1 <= count <= places <= 16) {
    return plain_rank(forms[start..end])
  }

  proof if end <= forms.size and values.is_well_formed(forms[start..end]) {
    words_give_whole_number(forms[start..end], form)
  }

  if places <= 8 { return number_of(aligned(form.load_le64(2), count, places)) }

  high = number_of(aligned(form.load_le64(2), min(count, places - 8), places - 8))
  high * 100_000_000 + number_of(aligned(form.load_le64(places - 6), max(count - places + 8, 0), 8))
}

// Takes a number of `places` digits, of which the first `count` are in the word and the rest are 0.
// Returns its digits' values, with zeros before them to make eight.
inline fn aligned(word: u64, count: Int, places: Int) -> u64 {
  require 0 <= count <= places, 1 <= places <= 8

  if count == 0 { return 0 }

  ((word & digit_bits) <<% (64 - 8 * count)) >> (8 * (places - count))
}

// Each byte is the value of a digit, and the low byte has the first.
inline fn number_of(digits: u64) -> u64 {
  claim if every k in 0..8 { byte_of(digits, k) <= 9 } { result == spelled_by(digits) }

  twos = ((digits *% 2561) >> 8) & 0x00ff_00ff_00ff_00ff
  fours = ((twos *% 6_553_601) >> 16) & 0x0000_ffff_0000_ffff
  (fours *% 42_949_672_960_001) >> 32
}

// Keys, each as its rank, and also as its bytes if that rank isn't exact.
pub type KeyList { ranks: List<u64> = [], inexact_keys: List<List<u8>> = [] }

spec fn KeyList.has_inexact(self, key: [u8]) -> Bool {
  any known in @inexact_keys { known == key }
}

pub fn KeyList.new() -> KeyList { KeyList {} }

pub fn KeyList.push(edit self, rank: u64, key: [u8]) {
  claim @ranks == old @ranks + [rank]
  claim every other: [u8] {
    @has_inexact(other) == ((old self).has_inexact(other) or (other == key and not is_exact(rank)))
  }

  @ranks.push(rank)
  if not is_exact(rank) { @inexact_keys.push(key) }
}

type Shift = Int where 0 < it < 64

// Each rank that's added sets three bits in one word. That rules out all but a few in a thousand of
// the other ranks.
pub type RankFilter { words: List<u64>, shift: Shift }

pub spec fn RankFilter.passes(self, rank: u64) -> Bool {
  @words.get(scrambled(rank) >> @shift) is some(word) and has_all(word, three_bits(scrambled(rank)))
}

spec fn has_all(word: u64, bits: u64) -> Bool { (bits & ~word) == 0 }

const ranks_per_word = 4

// It has room for `count` ranks.
pub fn RankFilter.new(count: Size) -> RankFilter {
  bits = max((count / ranks_per_word).bit_width(), 1)
  RankFilter { words: List.filled(1 << bits, 0), shift: 64 - bits }
}

// It rules out no rank.
pub fn RankFilter.full() -> RankFilter {
  RankFilter { words: List.filled(2, u64.max_value()), shift: 63 }
}

pub inline fn RankFilter.add(edit self, rank: u64) {
  // It never rules out a rank that was added.
  claim @passes(rank)
  claim every other: u64 {
    if (old self).passes(other) { @passes(other) }
  }

  (word, bits) = (scrambled(rank) >> @shift, three_bits(scrambled(rank)))
  prove every wanted: u64 {
    if @words.get(word) is some(had) and (wanted == bits or has_all(had, wanted)) {
      has_all(had | bits, wanted)
    }
  } by {
    setting_keeps_bits(@words.get(word) else 0, bits, wanted)
  }

  @words[word] |= bits
}

inline fn scrambled(rank: u64) -> u64 { (rank ^ (rank >> 32)) *% 0x9e37_79b9_7f4a_7c15 }

inline fn three_bits(hash: u64) -> u64 {
  (u64(1) << ((hash >> 20) & 63))
    | (u64(1) << ((hash >> 26) & 63))
    | (u64(1) << ((hash >> 32) & 63))
}

// Returns a mask of the ranks that pass.
pub simd fn RankFilter.passing(self, ranks: [u64; batch_rows]) -> u64 {
  claim every row in 0..batch_rows {
    if @passes(ranks[row]) { has_bit(result, row) }
  }

  var words = [u64(0); batch_rows], wanted = [u64(0); batch_rows]
  for row in 0..batch_rows {
    (words[row], wanted[row]) = (scrambled(ranks[row]) >> @shift, three_bits(scrambled(ranks[row])))
  }

  for row in 0..batch_rows { words[row] = @words[words[row]] }
  var lacking = [u8(0); batch_rows]
  for row in 0..batch_rows { lacking[row] = u8((wanted[row] & ~words[row]).count_ones()) }
  masks.bitmask_x64(row => lacking[row] == 0)
}

pub type KeySet {
  pub readonly filter: RankFilter = RankFilter(0),
  ranks: Set<u64> = Set(),
  inexact_keys: Set<List<u8>> = Set(),
}
  // The filter never rules out a rank that's in the set.
  claim every rank in @ranks { @filter.passes(rank) }

pub fn KeySet.new() -> KeySet { KeySet {} }

pub fn KeySet.size(self) -> Size { @ranks.size + @inexact_keys.size }

pub fn KeySet.add(edit self, lists: [KeyList]) {
  // It gains just the keys that are listed, and loses none.
  claim every rank: u64 {
    @has_rank(rank) == ((old self).has_rank(rank) or any list in lists { list.ranks.has(rank) })
  }

  claim every key: [u8] {
    @inexact_keys.has(key)
      == ((old @inexact_keys).has(key) or any list in lists { list.has_inexact(key) })
  }

  // So `has`, by which rows are set aside, finds each listed key.
  claim every rank: u64, key: [u8] {
    is_listed = any list in lists {
      list.ranks.has(rank) and (is_exact(rank) or list.has_inexact(key))
    }

    if is_listed { @has(rank, key) }
  }

  before = @ranks.size
  for at, list in lists {
    invariant @ranks.size >= before
    invariant if @ranks.size == before { identical(@ranks, old @ranks) }
    invariant every rank: u64 {
      @ranks.has(rank)
        == ((old @ranks).has(rank) or any done in 0..at { lists[done].ranks.has(rank) })
    }

    invariant every key: [u8] {
      @inexact_keys.has(key)
        == ((old @inexact_keys).has(key) or any done in 0..at { lists[done].has_inexact(key) })
    }

    @ranks.extend(list.ranks)
    @inexact_keys.extend(list.inexact_keys)
  }

  if @ranks.size == before { return }

  @filter = filter_of(@ranks)
}

fn filter_of(ranks: Set<u64>) -> RankFilter {
  claim every rank in ranks { result.passes(rank) }

  var filter = RankFilter(ranks.size)
  for rank in ranks {
    invariant every done in ranks { _rest.has(done) or filter.passes(done) }

    filter.add(rank)
  }

  filter
}

// Returns a mask that has every one of the ranks that's in the set, and seldom any other.
pub inline fn KeySet.likely(self, ranks: [u64; batch_rows]) -> u64 {
  claim every row in 0..batch_rows {
    if @has_rank(ranks[row]) { has_bit(result, row) }
  }

  if @ranks.size == 0 { 0 } else { @filter.passing(ranks) }
}

// Says whether one of the keys has this rank.
pub fn KeySet.has_rank(self, rank: u64) -> Bool { @ranks.has(rank) }

pub fn KeySet.has(self, rank: u64, key: [u8]) -> Bool {
  // The key's rank is needed, but one that keys can share is never enough.
  claim if result { @has_rank(rank) }
  claim if result and not is_exact(rank) { @inexact_keys.has(key) }

  @has_rank(rank) and (is_exact(rank) or @inexact_keys.has(key))
}
