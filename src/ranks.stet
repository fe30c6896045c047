// A key's rank is one number that stands for it, so that a range of keys is a range of numbers.
//
// A key that's one whole number, from 0 up to 10^18, is its own rank, and that rank is "exact". Any
// other key is ranked by its first three bytes and then by a hash, and may share its rank.
import ./checksum
import ./values { Tag }

const inexact: u64 = 1 << 63
const most_digits = 18

pub inline fn is_exact(rank: u64) -> Bool { rank < inexact }

// The plain version. A key is its cells' normal forms.
pub fn plain_rank(key: [u8]) -> u64 {
  if key == [Tag.zero.byte] { return 0 }

  if key.size > 3 and key[0] == Tag.positive.byte {
    (places, digits) = (Int(key[1]) - 128, key[2..key.size - 1])
    if digits.size <= places <= most_digits and digits.parse_digits(10) is some(number) {
      return u64(number * 10.pow(places - digits.size))
    }
  }

  lanes = checksum.fingerprint(key).lanes
  start = key[1..].first_items(3).load_le64_padded().swap_bytes()
  inexact | (start >> 1) | (u64(lanes[0] & 0x7f) << 32) | u64(lanes[1])
}

// Returns the rank of a key of one column, which is at `forms[start..end]` with 16 bytes after it.
pub inline fn rank_of_cell(forms: [u8], start: Size, end: Size) -> u64 {
  form = forms[start..start + 18]
  (places, count) = (Int(form[1]) - 128, end - start - 3)
  if form[0] != Tag.positive.byte or not (1 <= count <= places <= 16) {
    return plain_rank(forms[start..end])
  }

  if places <= 8 { return eight_digits(form.load_le64(2), count, places) }

  high = eight_digits(form.load_le64(2), min(count, places - 8), places - 8)
  high * 100_000_000 + eight_digits(form.load_le64(places - 6), max(count - places + 8, 0), 8)
}

// Reads a number of `places` digits, of which the first `count` are in the word and the rest are 0.
inline fn eight_digits(word: u64, count: Int, places: Int) -> u64 {
  require 0 <= count <= places, 1 <= places <= 8

  if count == 0 { return 0 }

  digits = ((word & 0x0f0f_0f0f_0f0f_0f0f) <<% (64 - 8 * count)) >> (8 * (places - count))
  twos = ((digits *% 2561) >> 8) & 0x00ff_00ff_00ff_00ff
  fours = ((twos *% 6_553_601) >> 16) & 0x0000_ffff_0000_ffff
  (fours *% 42_949_672_960_001) >> 32
}

// Keys, each as its rank, and also as its bytes if that rank isn't exact.
pub type KeyList { ranks: List<u64> = [], inexact_keys: List<List<u8>> = [] }

pub fn KeyList.new() -> KeyList { KeyList {} }

pub fn KeyList.push(edit self, rank: u64, key: [u8]) {
  @ranks.push(rank)
  if not is_exact(rank) { @inexact_keys.push(key) }
}

// A set of keys, with a bit for each hash of a rank, which rules out most other keys quickly.
pub type KeySet {
  bits: List<u64> = [0],
  shift: Int where 0 <= it < 64 = 58,
  ranks: Set<u64> = Set(),
  inexact_keys: Set<List<u8>> = Set(),
}

const bits_per_key = 32

pub fn KeySet.new() -> KeySet { KeySet {} }

pub fn KeySet.size(self) -> Size { @ranks.size + @inexact_keys.size }

pub fn KeySet.add(edit self, lists: [KeyList]) {
  before = @ranks.size
  for list in lists {
    @ranks.extend(list.ranks)
    @inexact_keys.extend(list.inexact_keys)
  }

  if @ranks.size == before { return }

  @shift = 64 - max((@ranks.size * bits_per_key).bit_width(), 6)
  var bits = List.filled(1 << (58 - @shift), u64(0))
  for rank in @ranks { bits[@bit_of(rank) / 64] |= u64(1) << (@bit_of(rank) % 64) }
  @bits = bits
}

inline fn KeySet.bit_of(self, rank: u64) -> u64 { (rank *% 0x9e37_79b9_7f4a_7c15) >> @shift }

// Says whether one of the keys has this rank.
pub inline fn KeySet.has_rank(self, rank: u64) -> Bool {
  bit = @bit_of(rank)
  ((@bits[bit / 64] >> (bit % 64)) & 1) == 1 and @ranks.has(rank)
}

pub fn KeySet.has(self, rank: u64, key: [u8]) -> Bool {
  if is_exact(rank) { @has_rank(rank) } else { @inexact_keys.has(key) }
}
