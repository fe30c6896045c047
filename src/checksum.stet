// Row fingerprints, and the lane-wise sums that they're folded into.

pub const lane_count = 4

// A 128-bit hash of a normalized row. It detects accidents, and is no defense against forgery.
pub data Fingerprint { lanes: [u32; lane_count] }

// Each lane is the sum of that lane of the rows' fingerprints, so the rows' order doesn't matter.
// Unlike in an XOR, two copies of a row don't cancel out. The sums are twice as wide as what they
// add up, so they don't wrap before 2^32 rows.
pub data Checksum { rows: Size = 0, lanes: [u64; lane_count] = [0; lane_count] }

// Arbitrary odd numbers, taken from the fractions of pi, e, and the square roots of 2 and 3.
const salts: [u64; 4] = [
  0x243f_6a88_85a3_08d3, 0xb7e1_5162_8aed_2a6b, 0x6a09_e667_f3bc_c909, 0xbb67_ae85_84ca_a73b,
]

// Spreads every bit of both numbers over the result, by folding their 128-bit product in two.
inline fn mix(a: u64, b: u64) -> u64 { (a *% b) ^ a.mul_high(b) }

// Two chains that each take in every word, so a change has to get past both.
type Chains { low: u64, high: u64 }

inline fn Chains.add(edit self, x: u64, y: u64) {
  (low, high) = (y ^ @low, x ^ @high)
  self = Chains { low: mix(low, x ^ salts[0]), high: mix(high, y ^ salts[1]) }
}

pub inline fn fingerprint(row: [u8]) -> Fingerprint {
  var chains = Chains { low: salts[2], high: salts[3] }
  if row.size >= 16 {
    // The last 16 bytes may overlap the ones before them.
    last = row.size - 16
    for at in 0..last by 16 { chains.add(row.load_le64(at), row.load_le64(at + 8)) }
    chains.add(row.load_le64(last), row.load_le64(last + 8))
  } else {
    chains.add(row.first_items(8).load_le64_padded(), row.last_items(8).load_le64_padded())
  }

  // Sums of fingerprints collide easily if similar rows get similar ones, so mix twice more.
  size = u64(row.size)
  low = mix(mix(chains.low ^ salts[1], size ^ salts[3]), salts[0])
  high = mix(mix(chains.high ^ salts[0], size ^ salts[2]), salts[1])
  Fingerprint { lanes: [u32.wrap(low), u32.wrap(low >> 32), u32.wrap(high), u32.wrap(high >> 32)] }
}

// The plain definition of a checksum's lane.
pub spec fn plain_lane(rows: [Fingerprint], lane: Int) -> Int {
  require 0 <= lane < lane_count

  rows.sum(row => Int(row.lanes[lane])) % (1 << 64)
}

// Adds up all the lanes of each fingerprint with one vector addition.
pub simd fn fold(rows: [Fingerprint]) -> Checksum {
  claim result.rows == rows.size
  claim every lane in 0..lane_count { result.lanes[lane] == plain_lane(rows, lane) }

  var lanes = [u64(0); lane_count]
  for row in rows {
    for k in 0..lane_count { lanes[k] = lanes[k] +% u64(row.lanes[k]) }
  }

  Checksum { rows: rows.size, lanes }
}

pub proof fn order_is_ignored(a: [Fingerprint], b: [Fingerprint]) {
  require is_permutation(a, b)
  claim fold(a) == fold(b)
}

pub fn Checksum.merge(edit self, other: Checksum) {
  claim @rows == old @rows + other.rows
  claim every k in 0..lane_count { @lanes[k] == ((old @lanes)[k] + other.lanes[k]) % (1 << 64) }

  @rows += other.rows
  for k in 0..lane_count { @lanes[k] = @lanes[k] +% other.lanes[k] }
}

// Undoes a merge.
pub fn Checksum.remove(edit self, other: Checksum) {
  require other.rows <= @rows
  claim @rows + other.rows == old @rows
  claim every k in 0..lane_count { (@lanes[k] + other.lanes[k]) % (1 << 64) == (old @lanes)[k] }

  @rows -= other.rows
  for k in 0..lane_count { @lanes[k] = @lanes[k] -% other.lanes[k] }
}

// So merging the checksums of blocks gives the checksum of the whole, wherever it was cut.
pub proof fn blocks_add_up(a: [Fingerprint], b: [Fingerprint]) {
  claim every k in 0..lane_count {
    (fold(a).lanes[k] + fold(b).lanes[k]) % (1 << 64) == plain_lane(a + b, k)
  }
}

pub fn Checksum.hex(self) -> Text { @lanes.map(lane => lane.hex(16)).join("-") }
