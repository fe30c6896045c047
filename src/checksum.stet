// Row fingerprints, and the lane-wise sums that they're folded into.

pub const lane_count = 4

// A 128-bit hash of a normalized row. It detects accidents, and is no defense against forgery.
pub data Fingerprint { lanes: [u32; lane_count] }

// Each lane is the sum of that lane of the rows' fingerprints, so the rows' order doesn't matter.
// Unlike in an XOR, two copies of a row don't cancel out. The sums are twice as wide as what they
// add up, so they don't wrap before 2^32 rows.
pub data Checksum { rows: Size = 0, lanes: [u64; lane_count] = [0; lane_count] }

// What's kept of a row while checksums are compared. `block` and `row` say where the rest is.
pub data Entry {
  fingerprint: Fingerprint,
  window: u64,  // eight bytes of the row's key, as a number that sorts as they do
  block: u32,
  row: u32,
}

// Arbitrary odd numbers, taken from the fractions of pi, e, and the square roots of 2 and 3.
const salts: [u64; 4] = [
  0x243f_6a88_85a3_08d3, 0xb7e1_5162_8aed_2a6b, 0x6a09_e667_f3bc_c909, 0xbb67_ae85_84ca_a73b,
]

// Spreads every bit of both numbers over the result, by folding their 128-bit product in two.
inline fn mix(a: u64, b: u64) -> u64 { (a *% b) ^ a.mul_high(b) }

// Two chains that each take in every word, so a change has to get past both.
type Chains { low: u64, high: u64 }

inline fn Chains.add(edit self, x: u64, y: u64) {
  self = Chains { low: mix(x ^ salts[0], y ^ @low), high: mix(y ^ salts[1], x ^ @high) }
}

pub inline fn fingerprint(row: [u8]) -> Fingerprint {
  var chains = Chains { low: salts[2], high: salts[3] }
  if row.size >= 16 {
    // The last 16 bytes may overlap the ones before them.
    last = row.size - 16
    for at in 0..last by 16 { chains.add(row.load_le64(at), row.load_le64(at + 8)) }
    chains.add(row.load_le64(last), row.load_le64(last + 8))
  } else {
    chains.add(row.first_items(8).load_le64_padded(), row.last_items(8).load_le64_padded())
  }

  // Sums of fingerprints collide easily if similar rows get similar ones, so mix twice more.
  size = u64(row.size)
  low = mix(mix(chains.low ^ salts[1], size ^ salts[3]), salts[0])
  high = mix(mix(chains.high ^ salts[0], size ^ salts[2]), salts[1])
  Fingerprint { lanes: [u32.wrap(low), u32.wrap(low >> 32), u32.wrap(high), u32.wrap(high >> 32)] }
}

// The plain definition of a checksum's lane.
pub spec fn plain_lane(entries: [Entry], lane: Int) -> Int {
  require 0 <= lane < lane_count

  entries.sum(entry => Int(entry.fingerprint.lanes[lane])) % (1 << 64)
}

// Adds up all the lanes of each fingerprint with one vector addition.
pub simd fn fold(entries: [Entry]) -> Checksum {
  claim result.rows == entries.size
  claim every lane in 0..lane_count { result.lanes[lane] == plain_lane(entries, lane) }

  var lanes = [u64(0); lane_count]
  for entry in entries {
    for k in 0..lane_count { lanes[k] = lanes[k] +% u64(entry.fingerprint.lanes[k]) }
  }

  Checksum { rows: entries.size, lanes }
}

pub proof fn order_is_ignored(a: [Entry], b: [Entry]) {
  require is_permutation(a, b)
  claim fold(a) == fold(b)
}

// Folds each entry into the checksum of its own part.
pub simd fn fold_parts(entries: [Entry], parts: [u8], edit sums: [Checksum]) {
  require parts.size == entries.size

  for at, entry in entries {
    edit sum = sums[parts[at]]
    sum.rows += 1
    for k in 0..lane_count {
      sum.lanes[k] = sum.lanes[k] +% u64(entry.fingerprint.lanes[k])
    }
  }
}

pub fn Checksum.merge(edit self, other: Checksum) {
  claim @rows == old @rows + other.rows
  claim every k in 0..lane_count { @lanes[k] == ((old @lanes)[k] + other.lanes[k]) % (1 << 64) }

  @rows += other.rows
  for k in 0..lane_count { @lanes[k] = @lanes[k] +% other.lanes[k] }
}

// So merging the checksums of blocks gives the checksum of the whole, wherever it was cut.
pub proof fn blocks_add_up(a: [Entry], b: [Entry]) {
  claim every k in 0..lane_count {
    (fold(a).lanes[k] + fold(b).lanes[k]) % (1 << 64) == plain_lane(a + b, k)
  }
}

pub fn Checksum.hex(self) -> Text { @lanes.map(lane => lane.hex(16)).join("-") }
