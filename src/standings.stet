// What becomes of a row, and the number that a digest keeps to say so.
import ./checksum { Fingerprint }

// A row is set aside if its key changed after the cutoff, and left out if it's too old for --since.
pub type Standing = compared | set_aside | left_out

// The two lowest checks stand for rows that aren't compared. Any other is part of a compared row's
// fingerprint, so a standing takes no memory of its own.
pub type Check = u32

const set_aside_check: Check = 0
const left_out_check: Check = 1

// Only tests leave any bits out of `mask`, to make checks collide.
pub inline fn check_of(standing: Standing, fingerprint: Fingerprint, mask: u32) -> Check {
  claim standing_of(result) == standing

  match standing {
    :set_aside => set_aside_check
    :left_out => left_out_check
    :compared => max(fingerprint.lanes[0] & mask, left_out_check + 1)
  }
}

pub inline fn standing_of(check: Check) -> Standing {
  if check > left_out_check { return :compared }
  if check == left_out_check { :left_out } else { :set_aside }
}

// Returns what a row adds to the sums that narrowing compares.
pub inline fn weight_of(check: Check) -> u32 {
  claim (result != 0) == (standing_of(check) is :compared)

  check.saturating_sub(left_out_check)
}
