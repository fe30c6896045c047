// As an export is read, a row is given its standing before all the rows of its key have been seen.
// This moves rows afterwards, so that a key's rows all have the same standing, in both exports.
import cores
import parallel
import time { DayNumber }
import ./checksum { Checksum }
import ./digests { Digest, Part, Summary }
import ./exports { Export }
import ./ranks { KeyList, KeySet, RankFilter }
import ./rereading { Rows }
import ./rules { Rules }
import ./standings { Check, Standing }

// Moves the rows of one export. It has to read them again, since a digest doesn't have their keys.
pub data Mover { export: read Export, rules: read Rules, check_mask: u32 = u32.max_value() }

// Sets aside all the rows of the keys that have a newer row. Setting aside only the newer rows
// would get their older versions blamed.
pub fn Mover.set_aside(self, edit digest: Digest, newer: KeySet) {
  claim digest.summary.total() == (old digest.summary).total()

  @move(edit digest, newer, :compared, :set_aside)
  if digest.summary.rows_left_out > 0 { @move(edit digest, newer, :left_out, :set_aside) }
}

// Has the old rows compared after all, if their key has a recent row in either export.
pub fn take_back_old_rows(source: Mover, edit ours: Digest, warehouse: Mover, edit theirs: Digest) {
  claim ours.summary.total() == (old ours.summary).total()
  claim theirs.summary.total() == (old theirs.summary).total()
  claim ours.summary.rows_set_aside == old ours.summary.rows_set_aside
  claim theirs.summary.rows_set_aside == old theirs.summary.rows_set_aside

  if ours.summary.rows_left_out + theirs.summary.rows_left_out == 0 { return }

  var recent = KeySet()
  mixed = mixed_ranks(ours, theirs)
  recent.add(source.compared_keys(ours, mixed) + warehouse.compared_keys(theirs, mixed))
  source.move(edit ours, recent, :left_out, :compared)
  warehouse.move(edit theirs, recent, :left_out, :compared)
}

// Gives the standing `after` to the rows that have the standing `before` and one of the keys.
fn Mover.move(self, edit digest: Digest, keys: KeySet, before: Standing, after: Standing) {
  // Rows only move from one count to the other.
  claim digest.summary.total() == (old digest.summary).total()
  claim before is :set_aside
    or after is :set_aside
    or digest.summary.rows_set_aside == old digest.summary.rows_set_aside

  likely = parallel.map(digest.parts, part => part.rows_with_ranks(keys, before))
  numbers =
    List.filled_by(likely.size, number => number).filter(number => not likely[number].is_empty())
  shares = cores.map(numbers, number => @share(digest.parts[number], likely[number], keys, after))
  for at, share in shares {
    edit checks = digest.parts[numbers[at]].checks
    for (row, check) in share.new_checks { checks[row] = check }
    digest.summary.remove(share.summary(before))
    digest.summary.merge(share.summary(after))
    digest.days.move(digest.side, share.rows_by_day, before, after)
  }
}

// The rows of one part that are to be moved.
type Share {
  new_checks: List<(u32, Check)> = [],  // each is after its row's number
  checksum: Checksum = Checksum {},
  unreadable: List<Int>,
  rows_by_day: Map<DayNumber, Int> = Map(),
}
  claim @checksum.rows == @new_checks.size

// Returns what the rows add to their digest's summary while they have this standing.
fn Share.summary(self, standing: Standing) -> Summary {
  claim result.total() == @new_checks.size
  claim standing is :set_aside or result.rows_set_aside == 0

  match standing {
    :compared => Summary { checksum: @checksum, unreadable: @unreadable }
    :set_aside => Summary { rows_set_aside: @new_checks.size, unreadable: [] }
    :left_out => Summary { rows_left_out: @new_checks.size, unreadable: [] }
  }
}

// Reads the likely rows again, and keeps those that really have one of the keys.
fn Mover.share(self, part: Part, likely: [u32], keys: KeySet, after: Standing) -> Share {
  var share = Share { unreadable: List.filled(@rules.columns.size, 0) }
  var rows = Rows(@export)
  rows.read(part.spots(likely))
  for at, row in likely {
    if not keys.has(rows.spots[at].rank, rows.forms(at, 0, @rules.key_width)) { continue }

    fingerprint = checksum.fingerprint(rows.form(at))
    share.new_checks.push((row, standings.check_of(after, fingerprint, @check_mask)))
    share.checksum.merge(checksum.fold([fingerprint]))
    for column, edit count in share.unreadable { count += Int(rows.is_unreadable(at, column)) }
    if rows.day(at, @rules.day_column) is some(day) { share.rows_by_day.increment(day) }
  }

  share
}

// Returns a filter that passes each rank that has both a compared row and one that's left out, in
// the same digest or not. It passes few others.
fn mixed_ranks(ours: Digest, theirs: Digest) -> RankFilter {
  // A filter is built on one core, so the first is of whichever rows are fewer.
  are_most_left_out = ours.summary.rows_left_out + theirs.summary.rows_left_out
    > ours.summary.checksum.rows + theirs.summary.checksum.rows
  (fewer, more) = if are_most_left_out {
    (Standing.compared, Standing.left_out)
  } else {
    (Standing.left_out, Standing.compared)
  }

  filter_of_rows(ours, theirs, filter_of_rows(ours, theirs, RankFilter.full(), fewer), more)
}

// Returns a filter of the ranks of the rows that have this standing and pass `wanted`.
fn filter_of_rows(
  ours: Digest,
  theirs: Digest,
  wanted: RankFilter,
  standing: Standing,
) -> RankFilter {
  our_rows = parallel.map(ours.parts, part => part.passing_rows(wanted, standing))
  their_rows = parallel.map(theirs.parts, part => part.passing_rows(wanted, standing))
  var filter = RankFilter(our_rows.sum(rows => rows.size) + their_rows.sum(rows => rows.size))
  add_ranks(edit filter, ours.parts, our_rows)
  add_ranks(edit filter, theirs.parts, their_rows)
  filter
}

fn add_ranks(edit filter: RankFilter, parts: [Part], rows: [List<u32>]) {
  for number, part in parts {
    for row in rows[number] { filter.add(part.ranks.at(row)) }
  }
}

// Reads the keys of the compared rows whose ranks pass the filter.
fn Mover.compared_keys(self, digest: Digest, filter: RankFilter) -> List<KeyList> {
  cores.map(digest.parts, part => {
    var keys = KeyList(), rows = Rows(@export)
    spots = part.spots(part.passing_rows(filter, :compared))
    if not spots.is_empty() { rows.read(spots) }
    for at, spot in spots { keys.push(spot.rank, rows.forms(at, 0, @rules.key_width)) }
    keys
  })
}
