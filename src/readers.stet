// Reads a whole export, on all the cores, and makes its digest.
import masks
import ./batches { Batch, no_day }
import ./checksum { Checksum, Fingerprint }
import ./day_counts { DayCounter, DayCounts }
import ./digests { Digest, Part, Summary }
import ./exports { Export, Side }
import ./inputs
import ./packed { Packed }
import ./periods { Period }
import ./ranks { KeyList, KeySet }
import ./rules { Rules }
import ./runs { Flaw, Run }
import ./sheets { Sheet, batch_rows, for_each_row }
import ./standings { Check, Standing, check_of, standing_of }

// With the padding of a Packed, this many rows just fill the sizes that memory is handed out in.
pub const usual_part_rows = 4088

// `newer` has the keys that are already known to have a row that's newer than the cutoff.
pub data Reader {
  side: Side,
  export: read Export,
  rules: read Rules,
  period: Period? = none,
  newer: read KeySet,
  check_mask: u32 = u32.max_value(),
  part_rows: Size where it > 0 = usual_part_rows,
}

// Sets aside the rows that are newer than the cutoff or have one of the known keys, and leaves out
// the others that are old. Also returns the other keys that it found newer rows for.
pub fn Reader.digest(self, sizes: runs.Sizes) -> (Digest, List<KeyList>) {
  // There's no digest unless the file was found to be unchanged once its rows had been read.
  claim if succeeds { runs.Body.map returned _ }
  claim if succeeds {
    after runs.Body.map returned _ { inputs.Input.check_unchanged returned _ }
  }

  body = @export.body()
  readings = body.map(sizes, run => @read_run(body, run)) catch Flaw(flaw) {
    fail @export.unreadable(flaw)
  }

  @export.input.check_unchanged()
  var digest = Digest { side: @side, summary: Summary(@rules.columns.size) }
  var newer = List<KeyList>()
  var line = @export.input.line_at(body.start)
  for reading in take readings {
    Reading { parts, summary, days, keys, lines } = take reading
    for part in take parts {
      digest.parts.push(Part { ..part, first_line: line + part.first_line })
    }

    digest.summary.merge(summary)
    digest.days.merge(days)
    newer.push(keys)
    line += lines
  }

  (digest, newer)
}

// What a run's rows come to. Its parts count their lines from the start of the run.
data Reading {
  parts: List<Part> = [],
  summary: Summary,
  days: DayCounts = DayCounts(),
  keys: KeyList = KeyList(),
  lines: Size = 0,
}

// A run that's being read. The lists have the rows that aren't in a part yet, the first of
// which is at `start`, on the line `reading.lines`. Zeros are left off the end of `extra_lines`.
type Progress {
  reading: Reading,
  batch: Batch,
  days: DayCounter,
  ranks: List<u64> = [],
  checks: List<Check> = [],
  start: Size,
  sizes: List<u64> = [],
  extra_lines: List<u64> = [],
  fingerprints: [Fingerprint; batch_rows] = [blank; batch_rows],
}

const blank = Fingerprint { lanes: [0; checksum.lane_count] }

fn Reader.read_run(self, body: runs.Body, run: Run) -> (Reading, Size) {
  var progress = Progress {
    reading: Reading { summary: Summary(@rules.columns.size) },
    batch: Batch(@rules.columns.size),
    days: DayCounter(@side),
    start: run.start,
  }

  end = body.each_block(run, (sheet, at) => {
    progress.add_sizes(sheet)
    for first in 0..sheet.rows by batch_rows {
      progress.batch.fill(sheet, first, @export)
      (older, newer) = @rows_outside_period(progress.batch, sheet, first, at)
      @add_batch(edit progress, older, newer)
    }

    while progress.ranks.size > @part_rows { progress.end_part(@part_rows) }
  })

  if not progress.ranks.is_empty() { progress.end_part(progress.ranks.size) }
  progress.reading.days = progress.days.counts()
  (take progress.reading, end)
}

simd fn Progress.add_sizes(edit self, sheet: Sheet) {
  (before, count) = (@sizes.size, sheet.rows)
  @sizes.grow_by(count, 0)
  (starts, ends) = (sheet.starts[..count], sheet.starts[1..count + 1])
  for row, edit size in @sizes[before..][..count] { size = u64(ends[row] - starts[row]) }
  if not sheet.has_extra_lines { return }

  @extra_lines.grow_to(before, 0)
  for row in 0..count {
    @extra_lines.push(u64(inputs.count_feeds(sheet.bytes[starts[row]..ends[row]]) - 1))
  }

  // Blank lines at the start of the block go with the row before them, if the run has one.
  (size, lines) = (sheet.start(0), inputs.count_feeds(sheet.bytes[..sheet.start(0)]))
  if before == 0 {
    @start += size
    @reading.lines += lines
  } else {
    @sizes[before - 1] += u64(size)
    @extra_lines[before - 1] += u64(lines)
  }
}

// Moves the first `count` rows into a part.
fn Progress.end_part(edit self, count: Size) {
  var extra_lines = Packed.zeros(count)
  if not @extra_lines.is_empty() {
    @extra_lines.grow_to(count, 0)
    extra_lines = Packed.of(@extra_lines[..count])
    @extra_lines.remove_range(0, count)
  }

  part = Part {
    ranks: Packed.of(@ranks[..count]),
    checks: copy @checks[..count],
    start: @start,
    sizes: Packed.of(@sizes[..count]),
    first_line: @reading.lines,
    extra_lines,
  }

  @start += Int(part.sizes.sum(0, count))
  @reading.lines += count + Int(part.extra_lines.sum(0, count))
  @reading.parts.push(part)
  @ranks.remove_range(0, count)
  @checks.remove_range(0, count)
  @sizes.remove_range(0, count)
}

// Returns masks of the batch's rows that are older than --since, and newer than the cutoff.
simd fn Reader.rows_outside_period(
  self,
  batch: Batch,
  sheet: Sheet,
  first: Size,
  at: Size,
) -> (u64, u64) {
  period = @period else return (0, 0)
  (days, all) = (batch.days[period.column], sheets.low_bits(batch.count))

  // Where the period has no end, it gets a day that no row has.
  first_day = if period.since is some(since) { i32(since.day()) } else { no_day + 1 }
  last_day = if period.cutoff is some(cutoff) { i32(cutoff.day()) } else { i32.max_value() }
  var older = all & masks.bitmask_x64(row => no_day < days[row] < first_day)
  var newer = all & masks.bitmask_x64(row => days[row] > last_day)
  unsure = masks.bitmask_x64(row => (days[row] == first_day) | (days[row] == last_day))
  for_each_row(all & (unsure | batch.unreadable[period.column]), row => {
    cell = @export.value(sheet.written(first + row, @export.positions[period.column]))
    age = period.age_of(cell) else fail @not_a_time(at + sheet.start(first + row), period)
    older |= u64(Int(age is :older)) << row
    newer |= u64(Int(age is :newer)) << row
  })

  (older, newer)
}

fn Reader.not_a_time(self, at: Size, period: Period) -> Flaw {
  name = @export.dialect.names[period.column]
  limit = if period.cutoff is none { "--since" } else { "the cutoff" }
  Flaw { at, message: "{name} isn't a time, so the row can't be compared with {limit}" }
}

// Returns a mask of the rows that have one of the keys. `found` has their ranks.
inline fn rows_with_keys(
  batch: Batch,
  key_width: Size,
  found: [u64; batch_rows],
  keys: KeySet,
) -> u64 {
  // A row that only shares its rank with one of the keys isn't taken for it.
  claim every at in 0..batch.count {
    if batch.forms(at, 0, key_width) returns key { has_bit(result, at) == keys.has(found[at], key) }
  }

  var known: u64 = 0, left = sheets.low_bits(batch.count) & keys.likely(found)
  while left != 0 {
    invariant every at in 0..batch.count {
      if batch.forms(at, 0, key_width) returns key {
        has_bit(known, at) == (not has_bit(left, at) and keys.has(found[at], key))
      }
    }

    row = masks.first_set_bit(left)
    known = sheets.with_bit(known, row, keys.has(found[row], batch.forms(row, 0, key_width)))
    left = masks.clear_first_set_bit(left)
  }

  known
}

// Returns the rows' checks, and blanks the fingerprints of those that are set aside or left out.
inline fn checks_of(
  edit fingerprints: [Fingerprint; batch_rows],
  set_aside: u64,
  left_out: u64,
  mask: u32,
) -> [Check; batch_rows] {
  spec skipped = set_aside | left_out

  // Those rows count for nothing in the checksum or the narrowing, and no other row is lost.
  claim every at in 0..batch_rows {
    (standing_of(result[at]) is not :compared) == has_bit(skipped, at)
      and fingerprints[at] == if has_bit(skipped, at) { blank } else { (old fingerprints)[at] }
  }

  var checks = [Check(0); batch_rows], left = set_aside | left_out
  for row in 0..batch_rows { checks[row] = check_of(:compared, fingerprints[row], mask) }
  while left != 0 {
    invariant every at in 0..batch_rows {
      is_done = has_bit(skipped, at) and not has_bit(left, at)
      (has_bit(skipped, at) or not has_bit(left, at))
        and (standing_of(checks[at]) is not :compared) == is_done
        and fingerprints[at] == if is_done { blank } else { (old fingerprints)[at] }
    }

    row = masks.first_set_bit(left)
    standing: Standing = if ((set_aside >> row) & 1) == 1 { :set_aside } else { :left_out }
    (fingerprints[row], checks[row]) = (blank, check_of(standing, blank, mask))
    left = masks.clear_first_set_bit(left)
  }

  checks
}

simd fn Reader.add_batch(self, edit progress: Progress, older: u64, newer: u64) {
  // No row that's newer is compared.
  claim progress.checks.size == old progress.checks.size + progress.batch.count
  claim every at in 0..progress.batch.count {
    if has_bit(newer, at) {
      standing_of(progress.checks[old progress.checks.size + at]) is not :compared
    }
  }

  // Nor is one that's older.
  claim every at in 0..progress.batch.count {
    if has_bit(older, at) {
      standing_of(progress.checks[old progress.checks.size + at]) is not :compared
    }
  }

  // The counts gain one for each row.
  claim progress.reading.summary.total()
    == (old progress.reading.summary).total() + progress.batch.count

  edit reading = progress.reading
  batch = progress.batch
  (count, key_width, all) = (batch.count, @rules.key_width, sheets.low_bits(batch.count))
  var found = [u64(0); batch_rows]
  batch.find_ranks(key_width, edit found)
  progress.ranks.extend(found[..count])

  known = rows_with_keys(batch, key_width, found, @newer)
  for_each_row(newer & ~known, row => reading.keys.push(found[row], batch.forms(row, 0, key_width)))

  edit fingerprints = progress.fingerprints
  batch.find_fingerprints(edit fingerprints)
  set_aside = newer | known
  (left_out, skipped) = (older & ~set_aside, older | set_aside)
  checks = checks_of(edit fingerprints, set_aside, left_out, @check_mask)
  progress.checks.extend(checks[..count])

  edit summary = reading.summary
  summary.checksum.merge(Checksum {
    ..checksum.fold(fingerprints[..count]),
    rows: count - set_aside.count_ones() - left_out.count_ones(),
  })

  summary.rows_set_aside += set_aside.count_ones()
  summary.rows_left_out += left_out.count_ones()
  for column, mask in batch.unreadable {
    if mask != 0 { summary.unreadable[column] += (mask & ~skipped).count_ones() }
  }

  if @rules.day_column is some(column) {
    progress.days.add(:compared, batch.days[column], all & ~skipped)
    progress.days.add(:set_aside, batch.days[column], set_aside)
    progress.days.add(:left_out, batch.days[column], left_out)
  }
}
