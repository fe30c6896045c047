// Compares two exports: by checksum first, and then row by row for the keys that disagree.
import cores
import parallel
import ./checksum { Checksum }
import ./day_counts { DayCounts }
import ./digests { Digest, Summary }
import ./exports { Export, Side }
import ./narrowing
import ./periods { Period }
import ./ranks { KeyList, KeySet }
import ./readers { Reader }
import ./rereading { Rows, Spot, Stash }
import ./rules { Rules }
import ./runs
import ./verdicts { Difference }
import ./whole_keys { Mover }
import ./witnesses { Witness }

pub data BadExport { side: Side, reason: exports.Unreadable }

// These only affect speed. Tests make them small, so that small tables take every path.
pub data Tuning {
  sizes: runs.Sizes = runs.Sizes {},
  limits: narrowing.Limits = narrowing.Limits {},
  check_mask: u32 = u32.max_value(),
  part_rows: Size where it > 0 = readers.usual_part_rows,
  page_rows: Size where it > 0 = 256,  // about how many rows of an export are judged together
}

// A core takes this many pages at once, and uses the same buffers for them.
const pages_per_job = 16

// The differences in one range of keys, in the keys' order. They refer to rows by their numbers.
pub data Page { source: read Rows, warehouse: read Rows, differences: List<Difference> }

// `pages` has what the caller made of each page, in order.
pub data Comparison<T> { source: Summary, warehouse: Summary, pages: List<T> = [], days: DayCounts }

pub data Task {
  source: read Export,
  warehouse: read Export,
  rules: read Rules,
  period: Period? = none,
  tuning: Tuning = Tuning {},
}

pub fn Task.compare<T: Copy + Owned>(self, inspect: concurrent fn(Page) -> T) -> Comparison<T> {
  // Every row is judged only after narrowing has been tried.
  claim before narrowing.everything(_, _) { narrowing.search called }

  // Narrowing goes by 32 bits of each fingerprint, so about one difference in four billion escapes
  // it. The whole checksums show that, and then every row is judged.
  for is_narrowed in [true, false] {
    var (ours, theirs) = @digests()
    var comparison = Comparison<T> {
      source: ours.summary,
      warehouse: theirs.summary,
      days: replace(edit ours.days, DayCounts()),
    }

    comparison.days.merge(replace(edit theirs.days, DayCounts()))
    if comparison.source.checksum == comparison.warehouse.checksum { return comparison }

    (source, warehouse) = @suspects(ours, theirs, is_narrowed)
    comparison.pages = @judge_pages(source, warehouse, inspect) else continue
    return comparison
  }

  panic("the rows don't add up to their checksums")
}

// Returns what `inspect` makes of each page, or none if the suspects don't account for the whole
// difference between the checksums.
fn Task.judge_pages<T: Copy + Owned>(
  self,
  take source: Suspects,
  take warehouse: Suspects,
  inspect: concurrent fn(Page) -> T,
) -> List<T>? {
  @put_in_order(edit source, edit warehouse)
  bounds = page_bounds(source.spots, warehouse.spots, @tuning.page_rows)
  judged = cores.map(bounds.chunks(pages_per_job).list(), job => {
    var source_rows = Rows(@source), warehouse_rows = Rows(@warehouse)
    job.map(spans => {
      source.read(spans.source, edit source_rows)
      warehouse.read(spans.warehouse, edit warehouse_rows)
      (
        inspect(@judge(source_rows, warehouse_rows)),
        source_rows.checksum(),
        warehouse_rows.checksum(),
      )
    })
  })

  var pages = List<T>()
  var source_rest = copy source.whole, warehouse_rest = copy warehouse.whole
  for job in take judged {
    for (made, source_share, warehouse_share) in take job {
      pages.push(made)
      source_rest.remove(source_share)
      warehouse_rest.remove(warehouse_share)
    }
  }

  if source_rest == warehouse_rest { pages } else { none }
}

// Sets aside every row, on both sides, whose key has a row that's newer than the cutoff on either.
// Of the other keys, it leaves out those whose rows are all old.
fn Task.digests(self) -> (Digest, Digest) {
  var newer = KeySet()
  var (ours, source_keys) = @digest(:source, newer)
  newer.add(source_keys)
  var (theirs, warehouse_keys) = @digest(:warehouse, newer)
  known = newer.size()
  newer.add(warehouse_keys)

  (source, warehouse) = (@mover(:source), @mover(:warehouse))
  if newer.size() > 0 { source.set_aside(edit ours, newer) }
  if newer.size() > known { warehouse.set_aside(edit theirs, newer) }
  whole_keys.take_back_old_rows(source, edit ours, warehouse, edit theirs)
  (ours, theirs)
}

fn Task.export(self, side: Side) -> read Export {
  if side is :source { @source } else { @warehouse }
}

fn Task.digest(self, side: Side, newer: KeySet) -> (Digest, List<KeyList>) {
  reader = Reader {
    side,
    export: @export(side),
    rules: @rules,
    period: @period,
    newer,
    check_mask: @tuning.check_mask,
    part_rows: @tuning.part_rows,
  }

  reader.digest(@tuning.sizes) catch exports.Unreadable(reason) { fail BadExport { side, reason } }
}

fn Task.mover(self, side: Side) -> Mover {
  Mover { export: @export(side), rules: @rules, check_mask: @tuning.check_mask }
}

// The rows of one export that have to be judged. Without a stash, they're in the export's order.
// `whole` is the checksum of all the rows that are compared.
type Suspects { spots: List<Spot>, whole: Checksum, stash: Stash? = none }

// Takes the digests, so that their memory is free before any row is read again.
fn Task.suspects(
  self,
  take ours: Digest,
  take theirs: Digest,
  is_narrowed: Bool,
) -> (Suspects, Suspects) {
  found = @search(ours, theirs, is_narrowed)
  source = suspects_in(ours, found.source)
  drop(ours)
  (source, suspects_in(theirs, found.warehouse))
}

fn Task.search(self, ours: Digest, theirs: Digest, is_narrowed: Bool) -> narrowing.Found {
  if is_narrowed {
    narrowing.search(ours.parts, theirs.parts, @tuning.limits)
  } else {
    narrowing.everything(ours.parts, theirs.parts)
  }
}

fn suspects_in(digest: Digest, rows: [List<u32>]) -> Suspects {
  var spots = List.filled(rows.sum(list => list.size), Spot { rank: 0, start: 0, size: 0, line: 0 })
  var bounds: List<Int> = [0]
  for number, some_rows in rows { bounds.push(bounds[number] + some_rows.size) }
  parallel.parts(edit spots, bounds, (number, edit share) => {
    share.copy_from(digest.parts[number].spots(rows[number]))
  })

  Suspects { spots, whole: digest.summary.checksum }
}

fn Suspects.read(self, span: Span, edit rows: Rows) {
  rows.read(@spots[span.first..span.end], @stash)
}

// Leaves both lists in the order of their keys, with one rank for each key.
fn Task.put_in_order(self, edit source: Suspects, edit warehouse: Suspects) {
  if not [source.spots[..], warehouse.spots[..]].all(
    spots => spots.all(spot => ranks.is_exact(spot.rank))
  ) {
    @rank_by_keys(edit source, edit warehouse)
  }

  @sort(@source, edit source)
  @sort(@warehouse, edit warehouse)
}

fn Task.sort(self, export: Export, edit suspects: Suspects) {
  if suspects.spots.is_sorted_by(spot => spot.rank) { return }

  suspects.stash = Stash.of(export, edit suspects.spots, pages_per_job * @tuning.page_rows)
  parallel.sort_by_int(edit suspects.spots, spot => Int(spot.rank))
}

// Reads the suspects' keys, and ranks each by how many of the others are below it.
fn Task.rank_by_keys(self, edit source: Suspects, edit warehouse: Suspects) {
  pieces = @keys(@source, source.spots) + @keys(@warehouse, warehouse.spots)
  var keys = List<([u8], Size)>(), rank: u64 = 0
  for (bytes, ends) in pieces {
    for at in 1..ends.size { keys.push((bytes[ends[at - 1]..ends[at]], keys.size)) }
  }

  parallel.sort_owned(edit keys, (a, b) => a.0 < b.0)
  for at, (key, number) in keys {
    if at > 0 and key != keys[at - 1].0 { rank += 1 }
    if number < source.spots.size {
      source.spots[number].rank = rank
    } else {
      warehouse.spots[number - source.spots.size].rank = rank
    }
  }
}

// Returns the rows' keys in pieces, each with the keys end to end and the offsets between them.
fn Task.keys(self, export: Export, spots: [Spot]) -> List<(List<u8>, List<Size>)> {
  cores.map(spots.chunks(pages_per_job * @tuning.page_rows).list(), some_spots => {
    var rows = Rows(export), bytes = List<u8>(), ends: List<Size> = [0]
    rows.read(some_spots)
    for row in 0..some_spots.size {
      bytes.extend(rows.forms(row, 0, @rules.key_width))
      ends.push(bytes.size)
    }

    (bytes, ends)
  })
}

data Span { first: Size, end: Size }
data Bounds { source: Span, warehouse: Span }

pub spec fn is_in_order(spots: [Spot]) -> Bool {
  every later in 0..spots.size {
    every at in 0..later { spots[at].rank <= spots[later].rank }
  }
}

// Says that the spots before `end` are those whose ranks are at most `last`.
spec fn is_cut_at(spots: [Spot], end: Size, last: u64) -> Bool {
  every at, spot in spots { (at < end) == (spot.rank <= last) }
}

spec fn ends_between_ranks(page: Bounds, source: [Spot], warehouse: [Spot]) -> Bool {
  any last: u64 {
    is_cut_at(source, page.source.end, last) and is_cut_at(warehouse, page.warehouse.end, last)
  }
}

// Says that the pages go from the start of both lists up to these positions, with no gap.
spec fn are_end_to_end(pages: [Bounds], ours: Int, theirs: Int) -> Bool {
  last = pages.last() else return ours == 0 and theirs == 0
  last.source.end == ours
    and last.warehouse.end == theirs
    and are_end_to_end(pages[..pages.size - 1], last.source.first, last.warehouse.first)
}

// Cuts two sorted lists at the same ranks.
fn page_bounds(source: [Spot], warehouse: [Spot], page_rows: Size) -> List<Bounds> {
  // No row is left off the pages, and rows of the same rank are on the same page.
  claim are_end_to_end(result, source.size, warehouse.size)
  claim if is_in_order(source) and is_in_order(warehouse) {
    every page in result { ends_between_ranks(page, source, warehouse) }
  }

  var pages = List<Bounds>(), ours: Size = 0, theirs: Size = 0
  while ours < source.size or theirs < warehouse.size {
    invariant ours <= source.size
      and theirs <= warehouse.size
      and are_end_to_end(pages, ours, theirs)

    last = min(
      source.get(ours + page_rows - 1)?.rank else u64.max_value(),
      warehouse.get(theirs + page_rows - 1)?.rank else u64.max_value(),
    )

    bounds = Bounds {
      source: Span { first: ours, end: source.partition_point(spot => spot.rank <= last) },
      warehouse: Span { first: theirs, end: warehouse.partition_point(spot => spot.rank <= last) },
    }

    // Both lists are cut at the same rank.
    prove if is_in_order(source) and is_in_order(warehouse) {
      is_cut_at(source, bounds.source.end, last)
        and is_cut_at(warehouse, bounds.warehouse.end, last)
    }

    pages.push(bounds)
    (ours, theirs) = (bounds.source.end, bounds.warehouse.end)
  }

  pages
}

// Judges the rows of each key in turn.
fn Task.judge(self, source: Rows, warehouse: Rows) -> Page {
  from source, warehouse

  // No verdict is given on rows that haven't just been confirmed.
  claim before verdicts.judge(judged_ours, judged_theirs) {
    last Task.confirm(_, _, judged_ours, _, judged_theirs) returned _
  }

  (our_witness, their_witness) = (Witness.of(source), Witness.of(warehouse))
  var differences = List<Difference>(), ours = List<verdicts.Row>(), theirs = List<verdicts.Row>()
  var next_ours: Size = 0, next_theirs: Size = 0
  while next_ours < source.spots.size or next_theirs < warehouse.spots.size {
    is_ours = next_theirs == warehouse.spots.size
      or (next_ours < source.spots.size
        and source.spots[next_ours].rank <= warehouse.spots[next_theirs].rank)
    (rank, key) = if is_ours {
      (source.spots[next_ours].rank, source.forms(next_ours, 0, @rules.key_width))
    } else {
      (warehouse.spots[next_theirs].rank, warehouse.forms(next_theirs, 0, @rules.key_width))
    }

    take_rows(source, rank, key, edit next_ours, edit ours)
    take_rows(warehouse, rank, key, edit next_theirs, edit theirs)
    @confirm(our_witness, ours, their_witness, theirs)
    differences.append(verdicts.judge(ours, theirs))
  }

  Page { source, warehouse, differences }
}

// Sets `taken` to the rows from `next` on that have the rank, in the order of their forms.
inline fn take_rows(
  rows: Rows,
  rank: u64,
  key: [u8],
  edit next: Size,
  edit taken: List<verdicts.Row>,
) {
  from rows

  taken.clear()
  while next < rows.spots.size and rows.spots[next].rank == rank {
    form = rows.form(next)
    if not form.starts_with(key) { panic("a row was filed under another key") }

    taken.push(verdicts.Row { number: next, form })
    next += 1
  }

  if taken.size > 1 { taken.sort_with((a, b) => a.form < b.form) }
}

// Checks what the verdict on one key's rows will rest on. Unless a side repeats the key, a column
// in which the rows are alike has no part in it.
fn Task.confirm(
  self,
  source: Witness,
  ours: [verdicts.Row],
  warehouse: Witness,
  theirs: [verdicts.Row],
) {
  width = if ours.size > 1 or theirs.size > 1 { @rules.columns.size } else { @rules.key_width }
  @confirm_rows(source, ours, width)
  @confirm_rows(warehouse, theirs, width)
  if ours is [original] and theirs is [loaded] {
    source.rows.each_changed_column(original.number, warehouse.rows, loaded.number, column => {
      source.confirm_form(original.number, column)
      warehouse.confirm_form(loaded.number, column)
    })
  }
}

// Checks the rows' times, and their first `width` columns.
fn Task.confirm_rows(self, witness: Witness, rows: [verdicts.Row], width: Size) {
  for row in rows {
    if @period is some(period) { witness.confirm_is_due(row.number, period) }
    for column in 0..width { witness.confirm_form(row.number, column) }
  }
}
