// Narrows a mismatch down to single keys. A range of keys is cut into up to 256 parts, each part
// gets a checksum on both sides, and only the parts whose checksums differ are cut again.
import parallel
import ./checksum { Checksum, Entry }
import ./digests { Digest }

const max_parts = 256

// A range with more rows than this is shared among the cores, and a smaller one gets one core.
pub const usual_batch_size = 1 << 17

// The rows of both exports whose keys are in one range. Their keys agree in the first `depth`
// bytes, and their windows hold the next eight.
type Range { depth: Size, source: List<Entry> = [], warehouse: List<Entry> = [] }

fn Range.size(self) -> Size { @source.size + @warehouse.size }

fn Range.window(self, at: Size) -> u64 {
  if at < @source.size { @source[at].window } else { @warehouse[at - @source.size].window }
}

pub data Search { source: read Digest, warehouse: read Digest, batch_size: Size = usual_batch_size }

// `subdivided_rows` counts a row once for each range that it's in that was cut.
pub data Found<T> { items: List<T> = [], subdivided_rows: Int = 0 }

// Calls `inspect` with both sides' rows for each key whose checksums differ, and joins what it adds
// to the list, in the keys' order. It's for exports whose whole checksums differ.
pub fn Search.run<T: Owned>(self, inspect: pure fn([Entry], [Entry], edit List<T>)) -> Found<T> {
  (source, warehouse) = parallel.both_complete(() => @source.entries(), () => @warehouse.entries())
  var batches = List<Range>(), found = Found<T> {}
  found.subdivided_rows = @descend(
    Range { depth: 0, source, warehouse },
    @batch_size,
    (take range) => batches.push(range),
  )

  var results = List.filled_by(batches.size, _ => Found<T> {})
  parallel.each_index(batches.size, at => {
    edit result = results[at]
    var items = List<T>()
    batch = replace(edit batches[at], Range { depth: 0 })
    result.subdivided_rows =
      @descend(batch, 1, (take key) => inspect(key.source, key.warehouse, edit items))
    result.items = items
  })

  for result in take results {
    found.subdivided_rows += result.subdivided_rows
    found.items.append(result.items)
  }

  found
}

// Visits, in order, the disagreeing ranges that have one key or at most `small_size` rows. Returns
// the number of rows that it subdivided.
fn Search.descend(self, take whole: Range, small_size: Size, visit: fn(take Range)) -> Int {
  var pending: List<Range> = [whole], subdivided_rows = 0
  while pending.pop() is some(next) {
    var range = next
    if range.size() <= small_size or not @skip_shared_bytes(edit range) {
      visit(range)
      continue
    }

    subdivided_rows += range.size()
    var parts = disagreeing_parts(range, @batch_size)
    parts.reverse()
    pending.append(parts)
  }

  subdivided_rows
}

// Slides the windows along the keys until they differ. Returns false if the range has only one key.
fn Search.skip_shared_bytes(self, edit range: Range) -> Bool {
  loop {
    first = range.window(0)
    if range.source.any(entry => entry.window != first)
        or range.warehouse.any(entry => entry.window != first) {
      return true
    }

    // No key is the start of another, so if one ends inside the window, they all do.
    key = if range.source.first() is some(entry) {
      @source.key(entry)
    } else {
      @warehouse.key(range.warehouse[0])
    }

    if key.size <= range.depth + 8 { return false }

    range.depth += 8
    load_windows(edit range.source, @source, range.depth, @batch_size)
    load_windows(edit range.warehouse, @warehouse, range.depth, @batch_size)
  }
}

fn load_windows(edit entries: [Entry], digest: Digest, depth: Size, batch_size: Size) {
  entries.parallel_chunks(batch_size, (_, edit batch) => {
    for edit entry in batch { entry.window = digests.window(digest.key(entry), depth) }
  })
}

// Returns the highest window of each part but the last. They're sampled from the rows, so the parts
// are about equal however the keys are spread. A window that's sampled twice gets a part to itself,
// so a range whose windows differ is always divided.
fn choose_limits(range: Range) -> List<u64> {
  part_count = (1 << (range.size() / 4).bit_width()).clamp(4, max_parts)
  var limits =
    List.filled_by(part_count - 1, at => range.window((at + 1) * range.size() / part_count))
  limits.sort()
  for at in 1..limits.size {
    if limits[at - 1] == limits[at] and limits[at] > 0 { limits[at - 1] -= 1 }
  }

  limits
}

// Counts the limits that are below the window, by a binary search that has no branch to mispredict.
inline fn part_of(window: u64, limits: [u64]) -> u8 {
  var part = 0, step = (limits.size + 1) / 2
  while step > 0 {
    part += step * Int(limits[part + step - 1] < window)
    step /= 2
  }

  u8(part)
}

// One side of a range: the part that each entry is in, and each part's checksum.
type Division { parts: List<u8>, sums: List<Checksum> }

fn divide(entries: [Entry], limits: [u64], batch_size: Size) -> Division {
  if entries.size <= batch_size { return divide_batch(entries, limits) }

  var whole = divide_batch([], limits)
  for batch in parallel.map(
    entries.chunks(batch_size).list(),
    batch => divide_batch(batch, limits),
  ) {
    whole.parts.extend(batch.parts)
    for part, sum in batch.sums { whole.sums[part].merge(sum) }
  }

  whole
}

fn divide_batch(entries: [Entry], limits: [u64]) -> Division {
  parts = entries.map(entry => part_of(entry.window, limits))
  var sums = List.filled(limits.size + 1, Checksum {})
  checksum.fold_parts(entries, parts, edit sums)
  Division { parts, sums }
}

// Returns a list for each part, which is empty unless the part is wanted.
fn Division.gather(self, entries: [Entry], is_wanted: [Bool]) -> List<List<Entry>> {
  var lists = List.filled(is_wanted.size, List<Entry>())
  for part, sum in @sums {
    if is_wanted[part] { lists[part].reserve(sum.rows) }
  }

  for at, part in @parts {
    if is_wanted[part] { lists[part].push(entries[at]) }
  }

  lists
}

fn disagreeing_parts(range: Range, batch_size: Size) -> List<Range> {
  limits = choose_limits(range)
  source = divide(range.source, limits, batch_size)
  warehouse = divide(range.warehouse, limits, batch_size)
  disagrees = List.filled_by(limits.size + 1, part => source.sums[part] != warehouse.sums[part])
  var (source_lists, warehouse_lists) = if range.size() > batch_size {
    parallel.both_complete(
      () => source.gather(range.source, disagrees),
      () => warehouse.gather(range.warehouse, disagrees),
    )
  } else {
    (source.gather(range.source, disagrees), warehouse.gather(range.warehouse, disagrees))
  }

  var parts = List<Range>()
  for part in 0..disagrees.size {
    if not disagrees[part] { continue }
    parts.push(Range {
      depth: range.depth,
      source: replace(edit source_lists[part], []),
      warehouse: replace(edit warehouse_lists[part], []),
    })
  }

  parts
}
