// Reduces each row of an export to its key and its fingerprint, a block of rows on each core.
import parallel
import time { DayNumber }
import csv/split
import ./batches { Batch }
import ./checksum { Checksum, Entry }
import ./cutoffs { Cutoff }
import ./exports { Export }
import ./rules { Rules }
import ./sheets { Sheet }

// Large enough to be worth a core's while, and small enough to stay in its cache.
pub const usual_block_size = 1 << 17

// A core reads this many blocks in a row, with the same buffers.
const blocks_per_run = 32

// `start` is an offset in the export, and `key_end` one in the block's `keys`.
data RowFacts { start: Size, key_end: Size, day: DayNumber? }

type Block {
  entries: List<Entry> = [],
  rows: List<RowFacts> = [],
  keys: List<u8> = [],
  newer_rows: List<Size> = [],
  unreadable: List<Size>,  // for each column, the number of cells that aren't of its kind
}

pub type Digest { blocks: List<Block> }

pub fn Digest.new(
  export: Export,
  rules: Rules,
  cutoff: Cutoff? = none,
  block_size: Size = usual_block_size,
) -> Digest {
  var bounds: List<Size> = [export.body_start]
  for offset in split.split_offsets(export.text[export.body_start..], block_size) {
    bounds.push(export.body_start + offset)
  }

  bounds.push(export.text.size)
  count = bounds.size - 1
  runs = parallel.filled_by(count.ceil_div(blocks_per_run), run => {
    var sheet = Sheet(), batch = Batch(rules.columns.size), blocks = List<Block>()
    for number in run * blocks_per_run..min((run + 1) * blocks_per_run, count) {
      (start, end) = (bounds[number], bounds[number + 1])
      blocks.push(
        read_block(export, rules, cutoff, u32(number), start, end, edit sheet, edit batch)
      )
    }

    blocks
  })

  var blocks = List<Block>()
  for run in take runs { blocks.append(run) }
  Digest { blocks }
}

simd fn read_block(
  export: Export,
  rules: Rules,
  cutoff: Cutoff?,
  number: u32,
  start: Size,
  end: Size,
  edit sheet: Sheet,
  edit batch: Batch,
) -> Block {
  text = export.text[start..end]
  size = text.size + Int(not text.is_empty() and not text.ends_with("\n"))
  sheet.write(0, size, (edit room) => {
    room[..text.size].copy_from(text)
    room[text.size..].fill('\n')
  })

  _ = sheet.scan(size, max(size - 1, 0), true, export.dialect.separator, export.width) catch e {
    fail export.flaw(start, e)
  }

  var block = Block { unreadable: List.filled(rules.columns.size, 0) }
  block.rows.reserve(sheet.rows)
  block.entries.reserve(sheet.rows)
  for first in 0..sheet.rows by sheets.batch_rows {
    batch.fill(sheet, first, export)
    for column, mask in batch.unreadable { block.unreadable[column] += mask.count_ones() }
    for row in 0..batch.count {
      row_start = start + sheet.start(first + row)
      if cutoff is some(agreed) and might_protect(agreed, batch, row) {
        cell = export.value(sheet.written(first + row, export.positions[agreed.column]))
        is_newer = agreed.protects(cell) else fail unreadable_time(export, agreed, row_start)
        if is_newer { block.newer_rows.push(first + row) }
      }

      key = batch.forms(row, 0, rules.key_width)
      day = if rules.day_column is some(column) {
        DayNumber.of(batch.days[column][row])
      } else {
        none
      }

      block.keys.extend(key)
      block.rows.push(RowFacts { start: row_start, key_end: block.keys.size, day })
      block.entries.push(Entry {
        fingerprint: checksum.fingerprint(batch.forms(row, 0, rules.columns.size)),
        window: window(key, 0),
        block: number,
        row: u32(first + row),
      })
    }
  }

  block
}

inline fn might_protect(cutoff: Cutoff, batch: Batch, row: Size) -> Bool {
  batch.days[cutoff.column][row] >= cutoff.day()
    or ((batch.unreadable[cutoff.column] >> row) & 1) == 1
}

fn unreadable_time(export: Export, cutoff: Cutoff, row_start: Size) -> exports.Unreadable {
  name = export.dialect.names[cutoff.column]
  exports.Unreadable {
    line: export.line_at(row_start),
    message: "{name} isn't a time, so the row can't be compared with the cutoff",
  }
}

fn Block.key(self, row: Size) -> [u8] {
  @keys[if row == 0 { 0 } else { @rows[row - 1].key_end }..@rows[row].key_end]
}

// Returns the eight bytes of a key from `depth` on, padded with zeros.
pub fn window(key: [u8], depth: Size) -> u64 {
  key[depth..].first_items(8).load_le64_padded().swap_bytes()
}

// Leaves out every row, on both sides, whose key has a row that's newer than the cutoff on either.
// Leaving out only the newer rows would get their older versions blamed.
pub fn set_aside_newer_keys(edit source: Digest, edit warehouse: Digest) {
  var keys = Set<List<u8>>()
  source.add_newer_keys(edit keys)
  warehouse.add_newer_keys(edit keys)
  if keys.is_empty() { return }

  source.leave_out(keys)
  warehouse.leave_out(keys)
}

fn Digest.add_newer_keys(self, edit keys: Set<List<u8>>) {
  for block in @blocks {
    for row in block.newer_rows { keys.add(block.key(row)) }
  }
}

fn Digest.leave_out(edit self, keys: Set<List<u8>>) {
  @blocks.parallel_each((_, edit block) => {
    var entries = replace(edit block.entries, [])
    entries.retain(entry => not keys.has(block.key(entry.row)))
    block.entries = entries
  })
}

pub fn Digest.rows_set_aside(self) -> Int {
  @blocks.sum(block => block.rows.size - block.entries.size)
}

pub fn Digest.checksum(self) -> Checksum {
  var total = Checksum {}
  for part in parallel.map(@blocks, block => checksum.fold(block.entries)) { total.merge(part) }
  total
}

// Counts the rows of each day, apart from those that were set aside.
pub fn Digest.rows_by_day(self) -> Map<DayNumber, Int> {
  parallel.fold(
    @blocks.size,
    16,
    Map<DayNumber, Int>(),
    (edit counts, number) => {
      block = @blocks[number]
      for entry in block.entries {
        if block.rows[entry.row].day is some(day) { counts.increment(day) }
      }
    },
    (edit counts, take part) => {
      for day, count in part { counts.get_or_insert(day, 0) += count }
    },
  )
}

pub fn Digest.entries(self) -> List<Entry> {
  var entries = List<Entry>()
  entries.reserve(@blocks.sum(block => block.entries.size))
  for block in @blocks { entries.extend(block.entries) }
  entries
}

pub fn Digest.key(self, entry: Entry) -> [u8] { @blocks[entry.block].key(entry.row) }

// Returns the offset of an entry's row in the export.
pub fn Digest.start(self, entry: Entry) -> Size { @blocks[entry.block].rows[entry.row].start }

pub fn Digest.unreadable_cells(self, column: Size) -> Int {
  @blocks.sum(block => block.unreadable[column])
}
