// Reduces each row of an export to its key and its fingerprint, a block of rows on each core.
import parallel
import time { DayNumber }
import csv/split
import ./cells
import ./checksum { Checksum, Entry }
import ./cutoffs { Cutoff }
import ./exports { Export }
import ./form_writer { FormWriter }
import ./rules { Rules }
import ./values { Tag }

// Large enough to be worth a core's while, and small enough to stay in its cache.
pub const usual_block_size = 1 << 17

// `start` is an offset in the export, and `key_end` one in the block's `keys`.
data RowFacts { start: Size, key_end: Size, day: DayNumber? }

type Block {
  entries: List<Entry> = [],
  rows: List<RowFacts> = [],
  keys: List<u8> = [],
  newer_rows: List<Size> = [],
  unreadable: List<Size>,  // for each column, the number of cells that aren't of its kind
}

pub type Digest { blocks: List<Block> }

pub fn Digest.new(
  export: Export,
  rules: Rules,
  cutoff: Cutoff? = none,
  block_size: Size = usual_block_size,
) -> Digest {
  var bounds: List<Size> = [export.body_start]
  for offset in split.split_offsets(export.text[export.body_start..], block_size) {
    bounds.push(export.body_start + offset)
  }

  bounds.push(export.text.size)
  Digest {
    blocks: parallel.filled_by(bounds.size - 1, number => {
      read_block(export, rules, cutoff, u32(number), bounds[number], bounds[number + 1])
    }),
  }
}

simd fn read_block(
  export: Export,
  rules: Rules,
  cutoff: Cutoff?,
  number: u32,
  start: Size,
  end: Size,
) -> Block {
  text = export.text[start..end]
  grid = cells.scan_table(text, export.dialect.separator, export.width) catch e {
    fail export.flaw(start, e)
  }

  var block = Block { unreadable: List.filled(rules.columns.size, 0) }, writer = FormWriter()
  block.rows.reserve(grid.rows.size)
  block.entries.reserve(grid.rows.size)
  for index, row in grid.rows {
    writer.clear()
    var key_size = 0, day: DayNumber? = none
    for column, position in export.positions {
      (from, to) = grid.span(row, position)
      if export.is_missing(text[from..to]) {
        writer.add_missing()
      } else {
        form_start = writer.size
        time = writer.add(export.text[start..], from, to, rules.columns[column].kind)
        if writer.forms()[form_start] == Tag.unreadable.byte { block.unreadable[column] += 1 }
        if rules.day_column == column { day = time?.day() }
        if cutoff is some(agreed) and agreed.column == column {
          changed_at = time else fail unreadable_time(export, agreed, start + row.start)
          if agreed.is_before(changed_at) { block.newer_rows.push(index) }
        }
      }

      if column < rules.key_width { key_size = writer.size }
    }

    key = writer.forms()[..key_size]
    block.keys.extend(key)
    block.rows.push(RowFacts { start: start + row.start, key_end: block.keys.size, day })
    block.entries.push(Entry {
      fingerprint: checksum.fingerprint(writer.forms()),
      window: window(key, 0),
      block: number,
      row: u32(index),
    })
  }

  block
}

fn unreadable_time(export: Export, cutoff: Cutoff, row_start: Size) -> exports.Unreadable {
  name = export.dialect.names[cutoff.column]
  exports.Unreadable {
    line: export.line_at(row_start),
    message: "{name} isn't a time, so the row can't be compared with the cutoff",
  }
}

fn Block.key(self, row: Size) -> [u8] {
  @keys[if row == 0 { 0 } else { @rows[row - 1].key_end }..@rows[row].key_end]
}

// Returns the eight bytes of a key from `depth` on, padded with zeros.
pub fn window(key: [u8], depth: Size) -> u64 {
  key[depth..].first_items(8).load_le64_padded().swap_bytes()
}

// Leaves out every row, on both sides, whose key has a row that's newer than the cutoff on either.
// Leaving out only the newer rows would get their older versions blamed.
pub fn set_aside_newer_keys(edit source: Digest, edit warehouse: Digest) {
  var keys = Set<List<u8>>()
  source.add_newer_keys(edit keys)
  warehouse.add_newer_keys(edit keys)
  if keys.is_empty() { return }

  source.leave_out(keys)
  warehouse.leave_out(keys)
}

fn Digest.add_newer_keys(self, edit keys: Set<List<u8>>) {
  for block in @blocks {
    for row in block.newer_rows { keys.add(block.key(row)) }
  }
}

fn Digest.leave_out(edit self, keys: Set<List<u8>>) {
  @blocks.parallel_each((_, edit block) => {
    var entries = replace(edit block.entries, [])
    entries.retain(entry => not keys.has(block.key(entry.row)))
    block.entries = entries
  })
}

pub fn Digest.rows_set_aside(self) -> Int {
  @blocks.sum(block => block.rows.size - block.entries.size)
}

pub fn Digest.checksum(self) -> Checksum {
  var total = Checksum {}
  for part in parallel.map(@blocks, block => checksum.fold(block.entries)) { total.merge(part) }
  total
}

// Counts the rows of each day, apart from those that were set aside.
pub fn Digest.rows_by_day(self) -> Map<DayNumber, Int> {
  parallel.fold(
    @blocks.size,
    16,
    Map<DayNumber, Int>(),
    (edit counts, number) => {
      block = @blocks[number]
      for entry in block.entries {
        if block.rows[entry.row].day is some(day) { counts.increment(day) }
      }
    },
    (edit counts, take part) => {
      for day, count in part { counts.get_or_insert(day, 0) += count }
    },
  )
}

pub fn Digest.entries(self) -> List<Entry> {
  var entries = List<Entry>()
  entries.reserve(@blocks.sum(block => block.entries.size))
  for block in @blocks { entries.extend(block.entries) }
  entries
}

pub fn Digest.key(self, entry: Entry) -> [u8] { @blocks[entry.block].key(entry.row) }

// Returns the offset of an entry's row in the export.
pub fn Digest.start(self, entry: Entry) -> Size { @blocks[entry.block].rows[entry.row].start }

pub fn Digest.unreadable_cells(self, column: Size) -> Int {
  @blocks.sum(block => block.unreadable[column])
}
