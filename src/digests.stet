// Reduces each row of an export to its key and its fingerprint, a block of rows on each core.
import parallel
import csv/split
import ./cells
import ./checksum { Checksum, Entry }
import ./exports { Export }
import ./rules { Rules }
import ./values

// Large enough to be worth a core's while, and small enough to stay in its cache.
pub const usual_block_size = 1 << 17

// `start` is an offset in the export, and `key_end` one in the block's `keys`.
data RowFacts { start: Size, key_end: Size }

type Block {
  entries: List<Entry> = [],
  rows: List<RowFacts> = [],
  keys: List<u8> = [],
  unreadable: List<Size>,  // for each column, the number of cells that aren't of its kind
}

pub type Digest { blocks: List<Block> }

pub fn Digest.new(export: Export, rules: Rules, block_size: Size = usual_block_size) -> Digest {
  var bounds: List<Size> = [export.body_start]
  for offset in split.split_offsets(export.text[export.body_start..], block_size) {
    bounds.push(export.body_start + offset)
  }

  bounds.push(export.text.size)
  Digest {
    blocks: parallel.filled_by(bounds.size - 1, number => {
      read_block(export, rules, u32(number), bounds[number], bounds[number + 1])
    }),
  }
}

fn read_block(export: Export, rules: Rules, number: u32, start: Size, end: Size) -> Block {
  text = export.text[start..end]
  grid = cells.scan_table(text, export.dialect.separator, export.width) catch e {
    fail export.flaw(start, e)
  }

  var block = Block { unreadable: List.filled(rules.columns.size, 0) }, form = List<u8>()
  for index, row in grid.rows {
    form.clear()
    for column, position in export.positions {
      cell = export.normal_form(grid.written(text, row, position), column)
      if cell[0] == values.Tag.unreadable.byte { block.unreadable[column] += 1 }
      form.extend(cell)
      if column < rules.key_width { block.keys.extend(cell) }
    }

    block.rows.push(RowFacts { start: start + row.start, key_end: block.keys.size })
    block.entries.push(Entry {
      fingerprint: checksum.fingerprint(form),
      window: window(block.key(index), 0),
      block: number,
      row: u32(index),
    })
  }

  block
}

fn Block.key(self, row: Size) -> [u8] {
  @keys[if row == 0 { 0 } else { @rows[row - 1].key_end }..@rows[row].key_end]
}

// Returns the eight bytes of a key from `depth` on, padded with zeros.
pub fn window(key: [u8], depth: Size) -> u64 {
  key[depth..].first_items(8).load_le64_padded().swap_bytes()
}

pub fn Digest.checksum(self) -> Checksum {
  var total = Checksum {}
  for part in parallel.map(@blocks, block => checksum.fold(block.entries)) { total.merge(part) }
  total
}

pub fn Digest.entries(self) -> List<Entry> {
  var entries = List<Entry>()
  entries.reserve(@blocks.sum(block => block.entries.size))
  for block in @blocks { entries.extend(block.entries) }
  entries
}

pub fn Digest.key(self, entry: Entry) -> [u8] { @blocks[entry.block].key(entry.row) }

// Returns the offset of an entry's row in the export.
pub fn Digest.start(self, entry: Entry) -> Size { @blocks[entry.block].rows[entry.row].start }

pub fn Digest.unreadable_cells(self, column: Size) -> Int {
  @blocks.sum(block => block.unreadable[column])
}
