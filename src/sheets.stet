// A buffer of CSV text, and where its cells are. It's reused from one block of rows to the next.
//
// Well-formed rows that all end the same way are scanned with vectors, 4 KB at a time. Anything
// else is left to `cells.scan_table`, which also says what's wrong with it.
import masks
import ./cells

// Vectors are read whole, so the buffer goes on for this many bytes after the text.
pub const margin = 136

// The words of 64 bytes that are scanned together.
const group = 64

// Row r has `stride` marks, from `marks[r * stride]` on. Each of the first is where a cell starts,
// and a cell ends one byte before the next mark.
pub type Sheet {
  pub readonly bytes: List<u8> = [],
  pub readonly marks: List<Size> = [0],
  pub readonly starts: List<Size> = [0],  // of each row, and then the end of the text
  pub readonly stride: Size = 0,
  pub readonly rows: Size = 0,
  pub readonly has_quotes: Bool = false,
  pub readonly has_escapes: Bool = false,      // a cell may hold a quote, or the byte 0 or 1
  pub readonly has_extra_lines: Bool = false,  // there may be blank lines, or quoted line feeds
}

pub fn Sheet.new() -> Sheet { Sheet {} }

// Has `fill` write `size` bytes of the text, from `at` on.
pub inline fn Sheet.write<E>(edit self, at: Size, size: Size, fill: fn(edit [u8]) fails E) {
  @bytes.grow_to(at + size + margin, 0)
  fill(edit @bytes[at..at + size])
}

pub inline fn Sheet.start(self, row: Size) -> Size { @starts[row] }

// Returns a cell with its quotes.
pub inline fn Sheet.written(self, row: Size, position: Size) -> [u8] {
  @bytes[@marks[row * @stride + position]..@marks[row * @stride + position + 1] - 1]
}

// The most rows whose cells are handled together. A u64 has a bit for each.
pub const batch_rows = 64

pub type RowCount = Int where 0 <= it <= batch_rows

// One column's cells in `count` rows, whose marks are `stride` apart.
pub data Strip {
  text: [u8],
  marks: [Size],
  stride: Size,
  count: RowCount,
  has_quotes: Bool,
  has_escapes: Bool,
}

pub inline fn Sheet.strip(self, first: Size, count: Size, position: Size) -> Strip {
  marks = @marks[first * @stride + position..]
  Strip {
    text: @bytes,
    marks,
    stride: @stride,
    count,
    has_quotes: @has_quotes,
    has_escapes: @has_escapes,
  }
}

// Returns a mask of the first `count` bits, or of all 64.
pub inline fn low_bits(count: Size) -> u64 {
  claim every bit in 0..64 { has_bit(result, bit) == (bit < count) }

  if count < 64 { (u64(1) << count) - 1 } else { u64.max_value() }
}

// Visits the first `count` rows, four in each pass of its loop.
pub inline fn for_rows(count: RowCount, visit: fn(masks.Lane64)) {
  for four in 0..count / 4 {
    visit(four * 4)
    visit(four * 4 + 1)
    visit(four * 4 + 2)
    visit(four * 4 + 3)
  }

  for row in count / 4 * 4..count { visit(row) }
}

pub inline fn for_each_row<E>(mask: u64, visit: fn(masks.Lane64) fails E) {
  var left = mask
  while left != 0 {
    visit(masks.first_set_bit(left))
    left = masks.clear_first_set_bit(left)
  }
}

pub inline fn Strip.all(self) -> u64 { low_bits(@count) }

// Returns where a cell starts and ends, with its quotes.
pub inline fn Strip.span(self, row: Size) -> (Size, Size) {
  pair = @marks[row * @stride..row * @stride + 2]
  (pair[0], pair[1] - 1)
}

// Returns the start and the size of what's inside a cell's quotes, if it has any.
pub inline fn Strip.contents(self, row: Size) -> (Size, Size) {
  (start, end) = @span(row)
  quote = Int(@text[start] == '"')
  (start + quote, end - start - 2 * quote)
}

// Where a cell starts in the text, and its size with any quotes.
pub spec fn Strip.start_of(self, row: Int) -> Int { @marks.get(row * @stride) else 0 }

pub spec fn Strip.size_of(self, row: Int) -> Int {
  (@marks.get(row * @stride + 1) else 0) - 1 - @start_of(row)
}

pub spec fn Strip.is_quoted(self, row: Int) -> Bool { @text.get(@start_of(row)) == '"' }

pub spec fn Strip.is_written_as(self, row: Int, wanted: [u8]) -> Bool {
  @size_of(row) == wanted.size and appears_at(@text, wanted, @start_of(row))
}

// Returns a mask of the cells, among those in `likely`, that are written just as `wanted` is.
pub inline fn Strip.cells_equal_to(self, wanted: [u8], likely: u64) -> u64 {
  claim every row in 0..batch_rows {
    has_bit(result, row) == (has_bit(likely, row) and @is_written_as(row, wanted))
  }

  var equal: u64 = 0, left = likely
  start = wanted.first_items(8)
  (head, mask) = (start.load_le64_padded(), low_bits(8 * start.size))
  while left != 0 {
    invariant every row in 0..batch_rows {
      begins_well = @size_of(row) == wanted.size and appears_at(@text, start, @start_of(row))
      has_bit(equal, row) == (has_bit(likely, row) and not has_bit(left, row) and begins_well)
        and (has_bit(likely, row) or not has_bit(left, row))
    }

    row = masks.first_set_bit(left)
    pair = @marks[row * @stride..row * @stride + 2]
    is_equal = are_alike(@text.load_le64(pair[0]) & mask, head, pair[1] - pair[0], wanted.size + 1)
    proof masked_word_has_bytes(@text, pair[0], start)
    equal = with_bit(equal, row, is_equal)
    left = masks.clear_first_set_bit(left)
  }

  if wanted.size <= 8 { return equal }

  (left, equal) = (equal, 0)
  while left != 0 {
    invariant every row in 0..batch_rows {
      has_bit(equal, row)
          == (has_bit(likely, row) and not has_bit(left, row) and @is_written_as(row, wanted))
        and (not has_bit(left, row) or (has_bit(likely, row) and @size_of(row) == wanted.size))
    }

    row = masks.first_set_bit(left)
    equal = with_bit(equal, row, @text[@span(row).0..].starts_with(wanted))
    left = masks.clear_first_set_bit(left)
  }

  equal
}

// Makes two comparisons without a branch.
inline fn are_alike(word: u64, other_word: u64, size: Int, other_size: Int) -> Bool {
  claim result == (word == other_word and size == other_size)

  ((word ^ other_word) | (u64.wrap(size) ^ u64.wrap(other_size))) == 0
}

pub inline fn with_bit(mask: u64, bit: masks.Lane64, is_set: Bool) -> u64 {
  claim every k in 0..64 {
    has_bit(result, k) == (has_bit(mask, k) or (is_set and k == bit))
  }

  mask | (u64(Int(is_set)) << bit)
}

proof fn masked_word_has_bytes(text: [u8], at: Int, wanted: [u8]) {
  require 0 <= at <= text.size - 8, wanted.size <= 8

  spec word = text.load_le64(at) & low_bits(8 * wanted.size)
  claim (word == wanted.load_le64_padded()) == appears_at(text, wanted, at)
}

// A cell's size without its quotes, or 255 if it's at least that.
pub type ShortSizes = [u8; batch_rows]

// Says that the sizes are right for the cells that aren't quoted.
pub spec fn Strip.has_sizes(self, sizes: ShortSizes) -> Bool {
  every row in 0..@count {
    @is_quoted(row) or sizes[row] == min(max(@size_of(row), 0), 255)
  }
}

pub inline fn shortened(sizes: [Int; batch_rows]) -> ShortSizes {
  claim every row in 0..batch_rows { result[row] == sizes[row].clamp(0, 255) }

  var short = [u8(0); batch_rows]
  for row in 0..batch_rows { short[row] = u8(sizes[row].clamp(0, 255)) }
  short
}

// Copies the first n bytes of each cell, side by side, and returns the cells' sizes. It only looks
// inside quotes if `may_be_quoted`.
pub inline fn Strip.gather<n>(self, may_be_quoted: Bool, edit heads: [u8]) -> ShortSizes {
  require heads.size == n * batch_rows
  claim @has_sizes(result)

  var sizes = [0; batch_rows]
  (text, marks, stride) = (@text, @marks, @stride)
  var cell: Int = 0
  spec var done = 0
  if may_be_quoted {
    for_rows(@count, row => {
      invariant cell == done * stride
      invariant every at in 0..min(done, batch_rows) {
        @is_quoted(at) or sizes[at] == @size_of(at) + 1
      }

      pair = marks[cell..cell + 2]
      bytes = text[pair[0]..pair[0] + n + 1]
      quote = Int(bytes[0] == '"')
      sizes[row] = pair[1] - pair[0] - 2 * quote
      for k in 0..n { heads[row * n + k] = bytes[quote + k] }
      cell += stride
      spec done += 1
    })
  } else {
    for_rows(@count, row => {
      invariant cell == done * stride
      invariant every at in 0..min(done, batch_rows) {
        @is_quoted(at) or sizes[at] == @size_of(at) + 1
      }

      pair = marks[cell..cell + 2]
      bytes = text[pair[0]..pair[0] + n]
      sizes[row] = pair[1] - pair[0]
      for k in 0..n { heads[row * n + k] = bytes[k] }
      cell += stride
      spec done += 1
    })
  }

  for row in 0..batch_rows { sizes[row] -= 1 }
  shortened(sizes)
}

// Finds the rows in the first `size` bytes, up to the first one that ends beyond `least`. If none
// does, it takes them all if `is_last`, and otherwise returns false. An export's last row has to be
// given its line feed.
pub fn Sheet.scan(
  edit self,
  size: Size,
  least: Size,
  is_last: Bool,
  separator: u8,
  width: Size,
) -> Bool {
  padded = size.round_up(64)
  @bytes[size..padded].fill(separator)
  seen = find_marks(@bytes[..padded], separator, edit @marks)
  if @take_rows(seen, least, width) { return true }

  end = cells.row_end(@bytes[..size], least)
    else if is_last {
      size
    } else {
      if seen.has_flaws { cells.check_unfinished(@bytes[..size], separator) }
      return false
    }

  grid = cells.scan_table(@bytes[..end], separator, width)
  @marks.clear()
  for row in grid.rows {
    @marks.push(row.start)
    for position in 0..width { @marks.push(grid.span(row, position).1 + 1) }
  }

  @starts = grid.rows.map(row => row.start) + [end]
  (@stride, @rows) = (width + 1, grid.rows.size)
  (@has_quotes, @has_escapes, @has_extra_lines) = (true, true, true)
  true
}

// Returns false unless each row has `width` cells, and one of them ends beyond `least`.
fn Sheet.take_rows(edit self, seen: Seen, least: Size, width: Size) -> Bool {
  stride = width + Int(seen.has_returns)
  if seen.has_flaws or seen.feeds * stride > seen.ends { return false }

  // If every feed is at the end of a row, then none is inside one.
  @starts.grow_to(seen.feeds + 1, 0)
  edit starts = @starts[..seen.feeds + 1]
  starts[0] = 0
  for row in 1..=seen.feeds {
    starts[row] = @marks[row * stride]
    if @bytes[starts[row] - 1] != '\n' { return false }
  }

  if seen.has_returns and starts[1..].any(end => @bytes[end - 2] != '\r') { return false }

  rows = starts.partition_point(end => end <= least)
  if rows > seen.feeds { return false }

  (@stride, @rows) = (stride, rows)
  @has_quotes = seen.has_quotes
  (@has_escapes, @has_extra_lines) = (seen.has_escapes, seen.has_quoted_feeds)
  true
}

// `ends` counts the separators, carriage returns and line feeds that aren't in quotes.
data Seen {
  ends: Size,
  feeds: Size,
  has_flaws: Bool,
  has_returns: Bool,
  has_quotes: Bool,
  has_escapes: Bool,
  has_quoted_feeds: Bool,
}

// Sets each bit that has an odd number of set bits at or below it. cells.stet has its own version,
// since that scanner checks this one.
inline fn running_parity(bits: u64) -> u64 {
  claim every k in 0..64 {
    has_bit(result, k) == (has_bit(result, k - 1) != has_bit(bits, k))
  }

  a = bits ^ (bits <<% 1)
  b = a ^ (a <<% 2)
  c = b ^ (b <<% 4)
  d = c ^ (c <<% 8)
  e = d ^ (d <<% 16)
  e ^ (e <<% 32)
}

// Sets `marks[1..]` to the offset after each end. Masks have a bit for each byte of a word, and
// most of the work is done on eight words' masks at once.
simd fn find_marks(text: [u8], separator: u8, edit marks: List<Size>) -> Seen {
  var quotes = [u64(0); group], feeds = [u64(0); group], returns = [u64(0); group]
  var separators = [u64(0); group], quotes_before = [u64(0); group], eights = [u64(0); group]
  var counts = [u64(0); group], rests = [u64(0); group]

  // These begin with the mask of the word before the group.
  var ends = [u64(0); group + 1], closes = [u64(0); group + 1], breaks = [u64(0); group + 1]
  ends[group] = 1 << 63

  var lowest = [u8(255); 64], quote_count: u64 = 0, end_count: Size = 0, feed_count: u64 = 0
  var flaws: u64 = 0, any_returns: u64 = 0, doubled: u64 = 0, quoted_feeds: u64 = 0
  marks.grow_to(1, 0)
  marks[0] = 0
  for start in 0..text.size by group * 64 {
    words = min((text.size - start) / 64, group)
    for word in 0..words {
      bytes = text[start + word * 64..][..64]
      found = masks.bitmask_x64(k => bytes[k] == '"')
      quotes[word] = found
      quotes_before[word] = quote_count
      quote_count = quote_count +% u64(found.count_ones())
      feeds[word] = masks.bitmask_x64(k => bytes[k] == '\n')
      returns[word] = masks.bitmask_x64(k => bytes[k] == '\r')
      separators[word] = masks.bitmask_x64(k => bytes[k] == separator)
      for k in 0..64 { lowest[k] = min(lowest[k], bytes[k]) }
    }

    for word in words..group {
      (quotes[word], feeds[word], returns[word], separators[word]) = (0, 0, 0, 1)
      quotes_before[word] = 0
    }

    (ends[0], closes[0], breaks[0]) = (ends[group], closes[group], breaks[group])
    var group_feeds: u64 = 0
    for k in 0..group {
      in_quotes = running_parity(quotes[k]) ^ (0 -% (quotes_before[k] & 1))
      quoted_feeds |= feeds[k] & in_quotes
      feeds[k] &= ~in_quotes
      breaks[k + 1] = returns[k] & ~in_quotes
      ends[k + 1] = feeds[k] | ((separators[k] | returns[k]) & ~in_quotes)
      closes[k + 1] = quotes[k] & ~in_quotes
      group_feeds = group_feeds +% u64(feeds[k].count_ones())
    }

    feed_count += group_feeds
    for k in 0..group {
      // A doubled quote counts as closing the cell and opening it again.
      opens = quotes[k] & ~closes[k + 1]
      after_end = (ends[k + 1] <<% 1) | (ends[k] >> 63)
      after_close = (closes[k + 1] <<% 1) | (closes[k] >> 63)
      after_return = (breaks[k + 1] <<% 1) | (breaks[k] >> 63)
      flaws |= (opens & ~(after_end | after_close)) | (after_close & ~(ends[k + 1] | opens))
      flaws |= after_return & ~feeds[k]
      doubled |= opens & after_close
      any_returns |= breaks[k + 1]
    }

    // The positions of each word's first eight ends, a byte for each.
    for first in 0..group by 8 {
      var rest = [u64(0); 8], packed = [u64(0); 8]
      for k in 0..8 { rest[k] = ends[first + k + 1] }
      for k in 0..8 { counts[first + k] = u64(rest[k].count_ones()) }
      for place in 0..8 {
        for k in 0..8 {
          packed[k] |= u64((rest[k] ^ (rest[k] -% 1)).count_ones()) <<% (place * 8)
          rest[k] &= rest[k] -% 1
        }
      }

      for k in 0..8 { (eights[first + k], rests[first + k]) = (packed[k], rest[k]) }
    }

    marks.grow_to(end_count + 1 + words * 64 + 8, 0)
    for word in 0..words {
      at = start + word * 64
      edit next = marks[end_count + 1..][..8]
      for k in 0..8 { next[k] = at + Int((eights[word] >> (k * 8)) & 0xff) }

      var rest = rests[word], slot = end_count + 9
      while rest != 0 {
        marks[slot] = at + masks.first_set_bit(rest) + 1
        slot += 1
        rest = masks.clear_first_set_bit(rest)
      }

      end_count += Int(counts[word])
    }
  }

  Seen {
    ends: end_count,
    feeds: Int(feed_count),
    has_flaws: flaws != 0,
    has_returns: any_returns != 0,
    has_quotes: quote_count != 0,
    has_escapes: doubled != 0 or masks.bitmask_x64(k => lowest[k] <= 1) != 0,
    has_quoted_feeds: quoted_feeds != 0,
  }
}
