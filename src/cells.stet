// The plain scanner, which finds the cells of CSV text (RFC 4180) without copying them.
//
// It checks the faster scanner in sheets.stet: a witness reads each blamed row again with it, and
// the tests compare the two. So they share no scanning code, or one slip would be in both. It also
// reads the header, and any text that the faster one can't take.
import masks

pub table Flaw   | message: Str {
  stray_quote    | "a quote has to be doubled, inside a quoted cell"
  unclosed_quote | "a quoted cell is never closed"
  stray_return   | "a carriage return has to be before a line feed, or in a quoted cell"
  too_few_cells  | "the row has fewer cells than the header"
  too_many_cells | "the row has more cells than the header"
}

pub data Malformed { at: Size, flaw: Flaw }

// `first_cell` is an index into the grid's `ends`.
pub data Row { start: Size, first_cell: Size, width: Size }

// `ends` has the offset just past each cell of the text.
pub type Grid { ends: List<Size> = [], pub readonly rows: List<Row> = [] }

// Returns where a cell starts and ends in the text, with its quotes.
pub inline fn Grid.span(self, row: Row, column: Size) -> (Size, Size) {
  cell = row.first_cell + column
  (if column == 0 { row.start } else { @ends[cell - 1] + 1 }, @ends[cell])
}

pub fn Grid.written(self, text: [u8], row: Row, column: Size) -> [u8] {
  from text

  (start, end) = @span(row, column)
  text[start..end]
}

pub fn unquoted(written: [u8]) -> List<u8> {
  if written.starts_with("\"") {
    written[1..written.size - 1].replace("\"\"", "\"")
  } else {
    written
  }
}

// What one stretch of 64 bytes leaves for the next. `in_quotes` is all ones or all zeros, and the
// others are the top bits of the masks with those names.
type Carry { in_quotes: u64 = 0, ends: u64 = 1, closes: u64 = 0, returns: u64 = 0 }

// Sets each bit that has an odd number of set bits at or below it. sheets.stet has its own
// version, on purpose.
inline fn running_parity(bits: u64) -> u64 {
  claim every k in 0..64 {
    has_bit(result, k) == (has_bit(result, k - 1) != has_bit(bits, k))
  }

  var parity = bits
  for step in 0..6 { parity ^= parity <<% (1 << step) }
  parity
}

// Returns a mask of the bytes that end a cell, and one of those that also end a row.
inline fn Carry.find_ends(edit self, bytes: [u8], at: Size, separator: u8) -> (u64, u64) {
  require bytes.size == 64

  quotes = masks.bitmask_x64(k => bytes[k] == '"')
  in_quotes = running_parity(quotes) ^ @in_quotes
  feeds = masks.bitmask_x64(k => bytes[k] == '\n') & ~in_quotes
  returns = masks.bitmask_x64(k => bytes[k] == '\r') & ~in_quotes
  ends = feeds | (masks.bitmask_x64(k => bytes[k] == separator) & ~in_quotes)

  // A doubled quote counts as closing the cell and opening it again.
  (opens, closes) = (quotes & in_quotes, quotes & ~in_quotes)
  after_end = (ends <<% 1) | @ends
  after_close = (closes <<% 1) | @closes
  stray_quotes = (opens & ~(after_end | after_close)) | (after_close & ~(ends | returns | opens))
  stray_returns = ((returns <<% 1) | @returns) & ~feeds
  if (stray_quotes | stray_returns) != 0 {
    first = masks.first_set_bit(stray_quotes | stray_returns)
    is_quote = first == masks.first_set_bit(stray_quotes)
    fail Malformed { at: at + first, flaw: if is_quote { :stray_quote } else { :stray_return } }
  }

  self = Carry {
    in_quotes: 0 -% (in_quotes >> 63),
    ends: ends >> 63,
    closes: closes >> 63,
    returns: returns >> 63,
  }

  (ends, feeds)
}

// Splits text that starts at the start of a row. A blank line is a row with one empty cell.
pub simd fn scan(text: [u8], separator: u8) -> Grid {
  var grid = Grid {}, carry = Carry {}, start: Size = 0, first_cell: Size = 0

  // The last stretch is padded with line feeds, and the first of them ends an unfinished row.
  whole = text.size.round_down(64)
  var last = [u8('\n'); 64]
  last[..text.size - whole].copy_from(text[whole..])
  last_size = text.size - whole + Int(not text.is_empty() and not text.ends_with("\n"))
  last_mask = if last_size == 64 { u64.max_value() } else { (u64(1) << last_size) - 1 }

  for at in 0..=whole by 64 {
    bytes = if at < whole { text[at..at + 64] } else { last[..] }
    wanted = if at < whole { u64.max_value() } else { last_mask }
    (all_ends, all_feeds) = carry.find_ends(bytes, at, separator)

    cells_before = grid.ends.size
    var ends = all_ends & wanted, feeds = all_feeds & wanted
    while ends != 0 {
      grid.ends.push(at + masks.first_set_bit(ends))
      ends = masks.clear_first_set_bit(ends)
    }

    while feeds != 0 {
      end = at + masks.first_set_bit(feeds)
      next_cell = cells_before + (all_ends & (feeds ^ (feeds - 1))).count_ones()
      if end > start and text[end - 1] == '\r' { grid.ends[next_cell - 1] = end - 1 }
      grid.rows.push(Row { start, first_cell, width: next_cell - first_cell })
      (start, first_cell) = (end + 1, next_cell)
      feeds = masks.clear_first_set_bit(feeds)
    }
  }

  if carry.in_quotes != 0 { fail Malformed { at: start, flaw: :unclosed_quote } }
  grid
}

// Like `scan`, but every row must have `width` cells. Blank lines are dropped, unless the table has
// one column, where they're rows.
pub fn scan_table(text: [u8], separator: u8, width: Size) -> Grid {
  var grid = scan(text, separator)
  if grid.rows.all(row => row.width == width) { return grid }

  grid.rows =
    grid.rows.filter(row => row.width > 1 or width == 1 or grid.ends[row.first_cell] > row.start)
  if grid.rows.first_where(row => row.width != width) is some(row) {
    flaw = if row.width < width { Flaw.too_few_cells } else { Flaw.too_many_cells }
    fail Malformed { at: row.start, flaw }
  }

  grid
}

// Fails if no more text could make this well formed. After a stray quote no row may ever seem to
// end, so call it before reading on.
pub fn check_unfinished(text: [u8], separator: u8) {
  _ = scan(text, separator) catch Malformed { flaw: :unclosed_quote, .. } {}
}

const quote_or_feed = ascii_set("\"\n")

simd fn count_quotes(text: [u8]) -> Size { text.count(byte => byte == '"') }

// Returns the offset after the first line feed from `least` on that isn't in quotes.
pub fn row_end(text: [u8], least: Size) -> Size? {
  var at = min(least, text.size), in_quotes = count_quotes(text[..at]) % 2 == 1
  while text[at..].find_in(quote_or_feed) is some(distance) {
    at += distance + 1
    if text[at - 1] == '"' { in_quotes = not in_quotes } else if not in_quotes { return at }
  }

  none
}
