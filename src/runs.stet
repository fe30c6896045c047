// Reads an export's rows on all cores, without holding it in memory. Each core takes a run of rows,
// and reads it a block at a time into one buffer.
//
// A line feed may be in a quoted cell, so a run can only guess where its first row starts. The
// guess stands if the run before it ends there, and otherwise the run is read again.
import cores
import io
import ./cells
import ./inputs { Input }
import ./sheets { Sheet }

// These only affect speed, and which flaw is named if there are several.
pub data Sizes {
  block: Size where it > 0 = 1 << 17,  // small enough to stay in a core's cache
  blocks_per_run: Size where it > 0 = 32,
}

// How much is read past the end of a block, in the hope that its last row ends there.
const overlap = 1024

// The rows of an export, which begin at `start` and have `width` cells.
pub data Body { input: read Input, start: Size, separator: u8, width: Size }

// The rows from `start` on, up to the first one that ends beyond `limit`.
pub data Run { start: Size, limit: Size, block_size: Size, is_guess: Bool }

// Something that's wrong at an offset in the export.
pub data Flaw { at: Size, message: Text }

// Calls `visit` with each block and its offset, and returns where the run ends. A block ends with
// the first row that passes a multiple of the block size.
pub inline fn Body.each_block<E>(self, run: Run, visit: fn(Sheet, Size) fails E) -> Size {
  var sheet = Sheet(), at = run.start
  while at <= run.limit and at < @input.size {
    @read_block(run, at, edit sheet)
    visit(sheet, at)
    at += sheet.start(sheet.rows)
  }

  at
}

fn Body.read_block(self, run: Run, at: Size, edit sheet: Sheet) {
  least = @start + max(at - @start, 1).round_up(run.block_size) - at
  var extra = min(overlap, run.block_size)
  loop {
    size = min(least + extra, @input.size - at)
    sheet.write(0, size, (edit room) => @input.read(at, edit room))
    is_whole = sheet.scan(size, least, at + size == @input.size, @separator, @width) catch e {
      fail Flaw { at: at + e.at, message: e.flaw.message }
    }

    if is_whole { return }

    // After a wrong guess, all the rest of the export can seem to be in quotes.
    if run.is_guess and extra > 4 * run.block_size {
      fail Flaw { at, message: "the row is too long for a guess" }
    }

    extra *= 4
  }
}

// Returns where the first row to end beyond `offset` ends if the next line feed isn't in quotes,
// and where it ends if that one is.
fn Body.guesses(self, offset: Size, block_size: Size) -> List<Size> {
  for size in [overlap, 4 * block_size] {
    text = @input.bytes(offset, size)
    feed = text.find('\n') else continue
    other = cells.row_end(concat(["\"", text[feed + 1..]]), 0)
    return if other is some(end) {
      [offset + feed + 1, offset + feed + end]
    } else {
      [offset + feed + 1]
    }
  }

  []
}

// Returns what `read` makes of each run, in order. `read` also returns where its run ended.
pub fn Body.map<R: Copy + Owned>(
  self,
  sizes: Sizes,
  read: concurrent fn(Run) -> (R, Size) fails Flaw | io.Error,
) -> List<R> {
  run_size = sizes.block * sizes.blocks_per_run
  offsets =
    List.filled_by((@input.size - @start).ceil_div(run_size), number => @start + number * run_size)
  guessed = cores.map(offsets, offset => {
    starts: List<Size> = if offset == @start { [offset] } else { @guesses(offset, sizes.block) }
    for start in starts {
      run = Run { start, limit: offset + run_size, block_size: sizes.block, is_guess: true }
      (made, end) = read(run) catch Flaw(_) { continue }
      return Guess { start, end, made }
    }

    none
  })

  var results = List<R>(), at = @start, limit = @start
  for guess in take guessed {
    limit += run_size
    match take guess {
      some(Guess { start, end, made }) if start == at => {
        at = end
        results.push(made)
      }
      else => if at <= limit {
        (made, end) = read(Run { start: at, limit, block_size: sizes.block, is_guess: false })
        at = end
        results.push(made)
      }
    }
  }

  results
}

data Guess<R> { start: Size, end: Size, made: R }
