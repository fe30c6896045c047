import random
import csv/split

// The plain version cuts the whole text with the library, and scans each block by itself.
fn plain_cells(text: [u8], block_size: Size) -> List<(Size, List<u8>)> {
  var found = List<(Size, List<u8>)>(), start: Size = 0
  for end in split.split_offsets(text, block_size) + [text.size] {
    block = text[start..end]
    grid = cells.scan_table(block, ',', 2) catch e {
      fail Flaw { at: start + e.at, message: e.flaw.message }
    }

    for row in grid.rows { found.push((start + row.start, grid.written(block, row, 1))) }
    start = end
  }

  found
}

fn cells_in_runs(text: [u8], sizes: Sizes) -> List<(Size, List<u8>)> {
  input = Input.of(concat(["a,b\n", text]))
  body = Body { input, start: 4, separator: ',', width: 2 }
  body
    .map(sizes, run => {
      var found = List<(Size, List<u8>)>()
      end = body.each_block(run, (sheet, at) => {
        for row in 0..sheet.rows {
          found.push((at + sheet.start(row) - 4, sheet.written(row, 1)))
        }
      })

      (found, end)
    })
    .flatten()
}

test "runs have the plain version's rows, or its flaw" (seed: Int, block: u8, blocks_per_run: u8) {
  // Some cells hold what looks like rows, so that a wrong guess can get a long way.
  good = [
    "1,a\n",
    "2,\"\"\r\n",
    "\n",
    "3,\"x\n4,y\n5,z\"\n",
    "\",\n\",\",\n\"\n",
    "6,{"x".repeat(90)}\n",
  ]
  bad = ["7\n", "8,a,b\n", "9,a\"b\n", "9,\"", "\r", "0,last"]
  var rng = random.new(seed), text = ""
  for _ in 0..rng.below(40) {
    text.add(if rng.chance(0.04) { bad[rng.below(bad.size)] } else { good[rng.below(good.size)] })
  }

  sizes = Sizes { block: 1 + block % 50, blocks_per_run: 1 + blocks_per_run % 4 }
  expected = plain_cells(text, sizes.block) catch flaw {
    _ = cells_in_runs(text, sizes) catch Flaw(found) {
      expect found == Flaw { ..flaw, at: flaw.at + 4 }
      return
    }

    panic("the flaw wasn't found")
  }

  expect cells_in_runs(text, sizes) == expected
}

test "a run that starts in a quoted cell has the right start among its guesses" {
  input = Input.of("1,\"a\nb\"\n2,\"c\"\n3,d\n".bytes)
  body = Body { input, start: 0, separator: ',', width: 2 }
  expect body.guesses(3, 100) == [5, 8] and body.guesses(11, 100) == [14]
}
