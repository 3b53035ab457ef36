import random
import ./samples { random_map, text_of }

test "a run ends where the unit changes, or the row does" {
  tile = pack(raster.parse("1 1 2\n2 2 2"))
  expect tile.runs == [
    Run { row: 0, start: 0, end: 2, unit: 1 },
    Run { row: 0, start: 2, end: 3, unit: 2 },
    Run { row: 1, start: 0, end: 3, unit: 2 },
  ]

  expect tile.paint([7, 8, 9]) == raster.parse("7 7 8\n9 9 9")
}

test "packing loses nothing, and each cell's run can be found" (seed: u64) {
  var rng = random.new(seed)
  cells = random_map(edit rng)
  original = raster.parse(text_of(cells))
  tile = pack(original)
  expect tile.paint(tile.runs.map(run => run.unit)) == original
  for row, units in cells {
    for column, unit in units {
      run = tile.runs[tile.index_at(column, row)]
      expect run.row == row and run.start <= column < run.end and run.unit == unit
    }
  }
}
