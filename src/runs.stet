// A tile as runs of equal cells. Its memory grows with its contacts and not with its cells, so a
// whole map can be held this way.
import ./raster { Extent, Raster, Unit }

// The cells of one row, from the column `start` up to but not including `end`.
pub data Run { row: Int, start: Int, end: Int, unit: Unit }

// The runs are in reading order, and each cell is in just one.
pub type PackedTile {
  pub readonly width: Extent,
  pub readonly height: Extent,
  pub readonly runs: List<Run>,
}

pub fn pack(tile: Raster) -> PackedTile {
  var runs = List<Run>()
  for row in 0..tile.height {
    var start = 0
    while start < tile.width {
      run = run_from(tile, start, row)
      runs.push(run)
      start = run.end
    }
  }

  PackedTile { width: tile.width, height: tile.height, runs }
}

fn run_from(tile: Raster, start: Int, row: Int) -> Run {
  unit = tile.unit(start, row)
  var end = start + 1
  while end < tile.width and tile.unit(end, row) == unit { end += 1 }
  Run { row, start, end, unit }
}

// The position in `runs` of the one that has this cell.
pub fn PackedTile.index_at(self, column: Int, row: Int) -> Int {
  require 0 <= column < @width, 0 <= row < @height

  @runs.partition_point(run => run.row < row or run.row == row and run.end <= column)
}

// Unpacks the tile, with `units[index]` in place of each run's own unit.
pub fn PackedTile.paint(self, units: [Unit]) -> Raster {
  require units.size == @runs.size

  var cells = List<Unit>()
  cells.reserve(@width * @height)
  for index, run in @runs { cells.grow_by(run.end - run.start, units[index]) }
  Raster.new(@width, @height, cells)
}
