// A tile as runs of equal cells. Its memory grows with its contacts and not with its cells, so a
// whole map can be held this way.
import ./frame { Tile, TileSize }
import ./raster { Extent, Raster, Unit }

// The cells of one row, from the column `start` up to but not including `end`.
pub data Run { row: Int, start: Int, end: Int, unit: Unit }

pub type PackedTile {
  pub readonly width: Extent,
  pub readonly height: Extent,
  pub readonly runs: List<Run>,
}
  // The runs are in reading order, and each cell is in just one.
  claim leads_up_to(@runs, @width, 0, @height)

pub PackedTile is Tile {
  fn size(self) -> TileSize {
    claim result.width == @width and result.height == @height

    TileSize { width: @width, height: @height }
  }
}

pub fn pack(tile: Raster) -> PackedTile {
  claim result.width == tile.width and result.height == tile.height
  claim every run in result.runs { is_run_of(tile, run) }

  var runs = List<Run>()
  for row in 0..tile.height {
    invariant leads_up_to(runs, tile.width, 0, row) and every run in runs { is_run_of(tile, run) }

    var start = 0
    while start < tile.width {
      invariant if start < tile.width {
        leads_up_to(runs, tile.width, start, row)
      } else {
        leads_up_to(runs, tile.width, 0, row + 1)
      }

      invariant if 0 < start < tile.width { runs[runs.size - 1].unit != tile.unit(start, row) }

      run = run_from(tile, start, row)
      runs.push(run)
      start = run.end
    }
  }

  PackedTile { width: tile.width, height: tile.height, runs }
}

fn run_from(tile: Raster, start: Int, row: Int) -> Run {
  claim result.row == row and result.start == start and is_run_of(tile, result)
  claim result.end == tile.width or tile.unit(result.end, row) != result.unit

  unit = tile.unit(start, row)
  var end = start + 1
  while end < tile.width and tile.unit(end, row) == unit { end += 1 }
  Run { row, start, end, unit }
}

// The position in `runs` of the one that has this cell.
pub fn PackedTile.index_at(self, column: Int, row: Int) -> Int {
  require 0 <= column < @width, 0 <= row < @height
  claim 0 <= result < @runs.size and has_cell(@runs[result], column, row)

  @runs.partition_point(run => run.row < row or run.row == row and run.end <= column)
}

// Unpacks the tile, with `units[index]` in place of each run's own unit.
pub fn PackedTile.paint(self, units: [Unit]) -> Raster {
  require units.size == @runs.size
  claim result.width == @width and result.height == @height
  claim every index, run in @runs {
    every column in run.start..run.end { result.unit(column, run.row) == units[index] }
  }

  var cells = List<Unit>()
  cells.reserve(@width * @height)
  for index, run in @runs {
    invariant cells.size
      == if index == 0 { 0 } else { @runs[index - 1].row * @width + @runs[index - 1].end }
    invariant every earlier, done in @runs[..index] {
      every column in done.start..done.end {
        0 <= done.row * @width + column < cells.size
          and cells[done.row * @width + column] == units[earlier]
      }
    }

    cells.grow_by(run.end - run.start, units[index])
  }

  Raster.new(@width, @height, cells)
}

pub spec fn has_cell(run: Run, column: Int, row: Int) -> Bool {
  run.row == row and run.start <= column < run.end
}

// Whether the run's cells are in the tile, and all have its unit there.
pub spec fn is_run_of(tile: Raster, run: Run) -> Bool {
  0 <= run.row < tile.height
    and 0 <= run.start < run.end <= tile.width
    and every column in run.start..run.end { tile.unit(column, run.row) == run.unit }
}

// Whether the runs take up all the cells before this one in reading order, and no others. Two that
// meet in a row have different units.
pub spec fn leads_up_to(runs: [Run], width: Int, column: Int, row: Int) -> Bool {
  (every run in runs {
    0 <= run.row and 0 <= run.start < run.end <= width and ends_before(run, column, row)
  })
    and (every later in 0..runs.size {
      every earlier in 0..later {
        ends_before(runs[earlier], runs[later].start, runs[later].row)
      }
    })
    and (every at in 0..runs.size { comes_next(runs, at, width, runs[at].start, runs[at].row) })
    and (every at in 1..runs.size { runs[at].start == 0 or runs[at].unit != runs[at - 1].unit })
    and comes_next(runs, runs.size, width, column, row)
}

spec fn ends_before(run: Run, column: Int, row: Int) -> Bool {
  run.row < row or run.row == row and run.end <= column
}

// Whether this is the first cell after that many runs.
spec fn comes_next(runs: [Run], count: Int, width: Int, column: Int, row: Int) -> Bool {
  last = runs.get(count - 1) else return column == 0 and row == 0
  if last.end == width {
    column == 0 and row == last.row + 1
  } else {
    column == last.end and row == last.row
  }
}
