// The whole map as packed tiles, with a number for each run, and the cells that the tiles share.
import ./frame { Frame, TileSize }
import ./geometry { Point }
import ./grid { Grid, Place }
import ./raster { Unit }
import ./runs { PackedTile }

// A cell as one tile shows it, by that tile's own column and row.
pub data Cell { place: Place, column: Int, row: Int }

// The runs are numbered from 0, tile by tile in the grid's order.
pub type Sheet {
  pub readonly layout: Grid,
  pub readonly run_count: Size,
  frame: Frame,
  tiles: List<PackedTile>,
  first_runs: List<Int>,
}

// Fails unless the tiles line up.
pub fn Sheet.new(take layout: Grid, take tiles: List<PackedTile>) -> Sheet {
  frame = Frame.new(layout, tiles.map(tile => TileSize { width: tile.width, height: tile.height }))
  var first_runs = List<Int>(), run_count = 0
  for tile in tiles {
    first_runs.push(run_count)
    run_count += tile.runs.size
  }

  Sheet { layout, run_count, frame, tiles, first_runs }
}

pub fn Sheet.tile(self, place: Place) -> read PackedTile { @tiles[@layout.index_of(place)] }

// The number of the tile's first run.
pub fn Sheet.first_run(self, place: Place) -> Int { @first_runs[@layout.index_of(place)] }

// The number of the run that has this cell.
pub fn Sheet.run_at(self, cell: Cell) -> Int {
  @first_run(cell.place) + @tile(cell.place).index_at(cell.column, cell.row)
}

pub fn Sheet.unit_at(self, cell: Cell) -> Unit {
  tile = @tile(cell.place)
  tile.runs[tile.index_at(cell.column, cell.row)].unit
}

// The cell's center.
pub fn Sheet.on_map(self, cell: Cell) -> Point {
  @frame.on_map(cell.place, Point { x: 2 * cell.column, y: 2 * cell.row })
}

// Returns the same cell in the first tile that reads it as this one does. That's the one that
// counts it.
pub fn Sheet.first_reading(self, cell: Cell) -> Cell {
  unit = @unit_at(cell)

  // At a corner, the tiles to the northwest and the northeast have the cell too.
  if @to_north(cell) is some(north) {
    if @to_west(north) is some(northwest) and @unit_at(northwest) == unit { return northwest }
    if @unit_at(north) == unit { return north }
    if @to_east(north) is some(northeast) and @unit_at(northeast) == unit { return northeast }
  }

  if @to_west(cell) is some(west) and @unit_at(west) == unit { return west }
  cell
}

// Whether an earlier tile shows the side between these two cells, and reads both of them alike.
pub fn Sheet.is_repeated_side(self, a: Cell, b: Cell) -> Bool {
  @reads_alike(@to_north(a), a) and @reads_alike(@to_north(b), b)
    or @reads_alike(@to_west(a), a) and @reads_alike(@to_west(b), b)
}

fn Sheet.reads_alike(self, other: Cell?, cell: Cell) -> Bool {
  other is some(shared) and @unit_at(shared) == @unit_at(cell)
}

// The cells that an earlier tile may have too, which are those of the first row and column.
pub fn Sheet.leading_cells(self, place: Place) -> List<Cell> {
  tile = @tile(place)
  List.filled_by(tile.width, column => Cell { place, column, row: 0 })
    + List.filled_by(tile.height - 1, above => Cell { place, column: 0, row: above + 1 })
}

// Each of these three returns the same cell in the neighboring tile, if that tile has it.
fn Sheet.to_north(self, cell: Cell) -> Cell? {
  if cell.row > 0 or cell.place.row == 0 { return none }
  place = Place { ..cell.place, row: cell.place.row - 1 }
  Cell { ..cell, place, row: @tile(place).height - 1 }
}

fn Sheet.to_west(self, cell: Cell) -> Cell? {
  if cell.column > 0 or cell.place.column == 0 { return none }
  place = Place { ..cell.place, column: cell.place.column - 1 }
  Cell { ..cell, place, column: @tile(place).width - 1 }
}

fn Sheet.to_east(self, cell: Cell) -> Cell? {
  place = Place { ..cell.place, column: cell.place.column + 1 }
  if cell.column < @tile(cell.place).width - 1 or not @layout.has(place) { return none }
  Cell { ..cell, place, column: 0 }
}
