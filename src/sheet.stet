// The whole map as packed tiles, with a number for each run, and the cells that the tiles share.
import ./frame { Frame, lines_up }
import ./geometry { Point }
import ./grid { Grid, Place }
import ./raster { Unit }
import ./runs { PackedTile }

// A cell as one tile shows it, by that tile's own column and row.
pub data Cell { place: Place, column: Int, row: Int }

// The runs are numbered from 0, tile by tile in the grid's order. `units` has each one's unit.
pub type Sheet {
  pub readonly layout: Grid,
  pub readonly units: List<Unit>,
  frame: Frame,
  pub readonly tiles: List<PackedTile>,
  first_runs: List<Int>,
}
  claim lines_up(@layout, @tiles)
  claim @first_runs.size == @tiles.size and are_numbered(@tiles, @first_runs, @units)

// Fails unless the tiles line up.
pub fn Sheet.new(take layout: Grid, take tiles: List<PackedTile>) -> Sheet {
  claim succeeds == lines_up(layout, tiles)
  claim if succeeds {
    identical(result.layout, layout) and identical(result.tiles, tiles)
  }

  frame = Frame.new(layout, tiles)
  var first_runs = List<Int>(), units = List<Unit>()
  for tile in tiles {
    first_runs.push(units.size)
    units.extend(tile.runs.map(run => run.unit))
  }

  Sheet { layout, units, frame, tiles, first_runs }
}

pub fn Sheet.tile(self, place: Place) -> read PackedTile { @tiles[@layout.index_of(place)] }

// The number of the tile's first run.
pub fn Sheet.first_run(self, place: Place) -> Int { @first_runs[@layout.index_of(place)] }

// The number of the run that has this cell.
pub fn Sheet.run_at(self, cell: Cell) -> Int {
  claim 0 <= result < @units.size
  claim any run in @tile(cell.place).runs {
    runs.has_cell(run, cell.column, cell.row) and run.unit == @units[result]
  }

  @first_run(cell.place) + @tile(cell.place).index_at(cell.column, cell.row)
}

pub fn Sheet.unit_at(self, cell: Cell) -> Unit { @units[@run_at(cell)] }

// The cell's center.
pub fn Sheet.on_map(self, cell: Cell) -> Point {
  @frame.on_map(cell.place, Point { x: 2 * cell.column, y: 2 * cell.row })
}

// Returns the same cell in the first tile that reads it as this one does. That's the one that
// counts it.
pub fn Sheet.first_reading(self, cell: Cell) -> Cell {
  proved require @has(cell)
  claim @is_same_reading(result, cell)
  claim every other: Cell {
    if @is_same_reading(other, cell) { result == other or result.place.comes_before(other.place) }
  }

  unit = @unit_at(cell)
  @earlier_reading(cell, other => @unit_at(other) == unit) else cell
}

// Returns the same cell in the first of the earlier tiles whose reading of it is wanted.
pub fn Sheet.earlier_reading(self, cell: Cell, is_wanted: pure fn(Cell) -> Bool) -> Cell? {
  proved require @has(cell)
  claim if result is some(first) { @is_earlier_reading(first, cell) and is_wanted(first) }
  claim every other: Cell {
    if @is_earlier_reading(other, cell) and is_wanted(other) {
      result is some(first) and (first == other or first.place.comes_before(other.place))
    }
  }

  // At a corner, the tiles to the northwest and the northeast have the cell too.
  if @to_north(cell) is some(north) {
    if @to_west(north) is some(northwest) and is_wanted(northwest) { return northwest }
    if is_wanted(north) { return north }
    if @to_east(north) is some(northeast) and is_wanted(northeast) { return northeast }
  }

  if @to_west(cell) is some(west) and is_wanted(west) { west } else { none }
}

// Whether an earlier tile shows the side between these two cells, and reads both of them alike.
pub fn Sheet.is_repeated_side(self, a: Cell, b: Cell) -> Bool {
  @reads_alike(@to_north(a), a) and @reads_alike(@to_north(b), b)
    or @reads_alike(@to_west(a), a) and @reads_alike(@to_west(b), b)
}

fn Sheet.reads_alike(self, other: Cell?, cell: Cell) -> Bool {
  other is some(shared) and @unit_at(shared) == @unit_at(cell)
}

// The cells that an earlier tile may have too, which are those of the first row and column.
pub fn Sheet.leading_cells(self, place: Place) -> List<Cell> {
  claim every cell: Cell {
    result.has(cell) == (cell.place == place and @has(cell) and (cell.row == 0 or cell.column == 0))
  }

  tile = @tile(place)
  cells = List.filled_by(tile.width, column => Cell { place, column, row: 0 })
    + List.filled_by(tile.height - 1, above => Cell { place, column: 0, row: above + 1 })
  prove every cell: Cell {
    if cell.place == place and @has(cell) and (cell.row == 0 or cell.column == 0) {
      cells.get(if cell.row == 0 { cell.column } else { tile.width + cell.row - 1 }) == cell
    }
  }

  cells
}

// Each of these three returns the same cell in the neighboring tile, if that tile has it.
fn Sheet.to_north(self, cell: Cell) -> Cell? {
  if cell.row > 0 or cell.place.row == 0 { return none }
  place = Place { ..cell.place, row: cell.place.row - 1 }
  Cell { ..cell, place, row: @tile(place).height - 1 }
}

fn Sheet.to_west(self, cell: Cell) -> Cell? {
  if cell.column > 0 or cell.place.column == 0 { return none }
  place = Place { ..cell.place, column: cell.place.column - 1 }
  Cell { ..cell, place, column: @tile(place).width - 1 }
}

fn Sheet.to_east(self, cell: Cell) -> Cell? {
  place = Place { ..cell.place, column: cell.place.column + 1 }
  if cell.column < @tile(cell.place).width - 1 or not @layout.has(place) { return none }
  Cell { ..cell, place, column: 0 }
}

// So tiles that read a cell alike agree on which of them counts it.
pub proof fn have_one_first_reading(map: Sheet, a: Cell, b: Cell) {
  require map.is_same_reading(a, b)
  claim map.first_reading(a) == map.first_reading(b)

  prove map.is_same_reading(map.first_reading(a), b)
  prove map.is_same_reading(map.first_reading(b), a)
}

pub spec fn Sheet.has(self, cell: Cell) -> Bool {
  @layout.has(cell.place)
    and 0 <= cell.column < @tile(cell.place).width
    and 0 <= cell.row < @tile(cell.place).height
}

// Whether both are one cell of the map, which their tiles read alike.
pub spec fn Sheet.is_same_reading(self, a: Cell, b: Cell) -> Bool {
  @is_same_cell(a, b) and @unit_at(a) == @unit_at(b)
}

// Whether both are one cell of the map, however their tiles read it.
pub spec fn Sheet.is_same_cell(self, a: Cell, b: Cell) -> Bool {
  if not @has(a) or not @has(b) { return false }
  (first, second) = (@tile(a.place), @tile(b.place))
  is_same_line(b.place.column - a.place.column, a.column, first.width, b.column, second.width)
    and is_same_line(b.place.row - a.place.row, a.row, first.height, b.row, second.height)
}

spec fn Sheet.is_earlier_reading(self, earlier: Cell, cell: Cell) -> Bool {
  @is_same_cell(earlier, cell) and earlier.place.comes_before(cell.place)
}

// Whether line `a` of one tile is line `b` of the tile that's `step` further on. Neighbors overlap
// by one.
spec fn is_same_line(step: Int, a: Int, a_size: Int, b: Int, b_size: Int) -> Bool {
  step == 0 and a == b
    or step == 1 and a == a_size - 1 and b == 0
    or step == -1 and a == 0 and b == b_size - 1
}

// Whether one tile shows both with the same unit, and they touch by a side or a corner.
pub spec fn Sheet.are_touching(self, a: Cell, b: Cell) -> Bool {
  @has(a)
    and @has(b)
    and a.place == b.place
    and -1 <= a.column - b.column <= 1
    and -1 <= a.row - b.row <= 1
    and @unit_at(a) == @unit_at(b)
}

spec fn are_numbered(tiles: [PackedTile], first_runs: [Int], units: [Unit]) -> Bool {
  first_runs.size <= tiles.size and every at, first in first_runs {
    0 <= first
      and first + tiles[at].runs.size <= units.size
      and every index, run in tiles[at].runs { units[first + index] == run.unit }
  }
}
