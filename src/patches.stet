// Finds the map's patches. A patch is all the cells of one unit that are connected by sides or
// corners, through any number of tiles.
import ./geometry { Point }
import ./grid { Place }
import ./groups { Groups }
import ./raster { Unit }
import ./sheet { Cell, Sheet }

// `at` is the westernmost cell of its northernmost row, and `cells` counts a shared cell once.
pub data Patch { at: Point, cells: Int, unit: Unit }

// `of_run` has the position in `all` of each run's patch.
pub data Patches { all: List<Patch>, of_run: List<Int> }

pub fn find(map: Sheet) -> Patches {
  var groups = Groups.new(map.units.size)
  for place in map.layout.places() {
    join_touching(edit groups, map, place)
    join_shared(edit groups, map, place)
  }

  of_run = groups.labels()
  var all = add_up_runs(map, of_run)
  for place in map.layout.places() {
    for cell in map.leading_cells(place) {
      if map.first_reading(cell) != cell { all[of_run[map.run_at(cell)]].cells -= 1 }
    }
  }

  Patches { all, of_run }
}

// Joins each of a tile's runs to those of its unit that it touches in the row above.
fn join_touching(edit groups: Groups, map: Sheet, place: Place) {
  tile = map.tile(place)
  first = map.first_run(place)
  for index, run in tile.runs {
    if run.row == 0 { continue }
    northwest = tile.index_at(max(run.start - 1, 0), run.row - 1)
    northeast = tile.index_at(min(run.end, tile.width - 1), run.row - 1)
    for above in northwest..northeast + 1 {
      if tile.runs[above].unit == run.unit { groups.join(first + index, first + above) }
    }
  }
}

// Joins a tile's runs to those of earlier tiles, at each cell that they read alike.
fn join_shared(edit groups: Groups, map: Sheet, place: Place) {
  for cell in map.leading_cells(place) {
    groups.join(map.run_at(cell), map.run_at(map.first_reading(cell)))
  }
}

// This counts a shared cell once for each tile that has it.
fn add_up_runs(map: Sheet, of_run: [Int]) -> List<Patch> {
  var all = List<Patch>()
  for place in map.layout.places() {
    for index, run in map.tile(place).runs {
      at = map.on_map(Cell { place, column: run.start, row: run.row })
      number = of_run[map.first_run(place) + index]
      if number == all.size { all.push(Patch { at, cells: 0, unit: run.unit }) }
      edit patch = all[number]
      patch.cells += run.end - run.start
      if at.reading_order() < patch.at.reading_order() { patch.at = at }
    }
  }

  all
}
