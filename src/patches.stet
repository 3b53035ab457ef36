// Finds the map's patches. A patch is all the cells of one unit that are connected by sides or
// corners, through any number of tiles.
import ./geometry { Point }
import ./grid { Place }
import ./groups { Groups, splits_no_group }
import ./raster { Unit }
import ./runs { Run }
import ./sheet { Cell, Sheet }

// `at` is the westernmost cell of its northernmost row, and `cells` counts a shared cell once.
pub data Patch { at: Point, cells: Int, unit: Unit }

// `of_run` has the position in `all` of each run's patch.
pub data Patches { all: List<Patch>, of_run: List<Int> }

pub fn find(map: Sheet) -> Patches {
  // Cells of one unit are in one patch if they touch in a tile, or are one cell that two tiles
  // share.
  claim result.of_run.size == map.units.size
  claim every a: Cell {
    every b: Cell {
      if map.are_touching(a, b) or map.is_same_reading(a, b) {
        result.of_run[map.run_at(a)] == result.of_run[map.run_at(b)]
      }
    }
  }

  // A patch has no cell of another unit.
  claim have_their_units(result.all, map, result.of_run)

  var groups = Groups.new(map.units.size)
  for done, place in map.layout.places() {
    invariant mixes_no_units(groups, map)
    invariant every earlier: Place {
      if map.layout.has(earlier) and map.layout.index_of(earlier) < done {
        has_joined_touching(groups, map, earlier) and has_joined_shared(groups, map, earlier)
      }
    }

    join_touching(edit groups, map, place)
    join_shared(edit groups, map, place)
  }

  prove every a: Cell {
    every b: Cell {
      if map.is_same_reading(a, b) { groups.root(map.run_at(a)) == groups.root(map.run_at(b)) }
    }
  } by {
    sheet.have_one_first_reading(map, a, b)
  }

  of_run = groups.labels()
  var all = add_up_runs(map, of_run)
  for place in map.layout.places() {
    invariant have_their_units(all, map, of_run)

    for cell in map.leading_cells(place) {
      invariant have_their_units(all, map, of_run)

      if map.first_reading(cell) != cell { all[of_run[map.run_at(cell)]].cells -= 1 }
    }
  }

  Patches { all, of_run }
}

// Joins each of a tile's runs to those of its unit that it touches in the row above.
fn join_touching(edit groups: Groups, map: Sheet, place: Place) {
  proved require mixes_no_units(groups, map), map.layout.has(place)
  claim mixes_no_units(groups, map) and splits_no_group(old groups, groups)
  claim has_joined_touching(groups, map, place)

  tile = map.tile(place)
  first = map.first_run(place)
  for index, run in tile.runs {
    invariant are_joined_upward(groups, tile.runs, first, index)

    if run.row == 0 { continue }
    northwest = tile.index_at(max(run.start - 1, 0), run.row - 1)
    northeast = tile.index_at(min(run.end, tile.width - 1), run.row - 1)
    for above in northwest..northeast + 1 {
      invariant are_joined_upward(groups, tile.runs, first, index)
      invariant every other in northwest..above {
        if tile.runs[other].unit == run.unit {
          groups.root(first + other) == groups.root(first + index)
        }
      }

      if tile.runs[above].unit == run.unit { groups.join(first + index, first + above) }
    }
  }
}

// Joins a tile's runs to those of earlier tiles, at each cell that they read alike.
fn join_shared(edit groups: Groups, map: Sheet, place: Place) {
  proved require mixes_no_units(groups, map), map.layout.has(place)
  claim mixes_no_units(groups, map) and splits_no_group(old groups, groups)
  claim has_joined_shared(groups, map, place)

  cells = map.leading_cells(place)
  for done, cell in cells {
    invariant every earlier in cells[..done] { is_with_first_reading(groups, map, earlier) }

    groups.join(map.run_at(cell), map.run_at(map.first_reading(cell)))
  }
}

// This counts a shared cell once for each tile that has it.
fn add_up_runs(map: Sheet, of_run: [Int]) -> List<Patch> {
  proved require of_run.size == map.units.size
  proved require every a in 0..of_run.size {
    every b in 0..of_run.size {
      if of_run[a] == of_run[b] { map.units[a] == map.units[b] }
    }
  }

  claim have_their_units(result, map, of_run)

  var all = List<Patch>()
  for place in map.layout.places() {
    invariant have_their_units(all, map, of_run)

    for index, run in map.tile(place).runs {
      at = map.on_map(Cell { place, column: run.start, row: run.row })
      number = of_run[map.first_run(place) + index]
      if number == all.size { all.push(Patch { at, cells: 0, unit: run.unit }) }
      edit patch = all[number]
      patch.cells += run.end - run.start
      if at.reading_order() < patch.at.reading_order() { patch.at = at }
    }
  }

  all
}

pub spec fn have_their_units(all: [Patch], map: Sheet, of_run: [Int]) -> Bool {
  of_run.size == map.units.size and every run, number in of_run {
    if 0 <= number < all.size { all[number].unit == map.units[run] }
  }
}

spec fn mixes_no_units(groups: Groups, map: Sheet) -> Bool {
  groups.count() == map.units.size
    and every run, unit in map.units { map.units.get(groups.root(run)) == unit }
}

spec fn has_joined_touching(groups: Groups, map: Sheet, place: Place) -> Bool {
  every a: Cell {
    every b: Cell {
      if a.place == place and map.are_touching(a, b) {
        groups.root(map.run_at(a)) == groups.root(map.run_at(b))
      }
    }
  }
}

// Whether each of the first `count` runs is joined to those of its unit that it touches above.
spec fn are_joined_upward(groups: Groups, runs: [Run], first: Int, count: Int) -> Bool {
  every index, run in runs {
    every above, other in runs {
      if index < count
          and other.unit == run.unit
          and other.row == run.row - 1
          and other.start <= run.end
          and run.start <= other.end {
        groups.root(first + index) == groups.root(first + above)
      }
    }
  }
}

spec fn has_joined_shared(groups: Groups, map: Sheet, place: Place) -> Bool {
  every cell: Cell {
    if cell.place == place and map.has(cell) { is_with_first_reading(groups, map, cell) }
  }
}

spec fn is_with_first_reading(groups: Groups, map: Sheet, cell: Cell) -> Bool {
  map.has(cell)
    and groups.root(map.run_at(cell)) == groups.root(map.run_at(map.first_reading(cell)))
}
