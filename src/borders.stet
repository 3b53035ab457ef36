// Counts the cells' sides that patches share with each other.
import ./patches { Patches }
import ./sheet { Cell, Sheet }

// A stretch of a patch's outline, with the patch that's on its other side.
pub data Border { neighbor: Int, sides: Int }

// Returns each patch's borders. A side that two tiles both show is in just one of them.
pub fn find(map: Sheet, found: Patches) -> List<List<Border>> {
  var borders = List.filled(found.all.size, List<Border>())
  for place in map.layout.places() {
    tile = map.tile(place)
    patch_of = found.of_run[map.first_run(place)..]
    for index, run in tile.runs {
      if run.start > 0 {
        sides = new_sides_to_west(map, Cell { place, column: run.start, row: run.row })
        add(edit borders, patch_of[index], patch_of[index - 1], sides)
      }

      if run.row == 0 { continue }
      for above in tile.index_at(run.start, run.row - 1)..=tile.index_at(run.end - 1, run.row - 1) {
        if tile.runs[above].unit == run.unit { continue }
        start = max(run.start, tile.runs[above].start)
        end = min(run.end, tile.runs[above].end)
        sides = new_sides_to_north(map, Cell { place, column: start, row: run.row }, end - start)
        add(edit borders, patch_of[index], patch_of[above], sides)
      }
    }
  }

  borders
}

fn new_sides_to_west(map: Sheet, cell: Cell) -> Int {
  1 - Int(map.is_repeated_side(cell, Cell { ..cell, column: cell.column - 1 }))
}

// Of `count` cells in a row, only the first can be on the tile's west seam.
fn new_sides_to_north(map: Sheet, first: Cell, count: Int) -> Int {
  count - Int(map.is_repeated_side(first, Cell { ..first, row: first.row - 1 }))
}

fn add(edit borders: [List<Border>], a: Int, b: Int, sides: Int) {
  if sides == 0 { return }
  borders[a].push(Border { neighbor: b, sides })
  borders[b].push(Border { neighbor: a, sides })
}
