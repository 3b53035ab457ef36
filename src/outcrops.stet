// Decides which patches count as large. Tiles may read one outcrop under several codes, so small
// patches that are readings of one cell are measured together, through any chain of such cells.
import ./groups { Groups }
import ./patches { Patches }
import ./sheet { Cell, Sheet }

// Returns whether each patch counts as large.
pub fn find_large(map: Sheet, found: Patches, min_area: Int) -> List<Bool> {
  claim result.size == found.all.size
  claim every number, patch in found.all { patch.cells < min_area or result[number] }

  // Small readings of one cell count as large together or not at all. So does a chain of them.
  claim every a: Cell {
    every b: Cell {
      if are_small_readings(map, found, min_area, a, b) {
        result[found.of_run[map.run_at(a)]] == result[found.of_run[map.run_at(b)]]
      }
    }
  }

  var outcrops = Groups.new(found.all.size)

  // What each patch adds to its outcrop. A position goes to the first small patch that has it.
  var shares = found.all.map(patch => patch.cells)
  for done, place in map.layout.places() {
    // Each cell of the tiles so far is chained to its earlier readings, which covers every pair.
    invariant outcrops.count() == found.all.size and every cell: Cell {
      if map.has(cell) and map.layout.index_of(cell.place) < done {
        is_chained(outcrops, map, found, min_area, cell)
      }
    }

    cells = map.leading_cells(place)
    for at, cell in cells {
      invariant outcrops.count() == found.all.size and every other: Cell {
        if map.has(other) and map.layout.index_of(other.place) < done {
          is_chained(outcrops, map, found, min_area, other)
        }
      }

      invariant every other in cells[..at] { is_chained(outcrops, map, found, min_area, other) }

      patch = small_patch_at(map, found, min_area, cell) else continue
      earlier = small_patches_before(map, found, min_area, cell)
      join_all(edit outcrops, patch, earlier)

      // A patch's own count already has each of its positions just once.
      if not earlier.is_empty() and not earlier.has(patch) { shares[patch] -= 1 }
    }
  }

  outcrop_of = outcrops.labels()
  var areas = List.filled(found.all.size, 0)
  for patch, share in shares { areas[outcrop_of[patch]] += share }
  List.filled_by(
    found.all.size,
    patch => found.all[patch].cells >= min_area or areas[outcrop_of[patch]] >= min_area,
  )
}

fn join_all(edit outcrops: Groups, patch: Int, others: [Int]) {
  claim outcrops.count() == (old outcrops).count()
    and groups.splits_no_group(old outcrops, outcrops)
  claim every other in others { outcrops.root(other) == outcrops.root(patch) }

  for other in others { outcrops.join(patch, other) }
}

// The small patches that have this cell in earlier tiles.
fn small_patches_before(map: Sheet, found: Patches, min_area: Int, cell: Cell) -> List<Int> {
  proved require map.has(cell)
  claim every other: Cell {
    if are_small_readings(map, found, min_area, other, cell)
        and other.place.comes_before(cell.place) {
      result.has(found.of_run[map.run_at(other)])
    }
  }

  map.earlier_readings(cell).filter_map(other => small_patch_at(map, found, min_area, try other))
}

// The number of this cell's patch, if that's small.
fn small_patch_at(map: Sheet, found: Patches, min_area: Int, cell: Cell) -> Int? {
  patch = found.of_run[map.run_at(cell)]
  if found.all[patch].cells < min_area { patch } else { none }
}

spec fn is_small(map: Sheet, found: Patches, min_area: Int, cell: Cell) -> Bool {
  found.of_run.get(map.run_at(cell)) is some(number)
    and found.all.get(number) is some(patch)
    and patch.cells < min_area
}

spec fn are_small_readings(map: Sheet, found: Patches, min_area: Int, a: Cell, b: Cell) -> Bool {
  map.is_same_cell(a, b) and is_small(map, found, min_area, a) and is_small(map, found, min_area, b)
}

// Whether the cell's patch is joined to those of its small readings in earlier tiles.
spec fn is_chained(
  outcrops: Groups,
  map: Sheet,
  found: Patches,
  min_area: Int,
  cell: Cell,
) -> Bool {
  every other: Cell {
    if are_small_readings(map, found, min_area, other, cell)
        and other.place.comes_before(cell.place) {
      outcrops.root(found.of_run[map.run_at(other)])
        == outcrops.root(found.of_run[map.run_at(cell)])
    }
  }
}
