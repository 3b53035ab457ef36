// Decides which patches count as large. Tiles may read one outcrop under several codes, so small
// patches that are readings of one cell are measured together, through any chain of such cells.
import ./groups { Groups }
import ./patches { Patch, Patches }
import ./sheet { Cell, Sheet }

// Returns whether each patch counts as large.
pub fn find_large(map: Sheet, found: Patches, min_area: Int) -> List<Bool> {
  claim result.size == found.all.size
  claim every number, patch in found.all { patch.cells < min_area or result[number] }

  // Small readings of one cell count as large together or not at all. So does a chain of them.
  claim every a: Cell {
    every b: Cell {
      if SmallPatches { map, found, min_area }.share_cell(a, b) {
        result[found.of_run[map.run_at(a)]] == result[found.of_run[map.run_at(b)]]
      }
    }
  }

  overlaps = SmallPatches { map, found, min_area }.overlaps()
  outcrop_of = chain(found.all.size, overlaps).labels()
  areas = count_positions(found.all, overlaps, outcrop_of)
  List.filled_by(
    found.all.size,
    patch => found.all[patch].cells >= min_area or areas[outcrop_of[patch]] >= min_area,
  )
}

// A shared cell that one tile shows in the small patch `patch`. `first` is the small patch that has
// it in the earliest tile. `is_counted` is false if `patch` has it in an earlier tile too.
data Overlap { patch: Int, first: Int, is_counted: Bool }

// Groups the patches into outcrops.
fn chain(count: Size, overlaps: [Overlap]) -> Groups {
  claim result.count() == count
  claim every overlap in overlaps { result.root(overlap.patch) == result.root(overlap.first) }

  var outcrops = Groups.new(count)
  for overlap in overlaps { outcrops.join(overlap.patch, overlap.first) }
  outcrops
}

// Returns how many positions each outcrop covers. A position goes to the first small patch that has
// it.
fn count_positions(all: [Patch], overlaps: [Overlap], outcrop_of: [Int]) -> List<Int> {
  var areas = List.filled(all.size, 0)
  for number, patch in all { areas[outcrop_of[number]] += patch.cells }
  for overlap in overlaps {
    if overlap.is_counted { areas[outcrop_of[overlap.patch]] -= 1 }
  }

  areas
}

// Those of a map's patches that have fewer than `min_area` cells.
data SmallPatches { map: read Sheet, found: read Patches, min_area: Int }

fn SmallPatches.overlaps(self) -> List<Overlap> {
  claim every cell: Cell {
    if @map.has(cell) { @is_covered(result, cell) }
  }

  var overlaps = List<Overlap>()
  for done, place in @map.layout.places() {
    // A tile's other cells are in no earlier tile, so its leading cells are enough to cover it.
    invariant every cell: Cell {
      if @map.has(cell) and @map.layout.index_of(cell.place) < done { @is_covered(overlaps, cell) }
    }

    cells = @map.leading_cells(place)
    for at, cell in cells {
      invariant every other: Cell {
        if @map.has(other) and @map.layout.index_of(other.place) < done {
          @is_covered(overlaps, other)
        }
      }

      invariant every other in cells[..at] { @is_covered(overlaps, other) }

      overlaps.push(@overlap_at(cell) else continue)
    }
  }

  overlaps
}

fn SmallPatches.overlap_at(self, cell: Cell) -> Overlap? {
  proved require @map.has(cell)
  claim if result is some(overlap) { @is_covered([overlap], cell) } else { @is_covered([], cell) }

  patch = try @patch_at(cell)
  first = try @patch_at(try @map.earlier_reading(cell, other => @patch_at(other) is not none))
  if first == patch { return none }
  Overlap { patch, first, is_counted: @map.first_reading(cell) == cell }
}

// The number of this cell's patch, if that's small.
fn SmallPatches.patch_at(self, cell: Cell) -> Int? {
  patch = @found.of_run[@map.run_at(cell)]
  if @found.all[patch].cells < @min_area { patch } else { none }
}

spec fn SmallPatches.has(self, cell: Cell) -> Bool {
  @found.of_run.get(@map.run_at(cell)) is some(number)
    and @found.all.get(number) is some(patch)
    and patch.cells < @min_area
}

// Whether both are readings of one cell of the map, and both are in small patches.
spec fn SmallPatches.share_cell(self, a: Cell, b: Cell) -> Bool {
  @map.is_same_cell(a, b) and @has(a) and @has(b)
}

// Whether the overlaps link the cell's patch, if that's small, to that of its first small reading.
spec fn SmallPatches.is_covered(self, overlaps: [Overlap], cell: Cell) -> Bool {
  not @has(cell) or any first: Cell {
    @is_first(first, cell)
      and are_linked(overlaps, @found.of_run[@map.run_at(cell)], @found.of_run[@map.run_at(first)])
  }
}

spec fn are_linked(overlaps: [Overlap], patch: Int, first: Int) -> Bool {
  patch == first or any overlap in overlaps { overlap.patch == patch and overlap.first == first }
}

spec fn SmallPatches.is_first(self, first: Cell, cell: Cell) -> Bool {
  @share_cell(first, cell) and every other: Cell {
    if @share_cell(other, cell) { first == other or first.place.comes_before(other.place) }
  }
}
