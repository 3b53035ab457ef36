// Decides which patches count as large. Tiles may read one outcrop under several codes, so small
// patches that are readings of one cell are measured together, through any chain of such cells.
import ./groups { Groups }
import ./patches { Patches }
import ./sheet { Cell, Sheet }

// Returns whether each patch counts as large.
pub fn find_large(map: Sheet, found: Patches, min_area: Int) -> List<Bool> {
  var outcrops = Groups.new(found.all.size)

  // What each patch adds to its outcrop. A position goes to the first small patch that has it.
  var shares = found.all.map(patch => patch.cells)
  for place in map.layout.places() {
    for cell in map.leading_cells(place) {
      patch = small_patch_at(map, found, min_area, cell) else continue
      earlier =
        map.earlier_readings(cell).filter_map(other => small_patch_at(map, found, min_area, other))
      for other in earlier { outcrops.join(patch, other) }

      // A patch's own count already has each of its positions just once.
      if not earlier.is_empty() and not earlier.has(patch) { shares[patch] -= 1 }
    }
  }

  outcrop_of = outcrops.labels()
  var areas = List.filled(found.all.size, 0)
  for patch, share in shares { areas[outcrop_of[patch]] += share }
  List.filled_by(
    found.all.size,
    patch => found.all[patch].cells >= min_area or areas[outcrop_of[patch]] >= min_area,
  )
}

// The number of this cell's patch, if that's small.
fn small_patch_at(map: Sheet, found: Patches, min_area: Int, cell: Cell) -> Int? {
  patch = found.of_run[map.run_at(cell)]
  if found.all[patch].cells < min_area { patch } else { none }
}
