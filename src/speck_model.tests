// A slow, plain version of removing specks, written from README.md and NOTES.md. It goes cell by
// cell, and shares no code with the program.
import ./model { Scan, Scans }

// One reading of a cell of the map. Tiles that read a cell alike give the same value.
pub data Cell { y: Int, x: Int, unit: Int }

fn cells_in(scan: Scan) -> List<Cell> {
  var found = List<Cell>()
  for y, units in scan.cells {
    for x, unit in units {
      found.push(Cell { y: scan.row + y, x: scan.column + x, unit })
    }
  }

  found
}

// For each cell, those that some tile shows next to it, by a side or a corner.
fn neighbors_of(scans: Scans) -> Map<Cell, Set<Cell>> {
  var neighbors = Map<Cell, Set<Cell>>()
  for scan in scans.flatten() {
    cells = cells_in(scan)
    for cell in cells {
      near = cells.filter(other => max((other.x - cell.x).abs(), (other.y - cell.y).abs()) == 1)
      neighbors.get_or_insert(cell, Set()).extend(near)
    }
  }

  neighbors
}

// The patches, and the cells of each, are sorted by y, x and then unit.
pub fn patches_of(scans: Scans) -> List<List<Cell>> {
  neighbors = neighbors_of(scans)
  var patches = List<List<Cell>>(), seen = Set<Cell>()
  for first in in_order(neighbors.keys()) {
    var patch = List<Cell>(), waiting: List<Cell> = [first]
    while waiting.pop() is some(cell) {
      if cell.unit != first.unit or seen.has(cell) { continue }
      seen.add(cell)
      patch.push(cell)
      waiting.extend(neighbors[cell].keys())
    }

    if not patch.is_empty() { patches.push(in_order(patch)) }
  }

  patches
}

fn in_order(cells: [Cell]) -> List<Cell> { cells.sorted_by(cell => (cell.y, cell.x, cell.unit)) }

// For each patch, the patch across each of its cells' sides, unless that's the same one. A side
// lies between two readings, so it's there once if two tiles both show it.
pub fn sides_of(scans: Scans, patches: [List<Cell>]) -> List<List<Int>> {
  neighbors = neighbors_of(scans)
  var patch_of = Map<Cell, Int>()
  for number, patch in patches {
    for cell in patch { patch_of[cell] = number }
  }

  patches.map(patch => patch.flat_map(cell => {
    across = neighbors[cell].keys().filter(other => other.x == cell.x or other.y == cell.y)
    across.filter(other => other.unit != cell.unit).map(other => patch_of[other])
  }))
}
