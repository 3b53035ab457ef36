// A slow, plain version of removing specks, written from README.md and NOTES.md. It goes cell by
// cell, and shares no code with the program.
import ./model { Scan, Scans }

// One reading of a cell of the map. Tiles that read a cell alike give the same value.
pub data Reading { y: Int, x: Int, unit: Int }

fn cells_in(scan: Scan) -> List<Reading> {
  var found = List<Reading>()
  for y, units in scan.cells {
    for x, unit in units {
      found.push(Reading { y: scan.row + y, x: scan.column + x, unit })
    }
  }

  found
}

// For each cell, those that some tile shows next to it, by a side or a corner.
fn neighbors_of(scans: Scans) -> Map<Reading, Set<Reading>> {
  var neighbors = Map<Reading, Set<Reading>>()
  for scan in scans.flatten() {
    cells = cells_in(scan)
    for cell in cells {
      near = cells.filter(other => max((other.x - cell.x).abs(), (other.y - cell.y).abs()) == 1)
      neighbors.get_or_insert(cell, Set()).extend(near)
    }
  }

  neighbors
}

// The patches, and the cells of each, are sorted by y, x and then unit.
pub fn patches_of(scans: Scans) -> List<List<Reading>> {
  neighbors = neighbors_of(scans)
  var patches = List<List<Reading>>(), seen = Set<Reading>()
  for first in in_order(neighbors.keys()) {
    var patch = List<Reading>(), waiting: List<Reading> = [first]
    while waiting.pop() is some(cell) {
      if cell.unit != first.unit or seen.has(cell) { continue }
      seen.add(cell)
      patch.push(cell)
      waiting.extend(neighbors[cell].keys())
    }

    if not patch.is_empty() { patches.push(in_order(patch)) }
  }

  patches
}

fn in_order(cells: [Reading]) -> List<Reading> {
  cells.sorted_by(cell => (cell.y, cell.x, cell.unit))
}

// For each patch, the patch across each of its cells' sides, unless that's the same one. A side
// lies between two readings, so it's there once if two tiles both show it.
pub fn sides_of(scans: Scans, patches: [List<Reading>]) -> List<List<Int>> {
  neighbors = neighbors_of(scans)
  var patch_of = Map<Reading, Int>()
  for number, patch in patches {
    for cell in patch { patch_of[cell] = number }
  }

  patches.map(patch => patch.flat_map(cell => {
    across = neighbors[cell].keys().filter(other => other.x == cell.x or other.y == cell.y)
    across.filter(other => other.unit != cell.unit).map(other => patch_of[other])
  }))
}

fn positions_of(cells: [Reading]) -> Set<(Int, Int)> { Set.of(cells.map(cell => (cell.y, cell.x))) }

// Whether each patch counts as large. A small one gathers every small patch that has a position in
// common with those gathered so far.
pub fn count_as_large(patches: [List<Reading>], min_area: Int) -> List<Bool> {
  small = patches.filter(cells => cells.size < min_area).map(cells => positions_of(cells))
  patches.map(cells => {
    var covered = positions_of(cells)
    while covered.size < min_area {
      joining = small.first_where(other => covered.has_any(other) and not covered.has_all(other))
      covered.add_all(joining else return false)
    }

    true
  })
}

// A speck that changed unit, as its row in the CSV.
pub data Row { x: Int, y: Int, cells: Int, unit: Int, new_unit: Int }

// Returns the corrected tiles, and the specks that changed.
pub fn clean(scans: Scans, min_area: Int, kept: [Int]) -> (Scans, List<Row>) {
  patches = patches_of(scans)
  sides = sides_of(scans, patches)
  var units = patches.map(cells => cells[0].unit)
  var is_settled = count_as_large(patches, min_area)
  loop {
    votes =
      sides.map(across => across.filter(other => is_settled[other]).map(other => units[other]))
    before = copy is_settled
    for patch, offered in votes {
      if is_settled[patch] or kept.has(units[patch]) or offered.is_empty() { continue }
      units[patch] = commonest(offered)
      is_settled[patch] = true
    }

    if is_settled == before { break }
  }

  var new_units = Map<Reading, Int>(), rows = List<Row>()
  for patch, cells in patches {
    for cell in cells { new_units[cell] = units[patch] }
    Reading { y, x, unit } = cells[0]
    if units[patch] != unit {
      rows.push(Row { x, y, cells: cells.size, unit, new_unit: units[patch] })
    }
  }

  (scans.map(strip => strip.map(scan => corrected(scan, new_units))), rows)
}

// Of those that tie, this is the lowest.
fn commonest(units: [Int]) -> Int {
  var best = units[0]
  for unit in units {
    lead = units.count(other => other == unit) - units.count(other => other == best)
    if lead > 0 or lead == 0 and unit < best { best = unit }
  }

  best
}

fn corrected(scan: Scan, new_units: Map<Reading, Int>) -> Scan {
  units = cells_in(scan).map(cell => new_units[cell])
  Scan { ..scan, cells: units.chunks(scan.cells[0].size).map(row => copy row) }
}
