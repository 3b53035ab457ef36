// A slow, plain version of the whole job, written from README.md and NOTES.md. It shares only its
// records with the program, and it draws the contacts without knowing where the seams are.
import ./contacts { Contact, Terminus }
import ./geometry { Point }
import ./grid { Place }
import ./mismatches { Mismatch }

pub type Cells = List<List<Int>>

// One tile, with the column and row of the map that it begins at.
pub data Scan { column: Int, row: Int, cells: Cells }

// The tiles, row by row.
pub type Scans = List<List<Scan>>

// The part of a contact that's in one square of four cells.
data Stretch { from: Point, to: Point, left: Int, right: Int }

// The map's width and height. Its southeast cell is the last tile's.
pub fn size_of(scans: Scans) -> (Int, Int) {
  last = scans[scans.size - 1][scans[0].size - 1]
  (last.column + last.cells[0].size, last.row + last.cells.size)
}

// The tiles as they'd be if each FROM were changed to its TO by hand.
pub fn with_merges(scans: Scans, pairs: [(Int, Int)]) -> Scans {
  var edited = copy scans
  for (from, to) in pairs {
    for edit strip in edited {
      for edit scan in strip {
        scan.cells = scan.cells.map(row => row.map(code => if code == from { to } else { code }))
      }
    }
  }

  edited
}

pub fn contacts_of(scans: Scans) -> List<Contact> {
  all = scans.flat_map(strip => strip.flat_map(stretches_in))
  (width, height) = size_of(scans)
  far_corner = Point { x: 2 * (width - 1), y: 2 * (height - 1) }

  // A ring is found from its first point in reading order, once the other contacts are gone.
  var left_over = all.sorted_by(stretch => (stretch.from.y, stretch.from.x))
  var found = List<Contact>()
  while not left_over.is_empty() {
    beginning = left_over.find_where(later => not all.any(earlier => leads_to(earlier, later)))
    var path: List<Stretch> = [left_over.remove(beginning else 0)]
    while left_over.find_where(later => leads_to(path[path.size - 1], later)) is some(next) {
      path.push(left_over.remove(next))
    }

    Stretch { from, left, right, .. } = path[0]
    points = ends_and_bends(path)
    (start, end) = if beginning is none {
      (Terminus.closed, Terminus.closed)
    } else {
      (why_it_stops(from, far_corner), why_it_stops(points[points.size - 1], far_corner))
    }

    found.push(Contact { left, right, points, start, end })
  }

  found.sorted_by(contact => contact.points.first_items(2).map(point => (point.y, point.x)))
}

fn stretches_in(scan: Scan) -> List<Stretch> {
  var found = List<Stretch>()
  for y in 1..scan.cells.size {
    for x in 1..scan.cells[0].size {
      (above, below) = (scan.cells[y - 1], scan.cells[y])
      center = Point { x: 2 * (scan.column + x) - 1, y: 2 * (scan.row + y) - 1 }
      found.extend(stretches_around(center, [above[x - 1], above[x], below[x], below[x - 1]]))
    }
  }

  found
}

// The corners go clockwise from the northwest, and side n lies between corners n and n + 1. With
// the lower code on its left, a contact comes in where the codes fall, and leaves where they rise.
fn stretches_around(center: Point, corners: [Int]) -> List<Stretch> {
  middles = [(0, -1), (1, 0), (0, 1), (-1, 0)].map(((dx, dy)) => Point {
    x: center.x + dx,
    y: center.y + dy,
  })

  sides = List.filled_by(4, side => (corners[side], corners[(side + 1) % 4]))

  var found = List<Stretch>()
  for side, (a, b) in sides {
    if a > b {
      // Going clockwise cuts off the lower code's corner, so the higher one stays in one piece.
      way_out = [1, 2, 3].map(turn => (side + turn) % 4).filter(other => sides[other] == (b, a))
      to = if way_out.is_empty() { center } else { middles[way_out[0]] }
      found.push(Stretch { from: middles[side], to, left: b, right: a })
    } else if a < b and not sides.has((b, a)) {
      found.push(Stretch { from: center, to: middles[side], left: a, right: b })
    }
  }

  found
}

fn leads_to(earlier: Stretch, later: Stretch) -> Bool {
  earlier.to == later.from and earlier.left == later.left and earlier.right == later.right
}

fn ends_and_bends(path: [Stretch]) -> List<Point> {
  var points: List<Point> = [path[0].from]
  for index, stretch in path {
    if path.get(index + 1) is some(next) and is_parallel(stretch, next) { continue }
    points.push(stretch.to)
  }

  points
}

fn is_parallel(a: Stretch, b: Stretch) -> Bool {
  (a.to.x - a.from.x) * (b.to.y - b.from.y) == (a.to.y - a.from.y) * (b.to.x - b.from.x)
}

fn why_it_stops(at: Point, far_corner: Point) -> Terminus {
  if at.x % 2 == 1 and at.y % 2 == 1 { return :junction }
  is_outermost = at.x == 0 or at.y == 0 or at.x == far_corner.x or at.y == far_corner.y
  if is_outermost { :map_edge } else { :unmatched }
}

// One of the cells that two tiles share, as one of them read it.
data Reading { tile: Place, at: Point, unit: Int }

pub fn mismatches_of(scans: Scans) -> List<Mismatch> {
  var found = List<Mismatch>()
  for row, strip in scans {
    for column in 0..strip.size {
      near = Place { row, column }
      for far in [Place { row, column: column + 1 }, Place { row: row + 1, column }] {
        if far.row == scans.size or far.column == strip.size { continue }
        found.extend(compare(shared_cells(scans, near, far), shared_cells(scans, far, near)))
      }
    }
  }

  found
}

fn shared_cells(scans: Scans, tile: Place, neighbor: Place) -> List<Reading> {
  others = readings(scans, neighbor)
  readings(scans, tile).filter(reading => others.any(other => other.at == reading.at))
}

fn readings(scans: Scans, tile: Place) -> List<Reading> {
  Scan { column, row, cells } = scans[tile.row][tile.column]
  var found = List<Reading>()
  for y, units in cells {
    for x, unit in units {
      found.push(Reading { tile, at: Point { x: 2 * (column + x), y: 2 * (row + y) }, unit })
    }
  }

  found
}

fn compare(near: [Reading], far: [Reading]) -> List<Mismatch> {
  is_plain =
    near.all(cell => cell.unit == near[0].unit) and far.all(cell => cell.unit == far[0].unit)
  if is_plain and near[0].unit != far[0].unit {
    return [
      listed(:different_unit, near[0], near[0], far[0].tile),
      listed(:different_unit, far[0], far[0], near[0].tile),
    ]
  }

  var found = List<Mismatch>()
  for cell in 1..near.size {
    if near[cell - 1].unit == far[cell - 1].unit and near[cell].unit == far[cell].unit { continue }
    for (own, neighbor) in [(near, far[0].tile), (far, near[0].tile)] {
      if own[cell - 1].unit == own[cell].unit { continue }
      found.push(listed(:unmatched_end, own[cell - 1], own[cell], neighbor))
    }
  }

  found
}

fn listed(
  problem: mismatches.Problem,
  before: Reading,
  after: Reading,
  neighbor: Place,
) -> Mismatch {
  at = Point { x: (before.at.x + after.at.x) / 2, y: (before.at.y + after.at.y) / 2 }
  Mismatch { at, problem, tile: before.tile, neighbor, before: before.unit, after: after.unit }
}
