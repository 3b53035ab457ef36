// Traces the contacts in one tile, by marching squares. A square has the centers of four cells as
// its corners, and a contact crosses each of its sides whose two cells differ.
part proofs/tracing

import ./chains
import ./geometry {
  Direction, Point, extend_line, is_drawable, passes_through, turn_around, turn_left, turn_right,
}
import ./raster { Raster, Unit }

// How a segment begins or ends.
pub type Ending = closed | edge(Direction) | junction

// A segment runs with the lower code on its left, so a contact has the same direction in every
// tile. A closed one repeats its first point.
pub data Segment { left: Unit, right: Unit, points: List<Point>, start: Ending, end: Ending }

// A contact as it passes between two neighboring cells.
pub data Crossing { at: Point, heading: Direction, left: Unit, right: Unit }

type Step = onward(Crossing) | off_the_tile | junction

pub fn trace_segments(tile: Raster) -> List<Segment> {
  // A segment closes, or each of its ends is on the tile's edge or at a junction.
  claim every segment in result { ends_properly(tile, segment) }

  // One segment passes between each two neighboring cells that differ, and has their units.
  claim every crossing: Crossing {
    if is_crossing(tile, crossing) {
      result.count(segment => passes_through(segment.points, crossing.at)) == 1
    }
  }

  // No segment passes between any other two.
  claim every segment in result { keeps_to_its_units(tile, segment) }

  // Wherever the unit changes along the tile's edge, a segment ends.
  claim reach_the_edge(tile, result)

  // So the claims above are about every tile, and don't rest on the checks that panic.
  claim never panics

  crossings = find_crossings(tile)
  next = link_crossings(tile, crossings)
  proof contacts_never_merge(tile, crossings, next)
  paths = chains.follow(next)
  prove every chain in paths { is_whole_path(tile, crossings, chain) } by {
    if not chain.is_ring { begins_at_a_dead_end(tile, crossings, next, chain.items[0]) }
  }

  segments = paths.map(chain => segment_along(tile, crossings, chain))
  prove every index, crossing in crossings {
    segments.count(segment => passes_through(segment.points, crossing.at)) == 1
  } by {
    drawn_as_often_as_chained(tile, crossings, paths, segments, index)
  }

  prove every index, crossing in crossings { ends_if_on_edge(tile, segments, crossing) } by {
    ends_where_its_chain_does(tile, crossings, paths, segments, index)
  }

  proof either_way_round(tile, segments)
  segments
}

// Returns the index of the crossing that follows each one, if any does.
fn link_crossings(tile: Raster, crossings: [Crossing]) -> List<Int?> {
  proved require every crossing in crossings { is_crossing(tile, crossing) }
  claim are_linked(tile, crossings, result)

  crossings.map(crossing => match step_ahead(tile, crossing) {
    :onward(following) => some(index_of(crossings, following))
    :off_the_tile | :junction => none
  })
}

fn find_crossings(tile: Raster) -> List<Crossing> {
  // There's one between each two neighboring cells that differ, and nowhere else.
  claim every crossing: Crossing { result.has(crossing) == is_crossing(tile, crossing) }
  claim is_in_reading_order(result)

  var crossings = List<Crossing>()
  for row in 0..tile.height {
    for column in 1..tile.width {
      invariant has_all_before(tile, crossings, 2 * column - 1, 2 * row)
        and is_in_reading_order(crossings)

      west = tile.unit(column - 1, row)
      east = tile.unit(column, row)
      if west == east { continue }
      crossings.push(crossing_between(Point { x: 2 * column - 1, y: 2 * row }, :north, west, east))
    }

    if row + 1 == tile.height { break }
    for column in 0..tile.width {
      invariant has_all_before(tile, crossings, 2 * column, 2 * row + 1)
        and is_in_reading_order(crossings)

      north = tile.unit(column, row)
      south = tile.unit(column, row + 1)
      if north == south { continue }
      crossings.push(crossing_between(Point { x: 2 * column, y: 2 * row + 1 }, :east, north, south))
    }
  }

  crossings
}

// Turns the crossing around if that's needed to put the lower code on its left.
fn crossing_between(at: Point, heading: Direction, left: Unit, right: Unit) -> Crossing {
  if left < right {
    Crossing { at, heading, left, right }
  } else {
    Crossing { at, heading: turn_around(heading), left: right, right: left }
  }
}

fn index_of(crossings: [Crossing], wanted: Crossing) -> Int {
  index = crossings.partition_point(other => other.at.reading_order() < wanted.at.reading_order())
  if crossings.get(index) != wanted { panic("a contact leads to a crossing that wasn't found") }
  index
}

// Follows a contact through the square that's ahead of it.
fn step_ahead(tile: Raster, from: Crossing) -> Step {
  proved require lies_in(tile, from)

  // A contact goes on to another side of that square, between the same two units.
  claim every to: Crossing {
    (result is :onward(found) and found == to) == leads_to(tile, from, to)
  }

  // It stops exactly where it heads out of the tile, or into a junction.
  claim (result is :off_the_tile) == not has_square_ahead(tile, from)
  claim (result is :junction)
    == has_junction(tile, from.at.x + from.heading.dx, from.at.y + from.heading.dy)

  center = from.at.toward(from.heading)
  if not is_inside(tile, center) { return :off_the_tile }

  far_side = center.toward(from.heading)
  far_left = unit_at(tile, far_side.toward(turn_left(from.heading)))
  far_right = unit_at(tile, far_side.toward(turn_right(from.heading)))

  // Where two units meet as on a checkerboard, either turn would fit. Trying the left one first
  // keeps the higher code in one piece.
  heading = if far_left == from.right {
    turn_left(from.heading)
  } else if far_right == from.left {
    turn_right(from.heading)
  } else if far_left == from.left and far_right == from.right {
    from.heading
  } else {
    return :junction
  }

  :onward(Crossing { ..from, at: center.toward(heading), heading })
}

fn segment_along(tile: Raster, crossings: [Crossing], chain: chains.Chain) -> Segment {
  proved require is_whole_path(tile, crossings, chain)
  claim ends_properly(tile, result) and has_same_ends(tile, crossings, chain, result)
  claim draws(result.points, crossings, chain.items) and keeps_to_its_units(tile, result)

  first = crossings[chain.items[0]]
  last = crossings[chain.items[chain.items.size - 1]]
  behind = turn_around(first.heading)
  start = if chain.is_ring { Ending.closed } else { open_ending(tile, first.at, behind) }
  end = if chain.is_ring { Ending.closed } else { open_ending(tile, last.at, last.heading) }

  prove is_crossing(tile, first) and is_crossing(tile, last)
  prove every at in 0..chain.items.size {
    crossings[chain.items[at]].left == first.left
      and crossings[chain.items[at]].right == first.right
  }

  var points = List<Point>()
  if start is :junction { points.push(first.at.toward(behind)) }
  spec beginning = if start is :junction { points[0] } else { first.at }
  for done, index in chain.items {
    invariant points.size == 0 or points[0] == beginning
    invariant done == 0 or points.last() == crossings[chain.items[done - 1]].at
    invariant done > 0 or points.size == Int(start is :junction)
    invariant every point in points { is_inside(tile, point) }
    invariant draws(points, crossings, chain.items[..done])

    spec before = points
    extend_line(edit points, crossings[index].at)
    proof takes_a_short_step(before.last() else first.at, crossings[index].at)
  }

  match end {
    :closed => extend_line(edit points, first.at)
    :junction => extend_line(edit points, last.at.toward(last.heading))
    :edge(_) => {}
  }

  proof takes_a_short_step(last.at, points[points.size - 1])

  Segment { left: first.left, right: first.right, points, start, end }
}

// Says why a segment goes no further than the crossing at `at`.
fn open_ending(tile: Raster, at: Point, outward: Direction) -> Ending {
  proved require is_inside(tile, at) and is_dead_end(tile, at.x + outward.dx, at.y + outward.dy)
  proved require (at.x + outward.dx) % 2 != 0 and (at.y + outward.dy) % 2 != 0

  beyond = at.toward(outward)
  if not is_inside(tile, beyond) { return :edge(outward) }
  if not is_junction(tile, beyond) { panic("a segment stops in the middle of a tile") }
  :junction
}

fn is_inside(tile: Raster, point: Point) -> Bool {
  0 <= point.x <= 2 * (tile.width - 1) and 0 <= point.y <= 2 * (tile.height - 1)
}

// Whether three or four units meet in the square around `center`.
fn is_junction(tile: Raster, center: Point) -> Bool {
  a = unit_at(tile, center.toward(:north).toward(:west))
  b = unit_at(tile, center.toward(:north).toward(:east))
  c = unit_at(tile, center.toward(:south).toward(:west))
  d = unit_at(tile, center.toward(:south).toward(:east))
  all_differ(a, b, c) or all_differ(a, b, d) or all_differ(a, c, d) or all_differ(b, c, d)
}

fn all_differ(a: Unit, b: Unit, c: Unit) -> Bool { a != b and a != c and b != c }

fn unit_at(tile: Raster, cell: Point) -> Unit { tile.unit(cell.x / 2, cell.y / 2) }

pub spec fn ends_properly(tile: Raster, segment: Segment) -> Bool {
  Segment { left, right, points, start, end } = segment
  if points.size < 2 or left >= right { return false }
  first = points[0]
  last = points[points.size - 1]
  if start is :closed or end is :closed { return start == end and first == last }
  stops_at(tile, first, start, right, left) and stops_at(tile, last, end, left, right)
}

// `left` and `right` are the segment's units as seen from inside it, looking out at this end.
spec fn stops_at(tile: Raster, at: Point, ending: Ending, left: Unit, right: Unit) -> Bool {
  match ending {
    :closed => false
    :junction => has_junction(tile, at.x, at.y)
    :edge(side) => lies_in(tile, Crossing { at, heading: side, left, right })
      and not has_square(tile, at.x + side.dx, at.y + side.dy)
  }
}

pub spec fn reach_the_edge(tile: Raster, segments: [Segment]) -> Bool {
  every outward: Crossing {
    Crossing { at, heading, .. } = outward
    if lies_in(tile, outward) and not has_square_ahead(tile, outward) {
      any segment in segments {
        begins_on(segment, heading, at) or ends_on(segment, heading, at)
      }
    }
  }
}

pub spec fn begins_on(segment: Segment, side: Direction, at: Point) -> Bool {
  segment.start == :edge(side) and segment.points.first() == at
}

pub spec fn ends_on(segment: Segment, side: Direction, at: Point) -> Bool {
  segment.end == :edge(side) and segment.points.last() == at
}

// If the chain is open and begins or ends on the edge, so does the segment.
spec fn has_same_ends(
  tile: Raster,
  crossings: [Crossing],
  chain: chains.Chain,
  segment: Segment,
) -> Bool {
  if chain.is_ring { return true }
  first = crossings.get(chain.items.first() else -1) else return false
  last = crossings.get(chain.items.last() else -1) else return false
  (has_square_behind(tile, first) or begins_on(segment, turn_around(first.heading), first.at))
    and (has_square_ahead(tile, last) or ends_on(segment, last.heading, last.at))
}

spec fn has_square_ahead(tile: Raster, crossing: Crossing) -> Bool {
  has_square(tile, crossing.at.x + crossing.heading.dx, crossing.at.y + crossing.heading.dy)
}

spec fn has_square_behind(tile: Raster, crossing: Crossing) -> Bool {
  has_square(tile, crossing.at.x - crossing.heading.dx, crossing.at.y - crossing.heading.dy)
}

// Wherever the segment passes between two cells, they have its two units.
pub spec fn keeps_to_its_units(tile: Raster, segment: Segment) -> Bool {
  Segment { left, right, points, .. } = segment
  is_drawable(points) and every at: Point {
    if is_between_cells(at) and passes_through(points, at) {
      any heading: Direction { lies_in(tile, Crossing { at, heading, left, right }) }
    }
  }
}

// Whether the line passes through the crossings that `items` lists, and between no other cells.
spec fn draws(line: [Point], crossings: [Crossing], items: [Int]) -> Bool {
  is_drawable(line) and every point: Point {
    if is_between_cells(point) {
      passes_through(line, point)
        == any item in items { 0 <= item < crossings.size and crossings[item].at == point }
    }
  }
}

spec fn is_between_cells(point: Point) -> Bool { (point.x + point.y) % 2 != 0 }

// A chain of crossings that's a ring, or that can't be made longer at either end.
spec fn is_whole_path(tile: Raster, crossings: [Crossing], chain: chains.Chain) -> Bool {
  items = chain.items
  if items.size == 0 or not every item in items { 0 <= item < crossings.size } { return false }
  first = crossings[items[0]]
  last = crossings[items[items.size - 1]]
  (every item in items { is_crossing(tile, crossings[item]) })
    and (every at in 1..items.size {
      leads_to(tile, crossings[items[at - 1]], crossings[items[at]])
    })
    and if chain.is_ring {
      leads_to(tile, last, first)
    } else {
      is_dead_end(tile, first.at.x - first.heading.dx, first.at.y - first.heading.dy)
        and is_dead_end(tile, last.at.x + last.heading.dx, last.at.y + last.heading.dy)
    }
}

spec fn is_crossing(tile: Raster, crossing: Crossing) -> Bool {
  lies_in(tile, crossing) and crossing.left < crossing.right
}

spec fn is_before(point: Point, x: Int, y: Int) -> Bool {
  point.y < y or point.y == y and point.x < x
}

// No two are at the same point, so none is there twice.
spec fn is_in_reading_order(crossings: [Crossing]) -> Bool {
  every later in 0..crossings.size {
    every earlier in 0..later {
      is_before(crossings[earlier].at, crossings[later].at.x, crossings[later].at.y)
    }
  }
}

spec fn has_all_before(tile: Raster, crossings: [Crossing], x: Int, y: Int) -> Bool {
  every crossing: Crossing {
    crossings.has(crossing) == (is_crossing(tile, crossing) and is_before(crossing.at, x, y))
  }
}

// Each link is a step of a contact, and one is only missing where the contact has to stop.
spec fn are_linked(tile: Raster, crossings: [Crossing], next: [Int?]) -> Bool {
  next.size == crossings.size and every index, from in crossings {
    if next[index] is some(to) {
      0 <= to < crossings.size and leads_to(tile, from, crossings[to])
    } else {
      is_dead_end(tile, from.at.x + from.heading.dx, from.at.y + from.heading.dy)
    }
  }
}

spec fn is_dead_end(tile: Raster, x: Int, y: Int) -> Bool {
  not has_square(tile, x, y) or has_junction(tile, x, y)
}

// Whether the crossing is between two cells of the tile, which have the units that it says.
pub spec fn lies_in(tile: Raster, crossing: Crossing) -> Bool {
  left = turn_left(crossing.heading)
  x = crossing.at.x
  y = crossing.at.y
  crossing.left != crossing.right
    and has_cell(tile, x + left.dx, y + left.dy, crossing.left)
    and has_cell(tile, x - left.dx, y - left.dy, crossing.right)
}

spec fn has_cell(tile: Raster, x: Int, y: Int, unit: Unit) -> Bool {
  x % 2 == 0
    and 0 <= x < 2 * tile.width
    and y % 2 == 0
    and 0 <= y < 2 * tile.height
    and tile.unit(x / 2, y / 2) == unit
}

// Whether a contact that enters a square at `from` leaves it at `to`. It never turns right to cut
// between two cells of the unit on its right.
spec fn leads_to(tile: Raster, from: Crossing, to: Crossing) -> Bool {
  x = from.at.x + from.heading.dx
  y = from.at.y + from.heading.dy
  left = turn_left(from.heading)
  lies_in(tile, to)
    and to.left == from.left
    and to.right == from.right
    and to.at.x == x + to.heading.dx
    and to.at.y == y + to.heading.dy
    and not (turn_left(to.heading) == from.heading
      and has_cell(tile, x + from.heading.dx + left.dx, y + from.heading.dy + left.dy, from.right))
}

// Whether the point is the center of a square of the tile's cells.
spec fn has_square(tile: Raster, x: Int, y: Int) -> Bool {
  x % 2 == 1 and 0 < x < 2 * (tile.width - 1) and y % 2 == 1 and 0 < y < 2 * (tile.height - 1)
}

// Whether three or four units meet at the point, and none of them touches itself across it.
pub spec fn has_junction(tile: Raster, x: Int, y: Int) -> Bool {
  if not has_square(tile, x, y) { return false }
  northwest = tile.unit(x / 2, y / 2)
  northeast = tile.unit(x / 2 + 1, y / 2)
  southwest = tile.unit(x / 2, y / 2 + 1)
  southeast = tile.unit(x / 2 + 1, y / 2 + 1)
  northwest != southeast
    and northeast != southwest
    and (northwest != northeast or southwest != southeast)
    and (northwest != southwest or northeast != southeast)
}
