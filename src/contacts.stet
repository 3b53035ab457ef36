// Joins the tiles' segments into the whole map's contacts, as the stitched seams say.
import ./board { StitchedSeam }
import ./chains { Chain }
import ./geometry { Point, extend_line }
import ./grid { Grid, Place }
import ./mosaic { Mosaic }
import ./raster { Unit }
import ./seams { Join }
import ./tracing { Segment }

// Why a contact begins or ends where it does.
pub type Terminus = closed | map_edge | junction | unmatched

pub data Contact { left: Unit, right: Unit, points: List<Point>, start: Terminus, end: Terminus }

data Piece { place: Place, segment: read Segment }

// The order of the contacts, and where a ring begins, don't depend on where the seams were.
pub fn assemble(map: Mosaic) -> List<Contact> {
  var pieces = List<Piece>(), first_pieces = List<Int>()
  for index, place in map.layout.places() {
    first_pieces.push(pieces.size)
    for segment in map.survey.tiles[index].segments { pieces.push(Piece { place, segment }) }
  }

  next = link_pieces(map, first_pieces, pieces.size)
  var contacts = chains.follow(next).map(chain => contact_along(map, pieces, chain))
  contacts.sort_by(
    contact => (contact.points[0].reading_order(), contact.points[1].reading_order())
  )
  contacts
}

// Returns the piece that follows each one, if any does. `first_pieces` has each tile's first.
fn link_pieces(map: Mosaic, first_pieces: [Int], count: Size) -> List<Int?> {
  claim chains.never_merges(result)

  // Each join links its two pieces, and there are no other links.
  claim every done in map.survey.seams { has_links_of(result, done, map.layout, first_pieces) }
  claim result.count(follower => follower is not none)
    == map.survey.seams.sum(done => done.stitch.joins.size)

  var next = List<Int?>.filled(count, none), has_previous = List.filled(count, false)
  for index, done in map.survey.seams {
    invariant next.count(follower => follower is not none)
      == map.survey.seams[..index].sum(earlier => earlier.stitch.joins.size)
    invariant every follower in next {
      if follower is some(to) { 0 <= to < next.size and has_previous[to] }
    }

    first_near = first_pieces[map.layout.index_of(done.seam.near)]
    first_far = first_pieces[map.layout.index_of(done.seam.far)]
    for _, join in done.stitch.joins {
      invariant next.count(follower => follower is not none) + _rest.size()
        == map.survey.seams[..index + 1].sum(earlier => earlier.stitch.joins.size)

      (from, to) = link(join, first_near + join.near.segment, first_far + join.far.segment)
      if next[from] is not none or has_previous[to] { panic("a segment's end is joined twice") }
      next[from] = to
      has_previous[to] = true
    }
  }

  next
}

spec fn has_links_of(next: [Int?], done: StitchedSeam, layout: Grid, first_pieces: [Int]) -> Bool {
  if not layout.has(done.seam.near) or not layout.has(done.seam.far) { return false }
  first_near = first_pieces.get(layout.index_of(done.seam.near)) else return false
  first_far = first_pieces.get(layout.index_of(done.seam.far)) else return false
  every _, join in done.stitch.joins { has_link_of(next, join, first_near, first_far) }
}

// The piece that ends at the join leads to the one that starts there.
spec fn has_link_of(next: [Int?], join: Join, first_near: Int, first_far: Int) -> Bool {
  near = first_near + join.near.segment
  far = first_far + join.far.segment
  (from, to) = if join.near.tip is :end { (near, far) } else { (far, near) }
  0 <= from < next.size and next[from] is some(found) and found == to
}

// Returns a join's two pieces in the order that the contact passes through them.
fn link(join: Join, near: Int, far: Int) -> (Int, Int) {
  match (join.near.tip, join.far.tip) {
    (:end, :start) => (near, far)
    (:start, :end) => (far, near)
    else => panic("joined segments run in opposite directions")
  }
}

fn contact_along(map: Mosaic, pieces: [Piece], chain: Chain) -> Contact {
  var points = List<Point>()
  for index in chain.items {
    piece = pieces[index]
    for point in piece.segment.points {
      // Each segment begins on the point where the one before it ended.
      on_map = map.frame.on_map(piece.place, point)
      if points.last() != on_map { extend_line(edit points, on_map) }
    }
  }

  first = pieces[chain.items[0]]
  last = pieces[chain.items[chain.items.size - 1]]
  Segment { left, right, .. } = first.segment
  start = terminus(map.layout, first.place, first.segment.start)
  if chain.is_ring or start is :closed {
    return Contact { left, right, points: from_top_left(points), start: :closed, end: :closed }
  }

  Contact { left, right, points, start, end: terminus(map.layout, last.place, last.segment.end) }
}

fn terminus(layout: Grid, place: Place, ending: tracing.Ending) -> Terminus {
  match ending {
    :closed => :closed
    :junction => :junction
    :edge(side) => {
      neighbor = Place { row: place.row + side.dy, column: place.column + side.dx }
      if layout.has(neighbor) { :unmatched } else { :map_edge }
    }
  }
}

// Starts a ring again from its first point in reading order, which is always a bend.
fn from_top_left(ring: [Point]) -> List<Point> {
  top_left = ring.find_min_by(point => point.reading_order()) else panic("a ring has points")
  var points = List<Point>()
  for point in ring[top_left..] { extend_line(edit points, point) }
  for point in ring[1..top_left + 1] { extend_line(edit points, point) }
  points
}
