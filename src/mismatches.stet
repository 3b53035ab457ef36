// Lists the places where two tiles' scans of a seam disagree.
import ./geometry { Point }
import ./grid { Place, Seam }
import ./mosaic { Mosaic }
import ./raster { Unit }
import ./seams { End, Stitch }

pub type Problem = unmatched_end | different_unit

// What `tile` has at a point of a seam, and `neighbor` doesn't.
pub data Mismatch {
  at: Point,
  problem: Problem,
  tile: Place,
  neighbor: Place,
  before: Unit,
  after: Unit,
}

// The list goes seam by seam, and along each one from the north or the west.
pub fn list(map: Mosaic) -> List<Mismatch> {
  map.survey.seams.flat_map(done => along_seam(map, done.seam, done.stitch))
}

fn along_seam(map: Mosaic, seam: Seam, stitch: Stitch) -> List<Mismatch> {
  // Each unmatched end is listed, with its own units and tile, and nothing else is.
  claim if stitch.clash is none {
    result.size == stitch.near_unmatched.size + stitch.far_unmatched.size
      and (every at, end in stitch.near_unmatched {
        any found in result {
          lists(found, end, seam.near, seam.far) and found.at == point_on(map, seam, at)
        }
      })
      and every at, end in stitch.far_unmatched {
        any found in result {
          lists(found, end, seam.far, seam.near) and found.at == point_on(map, seam, at)
        }
      }
  }

  // A clash is listed once for each tile, with the unit that it has.
  claim if stitch.clash is some((near_unit, far_unit)) {
    result.map(found => (found.problem, found.tile, found.before)) == [
      (Problem.different_unit, seam.near, near_unit),
      (Problem.different_unit, seam.far, far_unit),
    ]
  }

  Seam { near, far } = seam
  if stitch.clash is some((near_unit, far_unit)) {
    at = point_on(map, seam, 0)
    return [different_unit(at, near, far, near_unit), different_unit(at, far, near, far_unit)]
  }

  found = stitch.near_unmatched.map((at, end) => unmatched(point_on(map, seam, at), near, far, end))
    + stitch.far_unmatched.map((at, end) => unmatched(point_on(map, seam, at), far, near, end))
  found.sorted_by(mismatch => mismatch.at.reading_order())
}

fn unmatched(at: Point, tile: Place, neighbor: Place, end: End) -> Mismatch {
  Mismatch { at, problem: :unmatched_end, tile, neighbor, before: end.before, after: end.after }
}

fn different_unit(at: Point, tile: Place, neighbor: Place, unit: Unit) -> Mismatch {
  Mismatch { at, problem: :different_unit, tile, neighbor, before: unit, after: unit }
}

// A seam is the west or north side of its far tile.
fn point_on(map: Mosaic, seam: Seam, distance: Int) -> Point {
  in_tile = if seam.is_vertical() {
    Point { x: 0, y: distance }
  } else {
    Point { x: distance, y: 0 }
  }

  map.frame.on_map(seam.far, in_tile)
}

spec fn lists(found: Mismatch, end: End, tile: Place, neighbor: Place) -> Bool {
  found.problem is :unmatched_end
    and found.tile == tile
    and found.neighbor == neighbor
    and found.before == end.before
    and found.after == end.after
}
