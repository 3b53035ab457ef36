// The harms that merging must never do.
part of merges

import ../geometry { Point }
import ../tracing

// If two tiles read a cell alike, they still do. `a` and `b` are its column and row in each.
pub proof fn tiles_still_agree(
  merges: Merges,
  near: Raster,
  far: Raster,
  a: (Int, Int),
  b: (Int, Int),
) {
  require 0 <= a.0 < near.width, 0 <= a.1 < near.height, 0 <= b.0 < far.width, 0 <= b.1 < far.height
  require near.unit(a.0, a.1) == far.unit(b.0, b.1)

  claim merges.apply(near).unit(a.0, a.1) == merges.apply(far).unit(b.0, b.1)
}

// No segment passes between two neighboring cells whose codes were merged into one unit.
pub proof fn no_contact_inside_a_unit(given: [Merge], tile: Raster, a: (Int, Int), b: (Int, Int)) {
  require 0 <= a.0, 0 <= a.1, b.0 < tile.width, b.1 < tile.height
  require b.0 == a.0 + 1 and b.1 == a.1 or b.0 == a.0 and b.1 == a.1 + 1
  require are_merged(given, tile.unit(a.0, a.1), tile.unit(b.0, b.1))

  claim if Merges.new(given) returns merges {
    every segment in tracing.trace_segments(merges.apply(tile)) {
      not geometry.passes_through(segment.points, Point { x: a.0 + b.0, y: a.1 + b.1 })
    }
  }
}

// Whether both codes are among one TO and its FROMs.
spec fn are_merged(given: [Merge], first: Unit, second: Unit) -> Bool {
  any a in given {
    any b in given {
      a.to == b.to and (first == a.from or first == a.to) and (second == b.from or second == b.to)
    }
  }
}
