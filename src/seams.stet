// Matches the segment ends that two tiles have on the line of cells that they share.
part proofs/seams

import ./geometry { Direction, Point, turn_around }
import ./raster { Raster, Unit }
import ./tracing { Segment }

pub type Tip = start | end

// One end of one of a tile's segments. `before` is the unit to its north or west along the edge,
// and `after` is the one to its south or east, so they compare directly with the neighbor's.
pub data End { before: Unit, after: Unit, segment: Int, tip: Tip }

// One side of a traced tile. The ends are keyed by their distance along it, in half cells.
pub data Edge { first_unit: Unit, ends: Map<Int, End> }

pub data Join { near: End, far: End }

// The outcome for one seam, keyed as its edges are. So a position has at most one join.
pub data Stitch {
  joins: Map<Int, Join>,
  near_unmatched: Map<Int, End>,
  far_unmatched: Map<Int, End>,

  // The two tiles' units, if each has a different one all along the seam. That's the only way for
  // tiles to disagree without leaving an unmatched end.
  clash: (Unit, Unit)?,
}

// Collects the ends that a tile's segments have on one of its sides.
pub fn edge_of(tile: Raster, segments: [Segment], side: Direction) -> Edge {
  proved require every segment in segments { tracing.ends_properly(tile, segment) }
  proved require tracing.reach_the_edge(tile, segments)
  claim is_edge_of(result, tile, segments, side)
  claim shows_cells(result, tile, side) and shows_labels(result, segments, side)

  var ends = Map<Int, End>()
  for index, segment in segments {
    invariant every at, end in ends {
      is_end_of(end, at, segments, side)
        and has_units_of(end, at, tile, side)
        and end.segment < index
    }

    invariant every earlier in 0..index { has_ends_of(ends, segments[earlier], earlier, side) }

    for tip in Tip.all {
      (ending, point) = match tip {
        :start => (segment.start, segment.points[0])
        :end => (segment.end, segment.points[segment.points.size - 1])
      }

      if ending != :edge(side) { continue }
      at = distance_along(side, point)
      if ends.has(at) { panic("two segments end at one point of an edge") }
      before = unit_along(tile, side, at / 2)
      ends[at] = End { before, after: unit_along(tile, side, at / 2 + 1), segment: index, tip }
    }
  }

  edge = Edge { first_unit: unit_along(tile, side, 0), ends }
  proof shows_its_cells(edge, tile, segments, side)
  edge
}

// The edge has each end that a segment has on that side, and no others, with the tile's units.
pub spec fn is_edge_of(edge: Edge, tile: Raster, segments: [Segment], side: Direction) -> Bool {
  edge.first_unit == cell_along(tile, side, 0)
    and (every index, segment in segments { has_ends_of(edge.ends, segment, index, side) })
    and every at, end in edge.ends {
      is_end_of(end, at, segments, side) and has_units_of(end, at, tile, side)
    }
}

// The edge has an end wherever the unit changes along the side, and nowhere else.
pub spec fn shows_cells(edge: Edge, tile: Raster, side: Direction) -> Bool {
  edge.first_unit == cell_along(tile, side, 0)
    and (every at, end in edge.ends {
      at % 2 == 1 and end.before != end.after and has_units_of(end, at, tile, side)
    })
    and every cell: Size {
      if changes_after(tile, side, cell) { edge.ends.has(2 * cell + 1) }
    }
}

spec fn changes_after(tile: Raster, side: Direction, cell: Int) -> Bool {
  cell_along(tile, side, cell) is some(before)
    and cell_along(tile, side, cell + 1) is some(after)
    and before != after
}

pub spec fn shows_labels(edge: Edge, segments: [Segment], side: Direction) -> Bool {
  every _, end in edge.ends { is_labeled_by(end, segments, side) }
}

// The end's units are its segment's, and which is first depends only on the way that it's heading.
spec fn is_labeled_by(end: End, segments: [Segment], side: Direction) -> Bool {
  segment = segments.get(end.segment) else return false
  Segment { left, right, .. } = segment
  is_left_first = (end.tip is :end) == (side is :north | :east)
  left < right
    and (end.before, end.after) == if is_left_first { (left, right) } else { (right, left) }
}

spec fn has_ends_of(ends: Map<Int, End>, segment: Segment, index: Int, side: Direction) -> Bool {
  every tip: Tip {
    if position_of(segment, tip, side) is some(at) {
      ends.get(at) is some(end) and end.segment == index and end.tip == tip
    }
  }
}

spec fn is_end_of(end: End, at: Int, segments: [Segment], side: Direction) -> Bool {
  segments.get(end.segment) is some(segment) and position_of(segment, end.tip, side) == at
}

spec fn has_units_of(end: End, at: Int, tile: Raster, side: Direction) -> Bool {
  end.before == cell_along(tile, side, at / 2) and end.after == cell_along(tile, side, at / 2 + 1)
}

// How far along the side the segment has this tip, if it's on that side.
spec fn position_of(segment: Segment, tip: Tip, side: Direction) -> Int? {
  if (if tip is :start { segment.start } else { segment.end }) != :edge(side) { return none }
  point = try if tip is :start { segment.points.first() } else { segment.points.last() }
  if side.dx == 0 { point.x } else { point.y }
}

// The unit of one of the tile's outermost cells on a side, counting from the north or the west.
pub spec fn cell_along(tile: Raster, side: Direction, cell: Int) -> Unit? {
  column = if side.dx == 0 { cell } else if side.dx < 0 { 0 } else { tile.width - 1 }
  row = if side.dy == 0 { cell } else if side.dy < 0 { 0 } else { tile.height - 1 }
  if 0 <= column < tile.width and 0 <= row < tile.height { tile.unit(column, row) } else { none }
}

table distance_along(side: Direction, point: Point) -> Int {
  :north or :south | _ => point.x
  :east or :west   | _ => point.y
}

fn unit_along(tile: Raster, side: Direction, cell: Int) -> Unit {
  match side {
    :north => tile.unit(cell, 0)
    :south => tile.unit(cell, tile.height - 1)
    :west => tile.unit(0, cell)
    :east => tile.unit(tile.width - 1, cell)
  }
}

pub fn stitch(near: Edge, far: Edge) -> Stitch {
  // Only ends at the same position, with the same units the same way round, are joined.
  claim every at, join in result.joins {
    near.ends.get(at) == join.near
      and far.ends.get(at) == join.far
      and join.near.before == join.far.before
      and join.near.after == join.far.after
  }

  // Ends that meet are never left apart.
  claim every at, end in near.ends {
    if far.ends.get(at) is some(other) and other.before == end.before and other.after == end.after {
      result.joins.has(at)
    }
  }

  // No end goes missing. Each is either joined or listed, and nothing else is listed.
  claim every at: Int {
    result.near_unmatched.get(at) == if result.joins.has(at) { none } else { near.ends.get(at) }
  }

  claim every at: Int {
    result.far_unmatched.get(at) == if result.joins.has(at) { none } else { far.ends.get(at) }
  }

  // A clash is reported exactly when the tiles' units differ and neither has an end to show it.
  claim result.clash
    == if near.ends.size + far.ends.size > 0 or near.first_unit == far.first_unit {
      none
    } else {
      some((near.first_unit, far.first_unit))
    }

  var joins = Map<Int, Join>()
  for at, end in near.ends {
    other = far.ends.get(at) else continue
    if (end.before, end.after) == (other.before, other.after) {
      joins[at] = Join { near: end, far: other }
    }
  }

  is_clash = near.ends.is_empty() and far.ends.is_empty() and near.first_unit != far.first_unit
  Stitch {
    joins,
    near_unmatched: unmatched(near, joins),
    far_unmatched: unmatched(far, joins),
    clash: if is_clash { (near.first_unit, far.first_unit) } else { none },
  }
}

fn unmatched(edge: Edge, joins: Map<Int, Join>) -> Map<Int, End> {
  var ends = edge.ends
  ends.retain((at, _) => not joins.has(at))
  ends
}

// `far` is the edge that faces `near`, from the tile that's beyond `side`.
pub proof fn no_misreading_is_missed(
  near: Edge,
  near_tile: Raster,
  far: Edge,
  far_tile: Raster,
  side: Direction,
) {
  require shows_cells(near, near_tile, side), shows_cells(far, far_tile, turn_around(side))
  require if side.dx == 0 {
    near_tile.width == far_tile.width
  } else {
    near_tile.height == far_tile.height
  }

  // Nothing is reported exactly when the two tiles read each of their shared cells alike.
  claim if stitch(near, far) returns outcome {
    reports_nothing(outcome) == every cell: Size {
      cell_along(near_tile, side, cell) == cell_along(far_tile, turn_around(side), cell)
    }
  }

  if stitch(near, far) returns outcome {
    facing = turn_around(side)

    if reports_nothing(outcome) {
      prove every at: Int { near.ends.has(at) == far.ends.has(at) }

      agree_everywhere(near, near_tile, side, far, far_tile, facing)
    } else if every cell: Size {
      cell_along(near_tile, side, cell) == cell_along(far_tile, facing, cell)
    } {
      has_the_same_ends(near, near_tile, side, far, far_tile, facing)
      has_the_same_ends(far, far_tile, facing, near, near_tile, side)
    }
  }
}

spec fn reports_nothing(outcome: Stitch) -> Bool {
  outcome.near_unmatched.is_empty() and outcome.far_unmatched.is_empty() and outcome.clash is none
}

pub proof fn joins_continue_a_contact(
  near: Edge,
  near_segments: [Segment],
  far: Edge,
  far_segments: [Segment],
  side: Direction,
) {
  require shows_labels(near, near_segments, side),
    shows_labels(far, far_segments, turn_around(side))

  // Joined segments have the same left and right units, and one begins where the other ends.
  claim if stitch(near, far) returns outcome {
    every _, join in outcome.joins {
      near_segments.get(join.near.segment) is some(a)
        and far_segments.get(join.far.segment) is some(b)
        and a.left == b.left
        and a.right == b.right
        and join.near.tip != join.far.tip
    }
  }
}
