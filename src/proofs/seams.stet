// Lemmas for the claims in seams.stet.
part of seams

proof fn shows_its_cells(edge: Edge, tile: Raster, segments: [Segment], side: Direction) {
  require is_edge_of(edge, tile, segments, side), tracing.reach_the_edge(tile, segments)
  require every segment in segments { tracing.ends_properly(tile, segment) }
  claim shows_cells(edge, tile, side)
  claim shows_labels(edge, segments, side)

  prove every at, end in edge.ends { at % 2 == 1 and is_labeled_by(end, segments, side) }

  prove every cell: Size {
    if changes_after(tile, side, cell) { edge.ends.has(2 * cell + 1) }
  } by {
    at = point_along(tile, side, 2 * cell + 1)
    before = unit_along(tile, side, cell)
    after = unit_along(tile, side, cell + 1)
    (left, right) = if side is :north | :east { (before, after) } else { (after, before) }
    prove tracing.lies_in(tile, tracing.Crossing { at, heading: side, left, right })
  }
}

spec fn point_along(tile: Raster, side: Direction, distance: Int) -> Point {
  require 0 <= distance < 1 << 60

  match side {
    :north => Point { x: distance, y: 0 }
    :south => Point { x: distance, y: 2 * (tile.height - 1) }
    :west => Point { x: 0, y: distance }
    :east => Point { x: 2 * (tile.width - 1), y: distance }
  }
}

spec fn meets(edge: Edge, other: Edge) -> Bool {
  every at, end in edge.ends {
    other.ends.get(at) is some(met) and met.before == end.before and met.after == end.after
  }
}

proof fn has_the_same_ends(
  a: Edge,
  a_tile: Raster,
  a_side: Direction,
  b: Edge,
  b_tile: Raster,
  b_side: Direction,
) {
  require shows_cells(a, a_tile, a_side), shows_cells(b, b_tile, b_side)
  require every cell: Size {
    cell_along(a_tile, a_side, cell) == cell_along(b_tile, b_side, cell)
  }

  claim meets(a, b) and a.first_unit == b.first_unit

  prove every at, _ in a.ends { b.ends.has(at) } by { prove changes_after(b_tile, b_side, at / 2) }
}

// Two rows that change at the same places, and between the same units, differ everywhere or
// nowhere.
proof fn agree_everywhere(
  a: Edge,
  a_tile: Raster,
  a_side: Direction,
  b: Edge,
  b_tile: Raster,
  b_side: Direction,
) {
  require shows_cells(a, a_tile, a_side), shows_cells(b, b_tile, b_side), meets(a, b), meets(b, a)
  require every cell: Size {
    (cell_along(a_tile, a_side, cell) is none) == (cell_along(b_tile, b_side, cell) is none)
  }

  require not a.ends.is_empty() or a.first_unit == b.first_unit
  claim every cell: Size {
    cell_along(a_tile, a_side, cell) == cell_along(b_tile, b_side, cell)
  }

  length = if a_side.dx == 0 { a_tile.width } else { a_tile.height }
  prove every cell in 0..length - 1 {
    (cell_along(a_tile, a_side, cell) == cell_along(b_tile, b_side, cell))
      == (cell_along(a_tile, a_side, cell + 1) == cell_along(b_tile, b_side, cell + 1))
  } by {
    prove if changes_after(a_tile, a_side, cell) or changes_after(b_tile, b_side, cell) {
      a.ends.has(2 * cell + 1) and b.ends.has(2 * cell + 1)
    }
  }

  prove every cell in 0..length {
    (cell_along(a_tile, a_side, cell) == cell_along(b_tile, b_side, cell))
      == (a.first_unit == b.first_unit)
  }

  if a.ends.entry_list().first() is some(entry) {
    prove 0 <= entry.key / 2 < length
      and cell_along(a_tile, a_side, entry.key / 2) == cell_along(b_tile, b_side, entry.key / 2)
  }
}
