// Stitches a tile whose last row is `upper` to one below it whose first row is `lower`.
fn stitch_rows(upper: Str, lower: Str) -> Stitch {
  stitch(edge_with(upper, :south), edge_with(lower, :north))
}

fn edge_with(row: Str, side: Direction) -> Edge {
  tile = raster.parse("{row}\n{row}")
  edge_of(tile, tracing.trace_segments(tile), side)
}

fn is_clean(outcome: Stitch) -> Bool {
  outcome.near_unmatched.is_empty() and outcome.far_unmatched.is_empty() and outcome.clash is none
}

test "ends that meet are joined, the end of one segment to the start of the other" {
  outcome = stitch_rows("1 2 2 1", "1 2 2 1")
  expect is_clean(outcome) and outcome.joins.keys().sorted() == [1, 5]
  expect outcome.joins.all((_, join) => join.near.tip != join.far.tip)
}

test "ends aren't joined if their position, their units or their sides differ" {
  outcome = stitch_rows("1 2 2", each("1 1 2", "1 3 3", "2 1 1"))
  expect outcome.joins.is_empty() and outcome.clash is none
  expect outcome.near_unmatched.size == 1 and outcome.far_unmatched.size == 1
}

test "an error doesn't keep the seam's other ends apart" {
  outcome = stitch_rows("1 2 2 2", "1 2 2 3")
  expect outcome.joins.keys() == [1]
  expect outcome.near_unmatched.is_empty() and outcome.far_unmatched.keys() == [5]
}

test "tiles of two different units clash, though neither has a contact" {
  expect stitch_rows("1 1", "2 2").clash == (1, 2)
}

test "a seam is clean exactly when the two scans of it agree" {
  rows = List.filled_by(81, n => "{n % 3} {n / 3 % 3} {n / 9 % 3} {n / 27}")
  for upper in rows {
    for lower in rows {
      expect is_clean(stitch_rows(upper, lower)) == (upper == lower)
    }
  }
}
