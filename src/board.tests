const corner = Place { row: 0, column: 0 }

// Each side has a unit of its own, so a clash shows which two sides were stitched.
fn marked_rim() -> Frozen<Rim> {
  Frozen.of(Rim { north: bare(1), east: bare(2), south: bare(3), west: bare(4) })
}

fn bare(unit: Int) -> Edge { Edge { first_unit: unit, ends: Map() } }

fn try_to_stitch(edit board: Board, seam: Seam) -> StitchedSeam? {
  job = try board.claim_seam(seam)
  job.run()
}

test "a seam is handed out once, after both of its tiles are traced" {
  seam = Seam { near: corner, far: each(Place { row: 0, column: 1 }, Place { row: 1, column: 0 }) }
  (first, second) = each((seam.near, seam.far), (seam.far, seam.near))
  var board = Board.new()
  expect try_to_stitch(edit board, seam) is none
  board.mark_traced(first, marked_rim())
  expect try_to_stitch(edit board, seam) is none
  board.mark_traced(second, marked_rim())

  done = try_to_stitch(edit board, seam) else panic("the seam is ready")
  expect done.stitch.clash == if seam.far.column == 1 { (2, 4) } else { (3, 1) }
  expect try_to_stitch(edit board, seam) is none

  board.record(done)
  expect board.take_stitched().map(stitched => stitched.seam) == [seam]
}
