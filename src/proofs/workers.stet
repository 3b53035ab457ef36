// A proof can't follow the board from one call of a shared port to the next. So this makes the
// calls that `mark_and_claim` is proved to make, on a plain board. As each tile's calls are one
// atomic step, a real run is the same as this for some order of the tiles.
part of workers

// Returns the seams that get stitched if these tiles are traced, in this order.
pub fn stitched_in_order(layout: Grid, order: [Place], rim: Frozen<Rim>) -> List<grid.Seam> {
  // Each seam is stitched exactly once if both of its tiles are traced, and otherwise never.
  claim every seam: grid.Seam {
    result.count_of(seam)
      == Int(grid.is_seam_of(layout, seam) and order.has(seam.near) and order.has(seam.far))
  }

  var progress = Board.new(), stitched = List<grid.Seam>()
  for count, place in order {
    invariant every other: Place { progress.traced.has(other) == order[..count].has(other) }
    invariant every seam: grid.Seam {
      progress.claimed.has(seam) == is_ready(layout, progress, seam)
    }

    around = layout.seams_around(place)
    progress.mark_traced(place, rim)
    for asked, seam in around {
      invariant every other: grid.Seam {
        stitched.count_of(other) == Int(progress.claimed.has(other))
      }

      invariant every other: grid.Seam {
        if progress.claimed.has(other) { is_ready(layout, progress, other) }
      }

      invariant every other: grid.Seam {
        if is_ready(layout, progress, other) {
          progress.claimed.has(other) or around[asked..].has(other)
        }
      }

      job = progress.claim_seam(seam) else continue
      stitched.push(job.run().seam)
    }
  }

  stitched
}

spec fn is_ready(layout: Grid, progress: Board, seam: grid.Seam) -> Bool {
  grid.is_seam_of(layout, seam) and progress.traced.has(seam.near) and progress.traced.has(seam.far)
}
