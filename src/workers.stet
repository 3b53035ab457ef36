// Traces the tiles on all cores. Whichever worker finishes a seam's second tile stitches that seam.
import cores
import ./board { Board, Rim, SeamJob, StitchedSeam }
import ./grid { Grid, Place }
import ./raster { Extent, Raster }
import ./seams
import ./tracing { Segment }

locked port Progress = Board { mark_traced, claim_seam, record, take_stitched }

// All that's kept of a tile, so a worker only holds one raster at a time.
pub data TracedTile { width: Extent, height: Extent, segments: List<Segment> }

// The tiles and the seams are in the grid's order, whichever finished first.
pub data Survey { tiles: List<TracedTile>, seams: List<StitchedSeam> }

pub fn survey<E: Copy>(layout: Grid, load: concurrent fn(Place) -> Raster fails E) -> Survey {
  with Progress = Board.new() {
    tiles = work_through(layout, load)
    Survey { tiles, seams: in_grid_order(layout, Progress.take_stitched()) }
  }
}

fn work_through<E: Copy>(
  layout: Grid,
  load: concurrent fn(Place) -> Raster fails E,
) -> List<TracedTile> {
  cores.map(layout.places(), place => trace_and_stitch(layout, place, load(place)))
}

fn trace_and_stitch(layout: Grid, place: Place, tile: Raster) -> TracedTile {
  segments = tracing.trace_segments(tile)
  rim = Rim {
    north: seams.edge_of(tile, segments, :north),
    east: seams.edge_of(tile, segments, :east),
    south: seams.edge_of(tile, segments, :south),
    west: seams.edge_of(tile, segments, :west),
  }

  for job in take mark_and_claim(layout, place, Frozen.of(rim)) { Progress.record(job.run()) }
  TracedTile { width: tile.width, height: tile.height, segments }
}

// This is one step, so no other worker ever sees a seam that's ready and has no owner.
fn mark_and_claim(layout: Grid, place: Place, take rim: Frozen<Rim>) -> List<SeamJob> {
  around = layout.seams_around(place)
  atomic Progress {
    Progress.mark_traced(place, rim)
    var jobs = List<SeamJob>()
    for seam in around { jobs.push(Progress.claim_seam(seam) else continue) }
    jobs
  }
}

fn in_grid_order(layout: Grid, take stitched: List<StitchedSeam>) -> List<StitchedSeam> {
  stitched.sort_by(done => (layout.index_of(done.seam.near), layout.index_of(done.seam.far)))
  if stitched.map(done => done.seam) != layout.seams() {
    panic("a seam wasn't stitched exactly once")
  }

  stitched
}
