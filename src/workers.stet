// Traces the tiles on all cores. Whichever worker finishes a seam's second tile stitches that seam.
part proofs/workers

import cores
import ./board { Board, Rim, SeamJob, StitchedSeam }
import ./frame { Tile, TileSize }
import ./grid { Grid, Place }
import ./raster { Extent, Raster }
import ./seams
import ./tracing { Segment }

locked port Progress = Board { mark_traced, claim_seam, record, take_stitched }

// All that's kept of a tile, so a worker only holds one raster at a time.
pub data TracedTile { width: Extent, height: Extent, segments: List<Segment> }

pub TracedTile is Tile {
  fn size(self) -> TileSize {
    claim result.width == @width and result.height == @height

    TileSize { width: @width, height: @height }
  }
}

// The tiles and the seams are in the grid's order, whichever finished first.
pub data Survey { tiles: List<TracedTile>, seams: List<StitchedSeam> }

pub fn survey<E: Copy>(layout: Grid, load: concurrent fn(Place) -> Raster fails E) -> Survey {
  // This is checked on every call.
  claim if succeeds {
    every seam: grid.Seam {
      result.seams.count(done => done.seam == seam) == Int(grid.is_seam_of(layout, seam))
    }
  }

  with Progress = Board.new() {
    tiles = work_through(layout, load)
    Survey { tiles, seams: in_grid_order(layout, Progress.take_stitched()) }
  }
}

fn work_through<E: Copy>(
  layout: Grid,
  load: concurrent fn(Place) -> Raster fails E,
) -> List<TracedTile> {
  cores.map(layout.places(), place => trace_and_stitch(layout, place, load(place)))
}

fn trace_and_stitch(layout: Grid, place: Place, tile: Raster) -> TracedTile {
  claim result.width == tile.width and result.height == tile.height
  claim result.segments == tracing.trace_segments(tile)

  // The board is given this tile's place, and the ends of the very segments that are returned.
  claim any mark_and_claim(given, marked, rim) returned _ {
    identical(given, layout) and marked == place and is_rim_of(rim, tile, result.segments)
  }

  claim mark_and_claim.calls.size == 1

  // Each job that it's granted is run, and its outcome is recorded.
  claim any mark_and_claim(_, _, _) returned jobs {
    Progress.record.calls.map(call => call.args.done.seam) == jobs.map(job => job.seam)
  }

  segments = tracing.trace_segments(tile)
  rim = Rim {
    north: seams.edge_of(tile, segments, :north),
    east: seams.edge_of(tile, segments, :east),
    south: seams.edge_of(tile, segments, :south),
    west: seams.edge_of(tile, segments, :west),
  }

  jobs = mark_and_claim(layout, place, Frozen.of(rim))
  spec granted = jobs.map(job => job.seam)
  for count, job in take jobs {
    // Without this, the proof takes a minute.
    invariant Progress.record.calls.map(call => call.args.done.seam) == granted[..count]

    Progress.record(job.run())
  }

  TracedTile { width: tile.width, height: tile.height, segments }
}

// This is one step, so no other worker ever sees a seam that's ready and has no owner.
fn mark_and_claim(layout: Grid, place: Place, take rim: Frozen<Rim>) -> List<SeamJob> {
  // Once the tile is marked, each of its seams is asked for. So a seam's second tile finds it
  // ready.
  claim Progress.mark_traced.calls.size == 1
  claim before Progress.mark_traced(marked, given) { marked == place and identical(given, rim) }
  claim before Progress.claim_seam(seam) {
    Progress.mark_traced(place) returned _ and grid.is_seam_of(layout, seam)
  }

  claim every seam: grid.Seam {
    if grid.is_seam_of(layout, seam) and (seam.near == place or seam.far == place) {
      Progress.claim_seam(seam) called
    }
  }

  // Each job that the board grants is handed on to be run, since no other worker can get it.
  claim every Progress.claim_seam(_) returned granted {
    if granted is some(job) { result.any(kept => kept.seam == job.seam) }
  }

  around = layout.seams_around(place)
  atomic Progress {
    Progress.mark_traced(place, rim)
    var jobs = List<SeamJob>()
    for seam in around { jobs.push(Progress.claim_seam(seam) else continue) }
    jobs
  }
}

fn in_grid_order(layout: Grid, take stitched: List<StitchedSeam>) -> List<StitchedSeam> {
  stitched.sort_by(done => (layout.index_of(done.seam.near), layout.index_of(done.seam.far)))
  if stitched.map(done => done.seam) != layout.seams() {
    panic("a seam wasn't stitched exactly once")
  }

  stitched
}

spec fn is_rim_of(rim: Rim, tile: Raster, segments: [Segment]) -> Bool {
  seams.is_edge_of(rim.north, tile, segments, :north)
    and seams.is_edge_of(rim.east, tile, segments, :east)
    and seams.is_edge_of(rim.south, tile, segments, :south)
    and seams.is_edge_of(rim.west, tile, segments, :west)
}
