// What the workers share: which tiles are traced, and which seams are claimed and stitched.
import ./grid { Place, Seam }
import ./seams { Edge, Stitch }

// A traced tile's four sides.
pub data Rim { north: Edge, east: Edge, south: Edge, west: Edge }

// The right to stitch one seam, with its two tiles' rims. Only the board makes one, and it can't
// be copied or dropped.
pub unique type SeamJob { pub readonly seam: Seam, near: Frozen<Rim>, far: Frozen<Rim> } must finish

pub type StitchedSeam { pub readonly seam: Seam, pub readonly stitch: Stitch }

pub type Board {
  pub readonly traced: Map<Place, Frozen<Rim>> = Map(),
  pub readonly claimed: Set<Seam> = Set(),
  pub readonly stitched: List<StitchedSeam> = [],
}
  // No seam is claimed before both of its tiles are traced.
  claim every seam in @claimed { @traced.has(seam.near) and @traced.has(seam.far) }
  // A claim is never given back, so no seam can be claimed twice.
  claim every method {
    every seam in (old self).claimed { @claimed.has(seam) }
  }
  // A tile's rim is never replaced or forgotten.
  claim every method {
    every place, rim in (old self).traced { identical(@traced.get(place), some(rim)) }
  }

pub fn Board.new() -> Board {
  claim result.traced.is_empty() and result.claimed.is_empty() and result.stitched.is_empty()

  Board {}
}

pub fn Board.mark_traced(edit self, place: Place, take rim: Frozen<Rim>) {
  require not @traced.has(place)
  claim every other: Place {
    @traced.has(other) == (other == place or (old @traced).has(other))
  }

  claim identical(@traced.get(place), some(rim))
  claim identical(self, Board { ..old self, traced: @traced })

  @traced[place] = rim
}

// Returns none if one of the seam's tiles isn't traced yet, or the seam is already claimed.
pub fn Board.claim_seam(edit self, seam: Seam) -> SeamJob? {
  claim (result is not none)
    == (@traced.has(seam.near) and @traced.has(seam.far) and not (old @claimed).has(seam))
  claim if result is some(job) { job.seam == seam and @claimed.has(seam) }

  // The job has the rims of the seam's own two tiles.
  claim if result is some(job) {
    identical(@traced.get(seam.near), some(job.near))
      and identical(@traced.get(seam.far), some(job.far))
  }

  // No seam is marked as claimed without a job, since nobody could then stitch it.
  claim every other: Seam {
    @claimed.has(other) == ((old @claimed).has(other) or other == seam and result is not none)
  }

  claim identical(self, Board { ..old self, claimed: @claimed })

  near = try @traced.get(seam.near)
  far = try @traced.get(seam.far)
  if @claimed.has(seam) { return none }
  @claimed.add(seam)
  SeamJob { seam, near, far }
}

// This doesn't need the board, so workers stitch without holding its lock.
pub fn SeamJob.run(take self) -> StitchedSeam {
  claim result.seam == @seam

  // It stitches the two sides that face each other.
  claim if @seam.far.row == @seam.near.row and @seam.far.column > @seam.near.column {
    identical(result.stitch, seams.stitch(@near.east, @far.west))
  }

  claim if @seam.far.column == @seam.near.column and @seam.far.row > @seam.near.row {
    identical(result.stitch, seams.stitch(@near.south, @far.north))
  }

  SeamJob { seam, near, far } = take self
  stitch = if seam.is_vertical() {
    seams.stitch(near.east, far.west)
  } else {
    seams.stitch(near.south, far.north)
  }

  StitchedSeam { seam, stitch }
}

pub fn Board.record(edit self, take done: StitchedSeam) {
  claim identical(self, Board { ..old self, stitched: old @stitched + [done] })

  @stitched.push(done)
}

// Hands over the stitched seams, in the order that they were finished.
pub fn Board.take_stitched(edit self) -> List<StitchedSeam> {
  claim identical(result, old @stitched)

  replace(edit @stitched, [])
}
