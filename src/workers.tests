import sim
import tasks
import ./contacts
import ./mismatches
import ./model
import ./mosaic { Mosaic }
import ./samples { grid_of, misread_map, text_of }

with Progress = Board.new()

data Unreadable {}

// Every tile has a contact that crosses each of its sides.
fn slow_tile() -> Raster {
  _ = tasks.sleep(1ms * Sim.below(3))
  raster.parse("1 2 1\n2 2 2\n1 2 1") catch _ { panic("the tile is valid") }
}

fn times_stitched(seam: grid.Seam) -> Int { Progress.stitched.count(done => done.seam == seam) }

fn keeps_the_rules(layout: Grid) -> Bool {
  layout.seams().all(seam => {
    is_ready = Progress.traced.has(seam.near) and Progress.traced.has(seam.far)
    Progress.claimed.has(seam) == is_ready and times_stitched(seam) <= if is_ready { 1 } else { 0 }
  })
}

test "in any order, each seam is stitched once, and only after both of its tiles" {
  (rows, columns) = each((1, 1), (1, 3), (2, 2), (3, 3))
  layout = grid_of(rows, columns)
  always(
    () => keeps_the_rules(layout),
    () => {
      _ = simulate(only: [], () => work_through(layout, _ => slow_tile()))
    },
  )

  expect layout.seams().all(seam => times_stitched(seam) == 1)
}

test "the result doesn't depend on which worker is first" {
  layout = grid_of(2, 3)
  result = simulate(only: [], () => survey(layout, _ => slow_tile()))
  expect result.seams.map(done => done.seam) == layout.seams()
  expect result.seams.all(done => done.stitch.joins.size == 2)
}

test "in any order, tiles that all differ give the model's contacts and seam points" (seed: u64) {
  scans = misread_map(seed)
  layout = grid_of(scans.size, scans[0].size)
  result = simulate(only: [], () => survey(layout, place => {
    _ = tasks.sleep(1ms * Sim.below(3))
    raster.parse(text_of(scans[place.row][place.column].cells))
  }))

  map = Mosaic.new(layout, result)
  expect contacts.assemble(map) == model.contacts_of(scans)
  expect mismatches.list(map) == model.mismatches_of(scans)
}

test "a tile that can't be read fails the survey, and none of its seams is stitched" {
  layout = grid_of(2, 2)
  bad = layout.places()[each(0..4)]
  always(
    () => keeps_the_rules(layout),
    () => simulate(only: [], () => {
      expect work_through(layout, place => {
        if place == bad { fail Unreadable {} }
        slow_tile()
      }) fails Unreadable {}
    }),
  )

  expect not Progress.traced.has(bad)
}

test "the replay that's proved stitches what the workers do" {
  layout = grid_of(2, 3)
  blank = seams.Edge { first_unit: 0, ends: Map() }
  rim = Frozen.of(Rim { north: blank, east: blank, south: blank, west: blank })
  stitched = stitched_in_order(layout, layout.places().reversed(), rim)
  expect Set.of(stitched) == Set.of(survey(layout, _ => slow_tile()).seams.map(done => done.seam))
}
