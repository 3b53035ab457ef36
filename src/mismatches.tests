import random
import ./contacts
import ./model
import ./samples { misread_map, mosaic_of, texts_of }

// Describes each mismatch, in half cells.
fn described(tiles: [List<Text>]) -> List<Text> {
  list(mosaic_of(tiles)).map(found => {
    Mismatch { at, problem, tile, before, after, .. } = found
    "{at.x},{at.y} {problem.name} {before}|{after} in {tile.row}_{tile.column}"
  })
}

test "tiles that agree have nothing to list" {
  expect described([["1 1/1 2", "1 1/2 1"], ["1 2/1 1", "2 1/1 1"]]).is_empty()
}

test "a shifted scan leaves an end in each tile" {
  expect described([["1 1 2/1 1 2"], ["1 2 2/1 2 2"]])
    == ["1,2 unmatched_end 1|2 in 1_0", "3,2 unmatched_end 1|2 in 0_0"]
}

test "swapped sides leave two ends at one point" {
  expect described([["1 1/2 2", "2 2/1 1"]])
    == ["2,1 unmatched_end 1|2 in 0_0", "2,1 unmatched_end 2|1 in 0_1"]
}

test "a whole seam of another unit is listed at its first cell" {
  expect described([["1 1/1 1", "2 2/2 2"]])
    == ["2,0 different_unit 1|1 in 0_0", "2,0 different_unit 2|2 in 0_1"]
}

fn noise(edit rng: random.Rng) -> Text {
  List.filled_by(4, _ => List.filled_by(3, _ => "{rng.below(5) / 2}").join(" ")).join("/")
}

test "with any errors, the listed ends are just where contacts are broken" (seed: u64) {
  var rng = random.new(seed)
  map = mosaic_of(List.filled_by(3, _ => List.filled_by(3, _ => noise(edit rng))))

  // The map is 12 by 18 half cells, and its seams are every 4 across and every 6 down.
  var breaks = List<(Int, Int)>()
  for contact in contacts.assemble(map) {
    if contact.start is :closed { continue }
    for Point { x, y } in [contact.points[0], contact.points[contact.points.size - 1]] {
      if x is 4 | 8 or y is 6 | 12 { breaks.push((x, y)) }
    }
  }

  listed = list(map).filter(found => found.problem is :unmatched_end)
  expect listed.map(found => (found.at.x, found.at.y)).sorted() == breaks.sorted()
}

test "with any errors, the list has the model's points, tiles and units, in order" (seed: u64) {
  scans = misread_map(seed)
  expect list(mosaic_of(texts_of(scans))) == model.mismatches_of(scans)
}
