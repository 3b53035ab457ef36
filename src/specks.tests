import random
import ./model { Scan, Scans }
import ./samples {
  Area, cut_at_random, misread_map, random_map, raster_of, sheet_of, text_of, texts_of,
}
import ./speck_model { Reading, Row }

// The maps have units from -1 to 3.
type Kept = Int where -1 <= it <= 8

fn cleaned(tiles: [List<Text>], min_area: Int, kept: [Int] = []) -> Cleaned {
  remove(sheet_of(tiles), Rule { min_area, kept: Set.of(kept) })
}

fn Cleaned.rows(self) -> List<Row> {
  @removed.map(removal => {
    Patch { at, cells, unit } = removal.speck
    Row { x: at.x / 2, y: at.y / 2, cells, unit, new_unit: removal.new_unit }
  })
}

// Each cell of each tile, as it was read, and the unit that it has now.
fn Cleaned.outcomes(self, scans: Scans) -> List<(Reading, Int)> {
  @map.layout.places().flat_map(place => {
    (scan, tile) = (scans[place.row][place.column], @tile(place))
    List.filled_by(tile.width * tile.height, index => {
      (x, y) = (index % tile.width, index / tile.width)
      (Reading { y: scan.row + y, x: scan.column + x, unit: scan.cells[y][x] }, tile.unit(x, y))
    })
  })
}

fn becomes(before: Str, min_area: Int, after: Str) -> Bool {
  cleaned([[before]], min_area).tile(Place { row: 0, column: 0 }) == raster_of(after)
}

test "a speck has fewer cells than the smallest area" {
  expect becomes("1 1 1/1 7 7", 2, "1 1 1/1 7 7")
  expect becomes("1 1 1/1 7 7", 3, "1 1 1/1 1 1")
}

test "a speck takes the unit with the most sides, and a tie goes to the lower code" {
  expect becomes("5 5 5/5 9 5/3 3 3", 2, "5 5 5/5 5 5/3 3 3")
  expect becomes("5 5 9/3 3 3", 2, "5 5 3/3 3 3")
  expect becomes("-5 -5 9/3 3 3", 2, "-5 -5 -5/3 3 3")
}

test "the sides of two patches of one unit are added together" {
  expect becomes("5 5 9 5 5/3 3 3 3 3", 2, "5 5 5 5 5/3 3 3 3 3")
}

test "a speck doesn't see what another takes in the same round" {
  expect becomes("5 7 8 3/5 5 3 3", 2, "5 5 3 3/5 5 3 3")
  expect becomes("3 3 7 8/3 3 3 5/5 5 5 5", 2, "3 3 3 5/3 3 3 5/5 5 5 5")
}

test "specks are measured before any change, and stay if no round reaches them" {
  expect becomes("1 1 2/1 1 2", 5, "1 1 2/1 1 2")
  expect cleaned([["1 1 2/1 1 2"]], Int.max_value()).removed.is_empty()
}

test "a speck that takes its own unit isn't counted, but passes it on" {
  expect cleaned([["1 1 2 1 3/1 1 2 1 3"]], 3).rows() == [
    Row { x: 2, y: 0, cells: 2, unit: 2, new_unit: 1 },
    Row { x: 4, y: 0, cells: 2, unit: 3, new_unit: 1 },
  ]
}

test "a kept patch takes in specks only if it's large" {
  expect cleaned([["7 1/1 1"]], 9, [7]).removed.is_empty()
  expect cleaned([["7 7/7 1"]], 3, [7]).rows()
    == [Row { x: 1, y: 1, cells: 1, unit: 1, new_unit: 7 }]
}

test "a kept patch takes in specks if it's large together with another reading" {
  tiles: List<List<Text>> = [["1 7/7 7", "8 8/8 8"]]
  expect cleaned(tiles, 5, [7]).rows() == [Row { x: 0, y: 0, cells: 1, unit: 1, new_unit: 7 }]
  expect cleaned(tiles, 6, [7]).removed.is_empty()
}

test "a speck stays if it's wholly inside a small kept patch" {
  expect cleaned([["7 7 7 1 1 1/7 9 7 1 1 1/7 7 7 1 1 1"]], 9, [7]).removed.is_empty()
}

test "a small kept patch's sides don't count, even if a large patch has its unit" {
  expect cleaned([["7 7 9 9 9 7/7 7 9 9 9 7/7 8 8 8 8 8/7 7 8 8 8 8"]], 7, [7]).rows()
    == [Row { x: 2, y: 0, cells: 6, unit: 9, new_unit: 8 }]
}

test "two readings of one cell are sorted by unit" {
  expect cleaned([["1 8/1 1", "7 1/1 1"]], 2).rows() == [
    Row { x: 1, y: 0, cells: 1, unit: 7, new_unit: 1 },
    Row { x: 1, y: 0, cells: 1, unit: 8, new_unit: 1 },
  ]
}

test "with any errors, the tiles and the rows are the model's" (seed: u64, area: Area, kept: Kept) {
  scans = misread_map(seed)
  (corrected, rows) = speck_model.clean(scans, area, [kept])
  result = cleaned(texts_of(scans), area, [kept])
  expect result.rows() == rows
  expect result.map.layout.places().map(place => result.tile(place))
    == corrected.flatten().map(scan => raster.parse(text_of(scan.cells)))
}

test "only specks change, all tiles change a cell alike, and the rows account for every change" (
  seed: u64,
  area: Area,
  kept: Kept,
) {
  scans = misread_map(seed)
  result = cleaned(texts_of(scans), area, [kept])
  outcomes = result.outcomes(scans)
  new_units = Map.of_pairs(outcomes)
  expect outcomes.all(((cell, unit)) => new_units[cell] == unit)

  for cells in speck_model.patches_of(scans) {
    if cells.size >= area or cells[0].unit == kept {
      expect cells.all(cell => new_units[cell] == cell.unit)
    }
  }

  expect new_units.count((cell, unit) => cell.unit != unit) == result.rows().sum(row => row.cells)
}

test "readings that together cover the smallest area never lose a cell" (seed: u64, area: Area) {
  scans = misread_map(seed)
  new_units = Map.of_pairs(cleaned(texts_of(scans), area).outcomes(scans))
  scanned = speck_model.patches_of(scans)
  for patch, is_large in speck_model.count_as_large(scanned, area) {
    if is_large {
      expect scanned[patch].all(cell => new_units[cell] == cell.unit)
    }
  }
}

test "a speck's new unit comes from a large patch, directly or through other specks" (
  seed: u64,
  area: Area,
) {
  scans = misread_map(seed)
  scanned = speck_model.patches_of(scans)
  kept = scanned[Int(seed % u64(scanned.size))][0].unit
  new_units = Map.of_pairs(cleaned(texts_of(scans), area, [kept]).outcomes(scans))
  units = scanned.map(cells => new_units[cells[0]])

  // Follow each large patch's unit outward, across sides, and never through a small kept patch.
  sides = speck_model.sides_of(scans, scanned)
  var is_reached = speck_model.count_as_large(scanned, area)
  for _ in scanned {
    for patch, across in sides {
      if scanned[patch][0].unit == kept { continue }
      if across.any(other => is_reached[other] and units[other] == units[patch]) {
        is_reached[patch] = true
      }
    }
  }

  for patch, cells in scanned { expect is_reached[patch] or units[patch] == cells[0].unit }
}

// This goes by the ground as it really is, and not by the rule for measuring.
test "whatever codes the tiles read it under, a mappable outcrop never vanishes" (
  seed: u64,
  area: Area,
) {
  var rng = random.new(seed)
  cells = random_map(edit rng)
  scans = cut_at_random(edit rng, cells).map(strip => strip.map(scan => {
    shift = 10 * rng.below(3)
    Scan { ..scan, cells: scan.cells.map(row => row.map(unit => unit + shift)) }
  }))

  outcomes = cleaned(texts_of(scans), area).outcomes(scans)
  intact = Set.of(outcomes
    .filter(((cell, unit)) => cell.unit == unit)
    .map(((cell, _)) => { (cell.y, cell.x) }))

  for outcrop in speck_model.patches_of([[Scan { column: 0, row: 0, cells }]]) {
    if outcrop.size >= area {
      expect outcrop.count(cell => intact.has((cell.y, cell.x))) >= area
    }
  }
}

test "where all tiles agree, it doesn't matter how the map is cut" (seed: u64, area: Area) {
  var rng = random.new(seed)
  cells = random_map(edit rng)
  scans = cut_at_random(edit rng, cells)
  (cut, whole) = (cleaned(texts_of(scans), area), cleaned([[text_of(cells)]], area))
  expect cut.removed == whole.removed
  expect Set.of(cut.outcomes(scans))
    == Set.of(whole.outcomes([[Scan { column: 0, row: 0, cells }]]))
}
