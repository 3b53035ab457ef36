// Maps and helpers for the other tests to use.
import random
import ./contacts
import ./grid { Grid }
import ./mismatches
import ./model { Cells, Scan, Scans }
import ./mosaic { Mosaic }
import ./patches { Patch }
import ./raster { Raster }
import ./runs
import ./sheet { Sheet }
import ./speck_model { Reading }
import ./workers

// Tests write a tile on one line, with slashes between its rows. Returns the text of its file.
pub fn file_of(rows: Str) -> Text { rows.replace("/", "\n") }

pub fn raster_of(rows: Str) -> Raster { raster.parse(file_of(rows)) }

pub fn grid_of(rows: Int, columns: Int) -> Grid {
  Grid.new(List.filled_by(rows * columns, index => "{index / columns}_{index % columns}.tile"))
}

// Traces, stitches and places a grid of tiles.
pub fn mosaic_of(tiles: [List<Text>]) -> Mosaic {
  layout = grid_of(tiles.size, tiles[0].size)
  Mosaic.new(layout, workers.survey(layout, place => raster_of(tiles[place.row][place.column])))
}

// Packs and places a grid of tiles.
pub fn sheet_of(tiles: [List<Text>]) -> Sheet {
  Sheet.new(
    grid_of(tiles.size, tiles[0].size),
    tiles.flatten().map(rows => runs.pack(raster_of(rows))),
  )
}

// The y and x of a patch's first cell, and its unit.
pub type PatchName = (Int, Int, Int)

pub fn name_of(patch: Patch) -> PatchName { (patch.at.y / 2, patch.at.x / 2, patch.unit) }

// The same, for one of the model's patches.
pub fn name_in_model(cells: [Reading]) -> PatchName { (cells[0].y, cells[0].x, cells[0].unit) }

pub fn text_of(cells: Cells) -> Text {
  cells.map(row => row.map(unit => "{unit}").join(" ")).join("\n")
}

pub fn texts_of(scans: Scans) -> List<List<Text>> {
  scans.map(strip => strip.map(scan => text_of(scan.cells)))
}

// A --min-area for the random maps, which have at most 144 cells.
pub type Area = Int where 1 <= it <= 20

// Each cell tends to copy a neighbor, which gives long contacts as well as specks and junctions.
pub fn random_map(edit rng: random.Rng) -> Cells {
  (width, height, units) = (2 + rng.below(11), 2 + rng.below(11), 2 + rng.below(3))
  var cells = List.filled(height, List.filled(width, 0))
  for y in 0..height {
    for x in 0..width {
      cells[y][x] = match rng.below(3) {
        0 if x > 0 => cells[y][x - 1]
        1 if y > 0 => cells[y - 1][x]
        else => rng.below(units) - 1
      }
    }
  }

  cells
}

// The first and last cell of each tile along one side of the map.
fn random_spans(edit rng: random.Rng, size: Int) -> List<(Int, Int)> {
  var spans = List<(Int, Int)>(), first = 0
  for last in 1..size {
    if last < size - 1 and rng.below(3) > 0 { continue }
    spans.push((first, last))
    first = last
  }

  spans
}

pub fn cut_at_random(edit rng: random.Rng, cells: Cells) -> Scans {
  column_spans = random_spans(edit rng, cells[0].size)
  random_spans(edit rng, cells.size).map(((top, bottom)) => {
    column_spans.map(((left, right)) => Scan {
      column: left,
      row: top,
      cells: cells[top..bottom + 1].map(row => copy row[left..right + 1]),
    })
  })
}

// A random map, cut at random, in which about half of the tiles were scanned wrongly.
pub fn misread_map(seed: u64) -> Scans {
  var rng = random.new(seed)
  cells = random_map(edit rng)
  var scans = cut_at_random(edit rng, cells)
  for edit strip in scans {
    for edit scan in strip {
      if rng.below(2) == 0 { misread(edit rng, edit scan.cells) }
    }
  }

  scans
}

fn misread(edit rng: random.Rng, edit cells: Cells) {
  (x, y, wrong) = (rng.below(cells[0].size), rng.below(cells.size), rng.below(5) - 1)
  right = cells[y][x]
  cells = match rng.below(4) {
    // There's a speck.
    0 => {
      cells[y][x] = wrong
      return
    }
    // The scan slipped by a cell.
    1 => List.filled_by(cells.size, row => copy cells[max(row - 1, 0)])
    // Two units were taken for each other.
    2 => cells.map(row => row.map(unit => {
      if unit == right { wrong } else if unit == wrong { right } else { unit }
    }))
    // The tile is blank.
    else => cells.map(row => row.map(_ => wrong))
  }
}

// FROM and TO pairs that don't clash. Some are repeated, and some codes are on no map.
pub fn random_merges(seed: u64) -> List<(Int, Int)> {
  var rng = random.new(~seed), codes: List<Int> = [-9999, -1, 0, 1, 2, 3]
  rng.shuffle(edit codes)
  pairs = codes[2..].map(from => (from, codes[rng.below(2)]))
  List.filled_by(1 + rng.below(4), _ => pairs[rng.below(pairs.size)])
}

test "the misread maps have every kind of contact and of seam point" {
  maps = List.filled_by(40, seed => misread_map(u64(seed)))
  starts = maps.flat_map(scans => model.contacts_of(scans).map(contact => contact.start))
  expect Set.of(starts) == Set.of(contacts.Terminus.all)
  problems = maps.flat_map(scans => model.mismatches_of(scans).map(found => found.problem))
  expect Set.of(problems) == Set.of(mismatches.Problem.all)
  expect maps.any(scans => model.mismatches_of(scans).is_empty())
}
