// Puts the traced tiles in their places on the map, once all of their sizes are known.
import ./geometry { Point }
import ./grid { Grid, Place }
import ./map_size { MapSize }
import ./workers { Survey, TracedTile }
import ./raster { Extent }

pub type Mosaic {
  pub readonly layout: Grid,
  pub readonly survey: Survey,
  pub readonly size: MapSize,
  column_starts: List<Int>,
  row_starts: List<Int>,
}

// A tile that isn't as wide as the first in its column, or as high as the first in its row.
pub data Misfit { tile: Text, other: Text, measure: Measure, found: Int, expected: Int }

pub type Measure = columns | rows

pub Misfit is Shown {
  fn text(self) -> Text {
    "{@tile} has {@found} {@measure.name}, but {@other} has {@expected}"
  }
}

pub fn Mosaic.new(take layout: Grid, take survey: Survey) -> Mosaic {
  // A map is accepted exactly when its tiles line up.
  claim succeeds == lines_up(layout, survey.tiles)

  // The two tiles of a seam put its first cell at the same point of the map.
  claim if succeeds {
    every seam: grid.Seam {
      if grid.is_seam_of(layout, seam) {
        near = survey.tiles[layout.index_of(seam.near)]
        corner = if seam.is_vertical() {
          Point { x: 2 * (near.width - 1), y: 0 }
        } else {
          Point { x: 0, y: 2 * (near.height - 1) }
        }

        result.on_map(seam.near, corner) == result.on_map(seam.far, Point { x: 0, y: 0 })
      }
    }
  }

  // The size runs from the first cell of the northwest tile to the last of the southeast one.
  claim if succeeds {
    southeast = Place { row: layout.rows - 1, column: layout.columns - 1 }
    tile = survey.tiles[layout.index_of(southeast)]
    start = result.on_map(Place { row: 0, column: 0 }, Point { x: 0, y: 0 })
    end = result.on_map(southeast, Point { x: 2 * (tile.width - 1), y: 2 * (tile.height - 1) })
    start == Point { x: 0, y: 0 }
      and end.x == 2 * (result.size.width - 1)
      and end.y == 2 * (result.size.height - 1)
  }

  for place in layout.places() {
    check_fit(layout, survey, place, Place { ..place, row: 0 }, :columns)
    check_fit(layout, survey, place, Place { ..place, column: 0 }, :rows)
  }

  widths = List.filled_by(layout.columns, column => survey.tiles[column].width)
  heights = List.filled_by(layout.rows, row => survey.tiles[row * layout.columns].height)
  size = MapSize { width: span_of(widths), height: span_of(heights) }
  Mosaic { layout, survey, size, column_starts: starts_of(widths), row_starts: starts_of(heights) }
}

// Converts a point in one tile to a point on the map.
pub fn Mosaic.on_map(self, place: Place, point: Point) -> Point {
  Point { x: @column_starts[place.column] + point.x, y: @row_starts[place.row] + point.y }
}

fn check_fit(layout: Grid, survey: Survey, place: Place, other: Place, measure: Measure) {
  found = size_of(survey.tiles[layout.index_of(place)], measure)
  expected = size_of(survey.tiles[layout.index_of(other)], measure)
  if found != expected {
    fail Misfit {
      tile: layout.name_of(place),
      other: layout.name_of(other),
      measure,
      found,
      expected,
    }
  }
}

fn size_of(tile: TracedTile, measure: Measure) -> Int {
  match measure {
    :columns => tile.width
    :rows => tile.height
  }
}

// Each tile begins on the last cell of the one before it. The results are in half cells.
fn starts_of(sizes: [Extent]) -> List<Int> {
  claim result.size == sizes.size
  claim every at in 0..sizes.size { result[at] == 2 * (sizes[..at].sum() - at) }
  claim every at in 1..sizes.size { result[at] == result[at - 1] + 2 * (sizes[at - 1] - 1) }

  var starts = List<Int>(), start = 0
  for size in sizes {
    starts.push(start)
    start += 2 * (size - 1)
  }

  starts
}

// How many cells a line of tiles covers, given that each shares one with the next.
fn span_of(sizes: [Extent]) -> Int { sizes.sum() - (sizes.size - 1) }

spec fn lines_up(layout: Grid, tiles: [TracedTile]) -> Bool {
  every place: Place {
    if layout.has(place) {
      tiles.get(place.row * layout.columns + place.column) is some(tile)
        and tiles.get(place.column)?.width == tile.width
        and tiles.get(place.row * layout.columns)?.height == tile.height
    }
  }
}
