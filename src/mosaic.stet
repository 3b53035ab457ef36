// Puts the traced tiles in their places on the map, once all of their sizes are known.
import ./geometry { Point }
import ./grid { Grid, Place }
import ./workers { Survey, TracedTile }
import ./raster { Extent }

pub type Mosaic {
  pub readonly layout: Grid,
  pub readonly survey: Survey,
  column_starts: List<Int>,
  row_starts: List<Int>,
}

// A tile that isn't as wide as the first in its column, or as high as the first in its row.
pub data Misfit { tile: Text, other: Text, measure: Measure, found: Int, expected: Int }

pub type Measure = columns | rows

pub Misfit is Shown {
  fn text(self) -> Text {
    "{@tile} has {@found} {@measure.name}, but {@other} has {@expected}"
  }
}

pub fn Mosaic.new(take layout: Grid, take survey: Survey) -> Mosaic {
  for place in layout.places() {
    check_fit(layout, survey, place, Place { ..place, row: 0 }, :columns)
    check_fit(layout, survey, place, Place { ..place, column: 0 }, :rows)
  }

  widths = List.filled_by(layout.columns, column => survey.tiles[column].width)
  heights = List.filled_by(layout.rows, row => survey.tiles[row * layout.columns].height)
  Mosaic { layout, survey, column_starts: starts_of(widths), row_starts: starts_of(heights) }
}

// Converts a point in one tile to a point on the map.
pub fn Mosaic.on_map(self, place: Place, point: Point) -> Point {
  Point { x: @column_starts[place.column] + point.x, y: @row_starts[place.row] + point.y }
}

fn check_fit(layout: Grid, survey: Survey, place: Place, other: Place, measure: Measure) {
  found = size_of(survey.tiles[layout.index_of(place)], measure)
  expected = size_of(survey.tiles[layout.index_of(other)], measure)
  if found != expected {
    fail Misfit {
      tile: layout.name_of(place),
      other: layout.name_of(other),
      measure,
      found,
      expected,
    }
  }
}

fn size_of(tile: TracedTile, measure: Measure) -> Int {
  match measure {
    :columns => tile.width
    :rows => tile.height
  }
}

// Each tile begins on the last cell of the one before it. The results are in half cells.
fn starts_of(sizes: [Extent]) -> List<Int> {
  var starts = List<Int>(), start = 0
  for size in sizes {
    starts.push(start)
    start += 2 * (size - 1)
  }

  starts
}
