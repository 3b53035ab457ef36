// Where each tile lies on the map, which follows from the tiles' sizes alone.
import ./geometry { Point }
import ./grid { Grid, Place }
import ./map_size { MapSize }
import ./raster { Extent }

pub data TileSize { width: Extent, height: Extent }

// A tile in any form, such as packed or traced.
pub trait Tile { size(self) -> TileSize }

pub type Frame { pub readonly size: MapSize, column_starts: List<Int>, row_starts: List<Int> }

// A tile that isn't as wide as the first in its column, or as high as the first in its row.
pub data Misfit { tile: Text, other: Text, measure: Measure, found: Int, expected: Int }

pub type Measure = columns | rows

pub Misfit is Shown {
  fn text(self) -> Text {
    "{@tile} has {@found} {@measure.name}, but {@other} has {@expected}"
  }
}

// The tiles are in the grid's order.
pub fn Frame.new<T: Tile>(layout: Grid, tiles: [T]) -> Frame {
  claim succeeds == lines_up(layout, tiles)
  claim if succeeds {
    result.closes_seams(layout, tiles) and result.spans(layout, tiles)
  }

  sizes = tiles.map(tile => tile.size())
  for place in layout.places() {
    check_fit(layout, sizes, place, Place { ..place, row: 0 }, :columns)
    check_fit(layout, sizes, place, Place { ..place, column: 0 }, :rows)
  }

  widths = List.filled_by(layout.columns, column => sizes[column].width)
  heights = List.filled_by(layout.rows, row => sizes[row * layout.columns].height)
  size = MapSize { width: span_of(widths), height: span_of(heights) }
  Frame { size, column_starts: starts_of(widths), row_starts: starts_of(heights) }
}

// Converts a point in one tile to a point on the map.
pub fn Frame.on_map(self, place: Place, point: Point) -> Point {
  Point { x: @column_starts[place.column] + point.x, y: @row_starts[place.row] + point.y }
}

fn check_fit(layout: Grid, sizes: [TileSize], place: Place, other: Place, measure: Measure) {
  found = size_of(sizes[layout.index_of(place)], measure)
  expected = size_of(sizes[layout.index_of(other)], measure)
  if found != expected {
    fail Misfit {
      tile: layout.name_of(place),
      other: layout.name_of(other),
      measure,
      found,
      expected,
    }
  }
}

fn size_of(tile: TileSize, measure: Measure) -> Int {
  match measure {
    :columns => tile.width
    :rows => tile.height
  }
}

// Each tile begins on the last cell of the one before it. The results are in half cells.
fn starts_of(sizes: [Extent]) -> List<Int> {
  claim result.size == sizes.size
  claim every at in 0..sizes.size { result[at] == 2 * (sizes[..at].sum() - at) }
  claim every at in 1..sizes.size { result[at] == result[at - 1] + 2 * (sizes[at - 1] - 1) }

  var starts = List<Int>(), start = 0
  for size in sizes {
    starts.push(start)
    start += 2 * (size - 1)
  }

  starts
}

// How many cells a line of tiles covers, given that each shares one with the next.
fn span_of(sizes: [Extent]) -> Int { sizes.sum() - (sizes.size - 1) }

// Whether each tile is as wide as the first in its column, and as high as the first in its row.
pub spec fn lines_up<T: Tile>(layout: Grid, tiles: [T]) -> Bool {
  every place: Place {
    if layout.has(place) {
      tiles.get(place.row * layout.columns + place.column) is some(tile)
        and tiles.get(place.column)?.size().width == tile.size().width
        and tiles.get(place.row * layout.columns)?.size().height == tile.size().height
    }
  }
}

// Whether the two tiles of each seam put its first cell at the same point of the map.
pub spec fn Frame.closes_seams<T: Tile>(self, layout: Grid, tiles: [T]) -> Bool {
  every seam: grid.Seam {
    if grid.is_seam_of(layout, seam) {
      near = tiles[layout.index_of(seam.near)].size()
      corner = if seam.is_vertical() {
        Point { x: 2 * (near.width - 1), y: 0 }
      } else {
        Point { x: 0, y: 2 * (near.height - 1) }
      }

      @on_map(seam.near, corner) == @on_map(seam.far, Point { x: 0, y: 0 })
    }
  }
}

// Whether the size runs from the first cell of the northwest tile to the last of the southeast one.
pub spec fn Frame.spans<T: Tile>(self, layout: Grid, tiles: [T]) -> Bool {
  southeast = Place { row: layout.rows - 1, column: layout.columns - 1 }
  last = tiles[layout.index_of(southeast)].size()
  start = @on_map(Place { row: 0, column: 0 }, Point { x: 0, y: 0 })
  end = @on_map(southeast, Point { x: 2 * (last.width - 1), y: 2 * (last.height - 1) })
  start == Point { x: 0, y: 0 }
    and end.x == 2 * (@size.width - 1)
    and end.y == 2 * (@size.height - 1)
}
