// Puts the traced tiles in their places on the map, once all of their sizes are known.
import ./frame { Frame, TileSize }
import ./geometry { Point }
import ./grid { Grid, Place }
import ./map_size { MapSize }
import ./workers { Survey, TracedTile }

pub type Mosaic {
  pub readonly layout: Grid,
  pub readonly survey: Survey,
  pub readonly size: MapSize,
  frame: Frame,
}

pub fn Mosaic.new(take layout: Grid, take survey: Survey) -> Mosaic {
  // A map is accepted exactly when its tiles line up.
  claim succeeds == lines_up(layout, survey.tiles)

  // The two tiles of a seam put its first cell at the same point of the map.
  claim if succeeds {
    every seam: grid.Seam {
      if grid.is_seam_of(layout, seam) {
        near = survey.tiles[layout.index_of(seam.near)]
        corner = if seam.is_vertical() {
          Point { x: 2 * (near.width - 1), y: 0 }
        } else {
          Point { x: 0, y: 2 * (near.height - 1) }
        }

        result.on_map(seam.near, corner) == result.on_map(seam.far, Point { x: 0, y: 0 })
      }
    }
  }

  // The size runs from the first cell of the northwest tile to the last of the southeast one.
  claim if succeeds {
    southeast = Place { row: layout.rows - 1, column: layout.columns - 1 }
    tile = survey.tiles[layout.index_of(southeast)]
    start = result.on_map(Place { row: 0, column: 0 }, Point { x: 0, y: 0 })
    end = result.on_map(southeast, Point { x: 2 * (tile.width - 1), y: 2 * (tile.height - 1) })
    start == Point { x: 0, y: 0 }
      and end.x == 2 * (result.size.width - 1)
      and end.y == 2 * (result.size.height - 1)
  }

  sizes = survey.tiles.map(tile => TileSize { width: tile.width, height: tile.height })
  frame = Frame.new(layout, sizes)
  Mosaic { layout, survey, size: frame.size, frame }
}

// Converts a point in one tile to a point on the map.
pub fn Mosaic.on_map(self, place: Place, point: Point) -> Point { @frame.on_map(place, point) }

spec fn lines_up(layout: Grid, tiles: [TracedTile]) -> Bool {
  every place: Place {
    if layout.has(place) {
      tiles.get(place.row * layout.columns + place.column) is some(tile)
        and tiles.get(place.column)?.width == tile.width
        and tiles.get(place.row * layout.columns)?.height == tile.height
    }
  }
}
