// Maps for the other tests to use.
import ./grid { Grid }
import ./mosaic { Mosaic }
import ./raster
import ./workers

// Traces, stitches and places a grid of tiles, whose rows are divided by slashes or newlines.
pub fn mosaic_of(tiles: [List<Text>]) -> Mosaic {
  var names = List<Text>()
  for row, strip in tiles {
    for column in 0..strip.size { names.push("{row}_{column}.tile") }
  }

  layout = Grid.new(names)
  survey = workers.survey(layout, place => {
    raster.parse(tiles[place.row][place.column].replace("/", "\n"))
  })

  Mosaic.new(layout, survey)
}
