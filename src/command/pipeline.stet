// Takes a folder of tiles through merging, removing specks, tracing and stitching.
part of main

data TileFolder { path: Path, layout: Grid }

fn TileFolder.open(path: Path) -> TileFolder {
  layout = Grid.new(io.list_names(path)) catch e { fail Failure.bad_input("{e}") }
  TileFolder { path, layout }
}

fn TileFolder.path_of(self, place: Place) -> Path { "{@path}/{@layout.name_of(place)}" }

fn TileFolder.read_tile(self, place: Place, merged: Merges) -> Raster {
  claim if succeeds {
    any raster.parse(_) returned scanned { result == merged.apply(scanned) }
  }

  text = io.read(@path_of(place)) catch e { fail Failure.bad_input("{e}") }
  scanned = raster.parse(text) catch e { fail Failure.bad_input("{@layout.name_of(place)}: {e}") }
  merged.apply(scanned)
}

// The whole map, and the specks that were removed from it.
data Stitched { map: Mosaic, removed: List<Removal> }

fn stitch_tiles(take folder: TileFolder, merged: Merges, rule: Rule?) -> Stitched {
  claim if succeeds {
    rule is none or any survey_cleaned(_, _, _) returned cleaned { result.removed == cleaned.1 }
  }

  (survey, removed) = if rule is some(given) {
    survey_cleaned(folder, merged, given)
  } else {
    (workers.survey(folder.layout, place => folder.read_tile(place, merged)), List<Removal>())
  }

  map = Mosaic.new(take folder.layout, survey) catch e { fail Failure.bad_input("{e}") }
  Stitched { map, removed }
}

// Traces and stitches the tiles without their specks, and returns the specks that were removed.
fn survey_cleaned(folder: TileFolder, merged: Merges, rule: Rule) -> (Survey, List<Removal>) {
  tiles = cores.map(folder.layout.places(), place => runs.pack(folder.read_tile(place, merged)))
  map = Sheet.new(folder.layout, tiles) catch e { fail Failure.bad_input("{e}") }
  cleaned = specks.remove(map, rule)
  (workers.survey(folder.layout, place => cleaned.tile(place)), cleaned.removed)
}

fn check_size(found: MapSize, stated: MapSize?) {
  if stated is some(size) and size != found {
    fail Failure.bad_input(
      "the tiles make {found}, but --size is {size} (neighbors overlap by one cell)"
    )
  }
}
