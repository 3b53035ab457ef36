// The command line. The comments on `Options` are what --help prints.
part of main

// Traces a tiled geologic map's contacts, and prints the seam points that couldn't be matched.
data Options {
  tiles: cli.File,     // a folder of ROW_COLUMN.tile files, which overlap by one cell
  out: cli.File,       // where to save the contacts, as GeoJSON
  size: MapSize?,      // refuse the map unless it has this size in cells, counting shared ones once
  merge: List<Merge>,  // read the code FROM as TO in every tile
  min_area: MinArea?,  // remove specks, which are patches of fewer cells than this
  keep: List<Unit>,    // never take this unit's patches for specks
  specks: cli.File?,   // where to list the specks that were removed, as CSV
}
  where keep.is_empty() or min_area is not none, "--keep needs --min-area",
    specks is none or min_area is not none, "--specks needs --min-area"

Options is cli.Cli {
  tiles as "TILES",
  out as "-o --out FILE",
  size as "--size WIDTHxHEIGHT",
  merge as "--merge FROM=TO",
  min_area as "--min-area CELLS",
  keep as "--keep CODE",
  specks as "--specks FILE"
}

// Keeping a merged code keeps the unit that it's read as, or its patches would lose their
// protection.
fn Options.rule(self, merged: Merges) -> Rule? {
  claim if result is some(rule) {
    every code in @keep { rule.kept.has(merged.unit_of(code)) }
  }

  Rule { min_area: (try @min_area).cells, kept: Set.of(@keep.map(code => merged.unit_of(code))) }
}
