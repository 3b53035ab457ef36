// stitch TILES --out FILE
//
// Reads the tiles, saves the map's contacts, and prints the seam points that couldn't be matched.
import cli
import io
import system
import ./contacts
import ./grid { Grid }
import ./mismatches
import ./mosaic { Mosaic }
import ./output
import ./raster { Raster }
import ./workers

// Traces a tiled geologic map's contacts, and prints the seam points that couldn't be matched.
data Options {
  tiles: cli.File,  // a folder of ROW_COLUMN.tile files, which overlap by one cell
  out: cli.File,    // where to save the contacts, as GeoJSON
}

Options is cli.Cli { tiles as "TILES", out as "-o --out FILE" }

// The ways that a run can fail. Each one holds the message for the user.
type Failure = bad_input(Text) | write_failed(Text)

fn find_tiles(folder: Path, out: Path) -> Grid {
  layout = Grid.new(io.list_names(folder)) catch e { fail Failure.bad_input("{e}") }
  for place in layout.places() {
    name = layout.name_of(place)
    is_tile = io.is_same_file("{folder}/{name}", out) catch e { fail Failure.bad_input("{e}") }
    if is_tile {
      fail Failure.bad_input("--out would overwrite the tile {name}")
    }
  }

  layout
}

// Saving replaces a regular file, so a list that's printed to the same one would be lost.
fn check_apart_from_list(out: Path) {
  is_shared = (io.stat(out) is some(file)
      and file.kind is :file
      and io.is_same_file(out, "/dev/stdout")) catch e {
    fail Failure.write_failed("the contacts weren't saved: {e}")
  }

  if is_shared {
    fail Failure.bad_input("--out is the file that the seam points are printed to")
  }
}

fn read_tile(folder: Path, name: Str) -> Raster {
  text = io.read("{folder}/{name}") catch e { fail Failure.bad_input("{e}") }
  raster.parse(text) catch e { fail Failure.bad_input("{name}: {e}") }
}

// Returns how many seam points couldn't be matched.
fn run(folder: Path, out: Path) -> Int {
  // No file is written until every tile has been read, and found to line up.
  claim before io.save_or_print(_, _) { Mosaic.new returned _ }
  claim never uses files except [files.read, io.save_or_print]

  // A run only succeeds if the contacts were saved, and its count is that of the listed points.
  claim if succeeds {
    io.save_or_print returned _ and any mismatches.list(_) returned listed { result == listed.size }
  }

  layout = find_tiles(folder, out)
  check_apart_from_list(out)
  survey = workers.survey(layout, place => read_tile(folder, layout.name_of(place)))
  map = Mosaic.new(layout, survey) catch e { fail Failure.bad_input("{e}") }

  io.save_or_print(out, add => output.write_contacts(contacts.assemble(map), add)) catch e {
    fail Failure.write_failed("the contacts weren't saved: {e}")
  }

  unmatched = mismatches.list(map)
  io.with_stdout(add => output.write_mismatches(map.layout, unmatched, add)) catch e {
    fail Failure.write_failed("the list of seam points is incomplete: {e}")
  }

  unmatched.size
}

// Prints the message on standard error, with any control characters escaped, and returns the code.
fn report(exit_code: u8, message: Str) -> u8 {
  io.report(exit_code, "stitch: {system.unquoted_line(message)}")
}

fn main() -> u8 {
  options = cli.read<Options>("stitch") catch e { return cli.report(e) }
  unmatched = run(options.tiles.path(), options.out.path()) catch failure {
    return match failure {
      :bad_input(message) => report(2, message)
      :write_failed(message) => report(3, message)
    }
  }

  if unmatched == 0 { return 0 }
  report(1, "{unmatched.with_noun("seam point", "seam points")} couldn't be matched")
}
