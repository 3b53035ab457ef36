// stitch TILES --out FILE [--size WIDTHxHEIGHT] [--merge FROM=TO]...
//   [--min-area CELLS [--keep CODE]... [--specks FILE]]
//
// Reads the tiles, saves the map's contacts, and prints the seam points that couldn't be matched.
part command/options, command/pipeline, command/saving, command/targets

import cli
import cores
import file_details
import io
import system
import ./contacts
import ./grid { Grid, Place }
import ./map_size { MapSize }
import ./merges { Merge, Merges }
import ./min_area { MinArea }
import ./mismatches
import ./mosaic { Mosaic }
import ./output
import ./raster { Raster, Unit }
import ./runs
import ./sheet { Sheet }
import ./specks { Removal, Rule }
import ./workers { Survey }

// Only `Outputs.save` changes a file or writes either product, so its claims cover the whole run.
claim never uses files except [files.read, Outputs.save]
claim never uses output.write_removals except [Outputs.save]
claim never uses output.write_contacts except [Outputs.save]

// Nothing is saved under a tile's name, or through a link that was found to end at one.
claim before io.save_or_print(saved, _) {
  saved is some(path) and not has_tile_name_spec(path) and has_safe_end(path)
}

// No file is written until every tile has been read and found to line up, and the map has the size
// that was given.
claim before io.save_or_print(_, _) {
  Mosaic.new returned _ and any cli.read<Options>(_) returned given {
    every Mosaic.new(_, _) returned made { given.size is none or given.size == made.frame.size }
  }
}

// With or without --min-area, each tile is read with the merges that were given.
claim before TileFolder.read_tile(_, _, used) {
  any cli.read<Options>(_) returned given {
    any Merges.new(pairs) returned made { pairs == given.merge and identical(used, made) }
  }
}

// The ways that a run can fail. Each one holds the message for the user.
type Failure = bad_input(Text) | write_failed(Text)

fn main() -> u8 {
  claim before run(options) {
    any cli.read<Options>(_) returned given { identical(options, given) }
  }

  options = cli.read<Options>("stitch", reject_repeats: true) catch e { return cli.report(e) }
  unmatched = run(options) catch failure {
    return match failure {
      :bad_input(message) => report(2, message)
      :write_failed(message) => report(3, message)
    }
  }

  if unmatched == 0 { return 0 }
  report(1, "{unmatched.with_noun("seam point", "seam points")} couldn't be matched")
}

// Returns how many seam points couldn't be matched.
fn run(options: Options) -> Int {
  // Nothing is read or saved if the merges clash.
  claim before TileFolder.open(_) { Merges.new(options.merge) returned _ }

  // What was stitched is saved where the options say. Only a wrong size holds it back.
  claim before Outputs.save(outputs, saved) {
    outputs.are_for(options.out.path(), options.specks?.path())
      and any stitch_tiles(_, _, _) returned stitched { identical(saved, stitched) }
  }

  claim after Mosaic.new(_, _) returned made {
    if options.size is none or options.size == made.frame.size { io.save_or_print called }
  }

  // The seam points are listed once the contacts are saved, and the result is their count.
  claim before mismatches.list(_) { io.save_or_print(options.out.path()) returned _ }
  claim if succeeds {
    io.save_or_print(options.out.path()) returned _
      and any mismatches.list(_) returned listed { result == listed.size }
  }

  merged = Merges.new(options.merge) catch clash { fail Failure.bad_input("{clash}") }
  folder = TileFolder.open(options.tiles.path())
  outputs = check_targets(options.out.path(), options.specks?.path(), folder)
  stitched = stitch_tiles(folder, merged, options.rule(merged))
  check_size(stitched.map.frame.size, options.size)
  outputs.save(stitched)

  // This comes before the list, so that it's given even if the list can't be printed.
  if options.min_area is not none { report_removed(stitched.removed.size) }
  print_unmatched(stitched.map)
}

// This doesn't use `with_noun`, which would put commas in the count.
fn report_removed(count: Int) {
  Log.line("stitch: {count} {if count == 1 { "speck" } else { "specks" }} removed")
}

// Returns how many seam points it listed.
fn print_unmatched(map: Mosaic) -> Int {
  unmatched = mismatches.list(map)
  io.with_stdout(add => output.write_mismatches(map.layout, unmatched, add)) catch e {
    fail Failure.write_failed("the list of seam points is incomplete: {e}")
  }

  unmatched.size
}

// Prints the message on standard error, with any control characters escaped, and returns the code.
fn report(exit_code: u8, message: Str) -> u8 {
  io.report(exit_code, "stitch: {system.unquoted_line(message)}")
}
