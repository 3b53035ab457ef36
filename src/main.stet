// stitch TILES --out FILE [--size WIDTHxHEIGHT] [--merge FROM=TO]...
//   [--min-area CELLS [--keep CODE]... [--specks FILE]]
//
// Reads the tiles, saves the map's contacts, and prints the seam points that couldn't be matched.
part command/options, command/pipeline, command/targets

import cli
import cores
import file_details
import io
import system
import ./contacts
import ./grid { Grid, Place }
import ./map_size { MapSize }
import ./merges { Merge, Merges }
import ./min_area { MinArea }
import ./mismatches
import ./mosaic { Mosaic }
import ./output
import ./raster { Raster, Unit }
import ./runs
import ./sheet { Sheet }
import ./specks { Removal, Rule }
import ./workers { Survey }

// The ways that a run can fail. Each one holds the message for the user.
type Failure = bad_input(Text) | write_failed(Text)

fn save_specks(csv: Path, out: Path, removed: [Removal]) {
  io.save_or_print(csv, add => output.write_removals(removed, add)) catch e {
    fail Product.specks.not_saved(e)
  }

  // On a disk that ignores capitals, two new names only turn out to be one file once it's made.
  is_out = io.is_same_file(csv, out) catch e { fail Product.contacts.not_saved(e) }
  if is_out {
    io.remove(file_details.resolve_link(csv)) catch e { fail Product.contacts.not_saved(e) }
    fail one_file_for_both()
  }
}

// Returns how many seam points couldn't be matched.
fn run(folder: Path, out: Path, size: MapSize?, merged: Merges, rule: Rule?, csv: Path?) -> Int {
  // No file is written until every tile has been read, and found to line up.
  claim before io.save_or_print(_, _) { Mosaic.new returned _ }
  claim never uses files except [files.read, io.save_or_print, io.remove]

  // Nothing is saved under a tile's name, or through a link that was found to end at one.
  claim before io.save_or_print(saved, _) {
    saved is some(path) and not has_tile_name_spec(path) and has_safe_end(path)
  }

  // A file is only removed if it has just been saved as the specks, and turns out to be --out.
  claim before io.remove(gone, _) {
    any file_details.resolve_link(path) returned target {
      target == gone
        and csv == path
        and io.save_or_print(csv) returned _
        and io.is_same_file(path, out) returned true
    }
  }

  // With or without --min-area, each tile is read with these merges.
  claim before TileFolder.read_tile(_, _, used) { identical(used, merged) }

  // Given a size, only a map of that size is saved or listed. No other map is held back.
  claim before io.save_or_print(_, _) {
    every Mosaic.new(_, _) returned made { size is none or size == made.size }
  }

  claim before mismatches.list(_) { io.save_or_print(out) returned _ }
  claim after Mosaic.new(_, _) returned made {
    if size is none or size == made.size { io.save_or_print called }
  }

  // Given --specks, the removed specks are written, and saved before --out is touched unless one
  // stream takes both.
  claim before output.write_removals(written, _) {
    any survey_cleaned(_, _, _) returned cleaned { written == cleaned.1 } or rule is none
  }

  claim before output.write_contacts(_, _) { csv is none or output.write_removals returned _ }
  claim before contacts.assemble(_) {
    csv is none or io.save_or_print(csv) returned _ or check_targets returned true
  }

  // A run only succeeds if the contacts were saved, and its count is that of the listed points.
  claim if succeeds {
    io.save_or_print(out) returned _
      and any mismatches.list(_) returned listed { result == listed.size }
  }

  tiles = TileFolder.open(folder)
  is_one_stream = check_targets(out, csv, tiles)
  Stitched { map, removed } = stitch_tiles(tiles, merged, rule)
  check_size(map.size, size)

  // A pipe that takes both is opened just once, since its reader stops when it's closed.
  if csv is some(path) and not is_one_stream { save_specks(path, out, removed) }
  io.save_or_print(out, add => {
    if is_one_stream { output.write_removals(removed, add) }
    output.write_contacts(contacts.assemble(map), add)
  }) catch e {
    fail Product.contacts.not_saved(e)
  }

  // This comes before the list, so that it's given even if the list can't be printed.
  if rule is not none {
    Log.line("stitch: {removed.size} {if removed.size == 1 { "speck" } else { "specks" }} removed")
  }

  unmatched = mismatches.list(map)
  io.with_stdout(add => output.write_mismatches(map.layout, unmatched, add)) catch e {
    fail Failure.write_failed("the list of seam points is incomplete: {e}")
  }

  unmatched.size
}

// Prints the message on standard error, with any control characters escaped, and returns the code.
fn report(exit_code: u8, message: Str) -> u8 {
  io.report(exit_code, "stitch: {system.unquoted_line(message)}")
}

fn main() -> u8 {
  // The size that's checked is the one that was given.
  claim before run(_, _, size, _, _, _) {
    any cli.read<Options>(_) returned given { given.size == size }
  }

  // So are the merges, and nothing is read or saved if they clash.
  claim before run(_, _, _, used, _, _) {
    any cli.read<Options>(_) returned given {
      any Merges.new(pairs) returned made { pairs == given.merge and identical(used, made) }
    }
  }

  options = cli.read<Options>("stitch", reject_repeats: true) catch e { return cli.report(e) }
  merged = Merges.new(options.merge) catch clash { return report(2, "{clash}") }
  unmatched = run(
    options.tiles.path(),
    options.out.path(),
    options.size,
    merged,
    options.rule(merged),
    options.specks?.path(),
  ) catch failure {
    return match failure {
      :bad_input(message) => report(2, message)
      :write_failed(message) => report(3, message)
    }
  }

  if unmatched == 0 { return 0 }
  report(1, "{unmatched.with_noun("seam point", "seam points")} couldn't be matched")
}
