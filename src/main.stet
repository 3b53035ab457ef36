// stitch TILES --out FILE [--size WIDTHxHEIGHT] [--merge FROM=TO]...
//   [--min-area CELLS [--keep CODE]... [--specks FILE]]
//
// Reads the tiles, saves the map's contacts, and prints the seam points that couldn't be matched.
part command/options, command/pipeline

import cli
import cores
import file_details
import io
import system
import ./contacts
import ./grid { Grid, Place }
import ./map_size { MapSize }
import ./merges { Merge, Merges }
import ./min_area { MinArea }
import ./mismatches
import ./mosaic { Mosaic }
import ./output
import ./raster { Raster, Unit }
import ./runs
import ./sheet { Sheet }
import ./specks { Removal, Rule }
import ./workers { Survey }

// The ways that a run can fail. Each one holds the message for the user.
type Failure = bad_input(Text) | write_failed(Text)

// What a run saves, and the option that says where.
table Product | option: Str {
  contacts    | "--out"
  specks      | "--specks"
}

fn not_saved(product: Product, problem: io.Error) -> Failure {
  :write_failed("the {product.name} weren't saved: {problem}")
}

// Refuses to save over a file that the run itself needs: a tile, or the one that gets the list.
// Returns what's there now.
fn check_target(product: Product, target: Path, folder: TileFolder) -> io.Stat? {
  found = io.stat(target) catch e { fail not_saved(product, e) }
  existing = try found

  for place in folder.layout.places() {
    name = folder.layout.name_of(place)
    is_tile = leads_to(folder.path_of(place), existing) catch e { fail Failure.bad_input("{e}") }
    if is_tile {
      fail Failure.bad_input("{product.option} would overwrite the tile {name}")
    }
  }

  // A pipe or a device isn't replaced, so it can take the list too.
  if existing.kind is not :file { return existing }
  gets_list = leads_to("/dev/stdout", existing) catch e { fail not_saved(product, e) }
  if gets_list {
    fail Failure.bad_input("{product.option} is the file that the seam points are printed to")
  }

  existing
}

// Refuses to save under a name that's a tile's in any map.
fn check_name(product: Product, target: Path, folder: TileFolder) {
  is_tile = leads_to_tile_name(target) catch e { fail not_saved(product, e) }
  if not is_tile { return }

  // If it's one of this map's own tiles, the message says which.
  _ = check_target(product, target, folder) catch :write_failed(_) { none }
  fail Failure.bad_input("{product.option} can't end in .tile, or be a link to a name that does")
}

// In a chain of links, this sees the first two names and the last. The limits in package.stet don't
// let it read the links between those.
fn leads_to_tile_name(target: Path) -> Bool {
  if has_tile_name(target) { return true }
  end = unless_dead_end(() => file_details.resolve_link(target))
  if end is some(path) and has_tile_name(path) { return true }

  // A descriptor such as /dev/fd/3 isn't resolved, and its link can't be read.
  is_unresolved = end is none or end?.display() == target.display()
  if is_unresolved and unless_dead_end(() => io.stat(target) is not none) == true {
    return unless_dead_end(() => io.real_path(target)) is some(real) and grid.has_tile_ending(real)
  }

  unless_dead_end(() => file_details.link_target(target)) is some(next)
    and grid.has_tile_ending(next)
}

fn has_tile_name(path: Path) -> Bool {
  path.name() is some(name) and grid.has_tile_ending(name.bytes)
}

// Returns none if there's nothing to follow. If that stops the save too, the save reports it.
fn unless_dead_end<T: Owned>(follow: fn() -> T fails io.Error) -> T? {
  found = follow() catch e {
    if e.reason is :missing | :not_folder | :invalid | :denied { return none }
    fail e
  }

  found
}

fn one_file_for_both() -> Failure { :bad_input("--specks is the same file as --out") }

// Checks where the contacts and the specks go. Returns whether that's one pipe or device.
fn check_targets(out: Path, csv: Path?, folder: TileFolder) -> Bool {
  check_name(:contacts, out, folder)
  if csv is some(given) { check_name(:specks, given, folder) }

  at_out = check_target(:contacts, out, folder)
  path = csv else return false
  match (at_out, check_target(:specks, path, folder)) {
    (some(first), some(second)) if first.is_same_file(second) => {
      if first.kind is :file { fail one_file_for_both() }
      true
    }
    (none, none) if is_same_new_file(out, path) => fail one_file_for_both()
    else => false
  }
}

// Whether saving to two paths that lead to nothing yet would make the same file. If a path can't be
// followed, its own save reports that.
fn is_same_new_file(first: Path, second: Path) -> Bool {
  {
    (a, b) = (file_details.resolve_link(first), file_details.resolve_link(second))
    io.is_within(a, b) and io.is_within(b, a)
  } catch _ {
    false
  }
}

fn leads_to(path: Path, file: io.Stat) -> Bool {
  io.stat(path) is some(found) and found.is_same_file(file)
}

fn save_specks(csv: Path, out: Path, removed: [Removal]) {
  io.save_or_print(csv, add => output.write_removals(removed, add)) catch e {
    fail not_saved(:specks, e)
  }

  // On a disk that ignores capitals, two new names only turn out to be one file once it's made.
  is_out = io.is_same_file(csv, out) catch e { fail not_saved(:contacts, e) }
  if is_out {
    io.remove(file_details.resolve_link(csv)) catch e { fail not_saved(:contacts, e) }
    fail one_file_for_both()
  }
}

// Returns how many seam points couldn't be matched.
fn run(folder: Path, out: Path, size: MapSize?, merged: Merges, rule: Rule?, csv: Path?) -> Int {
  // No file is written until every tile has been read, and found to line up.
  claim before io.save_or_print(_, _) { Mosaic.new returned _ }
  claim never uses files except [files.read, io.save_or_print, io.remove]

  // Nothing is saved under a tile's name, or through a link that was found to end at one.
  claim before io.save_or_print(saved, _) {
    saved is some(path) and not is_named_as_tile(path) and has_safe_end(path)
  }

  // A file is only removed if it has just been saved as the specks, and turns out to be --out.
  claim before io.remove(gone, _) {
    any file_details.resolve_link(path) returned target {
      target == gone
        and csv == path
        and io.save_or_print(csv) returned _
        and io.is_same_file(path, out) returned true
    }
  }

  // With or without --min-area, each tile is read with these merges.
  claim before TileFolder.read_tile(_, _, used) { identical(used, merged) }

  // Given a size, only a map of that size is saved or listed. No other map is held back.
  claim before io.save_or_print(_, _) {
    every Mosaic.new(_, _) returned made { size is none or size == made.size }
  }

  claim before mismatches.list(_) { io.save_or_print(out) returned _ }
  claim after Mosaic.new(_, _) returned made {
    if size is none or size == made.size { io.save_or_print called }
  }

  // Given --specks, the removed specks are written, and saved before --out is touched unless one
  // stream takes both.
  claim before output.write_removals(written, _) {
    any survey_cleaned(_, _, _) returned cleaned { written == cleaned.1 } or rule is none
  }

  claim before output.write_contacts(_, _) { csv is none or output.write_removals returned _ }
  claim before contacts.assemble(_) {
    csv is none or io.save_or_print(csv) returned _ or check_targets returned true
  }

  // A run only succeeds if the contacts were saved, and its count is that of the listed points.
  claim if succeeds {
    io.save_or_print(out) returned _
      and any mismatches.list(_) returned listed { result == listed.size }
  }

  tiles = TileFolder.open(folder)
  is_one_stream = check_targets(out, csv, tiles)
  Stitched { map, removed } = stitch_tiles(tiles, merged, rule)
  check_size(map.size, size)

  // A pipe that takes both is opened just once, since its reader stops when it's closed.
  if csv is some(path) and not is_one_stream { save_specks(path, out, removed) }
  io.save_or_print(out, add => {
    if is_one_stream { output.write_removals(removed, add) }
    output.write_contacts(contacts.assemble(map), add)
  }) catch e {
    fail not_saved(:contacts, e)
  }

  // This comes before the list, so that it's given even if the list can't be printed.
  if rule is not none {
    Log.line("stitch: {removed.size} {if removed.size == 1 { "speck" } else { "specks" }} removed")
  }

  unmatched = mismatches.list(map)
  io.with_stdout(add => output.write_mismatches(map.layout, unmatched, add)) catch e {
    fail Failure.write_failed("the list of seam points is incomplete: {e}")
  }

  unmatched.size
}

spec fn is_named_as_tile(path: Path) -> Bool {
  path.name() is some(name) and grid.ends_in_tile(name.bytes)
}

// Whether any links were followed to a name that isn't a tile's, or else couldn't be followed.
spec fn has_safe_end(path: Path) -> Bool {
  file_details.resolve_link(path) failed or any file_details.resolve_link(given) returned end {
    given == path and not is_named_as_tile(end)
  }
}

// Prints the message on standard error, with any control characters escaped, and returns the code.
fn report(exit_code: u8, message: Str) -> u8 {
  io.report(exit_code, "stitch: {system.unquoted_line(message)}")
}

fn main() -> u8 {
  // The size that's checked is the one that was given.
  claim before run(_, _, size, _, _, _) {
    any cli.read<Options>(_) returned given { given.size == size }
  }

  // So are the merges, and nothing is read or saved if they clash.
  claim before run(_, _, _, used, _, _) {
    any cli.read<Options>(_) returned given {
      any Merges.new(pairs) returned made { pairs == given.merge and identical(used, made) }
    }
  }

  options = cli.read<Options>("stitch", reject_repeats: true) catch e { return cli.report(e) }
  merged = Merges.new(options.merge) catch clash { return report(2, "{clash}") }
  unmatched = run(
    options.tiles.path(),
    options.out.path(),
    options.size,
    merged,
    options.rule(merged),
    options.specks?.path(),
  ) catch failure {
    return match failure {
      :bad_input(message) => report(2, message)
      :write_failed(message) => report(3, message)
    }
  }

  if unmatched == 0 { return 0 }
  report(1, "{unmatched.with_noun("seam point", "seam points")} couldn't be matched")
}
