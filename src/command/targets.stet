// Refuses an --out or a --specks that would destroy a tile, the list or each other.
part of main

// What a run saves, and the option that says where.
table Product | option: Str {
  contacts    | "--out"
  specks      | "--specks"
}

fn Product.refused(self, reason: Str) -> Failure { :bad_input("{@option} {reason}") }

fn Product.not_saved(self, problem: io.Error) -> Failure {
  :write_failed("the {@name} weren't saved: {problem}")
}

fn one_file_for_both() -> Failure { Product.specks.refused("is the same file as --out") }

fn check_targets(out: Path, csv: Path?, folder: TileFolder) -> Outputs {
  // A tile's name in either is reported before anything else.
  check_name(:contacts, out, folder)
  if csv is some(path) { check_name(:specks, path, folder) }

  at_out = check_occupant(:contacts, out, folder)
  path = csv else return :contacts_only(out)
  match (at_out, check_occupant(:specks, path, folder)) {
    (:other(first), :other(second)) if first.is_same_file(second) => {
      if first.kind is :file { fail one_file_for_both() }
      :one_stream(out)
    }
    (:nothing, :nothing) if is_same_new_file(out, path) => fail one_file_for_both()
    else => :apart(out, path)
  }
}

// Refuses to save under a name that's a tile's in any map. If this run needs the file that's there,
// that's the reason that it gives.
fn check_name(product: Product, target: Path, folder: TileFolder) {
  is_tile_name = leads_to_tile_name(target) catch e { fail product.not_saved(e) }
  if is_tile_name {
    objection = occupant_of(target, folder).objection()
    fail product.refused(objection else "can't end in .tile, or be a link to a name that does")
  }
}

// Refuses to save over a file that this run needs, or one that can't be looked at.
fn check_occupant(product: Product, target: Path, folder: TileFolder) -> Occupant {
  occupant = occupant_of(target, folder)
  if occupant is :unknown(problem) { fail product.not_saved(problem) }
  if occupant.objection() is some(reason) { fail product.refused(reason) }
  occupant
}

// What's at a target now. `list` is the file that the seam points are printed to.
type Occupant = nothing | tile(name: Text) | list | other(io.Stat) | unknown(io.Error)

fn Occupant.objection(self) -> Text? {
  match self {
    :tile(name) => "would overwrite the tile {name}"
    :list => "is the file that the seam points are printed to"
    :nothing | :other(_) | :unknown(_) => none
  }
}

// This only fails if a tile can't be looked at, which is bad input.
fn occupant_of(target: Path, folder: TileFolder) -> Occupant {
  found = io.stat(target) catch e { return :unknown(e) }
  file = found else return :nothing
  for place in folder.layout.places() {
    is_tile = leads_to(folder.path_of(place), file) catch e { fail Failure.bad_input("{e}") }
    if is_tile { return :tile(folder.layout.name_of(place)) }
  }

  // A pipe or a device isn't replaced, so it can take the list too.
  gets_list = file.kind is :file and (leads_to("/dev/stdout", file) catch e { return :unknown(e) })
  if gets_list { :list } else { :other(file) }
}

fn leads_to(path: Path, file: io.Stat) -> Bool {
  io.stat(path) is some(found) and found.is_same_file(file)
}

// Whether saving to two paths that lead to nothing yet would make the same file. If a path can't be
// followed, its own save reports that.
fn is_same_new_file(first: Path, second: Path) -> Bool {
  {
    (a, b) = (file_details.resolve_link(first), file_details.resolve_link(second))
    io.is_within(a, b) and io.is_within(b, a)
  } catch _ {
    false
  }
}

// Looks at three names in a chain of links: the first, the last and the second. The limits in
// package.stet don't let it read the others.
fn leads_to_tile_name(first: Path) -> Bool {
  if has_tile_name(first) { return true }

  end = unless_dead_end(() => file_details.resolve_link(first))
  if end is some(last) and has_tile_name(last) { return true }

  second_name(first, end) is some(second) and grid.has_tile_ending(second)
}

// The name that the path leads to next. `end` is what it was resolved to, if anything.
fn second_name(path: Path, end: Path?) -> List<u8>? {
  // A descriptor such as /dev/fd/3 isn't resolved, and its link can't be read, so this asks which
  // file it's open on. For a plain file, that gives its own name again.
  is_unresolved = end is none or end?.display() == path.display()
  if is_unresolved and unless_dead_end(() => io.stat(path) is not none) == true {
    return unless_dead_end(() => io.real_path(path).into_bytes())
  }

  unless_dead_end(() => file_details.link_target(path))
}

// Returns none if there's nothing to follow. If that stops the save too, the save reports it.
fn unless_dead_end<T: Owned>(follow: fn() -> T fails io.Error) -> T? {
  found = follow() catch e {
    if e.reason is :missing | :not_folder | :invalid | :denied { return none }
    fail e
  }

  found
}

fn has_tile_name(path: Path) -> Bool {
  claim result == has_tile_name_spec(path)

  path.name() is some(name) and grid.has_tile_ending(name.bytes)
}

spec fn has_tile_name_spec(path: Path) -> Bool {
  path.name() is some(name) and grid.has_tile_ending_spec(name.bytes)
}

// Whether any links were followed to a name that isn't a tile's, or else couldn't be followed.
spec fn has_safe_end(path: Path) -> Bool {
  file_details.resolve_link(path) failed or any file_details.resolve_link(given) returned end {
    given == path and not has_tile_name_spec(end)
  }
}
