// Saves the specks and the contacts.
part of main

// Where they go, once `check_targets` has allowed it. `one_stream` is a pipe or a device that both
// --out and --specks name.
type Outputs = contacts_only(out: Path) | apart(out: Path, csv: Path) | one_stream(out: Path)

fn Outputs.save(self, stitched: Stitched) {
  claim never uses files except [files.read, io.save_or_print, io.remove]

  // Given --specks, the removed specks are written, and saved before --out is touched unless one
  // stream takes both.
  claim before output.write_removals(written, _) { written == stitched.removed }
  claim before output.write_contacts(_, _) {
    self is :contacts_only(_) or output.write_removals returned _
  }

  claim before contacts.assemble(_) {
    if self is :apart(_, csv) { io.save_or_print(csv) returned _ }
  }

  // A file is only removed if it has just been saved as the specks, and turns out to be --out.
  claim before io.remove(gone, _) {
    self is :apart(out, csv)
      and io.save_or_print(csv) returned _
      and io.is_same_file(csv, out) returned true
      and any file_details.resolve_link(path) returned target { path == csv and target == gone }
  }

  Stitched { map, removed } = stitched
  match self {
    :contacts_only(out) => save_contacts(out, map)
    :apart(out, csv) => {
      save_specks(csv, out, removed)
      save_contacts(out, map)
    }
    :one_stream(out) => stream_both(out, removed, map)
  }
}

fn save_contacts(out: Path, map: Mosaic) {
  io.save_or_print(out, add => output.write_contacts(contacts.assemble(map), add)) catch e {
    fail Product.contacts.not_saved(e)
  }
}

fn save_specks(csv: Path, out: Path, removed: [Removal]) {
  io.save_or_print(csv, add => output.write_removals(removed, add)) catch e {
    fail Product.specks.not_saved(e)
  }

  // On a disk that ignores capitals, two new names only turn out to be one file once it's made.
  is_out = io.is_same_file(csv, out) catch e { fail Product.contacts.not_saved(e) }
  if is_out {
    io.remove(file_details.resolve_link(csv)) catch e { fail Product.contacts.not_saved(e) }
    fail one_file_for_both()
  }
}

// The stream is opened just once, since a pipe's reader stops when it's closed.
fn stream_both(out: Path, removed: [Removal], map: Mosaic) {
  io.save_or_print(out, add => {
    output.write_removals(removed, add)
    output.write_contacts(contacts.assemble(map), add)
  }) catch e {
    fail Product.contacts.not_saved(e)
  }
}

// Whether these are the outputs for that --out and --specks.
spec fn Outputs.are_for(self, given_out: Path, given_csv: Path?) -> Bool {
  match self {
    :contacts_only(out) => out == given_out and given_csv is none
    :apart(out, csv) => out == given_out and given_csv == csv
    :one_stream(out) => out == given_out and given_csv is not none
  }
}
