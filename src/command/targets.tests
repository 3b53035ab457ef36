// Where the output may go. The scripts in test/ try real links, descriptors and pipes.
import file_details
import server/scenarios { CommandResult, read_file, run_command, write_file }

fn tile_name_refusal(option: Str) -> CommandResult {
  refusal("{option} can't end in .tile, or be a link to a name that does")
}

test "--out doesn't replace a tile, however its path is spelled" with scenarios {
  with_map(small_map, () => {
    expect run_command("map -o map/0_1.tile") == refusal("--out would overwrite the tile 0_1.tile")
    expect run_command("map -o ./map/../map/0_0.tile")
      == refusal("--out would overwrite the tile 0_0.tile")
  })
}

test "--out doesn't replace a tile whose name ends in capitals" with scenarios {
  with_map(small_map + [("0_2.TILE", "1 1/1 1/1 1/2 2")], () => {
    expect run_command("map -o map/0_2.TILE") == refusal("--out would overwrite the tile 0_2.TILE")
    expect read_file("map/0_2.TILE") == "1 1\n1 1\n1 1\n2 2"
  })
}

test "--out doesn't replace a tile on a disk that ignores capitals" with scenarios {
  with_map(small_map, () => {
    scenarios.main_host().edit_disk(disk => { disk.ignores_case = true })
    expect run_command("map -o map/0_1.TILE") == refusal("--out would overwrite the tile 0_1.tile")
  })
}

test "--out doesn't replace another map's scan" with scenarios {
  with_map(small_map, () => {
    write_file("other/0_0.tile", "1 1\n3 3\n")
    expect run_command("map --out other/0_0.tile") == tile_name_refusal("--out")
    expect read_file("other/0_0.tile") == "1 1\n3 3\n"
  })
}

test "--specks doesn't make a file that the next run would take for a tile" with scenarios {
  with_map(small_map, () => {
    expect run_command("{command} --min-area 2 --specks map/0_2.TILE")
      == tile_name_refusal("--specks")
    expect read_file("map/0_2.TILE") is none and read_file("out.json") is none
  })
}

test "a tile's name is refused even where nothing could be saved" with scenarios {
  (options, option) = each(
    ("-o nowhere/0_0.tile", "--out"),
    ("-o to_nowhere", "--out"),
    ("-o map/legend.txt/0_0.tile", "--out"),
    ("-o private.tile", "--out"),
    ("-o new.tile/", "--out"),
    ("-o private.json --min-area 2 --specks new.tile", "--specks"),
  )
  with_map(small_map, () => {
    file_details.make_symlink("nowhere/0_0.tile", "to_nowhere")
    scenarios.main_host().edit_disk(disk => { disk.denied = ["private.tile", "private.json"] })
    expect run_command("map {options}") == tile_name_refusal(option)
  })
}

test "a tile that's itself a link isn't written through" with scenarios {
  with_map(small_map, () => {
    write_file("other/scan", "old")
    file_details.make_symlink("scan", "other/0_0.tile")
    file_details.make_symlink("other/0_0.tile", "link")
    expect run_command("map -o {each("other/0_0.tile", "link")}") == tile_name_refusal("--out")
    expect read_file("other/scan") == "old"
  })
}

// A file to save to, and how many links lead from the name that's given to that file.
data Target { folder: Folder, stem: Stem, ending: Ending, exists: Bool, links: LinkCount }

type LinkCount = Int where 0 <= it <= 3

table Folder | text: Str {
  here       | "."
  other_map  | "other"
  like_tile  | "old.tile"
}

table Stem | text: Str {
  place    | "0_0"
  word     | "légende"
  hidden   | ".0_0"
  nothing  | ""
}

table Ending | text: Str    | is_tile: Bool {
  small      | ".tile"      | true
  capitals   | ".TILE"      | true
  mixed      | ".tIlE"      | true
  twice      | ".json.tile" | true
  followed   | ".tile.json" | false
  longer     | ".tiles"     | false
  no_dot     | "_tile"      | false
}

test "a file is saved exactly when its name isn't a tile's, by any route" (target: Target)
    with scenarios {
  option = each("--out", "--specks")
  file = "{target.folder.text}/{target.stem.text}{target.ending.text}"
  with_map(small_map, () => {
    write_file("{target.folder.text}/legend.txt", "")
    if target.exists { write_file(file, "old") }
    var given = copy file
    for hop in 0..target.links {
      file_details.make_symlink(system.any_path(given), "./link{hop}")
      given = "link{hop}"
    }

    before = scenarios.main_host().edit_disk(disk => copy disk.files)
    other = if option == "--out" { "--specks" } else { "--out" }
    result = run_command("map --min-area 2 {option} {given} {other} result")
    if target.ending.is_tile {
      expect result == tile_name_refusal(option)
      expect scenarios.main_host().edit_disk(disk => disk.files == before)
    } else {
      expect result.exit_code == 0 and read_file(file) is some(saved) and saved != "old"
    }
  })
}

test "--specks is neither a tile nor the --out file, whether or not that exists" with scenarios {
  (csv, message) = each(
    ("./out.json", "--specks is the same file as --out"),
    ("map/../out.json", "--specks is the same file as --out"),
    ("map/0_1.tile", "--specks would overwrite the tile 0_1.tile"),
  )
  before = each<Text?>(none, "old")
  with_map([("0_0.tile", "1 1 1/1 1 7/1 1 1"), ("0_1.tile", "1 1 1/1 1 1/1 1 1")], () => {
    if before is some(text) { write_file("out.json", text) }
    expect run_command("{command} --min-area 2 --specks {csv}") == refusal(message)
    expect read_file("out.json") == before and read_file("map/0_1.tile") == "1 1 1\n1 1 1\n1 1 1"
  })
}

test "names that differ in capitals are one file only if the disk says so" with scenarios {
  (ignores_case, before) = (each(false, true), each<Text?>(none, "old"))
  with_map(small_map, () => {
    scenarios.main_host().edit_disk(disk => { disk.ignores_case = ignores_case })
    if before is some(text) { write_file("out.json", text) }
    result = run_command("{command} --min-area 2 --specks OUT.JSON")
    if ignores_case {
      expect result == refusal("--specks is the same file as --out")
      expect read_file("out.json") == before and read_file("OUT.JSON") is none
    } else {
      expect result == CommandResult { stdout: header, stderr: one_removed }
      expect read_file("OUT.JSON") == "{specks_header}1,1,1,7,1\n"
    }
  })
}

test "a tile's name is reported first, and otherwise --out comes before --specks" with scenarios {
  (out, csv, expected) = each(
    ("new.tile", "newer.tile", tile_name_refusal("--out")),
    ("new.tile", "map/0_1.tile", tile_name_refusal("--out")),
    ("new.tile", "private.csv", tile_name_refusal("--out")),
    ("map/0_0.tile", "new.tile", refusal("--out would overwrite the tile 0_0.tile")),
    ("private.json", "map/0_1.tile", refusal("--specks would overwrite the tile 0_1.tile")),
    ("private.json", "private.csv", failed_save("contacts", "private.json", "access is denied")),
  )
  with_map(small_map, () => {
    scenarios.main_host().edit_disk(disk => { disk.denied = ["private.json", "private.csv"] })
    expect run_command("map -o {out} --min-area 2 --specks {csv}") == expected
  })
}
