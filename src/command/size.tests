// Checking the map against --size.
import server/scenarios { CommandResult, read_file, run_command, write_file }
import ../main { Files, command, files_of, header, refusal, small_map, with_map }
import ../model
import ../samples { misread_map }

fn wrong_size(found: Str, stated: Str) -> CommandResult {
  refusal("the tiles make {found}, but --size is {stated} (neighbors overlap by one cell)")
}

test "a map of the stated size is saved, and hidden files don't count" with scenarios {
  files: Files = [
    ("0_0.tile", "1 1 1/2 2 2"),
    ("0_1.tile", "1 1 1/2 2 2"),
    ("._0_0.tile", "Mac OS X"),
    (".0_2.tile", "1 1 1/3 3 3"),
  ]
  with_map(files, () => {
    expect run_command("{command} --size {each("5x2", "005x02")}")
      == CommandResult { stdout: header }
    expect read_file("out.json") is some(saved) and saved.contains("[[0,0.5],[4,0.5]]")
  })
}

test "a map of the stated size still has its seam points listed" with scenarios {
  tiles: Files = [
    ("0_0.tile", "1 1 1/2 2 2"),
    ("0_1.tile", "1 1 1 1/2 2 2 2"),
    ("1_0.tile", "2 2 2/2 2 2/2 2 2"),
    ("1_1.tile", "2 2 2 2/2 2 2 2/5 2 2 2"),
  ]
  with_map(tiles, () => {
    expect run_command("{command} --size 6x4") == CommandResult {
      exit_code: 1,
      stdout: "{header}2,2.5,unmatched_end,1_1.tile,1_0.tile,2,5\n",
      stderr: "stitch: 1 seam point couldn't be matched\n",
    }
  })
}

test "a map of another size is refused, and --out is neither made nor changed" with scenarios {
  (name, text, found, stated) = each(
    ("0_1.tile", "1 1 1/3 3 3", "5x2", "6x2"),
    ("1_0.tile", "2 2 2/2 2 2", "3x3", "3x5"),
    ("0_1.tile", "1 1 1/2 2 2", "5x2", "2x5"),
    ("0_1.tile", "1 1 1/2 2 2", "5x2", "3x2"),
    ("0_1.tile", "1 1 1/2 2 2", "5x2", "9223372036854775807x9223372036854775807"),
  )
  with_map([("0_0.tile", "1 1 1/2 2 2"), (name, text)], () => {
    write_file("old.json", "old")
    for out in ["old.json", "new.json"] {
      expect run_command("map --out {out} --size {stated}") == wrong_size(found, stated)
    }

    expect read_file("old.json") == "old" and read_file("new.json") is none
  })
}

test "with a wrong size, neither file is made or changed" with scenarios {
  (out, csv) = each(("old", "new"), ("new", "old"))
  with_map(small_map, () => {
    write_file("old", "old")
    expect run_command("map -o {out} --min-area 2 --specks {csv} --size 9x9")
      == wrong_size("3x4", "9x9")
    expect read_file("old") == "old" and read_file("new") is none
  })
}

test "each kind of short map that the files can't show is refused" with scenarios {
  tile = "1 1/1 1/1 1"
  (name, text, found, stated) = each(
    ("0_1.tile", tile, "3x3", "3x5"),       // The last row is missing.
    ("1_0.tile", tile, "2x5", "3x5"),       // The last column is missing.
    ("1_0.tile", "1 1/1 1", "2x4", "2x5"),  // The last tile lost a line.
    ("0_1.tile", tile, "3x3", "4x3"),       // The tiles only abut.
  )
  with_map([("0_0.tile", tile), (name, text)], () => {
    expect run_command("{command} --size {stated}") == wrong_size(found, stated)
    expect read_file("out.json") is none
    expect run_command(command) == CommandResult { stdout: header }
  })
}

test "however a map is cut, its own size changes nothing, and any other is refused" (seed: u64)
    with scenarios {
  scans = misread_map(seed)
  (width, height) = model.size_of(scans)
  with_map(files_of(scans), () => {
    for (across, down) in [(1, 0), (-1, 0), (0, 1), (0, -1)] {
      if width + across < 2 or height + down < 2 { continue }  // That isn't a size.
      stated = "{width + across}x{height + down}"
      expect run_command("{command} --size {stated}") == wrong_size("{width}x{height}", stated)
      expect read_file("out.json") is none
    }

    expect run_command("{command} --size {width}x{height}") == run_command("map -o unchecked.json")
    expect read_file("out.json") == read_file("unchecked.json")
  })
}
