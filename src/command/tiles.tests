// Which files are tiles, how they're read, and what's said of a bad one.
import server/scenarios { CommandResult, read_file, run_command, write_file }
import ../main { Files, command, header, refusal, small_map, with_map }

test "tiles are placed by number, though 10 sorts before 2 as a name" with scenarios {
  strip = List.filled_by(12, column => ("0_{column}.tile", "{column} {column + 1}/".repeat(2)))
  with_map(strip, () => {
    expect run_command(command) == CommandResult { stdout: header }
    saved = read_file("out.json") else panic("the contacts are saved")
    expect saved.count("LineString") == 12 and saved.contains("[[10.5,1],[10.5,0]]")
  })
}

test "a tile whose name ends in capitals is stitched, and listed by that name" with scenarios {
  with_map([("0_0.tile", "1 1 1/2 2 2"), ("0_1.TILE", "1 1 1/3 3 3")], () => {
    expect run_command(command) == CommandResult {
      exit_code: 1,
      stdout: "{header}2,0.5,unmatched_end,0_0.tile,0_1.TILE,1,2\n"
        + "2,0.5,unmatched_end,0_1.TILE,0_0.tile,1,3\n",
      stderr: "stitch: 2 seam points couldn't be matched\n",
    }

    saved = read_file("out.json") else panic("the contacts are saved")
    expect saved.contains("[[0,0.5],[2,0.5]]") and saved.contains("[[2,0.5],[4,0.5]]")
  })
}

test "a tile's spacing, byte-order mark and leading zeros make no difference" with scenarios {
  with_map([("0_0.tile", "\u{feff}1\t1 1\r\n\r\n2  2 2"), ("00_01.tile", "1 1/3 3/")], () => {
    expect run_command("map -o out.json") == CommandResult {
      exit_code: 1,
      stdout: "{header}2,0.5,unmatched_end,0_0.tile,00_01.tile,1,2\n"
        + "2,0.5,unmatched_end,00_01.tile,0_0.tile,1,3\n",
      stderr: "stitch: 2 seam points couldn't be matched\n",
    }
  })
}

test "a subfolder's tiles aren't part of the map" with scenarios {
  files: Files = [
    ("0_0.tile", "1 1 1/2 2 2"),
    ("more/0_1.tile", "1 1 1/3 3 3"),
    ("legend.txt", "1 granite"),
  ]
  with_map(files, () => {
    expect run_command("{command} --size 3x2") == CommandResult { stdout: header }
  })
}

test "what a Mac leaves beside the tiles doesn't stop the run" with scenarios {
  with_map(small_map + [("._0_0.tile", "Mac OS X")], () => {
    expect run_command(command) == CommandResult { stdout: header }
  })
}

// A name is made of a few parts, so that it often looks like a tile's.
data HiddenFile { parts: [NamePart; 3], contents: List<u8>, is_readable: Bool }

table NamePart | text: Str {
  nothing      | ""
  mac          | "_"
  dot          | "."
  taken_place  | "0_0"
  free_place   | "0_2"
  word         | "légende"
  ending       | ".tile"
  capitals     | ".TILE"
}

test "hidden files make no difference to a run" (hidden: List<HiddenFile>) with scenarios {
  with_map(small_map, () => {
    without = (run_command(command), read_file("out.json"))
    write_file("out.json", "old")
    for file in hidden {
      name = "." + file.parts.map(part => part.text).join("")
      if name == "." or name == ".." { continue }  // These can't be the names of files.
      write_file("map/{name}", file.contents)
      if not file.is_readable {
        scenarios.main_host().edit_disk(disk => disk.denied.push("map/{name}"))
      }
    }

    expect (run_command(command), read_file("out.json")) == without
  })
}

test "bad tiles are named, and the old contacts are kept" with scenarios {
  (name, text, message) = each(
    ("0_1.tile", "1 1/7 x", "0_1.tile: line 2: code 2 isn't a 64-bit whole number"),
    ("0_1.tile", "1 1//2 Qal", "0_1.tile: line 3: code 2 isn't a 64-bit whole number"),
    ("0_1.tile", "1 1/7", "0_1.tile: line 2: expected 2 codes, but found 1"),
    ("0_1.tile", "", "0_1.tile: a tile needs at least 2 rows and 2 columns"),
    ("0_1.tile", "1 1/7 1", "0_1.tile has 2 rows, but 0_0.tile has 4"),
    ("1_0.tile", "2 2/2 2", "the tile 1_1.tile is missing"),
    ("00_1.tile", "", "00_1.tile and 0_1.tile are the same tile"),
    ("north.tile", "", "north.tile isn't named ROW_COLUMN.tile"),
  )
  with_map(small_map + [(name, text)], () => {
    write_file("out.json", "old")
    options = each("", " --size 3x4", " --size 9x9", " --min-area 2 --specks new.csv")
    expect run_command(command + options) == refusal(message)
    expect read_file("out.json") == "old" and read_file("new.csv") is none
  })
}

test "messages give a tile's name as it is in the folder" with scenarios {
  (name, text, message) = each(
    ("00_1.Tile", "1 1/7 1/1 1/2 2", "00_1.Tile and 0_1.tile are the same tile"),
    ("north.TILE", "", "north.TILE isn't named ROW_COLUMN.tile"),
    ("0_2.tilE", "", "0_2.tilE: a tile needs at least 2 rows and 2 columns"),
    ("0_2.TILE", "1 1/1 1", "0_2.TILE has 2 rows, but 0_0.tile has 4"),
  )
  with_map(small_map + [(name, text)], () => {
    expect run_command(command) == refusal(message)
    expect read_file("out.json") is none
  })
}
