// These tests run the real main on a simulated machine.
import json
import server/scenarios { CommandResult, read_file, run_command, write_file }
import ./geometry { Point }
import ./model
import ./samples { misread_map, random_merges, text_of }
import ./speck_model

const command = "map --out out.json"
const header = "x,y,problem,tile,neighbor,unit_before,unit_after\n"
const one_removed = "stitch: 1 speck removed\n"
const specks_header = "x,y,cells,unit,new_unit\n"

// The files of a map's folder, by name. A slash in a file's text stands for a line's end.
type Files = List<(Text, Text)>

// Runs the scene with these files in map/. If two have one name, the later one is used.
fn with_map(files: [(Text, Text)], scene: fn()) {
  scenarios.run(main, autostart: false, () => {
    for (name, rows) in files { write_file("map/{name}", rows.replace("/", "\n")) }
    scene()
  })
}

// This has an outlier of unit 7 on its seam, and a band of unit 2 along its south side.
const small_map: Files = [
  ("0_0.tile", "1 1/1 7/1 1/2 2/"),
  ("0_1.tile", "1 1/7 1/1 1/2 2/"),
  ("legend.txt", "not a tile"),
]

fn files_of(scans: model.Scans) -> Files {
  var files = Files()
  for row, strip in scans {
    for column, scan in strip { files.push(("{row}_{column}.tile", text_of(scan.cells))) }
  }

  files
}

// All that a run prints and saves, on a machine of its own.
data Outcome { result: CommandResult, contacts: Text?, specks: Text? }

fn outcome_of(files: [(Text, Text)], arguments: Str) -> Outcome {
  var outcome: Outcome? = none
  with_map(files, () => {
    expect read_file("out.json") is none and read_file("specks.csv") is none
    result = run_command(arguments)
    outcome = Outcome { result, contacts: read_file("out.json"), specks: read_file("specks.csv") }
  })

  outcome else panic("the scene was run")
}

fn refusal(message: Str) -> CommandResult {
  CommandResult { exit_code: 2, stderr: "stitch: {message}\n" }
}

fn failed_save(product: Str, path: Str, reason: Str) -> CommandResult {
  CommandResult {
    exit_code: 3,
    stderr: "stitch: the {product} weren't saved: \"{path}\": {reason}\n",
  }
}

test "saves the whole map's contacts" with scenarios {
  with_map(small_map, () => {
    expect run_command(command) == CommandResult { stdout: header }
    expect read_file("out.json")
      == [
        `{"type":"FeatureCollection","features":[`,
        `{"type":"Feature","properties":{"left":1,"right":7,"start":"closed","end":"closed"},`
          + `"geometry":{"type":"LineString","coordinates":[[1,0.5],[1.5,1],[1,1.5],[0.5,1],[1,0.5]]}},`,
        `{"type":"Feature","properties":{"left":1,"right":2,"start":"map_edge","end":"map_edge"},`
          + `"geometry":{"type":"LineString","coordinates":[[0,2.5],[2,2.5]]}}`,
        "]}\n",
      ].join("\n")
  })
}

test "a map with no contacts is still valid GeoJSON" with scenarios {
  with_map([("0_0.tile", "1 1/1 1")], () => {
    expect run_command(command) == CommandResult { stdout: header }
    expect read_file("out.json") == "\{\"type\":\"FeatureCollection\",\"features\":[\n]}\n"
  })
}

test "a scanning error is listed, and the contacts are still saved" with scenarios {
  with_map(small_map + [("0_1.tile", "1 1/7 1/1 1/3 3")], () => {
    expect run_command(command) == CommandResult {
      exit_code: 1,
      stdout: "{header}1,2.5,unmatched_end,0_0.tile,0_1.tile,1,2\n"
        + "1,2.5,unmatched_end,0_1.tile,0_0.tile,1,3\n",
      stderr: "stitch: 2 seam points couldn't be matched\n",
    }

    saved = json.parse(read_file("out.json") else panic("the contacts are saved"))
    ends = saved.at("features").items().map(feature => feature.at("properties").at("end").text())
    expect ends == ["closed", "unmatched", "map_edge"]
  })
}

// Writes a point as README.md does, and not by the program's own code.
fn in_cells(point: Point) -> Text { "{F64(point.x) / 2.0},{F64(point.y) / 2.0}" }

fn as_feature(contact: contacts.Contact) -> Text {
  points = contact.points.map(point => "[{in_cells(point)}]").join(",")
  `{"type":"Feature","properties":{"left":LEFT,"right":RIGHT,"start":"START","end":"END"},`
      .replace("LEFT", "{contact.left}")
      .replace("RIGHT", "{contact.right}")
      .replace("START", contact.start.name)
      .replace("END", contact.end.name)
    + `"geometry":{"type":"LineString","coordinates":[POINTS]}}`.replace("POINTS", points)
}

fn as_row(found: mismatches.Mismatch) -> Text {
  tiles = [found.tile, found.neighbor].map(place => "{place.row}_{place.column}.tile").join(",")
  "{in_cells(found.at)},{found.problem.name},{tiles},{found.before},{found.after}\n"
}

test "with any errors, what's saved and printed is what the model says" (seed: u64) with scenarios {
  scans = misread_map(seed)
  features = model.contacts_of(scans).map(contact => "\n{as_feature(contact)}")
  rows = model.mismatches_of(scans).map(as_row)
  with_map(files_of(scans), () => {
    points = if rows.size == 1 { "1 seam point" } else { "{rows.size} seam points" }
    expect run_command(command) == CommandResult {
      exit_code: if rows.is_empty() { 0 } else { 1 },
      stdout: header + rows.join(""),
      stderr: if rows.is_empty() { "" } else { "stitch: {points} couldn't be matched\n" },
    }

    expect read_file("out.json")
      == `{"type":"FeatureCollection","features":[` + features.join(",") + "\n]}\n"
  })
}

test "tiles are placed by number, though 10 sorts before 2 as a name" with scenarios {
  strip = List.filled_by(12, column => ("0_{column}.tile", "{column} {column + 1}/".repeat(2)))
  with_map(strip, () => {
    expect run_command(command) == CommandResult { stdout: header }
    saved = read_file("out.json") else panic("the contacts are saved")
    expect saved.count("LineString") == 12 and saved.contains("[[10.5,1],[10.5,0]]")
  })
}

test "a tile whose name ends in capitals is stitched, and listed by that name" with scenarios {
  with_map([("0_0.tile", "1 1 1/2 2 2"), ("0_1.TILE", "1 1 1/3 3 3")], () => {
    expect run_command(command) == CommandResult {
      exit_code: 1,
      stdout: "{header}2,0.5,unmatched_end,0_0.tile,0_1.TILE,1,2\n"
        + "2,0.5,unmatched_end,0_1.TILE,0_0.tile,1,3\n",
      stderr: "stitch: 2 seam points couldn't be matched\n",
    }

    saved = read_file("out.json") else panic("the contacts are saved")
    expect saved.contains("[[0,0.5],[2,0.5]]") and saved.contains("[[2,0.5],[4,0.5]]")
  })
}

test "messages give a tile's name as it is in the folder" with scenarios {
  (name, text, message) = each(
    ("00_1.Tile", "1 1/7 1/1 1/2 2", "00_1.Tile and 0_1.tile are the same tile"),
    ("north.TILE", "", "north.TILE isn't named ROW_COLUMN.tile"),
    ("0_2.tilE", "", "0_2.tilE: a tile needs at least 2 rows and 2 columns"),
    ("0_2.TILE", "1 1/1 1", "0_2.TILE has 2 rows, but 0_0.tile has 4"),
  )
  with_map(small_map + [(name, text)], () => {
    expect run_command(command) == refusal(message)
    expect read_file("out.json") is none
  })
}

test "what a Mac leaves beside the tiles doesn't stop the run" with scenarios {
  with_map(small_map + [("._0_0.tile", "Mac OS X")], () => {
    expect run_command(command) == CommandResult { stdout: header }
  })
}

// A name is made of a few parts, so that it often looks like a tile's.
data HiddenFile { parts: [NamePart; 3], contents: List<u8>, is_readable: Bool }

table NamePart | text: Str {
  nothing      | ""
  mac          | "_"
  dot          | "."
  taken_place  | "0_0"
  free_place   | "0_2"
  word         | "légende"
  ending       | ".tile"
  capitals     | ".TILE"
}

test "hidden files make no difference to a run" (hidden: List<HiddenFile>) with scenarios {
  with_map(small_map, () => {
    without = (run_command(command), read_file("out.json"))
    write_file("out.json", "old")
    for file in hidden {
      name = "." + file.parts.map(part => part.text).join("")
      if name == "." or name == ".." { continue }  // These can't be the names of files.
      write_file("map/{name}", file.contents)
      if not file.is_readable {
        scenarios.main_host().edit_disk(disk => disk.denied.push("map/{name}"))
      }
    }

    expect (run_command(command), read_file("out.json")) == without
  })
}

test "the lowest and highest codes are units like any others" with scenarios {
  (low, high) = (Int.min_value(), Int.max_value())
  tiles: Files = [
    ("0_0.tile", "{low} {high}/{low} {high}"),
    ("1_0.tile", "{high} {low}/{high} {low}"),
  ]
  with_map(tiles, () => {
    expect run_command(command).stdout
      == "{header}0.5,1,unmatched_end,0_0.tile,1_0.tile,{low},{high}\n"
        + "0.5,1,unmatched_end,1_0.tile,0_0.tile,{high},{low}\n"
    saved = read_file("out.json") else panic("the contacts are saved")
    expect saved.count("\"left\":{low},\"right\":{high},") == 2
  })
}

test "bad tiles are named, and the old contacts are kept" with scenarios {
  (name, text, message) = each(
    ("0_1.tile", "1 1/7 x", "0_1.tile: line 2: code 2 isn't a 64-bit whole number"),
    ("0_1.tile", "1 1//2 Qal", "0_1.tile: line 3: code 2 isn't a 64-bit whole number"),
    ("0_1.tile", "1 1/7", "0_1.tile: line 2: expected 2 codes, but found 1"),
    ("0_1.tile", "", "0_1.tile: a tile needs at least 2 rows and 2 columns"),
    ("0_1.tile", "1 1/7 1", "0_1.tile has 2 rows, but 0_0.tile has 4"),
    ("1_0.tile", "2 2/2 2", "the tile 1_1.tile is missing"),
    ("00_1.tile", "", "00_1.tile and 0_1.tile are the same tile"),
    ("north.tile", "", "north.tile isn't named ROW_COLUMN.tile"),
  )
  with_map(small_map + [(name, text)], () => {
    write_file("out.json", "old")
    options = each("", " --size 3x4", " --size 9x9", " --min-area 2 --specks new.csv")
    expect run_command(command + options) == refusal(message)
    expect read_file("out.json") == "old" and read_file("new.csv") is none
  })
}

test "bad arguments are refused" with scenarios {
  with_map(small_map, () => {
    expect run_command("map").exit_code == 2
    expect run_command("nowhere -o out.json") == refusal("\"nowhere\": no such file or folder")
    expect run_command(". -o out.json")
      == refusal("there are no tiles, which have names such as 0_0.tile")
  })
}

fn wrong_size(found: Str, stated: Str) -> CommandResult {
  refusal("the tiles make {found}, but --size is {stated} (neighbors overlap by one cell)")
}

test "a map of the stated size is saved, and hidden files don't count" with scenarios {
  files: Files = [
    ("0_0.tile", "1 1 1/2 2 2"),
    ("0_1.tile", "1 1 1/2 2 2"),
    ("._0_0.tile", "Mac OS X"),
    (".0_2.tile", "1 1 1/3 3 3"),
  ]
  with_map(files, () => {
    expect run_command("{command} --size {each("5x2", "005x02")}")
      == CommandResult { stdout: header }
    expect read_file("out.json") is some(saved) and saved.contains("[[0,0.5],[4,0.5]]")
  })
}

test "a map of the stated size still has its seam points listed" with scenarios {
  tiles: Files = [
    ("0_0.tile", "1 1 1/2 2 2"),
    ("0_1.tile", "1 1 1 1/2 2 2 2"),
    ("1_0.tile", "2 2 2/2 2 2/2 2 2"),
    ("1_1.tile", "2 2 2 2/2 2 2 2/5 2 2 2"),
  ]
  with_map(tiles, () => {
    expect run_command("{command} --size 6x4") == CommandResult {
      exit_code: 1,
      stdout: "{header}2,2.5,unmatched_end,1_1.tile,1_0.tile,2,5\n",
      stderr: "stitch: 1 seam point couldn't be matched\n",
    }
  })
}

test "a map of another size is refused, and --out is neither made nor changed" with scenarios {
  (name, text, found, stated) = each(
    ("0_1.tile", "1 1 1/3 3 3", "5x2", "6x2"),
    ("1_0.tile", "2 2 2/2 2 2", "3x3", "3x5"),
    ("0_1.tile", "1 1 1/2 2 2", "5x2", "2x5"),
    ("0_1.tile", "1 1 1/2 2 2", "5x2", "3x2"),
    ("0_1.tile", "1 1 1/2 2 2", "5x2", "9223372036854775807x9223372036854775807"),
  )
  with_map([("0_0.tile", "1 1 1/2 2 2"), (name, text)], () => {
    write_file("old.json", "old")
    for out in ["old.json", "new.json"] {
      expect run_command("map --out {out} --size {stated}") == wrong_size(found, stated)
    }

    expect read_file("old.json") == "old" and read_file("new.json") is none
  })
}

test "each kind of short map that the files can't show is refused" with scenarios {
  tile = "1 1/1 1/1 1"
  (name, text, found, stated) = each(
    ("0_1.tile", tile, "3x3", "3x5"),       // The last row is missing.
    ("1_0.tile", tile, "2x5", "3x5"),       // The last column is missing.
    ("1_0.tile", "1 1/1 1", "2x4", "2x5"),  // The last tile lost a line.
    ("0_1.tile", tile, "3x3", "4x3"),       // The tiles only abut.
  )
  with_map([("0_0.tile", tile), (name, text)], () => {
    expect run_command("{command} --size {stated}") == wrong_size(found, stated)
    expect read_file("out.json") is none
    expect run_command(command) == CommandResult { stdout: header }
  })
}

test "however a map is cut, its own size changes nothing, and any other is refused" (seed: u64)
    with scenarios {
  scans = misread_map(seed)
  (width, height) = model.size_of(scans)
  with_map(files_of(scans), () => {
    for (across, down) in [(1, 0), (-1, 0), (0, 1), (0, -1)] {
      if width + across < 2 or height + down < 2 { continue }  // That isn't a size.
      stated = "{width + across}x{height + down}"
      expect run_command("{command} --size {stated}") == wrong_size("{width}x{height}", stated)
      expect read_file("out.json") is none
    }

    expect run_command("{command} --size {width}x{height}") == run_command("map -o unchecked.json")
    expect read_file("out.json") == read_file("unchecked.json")
  })
}

test "a value that isn't a size is refused, and the message names --size" with scenarios {
  value = each("5x+2", "3X4", "3x1", "-3x4", "3x9223372036854775808", "")
  with_map(small_map, () => {
    expect run_command("{command} --size={value}") == refusal(
      "--size must be WIDTHxHEIGHT, such as 2001x1501, where each is from 2 to 2^63 - 1 (see --help)"
    )
    expect read_file("out.json") is none
  })
}

test "a misread cell on a seam is removed, and its tile's file isn't changed" with scenarios {
  with_map([("0_0.tile", "1 1 1/1 1 7/1 1 1"), ("0_1.tile", "1 1 1/1 1 1/1 1 1")], () => {
    expect run_command("{command} --min-area 2")
      == CommandResult { stdout: header, stderr: one_removed }
    expect read_file("out.json") is some(saved) and not saved.contains("LineString")
    expect read_file("map/0_0.tile") == "1 1 1\n1 1 7\n1 1 1"
  })
}

test "each --keep counts, even for a unit that isn't on the map" with scenarios {
  absent = each("99", "-9999", "+5", "{Int.min_value()}", "{Int.max_value()}")
  with_map(
    [("0_0.tile", "1 1 1/1 1 7/1 1 1"), ("0_1.tile", "1 1 1 1 1/1 1 4 1 6/1 1 1 1 1")],
    () => {
      expect run_command("{command} --min-area 2 --keep 7 --keep 4 --keep {absent}")
        == CommandResult {
          exit_code: 1,
          stdout: "{header}2,0.5,unmatched_end,0_0.tile,0_1.tile,1,7\n"
            + "2,1.5,unmatched_end,0_0.tile,0_1.tile,7,1\n",
          stderr: "{one_removed}stitch: 2 seam points couldn't be matched\n",
        }
    },
  )
}

test "a small kept patch doesn't spread" with scenarios {
  with_map([("0_0.tile", "1 1 2 2/1 7 2 2")], () => {
    expect run_command("{command} --min-area 5 --keep 7")
      == CommandResult { stdout: header, stderr: "stitch: 0 specks removed\n" }
    expect run_command("map -o plain.json").exit_code == 0
    expect read_file("out.json") == read_file("plain.json")
  })
}

test "the specks around a small kept patch go to the large unit beyond them" with scenarios {
  with_map(
    [("0_0.tile", "1 1 9 8 7/1 1 9 8 8/1 1 9 9 9"), ("0_1.tile", "7 1 1/1 1 1/1 1 1")],
    () => {
      expect run_command("{command} --min-area 6 --keep 7 --specks specks.csv")
        == CommandResult { stdout: header, stderr: "stitch: 2 specks removed\n" }
      expect read_file("specks.csv") == "{specks_header}2,0,5,9,1\n3,0,3,8,1\n"
    },
  )
}

test "a thin dike that's connected by corners isn't a speck" with scenarios {
  with_map([("0_0.tile", "2 5 5/5 2 5/5 5 2/5 5 5"), ("0_1.tile", "5 5/5 5/5 5/5 5")], () => {
    expect run_command("{command} --min-area 3") == CommandResult {
      exit_code: 1,
      stdout: "{header}2,1.5,unmatched_end,0_0.tile,0_1.tile,5,2\n"
        + "2,2.5,unmatched_end,0_0.tile,0_1.tile,2,5\n",
      stderr: "stitch: 0 specks removed\nstitch: 2 seam points couldn't be matched\n",
    }
  })
}

test "a misread cell's new unit comes from its own tile alone" with scenarios {
  with_map([("0_0.tile", "5 5 9/3 3 3"), ("0_1.tile", "5 5 5/3 3 3")], () => {
    expect run_command("{command} --min-area 2") == CommandResult {
      exit_code: 1,
      stdout: "{header}2,0.5,unmatched_end,0_1.tile,0_0.tile,5,3\n",
      stderr: "{one_removed}stitch: 1 seam point couldn't be matched\n",
    }
  })
}

test "with --min-area, a run is that of the model's corrected tiles" (seed: u64) with scenarios {
  scans = misread_map(seed)
  (area, kept) = (1 + Int(seed % 7), Int(seed % 9) - 1)
  (corrected, rows) = speck_model.clean(scans, area, [kept])
  count = if rows.size == 1 { one_removed } else { "stitch: {rows.size} specks removed\n" }
  lines = rows.map(row => "{row.x},{row.y},{row.cells},{row.unit},{row.new_unit}\n")
  plain = outcome_of(files_of(corrected), command)
  expect outcome_of(
    files_of(scans),
    "{command} --min-area {area} --keep {kept} --specks specks.csv",
  )
    == Outcome {
      result: CommandResult { ..plain.result, stderr: count + plain.result.stderr },
      contacts: plain.contacts,
      specks: specks_header + lines.join(""),
    }
}

test "an option that takes one value is refused if it's given twice" with scenarios {
  (options, option) = each(
    ("--out old --size 9x9 --size 2x2", "--size"),
    ("--out old --size=2x2 --size 2x2", "--size"),
    ("--out old --min-area 9 --specks new --min-area 2", "--min-area"),
    ("--specks old --out new --min-area 2 --specks newer", "--specks"),
    ("--out old --out new", "--out"),
    ("--out new -o old", "--out"),
    ("-o old -oold", "--out"),
  )
  with_map([("0_0.tile", "1 1/2 2")], () => {
    write_file("old", "old")
    expect run_command("map {options}") == refusal("{option} was given twice (see --help)")
    expect read_file("old") == "old" and read_file("new") is none and read_file("newer") is none
  })
}

test "a bad option for specks is refused, and the message names it" with scenarios {
  bad_area = "--min-area must be a whole number from 1 to 2^63 - 1, in digits alone"
  (options, message) = each(
    ("--min-area 0", bad_area),
    ("--min-area -2", bad_area),
    ("--min-area +2", bad_area),
    ("--min-area=", bad_area),
    ("--min-area 9223372036854775808", bad_area),
    ("--min-area 2 --keep 1.5", "--keep has to be an integer"),
    ("--min-area 2 --keep 9223372036854775808", "--keep is out of range"),
    ("--keep 7", "--keep needs --min-area"),
    ("--specks specks.csv", "--specks needs --min-area"),
  )
  with_map(small_map, () => {
    expect run_command("{command} {options}") == refusal("{message} (see --help)")
    expect read_file("out.json") is none
  })
}

test "an outcrop that a seam cuts is measured as a whole" with scenarios {
  west = "1 1 1/1 7 7/1 1 1/1 8 8/1 1 1"
  east = "1 1 1 1/7 7 1 1/1 1 1 1/8 8 8 1/1 1 1 1"
  with_map([("0_0.tile", west), ("0_1.tile", east)], () => {
    expect run_command("{command} --min-area 4 --specks specks.csv --size 6x5")
      == CommandResult { stdout: header, stderr: one_removed }
    expect read_file("specks.csv") == "{specks_header}1,1,3,7,1\n"
    expect read_file("out.json") is some(saved)
      and saved.count("LineString") == 1
      and saved.contains(`"right":8`)
  })
}

// One outcrop of 6 cells, read under two codes.
const outcrop_read_twice: Files = [
  ("0_0.tile", "1 1 1/1 3 3/1 3 3/1 1 1"),
  ("0_1.tile", "1 1 1/13 13 1/13 13 1/1 1 1"),
]

test "an outcrop that's read under two codes stays, and its seam points are listed" with scenarios {
  with_map(outcrop_read_twice, () => {
    expect run_command("{command} --min-area 6") == CommandResult {
      exit_code: 1,
      stdout: "{header}2,0.5,unmatched_end,0_0.tile,0_1.tile,1,3\n"
        + "2,0.5,unmatched_end,0_1.tile,0_0.tile,1,13\n"
        + "2,2.5,unmatched_end,0_0.tile,0_1.tile,3,1\n"
        + "2,2.5,unmatched_end,0_1.tile,0_0.tile,13,1\n",
      stderr: "stitch: 0 specks removed\nstitch: 4 seam points couldn't be matched\n",
    }

    expect read_file("out.json") is some(saved) and saved.count("LineString") == 2
  })
}

test "readings that are too small even together are each a speck" with scenarios {
  with_map(outcrop_read_twice, () => {
    expect run_command("{command} --min-area 7 --specks specks.csv")
      == CommandResult { stdout: header, stderr: "stitch: 2 specks removed\n" }
    expect read_file("specks.csv") == "{specks_header}1,1,4,3,1\n2,1,4,13,1\n"
  })
}

test "readings are measured together through a chain of seams" with scenarios {
  tiles: Files = [
    ("0_0.tile", "1 1 1/1 3 3/1 1 1"),
    ("0_1.tile", "1 1 1/13 13 13/1 1 1"),
    ("0_2.tile", "1 1 1 1 1/3 3 1 6 1/1 1 1 1 1"),
  ]
  with_map(tiles, () => {
    expect run_command("{command} --min-area 5") == CommandResult {
      exit_code: 1,
      stdout: "{header}2,0.5,unmatched_end,0_0.tile,0_1.tile,1,3\n"
        + "2,0.5,unmatched_end,0_1.tile,0_0.tile,1,13\n"
        + "2,1.5,unmatched_end,0_0.tile,0_1.tile,3,1\n"
        + "2,1.5,unmatched_end,0_1.tile,0_0.tile,13,1\n"
        + "4,0.5,unmatched_end,0_1.tile,0_2.tile,1,13\n"
        + "4,0.5,unmatched_end,0_2.tile,0_1.tile,1,3\n"
        + "4,1.5,unmatched_end,0_1.tile,0_2.tile,13,1\n"
        + "4,1.5,unmatched_end,0_2.tile,0_1.tile,3,1\n",
      stderr: "{one_removed}stitch: 8 seam points couldn't be matched\n",
    }
  })
}

test "a speck inside a speck goes in the second round" with scenarios {
  tiles: Files = [
    ("0_0.tile", "1 1 1/1 2 2/1 2 9"),
    ("0_1.tile", "1 1 1/2 2 1/9 2 1"),
    ("1_0.tile", "1 2 9/1 2 2/1 1 1"),
    ("1_1.tile", "9 2 1/2 2 1/1 1 1"),
  ]
  with_map(tiles, () => {
    expect run_command("{command} --min-area 9 --specks specks.csv")
      == CommandResult { stdout: header, stderr: "stitch: 2 specks removed\n" }
    expect read_file("specks.csv") == "{specks_header}1,1,8,2,1\n2,2,1,9,1\n"
  })
}

test "with a wrong size, neither file is made or changed" with scenarios {
  (out, csv) = each(("old", "new"), ("new", "old"))
  with_map(small_map, () => {
    write_file("old", "old")
    expect run_command("map -o {out} --min-area 2 --specks {csv} --size 9x9")
      == wrong_size("3x4", "9x9")
    expect read_file("old") == "old" and read_file("new") is none
  })
}

const misread_as_13: Files = [
  ("0_0.tile", "1 1 1/3 3 3/3 3 3"),
  ("0_1.tile", "1 1 1/13 13 13/13 13 13"),
]

test "--merge mends a contact that a misread code broke, and changes no tile" with scenarios {
  with_map(misread_as_13, () => {
    expect run_command("{command} --merge 13=3") == CommandResult { stdout: header }
    expect read_file("out.json") is some(saved)
      and saved.count("LineString") == 1
      and saved.contains(`"left":1,"right":3,`)
      and saved.contains("[[0,0.5],[4,0.5]]")
    expect read_file("map/0_1.tile") == "1 1 1\n13 13 13\n13 13 13"
  })
}

test "seam points have the new codes, and the lower new code is on the left" with scenarios {
  with_map(misread_as_13, () => {
    expect run_command("{command} --merge 13=0 --merge 99=5 --merge 13=0") == CommandResult {
      exit_code: 1,
      stdout: "{header}2,0.5,unmatched_end,0_0.tile,0_1.tile,1,3\n"
        + "2,0.5,unmatched_end,0_1.tile,0_0.tile,1,0\n",
      stderr: "stitch: 2 seam points couldn't be matched\n",
    }

    expect read_file("out.json") is some(saved)
      and saved.contains(`"left":0,"right":1,`)
      and saved.contains("[[4,0.5],[2,0.5]]")
  })
}

test "no contact runs between three kinds of alluvium that are merged" with scenarios {
  with_map(
    [("0_0.tile", "41 41 42/43 42 42/43 43 41"), ("0_1.tile", "43 43 41/41 41 41/42 42 42")],
    () => {
      expect run_command("{command} --merge 42=41 --merge 43=41")
        == CommandResult { stdout: header }
      expect read_file("out.json") is some(saved) and not saved.contains("LineString")
    },
  )
}

test "negative codes can be merged" with scenarios {
  with_map([("0_0.tile", "-9999 -9999/-1 -1/-1 -1"), ("0_1.tile", "5 5/5 5/5 5")], () => {
    expect run_command("{command} --merge -9999=-2 --merge -1=-2") == CommandResult {
      exit_code: 1,
      stdout: "{header}1,0,different_unit,0_0.tile,0_1.tile,-2,-2\n"
        + "1,0,different_unit,0_1.tile,0_0.tile,5,5\n",
      stderr: "stitch: 2 seam points couldn't be matched\n",
    }
  })
}

test "patches are measured after merging, and --specks has the new codes" with scenarios {
  tiles: Files = [
    ("0_0.tile", "1 1 1/1 41 43/1 1 1/1 1 1/1 1 1"),
    ("0_1.tile", "1 1 1/42 1 1/1 1 1/1 42 1/1 1 1"),
  ]
  options = "--merge 41=40 --merge 42=40 --merge 43=40 --min-area 2 --specks specks.csv"
  with_map(tiles, () => {
    expect run_command("{command} {options}")
      == CommandResult { stdout: header, stderr: one_removed }
    expect read_file("specks.csv") == "{specks_header}3,3,1,40,1\n"
  })
}

test "--keep protects a merged unit by any of its codes" with scenarios {
  with_map([("0_0.tile", "1 1 1 1 1 1 1/1 13 1 3 1 7 1/1 1 1 1 1 1 1")], () => {
    options = "--merge 13=3 --merge 23=3 --min-area 2 --keep {each(3, 13, 23)} --specks specks.csv"
    expect run_command("{command} {options}")
      == CommandResult { stdout: header, stderr: one_removed }
    expect read_file("specks.csv") == "{specks_header}5,1,1,7,1\n"
    expect read_file("out.json") is some(saved) and saved.count(`"left":1,"right":3,`) == 2
  })
}

test "a bad --merge is refused by name, and neither file is made or changed" with scenarios {
  bad_value =
    "--merge must be FROM=TO, such as 13=3, where each is a 64-bit whole number (see --help)"
  (options, message) = each(
    ("--merge 13", bad_value),
    ("--merge=", bad_value),
    ("--merge 13=3=1", bad_value),
    ("--merge 13=3 --merge 5=9223372036854775808", bad_value),
    ("--merge 13=3 --merge 13=1", "--merge can't read 13 as both 3 and 1"),
    ("--merge 13=3 --merge 3=1", "--merge can't have 3 as both a FROM and a TO"),
    ("--merge 2=2", "--merge can't have 2 as both a FROM and a TO"),
  )
  files = each("-o old", "-o old --min-area 2 --specks new", "-o new --min-area 2 --specks old")
  with_map(misread_as_13, () => {
    write_file("old", "old")
    expect run_command("map {files} {options}") == refusal(message)
    expect read_file("old") == "old" and read_file("new") is none
  })
}

test "with --merge, a run is that of tiles that were edited by hand" (seed: u64) with scenarios {
  (scans, pairs) = (misread_map(seed), random_merges(seed))
  merging = pairs.map(((from, to)) => "--merge {from}={to}").join(" ")
  cleaning = if seed % 2 == 0 { "" } else { " --min-area {1 + seed % 7} --specks specks.csv" }
  expect outcome_of(files_of(scans), "{command} {merging}{cleaning}")
    == outcome_of(files_of(model.with_merges(scans, pairs)), command + cleaning)
}

test "a tile's spacing, byte-order mark and leading zeros make no difference" with scenarios {
  with_map([("0_0.tile", "\u{feff}1\t1 1\r\n\r\n2  2 2"), ("00_01.tile", "1 1/3 3/")], () => {
    expect run_command("map -o out.json") == CommandResult {
      exit_code: 1,
      stdout: "{header}2,0.5,unmatched_end,0_0.tile,00_01.tile,1,2\n"
        + "2,0.5,unmatched_end,00_01.tile,0_0.tile,1,3\n",
      stderr: "stitch: 2 seam points couldn't be matched\n",
    }
  })
}

test "seams between blank tiles of different units are listed seam by seam" with scenarios {
  tiles: Files = [
    ("0_0.tile", "1 1/1 1"),
    ("0_1.tile", "2 2/2 2"),
    ("1_0.tile", "3 3/3 3"),
    ("1_1.tile", "3 3/3 3"),
  ]
  with_map(tiles, () => {
    expect run_command(command) == CommandResult {
      exit_code: 1,
      stdout: "{header}1,0,different_unit,0_0.tile,0_1.tile,1,1\n"
        + "1,0,different_unit,0_1.tile,0_0.tile,2,2\n"
        + "0,1,different_unit,0_0.tile,1_0.tile,1,1\n"
        + "0,1,different_unit,1_0.tile,0_0.tile,3,3\n"
        + "1,1,different_unit,0_1.tile,1_1.tile,2,2\n"
        + "1,1,different_unit,1_1.tile,0_1.tile,3,3\n",
      stderr: "stitch: 6 seam points couldn't be matched\n",
    }
  })
}

test "a subfolder's tiles aren't part of the map" with scenarios {
  files: Files = [
    ("0_0.tile", "1 1 1/2 2 2"),
    ("more/0_1.tile", "1 1 1/3 3 3"),
    ("legend.txt", "1 granite"),
  ]
  with_map(files, () => {
    expect run_command("{command} --size 3x2") == CommandResult { stdout: header }
  })
}

test "a kept unit's misread seam cells are listed under its new code" with scenarios {
  west = "1 1 1/1 1 13/1 1 1/1 1 3/1 1 1"
  east = "1 1 1/1 1 1/1 7 1/1 1 1/1 1 1"
  with_map([("0_0.tile", west), ("0_1.tile", east)], () => {
    expect run_command("{command} --merge 13=3 --min-area 2 --keep 13") == CommandResult {
      exit_code: 1,
      stdout: "{header}2,0.5,unmatched_end,0_0.tile,0_1.tile,1,3\n"
        + "2,1.5,unmatched_end,0_0.tile,0_1.tile,3,1\n"
        + "2,2.5,unmatched_end,0_0.tile,0_1.tile,1,3\n"
        + "2,3.5,unmatched_end,0_0.tile,0_1.tile,3,1\n",
      stderr: "{one_removed}stitch: 4 seam points couldn't be matched\n",
    }
  })
}

test "a speck may take a no-data code" with scenarios {
  with_map([("0_0.tile", "-9999 -9999 -9999/-9999 7 -9999/1 1 1")], () => {
    expect run_command("{command} --min-area 2 --specks specks.csv")
      == CommandResult { stdout: header, stderr: one_removed }
    expect read_file("specks.csv") == "{specks_header}1,1,1,7,-9999\n"
  })
}

test "a thin dike that's merged to a lower code than its host's is drawn as loose cells"
    with scenarios {
  (merging, rings) = each(("", 1), (" --merge 13=3", 3))
  with_map([("0_0.tile", "5 5 5 5 5/5 13 5 5 5/5 5 13 5 5/5 5 5 13 5/5 5 5 5 5")], () => {
    expect run_command(command + merging + each("", " --min-area 3")).exit_code == 0
    expect read_file("out.json") is some(saved) and saved.count("LineString") == rings
  })
}
