// These tests run the real main on a simulated machine. Those in this file are about the contacts
// and the list, and src/command has a file for each other subject. They share the helpers here.
import json
import server/scenarios { CommandResult, read_file, run_command, write_file }
import ./geometry { Point }
import ./model
import ./samples { file_of, misread_map, text_of }

pub const command = "map --out out.json"
pub const header = "x,y,problem,tile,neighbor,unit_before,unit_after\n"
pub const one_removed = "stitch: 1 speck removed\n"
pub const specks_header = "x,y,cells,unit,new_unit\n"

// The files of a map's folder, by name. A slash in a file's text stands for a line's end.
pub type Files = List<(Text, Text)>

// Runs the scene with these files in map/. If two have one name, the later one is used.
pub fn with_map(files: [(Text, Text)], scene: fn()) {
  scenarios.run(main, autostart: false, () => {
    for (name, rows) in files { write_file("map/{name}", file_of(rows)) }
    scene()
  })
}

// This has an outlier of unit 7 on its seam, and a band of unit 2 along its south side.
pub const small_map: Files = [
  ("0_0.tile", "1 1/1 7/1 1/2 2/"),
  ("0_1.tile", "1 1/7 1/1 1/2 2/"),
  ("legend.txt", "not a tile"),
]

pub fn files_of(scans: model.Scans) -> Files {
  var files = Files()
  for row, strip in scans {
    for column, scan in strip { files.push(("{row}_{column}.tile", text_of(scan.cells))) }
  }

  files
}

// All that a run prints and saves, on a machine of its own.
pub data Outcome { result: CommandResult, contacts: Text?, specks: Text? }

pub fn outcome_of(files: [(Text, Text)], arguments: Str) -> Outcome {
  var outcome: Outcome? = none
  with_map(files, () => {
    expect read_file("out.json") is none and read_file("specks.csv") is none
    result = run_command(arguments)
    outcome = Outcome { result, contacts: read_file("out.json"), specks: read_file("specks.csv") }
  })

  outcome else panic("the scene was run")
}

pub fn refusal(message: Str) -> CommandResult {
  CommandResult { exit_code: 2, stderr: "stitch: {message}\n" }
}

fn failed_save(product: Str, path: Str, reason: Str) -> CommandResult {
  CommandResult {
    exit_code: 3,
    stderr: "stitch: the {product} weren't saved: \"{path}\": {reason}\n",
  }
}

test "saves the whole map's contacts" with scenarios {
  with_map(small_map, () => {
    expect run_command(command) == CommandResult { stdout: header }
    expect read_file("out.json")
      == [
        `{"type":"FeatureCollection","features":[`,
        `{"type":"Feature","properties":{"left":1,"right":7,"start":"closed","end":"closed"},`
          + `"geometry":{"type":"LineString","coordinates":[[1,0.5],[1.5,1],[1,1.5],[0.5,1],[1,0.5]]}},`,
        `{"type":"Feature","properties":{"left":1,"right":2,"start":"map_edge","end":"map_edge"},`
          + `"geometry":{"type":"LineString","coordinates":[[0,2.5],[2,2.5]]}}`,
        "]}\n",
      ].join("\n")
  })
}

test "a map with no contacts is still valid GeoJSON" with scenarios {
  with_map([("0_0.tile", "1 1/1 1")], () => {
    expect run_command(command) == CommandResult { stdout: header }
    expect read_file("out.json") == "\{\"type\":\"FeatureCollection\",\"features\":[\n]}\n"
  })
}

test "a scanning error is listed, and the contacts are still saved" with scenarios {
  with_map(small_map + [("0_1.tile", "1 1/7 1/1 1/3 3")], () => {
    expect run_command(command) == CommandResult {
      exit_code: 1,
      stdout: "{header}1,2.5,unmatched_end,0_0.tile,0_1.tile,1,2\n"
        + "1,2.5,unmatched_end,0_1.tile,0_0.tile,1,3\n",
      stderr: "stitch: 2 seam points couldn't be matched\n",
    }

    saved = json.parse(read_file("out.json") else panic("the contacts are saved"))
    ends = saved.at("features").items().map(feature => feature.at("properties").at("end").text())
    expect ends == ["closed", "unmatched", "map_edge"]
  })
}

test "the lowest and highest codes are units like any others" with scenarios {
  (low, high) = (Int.min_value(), Int.max_value())
  tiles: Files = [
    ("0_0.tile", "{low} {high}/{low} {high}"),
    ("1_0.tile", "{high} {low}/{high} {low}"),
  ]
  with_map(tiles, () => {
    expect run_command(command).stdout
      == "{header}0.5,1,unmatched_end,0_0.tile,1_0.tile,{low},{high}\n"
        + "0.5,1,unmatched_end,1_0.tile,0_0.tile,{high},{low}\n"
    saved = read_file("out.json") else panic("the contacts are saved")
    expect saved.count("\"left\":{low},\"right\":{high},") == 2
  })
}

test "seams between blank tiles of different units are listed seam by seam" with scenarios {
  tiles: Files = [
    ("0_0.tile", "1 1/1 1"),
    ("0_1.tile", "2 2/2 2"),
    ("1_0.tile", "3 3/3 3"),
    ("1_1.tile", "3 3/3 3"),
  ]
  with_map(tiles, () => {
    expect run_command(command) == CommandResult {
      exit_code: 1,
      stdout: "{header}1,0,different_unit,0_0.tile,0_1.tile,1,1\n"
        + "1,0,different_unit,0_1.tile,0_0.tile,2,2\n"
        + "0,1,different_unit,0_0.tile,1_0.tile,1,1\n"
        + "0,1,different_unit,1_0.tile,0_0.tile,3,3\n"
        + "1,1,different_unit,0_1.tile,1_1.tile,2,2\n"
        + "1,1,different_unit,1_1.tile,0_1.tile,3,3\n",
      stderr: "stitch: 6 seam points couldn't be matched\n",
    }
  })
}

// Writes a point as README.md does, and not by the program's own code.
fn in_cells(point: Point) -> Text { "{F64(point.x) / 2.0},{F64(point.y) / 2.0}" }

fn as_feature(contact: contacts.Contact) -> Text {
  points = contact.points.map(point => "[{in_cells(point)}]").join(",")
  `{"type":"Feature","properties":{"left":LEFT,"right":RIGHT,"start":"START","end":"END"},`
      .replace("LEFT", "{contact.left}")
      .replace("RIGHT", "{contact.right}")
      .replace("START", contact.start.name)
      .replace("END", contact.end.name)
    + `"geometry":{"type":"LineString","coordinates":[POINTS]}}`.replace("POINTS", points)
}

fn as_row(found: mismatches.Mismatch) -> Text {
  tiles = [found.tile, found.neighbor].map(place => "{place.row}_{place.column}.tile").join(",")
  "{in_cells(found.at)},{found.problem.name},{tiles},{found.before},{found.after}\n"
}

test "with any errors, what's saved and printed is what the model says" (seed: u64) with scenarios {
  scans = misread_map(seed)
  features = model.contacts_of(scans).map(contact => "\n{as_feature(contact)}")
  rows = model.mismatches_of(scans).map(as_row)
  with_map(files_of(scans), () => {
    points = if rows.size == 1 { "1 seam point" } else { "{rows.size} seam points" }
    expect run_command(command) == CommandResult {
      exit_code: if rows.is_empty() { 0 } else { 1 },
      stdout: header + rows.join(""),
      stderr: if rows.is_empty() { "" } else { "stitch: {points} couldn't be matched\n" },
    }

    expect read_file("out.json")
      == `{"type":"FeatureCollection","features":[` + features.join(",") + "\n]}\n"
  })
}
