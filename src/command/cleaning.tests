// Removing specks, with --min-area, --keep and --specks.
import server/scenarios { CommandResult, read_file, run_command }
import ../main {
  Files, Outcome, command, files_of, header, one_removed, outcome_of, specks_header, with_map,
}
import ../samples { misread_map }
import ../speck_model

test "a misread cell on a seam is removed, and its tile's file isn't changed" with scenarios {
  with_map([("0_0.tile", "1 1 1/1 1 7/1 1 1"), ("0_1.tile", "1 1 1/1 1 1/1 1 1")], () => {
    expect run_command("{command} --min-area 2")
      == CommandResult { stdout: header, stderr: one_removed }
    expect read_file("out.json") is some(saved) and not saved.contains("LineString")
    expect read_file("map/0_0.tile") == "1 1 1\n1 1 7\n1 1 1"
  })
}

test "a misread cell's new unit comes from its own tile alone" with scenarios {
  with_map([("0_0.tile", "5 5 9/3 3 3"), ("0_1.tile", "5 5 5/3 3 3")], () => {
    expect run_command("{command} --min-area 2") == CommandResult {
      exit_code: 1,
      stdout: "{header}2,0.5,unmatched_end,0_1.tile,0_0.tile,5,3\n",
      stderr: "{one_removed}stitch: 1 seam point couldn't be matched\n",
    }
  })
}

test "a thin dike that's connected by corners isn't a speck" with scenarios {
  with_map([("0_0.tile", "2 5 5/5 2 5/5 5 2/5 5 5"), ("0_1.tile", "5 5/5 5/5 5/5 5")], () => {
    expect run_command("{command} --min-area 3") == CommandResult {
      exit_code: 1,
      stdout: "{header}2,1.5,unmatched_end,0_0.tile,0_1.tile,5,2\n"
        + "2,2.5,unmatched_end,0_0.tile,0_1.tile,2,5\n",
      stderr: "stitch: 0 specks removed\nstitch: 2 seam points couldn't be matched\n",
    }
  })
}

test "a speck inside a speck goes in the second round" with scenarios {
  tiles: Files = [
    ("0_0.tile", "1 1 1/1 2 2/1 2 9"),
    ("0_1.tile", "1 1 1/2 2 1/9 2 1"),
    ("1_0.tile", "1 2 9/1 2 2/1 1 1"),
    ("1_1.tile", "9 2 1/2 2 1/1 1 1"),
  ]
  with_map(tiles, () => {
    expect run_command("{command} --min-area 9 --specks specks.csv")
      == CommandResult { stdout: header, stderr: "stitch: 2 specks removed\n" }
    expect read_file("specks.csv") == "{specks_header}1,1,8,2,1\n2,2,1,9,1\n"
  })
}

test "a speck may take a no-data code" with scenarios {
  with_map([("0_0.tile", "-9999 -9999 -9999/-9999 7 -9999/1 1 1")], () => {
    expect run_command("{command} --min-area 2 --specks specks.csv")
      == CommandResult { stdout: header, stderr: one_removed }
    expect read_file("specks.csv") == "{specks_header}1,1,1,7,-9999\n"
  })
}

test "each --keep counts, even for a unit that isn't on the map" with scenarios {
  absent = each("99", "-9999", "+5", "{Int.min_value()}", "{Int.max_value()}")
  with_map(
    [("0_0.tile", "1 1 1/1 1 7/1 1 1"), ("0_1.tile", "1 1 1 1 1/1 1 4 1 6/1 1 1 1 1")],
    () => {
      expect run_command("{command} --min-area 2 --keep 7 --keep 4 --keep {absent}")
        == CommandResult {
          exit_code: 1,
          stdout: "{header}2,0.5,unmatched_end,0_0.tile,0_1.tile,1,7\n"
            + "2,1.5,unmatched_end,0_0.tile,0_1.tile,7,1\n",
          stderr: "{one_removed}stitch: 2 seam points couldn't be matched\n",
        }
    },
  )
}

test "a small kept patch doesn't spread" with scenarios {
  with_map([("0_0.tile", "1 1 2 2/1 7 2 2")], () => {
    expect run_command("{command} --min-area 5 --keep 7")
      == CommandResult { stdout: header, stderr: "stitch: 0 specks removed\n" }
    expect run_command("map -o plain.json").exit_code == 0
    expect read_file("out.json") == read_file("plain.json")
  })
}

test "the specks around a small kept patch go to the large unit beyond them" with scenarios {
  with_map(
    [("0_0.tile", "1 1 9 8 7/1 1 9 8 8/1 1 9 9 9"), ("0_1.tile", "7 1 1/1 1 1/1 1 1")],
    () => {
      expect run_command("{command} --min-area 6 --keep 7 --specks specks.csv")
        == CommandResult { stdout: header, stderr: "stitch: 2 specks removed\n" }
      expect read_file("specks.csv") == "{specks_header}2,0,5,9,1\n3,0,3,8,1\n"
    },
  )
}

test "an outcrop that a seam cuts is measured as a whole" with scenarios {
  west = "1 1 1/1 7 7/1 1 1/1 8 8/1 1 1"
  east = "1 1 1 1/7 7 1 1/1 1 1 1/8 8 8 1/1 1 1 1"
  with_map([("0_0.tile", west), ("0_1.tile", east)], () => {
    expect run_command("{command} --min-area 4 --specks specks.csv --size 6x5")
      == CommandResult { stdout: header, stderr: one_removed }
    expect read_file("specks.csv") == "{specks_header}1,1,3,7,1\n"
    expect read_file("out.json") is some(saved)
      and saved.count("LineString") == 1
      and saved.contains(`"right":8`)
  })
}

// One outcrop of 6 cells, read under two codes.
const outcrop_read_twice: Files = [
  ("0_0.tile", "1 1 1/1 3 3/1 3 3/1 1 1"),
  ("0_1.tile", "1 1 1/13 13 1/13 13 1/1 1 1"),
]

test "an outcrop that's read under two codes stays, and its seam points are listed" with scenarios {
  with_map(outcrop_read_twice, () => {
    expect run_command("{command} --min-area 6") == CommandResult {
      exit_code: 1,
      stdout: "{header}2,0.5,unmatched_end,0_0.tile,0_1.tile,1,3\n"
        + "2,0.5,unmatched_end,0_1.tile,0_0.tile,1,13\n"
        + "2,2.5,unmatched_end,0_0.tile,0_1.tile,3,1\n"
        + "2,2.5,unmatched_end,0_1.tile,0_0.tile,13,1\n",
      stderr: "stitch: 0 specks removed\nstitch: 4 seam points couldn't be matched\n",
    }

    expect read_file("out.json") is some(saved) and saved.count("LineString") == 2
  })
}

test "readings that are too small even together are each a speck" with scenarios {
  with_map(outcrop_read_twice, () => {
    expect run_command("{command} --min-area 7 --specks specks.csv")
      == CommandResult { stdout: header, stderr: "stitch: 2 specks removed\n" }
    expect read_file("specks.csv") == "{specks_header}1,1,4,3,1\n2,1,4,13,1\n"
  })
}

test "readings are measured together through a chain of seams" with scenarios {
  tiles: Files = [
    ("0_0.tile", "1 1 1/1 3 3/1 1 1"),
    ("0_1.tile", "1 1 1/13 13 13/1 1 1"),
    ("0_2.tile", "1 1 1 1 1/3 3 1 6 1/1 1 1 1 1"),
  ]
  with_map(tiles, () => {
    expect run_command("{command} --min-area 5") == CommandResult {
      exit_code: 1,
      stdout: "{header}2,0.5,unmatched_end,0_0.tile,0_1.tile,1,3\n"
        + "2,0.5,unmatched_end,0_1.tile,0_0.tile,1,13\n"
        + "2,1.5,unmatched_end,0_0.tile,0_1.tile,3,1\n"
        + "2,1.5,unmatched_end,0_1.tile,0_0.tile,13,1\n"
        + "4,0.5,unmatched_end,0_1.tile,0_2.tile,1,13\n"
        + "4,0.5,unmatched_end,0_2.tile,0_1.tile,1,3\n"
        + "4,1.5,unmatched_end,0_1.tile,0_2.tile,13,1\n"
        + "4,1.5,unmatched_end,0_2.tile,0_1.tile,3,1\n",
      stderr: "{one_removed}stitch: 8 seam points couldn't be matched\n",
    }
  })
}

test "with --min-area, a run is that of the model's corrected tiles" (seed: u64) with scenarios {
  scans = misread_map(seed)
  (area, kept) = (1 + Int(seed % 7), Int(seed % 9) - 1)
  (corrected, rows) = speck_model.clean(scans, area, [kept])
  count = if rows.size == 1 { one_removed } else { "stitch: {rows.size} specks removed\n" }
  lines = rows.map(row => "{row.x},{row.y},{row.cells},{row.unit},{row.new_unit}\n")
  plain = outcome_of(files_of(corrected), command)
  expect outcome_of(
    files_of(scans),
    "{command} --min-area {area} --keep {kept} --specks specks.csv",
  )
    == Outcome {
      result: CommandResult { ..plain.result, stderr: count + plain.result.stderr },
      contacts: plain.contacts,
      specks: specks_header + lines.join(""),
    }
}
