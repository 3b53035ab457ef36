// Reading several codes as one unit, with --merge.
import server/scenarios { CommandResult, read_file, run_command }
import ../main {
  Files, command, files_of, header, one_removed, outcome_of, specks_header, with_map,
}
import ../model
import ../samples { misread_map, random_merges }

const misread_as_13: Files = [
  ("0_0.tile", "1 1 1/3 3 3/3 3 3"),
  ("0_1.tile", "1 1 1/13 13 13/13 13 13"),
]

test "--merge mends a contact that a misread code broke, and changes no tile" with scenarios {
  with_map(misread_as_13, () => {
    expect run_command("{command} --merge 13=3") == CommandResult { stdout: header }
    expect read_file("out.json") is some(saved)
      and saved.count("LineString") == 1
      and saved.contains(`"left":1,"right":3,`)
      and saved.contains("[[0,0.5],[4,0.5]]")
    expect read_file("map/0_1.tile") == "1 1 1\n13 13 13\n13 13 13"
  })
}

test "seam points have the new codes, and the lower new code is on the left" with scenarios {
  with_map(misread_as_13, () => {
    expect run_command("{command} --merge 13=0 --merge 99=5 --merge 13=0") == CommandResult {
      exit_code: 1,
      stdout: "{header}2,0.5,unmatched_end,0_0.tile,0_1.tile,1,3\n"
        + "2,0.5,unmatched_end,0_1.tile,0_0.tile,1,0\n",
      stderr: "stitch: 2 seam points couldn't be matched\n",
    }

    expect read_file("out.json") is some(saved)
      and saved.contains(`"left":0,"right":1,`)
      and saved.contains("[[4,0.5],[2,0.5]]")
  })
}

test "no contact runs between three kinds of alluvium that are merged" with scenarios {
  with_map(
    [("0_0.tile", "41 41 42/43 42 42/43 43 41"), ("0_1.tile", "43 43 41/41 41 41/42 42 42")],
    () => {
      expect run_command("{command} --merge 42=41 --merge 43=41")
        == CommandResult { stdout: header }
      expect read_file("out.json") is some(saved) and not saved.contains("LineString")
    },
  )
}

test "negative codes can be merged" with scenarios {
  with_map([("0_0.tile", "-9999 -9999/-1 -1/-1 -1"), ("0_1.tile", "5 5/5 5/5 5")], () => {
    expect run_command("{command} --merge -9999=-2 --merge -1=-2") == CommandResult {
      exit_code: 1,
      stdout: "{header}1,0,different_unit,0_0.tile,0_1.tile,-2,-2\n"
        + "1,0,different_unit,0_1.tile,0_0.tile,5,5\n",
      stderr: "stitch: 2 seam points couldn't be matched\n",
    }
  })
}

test "a thin dike that's merged to a lower code than its host's is drawn as loose cells"
    with scenarios {
  (merging, rings) = each(("", 1), (" --merge 13=3", 3))
  with_map([("0_0.tile", "5 5 5 5 5/5 13 5 5 5/5 5 13 5 5/5 5 5 13 5/5 5 5 5 5")], () => {
    expect run_command(command + merging + each("", " --min-area 3")).exit_code == 0
    expect read_file("out.json") is some(saved) and saved.count("LineString") == rings
  })
}

test "patches are measured after merging, and --specks has the new codes" with scenarios {
  tiles: Files = [
    ("0_0.tile", "1 1 1/1 41 43/1 1 1/1 1 1/1 1 1"),
    ("0_1.tile", "1 1 1/42 1 1/1 1 1/1 42 1/1 1 1"),
  ]
  options = "--merge 41=40 --merge 42=40 --merge 43=40 --min-area 2 --specks specks.csv"
  with_map(tiles, () => {
    expect run_command("{command} {options}")
      == CommandResult { stdout: header, stderr: one_removed }
    expect read_file("specks.csv") == "{specks_header}3,3,1,40,1\n"
  })
}

test "--keep protects a merged unit by any of its codes" with scenarios {
  with_map([("0_0.tile", "1 1 1 1 1 1 1/1 13 1 3 1 7 1/1 1 1 1 1 1 1")], () => {
    options = "--merge 13=3 --merge 23=3 --min-area 2 --keep {each(3, 13, 23)} --specks specks.csv"
    expect run_command("{command} {options}")
      == CommandResult { stdout: header, stderr: one_removed }
    expect read_file("specks.csv") == "{specks_header}5,1,1,7,1\n"
    expect read_file("out.json") is some(saved) and saved.count(`"left":1,"right":3,`) == 2
  })
}

test "a kept unit's misread seam cells are listed under its new code" with scenarios {
  west = "1 1 1/1 1 13/1 1 1/1 1 3/1 1 1"
  east = "1 1 1/1 1 1/1 7 1/1 1 1/1 1 1"
  with_map([("0_0.tile", west), ("0_1.tile", east)], () => {
    expect run_command("{command} --merge 13=3 --min-area 2 --keep 13") == CommandResult {
      exit_code: 1,
      stdout: "{header}2,0.5,unmatched_end,0_0.tile,0_1.tile,1,3\n"
        + "2,1.5,unmatched_end,0_0.tile,0_1.tile,3,1\n"
        + "2,2.5,unmatched_end,0_0.tile,0_1.tile,1,3\n"
        + "2,3.5,unmatched_end,0_0.tile,0_1.tile,3,1\n",
      stderr: "{one_removed}stitch: 4 seam points couldn't be matched\n",
    }
  })
}

test "with --merge, a run is that of tiles that were edited by hand" (seed: u64) with scenarios {
  (scans, pairs) = (misread_map(seed), random_merges(seed))
  merging = pairs.map(((from, to)) => "--merge {from}={to}").join(" ")
  cleaning = if seed % 2 == 0 { "" } else { " --min-area {1 + seed % 7} --specks specks.csv" }
  expect outcome_of(files_of(scans), "{command} {merging}{cleaning}")
    == outcome_of(files_of(model.with_merges(scans, pairs)), command + cleaning)
}
