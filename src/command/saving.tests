// Replacing the two files, and what's left of them when that fails.
import server/scenarios { CommandResult, check_all_or_nothing, read_file, run_command, write_file }

test "--specks replaces a file, and has its header even with no rows" with scenarios {
  with_map(small_map, () => {
    write_file("specks.csv", "old")
    expect run_command("{command} --min-area 1 --specks specks.csv")
      == CommandResult { stdout: header, stderr: "stitch: 0 specks removed\n" }
    expect read_file("specks.csv") == specks_header
  })
}

test "whatever keeps the contacts from being saved, it says so and exits with 3" with scenarios {
  (out, reason) = each(
    ("nowhere/out.json", "no such file or folder"),
    ("private/out.json", "access is denied"),
    ("private/new.json", "access is denied"),
    ("map", "it's a folder"),
    ("map/legend.txt/out.json", "it isn't a folder"),
    ("n".repeat(300), "the path or the operation is invalid"),
    ("out.json", "the disk is full"),
  )
  with_map(small_map, () => {
    write_file("private/out.json", "old")
    scenarios.main_host().edit_disk(disk => {
      disk.denied = ["private/out.json", "private/new.json"]
      if out == "out.json" { disk.free_bytes = 0 }
    })

    expect run_command("map -o {out}") == failed_save("contacts", out, reason)
  })
}

test "if the specks can't be saved, it exits with 3 and leaves --out as it was" with scenarios {
  (csv, reason) = each(
    ("nowhere/specks.csv", "no such file or folder"),
    ("private.csv", "access is denied"),
    ("map", "it's a folder"),
    ("map/legend.txt/specks.csv", "it isn't a folder"),
    ("full.csv", "the disk is full"),
  )
  before = each<Text?>(none, "old")
  with_map(small_map, () => {
    if before is some(text) { write_file("out.json", text) }
    scenarios.main_host().edit_disk(disk => {
      disk.denied = ["private.csv"]
      if csv == "full.csv" { disk.free_bytes = 0 }
    })

    expect run_command("{command} --min-area 2 --specks {csv}")
      == failed_save("specks", csv, reason)
    expect read_file("out.json") == before
  })
}

test "whatever fails, the file of contacts is the old one or the new one" with scenarios {
  with_map(small_map, () => {
    write_file("out.json", "old")
    check_all_or_nothing(command)
  })
}

// The two files aren't changed as one, so each is checked while the other is already up to date.
test "whatever fails, the specks and the contacts are each old or new" with scenarios {
  with_map(small_map, () => {
    both = "{command} --min-area 2 --specks specks.csv"
    expect run_command(both).exit_code == 0
    write_file(each("out.json", "specks.csv"), "old")
    check_all_or_nothing(both)
  })
}
