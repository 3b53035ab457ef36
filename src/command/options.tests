// Command lines that are refused.
import server/scenarios { read_file, run_command, write_file }

test "bad arguments are refused" with scenarios {
  with_map(small_map, () => {
    expect run_command("map").exit_code == 2
    expect run_command("nowhere -o out.json") == refusal("\"nowhere\": no such file or folder")
    expect run_command(". -o out.json")
      == refusal("there are no tiles, which have names such as 0_0.tile")
  })
}

test "an option that takes one value is refused if it's given twice" with scenarios {
  (options, option) = each(
    ("--out old --size 9x9 --size 2x2", "--size"),
    ("--out old --size=2x2 --size 2x2", "--size"),
    ("--out old --min-area 9 --specks new --min-area 2", "--min-area"),
    ("--specks old --out new --min-area 2 --specks newer", "--specks"),
    ("--out old --out new", "--out"),
    ("--out new -o old", "--out"),
    ("-o old -oold", "--out"),
  )
  with_map([("0_0.tile", "1 1/2 2")], () => {
    write_file("old", "old")
    expect run_command("map {options}") == refusal("{option} was given twice (see --help)")
    expect read_file("old") == "old" and read_file("new") is none and read_file("newer") is none
  })
}

test "a value that isn't a size is refused, and the message names --size" with scenarios {
  value = each("5x+2", "3X4", "3x1", "-3x4", "3x9223372036854775808", "")
  with_map(small_map, () => {
    expect run_command("{command} --size={value}") == refusal(
      "--size must be WIDTHxHEIGHT, such as 2001x1501, where each is from 2 to 2^63 - 1 (see --help)"
    )
    expect read_file("out.json") is none
  })
}

test "a bad option for specks is refused, and the message names it" with scenarios {
  bad_area = "--min-area must be a whole number from 1 to 2^63 - 1, in digits alone"
  (options, message) = each(
    ("--min-area 0", bad_area),
    ("--min-area -2", bad_area),
    ("--min-area +2", bad_area),
    ("--min-area=", bad_area),
    ("--min-area 9223372036854775808", bad_area),
    ("--min-area 2 --keep 1.5", "--keep has to be an integer"),
    ("--min-area 2 --keep 9223372036854775808", "--keep is out of range"),
    ("--keep 7", "--keep needs --min-area"),
    ("--specks specks.csv", "--specks needs --min-area"),
  )
  with_map(small_map, () => {
    expect run_command("{command} {options}") == refusal("{message} (see --help)")
    expect read_file("out.json") is none
  })
}

test "a bad --merge is refused by name, and neither file is made or changed" with scenarios {
  bad_value =
    "--merge must be FROM=TO, such as 13=3, where each is a 64-bit whole number (see --help)"
  (options, message) = each(
    ("--merge 13", bad_value),
    ("--merge=", bad_value),
    ("--merge 13=3=1", bad_value),
    ("--merge 13=3 --merge 5=9223372036854775808", bad_value),
    ("--merge 13=3 --merge 13=1", "--merge can't read 13 as both 3 and 1"),
    ("--merge 13=3 --merge 3=1", "--merge can't have 3 as both a FROM and a TO"),
    ("--merge 2=2", "--merge can't have 2 as both a FROM and a TO"),
  )
  files = each("-o old", "-o old --min-area 2 --specks new", "-o new --min-area 2 --specks old")
  with_map(small_map, () => {
    write_file("old", "old")
    expect run_command("map {files} {options}") == refusal(message)
    expect read_file("old") == "old" and read_file("new") is none
  })
}
