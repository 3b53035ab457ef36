// The smallest mappable area, as it's given on the command line.

pub data MinArea { cells: Int } where cells >= 1

pub MinArea is Shown {
  fn text(self) -> Text { "{@cells}" }
}

pub MinArea is FromText {
  misfit = "must be a whole number from 1 to 2^63 - 1, in digits alone"

  fn read(text: Str) -> MinArea? {
    cells = try text.parse_digits(10)
    if cells < 1 { return none }
    MinArea { cells }
  }
}

test "an area is a whole number of 1 or more, in digits alone" {
  expect MinArea.read("1")?.cells == 1 and MinArea.read("010")?.cells == 10
  expect MinArea.read("9223372036854775807")?.cells == Int.max_value()
  text = each("", "0", "+2", "-2", " 2", "2 ", "2.0", "2e1", "1_0", "２", "9223372036854775808")
  expect MinArea.read(text) is none
}
