import ./samples { grid_of }

test "lays tiles out by their names, and ignores other files" {
  grid = Grid.new(["1_0.tile", "notes.txt", "00_01.tile", "0_0.tile", "1_1.tile"])
  expect grid.rows == 2 and grid.columns == 2
  expect grid.places().map(place => "{grid.name_of(place)}")
    == ["0_0.tile", "00_01.tile", "1_0.tile", "1_1.tile"]
}

test "refuses a set of tiles that isn't a whole grid" {
  expect Grid.new(["notes.txt"]) fails Problem.no_tiles
  expect Grid.new(["0_0.tile", "00_0.tile"]) fails Problem.same_place("0_0.tile", "00_0.tile")
  expect Grid.new(["1_1.tile"]) fails Problem.missing(Place { row: 0, column: 0 })
  expect Grid.new(["0_0.tile", "0_1.tile", "1_0.tile"]) fails Problem.missing(Place {
    row: 1,
    column: 1,
  })

  expect Grid.new(["0_0.tile", "9223372036854775807_0.tile"]) fails Problem.missing(Place {
    row: 1,
    column: 0,
  })
}

test "refuses a tile whose name gives no place" {
  stem = each(" ", "0", "0-1", "-1_0", "0_0_0", "_0", "0_9223372036854775808")
  expect Grid.new(["{stem}.tile"]) fails Problem.bad_name(_)
}

test "skips hidden files, whatever their names" {
  hidden = each(".tile", "._0_0.tile", ".0_1.tile", ".north.TILE")
  expect Grid.new([hidden, "0_0.tile"]) == Grid.new(["0_0.tile"])
  expect Grid.new([hidden]) fails Problem.no_tiles
}

test "the rules for names are the same in any mix of capitals" {
  ending = ".{each("t", "T")}{each("i", "I")}{each("l", "L")}{each("e", "E")}"
  grid = Grid.new(["0_0.tile", "0_1{ending}", "0_2{ending}s", "0_3{ending}.bak", "é{ending[1..]}"])
  expect grid.places().map(place => "{grid.name_of(place)}") == ["0_0.tile", "0_1{ending}"]
  expect Grid.new(["0_0.tile", "north{ending}"]) fails Problem.bad_name("north{ending}")
  expect Grid.new(["0_0.tile", "00_0{ending}"]) fails Problem.same_place("0_0.tile", "00_0{ending}")
  expect Grid.new(["0_0.tile", "0_2{ending}"]) fails Problem.missing(Place { row: 0, column: 1 })
}

test "each pair of neighbors has one seam" {
  rows = each(1..4)
  columns = each(1..4)
  seams = grid_of(rows, columns).seams()
  expect seams.size == rows * (columns - 1) + (rows - 1) * columns
  expect Set.of(seams).size == seams.size
}
