import ./frame { Misfit }
import ./samples { sheet_of }

test "runs are numbered tile by tile" {
  map = sheet_of([["1 2/1 1", "2 2 2/1 3 3"]])
  cell = Cell { place: Place { row: 0, column: 1 }, column: 2, row: 1 }
  expect map.units.size == 6 and map.run_at(cell) == 5 and map.unit_at(cell) == 3
  expect map.on_map(cell) == Point { x: 6, y: 2 }
}

test "a corner is counted by the first of its four tiles that reads it so" {
  units = [1, each(1..3), each(1..4), each(1..5)]
  map = sheet_of([
    ["0 0/0 {units[0]}", "0 0/{units[1]} 0"],
    ["0 {units[2]}/0 0", "{units[3]} 0/0 0"],
  ])

  corners =
    map.layout.places().map(place => Cell { place, column: 1 - place.column, row: 1 - place.row })

  for index, corner in corners {
    expect map.first_reading(corner) == corners[units.find(units[index]) else index]
  }
}

test "tiles have to line up" {
  expect sheet_of([["1 1/1 1", "1 1/1 1/1 1"]]) fails Misfit { .. }
}
