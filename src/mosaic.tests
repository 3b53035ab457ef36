import ./frame { Misfit }
import ./geometry { Point }
import ./grid { Place }
import ./samples { mosaic_of }

test "each tile begins on its neighbor's last cell" {
  map = mosaic_of([["1 1 1/1 1 1", "1 1/1 1"], ["1 1 1/1 1 1/1 1 1", "1 1/1 1/1 1"]])
  expect map.frame.on_map(Place { row: 0, column: 0 }, Point { x: 1, y: 0 }) == Point { x: 1, y: 0 }
  expect map.frame.on_map(Place { row: 1, column: 1 }, Point { x: 1, y: 0 }) == Point { x: 5, y: 2 }
}

test "tiles have to line up" {
  expect mosaic_of([["1 1/1 1", "1 1/1 1/1 1"]]) fails Misfit {
    tile: "0_1.tile",
    other: "0_0.tile",
    measure: :rows,
    found: 3,
    expected: 2,
  }

  expect mosaic_of([["1 1 1/1 1 1"], ["1 1/1 1"]]) fails Misfit {
    tile: "1_0.tile",
    other: "0_0.tile",
    measure: :columns,
    found: 2,
    expected: 3,
  }
}
