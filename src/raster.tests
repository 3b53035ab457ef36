test "reads the rows from the top down" {
  tile = parse("1 2 3\n4 5 -9999\n")
  expect tile.width == 3 and tile.height == 2
  expect tile.unit(2, 0) == 3 and tile.unit(0, 1) == 4 and tile.unit(2, 1) == -9999
}

test "spacing, line endings and a byte-order mark make no difference" {
  expect parse("\u{feff} 1\t2 \r\n\r\n3   4") == parse("1 2\n3 4\n")
}

test "says where a tile is damaged" {
  expect parse("1 2\n\n3 x\n") fails Problem.not_a_code(3, 2)
  expect parse("1 2\n3 9223372036854775808\n") fails Problem.not_a_code(2, 2)
  expect parse("1 2\n3\n") fails Problem.uneven_row(2, 1, 2)
  expect parse("1 2\n3 4 5\n") fails Problem.uneven_row(2, 3, 2)
}

test "a tile needs two cells each way" {
  expect parse(each("", "\n", "1 2 3\n", "1\n2\n")) fails Problem.too_small
}
