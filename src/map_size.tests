test "a size reads back as it's written" (size: MapSize) { expect MapSize.read("{size}") == size }

test "the width comes first" {
  expect MapSize.read("2001x1501") == MapSize { width: 2001, height: 1501 }
  expect MapSize.read("02x002") == MapSize { width: 2, height: 2 }
}

test "each side has to be a whole number of 2 or more, in digits alone" {
  side =
    each("", "0", "1", "+2", "-2", " 2", "2 ", "2.0", "2e1", "1_0", "２", "9223372036854775808")
  expect MapSize.read("{side}x5") is none and MapSize.read("5x{side}") is none
}

test "there has to be just one small x between the sides" {
  expect MapSize.read(each("", "52", "5X2", "5×2", "5,2", "5xx2", "5x2x", "5x2x3")) is none
}
