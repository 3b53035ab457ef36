// The whole map's size in cells, with shared rows and columns counted once. It's written as 5x2.

pub data MapSize { width: Int, height: Int } where width >= 2, height >= 2

pub MapSize is Shown {
  fn text(self) -> Text { "{@width}x{@height}" }
}

pub MapSize is FromText {
  misfit = "must be WIDTHxHEIGHT, such as 2001x1501, where each is from 2 to 2^63 - 1"

  fn read(text: Str) -> MapSize? {
    (before, after) = text.cut('x')
    width = try before.parse_digits(10)
    height = try (try after).parse_digits(10)
    if width < 2 or height < 2 { return none }
    MapSize { width, height }
  }
}
