// One tile's rock-unit codes, and the text format that they're read from.

pub type Unit = Int

// Contacts run between the centers of cells, so a tile needs two cells each way to hold any.
pub type Extent = Size where it >= 2

pub type Raster { pub readonly width: Extent, pub readonly height: Extent, cells: List<Unit> }
  where cells.size == width * height

pub type Problem =
  | not_a_code(line: Int, position: Int)
  | uneven_row(line: Int, found: Int, expected: Int)
  | too_small

pub Problem is Shown {
  fn text(self) -> Text {
    match self {
      :not_a_code(line, position) => "line {line}: code {position} isn't a 64-bit whole number"
      :uneven_row(line, found, expected) =>
        "line {line}: expected {expected.with_noun("code", "codes")}, but found {found}"
      :too_small => "a tile needs at least 2 rows and 2 columns"
    }
  }
}

// The cells go row by row.
pub fn Raster.new(width: Extent, height: Extent, take cells: List<Unit>) -> Raster {
  Raster { width, height, cells }
}

pub fn Raster.unit(self, column: Int, row: Int) -> Unit {
  require 0 <= column < @width, 0 <= row < @height

  @cells[row * @width + column]
}

pub fn Raster.recode(edit self, new_code: pure fn(Unit) -> Unit) {
  claim @width == old @width and @height == old @height
  claim @cells == (old @cells).map(code => new_code(code))

  for edit cell in @cells { cell = new_code(cell) }
}

const byte_order_mark = "\u{feff}"

// Reads a row of codes from each line that isn't blank.
pub fn parse(text: [u8]) -> Raster {
  var cells = List<Unit>(), width = 0, height = 0, line_number = 0
  for line in (text.strip_prefix(byte_order_mark) else text).split('\n') {
    line_number += 1
    var found = 0
    for word in line.words() {
      found += 1
      cells.push(word.to_int() else fail Problem.not_a_code(line_number, found))
    }

    if found == 0 { continue }
    if height == 0 { width = found }
    if found != width { fail Problem.uneven_row(line_number, found, width) }
    height += 1
  }

  if width < 2 or height < 2 { fail Problem.too_small }
  Raster { width, height, cells }
}
