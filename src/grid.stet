// The grid of tiles: which file is where, and which tiles share a seam.

pub data Place { row: Int, column: Int }

// Whether this tile is earlier in the grid's order, which goes row by row.
pub spec fn Place.comes_before(self, other: Place) -> Bool {
  @row < other.row or @row == other.row and @column < other.column
}

// The line that a tile shares with the one to its east or south. Each seam has just one such name.
pub data Seam { near: Place, far: Place }

pub fn Seam.is_vertical(self) -> Bool { @near.row == @far.row }

// `names` has each tile's file name, row by row.
pub type Grid { pub readonly rows: Size, pub readonly columns: Size, names: List<Text> }
  where rows >= 1, columns >= 1

pub type Problem = no_tiles | bad_name(Text) | same_place(Text, Text) | missing(Place)

pub Problem is Shown {
  fn text(self) -> Text {
    match self {
      :no_tiles => "there are no tiles, which have names such as 0_0{extension}"
      :bad_name(name) => "{name} isn't named ROW_COLUMN{extension}"
      :same_place(first, second) => "{first} and {second} are the same tile"
      :missing(place) => "the tile {place.row}_{place.column}{extension} is missing"
    }
  }
}

const extension = ".tile"

// Lays out the tiles among a folder's files. They have to fill a rectangle that begins at 0_0.
pub fn Grid.new(file_names: [Text]) -> Grid {
  // No tile is left out without a word.
  claim if succeeds {
    every name in file_names {
      if is_tile_file(name) {
        any place: Place { result.has(place) and result.name_of(place) == name }
      }
    }
  }

  // No other file is refused for its name.
  claim if fails Problem.bad_name(name) { is_tile_file(name) }

  var found = Map<Place, Text>(), last_row = 0, last_column = 0
  for at, name in file_names {
    invariant every earlier in file_names[..at] {
      if is_tile_file(earlier) {
        any place: Place { found.get(place) == earlier }
      }
    }

    invariant every place, _ in found {
      0 <= place.row <= last_row and 0 <= place.column <= last_column
    }

    stem = stem_of(name) else continue
    place = parse_place(stem) else fail Problem.bad_name(name)
    if found.get(place) is some(other) { fail Problem.same_place(other, name) }
    found[place] = name
    last_row = max(last_row, place.row)
    last_column = max(last_column, place.column)
  }

  if found.is_empty() { fail Problem.no_tiles }

  // This stops at the first gap, so a huge number in a name costs nothing.
  var names = List<Text>()
  for row in 0..=last_row {
    invariant is_laid_out(names, found, last_column + 1) and names.size == row * (last_column + 1)

    for column in 0..=last_column {
      invariant is_laid_out(names, found, last_column + 1)
        and names.size == row * (last_column + 1) + column

      place = Place { row, column }
      names.push(found.get(place) else fail Problem.missing(place))
    }
  }

  Grid { rows: last_row + 1, columns: last_column + 1, names }
}

// A tile's name without its ending, which may have any capitals. A hidden file isn't a tile.
fn stem_of(name: Str) -> Str? {
  claim (result is not none) == is_tile_file(name)

  if name.starts_with(".") or not has_tile_ending(name) { return none }
  name.first_bytes(name.size - extension.size)
}

pub fn has_tile_ending(name: [u8]) -> Bool {
  claim result == has_tile_ending_spec(name)

  name.last_items(extension.size).equals_no_case_ascii(extension)
}

fn parse_place(stem: Str) -> Place? {
  (row, column) = stem.cut('_')
  Place { row: try parse_index(row), column: try parse_index(try column) }
}

fn parse_index(digits: Str) -> Int? { Int.of(try digits.parse_digits(10)) }

pub fn Grid.has(self, place: Place) -> Bool {
  0 <= place.row < @rows and 0 <= place.column < @columns
}

// The tile's position in `places`.
pub fn Grid.index_of(self, place: Place) -> Int {
  require @has(place)

  place.row * @columns + place.column
}

pub fn Grid.name_of(self, place: Place) -> Str { @names[@index_of(place)] }

// Every tile's place, row by row.
pub fn Grid.places(self) -> List<Place> {
  claim result.size == @rows * @columns
  claim every index, place in result { @has(place) and @index_of(place) == index }
  claim every place: Place {
    if @has(place) { result.get(@index_of(place)) == place }
  }

  List.filled_by(@rows * @columns, index => Place {
    row: index / @columns,
    column: index % @columns,
  })
}

// Every seam, in the order of their near tiles.
pub fn Grid.seams(self) -> List<Seam> {
  claim every seam: Seam { result.count_of(seam) == Int(is_seam_of(self, seam)) }

  var seams = List<Seam>()
  for index, place in @places() {
    invariant every seam: Seam {
      seams.count_of(seam) == Int(is_seam_of(self, seam) and @index_of(seam.near) < index)
    }

    own = @seams_around(place).filter(seam => seam.near == place)

    seams.extend(own)
  }

  seams
}

pub fn Grid.seams_around(self, place: Place) -> List<Seam> {
  require @has(place)
  claim every seam: Seam {
    result.count_of(seam)
      == Int(is_seam_of(self, seam) and (seam.near == place or seam.far == place))
  }

  Place { row, column } = place
  [
    Seam { near: Place { row: row - 1, column }, far: place },
    Seam { near: Place { row, column: column - 1 }, far: place },
    Seam { near: place, far: Place { row, column: column + 1 } },
    Seam { near: place, far: Place { row: row + 1, column } },
  ].filter(seam => @has(seam.near) and @has(seam.far))
}

pub spec fn is_seam_of(grid: Grid, seam: Seam) -> Bool {
  down = seam.far.row - seam.near.row
  across = seam.far.column - seam.near.column
  grid.has(seam.near) and grid.has(seam.far) and down >= 0 and across >= 0 and down + across == 1
}

// A hidden file isn't a tile.
spec fn is_tile_file(name: [u8]) -> Bool { has_tile_ending_spec(name) and name[0] != '.' }

// That's in any mix of capitals.
pub spec fn has_tile_ending_spec(name: [u8]) -> Bool {
  name.size >= 5
    and name[name.size - 5] == '.'
    and name[name.size - 4] is 't' | 'T'
    and name[name.size - 3] is 'i' | 'I'
    and name[name.size - 2] is 'l' | 'L'
    and name[name.size - 1] is 'e' | 'E'
}

// Whether each name so far is where its place says, in rows of that many columns.
spec fn is_laid_out(names: [Text], found: Map<Place, Text>, columns: Int) -> Bool {
  every place, name in found {
    index = place.row * columns + place.column
    if 0 <= index < names.size { names[index] == name }
  }
}
