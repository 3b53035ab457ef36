// Positions and directions on the scan, where x runs east and y runs south.

// Both coordinates count half cells, so that every vertex of a contact is exact. The center of the
// cell in column c and row r is at (2c, 2r).
pub data Point { x: Int, y: Int }

pub table Direction | dx: Int | dy: Int {
  north             | 0       | -1
  east              | 1       | 0
  south             | 0       | 1
  west              | -1      | 0
}

pub table turn_left(direction: Direction) -> Direction {
  :north => :west
  :west  => :south
  :south => :east
  :east  => :north
}

// With y running south, this is a quarter turn counterclockwise as seen on the scan.
claim every direction: Direction {
  turn_left(direction).dx == direction.dy and turn_left(direction).dy == -direction.dx
}

pub fn turn_around(direction: Direction) -> Direction { turn_left(turn_left(direction)) }

pub fn turn_right(direction: Direction) -> Direction { turn_left(turn_around(direction)) }

// The point that's half a cell away.
pub fn Point.toward(self, direction: Direction) -> Point {
  Point { x: @x + direction.dx, y: @y + direction.dy }
}

// Orders points as a page is read.
pub fn Point.reading_order(self) -> (Int, Int) { (@y, @x) }

// Extends a line that runs along the axes and diagonals. If it carries straight on, its last vertex
// is moved, so that a line only keeps its ends and its bends.
pub fn extend_line(edit line: List<Point>, to: Point) {
  claim line.last() == to and line.first() == ((old line).first() else to)
  claim line.size >= min((old line).size + 1, 2)
  claim every point in line { point == to or (old line).has(point) }

  // Moving a vertex loses none of the line, and adds only the new stretch.
  claim if is_drawable(old line) and is_in_line((old line).last() else to, to) {
    is_drawable(line) and every point: Point {
      passes_through(line, point)
        == (passes_through(old line, point) or is_between((old line).last() else to, to, point))
    }
  }

  if line.size >= 2 {
    last = line[line.size - 1]
    if bearing(line[line.size - 2], last) == bearing(last, to) { _ = line.pop() }
  }

  line.push(to)
}

fn bearing(from: Point, to: Point) -> (Int, Int) {
  ((to.x - from.x).sign(), (to.y - from.y).sign())
}

// Whether the line only runs along the axes and diagonals.
pub spec fn is_drawable(line: [Point]) -> Bool {
  every at in 1..line.size { is_in_line(line[at - 1], line[at]) }
}

pub spec fn passes_through(line: [Point], point: Point) -> Bool {
  any at in 0..line.size { is_between(line[max(at - 1, 0)], line[at], point) }
}

pub spec fn is_in_line(a: Point, b: Point) -> Bool {
  a.x == b.x or a.y == b.y or a.x - b.x == a.y - b.y or a.x - b.x == b.y - a.y
}

// This includes `a` and `b`, which have to be in line.
pub spec fn is_between(a: Point, b: Point, point: Point) -> Bool {
  min(a.x, b.x) <= point.x <= max(a.x, b.x)
    and min(a.y, b.y) <= point.y <= max(a.y, b.y)
    and (a.x == b.x
      or a.y == b.y
      or point.x - a.x == point.y - a.y
      or point.x - a.x == a.y - point.y)
}

test "a line keeps only its ends and its bends" {
  var line = List<Point>()
  for (x, y) in [(0, 0), (2, 0), (4, 0), (5, 1), (6, 2)] { extend_line(edit line, Point { x, y }) }
  expect line == [Point { x: 0, y: 0 }, Point { x: 4, y: 0 }, Point { x: 6, y: 2 }]
}
