import random
import ./model { Cells }
import ./samples { cut_at_random, misread_map, mosaic_of, random_map, text_of, texts_of }

// Describes each contact, in half cells.
fn described(tiles: [List<Text>]) -> List<Text> {
  assemble(mosaic_of(tiles)).map(contact => {
    points = contact.points.map(point => "{point.x},{point.y}").join(" ")
    "{contact.left}|{contact.right} {contact.start.name} {points} {contact.end.name}"
  })
}

test "a straight contact crosses its seams without a vertex" {
  expect described([["1 1/2 2", "1 1/2 2", "1 1/2 2"]]) == ["1|2 map_edge 0,1 6,1 map_edge"]
}

test "an outlier on the corner of four tiles is one ring" {
  expect described([["1 1/1 2", "1 1/2 1"], ["1 2/1 1", "2 1/1 1"]])
    == ["1|2 closed 2,1 3,2 2,3 1,2 2,1 closed"]
}

test "a contact that runs beside a seam appears once" {
  expect described([["1 2/1 2", "2 2/2 2"]]) == ["1|2 map_edge 1,2 1,0 map_edge"]
}

test "a contact stops at a seam where its neighbor has other units" {
  expect described([["1 1/2 2", "1 1/3 3"]])
    == ["1|2 map_edge 0,1 2,1 unmatched", "1|3 unmatched 2,1 4,1 map_edge"]
}

// A point between two neighboring cells, with the units to its north or west and its south or east.
type Gap = (Int, Int, Int, Int)

// The model: a contact has to pass once between each two neighboring cells that differ.
fn gaps_in(cells: Cells) -> List<Gap> {
  var gaps = List<Gap>()
  for y, row in cells {
    for x, unit in row {
      if row.get(x + 1) is some(east) and east != unit { gaps.push((2 * x + 1, 2 * y, unit, east)) }
      if cells.get(y + 1) is some(below) and below[x] != unit {
        gaps.push((2 * x, 2 * y + 1, unit, below[x]))
      }
    }
  }

  gaps.sorted()
}

// Walks along a contact, and notes each gap that it passes through, going by its own labels.
fn gaps_along(contact: Contact) -> List<Gap> {
  var gaps = List<Gap>(), at = contact.points[0]
  for index in 1..contact.points.size {
    to = contact.points[index]
    (dx, dy) = ((to.x - at.x).sign(), (to.y - at.y).sign())
    if index == 1 { gaps.extend(gap_at(contact, at, dx, dy)) }
    while at != to {
      at = Point { x: at.x + dx, y: at.y + dy }
      gaps.extend(gap_at(contact, at, dx, dy))
    }
  }

  if contact.start is :closed { _ = gaps.pop() }
  gaps
}

fn gap_at(contact: Contact, at: Point, dx: Int, dy: Int) -> List<Gap> {
  if (at.x + at.y) % 2 == 0 { return [] }
  is_left_first = if at.x % 2 == 1 { dy < 0 } else { dx > 0 }
  Contact { left, right, .. } = contact
  if is_left_first { [(at.x, at.y, left, right)] } else { [(at.x, at.y, right, left)] }
}

fn may_stop(cells: Cells, at: Point, reason: Terminus) -> Bool {
  (x, y) = (at.x / 2, at.y / 2)
  match reason {
    :map_edge => at.x == 0 or at.y == 0 or x == cells[0].size - 1 or y == cells.size - 1
    :junction => at.x % 2 == 1
      and at.y % 2 == 1
      and Set.of([cells[y][x], cells[y][x + 1], cells[y + 1][x], cells[y + 1][x + 1]]).size >= 3
    :closed | :unmatched => false
  }
}

test "every contact of a map appears once, unbroken, with the right unit on each side" (seed: u64) {
  var rng = random.new(seed)
  cells = random_map(edit rng)
  contacts = assemble(mosaic_of(texts_of(cut_at_random(edit rng, cells))))
  expect contacts.flat_map(gaps_along).sorted() == gaps_in(cells)
  for contact in contacts {
    (first, last) = (contact.points[0], contact.points[contact.points.size - 1])
    if contact.start is :closed {
      expect first == last and contact.end is :closed
    } else {
      expect may_stop(cells, first, contact.start) and may_stop(cells, last, contact.end)
    }
  }
}

test "how a map is cut into tiles makes no difference" (seed: u64) {
  var rng = random.new(seed)
  cells = random_map(edit rng)
  whole = text_of(cells)
  expect assemble(mosaic_of(texts_of(cut_at_random(edit rng, cells))))
    == assemble(mosaic_of([[whole]]))
}

test "with any scanning errors, the contacts are just those of the model" (seed: u64) {
  scans = misread_map(seed)
  expect assemble(mosaic_of(texts_of(scans))) == model.contacts_of(scans)
}

test "every square of up to four units is traced as the model does it" {
  for code in 0..256 {
    cells = List.filled_by(2, y => List.filled_by(2, x => (code >> (4 * y + 2 * x)) & 3))
    scans: model.Scans = [[model.Scan { column: 0, row: 0, cells }]]
    expect assemble(mosaic_of(texts_of(scans))) == model.contacts_of(scans)
  }
}
