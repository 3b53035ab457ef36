import ./samples { raster_of }

// Traces a tile whose rows are divided by slashes, and describes each segment in half cells.
fn traced(rows: Str) -> List<Text> {
  trace_segments(raster_of(rows)).map(segment => {
    points = segment.points.map(point => "{point.x},{point.y}").join(" ")
    "{segment.left}|{segment.right} {name_of(segment.start)} {points} {name_of(segment.end)}"
  })
}

fn name_of(ending: Ending) -> Text {
  match ending {
    :closed => "closed"
    :edge(side) => "{side.name}"
    :junction => "junction"
  }
}

test "a tile of one unit has no contacts" { expect traced("5 5/5 5").is_empty() }

test "a contact runs from edge to edge, with the lower code on its left" {
  expect traced("1 1 1/2 2 2") == ["1|2 west 0,1 4,1 east"]
  expect traced("2 2 2/1 1 1") == ["1|2 east 4,1 0,1 west"]
  expect traced("1 1 2/1 2 2/2 2 2") == ["1|2 west 0,3 3,0 north"]
}

test "an outlier's contact closes" {
  expect traced("1 1 1/1 2 1/1 1 1") == ["1|2 closed 2,1 3,2 2,3 1,2 2,1 closed"]
}

test "contacts end where three units meet" {
  expect traced("1 1/2 3")
    == ["1|2 west 0,1 1,1 junction", "1|3 junction 1,1 2,1 east", "2|3 south 1,2 1,1 junction"]
}

test "on a checkerboard, the higher code stays in one piece" {
  expect traced("1 2/2 1") == ["1|2 west 0,1 1,0 north", "1|2 east 2,1 1,2 south"]
}

test "a slanting band that's one cell wide has no junction" {
  expect traced("1 2/3 1") == ["1|3 west 0,1 1,2 south", "1|2 east 2,1 1,0 north"]
}

test "with two units, every segment closes or has both ends on the tile's edge" {
  for bits in 0..1 << 12 {
    rows = List.filled_by(3, y => List.filled_by(4, x => "{(bits >> (4 * y + x)) & 1}").join(" "))
    for segment in trace_segments(raster.parse(rows.join("\n"))) {
      ends = [segment.points[0], segment.points[segment.points.size - 1]]
      expect ends[0] == ends[1] or ends.all(end => end.x is 0 | 6 or end.y is 0 | 4)
    }
  }
}
