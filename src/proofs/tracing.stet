// Lemmas for the claims in tracing.stet.
part of tracing

// Every crossing has one before it, unless it comes from outside the tile or from a junction.
proof fn begins_at_a_dead_end(tile: Raster, crossings: [Crossing], next: [Int?], index: Int) {
  require every crossing: Crossing { crossings.has(crossing) == is_crossing(tile, crossing) }
  require is_in_reading_order(crossings), are_linked(tile, crossings, next)
  require 0 <= index < crossings.size, not chains.is_led_to(next, index)
  claim is_dead_end(
    tile,
    crossings[index].at.x - crossings[index].heading.dx,
    crossings[index].at.y - crossings[index].heading.dy,
  )

  to = crossings[index]
  prove is_crossing(tile, to)
  if not is_dead_end(tile, to.at.x - to.heading.dx, to.at.y - to.heading.dy) {
    from = step_back(tile, to)
    prove crossings.has(from)
    if crossings.find(from) is some(at) {
      prove next[at] is some(found) and crossings[found] == to
      prove next[at] == index
    }
  }
}

// The crossing before `to`, which the code never has to look for.
spec fn step_back(tile: Raster, to: Crossing) -> Crossing {
  require is_crossing(tile, to)
  require not is_dead_end(tile, to.at.x - to.heading.dx, to.at.y - to.heading.dy)
  claim is_crossing(tile, result) and leads_to(tile, result, to)

  after_left_turn = entering(to, turn_right(to.heading))
  after_right_turn = entering(to, turn_left(to.heading))
  if lies_in(tile, after_left_turn) { return after_left_turn }
  if lies_in(tile, after_right_turn) { after_right_turn } else { entering(to, to.heading) }
}

spec fn entering(to: Crossing, heading: Direction) -> Crossing {
  require 0 <= to.at.x < 1 << 60, 0 <= to.at.y < 1 << 60

  at = Point { x: to.at.x - to.heading.dx - heading.dx, y: to.at.y - to.heading.dy - heading.dy }
  Crossing { ..to, at, heading }
}

// A step to the next half cell, or straight across a square.
spec fn is_short_step(a: Point, b: Point) -> Bool {
  across = max(a.x - b.x, b.x - a.x)
  down = max(a.y - b.y, b.y - a.y)
  across <= 1 and down <= 1 or across * down == 0 and across + down == 2 and is_between_cells(a)
}

proof fn takes_a_short_step(a: Point, b: Point) {
  require is_short_step(a, b)
  claim geometry.is_in_line(a, b)
  claim every point: Point {
    if is_between_cells(point) {
      geometry.is_between(a, b, point) == (point == a or point == b)
    }
  }
}

proof fn drawn_as_often_as_chained(
  tile: Raster,
  crossings: [Crossing],
  paths: [chains.Chain],
  segments: [Segment],
  index: Int,
) {
  require 0 <= index < crossings.size, is_crossing(tile, crossings[index])
  require is_in_reading_order(crossings), segments.size == paths.size
  require every at, chain in paths { draws(segments[at].points, crossings, chain.items) }
  require chains.appearances(paths, index) <= 1
  claim segments.count(segment => passes_through(segment.points, crossings[index].at))
    == chains.appearances(paths, index)

  decreases paths.size

  if paths.size > 0 {
    rest = paths.size - 1
    prove chains.appearances(paths, index)
      == chains.appearances(paths[..rest], index) + paths[rest].items.count_of(index)
    drawn_as_often_as_chained(tile, crossings, paths[..rest], segments[..rest], index)
  }
}

spec fn ends_if_on_edge(tile: Raster, segments: [Segment], crossing: Crossing) -> Bool {
  behind = turn_around(crossing.heading)
  (has_square_behind(tile, crossing)
      or any segment in segments { begins_on(segment, behind, crossing.at) })
    and (has_square_ahead(tile, crossing)
      or any segment in segments { ends_on(segment, crossing.heading, crossing.at) })
}

// No step leads in from outside the tile, or out of it, so such a crossing is at its chain's end.
proof fn ends_where_its_chain_does(
  tile: Raster,
  crossings: [Crossing],
  paths: [chains.Chain],
  segments: [Segment],
  index: Int,
) {
  require 0 <= index < crossings.size, chains.appearances(paths, index) == 1
  require segments.size == paths.size
  require every at, chain in paths {
    is_whole_path(tile, crossings, chain) and has_same_ends(tile, crossings, chain, segments[at])
  }

  claim ends_if_on_edge(tile, segments, crossings[index])

  if paths.find_where(chain => chain.items.has(index)) is some(at) {
    chain = paths[at]
    if chain.items.find(index) is some(place) {
      last = chain.items.size - 1
      if place > 0 or chain.is_ring {
        steps_through_a_square(
          tile,
          crossings[chain.items[if place > 0 { place - 1 } else { last }]],
          crossings[index],
        )
      }
    }
  }
}

proof fn steps_through_a_square(tile: Raster, from: Crossing, to: Crossing) {
  require lies_in(tile, from), leads_to(tile, from, to)
  claim has_square_ahead(tile, from) and has_square_behind(tile, to)
}

// A segment that has the higher code on its left as it leaves the tile is really coming in.
proof fn either_way_round(tile: Raster, segments: [Segment]) {
  require every crossing: Crossing {
    if is_crossing(tile, crossing) { ends_if_on_edge(tile, segments, crossing) }
  }

  claim reach_the_edge(tile, segments)

  prove every outward: Crossing {
    if lies_in(tile, outward) and not has_square_ahead(tile, outward) {
      any segment in segments {
        begins_on(segment, outward.heading, outward.at)
          or ends_on(segment, outward.heading, outward.at)
      }
    }
  } by {
    crossing = crossing_between(outward.at, outward.heading, outward.left, outward.right)
    prove is_crossing(tile, crossing) and ends_if_on_edge(tile, segments, crossing)
  }
}

proof fn contacts_never_merge(tile: Raster, crossings: [Crossing], next: [Int?]) {
  require every crossing in crossings { is_crossing(tile, crossing) }
  require is_in_reading_order(crossings), are_linked(tile, crossings, next)
  claim chains.never_merges(next)
}
