// Gives specks their new units, in rounds that spread from the settled patches.
import ./borders { Border }
import ./raster { Unit }

// `settled` has each patch's unit, or none for a speck. A speck that no round reaches stays none.
pub fn settle(take settled: List<Unit?>, borders: [List<Border>]) -> List<Unit?> {
  // Whatever was settled at first keeps its unit.
  claim keeps_settled(old settled, result)

  var waiting = List.filled_by(settled.size, patch => patch).filter(patch => settled[patch] is none)
  while not waiting.is_empty() {
    invariant keeps_settled(old settled, settled)
    invariant every speck in waiting { 0 <= speck < settled.size and (old settled)[speck] is none }

    // All of a round's specks choose before any of them is settled.
    chosen = waiting.filter_map(speck => (speck, try most_shared(borders[speck], settled)))
    for (speck, unit) in chosen { settled[speck] = unit }

    // Only their neighbors have anything new to choose from.
    var reached = Set<Int>()
    for (speck, _) in chosen {
      // Without this, the proof takes a long search.
      invariant every other in reached { 0 <= other < settled.size and settled[other] is none }

      for border in borders[speck] {
        if settled[border.neighbor] is none { reached.add(border.neighbor) }
      }
    }

    waiting = reached.keys()
  }

  settled
}

// The unit whose settled cells share the most of these sides. A tie goes to the lower code.
fn most_shared(borders: [Border], settled: [Unit?]) -> Unit? {
  claim (result is none) == every border in borders { settled[border.neighbor] is none }
  claim if result is some(chosen) {
    borders.any(border => settled[border.neighbor] == chosen) and every border in borders {
      if settled[border.neighbor] is some(other) {
        lead = sides_with(chosen, borders, settled) - sides_with(other, borders, settled)
        lead > 0 or lead == 0 and chosen <= other
      }
    }
  }

  var sides = Map<Unit, Int>()
  for done, border in borders {
    invariant every unit: Unit {
      (sides.get(unit) else 0) == sides_with(unit, borders[..done], settled)
    }

    if settled[border.neighbor] is some(unit) { sides.get_or_insert(unit, 0) += border.sides }
  }

  prove every border in borders {
    if settled[border.neighbor] is some(unit) { sides.has(unit) }
  }

  sides.entry_list().min_by(entry => (-entry.value, entry.key))?.key
}

pub spec fn keeps_settled(before: [Unit?], after: [Unit?]) -> Bool {
  after.size == before.size and every patch, unit in before { unit is none or after[patch] == unit }
}

spec fn sides_with(unit: Unit, borders: [Border], settled: [Unit?]) -> Int {
  borders.sum(border => if settled.get(border.neighbor) == some(some(unit)) {
    border.sides
  } else {
    0
  })
}
