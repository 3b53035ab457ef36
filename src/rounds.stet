// Gives specks their new units, in rounds that spread from the settled patches.
import ./borders { Border }
import ./raster { Unit }

// A patch's part in the rounds. One that's set aside neither takes a unit nor gives one.
pub type Standing = speck | settled(Unit) | set_aside

// A speck that no round reaches is still one in the result.
pub fn settle(take standings: List<Standing>, borders: [List<Border>]) -> List<Standing> {
  claim changes_only_specks(old standings, result)

  // A speck only gets a unit that was settled at first.
  claim adds_no_unit(old standings, result)

  var waiting =
    List.filled_by(standings.size, patch => patch).filter(patch => standings[patch] is :speck)
  while not waiting.is_empty() {
    invariant changes_only_specks(old standings, standings)
      and adds_no_unit(old standings, standings)
    invariant every speck in waiting {
      0 <= speck < standings.size and (old standings)[speck] is :speck
    }

    // All of a round's specks choose before any of them is settled.
    chosen = waiting.filter_map(speck => (speck, try most_shared(borders[speck], standings)))
    for (speck, unit) in chosen { standings[speck] = :settled(unit) }

    // Only their neighbors have anything new to choose from.
    var reached = Set<Int>()
    for (speck, _) in chosen {
      // Without this, the proof takes a long search.
      invariant every other in reached {
        0 <= other < standings.size and standings[other] is :speck
      }

      for border in borders[speck] {
        if standings[border.neighbor] is :speck { reached.add(border.neighbor) }
      }
    }

    waiting = reached.keys()
  }

  standings
}

// The unit whose settled cells share the most of these sides. A tie goes to the lower code.
fn most_shared(borders: [Border], standings: [Standing]) -> Unit? {
  claim (result is none)
    == every border in borders { standings[border.neighbor] is not :settled(_) }
  claim if result is some(chosen) {
    borders.any(border => standings[border.neighbor] == :settled(chosen))
      and every border in borders {
        if standings[border.neighbor] is :settled(other) {
          lead = sides_with(chosen, borders, standings) - sides_with(other, borders, standings)
          lead > 0 or lead == 0 and chosen <= other
        }
      }
  }

  // This follows from the claim above, but `settle` can't be proved to add no unit without it.
  claim if result is some(chosen) { standings.has(:settled(chosen)) }

  var sides = Map<Unit, Int>()
  for done, border in borders {
    invariant every unit: Unit {
      (sides.get(unit) else 0) == sides_with(unit, borders[..done], standings)
    }

    if standings[border.neighbor] is :settled(unit) { sides.get_or_insert(unit, 0) += border.sides }
  }

  prove every border in borders {
    if standings[border.neighbor] is :settled(unit) { sides.has(unit) }
  }

  sides.entry_list().min_by(entry => (-entry.value, entry.key))?.key
}

pub spec fn changes_only_specks(before: [Standing], after: [Standing]) -> Bool {
  after.size == before.size and every patch, was in before { was is :speck or after[patch] == was }
}

pub spec fn adds_no_unit(before: [Standing], after: [Standing]) -> Bool {
  every standing in after {
    if standing is :settled(_) { before.has(standing) }
  }
}

spec fn sides_with(unit: Unit, borders: [Border], standings: [Standing]) -> Int {
  borders.sum(border => if standings.get(border.neighbor) == some(Standing.settled(unit)) {
    border.sides
  } else {
    0
  })
}
