// Gives specks their new units, in rounds that spread from the settled patches.
import ./borders { Border }
import ./raster { Unit }

// A patch's part in the rounds. One that's set aside neither takes a unit nor gives one.
pub type Standing = speck | settled(Unit) | set_aside

// A speck that no round reaches is still one in the result.
pub fn settle(take patches: List<Standing>, borders: [List<Border>]) -> List<Standing> {
  claim changes_only_specks(old patches, result)

  // A speck only gets a unit that was settled at first.
  claim adds_no_unit(old patches, result)

  var waiting =
    List.filled_by(patches.size, patch => patch).filter(patch => patches[patch] is :speck)
  while not waiting.is_empty() {
    invariant changes_only_specks(old patches, patches) and adds_no_unit(old patches, patches)
    invariant every speck in waiting {
      0 <= speck < patches.size and (old patches)[speck] is :speck
    }

    // All of a round's specks choose before any of them is settled.
    chosen = waiting.filter_map(speck => (speck, try most_shared(borders[speck], patches)))
    for (speck, unit) in chosen { patches[speck] = :settled(unit) }

    // Only their neighbors have anything new to choose from.
    var reached = Set<Int>()
    for (speck, _) in chosen {
      // Without this, the proof takes a long search.
      invariant every other in reached { 0 <= other < patches.size and patches[other] is :speck }

      for border in borders[speck] {
        if patches[border.neighbor] is :speck { reached.add(border.neighbor) }
      }
    }

    waiting = reached.keys()
  }

  patches
}

// The unit whose settled cells share the most of these sides. A tie goes to the lower code.
fn most_shared(borders: [Border], patches: [Standing]) -> Unit? {
  claim (result is none) == every border in borders { patches[border.neighbor] is not :settled(_) }
  claim if result is some(chosen) { patches.has(:settled(chosen)) }
  claim if result is some(chosen) {
    borders.any(border => patches[border.neighbor] == :settled(chosen))
      and every border in borders {
        if patches[border.neighbor] is :settled(other) {
          lead = sides_with(chosen, borders, patches) - sides_with(other, borders, patches)
          lead > 0 or lead == 0 and chosen <= other
        }
      }
  }

  var sides = Map<Unit, Int>()
  for done, border in borders {
    invariant every unit: Unit {
      (sides.get(unit) else 0) == sides_with(unit, borders[..done], patches)
    }

    if patches[border.neighbor] is :settled(unit) { sides.get_or_insert(unit, 0) += border.sides }
  }

  prove every border in borders {
    if patches[border.neighbor] is :settled(unit) { sides.has(unit) }
  }

  sides.entry_list().min_by(entry => (-entry.value, entry.key))?.key
}

pub spec fn changes_only_specks(before: [Standing], after: [Standing]) -> Bool {
  after.size == before.size and every patch, was in before { was is :speck or after[patch] == was }
}

pub spec fn adds_no_unit(before: [Standing], after: [Standing]) -> Bool {
  every standing in after {
    if standing is :settled(_) { before.has(standing) }
  }
}

spec fn sides_with(unit: Unit, borders: [Border], patches: [Standing]) -> Int {
  borders.sum(border => if patches.get(border.neighbor) == some(Standing.settled(unit)) {
    border.sides
  } else {
    0
  })
}
