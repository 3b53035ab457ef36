// Gives specks their new units, in rounds that spread from the settled patches.
import ./borders { Border }
import ./raster { Unit }

// `settled` has each patch's unit, or none for a speck. A speck that no round reaches stays none.
pub fn settle(take settled: List<Unit?>, borders: [List<Border>]) -> List<Unit?> {
  var waiting = List.filled_by(settled.size, patch => patch).filter(patch => settled[patch] is none)
  while not waiting.is_empty() {
    // All of a round's specks choose before any of them is settled.
    chosen = waiting.filter_map(speck => (speck, try most_shared(borders[speck], settled)))
    for (speck, unit) in chosen { settled[speck] = unit }

    // Only their neighbors have anything new to choose from.
    var reached = Set<Int>()
    for (speck, _) in chosen {
      for border in borders[speck] {
        if settled[border.neighbor] is none { reached.add(border.neighbor) }
      }
    }

    waiting = reached.keys()
  }

  settled
}

// The unit whose settled cells share the most of these sides. A tie goes to the lower code.
fn most_shared(borders: [Border], settled: [Unit?]) -> Unit? {
  var sides = Map<Unit, Int>()
  for border in borders {
    if settled[border.neighbor] is some(unit) { sides.get_or_insert(unit, 0) += border.sides }
  }

  sides.entry_list().min_by(entry => (-entry.value, entry.key))?.key
}
