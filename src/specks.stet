// Removes the patches that are smaller than the smallest mappable area.
import ./borders
import ./geometry { Point }
import ./grid { Place }
import ./patches { Patch }
import ./raster { Raster, Unit }
import ./rounds
import ./sheet { Sheet }

// What counts as a speck. The patches of a kept unit never do.
pub data Rule { min_area: Int, kept: Set<Unit> }

// A speck that changed unit.
pub data Removal { speck: Patch, new_unit: Unit }

// `removed` is sorted by y, x and then unit. `new_units` has one for each of the map's runs.
pub type Cleaned { pub readonly removed: List<Removal>, map: Sheet, new_units: List<Unit> }

fn is_speck(patch: Patch, rule: Rule) -> Bool {
  patch.cells < rule.min_area and not rule.kept.has(patch.unit)
}

pub fn remove(take map: Sheet, rule: Rule) -> Cleaned {
  found = patches.find(map)
  at_first = found.all.map(patch => if is_speck(patch, rule) { none } else { some(patch.unit) })
  settled = rounds.settle(at_first, borders.find(map, found))
  units = List.filled_by(found.all.size, number => settled[number] else found.all[number].unit)

  var removed = List<Removal>()
  for number, speck in found.all {
    if units[number] != speck.unit { removed.push(Removal { speck, new_unit: units[number] }) }
  }

  removed.sort_by(removal => (removal.speck.at.y, removal.speck.at.x, removal.speck.unit))
  Cleaned { removed, map, new_units: found.of_run.map(number => units[number]) }
}

// The tile as it is without its specks.
pub fn Cleaned.tile(self, place: Place) -> Raster {
  tile = @map.tile(place)
  first = @map.first_run(place)
  tile.paint(@new_units[first..first + tile.runs.size])
}
