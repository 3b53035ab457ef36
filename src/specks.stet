// Removes the patches that are smaller than the smallest mappable area.
import ./borders
import ./geometry { Point }
import ./grid { Place }
import ./outcrops
import ./patches { Patch }
import ./raster { Raster, Unit }
import ./rounds { Standing }
import ./sheet { Cell, Sheet }

// What counts as a speck. The patches of a kept unit never do.
pub data Rule { min_area: Int, kept: Set<Unit> }

// A speck that changed unit.
pub data Removal { speck: Patch, new_unit: Unit }

// `removed` is sorted by y, x and then unit. `new_units` has one for each of the map's runs.
pub type Cleaned { pub readonly removed: List<Removal>, map: Sheet, new_units: List<Unit> }
  claim @new_units.size == @map.units.size

fn standing_of(unit: Unit, is_large: Bool, rule: Rule) -> Standing {
  if is_large { :settled(unit) } else if rule.kept.has(unit) { :set_aside } else { :speck }
}

pub fn remove(take map: Sheet, rule: Rule) -> Cleaned {
  claim identical(result.map, map)

  // A cell only changes if its unit isn't kept, and its patch doesn't count as large and is
  // listed.
  claim every run, unit in map.units {
    if result.new_units[run] != unit {
      found = patches.find(map)
      speck = found.all[found.of_run[run]]
      not rule.kept.has(unit)
        and speck.cells < rule.min_area
        and not outcrops.find_large(map, found, rule.min_area)[found.of_run[run]]
        and speck.unit == unit
        and result.removed.has(Removal { speck, new_unit: result.new_units[run] })
    }
  }

  // Only specks that changed unit are listed.
  claim every removal in result.removed {
    removal.new_unit != removal.speck.unit
      and removal.speck.cells < rule.min_area
      and not rule.kept.has(removal.speck.unit)
  }

  // A speck only takes a unit that some large patch has.
  claim every removal in result.removed {
    found = patches.find(map)
    any number, is_large in outcrops.find_large(map, found, rule.min_area) {
      is_large and found.all[number].unit == removal.new_unit
    }
  }

  // Tiles that read a cell alike still do, and cells of one unit that touch still have one unit.
  claim every a: Cell {
    every b: Cell {
      if map.is_same_reading(a, b) or map.are_touching(a, b) {
        result.unit_at(a) == result.unit_at(b)
      }
    }
  }

  found = patches.find(map)
  is_large = outcrops.find_large(map, found, rule.min_area)
  at_first = List.filled_by(
    found.all.size,
    number => standing_of(found.all[number].unit, is_large[number], rule),
  )
  at_last = rounds.settle(at_first, borders.find(map, found))
  units = List.filled_by(found.all.size, number => {
    if at_last[number] is :settled(unit) { unit } else { found.all[number].unit }
  })

  var removed = List<Removal>()
  for number, speck in found.all {
    invariant every earlier, patch in found.all[..number] {
      units[earlier] == patch.unit
        or removed.has(Removal { speck: patch, new_unit: units[earlier] })
    }

    invariant every removal in removed {
      removal.new_unit != removal.speck.unit
        and removal.speck.cells < rule.min_area
        and not rule.kept.has(removal.speck.unit)
    }

    if units[number] != speck.unit { removed.push(Removal { speck, new_unit: units[number] }) }
  }

  removed.sort_by(removal => (removal.speck.at.y, removal.speck.at.x, removal.speck.unit))
  Cleaned { removed, map, new_units: found.of_run.map(number => units[number]) }
}

// The tile as it is without its specks.
pub fn Cleaned.tile(self, place: Place) -> Raster {
  claim result.width == @map.tile(place).width and result.height == @map.tile(place).height
  claim every cell: Cell {
    if cell.place == place and @map.has(cell) {
      result.unit(cell.column, cell.row) == @unit_at(cell)
    }
  }

  tile = @map.tile(place)
  first = @map.first_run(place)
  tile.paint(@new_units[first..first + tile.runs.size])
}

pub spec fn Cleaned.unit_at(self, cell: Cell) -> Unit { @new_units[@map.run_at(cell)] }
