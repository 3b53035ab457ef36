// Writes the contacts as GeoJSON, and the mismatches and the specks as CSV.
import ./contacts { Contact }
import ./geometry { Point }
import ./grid { Grid }
import ./mismatches { Mismatch }
import ./specks { Removal }

// Each contact has a line to itself, so that grep and diff are of some use.
pub fn write_contacts<E>(all: [Contact], add: fn([u8]) fails E) {
  add(`{"type":"FeatureCollection","features":[`)
  for index, contact in all {
    add(if index == 0 { "\n" } else { ",\n" })
    add(feature(contact))
  }

  add("\n]}\n")
}

fn feature(contact: Contact) -> Text {
  var line = "\{\"type\":\"Feature\",\"properties\":\{"
  line.add("\"left\":{contact.left},\"right\":{contact.right},")
  line.add("\"start\":\"{contact.start.name}\",\"end\":\"{contact.end.name}\"")
  line.add(`},"geometry":{"type":"LineString","coordinates":[`)
  for index, point in contact.points {
    if index > 0 { line.push(',') }
    line.add("[{in_cells(point)}]")
  }

  line.add("]}}")
  line
}

// No cell needs quotes, since a tile's name is only digits and its extension.
pub fn write_mismatches<E>(layout: Grid, all: [Mismatch], add: fn([u8]) fails E) {
  add("x,y,problem,tile,neighbor,unit_before,unit_after\n")
  for found in all {
    tiles = "{layout.name_of(found.tile)},{layout.name_of(found.neighbor)}"
    add("{in_cells(found.at)},{found.problem.name},{tiles},{found.before},{found.after}\n")
  }
}

pub fn write_removals<E>(all: [Removal], add: fn([u8]) fails E) {
  add("x,y,cells,unit,new_unit\n")
  for removal in all {
    Removal { speck, new_unit } = removal
    add("{in_cells(speck.at)},{speck.cells},{speck.unit},{new_unit}\n")
  }
}

fn in_cells(point: Point) -> Text { "{half_of(point.x)},{half_of(point.y)}" }

fn half_of(n: Size) -> Text {
  if n % 2 == 0 { "{n / 2}" } else { "{n / 2}.5" }
}
