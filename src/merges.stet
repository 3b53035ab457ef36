// Reads several codes as one unit.
import ./raster { Raster, Unit }

// One code that's read as another. It's written as 13=3.
pub data Merge { from: Unit, to: Unit }

pub Merge is Shown {
  fn text(self) -> Text { "{@from}={@to}" }
}

pub Merge is FromText {
  misfit = "must be FROM=TO, such as 13=3, where each is a 64-bit whole number"

  fn read(text: Str) -> Merge? {
    (before, after) = text.cut('=')
    Merge { from: try before.to_int(), to: try (try after).to_int() }
  }
}

// Merges that don't clash, so their order makes no difference.
pub type Merges { new_codes: Map<Unit, Unit> }

pub type Clash = two_targets(from: Unit, first: Unit, second: Unit) | from_and_to(code: Unit)

pub Clash is Shown {
  fn text(self) -> Text {
    match self {
      :two_targets(from, first, second) => "--merge can't read {from} as both {first} and {second}"
      :from_and_to(code) => "--merge can't have {code} as both a FROM and a TO"
    }
  }
}

pub fn Merges.new(given: [Merge]) -> Merges {
  var new_codes = Map<Unit, Unit>()
  for merge in given {
    if new_codes.get(merge.from) is some(first) and first != merge.to {
      fail Clash.two_targets(merge.from, first, merge.to)
    }

    new_codes[merge.from] = merge.to
  }

  for merge in given {
    if new_codes.has(merge.to) { fail Clash.from_and_to(merge.to) }
  }

  Merges { new_codes }
}

pub fn Merges.unit_of(self, code: Unit) -> Unit { @new_codes.get(code) else code }

// The tile with its new codes. If there are no merges, its cells aren't visited.
pub fn Merges.apply(self, take tile: Raster) -> Raster {
  if not @new_codes.is_empty() { tile.recode(code => @unit_of(code)) }
  tile
}
