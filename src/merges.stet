// Reads several codes as one unit.
part proofs/merges

import ./raster { Raster, Unit }

// One code that's read as another. It's written as 13=3.
pub data Merge { from: Unit, to: Unit }

pub Merge is Shown {
  fn text(self) -> Text { "{@from}={@to}" }
}

pub Merge is FromText {
  misfit = "must be FROM=TO, such as 13=3, where each is a 64-bit whole number"

  fn read(text: Str) -> Merge? {
    (before, after) = text.cut('=')
    Merge { from: try before.to_int(), to: try (try after).to_int() }
  }
}

// Merges that don't clash, so their order makes no difference.
pub type Merges { new_codes: Map<Unit, Unit> }

pub type Clash = two_targets(from: Unit, first: Unit, second: Unit) | from_and_to(code: Unit)

pub Clash is Shown {
  fn text(self) -> Text {
    match self {
      :two_targets(from, first, second) => "--merge can't read {from} as both {first} and {second}"
      :from_and_to(code) => "--merge can't have {code} as both a FROM and a TO"
    }
  }
}

pub fn Merges.new(given: [Merge]) -> Merges {
  claim fails == has_clash(given)

  // A FROM is read as its TO, and any other code as itself.
  claim if succeeds {
    every merge in given { result.unit_of(merge.from) == merge.to }
  }

  claim if succeeds {
    every code: Unit {
      result.unit_of(code) == code or any merge in given { merge.from == code }
    }
  }

  var new_codes = Map<Unit, Unit>()
  for count, merge in given {
    invariant every from, to in new_codes { given[..count].has(Merge { from, to }) }

    if new_codes.get(merge.from) is some(first) and first != merge.to {
      fail Clash.two_targets(merge.from, first, merge.to)
    }

    new_codes[merge.from] = merge.to
  }

  for merge in given {
    if new_codes.has(merge.to) { fail Clash.from_and_to(merge.to) }
  }

  Merges { new_codes }
}

pub fn Merges.unit_of(self, code: Unit) -> Unit { @new_codes.get(code) else code }

// The tile with its new codes. If there are no merges, its cells aren't visited.
pub fn Merges.apply(self, take tile: Raster) -> Raster {
  claim result.width == (old tile).width and result.height == (old tile).height
  claim every row in 0..result.height {
    every column in 0..result.width {
      result.unit(column, row) == @unit_of((old tile).unit(column, row))
    }
  }

  if not @new_codes.is_empty() { tile.recode(code => @unit_of(code)) }
  tile
}

// Whether a FROM has two TOs, or a code is both a FROM and a TO.
spec fn has_clash(given: [Merge]) -> Bool {
  any a in given {
    any b in given { a.from == b.from and a.to != b.to or a.from == b.to }
  }
}
