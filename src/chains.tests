test "finds open chains, lone items and rings" {
  next: List<Int?> = [none, 4, 0, none, 1, 2]
  expect follow(next) == [
    Chain { items: [3], is_ring: false },
    Chain { items: [5, 2, 0], is_ring: false },
    Chain { items: [1, 4], is_ring: true },
  ]
}

test "no items make no chains" { expect follow([]).is_empty() }

test "no chain stops short, however five items are linked" {
  // Each digit in base 6 is one item's link, and 5 stands for none.
  for code in 0..6.pow(5) {
    digits = List.filled_by(5, item => code / 6.pow(item) % 6)
    if digits.any(digit => digit < 5 and digits.count(other => other == digit) > 1) { continue }
    next: List<Int?> = digits.map(digit => if digit < 5 { some(digit) } else { none })

    chains = follow(next)
    expect chains.flat_map(chain => chain.items).sorted() == [0, 1, 2, 3, 4]
    for chain in chains {
      first = chain.items[0]
      after_last = next[chain.items[chain.items.size - 1]]
      if chain.is_ring {
        expect after_last == first
      } else {
        expect after_last is none and not digits.has(first)
      }
    }
  }
}
