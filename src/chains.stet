// Follows links between numbered items, to put them in chains. Tracing uses this to string a tile's
// crossings into segments, and assembly uses it to string segments into contacts.

pub data Chain { items: List<Int>, is_ring: Bool }

// `next[item]` is the item that follows `item`, if any does. A ring begins at its lowest item.
pub fn follow(next: [Int?]) -> List<Chain> {
  require every link in next {
    if link is some(item) { 0 <= item < next.size }
  }

  proved require never_merges(next)

  // No item is doubled or left out.
  claim every item in 0..next.size { appearances(result, item) == 1 }
  claim every chain in result { follows_links(chain.items, next) }

  // No chain is broken, and a chain is called a ring exactly when it is one.
  claim every chain in result { is_whole(chain, next) }

  has_previous = find_led_to(next)
  var chains = List<Chain>(), is_used = List.filled(next.size, false)

  // Chains that have a beginning come first, so that only rings are left for the second pass.
  for wants_rings in [false, true] {
    invariant every item in 0..next.size { appearances(chains, item) == times(is_used[item]) }
    invariant is_used.size == next.size and splits_no_link(is_used, next)

    proof if wants_rings { only_rings_are_left(next, is_used) }
    for first in 0..next.size {
      invariant every item in 0..first { is_used[item] or has_previous[item] and not wants_rings }
      invariant if wants_rings {
        every item in 0..next.size { is_used[item] or next[item] is not none }
      }

      if is_used[first] or has_previous[first] and not wants_rings { continue }
      chains.push(Chain { items: walk(next, first, edit is_used), is_ring: wants_rings })
    }
  }

  chains
}

pub spec fn appearances(chains: [Chain], item: Int) -> Int {
  chains.sum(chain => chain.items.count_of(item))
}

pub spec fn follows_links(items: [Int], next: [Int?]) -> Bool {
  every at in 1..items.size {
    0 <= items[at - 1] < next.size and next[items[at - 1]] == items[at]
  }
}

// A ring comes back to its lowest item. Nothing leads into any other chain, or out of it.
pub spec fn is_whole(chain: Chain, next: [Int?]) -> Bool {
  first = chain.items.first() else return false
  last = chain.items[chain.items.size - 1]
  (every item in chain.items { 0 <= item < next.size })
    and if chain.is_ring {
      next[last] == first and every item in chain.items { first <= item }
    } else {
      next[last] is none and not is_led_to(next, first)
    }
}

pub spec fn is_led_to(next: [Int?], item: Int) -> Bool {
  any link in next { link == item }
}

// No two items lead to the same one.
pub spec fn never_merges(next: [Int?]) -> Bool {
  every a in 0..next.size {
    every b in 0..a { next[a] is none or next[a] != next[b] }
  }
}

// The two items of each link are both used, or both unused.
spec fn splits_no_link(is_used: [Bool], next: [Int?]) -> Bool {
  is_used.size == next.size and every from, link in next {
    if link is some(to) { 0 <= to < next.size and is_used[from] == is_used[to] }
  }
}

// If another unused item leads to each unused item, it takes all of them to do so.
proof fn only_rings_are_left(next: [Int?], is_used: [Bool]) {
  require splits_no_link(is_used, next)
  require every item in 0..next.size { is_used[item] or is_led_to(next, item) }
  claim every item in 0..next.size { is_used[item] or next[item] is not none }

  unused = range_list(0, next.size).filter(item => not is_used[item])
  prove every item in 0..next.size { is_used[item] or unused.has(item) }
  pigeonhole(unused, item => previous(next, item), unused)
}

spec fn previous(next: [Int?], item: Int) -> Int { next.find_where(link => link == item) else -1 }

spec fn times(is_used: Bool) -> Int {
  if is_used { 1 } else { 0 }
}

fn find_led_to(next: [Int?]) -> List<Bool> {
  proved require every link in next {
    if link is some(item) { 0 <= item < next.size }
  }

  claim result.size == next.size
  claim every item in 0..next.size { result[item] == is_led_to(next, item) }

  var has_previous = List.filled(next.size, false)
  for link in next {
    if link is some(item) { has_previous[item] = true }
  }

  has_previous
}

// Takes the items from `first` on, until the links end or come back around.
fn walk(next: [Int?], first: Int, edit is_used: [Bool]) -> List<Int> {
  require is_used.size == next.size, 0 <= first < next.size, not is_used[first]
  proved require never_merges(next), splits_no_link(is_used, next)
  claim is_used[first]
  claim every item in 0..next.size {
    times(is_used[item]) == times((old is_used)[item]) + result.count_of(item)
  }

  claim follows_links(result, next)
  claim result.first() == first
    and every item in result { 0 <= item < next.size and not (old is_used)[item] }

  claim result.last() is some(last) and (next[last] is none or next[last] == first)
  claim if not is_led_to(next, first) or next[result[result.size - 1]] == first {
    splits_no_link(is_used, next)
  }

  var items: List<Int> = [first], last = first
  is_used[first] = true
  while next[last] is some(following) and not is_used[following] {
    invariant items.last() == last and 0 <= last < next.size and is_used[first]

    // Only the links into `first` and out of `last` can have one used item and one unused.
    invariant every from, link in next {
      if link is some(to) {
        if from == last {
          is_used[to] == (to == first)
        } else {
          to == first or is_used[from] == is_used[to]
        }
      }
    }

    is_used[following] = true
    items.push(following)
    last = following
  }

  items
}
