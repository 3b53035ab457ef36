// Follows links between numbered items, to put them in chains. Tracing uses this to string a tile's
// crossings into segments, and assembly uses it to string segments into contacts.

pub data Chain { items: List<Int>, is_ring: Bool }

// `next[item]` is the item that follows `item`, if any does. No two items may lead to the same one.
// A ring begins at its lowest item.
pub fn follow(next: [Int?]) -> List<Chain> {
  require every link in next {
    if link is some(item) { 0 <= item < next.size }
  }

  // No item is doubled or left out.
  claim every item in 0..next.size { appearances(result, item) == 1 }
  claim every chain in result { follows_links(chain.items, next) }

  has_previous = find_led_to(next)
  var chains = List<Chain>(), is_used = List.filled(next.size, false)

  // Chains that have a beginning come first, so that only rings are left for the second pass.
  for wants_rings in [false, true] {
    invariant every item in 0..next.size { appearances(chains, item) == times(is_used[item]) }

    for first in 0..next.size {
      invariant if wants_rings {
        every item in 0..first { is_used[item] }
      }

      if is_used[first] or has_previous[first] and not wants_rings { continue }
      chains.push(Chain { items: walk(next, first, edit is_used), is_ring: wants_rings })
    }
  }

  chains
}

pub spec fn appearances(chains: [Chain], item: Int) -> Int {
  chains.sum(chain => chain.items.count_of(item))
}

pub spec fn follows_links(items: [Int], next: [Int?]) -> Bool {
  every at in 1..items.size {
    0 <= items[at - 1] < next.size and next[items[at - 1]] == items[at]
  }
}

spec fn times(is_used: Bool) -> Int {
  if is_used { 1 } else { 0 }
}

fn find_led_to(next: [Int?]) -> List<Bool> {
  var is_led_to = List.filled(next.size, false)
  for link in next {
    item = link else continue
    if is_led_to[item] { panic("two items lead to the same one") }
    is_led_to[item] = true
  }

  is_led_to
}

// Takes the items from `first` on, until the links end or come back around.
fn walk(next: [Int?], first: Int, edit is_used: [Bool]) -> List<Int> {
  require is_used.size == next.size, 0 <= first < next.size, not is_used[first]
  claim is_used[first]
  claim every item in 0..next.size {
    times(is_used[item]) == times((old is_used)[item]) + result.count_of(item)
  }

  claim follows_links(result, next)

  var items: List<Int> = [first], last = first
  is_used[first] = true
  while next[last] is some(following) and not is_used[following] {
    invariant items.last() == last and 0 <= last < next.size and is_used[first]

    is_used[following] = true
    items.push(following)
    last = following
  }

  items
}
