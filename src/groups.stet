// Numbered items that are joined into groups, by union-find.

// Each item leads to a lower one in its group. The lowest, which is the root, leads to itself.
pub type Groups { parents: List<Int> }
  claim leads_down(@parents)

// At first, each item is in a group of its own.
pub fn Groups.new(count: Size) -> Groups {
  claim result.count() == count and every item in 0..count { result.root(item) == item }

  Groups { parents: List.filled_by(count, item => item) }
}

pub fn Groups.join(edit self, a: Int, b: Int) {
  require 0 <= a < @parents.size, 0 <= b < @parents.size

  // The two groups become one, and the others stay as they are.
  claim @count() == (old self).count()
  claim every item in 0..@count() {
    was = (old self).root(item)
    (of_a, of_b) = ((old self).root(a), (old self).root(b))
    @root(item) == if was == of_a or was == of_b { min(of_a, of_b) } else { was }
  }

  first = @find_root(a)
  second = @find_root(b)
  spec before = @parents
  @parents[max(first, second)] = min(first, second)
  prove every item in 0..@parents.size {
    root_in(@parents, item)
      == if root_in(before, item) == max(first, second) {
        min(first, second)
      } else {
        root_in(before, item)
      }
  }
}

// This halves the path as it goes, which keeps later searches short.
fn Groups.find_root(edit self, item: Int) -> Int {
  require 0 <= item < @parents.size
  claim @count() == (old self).count() and result == (old self).root(item)
  claim every other in 0..@count() { @root(other) == (old self).root(other) }

  var at = item
  while @parents[at] != at {
    invariant every other in 0..@parents.size {
      root_in(@parents, other) == root_in(old @parents, other)
    }

    spec before = @parents
    grandparent = @parents[@parents[at]]
    @parents[at] = grandparent
    prove every other in 0..@parents.size {
      root_in(@parents, other) == root_in(before, other)
    } by {
      repointing(before, @parents, at, other)
    }

    at = grandparent
  }

  at
}

// Gives each item its group's number. Groups are numbered from 0, in the order of their roots.
pub fn Groups.labels(self) -> List<Int> {
  claim result.size == @count()
  claim every a in 0..@count() {
    every b in 0..@count() { (result[a] == result[b]) == (@root(a) == @root(b)) }
  }

  var labels = List<Int>(), count = 0
  for item, parent in @parents {
    invariant labels.size == item and every label in labels { label < count }

    // A root's label is new, and any other item's parent is in its group and is labeled already.
    invariant every a in 0..item {
      every b in 0..item { (labels[a] == labels[b]) == (@root(a) == @root(b)) }
    }

    if parent == item {
      labels.push(count)
      count += 1
    } else {
      labels.push(labels[parent])
    }
  }

  labels
}

pub spec fn Groups.count(self) -> Int { @parents.size }

pub spec fn Groups.root(self, item: Int) -> Int { root_in(@parents, item) }

pub spec fn splits_no_group(before: Groups, after: Groups) -> Bool {
  every a in 0..before.count() {
    every b in 0..before.count() {
      if before.root(a) == before.root(b) { after.root(a) == after.root(b) }
    }
  }
}

spec fn root_in(parents: [Int], item: Int) -> Int {
  claim result <= item
  claim if leads_down(parents) and 0 <= item < parents.size {
    0 <= result and parents[result] == result
  }

  decreases item

  if 0 <= item < parents.size and 0 <= parents[item] < item {
    root_in(parents, parents[item])
  } else {
    item
  }
}

spec fn leads_down(parents: [Int]) -> Bool {
  every item, parent in parents { 0 <= parent <= item }
}

// What becomes of an item's root when `moved` is given another parent. Either `moved` was a root,
// and its new parent is one, or its new parent is in its own group.
proof fn repointing(before: [Int], after: [Int], moved: Int, item: Int) {
  require leads_down(before), leads_down(after), after.size == before.size
  require 0 <= moved < before.size, 0 <= item < before.size
  require every other in 0..before.size { other == moved or after[other] == before[other] }
  require before[moved] == moved and before[after[moved]] == after[moved]
    or after[moved] < moved and root_in(before, after[moved]) == root_in(before, moved)
  claim root_in(after, item)
    == if root_in(before, item) == moved { after[moved] } else { root_in(before, item) }
  decreases item

  if after[item] < item { repointing(before, after, moved, after[item]) }
}

test "items are in one group if a chain of joins leads from one to the other" {
  var groups = Groups.new(7)
  for (a, b) in [(5, 6), (4, 5), (3, 1), (6, 1), (4, 3), (2, 2)] { groups.join(a, b) }
  expect groups.labels() == [0, 1, 2, 1, 1, 1, 1]
}
