// Numbered items that are joined into groups, by union-find.

// Each item leads to a lower one in its group. The lowest, which is the root, leads to itself.
pub type Groups { parents: List<Int> }

// At first, each item is in a group of its own.
pub fn Groups.new(count: Size) -> Groups { Groups { parents: List.filled_by(count, item => item) } }

pub fn Groups.join(edit self, a: Int, b: Int) {
  first = @find_root(a)
  second = @find_root(b)
  @parents[max(first, second)] = min(first, second)
}

// This halves the path as it goes, which keeps later searches short.
fn Groups.find_root(edit self, item: Int) -> Int {
  var at = item
  while @parents[at] != at {
    grandparent = @parents[@parents[at]]
    @parents[at] = grandparent
    at = grandparent
  }

  at
}

// Gives each item its group's number. Groups are numbered from 0, in the order of their roots.
pub fn Groups.labels(self) -> List<Int> {
  var labels = List<Int>(), count = 0
  for item, parent in @parents {
    if parent == item {
      labels.push(count)
      count += 1
    } else {
      labels.push(labels[parent])
    }
  }

  labels
}

test "items are in one group if a chain of joins leads from one to the other" {
  var groups = Groups.new(7)
  for (a, b) in [(5, 6), (4, 5), (3, 1), (6, 1), (4, 3), (2, 2)] { groups.join(a, b) }
  expect groups.labels() == [0, 1, 2, 1, 1, 1, 1]
}
