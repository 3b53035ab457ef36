import ./samples { PatchName, misread_map, name_in_model, name_of, sheet_of, texts_of }
import ./speck_model

// How many sides each two patches share, both ways round.
fn sides_in(tiles: [List<Text>]) -> Map<(PatchName, PatchName), Int> {
  map = sheet_of(tiles)
  found = patches.find(map)
  names = found.all.map(name_of)
  var sides = Map<(PatchName, PatchName), Int>()
  for patch, borders in find(map, found) {
    for border in borders {
      sides.get_or_insert((names[patch], names[border.neighbor]), 0) += border.sides
    }
  }

  sides
}

test "a cell has four sides, however many tiles show them" {
  tiles = each<List<List<Text>>>(
    [["1 1 1/1 7 1/1 1 1"]],
    [["1 1/1 7/1 1", "1 1/7 1/1 1"]],
    [["1 1 1/1 7 1"], ["1 7 1/1 1 1"]],
    [["1 1/1 7", "1 1/7 1"], ["1 7/1 1", "7 1/1 1"]],
  )
  expect sides_in(tiles).get(((1, 1, 7), (0, 0, 1))) == 4
}

test "a side on a seam counts for both tiles if they read one of its cells differently" {
  sides = sides_in([["7 7/1 1", "7 7/2 2"]])
  expect sides.get(((0, 0, 7), (1, 0, 1))) == 2 and sides.get(((0, 0, 7), (1, 1, 2))) == 2
}

test "with any errors, patches share the sides that the model says" (seed: u64) {
  scans = misread_map(seed)
  modeled = speck_model.patches_of(scans)
  names = modeled.map(cells => name_in_model(cells))
  var expected = Map<(PatchName, PatchName), Int>()
  for patch, across in speck_model.sides_of(scans, modeled) {
    for neighbor in across { expected.increment((names[patch], names[neighbor])) }
  }

  expect sides_in(texts_of(scans)) == expected
}
