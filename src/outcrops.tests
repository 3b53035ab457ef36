import ./samples { Area, PatchName, misread_map, name_in_model, name_of, sheet_of, texts_of }
import ./speck_model

// The patches that count as large, in the order of their names.
fn large_in(tiles: [List<Text>], min_area: Int) -> List<PatchName> {
  map = sheet_of(tiles)
  found = patches.find(map)
  var large = List<PatchName>()
  for number, is_large in find_large(map, found, min_area) {
    if is_large { large.push(name_of(found.all[number])) }
  }

  large.sorted()
}

test "a corner counts once, however many ways its four tiles read it" {
  tiles: List<List<Text>> = [["1 1/1 1", "2 2/2 2"], ["3 3/3 3", "{each(1..5)} 4/4 4"]]
  expect large_in(tiles, 9).size == 4 and large_in(tiles, 10).is_empty()
}

test "tiles that meet only at a corner chain their readings of it, past a large one" {
  expect large_in([["7 1/1 7", "1 1/1 1"], ["1 1/1 1", "8 1/1 8"]], 3)
    == [(0, 0, 7), (0, 1, 1), (1, 1, 8)]
  expect large_in([["1 1/1 1", "1 7/7 1"], ["1 8/8 1", "1 1/1 1"]], 3)
    == [(0, 0, 1), (0, 2, 7), (1, 1, 8)]
}

test "a large patch joins no chain, and doesn't link the small ones along it" {
  expect large_in([["1 1/1 1/1 1", "7 7/1 1/8 8"]], 3) == [(0, 0, 1)]
}

test "small patches that only touch aren't measured together" {
  expect large_in([["7 7/7 7", "7 8/7 8"]], 5).is_empty()
}

test "with any errors, the large patches are the model's" (seed: u64, area: Area) {
  scans = misread_map(seed)
  modeled = speck_model.patches_of(scans)
  var expected = List<PatchName>()
  for number, is_large in speck_model.count_as_large(modeled, area) {
    if is_large { expected.push(name_in_model(modeled[number])) }
  }

  expect large_in(texts_of(scans), area) == expected
}
