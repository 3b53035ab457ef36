import ./samples { PatchName, misread_map, name_in_model, name_of, sheet_of, texts_of }
import ./speck_model

// Each patch's name and how many cells it has, in the order of their names.
fn patches_in(tiles: [List<Text>]) -> List<(PatchName, Int)> {
  found = find(sheet_of(tiles)).all
  found.map(patch => (name_of(patch), patch.cells)).sorted()
}

test "cells that touch at a corner are one patch, whatever their code" {
  expect patches_in([["1 2/2 1"]]) == [((0, 0, 1), 2), ((0, 1, 2), 2)]
}

test "a shared cell counts once" {
  expect patches_in([["1 1/1 7", "1 1/7 1"], ["1 7/1 1", "7 1/1 1"]])
    == [((0, 0, 1), 8), ((1, 1, 7), 1)]
}

test "tiles that meet only at a corner share that cell" {
  expect patches_in([["7 1/1 7", "1 1/1 1"], ["1 1/1 1", "7 1/1 7"]])
    == [((0, 0, 7), 3), ((0, 1, 1), 7)]
  expect patches_in([["1 1/1 1", "1 7/7 1"], ["1 7/7 1", "1 1/1 1"]])
    == [((0, 0, 1), 7), ((0, 2, 7), 3)]
}

test "a reading has neighbors only in the tiles that read it so" {
  expect patches_in([["1 7/1 1", "1 7/1 1"]]) == [((0, 0, 1), 5), ((0, 1, 7), 1), ((0, 2, 7), 1)]
}

test "a patch is named by its northernmost row, whichever tile has that" {
  expect patches_in([["1 1/1 1/7 7", "1 7/7 1/7 1"]]).has(((0, 2, 7), 4))
}

test "with any errors, the patches are the model's" (seed: u64) {
  scans = misread_map(seed)
  expected = speck_model.patches_of(scans)
  expect patches_in(texts_of(scans)) == expected.map(cells => (name_in_model(cells), cells.size))
}
