# Notes

## Open questions about the spec

1. **Where does a contact end when three units meet?** SPEC.md says that a segment closes or has both
   ends on the tile's edge, and also that it's labeled with one pair of units. Both can't hold where
   three or four units meet inside a tile, since each pair's contact stops there. Nearly every real
   map has such junctions, so they aren't refused: a segment may also end at one. In a tile without
   a junction, the rule holds just as SPEC.md words it.
2. **Do neighboring tiles overlap?** SPEC.md doesn't say. Here they share one row or column of cells,
   and the seam runs through the middle of those cells. If tiles only abutted, neither would see a
   contact that lay along the seam, and a slanting contact would reach the seam at two different
   places even in a perfect scan. With the overlap, an unmatched point always means that the two
   scans disagree. Tiles that only abut have to be cut again with the overlap. They aren't
   recognized: if their facing cells happen to agree, the run exits with 0, and the map comes out one
   cell short at each seam.
3. **Should the map's size be stated, so that an incomplete map is refused?** SPEC.md doesn't say.
   Here it comes from the files alone, so these give a smaller or wrong map, and exit with 0:
   - The last row or column of tiles is wholly missing.
   - In a map that's one tile wide, the last tile is cut short at the end of a line.
   - The southeast tile is cut short inside its last code, so that 12 is read as 1.

   A required size would catch the first two. A required newline at a tile's end would catch the
   third, but would refuse whole tiles that are accepted now.
4. **May a tile be a link to a scan in another folder?** Here it's refused, with "access is denied",
   since the program may only read the folder that it's given. Allowing it would save copying scans
   just to name them, but would let a folder from someone else lead to any file.

## Rules that must always hold

1. A contact never stops in the middle of a tile. A traced segment closes, or each of its ends is on
   the tile's edge (or at a junction, as in question 1).
2. An end is joined to at most one end across the seam.
3. Ends are only joined if they're at the same position, with the same pair of units, the same way
   round.
4. No contact is broken at a seam without my being told. Ends that meet are joined, and every other
   end on a seam is listed.
5. Every seam is stitched exactly once, and only after both of its tiles are traced.
6. No contact appears twice in the output, and none is left out.
7. The same map gives the same contacts, however it's cut into tiles and whichever worker is first.
8. A file that isn't hidden, and whose name ends in `.tile` in any capitals, is either part of the map
   or stops the run. It's never left out without a word.
9. `--out` never replaces a tile, whatever the capitals of its name.

## Other rules that a user would notice

- Contacts run halfway between cells' centers, and cut corners diagonally. They stop at the centers of
  the map's outer cells, and only their ends and bends are written.
- Where two units meet as on a checkerboard, the higher code stays in one piece. A unit that touches
  itself across a corner, between two other units, also stays in one piece, and makes no junction.
- Contacts are sorted by their first points, from north to south and then from west to east. Ties
  go by their second points. A ring begins at its first point in that order.
- Seam points are listed seam by seam, and along each from the north or the west. At one point, the
  north or west tile's comes first. The header is printed even if there are none.
- Ends aren't matched approximately: one cell's shift leaves an unmatched end in each tile.
- Every code is a unit, even one that stands for no data, such as -9999. A code has to fit in 64 bits.
- Blank lines in a tile are skipped. Numbers in names may have leading zeros. Lists and messages give
  a tile's name as it is in the folder.
- A gap in the grid, or a tile that's damaged or doesn't line up, stops the run before anything is
  written. If several tiles are damaged, only one is named. Question 3 has the cases that aren't
  noticed.
- `--out` replaces an existing file, unless it's one of the tiles or the file that the list is
  printed to. A pipe or a terminal may take both, and gets the contacts first.
- An interrupted save can leave a hidden file beside `--out`, which the next save there removes.
