# Notes

## Open questions about the spec

- Should `--out a` be refused when the links go `a`, `b`, `c.tile`, `d`? Only a chain's first two names
  and its last are looked at, so `d` is replaced. Seeing the others would take leave to read any file,
  which package.stet doesn't give. Rule 9 holds either way.

## Rules that must always hold

1. A contact never stops in the middle of a tile. A traced segment closes, or each of its ends is on
   the tile's edge or at a junction of three or four units. SPEC.md leaves out the junctions.
2. An end is joined to at most one end across the seam.
3. Ends are only joined if they're at the same position, with the same pair of units, the same way
   round.
4. No contact is broken at a seam without my being told. Ends that meet are joined, and every other
   end on a seam is listed.
5. Every seam is stitched exactly once, and only after both of its tiles are traced.
6. No contact appears twice in the output, and none is left out.
7. The same map gives the same contacts, however it's cut into tiles and whichever worker is first.
8. A file in the tile folder itself that isn't hidden, and whose name ends in `.tile` in any capitals, is
   either part of the map or stops the run. It's never left out without a word.
9. Neither `--out` nor `--specks` ever replaces one of the map's tiles, or makes or replaces a file whose
   name ends in `.tile`, in any capitals, in any folder.
10. When I give a size, contacts and specks are saved only for a map of exactly that size.
11. Once codes are merged, only specks change. A patch of at least `--min-area` cells, or of a kept
    unit, never loses a cell, however the seams cut it.
12. Removing specks never makes two tiles disagree about a cell that they read alike. Where all tiles
    agree, the contacts and the specks are the same however the map is cut.
13. Every cell that changes, other than by `--merge`, belongs to a speck that's counted, and that has
    its row in `--specks` if I gave that.
14. No contact runs between two codes that were merged into one unit.
15. Merging never makes two tiles disagree about a cell that they read alike.
16. Small patches that are readings of one cell, through any chain of such cells, and that together
    cover at least `--min-area` positions, never lose a cell. Their disagreement is still listed.
17. A speck never gets its unit from a kept patch that's too small to count as large, directly or through
    other specks.

## Other rules that a user would notice

- Neighbors overlap by one cell, and the seam runs through the middle of the shared cells. Tiles that
  only abut have to be cut again.
- The size is only checked if `--size` is given. A map of that size runs just as it does without the
  option, and any other is refused, even if it has unmatched seam points too.
- A size is two whole numbers of 2 or more, in digits alone, with a small `x` between them. They may
  have leading zeros, and have to fit in a signed 64-bit number.
- A tile needs no final newline.
- A tile that's a link to outside its folder is refused.
- Every name that begins with a dot is skipped unread.
- Contacts run halfway between cells' centers, and cut corners diagonally. They stop at the centers of
  the map's outer cells, and only their ends and bends are written.
- Where two units meet as on a checkerboard, the higher code stays in one piece. A unit that touches
  itself across a corner, between two other units, also stays in one piece, and makes no junction.
- Contacts are sorted by their first points, from north to south and then from west to east. Ties
  go by their second points. A ring begins at its first point in that order.
- Seam points are listed seam by seam, and along each from the north or the west. At one point, the
  north or west tile's comes first. The header is printed even if there are none.
- Ends aren't matched approximately: one cell's shift leaves an unmatched end in each tile.
- Every code is a unit, even one that stands for no data, such as -9999. A code has to fit in 64 bits.
- Blank lines in a tile are skipped. Numbers in names may have leading zeros. Lists and messages give
  a tile's name as it is in the folder.
- A gap in the grid, or a tile that's damaged or doesn't line up, stops the run before anything is
  written. If several tiles are damaged, only one is named. Any of those is reported in place of a
  wrong size, and so is an `--out` or a `--specks` that's refused or can't be looked at.
- `--out` replaces an existing file, unless it's one of the tiles, has a tile's name, or is the file that
  the list is printed to. A pipe or a terminal may take both, and gets the contacts first.
- A hidden name that ends in `.tile` is refused as an output too. A folder on the way may have that ending.
- A hard link to another map's tile isn't refused. It's replaced by a new file, so the tile is unharmed.
- An interrupted save can leave a hidden file beside `--out` or `--specks`, which the next save there
  removes.
- `--min-area` may have leading zeros, and has to fit in a signed 64-bit number. A `--keep` code is
  written as in a tile. `--keep` and `--specks` are refused without `--min-area`.
- Tiles that meet only at a corner share that cell too, so it counts once if they read it alike. If they
  don't, their small patches are measured together, even if another tile reads that cell as a large one.
- Two tiles show the same side only if they read both of its cells alike. Otherwise each has a side of
  its own, and both count.
- A speck may take the unit that it already has, from a speck that took it in an earlier round. It's
  then settled, but isn't counted and has no row.
- The count of specks is in digits alone. It's printed once the contacts are saved, before the list.
- `--specks` replaces an existing file, unless `--out` couldn't, or it's the `--out` file by any spelling.
  A pipe or a terminal may take all three, and gets the specks first.
- The specks are saved before the contacts. If they can't be, `--out` is left as it was. If the contacts
  can't be, the new specks stay.
- Two runs at once don't take turns, so one's contacts can end up beside the other's specks.
- A run that exits with 2 leaves both files as they were. If only the disk can tell that two new names
  are one file, as when it ignores capitals, the specks are saved and then removed again.
- `--merge` compares codes as numbers, so `02=+2` is refused as `2=2` is. A value can't have spaces.
- A bad `--merge` is reported before any tile is read. If several of them clash, only one clash is named.
