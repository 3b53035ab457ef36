# Notes

## Rules that must always hold

1. A contact never stops in the middle of a tile. A traced segment closes, or each of its ends is on
   the tile's edge or at a junction of three or four units. SPEC.md leaves out the junctions.
2. An end is joined to at most one end across the seam, and only to one that's at the same position,
   with the same pair of units, the same way round.
3. No contact is broken at a seam without my being told. Ends that meet are joined, and every other
   end on a seam is listed.
4. Every seam is stitched exactly once, and only after both of its tiles are traced.
5. No contact appears twice in the output, and none is left out.
6. The same map gives the same contacts and specks whichever worker is first, and, where all of its
   tiles agree, however it's cut.
7. A file in the tile folder itself that isn't hidden, and whose name ends in `.tile` in any capitals, is
   either part of the map or stops the run. It's never left out without a word.
8. Neither `--out` nor `--specks` ever replaces one of the map's tiles, or makes or replaces a file whose
   name ends in `.tile`, in any capitals, in any folder.
9. When I give a size, contacts and specks are saved only for a map of exactly that size.
10. No contact runs between two codes that were merged into one unit.
11. Neither merging nor removing specks ever makes two tiles disagree about a cell that they read alike.
12. Once codes are merged, only specks change. However the seams cut it, a patch never loses a cell if
    its unit is kept, or if it covers at least `--min-area` positions, alone or together with the other
    small patches in a chain of readings of shared cells. Such readings' disagreement is still listed.
13. Every cell that changes, other than by `--merge`, belongs to a speck that's counted, and that has
    its row in `--specks` if I gave that.
14. A speck never gets its unit from a kept patch that's too small to count as large, directly or through
    other specks.

## Other rules that a user would notice

### Tiles and options

- Blank lines in a tile are skipped, and a code has to fit in a signed 64-bit number.
- Numbers in names may have leading zeros. Lists and messages give a tile's name as it is in the folder.
- A `--size` is two whole numbers of 2 or more with a small `x` between them, and a `--min-area` is one
  of 1 or more. Each is in digits alone, may have leading zeros, and has to fit in a signed 64-bit number.
- A `--keep` code is written as in a tile. `--keep` and `--specks` are refused without `--min-area`.
- `--merge` compares codes as numbers, so `02=+2` is refused as `2=2` is. A value can't have spaces.
- A bad `--merge` is reported before any tile is read. If several of them clash, only one clash is named.
- A gap in the grid, or a tile that's damaged or doesn't line up, stops the run before anything is
  written. If several tiles are damaged, only one is named. Any of those is reported in place of a
  wrong size, and so is an `--out` or a `--specks` that's refused or can't be looked at.

### Contacts and seam points

- A seam runs through the middle of the shared cells.
- Contacts run halfway between cells' centers, and cut corners diagonally. They stop at the centers of
  the map's outer cells, and only their ends and bends are written.
- A unit that touches itself across a corner, between two other units, stays in one piece, and makes no
  junction.
- Contacts are sorted by their first points, from north to south and then from west to east. Ties
  go by their second points. A ring begins at its first point in that order.
- Seam points are listed seam by seam, and along each from the north or the west. At one point, the
  north or west tile's comes first. The header is printed even if there are none.

### Specks

- Tiles that meet only at a corner share that cell too, so it counts once if they read it alike. If they
  don't, their small patches are measured together, even if another tile reads that cell as a large one.
- Two tiles show the same side only if they read both of its cells alike. Otherwise each has a side of
  its own, and both count.
- A speck may take the unit that it already has, from a speck that took it in an earlier round. It's
  then settled, but isn't counted and has no row.
- The count of specks is in digits alone. It's printed once the contacts are saved, before the list.

### Saving

- A pipe or a terminal may take the specks, the contacts and the list, and gets them in that order.
- If the contacts can't be saved, the new specks stay.
- A hidden name that ends in `.tile` is refused as an output too. A folder on the way may have that ending.
- A hard link to another map's tile isn't refused. It's replaced by a new file, so the tile is unharmed.
- If only the disk can tell that two new names for `--out` and `--specks` are one file, as when it ignores
  capitals, the specks are saved and then removed again, and the run is refused.
- An interrupted save can leave a hidden file beside `--out` or `--specks`, which the next save there
  removes.
