# Reviews

## 2027-01-07, at 70b5e7c

**No bug found.** All of this was tried on the built program:

- The 24 given cases, and 60,000 random maps against a model that I wrote apart from the project's.
  They had tiles down to 2 by 2, misread seams and corners, extreme codes, and mixes of `--merge`,
  `--min-area` and `--keep`. The contacts, their order, the list, the specks and the exit code all agreed.
- Odd option values and tile names. Tiles with a byte-order mark, CR LF, lone CRs, tabs or NULs, and
  tiles that were empty, cut short, folders, pipes or links, or were replaced during the run.
- Outputs sent to tiles, links, each other, descriptors, named pipes, a terminal, a full device and a
  reader that waits 35 s. Also 90 runs that were sent a signal partway, and three runs at once. Each
  file was always whole, and the next save removed what an interrupted one had left.
- Hard shapes: a checkerboard of 4 million cells, 1,000 nested rings, 300,000 rounds of specks, a seam
  of 500,000 cells, 160,000 tiles and 30,000 merges. None took over 3 s.

### For the owner to decide

Each of these follows the rules as they're written, but could give you a wrong map with exit code 0.
A `/` separates a tile's rows.

1. **`--min-area` can erase a real outcrop that two tiles read under different codes.** Take `0_0.tile`
   as `1 1 1 / 1 3 3 / 1 3 3 / 1 1 1` and `0_1.tile` as `1 1 1 / 13 13 1 / 13 13 1 / 1 1 1`, which is an
   outcrop of 6 cells. A plain run lists 4 seam points. With `--min-area 5`, each reading is a speck of
   4 cells, so no contact is saved and nothing is listed. Only `2 specks removed` and the rows of
   `--specks` show it. With `--merge 13=3` too, the outcrop stays. Should a speck that tiles disagree
   about be pointed out?
2. **Without `--size`, any tile of a map that's one tile wide can lose lines unnoticed,** if its new
   last row still agrees with the next tile. README.md names only the last tile. Cut `0_0.tile` from
   three rows of `1 2` to two, above a `1_0.tile` of three such rows, and all that's south of it moves
   north by one cell. `--size 2x5` catches it. Should `--size` be required?
3. **A southeast tile that's cut inside its last code passes, even with `--size`,** as README.md says.
   With `0_0.tile` as `1 1 / 12 12` and `0_1.tile` as `1 1 / 12 1`, the contact ends at `1.5,1` and not
   at `2,0.5`. Is a warning for a missing final newline wanted?
4. **`--keep 13 --merge 13=3` also keeps specks that were scanned as 3.** This is the open question in
   NOTES.md. On `1 1 1 1 1 / 1 13 1 3 1 / 1 1 1 1 1` with `--min-area 2`, both cells stay.
