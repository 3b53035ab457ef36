# Reviews

The owner has decided all 11 questions below. Numbers 1, 6, 8 and 10 were faults, and are fixed. The
others stay as they're described.

## 2027-01-07, at 70b5e7c

**No bug found.** All of this was tried on the built program:

- The 24 given cases, and 60,000 random maps against a model that I wrote apart from the project's.
  They had tiles down to 2 by 2, misread seams and corners, extreme codes, and mixes of `--merge`,
  `--min-area` and `--keep`. The contacts, their order, the list, the specks and the exit code all agreed.
- Odd option values and tile names. Tiles with a byte-order mark, CR LF, lone CRs, tabs or NULs, and
  tiles that were empty, cut short, folders, pipes or links, or were replaced during the run.
- Outputs sent to tiles, links, each other, descriptors, named pipes, a terminal, a full device and a
  reader that waits 35 s. Also 90 runs that were sent a signal partway, and three runs at once. Each
  file was always whole, and the next save removed what an interrupted one had left.
- Hard shapes: a checkerboard of 4 million cells, 1,000 nested rings, 300,000 rounds of specks, a seam
  of 500,000 cells, 160,000 tiles and 30,000 merges. None took over 3 s.

### For the owner to decide

Each of these follows the rules as they're written, but could give you a wrong map with exit code 0.
A `/` separates a tile's rows.

1. **`--min-area` can erase a real outcrop that two tiles read under different codes.** Take `0_0.tile`
   as `1 1 1 / 1 3 3 / 1 3 3 / 1 1 1` and `0_1.tile` as `1 1 1 / 13 13 1 / 13 13 1 / 1 1 1`, which is an
   outcrop of 6 cells. A plain run lists 4 seam points. With `--min-area 5`, each reading is a speck of
   4 cells, so no contact is saved and nothing is listed. Only `2 specks removed` and the rows of
   `--specks` show it. With `--merge 13=3` too, the outcrop stays. Should a speck that tiles disagree
   about be pointed out?
2. **Without `--size`, any tile of a map that's one tile wide can lose lines unnoticed,** if its new
   last row still agrees with the next tile. README.md names only the last tile. Cut `0_0.tile` from
   three rows of `1 2` to two, above a `1_0.tile` of three such rows, and all that's south of it moves
   north by one cell. `--size 2x5` catches it. Should `--size` be required?
3. **A southeast tile that's cut inside its last code passes, even with `--size`,** as README.md says.
   With `0_0.tile` as `1 1 / 12 12` and `0_1.tile` as `1 1 / 12 1`, the contact ends at `1.5,1` and not
   at `2,0.5`. Is a warning for a missing final newline wanted?
4. **`--keep 13 --merge 13=3` also keeps specks that were scanned as 3.** This is the open question in
   NOTES.md. On `1 1 1 1 1 / 1 13 1 3 1 / 1 1 1 1 1` with `--min-area 2`, both cells stay.

## 2027-01-07, second review, at 21add49

**No bug found.** I looked where the review above didn't, on the built program:

- 150 random maps of up to 300 by 300 cells, with the saved file checked against the cells themselves.
  Each side between unlike cells was crossed once, with the right units, and repainting the map from the
  rows of `--specks` gave the saved contacts. Cutting a map into up to 2,601 tiles changed no byte, nor
  did `--merge` in place of edited tiles. Removing specks a second time changed nothing.
- Options in other orders and spellings, and given twice. Folders with odd names or reached by `.`, `..`
  and links, outputs in the tiles' folder, and tiles in UTF-16, with headers or written twice over.
- Closed and non-blocking standard streams, few descriptors, a limit on file size, one core, and 60 runs
  that were suspended partway for over two minutes. Each gave the right answer, or failed and said why.
- Larger inputs: one tile of 4.4 GB (11 s, 7 GB of memory), a million tiles (15 s), a strip of 300,000
  tiles (2 s), over 2 million different codes (3 s), and 36 million cells of noise (34 s, 13 GB).

### For the owner to decide

These go on from the four above. Each exits with 0, and you could fairly have wanted it.

5. **A thin diagonal unit is drawn as loose cells if its code is lower than its host's.** Take
   `5 5 5 5 5 / 5 13 5 5 5 / 5 5 13 5 5 / 5 5 5 13 5 / 5 5 5 5 5`, which gives one ring. With
   `--merge 13=3` it gives three rings of one cell each, by the checkerboard rule. They stay with
   `--min-area 3`, since they count as one patch. So a merge can break up a dike, and the saved file can
   have rings that are smaller than `--min-area`. Should the smaller patch stay in one piece?
6. **A kept unit can spread over much more than itself.** On `1 1 2 2 / 1 7 2 2` with `--min-area 5`,
   nothing changes. Add `--keep 7`, and the whole map becomes 7, with no contacts and `2 specks removed`.
   Should a patch that's only settled by `--keep` take in specks?
7. **`--min-area` can turn mapped ground into no data.** On `-9999 -9999 -9999 / -9999 7 -9999 / 1 1 1`
   with `--min-area 2`, the 7 becomes -9999 and not 1, since every code is a unit. Do you want a way to
   name a code that specks never take?
8. **Only this map's own tiles are protected.** `map --out other/0_0.tile` replaces another map's scan
   with GeoJSON, though rule 9 in NOTES.md can be read as forbidding that. Should an output whose name
   ends in `.tile` be refused?
9. **Tiles in a subfolder are skipped without a word.** With `map/0_0.tile` and `map/more/0_1.tile`, only
   the first is traced, though rule 8 can be read as covering both. `--size` catches it.
10. **If `--size`, `--min-area`, `--out` or `--specks` is given twice, the last one wins,** and no page
    says so. A 2 by 2 map passes `--size 9x9 --size 2x2`. Should a repeat be refused, as a FROM with two
    TOs is?
11. **Two runs at once can leave one's contacts beside the other's specks.** With the same `--out` and
    `--specks`, and `--min-area` 2 and 3, that happened in 15 of 40 tries. Each file was whole. Should
    such runs take turns?
