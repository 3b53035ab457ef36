# Map Tile Contact Stitcher

This program turns a geologic map that was scanned in tiles into one file of contacts, which are the
boundaries between rock units. It traces the contacts in each tile, on all cores, and joins them across
the seams, where the tiles meet. It saves the contacts as GeoJSON, and lists the points on the seams that
couldn't be matched, which usually mean a scanning error.

## Tiles

A *tile* is a text file that holds one rectangle of the map. Each line is a row of cells, and each cell is
a rock-unit code, which is a whole number. Spaces divide the codes. The folder example/ has a map of two
tiles, side by side:

    0_0.tile    0_1.tile
    1 1 1       1 1 1
    1 1 7       7 1 1
    1 1 1       1 1 1
    2 2 2       3 3 3

**Neighbors overlap by one cell.** A tile's last column is the first of the tile to its east, and its
last row is the first of the tile to its south. Tiles that only abut have to be cut again. A tile is at
least 2 by 2. Tiles in a row have the same height, and tiles in a column have the same width.

A map's tiles are in one folder, and each is named `ROW_COLUMN.tile`, from `0_0.tile` in the northwest.
The `.tile` may be in any mix of capitals. A file with that ending and any other name stops the run, and
files with other endings are skipped. So is every hidden file, whose name begins with a dot, such as the
`._0_0.tile` that a Mac leaves on a shared disk.

## Running it

From the top of this project, build the program and run it on the example:

    stet build
    tmp/main example --out tmp/contacts.geojson

It saves these contacts in tmp/contacts.geojson. The outlier of unit 7 lies on the seam, and comes out
as one ring. The southern unit was read as 2 in one tile and as 3 in the other, so its contact is broken
in two.

    {"type":"FeatureCollection","features":[
    {"type":"Feature","properties":{"left":1,"right":7,"start":"closed","end":"closed"},"geometry":{"type":"LineString","coordinates":[[2,0.5],[2.5,1],[2,1.5],[1.5,1],[2,0.5]]}},
    {"type":"Feature","properties":{"left":1,"right":2,"start":"map_edge","end":"unmatched"},"geometry":{"type":"LineString","coordinates":[[0,2.5],[2,2.5]]}},
    {"type":"Feature","properties":{"left":1,"right":3,"start":"unmatched","end":"map_edge"},"geometry":{"type":"LineString","coordinates":[[2,2.5],[4,2.5]]}}
    ]}

It lists that break on standard output, as CSV, which you can send to a file with `> seams.csv`:

    x,y,problem,tile,neighbor,unit_before,unit_after
    2,2.5,unmatched_end,0_0.tile,0_1.tile,1,2
    2,2.5,unmatched_end,0_1.tile,0_0.tile,1,3

Messages go to standard error. Here it says `stitch: 2 seam points couldn't be matched`, and exits with 1.

| Exit code | What it means |
|-|-|
| 0 | The contacts were saved, and everything matched. |
| 1 | The contacts were saved, and some seam points are listed. |
| 2 | The tiles or the arguments were refused, and the output files are as they were. |
| 3 | Some output couldn't be written. |

The whole command has this form, where TILES is the folder of tiles:

    tmp/main TILES --out FILE [--size WIDTHxHEIGHT] [--merge FROM=TO]...
        [--min-area CELLS [--keep CODE]... [--specks FILE]]

`-o` is short for `--out`, and the sections below explain the other options. Only `--merge` and `--keep`
may be repeated. Any other option that's given twice is refused, even with the same value. The program
never changes the tile files.

## Reading the results

A point is `x,y`, which is a column and a row of the whole map. `0,0` is the center of the northwest
cell and y runs south, as in a scan's world file, so georeference the contacts as you would the scan.

Each contact is a LineString, with these properties:

- `left` and `right` are the units on its sides, as seen on the scan. The lower code is on the left.
- `start` and `end` say why it stops: `closed` for a ring, `map_edge`, `junction` where three or
  four units meet, or `unmatched` at a listed seam point.

Each listed point says what `tile` has there and `neighbor` doesn't:

- `unmatched_end` is a contact's end. `unit_before` is to its north or west along the seam, and
  `unit_after` is to its south or east.
- `different_unit` means that neither tile has a contact on the seam, but their units differ.

## Checking the map's size

The files can't show that a map is whole, so give your scan's size in cells with `--size`. The width
comes first, and shared rows and columns count once. The example's tiles are each 3 wide and 4 high, so
they make `5x4`:

    tmp/main example --out tmp/contacts.geojson --size 5x4

If the tiles make any other size, the run gives both sizes and exits with 2, and nothing is saved or
listed.

## Merging codes

`--merge FROM=TO` reads the code FROM as TO in every tile. Use it for a unit that some tiles have under
a wrong code, or for units that you publish as one. This mends the example's broken contact, so no seam
point is listed:

    tmp/main example --out tmp/contacts.geojson --merge 3=2

Give it once for each code, in any order. Several codes may have the same TO, as in
`--merge 42=41 --merge 43=41`, and repeating a pair is harmless. Each code is written as in a tile, so
it may be negative, and neither has to be on the map.

Merging comes first, so the contacts, the seam points and `--specks` all have the new codes. With
`--min-area`, patches are measured after merging, and merging alone isn't counted as removing a speck.
`--keep` with any of a merged unit's codes keeps that whole unit.

The run exits with 2, and saves nothing, if a value isn't two codes with one `=` between them, a FROM
has two different TOs, or a code is both a FROM and a TO. So in place of `--merge 3=2 --merge 2=1`,
write `--merge 3=1 --merge 2=1`.

## Removing specks

`--min-area CELLS` removes whatever is too small to map, such as misread cells, before the contacts are
traced. This removes the example's outlier, which is just one cell:

    tmp/main example --out tmp/contacts.geojson --min-area 2 --specks tmp/specks.csv

It records that in tmp/specks.csv:

    x,y,cells,unit,new_unit
    2,1,1,7,1

A *patch* is all the cells of one unit that are connected by sides or corners, through any number of
tiles. A shared cell counts once. Where tiles read it differently, each reading is a cell of its own,
with neighbors only in the tiles that read it so. A patch is *small* if it has fewer than CELLS cells,
measured before any speck is removed, and otherwise *large*.

Tiles may read one outcrop under several codes. So small patches that are different readings of one
shared cell are measured together, through any chain of such cells, with each position counted once. If
that makes CELLS or more, they all count as large, and their disagreement is listed. A large patch joins
no chain, so a misread seam cell inside a large unit still goes.

A patch that counts as large is *settled*. Any other is a *speck*, unless its unit is kept.

Specks go in rounds. In a round, each one that shares a cell's side with settled cells takes, as a
whole, the unit with which it shares the most such sides. A side that two tiles both show counts once,
and a tie goes to the lower code. Those specks are settled from the next round on. Specks that no round
reaches stay as they are.

The contacts, seam points and exit code are then those of the corrected tiles, and standard error says
how many specks changed unit, as in `1 speck removed`.

- `--keep CODE` protects a unit that's small but real: its patches are never specks. Give it once for
  each such unit. A kept patch that doesn't count as large stays as it is, and gives its unit to no speck:
  the sides shared with it don't count in any round. A large kept patch takes in specks as any other does.
- `--specks FILE` saves the CSV above. Each speck that changed unit has a row, at the westernmost cell of
  its northernmost row. Rows are sorted by y, x and then unit. If the file can't be saved, the run exits
  with 3 and leaves `--out` as it was.

## Where the output may go

`--out` and `--specks` replace an existing file, unless it's one of the tiles or the file that the list
is printed to. They can't both be the same file, by any spelling.

So that no scan is lost, either is refused if its name ends in `.tile`, in any capitals, or if it's a
link that leads to such a name. That's so in any folder, whether or not the file exists.

## Limits

Some maps pass though they're incomplete:

- **Without `--size`, an incomplete map may pass,** with exit code 0. That happens if the last row or
  column of tiles is missing, or a tile of a map that's one tile wide has lost lines, or the tiles were
  cut without the overlap and their facing cells agree.
- Even with `--size`, a map passes if its southeast tile is cut short inside its last code, so that 12 is
  read as 1. A tile needs no final newline, so nothing shows that.
- Subfolders are never read, so tiles in them are left out without a word.

Some maps aren't drawn as you would draw them:

- A diagonal unit that's one cell wide is drawn as loose cells if its code is lower than its host's, even
  with `--min-area`. `--merge` can bring that about.
- A speck may take a no-data code, such as -9999, since every code is a unit.
- A speck that's wholly inside a small kept patch stays.
- The small end of a large patch is taken for a speck if the next tile reads it under another code.
- A cell that was misread on a seam, right beside a contact, may take the unit across that contact, and
  so still be listed.

Files and links have these limits:

- Two runs at once with the same outputs can leave one's contacts beside the other's specks.
- A tile that's a link to outside its folder is refused, with "access is denied", so copy the scan in.
- If an output is a chain of three links or more, only the first two names and the last are checked for
  `.tile`. So if the links go from `a` to `b` to `c.tile` to `d`, then `--out a` replaces `d`.
- An output's links are checked as the run begins, so don't change them while it runs.

Memory grows with the number of contacts, and with `--min-area` it also grows with the noise, since the
whole map is then held as runs of equal cells. These were measured on four cores:

| Map | Options | Time | Memory |
|-|-|-|-|
| 64 million cells, with 159 contacts | None | 0.3 s | 25 MB |
| 4 million cells of pure noise, with 3 million contacts | None | 3 s | 1 GB |
| 64 million cells in 400 tiles, with 64,000 misread | `--min-area 10` | 0.8 s | 65 MB |
| The same in 160,000 tiles | `--min-area 10` | 4 s | 450 MB |
| The same as one tile | `--min-area 10` | 1.4 s | 610 MB |
| 16 million cells of pure noise | `--min-area` | 11 s | 2.4 GB |

Merging added about 0.04 s, and no memory, to a map of 64 million cells in 400 tiles.

## How sure it is

It's proved that tracing a tile finds a contact between any two neighboring cells that differ, and none
between two that are alike. It's also proved that, at each seam, every end is either joined to the one
that matches it or put on that seam's list. Gathering those pieces into the saved file and the printed
list is only tested. So it's tested, and not proved, that each contact is saved once, unbroken and with
the right unit on each side. Reading the tiles is only tested too, and so is much of removing specks.

None of this shows that your scans are right. Tiles are only compared on their seams, and only after
`--merge` and `--min-area` have changed them. So with those options, an empty list of seam points doesn't
mean that the scans themselves agree.

*Proved* means that the compiler has shown it for every input, and *tested* means that it held on the
maps that were tried. A run merges codes, removes specks, traces each tile, and stitches the seams. Most
proofs are about one step by itself, with the tiles as the steps before it left them. A *segment* is the
part of a contact that lies in one tile, and a *panic* is a stop with an internal error.

### What is proved of tracing any tile

- Exactly one segment passes between each two neighboring cells that differ, and it has their two
  units. No segment passes between cells that are alike. That it passes there just once, and with
  each unit on the proper side, is only tested.
- A segment closes, or each of its ends is on the tile's edge or at a junction. Tracing never panics.
- Where two units meet as on a checkerboard, the higher code stays in one piece.

### What is proved of stitching any seam

- A seam is stitched from the facing sides of its own two tiles. It gets just the segment ends that are
  on those sides, and there's one wherever the unit changes.
- Two ends are joined exactly when they have the same position and the same units, the same way
  round. An end is joined to at most one other, and joined segments have the same left and right.
- Every other end goes on the seam's list, with its tile and its units. That list is empty exactly
  when the two tiles read all of their shared cells alike.

### What is proved of the workers

- A worker marks its tile as traced, asks for each of that tile's seams, and stitches and records those
  that it gets.
- It gets a seam exactly when both tiles are traced and no worker has had that seam before.
- With the tiles in any order, those steps stitch a seam exactly once if both of its tiles are traced,
  and otherwise never. That's proved of a replay of the steps on one thread, in
  src/proofs/workers.stet. That the real threads behave like the replay is only tested.

### What is proved of merging codes

- Pairs are refused exactly when a FROM has two TOs, or a code is both a FROM and a TO.
- In each tile that's read, every FROM becomes its TO, and every other code stays as it is.
- In a merged tile, no segment passes between two cells whose codes were merged into one unit. Tiles
  that read a cell alike still do once they're merged.
- If a `--keep` code is merged, the unit that it becomes is marked as kept.

### What is proved of removing specks

- Cells of one unit are in one patch if they touch in a tile, or are one cell that two tiles read
  alike. So no seam splits a patch, and tiles that read a cell alike still do afterward.
- A cell of a kept unit never changes. Any other only changes if its patch was counted as fewer than
  CELLS cells and doesn't count as large. That patch is then among the removed specks, with the cell's old
  and new units.
- Small patches that are readings of one cell count as large together or not at all, and so does a chain
  of them. Counting a patch's cells and a chain's positions is only tested, and so it's only tested that a
  chain of CELLS positions does count as large.
- A speck's new unit is that of some patch that counts as large. That it comes from such a patch by way
  of specks alone, and never from a small kept patch of the same unit, is only tested.
- A speck takes the settled unit with which it shares the most sides, or the lower code in a tie. Only
  picking that unit from the counts is proved. Counting the sides, the rounds, and that the speck ends up
  with the unit that was picked, are only tested.
- With `--specks`, that file is written before any contact is.

### What is proved of the whole map

- Each name in the folder that isn't hidden, and ends in `.tile` in any capitals, gets a place in the
  grid or stops the run, and no other file is refused as misnamed. That it's the place that the name
  gives, and that other files are never read, is only tested.
- Tiles are refused as not lining up exactly when their sizes don't fit together, and no file is written
  until they do. A seam's two tiles put its first cell at the same point of the map.
- The map's size runs from the northwest tile's first cell to the southeast tile's last. With `--size`,
  no file is written and no seam point is listed unless that's the size given, and if it is, the run
  goes on to save.
- Nothing is saved to a path whose name ends in `.tile`, in any capitals. Before a save, the path's links
  are followed, and it's refused if they're found to end at such a name. What happens when they can't be
  followed, or the path is a descriptor such as `/dev/fd/3`, is only tested.
- Segments are linked exactly where their ends were joined. Following the links uses each segment
  exactly once, never stops short, and finds a ring exactly where there is one.

Apart from those about tracing, the proofs say nothing of a run that panics.

### What is checked on every run

The program checks that every seam was stitched exactly once, that no two segments end at one point of a
tile's edge, and that no end is joined twice.

### What is only tested

These jobs and rules are tested, and not proved:

- Handing things on from step to step: that your `--min-area` and `--keep` are the ones that are used,
  that the merged and corrected tiles are the ones that are traced, and that each removed speck is counted
  and gets its row in `--specks`.
- That each tile is traced from its own file, and that its segments and size are kept in its place.
- Numbering the map's segments, and turning the linked ones into contacts: their points, labels, order
  and reasons for stopping. So for the saved file as a whole, it's tested and not proved that each
  contact appears once and unbroken, with the right unit on each side.
- Where a listed point is on the map, and gathering the seams' lists into one.
- That a patch has only cells that are connected, that every speck that a round can reach is removed,
  and a speck's position and order in the CSV.
- Reading the tiles, the numbers in their names and the values of the options, and refusing a repeated
  option.
- Writing GeoJSON and CSV, the messages and the exit codes.
- That `--out` and `--specks` never replace one of the map's tiles under another name, each other or the
  file that the list is printed to.
- That the result, with its specks, is the same however the map is cut, and that it's the same in many
  simulated orders of the workers.
- That a crash or a full disk leaves each of the two files old or new.

The tests compare the saved files, the printed list and the exit code with slow, plain models
(src/model.tests and src/speck_model.tests), on random maps with scanning errors.
