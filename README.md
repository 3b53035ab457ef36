# Map Tile Contact Stitcher

Traces the geologic contacts in a map's tiles, on all cores, and joins them across the seams. It
saves one GeoJSON file of contacts, and prints the seam points that couldn't be matched, as CSV.

    stet build
    tmp/main example --out tmp/contacts.geojson

In the example, an outlier of unit 7 lies on the seam, and comes out as one ring. The southern unit
was read as 2 in one tile and as 3 in the other, so it prints:

    x,y,problem,tile,neighbor,unit_before,unit_after
    2,2.5,unmatched_end,0_0.tile,0_1.tile,1,2
    2,2.5,unmatched_end,0_1.tile,0_0.tile,1,3
    stitch: 2 seam points couldn't be matched

It exits with 0 if everything matched, 1 if points are listed (the contacts are still saved), 2 for
bad input or arguments, and 3 if output couldn't be written.

## Tiles

The folder has a file named `ROW_COLUMN.tile` for each tile, from `0_0.tile` in the northwest. Each
line is a row of rock-unit codes, which are whole numbers with spaces between them. A tile is at
least 2 by 2. Tiles in a row have the same height, and tiles in a column have the same width.

The `.tile` may be in any mix of capitals. A file with that ending and any other name stops the run,
and files with other endings are skipped. So is every hidden file, whose name begins with a dot, such
as the `._0_0.tile` that a Mac leaves on a shared disk.

A tile that's a link to outside its folder is refused, with "access is denied", so copy the scan in.

**Neighbors overlap by one cell.** A tile's last column is the first of the tile to its east, and its
last row is the first of the tile to its south.

## Checking the map's size

The files can't show that a map is whole, so give your scan's size in cells, as in `--size 2001x1501`.
The width comes first, and shared rows and columns count once: two tiles side by side, each 3 wide
and 2 high, make `5x2`. If the tiles make any other size, the run gives both sizes and exits with 2,
and nothing is saved or listed.

**Without `--size`, an incomplete map may pass,** with exit code 0. That happens if the last row or
column of tiles is missing, or the last tile of a map that's one tile wide has lost lines, or the
tiles were cut without the overlap and their facing cells agree.

**Even with `--size`,** a map passes if its southeast tile is cut short inside its last code, so that
12 is read as 1. A tile needs no final newline, so nothing shows that.

## Results

A point is `x,y`, which is a column and a row of the whole map. `0,0` is the center of the northwest
cell and y runs south, as in a scan's world file, so georeference the contacts as you would the scan.

Each contact is a LineString, with these properties:

- `left` and `right` are the units on its sides, as seen on the scan. The lower code is on the left.
- `start` and `end` say why it stops: `closed` for a ring, `map_edge`, `junction` where three or
  four units meet, or `unmatched` at a listed seam point.

Each listed point says what `tile` has there and `neighbor` doesn't:

- `unmatched_end` is a contact's end. `unit_before` is to its north or west along the seam, and
  `unit_after` is to its south or east.
- `different_unit` means that neither tile has a contact on the seam, but their units differ.

## How sure it is

Proved, for tracing any tile:

- Exactly one segment passes between each two neighboring cells that differ, and it has their two
  units. No segment passes between cells that are alike. That it passes there just once, and with
  each unit on the proper side, is only tested.
- A segment closes, or each of its ends is on the tile's edge or at a junction. Tracing never panics.
- Each step goes to another side of the square of four cells that's ahead, and on a checkerboard it
  keeps the higher code in one piece.

Proved, for stitching any seam:

- The ends that are collected from a tile's side are just those that its segments have there, which
  is wherever the unit changes. A seam's job has its own two tiles' ends, and stitches the sides that
  face each other.
- Two ends are joined exactly when they have the same position and the same units, the same way
  round. An end is joined to at most one other, and joined segments have the same left and right.
- Every other end goes on the seam's list, with its tile and its units. That list is empty exactly
  when the two tiles read all of their shared cells alike.

Proved, for the workers:

- A request for a seam is granted exactly when both tiles are traced and nobody has been granted it
  before, and it claims no other seam.
- A worker marks its tile as traced, asks for each of that tile's seams, and records each job's
  outcome.
- With the tiles in any order, those steps stitch a seam exactly once if both of its tiles are traced,
  and otherwise never. That's proved of a replay of the steps on one thread, in
  src/proofs/workers.stet. That the real threads behave like the replay is only tested.

Proved, for the whole map:

- Each name in the folder that isn't hidden, and ends in `.tile` in any capitals, gets a place in the
  grid or stops the run, and no other file is refused as misnamed. That it's the place that the name
  gives, and that other files are never read, is only tested.
- Tiles are refused as not lining up exactly when their sizes don't fit, and a seam's two tiles put
  its first cell at the same point. No file is written before that test has passed.
- The map's size runs from the northwest tile's first cell to the southeast tile's last. With `--size`,
  no file is written and no seam point is listed unless that's the size given, and if it is, the run
  goes on to save.
- Segments are linked just as the joins say. Following the links uses each segment exactly once, never
  stops short, and finds a ring exactly where there is one.

Apart from those about tracing, the proofs say nothing of a run that panics.

Checked on every run: every seam was stitched exactly once, no two segments end at one point of a
tile's edge, and no end is joined twice.

Only tested:

- That each tile is traced from its own file, and that its segments and size are kept in its place.
- Numbering the map's segments, and turning the linked ones into contacts: their points, labels, order
  and reasons for stopping. So for the saved file as a whole, it's tested and not proved that each
  contact appears once and unbroken, with the right unit on each side.
- Where a listed point is on the map, and gathering the seams' lists into one.
- Reading the tiles, the numbers in their names and the value of `--size`.
- Writing GeoJSON and CSV, the messages and the exit codes.
- That `--out` never replaces a tile, or the file that the list is printed to.
- That the result is the same however the map is cut, and in many simulated orders of the workers.
- That a crash or a full disk leaves the old file of contacts or the new one.

The tests compare the saved file, the printed list and the exit code with a slow, plain model
(src/model.tests), on random maps with scanning errors.

On four cores, a map of 64 million cells with 159 contacts took 0.3 s and 25 MB. Memory grows with
the contacts: 4 million cells of pure noise, which have 3 million, took 3 s and 1 GB.
