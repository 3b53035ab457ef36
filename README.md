# Map Tile Contact Stitcher

Traces the geologic contacts in a map's tiles, on all cores, and joins them across the seams. It
saves one GeoJSON file of contacts, and prints the seam points that couldn't be matched, as CSV.

    stet build
    tmp/main example --out tmp/contacts.geojson

In the example, an outlier of unit 7 lies on the seam, and comes out as one ring. The southern unit
was read as 2 in one tile and as 3 in the other, so it prints:

    x,y,problem,tile,neighbor,unit_before,unit_after
    2,2.5,unmatched_end,0_0.tile,0_1.tile,1,2
    2,2.5,unmatched_end,0_1.tile,0_0.tile,1,3
    stitch: 2 seam points couldn't be matched

It exits with 0 if everything matched, 1 if points are listed (the contacts are still saved), 2 for
bad input or arguments, and 3 if output couldn't be written.

## Tiles

The folder has a file named `ROW_COLUMN.tile` for each tile, from `0_0.tile` in the northwest. Each
line is a row of rock-unit codes, which are whole numbers with spaces between them. A tile is at
least 2 by 2. Tiles in a row have the same height, and tiles in a column have the same width.

**Neighbors overlap by one cell.** A tile's last column is the first of the tile to its east, and its
last row is the first of the tile to its south.

## Results

A point is `x,y`, which is a column and a row of the whole map. `0,0` is the center of the northwest
cell and y runs south, as in a scan's world file, so georeference the contacts as you would the scan.

Each contact is a LineString, with these properties:

- `left` and `right` are the units on its sides, as seen on the scan. The lower code is on the left.
- `start` and `end` say why it stops: `closed` for a ring, `map_edge`, `junction` where three or
  four units meet, or `unmatched` at a listed seam point.

Each listed point says what `tile` has there and `neighbor` doesn't:

- `unmatched_end` is a contact's end. `unit_before` is to its north or west along the seam, and
  `unit_after` is to its south or east.
- `different_unit` means that neither tile has a contact on the seam, but their units differ.

## How sure it is

Proved:

- Stitching a seam joins two ends exactly when they have the same position and the same units, the
  same way round. An end is joined to at most one other, and every other end is returned as
  unmatched. Collecting a tile's ends, and printing the list, are only tested.
- A worker's request for a seam is granted exactly when both tiles are traced and nobody has been
  granted it before.
- Each step of tracing stays between the same two units, and only stops at the tile's edge or at a
  junction.
- The routine that strings crossings into segments, and segments into contacts, uses each exactly
  once. Giving it the right links, and turning its chains into lines, are only tested.

Checked on every run: every seam was stitched exactly once, and no segment stops in the middle of a
tile, apart from at a junction.

Only tested:

- On random maps, every contact appears once and unbroken, with the right unit on each side, and the
  result is the same however the map is cut. With random scanning errors, the listed ends are just
  where contacts are broken.
- With the workers in many simulated orders, no seam is ever stitched twice or early.
- The file formats, and that a crash or a full disk leaves the old file of contacts or the new one.

On four cores, a map of 64 million cells with 159 contacts took 0.3 s and 25 MB. Memory grows with
the contacts: 4 million cells of pure noise, which have 3 million, took 3 s and 1 GB.
