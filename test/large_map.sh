#!/bin/sh
# Runs the built program on a map of four million cells: whole, in 100 tiles on one core and on all
# of them, with a unit under other codes, with one cell misread, and with tiles missing. It runs in
# an empty folder.
set -eu

# Usage: write_map FOLDER TILES_EACH_WAY. The map has folded beds, a fault and a grid of outliers.
write_map() {
  mkdir "$1"
  awk -v folder="$1" -v count="$2" 'BEGIN {
    step = 2000 / count
    for (row = 0; row < count; row++) for (column = 0; column < count; column++) {
      file = folder "/" row "_" column ".tile"
      for (y = row * step; y <= (row + 1) * step; y++) {
        for (x = column * step; x <= (column + 1) * step; x++) {
          unit = int((y + 100 + 60 * sin(x / 90) + (x > 700 + y / 3 ? 25 : 0)) / 40) % 7
          if (((x + 50) % 100 - 50) ^ 2 + ((y + 50) % 100 - 50) ^ 2 < 150) unit = 9
          printf "%d ", unit > file
        }
        print "" > file
      }
      close(file)
    }
  }'
}

write_map whole 1
write_map tiled 10

"$PROGRAM" whole --out whole.json > list
"$PROGRAM" tiled --out tiled.json --size 2001x2001 > list
cmp whole.json tiled.json
[ "$(wc -l < list)" -eq 1 ]
STET_CORES=1 "$PROGRAM" tiled --out one_core.json > list
cmp whole.json one_core.json
grep -q '"start":"junction"' tiled.json
grep -q '"start":"closed"' tiled.json
[ -z "$(sed 's/,$//' tiled.json | sort | uniq -d)" ]

# Each column of tiles has its own code for unit 3, and merging them gives back the true contacts.
mkdir recoded
merges=
for column in 0 1 2 3 4 5 6 7 8 9; do
  for row in 0 1 2 3 4 5 6 7 8 9; do
    sed "s/3/-1$column/g" "tiled/${row}_$column.tile" > "recoded/${row}_$column.tile"
  done
  merges="$merges --merge -1$column=3"
done
code=0
"$PROGRAM" recoded --out merged.json > list 2> summary || code=$?
[ "$code" -eq 1 ]
"$PROGRAM" recoded --out merged.json $merges > list
cmp whole.json merged.json

# The cell at 600, 402 is in an outlier, on the seam between 2_2 and 2_3.
awk 'NR == 3 { $1 = 8 } { print }' tiled/2_3.tile > misread
mv misread tiled/2_3.tile
code=0
"$PROGRAM" tiled --out tiled.json > list 2> summary || code=$?
[ "$code" -eq 1 ]
diff - list <<'END'
x,y,problem,tile,neighbor,unit_before,unit_after
600,401.5,unmatched_end,2_3.tile,2_2.tile,9,8
600,402.5,unmatched_end,2_3.tile,2_2.tile,8,9
END

# A list that can't be printed is a failure, and not just a map with errors.
code=0
"$PROGRAM" tiled --out tiled.json > /dev/full 2> summary || code=$?
[ "$code" -eq 3 ]
grep -q 'the list of seam points is incomplete' summary

# Without its last row of tiles, the map isn't of the stated size, so the old contacts are kept.
rm tiled/9_*.tile
cp tiled.json before.json
code=0
"$PROGRAM" tiled --out tiled.json --size 2001x2001 > list 2> summary || code=$?
[ "$code" -eq 2 ]
[ ! -s list ]
cmp before.json tiled.json
grep -q 'the tiles make 2001x1801, but --size is 2001x2001' summary
