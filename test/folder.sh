#!/bin/sh
# Runs the built program on a real folder with links, a pipe and an odd name in it. It runs in an
# empty folder.
set -eu

# Usage: refused OUT MESSAGE
refused() {
  code=0
  "$PROGRAM" map --out "$1" > list 2> summary || code=$?
  [ "$code" -eq 2 ]
  [ ! -s list ]
  grep -qF -- "$2" summary
}

mkdir map
printf '1 1\n2 2\n' | tee scan map/0_0.tile > map/0_1.TILE

# Hidden names are skipped unread. Reading these would hang or fail.
mkfifo map/._0_0.tile
ln -s nowhere map/.0_2.tile
ln -s ../scan map/.0_3.tile
timeout 20 "$PROGRAM" map --out contacts --size 3x2 > list

# --out doesn't replace a tile by way of a link.
ln -s map/0_1.TILE link
refused link '--out would overwrite the tile 0_1.TILE'
cmp scan map/0_1.TILE

# A tile that's a link to outside its folder is refused.
ln -s ../scan map/0_2.tile
refused new_contacts 'access is denied'
rm map/0_2.tile

# A misnamed tile stops the run, even if its name isn't UTF-8.
cp scan "map/$(printf '0_2\377.TILE')"
refused new_contacts "isn't named ROW_COLUMN.tile"
[ ! -e new_contacts ]
