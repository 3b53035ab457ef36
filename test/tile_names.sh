#!/bin/sh
# Runs the built program with its outputs sent to tiles' names, by real links and descriptors, and
# under its real limits. It runs in an empty folder.
set -eu

mkdir map files files/other
printf '1 7\n1 1\n' > map/0_0.tile
cd files
echo scan | tee other/0_0.tile > other/scan
: > other/empty.tile
ln -s scan other/0_1.tile
ln -s other/0_0.tile link
ln -s "$PWD/link" links_link
ln -s other/0_1.tile linked_tile_link
ln -s other/new.TILE new_link
ln -s new_link new_links_link
ln -s nowhere/0_0.tile nowhere_link
ln -s other folder

snapshot() {
  ls -AR . ../map
  cat other/0_0.tile other/scan other/empty.tile
}
snapshot > ../before

status=0
wrong() {
  echo "$1"
  status=1
}

for name in other/0_0.tile ../map/0_1.tile other/0_1.tile link links_link linked_tile_link new_link \
  new_links_link nowhere_link folder/0_0.tile /dev/fd/3; do
  for options in "--out $name --specks result" "--specks $name --out result"; do
    code=0
    "$PROGRAM" ../map --min-area 2 $options > ../list 2> ../summary 3>> other/empty.tile || code=$?
    echo "stitch: ${options%% *} can't end in .tile, or be a link to a name that does" > ../expected
    [ $code -eq 2 ] && cmp -s ../expected ../summary && snapshot | cmp -s - ../before \
      || wrong "$options exited with $code"
  done
done

# Looking for a tile's name doesn't get in the way of other outputs, or add to standard error.
"$PROGRAM" ../map --out contacts > list
ln -s /dev/stdout stream_link
ln other/0_0.tile hard_link
for name in /dev/fd/3 /dev/stdout stream_link; do
  "$PROGRAM" ../map --out $name 3>&1 2> summary | cat > piped
  cat contacts list | cmp -s - piped && [ ! -s summary ] || wrong "--out $name wasn't piped"
done
"$PROGRAM" ../map --out /dev/fd/3 > list 3> opened 2> summary
cmp contacts opened
[ ! -s summary ] || wrong "--out /dev/fd/3 wrote to standard error"
"$PROGRAM" ../map --out hard_link > list
cmp contacts hard_link
[ "$(cat other/0_0.tile)" = scan ] || wrong "a hard link's tile was changed"

exit $status
