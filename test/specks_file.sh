#!/bin/sh
# Runs the built program with --specks sent through links, to pipes and to the list's own file.
# Either all three outputs arrive whole, or the run is refused and writes nothing. It runs in an
# empty folder.
set -eu

mkdir map
printf '1 7 1\n1 1 1\n2 2 2\n' > map/0_0.tile
"$PROGRAM" map --out contacts --min-area 2 --specks specks > list 2> summary
printf 'x,y,cells,unit,new_unit\n1,0,1,7,1\n' | cmp - specks
cp map/0_0.tile tile

status=0
wrong() {
  echo "$1"
  status=1
}

# Each name begins with the letter of the file that it leads to. The list is printed to p, and t is
# the tile. Those two and a exist at first, and b and c don't.
for out in a a_link b b_link b_links_link b_folder/b c; do
  for csv in a ./a a_link a_hard_link b ./b b_link b_links_link b_folder/b p p_link /dev/stdout \
    /dev/fd/1 t_link t_hard_link; do
    rm -rf files
    mkdir files
    cd files
    echo old > a
    : > p
    for file in a b p; do ln -s $file ${file}_link; done
    ln -s "$PWD/b_link" b_links_link
    ln -s . b_folder
    ln -s ../map/0_0.tile t_link
    ln a a_hard_link
    ln ../map/0_0.tile t_hard_link
    ls -A > ../names

    code=0
    "$PROGRAM" ../map --out $out --min-area 2 --specks $csv >> p 2> ../summary || code=$?
    case ${csv#./} in
      "${out%%_*}"* | p* | t* | /dev/*)
        [ $code -eq 2 ] && grep -q -- --specks ../summary && ls -A | cmp -s - ../names \
          && [ "$(cat a)" = old ] && [ ! -s p ] ;;
      *) [ $code -eq 0 ] && cmp -s ../specks $csv && cmp -s ../contacts $out && cmp -s ../list p ;;
    esac || wrong "--out $out --specks $csv exited with $code"
    cd ..
  done
done
cmp tile map/0_0.tile

# A pipe or a device may take any of the three, and gets the specks first.
cat specks contacts list > all
"$PROGRAM" map --out /dev/stdout --min-area 2 --specks /dev/stdout 2> summary | cmp -s - all \
  || wrong "a pipe didn't get all three"
cat specks list > two
"$PROGRAM" map --out new --min-area 2 --specks /dev/stdout 2> summary | cmp -s - two \
  || wrong "a pipe didn't get the specks and the list"
"$PROGRAM" map --out /dev/null --min-area 2 --specks /dev/null > /dev/null 2> summary \
  || wrong "/dev/null didn't take all three"

# A named pipe's reader stops when it's first closed.
mkfifo pipe
timeout 20 cat pipe > piped &
timeout 20 "$PROGRAM" map --out pipe --min-area 2 --specks ./pipe > list 2> summary \
  || wrong "a named pipe wasn't written"
wait
cat specks contacts | cmp -s - piped || wrong "a named pipe didn't get both"

# Once the contacts are saved, the specks are counted, even if the list is lost.
code=0
"$PROGRAM" map --out new --min-area 2 > /dev/full 2> summary || code=$?
[ $code -eq 3 ] && grep -q '1 speck removed' summary || wrong "a lost list hid the count"

exit $status
