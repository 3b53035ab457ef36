#!/bin/sh
# Runs the built program with its list redirected, which a simulated machine can't do. Wherever the
# contacts and the list are sent, either both arrive whole, or the run is refused and writes nothing.
# It runs in an empty folder.
set -eu

# The two tiles disagree, so there are both contacts to save and seam points to list.
mkdir map
printf '1 1\n2 2\n' > map/0_0.tile
printf '1 1\n3 3\n' > map/0_1.tile
"$PROGRAM" map --out contacts > list 2> summary || [ $? -eq 1 ]
[ "$(grep -c LineString contacts)" -eq 2 ]
[ "$(grep -c unmatched_end list)" -eq 2 ]

status=0
wrong() {
  echo "$1"
  status=1
}

# Each name begins with the letter of the file that it leads to. Only a and b exist at first.
for out in a a_link a_hard_link ./a b b_link c c_link /dev/stdout /dev/fd/1; do
  for printed_to in a a_link a_hard_link b c; do
    rm -rf files
    mkdir files
    cd files
    echo old | tee a > b
    for file in a b c; do ln -s $file ${file}_link; done
    ln a a_hard_link
    : >> $printed_to
    cp $printed_to ../before

    code=0
    "$PROGRAM" ../map --out $out >> $printed_to 2> ../summary || code=$?
    case ${out#./} in
      "${printed_to%%_*}"* | /dev/*) [ $code -eq 2 ] && cmp -s ../before $printed_to ;;
      *) [ $code -eq 1 ] && cmp -s ../contacts $out && cat ../before ../list | cmp -s - $printed_to ;;
    esac || wrong "--out $out >> $printed_to exited with $code"
    cd ..
  done
done

# A pipe or a device isn't replaced, so it can take both.
cat contacts list > both
"$PROGRAM" map --out /dev/stdout 2> summary | cmp -s - both || wrong "a pipe didn't get both"
code=0
"$PROGRAM" map --out /dev/null > /dev/null 2> summary || code=$?
[ $code -eq 1 ] || wrong "--out /dev/null > /dev/null exited with $code"

exit $status
