#!/bin/sh
# Runs the built program with its list redirected, which a simulated machine can't do. It runs in an
# empty folder.
set -eu

# The two tiles disagree, so there are both contacts to save and seam points to list.
mkdir map
printf '1 1\n2 2\n' > map/0_0.tile
printf '1 1\n3 3\n' > map/0_1.tile

# Saving the contacts would take away the file that the list is printed to.
code=0
"$PROGRAM" map --out both > both 2> summary || code=$?
[ "$code" -eq 2 ] || { echo "the run exited with $code, and said: $(cat summary)"; exit 1; }
[ ! -s both ]
