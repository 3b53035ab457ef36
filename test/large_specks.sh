#!/bin/sh
# Runs the built program with --min-area on a sheet of 64 million cells with one in 1000 misread,
# and on specks that take a great many rounds. It runs in an empty folder.
set -eu

# Usage: write_sheet FOLDER MISREAD. The sheet has 400 tiles, and dipping beds of units 0 to 6. With
# MISREAD set to 1, each tile has one cell in 1000 read as 9. None of those touches another or a
# contact, so removing them gives back the true sheet.
write_sheet() {
  mkdir "$1"
  awk -v folder="$1" -v misread="$2" 'BEGIN {
    for (x = 0; x <= 16000; x++) beds = beds int(x / 180) % 7 " "
    for (row = 0; row < 20; row++) for (column = 0; column < 20; column++) {
      file = folder "/" row "_" column ".tile"
      for (y = row * 400; y <= (row + 1) * 400; y++) {
        line = substr(beds, 2 * (column * 400 + y) + 1, 802)
        if (misread && y % 5 % 2 == 1) {
          # Some are on a seam, and then only this tile has them wrong.
          x = (y * 37 + column * 101) % 400
          depth = (column * 400 + x + y) % 180
          if (depth > 1 && depth < 178) {
            line = substr(line, 1, 2 * x) "9" substr(line, 2 * x + 2)
            print column * 400 + x "," y ",1,9," int((column * 400 + x + y) / 180) % 7
          }
        }
        print line > file
      }
      close(file)
    }
  }'
}

write_sheet true 0
write_sheet misread 1 | sort -t, -k2,2n -k1,1n > planted
"$PROGRAM" true --out true.json > list

code=0
"$PROGRAM" misread --out noisy.json > list 2> summary || code=$?
[ "$code" -eq 1 ]

timeout 60 "$PROGRAM" misread --out cleaned.json --min-area 10 --specks specks.csv --size 8001x8001 \
  > list 2> summary
cmp true.json cleaned.json
tail -n +2 specks.csv | cmp - planted
[ "$(wc -l < planted)" -gt 60000 ]
grep -qx "stitch: $(($(wc -l < planted))) specks removed" summary

# Merged into the bed that it lies in, a misread cell is no speck. The others have the new codes.
timeout 60 "$PROGRAM" misread --out merged.json --merge 9=3 --merge 5=4 --min-area 10 \
  --specks specks.csv > list 2> summary
"$PROGRAM" true --out true.json --merge 5=4 > list
cmp true.json merged.json
awk -F, -v OFS=, '$5 != 3 { $4 = 3; if ($5 == 5) $5 = 4; print }' planted > left
tail -n +2 specks.csv | cmp - left

# The first two columns are settled and each other one is a speck, so each round reaches just one.
mkdir stripes
awk 'BEGIN {
  for (y = 0; y < 2; y++) {
    printf "7 7"
    for (x = 0; x < 300000; x++) printf " %d", x % 2
    print ""
  }
}' > stripes/0_0.tile
timeout 60 "$PROGRAM" stripes --out stripes.json --min-area 3 > list 2> summary
grep -qx 'stitch: 300000 specks removed' summary
[ "$(grep -c LineString stripes.json)" -eq 0 ]
