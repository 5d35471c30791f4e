#!/bin/sh
# Draws a building of 1,600 rooms, far more than any real floor, and counts what's in the key.
set -e

awk 'BEGIN {
  for (row = 0; row < 40; row++) for (column = 0; column < 40; column++) {
    x = 4 * column; y = 3 * row; shift = (7 * row + 13 * column) % 10 / 10
    print "room", x, y, x + 4, y + 3, "Room", row "-" column
    print "door", x + 1 + shift, y, x + 1.9 + shift, y
    print "door", x, y + 0.5 + shift, x, y + 1.4 + shift
  }
}' > plan

"$PROGRAM" plan > out
[ "$(grep -c '^Doorway: map ' out)" = 3200 ]
[ "$(grep -c '^[a-z][a-z][a-z]: Room ' out)" = 1600 ]
if grep -q 'continues on' out; then echo 'a doorway was cut'; exit 1; fi

"$PROGRAM" plan --brf > out.brf
tr -d '\r' < out.brf | awk 'BEGIN { RS = "\f"; FS = "\n" } {
  if (NF - 1 > 25) exit 1
  for (i = 1; i <= NF; i++) if (length($i) > 40) exit 1
}'
