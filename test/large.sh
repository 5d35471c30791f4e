#!/bin/sh
# Draws a building of 1,600 rooms, far more than any real floor, and counts what's in the key.
set -e

awk 'BEGIN {
  for (row = 0; row < 40; row++) for (column = 0; column < 40; column++) {
    x = 4 * column; y = 3 * row; shift = (7 * row + 13 * column) % 10 / 10
    print "room", x, y, x + 4, y + 3, "Room", row "-" column
    print "door", x + 1 + shift, y, x + 1.9 + shift, y
    print "door", x, y + 0.5 + shift, x, y + 1.4 + shift
  }
}' > plan

"$PROGRAM" plan > out
[ "$(grep -c '^Doorway: map ' out)" = 3200 ]
[ "$(grep -c '^[a-z][a-z][a-z]: Room ' out)" = 1600 ]
if grep -q 'continues on' out; then echo 'a doorway was cut'; exit 1; fi

"$PROGRAM" plan --brf > out.brf
tr -d '\r' < out.brf | awk 'BEGIN { RS = "\f"; FS = "\n" } {
  if (NF - 1 > 25) exit 1
  for (i = 1; i <= NF; i++) if (length($i) > 40) exit 1
}'

# The same rooms, with numbers of one to four digits. The key has them in order, and each is on the
# cells that the key gives.
awk '$1 == "room" { $7 = rooms++ * 7 % 1600 } { print }' plan > numbered
"$PROGRAM" numbered --numbers > numbered.out
seq 0 1599 > numbers
sed -n 's/^\([0-9]*\): Room \1, map .*/\1/p' numbered.out | cmp - numbers
LC_ALL=C awk 'BEGIN { RS = "\f"; FS = "\n"; split("⠚ ⠁ ⠃ ⠉ ⠙ ⠑ ⠋ ⠛ ⠓ ⠊", digit, " ") }
  { for (i = 1; i <= NF; i++) line[NR - 1, i] = $i }
  END {
    for (i = 1; (0, i) in line; i++) {
      if (line[0, i] !~ /^[0-9]+: /) continue
      split(line[0, i], word, /[:,. ]+/)  # 7 Room 7 map 1 line 5 cells 5 to 6
      signs = "⠼"
      for (at = 1; at <= length(word[1]); at++) signs = signs digit[substr(word[1], at, 1) + 1]
      cells = word[11] - word[9] + 1
      if (substr(line[word[5], word[7]], 3 * word[9] - 2, 3 * cells) == signs) found++
    }
    exit found != 1600
  }' numbered.out

# A route from the top left to every room. Each takes a step for each row and each column on the way.
sed '2s/$/ Way in/' plan > visited
set --
for row in $(seq 0 39); do
  for column in $(seq 0 39); do set -- "$@" --to "Room $row-$column"; done
done
"$PROGRAM" visited --from 'Way in' "$@" > routes.out
[ "$(grep -c '^Room .* is here: map ' routes.out)" = 1600 ]
[ "$(grep -c '^Follow the ' routes.out)" = $((1600 * 39)) ]

# The longest route that 1,600 rooms can have goes through them all.
awk 'BEGIN {
  for (at = 0; at < 1600; at++) {
    print "room", 2 * at, 0, 2 * at + 2, 2, "Room", at
    print "door", 2 * at, 0.5, 2 * at, 1.5, "Door", at
  }
}' > row
"$PROGRAM" row --from 'Door 0' --to 'Room 1599' > row.out
[ "$(grep -c '^Follow the left wall, pass 0 doorways, ' row.out)" = 1599 ]

# A corridor with 1,600 doors across it, where every room shares its number with a stair. Each name
# has its own letters, and each door has a post under the top wall.
awk 'BEGIN {
  print "room -2 0 3200 2"
  for (at = 0; at < 1600; at++) {
    print "door", 2 * at, 0, 2 * at, 2
    print "label", 2 * at + 1, 1, (at % 2 ? "Room" : "Stair"), int(at / 2)
  }
}' > corridor
"$PROGRAM" corridor --numbers --gap 1 > corridor.out
[ "$(sed -n 's/^\([a-z][a-z][a-z]\): .*/\1/p' corridor.out | sort -u | wc -l)" = 1600 ]
LC_ALL=C awk 'BEGIN { RS = "\f"; FS = "\n" }
  { for (i = 1; i <= NF; i++) line[NR - 1, i] = $i }
  END {
    for (i = 1; (0, i) in line; i++) {
      if (line[0, i] !~ /^Doorway: /) continue
      split(line[0, i], word, /[:,. ]+/)  # Doorway map 1 lines 3 to 5 cell 7
      cell = substr(line[word[3], word[5]], 3 * word[9] - 2, 3)
      if (cell == "⠋" || cell == "⠙") found++
    }
    exit found != 1600
  }' corridor.out

# A hall round a row of 1,600 booths that runs corner to corner, and one more at its middle. They cut
# its floor into ten million pieces, and the name has to be drawn in the largest, at the top right.
awk 'BEGIN {
  for (at = 2; at < 4800; at += 3) print "room", at, at, at + 1, at + 1
  print "room 2404 2400 2406 2402"
}' > booths
{ echo 'room 0 0 4810 4802 Hall'; cat booths; } > named
{ echo 'room 0 0 4810 4802'; echo 'label 4805 1 Hall'; cat booths; } > labeled
"$PROGRAM" named > named.out
"$PROGRAM" labeled > labeled.out
cmp named.out labeled.out
