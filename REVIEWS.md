# Reviews

The owner has decided every gap below. The second review's gaps 1 to 4 are fixed, and the rest are
settled as the program works.

## 2027-01-07, of a900d9e: no bug found

### What I tried
- About 95,000 random plans through the built program, on pages from 12 by 5 to 40 by 25. A separate
  checker read each label and whole doorway off the dots where the key puts it, flooded the plan to
  check the sides, and compared the BRF maps with the text ones. It walked about 160,000 routes by
  their words, and checked that none with fewer doorways exists.
- On a quarter of those plans, output without `--numbers` was the same as the build's before that
  option. On 500 others, one-digit numbers moved nothing.
- Numbers with leading zeros, equal numbers, numbers that just fit a line or just don't, 575 to 577
  lettered names, odd spaces and scripts in names, odd and extreme coordinates, an empty plan, a
  folder, a full disk, and the output piped back in.
- Size: a hotel of 2,000 bedrooms and a block of 1,600 rooms take about 2 s each. A block of 10,000
  rooms takes 90 s, but that's no real floor.

### For the owner to decide
README.md or NOTES.md allows each of these, or can be read to, but a reader could be hurt. The worst
is first. A `/` separates the lines of a plan.

1. **A wall that stops just short joins two spaces, and a route goes through the crack.** Take
   `room 0 0 4 4 / wall 2 0 2 3.99 / label 1 2 Lobby / label 3 2 Office / door 0 1 0 2 In`, with
   `--from In --to Office`. The route is "Go through to Lobby. Office is here", though the only way
   is a gap of 0.01. Nothing warns the plan's author.
2. **A room's name can land in another space, and sides and routes then follow it.** Take
   `room 0 0 10 10 Hall / wall 4 4 6 4 6 6 4 6 4 4 / door 4 10 6 10 In / door 4.5 6 5.5 6 Lift door`,
   with `--from In --to Hall`. The hall is "an unnamed space", and the route ends in the lift. With
   `room 0 0 10 10 Hall / room 4 4 14 8 Shop / door 1 10 2 10 In`, it says "there's no route to
   Hall", though In opens into it. You settled this limit earlier, and this is what it does to routes.
3. **A comment after a name can change the room's number.** With `--numbers`,
   `room 0 0 4 4 Room 7 # was 12` is labeled 12. Comments need a line of their own, so this one is
   taken as part of the name, with no warning.
4. **A BRF key can turn one long number into two.** With `--numbers --brf --cells 12`, the name
   `Room 1234567890` reads as Room 123456789 and then, on the next line, the number 0. The map has
   it whole.
5. **Doors that are a little out of line can multiply the pages.** A block of 10 by 10 rooms, each 4
   by 3 with two doors, takes 4 maps. With each room's doors slid along by up to 0.99, it takes 16.
6. **A map can be blank, and have no doorway listed on it.** Take
   `wall 0 0 0 4 / wall 16 0 16 4 / door 0 2 16 2 / door 16 2 16 3` and `label X 0 A` for X = 1, 3,
   ... 15, with `--cells 12 --lines 5`. Map 5 has no dot under its heading. NOTES.md says that a page
   with nothing on it is left out. This one repeats a line of the long doorway's opening, which the
   key lists on maps 1 to 3. I only saw it on pages smaller than the default.

## 2027-01-07, of d523ff4: no bug found
This second review looked where the one above didn't.

### What I tried
- About 19,000 random floors with `--gap` up to 12 and `--door` up to 30, on pages up to 70 by 45. A
  separate reader turned each BRF key back into print, with symbols, accents and broken words in its
  names, and compared that with the text key. It also checked that maps join and overlap as the key
  says, and that a doorway has its width, and room for two more dots of wall beyond each end.
- 6,000 floors of 2 to 50 rooms on ordinary paper, for pages and scale. None had a blank map or a
  sliver of one, and none took more maps on larger paper or with a smaller gap.
- 10,000 plans of rooms within rooms, against the same plans with a `label` at the point that
  README.md's rule gives.
- Odd options and values, names that look like options, a terminal, named pipes, closed streams, a
  limit on file size, and a reader or a writer that stalls for two minutes.
- Other large shapes: 1,600 uneven rooms, 400 rooms one inside another, a wall with 10,000 corners,
  5,000 labels, a route through halls with 4,500 doors, a name of 200,000 letters, and pages of
  1,000 by 1,000. None took over 4 s.

### For the owner to decide
The tickets, README.md or NOTES.md allow each of these, or can be read to, but a reader could be
hurt. The worst is first. A `/` separates the lines of a plan.

1. **A route doesn't say which way to start, if both sides of its doorway have the same name.** Take
   `room 0 0 10 2 Corridor / room 10 0 20 2 Corridor / room 2 2 8 6 Office /
   room 12 -4 18 0 Boiler room / door 10 0.5 10 1.5 Fire door / door 4 2 5 2 / door 14 0 15 0`, with
   `--from "Fire door" --to Office --to "Boiler room"`. The two routes go opposite ways, yet both say
   "Go through to Corridor. Follow the left wall, pass 0 doorways". So a reader who wants the office
   can follow the words into the boiler room. Only the next doorway's place on the map shows the way.
   This is the nearest to a bug, because of rule 10 in NOTES.md, but the words are just those that
   the ticket on routes asked for.
2. **A door that's as wide as its corridor can't be felt.** `room 0 0 20 2 / door 10 0 10 2 Fire door`
   gives the same map, dot for dot, as the room with no door. The key lists the door, but it also says
   that doorways are breaks in walls, and there's no break. Two rooms whose whole shared wall is a
   door feel like one room too.
3. **With `--gap 1`, a wall can read as a label's first letter.** Take `room 0 0 4 4 Art /
   room 4 0 8 4 Bar / room 8 0 12 4 Lab`, with `--gap 1 --cells 13 --lines 5`. The labels' line is
   ⠇⠁⠗⠀⠇⠃⠗⠀⠇⠇⠁⠀⠇, which is just how "lar lbr lla l" is spelled.
4. **A label can spell another room's whole name.** With `room 0 0 4 4 Wine cellar /
   room 4 0 8 4 WC`, the cellar is wc and the WC is wa. Only the key warns the reader.
5. **Invisible characters in a pasted name change what happens.** With `--numbers`, `Room 101` and
   then a zero-width space (U+200B) is labeled ro, with no warning. A right-to-left mark (U+200F),
   which is common in Hebrew and Arabic, has the plan refused for "a control character", and the
   message doesn't say which.
6. **In a BRF key, a question mark that stands alone reads as an opening quote.** `Room ?` and
   `Room “` are both spelled `,ROOM 8`. UEB puts a grade 1 indicator before such a question mark.
