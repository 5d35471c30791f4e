# Reviews

## 2027-01-07, of a900d9e: no bug found

### What I tried
- About 95,000 random plans through the built program, on pages from 12 by 5 to 40 by 25. A separate
  checker read each label and whole doorway off the dots where the key puts it, flooded the plan to
  check the sides, and compared the BRF maps with the text ones. It walked about 160,000 routes by
  their words, and checked that none with fewer doorways exists.
- On a quarter of those plans, output without `--numbers` was the same as the build's before that
  option. On 500 others, one-digit numbers moved nothing.
- Numbers with leading zeros, equal numbers, numbers that just fit a line or just don't, 575 to 577
  lettered names, odd spaces and scripts in names, odd and extreme coordinates, an empty plan, a
  folder, a full disk, and the output piped back in.
- Size: a hotel of 2,000 bedrooms and a block of 1,600 rooms take about 2 s each. A block of 10,000
  rooms takes 90 s, but that's no real floor.

### For the owner to decide
README.md or NOTES.md allows each of these, or can be read to, but a reader could be hurt. The worst
is first. A `/` separates the lines of a plan.

1. **A wall that stops just short joins two spaces, and a route goes through the crack.** Take
   `room 0 0 4 4 / wall 2 0 2 3.99 / label 1 2 Lobby / label 3 2 Office / door 0 1 0 2 In`, with
   `--from In --to Office`. The route is "Go through to Lobby. Office is here", though the only way
   is a gap of 0.01. Nothing warns the plan's author.
2. **A room's name can land in another space, and sides and routes then follow it.** Take
   `room 0 0 10 10 Hall / wall 4 4 6 4 6 6 4 6 4 4 / door 4 10 6 10 In / door 4.5 6 5.5 6 Lift door`,
   with `--from In --to Hall`. The hall is "an unnamed space", and the route ends in the lift. With
   `room 0 0 10 10 Hall / room 4 4 14 8 Shop / door 1 10 2 10 In`, it says "there's no route to
   Hall", though In opens into it. You settled this limit earlier, and this is what it does to routes.
3. **A comment after a name can change the room's number.** With `--numbers`,
   `room 0 0 4 4 Room 7 # was 12` is labeled 12. Comments need a line of their own, so this one is
   taken as part of the name, with no warning.
4. **A BRF key can turn one long number into two.** With `--numbers --brf --cells 12`, the name
   `Room 1234567890` reads as Room 123456789 and then, on the next line, the number 0. The map has
   it whole.
5. **Doors that are a little out of line can multiply the pages.** A block of 10 by 10 rooms, each 4
   by 3 with two doors, takes 4 maps. With each room's doors slid along by up to 0.99, it takes 16.
6. **A map can be blank, and have no doorway listed on it.** Take
   `wall 0 0 0 4 / wall 16 0 16 4 / door 0 2 16 2 / door 16 2 16 3` and `label X 0 A` for X = 1, 3,
   ... 15, with `--cells 12 --lines 5`. Map 5 has no dot under its heading. NOTES.md says that a page
   with nothing on it is left out. This one repeats a line of the long doorway's opening, which the
   key lists on maps 1 to 3. I only saw it on pages smaller than the default.
