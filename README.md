# touchplan

Compresses a right-angled floor plan onto braille dots, so that a reader can explore a building
before visiting. Simple shrinking closes doors and merges walls, so touchplan moves each wall just
far enough to keep every doorway, gap and label wide enough to feel. A plan that can't fit gets more
pages.

## Running it

    stet release -o out/touchplan
    out/touchplan examples/hut.plan --cells 20 --lines 9
    out/touchplan examples/clinic.plan --brf > out/clinic.brf

It prints a text key, and then each map in Unicode braille after a form feed:

```
Hut
1 map, 2 doorways. Not to scale.
Raised lines are walls. Doorways are breaks in them.
Count lines from the map's heading, which is line 1.

Labels
br: Bunk room, line 6, cells 6 to 7.
ki: Kitchen, line 6, cells 16 to 17.

Doorways
Doorway: lines 5 to 7, cell 13.
Way in: line 9, cells 4 to 7.

⠍⠁⠏⠀⠼⠁⠀⠕⠋⠀⠼⠁

⠏⠉⠉⠉⠉⠉⠉⠉⠉⠉⠉⠉⠹⠉⠉⠉⠉⠉⠉⠇
⠇⠀⠀⠀⠀⠀⠀⠀⠀⠀⠀⠀⠸⠀⠀⠀⠀⠀⠀⠇
⠇⠀⠀⠀⠀⠀⠀⠀⠀⠀⠀⠀⠈⠀⠀⠀⠀⠀⠀⠇
⠇⠀⠀⠀⠀⠃⠗⠀⠀⠀⠀⠀⠀⠀⠀⠅⠊⠀⠀⠇
⠇⠀⠀⠀⠀⠀⠀⠀⠀⠀⠀⠀⠰⠀⠀⠀⠀⠀⠀⠇
⠇⠀⠀⠀⠀⠀⠀⠀⠀⠀⠀⠀⠸⠀⠀⠀⠀⠀⠀⠇
⠓⠒⠒⠂⠀⠀⠒⠒⠒⠒⠒⠒⠚⠒⠒⠒⠒⠒⠒⠃
```

| Option | Default | Meaning |
|-|-|-|
| `--cells N` | 40 | Cells on a line of the page |
| `--lines N` | 25 | Lines on the page, of which a map's heading takes two |
| `--gap N` | 2 | Fewest blank dots between separate walls, and around a label |
| `--door N` | 3 | Fewest blank dots in a doorway, which is never narrower than a gap |
| `--brf` | | Write a Braille Ready File for an embosser, with the key in uncontracted UEB |

With no file, it reads standard input. It exits with 1 for a mistake in the plan, 2 for a wrong
option or a file that can't be read, and 3 if the output couldn't be written.

## Writing a plan

The map above comes from this file:

```
title Hut
room 0 0 4 3 Bunk room
room 4 0 6 3 Kitchen
door 4 1 4 2
door 1 3 2 3 Way in
```

| Line | Meaning |
|-|-|
| `title NAME` | The key's first line |
| `wall X Y X Y [X Y]...` | A wall from point to point, straight across or straight down |
| `room X Y X Y [NAME]` | Four walls, given two opposite corners, with any name as a label on its own floor |
| `door X Y X Y [NAME]` | A doorway, cut out of any wall along it. Both of its ends have to be on a wall |
| `label X Y NAME` | A short label at that point, which the key explains |
| `# ...` | A comment, on a line of its own |

X grows to the right and Y downward, in any unit, with up to three decimals. Walls have no
thickness, so give their center lines.

### Rooms within rooms

A room's *inner rooms* are the other `room` lines, named or not and anywhere in the file, that lie
wholly within it. They may share its walls, but one with the very same corners doesn't count.

A room's name goes at its middle, unless that's inside an inner room or on its edge. Then every
inner room's sides are extended to cut the room into rectangles, and the name goes to the middle of
the largest that's outside all inner rooms. A tie goes to the highest, and then the leftmost. From
there on, the name is treated just like a `label` at that point. Here it goes to 23 3.5:

```
room 0 0 30 20 Open office
room 11 7 16 13 Lifts
```

A named room that its inner rooms fill is refused, because it has no floor of its own.

Spaces that are enclosed by `wall` lines, and rooms that only partly overlap, aren't inner rooms, so
a name can land in one. There, leave the room unnamed and use `label`, which never moves.

## What's proved, and what's tested

**Proved** of the dots that the layout gives to each wall, doorway and label, for every building,
gap and scale (src/promises.stet):

- Walls that meet still meet.
- Walls, doorways and labels that don't meet have at least the chosen gap between them, even corner
  to corner.
- The ends of walls and doorways keep exactly their order, across and down. No label ends up wholly
  on the wrong side of anything.
- Every doorway is at least the chosen width, and no wall moves into it.
- Every label is on whole cells of one line.

**Proved** of the point that's chosen for a room's name, for every set of rooms:

- It's never outside that room, and never inside one of its inner rooms. If no room's corner has
  more than two decimals, it's never on their walls either.
- A room is found to have no floor only if its inner rooms cover all of it.

Also proved: the page breaks along each axis skip no cell, leave no page with more cells than it has
room for, and leave whole on some page each stretch that they're asked to keep and that a page can
hold. No line of the key in a BRF file is too long.

**Only tested:** everything before and after those steps. That's reading the plan and collecting its
rooms, which piece of floor a name takes, refusing a label that's on a wall, joining walls and
cutting doorways out of them, asking the page breaks to keep each doorway and label, leaving out
blank pages, raising the dots, choosing labels, and the key. One test reads the finished pages of
generated buildings as a person would. It joins the maps as the key says, reads each label, measures
each doorway, and checks that a finger can slide between just the rooms that really connect. Another
checks that a name's dots are clear of generated inner rooms. A script draws a building of 1,600
rooms and a hall with 1,600 inner rooms, which take about a second each.

The output hasn't been tried on an embosser, or by a braille reader.
