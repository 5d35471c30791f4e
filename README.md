# touchplan

touchplan turns a right-angled floor plan into braille pages, so that a blind or deafblind reader
can explore a building by touch before visiting. Simple shrinking would close doors and merge walls,
so touchplan moves each wall just far enough to keep every doorway, gap and label wide enough to
feel. A plan that can't fit on one page gets more.

## From a plan to its pages

A plan is a text file. This one, examples/hut.plan, has two rooms with a door between them and a way
in. Each room is given by two opposite corners, and each door by its two ends.

```
title Hut
room 0 0 4 3 Bunk room
room 4 0 6 3 Kitchen
door 4 1 4 2
door 1 3 2 3 Way in
```

Build the program once, and then draw the hut on a small page:

    stet release -o out/touchplan
    out/touchplan examples/hut.plan --cells 20 --lines 9

It prints a key in ordinary text, and then each map in Unicode braille. A form feed starts each map,
and is shown here as an empty line.

```
Hut
1 map, 2 doorways. Not to scale.
Raised lines are walls. Doorways are breaks in them.
Count lines from the map's heading, which is line 1.

Labels
br: Bunk room, line 6, cells 6 to 7.
ki: Kitchen, line 6, cells 16 to 17.

Doorways
Doorway: lines 5 to 7, cell 13. Left: Bunk room. Right: Kitchen.
Way in: line 9, cells 4 to 7. Above: Bunk room. Below: outside.

⠍⠁⠏⠀⠼⠁⠀⠕⠋⠀⠼⠁

⠏⠉⠉⠉⠉⠉⠉⠉⠉⠉⠉⠉⠹⠉⠉⠉⠉⠉⠉⠇
⠇⠀⠀⠀⠀⠀⠀⠀⠀⠀⠀⠀⠸⠀⠀⠀⠀⠀⠀⠇
⠇⠀⠀⠀⠀⠀⠀⠀⠀⠀⠀⠀⠈⠀⠀⠀⠀⠀⠀⠇
⠇⠀⠀⠀⠀⠃⠗⠀⠀⠀⠀⠀⠀⠀⠀⠅⠊⠀⠀⠇
⠇⠀⠀⠀⠀⠀⠀⠀⠀⠀⠀⠀⠰⠀⠀⠀⠀⠀⠀⠇
⠇⠀⠀⠀⠀⠀⠀⠀⠀⠀⠀⠀⠸⠀⠀⠀⠀⠀⠀⠇
⠓⠒⠒⠂⠀⠀⠒⠒⠒⠒⠒⠒⠚⠒⠒⠒⠒⠒⠒⠃
```

For an embosser, add `--brf`. That writes a Braille Ready File, with the key in braille too:

    out/touchplan examples/hut.plan --brf > out/hut.brf

## Writing a plan

Each line of a plan is one of these:

| Line | Meaning |
|-|-|
| `title NAME` | The key's first line |
| `wall X Y X Y [X Y]...` | A wall from point to point, straight across or straight down |
| `room X Y X Y [NAME]` | Four walls, given two opposite corners, with any name as a label on its own floor |
| `door X Y X Y [NAME]` | A doorway, cut out of any wall along it. Both of its ends have to be on a wall, and it may not cross another |
| `label X Y NAME` | A short label at that point, which the key explains |
| `# ...` | A comment, on a line of its own |

X grows to the right and Y downward, in any unit, with up to three decimals. Walls have no
thickness, so give their center lines.

A plan is refused if it has no walls, if two doors overlap or cross, if a door lacks a wall at
either end, if a wall runs into the middle of a door, or if a label is on a wall, a door or another
label.

### Rooms within rooms

A room's *inner rooms* are the other `room` lines, named or not and anywhere in the file, that lie
wholly within it. They may share its walls, but one with the very same corners doesn't count.

A room's name goes at its middle, unless that's inside an inner room or on its edge. Then every
inner room's sides are extended to cut the room into rectangles, and the name goes to the middle of
the largest that's outside all inner rooms. A tie goes to the highest, and then the leftmost. From
there on, the name is treated just like a `label` at that point. Here it goes to 23 3.5:

```
room 0 0 30 20 Open office
room 11 7 16 13 Lifts
```

A named room that its inner rooms fill is refused, because it has no floor of its own.

## Options

| Option | Default | Meaning |
|-|-|-|
| `--cells N` | 40 | Cells on a line of the page |
| `--lines N` | 25 | Lines on the page, of which a map's heading takes two |
| `--gap N` | 2 | Fewest blank dots between separate walls, and around a label |
| `--door N` | 3 | Fewest blank dots in a doorway, which is never narrower than a gap |
| `--numbers` | | Label a room by the number that ends its name, in place of letters |
| `--brf` | | Write a Braille Ready File for an embosser, with the key in uncontracted UEB |
| `--from NAME` | | The doorway that routes start at |
| `--to NAME` | | A room or a label to give a route to. It may be repeated |

With no file, it reads standard input. It exits with 1 for a mistake in the plan, 2 for a wrong
option or a file that can't be read, and 3 if the output couldn't be written. A closed pipe, as with
`| head`, ends it quietly with 141.

## Labels

Each name appears on the map as a short label, which the key explains. A label has two letters, or
three if two would run out, and stands for just one name. If a name is just the letters of a
possible label, ignoring case, spaces and full stops, that label is kept for it, or for the earliest
of several such names. So WC or W.C. is wc, wherever it is in the file. Other names choose from
what's left, in the file's order.

Even with `--gap 1`, a label has a whole blank cell to its left and right, so that a wall on its
line can't be read as one of its letters. Every other gap may still be one dot.

### Room numbers

With `--numbers`, a room has the number that's on its door. A name's number is its last word, if
that's only the digits 0 to 9. So "Room 101" and "101" have one, and "Room 2B", "Bay 1.5" and
"Level 2 lobby" don't. That goes for `room` and `label` lines alike. This is examples/school.plan:

```
room 0 0 4 3 Room 101
room 4 0 8 3 Room 9
room 8 0 12 3 Art
door 1 3 2 3
```

    out/touchplan examples/school.plan --numbers --cells 26 --lines 9

The key lists numbers first, from the lowest, and then letters. The map has the number sign and then
the digits as written:

```
Labels
9: Room 9, line 5, cells 12 to 13.
101: Room 101, line 5, cells 3 to 6.
ar: Art, line 5, cells 21 to 22.

⠍⠁⠏⠀⠼⠁⠀⠕⠋⠀⠼⠁

⠏⠉⠉⠉⠉⠉⠉⠉⠏⠉⠉⠉⠉⠉⠉⠉⠹⠉⠉⠉⠉⠉⠉⠉⠉⠇
⠇⠀⠀⠀⠀⠀⠀⠀⠇⠀⠀⠀⠀⠀⠀⠀⠸⠀⠀⠀⠀⠀⠀⠀⠀⠇
⠇⠀⠼⠁⠚⠁⠀⠀⠇⠀⠀⠼⠊⠀⠀⠀⠸⠀⠀⠀⠁⠗⠀⠀⠀⠇
⠇⠀⠀⠀⠀⠀⠀⠀⠇⠀⠀⠀⠀⠀⠀⠀⠸⠀⠀⠀⠀⠀⠀⠀⠀⠇
⠓⠒⠂⠀⠒⠒⠒⠒⠓⠒⠒⠒⠒⠒⠒⠒⠚⠒⠒⠒⠒⠒⠒⠒⠒⠃
```

Other names get letters. So do different names whose numbers have the same digits, such as Room 1
and Stair 1, and a name whose number, with its sign, is longer than a line of the page. Those choose
their letters last, in the file's order. A name that's used twice keeps its number, 7 and 07 are
different, and doorways' names don't count.

Longer labels can take more pages. Sides, routes and `--to` still use whole names.

## Posts

A doorway that has a wall at right angles to it at both ends, such as a door across a corridor, is
no break in a wall. So it gets *posts*: one more raised dot just inside each end. It's drawn wide
enough to have the chosen width blank between them, and the key gives its place from wall to wall.
This is examples/corridor.plan, and its map:

```
room 0 0 20 1
door 10 0 10 1 Fire door
```

    out/touchplan examples/corridor.plan --cells 12

```
⠍⠁⠏⠀⠼⠁⠀⠕⠋⠀⠼⠁

⠏⠉⠉⠉⠉⠉⠋⠉⠉⠉⠉⠹
⠇⠀⠀⠀⠀⠀⠄⠀⠀⠀⠀⠸
⠉⠉⠉⠉⠉⠉⠉⠉⠉⠉⠉⠉
```

## Sides and routes

With every doorway shut, the walls divide the plan into *spaces*. Touching at a corner doesn't join
them. A doorway's entry ends with its two sides. One that isn't enclosed is "outside". Any other
takes the nearest room's name in its space, or else the nearest `label` there, or else is "an
unnamed space". Distance is across plus down from the doorway's middle, and the earlier line wins a
tie.

Each `--to` adds a route at the end of the key. This one is through examples/clinic.plan:

    out/touchplan examples/clinic.plan --from "Main entrance" --to Doctor

```
Route from Main entrance to Doctor
Go through to Waiting room.
Follow the left wall, pass 2 doorways, and go through to Doctor: line 10, cells 7 to 9.
Doctor is here: line 6, cells 5 to 6.
```

- If the key calls both sides of the first doorway by the same words, the first step gives the way,
  as in "Go through to Corridor, toward the map's left." The others are right, top and bottom.
- After that, left and right are the walker's. Having come through a doorway, turn that way and keep
  that hand on the wall, round every corner and loose end. Treat doorways as shut, and count one
  each time that the hand passes it. If no wall leads to the next doorway, the step says "Cross open
  floor".
- A route starts through its doorway in either direction. It ends on entering any space that holds
  the name, and gives the place of the earliest such label there. It may end outside, but never
  passes through outside.
- It has the fewest doorways, then the fewest crossings of open floor, and then the least wall to
  follow. On a tie, it takes the first differing doorway that's earlier in the key, and then the
  left wall.

Names have to match exactly. It exits with 2 if either option comes without the other, if `--from`
doesn't name exactly one doorway, or if a `--to` names nothing. Otherwise it exits with 1 if the
start has the same space on both sides, or a destination has no route. No pages are printed then.

## Limits

- **A wall that stops just short leaves a crack.** Walls meet only if their coordinates match
  exactly, so even a gap of 0.001 is drawn as a gap. It joins two spaces, and a route may go through
  it, with no warning.
- **A room's name can land in another space.** A space that `wall` lines enclose isn't an inner
  room, and nor is a room that only partly overlaps, so a name can land in either. Sides and routes
  follow it there. To avoid that, leave the room unnamed and use `label`, which never moves.
- **A comment after a name is part of that name,** and so is a zero-width space. Either can change
  the room's number, so `Room 7 # was 12` is labeled 12. Give a comment a line of its own.
- **Doors that are a little out of line can cost many pages.** A wall or a door's end that's left of
  or above another stays so by at least one dot, however nearly in line they are. Where you can,
  give such doors the same coordinates.
- **Routes know nothing of private rooms, locked doors, stairs or other floors.** A route may use
  any doorway in the plan.
- **`--brf` refuses a name that it can't spell,** such as one with ß. It knows ASCII, English curly
  quotes, typographic hyphens and dashes, and the common accents.
- **A door that ends on the lone dot between two other doors gets no posts.** Doors side by side
  have one raised dot between them, and that doesn't count as a wall at right angles. Only the key
  says that a third door ends there.
- **The output hasn't been tried on an embosser, or by a braille reader.**

## What is proved, and what is only tested

The proofs run from the words of a plan file to the braille cells of each map, for every plan and
every choice of options. `stet prove` checks them, and `stet test --scripts` runs the tests. Three
things that a reader always relies on are only tested:

- The command finishes, and never crashes.
- The key tells the truth. No proof covers its words, such as a room's number, the place of a label
  or a doorway, or how the maps join.
- Each letter, each digit and the number sign has the right dots. The proofs and the code look those
  up in the same table.

### What is proved

These are proved of the building that's drawn (src/file_promises.stet, src/plan_promises.stet):

- Every `wall`, `room`, `door` and `label` line is read, at the coordinates that it gives, and
  nothing else is added.
- The walls are exactly those that were written, with each door cut out. Even a gap of 0.001 stays a
  gap. Every doorway and label is kept.
- A plan is refused if a doorway is blocked, overlaps or crosses another, or lacks a wall at either
  end, or if a label touches anything.
- A plan with none of those faults gets its maps, so long as it has a wall, its lines can be read,
  and each named room has floor of its own. `--brf` may still refuse a name that it can't spell.

These are proved of the point that's chosen for a room's name (src/promises.stet):

- It's never outside that room, and never inside one of its inner rooms. If no room's corner has
  more than two decimals, it's never on their walls either.
- A room is found to have no floor only if its inner rooms cover all of it.

These are proved of the dots that each wall, doorway and label gets (src/promises.stet,
src/page_promises.stet):

- Walls that meet still meet.
- Walls, doorways and labels that don't meet have at least the chosen gap between them, even corner
  to corner. A label also has a whole blank cell between it and anything else on its line.
- The ends of walls and doorways keep exactly their order, across and down.
- A label's middle never passes one of those ends, or another label's middle. It stays in line with
  any that's straight above or below it, or within one dot if labels of odd and even lengths are in
  that line.
- Every doorway has a wall's dot at each end. It has a post inside each just if a wall at right
  angles meets both ends. The rest of it is blank, and is at least the chosen width.
- Every label is on whole cells of one line. A name always has the same label, and no other name has
  that label, whether it's letters or a number.
- A label's dots are inside every room that its point is in, and outside every other room. So a
  room's name is drawn in that room, and clear of its inner rooms.

These are proved of the finished maps (src/page_promises.stet):

- Every dot of every wall and doorway is on some map, even when blank pages are left out.
- Every label is whole on some map. So is every doorway, with both of its ends, unless it's drawn
  too long for one map. Spreading a plan out to fill its pages never makes a doorway too long. That
  doorways are kept short before that is only tested.
- On each map, a whole label's cells are its letters or its number, and any other dot is raised just
  where a wall or a post is.
- A number on a map is the number sign and then every digit of its own name's last word. Any other
  label is only letters.
- With `--numbers`, every name that has a number is labeled by it, just if a line can hold it and
  no other name has it. Without the option, none is.
- No map has more lines than the page, or a line that's too long, and nor has any page of the key in
  a BRF file. That proof assumes fewer than ten million maps, since a longer number wouldn't fit in
  a heading of 12 cells.

These are proved of sides and routes (src/route_promises.stet), given the space that was found for
each label and each side of a doorway. Finding those spaces is only tested.

- A side is "outside" if its space is. Otherwise it's named after a label in its own space, and is
  "an unnamed space" if that has none.
- A route starts through the one doorway of that name, and leaves each space by one of that space's
  own doorways. It never passes through outside, and ends in a space that holds the name.
- No route has fewer doorways, and a destination is refused for having no route only if it has none.

### What else is only tested

- Tests check which space each label and side is in, and which of a space's labels names a side or
  ends a route.
- They check which way a first step says to go, which hand a step uses, how many doorways it passes,
  and when it crosses open floor. They also cover the choice among routes with equally few doorways,
  and every other refusal of `--from` and `--to`.
- They check that a file is split into lines and words, that names and the title are read, that just
  the malformed lines are refused, and how each refusal is worded. The proofs and the code read a
  decimal with the same library call.
- They check which piece of floor a name takes, and which letters stand for it. That includes
  keeping a label for the name that spells it, and the order that names choose in.
- They check that a number of one digit takes the same room as two letters.
- They check how few pages a plan takes and how near to scale it is, that blank pages are left out,
  and that two dots of wall are kept beside a doorway.
- They check the maps' headings, the key's order, its spelling in braille, and where a BRF key's
  lines break.
- They check that the options are passed on, and that every map is printed, as Unicode or as Braille
  ASCII.

Most tests are beside the module that they try, and the helpers that they share are in src/helpers.
These ones try the whole program:

- src/exploring.tests reads the printed pages as a person would, and joins the maps as the key says.
  It slides a finger round generated blocks of rooms, and checks that it gets between just those
  that connect.
- src/measuring.tests reads the pages of ragged plans in the same way, with loose walls, rooms
  within rooms, overlapping maps and blank pages left out. It measures every gap, doorway and label
  and the order of the walls on the dots, with letters and with numbers of 1 to 13 digits.
- src/visiting.tests draws buildings on squared paper, floods them to find their spaces, and has a
  walker feel along the walls and try every way from each doorway to each name. The key has to give
  the same sides and the same routes, word for word, and each first step has to leave just one way
  to go.
- src/posts.tests feels along every doorway of such buildings for its posts.
- test/large.sh draws a building of 1,600 rooms, with a route to each and with their numbers, a
  corridor with 1,600 doors across it, and a hall with 1,600 inner rooms. Each takes a second or
  two.
