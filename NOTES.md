# Notes

## Open questions
- **Should a name keep out of a space that isn't an inner room?** Today it doesn't, and nothing warns
  of it. With `room 0 0 10 10 Hall` and `room 4 4 6 10.1 Stairs`, which juts out by 0.1, Hall is
  drawn inside the stairs. The same goes for a space that `wall` lines enclose. The name could avoid
  those too, or the plan could be refused.
- **Which comes first, scale or the wall beside a very wide doorway?** Today scale does. Spreading can
  stretch a doorway until it fills its page, with a post that's one dot at the edge, though a
  tighter layout has room for wall beyond it. Nine rooms `room 0 0 1 1 A` to `room 8 0 9 1 I`, above
  `room 0 1 200 30 Hangar` with `door 5.5 30 195 30`, do that on ordinary paper. Keeping the wall
  would put some plans further from scale, and could cost a page.
- **Is a doorway one "that a page can hold" (rule 6) if it would fit only in some other layout?** We
  say no: it's measured in whole cells, as the tightest layout draws it. With `--lines 5 --door 5`,
  one label beside a doorway can stretch it over four lines of a three-line map, though a layout that
  began it on a fresh line would fit. It stays open, and the key names both maps.
- **Where does the name of `room 0 0 30 20` go, with only `room 11 7 16 13` inside it?** The ticket
  on inner rooms says 5.5 3.5, but its rule gives 23 3.5, since 14 by 7 is larger than 11 by 7. We
  follow the rule, as all of its cases do. It gives 5.5 3.5 with the first case's `room 16 7 20 13`.
- **What if a name's piece of floor is only 0.001 wide or deep?** Its true middle needs a fourth
  decimal. We round toward 0, as for any room's middle, which puts the name on the piece's edge. If
  a wall is there, the plan is refused for a label on a wall, and not for having no floor. A crack
  of 0.01 between inner rooms does take the name, and is widened until it feels like a room.

## Rules that must always hold
1. Walls that meet in the building meet under my finger.
2. Walls that don't meet have at least the number of blank dots that I chose between them, even
   corner to corner.
3. What's left of or above something else in the building is never right of or below it on the page.
4. Every doorway is open, and at least as wide as I chose.
5. I can read every label: it's on whole cells, clear of everything else, in its own room, and in
   the key.
6. More pages lose me nothing. Every wall is on them, and every doorway that a page can hold is whole
   on one, with both of its sides.
7. No page is wider or longer than my paper.
8. A room's name is inside that room, and never inside a room within it.
9. A named room that has floor of its own is never refused for having none.

## Other rules
- A line of a plan ends at LF, CR LF, CR or any other of Unicode's line breaks, such as a form feed.
- Walls along one line that touch or overlap count as one wall. Walls meet only if their coordinates
  match exactly, so a gap of 0.001 is drawn as a gap.
- A wall that's left of or above another stays so by at least one dot, even if they're nearly in
  line. That can cost a page.
- A doorway that's wider than a page runs on over the page's edge, and the key says so. That happens
  when the ends of walls and the labels alongside it take more room than a page has. The key follows
  it along one row or column of maps, and skips any map that only repeats one of its ends.
- A room with no floor of its own is reported after any line that can't be read, and before any
  mistake in where a door or a label is.
- A doorway's two ends stay raised, so doors side by side have a post between them.
- A plan is refused if it has no walls, if two doors overlap, if a wall runs into the middle of a
  door, or if a label is on a wall, a door or another label.
- Coordinates are within a trillion of 0. A page has 12 to 1,000 cells and 5 to 1,000 lines, and has
  to have room for one doorway of the chosen width.
- A plan is spread out, as near to scale as it can be, to fill the pages that it needs, and never
  gets more pages for that. The number of pages is small, but isn't always the least possible.
- Pages meet edge to edge, and end early to avoid cutting a doorway or a label. If that earlier cut
  would split another, they overlap, and the key says by how much.
- Where there's room, the map that the key names for a doorway has two more dots of wall beyond each
  of its ends.
- A page with nothing on it is left out. Maps are numbered in reading order.
- A label has two letters, taken from its name where they can be, or three if there are more than
  576 names. One of them is from k to z, so that it doesn't feel like a wall. The same name always
  has the same label.
- A doorway's name is only in the key, which lists every doorway once, from the top down.
- Only a BRF file's key is wrapped to the page. It breaks between words, or inside one that's too
  long for its line, and never puts a space in a word. It never breaks inside one character's sign,
  or a number that fits on a line. A longer number has a new number sign on each line.
- `--brf` refuses a name that it can't spell: it knows ASCII, English curly quotes, typographic
  hyphens and dashes, and the common accents. A single quote is spelled as an apostrophe.
