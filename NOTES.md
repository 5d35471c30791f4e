# Notes

## Open questions
- **Does a door at right angles to a doorway count as a wall, for its posts?** We say no. Only a
  wall that's left standing does. So a door across a corridor gets none if it ends on the one dot
  between two other doors. That dot is raised, but only the key says that a third door ends there.

## Rules that must always hold
1. Walls that meet in the building meet under my finger.
2. Walls that don't meet have at least the number of blank dots that I chose between them, even
   corner to corner.
3. What's left of or above something else in the building is never right of or below it on the page.
4. Every doorway is open, and at least as wide as I chose.
5. I can read every label: it's on whole cells, clear of everything else, in its own room, and in
   the key. A whole blank cell parts it from anything else on its line.
6. More pages lose me nothing. Every wall is on them, and every doorway that a page can hold is whole
   on one, with both of its sides.
7. No page is wider or longer than my paper.
8. A room's name is inside that room, and never inside a room within it.
9. A named room that has floor of its own is never refused for having none.
10. If I follow a route's words in the building, I reach the space that I asked for, and never go
    through a wall.
11. I'm refused for having no route only when there is none, and no other has fewer doorways than
    the one I'm given.
12. A doorway's side is never named after a label in another space.
13. A number under my finger is the very number in that place's name.
14. Without `--numbers`, every page is just as it was before there was such an option, except for
    the way that a route starts, posts, labels that a name spells, and the cells beside a label.
15. A route's words never leave me to guess which way to go through its first doorway.
16. I can feel both ends of every doorway, with the width that I chose blank between them.
17. A label on the map stands for just one name.

## Other rules
- A line of a plan ends at LF, CR LF, CR or any other of Unicode's line breaks, such as a form feed.
- A `#` after a name is part of that name, and so is a zero-width space, so either can change its
  number. A right-to-left mark is refused as a control character.
- Walls along one line that touch or overlap count as one wall. Walls meet only if their coordinates
  match exactly, so a gap of 0.001 is drawn as a gap. It joins two spaces, and a route may go
  through it, with no warning.
- A wall that's left of or above another stays so by at least one dot, even if they're nearly in
  line. That can cost a page.
- A doorway that's wider than a page runs on over the page's edge, and the key says so. That happens
  when the ends of walls and the labels alongside it take more room than a page has. The key follows
  it along one row or column of maps, and skips any map that only repeats one of its ends.
- Whether a page can hold a doorway (rule 6) is measured in whole cells, as the tightest layout
  draws it, even if some other layout would fit it.
- If a name's piece of floor is only 0.001 wide or deep, its middle is rounded toward 0, onto the
  piece's edge. If a wall is there, the plan is refused for a label on a wall. A crack of 0.01
  between inner rooms does take the name, and is widened until it feels like a room.
- A room with no floor of its own is reported after any line that can't be read, and before any
  mistake in where a door or a label is.
- A doorway's two ends stay raised, so doors side by side have a dot between them.
- A plan is refused if it has no walls, if two doors overlap or cross, if a wall runs into the
  middle of a door, or if a label is on a wall, a door or another label.
- Coordinates are within a trillion of 0. A page has 12 to 1,000 cells and 5 to 1,000 lines, and has
  to have room for one doorway of the chosen width. That leaves out posts, so on the smallest pages
  a doorway that has them may run on over the edge.
- A plan is spread out, as near to scale as it can be, to fill the pages that it needs, and never
  gets more pages for that. The number of pages is small, but isn't always the least possible.
- Pages meet edge to edge, and end early to avoid cutting a doorway or a label. If that earlier cut
  would split another, they overlap, and the key says by how much.
- Where there's room, the map that the key names for a doorway has two more dots of wall beyond each
  of its ends. Scale comes first, so spreading can stretch a very wide doorway until an end is one
  dot at the edge.
- A page with nothing on it is left out, but one that a doorway's opening runs over is kept, even if
  it's blank. Maps are numbered in reading order.
- A label has two letters, taken from its name where they can be, or three if more than 576 names
  need letters. One of them is from k to z, so that it doesn't feel like a wall. The same name
  always has the same label.
- A name only keeps a label by spelling it if that label is possible. So AB doesn't, and nor does WC
  when labels have three letters. An accent, a hyphen or any other sign counts as a difference.
- With `--numbers`, a name whose last word is only the digits 0 to 9 is labeled by the number sign
  and those digits, with any leading zeros, unless they're too long or another name's too. Names
  without a number get the letters that they'd have if the numbered names weren't in the plan.
- A name that gets letters in place of its number counts toward the 576.
- The key lists numbers first, from the lowest, and of two that are equal the one with fewer digits.
  Letters follow. Entries with the same label are in the file's order.
- Each label takes only its own cells. So if all have two, `--numbers` moves nothing, unless
  they'd have three letters without it. Then the plan is laid out for two, and its walls may move.
- Labels that are one above another are centered on each other. Whole cells can't center an odd
  number of cells on an even number, so there the odd one is one dot to the right.
- A doorway's name is only in the key, which lists every doorway once, from the top down and then
  from the left. Two that begin at the same corner are in the file's order.
- A courtyard is enclosed, so it isn't "outside", and a route may pass through it.
- If both sides of a route's start hold the name, it goes through to the side that the key gives
  first, above or left.
- Two sides count as having the same words if they're the same in print or in braille, as with a
  straight apostrophe and a curly one. A capital letter tells them apart.
- `--from` and `--to` match a name as the key prints it, with one space between words. An accent
  matches whether it's typed as one character or two. A doorway with no name can't be a start. If
  `--from` is repeated, the last one counts, as for the other options.
- `--from` without `--to`, or the reverse, is reported before the plan is read. Of the faults in
  names, those that exit with 2 come first, and otherwise the start's and then each `--to`'s in
  order.
- Only a BRF file's key is wrapped to the page. It breaks between words, or inside one that's too
  long for its line, and never puts a space in a word. It never breaks inside one character's sign,
  or a number that fits on an indented line. A longer number that's broken has a new number sign on
  each line.
- `--brf` refuses a name that it can't spell: it knows ASCII, English curly quotes, typographic
  hyphens and dashes, and the common accents. A single quote is spelled as an apostrophe. That's a
  mistake in the plan, so it's reported before any fault in the names for `--from` or `--to`.
- In a BRF key, a question mark that stands alone has the same sign as an opening quote.
