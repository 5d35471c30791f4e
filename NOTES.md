# Notes

## Rules that must always hold
1. Walls that meet in the building meet under my finger.
2. Walls that don't meet have at least the number of blank dots that I chose between them, even
   corner to corner.
3. What's left of or above something else in the building is never right of or below it on the page.
4. Every doorway is open. I can feel both of its ends, with at least the width that I chose blank
   between them.
5. I can read every label. It's in the key, and on whole cells, clear of everything else, with a
   whole blank cell between it and anything on its line. It's in its own room, and a room's name is
   never in a room within that one.
6. More pages lose me nothing. Every wall is on them, and every doorway that a page can hold is
   whole on one, with both of its sides.
7. No page is wider or longer than my paper.
8. A label on the map stands for just one name. If it's a number, it's the very number in that name.
9. A named room that has floor of its own is never refused for having none.
10. If I follow a route's words in the building, I reach the space that I asked for. I never go
    through a wall, or have to guess which way to go through the first doorway.
11. I'm refused for having no route only when there is none, and no other has fewer doorways than
    the one I'm given.
12. A doorway's side is never named after a label in another space.

## Other rules
These are the ones that neither SPEC.md nor README.md gives.

### Plans
- A line of a plan ends at LF, CR LF, CR or any other of Unicode's line breaks, such as a form feed.
  A line with a control character is refused, and a right-to-left mark counts as one.
- Coordinates are within a trillion of 0.
- Walls along one line that touch or overlap count as one wall.
- If a name's piece of floor is only 0.001 wide or deep, its middle is rounded toward 0, onto the
  piece's edge. If a wall is there, the plan is refused for a label on a wall. A crack of 0.01
  between inner rooms does take the name, and is widened until it feels like a room.
- A room with no floor of its own is reported after any line that can't be read, and before any
  mistake in where a door or a label is.

### Pages
- A page has 12 to 1,000 cells and 5 to 1,000 lines, and has to have room for one doorway of the
  chosen width. That leaves out posts, so on the smallest pages a doorway that has them may run on
  over the edge.
- A plan is spread out, as near to scale as it can be, to fill the pages that it needs, and never
  gets more pages for that. The number of pages is small, but isn't always the least possible.
- Pages meet edge to edge, and end early to avoid cutting a doorway or a label. If that earlier cut
  would split another, they overlap, and the key says by how much.
- A doorway runs on over a page's edge if the ends of walls and the labels alongside it take more
  room than a page has. That's measured in whole cells, as the tightest layout draws it, even if
  some other layout would fit it (rule 6). The key follows it along one row or column of maps, and
  skips any map that only repeats one of its ends.
- Where there's room, the map that the key names for a doorway has two more dots of wall beyond each
  of its ends. Scale comes first, so spreading can stretch a very wide doorway until an end is one
  dot at the edge.
- A page with nothing on it is left out, but one that a doorway's opening runs over is kept, even if
  it's blank. Maps are numbered in reading order.

### Labels
- A label's letters are taken from its name where they can be. One of them is from k to z, so that
  it doesn't feel like a wall. Labels have three if more than 576 names need letters, counting those
  that get them in place of a number.
- A name only keeps a label by spelling it if that label is possible. So AB doesn't, and nor does WC
  when labels have three letters. An accent, a hyphen or any other sign counts as a difference.
- Each label takes only its own cells, so a number of one digit takes the same room as two letters.
- Labels that are one above another are centered on each other. Whole cells can't center an odd
  number of cells on an even number, so there the odd one is one dot to the right.

### The key and routes
- Of two numbers that are equal, the key lists the one with fewer digits first. Entries with the
  same label are in the file's order.
- A doorway's name is only in the key, which lists every doorway once, from the top down and then
  from the left. Two that begin at the same corner are in the file's order.
- A courtyard is enclosed, so it isn't "outside", and a route may pass through it.
- If both sides of a route's start hold the name, it goes through to the side that the key gives
  first, above or left.
- Two sides count as having the same words if they're the same in print or in braille, as with a
  straight apostrophe and a curly one. A capital letter tells them apart.
- `--from` and `--to` match a name as the key prints it, with one space between words. An accent
  matches whether it's typed as one character or two. A doorway with no name can't be a start. If
  `--from` is repeated, the last one counts, as for the other options.
- `--from` without `--to`, or the reverse, is reported before the plan is read. A name that `--brf`
  can't spell is a mistake in the plan, so it's reported before any fault in the names that they
  give. Of those faults, the ones that exit with 2 come first, and otherwise the start's and then
  each `--to`'s in order.

### BRF files
- Only a BRF file's key is wrapped to the page. It breaks between words, or inside one that's too
  long for its line, and never puts a space in a word. It never breaks inside one character's sign,
  or a number that fits on an indented line. A longer number that's broken has a new number sign on
  each line.
- A single quote is spelled as an apostrophe, and a question mark that stands alone has the same
  sign as an opening quote.
