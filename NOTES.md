# Notes

## Open questions
- **May two walls that are nearly in line be drawn in line?** SPEC.md says both that the order is
  preserved and that it never reverses. We take the stricter reading: a wall that's left of or above
  another stays so by at least one dot. That can cost a page that the looser reading would save.
- **What if a doorway is wider than a page?** That happens when more walls begin or end alongside it
  than a page has room for. It then runs on over the page's edge, and the key says so.

## Rules that must always hold
1. Walls that meet in the building meet under my finger.
2. Walls that don't meet have at least the number of blank dots that I chose between them, even
   corner to corner.
3. What's left of or above something else in the building is never right of or below it on the page.
4. Every doorway is open, and at least as wide as I chose.
5. I can read every label: it's on whole cells, clear of everything else, in its own room, and in
   the key.
6. More pages lose me nothing. Every wall is on them, and every doorway that a page can hold is whole
   on one, with both of its sides.
7. No page is wider or longer than my paper.
