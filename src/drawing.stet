// Raises the dots of walls, posts and labels.
part drawing_proof

import ./braille { Cell }
import ./codes { Code }
import ./geometry { Box }
import ./page_promises { fills_window, is_raised }
import ./plan_file { Kind }
import ./promises { has_point }

// A feature in its place on the dots. Only a label has a `code`. A doorway that `has_posts` has a
// raised dot just inside each end.
pub data Mark {
  kind: Kind,
  dots: Box,
  name: Text = "",
  code: Code? = none,
  has_posts: Bool = false,
}

// Windows are measured in cells. Part of a label would read as some other label, so one that the
// window cuts is left out.
pub fn shows(window: Box, kind: Kind, dots: Box) -> Bool {
  if kind is :label { window.contains(dots.in_cells()) } else { window.meets(dots.in_cells()) }
}

// Returns the lines of cells inside `window`.
pub fn draw(marks: [Mark], window: Box) -> List<List<Cell>> {
  proved require page_promises.labels_fill_cells(marks), page_promises.labels_stand_alone(marks)
  claim page_promises.is_map_of(result, window, marks)

  var lines = List.filled(window.down.size(), List.filled(window.across.size(), Cell(0)))
  for done, mark in marks {
    invariant page_promises.is_map_of(lines, window, marks[..done])

    if not shows(window, mark.kind, mark.dots) { continue }
    match mark.kind {
      :wall => draw_wall(edit lines, mark.dots, window)
      :label => write_label(edit lines, mark, window)
      :doorway => if mark.has_posts { draw_posts(edit lines, mark.dots, window) }
    }
  }

  lines
}

fn draw_wall(edit lines: List<List<Cell>>, wall: Box, window: Box) {
  proved require fills_window(lines, window)
  claim fills_window(lines, window)
  claim adds_dots(lines, old lines, window, (x, y) => has_point(wall, x, y))
  claim keeps_cells_outside(lines, old lines, window, wall)

  left = 2 * window.across.low
  top = 3 * window.down.low
  for y in max(wall.down.low - top, 0)..min(wall.down.high + 1 - top, 3 * window.down.size()) {
    for x in max(wall.across.low - left, 0)..min(
      wall.across.high + 1 - left,
      2 * window.across.size(),
    ) {
      invariant adds_dots(
        lines,
        old lines,
        window,
        (dot_x, dot_y) => has_point(wall, dot_x, dot_y)
          and comes_before(dot_x, dot_y, left + x, top + y),
      )
      invariant keeps_cells_outside(lines, old lines, window, wall)

      raise(edit lines[y / 3][x / 2], x % 2, y % 3)
    }
  }
}

fn draw_posts(edit lines: List<List<Cell>>, doorway: Box, window: Box) {
  require doorway.across.is_point() != doorway.down.is_point()
  proved require fills_window(lines, window)
  claim fills_window(lines, window)
  claim adds_dots(lines, old lines, window, (x, y) => page_promises.is_next_to_end(x, y, doorway))
  claim keeps_cells_outside(lines, old lines, window, doorway)

  Box { across, down } = doorway
  (dx, dy) = if doorway.direction() is :across { (1, 0) } else { (0, 1) }
  draw_wall(edit lines, Box.point(across.low + dx, down.low + dy), window)
  draw_wall(edit lines, Box.point(across.high - dx, down.high - dy), window)
}

fn raise(edit cell: Cell, column: Int, row: Int) {
  require 0 <= column < 2, 0 <= row < 3
  claim every c in 0..2, r in 0..3 {
    is_raised(cell, c, r) == (is_raised(old cell, c, r) or (c == column and r == row))
  }

  cell |= braille.dot(column, row)
}

fn write_label(edit lines: List<List<Cell>>, label: Mark, window: Box) {
  proved require fills_window(lines, window), page_promises.has_cell_per_sign(label)
  proved require page_promises.shows_whole(window, label.dots)
  claim fills_window(lines, window)
  claim page_promises.spells(lines, window, label)
  claim keeps_cells_outside(lines, old lines, window, label.dots)

  cells = label.dots.in_cells()
  code = label.code else panic("a label has a code")
  for index, sign in braille.from_ascii(code.signs()) {
    lines[cells.down.low - window.down.low][cells.across.low - window.across.low + index] = sign
  }
}
