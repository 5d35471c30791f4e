// Raises the dots of walls and labels.
import ./braille { Cell }
import ./geometry { Box }
import ./plan_file { Kind }

// A feature in its place on the dots. Only a label has a `code`.
pub data Mark { kind: Kind, dots: Box, name: Text = "", code: Text = "" }

// Windows are measured in cells. Part of a label would read as some other label, so one that the
// window cuts is left out.
pub fn Mark.shows_in(self, window: Box) -> Bool {
  if @kind is :label { window.contains(@dots.in_cells()) } else { window.meets(@dots.in_cells()) }
}

// Returns the lines of cells inside `window`.
pub fn draw(marks: [Mark], window: Box) -> List<List<Cell>> {
  var lines = List.filled(window.down.size(), List.filled(window.across.size(), Cell(0)))
  for mark in marks {
    if not mark.shows_in(window) { continue }
    match mark.kind {
      :wall => draw_wall(edit lines, mark.dots, window)
      :label => write_label(edit lines, mark, window)
      :doorway => {}
    }
  }

  lines
}

fn draw_wall(edit lines: List<List<Cell>>, wall: Box, window: Box) {
  left = 2 * window.across.low
  top = 3 * window.down.low
  for y in max(wall.down.low - top, 0)..min(wall.down.high + 1 - top, 3 * window.down.size()) {
    for x in max(wall.across.low - left, 0)..min(
      wall.across.high + 1 - left,
      2 * window.across.size(),
    ) {
      lines[y / 3][x / 2] |= braille.dot(x % 2, y % 3)
    }
  }
}

fn write_label(edit lines: List<List<Cell>>, label: Mark, window: Box) {
  cells = label.dots.in_cells()
  for index, letter in braille.from_ascii(label.code) {
    lines[cells.down.low - window.down.low][cells.across.low - window.across.low + index] = letter
  }
}
