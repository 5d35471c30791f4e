// Why the raised dots are the walls and the labels. A mark only changes the cells that it falls in,
// and no other mark falls in a label's.
part of drawing

// The raised dots are those that were raised `before`, and each one that `is_added`.
spec fn adds_dots(
  lines: [List<Cell>],
  before: [List<Cell>],
  window: Box,
  is_added: fn(Int, Int) -> Bool,
) -> Bool {
  fills_window(lines, window)
    and fills_window(before, window)
    and every line in 0..lines.size, cell in 0..lines[line].size, column in 0..2, row in 0..3 {
      (x, y) = (2 * (window.across.low + cell) + column, 3 * (window.down.low + line) + row)
      is_raised(lines[line][cell], column, row)
        == (is_raised(before[line][cell], column, row) or is_added(x, y))
    }
}

// A wall's dots are raised row by row.
spec fn comes_before(x: Int, y: Int, next_x: Int, next_y: Int) -> Bool {
  y < next_y or (y == next_y and x < next_x)
}

spec fn keeps_cells_outside(
  lines: [List<Cell>],
  before: [List<Cell>],
  window: Box,
  dots: Box,
) -> Bool {
  fills_window(lines, window)
    and fills_window(before, window)
    and every line in 0..lines.size, cell in 0..lines[line].size {
      lines[line][cell] == before[line][cell]
        or falls_in(dots, window.across.low + cell, window.down.low + line)
    }
}

spec fn falls_in(dots: Box, cell: Int, line: Int) -> Bool {
  dots.across.low <= 2 * cell + 1
    and 2 * cell <= dots.across.high
    and dots.down.low <= 3 * line + 2
    and 3 * line <= dots.down.high
}
