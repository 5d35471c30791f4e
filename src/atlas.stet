// Makes the maps of a plan, one to a page.
import ./braille { Cell }
import ./building
import ./codes { Codes }
import ./drawing { Mark }
import ./geometry { Axis, Box, Span }
import ./layout { Dots, Style }
import ./pages
import ./plan_file { Feature, Plan }

// Each map begins with its number and a blank line.
pub const heading_lines = 2

// This much wall is kept on the page beside a doorway, since a lone dot at the edge is easy to
// miss.
const doorpost_dots = 2

pub type Cells = Int where 12 <= it <= 1000
pub type Lines = Int where 5 <= it <= 1000

pub data Settings { cells: Cells = 40, lines: Lines = 25, gap: Dots = 2, door: Dots = 3 }

// The cells that a page has for its map.
fn Settings.room(self, axis: Axis) -> Size {
  if axis is :across { @cells } else { @lines - heading_lines }
}

// Whether a page can hold a doorway and its two posts, wherever in a cell the first post falls.
pub fn holds_doorway(cells: Cells, lines: Lines, door: Dots) -> Bool {
  door + 3 <= 2 * cells and door + 4 <= 3 * (lines - heading_lines)
}

// One map. `row` and `column` are its place among the others, from 0, and `window` is the cells of
// the whole drawing that it shows.
pub data Sheet { row: Int, column: Int, window: Box }

pub data Atlas { title: Text?, codes: Codes, marks: List<Mark>, sheets: List<Sheet> }

pub fn make(plan: Plan, settings: Settings) -> Atlas {
  features = building.assemble(plan.features)
  labels = features.filter(feature => feature.kind is :label)
  codes = codes.assign(labels.map(label => label.name))
  style = Style { gap: settings.gap, door: settings.door, letters: Dots(codes.letters) }
  boxes = layout.arrange(features, style)
  marks = List.filled_by(features.size, i => mark_for(features[i], boxes[i], codes))
  columns = page_spans(features, boxes.map(box => box.across), :across, settings)
  rows = page_spans(features, boxes.map(box => box.down), :down, settings)
  Atlas { title: plan.title, codes, marks, sheets: sheets_for(marks, columns, rows) }
}

// Returns the lines of the page for the sheet at `index`.
pub fn Atlas.page(self, index: Size, cells: Cells) -> List<List<Cell>> {
  number = braille.from_ascii("map ") + braille.number(index + 1)
  in_full = number + braille.from_ascii(" of ") + braille.number(@sheets.size)
  heading = if in_full.size <= cells { in_full } else { number }
  [heading, []] + drawing.draw(@marks, @sheets[index].window)
}

fn mark_for(feature: Feature, dots: Box, codes: Codes) -> Mark {
  var mark = Mark { kind: feature.kind, dots, name: feature.name }
  if feature.kind is :label {
    mark.code = codes.by_name.get(feature.name) else panic("every label has a code")
  }

  mark
}

// Splits one axis into pages, given each feature's span of `dots` along it.
fn page_spans(features: [Feature], dots: [Span], axis: Axis, settings: Settings) -> List<Span> {
  last = dots.map(span => span.high).max() else panic("a building has a wall")
  var keep = List<Span>()
  for index, span in dots {
    if features[index].kind is not :wall { keep.push(span.in_cells(axis)) }
    if features[index].kind is :doorway {
      with_posts = Span {
        low: max(span.low - doorpost_dots, 0),
        high: min(span.high + doorpost_dots, last),
      }

      keep.push(with_posts.in_cells(axis))
    }
  }

  pages.split(last / axis.cell_dots + 1, settings.room(axis), keep)
}

// Lists the sheets in reading order. One with nothing on it, as beside an L-shaped building, is
// left out.
fn sheets_for(marks: [Mark], columns: [Span], rows: [Span]) -> List<Sheet> {
  var sheets = List<Sheet>()
  for row, down in rows {
    level = marks.filter(mark => mark.dots.in_cells().down.overlaps(down))
    for column, across in columns {
      window = Box { across, down }
      if level.any(mark => mark.shows_in(window)) { sheets.push(Sheet { row, column, window }) }
    }
  }

  sheets
}
