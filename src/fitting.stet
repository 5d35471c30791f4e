// Fits a building to the paper. A tight layout decides how many pages it takes, and it's then
// spread out, as near to scale as those pages allow.
part fitting_proof

import ./drawing
import ./geometry { Axis, Box, Span }
import ./layout { Dots, Figure, Ruler, Style }
import ./layout_promises { features_of, is_laid_out }
import ./page_promises
import ./pages

// Each map begins with its number and a blank line.
pub const heading_lines = 2

// This much wall is kept on the page beside a doorway, since a lone dot at the edge is easy to
// miss.
pub const flank_dots = 2

pub type Cells = Int where 12 <= it <= 1000
pub type Lines = Int where 5 <= it <= 1000

pub data Settings {
  cells: Cells = 40,
  lines: Lines = 25,
  gap: Dots = 2,
  door: Dots = 3,
  numbers: Bool = false,
}

fn Settings.style(self) -> Style { Style { gap: @gap, door: @door } }

// The cells that a page has for its map.
fn Settings.room(self, axis: Axis) -> Size {
  if axis is :across { @cells } else { @lines - heading_lines }
}

// Whether a page can hold a doorway and its two ends, wherever in a cell the first one falls.
pub fn holds_doorway(cells: Cells, lines: Lines, door: Dots) -> Bool {
  door + 3 <= 2 * cells and door + 4 <= 3 * (lines - heading_lines)
}

// One map. `row` and `column` are its place among the others, from 0, and `window` is the cells of
// the whole drawing that it shows.
pub data Sheet { row: Int, column: Int, window: Box }

// `boxes` has each figure's dots.
pub data Draft { boxes: List<Box>, columns: Division, rows: Division, sheets: List<Sheet> }

// The pages along one axis, and the indexes of the doorways that are too long for them.
pub data Division { pages: List<Span>, cut_doorways: Set<Int> }

pub fn fit(figures: [Figure], settings: Settings) -> Draft {
  claim is_laid_out(figures, result.boxes, settings.gap, settings.door)
  claim page_promises.fit_paper(result.sheets, settings.cells, settings.lines)
  claim page_promises.show_every_dot(result.sheets, features_of(figures), result.boxes)
  claim page_promises.keep_whole(
    result.sheets,
    features_of(figures),
    result.boxes,
    settings.cells,
    settings.lines,
  )
  claim page_promises.stretches_no_doorway(
    features_of(figures),
    tightest(figures, settings),
    result.boxes,
    settings.cells,
    settings.lines,
  )

  least = fewest_pages(figures, settings)
  boxes = layout.arrange(figures, settings.style(), ruler => {
    best_length(ruler, full_length(ruler.axis, figures, least, settings), figures, least, settings)
  })

  spread = draft(figures, boxes, settings)

  // Each axis was spread by itself. Together they can still cost a page, as by filling a blank one.
  if spread.is_as_good_as(least) { spread } else { least }
}

// The tightest layout doesn't always take the fewest pages. Spare room across can part corners that
// would otherwise have to be parted down.
fn fewest_pages(figures: [Figure], settings: Settings) -> Draft {
  claim is_laid_out(figures, result.boxes, settings.gap, settings.door)
  claim is_paged(result, figures, settings)
  claim page_promises.stretches_no_doorway(
    features_of(figures),
    tightest(figures, settings),
    result.boxes,
    settings.cells,
    settings.lines,
  )

  tight = draft(figures, tightest(figures, settings), settings)
  if tight.rows.pages.size == 1 { return tight }

  boxes = layout.arrange(figures, settings.style(), ruler => match ruler.axis {
    :across => best_length(ruler, paper_length(:across, tight, settings), figures, tight, settings)
    :down => 0
  })

  wide = draft(figures, boxes, settings)
  if wide.is_as_good_as(tight) { wide } else { tight }
}

fn tightest(figures: [Figure], settings: Settings) -> List<Box> {
  layout.arrange(figures, settings.style(), _ => 0)
}

fn Draft.is_as_good_as(self, other: Draft) -> Bool {
  @sheets.size <= other.sheets.size
    and @columns.is_as_good_as(other.columns)
    and @rows.is_as_good_as(other.rows)
}

fn Draft.division(self, axis: Axis) -> read Division {
  if axis is :across { @columns } else { @rows }
}

fn Division.is_as_good_as(self, other: Division) -> Bool {
  @pages.size <= other.pages.size and other.cut_doorways.has_all(@cut_doorways)
}

// Searches for the greatest length, up to `limit`, that takes no more pages than `base` does.
fn best_length(
  ruler: Ruler,
  limit: Size,
  figures: [Figure],
  base: Draft,
  settings: Settings,
) -> Size {
  var fits = 0, too_long = limit + 1
  while too_long - fits > 1 {
    length = (fits + too_long) / 2
    division = divide(figures, ruler.spans(length), ruler.axis, settings)
    if division.is_as_good_as(base.division(ruler.axis)) {
      fits = length
    } else {
      too_long = length
    }
  }

  fits
}

// The building's length along `axis` if it were simply shrunk, in proportion, to fill the pages.
fn full_length(axis: Axis, figures: [Figure], base: Draft, settings: Settings) -> Int {
  own = paper_length(axis, base, settings)
  other = paper_length(axis.other(), base, settings)

  // This is none if the building is so thin that the other axis sets no limit.
  in_proportion =
    other.mul_div(real_length(figures, axis), real_length(figures, axis.other()), :floor)
  if in_proportion is some(length) { min(own, length) } else { own }
}

fn paper_length(axis: Axis, base: Draft, settings: Settings) -> Int {
  base.division(axis).pages.size * settings.room(axis) * axis.cell_dots - 1
}

fn real_length(figures: [Figure], axis: Axis) -> Int {
  whole = enclosing(figures.map(figure => figure.feature.box.span(axis)))
  whole.high - whole.low
}

fn enclosing(spans: [Span]) -> Span {
  Span {
    low: spans.map(span => span.low).min() else panic("a building has a wall"),
    high: spans.map(span => span.high).max() else panic("a building has a wall"),
  }
}

fn draft(figures: [Figure], take boxes: List<Box>, settings: Settings) -> Draft {
  proved require boxes.size == figures.size
  proved require every box in boxes { box.across.low >= 0 and box.down.low >= 0 }
  claim result.boxes == old boxes and is_paged(result, figures, settings)

  columns = divide(figures, boxes.map(box => box.across), :across, settings)
  rows = divide(figures, boxes.map(box => box.down), :down, settings)
  sheets = sheets_for(figures, boxes, columns.pages, rows.pages)
  Draft { boxes, columns, rows, sheets }
}

// Splits one axis into pages, given each figure's span of `dots` along it.
fn divide(figures: [Figure], dots: [Span], axis: Axis, settings: Settings) -> Division {
  claim if dots.size == figures.size and dots.all(span => span.low >= 0) {
    is_divided(result, figures, dots, axis, settings.room(axis))
  }

  last = enclosing(dots).high
  var keep = List<Span>(), cut_doorways = Set<Int>()
  for index, span in dots {
    invariant every i in 0..index {
      if figures[i].feature.kind is not :wall { keep.has(dots[i].in_cells(axis)) }
    }

    invariant every i in 0..dots.size {
      cut_doorways.has(i)
        == (i < index
          and figures[i].feature.kind is :doorway
          and dots[i].in_cells(axis).size() > settings.room(axis))
    }

    if figures[index].feature.kind is not :wall { keep.push(span.in_cells(axis)) }
    if figures[index].feature.kind is :doorway {
      with_flanks = Span {
        low: max(span.low - flank_dots, 0),
        high: min(span.high + flank_dots, last),
      }

      keep.push(with_flanks.in_cells(axis))
      if span.in_cells(axis).size() > settings.room(axis) { cut_doorways.add(index) }
    }
  }

  split = pages.split(last / axis.cell_dots + 1, settings.room(axis), keep)
  proof pages_have_dots(split, last, axis)
  Division { pages: split, cut_doorways }
}

// Lists the sheets in reading order. One with nothing on it, as beside an L-shaped building, is
// left out.
fn sheets_for(figures: [Figure], boxes: [Box], columns: [Span], rows: [Span]) -> List<Sheet> {
  proved require boxes.size == figures.size
  claim every sheet in result {
    columns.has(sheet.window.across) and rows.has(sheet.window.down)
  }

  claim every down in rows, across in columns {
    if shows_any(figures, boxes, across, down) { has_sheet(result, across, down) }
  }

  indexes = List.filled_by(boxes.size, i => Size(i))
  var sheets = List<Sheet>()
  for row, down in rows {
    level = indexes.filter(i => boxes[i].in_cells().down.overlaps(down))
    for column, across in columns {
      invariant every i in 0..column {
        if shows_any(figures, boxes, columns[i], down) { has_sheet(sheets, columns[i], down) }
      }

      window = Box { across, down }
      if level.any(i => drawing.shows(window, figures[i].feature.kind, boxes[i])) {
        sheets.push(Sheet { row, column, window })
      }
    }
  }

  sheets
}
