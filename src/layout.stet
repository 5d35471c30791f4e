// Moves each coordinate of the building to a dot, first across and then down.
part layout_proof

import ./codes { Code }
import ./geometry { Axis, Box, Span }
import ./layout_promises { features_of, is_laid_out, opening }
import ./plan_file { Feature, Kind }
import ./promises
import ./spacing { Need, Stop, asks, asks_as_much }

pub type Dots = Int where 1 <= it <= 1000

// A feature, with what's drawn for it: a label's code, or a post inside each end of a doorway.
pub data Figure { feature: Feature, code: Code? = none, has_posts: Bool = false }
  where if feature.kind is :label {
    code is not none and feature.box.is_point()
  } else {
    code is none
  }

// Only a label has any.
fn Figure.cells(self) -> Int {
  if @code is some(code) { code.cells() } else { 0 }
}

// The fewest blank dots between separate things, and in a doorway.
pub data Style { gap: Dots, door: Dots }

// The fewest blank dots between two separate things along `axis`. Across, a label needs a whole
// blank cell, or a reader takes what's next to it for a letter.
fn Style.gap_between(self, a: Kind, b: Kind, axis: Axis) -> Size {
  if axis is :across and (a is :label or b is :label) { max(@gap, axis.cell_dots) } else { @gap }
}

// Returns the dots that each figure takes up, counted from the top left of the whole drawing.
// `choose_length` picks each axis's scale, and can try as many as it likes on the Ruler.
pub fn arrange(figures: [Figure], style: Style, choose_length: fn(Ruler) -> Size) -> List<Box> {
  claim is_laid_out(figures, result, style.gap, style.door)

  // Things that are level with each other can only be kept apart across. Any that are still too
  // near after that, such as two corners, are kept apart down.
  real_rows = figures.map(figure => figure.feature.box.down)
  columns = place(figures, :across, real_rows, style, choose_length)
  rows = place(figures, :down, columns, style, choose_length)
  boxes = List.filled_by(figures.size, i => Box { across: columns[i], down: rows[i] })
  prove boxes.map(box => box.across) == columns
  boxes
}

// A figure along one axis. `stops` has the indexes of its two coordinates, and `beside` is where
// it is on the other axis. A label spreads `before` and `after` dots from its one coordinate.
// That's where its middle dot is, unless it `is_shifted`, which puts it one dot further on.
data Item {
  kind: Kind,
  stops: Span,
  beside: Span,
  before: Size = 0,
  after: Size = 0,
  is_shifted: Bool = false,
  has_posts: Bool,
}

// `beside` has where each figure is on the other axis.
fn place(
  figures: [Figure],
  axis: Axis,
  beside: [Span],
  style: Style,
  choose_length: fn(Ruler) -> Size,
) -> List<Span> {
  proved require beside.size == figures.size
  claim is_placed(figures, result, axis, beside, style)

  coordinates = coordinates_of(figures, axis)
  even_columns = columns_of_even_labels(figures)
  items = List.filled_by(figures.size, i => {
    item_for(figures[i], beside[i], axis, coordinates, even_columns)
  })

  proof shifts_make_labels_agree(figures, coordinates, items, axis, beside)
  stops = List.filled_by(coordinates.size, at => stop_at(at, items, axis, style))
  ruler = Ruler { axis, coordinates, items, stops }
  dots = spacing.solve(ruler.stops, strides(ruler.coordinates, choose_length(ruler)))
  spans = spans_at(ruler.items, dots)
  proof constraints_space_items(ruler.items, ruler.stops, dots, axis, style)
  proof spacing_places_figures(
    figures, ruler.coordinates, ruler.items, dots, spans, axis, beside, style,
  )
  spans
}

// One axis with its constraints, ready to be solved at any scale.
pub type Ruler {
  pub readonly axis: Axis,
  coordinates: List<Int>,
  items: List<Item>,
  stops: List<Stop>,
}

// Scales the building to `length` dots, and then widens whatever the constraints find too narrow.
// A length of 0 gives the tightest drawing.
pub fn Ruler.spans(self, length: Size) -> List<Span> {
  spans_at(@items, spacing.solve(@stops, strides(@coordinates, length)))
}

fn spans_at(items: [Item], dots: [Int]) -> List<Span> {
  claim result.size == items.size
  claim every i in 0..items.size { is_at(result[i], items[i], dots) }

  items.map(item => {
    Span { low: dots[item.stops.low] - item.before, high: dots[item.stops.high] + item.after }
  })
}

// The distance from each coordinate's predecessor, to scale. Positions are rounded, and not the
// distances, so that the errors don't add up.
fn strides(coordinates: [Int], length: Size) -> List<Size> {
  List.filled_by(coordinates.size, at => {
    if at == 0 { return 0 }
    Size(to_scale(coordinates, at, length) - to_scale(coordinates, at - 1, length))
  })
}

fn to_scale(coordinates: [Int], at: Int, length: Size) -> Int {
  whole = coordinates[coordinates.size - 1] - coordinates[0]
  length.mul_div(coordinates[at] - coordinates[0], whole, :half_even) else panic("coordinates rise")
}

fn coordinates_of(figures: [Figure], axis: Axis) -> List<Int> {
  claim rises(result)
  claim every figure in figures {
    result.has(figure.feature.box.span(axis).low) and result.has(figure.feature.box.span(axis).high)
  }

  var coordinates = figures.map(figure => figure.feature.box.span(axis).low)
    + figures.map(figure => figure.feature.box.span(axis).high)
  coordinates.sort()
  coordinates.dedup()
  coordinates
}

// The coordinates across that have a label with an even number of cells.
fn columns_of_even_labels(figures: [Figure]) -> Set<Int> {
  claim every x: Int { result.has(x) == has_even_label_at(x, figures) }

  var columns = Set<Int>()
  for index, figure in figures {
    invariant every x: Int {
      columns.has(x) == any i in 0..index { is_even_label_at(x, figures[i]) }
    }

    if figure.feature.kind is :label and figure.cells() % 2 == 0 {
      columns.add(figure.feature.box.across.low)
    }
  }

  columns
}

fn item_for(
  figure: Figure,
  beside: Span,
  axis: Axis,
  coordinates: [Int],
  even_columns: Set<Int>,
) -> Item {
  proved require rises(coordinates)
  proved require coordinates.has(figure.feature.box.span(axis).low),
    coordinates.has(figure.feature.box.span(axis).high)
  claim describes(result, figure, coordinates, axis, beside)
  claim result.is_shifted
    == (figure.feature.kind is :label
      and axis is :across
      and figure.cells() % 2 == 1
      and even_columns.has(figure.feature.box.across.low))

  real = figure.feature.box.span(axis)
  stops = Span {
    low: coordinates.partition_point(coordinate => coordinate < real.low),
    high: coordinates.partition_point(coordinate => coordinate < real.high),
  }

  item = Item { kind: figure.feature.kind, stops, beside, has_posts: figure.has_posts }
  if item.kind is not :label { return item }
  if axis is :down { return Item { ..item, before: 1, after: 1 } }

  // An odd label and an even one can't both be on whole cells and have the same middle dot.
  cells = figure.cells()
  if cells % 2 == 1 and even_columns.has(real.low) {
    Item { ..item, before: cells - 1, after: cells, is_shifted: true }
  } else {
    Item { ..item, before: cells, after: cells - 1 }
  }
}

// Collects every constraint on the coordinate whose index is `at`.
fn stop_at(at: Size, items: [Item], axis: Axis, style: Style) -> Stop {
  proved require labels_agree(items, axis)
  claim is_constrained(result, at, items, axis, style)

  here = items.filter(item => item.stops.low == at or item.stops.high == at)
  var stop = on_whole_cells(at, here, axis)
  for done, item in here {
    invariant every i in 0..done { makes_room(here[i], stop, at, items, axis, style) }

    if item.stops.low == at {
      keep_clear(edit stop, item, items, axis, style)
    } else if item.kind is :doorway {
      keep_wide(edit stop, item, style)
    }
  }

  follow_shifted_labels(edit stop, at, items)
  if here.any(item => item.kind is not :label) { follow_built(edit stop, at, items) }
  stop
}

// Returns a stop that can only be where the labels at `at` are on whole cells. The longest sets
// `first`, and that puts the others on whole cells too.
fn on_whole_cells(at: Size, items: [Item], axis: Axis) -> Stop {
  proved require labels_agree(items, axis)
  claim every item in items { puts_on_cells(item, result, at, axis) }

  labels = items.filter(item => item.kind is :label and item.stops.low == at)
  first = labels.map(label => label.before).max() else return Stop {}
  Stop { first, step: axis.cell_dots }
}

// Keeps `item` a gap away from everything that ends before it and is beside it.
fn keep_clear(edit stop: Stop, item: Item, items: [Item], axis: Axis, style: Style) {
  claim clears(stop, item, items, axis, style) and only_asks_more(stop, old stop)

  for other in items {
    if other.stops.high < item.stops.low and is_beside(other, item, axis, style) {
      gap = style.gap_between(other.kind, item.kind, axis)
      stop.add(Need { from: other.stops.high, dots: other.after + gap + 1 + item.before })
    }
  }
}

// Keeps the far end of a doorway its width from the near one, with a dot more for each post.
fn keep_wide(edit stop: Stop, doorway: Item, style: Style) {
  claim asks(stop, doorway.stops.low, opening(doorway.has_posts, style.door) + 1)
  claim only_asks_more(stop, old stop)

  posts = if doorway.has_posts { 2 } else { 0 }
  stop.add(Need { from: doorway.stops.low, dots: style.door + posts + 1 })
}

// A shifted label's middle mustn't pass what's right of it.
fn follow_shifted_labels(edit stop: Stop, at: Size, items: [Item]) {
  claim follows_shifted(stop, at, items) and only_asks_more(stop, old stop)

  for item in items {
    if item.is_shifted and item.stops.high < at {
      stop.add(Need { from: item.stops.high, dots: 1 })
    }
  }
}

// A label's coordinate may share a dot with its neighbors, but those of two walls may not.
fn follow_built(edit stop: Stop, at: Size, items: [Item]) {
  claim follows_built(stop, at, items) and only_asks_more(stop, old stop)

  if last_built_before(at, items) is some(from) { stop.add(Need { from, dots: 1 }) }
}

// Whether two items are so near on the other axis that they have to be kept apart on this one.
fn is_beside(a: Item, b: Item, axis: Axis, style: Style) -> Bool {
  match axis {
    :across => a.beside.overlaps(b.beside)
    :down => a.beside.blanks_to(b.beside) < style.gap_between(a.kind, b.kind, :across)
  }
}

// The last stop before `at` where a wall or a doorway begins or ends.
fn last_built_before(at: Size, items: [Item]) -> Size? {
  claim every item in items {
    if item.kind is not :label {
      (item.stops.low >= at or item.stops.low <= (result else -1))
        and (item.stops.high >= at or item.stops.high <= (result else -1))
    }
  }

  var last = -1
  for item in items {
    if item.kind is not :label and item.stops.low < at {
      last = max(last, if item.stops.high < at { item.stops.high } else { item.stops.low })
    }
  }

  Size.of(last)
}
