// Why a layout keeps its promises. Each stop's constraints (`is_constrained`) space the items out
// (`is_spaced`), and that places the figures along the axis (`is_placed`).
part of layout

spec fn rises(coordinates: [Int]) -> Bool {
  every a in 0..coordinates.size, b in a + 1..coordinates.size { coordinates[a] < coordinates[b] }
}

spec fn describes(
  item: Item,
  figure: Figure,
  coordinates: [Int],
  axis: Axis,
  beside: Span,
) -> Bool {
  shift = if item.is_shifted { 1 } else { 0 }
  (feature, cells) = (figure.feature, figure.cells())
  item.kind == feature.kind
    and item.has_posts == figure.has_posts
    and item.beside == beside
    and 0 <= item.stops.low
    and item.stops.high < coordinates.size
    and coordinates[item.stops.low] == feature.box.span(axis).low
    and coordinates[item.stops.high] == feature.box.span(axis).high
    and (if item.kind is not :label {
      item.before == 0 and item.after == 0 and shift == 0
    } else if axis is :down {
      item.before == 1 and item.after == 1 and shift == 0
    } else {
      item.before == cells - shift and item.after == cells - 1 + shift
    })
}

spec fn is_even_label_at(x: Int, figure: Figure) -> Bool {
  figure.feature.kind is :label and figure.feature.box.across.low == x and figure.cells() % 2 == 0
}

spec fn has_even_label_at(x: Int, figures: [Figure]) -> Bool {
  any i in 0..figures.size { is_even_label_at(x, figures[i]) }
}

// Just those labels are shifted that have an odd length, and are in line with an even one.
spec fn shifts_odd_labels(items: [Item], figures: [Figure], axis: Axis) -> Bool {
  items.size == figures.size and every i in 0..figures.size {
    items[i].is_shifted
      == (figures[i].feature.kind is :label
        and axis is :across
        and figures[i].cells() % 2 == 1
        and has_even_label_at(figures[i].feature.box.across.low, figures))
  }
}

// Labels that share a stop begin at the same place in a cell.
spec fn labels_agree(items: [Item], axis: Axis) -> Bool {
  every a in items, b in items {
    if a.kind is :label and b.kind is :label and a.stops.low == b.stops.low {
      if axis is :across { a.before % 2 == b.before % 2 } else { a.before == b.before }
    }
  }
}

proof fn shifts_make_labels_agree(
  figures: [Figure],
  coordinates: [Int],
  items: [Item],
  axis: Axis,
  beside: [Span],
) {
  require beside.size == figures.size, shifts_odd_labels(items, figures, axis)
  require every i in 0..figures.size {
    describes(items[i], figures[i], coordinates, axis, beside[i])
  }

  claim labels_agree(items, axis)
}

spec fn is_built_at(item: Item, at: Int) -> Bool {
  item.kind is not :label and (item.stops.low == at or item.stops.high == at)
}

// How far apart two things have to be along `axis`, when they're at `a_beside` and `b_beside` on
// the other. It's none if that has parted them.
spec fn gap_for(a: Kind, b: Kind, a_beside: Span, b_beside: Span, axis: Axis, gap: Int) -> Int? {
  across = if a is :label or b is :label { max(gap, 2) } else { gap }
  match axis {
    :across => if promises.apart(a_beside, b_beside, 0) { none } else { across }
    :down => if promises.apart(a_beside, b_beside, across) { none } else { gap }
  }
}

spec fn clears_one(stop: Stop, item: Item, other: Item, axis: Axis, style: Style) -> Bool {
  if other.stops.high < item.stops.low
      and gap_for(other.kind, item.kind, other.beside, item.beside, axis, style.gap) is some(gap) {
    asks(stop, other.stops.high, other.after + gap + 1 + item.before)
  }
}

spec fn clears(stop: Stop, item: Item, items: [Item], axis: Axis, style: Style) -> Bool {
  every other in items { clears_one(stop, item, other, axis, style) }
}

spec fn only_asks_more(stop: Stop, earlier: Stop) -> Bool {
  asks_as_much(stop, earlier) and stop.first == earlier.first and stop.step == earlier.step
}

spec fn puts_on_cells(item: Item, stop: Stop, at: Int, axis: Axis) -> Bool {
  if item.stops.low == at and item.kind is :label {
    stop.step == axis.cell_dots
      and stop.first >= item.before
      and (stop.first - item.before) % axis.cell_dots == 0
  }
}

spec fn makes_room(
  item: Item,
  stop: Stop,
  at: Int,
  items: [Item],
  axis: Axis,
  style: Style,
) -> Bool {
  (if item.stops.low == at { clears(stop, item, items, axis, style) })
    and (if item.kind is :doorway and item.stops.low < at and item.stops.high == at {
      asks(stop, item.stops.low, opening(item.has_posts, style.door) + 1)
    })
}

spec fn follows_shifted(stop: Stop, at: Int, items: [Item]) -> Bool {
  every item in items {
    if item.is_shifted and item.stops.high < at { asks(stop, item.stops.high, 1) }
  }
}

spec fn follows_built(stop: Stop, at: Int, items: [Item]) -> Bool {
  every other in items, from in 0..at {
    if is_built_at(other, from) { asks(stop, from, 1) }
  }
}

spec fn is_constrained(stop: Stop, at: Int, items: [Item], axis: Axis, style: Style) -> Bool {
  follows_shifted(stop, at, items) and every item in items {
    puts_on_cells(item, stop, at, axis)
      and makes_room(item, stop, at, items, axis, style)
      and (if is_built_at(item, at) { follows_built(stop, at, items) })
  }
}

spec fn has_stops(item: Item, count: Int) -> Bool {
  0 <= item.stops.low and item.stops.high < count
}

spec fn never_falls(dots: [Int]) -> Bool {
  every a in 0..dots.size, b in a..dots.size { dots[a] <= dots[b] }
}

spec fn rises_between(a: Item, from: Int, b: Item, to: Int, dots: [Int]) -> Bool {
  if a.kind is not :label and b.kind is not :label and 0 <= from < to < dots.size {
    dots[from] < dots[to]
  }
}

spec fn pair_is_spaced(a: Item, b: Item, dots: [Int], axis: Axis, style: Style) -> Bool {
  has_stops(a, dots.size)
    and has_stops(b, dots.size)
    and rises_between(a, a.stops.low, b, b.stops.low, dots)
    and rises_between(a, a.stops.low, b, b.stops.high, dots)
    and rises_between(a, a.stops.high, b, b.stops.low, dots)
    and rises_between(a, a.stops.high, b, b.stops.high, dots)
    and (if a.is_shifted {
      (a.stops.high >= b.stops.low or dots[a.stops.high] < dots[b.stops.low])
        and (a.stops.high >= b.stops.high or dots[a.stops.high] < dots[b.stops.high])
    })
    and (if a.stops.high < b.stops.low
        and gap_for(a.kind, b.kind, a.beside, b.beside, axis, style.gap) is some(gap) {
          dots[a.stops.high] + a.after + gap < dots[b.stops.low] - b.before
        })
}

spec fn item_is_spaced(item: Item, dots: [Int], axis: Axis, style: Style) -> Bool {
  has_stops(item, dots.size)
    and dots[item.stops.low] >= 0
    and (if item.kind is :doorway and item.stops.low < item.stops.high {
      dots[item.stops.high] - dots[item.stops.low] > opening(item.has_posts, style.door)
    })
    and (if item.kind is :label {
      start = dots[item.stops.low] - item.before
      start >= 0 and start % axis.cell_dots == 0
    })
}

spec fn is_spaced(items: [Item], dots: [Int], axis: Axis, style: Style) -> Bool {
  (every i in 0..items.size { item_is_spaced(items[i], dots, axis, style) })
    and every i in 0..items.size, j in 0..items.size {
      pair_is_spaced(items[i], items[j], dots, axis, style)
    }
}

proof fn constraints_space_items(
  items: [Item],
  stops: [Stop],
  dots: [Int],
  axis: Axis,
  style: Style,
) {
  require dots.size == stops.size, never_falls(dots)
  require every item in items { has_stops(item, stops.size) }
  require every at in 0..stops.size { is_constrained(stops[at], at, items, axis, style) }
  require every at in 0..stops.size { spacing.is_allowed(stops[at], dots, dots[at]) }
  claim is_spaced(items, dots, axis, style)

  // A need that covers another meets it too, since the dots never fall.
  prove every at in 0..stops.size { is_met(stops[at], at, dots) }

  prove every i in 0..items.size { item_is_spaced(items[i], dots, axis, style) }
}

spec fn is_met(stop: Stop, at: Int, dots: [Int]) -> Bool {
  0 <= at < dots.size and every from in 0..dots.size, least: Int {
    if asks(stop, from, least) { dots[at] - dots[from] >= least }
  }
}

spec fn is_at(span: Span, item: Item, dots: [Int]) -> Bool {
  has_stops(item, dots.size)
    and span.low == dots[item.stops.low] - item.before
    and span.high == dots[item.stops.high] + item.after
}

spec fn figure_is_placed(figure: Figure, drawn: Span, axis: Axis, style: Style) -> Bool {
  (feature, door) = (figure.feature, opening(figure.has_posts, style.door))
  drawn.low >= 0
    and (if feature.kind is :doorway {
      layout_promises.is_wide(feature.box.span(axis), drawn, door)
    })
    and (if feature.kind is :label {
      if axis is :across {
        promises.fills_cells(drawn, 2, figure.cells())
      } else {
        promises.fills_cells(drawn, 3, 1)
      }
    })
}

spec fn pair_is_placed(
  a: Feature,
  b: Feature,
  drawn_a: Span,
  drawn_b: Span,
  axis: Axis,
  gap: Int?,
  is_mixed: Bool,
) -> Bool {
  (real_a, real_b) = (a.box.span(axis), b.box.span(axis))
  promises.not_reversed(real_a, real_b, drawn_a, drawn_b)
    and (if promises.is_built(a) and promises.is_built(b) {
      promises.same_order(real_a, real_b, drawn_a, drawn_b)
    })
    and (if a.kind is :label {
      promises.label_keeps_side(real_a, real_b, drawn_a, drawn_b, promises.is_built(b), is_mixed)
    })
    and (if gap is some(blanks) and real_a.high < real_b.low {
      drawn_a.high + blanks < drawn_b.low
    })
}

spec fn is_placed(
  figures: [Figure],
  spans: [Span],
  axis: Axis,
  beside: [Span],
  style: Style,
) -> Bool {
  spans.size == figures.size
    and beside.size == figures.size
    and (every i in 0..figures.size { figure_is_placed(figures[i], spans[i], axis, style) })
    and every i in 0..figures.size, j in 0..figures.size {
      pair_is_placed(
        figures[i].feature,
        figures[j].feature,
        spans[i],
        spans[j],
        axis,
        gap_for(
          figures[i].feature.kind,
          figures[j].feature.kind,
          beside[i],
          beside[j],
          axis,
          style.gap,
        ),
        axis is :across
          and promises.mixes_lengths(
            figures[i].feature.box.across.low,
            features_of(figures),
            spans,
          ),
      )
    }
}

proof fn spacing_places_figures(
  figures: [Figure],
  coordinates: [Int],
  items: [Item],
  dots: [Int],
  spans: [Span],
  axis: Axis,
  beside: [Span],
  style: Style,
) {
  require items.size == figures.size, spans.size == figures.size, beside.size == figures.size
  require dots.size == coordinates.size, rises(coordinates), never_falls(dots)
  require every i in 0..figures.size {
    describes(items[i], figures[i], coordinates, axis, beside[i])
  }

  require every i in 0..figures.size { is_at(spans[i], items[i], dots) }
  require is_spaced(items, dots, axis, style)
  require shifts_odd_labels(items, figures, axis)
  claim is_placed(figures, spans, axis, beside, style)

  prove every i in 0..figures.size {
    if items[i].is_shifted {
      promises.mixes_lengths(figures[i].feature.box.across.low, features_of(figures), spans)
    }
  }
}
