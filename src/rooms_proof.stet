// Why a name lands on its room's own floor. No side of an inner room runs through a piece, so each
// piece is either covered by one inner room or outside them all.
part of rooms

spec fn are_in_order(strips: [Span]) -> Bool {
  (every strip in strips { strip.low < strip.high })
    and (every at in 1..strips.size { strips[at - 1].high == strips[at].low })
}

spec fn is_side(at: Int, room: Box, inner: [Box], axis: Axis) -> Bool {
  at == room.span(axis).low
    or at == room.span(axis).high
    or any other in inner { at == other.span(axis).low or at == other.span(axis).high }
}

spec fn is_strip(strip: Span, room: Box, inner: [Box], axis: Axis) -> Bool {
  room.span(axis).low <= strip.low < strip.high <= room.span(axis).high
    and is_side(strip.low, room, inner, axis)
    and is_side(strip.high, room, inner, axis)
    and every other in inner {
      not (strip.low < other.span(axis).low < strip.high)
        and not (strip.low < other.span(axis).high < strip.high)
    }
}

spec fn is_covered(column: Span, row: Span, inner: [Box]) -> Bool {
  any other in inner { other.across.contains(column) and other.down.contains(row) }
}

spec fn is_free_piece(piece: Box, room: Box, inner: [Box]) -> Bool {
  is_strip(piece.across, room, inner, :across)
    and is_strip(piece.down, room, inner, :down)
    and not is_covered(piece.across, piece.down, inner)
}

// Of the first `count` inner rooms, those in the row reach just as far right as `end`.
spec fn reaches(inner: [Box], count: Int, row: Span, end: Int) -> Bool {
  0 <= count <= inner.size
    and (every i in 0..count {
      if inner[i].down.contains(row) { inner[i].across.high <= end }
    })
    and (end == Int.min_value()
      or any i in 0..count { inner[i].down.contains(row) and inner[i].across.high == end })
}
