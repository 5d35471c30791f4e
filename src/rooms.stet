// Chooses where a room's name goes, so that it's never inside a room within that room.
part rooms_proof

import ./geometry { Axis, Box, Span }
import ./promises

// Returns the point for the name of `room`, or none if its inner rooms fill it. `rooms` has every
// room of the plan.
pub fn place_name(room: Box, rooms: [Box]) -> Box? {
  require not room.across.is_point() and not room.down.is_point()
  claim if result is some(spot) { promises.stays_in_room(spot, room, rooms) }
  claim if result is some(spot) { promises.stays_off_walls(spot, room, rooms) }
  claim if result is none { promises.is_filled(room, rooms) }

  inner = rooms.filter(other => room.contains(other) and other != room)
  middle = room.middle()
  if not inner.any(other => other.meets(middle)) { return middle }
  piece = try largest_free_piece(room, inner)
  piece.middle()
}

// The sides of the inner rooms cut the room into rows and columns of pieces. Of the largest that
// are outside every inner room, this returns the highest, and then the leftmost.
fn largest_free_piece(room: Box, inner: [Box]) -> Box? {
  proved require every other in inner { room.contains(other) }
  claim if result is some(piece) { is_free_piece(piece, room, inner) }
  claim if result is none {
    every x in room.across.low..room.across.high, y in room.down.low..room.down.high {
      any other in inner { promises.has_square(other, x, y) }
    }
  }

  columns = strips(room, inner, :across)
  from_left = inner.sorted_by(other => other.across.low)
  var largest: Box? = none
  rows = strips(room, inner, :down)
  for done, row in rows {
    invariant if largest is none {
      every i in 0..done, column in columns { is_covered(column, rows[i], from_left) }
    }

    column = widest_free_column(row, columns, from_left) else continue
    piece = Box { across: column, down: row }
    if largest is some(best) and best.area() >= piece.area() { continue }
    largest = piece
  }

  largest
}

// Returns the first of the widest columns that no inner room covers in this row. `inner` is sorted
// from the left, so that one pass over it serves all of the columns.
fn widest_free_column(row: Span, columns: [Span], inner: [Box]) -> Span? {
  proved require every a in 0..inner.size, b in a..inner.size {
    inner[a].across.low <= inner[b].across.low
  }

  proved require are_in_order(columns)
  claim if result is some(column) { columns.has(column) and not is_covered(column, row, inner) }
  claim if result is none {
    every column in columns { is_covered(column, row, inner) }
  }

  var widest: Span? = none, passed = 0, covered_to = Int.min_value()
  for done, column in columns {
    invariant passed == 0 or (done > 0 and inner[passed - 1].across.low <= columns[done - 1].low)
    invariant reaches(inner, passed, row, covered_to)

    while passed < inner.size and inner[passed].across.low <= column.low {
      other = inner[passed]
      if other.down.contains(row) { covered_to = max(covered_to, other.across.high) }
      passed += 1
    }

    if covered_to >= column.high { continue }
    if widest is some(best) and best.length() >= column.length() { continue }
    widest = column
  }

  widest
}

// The spans from each side of the room or an inner room to the next, in order.
fn strips(room: Box, inner: [Box], axis: Axis) -> List<Span> {
  proved require every other in inner { room.contains(other) }
  claim are_in_order(result)
  claim every strip in result { is_strip(strip, room, inner, axis) }
  claim every at in room.span(axis).low..room.span(axis).high {
    any strip in result { strip.low <= at < strip.high }
  }

  boxes = inner + [room]
  var cuts = boxes.map(box => box.span(axis).low) + boxes.map(box => box.span(axis).high)
  cuts.sort()
  cuts.dedup()
  List.filled_by(cuts.size - 1, at => Span { low: cuts[at], high: cuts[at + 1] })
}
