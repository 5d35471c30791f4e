// Chooses where a room's name goes, so that it's never inside a room within that room.
import ./geometry { Axis, Box, Span }

// Returns the point for the name of `room`, or none if its inner rooms fill it. `rooms` has every
// room of the plan.
pub fn place_name(room: Box, rooms: [Box]) -> Box? {
  inner = rooms.filter(other => room.contains(other) and other != room)
  middle = room.middle()
  if not inner.any(other => other.meets(middle)) { return middle }
  piece = try largest_free_piece(room, inner)
  piece.middle()
}

// The sides of the inner rooms cut the room into rows and columns of pieces. Of the largest that
// are outside every inner room, this returns the highest, and then the leftmost.
fn largest_free_piece(room: Box, inner: [Box]) -> Box? {
  columns = strips(room, inner, :across)
  from_left = inner.sorted_by(other => other.across.low)
  var largest: Box? = none
  for row in strips(room, inner, :down) {
    column = widest_free_column(row, columns, from_left) else continue
    piece = Box { across: column, down: row }
    if largest is some(best) and best.area() >= piece.area() { continue }
    largest = piece
  }

  largest
}

// Returns the first of the widest columns that no inner room covers in this row. `inner` is sorted
// from the left, so that one pass over it serves all of the columns.
fn widest_free_column(row: Span, columns: [Span], inner: [Box]) -> Span? {
  var widest: Span? = none, passed = 0, covered_to = Int.min_value()
  for column in columns {
    while passed < inner.size and inner[passed].across.low <= column.low {
      other = inner[passed]
      if other.down.contains(row) { covered_to = max(covered_to, other.across.high) }
      passed += 1
    }

    if covered_to >= column.high { continue }
    if widest is some(best) and best.length() >= column.length() { continue }
    widest = column
  }

  widest
}

// The spans from each side of the room or an inner room to the next, in order.
fn strips(room: Box, inner: [Box], axis: Axis) -> List<Span> {
  boxes = inner + [room]
  var cuts = boxes.map(box => box.span(axis).low) + boxes.map(box => box.span(axis).high)
  cuts.sort()
  cuts.dedup()
  List.filled_by(cuts.size - 1, at => Span { low: cuts[at], high: cuts[at + 1] })
}
