// What a drawing promises its reader. `features` is the building, and `boxes` has the dots that
// each feature takes up. These share no logic with the code that they judge.
import ./geometry { Axis, Box, Span }
import ./plan_file { Feature }

// What the rest take for granted of the building. Every doorway is open and has a wall at each
// end, and every label is a point that touches nothing else.
pub spec fn is_sound(features: [Feature]) -> Bool {
  (every feature in features {
    if feature.kind is :doorway { is_sound_doorway(feature.box, features) }
  })
    and labels_are_alone(features)
    and are_straight(features)
}

// A label is a point, and nothing has any thickness.
pub spec fn are_straight(features: [Feature]) -> Bool {
  every feature in features {
    (is_upright, is_level) = (
      feature.box.across.low == feature.box.across.high,
      feature.box.down.low == feature.box.down.high,
    )
    if feature.kind is :label { is_upright and is_level } else { is_upright or is_level }
  }
}

// No wall is in the doorway, and one is at each of its ends.
pub spec fn is_sound_doorway(doorway: Box, features: [Feature]) -> Bool {
  (every wall in features { not (wall.kind is :wall and obstructs(wall.box, doorway)) })
    and has_wall_at(doorway.across.low, doorway.down.low, features)
    and has_wall_at(doorway.across.high, doorway.down.high, features)
}

pub spec fn has_wall_at(x: Int, y: Int, features: [Feature]) -> Bool {
  any wall in features { wall.kind is :wall and has_point(wall.box, x, y) }
}

// A wall at right angles to the doorway meets each of its ends, so it's no break in a wall.
pub spec fn is_wall_to_wall(doorway: Box, features: [Feature]) -> Bool {
  (any wall in features {
    is_square_at(doorway.across.low, doorway.down.low, wall, doorway)
  })
    and any wall in features {
      is_square_at(doorway.across.high, doorway.down.high, wall, doorway)
    }
}

spec fn is_square_at(x: Int, y: Int, wall: Feature, doorway: Box) -> Bool {
  wall.kind is :wall
    and has_point(wall.box, x, y)
    and if doorway.down.low == doorway.down.high {
      wall.box.down.low < wall.box.down.high
    } else {
      wall.box.across.low < wall.box.across.high
    }
}

pub spec fn labels_are_alone(features: [Feature]) -> Bool {
  every i in 0..features.size, j in 0..features.size {
    if features[i].kind is :label and i != j { not touch(features[i].box, features[j].box) }
  }
}

pub spec fn has_point(box: Box, x: Int, y: Int) -> Bool {
  box.across.low <= x <= box.across.high and box.down.low <= y <= box.down.high
}

// The drawing keeps the building's joints, gaps and order. What a reader feels of each doorway and
// label is in page_promises.stet.
pub spec fn is_faithful(features: [Feature], boxes: [Box], gap: Int) -> Bool {
  boxes.size == features.size
    and (every box in boxes { box.across.low >= 0 and box.down.low >= 0 })
    and keeps_joints(features, boxes)
    and keeps_gaps(features, boxes, gap)
    and keeps_order(features, boxes)
    and never_reverses(features, boxes)
    and keeps_label_order(features, boxes)
}

// Walls and doorways that meet in the building meet in the drawing.
pub spec fn keeps_joints(features: [Feature], boxes: [Box]) -> Bool {
  every i in 0..features.size, j in 0..features.size {
    if is_built(features[i]) and is_built(features[j]) and touch(features[i].box, features[j].box) {
      touch(boxes[i], boxes[j])
    }
  }
}

// Things that don't meet have `gap` blank columns or `gap` blank rows between them.
pub spec fn keeps_gaps(features: [Feature], boxes: [Box], gap: Int) -> Bool {
  every i in 0..features.size, j in 0..features.size {
    touch(features[i].box, features[j].box)
      or apart(boxes[i].across, boxes[j].across, gap)
      or apart(boxes[i].down, boxes[j].down, gap)
  }
}

// The ends of walls and doorways compare on the page just as they do in the building.
pub spec fn keeps_order(features: [Feature], boxes: [Box]) -> Bool {
  every i in 0..features.size, j in 0..features.size {
    if is_built(features[i]) and is_built(features[j]) {
      same_order(features[i].box.across, features[j].box.across, boxes[i].across, boxes[j].across)
        and same_order(features[i].box.down, features[j].box.down, boxes[i].down, boxes[j].down)
    }
  }
}

// Nothing, not even a label, ends up wholly on the wrong side of anything else.
pub spec fn never_reverses(features: [Feature], boxes: [Box]) -> Bool {
  every i in 0..features.size, j in 0..features.size {
    not_reversed(features[i].box.across, features[j].box.across, boxes[i].across, boxes[j].across)
      and not_reversed(features[i].box.down, features[j].box.down, boxes[i].down, boxes[j].down)
  }
}

// A label's middle dot never passes the end of a wall or a doorway, or the middle of another label.
// It's in line with those that its point is in line with, or within a dot of them where labels of
// odd and even lengths are one above another.
pub spec fn keeps_label_order(features: [Feature], boxes: [Box]) -> Bool {
  columns = boxes.map(box => box.across)
  every i in 0..features.size, j in 0..features.size {
    if features[i].kind is :label {
      label_keeps_side(
        features[i].box.across,
        features[j].box.across,
        boxes[i].across,
        boxes[j].across,
        is_built(features[j]),
        mixes_lengths(features[i].box.across.low, features, columns),
      )
        and label_keeps_side(
          features[i].box.down,
          features[j].box.down,
          boxes[i].down,
          boxes[j].down,
          is_built(features[j]),
          false,
        )
    }
  }
}

// Of the labels at `x`, one is drawn on an odd number of cells, and another on an even number.
pub spec fn mixes_lengths(x: Int, features: [Feature], columns: [Span]) -> Bool {
  has_label_at(x, 0, features, columns) and has_label_at(x, 1, features, columns)
}

pub spec fn has_label_at(x: Int, parity: Int, features: [Feature], columns: [Span]) -> Bool {
  columns.size == features.size and any i in 0..features.size {
    features[i].kind is :label
      and features[i].box.across.low == x
      and (columns[i].high - columns[i].low + 1) / 2 % 2 == parity
  }
}

pub spec fn is_built(feature: Feature) -> Bool { feature.kind is :wall | :doorway }

pub spec fn touch(a: Box, b: Box) -> Bool {
  not apart(a.across, b.across, 0) and not apart(a.down, b.down, 0)
}

pub spec fn covers(outer: Box, inner: Box) -> Bool {
  outer.across.low <= inner.across.low
    and inner.across.high <= outer.across.high
    and outer.down.low <= inner.down.low
    and inner.down.high <= outer.down.high
}

pub spec fn apart(a: Span, b: Span, gap: Int) -> Bool {
  a.high + gap < b.low or b.high + gap < a.low
}

pub spec fn same_order(a: Span, b: Span, drawn_a: Span, drawn_b: Span) -> Bool {
  (a.low < b.low) == (drawn_a.low < drawn_b.low)
    and (a.low < b.high) == (drawn_a.low < drawn_b.high)
    and (a.high < b.low) == (drawn_a.high < drawn_b.low)
    and (a.high < b.high) == (drawn_a.high < drawn_b.high)
}

pub spec fn not_reversed(a: Span, b: Span, drawn_a: Span, drawn_b: Span) -> Bool {
  if a.high <= b.low { drawn_a.low <= drawn_b.high }
}

pub spec fn label_keeps_side(
  label: Span,
  other: Span,
  drawn_label: Span,
  drawn_other: Span,
  is_other_built: Bool,
  is_mixed: Bool,
) -> Bool {
  middle = middle_dot(drawn_label)
  if is_other_built {
    not_swapped(label.low, other.low, middle, drawn_other.low, is_mixed)
      and not_swapped(label.low, other.high, middle, drawn_other.high, is_mixed)
  } else {
    not_swapped(label.low, other.low, middle, middle_dot(drawn_other), is_mixed)
  }
}

spec fn middle_dot(drawn: Span) -> Int { drawn.low + (drawn.high - drawn.low + 1) / 2 }

spec fn not_swapped(a: Int, b: Int, drawn_a: Int, drawn_b: Int, is_mixed: Bool) -> Bool {
  play = if a == b and is_mixed { 1 } else { 0 }
  (if a <= b { drawn_a <= drawn_b + play }) and (if b <= a { drawn_b <= drawn_a + play })
}

pub spec fn obstructs(wall: Box, doorway: Box) -> Bool {
  touch(wall, doorway) and (enters(wall.across, doorway.across) or enters(wall.down, doorway.down))
}

spec fn enters(wall: Span, doorway: Span) -> Bool {
  doorway.low < doorway.high and doorway.low < wall.high and wall.low < doorway.high
}

pub spec fn fills_cells(drawn: Span, cell_dots: Int, cells: Int) -> Bool {
  cell_dots > 0 and drawn.low % cell_dots == 0 and drawn.high - drawn.low + 1 == cell_dots * cells
}

// The `room` is drawn, and each label's dots are in it just if its point is, with `gap` blank dots
// between them and its walls.
pub spec fn keeps_labels_in_room(room: Box, features: [Feature], boxes: [Box], gap: Int) -> Bool {
  any drawn: Box {
    is_drawn_as(room, drawn, features, boxes) and every i in 0..features.size {
      if features[i].kind is :label {
        keeps_side_of_room(features[i].box, room, boxes[i], drawn, gap)
      }
    }
  }
}

// Each side of `drawn` is where a wall or a doorway along that side of `room` was drawn.
pub spec fn is_drawn_as(room: Box, drawn: Box, features: [Feature], boxes: [Box]) -> Bool {
  is_drawn_at(:across, room.across.low, drawn.across.low, features, boxes)
    and is_drawn_at(:across, room.across.high, drawn.across.high, features, boxes)
    and is_drawn_at(:down, room.down.low, drawn.down.low, features, boxes)
    and is_drawn_at(:down, room.down.high, drawn.down.high, features, boxes)
}

pub spec fn is_drawn_at(axis: Axis, at: Int, dot: Int, features: [Feature], boxes: [Box]) -> Bool {
  any i in 0..features.size {
    lies_at(features[i], axis, at) and boxes[i].span(axis).low == dot
  }
}

pub spec fn lies_at(feature: Feature, axis: Axis, at: Int) -> Bool {
  is_built(feature) and feature.box.span(axis).low == at and feature.box.span(axis).high == at
}

pub spec fn keeps_side_of_room(spot: Box, room: Box, label: Box, drawn: Box, gap: Int) -> Bool {
  (if touch(spot, room) {
    is_amid(label.across, drawn.across, gap) and is_amid(label.down, drawn.down, gap)
  })
    and (if not is_inside(spot, room) {
      apart(label.across, drawn.across, gap) or apart(label.down, drawn.down, gap)
    })
}

spec fn is_amid(label: Span, room: Span, gap: Int) -> Bool {
  room.low + gap < label.low and label.high + gap < room.high
}

// The rest are about the point that's chosen for the name of `room`, among all of the plan's
// `rooms`.

// A name is never outside its room, and never inside a room within it.
pub spec fn stays_in_room(spot: Box, room: Box, rooms: [Box]) -> Bool {
  spot.across.low == spot.across.high
    and spot.down.low == spot.down.high
    and touch(spot, room)
    and every other in rooms {
      if is_inner(other, room) { not is_inside(spot, other) }
    }
}

// Nor is it on any of their walls, so long as there's a whole coordinate halfway between any two.
pub spec fn stays_off_walls(spot: Box, room: Box, rooms: [Box]) -> Bool {
  if is_even(room) and rooms.all(other => is_even(other)) {
    is_inside(spot, room) and every other in rooms {
      if is_inner(other, room) { not touch(spot, other) }
    }
  }
}

// Not even the smallest square of the room is outside its inner rooms.
pub spec fn is_filled(room: Box, rooms: [Box]) -> Bool {
  every x in room.across.low..room.across.high, y in room.down.low..room.down.high {
    any other in rooms { is_inner(other, room) and has_square(other, x, y) }
  }
}

pub spec fn has_square(room: Box, x: Int, y: Int) -> Bool {
  room.across.low <= x < room.across.high and room.down.low <= y < room.down.high
}

spec fn is_inner(other: Box, room: Box) -> Bool {
  other != room
    and room.across.low <= other.across.low
    and other.across.high <= room.across.high
    and room.down.low <= other.down.low
    and other.down.high <= room.down.high
}

pub spec fn is_inside(spot: Box, room: Box) -> Bool {
  room.across.low < spot.across.low < room.across.high
    and room.down.low < spot.down.low < room.down.high
}

spec fn is_even(room: Box) -> Bool {
  room.across.low % 2 == 0
    and room.across.high % 2 == 0
    and room.down.low % 2 == 0
    and room.down.high % 2 == 0
}
