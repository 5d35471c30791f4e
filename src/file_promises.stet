// What the words of a plan file mean, as README.md gives them. These share no logic with the code
// that they judge, apart from the library's reading of a decimal.
import ./geometry { Box, Span }
import ./plan_file { Coordinate, Feature, Plan }
import ./plan_promises { is_line }

// Every wall, room, door and label line is in the plan, at the coordinates that it gives.
pub spec fn loses_nothing(lines: [List<Str>], plan: Plan) -> Bool {
  every index in 0..lines.size { is_read(lines[index], index + 1, plan) }
}

pub spec fn is_read(words: [Str], line: Int, plan: Plan) -> Bool {
  if words.is_empty() { return true }

  arguments = words[1..]
  (if words[0] == "wall" { has_walls(plan.features, arguments) })
    and (if words[0] == "room" {
      any room in plan.rooms {
        has_corners(room, arguments, 0)
          and has_sides(plan.features, room)
          and (arguments.size == 4
            or any name in plan.features { name.line == line and is_name_of(name, room) })
      }
    })
    and (if words[0] == "door" {
      any door in plan.features { door.line == line and is_door_of(door, arguments) }
    })
    and (if words[0] == "label" {
      any label in plan.features { label.line == line and is_label_of(label, arguments) }
    })
}

// Everything in the plan comes from a line of the file.
pub spec fn adds_nothing(lines: [List<Str>], plan: Plan) -> Bool {
  (every feature in plan.features {
    1 <= feature.line <= lines.size and comes_from(feature, lines[feature.line - 1], plan.rooms)
  })
    and every room in plan.rooms {
      any words in lines {
        words.size > 0 and words[0] == "room" and has_corners(room, words[1..], 0)
      }
    }
}

spec fn comes_from(feature: Feature, words: [Str], rooms: [Box]) -> Bool {
  if words.is_empty() { return false }

  arguments = words[1..]
  (words[0] == "wall" and is_wall_of(feature, arguments))
    or (words[0] == "door" and is_door_of(feature, arguments))
    or (words[0] == "label" and is_label_of(feature, arguments))
    or (words[0] == "room" and any room in rooms {
      has_corners(room, arguments, 0)
        and ((feature.kind is :wall and is_side(feature.box, room))
          or (is_name_of(feature, room) and arguments.size > 4))
    })
}

// There's a wall from each point to the next.
pub spec fn has_walls(features: [Feature], arguments: [Str]) -> Bool {
  every at in 0..arguments.size - 2 {
    if at % 2 == 0 {
      any wall in features { wall.kind is :wall and has_corners(wall.box, arguments, at) }
    }
  }
}

pub spec fn is_wall_of(wall: Feature, arguments: [Str]) -> Bool {
  wall.kind is :wall
    and is_line(wall.box)
    and any at in 0..arguments.size { at % 2 == 0 and has_corners(wall.box, arguments, at) }
}

spec fn is_door_of(door: Feature, arguments: [Str]) -> Bool {
  door.kind is :doorway and is_line(door.box) and has_corners(door.box, arguments, 0)
}

spec fn is_name_of(name: Feature, room: Box) -> Bool {
  name.kind is :label and name.is_room_name and name.box == room
}

spec fn is_label_of(label: Feature, arguments: [Str]) -> Bool {
  label.kind is :label
    and not label.is_room_name
    and arguments.size >= 2
    and has_ends(label.box.across, arguments[0], arguments[0])
    and has_ends(label.box.down, arguments[1], arguments[1])
}

// Every room has some width and depth, and all four of its walls.
pub spec fn rooms_are_walled(plan: Plan) -> Bool {
  every room in plan.rooms {
    room.across.low < room.across.high
      and room.down.low < room.down.high
      and has_sides(plan.features, room)
  }
}

pub spec fn has_sides(features: [Feature], room: Box) -> Bool {
  (any top in features { top.kind is :wall and is_level(top.box, room, room.down.low) })
    and (any bottom in features {
      bottom.kind is :wall and is_level(bottom.box, room, room.down.high)
    })
    and (any left in features {
      left.kind is :wall and is_upright(left.box, room, room.across.low)
    })
    and (any right in features {
      right.kind is :wall and is_upright(right.box, room, room.across.high)
    })
}

spec fn is_side(wall: Box, room: Box) -> Bool {
  is_line(wall)
    and (is_level(wall, room, room.down.low)
      or is_level(wall, room, room.down.high)
      or is_upright(wall, room, room.across.low)
      or is_upright(wall, room, room.across.high))
}

spec fn is_level(wall: Box, room: Box, y: Int) -> Bool {
  wall.across == room.across and wall.down.low == y and wall.down.high == y
}

spec fn is_upright(wall: Box, room: Box, x: Int) -> Bool {
  wall.down == room.down and wall.across.low == x and wall.across.high == x
}

// The four arguments from `at` are X Y X Y.
pub spec fn has_corners(box: Box, arguments: [Str], at: Int) -> Bool {
  0 <= at < arguments.size - 3
    and has_ends(box.across, arguments[at], arguments[at + 2])
    and has_ends(box.down, arguments[at + 1], arguments[at + 3])
}

spec fn has_ends(span: Span, one: Str, other: Str) -> Bool {
  Coordinate.read(one) is some(a)
    and Coordinate.read(other) is some(b)
    and span.low == min(a.units, b.units)
    and span.high == max(a.units, b.units)
}
