// What's promised to the plan's author: that the building which is drawn is the one that was
// `written`. These share no logic with the code that they judge.
import ./geometry { Box }
import ./plan_file { Feature, Kind, Plan }
import ./promises { covers, has_point, obstructs }

// Walls and doorways are lines across or down, and labels are points.
pub spec fn is_well_formed(written: [Feature]) -> Bool {
  every feature in written {
    if feature.kind is :label { steps(feature.box) == 0 } else { is_line(feature.box) }
  }
}

pub spec fn is_line(box: Box) -> Bool {
  (box.across.low == box.across.high) != (box.down.low == box.down.high)
}

// A bit is a point, or one step of a thousandth. Points alone wouldn't tell a hairline gap from a
// wall.
pub spec fn is_bit(bit: Box) -> Bool { steps(bit) <= 1 }

spec fn steps(box: Box) -> Int {
  box.across.high - box.across.low + box.down.high - box.down.low
}

pub spec fn is_on(kind: Kind, bit: Box, features: [Feature]) -> Bool {
  any feature in features { feature.kind == kind and covers(feature.box, bit) }
}

// Whether `bit` is in the doorway, and isn't just one of its ends.
pub spec fn opens(doorway: Box, bit: Box) -> Bool {
  covers(doorway, bit) and obstructs(bit, doorway)
}

pub spec fn is_opened(bit: Box, written: [Feature]) -> Bool {
  any feature in written { feature.kind is :doorway and opens(feature.box, bit) }
}

// The walls are just what was written, less the inside of each door.
pub spec fn keeps_walls(written: [Feature], built: [Feature]) -> Bool {
  every bit: Box {
    if is_bit(bit) {
      is_on(:wall, bit, built) == (is_on(:wall, bit, written) and not is_opened(bit, written))
    }
  }
}

// None is lost, added, repeated, moved or renamed.
pub spec fn keeps_each(kind: Kind, written: [Feature], built: [Feature]) -> Bool {
  built.filter(feature => feature.kind == kind) == written.filter(feature => feature.kind == kind)
}

// The plan has none of the faults that README.md refuses one for.
pub spec fn is_faultless(written: [Feature]) -> Bool {
  (any feature in written { feature.kind is :wall })
    and promises.labels_are_alone(written)
    and doors_are_apart(written)
    and every door in written {
      if door.kind is :doorway {
        stands_at(door.box.across.low, door.box.down.low, written)
          and stands_at(door.box.across.high, door.box.down.high, written)
          and every wall in written { not (wall.kind is :wall and runs_into(wall.box, door.box)) }
      }
    }
}

pub spec fn doors_are_lines(features: [Feature]) -> Bool {
  every door in features {
    if door.kind is :doorway { is_line(door.box) }
  }
}

pub spec fn doors_are_apart(written: [Feature]) -> Bool {
  every i in 0..written.size, j in 0..i {
    if written[i].kind is :doorway and written[j].kind is :doorway {
      not clash(written[j].box, written[i].box)
    }
  }
}

// Two doors overlap or cross.
pub spec fn clash(a: Box, b: Box) -> Bool { obstructs(a, b) and obstructs(b, a) }

pub spec fn stands_at(x: Int, y: Int, written: [Feature]) -> Bool {
  every bit: Box {
    if steps(bit) == 0 and has_point(bit, x, y) {
      is_on(:wall, bit, written) and not is_opened(bit, written)
    }
  }
}

pub spec fn runs_into(wall: Box, door: Box) -> Bool {
  not are_parallel(wall, door) and obstructs(wall, door)
}

pub spec fn are_parallel(a: Box, b: Box) -> Bool {
  (a.down.low == a.down.high) == (b.down.low == b.down.high)
}

pub spec fn places_names(written: Plan, plan: Plan) -> Bool {
  plan.rooms == written.rooms
    and plan.features.size == written.features.size
    and every i in 0..plan.features.size {
      is_placed(plan.features[i], written.features[i], written.rooms)
    }
}

// Inner rooms fill some room that has a name.
pub spec fn has_filled_room(written: [Feature], rooms: [Box]) -> Bool {
  any name in written { name.is_room_name and promises.is_filled(name.box, rooms) }
}

// A room's name covers that room as it's written, and moves to its own floor. Nothing else changes.
pub spec fn is_placed(placed: Feature, written: Feature, rooms: [Box]) -> Bool {
  if written.is_room_name {
    placed == Feature { ..written, box: placed.box }
      and promises.stays_in_room(placed.box, written.box, rooms)
      and promises.stays_off_walls(placed.box, written.box, rooms)
  } else {
    placed == written
  }
}
