// Why what's promised of the layout is true of the finished maps.
part of atlas

// A step toward `doorways_can_be_felt`, which adds the posts and the width.
spec fn doorways_end_on_walls(marks: [Mark]) -> Bool {
  every doorway in marks {
    if doorway.kind is :doorway { page_promises.has_walls_only_at_ends(doorway.dots, marks) }
  }
}

// A doorway's ends keep their order with those of the walls that they're on.
proof fn ends_are_drawn(features: [Feature], boxes: [Box], marks: [Mark]) {
  require boxes.size == features.size, marks.size == features.size
  require every i in 0..marks.size {
    marks[i].kind == features[i].kind and marks[i].dots == boxes[i]
  }

  require promises.is_sound(features)
  require promises.keeps_order(features, boxes),
    layout_promises.keeps_doorways_open(features, boxes)
  claim doorways_end_on_walls(marks)
}

// No wall has a dot inside a doorway, and nor has another doorway, so only its own posts are there.
proof fn posts_are_drawn(
  features: [Feature],
  figures: [Figure],
  boxes: [Box],
  marks: [Mark],
  gap: Int,
  door: Int,
) {
  require marks.size == features.size,
    layout_promises.features_of(figures) == features,
    gap >= 1,
    door >= 1
  require promises.is_sound(features),
    plan_promises.doors_are_apart(features),
    plan_promises.doors_are_lines(features)
  require layout_promises.is_laid_out(figures, boxes, gap, door)
  require doorways_end_on_walls(marks)
  require every i in 0..marks.size {
    marks[i].kind == features[i].kind
      and marks[i].dots == boxes[i]
      and marks[i].has_posts == figures[i].has_posts
      and figures[i].has_posts
        == (features[i].kind is :doorway and promises.is_wall_to_wall(features[i].box, features))
  }

  claim page_promises.doorways_can_be_felt(features, marks, door)

  prove every i in 0..features.size, j in 0..features.size {
    if features[i].kind is :doorway and features[j].kind is :doorway and i != j {
      not promises.obstructs(boxes[j], boxes[i])
    }
  }

  prove every i in 0..features.size {
    if features[i].kind is :doorway { plan_promises.is_line(boxes[i]) }
  }
}

spec fn are_labeled(figures: [Figure], settings: Settings) -> Bool {
  every figure in figures {
    name = figure.feature.name
    if figure.code is some(code) {
      page_promises.cells_of(code) >= 2
        and page_promises.cells_of(code) <= settings.cells
        and page_promises.is_true_to(code, name)
        and (code is :number(_))
          == (settings.numbers
            and page_promises.has_number(name, settings.cells - 1)
            and not figures.any(
              other => other.feature.kind is :label
                and page_promises.share_number(name, other.feature.name)
            ))
        and every other in figures {
          if other.code is some(other_code) {
            (name == other.feature.name) == page_promises.feel_alike(code, other_code)
          }
        }
    }
  }
}

proof fn names_are_the_labels(names: [Text], figures: [Figure]) {
  require every figure in figures {
    if figure.feature.kind is :label { names.has(figure.feature.name) }
  }

  require every name in names {
    any figure in figures {
      figure.feature.kind is :label and figure.feature.name == name
    }
  }

  claim every name in names {
    names.any(other => page_promises.share_number(name, other)) == figures.any(
      other => other.feature.kind is :label and page_promises.share_number(name, other.feature.name)
    )
  }
}

proof fn labels_are_true(figures: [Figure], marks: [Mark], settings: Settings) {
  require are_labeled(figures, settings), marks.size == figures.size
  require every i in 0..marks.size {
    marks[i].kind == figures[i].feature.kind
      and marks[i].name == figures[i].feature.name
      and marks[i].code == figures[i].code
  }

  claim page_promises.codes_tell_names_apart(marks)
  claim page_promises.codes_are_true(marks)
  claim page_promises.numbers_are_as_asked(marks, settings)
}

spec fn is_built_on(bit: Box, features: [Feature]) -> Bool {
  any feature in features {
    promises.is_built(feature) and promises.covers(feature.box, bit)
  }
}

spec fn is_on_outline(bit: Box, room: Box) -> Bool {
  promises.covers(room, bit)
    and (bit.across.high == room.across.low
      or bit.across.low == room.across.high
      or bit.down.high == room.down.low
      or bit.down.low == room.down.high)
}

// Each bit of the room's outline is a wall or a doorway.
spec fn is_enclosed(room: Box, features: [Feature]) -> Bool {
  room.across.low < room.across.high and room.down.low < room.down.high and every bit: Box {
    if plan_promises.is_bit(bit) and is_on_outline(bit, room) { is_built_on(bit, features) }
  }
}

proof fn walls_enclose(room: Box, written: [Feature], features: [Feature]) {
  require room.across.low < room.across.high, room.down.low < room.down.high
  require file_promises.has_sides(written, room)
  require plan_promises.keeps_walls(written, features),
    plan_promises.keeps_each(:doorway, written, features)
  claim is_enclosed(room, features)
}

proof fn labels_keep_to_room(room: Box, features: [Feature], boxes: [Box], gap: Int) {
  require is_enclosed(room, features), promises.is_sound(features), gap >= 1
  require promises.is_faithful(features, boxes, gap)
  claim promises.keeps_labels_in_room(room, features, boxes, gap)

  left = side_of(room, :across, room.across.low, features)
  right = side_of(room, :across, room.across.high, features)
  top = side_of(room, :down, room.down.low, features)
  bottom = side_of(room, :down, room.down.high, features)
  drawn = Box {
    across: Span { low: boxes[left].across.low, high: boxes[right].across.low },
    down: Span { low: boxes[top].down.low, high: boxes[bottom].down.low },
  }

  prove promises.is_drawn_as(room, drawn, features, boxes)
  prove every i in 0..features.size {
    if features[i].kind is :label {
      promises.keeps_side_of_room(features[i].box, room, boxes[i], drawn, gap)
    }
  } by {
    if features[i].kind is :label { label_keeps_to_room(i, room, drawn, features, boxes, gap) }
  }
}

// The index of a wall or a doorway that runs along the room's side at `at`.
spec fn side_of(room: Box, axis: Axis, at: Int, features: [Feature]) -> Int {
  require is_enclosed(room, features), promises.are_straight(features)
  require at == room.span(axis).low or at == room.span(axis).high
  claim 0 <= result < features.size and promises.lies_at(features[result], axis, at)

  line = Span { low: at, high: at }
  start = room.span(axis.other()).low
  step = Span { low: start, high: start + 1 }
  bit = if axis is :across {
    Box { across: line, down: step }
  } else {
    Box { across: step, down: line }
  }

  prove is_built_on(bit, features)
  features.find_where(feature => promises.lies_at(feature, axis, at)) else -1
}

// A label is kept from the walls that are straight left of, right of, above and below it, or else
// from the point of the room that's nearest to it.
proof fn label_keeps_to_room(
  i: Int,
  room: Box,
  drawn: Box,
  features: [Feature],
  boxes: [Box],
  gap: Int,
) {
  require is_enclosed(room, features), promises.is_sound(features), gap >= 1
  require promises.is_faithful(features, boxes, gap)
  require promises.is_drawn_as(room, drawn, features, boxes)
  require 0 <= i < features.size, features[i].kind is :label
  claim promises.keeps_side_of_room(features[i].box, room, boxes[i], drawn, gap)

  spot = features[i].box
  if promises.is_inside(spot, room) {
    prove is_built_on(
      Box { across: Span { low: room.across.low, high: room.across.low }, down: spot.down },
      features,
    )
    prove drawn.across.low + gap < boxes[i].across.low
    prove is_built_on(
      Box { across: Span { low: room.across.high, high: room.across.high }, down: spot.down },
      features,
    )
    prove boxes[i].across.high + gap < drawn.across.high
    prove is_built_on(
      Box { across: spot.across, down: Span { low: room.down.low, high: room.down.low } },
      features,
    )
    prove drawn.down.low + gap < boxes[i].down.low
    prove is_built_on(
      Box { across: spot.across, down: Span { low: room.down.high, high: room.down.high } },
      features,
    )
    prove boxes[i].down.high + gap < drawn.down.high
  } else {
    x = min(max(spot.across.low, room.across.low), room.across.high)
    y = min(max(spot.down.low, room.down.low), room.down.high)
    prove is_built_on(
      Box { across: Span { low: x, high: x }, down: Span { low: y, high: y } },
      features,
    )
    prove not promises.touch(spot, room)
  }
}
