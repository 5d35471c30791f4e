// Why the building is the one that was written. Joining changes no bit of wall, and a wall only
// loses the bits that a doorway along it opens.
part of building

spec fn are_lines(kind: plan_file.Kind, features: [Feature]) -> Bool {
  every feature in features { feature.kind == kind and is_line(feature.box) }
}

spec fn is_covered(bit: Box, boxes: [Box]) -> Bool {
  any box in boxes { covers(box, bit) }
}

spec fn starts_by(a: Box, b: Box) -> Bool {
  if track_of(a) == track_of(b) { extent_of(a).low <= extent_of(b).low }
}

spec fn is_cut(wall: Box, bit: Box, doorways: [Feature]) -> Bool {
  any doorway in doorways {
    track_of(doorway.box) == track_of(wall)
      and extent_of(doorway.box).is_entered_by(bit.span(wall.direction()))
  }
}

// `standing` has only written walls, and all of them that no doorway opens. It only blocks a
// doorway where a written wall runs into one.
spec fn are_standing(standing: [Feature], walls: [Feature], doorways: [Feature]) -> Bool {
  (every piece in standing { piece.kind is :wall })
    and (every bit: Box {
      if is_bit(bit) and is_on(:wall, bit, standing) { is_on(:wall, bit, walls) }
    })
    and (every bit: Box {
      if is_bit(bit) and is_on(:wall, bit, walls) and not plan_promises.is_opened(bit, doorways) {
        is_on(:wall, bit, standing)
      }
    })
    and every piece in standing, doorway in doorways {
      if doorway.kind is :doorway and obstructs(piece.box, doorway.box) {
        any wall in walls { wall.kind is :wall and runs_into(wall.box, doorway.box) }
      }
    }
}

spec fn is_clear(span: Span, whole: Span, openings: [Span]) -> Bool {
  whole.contains(span) and every opening in openings { not opening.is_entered_by(span) }
}

spec fn is_within(span: Span, pieces: [Span]) -> Bool {
  any piece in pieces { piece.contains(span) }
}

proof fn doorways_pass(written: [Feature], standing: [Feature], doorways: [Feature]) {
  require doorways == written.filter(feature => feature.kind is :doorway)
  require are_standing(standing, written.filter(feature => feature.kind is :wall), doorways)
  claim are_standing(standing, written, written)
  claim if plan_promises.is_faultless(written) { plan_promises.doors_are_apart(doorways) }
  claim if plan_promises.is_faultless(written) {
    every doorway in doorways { promises.is_sound_doorway(doorway.box, standing) }
  }

  prove are_standing(standing, written, written)

  if plan_promises.is_faultless(written) {
    prove every doorway in doorways { promises.is_sound_doorway(doorway.box, standing) } by {
      prove written.has(doorway)

      // No door opens either end of this one, so a wall stands at each.
      has_end(doorway.box.across.low, doorway.box.down.low, written, standing)
      has_end(doorway.box.across.high, doorway.box.down.high, written, standing)
    }
  }
}

proof fn has_end(x: Int, y: Int, written: [Feature], standing: [Feature]) {
  require Int.min_value() <= x <= Int.max_value(), Int.min_value() <= y <= Int.max_value()
  require are_standing(standing, written, written), plan_promises.stands_at(x, y, written)
  claim promises.has_wall_at(x, y, standing)

  end = Box { across: Span { low: x, high: x }, down: Span { low: y, high: y } }
  prove is_on(:wall, end, written) and not plan_promises.is_opened(end, written)
  prove is_on(:wall, end, standing)
}

proof fn labels_pass(
  written: [Feature],
  standing: [Feature],
  doorways: [Feature],
  labels: [Feature],
) {
  require plan_promises.is_well_formed(written), are_standing(standing, written, written)
  require doorways == written.filter(feature => feature.kind is :doorway)
  require labels == written.filter(feature => feature.kind is :label)
  claim if promises.labels_are_alone(written) {
    promises.labels_are_alone(standing + doorways + labels)
  }

  if promises.labels_are_alone(written) { prove promises.labels_are_alone(labels) }
}

proof fn parts_make_building(
  written: [Feature],
  standing: [Feature],
  doorways: [Feature],
  labels: [Feature],
) {
  require are_standing(standing, written, written)
  require doorways == written.filter(feature => feature.kind is :doorway)
  require labels == written.filter(feature => feature.kind is :label)
  require every doorway in doorways { promises.is_sound_doorway(doorway.box, standing) }
  claim plan_promises.keeps_walls(written, standing + doorways + labels)
  claim plan_promises.keeps_each(:doorway, written, standing + doorways + labels)
  claim plan_promises.keeps_each(:label, written, standing + doorways + labels)
  claim every doorway in doorways {
    promises.is_sound_doorway(doorway.box, standing + doorways + labels)
  }

  prove plan_promises.keeps_walls(written, standing)
  prove (standing + doorways).filter(feature => feature.kind is :label) == []
  prove labels.filter(feature => feature.kind is :label) == labels
}
