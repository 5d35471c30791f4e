// Turns the features that a file lists into the building that's drawn: walls along the same line
// are joined, doorways are cut out of them, and a plan that contradicts itself is refused.
part building_proof

import ./geometry { Axis, Box, Span }
import ./plan_file { Feature, Mistake }
import ./plan_promises { is_bit, is_line, is_on, runs_into }
import ./promises { covers, obstructs }

pub data NoWalls {}

// Returns the walls that are left standing, and then the doorways and labels in the file's order.
pub fn assemble(written: [Feature]) -> List<Feature> {
  proved require plan_promises.is_well_formed(written)
  claim if succeeds { plan_promises.keeps_walls(written, result) }
  claim if succeeds { plan_promises.keeps_each(:doorway, written, result) }
  claim if succeeds { plan_promises.keeps_each(:label, written, result) }
  claim if succeeds { promises.is_sound(result) }
  claim if succeeds { plan_promises.doors_are_apart(result) }
  claim if succeeds { plan_promises.doors_are_lines(result) }
  claim if plan_promises.is_faultless(written) { succeeds }

  walls = written.filter(feature => feature.kind is :wall)
  if walls.is_empty() { fail NoWalls {} }

  doorways = written.filter(feature => feature.kind is :doorway)
  standing = standing_walls(walls, doorways)
  labels = written.filter(feature => feature.kind is :label)
  proof doorways_pass(written, standing, doorways)
  for index, doorway in doorways { check_doorway(doorway, doorways[..index], standing) }

  proof labels_pass(written, standing, doorways, labels)
  proof parts_make_building(written, standing, doorways, labels)
  with_labels(standing + doorways, labels)
}

fn with_labels(take built: List<Feature>, labels: [Feature]) -> List<Feature> {
  proved require promises.labels_are_alone(built), every label in labels { label.kind is :label }
  claim if promises.labels_are_alone(old built + labels) { succeeds }
  claim if succeeds {
    result == old built + labels and promises.labels_are_alone(result)
  }

  var features = built
  for label in labels {
    if features.first_where(other => other.box.meets(label.box)) is some(other) {
      fail Mistake {
        line: label.line,
        message: "the label {label.name} is on a {other.kind.name}, so give it another place",
      }
    }

    features.push(label)
  }

  features
}

fn standing_walls(walls: [Feature], doorways: [Feature]) -> List<Feature> {
  proved require are_lines(:wall, walls), are_lines(:doorway, doorways)
  claim are_standing(result, walls, doorways) and promises.are_straight(result)

  joined = join(walls)
  var standing = List<Feature>()
  for done, wall in joined {
    // A wall along a doorway has been opened, so only one that runs into it can block it.
    invariant every piece in standing, doorway in doorways {
      if obstructs(piece.box, doorway.box) {
        any whole in joined { runs_into(whole, doorway.box) }
      }
    }

    invariant every i in 0..done {
      every bit: Box {
        if covers(joined[i], bit) and not is_cut(joined[i], bit, doorways) {
          is_on(:wall, bit, standing)
        }
      }
    }

    standing += open_doorways(wall, doorways)
  }

  standing
}

// The endless line that a wall or a doorway lies on.
data Track { direction: Axis, offset: Int }

fn track_of(box: Box) -> Track {
  Track { direction: box.direction(), offset: box.span(box.direction().other()).low }
}

fn extent_of(box: Box) -> Span { box.span(box.direction()) }

fn Track.box(self, low: Int, high: Int) -> Box {
  match @direction {
    :across => Box.between(low, @offset, high, @offset)
    :down => Box.between(@offset, low, @offset, high)
  }
}

// Neighboring rooms each list the wall between them, and it has to count once.
fn join(walls: [Feature]) -> List<Box> {
  proved require are_lines(:wall, walls)
  claim every box in result { is_line(box) }
  claim every door: Box {
    if is_line(door) and result.any(box => runs_into(box, door)) {
      any wall in walls { runs_into(wall.box, door) }
    }
  }

  claim every bit: Box {
    if is_bit(bit) { is_covered(bit, result) == is_on(:wall, bit, walls) }
  }

  var boxes = walls.map(wall => wall.box), joined = List<Box>()
  boxes.sort_by(box => (box.direction() is :down, track_of(box).offset, extent_of(box).low))
  for done, box in boxes {
    invariant every wall in joined { is_line(wall) }
    invariant every door: Box {
      if is_line(door) and joined.any(wall => runs_into(wall, door)) {
        any wall in boxes { runs_into(wall, door) }
      }
    }

    invariant if joined.last() is some(last) {
      every later in boxes[done..] { starts_by(last, later) }
    }

    invariant every bit: Box {
      if is_bit(bit) { is_covered(bit, joined) == is_covered(bit, boxes[..done]) }
    }

    if joined.last() is some(last) and track_of(last) == track_of(box) and last.meets(box) {
      end = max(extent_of(last).high, extent_of(box).high)
      joined[joined.size - 1] = track_of(box).box(extent_of(last).low, end)
    } else {
      joined.push(box)
    }
  }

  joined
}

// A doorway's own ends stay standing, so a piece may be a single point.
fn open_doorways(wall: Box, doorways: [Feature]) -> List<Feature> {
  proved require is_line(wall), are_lines(:doorway, doorways)
  claim every piece in result { piece.kind is :wall and covers(wall, piece.box) }
  claim every bit: Box {
    is_on(:wall, bit, result) == (covers(wall, bit) and not is_cut(wall, bit, doorways))
  }

  track = track_of(wall)
  whole = extent_of(wall)
  var openings = doorways.filter_map(doorway => {
    opening = extent_of(doorway.box)
    if track_of(doorway.box) == track and opening.is_entered_by(whole) { opening } else { none }
  })

  openings.sort_by(span => span.low)
  spans = left_between(openings, whole)

  pieces = spans.map(span => Feature { kind: :wall, box: track.box(span.low, span.high) })
  prove every bit: Box {
    if is_on(:wall, bit, pieces) {
      covers(wall, bit) and is_within(bit.span(track.direction), spans)
    }
  }

  pieces
}

// What's left of `whole` once the insides of the `openings` are taken out.
fn left_between(openings: [Span], whole: Span) -> List<Span> {
  proved require every a in 0..openings.size, b in a..openings.size {
    openings[a].low <= openings[b].low
  }

  proved require every opening in openings {
    opening.low < opening.high and opening.low < whole.high
  }

  claim every piece in result { is_clear(piece, whole, openings) }
  claim every bit: Span {
    if is_clear(bit, whole, openings) { is_within(bit, result) }
  }

  var pieces = List<Span>(), start = whole.low
  for done, opening in openings {
    invariant start >= whole.low and every i in 0..done { openings[i].high <= start }

    // All that's left before `start` is in a piece already.
    invariant every bit: Span {
      if is_clear(bit, whole, openings) and bit.low < start { is_within(bit, pieces) }
    }

    if start <= opening.low { pieces.push(Span { low: start, high: opening.low }) }
    start = max(start, opening.high)
  }

  if start <= whole.high { pieces.push(Span { low: start, high: whole.high }) }
  pieces
}

fn check_doorway(doorway: Feature, earlier: [Feature], walls: [Feature]) {
  proved require is_line(doorway.box), every wall in walls { wall.kind is :wall }
  proved require are_lines(:doorway, earlier)
  claim succeeds
    == (promises.is_sound_doorway(doorway.box, walls)
      and every other in earlier { not plan_promises.clash(other.box, doorway.box) })

  line = doorway.line
  track = track_of(doorway.box)
  for other in earlier {
    if blocks(other.box, doorway.box) and blocks(doorway.box, other.box) {
      verb = if track_of(other.box) == track { "overlaps" } else { "crosses" }
      fail Mistake { line, message: "this door {verb} the one on line {other.line}" }
    }
  }

  if walls.any(wall => blocks(wall.box, doorway.box)) {
    fail Mistake { line, message: "a wall runs into the middle of this door" }
  }

  for end in [extent_of(doorway.box).low, extent_of(doorway.box).high] {
    if not walls.any(wall => wall.box.meets(track.box(end, end))) {
      fail Mistake { line, message: "both ends of a door have to be on a wall" }
    }
  }
}

// Whether `box` touches the doorway anywhere but at its ends.
fn blocks(box: Box, doorway: Box) -> Bool {
  box.meets(doorway) and extent_of(doorway).is_entered_by(box.span(doorway.direction()))
}

// A doorway that has a wall at right angles to it at both ends is no break in either, so it needs a
// post inside each end to show it.
pub fn needs_posts(feature: Feature, built: [Feature]) -> Bool {
  proved require feature.kind is not :doorway or is_line(feature.box)
  claim result == (feature.kind is :doorway and promises.is_wall_to_wall(feature.box, built))

  if feature.kind is not :doorway { return false }

  track = track_of(feature.box)
  [extent_of(feature.box).low, extent_of(feature.box).high].all(end => {
    point = track.box(end, end)
    built.any(wall => {
      wall.kind is :wall
        and wall.box.meets(point)
        and not wall.box.span(track.direction.other()).is_point()
    })
  })
}
