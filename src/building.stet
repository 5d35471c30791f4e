// Turns the features that a file lists into the building that's drawn: walls along the same line
// are joined, doorways are cut out of them, and a plan that contradicts itself is refused.
import ./geometry { Axis, Box, Span }
import ./plan_file { Feature, Mistake }

pub data NoWalls {}

// Returns the walls that are left standing, and then the doorways and labels in the file's order.
pub fn assemble(written: [Feature]) -> List<Feature> {
  walls = written.filter(feature => feature.kind is :wall)
  if walls.is_empty() { fail NoWalls {} }

  doorways = written.filter(feature => feature.kind is :doorway)
  standing = join(walls).flat_map(wall => open_doorways(wall, doorways))
  for index, doorway in doorways { check_doorway(doorway, doorways[..index], standing) }

  var features = standing + doorways
  for label in written.filter(feature => feature.kind is :label) {
    if features.first_where(other => other.box.meets(label.box)) is some(other) {
      fail Mistake {
        line: label.line,
        message: "the label {label.name} is on a {other.kind.name}, so give it another place",
      }
    }

    features.push(label)
  }

  features
}

// The endless line that a wall or a doorway lies on.
data Track { direction: Axis, offset: Int }

fn track_of(box: Box) -> Track {
  Track { direction: box.direction(), offset: box.span(box.direction().other()).low }
}

fn extent_of(box: Box) -> Span { box.span(box.direction()) }

fn Track.box(self, low: Int, high: Int) -> Box {
  match @direction {
    :across => Box.between(low, @offset, high, @offset)
    :down => Box.between(@offset, low, @offset, high)
  }
}

// Neighboring rooms each list the wall between them, and it has to count once.
fn join(walls: [Feature]) -> List<Box> {
  var boxes = walls.map(wall => wall.box), joined = List<Box>()
  boxes.sort_by(box => (box.direction() is :down, track_of(box).offset, extent_of(box).low))
  for box in boxes {
    if joined.last() is some(last) and track_of(last) == track_of(box) and last.meets(box) {
      end = max(extent_of(last).high, extent_of(box).high)
      joined[joined.size - 1] = track_of(box).box(extent_of(last).low, end)
    } else {
      joined.push(box)
    }
  }

  joined
}

// A doorway's own ends stay standing, so a piece may be a single point: a doorpost.
fn open_doorways(wall: Box, doorways: [Feature]) -> List<Feature> {
  track = track_of(wall)
  whole = extent_of(wall)
  openings = doorways.filter_map(doorway => {
    opening = extent_of(doorway.box)
    if track_of(doorway.box) == track and opening.is_entered_by(whole) { opening } else { none }
  })

  var pieces = List<Box>(), start = whole.low
  for opening in openings.sorted_by(span => span.low) {
    if start <= opening.low { pieces.push(track.box(start, opening.low)) }
    start = max(start, opening.high)
  }

  if start <= whole.high { pieces.push(track.box(start, whole.high)) }
  pieces.map(box => Feature { kind: :wall, box })
}

fn check_doorway(doorway: Feature, earlier: [Feature], walls: [Feature]) {
  line = doorway.line
  track = track_of(doorway.box)
  for other in earlier {
    if track_of(other.box) == track and blocks(other.box, doorway.box) {
      fail Mistake { line, message: "this door overlaps the one on line {other.line}" }
    }
  }

  if walls.any(wall => blocks(wall.box, doorway.box)) {
    fail Mistake { line, message: "a wall runs into the middle of this door" }
  }

  for end in [extent_of(doorway.box).low, extent_of(doorway.box).high] {
    if not walls.any(wall => wall.box.meets(track.box(end, end))) {
      fail Mistake { line, message: "both ends of a door have to be on a wall" }
    }
  }
}

// Whether `box` touches the doorway anywhere but at its ends.
fn blocks(box: Box, doorway: Box) -> Bool {
  box.meets(doorway) and extent_of(doorway).is_entered_by(box.span(doorway.direction()))
}
