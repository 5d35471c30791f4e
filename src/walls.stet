// Finds the spaces that the walls divide a plan into, with every doorway shut. It goes round each
// wall as a walker would, who keeps their left hand on it until they're back where they began.
import ./geometry { Box }

// Enclosed spaces are numbered from 1.
pub const outside = 0

// These are in clockwise order, and up is toward the top of the plan.
type Heading = up | right | down | left

fn Heading.turned(self, right_turns: Int) -> Heading {
  Heading.all[(Int(self) + right_turns).floor_mod(4)]
}

// One face of a wall, from a corner, a junction or an end to the next. It's walked from `x`, `y`,
// with the wall on the left.
data Face { x: Int, y: Int, heading: Heading, length: Int }

fn Face.end(self) -> (Int, Int) {
  match @heading {
    :up => (@x, @y - @length)
    :right => (@x + @length, @y)
    :down => (@x, @y + @length)
    :left => (@x - @length, @y)
  }
}

pub type Hand = left | right

// The middle of a face, which looks onto `space`. A hand can follow the wall between spots that are
// on the same `round`. That's `around` long, and the left hand meets this spot `along` the way.
// Both are doubled, since a middle may fall on a half.
pub data Spot { space: Int, round: Int, along: i128, around: i128 }

// The doubled length of wall that `hand` follows to `other`, if any wall leads there.
pub fn Spot.wall_to(self, other: Spot, hand: Hand) -> i128? {
  if other.round != @round { return none }
  ahead = if hand is :left { other.along - @along } else { @along - other.along }
  if ahead < 0 { ahead + @around } else { ahead }
}

// `faces` is in reading order, and `spots` has the middle of each.
pub type Walls { faces: List<Face>, spots: List<Spot?> }

// `lines` has the walls and the doorways. They may meet and cross, but not overlap.
pub fn Walls.new(lines: [Box]) -> Walls {
  faces = faces_of(lines)
  var walls = Walls { faces, spots: List.filled(faces.size, none) }, enclosed = 0
  for first in 0..walls.faces.size {
    if walls.spots[first] is not none { continue }

    // A walker turns right overall inside a space, and left round walls that stand free in one.
    // Those are first met at their top, when all that's above them is done.
    (round, right_turns) = walls.go_round(first)
    if right_turns > 0 { enclosed += 1 }
    Face { x, y, .. } = walls.faces[first]
    space = if right_turns > 0 { enclosed } else { walls.space_under_wall(x, y) }
    around = round.sum(index => 2 * i128(walls.faces[index].length))
    var walked: i128 = 0
    for index in round {
      length = walls.faces[index].length
      walls.spots[index] = Spot { space, round: first, along: walked + length, around }
      walked += 2 * length
    }
  }

  walls
}

// The space of a point that isn't on a wall or a doorway.
pub fn Walls.space_at(self, point: Box) -> Int {
  @space_under_wall(point.across.low, point.down.low)
}

// The middle of a doorway from above and below, or from the left and the right.
pub fn Walls.sides_of(self, doorway: Box) -> List<Spot> {
  Box { across, down } = doorway
  faces = match doorway.direction() {
    :across => [@find(across.high, down.low, :left), @find(across.low, down.low, :right)]
    :down => [@find(across.low, down.low, :down), @find(across.low, down.high, :up)]
  }

  faces.map(face => @spot(face else panic("a doorway has two faces")))
}

// Looks straight up for the underside of a wall. It looks from just right of the point, so that it
// can't hit a corner or run along a wall.
fn Walls.space_under_wall(self, x: Int, y: Int) -> Int {
  above = @faces[..@faces.partition_point(face => face.y < y)]
  nearest = above.find_last_where(face => face.heading is :right and face.x <= x < face.end().0)
  if nearest is some(index) { @spot(index).space } else { outside }
}

fn Walls.spot(self, index: Size) -> Spot { @spots[index] else panic("it has been walked") }

// Returns the faces that a hand passes from `first` on, and the right turns less the left ones.
fn Walls.go_round(self, first: Size) -> (List<Size>, Int) {
  var round = List<Size>(), right_turns = 0, at = first
  while round.is_empty() or at != first {
    round.push(at)
    (next, turn) = @face_after(@faces[at])
    right_turns += turn
    at = next
  }

  (round, right_turns)
}

// A wall that's in the way turns the walker right, and a loose end takes two left turns.
fn Walls.face_after(self, face: Face) -> (Size, Int) {
  (x, y) = face.end()
  for turn in [1, 0, -1, -2] {
    if @find(x, y, face.heading.turned(turn)) is some(next) { return (next, turn) }
  }

  panic("every wall has two faces")
}

fn Walls.find(self, x: Int, y: Int, heading: Heading) -> Size? {
  wanted = (y, x, Int(heading))
  index = @faces.partition_point(face => face.order() < wanted)
  if @faces.get(index)?.order() == wanted { index } else { none }
}

fn Face.order(self) -> (Int, Int, Int) { (@y, @x, Int(@heading)) }

fn faces_of(lines: [Box]) -> List<Face> {
  // A lone point of wall is only the end of its doorway.
  level = lines.filter(line => not line.across.is_point())
  upright = lines.filter(line => not line.down.is_point())
  var faces = List<Face>()
  for line in level {
    y = line.down.low
    for (from, to) in stretches(line, upright) {
      faces.push(Face { x: from, y, heading: :right, length: to - from })
      faces.push(Face { x: to, y, heading: :left, length: to - from })
    }
  }

  for line in upright {
    x = line.across.low
    for (from, to) in stretches(line, level) {
      faces.push(Face { x, y: from, heading: :down, length: to - from })
      faces.push(Face { x, y: to, heading: :up, length: to - from })
    }
  }

  faces.sort_by(face => face.order())
  faces
}

// Cuts a line wherever one that runs the other way meets it.
fn stretches(line: Box, crossing: [Box]) -> List<(Int, Int)> {
  axis = line.direction()
  var cuts: List<Int> = [line.span(axis).low, line.span(axis).high]
  for other in crossing {
    if other.meets(line) { cuts.push(other.span(axis).low) }
  }

  cuts.sort()
  cuts.dedup()
  List.filled_by(cuts.size - 1, at => (cuts[at], cuts[at + 1]))
}
