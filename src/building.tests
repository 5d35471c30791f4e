import ./helpers/plans { building_of, refusal }

fn walls_of(text: Str) -> List<Box> {
  building_of(text).filter(feature => feature.kind is :wall).map(wall => wall.box)
}

test "two rooms share one wall, and a door opens it for both" {
  expect walls_of("room 0 0 2 3\nroom 2 0 4 3\ndoor 2 1 2 2") == [
    Box.between(0, 0, 4000, 0),
    Box.between(0, 3000, 4000, 3000),
    Box.between(0, 0, 0, 3000),
    Box.between(2000, 0, 2000, 1000),
    Box.between(2000, 2000, 2000, 3000),
    Box.between(4000, 0, 4000, 3000),
  ]
}

test "doors side by side keep a point of wall between them" {
  expect walls_of("wall 0 0 2 0\ndoor 1 0 2 0\ndoor 0 0 1 0")
    == [Box.point(0, 0), Box.point(1000, 0), Box.point(2000, 0)]
}

test "a door may stand in a gap that the walls already leave" {
  expect walls_of("wall 0 0 1 0\nwall 2 -1 2 1\ndoor 1 0 2 0")
    == [Box.between(0, 0, 1000, 0), Box.between(2000, -1000, 2000, 1000)]
}

test "two doors may not cross, even if each is cut out of its own wall" {
  expect refusal("wall 0 2 4 2\nwall 2 0 2 4\ndoor 1 2 3 2\ndoor 2 1 2 3")
    == "4: this door crosses the one on line 3"
  expect refusal("room 0 0 10 10\ndoor 0 5 10 5\ndoor 5 0 5 10")
    == "3: this door crosses the one on line 2"
}

test "doors that only meet don't cross" {
  expect refusal("room 0 0 4 4\ndoor 0 0 1 0\ndoor 0 0 0 1") == "accepted"
  expect refusal("wall 0 2 4 2\nwall 2 0 2 2\ndoor 2 1 2 2\ndoor 1 2 3 2")
    == "4: a wall runs into the middle of this door"
}

test "a plan that contradicts itself is refused" {
  expect walls_of("label 0 0 Field") fails NoWalls {}
  expect refusal("wall 0 0 4 0\ndoor 3 0 5 0") == "2: both ends of a door have to be on a wall"
  expect refusal("wall 0 0 4 0\ndoor 1 1 2 1") == "2: both ends of a door have to be on a wall"
  expect refusal("wall 0 0 4 0\nwall 2 0 2 3\ndoor 1 0 3 0")
    == "3: a wall runs into the middle of this door"
  expect refusal("wall 0 0 4 0\ndoor 1 0 2 0\ndoor 2 0 1 0")
    == "3: this door overlaps the one on line 2"
  expect refusal("room 0 0 4 4 Hall\nwall 2 0 2 4")
    == "1: the label Hall is on a wall, so give it another place"
  expect refusal("wall 0 0 4 0\ndoor 1 0 3 0\nlabel 2 0 Exit").contains("is on a doorway")
  expect refusal("room 0 0 4 4 Hall\nlabel 2 2 Desk").contains("is on a label")
}

type Position = Int where 0 <= it <= 8

// Positions are doubled, so that the odd ones sample the wall between them.
test "along a line, the walls are what was written less the inside of each door" (
  written: List<(Position, Position)>,
  doors: List<(Position, Position)>,
) {
  walls = written.filter(((a, b)) => a != b).map(((a, b)) => Box.between(2 * a, 0, 2 * b, 0))
  openings = doors.filter(((a, b)) => a != b).map(((a, b)) => Box.between(2 * a, 0, 2 * b, 0))
  doorways = openings.map(box => Feature { kind: :doorway, box })
  joined = join(walls.map(box => Feature { kind: :wall, box }))
  standing = joined.flat_map(wall => open_doorways(wall, doorways))

  for x in 0..=16 {
    is_written = walls.any(box => box.across.low <= x <= box.across.high)
    is_open = openings.any(box => box.across.low < x < box.across.high)
    expect standing.count(wall => wall.box.across.low <= x <= wall.box.across.high)
      == if is_written and not is_open { 1 } else { 0 }
  }
}
