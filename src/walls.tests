import ./helpers/plans { building_of }
import ./helpers/squares { last_line }

fn walls_of(text: Str) -> Walls {
  features = building_of(text)
  Walls(features.filter(feature => feature.kind is not :label).map(feature => feature.box))
}

fn spaces_at(text: Str, points: [(Int, Int)]) -> List<Int> {
  walls = walls_of(text)
  points.map(((x, y)) => walls.space_at(Box.point(1000 * x, 1000 * y)))
}

test "a shut doorway parts two spaces, and a gap of 0.001 doesn't" {
  ends = "wall 4 1 4 0 0 0 0 4 4 4 4 1.001\n"
  expect spaces_at(ends, [(2, 2), (5, 2)]) == [outside, outside]
  expect spaces_at(ends + "door 4 1 4 1.001", [(2, 2), (5, 2)]) == [1, outside]
}

test "touching at a corner doesn't join spaces" {
  plan = "room 0 0 4 4\nroom 0 0 2 2\nroom 2 2 4 4"
  expect spaces_at(plan, [(1, 1), (3, 1), (1, 3), (3, 3)]) == [1, 2, 3, 4]
}

test "the floor round a room that stands free is one space, however deep it's nested" {
  plan = "room 0 0 12 12\nroom 2 2 10 10\nroom 4 4 8 8"
  expect spaces_at(plan, [(6, 1), (6, 3), (6, 6), (6, 9), (6, 11), (6, 13)])
    == [1, 2, 3, 2, 1, outside]
}

test "a point may be straight below a corner or a loose end" {
  plan = "room 0 0 12 12\nroom 2 2 4 4\nwall 6 0 6 4\nwall 8 2 10 2"
  expect spaces_at(plan, [(each(2, 4, 6, 8, 10), 6), (each(0, 12), 13)]) == [1, outside]
}

test "the spaces of any plan are those that a flood finds" (seed: u64) {
  set_time_limit(120s)
  site = squares.random_site(seed)
  walls = walls_of(site.text)
  flooded = site.spaces()

  // Each pair has the program's number for a space, and the flood's.
  var pairs: Set<(Int, Int?)> = Set.of([(outside, some(0))])
  for square, space in flooded {
    (x, y) = site.point(square)
    pairs.add((walls.space_at(Box.point(x + 1, y + 1)), space))
  }

  for door in site.doors {
    (from, to) = (site.point(door.from), site.point(door.to))
    sides = walls.sides_of(Box.between(from.0, from.1, to.0, to.1))
    for (first, second) in door.borders() {
      pairs.extend([(sides[0].space, flooded.get(first)), (sides[1].space, flooded.get(second))])
    }
  }

  expect Set.of(pairs.map(pair => pair.0)).size == pairs.size
  expect Set.of(pairs.map(pair => pair.1)).size == pairs.size
}
