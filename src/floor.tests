import ./helpers/plans { floor_of }

// The names of the first doorway's sides.
fn sides(text: Str) -> List<Text> { floor_of(text).doorways[0].sides.map(side => side.name) }

const shed = "room 0 0 10 10\ndoor 4 10 6 10\n"

test "a space that isn't enclosed is outside, whatever labels it has" {
  expect sides(shed + "label 5 11 Garden") == ["an unnamed space", "outside"]
  expect sides("wall 9 0 0 0 0 9 9 9\ndoor 0 4 0 5\nlabel 1 4 Porch") == ["outside", "outside"]
}

test "a room's name comes before a label, however near" {
  expect sides("label 5 9 Mat\nroom 0 0 10 10 Hall\ndoor 4 10 6 10") == ["Hall", "outside"]
}

test "of two rooms' names in one space, the nearer wins" {
  overlapping = "room 0 0 10 10 Hall\nroom 1 1 11 11 Lobby\n"
  expect sides(overlapping + "door 1 5 1 6") == ["an unnamed space", "Hall"]
  expect sides(overlapping + "door 10 5 10 6") == ["Lobby", "an unnamed space"]
}

test "distance is across plus down, from the doorway's exact middle" {
  expect sides(shed + "label 8 7 Desk\nlabel 5 5 Stove")[0] == "Stove"
  expect sides("room 0 0 10 10\ndoor 4 10 6.001 10\nlabel 4 9 Desk\nlabel 6 9 Stove")[0] == "Stove"
}

test "the earlier line wins a tie" {
  expect sides(shed + "label 4 9 Desk\nlabel 6 9 Stove")[0] == "Desk"
  expect sides(shed + "label 6 9 Stove\nlabel 4 9 Desk")[0] == "Stove"
}

test "a nearer name behind a wall doesn't count" {
  expect sides(shed + "room 4 8 6 9 Safe\nlabel 1 1 Hall")[0] == "Hall"
}

// The thousandths of wall and the doorways from the shed's own doorway to one in its top wall.
fn follow(inside: Str, hand: Hand) -> (i128, Int) {
  floor = floor_of("{shed}door 1 0 2 0\n{inside}")
  from = floor.doorways[floor.doorways.size - 1].sides[0].spot
  to = floor.doorways[0].sides[1].spot
  wall = from.wall_to(to, hand) else panic("a wall leads there")
  (wall / 2, floor.doorways_between(from, to, hand))
}

test "each hand goes its own way round, from middle to middle" {
  expect follow("door 0 1 0 2", :left) == (16_500, 1)
  expect follow("door 0 1 0 2", :right) == (23_500, 0)
}

test "a hand goes round a loose end, and passes a doorway in that wall twice" {
  expect follow("wall 0 5 3 5\ndoor 1 5 2 5", :left) == (22_500, 2)
}

test "a hand misses walls that stand free, but not those that touch at a corner" {
  inner = "room 2 2 4 4\ndoor 4 2 4 3\n"
  expect follow(inner, :left) == (16_500, 0)
  expect follow(inner + "room 0 4 2 6", :left) == (28_500, 1)

  doorways = floor_of(shed + inner).doorways
  expect doorways[1].sides[0].spot.wall_to(doorways[0].sides[1].spot, each(Hand.all)) == none
}

test "a wall may be too long for an Int" {
  teeth = List.filled_by(2500, i => "wall {i} -1e12 {i} 999999999999").join("\n")
  floor = floor_of("room -1e12 -1e12 1e12 1e12\ndoor 0 1e12 1 1e12\n{teeth}")
  expect floor.doorways[0].sides[0].spot.around > Int.max_value()
}
