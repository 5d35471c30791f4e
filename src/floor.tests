import ./building
import ./plan_file

// The names of the first doorway's sides.
fn sides(text: Str) -> List<Text> {
  floor = Floor(building.assemble(plan_file.parse(text).features))
  floor.doorways[0].sides.map(side => side.name)
}

const shed = "room 0 0 10 10\ndoor 4 10 6 10\n"

test "a space that isn't enclosed is outside, whatever labels it has" {
  expect sides(shed + "label 5 11 Garden") == ["an unnamed space", "outside"]
  expect sides("wall 9 0 0 0 0 9 9 9\ndoor 0 4 0 5\nlabel 1 4 Porch") == ["outside", "outside"]
}

test "a room's name comes before a label, however near" {
  expect sides("label 5 9 Mat\nroom 0 0 10 10 Hall\ndoor 4 10 6 10") == ["Hall", "outside"]
}

test "of two rooms' names in one space, the nearer wins" {
  overlapping = "room 0 0 10 10 Hall\nroom 1 1 11 11 Lobby\n"
  expect sides(overlapping + "door 1 5 1 6") == ["an unnamed space", "Hall"]
  expect sides(overlapping + "door 10 5 10 6") == ["Lobby", "an unnamed space"]
}

test "distance is across plus down, from the doorway's exact middle" {
  expect sides(shed + "label 8 7 Desk\nlabel 5 5 Stove")[0] == "Stove"
  expect sides("room 0 0 10 10\ndoor 4 10 6.001 10\nlabel 4 9 Desk\nlabel 6 9 Stove")[0] == "Stove"
}

test "the earlier line wins a tie" {
  expect sides(shed + "label 4 9 Desk\nlabel 6 9 Stove")[0] == "Desk"
  expect sides(shed + "label 6 9 Stove\nlabel 4 9 Desk")[0] == "Stove"
}

test "a nearer name behind a wall doesn't count" {
  expect sides(shed + "room 4 8 6 9 Safe\nlabel 1 1 Hall")[0] == "Hall"
}
