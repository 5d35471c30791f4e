import ./helpers/plans { floor_of }

// The names of the doorways on the best path from the one called In to a label called Goal.
fn doorways(text: Str) -> Text {
  floor = floor_of(text)
  start = floor.doorways.find_where(doorway => doorway.name == "In") else panic("no start")
  best = best_paths(floor, start)
  path = best_to("Goal", floor, best) else return "no path"
  path.passages.map(passage => floor.doorways[passage.doorway].name).join(" ")
}

const hall = "room 0 0 20 10\ndoor 9 10 11 10 In\n"

test "a path may end outside, but doesn't pass through it" {
  plan = hall + "room 20 0 24 10\ndoor 24 1 24 2\n"
  expect doorways(plan + "label 30 0 Goal") == "In"
  expect doorways(plan + "label 22 5 Goal") == "no path"
  expect doorways("room 0 0 4 4\nroom 4 0 8 4\ndoor 4 1 4 2 In\ndoor 8 1 8 2 Exit\nlabel 9 9 Goal")
    == "In Exit"
}

test "fewer doorways come before less wall" {
  plan = hall + "room 0 -4 20 0 Goal\nroom 0 0 8 10\ndoor 8 8 8 9 A\ndoor 7 0 8 0 B\n"
  expect doorways(plan) == "In A B"
  expect doorways(plan + "door 19 0 20 0 Far") == "In Far"
}

test "fewer crossings come before less wall, and fewer doorways before both" {
  plan = """
    room 0 0 20 10
    room 20 0 40 10
    door 20 4 20 6 In
    room 4 4 6 6 Goal
    door 6 4 6 5 Free
    room 36 0 40 4 Goal
    door 38 4 39 4 Joined
    """
  expect doorways(plan) == "In Joined"
  expect doorways(plan + "\nwall 30 0 30 10\ndoor 30 8 30 9") == "In Free"
}

test "less wall comes before the key's order, which settles a tie" {
  plan = hall + "room 0 -4 20 0 Goal\ndoor 17 0 18 0 Right\n"
  expect doorways(plan + "door 2 0 3.001 0 Left") == "In Right"
  expect doorways(plan + "door 2 0 3 0 Left") == "In Left"
}

test "the best way on may not begin with the best way in" {
  plan = hall + "room 0 -4 20 0\ndoor 1 0 2 0 Near\ndoor 17 0 18 0 Far\n"
  expect doorways(plan + "label 5 -2 Goal") == "In Near"
  expect doorways(plan + "room 20 -4 24 0 Goal\ndoor 20 -2 20 -1 Last") == "In Far Last"
}

test "the first doorway that differs settles a tie, though the last one is later in the key" {
  plan = """
    room 0 0 20 10
    room 0 10 10 20
    room 10 10 20 20
    room 0 20 10 24 Goal
    door 9 0 11 0 In
    door 3.5 10 4.5 10 First
    door 15 10 16 10 Second
    door 0 20 1 20 Later
    room 20 10 24 20 Goal
    door 20 19 20 20 Earlier
    """
  expect doorways(plan) == "In First Later"
}
