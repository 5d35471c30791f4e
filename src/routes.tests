import ./helpers/plans { floor_of }

fn approaches(text: Str) -> List<Approach> {
  find(floor_of(text), "In", ["Goal"])[0].steps.map(step => step.approach)
}

const hall = "room 0 0 20 10\ndoor 9 10 11 10 In\n"

test "a step follows the shorter wall, and the left one on a tie" {
  plan = hall + "room 0 -4 20 0 Goal\ndoor 20 1 20 2\n"
  expect approaches(plan + "door 9 0 11 0") == [:along_wall(:left, 0)]
  expect approaches(plan + "door 9 0 11.001 0") == [:along_wall(:right, 1)]
}

test "a step crosses open floor only if no wall leads there" {
  plan = hall + "room 8 4 12 6 Goal\ndoor 9 6 11 6\n"
  expect approaches(plan) == [:across_floor]
  expect approaches(plan + "wall 8 0 8 4") == [:along_wall(:left, 0)]
}

test "a route ends at the earliest label in the space that it reaches" {
  floor = floor_of(hall + "room 30 0 34 4 Goal\nlabel 1 1 Goal\nlabel 10 9 Goal")
  expect find(floor, "In", ["Goal"])[0].label == 1
}

test "if both sides of the start hold the name, the route goes above or left" {
  floor = floor_of(hall + "label 10 11 Goal\nlabel 1 1 Goal")
  expect find(floor, "In", ["Goal"])
    == [Route { start: Passage { doorway: 0, side: 0 }, steps: [], label: 1 }]
}

fn refusal(from: Str, destinations: [Text]) -> (Problem, Text)? {
  plan = """
    room 0 0 20 10 Hall
    room 20 0 24 10 Store
    wall 2 0 2 4
    door 2 1 2 2 Arch
    door 4 0 5 0 Exit
    door 6 0 7 0 Exit
    door 8 0 9 0
    door 9 10 11 10 In
    """
  _ = find(floor_of(plan), from, destinations) catch Refusal(e) { return (e.problem, e.name) }
  none
}

test "names have to match exactly" {
  expect refusal("In", ["Hall", "Hall"]) == none
  from = each("in", "In ", "", "Doorway", "Hall")
  expect refusal(from, ["Hall"]) == (:no_doorway, from)
  to = each("hall", "Hal", "", "outside", "In")
  expect refusal("In", ["Hall", to]) == (:no_label, to)
  expect refusal("Exit", ["Hall"]) == (:several_doorways, "Exit")
}

test "every name is looked up before any route is refused" {
  expect refusal("Arch", ["Hall"]) == (:leads_nowhere, "Arch")
  expect refusal("In", ["Hall", "Store"]) == (:no_route, "Store")
  expect refusal(each("Arch", "In"), ["Store", "Attic"]) == (:no_label, "Attic")
}
