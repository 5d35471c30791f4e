import ./helpers/plans { building_of, refusal }

// Where the first name of the plan is, in thousandths.
fn name_at(text: Str) -> Text {
  name = building_of(text).first_where(feature => feature.kind is :label) else return "no name"
  "{name.box.across.low} {name.box.down.low}"
}

test "a name takes the larger side of the lifts, which the toilets change" {
  office = "room 0 0 30 20 Open office\nroom 11 7 16 13 Lifts"
  expect name_at(office) == "23000 3500"
  expect name_at("{office}\nroom 16 7 20 13 Toilets") == "5500 3500"
}

test "a name leaves a middle that's on an inner room's edge, corner or doorway" {
  expect name_at("room 0 0 4 4 Hall\nroom 2 0 4 4") == "1000 2000"
  expect name_at("room 0 0 4 4 Hall\nroom 0 0 2 2") == "3000 1000"
  expect name_at("room 0 0 4 4 Hall\nroom 2 0 4 4\ndoor 2 1 2 3") == "1000 2000"
}

test "the same corners, a partial overlap and loose walls make no inner room" {
  other = each("room 4 4 0 0", "room 1 1 5 3", "wall 1 1 3 1 3 3 1 3 1 1", "room -1 -1 5 5")
  expect name_at("room 0 0 4 4 Hall\n{other}") == "2000 2000"
}

test "a room within an inner room cuts the floor too" {
  expect name_at("room 0 0 9 9 Hall\nroom 0 0 9 6") == "4500 7500"
  expect name_at("room 0 0 9 9 Hall\nroom 0 0 9 6\nroom 1 1 2 2") == "5500 7500"
}

test "a name that has moved is refused just where a label would be" {
  office = "room 0 0 30 20 Office\nroom 11 7 20 13"
  expect name_at(office) == "5500 3500"
  expect refusal("{office}\nwall 5.5 0 5.5 5").starts_with("1: the label Office is on a wall")
  expect refusal("{office}\nlabel 5.5 3.5 Desk").starts_with("3: the label Desk is on a label")
  expect refusal("label 5.5 3.5 Desk\n{office}").starts_with("2: the label Office is on a label")
}

test "a filled room is refused only if it's named, and once every line is read" {
  halves = "room 0 0 1 2\nroom 1 0 2 2"
  expect name_at("{halves}\nroom 0 0 2 2") == "no name"
  expect refusal("door 7 7 8 7\n{halves}\nroom 0 0 2 2 Flat").starts_with("4: the room Flat has no")
  expect refusal("{halves}\nroom 0 0 2 2 Flat\nwindow").starts_with("4: expected title")
}

test "the thinnest floor is still floor" {
  expect name_at("room 0 0 1 1 Hall\nroom 0 0 0.998 1") == "999 500"
  expect refusal("room 0 0 1 1 Hall\nroom 0 0 0.999 1").starts_with("1: the label Hall is on a")
}

test "the largest areas are compared exactly" {
  expect name_at("room -1e12 -1e12 1e12 1e12 Hall\nroom -1 -1e12 0.999 1e12") == "500000000000499 0"
}

// README.md's rule for a room's name, word for word. It tries every piece against every inner room.
fn model(room: Box, rooms: [Box]) -> Box? {
  inner = rooms.filter(other => other != room and is_within(other, room))
  if not inner.any(other => is_within(middle_of(room), other)) { return middle_of(room) }

  all_rooms = inner + [room]
  xs = Set.of(all_rooms.flat_map(box => [box.across.low, box.across.high])).keys().sorted()
  ys = Set.of(all_rooms.flat_map(box => [box.down.low, box.down.high])).keys().sorted()
  var free = List<Box>()
  for i in 1..xs.size {
    for j in 1..ys.size {
      piece = Box.between(xs[i - 1], ys[j - 1], xs[i], ys[j])
      if not inner.any(other => is_within(piece, other)) { free.push(piece) }
    }
  }

  best = try free.min_by(piece => {
    area = (piece.across.high - piece.across.low) * (piece.down.high - piece.down.low)
    (-area, piece.down.low, piece.across.low)
  })

  middle_of(best)
}

fn is_within(a: Box, b: Box) -> Bool {
  b.across.low <= a.across.low <= a.across.high <= b.across.high
    and b.down.low <= a.down.low <= a.down.high <= b.down.high
}

fn middle_of(box: Box) -> Box {
  Box.point((box.across.low + box.across.high) / 2, (box.down.low + box.down.high) / 2)
}

type Position = Int where -5 <= it <= 5
data Corners { x1: Position, y1: Position, x2: Position, y2: Position } where x1 != x2 and y1 != y2

// A scale of 1 gives middles that have to be rounded.
test "every room's name goes where the model puts it" (drawn: List<Corners>) {
  scale = each(1, 1000)
  boxes = (drawn + [Corners { x1: -4, y1: -5, x2: 5, y2: 4 }]).map(room => {
    Box.between(scale * room.x1, scale * room.y1, scale * room.x2, scale * room.y2)
  })

  for room in boxes { expect place_name(room, boxes) == model(room, boxes) }
}
