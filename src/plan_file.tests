import ./helpers/plans { refusal }

fn boxes(text: Str) -> List<Box> { parse(text).features.map(feature => feature.box) }

test "a wall can turn corners, and its ends can come in either order" {
  expect boxes("wall 2.5 0 -1 0 -1 0.001")
    == [Box.between(-1000, 0, 2500, 0), Box.between(-1000, 0, -1000, 1)]
}

test "a room is four walls, and a label in the middle if it has a name" {
  expect boxes("room 0 0 4 3").size == 4
  expect parse("room 4 3 0 0 Waiting \t room").features[4] == Feature {
    kind: :label,
    box: Box.point(2000, 1500),
    name: "Waiting room",
    line: 1,
    is_room_name: true,
  }
}

test "comments, blank lines, CR LF and a byte-order mark are skipped" {
  plan = parse("\u{feff}title Flat #2\r\n\r\n  # The way in\r\ndoor 0 0 1 0 Front door\r\n")
  expect plan.title == "Flat #2"
  expect plan.features
    == [Feature { kind: :doorway, box: Box.between(0, 0, 1000, 0), name: "Front door", line: 4 }]
}

test "a mistake is reported with its line" {
  expect refusal("\nwindow 0 0") == "2: expected title, wall, room, door or label, not window"
  expect refusal("title A\ntitle B") == "2: the plan already has a title"
  expect refusal("title") == "1: expected title NAME"
  expect refusal("wall 0 0 1 0 1").starts_with("1: expected wall X Y X Y")
  expect refusal("room 0 0 1").starts_with("1: expected room X Y X Y")
  expect refusal("door 0 0 1").starts_with("1: expected door X Y X Y")
  expect refusal("label 0 0") == "1: expected label X Y NAME"
  expect refusal("label 0 0 a\u{1b}b") == "1: this line has a control character"
  expect refusal("room 0 0 0 1") == "1: a room needs two opposite corners"
  expect refusal("door 1 1 1 1") == "1: both ends are the same point"
  expect refusal("wall 0 0 1 1")
    == "1: walls and doors have to run straight across or straight down"
}

test "a coordinate is never rounded or wrapped" {
  word = each("0.0001", "1000000000000.001", "-1000000000001", "1e30", "two")
  expect refusal("wall 0 0 {word} 0").starts_with("1: expected a number within a trillion")
  expect refusal("room -1e12 -1e12 1e12 1e12 Everything") == "accepted"
}

test "a line may end with CR alone" {
  plan = parse("room 0 0 4 3 Bunk room\r# The way in\rdoor 4 1 4 2\r")
  expect plan.features.map(feature => feature.name)[4..] == ["Bunk room", ""]
  expect plan.features[5].kind == :doorway
}

// Unicode's mandatory line breaks, from UAX #14.
const line_breaks: List<Text> = [
  "\n",
  "\r\n",
  "\r",
  "\u{b}",
  "\u{c}",
  "\u{85}",
  "\u{2028}",
  "\u{2029}",
]

table Line | text: Str {
  wall     | "wall 0 0 4 0"
  room     | "room 0 0 4 3"
  named    | "room 0 0 4 3 Bunk room"
  door     | "door 1 0 2 0 Way in"
  label    | "label 1 1 Stove"
  comment  | "# The north side"
  blank    | " "
}

test "a plan reads the same however its lines end" (lines: List<(Line, u8)>) {
  mixed = lines.map(((line, end)) => line.text + line_breaks[Int(end) % line_breaks.size])
  expect parse(mixed.join("")) == parse(lines.map(((line, _)) => line.text).join("\n"))
}

test "no control character but a tab hides a doorway in the name before it" {
  for code in 0..0x3000 {
    character = Char.of(u32(code)) else panic("surrogates come later")
    if not character.is_unsafe_to_print() or character == '\t' { continue }
    plan = parse("room 0 0 4 3 Hall{character}door 1 0 2 0") catch _ { continue }
    expect plan.features.any(feature => feature.kind is :doorway)
  }
}
