import ./fitting { Cells, Settings }
import ./geometry { Box }
import ./helpers/plans { atlas_of }

fn sheet(row: Int, column: Int, window: Box) -> Sheet { Sheet { row, column, window } }

test "the key of a single map" {
  plan = "title Shed\nroom 0 0 4 3 Tools\ndoor 1 3 2 3 Way in"
  expect entries(atlas_of(plan, Settings { cells: 12, lines: 5 })) == [
    "Shed",
    "1 map, 1 doorway. Not to scale.",
    "Raised lines are walls. Doorways are breaks in them.",
    "Count lines from the map's heading, which is line 1.",
    "",
    "Labels",
    "to: Tools, line 4, cells 4 to 5.",
    "",
    "Doorways",
    "Way in: line 5, cells 2 to 5. Above: Tools. Below: outside.",
  ]
}

// Each label's entry, up to its place, for names that are written down the page in this order.
fn numbered_labels(names: [Str], cells: Cells = 40) -> List<Text> {
  labels = List.filled_by(names.size, i => "label 1 {i} {names[i]}")
  plan = "wall 0 0 0 1\n{labels.join("\n")}"
  lines = entries(atlas_of(plan, Settings { cells, numbers: true }))
  lines.last_items(names.size).map(line => Text(line.cut(',').0))
}

test "numbers go from the lowest, then the shortest, and before letters" {
  expect numbered_labels(["Art", "Room 10", "Ward 9", "Room 009", "Bay 8", "Ward 9", "Room 09"])
    == [
      "8: Bay 8",
      "9: Ward 9",
      "9: Ward 9",
      "09: Room 09",
      "009: Room 009",
      "10: Room 10",
      "ar: Art",
    ]
}

test "entries with the same number are in the file's order" {
  plan = "wall 0 0 0 1\nlabel 9 0 Ward 9\nlabel 1 0 Ward 9\nlabel 5 0 Ward 9"
  lines = entries(atlas_of(plan, Settings { cells: 12, numbers: true })).last_items(3)
  expect lines == [
    "9: Ward 9, line 3, cells 11 to 12.",
    "9: Ward 9, line 3, cells 3 to 4.",
    "9: Ward 9, line 3, cells 7 to 8.",
  ]
}

test "a number that's too long for a line gets letters, and takes none from another name" {
  names = ["Room 123456789012", "Room 12345678901", "Robing"]
  expect numbered_labels(names, 12)
    == ["12345678901: Room 12345678901", "rm: Room 123456789012", "ro: Robing"]
  expect numbered_labels(names, 13)
    == ["12345678901: Room 12345678901", "123456789012: Room 123456789012", "ro: Robing"]
}

test "each map names its neighbors, and what it shares with them" {
  sheets = [
    sheet(0, 0, Box.between(0, 0, 11, 4)),
    sheet(0, 1, Box.between(10, 0, 15, 4)),
    sheet(1, 0, Box.between(0, 5, 11, 6)),
  ]
  expect joins(sheets) == [
    "Map 1: row 1, column 1. Right: map 2, overlapping by 2 cells. Below: map 3.",
    "Map 2: row 1, column 2. Left: map 1, overlapping by 2 cells.",
    "Map 3: row 2, column 1. Above: map 1.",
  ]
}

test "a doorway is listed where it's whole, or else on every map that it crosses" {
  sheets = [sheet(0, 0, Box.between(0, 0, 11, 4)), sheet(0, 1, Box.between(10, 0, 21, 4))]
  expect places(Mark { kind: :doorway, dots: Box.between(21, 3, 25, 3) }, sheets)
    == "map 2, line 4, cells 1 to 3"
  expect places(Mark { kind: :doorway, dots: Box.between(2, 0, 40, 0) }, sheets)
    == "map 1, line 3, cells 2 to 12; continues on map 2, line 3, cells 1 to 11"
}

// Map 1 has all of the hatch too, but ends with the lone dot of its far end.
test "a doorway that two maps have is listed on the one with wall beyond its ends" {
  plan = """
    room 0 0 4 2 Hall
    room 4 0 6 2 Office
    room 4 2 6 6 Store
    room 6 6 9 12 Yard
    door 2.6 0 3.6 0
    door 4.4 0 5.4 0
    door 4.8 2 5.8 2 Hatch
    door 4.6 6 5.6 6
    """
  maps = atlas_of(plan, Settings { cells: 12, lines: 12 })
  expect entries(maps).filter(entry => entry.starts_with("Hatch"))
    == ["Hatch: map 2, line 5, cells 2 to 4. Above: Office. Below: Store."]
}

test "a long doorway is listed once, though two rows of maps have it" {
  sheets = [
    sheet(0, 0, Box.between(0, 0, 11, 4)),
    sheet(0, 1, Box.between(12, 0, 23, 4)),
    sheet(1, 0, Box.between(0, 4, 11, 8)),
    sheet(1, 1, Box.between(12, 4, 23, 8)),
  ]
  expect places(Mark { kind: :doorway, dots: Box.between(2, 14, 40, 14) }, sheets)
    == "map 3, line 3, cells 2 to 12; continues on map 4, line 3, cells 1 to 9"
}

test "a long doorway isn't listed on a map that only repeats one of its ends" {
  sheets =
    List.filled_by(4, column => sheet(0, column, Box.between(10 * column, 0, 10 * column + 11, 4)))
  expect places(Mark { kind: :doorway, dots: Box.between(21, 0, 62, 0) }, sheets)
    == "map 2, line 3, cells 1 to 12; continues on map 3, line 3, cells 1 to 12"
}

// The first step from the doorway between two rooms, into the one on the right.
fn first_step_between(left: Str, right: Str) -> Text {
  plan = "room 0 0 4 4 {left}\nroom 4 0 8 4 {right}\ndoor 4 1 4 2 Door\nlabel 7 1 Desk"
  maps = atlas_of(plan)
  entries(maps, routes.find(maps.floor, "Door", ["Desk"])).last_items(2)[0]
}

test "a first step gives the way just if a reader can't tell the two sides' words apart" {
  (left, right, is_alike) = each(
    ("門", "門", true),
    ("門", "室", false),
    ("", "an unnamed space", true),
    ("Nurse's room", "Nurse’s room", true),
    ("X-ray", "X\u{2011}ray", true),
    ("Hall", "hall", false),
    ("Hall", "Hall 2", false),
    ("Bed room", "Bedroom", false),
  )
  way = if is_alike { ", toward the map's right" } else { "" }
  expect first_step_between(left, right) == "Go through to {right}{way}."
}
