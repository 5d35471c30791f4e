import ./geometry { Axis }
import ./plan_file
import ./helpers/plans { atlas_of, building_of, mark_named }

const small = Settings { cells: 12, lines: 7 }

// A row of rooms, each with a door in its bottom wall.
fn terrace(rooms: Int) -> Text {
  List.filled_by(rooms, i => "room {i} 0 {i + 1} 1 Room {i}\ndoor {i}.3 1 {i}.6 1").join("\n")
}

test "a plan gets more pages only when it needs them" {
  expect atlas_of(terrace(3)).sheets.size == 1
  expect atlas_of(terrace(3), small).sheets.map(sheet => (sheet.row, sheet.column))
    == [(0, 0), (0, 1)]
}

test "every doorway and label is whole on some page" {
  maps = atlas_of(terrace(each(1..30)), small)
  for mark in maps.marks {
    expect mark.kind is :wall
      or maps.sheets.any(sheet => sheet.window.contains(mark.dots.in_cells()))
  }
}

test "a doorway's page has two more dots of wall beyond each of its ends" {
  maps = atlas_of(terrace(each(1..30)), Settings { cells: each(12..16), lines: 7 })
  last = maps.marks.map(mark => mark.dots.across.high).max() else panic("it has walls")
  for doorway in maps.marks.filter(mark => mark.kind is :doorway) {
    Box { across, down } = doorway.dots
    with_wall = Box.between(max(across.low - 2, 0), down.low, min(across.high + 2, last), down.low)
    expect maps.sheets.any(sheet => sheet.window.contains(with_wall.in_cells()))
  }
}

test "a page with nothing on it is left out" {
  ticks = List.filled_by(12, i => "wall {i + 1} 0 {i + 1} 0.5\nwall 0 {i + 1} 0.5 {i + 1}")
  maps = atlas_of(ticks.join("\n"), small)
  expect maps.sheets.map(sheet => (sheet.row, sheet.column)) == [(0, 0), (0, 1), (1, 0), (2, 0)]
}

test "a heading gives the number of maps if there's room" {
  heading = braille.from_ascii("map #b of #b")
  expect atlas_of(terrace(3), small).page(1)[..2] == [heading, []]
  expect atlas_of(terrace(30), small).page(1)[0] == heading[..6]
}

test "a small plan fills the page, and keeps its shape" {
  expect atlas_of("room 0 0 10 5").sheets[0].window == Box.between(0, 0, 39, 13)
  expect atlas_of("room 0 0 5 10").sheets[0].window == Box.between(0, 0, 17, 22)
  expect atlas_of("wall 0 0 0 5").sheets[0].window == Box.between(0, 0, 0, 22)
}

test "spreading out never makes a doorway too wide for a page" {
  maps = atlas_of("{terrace(5)}\nroom 0 1 1000 200\ndoor 10 200 990 200", small)
  expect maps.sheets.size > 1
  for doorway in maps.marks.filter(mark => mark.kind is :doorway) {
    expect maps.sheets.any(sheet => sheet.window.contains(doorway.dots.in_cells()))
  }
}

test "spare room across is used to save a page down" {
  // Packed tightly across, these dashes would need three dots each down, and a page has 69.
  dashes = List.filled_by(25, i => "wall {10 * i} {100 * i} {10 * i + 1} {100 * i}")
  expect atlas_of(dashes.join("\n"), Settings { cells: 60 }).sheets.size == 1
}

test "a doorway that no page can hold stays open over the edges" {
  maps = atlas_of("{terrace(8)}\nroom 0 1 8 2\ndoor 0.1 2 7.9 2 Loading bay", small)
  bay = mark_named("Loading bay", maps)
  expect bay.dots.in_cells().across.size() > 12
  for cell in bay.dots.in_cells().across.low..=bay.dots.in_cells().across.high {
    expect maps.sheets.any(sheet => sheet.window.contains(Box.point(cell, bay.dots.down.low / 3)))
  }
}

// NOTES.md says how rule 6 is measured.
test "on the shortest page, one label beside a doorway can make it too long" {
  plan = "wall 0 0 0 4\nwall 5 0.5 6 0.5\ndoor 0 1 0 2 Hatch\nlabel 3 2 Desk"
  (lines, pages) = each((5, 2), (6, 1))
  maps = atlas_of(plan, Settings { lines, door: 5 })
  hatch = mark_named("Hatch", maps)
  expect maps.sheets.count(sheet => drawing.shows(sheet.window, hatch.kind, hatch.dots)) == pages
}

fn code_of(name: Str, maps: Atlas) -> Text {
  code = mark_named(name, maps).code else panic("a label has a code")
  code.signs()
}

test "numbered names don't count toward the 576 that two letters are enough for" {
  labels = List.filled_by(576, i => "label {i % 24} {i / 24} Room {i}")
  plan = "room -2 -2 -1 -1 Robing\n{labels.join("\n")}"
  expect code_of("Robing", atlas_of(plan)).size == 3
  expect code_of("Robing", atlas_of(plan, Settings { numbers: true })) == "ro"
}

test "numbers of one digit move nothing" {
  plan = "{terrace(each(1..=10))}\nroom 0 1 3 2 Corridor\nlabel 0.5 3 Room 0"
  settings = each(small, Settings {}, Settings { gap: 1 })
  lettered = atlas_of(plan, settings)
  numbered = atlas_of(plan, Settings { ..settings, numbers: true })
  expect code_of("Room 0", numbered) == "#j"
  expect numbered.marks.map(mark => mark.dots) == lettered.marks.map(mark => mark.dots)
  expect numbered.sheets == lettered.sheets
}

// Few positions, so that inner rooms often share walls, overlap, or fill the hall.
type Position = Int where 0 <= it <= 4
data Stretch { from: Position, to: Position } where from < to
data Room { across: Stretch, down: Stretch }

fn Room.line(self) -> Text { "room {@across.from} {@down.from} {@across.to} {@down.to}" }

fn Room.has_square(self, x: Int, y: Int) -> Bool {
  @across.from <= x < @across.to and @down.from <= y < @down.to
}

// The dots from wall to wall, found by where the walls with the room's coordinates were drawn.
fn Room.drawn(self, features: [Feature], maps: Atlas) -> Box {
  dots = [Axis.across, Axis.down].flat_map(axis => {
    stretch = if axis is :across { @across } else { @down }
    [stretch.from, stretch.to].map(position => {
      at = features.find_where(wall => wall.box.span(axis).low == 1000 * position)
      maps.marks[at else panic("every side has a wall")].dots.span(axis).low
    })
  })

  Box.between(dots[0], dots[2], dots[1], dots[3])
}

test "a name is drawn on its room's own floor, and is refused only if there's none" (
  others: List<Room>,
  place_in_file: u8,
) {
  hall = Room { across: Stretch { from: 0, to: 4 }, down: Stretch { from: 0, to: 4 } }
  inner = others.filter(room => room != hall)
  has_floor = any x in 0..4, y in 0..4 { not inner.any(room => room.has_square(x, y)) }
  var lines = others.map(room => room.line())
  index = Int(place_in_file) % (lines.size + 1)
  lines.insert(index, "{hall.line()} Hall")

  text = lines.join("\n")
  maps = atlas_of(text, small) catch plan_file.Mistake(mistake) {
    expect not has_floor
    expect mistake.line == index + 1 and mistake.message.contains("Hall has no floor of its own")
    return
  }

  features = building_of(text)
  name = mark_named("Hall", maps)
  expect hall.drawn(features, maps).contains(name.dots)
  for room in inner { expect not room.drawn(features, maps).meets(name.dots) }
}
