// Reads a plan file, which lists walls, rooms, doors and labels. README.md describes the format.
import unicode
import ./file_promises { has_corners }
import ./geometry { Box, Span }
import ./plan_promises
import ./rooms

// A coordinate is kept as a whole number of thousandths, so that walls meet exactly.
pub type Coordinate = Decimal(3)

const max_thousandths = 1_000_000_000_000_000

pub type Kind = wall | doorway | label

// A wall or a doorway is a line across or down, and a label is a point. `name` may be empty, except
// on a label. `line` is where the file gives the feature, for messages. `is_room_name` tells a
// label that a `room` line gave.
pub data Feature {
  kind: Kind,
  box: Box,
  name: Text = "",
  line: Int = 0,
  is_room_name: Bool = false,
} where kind is :label or not is_room_name

// `rooms` has the outline of every room, named or not.
pub data Plan { title: Text?, features: List<Feature>, rooms: List<Box> }

pub data Mistake { line: Int, message: Text }

// Returns the features as they're written, so walls may overlap and doorways aren't yet open.
pub fn parse(text: Str) -> Plan {
  claim if succeeds { plan_promises.is_well_formed(result.features) }
  claim if succeeds { file_promises.rooms_are_walled(result) }
  claim if read_lines(words_of(text)) returns written {
    if succeeds {
      plan_promises.places_names(written, result)
    } else {
      plan_promises.has_filled_room(written.features, written.rooms)
    }
  } else {
    fails
  }

  // A room's inner rooms may come anywhere in the file, so its name is placed last.
  var plan = read_lines(words_of(text))
  place_names(edit plan.features, plan.rooms)
  plan
}

fn words_of(text: Str) -> List<List<Str>> {
  lines =
    text.trim_prefix("\u{feff}").lines().flat_map(line => unicode.split_where(line, ends_line))
  lines.map(line => unicode.words(line))
}

// `lines` knows only LF and CR LF, and `words` would take these other line breaks for spaces.
fn ends_line(character: Char) -> Bool {
  character is '\r' | '\u{b}' | '\u{c}' | '\u{85}' | '\u{2028}' | '\u{2029}'
}

// Each line is a list of words. A room's name is returned as a label that covers the room.
fn read_lines(lines: [List<Str>]) -> Plan {
  claim if succeeds { file_promises.loses_nothing(lines, result) }
  claim if succeeds { file_promises.adds_nothing(lines, result) }
  claim if succeeds { file_promises.rooms_are_walled(result) }

  var plan = Plan { title: none, features: [], rooms: [] }
  for index, words in lines {
    invariant every done in 0..index { file_promises.is_read(lines[done], done + 1, plan) }
    invariant file_promises.adds_nothing(lines, plan)
    invariant file_promises.rooms_are_walled(plan)

    if words.is_empty() or words[0].starts_with("#") { continue }

    statement = Statement { line: index + 1, arguments: words[1..] }
    if words.any(word => word.chars.any(c => c.is_unsafe_to_print())) {
      fail statement.mistake("this line has a control character")
    }

    match words[0] {
      "title" if plan.title is none => plan.title = statement.title()
      "title" => fail statement.mistake("the plan already has a title")
      "wall" => plan.features += statement.walls()
      "room" => {
        outline = statement.outline()
        plan.features += statement.room(outline)
        plan.rooms.push(outline)
      }
      "door" => plan.features.push(statement.doorway())
      "label" => plan.features.push(statement.label())
      else => fail statement.mistake("expected title, wall, room, door or label, not {words[0]}")
    }
  }

  plan
}

// Moves each room's name, which covers its room so far, to a point on that room's own floor.
fn place_names(edit features: List<Feature>, outlines: [Box]) {
  claim features.size == old features.size
  claim if succeeds {
    every i in 0..features.size {
      plan_promises.is_placed(features[i], (old features)[i], outlines)
    }
  }

  claim if fails { plan_promises.has_filled_room(old features, outlines) }

  for edit feature in features {
    if feature.is_room_name {
      feature.box = rooms.place_name(feature.box, outlines) else fail Mistake {
        line: feature.line,
        message: "the room {feature.name} has no floor of its own, since inner rooms fill it",
      }
    }
  }
}

// One line of the file, without its first word.
type Statement { line: Int, arguments: [Str] }

fn Statement.mistake(self, message: Str) -> Mistake { Mistake { line: @line, message } }

fn Statement.title(self) -> Text {
  if @arguments.is_empty() { fail @mistake("expected title NAME") }
  @name_from(0)
}

fn Statement.walls(self) -> List<Feature> {
  claim if succeeds { file_promises.has_walls(result, @arguments) }
  claim if succeeds {
    every wall in result {
      wall.line == @line and file_promises.is_wall_of(wall, @arguments)
    }
  }

  if @arguments.size < 4 or @arguments.size % 2 != 0 {
    fail @mistake("expected wall X Y X Y, and an X and a Y for each further corner")
  }

  var walls = List<Feature>()
  for at in 0..@arguments.size - 2 by 2 {
    walls.push(Feature { kind: :wall, box: @straight_line(at), line: @line })
  }

  walls
}

fn Statement.outline(self) -> Box {
  if @arguments.size < 4 { fail @mistake("expected room X Y X Y, and then any name") }
  room = @box(0)
  if room.across.is_point() or room.down.is_point() {
    fail @mistake("a room needs two opposite corners")
  }

  room
}

// Returns the room's walls, and any name as a label that covers the room until `parse` places it.
fn Statement.room(self, room: Box) -> List<Feature> {
  Span { low: left, high: right } = room.across
  Span { low: top, high: bottom } = room.down
  sides = [
    Box.between(left, top, right, top),
    Box.between(left, bottom, right, bottom),
    Box.between(left, top, left, bottom),
    Box.between(right, top, right, bottom),
  ]
  var features = sides.map(box => Feature { kind: :wall, box, line: @line })
  if @arguments.size > 4 {
    name = @name_from(4)
    features.push(Feature { kind: :label, box: room, name, line: @line, is_room_name: true })
  }

  features
}

fn Statement.doorway(self) -> Feature {
  if @arguments.size < 4 { fail @mistake("expected door X Y X Y, and then any name") }
  Feature { kind: :doorway, box: @straight_line(0), name: @name_from(4), line: @line }
}

fn Statement.label(self) -> Feature {
  if @arguments.size < 3 { fail @mistake("expected label X Y NAME") }
  box = Box.point(@coordinate(0), @coordinate(1))
  Feature { kind: :label, box, name: @name_from(2), line: @line }
}

fn Statement.name_from(self, at: Int) -> Text { unicode.nfc(@arguments[at..].join(" ")) }

fn Statement.straight_line(self, at: Int) -> Box {
  box = @box(at)
  match (box.across.is_point(), box.down.is_point()) {
    (true, true) => fail @mistake("both ends are the same point")
    (false, false) => fail @mistake("walls and doors have to run straight across or straight down")
    else => box
  }
}

fn Statement.box(self, at: Int) -> Box {
  claim if succeeds { has_corners(result, @arguments, at) }

  Box.between(@coordinate(at), @coordinate(at + 1), @coordinate(at + 2), @coordinate(at + 3))
}

fn Statement.coordinate(self, at: Int) -> Int {
  word = @arguments[at]
  if Coordinate.read(word) is some(number) and -max_thousandths <= number.units <= max_thousandths {
    return number.units
  }

  fail @mistake("expected a number within a trillion of 0, with at most 3 decimals, not {word}")
}
