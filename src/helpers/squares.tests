// Buildings on squared paper, for tests. Their spaces are found by flooding the squares, which
// shares no logic with the program. The program is only asked which lines of a plan it accepts.
import random
import ../plan_file
import ./plans { building_of }

// A corner of the grid, or the square that's right of and below that corner.
pub type Square = (Int, Int)

// Walls are on lines 0 to `last_line`, and there's one more square all round them.
pub const last_line = 8

// A wall or a doorway, from its top or left end.
pub data Line { from: Square, to: Square, name: Text = "" }

// The pairs of squares that a line parts, each with the one above or left first.
pub fn Line.borders(self) -> List<(Square, Square)> {
  (x, y) = @from
  across = List.filled_by(@to.0 - x, i => ((x + i, y - 1), (x + i, y)))
  across + List.filled_by(@to.1 - y, i => ((x - 1, y + i), (x, y + i)))
}

// A label is in the middle of its square, and a room's name is wherever the program put it.
pub data Name { text: Text, x: Int, y: Int, is_room: Bool }

// `across` and `down` have each line's coordinate in thousandths, from line -1.
pub data Site {
  across: List<Int>,
  down: List<Int>,
  text: Text = "",
  walls: List<Line> = [],
  doors: List<Line> = [],
  names: List<Name> = [],
}

pub fn Site.point(self, corner: Square) -> (Int, Int) {
  (@across[corner.0 + 1], @down[corner.1 + 1])
}

fn Site.corners(self, line: Line) -> Text {
  [line.from, line.to].map(end => "{@point(end).0}e-3 {@point(end).1}e-3").join(" ")
}

pub fn Site.square_of(self, name: Name) -> Square {
  (@across.count(x => x <= name.x) - 2, @down.count(y => y <= name.y) - 2)
}

// Every border that has a wall or a doorway along it.
pub fn Site.shut(self) -> Set<(Square, Square)> {
  Set.of((@walls + @doors).flat_map(line => line.borders()))
}

// Numbers the space of every square. The outside is 0.
pub fn Site.spaces(self) -> Map<Square, Int> {
  shut = @shut()
  side = last_line + 2
  var spaces = Map<Square, Int>()
  for space in 0..side * side {
    var waiting: List<Square> = [(space % side - 1, space / side - 1)]
    while waiting.pop() is some((x, y)) {
      if spaces.has((x, y)) or not (-1 <= x <= last_line and -1 <= y <= last_line) { continue }
      spaces[(x, y)] = space
      for next in [(x + 1, y), (x - 1, y), (x, y + 1), (x, y - 1)] {
        if not shut.has(((x, y), next)) and not shut.has((next, (x, y))) { waiting.push(next) }
      }
    }
  }

  spaces
}

// An even grid makes for ties, and an odd width puts a doorway's middle on half a thousandth.
fn random_lines(edit rng: random.Rng, is_even: Bool) -> List<Int> {
  var lines: List<Int> = [-9000]
  for at in 0..last_line + 2 {
    lines.push(lines[at] + if is_even { 2000 } else { [2, 3, 2000, 2001, 7000][rng.below(5)] })
  }

  lines
}

fn random_ends(edit rng: random.Rng, longest: Int) -> (Int, Int) {
  length = 1 + rng.below(longest)
  from = rng.below(last_line - length + 1)
  (from, from + length)
}

fn random_line(edit rng: random.Rng, longest: Int) -> Line {
  (from, to) = random_ends(edit rng, longest)
  at = rng.below(last_line + 1)
  if rng.below(2) == 0 {
    Line { from: (from, at), to: (to, at) }
  } else {
    Line { from: (at, from), to: (at, to) }
  }
}

fn Site.add_room(edit self, across: (Int, Int), down: (Int, Int), name: Str) {
  ((left, right), (top, bottom)) = (across, down)
  @text += "room {@corners(Line { from: (left, top), to: (right, bottom) })} {name}\n"
  @walls += [top, bottom].map(y => Line { from: (left, y), to: (right, y) })
  @walls += [left, right].map(x => Line { from: (x, top), to: (x, bottom) })
}

fn Site.add_door(edit self, from: Square, to: Square) {
  door = Line { from, to, name: "Door {@doors.size}" }
  @text += "door {@corners(door)} {door.name}\n"
  @doors.push(door)
}

// There are few names, so that several spaces often hold the same one.
fn Site.add_something(edit self, edit rng: random.Rng, kind: Int) {
  name = "Place {rng.below(8)}"
  match kind {
    0 | 1 => {
      (across, down) = (random_ends(edit rng, 4), random_ends(edit rng, 4))
      @add_room(across, down, if kind == 0 { name[..] } else { "" })
    }
    2 => {
      wall = random_line(edit rng, last_line)
      @text += "wall {@corners(wall)}\n"
      @walls.push(wall)
    }
    3 => {
      (x, y) = (rng.below(last_line + 2), rng.below(last_line + 2))
      middle = ((@across[x] + @across[x + 1]) / 2, (@down[y] + @down[y + 1]) / 2)
      @text += "label {middle.0}e-3 {middle.1}e-3 {name}\n"
    }
    // A booth often stands free, so that no wall leads to its doorway.
    4 => {
      (across, down) = (random_ends(edit rng, 1), random_ends(edit rng, 1))
      @add_room(across, down, name)
      @add_door((across.0, down.0), (across.1, down.0))
    }
    else => {
      line = random_line(edit rng, 2)
      @add_door(line.from, line.to)
    }
  }
}

// Draws rooms that overlap, nest and touch at corners, with loose walls, doorways and labels. It
// leaves out any line that would have the plan refused.
pub fn random_site(seed: u64) -> Site {
  var rng = random.new(seed)
  is_even = rng.below(2) == 0
  var site = Site { across: random_lines(edit rng, is_even), down: random_lines(edit rng, is_even) }
  if rng.below(4) > 0 {
    site.add_room((0, last_line), (0, last_line), "")
  } else {
    site.add_room((0, 4), (0, 4), "")
  }

  early = 2 + rng.below(14)
  for count in 0..early + rng.below(70) {
    var longer = site
    longer.add_something(edit rng, if count < early { rng.below(4) } else { 3 + rng.below(12) })
    _ = building_of(longer.text) catch _ { continue }
    site = longer
  }

  lines = site.text.lines()
  labels = plan_file.parse(site.text).features.filter(feature => feature.kind is :label)
  names = labels.map(label => Name {
    text: label.name,
    x: label.box.across.low,
    y: label.box.down.low,
    is_room: lines[label.line - 1].starts_with("room"),
  })

  Site { ..site, names }
}
