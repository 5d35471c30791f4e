// Runs the command on ragged plans, with loose walls, rooms within rooms and blank pages, and
// measures rules 1 to 8 of NOTES.md on the printed dots. The program is only asked which
// lines of a plan it accepts.
import random
import server/scenarios { run_command }
import ./helpers/plans { building_of }
import ./helpers/printout { Dot, Table }
import ./helpers/running { with_tool }

// A plan is drawn on a grid. Walls are on every fourth line, and doors and labels are on any.
const grid_lines = 25

type Corner = Int where 0 <= it <= 6
type Position = Int where 0 <= it < grid_lines
type Few = Int where 1 <= it <= 4
type Extra = Int where 0 <= it <= 15

// The longest numbers don't fit on the narrowest pages.
type Digits = Int where 1 <= it <= 13

data Stretch { from: Corner, to: Corner } where from != to

// A door is cut out of one of the walls before it, and begins `offset` lines along it.
type Stroke =
  | room(Stretch, Stretch, is_named: Bool)
  | wall(Stretch, at: Corner, is_across: Bool)
  | door(wall: u8, offset: Position, length: Position)
  | label(Position, Position)

// The distance from one line of the grid to the next.
table Step | thousandths: Int {
  hairline | 2
  short    | 1_000
  long     | 40_000
}

data Grid { across: [Step; grid_lines], down: [Step; grid_lines] }

// Both ends are included. It measures both the grid and the dots.
data Area { left: Int, top: Int, right: Int, bottom: Int }

fn Area.around(dots: [Dot]) -> Area {
  (xs, ys) = (dots.map(dot => dot.0).sorted(), dots.map(dot => dot.1).sorted())
  Area { left: xs[0], top: ys[0], right: xs[xs.size - 1], bottom: ys[ys.size - 1] }
}

fn Area.points(self) -> List<Dot> {
  width = @right - @left + 1
  List.filled_by(width * (@bottom - @top + 1), i => (@left + i % width, @top + i / width))
}

// The blank columns or the blank rows between two areas, whichever is more. It's negative if they
// meet.
fn Area.blanks_to(self, other: Area) -> Int {
  across = max(other.left - @right, @left - other.right)
  max(across, max(other.top - @bottom, @top - other.bottom)) - 1
}

fn Area.contains(self, other: Area) -> Bool {
  @left <= other.left and other.right <= @right and @top <= other.top and other.bottom <= @bottom
}

fn Area.grown(self, by: Int) -> Area {
  Area { left: @left - by, top: @top - by, right: @right + by, bottom: @bottom + by }
}

fn Area.sides(self) -> List<Area> {
  [
    Area { ..self, bottom: @top },
    Area { ..self, top: @bottom },
    Area { ..self, right: @left },
    Area { ..self, left: @right },
  ]
}

// A plan's text, and what it says in lines of the grid. Names end with numbers, as in "Room 0",
// which take turns to be padded to each length in `digits`.
data Sketch {
  grid: Grid,
  digits: [Digits; 3],
  text: Text = "",
  walls: List<Area> = [],
  doors: List<Area> = [],
  labels: List<Area> = [],
  rooms: List<(Area, Bool)> = [],
}

// Rooms and spots count in different steps, so that only some of their numbers are the same.
fn Sketch.name(self, noun: Str, index: Size) -> Text {
  number = if noun == "Room" { 2 * index } else { 3 * index + 1 }
  "{noun} {number.zero_pad(@digits[index % 3])}"
}

fn Sketch.names_with(self, number: Str) -> Int {
  @text.lines().count(line => line.ends_with("Room {number}") or line.ends_with("Spot {number}"))
}

fn Grid.point(self, x: Int, y: Int) -> Text {
  across = @across[..x].sum(step => step.thousandths) - 50_000
  down = @down[..y].sum(step => step.thousandths) - 50_000
  "{across}e-3 {down}e-3"
}

fn Grid.corners(self, area: Area) -> Text {
  "{@point(area.left, area.top)} {@point(area.right, area.bottom)}"
}

fn Sketch.add(edit self, stroke: Stroke) {
  match stroke {
    :room(across, down, is_named) => {
      room = Area.around([(4 * across.from, 4 * down.from), (4 * across.to, 4 * down.to)])
      name: Text = if is_named { @name("Room", @rooms.size) } else { "" }
      @text += "room {@grid.corners(room)} {name}\n"
      @walls += room.sides()
      @rooms.push((room, is_named))
    }
    :wall(stretch, at, is_across) => {
      ends = [stretch.from, stretch.to].map(end => {
        if is_across { (4 * end, 4 * at) } else { (4 * at, 4 * end) }
      })

      @text += "wall {@grid.corners(Area.around(ends))}\n"
      @walls.push(Area.around(ends))
    }
    :door(wall, offset, length) => {
      door = door_in(@walls[Int(wall) % @walls.size], offset, length)
      @text += "door {@grid.corners(door)} Door {@doors.size}\n"
      @doors.push(door)
    }
    :label(x, y) => {
      @text += "label {@grid.point(x, y)} {@name("Spot", @labels.size)}\n"
      @labels.push(Area.around([(x, y)]))
    }
  }
}

// A door never ends where a wall could cross, so a bit of its own wall follows it. Without that,
// the dots alone wouldn't show what line it's on.
fn door_in(wall: Area, offset: Int, length: Int) -> Area {
  room = wall.right - wall.left + wall.bottom - wall.top
  var from = offset % (room - 1)
  if from % 4 == 3 { from -= 1 }
  var to = from + 1 + length % (room - 1 - from)
  if to % 4 == 0 { to -= 1 }
  if wall.top == wall.bottom {
    Area { ..wall, left: wall.left + from, right: wall.left + to }
  } else {
    Area { ..wall, top: wall.top + from, bottom: wall.top + to }
  }
}

// Leaves out each stroke that would have the plan refused, such as a label on a wall.
fn sketch(
  grid: Grid,
  first: Stretch,
  strokes: [Stroke],
  digits: [Digits; 3] = [1, 1, 1],
) -> Sketch {
  var plan = Sketch { grid, digits }
  plan.add(:wall(first, at: first.to, is_across: true))
  for stroke in strokes {
    var longer = plan
    longer.add(stroke)
    _ = building_of(longer.text) catch _ { continue }
    plan = longer
  }

  plan
}

// The walls that are left standing, cut into points and single steps of the grid.
fn Sketch.bits(self) -> List<Area> {
  var bits = Set<Area>()
  for wall in @walls {
    points = wall.points()
    for at, point in points {
      bits.add(Area.around([point]))
      if at > 0 { bits.add(Area.around([points[at - 1], point])) }
    }
  }

  bits.keys().filter(bit => {
    not @doors.any(door => {
      door.contains(bit)
        and (bit.right, bit.bottom) != (door.left, door.top)
        and (bit.left, bit.top) != (door.right, door.bottom)
    })
  })
}

// The straight walls that `bits` make up, each as long as it can be, and every point of them.
fn runs_of(bits: [Area]) -> List<Area> {
  standing = Set.of(bits)
  var runs = List<Area>()
  for start in bits.filter(bit => bit.left == bit.right and bit.top == bit.bottom) {
    (x, y) = (start.left, start.top)
    directions: List<Dot> = [(1, 0), (0, 1)]
    has_step = [-1, 1].any(by => {
      directions.any(((dx, dy)) => standing.has(Area.around([(x, y), (x + by * dx, y + by * dy)])))
    })

    if not has_step { runs.push(start) }
    for (dx, dy) in directions {
      if standing.has(Area.around([(x - dx, y - dy), (x, y)])) { continue }
      var end = (x, y)
      while standing.has(Area.around([end, (end.0 + dx, end.1 + dy)])) {
        end = (end.0 + dx, end.1 + dy)
      }

      if end != (x, y) { runs.push(Area.around([(x, y), end])) }
    }
  }

  runs
}

// The columns of `dots` in which a wall ends, or runs down.
fn landmarks(dots: Set<Dot>) -> List<Int> {
  marked = dots.keys().filter(((x, y)) => {
    not (dots.has((x - 1, y)) and dots.has((x + 1, y)))
      or dots.has((x, y - 1))
      or dots.has((x, y + 1))
  })

  Set.of(marked.map(dot => dot.0)).keys().sorted()
}

// The dot for each line of the grid that a wall ends on. A finger counts them off in order.
data Scale { across: Map<Int, Int>, down: Map<Int, Int> }

fn Scale.new(walls: [Area], dots: Set<Dot>) -> Scale {
  turned = Set.of(dots.map(dot => (dot.1, dot.0)))
  Scale {
    across: pair_off(walls.flat_map(wall => [wall.left, wall.right]), landmarks(dots)),
    down: pair_off(walls.flat_map(wall => [wall.top, wall.bottom]), landmarks(turned)),
  }
}

fn pair_off(ends: [Int], dots: [Int]) -> Map<Int, Int> {
  lines = Set.of(ends).keys().sorted()
  expect lines.size == dots.size
  Map.of_pairs(List.filled_by(lines.size, i => (lines[i], dots[i])))
}

fn Scale.drawn(self, area: Area) -> Area {
  Area {
    left: @across.get(area.left) else panic("a wall ends there"),
    top: @down.get(area.top) else panic("a wall ends there"),
    right: @across.get(area.right) else panic("a wall ends there"),
    bottom: @down.get(area.bottom) else panic("a wall ends there"),
  }
}

// Rules 1, 2, 3 and 6. The dots are the building's walls in their own order, and nothing else.
fn measure_walls(walls: [Area], scale: Scale, dots: Set<Dot>, maps: Table, gap: Int) {
  drawn = walls.map(wall => scale.drawn(wall))
  expect dots == Set.of(drawn.flat_map(wall => wall.points()))
  for i, wall in walls {
    for j, other in walls[..i] {
      blanks = drawn[i].blanks_to(drawn[j])
      expect if wall.blanks_to(other) < 0 { blanks < 0 } else { blanks >= gap }
    }
  }

  // Where maps overlap, each has the walls.
  for index in 0..maps.maps.size {
    (page, raised) = (page_area(maps, index), maps.dots_on(index))
    expect dots.all(dot => raised.has(dot) or not page.contains(Area.around([dot])))
  }
}

fn page_area(maps: Table, index: Size) -> Area {
  (left, top) = maps.origins[index]
  (cells, lines) = (maps.maps[index][0].size, maps.maps[index].size)
  Area.around([(2 * left, 3 * top), (2 * (left + cells) - 1, 3 * (top + lines) - 1)])
}

// The part of `area` that isn't beyond the outer edges of the maps.
fn on_table(area: Area, maps: Table) -> Area {
  pages = List.filled_by(maps.maps.size, index => page_area(maps, index))
  Area.around(area.points().filter(((x, y)) => {
    x >= 0 and y >= 0 and pages.any(page => x <= page.right) and pages.any(page => y <= page.bottom)
  }))
}

fn Options.has_room_for(self, area: Area) -> Bool {
  area.right / 2 - area.left / 2 < @cells and area.bottom / 3 - area.top / 3 < @lines - 2
}

// Rules 4 and 6, for the doorway whose dots from end to end are `drawn`.
fn measure_door(name: Str, drawn: Area, dots: Set<Dot>, maps: Table, options: Options) {
  points = drawn.points()
  expect points.filter(dot => dots.has(dot)) == [points[0], points[points.size - 1]]
  expect points.size - 2 >= max(options.door, options.gap)

  entries = maps.key.filter(line => line.starts_with("{name}:"))
  expect entries.size == 1
  places = entries[0].split(';').list()
  (left, top) = (drawn.left / 2, drawn.top / 3)
  (right, bottom) = (drawn.right / 2, drawn.bottom / 3)
  cells = Area.around([(2 * left, 3 * top), (2 * right + 1, 3 * bottom + 2)])
  expect Set.of(places.flat_map(place => maps.look_up(place).1)) == Set.of(cells.points())
  expect (places.size == 1) == options.has_room_for(drawn)

  // Each part that it continues on begins and ends further along than the one before.
  parts = places.map(place => Area.around(maps.look_up(place).1))
  for at in 1..parts.size {
    (earlier, later) = (parts[at - 1], parts[at])
    expect later.left + later.top > earlier.left + earlier.top
    expect later.right + later.bottom > earlier.right + earlier.bottom
  }

  // Where there's room, the map that the key names goes on for two dots all round the doorway.
  around = on_table(drawn.grown(2), maps)
  if options.has_room_for(around) {
    expect page_area(maps, maps.index_of(places[0])).contains(around)
  }
}

fn Area.cells(self) -> Int { (@right - @left + 1) / 2 }

fn Area.middle_column(self) -> Int { @left + @cells() }

// Rule 3, for the label at `spot`. Its middle dot is on the same side of each landmark as it is. If
// it has an odd number of cells, it may be one dot right of what it's in line with.
fn measure_order_with_walls(spot: Area, drawn: Area, scale: Scale) {
  axes = [
    (scale.across, spot.left, drawn.middle_column(), drawn.cells() % 2),
    (scale.down, spot.top, drawn.top + 1, 0),
  ]
  for (landmarks_by_line, own_line, middle, play) in axes {
    for line, dot in landmarks_by_line { expect_order(own_line, line, middle, dot, play) }
  }
}

// The dots are in the same order as their lines of the grid. If those are the same line, `dot` may
// be past `other_dot` by `play`.
fn expect_order(line: Int, other_line: Int, dot: Int, other_dot: Int, play: Int) {
  expect line < other_line or dot >= other_dot
  expect line > other_line or dot <= other_dot + if line == other_line { play } else { 0 }
}

data Options { cells: Int, lines: Int, gap: Int, door: Int, numbers: Bool = false }

fn Options.text(self) -> Text {
  numbers = if @numbers { "--numbers" } else { "" }
  "--cells {@cells} --lines {@lines} --gap {@gap} --door {@door} {numbers}"
}

// Rules 5 and 8. The label is the name's number just if that was asked for, a line can hold it
// and no other name has it.
fn measure_label(name: Str, plan: Sketch, maps: Table, options: Options) -> Area {
  number = name.cut(' ').1 else panic("every name has a number")
  is_numbered =
    options.numbers and 1 + number.size <= options.cells and plan.names_with(number) == 1
  expect maps.key.any(line => line.starts_with("{number}: {name},")) == is_numbered

  drawn = Area.around(maps.read_label(name))
  expect drawn.cells() == if is_numbered { 1 + number.size } else { 2 }
  drawn
}

// Rule 5. A label is clear of the other `labels`, and of the walls and doorways that are `built`.
fn measure_clearance(labels: [Area], built: [Area], gap: Int) {
  for index, label in labels {
    others = built + labels[..index]
    expect others.all(other => label.blanks_to(other) >= gap)

    // However small the gap is, the cells before and after it are blank.
    with_neighbors = Area { ..label, left: label.left - 2, right: label.right + 2 }
    expect others.all(other => with_neighbors.blanks_to(other) >= 0)
  }
}

// Rule 3, among the labels at `spots`, each of which is `drawn` there.
fn measure_label_order(spots: [Area], drawn: [Area], scale: Scale) {
  for index, spot in spots {
    measure_order_with_walls(spot, drawn[index], scale)
    for other, other_spot in spots {
      (own, others) = (drawn[index], drawn[other])
      play = if spot.left == other_spot.left { own.cells() % 2 - others.cells() % 2 } else { 0 }
      expect spot.left > other_spot.left or own.middle_column() <= others.middle_column() + play
      expect spot.top > other_spot.top or own.top <= others.top
    }
  }
}

// Rule 5. Each of the plan's labels is `drawn` in just the rooms that its point is in.
fn measure_labels_in_rooms(plan: Sketch, drawn: [Area], scale: Scale) {
  for index, spot in plan.labels {
    for (room, _) in plan.rooms {
      expect scale.drawn(room).contains(drawn[index]) == room.contains(spot)
    }
  }
}

// Rule 5. The `name` of a room is in it, and clear of the rooms within it.
fn measure_room_name(room: Area, name: Area, plan: Sketch, scale: Scale) {
  expect scale.drawn(room).contains(name.grown(1))
  for (other, _) in plan.rooms {
    if other != room and room.contains(other) { expect scale.drawn(other).blanks_to(name) >= 0 }
  }
}

// A map is only blank if one of the `doors` runs over it.
fn measure_blank_maps(maps: Table, doors: [Area]) {
  for index in 0..maps.maps.size {
    expect not maps.dots_on(index).is_empty()
      or doors.any(door => door.blanks_to(page_area(maps, index)) < 0)
  }
}

// Returns the maps, so that a test can check what it has tried.
fn measure(plan: Sketch, options: Options) -> Table {
  printed = run_command(options.text(), input: plan.text).stdout
  printout.expect_maps_fit(printed, options.cells, options.lines)
  maps = Table(printed)

  // Each label reads as the key says. Once they're lifted off, only walls are left.
  spots =
    List.filled_by(plan.labels.size, i => measure_label(plan.name("Spot", i), plan, maps, options))
  var names = List<(Area, Area)>(), dots = maps.dots()
  for index, (room, is_named) in plan.rooms {
    if is_named {
      names.push((room, measure_label(plan.name("Room", index), plan, maps, options)))
    }
  }

  labels = spots + names.map(name => name.1)
  for dot in labels.flat_map(label => label.points()) { _ = dots.swap_remove(dot) }

  walls = runs_of(plan.bits())
  scale = Scale(walls, dots)
  measure_walls(walls, scale, dots, maps, options.gap)
  doors = plan.doors.map(door => scale.drawn(door))
  for index, door in doors { measure_door("Door {index}", door, dots, maps, options) }

  measure_clearance(labels, walls.map(wall => scale.drawn(wall)) + doors, options.gap)
  measure_label_order(plan.labels, spots, scale)
  measure_labels_in_rooms(plan, spots, scale)
  for (room, name) in names { measure_room_name(room, name, plan, scale) }
  measure_blank_maps(maps, doors)
  maps
}

test "the printed dots of any ragged plan keep the rules" (
  grid: Grid,
  first: Stretch,
  strokes: List<Stroke>,
  gap: Few,
  door: Few,
  extra_cells: Extra,
  extra_lines: Extra,
) with scenarios {
  set_time_limit(120s)
  plan = sketch(grid, first, strokes)
  with_tool(() => {
    _ = measure(plan, Options { cells: 12 + extra_cells, lines: 5 + extra_lines / 2, gap, door })
  })
}

test "the printed dots of any ragged plan keep the rules, with numbers of all lengths" (
  grid: Grid,
  first: Stretch,
  strokes: List<Stroke>,
  digits: [Digits; 3],
  gap: Few,
  door: Few,
  extra_cells: Extra,
  extra_lines: Extra,
) with scenarios {
  set_time_limit(120s)
  plan = sketch(grid, first, strokes, digits)
  (cells, lines) = (12 + extra_cells, 5 + extra_lines / 2)
  with_tool(() => {
    _ = measure(plan, Options { cells, lines, gap, door, numbers: true })
  })
}

fn random_stretch(edit rng: random.Rng) -> Stretch {
  from = rng.below(7)
  Stretch { from, to: (from + 1 + rng.below(6)) % 7 }
}

fn random_grid(edit rng: random.Rng) -> Grid {
  var grid = Grid { across: [:short; grid_lines], down: [:short; grid_lines] }
  for edit step in grid.across { step = Step.all[rng.below(3)] }
  for edit step in grid.down { step = Step.all[rng.below(3)] }
  grid
}

fn random_stroke(edit rng: random.Rng) -> Stroke {
  match rng.below(8) {
    0 | 1 => :room(random_stretch(edit rng), random_stretch(edit rng), rng.below(4) > 0)
    2 => :wall(random_stretch(edit rng), rng.below(7), rng.below(2) == 0)
    3 => :label(rng.below(grid_lines), rng.below(grid_lines))
    else => :door(u8(rng.below(256)), rng.below(grid_lines), rng.below(grid_lines))
  }
}

// Generated inputs are mostly small, so this one counts how often it meets the hard cases.
test "the printed dots of crowded plans keep the rules, with every kind of page break"
    with scenarios {
  set_time_limit(120s)
  with_tool(() => {
    var rng = random.new(1), left_out = 0, overlapping = 0, cut_doorways = 0, inner_rooms = 0
    for _ in 0..60 {
      grid = random_grid(edit rng)
      strokes = List.filled_by(8 + rng.below(40), _ => random_stroke(edit rng))
      plan = sketch(grid, random_stretch(edit rng), strokes)
      (gap, door) = (1 + rng.below(4), 1 + rng.below(5))
      maps = measure(plan, Options { cells: 12, lines: 5 + rng.below(4), gap, door })

      places = Set.of(maps.origins.map(origin => origin.0)).size
        * Set.of(maps.origins.map(origin => origin.1)).size
      left_out += places - maps.maps.size
      overlapping += maps.key.count(line => line.contains("overlapping by"))
      cut_doorways += maps.key.count(line => line.contains("continues on"))
      inner_rooms += plan.rooms.count(((room, is_named)) => {
        is_named and plan.rooms.any(((other, _)) => other != room and room.contains(other))
      })
    }

    expect [left_out, overlapping, cut_doorways, inner_rooms].all(count => count >= 10)
  })
}

// Whether labels of odd and even lengths are one above another.
fn has_mixed_column(plan: Sketch, maps: Table) -> Bool {
  cells = List.filled_by(plan.labels.size, i => maps.read_label(plan.name("Spot", i)).size / 6)
  any i in 0..cells.size, j in 0..i {
    plan.labels[i].left == plan.labels[j].left and cells[i] % 2 != cells[j] % 2
  }
}

test "the printed dots of crowded plans keep the rules, with numbers that fill a line or are too long"
    with scenarios {
  set_time_limit(120s)
  with_tool(() => {
    var rng = random.new(2), mixed = 0, full_lines = 0, lettered = 0
    for _ in 0..40 {
      strokes = List.filled_by(8 + rng.below(24), _ => random_stroke(edit rng))
        + List.filled_by(8, _ => Stroke.label(rng.below(6), rng.below(grid_lines)))
      digits: [Digits; 3] = [1 + rng.below(4), 1 + rng.below(13), 10 + rng.below(3)]
      plan = sketch(random_grid(edit rng), random_stretch(edit rng), strokes, digits)
      (gap, door) = (1 + rng.below(4), 1 + rng.below(5))
      maps = measure(plan, Options { cells: 12, lines: 5 + rng.below(8), gap, door, numbers: true })

      if has_mixed_column(plan, maps) { mixed += 1 }
      if digits.has(11) { full_lines += 1 }
      if digits.has(12) { lettered += 1 }
    }

    expect [mixed, full_lines, lettered].all(count => count >= 10)
  })
}
