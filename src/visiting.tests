// Compares what the key says with a visit to the building, square by square. It shares no logic
// with the program.
import ./fitting { Settings }
import ./key
import ./helpers/plans { atlas_of }
import ./routes { Refusal }
import ./helpers/squares { Line, Name, Site, Square }

// A site, with the space of each of its squares, and the borders that are shut.
data Building { site: Site, spaces: Map<Square, Int>, shut: Set<(Square, Square)> }

fn Building.new(site: Site) -> Building {
  Building { site, spaces: site.spaces(), shut: site.shut() }
}

// In the key's order.
fn Building.doors(self) -> List<Line> { @site.doors.sorted_by(door => (door.from.1, door.from.0)) }

fn Building.space(self, square: Square) -> Int { @spaces.get(square) else panic("it's on paper") }

// What the side of `door` that has `square` is called.
fn Building.side_name(self, door: Line, square: Square) -> Text {
  if @space(square) == 0 { return "outside" }

  (from, to) = (@site.point(door.from), @site.point(door.to))
  here = @site.names.filter(name => @space(@site.square_of(name)) == @space(square))
  for is_room in [true, false] {
    nearest_first = here.filter(name => name.is_room == is_room).sorted_by(name => {
      (2 * name.x - from.0 - to.0).abs() + (2 * name.y - from.1 - to.1).abs()
    })

    if nearest_first.first() is some(name) { return name.text }
  }

  "an unnamed space"
}

test "each doorway of any plan says where it leads" (seed: u64) {
  set_time_limit(120s)
  building = Building(squares.random_site(seed))
  entries = key.entries(atlas_of(building.site.text))
  in_order = building.doors()
  for index, entry in entries.last_items(in_order.size) {
    door = in_order[index]
    (first, second) = door.borders()[0]
    (one, other) = (building.side_name(door, first), building.side_name(door, second))
    expect entry.starts_with("{door.name}: ")
    expect entry.cut_text(". ").1
      == if door.from.1 == door.to.1 {
        "Above: {one}. Below: {other}."
      } else {
        "Left: {one}. Right: {other}."
      }
  }
}

// A walker is on `square`, with a hand on the border between it and the square `beyond`.
data Touch { square: Square, beyond: Square }

fn Touch.through(self) -> Touch { Touch { square: @beyond, beyond: @square } }

// The way that the walker went, if they came from the square beyond.
fn Touch.way(self) -> Str {
  match (@square.0 - @beyond.0, @square.1 - @beyond.1) {
    (-1, 0) => "left"
    (1, 0) => "right"
    (0, -1) => "top"
    else => "bottom"
  }
}

// Moves the hand on to the next border, round any corner or loose end.
fn Building.slide(self, touch: Touch, hand: Str) -> Touch {
  ((x, y), (wall_x, wall_y)) = (touch.square, touch.beyond)
  (dx, dy) = if hand == "left" { (y - wall_y, wall_x - x) } else { (wall_y - y, x - wall_x) }
  ahead = (x + dx, y + dy)
  round_corner = (wall_x + dx, wall_y + dy)
  if @is_shut(touch.square, ahead) { return Touch { square: touch.square, beyond: ahead } }
  if @is_shut(ahead, round_corner) { return Touch { square: ahead, beyond: round_corner } }
  if @is_shut(round_corner, touch.beyond) {
    return Touch { square: round_corner, beyond: touch.beyond }
  }

  touch.through()
}

fn Building.is_shut(self, a: Square, b: Square) -> Bool { @shut.has((a, b)) or @shut.has((b, a)) }

fn Building.border_length(self, touch: Touch) -> Int {
  (x, y) = touch.square
  (low, high) = (@site.point((x, y)), @site.point((x + 1, y + 1)))
  if x == touch.beyond.0 { high.0 - low.0 } else { high.1 - low.1 }
}

// One side of the doorway that's number `door` in the key. `touches` has each border of it.
data Face { door: Int, touches: List<Touch> }

fn Building.faces(self) -> List<Face> {
  var faces = List<Face>()
  for door, line in @doors() {
    touches = line.borders().map(((square, beyond)) => Touch { square, beyond })
    faces.extend([Face { door, touches }, Face { door, touches }.through()])
  }

  faces
}

fn Face.through(self) -> Face {
  Face { door: @door, touches: @touches.map(touch => touch.through()) }
}

fn Face.square(self) -> Square { @touches[0].square }

// Feels along the wall from one doorway to another. If it gets there, it returns twice the length
// from middle to middle, and the number of doorways that it passed.
fn Building.feel(self, from: Face, to: Face, hand: Str, faces: [Face]) -> (Int, Int)? {
  var touch = from.touches[0]
  while from.touches.has(touch) { touch = @slide(touch, hand) }

  var wall = (from.touches + to.touches).sum(each_touch => @border_length(each_touch)), passed = 0
  while not to.touches.has(touch) {
    if from.touches.has(touch) { return none }
    wall += 2 * @border_length(touch)
    passed += faces.count(face => face.touches[0] == touch)
    touch = @slide(touch, hand)
  }

  (wall, passed)
}

// `entered` has the far side of each doorway so far, and `approaches` how each step begins.
data Visit { entered: List<Face>, approaches: List<Text> = [], crossings: Int = 0, wall: Int = 0 }

fn Visit.here(self) -> Face { @entered[@entered.size - 1] }

// Every way to go through one more doorway, with either hand. It leaves out those that go back to a
// space, since there's always a shorter visit that doesn't.
fn Building.ways_on(self, visit: Visit, faces: [Face]) -> List<Visit> {
  space = @space(visit.here().square())
  var longer = List<Visit>()
  for exit in faces.filter(face => space != 0 and @space(face.square()) == space) {
    if visit.entered.any(face => @space(face.square()) == @space(exit.through().square())) {
      continue
    }

    for hand in ["left", "right"] {
      var next = visit
      next.entered.push(exit.through())
      if @feel(visit.here(), exit, hand, faces) is some((wall, passed)) {
        next.wall += wall
        next.approaches.push(
          "Follow the {hand} wall, pass {passed} doorway{if passed == 1 { "" } else { "s" }}"
        )
      } else {
        next.crossings += 1
        next.approaches.push("Cross open floor")
      }

      longer.push_unique(next)
    }
  }

  longer
}

fn Building.labels_at(self, name: Str, face: Face) -> List<Name> {
  @site.names.filter(label => {
    label.text == name and @space(@site.square_of(label)) == @space(face.square())
  })
}

// Tries every visit of one doorway, then every visit of two, and so on.
fn Building.best_visit(self, start: Int, name: Str) -> Visit? {
  faces = @faces()
  var visits = faces.filter(face => face.door == start).map(face => Visit { entered: [face] })
  while not visits.is_empty() {
    arrived = visits.filter(visit => not @labels_at(name, visit.here()).is_empty())
    best = arrived.min_by(visit => {
      (visit.crossings, visit.wall, visit.entered.map(face => face.door), visit.approaches[..])
    })

    if best is some(visit) { return visit }
    visits = visits.flat_map(visit => @ways_on(visit, faces))
  }

  none
}

// The section that the key should end with, using the places in its other `entries`.
fn Building.directions(self, visit: Visit, name: Str, entries: [Text]) -> List<Text> {
  doors = @doors()
  sides = visit.entered.map(face => @side_name(doors[face.door], face.square()))
  start = visit.entered[0]
  is_alike = sides[0] == @side_name(doors[start.door], start.through().square())
  way: Text = if is_alike { ", toward the map's {start.touches[0].way()}" } else { "" }
  var lines: List<Text> = [
    "",
    "Route from {doors[start.door].name} to {name}",
    "Go through to {sides[0]}{way}.",
  ]
  for at, approach in visit.approaches {
    entry = entries.last_items(doors.size)[visit.entered[at + 1].door]
    lines.push(
      "{approach}, and go through to {sides[at + 1]}:{entry.cut('.').0.cut(':').1 else ""}."
    )
  }

  // The key lists the labels that share a name in the file's order.
  namesakes = @site.names.filter(label => label.text == name)
  which = namesakes.find(@labels_at(name, visit.here())[0]) else panic("it has that name")
  entry = entries.filter(line => line.contains(": {name}, "))[which]
  lines + ["{name} is here:{entry.cut(',').1 else ""}"]
}

// The sides of a doorway, 0 or 1, that a reader could take a route's `first_step` to mean. All that
// they have is the doorway's `entry`, which ends as in "Left: Hall. Right: Shop."
fn sides_meant(first_step: Str, entry: Str) -> List<Int> {
  ways = Map.of_pairs([("Left", "left"), ("Right", "right"), ("Above", "top"), ("Below", "bottom")])
  (name, way) = first_step.trim_prefix("Go through to ").trim_suffix(".").cut(',')
  sides = entry.trim_suffix(".").split_text(". ").list()[1..].map(side => side.cut_text(": "))
  [0, 1].filter(index => {
    (title, side_name) = sides[index]
    side_name == name and (way is none or way == " toward the map's {ways.get(title) else ""}")
  })
}

// Asks for a route from each doorway to each name, and returns what the key said.
fn visit_all(site: Site) -> List<Text> {
  building = Building(site)
  maps = atlas_of(site.text, Settings { cells: 12, lines: 7 })
  entries = key.entries(maps)
  var said = List<Text>()
  for start, door in building.doors() {
    (first, second) = door.borders()[0]
    for name in Set.of(site.names.map(label => label.text)) {
      if building.space(first) == building.space(second) {
        expect routes.find(maps.floor, door.name, [name]) fails Refusal {
          problem: :leads_nowhere,
          ..,
        }
      } else if building.best_visit(start, name) is some(visit) {
        section = building.directions(visit, name, entries)
        with_route = key.entries(maps, routes.find(maps.floor, door.name, [name]))

        // The words leave only one way through the first doorway, which is the walker's.
        entry = entries.last_items(site.doors.size)[start]
        side = if visit.entered[0].square() == first { 0 } else { 1 }
        expect sides_meant(with_route[entries.size + 2], entry) == [side]
        expect with_route == entries + section
        said += section
      } else {
        expect routes.find(maps.floor, door.name, [name]) fails Refusal { problem: :no_route, .. }
        said.push("No route")
      }
    }
  }

  said
}

test "every route in any plan is the best that a walker can find" (seed: u64) {
  set_time_limit(120s)
  _ = visit_all(squares.random_site(seed))
}

// Most generated routes are short, so this one counts how often it meets the harder cases.
test "every route is the best that a walker can find, in plans that have every kind of step" {
  set_time_limit(120s)
  said = List.filled_by(60, seed => visit_all(squares.random_site(u64(seed)))).join([])
  for words in [
    "No route",
    "Cross open",
    "left wall",
    "right wall",
    "pass 3",
    "through to outside:",
    "map's left",
    "map's right",
    "map's top",
    "map's bottom",
  ] {
    expect said.count(line => line.contains(words)) >= 10
  }
}
