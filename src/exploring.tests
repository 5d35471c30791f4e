// Reads the finished pages as a person would, knowing only what's printed, and compares what a
// finger finds there with the building. It shares no logic with the program.
import ./fitting { Settings }
import ./output
import ./helpers/plans { atlas_of }
import ./helpers/printout { Dot, Table }

type Edge = wall | door | early_door | whole_door | open
type Width = Int where 1 <= it <= 40
type Few = Int where 1 <= it <= 4

const side = 4

// A square of labeled rooms, of uneven sizes. `edges` has what's north and west of each room, and
// repeats if it runs out. The outside has no open edges.
data Block { widths: [Width; side], depths: [Width; side], edges: List<Edge> }

data Border { from: Dot, to: Dot, edge: Edge, rooms: (Dot, Dot) }

fn Block.corner(self, column: Int, row: Int) -> Dot {
  (100 * @widths[..column].sum(), 100 * @depths[..row].sum())
}

fn Block.borders(self) -> List<Border> {
  var borders = List<Border>()
  for line in 0..=side {
    for along in 0..side {
      for is_across in [true, false] {
        var edge: Edge = if @edges.is_empty() { :door } else { @edges[borders.size % @edges.size] }
        if edge is :open and line is 0 | 4 { edge = :wall }
        borders.push(
          if is_across {
            Border {
              from: @corner(along, line),
              to: @corner(along + 1, line),
              edge,
              rooms: ((along, line - 1), (along, line)),
            }
          } else {
            Border {
              from: @corner(line, along),
              to: @corner(line, along + 1),
              edge,
              rooms: ((line - 1, along), (line, along)),
            }
          }
        )
      }
    }
  }

  borders
}

fn Border.point(self, percent: Int) -> Text {
  "{@from.0 + (@to.0 - @from.0) * percent / 100} {@from.1 + (@to.1 - @from.1) * percent / 100}"
}

fn Block.plan(self) -> Text {
  var text = ""
  for border in @borders() {
    if border.edge is not :open { text += "wall {border.point(0)} {border.point(100)}\n" }
    if border.edge is :door { text += "door {border.point(45)} {border.point(55)}\n" }
    if border.edge is :early_door { text += "door {border.point(0)} {border.point(50)}\n" }
    if border.edge is :whole_door { text += "door {border.point(0)} {border.point(100)}\n" }
  }

  for room in 0..side * side {
    (x, y) = @corner(room % side, room / side)
    text += "label {x + 30} {y + 60} Room {room}\n"
  }

  text
}

// Numbers the rooms, with one more number for all of the outside.
fn room_number(room: Dot) -> Int {
  (column, row) = room
  if 0 <= column < side and 0 <= row < side { row * side + column } else { side * side }
}

// Gives rooms the same group if one can be reached from the other.
fn Block.groups(self, passable: [Edge]) -> List<Int> {
  var groups = List.filled_by(side * side + 1, room => Int(room))
  for border in @borders().filter(each_border => passable.has(each_border.edge)) {
    (a, b) = (groups[room_number(border.rooms.0)], groups[room_number(border.rooms.1)])
    groups = groups.map(group => if group == a { b } else { group })
  }

  groups
}

// Whether `area` has a straight run of `width` or more blanks with a raised dot at each end.
fn has_opening(walls: Set<Dot>, area: [Dot], width: Int) -> Bool {
  raised = area.filter(dot => walls.has(dot))
  raised.any(a => raised.any(b => {
    (a.0 == b.0 or a.1 == b.1)
      and b.0 - a.0 + b.1 - a.1 > width
      and raised.count(c => a.0 <= c.0 <= b.0 and a.1 <= c.1 <= b.1) == 2
  }))
}

// Gives starts the same group if a square finger can slide from one to the other.
fn reachable_groups(walls: Set<Dot>, starts: [Dot], finger: Int) -> List<Int> {
  right = (walls.map(dot => dot.0).max() else 0) + 1
  bottom = (walls.map(dot => dot.1).max() else 0) + 1
  var groups = Map<Dot, Int>()
  for (x, y) in walls {
    for offset in 0..finger * finger { groups[(x - offset % finger, y - offset / finger)] = -1 }
  }

  for group, start in starts {
    var waiting: List<Dot> = [start]
    while waiting.pop() is some((x, y)) {
      if groups.has((x, y)) or not (-5 <= x <= right and -5 <= y <= bottom) { continue }
      groups[(x, y)] = group
      waiting.extend([(x + 1, y), (x - 1, y), (x, y + 1), (x, y - 1)])
    }
  }

  starts.map(start => groups.get(start) else panic("every start was visited"))
}

fn first_alike(groups: [Int]) -> List<Int?> { groups.map(group => groups.find(group)) }

fn explore(block: Block, settings: Settings) {
  printed = output.as_text(atlas_of(block.plan(), settings))
  printout.expect_maps_fit(printed, settings.cells, settings.lines)

  // Each label reads as the key says. Once they're lifted off, only walls are left.
  maps = Table(printed)
  var walls = maps.dots(), starts = List<Dot>()
  for room in 0..side * side {
    area = maps.read_label("Room {room}")
    for dot in area { _ = walls.swap_remove(dot) }
    starts.push(area[0])
  }

  starts.push((-5, -5))
  expect first_alike(reachable_groups(walls, starts, settings.gap))
    == first_alike(block.groups([:open, :door, :early_door, :whole_door]))

  // Every doorway is whole and wide where the key says, and shutting them all seals the rooms.
  doorways = maps.key.filter(line => line.starts_with("Doorway:"))
  expect doorways.size == block.borders().count(border => border.edge is not :wall | :open)
  var shut = copy walls
  for entry in doorways {
    area = entry.split(';').list().flat_map(place => maps.look_up(place).1)
    expect has_opening(walls, Set.of(area).keys(), settings.door)
    shut.extend(area)
  }

  expect first_alike(reachable_groups(shut, starts, 1)) == first_alike(block.groups([:open]))
}

test "a finger finds the rooms, doorways and labels of any block" (
  block: Block,
  gap: Few,
  extra_door: Few,
  extra_cells: Width,
  extra_lines: Width,
) {
  set_time_limit(120s)
  door = gap + extra_door - 1
  explore(block, Settings { cells: 11 + extra_cells, lines: 5 + extra_lines / 2, gap, door })
}

test "a finger finds its way on the smallest pages, and on ordinary ones" {
  edges: List<Edge> = [:door, :wall, :open, :early_door, :wall, :door, :wall]
  block = Block { widths: [40, 1, 1, 9], depths: [1, 30, 2, 2], edges }
  explore(block, each(Settings { cells: 12, lines: 5 }, Settings {}))
}
