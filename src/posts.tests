// The posts that show a doorway which is no break in any wall.
import server/scenarios
import ./atlas { Atlas }
import ./fitting { Settings }
import ./geometry { Box }
import ./output
import ./helpers/plans { atlas_of, mark_named }
import ./helpers/printout { Dot, Table }
import ./helpers/running { expect_run, printed }
import ./helpers/squares { Line, Site, Square }

test "a door across a corridor has posts" with scenarios {
  plan = """
    room 0 0 20 1
    door 10 0 10 1 Fire door
    """
  key = """
    Floor plan
    1 map, 1 doorway. Not to scale.
    Raised lines are walls. Doorways are breaks in them.
    Count lines from the map's heading, which is line 1.

    Doorways
    Fire door: lines 3 to 5, cell 21. Left: an unnamed space. Right: an unnamed space.
    """
  map = """
    ⠍⠁⠏.⠼⠁.⠕⠋.⠼⠁

    ⠏⠉⠉⠉⠉⠉⠉⠉⠉⠉⠉⠉⠉⠉⠉⠉⠉⠉⠉⠉⠋⠉⠉⠉⠉⠉⠉⠉⠉⠉⠉⠉⠉⠉⠉⠉⠉⠉⠉⠹
    ⠇...................⠄..................⠸
    ⠉⠉⠉⠉⠉⠉⠉⠉⠉⠉⠉⠉⠉⠉⠉⠉⠉⠉⠉⠉⠉⠉⠉⠉⠉⠉⠉⠉⠉⠉⠉⠉⠉⠉⠉⠉⠉⠉⠉⠉
    """
  expect_run("", plan, printed(key, map))
}

test "a door that's a whole wall has posts, and one with a corner at just one end has none"
    with scenarios {
  plan = """
    room 0 0 4 3 Lounge
    room 0 3 4 6 Dining room
    room 4 0 8 3 Study
    room 4 3 8 6 Kitchen
    door 0 3 4 3 Folding door
    door 4 4 4 6
    """
  key = """
    Floor plan
    1 map, 2 doorways. Not to scale.
    Raised lines are walls. Doorways are breaks in them.
    Count lines from the map's heading, which is line 1.

    Labels
    dr: Dining room, line 11, cells 6 to 7.
    ki: Kitchen, line 11, cells 17 to 18.
    lo: Lounge, line 6, cells 6 to 7.
    st: Study, line 6, cells 17 to 18.

    Doorways
    Folding door: line 9, cells 1 to 12. Above: Lounge. Below: Dining room.
    Doorway: lines 10 to 14, cell 12. Left: Dining room. Right: Kitchen.
    """
  map = """
    ⠍⠁⠏.⠼⠁.⠕⠋.⠼⠁

    ⠏⠉⠉⠉⠉⠉⠉⠉⠉⠉⠉⠹⠉⠉⠉⠉⠉⠉⠉⠉⠉⠉⠉⠇
    ⠇..........⠸...........⠇
    ⠇..........⠸...........⠇
    ⠇....⠇⠕....⠸....⠎⠞.....⠇
    ⠇..........⠸...........⠇
    ⠇..........⠸...........⠇
    ⠏..........⠹⠉⠉⠉⠉⠉⠉⠉⠉⠉⠉⠉⠇
    ⠇..........⠸...........⠇
    ⠇....⠙⠗.........⠅⠊.....⠇
    ⠇......................⠇
    ⠇......................⠇
    ⠉⠉⠉⠉⠉⠉⠉⠉⠉⠉⠉⠉⠉⠉⠉⠉⠉⠉⠉⠉⠉⠉⠉⠁
    """
  expect_run("--cells 24 --lines 14", plan, printed(key, map))
}

test "a door that ends on the lone dot between two other doors has no posts" with scenarios {
  plan = """
    room 0 0 12 2
    door 5 0 6 0
    door 6 0 7 0
    door 6 0 6 2 Fire door
    """
  key = """
    Floor plan
    1 map, 3 doorways. Not to scale.
    Raised lines are walls. Doorways are breaks in them.
    Count lines from the map's heading, which is line 1.

    Doorways
    Doorway: line 3, cells 10 to 12. Above: outside. Below: an unnamed space.
    Doorway: line 3, cells 12 to 14. Above: outside. Below: an unnamed space.
    Fire door: lines 3 to 5, cell 12. Left: an unnamed space. Right: an unnamed space.
    """
  map = """
    ⠍⠁⠏.⠼⠁.⠕⠋.⠼⠁

    ⠏⠉⠉⠉⠉⠉⠉⠉⠉⠉.⠈.⠈⠉⠉⠉⠉⠉⠉⠉⠉⠉⠇
    ⠇......................⠇
    ⠓⠒⠒⠒⠒⠒⠒⠒⠒⠒⠒⠒⠒⠒⠒⠒⠒⠒⠒⠒⠒⠒⠒⠃
    """
  expect_run("--cells 24 --lines 9", plan, printed(key, map))
}

// Each page is the narrowest that the command allows for that width.
test "no plan is refused for its posts, even if they run on over the page" {
  (cells, door, map_count) = each((12, 21, 2), (502, 1000, 1))
  maps = atlas_of("room 0 0 9 1\ndoor 0 0.5 9 0.5 Arch", Settings { cells, door })
  doorway = mark_named("Arch", maps)
  blanks = doorway.dots.across.size() - 4
  expect blanks >= door and feel(doorway.dots, printed_dots(maps)) == "oo{" ".repeat(blanks)}oo"
  expect maps.sheets.size == map_count
}

// Whether a wall stands on the one step of the grid between two corners.
fn has_wall(site: Site, from: Square, to: Square) -> Bool {
  border = Line { from, to }.borders()[0]
  site.walls.any(wall => wall.borders().has(border))
    and not site.doors.any(door => door.borders().has(border))
}

// How many of a door's ends have a wall at right angles to it.
fn square_ends(door: Line, site: Site) -> Int {
  (dx, dy) = if door.from.1 == door.to.1 { (0, 1) } else { (1, 0) }
  [door.from, door.to].count(((x, y)) => {
    has_wall(site, (x - dx, y - dy), (x, y)) or has_wall(site, (x, y), (x + dx, y + dy))
  })
}

// The raised dots of all the printed maps, each in its place in the whole drawing.
fn printed_dots(maps: Atlas) -> Set<Dot> {
  origins = maps.sheets.map(sheet => (sheet.window.across.low, sheet.window.down.low))
  Table { ..Table(output.as_text(maps)), origins }.dots()
}

// What a finger finds along a line, with an o for a raised dot and a space for a blank.
fn feel(line: Box, dots: Set<Dot>) -> Text {
  var felt = ""
  for x in line.across.low..=line.across.high {
    for y in line.down.low..=line.down.high {
      felt += if dots.has((x, y)) { "o" } else { " " }
    }
  }

  felt
}

fn feel_doorways(site: Site, settings: Settings) {
  maps = atlas_of(site.text, settings)
  dots = printed_dots(maps)
  for door in site.doors {
    mark = mark_named(door.name, maps)
    felt = feel(mark.dots, dots)
    end = if square_ends(door, site) == 2 { "oo" } else { "o" }
    blanks = felt.count(" ")
    expect felt == "{end}{" ".repeat(blanks)}{end}"
    expect blanks >= settings.door
  }
}

type Few = Int where 1 <= it <= 3

test "every doorway has posts just if it runs from wall to wall, and its width is blank" (
  seed: u64,
  gap: Few,
  extra_door: Few,
  is_small: Bool,
) {
  set_time_limit(120s)
  (cells, lines) = if is_small { (12, 5) } else { (40, 25) }
  settings = Settings { cells, lines, gap, door: gap + extra_door - 1 }
  feel_doorways(squares.random_site(seed), settings)
}

test "posts go just where they should, in plans that have every kind of end to a doorway" {
  set_time_limit(120s)
  sites = List.filled_by(40, seed => squares.random_site(u64(seed)))
  for site in sites { feel_doorways(site, Settings {}) }

  ends = sites.flat_map(site => site.doors.map(door => square_ends(door, site)))
  expect [0, 1, 2].all(kind => ends.count(count => count == kind) >= 10)
}
