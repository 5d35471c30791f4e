// Whole runs of the command, on plans that take more than one map.
import server/scenarios
import ./helpers/running { expect_run, printed }

test "maps overlap where one cut would split a doorway, and the key says by how much"
    with scenarios {
  plan = """
    room 0 0 4 2 Hall
    room 4 0 6 2 Office
    room 4 2 6 6 Store
    room 6 6 9 12 Yard
    door 2.6 0 3.6 0
    door 4.4 0 5.4 0
    door 4.8 2 5.8 2 Hatch
    door 4.6 6 5.6 6
    """
  key = """
    Floor plan
    2 maps, 4 doorways. Not to scale.
    Raised lines are walls. Doorways are breaks in them.
    Count lines from the map's heading, which is line 1.

    Maps
    Map 1: row 1, column 1. Right: map 2, overlapping by 4 cells.
    Map 2: row 1, column 2. Left: map 1, overlapping by 4 cells.

    Labels
    hl: Hall, map 1, line 4, cells 3 to 4.
    of: Office, map 1, line 4, cells 10 to 11.
    st: Store, map 1, line 7, cells 10 to 11.
    ya: Yard, map 2, line 10, cells 8 to 9.

    Doorways
    Doorway: map 1, line 3, cells 4 to 6. Above: outside. Below: Hall.
    Doorway: map 1, line 3, cells 9 to 11. Above: outside. Below: Office.
    Hatch: map 2, line 5, cells 2 to 4. Above: Office. Below: Store.
    Doorway: map 2, line 8, cells 2 to 4. Above: Store. Below: outside.
    """
  map = """
    ⠍⠁⠏.⠼⠁.⠕⠋.⠼⠃

    ⠏⠉⠉⠉.⠈⠉⠏⠉.⠈⠉
    ⠇.⠓⠇...⠇.⠕⠋.
    ⠧⠤⠤⠤⠤⠤⠤⠧⠤⠤.⠠
    .......⠇....
    .......⠇.⠎⠞.
    .......⠧⠤⠄.⠤
    ............
    ............
    ............
    ............
    \u{c}⠍⠁⠏.⠼⠃.⠕⠋.⠼⠃

    ⠉.⠈⠉⠉⠇.....
    .⠕⠋..⠇.....
    ⠤⠤.⠠⠤⠇.....
    .....⠇.....
    .⠎⠞..⠇.....
    ⠤⠄.⠤⠤⠧⠤⠤⠤⠤⠄
    .....⠇....⠇
    .....⠇.⠽⠁.⠇
    .....⠇....⠇
    .....⠓⠒⠒⠒⠒⠃
    """
  expect_run("--cells 12 --lines 12", plan, printed(key, map))
}

test "a doorway that's wider than a page continues on the next map" with scenarios {
  plan = """
    room 0 0 3 3 Store
    room 3 0 6 3 Office
    room 6 0 9 3 Plant
    room 0 3 9 5
    door 0.5 5 8.5 5 Loading bay
    """
  key = """
    Floor plan
    2 maps, 1 doorway. Not to scale.
    Raised lines are walls. Doorways are breaks in them.
    Count lines from the map's heading, which is line 1.

    Maps
    Map 1: row 1, column 1. Right: map 2.
    Map 2: row 1, column 2. Left: map 1.

    Labels
    of: Office, map 1, line 5, cells 11 to 12.
    pl: Plant, map 2, line 5, cells 6 to 7.
    st: Store, map 1, line 5, cells 4 to 5.

    Doorways
    Loading bay: map 1, line 10, cells 2 to 12; continues on map 2, line 10, cells 1 to 9. Above: an unnamed space. Below: outside.
    """
  map = """
    ⠍⠁⠏.⠼⠁.⠕⠋.⠼⠃

    ⠏⠉⠉⠉⠉⠉⠉⠹⠉⠉⠉⠉
    ⠇......⠸....
    ⠇..⠎⠞..⠸..⠕⠋
    ⠇......⠸....
    ⠧⠤⠤⠤⠤⠤⠤⠼⠤⠤⠤⠤
    ⠇...........
    ⠇...........
    ⠧⠤..........
    \u{c}⠍⠁⠏.⠼⠃.⠕⠋.⠼⠃

    ⠉⠉⠹⠉⠉⠉⠉⠉⠉⠉⠇
    ..⠸.......⠇
    ..⠸..⠏⠇...⠇
    ..⠸.......⠇
    ⠤⠤⠼⠤⠤⠤⠤⠤⠤⠤⠇
    ..........⠇
    ..........⠇
    ........⠠⠤⠇
    """
  expect_run("--cells 12 --lines 10", plan, printed(key, map))
}
