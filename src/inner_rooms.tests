// Whole runs of the command, on plans that have rooms within rooms.
import server/scenarios { CommandResult }
import ./helpers/running { expect_run, printed }

test "an office that's drawn round its lifts has its name on its own floor" with scenarios {
  plan = """
    title Office floor
    room 0 0 30 20 Open office
    room 11 7 16 13 Lifts
    room 16 7 20 13 Toilets
    door 12 13 14 13
    door 17 13 18 13
    door 14 20 16 20 Way in
    """
  key = """
    Office floor
    1 map, 3 doorways. Not to scale.
    Raised lines are walls. Doorways are breaks in them.
    Count lines from the map's heading, which is line 1.

    Labels
    li: Lifts, line 9, cells 12 to 13.
    oo: Open office, line 5, cells 5 to 6.
    to: Toilets, line 9, cells 19 to 20.

    Doorways
    Doorway: line 11, cells 12 to 14. Above: Lifts. Below: Open office.
    Doorway: line 11, cells 17 to 20. Above: Toilets. Below: Open office.
    Way in: line 14, cells 14 to 16. Above: Open office. Below: outside.
    """
  map = """
    ⠍⠁⠏.⠼⠁.⠕⠋.⠼⠁

    ⠏⠉⠉⠉⠉⠉⠉⠉⠉⠉⠉⠉⠉⠉⠉⠉⠉⠉⠉⠉⠉⠉⠉⠉⠉⠉⠉⠉⠉⠹
    ⠇............................⠸
    ⠇...⠕⠕.......................⠸
    ⠇............................⠸
    ⠇........⠸⠉⠉⠉⠉⠉⠏⠉⠉⠉⠉⠉⠇.......⠸
    ⠇........⠸.....⠇.....⠇.......⠸
    ⠇........⠸.⠇⠊..⠇..⠞⠕.⠇.......⠸
    ⠇........⠸.....⠇.....⠇.......⠸
    ⠇........⠈⠉⠁.⠉⠉⠉⠉..⠉⠉⠁.......⠸
    ⠇............................⠸
    ⠇............................⠸
    ⠧⠤⠤⠤⠤⠤⠤⠤⠤⠤⠤⠤⠤⠄.⠤⠤⠤⠤⠤⠤⠤⠤⠤⠤⠤⠤⠤⠤⠼
    """
  expect_run("--cells 30 --lines 14", plan, printed(key, map))
}

test "of equal pieces of floor, a name takes the highest and then the leftmost" with scenarios {
  plan = """
    room 0 0 10 10 Hall
    room 4 4 6 6 Lift
    """
  key = """
    Floor plan
    1 map, 0 doorways. Not to scale.
    Raised lines are walls. Doorways are breaks in them.
    Count lines from the map's heading, which is line 1.

    Labels
    hl: Hall, line 5, cells 4 to 5.
    li: Lift, line 9, cells 10 to 11.
    """
  map = """
    ⠍⠁⠏.⠼⠁.⠕⠋.⠼⠁

    ⠏⠉⠉⠉⠉⠉⠉⠉⠉⠉⠉⠉⠉⠉⠉⠉⠉⠉⠉⠇
    ⠇..................⠇
    ⠇..⠓⠇..............⠇
    ⠇..................⠇
    ⠇......⠰⠒⠒⠒⠒⠆......⠇
    ⠇......⠸....⠇......⠇
    ⠇......⠸.⠇⠊.⠇......⠇
    ⠇......⠸⠤⠤⠤⠤⠇......⠇
    ⠇..................⠇
    ⠇..................⠇
    ⠇..................⠇
    ⠧⠤⠤⠤⠤⠤⠤⠤⠤⠤⠤⠤⠤⠤⠤⠤⠤⠤⠤⠇
    """
  expect_run("--cells 20 --lines 14", plan, printed(key, map))
}

test "an inner room needs no name, and may come first in the file" with scenarios {
  plan = """
    room 2 1 7 5
    room 0 0 12 9 Gallery
    """
  key = """
    Floor plan
    1 map, 0 doorways. Not to scale.
    Raised lines are walls. Doorways are breaks in them.
    Count lines from the map's heading, which is line 1.

    Labels
    gl: Gallery, line 6, cells 15 to 16.
    """
  map = """
    ⠍⠁⠏.⠼⠁.⠕⠋.⠼⠁

    ⠏⠉⠉⠉⠉⠉⠉⠉⠉⠉⠉⠉⠉⠉⠉⠉⠉⠉⠉⠇
    ⠇..⠏⠉⠉⠉⠉⠉⠉⠉⠇.......⠇
    ⠇..⠇.......⠇.......⠇
    ⠇..⠇.......⠇..⠛⠇...⠇
    ⠇..⠇.......⠇.......⠇
    ⠇..⠓⠒⠒⠒⠒⠒⠒⠒⠃.......⠇
    ⠇..................⠇
    ⠇..................⠇
    ⠇..................⠇
    ⠧⠤⠤⠤⠤⠤⠤⠤⠤⠤⠤⠤⠤⠤⠤⠤⠤⠤⠤⠇
    """
  expect_run("--cells 20 --lines 12", plan, printed(key, map))
}

test "inner rooms may share a room's walls, and have inner rooms of their own" with scenarios {
  plan = """
    room 0 0 20 12 Ward
    room 0 0 12 6 Staff room
    room 4 2 8 6 Store
    """
  key = """
    Floor plan
    1 map, 0 doorways. Not to scale.
    Raised lines are walls. Doorways are breaks in them.
    Count lines from the map's heading, which is line 1.

    Labels
    sr: Staff room, line 6, cells 3 to 4.
    st: Store, line 6, cells 9 to 10.
    wa: Ward, line 11, cells 24 to 25.
    """
  map = """
    ⠍⠁⠏.⠼⠁.⠕⠋.⠼⠁

    ⠏⠉⠉⠉⠉⠉⠉⠉⠉⠉⠉⠉⠉⠉⠉⠉⠉⠹⠉⠉⠉⠉⠉⠉⠉⠉⠉⠉⠉⠹
    ⠇....⠠⠤⠤⠤⠤⠤⠤⠄....⠸...........⠸
    ⠇....⠸......⠇....⠸...........⠸
    ⠇.⠎⠗.⠸..⠎⠞..⠇....⠸...........⠸
    ⠇....⠸......⠇....⠸...........⠸
    ⠗⠒⠒⠒⠒⠚⠒⠒⠒⠒⠒⠒⠓⠒⠒⠒⠒⠚...........⠸
    ⠇............................⠸
    ⠇............................⠸
    ⠇......................⠺⠁....⠸
    ⠇............................⠸
    ⠇............................⠸
    ⠉⠉⠉⠉⠉⠉⠉⠉⠉⠉⠉⠉⠉⠉⠉⠉⠉⠉⠉⠉⠉⠉⠉⠉⠉⠉⠉⠉⠉⠉
    """
  expect_run("--cells 30 --lines 14", plan, printed(key, map))
}

test "a name stays at a middle that's clear, and a label stays in an inner room" with scenarios {
  plan = """
    room 0 0 8 6 Bedroom
    room 0 0 3 2 Shower
    label 2.5 1.5 Tap
    door 1 2 2 2
    """
  key = """
    Floor plan
    1 map, 1 doorway. Not to scale.
    Raised lines are walls. Doorways are breaks in them.
    Count lines from the map's heading, which is line 1.

    Labels
    br: Bedroom, line 9, cells 12 to 13.
    sh: Shower, line 5, cells 4 to 5.
    ta: Tap, line 6, cells 7 to 8.

    Doorways
    Doorway: line 7, cells 4 to 6. Above: Shower. Below: Bedroom.
    """
  map = """
    ⠍⠁⠏.⠼⠁.⠕⠋.⠼⠁

    ⠏⠉⠉⠉⠉⠉⠉⠉⠉⠏⠉⠉⠉⠉⠉⠉⠉⠉⠉⠉⠉⠉⠉⠹
    ⠇........⠇.............⠸
    ⠇..⠎⠓....⠇.............⠸
    ⠇.....⠞⠁.⠇.............⠸
    ⠧⠤⠤⠄.⠠⠤⠤⠤⠇.............⠸
    ⠇......................⠸
    ⠇..........⠃⠗..........⠸
    ⠇......................⠸
    ⠇......................⠸
    ⠇......................⠸
    ⠇......................⠸
    ⠓⠒⠒⠒⠒⠒⠒⠒⠒⠒⠒⠒⠒⠒⠒⠒⠒⠒⠒⠒⠒⠒⠒⠚
    """
  expect_run("--cells 24 --lines 14", plan, printed(key, map))
}

test "a named room that inner rooms fill is refused" with scenarios {
  plan = "room 0 0 6 4 Bedroom\nroom 6 0 10 4 Kitchen\nroom 0 0 10 4 Flat"
  stderr = "touchplan: line 3: the room Flat has no floor of its own, since inner rooms fill it\n"
  expect_run("", plan, CommandResult { exit_code: 1, stderr })
}
