// The posts that show a doorway which is no break in any wall.
import server/scenarios
import ./running { expect_run, printed }

test "a door across a corridor has posts" with scenarios {
  plan = """
    room 0 0 20 1
    door 10 0 10 1 Fire door
    """
  key = """
    Floor plan
    1 map, 1 doorway. Not to scale.
    Raised lines are walls. Doorways are breaks in them.
    Count lines from the map's heading, which is line 1.

    Doorways
    Fire door: lines 3 to 5, cell 21. Left: an unnamed space. Right: an unnamed space.
    """
  map = """
    ⠍⠁⠏.⠼⠁.⠕⠋.⠼⠁

    ⠏⠉⠉⠉⠉⠉⠉⠉⠉⠉⠉⠉⠉⠉⠉⠉⠉⠉⠉⠉⠋⠉⠉⠉⠉⠉⠉⠉⠉⠉⠉⠉⠉⠉⠉⠉⠉⠉⠉⠹
    ⠇...................⠄..................⠸
    ⠉⠉⠉⠉⠉⠉⠉⠉⠉⠉⠉⠉⠉⠉⠉⠉⠉⠉⠉⠉⠉⠉⠉⠉⠉⠉⠉⠉⠉⠉⠉⠉⠉⠉⠉⠉⠉⠉⠉⠉
    """
  expect_run("", plan, printed(key, map))
}

test "so does a door that's a whole wall, but not one with a corner at just one end"
    with scenarios {
  plan = """
    room 0 0 4 3 Lounge
    room 0 3 4 6 Dining room
    room 4 0 8 3 Study
    room 4 3 8 6 Kitchen
    door 0 3 4 3 Folding door
    door 4 4 4 6
    """
  key = """
    Floor plan
    1 map, 2 doorways. Not to scale.
    Raised lines are walls. Doorways are breaks in them.
    Count lines from the map's heading, which is line 1.

    Labels
    dr: Dining room, line 11, cells 6 to 7.
    ki: Kitchen, line 11, cells 17 to 18.
    lo: Lounge, line 6, cells 6 to 7.
    st: Study, line 6, cells 17 to 18.

    Doorways
    Folding door: line 9, cells 1 to 12. Above: Lounge. Below: Dining room.
    Doorway: lines 10 to 14, cell 12. Left: Dining room. Right: Kitchen.
    """
  map = """
    ⠍⠁⠏.⠼⠁.⠕⠋.⠼⠁

    ⠏⠉⠉⠉⠉⠉⠉⠉⠉⠉⠉⠹⠉⠉⠉⠉⠉⠉⠉⠉⠉⠉⠉⠇
    ⠇..........⠸...........⠇
    ⠇..........⠸...........⠇
    ⠇....⠇⠕....⠸....⠎⠞.....⠇
    ⠇..........⠸...........⠇
    ⠇..........⠸...........⠇
    ⠏..........⠹⠉⠉⠉⠉⠉⠉⠉⠉⠉⠉⠉⠇
    ⠇..........⠸...........⠇
    ⠇....⠙⠗.........⠅⠊.....⠇
    ⠇......................⠇
    ⠇......................⠇
    ⠉⠉⠉⠉⠉⠉⠉⠉⠉⠉⠉⠉⠉⠉⠉⠉⠉⠉⠉⠉⠉⠉⠉⠁
    """
  expect_run("--cells 24 --lines 14", plan, printed(key, map))
}
