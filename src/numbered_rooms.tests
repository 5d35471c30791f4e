// Whole runs of the command, on plans whose rooms have numbers.
import server/scenarios { CommandResult }
import ./helpers/running { expect_run, printed }

test "rooms are labeled by their numbers" with scenarios {
  plan = """
    title Annex
    room 0 0 4 3 Room 7
    room 4 0 8 3 Room 2
    door 1 3 2 3
    door 5 3 6 3
    """
  key = """
    Annex
    1 map, 2 doorways. Not to scale.
    Raised lines are walls. Doorways are breaks in them.
    Count lines from the map's heading, which is line 1.

    Labels
    2: Room 2, line 5, cells 14 to 15.
    7: Room 7, line 5, cells 5 to 6.

    Doorways
    Doorway: line 7, cells 3 to 6. Above: Room 7. Below: outside.
    Doorway: line 7, cells 13 to 15. Above: Room 2. Below: outside.
    """
  map = """
    ⠍⠁⠏.⠼⠁.⠕⠋.⠼⠁

    ⠏⠉⠉⠉⠉⠉⠉⠉⠉⠹⠉⠉⠉⠉⠉⠉⠉⠉⠉⠇
    ⠇........⠸.........⠇
    ⠇...⠼⠛...⠸...⠼⠃....⠇
    ⠇........⠸.........⠇
    ⠧⠤⠤..⠤⠤⠤⠤⠼⠤⠤⠄.⠤⠤⠤⠤⠤⠇
    """
  expect_run("--numbers --cells 20 --lines 9", plan, printed(key, map))
}

test "without --numbers, rooms have letters just where their one-digit numbers would be"
    with scenarios {
  plan = """
    title Annex
    room 0 0 4 3 Room 7
    room 4 0 8 3 Room 2
    door 1 3 2 3
    door 5 3 6 3
    """
  key = """
    Annex
    1 map, 2 doorways. Not to scale.
    Raised lines are walls. Doorways are breaks in them.
    Count lines from the map's heading, which is line 1.

    Labels
    rm: Room 2, line 5, cells 14 to 15.
    ro: Room 7, line 5, cells 5 to 6.

    Doorways
    Doorway: line 7, cells 3 to 6. Above: Room 7. Below: outside.
    Doorway: line 7, cells 13 to 15. Above: Room 2. Below: outside.
    """
  map = """
    ⠍⠁⠏.⠼⠁.⠕⠋.⠼⠁

    ⠏⠉⠉⠉⠉⠉⠉⠉⠉⠹⠉⠉⠉⠉⠉⠉⠉⠉⠉⠇
    ⠇........⠸.........⠇
    ⠇...⠗⠕...⠸...⠗⠍....⠇
    ⠇........⠸.........⠇
    ⠧⠤⠤..⠤⠤⠤⠤⠼⠤⠤⠄.⠤⠤⠤⠤⠤⠇
    """
  expect_run("--cells 20 --lines 9", plan, printed(key, map))
}

test "numbers come before letters, and leave their letters to other names" with scenarios {
  plan = """
    room 0 0 4 3 Room 9
    room 4 0 8 3 Robing
    room 8 0 12 3 Art
    label 14 1.5 0
    door 4 1 4 2
    """
  key = """
    Floor plan
    1 map, 1 doorway. Not to scale.
    Raised lines are walls. Doorways are breaks in them.
    Count lines from the map's heading, which is line 1.

    Labels
    0: 0, line 5, cells 31 to 32.
    9: Room 9, line 5, cells 4 to 5.
    ar: Art, line 5, cells 22 to 23.
    ro: Robing, line 5, cells 13 to 14.

    Doorways
    Doorway: lines 4 to 6, cell 9. Left: Room 9. Right: Robing.
    """
  map = """
    ⠍⠁⠏.⠼⠁.⠕⠋.⠼⠁

    ⠏⠉⠉⠉⠉⠉⠉⠉⠹⠉⠉⠉⠉⠉⠉⠉⠉⠹⠉⠉⠉⠉⠉⠉⠉⠉⠹.....
    ⠇.......⠘........⠸........⠸.....
    ⠇..⠼⠊.......⠗⠕...⠸...⠁⠗...⠸...⠼⠚
    ⠇.......⠰........⠸........⠸.....
    ⠧⠤⠤⠤⠤⠤⠤⠤⠼⠤⠤⠤⠤⠤⠤⠤⠤⠼⠤⠤⠤⠤⠤⠤⠤⠤⠼.....
    """
  expect_run("--numbers --cells 32 --lines 9", plan, printed(key, map))
}

test "only a last word of digits is a number" with scenarios {
  plan = """
    room 0 0 4 3 Room 2B
    room 4 0 8 3 B12
    room 8 0 12 3 Bay 1.5
    room 12 0 16 3 Level 2 lobby
    room 16 0 20 3 Bay 3
    door 13 3 14 3
    """
  key = """
    Floor plan
    1 map, 1 doorway. Not to scale.
    Raised lines are walls. Doorways are breaks in them.
    Count lines from the map's heading, which is line 1.

    Labels
    3: Bay 3, line 5, cells 35 to 36.
    bk: B12, line 5, cells 11 to 12.
    by: Bay 1.5, line 5, cells 19 to 20.
    ll: Level 2 lobby, line 5, cells 27 to 28.
    rb: Room 2B, line 5, cells 4 to 5.

    Doorways
    Doorway: line 7, cells 25 to 28. Above: Level 2 lobby. Below: outside.
    """
  map = """
    ⠍⠁⠏.⠼⠁.⠕⠋.⠼⠁

    ⠏⠉⠉⠉⠉⠉⠉⠹⠉⠉⠉⠉⠉⠉⠉⠏⠉⠉⠉⠉⠉⠉⠹⠉⠉⠉⠉⠉⠉⠉⠉⠏⠉⠉⠉⠉⠉⠉⠹
    ⠇......⠸.......⠇......⠸........⠇......⠸
    ⠇..⠗⠃..⠸..⠃⠅...⠇..⠃⠽..⠸...⠇⠇...⠇..⠼⠉..⠸
    ⠇......⠸.......⠇......⠸........⠇......⠸
    ⠉⠉⠉⠉⠉⠉⠉⠉⠉⠉⠉⠉⠉⠉⠉⠉⠉⠉⠉⠉⠉⠉⠉⠉⠉..⠉⠉⠉⠉⠉⠉⠉⠉⠉⠉⠉⠉
    """
  expect_run("--numbers --cells 40 --lines 9", plan, printed(key, map))
}

test "a number that's used twice has both entries, and routes use whole names" with scenarios {
  plan = """
    title Level 4
    room 0 0 4 3 Ward 5
    room 4 0 8 3 Room 1
    room 8 0 12 3 Ward 5
    room 0 3 12 5 Corridor
    door 1 3 2 3
    door 5 3 6 3
    door 9 3 10 3
    door 12 3.5 12 4.5 Gate 6
    """
  key = """
    Level 4
    1 map, 4 doorways. Not to scale.
    Raised lines are walls. Doorways are breaks in them.
    Count lines from the map's heading, which is line 1.

    Labels
    1: Room 1, line 5, cells 14 to 15.
    5: Ward 5, line 5, cells 5 to 6.
    5: Ward 5, line 5, cells 24 to 25.
    co: Corridor, line 9, cells 14 to 15.

    Doorways
    Doorway: line 7, cells 3 to 6. Above: Ward 5. Below: Corridor.
    Doorway: line 7, cells 13 to 15. Above: Room 1. Below: Corridor.
    Doorway: line 7, cells 22 to 25. Above: Ward 5. Below: Corridor.
    Gate 6: lines 8 to 10, cell 29. Left: Corridor. Right: outside.

    Route from Gate 6 to Room 1
    Go through to Corridor.
    Follow the right wall, pass 1 doorway, and go through to Room 1: line 7, cells 13 to 15.
    Room 1 is here: line 5, cells 14 to 15.
    """
  map = """
    ⠍⠁⠏.⠼⠁.⠕⠋.⠼⠁

    ⠏⠉⠉⠉⠉⠉⠉⠉⠉⠹⠉⠉⠉⠉⠉⠉⠉⠉⠉⠏⠉⠉⠉⠉⠉⠉⠉⠉⠹
    ⠇........⠸.........⠇........⠸
    ⠇...⠼⠑...⠸...⠼⠁....⠇...⠼⠑...⠸
    ⠇........⠸.........⠇........⠸
    ⠧⠤⠤..⠤⠤⠤⠤⠼⠤⠤⠄.⠤⠤⠤⠤⠤⠧⠤⠤..⠤⠤⠤⠤⠼
    ⠇...........................⠸
    ⠇............⠉⠕..............
    ⠇...........................⠰
    ⠓⠒⠒⠒⠒⠒⠒⠒⠒⠒⠒⠒⠒⠒⠒⠒⠒⠒⠒⠒⠒⠒⠒⠒⠒⠒⠒⠒⠚
    """
  expect_run(
    "--numbers --cells 30 --lines 12 --from 'Gate 6' --to 'Room 1'",
    plan,
    printed(key, map),
  )
}

test "the key gives each number's map" with scenarios {
  plan = """
    room 0 0 4 3 Room 8
    door 1 3 2 3
    room 4 0 8 3 Room 6
    door 5 3 6 3
    room 8 0 12 3 Room 4
    door 9 3 10 3
    room 12 0 16 3 Room 3
    door 13 3 14 3
    """
  key = """
    Floor plan
    2 maps, 4 doorways. Not to scale.
    Raised lines are walls. Doorways are breaks in them.
    Count lines from the map's heading, which is line 1.

    Maps
    Map 1: row 1, column 1. Right: map 2.
    Map 2: row 1, column 2. Left: map 1.

    Labels
    3: Room 3, map 2, line 5, cells 10 to 11.
    4: Room 4, map 2, line 5, cells 4 to 5.
    6: Room 6, map 1, line 5, cells 11 to 12.
    8: Room 8, map 1, line 5, cells 4 to 5.

    Doorways
    Doorway: map 1, line 7, cells 2 to 5. Above: Room 8. Below: outside.
    Doorway: map 1, line 7, cells 9 to 12. Above: Room 6. Below: outside.
    Doorway: map 2, line 7, cells 2 to 5. Above: Room 4. Below: outside.
    Doorway: map 2, line 7, cells 9 to 11. Above: Room 3. Below: outside.
    """
  map = """
    ⠍⠁⠏.⠼⠁.⠕⠋.⠼⠃

    ⠏⠉⠉⠉⠉⠉⠉⠏⠉⠉⠉⠉⠉⠉
    ⠇......⠇......
    ⠇..⠼⠓..⠇..⠼⠋..
    ⠇......⠇......
    ⠉⠉..⠉⠉⠉⠉⠉..⠉⠉⠉
    \u{c}⠍⠁⠏.⠼⠃.⠕⠋.⠼⠃

    ⠏⠉⠉⠉⠉⠉⠹⠉⠉⠉⠉⠉⠉⠇
    ⠇.....⠸......⠇
    ⠇..⠼⠙.⠸..⠼⠉..⠇
    ⠇.....⠸......⠇
    ⠉⠉..⠉⠉⠉⠉⠁.⠉⠉⠉⠁
    """
  expect_run("--numbers --cells 14 --lines 9", plan, printed(key, map))
}

test "a BRF file has the numbers too" with scenarios {
  plan = """
    room 0 0 4 3 Room 7
    door 1 3 2 3
    """
  brf = """
    ,FLOOR PLAN
    #A MAP1 #A DOORWAY4 ,NOT TO
      SCALE4
    ,RAISED LINES ARE WALLS4
      ,DOORWAYS ARE BREAKS IN
      THEM4
    ,COUNT LINES FROM THE MAP'S
      HEADING1 WHICH IS LINE #A4

    \u{c},LABELS
    #G3 ,ROOM #G1 LINE #F1 CELLS
      #G TO #H4

    ,DOORWAYS
    ,DOORWAY3 LINE #I1 CELLS #D TO
      #H4 ,ABOVE3 ,ROOM #G4
      ,BELOW3 OUTSIDE4
    \u{c}MAP #A OF #A

    PCCCCCCCCCCCC?
    L            _
    L            _
    L     #G     _
    L            _
    L            _
    V--'   ------#
    \u{c}
    """
  stdout = brf.replace("\n", "\r\n")
  expect_run("--numbers --cells 30 --lines 9 --brf", plan, CommandResult { exit_code: 0, stdout })
}

test "--to doesn't take a number for a name" with scenarios {
  expect_run(
    "--numbers --from 'Way in' --to 7",
    "room 0 0 4 3 Room 7\ndoor 1 3 2 3 Way in",
    CommandResult { exit_code: 2, stderr: "touchplan: no room or label is named 7\n" },
  )
}

test "names that share a number get letters, and choose them last" with scenarios {
  plan = """
    room 0 0 4 4 Room 1
    room 4 0 8 4 Stair 1
    room 8 0 12 4 Robing
    room 12 0 16 4 Ward 5
    room 16 0 20 4 Ward 5
    door 13 4 14 4 Gate 5
    """
  key = """
    Floor plan
    1 map, 1 doorway. Not to scale.
    Raised lines are walls. Doorways are breaks in them.
    Count lines from the map's heading, which is line 1.

    Labels
    5: Ward 5, line 6, cells 27 to 28.
    5: Ward 5, line 6, cells 35 to 36.
    rm: Room 1, line 6, cells 4 to 5.
    ro: Robing, line 6, cells 19 to 20.
    st: Stair 1, line 6, cells 11 to 12.

    Doorways
    Gate 5: line 8, cells 25 to 28. Above: Ward 5. Below: outside.
    """
  map = """
    ⠍⠁⠏.⠼⠁.⠕⠋.⠼⠁

    ⠏⠉⠉⠉⠉⠉⠉⠹⠉⠉⠉⠉⠉⠉⠉⠏⠉⠉⠉⠉⠉⠉⠹⠉⠉⠉⠉⠉⠉⠉⠉⠏⠉⠉⠉⠉⠉⠉⠹
    ⠇......⠸.......⠇......⠸........⠇......⠸
    ⠇......⠸.......⠇......⠸........⠇......⠸
    ⠇..⠗⠍..⠸..⠎⠞...⠇..⠗⠕..⠸...⠼⠑...⠇..⠼⠑..⠸
    ⠇......⠸.......⠇......⠸........⠇......⠸
    ⠧⠤⠤⠤⠤⠤⠤⠼⠤⠤⠤⠤⠤⠤⠤⠧⠤⠤⠤⠤⠤⠤⠼⠤⠤..⠤⠤⠤⠤⠧⠤⠤⠤⠤⠤⠤⠼
    """
  expect_run("--numbers --lines 9", plan, printed(key, map))
}

test "7 and 07 are different numbers, and one that's too long for a line gets letters"
    with scenarios {
  plan = """
    room 0 0 8 3 Room 101
    room 0 3 8 6 Room 07
    room 0 6 8 9 Room 7
    room 0 9 8 12 Room 123456789012
    """
  key = """
    Floor plan
    1 map, 0 doorways. Not to scale.
    Raised lines are walls. Doorways are breaks in them.
    Count lines from the map's heading, which is line 1.

    Labels
    7: Room 7, line 10, cells 6 to 7.
    07: Room 07, line 7, cells 6 to 8.
    101: Room 101, line 4, cells 5 to 8.
    ro: Room 123456789012, line 13, cells 6 to 7.
    """
  map = """
    ⠍⠁⠏.⠼⠁.⠕⠋.⠼⠁

    ⠏⠉⠉⠉⠉⠉⠉⠉⠉⠉⠉⠹
    ⠇...⠼⠁⠚⠁...⠸
    ⠧⠤⠤⠤⠤⠤⠤⠤⠤⠤⠤⠼
    ⠇..........⠸
    ⠇....⠼⠚⠛...⠸
    ⠧⠤⠤⠤⠤⠤⠤⠤⠤⠤⠤⠼
    ⠇..........⠸
    ⠇....⠼⠛....⠸
    ⠇..........⠸
    ⠏⠉⠉⠉⠉⠉⠉⠉⠉⠉⠉⠹
    ⠇....⠗⠕....⠸
    ⠧⠤⠤⠤⠤⠤⠤⠤⠤⠤⠤⠼
    """
  expect_run("--numbers --cells 12 --lines 17", plan, printed(key, map))
}
