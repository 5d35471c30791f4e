// Whole runs of the command, with the sides of doorways and with routes.
import server/scenarios { CommandResult }
import ./helpers/running { expect_run, printed }

test "a side is outside, a room's name or an unnamed space" with scenarios {
  plan = """
    room 0 0 4 3 Bunk room
    room 4 0 6 3
    label 3.5 1.5 Tap
    label 1.5 4 Garden
    door 4 1 4 2
    door 1 3 2 3 Way in
    """
  key = """
    Floor plan
    1 map, 2 doorways. Not to scale.
    Raised lines are walls. Doorways are breaks in them.
    Count lines from the map's heading, which is line 1.

    Labels
    br: Bunk room, line 6, cells 8 to 9.
    gr: Garden, line 12, cells 6 to 7.
    ta: Tap, line 6, cells 14 to 15.

    Doorways
    Doorway: lines 5 to 7, cell 17. Left: Bunk room. Right: an unnamed space.
    Way in: line 10, cells 4 to 9. Above: Bunk room. Below: outside.
    """
  map = """
    ⠍⠁⠏.⠼⠁.⠕⠋.⠼⠁

    ⠏⠉⠉⠉⠉⠉⠉⠉⠉⠉⠉⠉⠉⠉⠉⠉⠏⠉⠉⠉⠉⠉⠉⠇
    ⠇...............⠇......⠇
    ⠇...............⠃......⠇
    ⠇......⠃⠗....⠞⠁........⠇
    ⠇...............⠄......⠇
    ⠇...............⠇......⠇
    ⠇...............⠇......⠇
    ⠉⠉⠉⠉....⠉⠉⠉⠉⠉⠉⠉⠉⠉⠉⠉⠉⠉⠉⠉⠁
    ........................
    .....⠛⠗.................
    """
  expect_run("--cells 24 --lines 12", plan, printed(key, map))
}

test "each --to adds a route through the clinic" with scenarios {
  plan = """
    title Riverside Clinic, ground floor
    room 0 0 4.2 4 Doctor
    room 4.2 0 8 4 Nurse
    room 8 0 9.6 4 Toilet
    room 9.6 0 15 4 Pharmacy
    wall 0 4 0 5.4
    wall 15 4 15 11 5 11
    label 12 4.7 Corridor
    room 0 5.4 5 11 Office
    wall 9 5.4 15 5.4
    label 9 8.4 Waiting room
    wall 12.5 7 12.5 9.5
    label 13.8 8.4 Reception
    door 2.8 4 3.7 4
    door 4.6 4 5.5 4
    door 8.35 4 9.25 4
    door 10.2 4 11.1 4
    door 5 6.2 5 7.1
    door 0 4.25 0 5.15 Fire exit
    door 7.5 11 9.3 11 Main entrance
    """
  key = """
    Riverside Clinic, ground floor
    1 map, 7 doorways. Not to scale.
    Raised lines are walls. Doorways are breaks in them.
    Count lines from the map's heading, which is line 1.

    Labels
    co: Corridor, line 12, cells 31 to 32.
    do: Doctor, line 6, cells 5 to 6.
    nu: Nurse, line 6, cells 15 to 16.
    of: Office, line 19, cells 6 to 7.
    ph: Pharmacy, line 6, cells 32 to 33.
    re: Reception, line 20, cells 36 to 37.
    to: Toilet, line 6, cells 22 to 23.
    wr: Waiting room, line 20, cells 23 to 24.

    Doorways
    Doorway: line 10, cells 7 to 9. Above: Doctor. Below: Corridor.
    Doorway: line 10, cells 12 to 15. Above: Nurse. Below: Corridor.
    Doorway: line 10, cells 22 to 24. Above: Toilet. Below: Corridor.
    Doorway: line 10, cells 27 to 29. Above: Pharmacy. Below: Corridor.
    Fire exit: lines 11 to 13, cell 1. Left: outside. Right: Corridor.
    Doorway: lines 15 to 17, cell 13. Left: Office. Right: Waiting room.
    Main entrance: line 24, cells 19 to 25. Above: Waiting room. Below: outside.

    Route from Main entrance to Doctor
    Go through to Waiting room.
    Follow the left wall, pass 2 doorways, and go through to Doctor: line 10, cells 7 to 9.
    Doctor is here: line 6, cells 5 to 6.

    Route from Main entrance to Reception
    Go through to Waiting room.
    Reception is here: line 20, cells 36 to 37.

    Route from Main entrance to Office
    Go through to Waiting room.
    Follow the left wall, pass 0 doorways, and go through to Office: lines 15 to 17, cell 13.
    Office is here: line 19, cells 6 to 7.
    """
  map = """
    ⠍⠁⠏.⠼⠁.⠕⠋.⠼⠁

    ⠏⠉⠉⠉⠉⠉⠉⠉⠉⠉⠏⠉⠉⠉⠉⠉⠉⠉⠉⠹⠉⠉⠉⠉⠉⠏⠉⠉⠉⠉⠉⠉⠉⠉⠉⠉⠉⠉⠉⠇
    ⠇.........⠇........⠸.....⠇.............⠇
    ⠇.........⠇........⠸.....⠇.............⠇
    ⠇...⠙⠕....⠇...⠝⠥...⠸.⠞⠕..⠇.....⠏⠓......⠇
    ⠇.........⠇........⠸.....⠇.............⠇
    ⠇.........⠇........⠸.....⠇.............⠇
    ⠇.........⠇........⠸.....⠇.............⠇
    ⠏⠉⠉⠉⠉⠉⠉.⠈⠉⠉⠉..⠉⠉⠉⠉⠉⠉⠉⠁.⠈⠉⠉⠉.⠈⠉⠉⠉⠉⠉⠉⠉⠉⠉⠉⠇
    ⠁......................................⠇
    ..............................⠉⠕.......⠇
    ⠆......................................⠇
    ⠗⠒⠒⠒⠒⠒⠒⠒⠒⠒⠒⠒⠲..........⠒⠒⠒⠒⠒⠒⠒⠒⠒⠒⠒⠒⠒⠒⠒⠒⠇
    ⠇...........⠸..........................⠇
    ⠇......................................⠇
    ⠇...........⠰...................⠸......⠇
    ⠇...........⠸...................⠸......⠇
    ⠇....⠕⠋.....⠸...................⠸......⠇
    ⠇...........⠸.........⠺⠗........⠸..⠗⠑..⠇
    ⠇...........⠸...................⠸......⠇
    ⠇...........⠸...................⠈......⠇
    ⠇...........⠸..........................⠇
    ⠧⠤⠤⠤⠤⠤⠤⠤⠤⠤⠤⠤⠼⠤⠤⠤⠤⠤⠤.....⠤⠤⠤⠤⠤⠤⠤⠤⠤⠤⠤⠤⠤⠤⠤⠇
    """
  expect_run(
    "--from 'Main entrance' --to Doctor --to Reception --to Office",
    plan,
    printed(key, map),
  )
}

test "a route crosses open floor to rooms that stand free" with scenarios {
  plan = """
    room 0 0 30 20 Open office
    room 11 7 16 13 Lifts
    room 16 7 20 13 Toilets
    door 12 13 14 13
    door 17 13 18 13
    door 16 9 16 10
    door 14 20 16 20 Way in
    """
  key = """
    Floor plan
    1 map, 4 doorways. Not to scale.
    Raised lines are walls. Doorways are breaks in them.
    Count lines from the map's heading, which is line 1.

    Labels
    li: Lifts, line 10, cells 12 to 13.
    oo: Open office, line 5, cells 5 to 6.
    to: Toilets, line 10, cells 19 to 20.

    Doorways
    Doorway: lines 9 to 10, cell 16. Left: Lifts. Right: Toilets.
    Doorway: line 12, cells 12 to 14. Above: Lifts. Below: Open office.
    Doorway: line 12, cells 17 to 20. Above: Toilets. Below: Open office.
    Way in: line 16, cells 14 to 16. Above: Open office. Below: outside.

    Route from Way in to Toilets
    Go through to Open office.
    Cross open floor, and go through to Toilets: line 12, cells 17 to 20.
    Toilets is here: line 10, cells 19 to 20.
    """
  map = """
    ⠍⠁⠏.⠼⠁.⠕⠋.⠼⠁

    ⠏⠉⠉⠉⠉⠉⠉⠉⠉⠉⠉⠉⠉⠉⠉⠉⠉⠉⠉⠉⠉⠉⠉⠉⠉⠉⠉⠉⠉⠹
    ⠇............................⠸
    ⠇...⠕⠕.......................⠸
    ⠇............................⠸
    ⠇........⠠⠤⠤⠤⠤⠤⠤⠤⠤⠤⠤⠤⠄.......⠸
    ⠇........⠸.....⠇.....⠇.......⠸
    ⠇........⠸.....⠁.....⠇.......⠸
    ⠇........⠸.⠇⠊..⠆..⠞⠕.⠇.......⠸
    ⠇........⠸.....⠇.....⠇.......⠸
    ⠇........⠈⠉⠁.⠉⠉⠉⠉..⠉⠉⠁.......⠸
    ⠇............................⠸
    ⠇............................⠸
    ⠇............................⠸
    ⠧⠤⠤⠤⠤⠤⠤⠤⠤⠤⠤⠤⠤⠄.⠤⠤⠤⠤⠤⠤⠤⠤⠤⠤⠤⠤⠤⠤⠼
    """
  expect_run("--cells 30 --lines 16 --from 'Way in' --to Toilets", plan, printed(key, map))
}

test "a route names each side that it enters, and may end outside" with scenarios {
  plan = """
    room 0 0 4 4 Porch
    room 4 0 8 4 Shop
    room 8 0 12 4
    room 12 0 16 4 Cafe
    label 18 2 Garden
    door 0 1.5 0 2.5 Way in
    door 4 1.5 4 2.5
    door 7 4 8 4
    door 8 2.5 8 3.5
    door 12 0.5 12 1.5
    door 16 1.5 16 2.5 Fire exit
    """
  key = """
    Floor plan
    1 map, 6 doorways. Not to scale.
    Raised lines are walls. Doorways are breaks in them.
    Count lines from the map's heading, which is line 1.

    Labels
    ck: Cafe, line 6, cells 30 to 31.
    gr: Garden, line 6, cells 39 to 40.
    po: Porch, line 6, cells 4 to 5.
    sh: Shop, line 6, cells 13 to 14.

    Doorways
    Doorway: lines 4 to 5, cell 27. Left: an unnamed space. Right: Cafe.
    Way in: lines 5 to 7, cell 1. Left: outside. Right: Porch.
    Doorway: lines 5 to 7, cell 9. Left: Porch. Right: Shop.
    Fire exit: lines 5 to 7, cell 35. Left: Cafe. Right: outside.
    Doorway: lines 7 to 8, cell 18. Left: Shop. Right: an unnamed space.
    Doorway: line 9, cells 16 to 18. Above: Shop. Below: outside.

    Route from Way in to Cafe
    Go through to Porch.
    Follow the left wall, pass 0 doorways, and go through to Shop: lines 5 to 7, cell 9.
    Follow the right wall, pass 1 doorway, and go through to an unnamed space: lines 7 to 8, cell 18.
    Follow the left wall, pass 0 doorways, and go through to Cafe: lines 4 to 5, cell 27.
    Cafe is here: line 6, cells 30 to 31.

    Route from Way in to Garden
    Go through to outside.
    Garden is here: line 6, cells 39 to 40.
    """
  map = """
    ⠍⠁⠏.⠼⠁.⠕⠋.⠼⠁

    ⠏⠉⠉⠉⠉⠉⠉⠉⠹⠉⠉⠉⠉⠉⠉⠉⠉⠹⠉⠉⠉⠉⠉⠉⠉⠉⠏⠉⠉⠉⠉⠉⠉⠉⠹.....
    ⠇.......⠸........⠸........⠁.......⠸.....
    ⠃.......⠘........⠸........⠆.......⠘.....
    ...⠏⠕.......⠎⠓...⠸........⠇..⠉⠅.......⠛⠗
    ⠆.......⠰........⠘........⠇.......⠰.....
    ⠇.......⠸........⠠........⠇.......⠸.....
    ⠧⠤⠤⠤⠤⠤⠤⠤⠼⠤⠤⠤⠤⠤⠤⠤.⠸⠤⠤⠤⠤⠤⠤⠤⠤⠧⠤⠤⠤⠤⠤⠤⠤⠼.....
    """
  expect_run("--lines 12 --from 'Way in' --to Cafe --to Garden", plan, printed(key, map))
}

test "a route goes round a loose wall to the nearer of two toilets" with scenarios {
  plan = """
    room 0 3 20 9 Hall
    room 0 0 4 3 Toilet
    room 16 0 20 3 Toilet
    wall 15 9 15 5
    door 15 6 15 7
    door 1 3 2 3
    door 18 3 19 3
    door 13.8 9 14.8 9 Way in
    """
  key = """
    Floor plan
    2 maps, 4 doorways. Not to scale.
    Raised lines are walls. Doorways are breaks in them.
    Count lines from the map's heading, which is line 1.

    Maps
    Map 1: row 1, column 1. Right: map 2.
    Map 2: row 1, column 2. Left: map 1.

    Labels
    hl: Hall, map 1, line 10, cells 15 to 16.
    to: Toilet, map 1, line 5, cells 4 to 5.
    to: Toilet, map 2, line 5, cells 12 to 13.

    Doorways
    Doorway: map 1, line 6, cells 2 to 5. Above: Toilet. Below: Hall.
    Doorway: map 2, line 6, cells 13 to 15. Above: Toilet. Below: Hall.
    Doorway: map 2, lines 10 to 11, cell 9. Left: Hall. Right: Hall.
    Way in: map 2, line 13, cells 5 to 7. Above: Hall. Below: outside.

    Route from Way in to Toilet
    Go through to Hall.
    Follow the right wall, pass 2 doorways, and go through to Toilet: map 2, line 6, cells 13 to 15.
    Toilet is here: map 2, line 5, cells 12 to 13.
    """
  map = """
    ⠍⠁⠏.⠼⠁.⠕⠋.⠼⠃

    ⠏⠉⠉⠉⠉⠉⠹.........
    ⠇.....⠸.........
    ⠇..⠞⠕.⠸.........
    ⠧⠤..⠤⠤⠼⠤⠤⠤⠤⠤⠤⠤⠤⠤
    ⠇...............
    ⠇...............
    ⠇...............
    ⠇.............⠓⠇
    ⠇...............
    ⠇...............
    ⠧⠤⠤⠤⠤⠤⠤⠤⠤⠤⠤⠤⠤⠤⠤⠤
    \u{c}⠍⠁⠏.⠼⠃.⠕⠋.⠼⠃

    .........⠸⠉⠉⠉⠉⠉⠹
    .........⠸.....⠸
    .........⠸.⠞⠕..⠸
    ⠤⠤⠤⠤⠤⠤⠤⠤⠤⠼⠤⠤⠄.⠤⠼
    ...............⠸
    ...............⠸
    ........⠇......⠸
    ........⠃......⠸
    ........⠄......⠸
    ........⠇......⠸
    ⠤⠤⠤⠤⠤.⠠⠤⠧⠤⠤⠤⠤⠤⠤⠼
    """
  expect_run("--cells 16 --lines 14 --from 'Way in' --to Toilet", plan, printed(key, map))
}

test "a room that can only be reached from outside has no route" with scenarios {
  plan = """
    room 0 0 4 3 Hall
    room 4 0 6 3 Store
    door 1 3 2 3 Way in
    door 6 1 6 2 Hatch
    """
  stderr = "touchplan: there's no route to Store\n"
  expect_run("--from 'Way in' --to Hall --to Store", plan, CommandResult { exit_code: 1, stderr })
}

test "a --to has to name something" with scenarios {
  plan = """
    room 0 0 4 3 Hall
    room 4 0 6 3 Store
    door 1 3 2 3 Way in
    door 6 1 6 2 Hatch
    """
  stderr = "touchplan: no room or label is named Kitchen\n"
  expect_run("--from 'Way in' --to Kitchen", plan, CommandResult { exit_code: 2, stderr })
}

test "a route says which way to start, if both sides have the same name" with scenarios {
  plan = """
    room 0 0 10 2 Corridor
    room 10 0 20 2 Corridor
    room 2 2 8 6 Office
    room 12 -4 18 0 Boiler room
    door 10 0.5 10 1.5 Fire door
    door 4 2 5 2
    door 14 0 15 0
    """
  key = """
    Floor plan
    1 map, 3 doorways. Not to scale.
    Raised lines are walls. Doorways are breaks in them.
    Count lines from the map's heading, which is line 1.

    Labels
    br: Boiler room, line 5, cells 27 to 28.
    co: Corridor, line 8, cells 9 to 10.
    co: Corridor, line 8, cells 27 to 28.
    of: Office, line 12, cells 9 to 10.

    Doorways
    Doorway: line 7, cells 25 to 28. Above: Boiler room. Below: Corridor.
    Fire door: lines 8 to 9, cell 18. Left: Corridor. Right: Corridor.
    Doorway: line 10, cells 8 to 10. Above: Corridor. Below: Office.

    Route from Fire door to Office
    Go through to Corridor, toward the map's left.
    Follow the left wall, pass 0 doorways, and go through to Office: line 10, cells 8 to 10.
    Office is here: line 12, cells 9 to 10.

    Route from Fire door to Boiler room
    Go through to Corridor, toward the map's right.
    Follow the left wall, pass 0 doorways, and go through to Boiler room: line 7, cells 25 to 28.
    Boiler room is here: line 5, cells 27 to 28.
    """
  map = """
    ⠍⠁⠏.⠼⠁.⠕⠋.⠼⠁

    .....................⠏⠉⠉⠉⠉⠉⠉⠉⠉⠉⠉⠹....
    .....................⠇..........⠸....
    .....................⠇....⠃⠗....⠸....
    .....................⠇..........⠸....
    ⠏⠉⠉⠉⠉⠉⠉⠉⠉⠉⠉⠉⠉⠉⠉⠉⠉⠹⠉⠉⠉⠉⠉⠉⠉..⠉⠉⠉⠉⠉⠉⠉⠉⠉⠇
    ⠇.......⠉⠕.......⠈........⠉⠕........⠇
    ⠇................⠰..................⠇
    ⠓⠒⠒⠲⠒⠒⠒⠂.⠒⠒⠒⠒⠒⠖⠒⠒⠚⠒⠒⠒⠒⠒⠒⠒⠒⠒⠒⠒⠒⠒⠒⠒⠒⠒⠒⠃
    ...⠸..........⠇......................
    ...⠸....⠕⠋....⠇......................
    ...⠸..........⠇......................
    ...⠈⠉⠉⠉⠉⠉⠉⠉⠉⠉⠉⠁......................
    """
  expect_run(
    "--lines 14 --from 'Fire door' --to Office --to 'Boiler room'",
    plan,
    printed(key, map),
  )
}

test "a route says which way to start, if neither side has a name" with scenarios {
  plan = """
    room 0 0 4 4 Store
    room 0 4 4 8
    room 0 8 4 12
    room 0 12 4 16 Lab
    door 1 4 2 4
    door 1 8 2 8 Fire door
    door 1 12 2 12
    """
  key = """
    Floor plan
    1 map, 3 doorways. Not to scale.
    Raised lines are walls. Doorways are breaks in them.
    Count lines from the map's heading, which is line 1.

    Labels
    la: Lab, line 16, cells 4 to 5.
    st: Store, line 5, cells 4 to 5.

    Doorways
    Doorway: line 7, cells 2 to 5. Above: Store. Below: an unnamed space.
    Fire door: line 10, cells 2 to 5. Above: an unnamed space. Below: an unnamed space.
    Doorway: line 14, cells 2 to 5. Above: an unnamed space. Below: Lab.

    Route from Fire door to Lab
    Go through to an unnamed space, toward the map's bottom.
    Follow the right wall, pass 0 doorways, and go through to Lab: line 14, cells 2 to 5.
    Lab is here: line 16, cells 4 to 5.

    Route from Fire door to Store
    Go through to an unnamed space, toward the map's top.
    Follow the left wall, pass 0 doorways, and go through to Store: line 7, cells 2 to 5.
    Store is here: line 5, cells 4 to 5.
    """
  map = """
    ⠍⠁⠏.⠼⠁.⠕⠋.⠼⠁

    ⠏⠉⠉⠉⠉⠉⠹
    ⠇.....⠸
    ⠇..⠎⠞.⠸
    ⠇.....⠸
    ⠏⠉..⠉⠉⠹
    ⠇.....⠸
    ⠇.....⠸
    ⠧⠤..⠤⠤⠼
    ⠇.....⠸
    ⠇.....⠸
    ⠇.....⠸
    ⠧⠤..⠤⠤⠼
    ⠇.....⠸
    ⠇..⠇⠁.⠸
    ⠇.....⠸
    ⠓⠒⠒⠒⠒⠒⠚
    """
  expect_run(
    "--cells 16 --lines 18 --from 'Fire door' --to Lab --to Store",
    plan,
    printed(key, map),
  )
}

test "a BRF file spells a route, with the accents in its names" with scenarios {
  plan = """
    room 0 0 4 3 Hall
    room 4 0 8 3 Café
    door 1 3 2 3 Entrée
    door 4 1 4 2
    """
  brf = """
    ,FLOOR PLAN
    #A MAP1 #B DOORWAYS4 ,NOT TO
      SCALE4
    ,RAISED LINES ARE WALLS4
      ,DOORWAYS ARE BREAKS IN THEM4
    ,COUNT LINES FROM THE MAP'S
      HEADING1 WHICH IS LINE #A4

    ,LABELS
    CK3 ,CAF^/E1 LINE #G1 CELLS #BC
      TO #BD4
    HL3 ,HALL1 LINE #G1 CELLS #H TO
    \u{c}  #I4

    ,DOORWAYS
    ,DOORWAY3 LINES #E TO #H1 CELL
      #AF4 ,LEFT3 ,HALL4 ,RIGHT3
      ,CAF^/E4
    ,ENTR^/EE3 LINE #AA1 CELLS #E TO
      #I4 ,ABOVE3 ,HALL4 ,BELOW3
      OUTSIDE4

    ,ROUTE FROM ,ENTR^/EE TO ,CAF^/E
    ,GO THROUGH TO ,HALL4
    \u{c},FOLLOW THE RIGHT WALL1 PASS #J
      DOORWAYS1 AND GO THROUGH TO
      ,CAF^/E3 LINES #E TO #H1 CELL
      #AF4
    ,CAF^/E IS HERE3 LINE #G1 CELLS
      #BC TO #BD4
    \u{c}MAP #A OF #A

    PCCCCCCCCCCCCCC?CCCCCCCCCCCCCCCL
    L              _               L
    L              _               L
    L                              L
    L      HL             CK       L
    L              ;               L
    L              _               L
    L              _               L
    CCCCA   CCCCCCCCCCCCCCCCCCCCCCCA
    \u{c}
    """
  stdout = brf.replace("\n", "\r\n")
  expect_run("--brf --cells 32 --lines 12 --from Entrée --to Café", plan, CommandResult {
    exit_code: 0,
    stdout,
  })
}
