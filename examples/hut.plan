title Hut
room 0 0 4 3 Bunk room
room 4 0 6 3 Kitchen
door 4 1 4 2
door 1 3 2 3 Way in
