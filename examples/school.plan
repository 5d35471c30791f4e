room 0 0 4 3 Room 101
room 4 0 8 3 Room 9
room 8 0 12 3 Art
door 1 3 2 3
