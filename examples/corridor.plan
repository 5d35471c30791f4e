room 0 0 20 1
door 10 0 10 1 Fire door
