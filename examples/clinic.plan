# Metres, from the north-west corner.
title Riverside Clinic, ground floor

room 0 0 4.2 4 Doctor
room 4.2 0 8 4 Nurse
room 8 0 9.6 4 Toilet
room 9.6 0 15 4 Pharmacy

# The corridor opens into the waiting room, with no door.
wall 0 4 0 5.4
wall 15 4 15 11 5 11
label 12 4.7 Corridor
room 0 5.4 5 11 Office
wall 9 5.4 15 5.4
label 9 8.4 Waiting room

# The reception desk
wall 12.5 7 12.5 9.5
label 13.8 8.4 Reception

door 2.8 4 3.7 4
door 4.6 4 5.5 4
door 8.35 4 9.25 4
door 10.2 4 11.1 4
door 5 6.2 5 7.1
door 0 4.25 0 5.15 Fire exit
door 7.5 11 9.3 11 Main entrance
