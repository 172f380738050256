# The valley road again, with the cycle and the greens left to the command.
cycle: 60 to 120 s

signal Mill Lane: red 44 s
road: length 520 m, speed 50 km/h
single-lane Bridge: length 110 m, speed 30 km/h, green at least 20/16 s, all-red 17 s
road: length 460 m, speed 50/45 km/h
signal Quarry Gate: red 36 s
road: length 510 m, speed 30 mph
single-lane Culvert: length 60 m, speed 30 km/h, green at least 12 s, all-red 11 s
