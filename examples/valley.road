# Resurfacing along the valley road, from west to east.
cycle: 80 s

signal Mill Lane: green 36 s
road: length 520 m, speed 50 km/h
single-lane Bridge: length 110 m, speed 30 km/h, green 22/20 s, all-red 17 s
road: length 460 m, speed 50/45 km/h
signal Quarry Gate: green 44 s
road: length 510 m, speed 30 mph
single-lane Culvert: length 60 m, speed 30 km/h, green 28 s, all-red 11 s
