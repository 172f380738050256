# Resurfacing along the valley road, from west to east.
cycle: 80 s

signal Mill Lane: green 36 s
road: length 420 m, speed 50 km/h
single-lane Bridge: length 90 m, speed 30 km/h, green 26/24 s, all-red 13 s
road: length 380 m, speed 50/45 km/h
signal Quarry Gate: green 44 s
road: length 510 m, speed 30 mph
single-lane Culvert: length 60 m, speed 30 km/h, green 28 s, all-red 10 s
