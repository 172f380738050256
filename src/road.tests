fn both(value: Tenths) -> Both<Tenths> { Both { outbound: value, inbound: value } }

// 100 m takes 10 s outbound, at 36 km/h, and 20 s inbound.
const hill = Stretch {
  length: 1000,
  speed: Both { outbound: 360, inbound: 180 },
  unit: :kilometers_per_hour,
}

fn works(outbound: Tenths, inbound: Tenths) -> Site {
  lane = Lane { stretch: hill, all_red: Both { outbound, inbound } }
  Site { name: "Hill", green: both(150), lane }
}

test "the time to clear a stretch is rounded up" {
  expect hill.time_to_clear(:outbound) == 100
  expect hill.time_to_clear(:inbound) == 200
  expect Stretch { ..hill, length: 1001 }.time_to_clear(:outbound) == 101
}

test "a mile is 1,609.344 m" {
  // 125 miles is a whole number of meters, and takes an hour at 125 mph.
  time =
    Stretch { length: 2_011_680, speed: both(1250), unit: :miles_per_hour }.driving_time(:outbound)
  expect time.numerator == 36_000 * time.denominator
}

test "an all-red has to be long enough to drive through the lane" {
  expect Road(600, works(100, 200)).sites.size == 1
  expect Road(600, works(99, 200)) fails :all_red_too_short(:outbound, 100)
  expect Road(600, works(100, 199)) fails :all_red_too_short(:inbound, 200)
}

test "a lane's greens and all-reds have to fit in the cycle" {
  expect Road(599, works(100, 200)) fails :cycle_too_short(600)
}

test "a signal has to turn red" {
  var road = Road(600, Site { name: "Gate", green: both(599) })
  ford = Site { name: "Ford", green: Both { outbound: 1, inbound: 600 } }
  expect road.extend(hill, ford) fails :never_red
  expect road.sites.size == 1 and road.links.is_empty()
}
