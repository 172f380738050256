import ./helpers { road_of }

fn times(text: Str, direction: Direction) -> List<(Int, Int)> {
  arrivals(road_of(text)).map(both => {
    arrival = both.get(direction)
    (arrival.earliest, arrival.latest)
  })
}

test "a lane's signal stands at the end where the car enters" {
  text = """
    cycle: 90 s
    single-lane A: length 50 m, speed 18/36 km/h, green 20 s, all-red 10 s
    road: length 300 m, speed 36/54 km/h
    single-lane B: length 20 m, speed 36 km/h, green 20 s, all-red 10 s
    """
  expect times(text, :outbound) == [(0, 0), (400, 400)]
  expect times(text, :inbound) == [(220, 220), (0, 0)]
}

test "a third and two thirds of a second add up to exactly one" {
  text = """
    cycle: 90 s
    signal A: green 20 s
    road: length 10 m, speed 108 km/h
    signal B: green 20 s
    road: length 10 m, speed 54 km/h
    signal C: green 20 s
    """
  expect times(text, :outbound) == [(0, 0), (3, 4), (10, 10)]
  expect times(text, :inbound) == [(10, 10), (6, 7), (0, 0)]
}

test "a hundred different speeds don't overflow" {
  var text = "cycle: 90 s\nsignal Start: green 20 s\n"
  for speed in 1..=100 {
    text += "road: length 100 m, speed {speed} km/h\nsignal {speed}: green 20 s\n"
  }

  // 360 s times the hundredth harmonic number, 5.1873775…
  expect times(text, :outbound)[100] == (18_674, 18_675)
  expect times(text, :inbound)[0] == (18_674, 18_675)
}

test "a clock's times are summed exactly, rounded up and then wrapped" {
  third = Fraction { numerator: 10, denominator: 3 }
  expect clock_times([third, none, third, third, third], 7) == [0, 4, 4, 0, 3, 0]
}
