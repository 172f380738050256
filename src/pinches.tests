import ./helpers { plan_for, road_of }
import ./model { TinyRoad }
import ./solver

fn pinches_of(text: Str, direction: Direction) -> Pinches {
  road = road_of(text)
  find(road, plan_for(road), direction)
}

test "a short green pinches both edges, and a long one neither" {
  text = """
    cycle: 60 s
    signal A: green 40 s
    road: length 280 m, speed 36 km/h
    signal B: green 20 s
    """
  expect pinches_of(text, each(Direction.all)) == Pinches { front: [1], back: [1] }
}

test "a green that's long enough to hold the bands in two ways takes the one with room" {
  // The bands reach B 20 s apart. With its 10 s of red between them, it would touch both.
  text = """
    cycle: 60 s
    signal A: green 10 s
    road: length 100 m, speed 36 km/h
    signal B: green 50 s
    """
  expect pinches_of(text, each(Direction.all)) == Pinches { front: [0], back: [0] }
}

test "a tenth to spare in one direction keeps the other band off the edge of a long green" {
  text = """
    cycle: 60 s
    signal A: green 20 s
    road: length 300 m, speed 36 km/h
    signal B: green 40/20.1 s
    """
  expect pinches_of(text, :outbound) == Pinches { front: [0], back: [0] }
}

test "badly spaced signals pinch one edge each" {
  text = """
    cycle: 60 s
    signal A: green 30 s
    road: length 100 m, speed 36 km/h
    signal B: green 30 s
    road: length 50 m, speed 36 km/h
    signal C: green 55 s
    """
  expect pinches_of(text, :outbound) == Pinches { front: [0], back: [1] }
  expect pinches_of(text, :inbound) == Pinches { front: [1], back: [0] }
}

test "a signal pinches if it would stop a car just outside the band" (tiny: TinyRoad) {
  road = road_of(tiny.file())
  plan = solver.solve(road) else return
  for side, direction in Direction.all {
    band = plan.bands.get(direction)
    var expected = Pinches {}
    for at, offsets in plan.offsets {
      passing = tiny.passing(at, side, offsets.get(direction))
      just_before = (band.start - 1).floor_mod(tiny.cycle())
      just_after = (band.start + band.width) % tiny.cycle()
      if ((passing >> just_before) & 1) == 0 { expected.front.push(at) }
      if ((passing >> just_after) & 1) == 0 { expected.back.push(at) }
    }

    expect find(road, plan, direction) == expected
    expect not expected.front.is_empty() and not expected.back.is_empty()
  }
}

// Counts the edges of the two bands that a site would pinch with these offsets. Returns none if it
// would stop one of their cars.
fn TinyRoad.edges_pinched(self, at: Int, offsets: [Int; 2], plan: Plan) -> Int? {
  var count = 0
  for side, band in [plan.bands.outbound, plan.bands.inbound] {
    passing = @passing(at, side, offsets[side])
    for time in band.start - 1..=band.start + band.width {
      if ((passing >> time.floor_mod(@cycle())) & 1) == 1 { continue }
      if band.start <= time < band.start + band.width { return none }
      count += 1
    }
  }

  count
}

test "no other safe offsets at a site would pinch fewer edges of the same bands" (tiny: TinyRoad) {
  plan = solver.solve(road_of(tiny.file())) else return
  for at, stop in tiny.stops() {
    var possible = List<Int>()
    for first in 0..tiny.cycle() {
      for second in 0..tiny.cycle() {
        if not stop.allows([first, second], tiny.cycle()) { continue }
        if tiny.edges_pinched(at, [first, second], plan) is some(count) { possible.push(count) }
      }
    }

    chosen = [plan.offsets[at].outbound, plan.offsets[at].inbound]
    expect tiny.edges_pinched(at, chosen, plan) == (possible.min() else panic("the plan's own fit"))
  }
}
