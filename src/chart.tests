import ./helpers { plan_for, road_of, written }
import ./model { Pace, TinyRoad }
import ./solver

fn chart_of(text: Str) -> Text {
  road = road_of(text)
  draw(road, plan_for(road))
}

// Returns the cells of the row that has this label.
fn cells_of(chart: Str, label: Str) -> Text {
  row = chart.lines().first_where(line => line.starts_with("{label}  "))
    else panic("expected a row")
  row.split('|').get(1) else panic("expected a frame")
}

test "a signal with two different greens gets a row for each" {
  chart = chart_of("cycle: 32 s\nsignal Gate: green 20/8 s")
  expect cells_of(chart, "Gate (out)") == (`\`.repeat(20) + "#".repeat(12)).repeat(2)
  expect cells_of(chart, "Gate (in)") == ("/".repeat(8) + "#".repeat(24)).repeat(2)
}

test "a band isn't drawn at a signal before its first car gets there" {
  // Each column is a second, and the outbound band is at B from 16.05 s until 24.05 s.
  chart = chart_of("""
    cycle: 32 s
    signal A: green 8 s
    road: length 160.5 m, speed 36 km/h
    signal B: green 30/29 s
    """)
  cells = cells_of(chart, "B (out)")
  expect cells.find('\\') == 17 and cells.find_last('\\') == 32 + 24
}

test "a band that's narrower than a column shows all along the open road" {
  chart = chart_of("""
    cycle: 60 s
    signal A: green 15 s
    road: length 150 m, speed 36 km/h
    signal B: green 15.2 s
    """)
  open_road = chart.lines().filter(line => line.trim().starts_with("|"))
  expect open_road.size == 27
  expect open_road.all(row => row.has('X') or (row.has('\\') and row.has('/')))
}

test "the chart shows the plan's lights, and the bands never meet in a lane" (tiny: TinyRoad) {
  road = road_of(tiny.file())
  plan = solver.solve(road) else return
  chart = draw(road, plan)
  expect chart.lines().all(row => not (row.trim().starts_with(":") and row.has('X')))

  for at, stop in tiny.stops() {
    shares_a_row = stop.works is none and stop.green(0) == stop.green(1)
    for side, direction in Direction.all {
      cells = cells_of(chart, if shares_a_row { "{at}" } else { "{at} ({["out", "in"][side]})" })
      expect cells.size == 64
      for column, cell in cells.bytes {
        time = column * tiny.cycle() / 32
        since_green = (time - plan.offsets[at].get(direction)).floor_mod(tiny.cycle())
        expect (cell != '#') == (since_green < stop.green(side))

        band = plan.bands.get(direction)
        left_at = 6 * time - tiny.sixths_to(at, side)
        in_band = (left_at - 6 * band.start).floor_mod(6 * tiny.cycle()) < 6 * band.width
        expect (cell == 'X' or cell == `\/`[side]) == in_band
      }
    }
  }
}

type Cycle = Int where 900 <= it <= 1500
type FirstRows = Int where 2 <= it <= 20
type LaneRows = Int where 2 <= it <= 6

// A signal, a lane and another signal along 840 m, so that the chart has a row for each 30 m. Every
// pace drives that in whole tenths, which leaves no rounding to allow for.
data EvenRoad { cycle: Cycle, first_rows: FirstRows, lane_rows: LaneRows, paces: [[Pace; 2]; 3] }

// The number of 30 m steps in the first link, the lane and the second link.
fn EvenRoad.steps(self) -> [Int; 3] { [@first_rows, @lane_rows, 28 - @first_rows - @lane_rows] }

fn EvenRoad.file(self) -> Text {
  stretches = List.filled_by(3, at => {
    "length {30 * @steps()[at]} m, speed {@paces[at][0].speed}/{@paces[at][1].speed} km/h"
  })

  """
    cycle: {written(@cycle)} s
    signal A: green 80 s
    road: {stretches[0]}
    single-lane B: {stretches[1]}, green 9/7 s, all-red 36 s
    road: {stretches[2]}
    signal C: green 80 s
    """
}

// Returns the time to drive to a row from the first signal that this side's traffic meets.
fn EvenRoad.tenths_to(self, row: Int, side: Int) -> Int {
  var total = 0, from = 0
  for at, steps in @steps() {
    before_row = (row - from).clamp(0, steps)
    driven = if side == 0 { before_row } else { steps - before_row }
    total += driven * 30 * @paces[at][side].sixths_per_meter / 6
    from += steps
  }

  total
}

test "every row marks a band just when its cars are there" (even: EvenRoad) {
  road = road_of(even.file())
  plan = plan_for(road)
  chart = draw(road, plan)
  lines = chart.lines()
  left = (lines[1].find('|') else panic("expected a frame")) + 1
  expect lines[29].starts_with("C ") and lines[30].is_empty()

  for row, line in lines[1..30] {
    for side, direction in Direction.all {
      // Each end of the lane shows only the traffic that its signal faces.
      is_hidden = line.starts_with(["B (in)", "B (out)"][side])
      band = plan.bands.get(direction)
      for column in 0..64 {
        set_off = column * even.cycle / 32 - even.tenths_to(row, side)
        in_band = (set_off - band.start).floor_mod(even.cycle) < band.width
        cell = line[left + column]
        expect (cell == 'X' or cell == `\/`[side]) == (in_band and not is_hidden)
      }
    }
  }
}

// A column stands for 2.8 to 4.7 s here, so times like these often fall between two.
type Brief = Int where 1 <= it <= 50

test "no row is always red, or never red, without a line that says so" (
  cycle: Cycle,
  reds: [Brief; 2],
  greens: [Brief; 2],
  meters: Brief,
) {
  green = "green {written(greens[0])}/{written(greens[1])} s"
  road = road_of("""
    cycle: {written(cycle)} s
    signal A: red {written(reds[0])}/{written(reds[1])} s
    road: length {meters} m, speed 36 km/h
    single-lane B: length 9 m, speed 36 km/h, {green}, all-red 4 s
    """)
  plan = plan_for(road)
  chart = draw(road, plan)

  var notes = ""
  for at, site in road.sites {
    shares_a_row = at == 0 and reds[0] == reds[1]
    for side, direction in Direction.all {
      if shares_a_row and side == 1 { continue }
      label = if shares_a_row { "A" } else { "{site.name} ({["out", "in"][side]})" }
      starts = written(plan.offsets[at].get(direction))
      ends = written((plan.offsets[at].get(direction) + site.green.get(direction)) % cycle)
      match cells_of(chart, label).count("#") {
        64 => notes += "Too short to draw: the green at {label}, from {starts} until {ends}.\n"
        0 => notes += "Too short to draw: the red at {label}, from {ends} until {starts}.\n"
        else => {}
      }
    }
  }

  expect chart.cut_text(": single lane\n").1 == notes
}
