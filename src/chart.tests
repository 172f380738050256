import ./model { TinyRoad }
import ./road_file
import ./solver

fn chart_of(text: Str) -> Text {
  road = road_file.parse(text)
  draw(road, solver.solve(road) else panic("expected a two-way band"))
}

// Returns the cells of the row that has this label.
fn cells_of(chart: Str, label: Str) -> Text {
  row = chart.lines().first_where(line => line.starts_with("{label}  "))
    else panic("expected a row")
  row.split('|').get(1) else panic("expected a frame")
}

test "a signal with two different greens gets a row for each" {
  chart = chart_of("cycle: 32 s\nsignal Gate: green 20/8 s")
  expect cells_of(chart, "Gate (out)") == (`\`.repeat(20) + "#".repeat(12)).repeat(2)
  expect cells_of(chart, "Gate (in)") == ("/".repeat(8) + "#".repeat(24)).repeat(2)
}

test "a band that's narrower than a column shows all along the open road" {
  chart = chart_of("""
    cycle: 60 s
    signal A: green 15 s
    road: length 150 m, speed 36 km/h
    signal B: green 15.2 s
    """)
  open_road = chart.lines().filter(line => line.trim().starts_with("|"))
  expect open_road.size == 27
  expect open_road.all(row => row.has('X') or (row.has('\\') and row.has('/')))
}

test "the chart shows the plan's lights, and the bands never meet in a lane" (tiny: TinyRoad) {
  road = road_file.parse(tiny.file())
  plan = solver.solve(road) else return
  chart = draw(road, plan)
  expect chart.lines().all(row => not (row.trim().starts_with(":") and row.has('X')))

  for at, stop in tiny.stops() {
    shares_a_row = stop.works is none and stop.green(0) == stop.green(1)
    for side, direction in Direction.all {
      cells = cells_of(chart, if shares_a_row { "{at}" } else { "{at} ({["out", "in"][side]})" })
      expect cells.size == 64
      for column, cell in cells.bytes {
        time = column * tiny.cycle() / 32
        since_green = (time - plan.offsets[at].get(direction)).floor_mod(tiny.cycle())
        expect (cell != '#') == (since_green < stop.green(side))

        band = plan.bands.get(direction)
        left_at = time - tiny.sixths_to(at, side) / 6
        in_band = (left_at - band.start).floor_mod(tiny.cycle()) < band.width
        expect (cell == 'X' or cell == `\/`[side]) == in_band
      }
    }
  }
}
