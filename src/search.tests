import ./road_file

fn search(cycles: Str, times: Str, meters: Int) -> Findings {
  best_cycle(road_file.parse("""
    cycle: {cycles}
    signal West: {times} s
    road: length {meters} m, speed 36 km/h
    signal East: {times} s
    """))
}

fn even_bands(width: Span) -> Outcome { :bands(Both { outbound: width, inbound: width }) }

test "the largest share wins over the widest bands, and a tie goes to the shorter cycle" {
  found = search("40 to 120 s, step 20 s", "red 40", 800)
  expect found.trials.map(trial => trial.outcome)
    == [:too_short(0), even_bands(100), even_bands(400), even_bands(400), even_bands(600)]
  expect found.chosen?.road.cycle == 800
}

test "shares are compared exactly, however little they differ" {
  found =
    best_cycle(road_file.parse("cycle: 999999.8 to 1000000 s, step 0.1 s\nsignal A: red 0.1 s"))
  expect found.chosen?.road.cycle == 10_000_000
}

test "a cycle with no band doesn't end the search" {
  found = search("30 to 120 s, step 30 s", "green 10", 450)
  expect found.trials.map(trial => trial.outcome)
    == [even_bands(100), :no_band, even_bands(100), :no_band]
  expect found.chosen?.road.cycle == 300
  expect search("60 to 120 s, step 30 s", "green 10", 450).chosen?.road.cycle == 900
  expect search("60 to 120 s, step 60 s", "green 10", 450).chosen is none
}

test "a cycle is too short for the first site in the file that doesn't fit" {
  found = best_cycle(road_file.parse("""
    cycle: 59.8 to 60.2 s, step 0.1 s
    single-lane A: length 50 m, speed 36 km/h, green at least 20/29.9 s, all-red 5 s
    road: length 300 m, speed 36 km/h
    signal B: green 30/59.9 s
    road: length 300 m, speed 36 km/h
    signal C: red 60.1/30 s
    """))
  expect found.trials[..4].map(trial => trial.outcome)
    == [:too_short(0), :too_short(1), :too_short(2), :too_short(2)]
  expect found.trials[4].outcome is not :too_short(_)
}
