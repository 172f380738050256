import ./helpers { road_of }

fn greens(text: Str) -> List<(Int, Int)> {
  road_of(text).sites.map(site => (Int(site.green.outbound), Int(site.green.inbound)))
}

test "a signal's green is the cycle less its red" {
  expect greens("cycle: 120 s\nsignal A: red 44 s") == [(760, 760)]
  expect greens("cycle: 90.5 s\nsignal A: red 30/25.5 s") == [(605, 650)]
  expect greens("cycle: 1000000 s\nsignal A: red 0.1/999999.9 s") == [(9_999_999, 1)]
}

// Returns Bridge's greens. It stands between two signals, with roads of these lengths.
fn bridge(cycle: Str, green: Str, before: Str = "900", after: Str = "900") -> (Int, Int) {
  greens("""
    cycle: {cycle} s
    signal West: red 10 s
    road: length {before} m, speed 50 km/h
    single-lane Bridge: length 110 m, speed 30 km/h, green {green} s, all-red 15 s
    road: length {after} m, speed 50 km/h
    signal East: red 10 s
    """)[1]
}

test "a lane's spare seconds are shared in proportion, and outbound's part is rounded up" {
  expect bridge("120", "at least 20/16") == (500, 400)
  expect bridge("95", "at least 20/16") == (370, 280)
  expect bridge("90.5", "at least 20.5/10") == (415, 190)
  expect bridge("61", "at least 0.1/29.9") == (11, 299)
}

test "less than a second is left to the all-reds" {
  expect bridge(each("66", "66.9"), "at least 20/16") == (200, 160)
  expect bridge(each("67", "67.9"), "at least 20/16") == (210, 160)
}

test "an ordinary green doesn't grow" { expect bridge("120", "20/16") == (200, 160) }

test "a green grows by whole seconds, until the road beyond is full" {
  expect bridge("120", "at least 20/16", before: "60", after: "72") == (240, 200)
  expect bridge("120", "at least 20/16", before: "59.9", after: "71.9") == (220, 180)
  expect bridge("120", "at least 20.5/16.1", before: "60", after: "72") == (235, 191)
}

test "seconds that one green can't take go to the other, within its own limit" {
  expect bridge("120", "at least 20/16", after: "72") == (240, 660)
  expect bridge("120", "at least 20/16", before: "60") == (700, 200)
  expect bridge("120", "at least 20/16", before: "60", after: "180") == (600, 200)
  expect bridge("120", "at least 20/16", before: "150", after: "72") == (240, 500)
}

test "a green that's already warned of neither grows nor shrinks" {
  expect bridge("120", "at least 20/16", after: each("0.1", "59.9")) == (200, 700)
  expect bridge("120", "at least 20/16", before: "47.9", after: "59.9") == (200, 160)
}

test "a green whose cars meet no further signal has no limit" {
  expect greens("""
    cycle: 1000000 s
    single-lane A: length 1 m, speed 36 km/h, green at least 1 s, all-red 0.5 s
    road: length 6 m, speed 36 km/h
    single-lane B: length 1 m, speed 36 km/h, green at least 1 s, all-red 0.5 s
    """)
    == [(20, 9_999_970), (9_999_970, 20)]
}
