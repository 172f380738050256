import ./helpers { road_of }

fn greens(text: Str) -> List<(Int, Int)> {
  road_of(text).sites.map(site => (Int(site.green.outbound), Int(site.green.inbound)))
}

test "a signal's green is the cycle less its red" {
  expect greens("cycle: 120 s\nsignal A: red 44 s") == [(760, 760)]
  expect greens("cycle: 90.5 s\nsignal A: red 30/25.5 s") == [(605, 650)]
  expect greens("cycle: 1000000 s\nsignal A: red 0.1/999999.9 s") == [(9_999_999, 1)]
}
