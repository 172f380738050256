import ./helpers { road_of }

// The lane comes first, so only its outbound cars meet another signal.
fn outbound_overflow(green: Str, length: Str) -> Overflow? {
  road = road_of("""
    cycle: 1000000 s
    single-lane Bridge: length 1 m, speed 36 km/h, green {green}/0.1 s, all-red 0.1 s
    road: length {length} m, speed 36 km/h
    signal Gate: green 30 s
    """)
  overflow(road, 0, :outbound)
}

test "a green is rounded up to whole cars, and an exact fit is enough" {
  expect outbound_overflow("24", "72") is none
  expect outbound_overflow("24", "71.9") == Overflow { waits_at: 1, needed: 720, room: 719 }
  expect outbound_overflow("24.1", "78") is none
  expect outbound_overflow("24.1", "77.9") == Overflow { waits_at: 1, needed: 780, room: 779 }
}

test "the shortest green lets in a car, and the longest can outgrow the longest road" {
  expect outbound_overflow("0.1", "6") is none
  expect outbound_overflow("0.1", "0.1") == Overflow { waits_at: 1, needed: 60, room: 1 }
  expect outbound_overflow("999999.7", "1000000")
    == Overflow { waits_at: 1, needed: 30_000_000, room: 10_000_000 }
}

test "a lane that's the only site has no queue beyond it" {
  road = road_of("""
    cycle: 80 s
    single-lane Bridge: length 110 m, speed 30 km/h, green 24 s, all-red 15 s
    """)
  expect overflow(road, 0, each(Direction.all)) is none
}
