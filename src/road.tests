import ./helpers { both, hill }

test "the time to clear a stretch is rounded up" {
  expect hill.time_to_clear(:outbound) == 100
  expect hill.time_to_clear(:inbound) == 200
  expect Stretch { ..hill, length: 1001 }.time_to_clear(:outbound) == 101
}

test "a mile is 1,609.344 m" {
  // 125 miles is a whole number of meters, and takes an hour at 125 mph.
  time =
    Stretch { length: 2_011_680, speed: both(1250), unit: :miles_per_hour }.driving_time(:outbound)
  expect time.numerator == 36_000 * time.denominator
}
