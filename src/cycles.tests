test "a range never passes its end" {
  cycles = Cycles.range(Steps(850, each(950, 970, 999), 50))
  expect cycles.list() == [850, 900, 950] and cycles.longest() == 950
}

test "a range may hold one cycle" {
  cycles = Cycles.range(Steps(800, each(800, 849), each(50, 10_000_000)))
  expect cycles.list() == [800] and cycles.longest() == 800
}

test "a range can't run backward, or hold more than 1,000 cycles" {
  expect Steps(801, 800, 50) fails :backward
  expect Cycles.range(Steps(600, 1599, 1)).list().size == 1000
  expect Steps(600, 1600, 1) fails :too_many_cycles
  expect Cycles.range(Steps(50, 50_049, 50)).list().size == 1000
  expect Steps(50, 50_050, 50) fails :too_many_cycles
}
