import ./helpers { both, hill }

fn works(outbound: Tenths, inbound: Tenths) -> StatedSite {
  lane = Lane { stretch: hill, all_red: Both { outbound, inbound } }
  StatedSite { name: "Hill", timing: :green, times: both(150), lane }
}

test "an all-red has to be long enough to drive through the lane" {
  expect Scheme(:single(600), works(100, 200)).sites.size == 1
  expect Scheme(:single(600), works(99, 200)) fails :all_red_too_short(:outbound, 100)
  expect Scheme(:single(600), works(100, 199)) fails :all_red_too_short(:inbound, 200)
}

test "a lane's greens and all-reds have to fit in the cycle" {
  expect Scheme(:single(599), works(100, 200)) fails :cycle_too_short(600)
}

test "a signal has to turn red" {
  var scheme = Scheme(:single(600), StatedSite { name: "Gate", timing: :green, times: both(599) })
  ford = StatedSite { name: "Ford", timing: :green, times: Both { outbound: 1, inbound: 600 } }
  expect scheme.extend(hill, ford) fails :never_red
  expect scheme.sites.size == 1 and scheme.links.is_empty()
}

test "a signal has to turn green" {
  var scheme = Scheme(:single(600), StatedSite { name: "Gate", timing: :red, times: both(599) })
  ford = StatedSite { name: "Ford", timing: :red, times: Both { outbound: 600, inbound: 1 } }
  expect scheme.extend(hill, ford) fails :never_green
}
