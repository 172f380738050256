import ./helpers { plan_for, road_of }
import ./model { TinyRoad }

fn solved(text: Str) -> Plan { plan_for(road_of(text)) }

fn widths(plan: Plan) -> (Int, Int) { (plan.bands.outbound.width, plan.bands.inbound.width) }

// Two signals on a 60 s cycle, on a road where 10 m takes a second.
fn pair(first_green: Str, meters: Int, second_green: Str) -> Text {
  """
    cycle: 60 s
    signal A: green {first_green} s
    road: length {meters} m, speed 36 km/h
    signal B: green {second_green} s
    """
}

test "signals half a cycle apart alternate, and pass their whole green" {
  plan = solved(pair("30", each(300, 900, 6300), "30"))
  expect widths(plan) == (300, 300)
  expect plan.offsets == [Both { outbound: 0, inbound: 0 }, Both { outbound: 300, inbound: 300 }]
}

test "signals a quarter of a cycle apart pass half of it" {
  expect widths(solved(pair("30", 150, "30"))) == (150, 150)
}

test "what one direction can't use goes to the other" {
  expect widths(solved(pair("10/30", 150, "30"))) == (100, 200)
}

test "an odd tenth goes to the outbound band, where its greens allow" {
  expect widths(solved(pair("30", 150, "30/30.1"))) == (151, 150)
  expect widths(solved(pair("15/30.1", 150, "30"))) == (150, 151)
}

test "there's no two-way band until each direction gets a tenth of a second" {
  // The two widths add up to the two greens less 30 s, so 15.1 leaves a tenth for only one band.
  expect solve(road_of(pair("15", 150, each("14", "15", "15.1")))) is none
  expect widths(solved(pair("15", 150, "15.2"))) == (1, 1)
}

test "a band runs through the middle of a longer green" {
  plan = solved(pair("20", 300, "40"))
  expect widths(plan) == (200, 200) and plan.offsets[1].outbound == 200
}

test "a lane's spare time goes to whichever all-red helps the band" {
  plan = solved("""
    cycle: 60 s
    single-lane A: length 50 m, speed 36 km/h, green 20 s, all-red 5 s
    road: length 150 m, speed 36 km/h
    signal B: green 20 s
    """)

  // The inbound band is back at A 35 s after the outbound one left, so A holds its inbound green.
  expect widths(plan) == (200, 200)
  expect plan.offsets == [Both { outbound: 0, inbound: 350 }, Both { outbound: 200, inbound: 200 }]
}

fn expect_matches_model(tiny: TinyRoad) {
  possible = tiny.two_way_widths()
  plan = solve(road_of(tiny.file())) else {
    expect possible.is_empty()
    return
  }

  (outbound, inbound) = widths(plan)
  expect possible.map(((a, b)) => a + b).max() == outbound + inbound
  expect possible.map(((a, b)) => min(a, b)).max() == min(outbound, inbound)
  expect plan.offsets[0].outbound == 0

  for at, stop in tiny.stops() {
    offsets = [plan.offsets[at].outbound, plan.offsets[at].inbound]
    expect stop.allows(offsets, tiny.cycle())
    for side, band in [plan.bands.outbound, plan.bands.inbound] {
      passing = tiny.passing(at, side, offsets[side])
      for time in band.start..band.start + band.width {
        expect ((passing >> (time % tiny.cycle())) & 1) == 1
      }
    }
  }
}

test "the plan is safe, and no offsets on a tiny road do better" (tiny: TinyRoad) {
  expect_matches_model(tiny)
}
