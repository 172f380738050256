// The roads that more than one test uses.

pub const gate_and_bridge = """
  cycle: 60 s
  signal Gate: green 30 s
  road: length 150 m, speed 36 km/h
  single-lane Bridge: length 50 m, speed 36 km/h, green 20/18 s, all-red 6 s
  """

// Bridge's outbound queue needs 72 m of the gap, and Culvert's inbound one needs 84 m.
pub fn two_lanes(gap: Int) -> Text {
  """
    cycle: 80 s
    single-lane Bridge: length 110 m, speed 30 km/h, green 24 s, all-red 15 s
    road: length {gap} m, speed 30 km/h
    single-lane Culvert: length 60 m, speed 30 km/h, green 28 s, all-red 10 s
    """
}

pub const three_lanes = """
  cycle: 120 s
  single-lane West: length 30 m, speed 30 km/h, green 50 s, all-red 6 s
  road: length 40 m, speed 40 km/h
  single-lane Middle: length 30 m, speed 30 km/h, green 48/52 s, all-red 6 s
  road: length 30.5 m, speed 40 km/h
  single-lane East: length 30 m, speed 30 km/h, green 45 s, all-red 6 s
  """

pub const school_and_lanes = """
  cycle: 90.5 s
  signal School: red 30/25.5 s
  road: length 400 m, speed 50 km/h
  single-lane Bridge: length 110 m, speed 30 km/h, green at least 20.5/10 s, all-red 15 s
  road: length 600 m, speed 50 km/h
  single-lane Culvert: length 60 m, speed 30 km/h, green 28 s, all-red 10 s
  """

pub const lanes_and_depot = """
  cycle: 90 to 120 s, step 10 s
  single-lane Bridge: length 110 m, speed 30 km/h, green at least 15 s, all-red 15 s
  road: length 65 m, speed 30 km/h
  single-lane Culvert: length 60 m, speed 30 km/h, green at least 10/25.5 s, all-red 10 s
  road: length 125 m, speed 30 km/h
  signal Depot: red 20 s
  """

pub const odd_names = """
  cycle: 72.5 s
  signal Mill Lane, north: green 40/35.5 s
  road: length 300.4 m, speed 50 km/h
  single-lane The "Plough": length 80.5 m, speed 30 km/h, green 20.5/20 s, all-red 12 s
  road: length 420 m, speed 50 km/h
  signal St Mary's Brücke: green 45 s
  """

// The signals are 15 s apart. On a cycle of 60 s, each band gets what a green has beyond 15 s.
pub fn two_signals(green: Str, cycle: Str = "60 s") -> Text {
  """
    cycle: {cycle}
    signal A: green {green} s
    road: length 150 m, speed 36 km/h
    signal B: green {green} s
    """
}

// If this road had a plan, it would get queue warnings.
pub fn lanes_with_no_band(cycle: Str) -> Text {
  """
    cycle: {cycle}
    single-lane Bridge: length 110 m, speed 30 km/h, green 10 s, all-red 30 s
    road: length 20 m, speed 30 km/h
    single-lane Culvert: length 60 m, speed 30 km/h, green 10 s, all-red 30 s
    """
}

const valley_file: [u8] = embed "../../examples/valley.road"
const valley_range_file: [u8] = embed "../../examples/valley-range.road"

pub fn valley() -> Text { valley_file.utf8_lossy() }

pub fn valley_range() -> Text { valley_range_file.utf8_lossy() }

// The tight valleys are the two examples, with all-reds that leave too little for amber.
fn with_tight_all_reds(example: Str) -> Text {
  example.replace("all-red 17", "all-red 15").replace("all-red 11", "all-red 10")
}

pub fn tight_valley() -> Text {
  with_tight_all_reds(valley()).replace("green 22/20", "green 24/22")
}

pub fn tight_valley_range(cycles: Str) -> Text {
  with_tight_all_reds(valley_range()).replace("60 to 120 s", cycles)
}
