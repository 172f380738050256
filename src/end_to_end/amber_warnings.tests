// The warnings of an all-red that leaves too little for amber.
import server/scenarios { run_command }
import /src/main { with_tool }
import ./answers { ending_of, queue_warnings_of, warnings_of }
import ./roads {
  lanes_and_depot, odd_names, school_and_lanes, three_lanes, tight_valley, tight_valley_range,
  two_lanes,
}

with scenarios

test "warns of an all-red that leaves no room for amber" {
  input = """
    cycle: 60 s
    single-lane Bridge: length 100 m, speed 36 km/h, green 20 s, all-red 10 s
    """
  warnings = """
    Warning: the outbound all-red at Bridge leaves too little for amber: it needs 13 s, and has 10 s.
    Warning: the inbound all-red at Bridge leaves too little for amber: it needs 13 s, and has 10 s.

    """
  with_tool(() => {
    expect warnings_of(run_command("", input: input)) == warnings
    expect run_command("--csv", input: input).stderr == warnings

    // What counts is the table's all-red, which a longer cycle makes 13 s.
    expect warnings_of(run_command("", input: input.replace("60 s", "66 s"))) == ""
  })
}

test "each direction's driving time is rounded up, and an exact fit for amber is enough" {
  input = """
    cycle: 66 s
    single-lane Bridge: length 100 m, speed 36/35 km/h, green 20/19.8 s, all-red 13/13.2 s
    """
  ending = """
    The outbound band is 20.0 s wide, and passes Bridge from 0.0 until 20.0.
      Pinched at the front by: Bridge
      Pinched at the back by:  Bridge

    The inbound band is 19.8 s wide, and passes Bridge from 33.0 until 52.8.
      Pinched at the front by: Bridge
      Pinched at the back by:  Bridge

    Warning: the inbound all-red at Bridge leaves too little for amber: it needs 13.3 s, and has 13.2 s.

    """
  with_tool(() => { expect ending_of(run_command("", input: input)) == ending })
}

fn too_little(all_red: Str, needs: Str, has: Str) -> Text {
  "Warning: the {all_red} leaves too little for amber: it needs {needs} s, and has {has} s.\n"
}

// Most of the shared roads state 15 s of all-red at Bridge, and 10 s at Culvert.
const bridge_outbound = too_little("outbound all-red at Bridge", needs: "16.2", has: "15")
const bridge_inbound = too_little("inbound all-red at Bridge", needs: "16.2", has: "15")
const culvert_outbound = too_little("outbound all-red at Culvert", needs: "10.2", has: "10")
const culvert_inbound = too_little("inbound all-red at Culvert", needs: "10.2", has: "10")

fn warnings_for(road: Str) -> Text { warnings_of(run_command("", input: road)) }

// The tests that are about a road's queues check the warnings that come before these.
fn warnings_after_queues(road: Str) -> Text {
  plan = run_command("", input: road)
  warnings_of(plan).strip_prefix(queue_warnings_of(plan)) else panic("expected the queues first")
}

test "a lane's spare time saves only the all-red that gets it from a warning" {
  with_tool(() => {
    expect warnings_after_queues(two_lanes(gap: 72)) == bridge_inbound + culvert_outbound
    expect warnings_for(two_lanes(gap: 84)) == bridge_outbound + culvert_inbound
    expect warnings_for(tight_valley()) == bridge_inbound + culvert_inbound
    expect warnings_after_queues(three_lanes)
      == too_little("inbound all-red at West", needs: "6.6", has: "6")
        + too_little("outbound all-red at East", needs: "6.6", has: "6")
  })
}

test "neither fitting nor the choice of cycle leaves room for amber" {
  at_bridge = bridge_outbound + bridge_inbound
  with_tool(() => {
    expect warnings_for(school_and_lanes) == at_bridge + culvert_outbound
    expect warnings_after_queues(lanes_and_depot) == at_bridge + culvert_outbound
    for cycles in ["60 to 120 s", "60 to 110 s", "85 to 97 s"] {
      expect warnings_for(tight_valley_range(cycles))
        == at_bridge + culvert_outbound + culvert_inbound
    }
  })
}

test "a warning gives a name as it was typed" {
  expected = too_little(`outbound all-red at The "Plough"`, needs: "12.7", has: "12")
  with_tool(() => { expect warnings_for(odd_names) == expected })
}
