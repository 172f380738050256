// The warnings of an all-red that leaves too little for amber.
import server/scenarios { run_command }
import /src/main { with_tool }
import ./answers { ending_of, warnings_of }

with scenarios

test "warns of an all-red that leaves no room for amber" {
  input = """
    cycle: 60 s
    single-lane Bridge: length 100 m, speed 36 km/h, green 20 s, all-red 10 s
    """
  warnings = """
    Warning: the outbound all-red at Bridge leaves too little for amber: it needs 13 s, and has 10 s.
    Warning: the inbound all-red at Bridge leaves too little for amber: it needs 13 s, and has 10 s.

    """
  with_tool(() => {
    expect warnings_of(run_command("", input: input)) == warnings
    expect run_command("--csv", input: input).stderr == warnings

    // What counts is the table's all-red, which a longer cycle makes 13 s.
    expect warnings_of(run_command("", input: input.replace("60 s", "66 s"))) == ""
  })
}

test "each direction's driving time is rounded up, and an exact fit for amber is enough" {
  input = """
    cycle: 66 s
    single-lane Bridge: length 100 m, speed 36/35 km/h, green 20/19.8 s, all-red 13/13.2 s
    """
  ending = """
    The outbound band is 20.0 s wide, and passes Bridge from 0.0 until 20.0.
      Pinched at the front by: Bridge
      Pinched at the back by:  Bridge

    The inbound band is 19.8 s wide, and passes Bridge from 33.0 until 52.8.
      Pinched at the front by: Bridge
      Pinched at the back by:  Bridge

    Warning: the inbound all-red at Bridge leaves too little for amber: it needs 13.3 s, and has 13.2 s.

    """
  with_tool(() => { expect ending_of(run_command("", input: input)) == ending })
}
