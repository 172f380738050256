// The warnings of a narrow band, which end the block of warnings.
import server/scenarios { CommandResult, run_command }
import /src/main { with_tool }
import ./answers { ending_of, warnings_of }
import ./roads { two_signals }

with scenarios

test "warns of each band that no driver could keep to, with or without --csv" {
  input = two_signals(green: "15.1")
  stdout = """
    Signal,Traffic,At (m),Cycle,Offset,Green,Green ends,Then all-red
    A,outbound,0,60,0.0,15.1,15.1,
    A,inbound,0,60,0.0,15.1,15.1,
    B,outbound,150,60,0.0,15.1,15.1,
    B,inbound,150,60,0.0,15.1,15.1,

    """
  stderr = """
    Warning: the outbound band is only 0.1 s wide.
    Warning: the inbound band is only 0.1 s wide.

    """
  with_tool(() => {
    expect warnings_of(run_command("", input: input)) == stderr
    expect run_command("--csv", input: input) == CommandResult { stdout, stderr }
  })
}

test "only the chosen cycle's bands are warned of, and a width keeps its tenths" {
  // The bands are 1 s wide on a cycle of 60 s, and 16 s wide on one of 30 s.
  only_narrow = two_signals(green: "16", cycle: "60 to 60 s")
  also_wide = two_signals(green: "16", cycle: "30 to 60 s, step 30 s")
  with_tool(() => {
    expect warnings_of(run_command("", input: only_narrow))
      == "Warning: the outbound band is only 1.0 s wide.\n"
        + "Warning: the inbound band is only 1.0 s wide.\n"
    expect warnings_of(run_command("", input: also_wide)) == ""
  })
}

test "queues come first, then amber and then bands, and a band of 2 s is enough" {
  input = """
    cycle: 80 s
    single-lane Bridge: length 180 m, speed 36 km/h, green 10/30 s, all-red 20 s
    road: length 11 m, speed 36/40 km/h
    single-lane Culvert: length 60 m, speed 36 km/h, green 10 s, all-red 30 s
    """
  bands = """
    The outbound band is 2.0 s wide, and passes Bridge from 0.0 until 2.0.
      Pinched at the front by: Bridge
      Pinched at the back by:  Culvert

    The inbound band is 1.9 s wide, and passes Culvert from 51.1 until 53.0.
      Pinched at the front by: Culvert
      Pinched at the back by:  Bridge

    """
  warnings = """
    Warning: the outbound queue at Culvert could back into Bridge: it needs 30 m, and has 11 m.
    Warning: the inbound queue at Bridge could back into Culvert: it needs 30 m, and has 11 m.
    Warning: the outbound all-red at Bridge leaves too little for amber: it needs 21 s, and has 20 s.
    Warning: the inbound all-red at Bridge leaves too little for amber: it needs 21 s, and has 20 s.
    Warning: the inbound band is only 1.9 s wide.

    """
  with_tool(() => {
    expect ending_of(run_command("", input: input)) == "{bands}\n{warnings}"
    expect run_command("--csv", input: input).stderr == warnings
  })
}
