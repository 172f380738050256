// The warnings of a queue that could back into a single lane.
import server/scenarios { CommandResult, run_command, write_file }
import /src/main { with_tool }
import ./answers { bands_of, ending_of, no_band_lines, queue_warnings_of }
import ./roads { lanes_with_no_band, three_lanes, two_lanes }

with scenarios

test "warns of a queue that could back into a lane, after the whole plan" {
  input = two_lanes(gap: 20)
  stdout = """
    Cycle: 80 s. Times are in seconds on the clock that the signals share.

    Signal   Traffic   At (m)  Offset  Green  Green ends  Then all-red
    Bridge   outbound       0     0.0   24.0        24.0          17.0
    Bridge   inbound      110    41.0   24.0        65.0          15.0
    Culvert  outbound     130     2.5   28.0        30.5          10.0
    Culvert  inbound      190    40.5   28.0        68.5          14.0

                     m   0       20      40      60      0       20      40      60      s
    Bridge (out)     0  |\\\\\\\\\\\\....######################\\\\\\\\\\\\....######################|
                        : \\\\\\\\\\\\                  //////  \\\\\\\\\\\\                  ////// :
                        : \\\\\\\\\\\\                  //////  \\\\\\\\\\\\                  ////// :
                        : \\\\\\\\\\\\                  //////  \\\\\\\\\\\\                  ////// :
                        :  \\\\\\\\\\\\                //////    \\\\\\\\\\\\                //////  :
                        :  \\\\\\\\\\\\                //////    \\\\\\\\\\\\                //////  :
                        :  \\\\\\\\\\\\                //////    \\\\\\\\\\\\                //////  :
                        :   \\\\\\\\\\\\               /////      \\\\\\\\\\\\               /////   :
                        :   \\\\\\\\\\\\              //////      \\\\\\\\\\\\              //////   :
                        :   \\\\\\\\\\\\              //////      \\\\\\\\\\\\              //////   :
                        :    \\\\\\\\\\\\             /////        \\\\\\\\\\\\             /////    :
                        :    \\\\\\\\\\\\            //////        \\\\\\\\\\\\            //////    :
                        :    \\\\\\\\\\\\            //////        \\\\\\\\\\\\            //////    :
                        :     \\\\\\\\\\\\           /////          \\\\\\\\\\\\           /////     :
                        :     \\\\\\\\\\\\          //////          \\\\\\\\\\\\          //////     :
                        :     \\\\\\\\\\\\          //////          \\\\\\\\\\\\          //////     :
    Bridge (in)    110  |#################..../////#######################..../////######|
                        |      \\\\\\\\\\\\        //////            \\\\\\\\\\\\        //////      |
                        |      \\\\\\\\\\\\        //////            \\\\\\\\\\\\        //////      |
    Culvert (out)  130  |#......\\\\\\\\\\\\####################......\\\\\\\\\\\\###################|
                        :       \\\\\\\\\\\\      //////              \\\\\\\\\\\\      //////       :
                        :       \\\\\\\\\\\\      //////              \\\\\\\\\\\\      //////       :
                        :        \\\\\\\\\\\\     //////               \\\\\\\\\\\\     //////       :
                        :        \\\\\\\\\\\\    //////                \\\\\\\\\\\\    //////        :
                        :        \\\\\\\\\\\\    //////                \\\\\\\\\\\\    //////        :
                        :         \\\\\\\\\\\\   //////                 \\\\\\\\\\\\   //////        :
                        :         \\\\\\\\\\\\  //////                  \\\\\\\\\\\\  //////         :
                        :         \\\\\\\\\\\\  //////                  \\\\\\\\\\\\  //////         :
    Culvert (in)   190  |#################//////.....#####################//////.....####|

    \\ outbound band   / inbound band   X both   . green   # red   : single lane

    The outbound band is 14.9 s wide, and passes Bridge from 0.0 until 14.9.
      Pinched at the front by: Bridge
      Pinched at the back by:  Culvert

    The inbound band is 14.9 s wide, and passes Culvert from 40.5 until 55.4.
      Pinched at the front by: Culvert
      Pinched at the back by:  Bridge

    Warning: the outbound queue at Culvert could back into Bridge: it needs 72 m, and has 20 m.
    Warning: the inbound queue at Bridge could back into Culvert: it needs 84 m, and has 20 m.
    Warning: the inbound all-red at Bridge leaves too little for amber: it needs 16.2 s, and has 15 s.
    Warning: the outbound all-red at Culvert leaves too little for amber: it needs 10.2 s, and has 10 s.

    """
  with_tool(() => {
    expect run_command("", input: input) == CommandResult { stdout }
  })
}

test "an exact fit in one direction leaves the warning in the other" {
  input = two_lanes(gap: 72)
  bands = """
    The outbound band is 8.6 s wide, and passes Bridge from 0.0 until 8.6.
      Pinched at the front by: Bridge
      Pinched at the back by:  Culvert

    The inbound band is 8.6 s wide, and passes Culvert from 40.5 until 49.1.
      Pinched at the front by: Culvert
      Pinched at the back by:  Bridge

    """
  queues = """
    Warning: the inbound queue at Bridge could back into Culvert: it needs 84 m, and has 72 m.

    """
  with_tool(() => {
    plan = run_command("", input: input)
    expect bands_of(plan) == bands
    expect queue_warnings_of(plan) == queues
  })
}

test "a road that holds both queues gets no queue warning" {
  input = two_lanes(gap: 84)
  bands = """
    The outbound band is 7.7 s wide, and passes Bridge from 16.3 until 24.0.
      Pinched at the front by: Culvert
      Pinched at the back by:  Bridge

    The inbound band is 7.7 s wide, and passes Culvert from 21.8 until 29.5.
      Pinched at the front by: Bridge
      Pinched at the back by:  Culvert

    """
  with_tool(() => {
    plan = run_command("", input: input)
    expect bands_of(plan) == bands
    expect queue_warnings_of(plan) == ""
  })
}

test "a part of a car counts as a whole one, in a queue at a plain signal too" {
  input = """
    cycle: 80 s
    single-lane Bridge: length 110 m, speed 30 km/h, green 24.1/20 s, all-red 15 s
    road: length 77.9 m, speed 30 km/h
    signal Quarry Gate: green 60 s
    """
  ending = """
    The outbound band is 24.1 s wide, and passes Bridge from 0.0 until 24.1.
      Pinched at the front by: Bridge
      Pinched at the back by:  Bridge

    The inbound band is 19.9 s wide, and passes Quarry Gate from 32.8 until 52.7.
      Pinched at the front by: Bridge
      Pinched at the back by:  Bridge

    Warning: the outbound queue at Quarry Gate could back into Bridge: it needs 78 m, and has 77.9 m.

    """
  with_tool(() => { expect ending_of(run_command("", input: input)) == ending })
}

test "each direction is checked with its own green and its own road" {
  input = """
    cycle: 90 s
    signal Mill Lane: green 70 s
    road: length 65.5 m, speed 20 mph
    single-lane Bridge: length 40 m, speed 30 km/h, green 30/21 s, all-red 8 s
    road: length 50 m, speed 20 mph
    signal School: green 70 s
    """
  ending = """
    The outbound band is 29.9 s wide, and passes Mill Lane from 30.5 until 60.4.
      Pinched at the front by: Bridge
      Pinched at the back by:  Bridge

    The inbound band is 20.9 s wide, and passes School from 81.8 until 12.7.
      Pinched at the front by: Bridge
      Pinched at the back by:  Bridge

    Warning: the outbound queue at School could back into Bridge: it needs 90 m, and has 50 m.
    Warning: the inbound queue at Mill Lane could back into Bridge: it needs 66 m, and has 65.5 m.

    """
  with_tool(() => {
    write_file("works.road", input)
    expect ending_of(run_command("works.road")) == ending
  })
}

test "warnings are in the order of the lanes, and outbound comes first" {
  bands = """
    The outbound band is 40.4 s wide, and passes West from 0.0 until 40.4.
      Pinched at the front by: West
      Pinched at the back by:  East

    The inbound band is 40.4 s wide, and passes East from 60.0 until 100.4.
      Pinched at the front by: East
      Pinched at the back by:  West

    """
  queues = """
    Warning: the outbound queue at Middle could back into West: it needs 150 m, and has 40 m.
    Warning: the outbound queue at East could back into Middle: it needs 144 m, and has 30.5 m.
    Warning: the inbound queue at West could back into Middle: it needs 156 m, and has 40 m.
    Warning: the inbound queue at Middle could back into East: it needs 138 m, and has 30.5 m.

    """
  with_tool(() => {
    plan = run_command("", input: three_lanes)
    expect bands_of(plan) == bands
    expect queue_warnings_of(plan) == queues
  })
}

test "cars that leave a plain signal get no warning, and no empty line is added" {
  input = """
    cycle: 60 s
    signal A: green 30 s
    road: length 5 m, speed 30 km/h
    signal B: green 30 s
    """
  ending = """
    The outbound band is 29.4 s wide, and passes A from 0.0 until 29.4.
      Pinched at the front by: A
      Pinched at the back by:  B

    The inbound band is 29.4 s wide, and passes B from 0.0 until 29.4.
      Pinched at the front by: B
      Pinched at the back by:  A

    """
  with_tool(() => { expect ending_of(run_command("", input: input)) == ending })
}

test "a road with no two-way band gets no warnings" {
  input = lanes_with_no_band("80 s")
  with_tool(() => {
    expect run_command("", input: input) == CommandResult { exit_code: 1, stdout: no_band_lines }
  })
}
