// These tests run the real main on a simulated machine.
import server/scenarios { CommandResult, run_command, start_command, write_file }

const two_sites = """
  cycle: 60 s
  signal Gate: green 30 s
  road: length 150 m, speed 36 km/h
  single-lane Bridge: length 50 m, speed 36 km/h, green 20/18 s, all-red 6 s
  """

fn with_tool(scene: fn()) {
  scenarios.run(main, autostart: false, files: [("in", two_sites)], scene)
}

test "prints the plan for a file or for standard input" with scenarios {
  expected = """
    Cycle: 60 s. Times are in seconds on the clock that the signals share.

    Signal  Traffic   At (m)  Offset  Green  Green ends  Then all-red
    Gate    outbound       0     0.0   30.0        30.0
    Gate    inbound        0     0.0   30.0        30.0
    Bridge  outbound     150    18.0   20.0        38.0          11.0
    Bridge  inbound      200    49.0   18.0         7.0          11.0

                    m   0       15      30      45      0       15      30      45      s
    Gate            0  |..\\\\\\XXXXXXXX//.################..\\\\\\XXXXXXXX//.################|
                       |   \\\\XXXXXXXX//                    \\\\XXXXXXXX//                 |
                       |   \\\\XXXXXXXXX                     \\\\XXXXXXXXX                  |
                       |   \\XXXXXXXXXX                     \\XXXXXXXXXX                  |
                       |    XXXXXXXXX\\                      XXXXXXXXX\\                  |
                       |   /XXXXXXXXX\\\\                    /XXXXXXXXX\\\\                 |
                       |   /XXXXXXXXX\\\\                    /XXXXXXXXX\\\\                 |
                       |   //XXXXXXX\\\\\\                    //XXXXXXX\\\\\\                 |
                       |  ///XXXXXXX\\\\\\\\                  ///XXXXXXX\\\\\\\\                |
                       |  ////XXXXX\\\\\\\\\\                  ////XXXXX\\\\\\\\\\                |
                       |  ////XXXXX\\\\\\\\\\\\                 ////XXXXX\\\\\\\\\\\\               |
                       | /////XXXXX\\\\\\\\\\\\                /////XXXXX\\\\\\\\\\\\               |
                       | //////XXX\\\\\\\\\\\\\\                //////XXX\\\\\\\\\\\\\\               |
                       |///////XXX\\\\\\\\\\\\\\\\              ///////XXX\\\\\\\\\\\\\\\\              |
                       |///////XXX\\\\\\\\\\\\\\\\              ///////XXX\\\\\\\\\\\\\\\\              |
                       |////////X\\\\\\\\\\\\\\\\\\\\             ////////X\\\\\\\\\\\\\\\\\\\\             |
                       |////////X\\\\\\\\\\\\\\\\\\\\            /////////X\\\\\\\\\\\\\\\\\\\\            /|
                       |//////// \\\\\\\\\\\\\\\\\\\\            ///////// \\\\\\\\\\\\\\\\\\\\            /|
                       |//////// \\\\\\\\\\\\\\\\\\\\\\          ////////// \\\\\\\\\\\\\\\\\\\\\\          //|
                       |//////// \\\\\\\\\\\\\\\\\\\\\\          ////////// \\\\\\\\\\\\\\\\\\\\\\          //|
                       |///////   \\\\\\\\\\\\\\\\\\\\          /////////   \\\\\\\\\\\\\\\\\\\\          //|
    Bridge (out)  150  |##########\\\\\\\\\\\\\\\\\\\\\\#####################\\\\\\\\\\\\\\\\\\\\\\###########|
                       :///////    \\\\\\\\\\\\\\\\\\\\        //////////    \\\\\\\\\\\\\\\\\\\\        ///:
                       ://////     \\\\\\\\\\\\\\\\\\\\\\       /////////     \\\\\\\\\\\\\\\\\\\\\\       ///:
                       ://////     \\\\\\\\\\\\\\\\\\\\\\      //////////     \\\\\\\\\\\\\\\\\\\\\\      ////:
                       ://///       \\\\\\\\\\\\\\\\\\\\      /////////       \\\\\\\\\\\\\\\\\\\\      ////:
                       ://///       \\\\\\\\\\\\\\\\\\\\\\    //////////       \\\\\\\\\\\\\\\\\\\\\\    /////:
                       ://///       \\\\\\\\\\\\\\\\\\\\\\    //////////       \\\\\\\\\\\\\\\\\\\\\\    /////:
    Bridge (in)   200  |////#######################/////////#######################/////|

    \\ outbound band   / inbound band   X both   . green   # red   : single lane

    The outbound band is 20.0 s wide, and passes Gate from 3.0 until 23.0.
      Pinched at the front by: Bridge
      Pinched at the back by:  Bridge

    The inbound band is 18.0 s wide, and passes Bridge from 49.0 until 7.0.
      Pinched at the front by: Bridge
      Pinched at the back by:  Bridge

    """
  with_tool(() => {
    expect run_command("in") == CommandResult { stdout: expected }
    expect run_command("", input: two_sites) == CommandResult { stdout: expected }
    expect run_command("-", input: two_sites) == CommandResult { stdout: expected }
  })
}

test "warns of a queue that could back into a lane, after the whole plan" with scenarios {
  input = """
    cycle: 80 s
    single-lane Bridge: length 110 m, speed 30 km/h, green 24 s, all-red 15 s
    road: length 20 m, speed 30 km/h
    single-lane Culvert: length 60 m, speed 30 km/h, green 28 s, all-red 10 s
    """
  stdout = """
    Cycle: 80 s. Times are in seconds on the clock that the signals share.

    Signal   Traffic   At (m)  Offset  Green  Green ends  Then all-red
    Bridge   outbound       0     0.0   24.0        24.0          17.0
    Bridge   inbound      110    41.0   24.0        65.0          15.0
    Culvert  outbound     130     2.5   28.0        30.5          10.0
    Culvert  inbound      190    40.5   28.0        68.5          14.0

                     m   0       20      40      60      0       20      40      60      s
    Bridge (out)     0  |\\\\\\\\\\\\....######################\\\\\\\\\\\\....######################|
                        : \\\\\\\\\\\\                  //////  \\\\\\\\\\\\                  ////// :
                        : \\\\\\\\\\\\                  //////  \\\\\\\\\\\\                  ////// :
                        : \\\\\\\\\\\\                  //////  \\\\\\\\\\\\                  ////// :
                        :  \\\\\\\\\\\\                //////    \\\\\\\\\\\\                //////  :
                        :  \\\\\\\\\\\\                //////    \\\\\\\\\\\\                //////  :
                        :  \\\\\\\\\\\\                //////    \\\\\\\\\\\\                //////  :
                        :   \\\\\\\\\\\\               /////      \\\\\\\\\\\\               /////   :
                        :   \\\\\\\\\\\\              //////      \\\\\\\\\\\\              //////   :
                        :   \\\\\\\\\\\\              //////      \\\\\\\\\\\\              //////   :
                        :    \\\\\\\\\\\\             /////        \\\\\\\\\\\\             /////    :
                        :    \\\\\\\\\\\\            //////        \\\\\\\\\\\\            //////    :
                        :    \\\\\\\\\\\\            //////        \\\\\\\\\\\\            //////    :
                        :     \\\\\\\\\\\\           /////          \\\\\\\\\\\\           /////     :
                        :     \\\\\\\\\\\\          //////          \\\\\\\\\\\\          //////     :
                        :     \\\\\\\\\\\\          //////          \\\\\\\\\\\\          //////     :
    Bridge (in)    110  |#################..../////#######################..../////######|
                        |      \\\\\\\\\\\\        //////            \\\\\\\\\\\\        //////      |
                        |      \\\\\\\\\\\\        //////            \\\\\\\\\\\\        //////      |
    Culvert (out)  130  |#......\\\\\\\\\\\\####################......\\\\\\\\\\\\###################|
                        :       \\\\\\\\\\\\      //////              \\\\\\\\\\\\      //////       :
                        :       \\\\\\\\\\\\      //////              \\\\\\\\\\\\      //////       :
                        :        \\\\\\\\\\\\     //////               \\\\\\\\\\\\     //////       :
                        :        \\\\\\\\\\\\    //////                \\\\\\\\\\\\    //////        :
                        :        \\\\\\\\\\\\    //////                \\\\\\\\\\\\    //////        :
                        :         \\\\\\\\\\\\   //////                 \\\\\\\\\\\\   //////        :
                        :         \\\\\\\\\\\\  //////                  \\\\\\\\\\\\  //////         :
                        :         \\\\\\\\\\\\  //////                  \\\\\\\\\\\\  //////         :
    Culvert (in)   190  |#################//////.....#####################//////.....####|

    \\ outbound band   / inbound band   X both   . green   # red   : single lane

    The outbound band is 14.9 s wide, and passes Bridge from 0.0 until 14.9.
      Pinched at the front by: Bridge
      Pinched at the back by:  Culvert

    The inbound band is 14.9 s wide, and passes Culvert from 40.5 until 55.4.
      Pinched at the front by: Culvert
      Pinched at the back by:  Bridge

    Warning: the outbound queue at Culvert could back into Bridge: it needs 72 m, and has 20 m.
    Warning: the inbound queue at Bridge could back into Culvert: it needs 84 m, and has 20 m.

    """
  with_tool(() => {
    expect run_command("", input: input) == CommandResult { stdout }
  })
}

// Returns what follows the chart and its legend.
fn ending_of(plan: CommandResult) -> Text {
  expect plan.exit_code == 0 and plan.stderr == ""
  plan.stdout.cut_text(": single lane\n\n").1 else panic("expected the chart's legend")
}

test "an exact fit in one direction leaves the warning in the other" with scenarios {
  input = """
    cycle: 80 s
    single-lane Bridge: length 110 m, speed 30 km/h, green 24 s, all-red 15 s
    road: length 72 m, speed 30 km/h
    single-lane Culvert: length 60 m, speed 30 km/h, green 28 s, all-red 10 s
    """
  ending = """
    The outbound band is 8.6 s wide, and passes Bridge from 0.0 until 8.6.
      Pinched at the front by: Bridge
      Pinched at the back by:  Culvert

    The inbound band is 8.6 s wide, and passes Culvert from 40.5 until 49.1.
      Pinched at the front by: Culvert
      Pinched at the back by:  Bridge

    Warning: the inbound queue at Bridge could back into Culvert: it needs 84 m, and has 72 m.

    """
  with_tool(() => { expect ending_of(run_command("", input: input)) == ending })
}

test "a road that holds both queues adds nothing, not even an empty line" with scenarios {
  input = """
    cycle: 80 s
    single-lane Bridge: length 110 m, speed 30 km/h, green 24 s, all-red 15 s
    road: length 84 m, speed 30 km/h
    single-lane Culvert: length 60 m, speed 30 km/h, green 28 s, all-red 10 s
    """
  ending = """
    The outbound band is 7.7 s wide, and passes Bridge from 16.3 until 24.0.
      Pinched at the front by: Culvert
      Pinched at the back by:  Bridge

    The inbound band is 7.7 s wide, and passes Culvert from 21.8 until 29.5.
      Pinched at the front by: Bridge
      Pinched at the back by:  Culvert

    """
  with_tool(() => { expect ending_of(run_command("", input: input)) == ending })
}

test "a part of a car counts as a whole one, in a queue at a plain signal too" with scenarios {
  input = """
    cycle: 80 s
    single-lane Bridge: length 110 m, speed 30 km/h, green 24.1/20 s, all-red 15 s
    road: length 77.9 m, speed 30 km/h
    signal Quarry Gate: green 60 s
    """
  ending = """
    The outbound band is 24.1 s wide, and passes Bridge from 0.0 until 24.1.
      Pinched at the front by: Bridge
      Pinched at the back by:  Bridge

    The inbound band is 19.9 s wide, and passes Quarry Gate from 32.8 until 52.7.
      Pinched at the front by: Bridge
      Pinched at the back by:  Bridge

    Warning: the outbound queue at Quarry Gate could back into Bridge: it needs 78 m, and has 77.9 m.

    """
  with_tool(() => { expect ending_of(run_command("", input: input)) == ending })
}

test "each direction is checked with its own green and its own road" with scenarios {
  input = """
    cycle: 90 s
    signal Mill Lane: green 70 s
    road: length 65.5 m, speed 20 mph
    single-lane Bridge: length 40 m, speed 30 km/h, green 30/21 s, all-red 8 s
    road: length 50 m, speed 20 mph
    signal School: green 70 s
    """
  ending = """
    The outbound band is 29.9 s wide, and passes Mill Lane from 30.5 until 60.4.
      Pinched at the front by: Bridge
      Pinched at the back by:  Bridge

    The inbound band is 20.9 s wide, and passes School from 81.8 until 12.7.
      Pinched at the front by: Bridge
      Pinched at the back by:  Bridge

    Warning: the outbound queue at School could back into Bridge: it needs 90 m, and has 50 m.
    Warning: the inbound queue at Mill Lane could back into Bridge: it needs 66 m, and has 65.5 m.

    """
  with_tool(() => {
    write_file("works.road", input)
    expect ending_of(run_command("works.road")) == ending
  })
}

test "warnings are in the order of the lanes, and outbound comes first" with scenarios {
  input = """
    cycle: 120 s
    single-lane West: length 30 m, speed 30 km/h, green 50 s, all-red 6 s
    road: length 40 m, speed 40 km/h
    single-lane Middle: length 30 m, speed 30 km/h, green 48/52 s, all-red 6 s
    road: length 30.5 m, speed 40 km/h
    single-lane East: length 30 m, speed 30 km/h, green 45 s, all-red 6 s
    """
  ending = """
    The outbound band is 40.4 s wide, and passes West from 0.0 until 40.4.
      Pinched at the front by: West
      Pinched at the back by:  East

    The inbound band is 40.4 s wide, and passes East from 60.0 until 100.4.
      Pinched at the front by: East
      Pinched at the back by:  West

    Warning: the outbound queue at Middle could back into West: it needs 150 m, and has 40 m.
    Warning: the outbound queue at East could back into Middle: it needs 144 m, and has 30.5 m.
    Warning: the inbound queue at West could back into Middle: it needs 156 m, and has 40 m.
    Warning: the inbound queue at Middle could back into East: it needs 138 m, and has 30.5 m.

    """
  with_tool(() => { expect ending_of(run_command("", input: input)) == ending })
}

test "cars that leave a plain signal get no warning" with scenarios {
  input = """
    cycle: 60 s
    signal A: green 30 s
    road: length 5 m, speed 30 km/h
    signal B: green 30 s
    """
  ending = """
    The outbound band is 29.4 s wide, and passes A from 0.0 until 29.4.
      Pinched at the front by: A
      Pinched at the back by:  B

    The inbound band is 29.4 s wide, and passes B from 0.0 until 29.4.
      Pinched at the front by: B
      Pinched at the back by:  A

    """
  with_tool(() => { expect ending_of(run_command("", input: input)) == ending })
}

// Returns all that's printed but the chart and its legend.
fn without_chart(plan: CommandResult) -> Text {
  (before, _) = plan.stdout.cut_text("  m   0 ")
  before.trim_end() + "\n\n" + ending_of(plan)
}

test "greens are fitted to a single cycle, which gets no list" with scenarios {
  input = """
    cycle: 90.5 s
    signal School: red 30/25.5 s
    road: length 400 m, speed 50 km/h
    single-lane Bridge: length 110 m, speed 30 km/h, green at least 20.5/10 s, all-red 15 s
    road: length 600 m, speed 50 km/h
    single-lane Culvert: length 60 m, speed 30 km/h, green 28 s, all-red 10 s
    """
  expected = """
    Cycle: 90.5 s. Times are in seconds on the clock that the signals share.

    Signal   Traffic   At (m)  Offset  Green  Green ends  Then all-red
    School   outbound       0     0.0   60.5        60.5
    School   inbound        0     0.0   65.0        65.0
    Bridge   outbound     400    32.8   41.5        74.3          15.0
    Bridge   inbound      510    89.3   19.0        17.8          15.0
    Culvert  outbound    1110    90.3   28.0        27.8          10.0
    Culvert  inbound     1170    37.8   28.0        65.8          24.5

    The outbound band is 28.0 s wide, and passes School from 5.1 until 33.1.
      Pinched at the front by: Culvert
      Pinched at the back by:  Culvert

    The inbound band is 19.0 s wide, and passes Culvert from 38.9 until 57.9.
      Pinched at the front by: Bridge
      Pinched at the back by:  Bridge

    """
  with_tool(() => {
    expect without_chart(run_command("", input: input)) == expected
  })
}

test "says so if there's no two-way band" with scenarios {
  input = """
    cycle: 60 s
    signal A: green 15 s
    road: length 150 m, speed 36 km/h
    signal B: green 15 s
    """
  stdout = """
    No two-way band: no safe offsets let cars through in both directions without stopping.
    Try another cycle, longer greens or other speeds.

    """
  with_tool(() => {
    expect run_command("", input: input) == CommandResult { exit_code: 1, stdout }
  })
}

test "a road with no two-way band gets no warnings" with scenarios {
  input = """
    cycle: 80 s
    single-lane Bridge: length 110 m, speed 30 km/h, green 10 s, all-red 30 s
    road: length 20 m, speed 30 km/h
    single-lane Culvert: length 60 m, speed 30 km/h, green 10 s, all-red 30 s
    """
  with_tool(() => {
    expect run_command("", input: input) == CommandResult { exit_code: 1, stdout: report.no_band }
  })
}

fn refusal(message: Str) -> CommandResult {
  CommandResult { exit_code: 2, stderr: "greenwave: {message}\n" }
}

test "bad input gets a message and no plan" with scenarios {
  with_tool(() => {
    expect run_command("x") == refusal("\"x\": no such file or folder")
    expect run_command("") == refusal("there's no signal or single-lane")
    expect run_command("", input: [0xff]) == refusal("the input isn't UTF-8 text")
    expect run_command("", input: two_sites.replace("all-red 6", "all-red 4.9")) == refusal(
      "line 4: the outbound all-red at Bridge has to be at least 5 s, "
        + "or the last car is still in the lane"
    )
  })
}

test "a wrong command line is bad input" with scenarios {
  with_tool(() => {
    expect run_command("in --fast") == refusal("unknown option --fast (see --help)")
  })
}

test "the help shows the format" with scenarios {
  with_tool(() => {
    expect run_command("--help").stdout.contains("single-lane Bridge: length")
  })
}

test "a reader that goes away ends the tool with 141" with scenarios {
  with_tool(() => {
    process = start_command("in")
    process.close_output()
    expect process.wait_for_exit(1m) == 141
  })
}
