// These tests run the real main on a simulated machine.
import server/scenarios { CommandResult, run_command, start_command }

const two_sites = """
  cycle: 60 s
  signal Gate: green 30 s
  road: length 150 m, speed 36 km/h
  single-lane Bridge: length 50 m, speed 36 km/h, green 20/18 s, all-red 6 s
  """

fn with_tool(scene: fn()) {
  scenarios.run(main, autostart: false, files: [("in", two_sites)], scene)
}

test "prints the plan for a file or for standard input" with scenarios {
  expected = """
    Cycle: 60 s. Times are in seconds on the clock that the signals share.

    Signal  Traffic   At (m)  Offset  Green  Green ends  Then all-red
    Gate    outbound       0     0.0   30.0        30.0
    Gate    inbound        0     0.0   30.0        30.0
    Bridge  outbound     150    18.0   20.0        38.0          11.0
    Bridge  inbound      200    49.0   18.0         7.0          11.0

                    m   0       15      30      45      0       15      30      45      s
    Gate            0  |..\\\\\\XXXXXXXX//.################..\\\\\\XXXXXXXX//.################|
                       |   \\\\XXXXXXXX//                    \\\\XXXXXXXX//                 |
                       |   \\\\XXXXXXXXX                     \\\\XXXXXXXXX                  |
                       |   \\XXXXXXXXXX                     \\XXXXXXXXXX                  |
                       |    XXXXXXXXX\\                      XXXXXXXXX\\                  |
                       |   /XXXXXXXXX\\\\                    /XXXXXXXXX\\\\                 |
                       |   /XXXXXXXXX\\\\                    /XXXXXXXXX\\\\                 |
                       |   //XXXXXXX\\\\\\                    //XXXXXXX\\\\\\                 |
                       |  ///XXXXXXX\\\\\\\\                  ///XXXXXXX\\\\\\\\                |
                       |  ////XXXXX\\\\\\\\\\                  ////XXXXX\\\\\\\\\\                |
                       |  ////XXXXX\\\\\\\\\\\\                 ////XXXXX\\\\\\\\\\\\               |
                       | /////XXXXX\\\\\\\\\\\\                /////XXXXX\\\\\\\\\\\\               |
                       | //////XXX\\\\\\\\\\\\\\                //////XXX\\\\\\\\\\\\\\               |
                       |///////XXX\\\\\\\\\\\\\\\\              ///////XXX\\\\\\\\\\\\\\\\              |
                       |///////XXX\\\\\\\\\\\\\\\\              ///////XXX\\\\\\\\\\\\\\\\              |
                       |////////X\\\\\\\\\\\\\\\\\\\\             ////////X\\\\\\\\\\\\\\\\\\\\             |
                       |////////X\\\\\\\\\\\\\\\\\\\\            /////////X\\\\\\\\\\\\\\\\\\\\            /|
                       |//////// \\\\\\\\\\\\\\\\\\\\            ///////// \\\\\\\\\\\\\\\\\\\\            /|
                       |//////// \\\\\\\\\\\\\\\\\\\\\\          ////////// \\\\\\\\\\\\\\\\\\\\\\          //|
                       |//////// \\\\\\\\\\\\\\\\\\\\\\          ////////// \\\\\\\\\\\\\\\\\\\\\\          //|
                       |///////   \\\\\\\\\\\\\\\\\\\\          /////////   \\\\\\\\\\\\\\\\\\\\          //|
    Bridge (out)  150  |##########\\\\\\\\\\\\\\\\\\\\\\#####################\\\\\\\\\\\\\\\\\\\\\\###########|
                       :///////    \\\\\\\\\\\\\\\\\\\\        //////////    \\\\\\\\\\\\\\\\\\\\        ///:
                       ://////     \\\\\\\\\\\\\\\\\\\\\\       /////////     \\\\\\\\\\\\\\\\\\\\\\       ///:
                       ://////     \\\\\\\\\\\\\\\\\\\\\\      //////////     \\\\\\\\\\\\\\\\\\\\\\      ////:
                       ://///       \\\\\\\\\\\\\\\\\\\\      /////////       \\\\\\\\\\\\\\\\\\\\      ////:
                       ://///       \\\\\\\\\\\\\\\\\\\\\\    //////////       \\\\\\\\\\\\\\\\\\\\\\    /////:
                       ://///       \\\\\\\\\\\\\\\\\\\\\\    //////////       \\\\\\\\\\\\\\\\\\\\\\    /////:
    Bridge (in)   200  |////#######################/////////#######################/////|

    \\ outbound band   / inbound band   X both   . green   # red   : single lane

    The outbound band is 20.0 s wide, and passes Gate from 3.0 until 23.0.
      Pinched at the front by: Bridge
      Pinched at the back by:  Bridge

    The inbound band is 18.0 s wide, and passes Bridge from 49.0 until 7.0.
      Pinched at the front by: Bridge
      Pinched at the back by:  Bridge

    """
  with_tool(() => {
    expect run_command("in") == CommandResult { stdout: expected }
    expect run_command("", input: two_sites) == CommandResult { stdout: expected }
    expect run_command("-", input: two_sites) == CommandResult { stdout: expected }
  })
}

test "warns of a queue that could back into a lane, after the whole plan" with scenarios {
  input = """
    cycle: 80 s
    single-lane Bridge: length 110 m, speed 30 km/h, green 24 s, all-red 15 s
    road: length 20 m, speed 30 km/h
    single-lane Culvert: length 60 m, speed 30 km/h, green 28 s, all-red 10 s
    """
  stdout = """
    Cycle: 80 s. Times are in seconds on the clock that the signals share.

    Signal   Traffic   At (m)  Offset  Green  Green ends  Then all-red
    Bridge   outbound       0     0.0   24.0        24.0          17.0
    Bridge   inbound      110    41.0   24.0        65.0          15.0
    Culvert  outbound     130     2.5   28.0        30.5          10.0
    Culvert  inbound      190    40.5   28.0        68.5          14.0

                     m   0       20      40      60      0       20      40      60      s
    Bridge (out)     0  |\\\\\\\\\\\\....######################\\\\\\\\\\\\....######################|
                        : \\\\\\\\\\\\                  //////  \\\\\\\\\\\\                  ////// :
                        : \\\\\\\\\\\\                  //////  \\\\\\\\\\\\                  ////// :
                        : \\\\\\\\\\\\                  //////  \\\\\\\\\\\\                  ////// :
                        :  \\\\\\\\\\\\                //////    \\\\\\\\\\\\                //////  :
                        :  \\\\\\\\\\\\                //////    \\\\\\\\\\\\                //////  :
                        :  \\\\\\\\\\\\                //////    \\\\\\\\\\\\                //////  :
                        :   \\\\\\\\\\\\               /////      \\\\\\\\\\\\               /////   :
                        :   \\\\\\\\\\\\              //////      \\\\\\\\\\\\              //////   :
                        :   \\\\\\\\\\\\              //////      \\\\\\\\\\\\              //////   :
                        :    \\\\\\\\\\\\             /////        \\\\\\\\\\\\             /////    :
                        :    \\\\\\\\\\\\            //////        \\\\\\\\\\\\            //////    :
                        :    \\\\\\\\\\\\            //////        \\\\\\\\\\\\            //////    :
                        :     \\\\\\\\\\\\           /////          \\\\\\\\\\\\           /////     :
                        :     \\\\\\\\\\\\          //////          \\\\\\\\\\\\          //////     :
                        :     \\\\\\\\\\\\          //////          \\\\\\\\\\\\          //////     :
    Bridge (in)    110  |#################..../////#######################..../////######|
                        |      \\\\\\\\\\\\        //////            \\\\\\\\\\\\        //////      |
                        |      \\\\\\\\\\\\        //////            \\\\\\\\\\\\        //////      |
    Culvert (out)  130  |#......\\\\\\\\\\\\####################......\\\\\\\\\\\\###################|
                        :       \\\\\\\\\\\\      //////              \\\\\\\\\\\\      //////       :
                        :       \\\\\\\\\\\\      //////              \\\\\\\\\\\\      //////       :
                        :        \\\\\\\\\\\\     //////               \\\\\\\\\\\\     //////       :
                        :        \\\\\\\\\\\\    //////                \\\\\\\\\\\\    //////        :
                        :        \\\\\\\\\\\\    //////                \\\\\\\\\\\\    //////        :
                        :         \\\\\\\\\\\\   //////                 \\\\\\\\\\\\   //////        :
                        :         \\\\\\\\\\\\  //////                  \\\\\\\\\\\\  //////         :
                        :         \\\\\\\\\\\\  //////                  \\\\\\\\\\\\  //////         :
    Culvert (in)   190  |#################//////.....#####################//////.....####|

    \\ outbound band   / inbound band   X both   . green   # red   : single lane

    The outbound band is 14.9 s wide, and passes Bridge from 0.0 until 14.9.
      Pinched at the front by: Bridge
      Pinched at the back by:  Culvert

    The inbound band is 14.9 s wide, and passes Culvert from 40.5 until 55.4.
      Pinched at the front by: Culvert
      Pinched at the back by:  Bridge

    Warning: the outbound queue at Culvert could back into Bridge: it needs 72 m, and has 20 m.
    Warning: the inbound queue at Bridge could back into Culvert: it needs 84 m, and has 20 m.

    """
  with_tool(() => {
    expect run_command("", input: input) == CommandResult { stdout }
  })
}

test "says so if there's no two-way band" with scenarios {
  input = """
    cycle: 60 s
    signal A: green 15 s
    road: length 150 m, speed 36 km/h
    signal B: green 15 s
    """
  stdout = """
    No two-way band: no safe offsets let cars through in both directions without stopping.
    Try another cycle, longer greens or other speeds.

    """
  with_tool(() => {
    expect run_command("", input: input) == CommandResult { exit_code: 1, stdout }
  })
}

fn refusal(message: Str) -> CommandResult {
  CommandResult { exit_code: 2, stderr: "greenwave: {message}\n" }
}

test "bad input gets a message and no plan" with scenarios {
  with_tool(() => {
    expect run_command("x") == refusal("\"x\": no such file or folder")
    expect run_command("") == refusal("there's no signal or single-lane")
    expect run_command("", input: [0xff]) == refusal("the input isn't UTF-8 text")
    expect run_command("", input: two_sites.replace("all-red 6", "all-red 4.9")) == refusal(
      "line 4: the outbound all-red at Bridge has to be at least 5 s, "
        + "or the last car is still in the lane"
    )
  })
}

test "a wrong command line is bad input" with scenarios {
  with_tool(() => {
    expect run_command("in --fast") == refusal("unknown option --fast (see --help)")
  })
}

test "the help shows the format" with scenarios {
  with_tool(() => {
    expect run_command("--help").stdout.contains("single-lane Bridge: length")
  })
}

test "a reader that goes away ends the tool with 141" with scenarios {
  with_tool(() => {
    process = start_command("in")
    process.close_output()
    expect process.wait_for_exit(1m) == 141
  })
}
