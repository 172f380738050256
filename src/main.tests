// These tests run the real main on a simulated machine, as do those in end_to_end/.
import server/scenarios { CommandResult, run_command, start_command }
import ./end_to_end/answers { no_band_lines, warnings_of }
import ./end_to_end/roads { gate_and_bridge, two_signals, valley, valley_range }

with scenarios

// Runs the scene on a machine that has the tool, and a road in the file "in".
pub fn with_tool(scene: fn()) {
  scenarios.run(main, autostart: false, files: [("in", gate_and_bridge)], scene)
}

test "prints the plan for a file or for standard input" {
  expected = """
    Cycle: 60 s. Times are in seconds on the clock that the signals share.

    Signal  Traffic   At (m)  Offset  Green  Green ends  Then all-red
    Gate    outbound       0     0.0   30.0        30.0
    Gate    inbound        0     0.0   30.0        30.0
    Bridge  outbound     150    18.0   20.0        38.0          11.0
    Bridge  inbound      200    49.0   18.0         7.0          11.0

                    m   0       15      30      45      0       15      30      45      s
    Gate            0  |..\\\\\\XXXXXXXX//.################..\\\\\\XXXXXXXX//.################|
                       |   \\\\XXXXXXXX//                    \\\\XXXXXXXX//                 |
                       |   \\\\XXXXXXXXX                     \\\\XXXXXXXXX                  |
                       |   \\XXXXXXXXXX                     \\XXXXXXXXXX                  |
                       |    XXXXXXXXX\\                      XXXXXXXXX\\                  |
                       |   /XXXXXXXXX\\\\                    /XXXXXXXXX\\\\                 |
                       |   /XXXXXXXXX\\\\                    /XXXXXXXXX\\\\                 |
                       |   //XXXXXXX\\\\\\                    //XXXXXXX\\\\\\                 |
                       |  ///XXXXXXX\\\\\\\\                  ///XXXXXXX\\\\\\\\                |
                       |  ////XXXXX\\\\\\\\\\                  ////XXXXX\\\\\\\\\\                |
                       |  ////XXXXX\\\\\\\\\\\\                 ////XXXXX\\\\\\\\\\\\               |
                       | /////XXXXX\\\\\\\\\\\\                /////XXXXX\\\\\\\\\\\\               |
                       | //////XXX\\\\\\\\\\\\\\                //////XXX\\\\\\\\\\\\\\               |
                       |///////XXX\\\\\\\\\\\\\\\\              ///////XXX\\\\\\\\\\\\\\\\              |
                       |///////XXX\\\\\\\\\\\\\\\\              ///////XXX\\\\\\\\\\\\\\\\              |
                       |////////X\\\\\\\\\\\\\\\\\\\\             ////////X\\\\\\\\\\\\\\\\\\\\             |
                       |////////X\\\\\\\\\\\\\\\\\\\\            /////////X\\\\\\\\\\\\\\\\\\\\            /|
                       |//////// \\\\\\\\\\\\\\\\\\\\            ///////// \\\\\\\\\\\\\\\\\\\\            /|
                       |//////// \\\\\\\\\\\\\\\\\\\\\\          ////////// \\\\\\\\\\\\\\\\\\\\\\          //|
                       |//////// \\\\\\\\\\\\\\\\\\\\\\          ////////// \\\\\\\\\\\\\\\\\\\\\\          //|
                       |///////   \\\\\\\\\\\\\\\\\\\\          /////////   \\\\\\\\\\\\\\\\\\\\          //|
    Bridge (out)  150  |##########\\\\\\\\\\\\\\\\\\\\\\#####################\\\\\\\\\\\\\\\\\\\\\\###########|
                       :///////    \\\\\\\\\\\\\\\\\\\\        //////////    \\\\\\\\\\\\\\\\\\\\        ///:
                       ://////     \\\\\\\\\\\\\\\\\\\\\\       /////////     \\\\\\\\\\\\\\\\\\\\\\       ///:
                       ://////     \\\\\\\\\\\\\\\\\\\\\\      //////////     \\\\\\\\\\\\\\\\\\\\\\      ////:
                       ://///       \\\\\\\\\\\\\\\\\\\\      /////////       \\\\\\\\\\\\\\\\\\\\      ////:
                       ://///       \\\\\\\\\\\\\\\\\\\\\\    //////////       \\\\\\\\\\\\\\\\\\\\\\    /////:
                       ://///       \\\\\\\\\\\\\\\\\\\\\\    //////////       \\\\\\\\\\\\\\\\\\\\\\    /////:
    Bridge (in)   200  |////#######################/////////#######################/////|

    \\ outbound band   / inbound band   X both   . green   # red   : single lane

    The outbound band is 20.0 s wide, and passes Gate from 3.0 until 23.0.
      Pinched at the front by: Bridge
      Pinched at the back by:  Bridge

    The inbound band is 18.0 s wide, and passes Bridge from 49.0 until 7.0.
      Pinched at the front by: Bridge
      Pinched at the back by:  Bridge

    """
  with_tool(() => {
    expect run_command("in") == CommandResult { stdout: expected }
    expect run_command("", input: gate_and_bridge) == CommandResult { stdout: expected }
    expect run_command("-", input: gate_and_bridge) == CommandResult { stdout: expected }
  })
}

test "reads a file from Windows, with comments, a leading zero and its fields in any order" {
  input = "\u{feff}# Phase 2\r\ncycle: 080 s\r\n\r\n"
    + "signal Mill Lane: green 40.5s  # by the school\r\n"
    + "road High Street: speed 30/25 mph, length 420 m\r\n"
    + "single-lane Bridge: all-red 14 s, green 24/20 s, speed 30 km/h, length 90 m\r\n"
  stdout = """
    Cycle: 80 s. Times are in seconds on the clock that the signals share.

    Signal     Traffic   At (m)  Offset  Green  Green ends  Then all-red
    Mill Lane  outbound       0     0.0   40.5        40.5
    Mill Lane  inbound        0     0.0   40.5        40.5
    Bridge     outbound     420    20.8   24.0        44.8          14.0
    Bridge     inbound      510    58.8   20.0        78.8          22.0

                    m   0       20      40      60      0       20      40      60      s
    Mill Lane       0  |\\\\\\\\\\\\.....//////###############\\\\\\\\\\\\.....//////###############|
                       | \\\\\\\\\\     /////                 \\\\\\\\\\     /////                |
                       |  \\\\\\\\\\   /////                   \\\\\\\\\\   /////                 |
                       |  \\\\\\\\\\  //////                   \\\\\\\\\\  //////                 |
                       |   \\\\\\\\\\ /////                     \\\\\\\\\\ /////                  |
                       |   \\\\\\\\\\X////                      \\\\\\\\\\X////                   |
                       |    \\\\\\XX////                       \\\\\\XX////                   |
                       |    \\\\\\XXX//                        \\\\\\XXX//                    |
                       |     \\XXXX/                          \\XXXX/                     |
                       |     XXXXXX                          XXXXXX                     |
                       |     /XXXX\\                          /XXXX\\                     |
                       |    //XXXX\\\\                        //XXXX\\\\                    |
                       |    ///XX\\\\\\                        ///XX\\\\\\                    |
                       |   /////\\\\\\\\\\                      /////\\\\\\\\\\                   |
                       |  //////\\\\\\\\\\                     //////\\\\\\\\\\                   |
                       |  /////  \\\\\\\\\\                    /////  \\\\\\\\\\                  |
                       | /////   \\\\\\\\\\\\                  /////   \\\\\\\\\\\\                 |
                       |//////    \\\\\\\\\\                 //////    \\\\\\\\\\                 |
                       |/////     \\\\\\\\\\\\                /////     \\\\\\\\\\\\                |
                       |////       \\\\\\\\\\               /////       \\\\\\\\\\               /|
                       |////       \\\\\\\\\\\\             //////       \\\\\\\\\\\\             //|
                       |///         \\\\\\\\\\             /////         \\\\\\\\\\             //|
                       |//          \\\\\\\\\\\\           /////          \\\\\\\\\\\\           ///|
    Bridge (out)  420  |#########....\\\\\\\\\\#######################....\\\\\\\\\\##############|
                       :/             \\\\\\\\\\        //////             \\\\\\\\\\        /////:
                       :               \\\\\\\\\\       /////               \\\\\\\\\\       /////:
                       :                \\\\\\\\\\     /////                 \\\\\\\\\\     ///// :
                       :                \\\\\\\\\\\\   /////                  \\\\\\\\\\\\   /////  :
    Bridge (in)   510  |########################/////...########################/////...|

    \\ outbound band   / inbound band   X both   . green   # red   : single lane

    The outbound band is 13.4 s wide, and passes Mill Lane from 0.0 until 13.4.
      Pinched at the front by: Mill Lane
      Pinched at the back by:  Bridge

    The inbound band is 13.3 s wide, and passes Bridge from 58.8 until 72.1.
      Pinched at the front by: Bridge
      Pinched at the back by:  Mill Lane

    """
  with_tool(() => {
    expect run_command("-", input: input) == CommandResult { stdout }
  })
}

test "says so if there's no two-way band" {
  input = two_signals(green: "15")
  with_tool(() => {
    expect run_command("", input: input) == CommandResult { exit_code: 1, stdout: no_band_lines }
  })
}

test "the help shows the format" {
  with_tool(() => {
    help = run_command("--help").stdout
    expect help.contains("single-lane Bridge: length")
    expect ["cycle: 60 to 120 s, step 2 s", "red 44 s", "green at least 20/16 s", "--csv"].all(
      form => help.contains(form)
    )
  })
}

test "the examples get no warning" {
  with_tool(() => {
    expect warnings_of(run_command("", input: valley())) == ""
    expect warnings_of(run_command("", input: valley_range())) == ""
  })
}

const readme: [u8] = embed "../README.md"

test "README.md shows the examples, and what the command prints for them" {
  with_tool(() => {
    list = run_command("", input: valley_range()).stdout.cut_text("\nCycle: ").0
    plan = run_command("", input: valley()).stdout
    rows = run_command("--csv", input: valley()).stdout
    for shown in [valley(), plan, rows, valley_range(), list] {
      expect readme.contains("```\n{shown}```\n")
    }
  })
}

test "a reader that goes away ends the tool with 141" {
  with_tool(() => {
    process = start_command(each("in", "in --csv"))
    process.close_output()
    expect process.wait_for_exit(1m) == 141
  })
}
