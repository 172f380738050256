// These tests run the real main on a simulated machine, as do those in end_to_end/.
import server/scenarios { CommandResult, run_command, start_command, write_file }
import ./end_to_end/answers { no_band_message, refusal, warnings_of }
import ./end_to_end/roads {
  gate_and_bridge, tight_valley, tight_valley_range, two_lanes, two_signals, valley, valley_range,
}

with scenarios

// Runs the scene on a machine that has the tool, and a road in the file "in".
pub fn with_tool(scene: fn()) {
  scenarios.run(main, autostart: false, files: [("in", gate_and_bridge)], scene)
}

test "prints the plan for a file or for standard input" {
  expected = """
    Cycle: 60 s. Times are in seconds on the clock that the signals share.

    Signal  Traffic   At (m)  Offset  Green  Green ends  Then all-red
    Gate    outbound       0     0.0   30.0        30.0
    Gate    inbound        0     0.0   30.0        30.0
    Bridge  outbound     150    18.0   20.0        38.0          11.0
    Bridge  inbound      200    49.0   18.0         7.0          11.0

                    m   0       15      30      45      0       15      30      45      s
    Gate            0  |..\\\\\\XXXXXXXX//.################..\\\\\\XXXXXXXX//.################|
                       |   \\\\XXXXXXXX//                    \\\\XXXXXXXX//                 |
                       |   \\\\XXXXXXXXX                     \\\\XXXXXXXXX                  |
                       |   \\XXXXXXXXXX                     \\XXXXXXXXXX                  |
                       |    XXXXXXXXX\\                      XXXXXXXXX\\                  |
                       |   /XXXXXXXXX\\\\                    /XXXXXXXXX\\\\                 |
                       |   /XXXXXXXXX\\\\                    /XXXXXXXXX\\\\                 |
                       |   //XXXXXXX\\\\\\                    //XXXXXXX\\\\\\                 |
                       |  ///XXXXXXX\\\\\\\\                  ///XXXXXXX\\\\\\\\                |
                       |  ////XXXXX\\\\\\\\\\                  ////XXXXX\\\\\\\\\\                |
                       |  ////XXXXX\\\\\\\\\\\\                 ////XXXXX\\\\\\\\\\\\               |
                       | /////XXXXX\\\\\\\\\\\\                /////XXXXX\\\\\\\\\\\\               |
                       | //////XXX\\\\\\\\\\\\\\                //////XXX\\\\\\\\\\\\\\               |
                       |///////XXX\\\\\\\\\\\\\\\\              ///////XXX\\\\\\\\\\\\\\\\              |
                       |///////XXX\\\\\\\\\\\\\\\\              ///////XXX\\\\\\\\\\\\\\\\              |
                       |////////X\\\\\\\\\\\\\\\\\\\\             ////////X\\\\\\\\\\\\\\\\\\\\             |
                       |////////X\\\\\\\\\\\\\\\\\\\\            /////////X\\\\\\\\\\\\\\\\\\\\            /|
                       |//////// \\\\\\\\\\\\\\\\\\\\            ///////// \\\\\\\\\\\\\\\\\\\\            /|
                       |//////// \\\\\\\\\\\\\\\\\\\\\\          ////////// \\\\\\\\\\\\\\\\\\\\\\          //|
                       |//////// \\\\\\\\\\\\\\\\\\\\\\          ////////// \\\\\\\\\\\\\\\\\\\\\\          //|
                       |///////   \\\\\\\\\\\\\\\\\\\\          /////////   \\\\\\\\\\\\\\\\\\\\          //|
    Bridge (out)  150  |##########\\\\\\\\\\\\\\\\\\\\\\#####################\\\\\\\\\\\\\\\\\\\\\\###########|
                       :///////    \\\\\\\\\\\\\\\\\\\\        //////////    \\\\\\\\\\\\\\\\\\\\        ///:
                       ://////     \\\\\\\\\\\\\\\\\\\\\\       /////////     \\\\\\\\\\\\\\\\\\\\\\       ///:
                       ://////     \\\\\\\\\\\\\\\\\\\\\\      //////////     \\\\\\\\\\\\\\\\\\\\\\      ////:
                       ://///       \\\\\\\\\\\\\\\\\\\\      /////////       \\\\\\\\\\\\\\\\\\\\      ////:
                       ://///       \\\\\\\\\\\\\\\\\\\\\\    //////////       \\\\\\\\\\\\\\\\\\\\\\    /////:
                       ://///       \\\\\\\\\\\\\\\\\\\\\\    //////////       \\\\\\\\\\\\\\\\\\\\\\    /////:
    Bridge (in)   200  |////#######################/////////#######################/////|

    \\ outbound band   / inbound band   X both   . green   # red   : single lane

    The outbound band is 20.0 s wide, and passes Gate from 3.0 until 23.0.
      Pinched at the front by: Bridge
      Pinched at the back by:  Bridge

    The inbound band is 18.0 s wide, and passes Bridge from 49.0 until 7.0.
      Pinched at the front by: Bridge
      Pinched at the back by:  Bridge

    """
  with_tool(() => {
    expect run_command("in") == CommandResult { stdout: expected }
    expect run_command("", input: gate_and_bridge) == CommandResult { stdout: expected }
    expect run_command("-", input: gate_and_bridge) == CommandResult { stdout: expected }
  })
}

test "says so if there's no two-way band" {
  input = two_signals(green: "15")
  with_tool(() => {
    expect run_command("", input: input) == CommandResult { exit_code: 1, stdout: no_band_message }
  })
}

test "bad input gets a message and no plan" {
  with_tool(() => {
    expect run_command("x") == refusal("\"x\": no such file or folder")
    expect run_command("") == refusal("there's no signal or single-lane")
    expect run_command("", input: [0xff]) == refusal("the input isn't UTF-8 text")
    expect run_command("", input: gate_and_bridge.replace("all-red 6", "all-red 4.9")) == refusal(
      "line 4: the outbound all-red at Bridge has to be at least 5 s, "
        + "or the last car is still in the lane"
    )
  })
}

test "a number in any other form is refused, even if it has a value in tenths" {
  length = """
    cycle: 80 s
    single-lane Pass: length 1.200 m, speed 50 km/h, green 24 s, all-red 15 s
    """
  speed = """
    cycle: 80 s
    signal A: green 30 s
    road: length 1400 m, speed 50/45.00 km/h
    signal B: green 30 s
    """
  step = "cycle: 60 to 120 s, step 1e1 s\nsignal A: red 30 s\n"
  rule = "has to be a number from 0.1 to 1000000, with at most one decimal place"
  with_tool(() => {
    expect run_command("", input: length) == refusal("line 2: length {rule}")
    expect run_command("--csv", input: speed) == refusal("line 3: speed {rule}")
    expect run_command("", input: step) == refusal("line 1: step {rule}")
    for green in ["30.00", ".5", "5.", "+30", "3e1"] {
      expect run_command("", input: "cycle: 80 s\nsignal A: green {green} s")
        == refusal("line 2: green {rule}")
    }
  })
}

test "a refused range gets no list" {
  too_short = """
    cycle: 40 to 69 s
    signal Mill Lane: red 30 s
    road: length 520 m, speed 50 km/h
    single-lane Bridge: length 110 m, speed 30 km/h, green at least 20/16 s, all-red 15 s
    """
  too_many = "cycle: 60 to 160 s, step 0.1 s\nsignal Mill Lane: red 30 s"
  with_tool(() => {
    expect run_command("", input: too_short)
      == refusal("line 4: the greens and all-reds at Bridge need a cycle of at least 66 s")
    expect run_command("", input: too_many)
      == refusal("line 1: a range can't have more than 1,000 cycles")
  })
}

test "--csv prints just the table, and may come before the file" {
  road = tight_valley()
  stdout = """
    Signal,Traffic,At (m),Cycle,Offset,Green,Green ends,Then all-red
    Mill Lane,outbound,0,80,0.0,36.0,36.0,
    Mill Lane,inbound,0,80,0.0,36.0,36.0,
    Bridge,outbound,520,80,58.9,24.0,2.9,19.0
    Bridge,inbound,630,80,21.9,22.0,43.9,15.0
    Quarry Gate,outbound,1090,80,74.2,44.0,38.2,
    Quarry Gate,inbound,1090,80,74.2,44.0,38.2,
    Culvert,outbound,1600,80,57.5,28.0,5.5,14.0
    Culvert,inbound,1660,80,19.5,28.0,47.5,10.0

    """
  stderr = """
    Warning: the inbound all-red at Bridge leaves too little for amber: it needs 16.2 s, and has 15 s.
    Warning: the inbound all-red at Culvert leaves too little for amber: it needs 10.2 s, and has 10 s.

    """
  with_tool(() => {
    write_file("valley.road", road)
    expect run_command("--csv valley.road") == CommandResult { stdout, stderr }
  })
}

test "--csv gives the chosen cycle's rows and no list, and may follow the file" {
  road = tight_valley_range("60 to 110 s")
  stdout = """
    Signal,Traffic,At (m),Cycle,Offset,Green,Green ends,Then all-red
    Mill Lane,outbound,0,100,0.0,56.0,56.0,
    Mill Lane,inbound,0,100,0.0,56.0,56.0,
    Bridge,outbound,520,100,25.0,39.0,64.0,15.0
    Bridge,inbound,630,100,79.0,31.0,10.0,15.0
    Quarry Gate,outbound,1090,100,44.2,64.0,8.2,
    Quarry Gate,inbound,1090,100,44.2,64.0,8.2,
    Culvert,outbound,1600,100,27.5,40.0,67.5,10.0
    Culvert,inbound,1660,100,77.5,40.0,17.5,10.0

    """
  stderr = """
    Warning: the outbound all-red at Bridge leaves too little for amber: it needs 16.2 s, and has 15 s.
    Warning: the inbound all-red at Bridge leaves too little for amber: it needs 16.2 s, and has 15 s.
    Warning: the outbound all-red at Culvert leaves too little for amber: it needs 10.2 s, and has 10 s.
    Warning: the inbound all-red at Culvert leaves too little for amber: it needs 10.2 s, and has 10 s.

    """
  with_tool(() => {
    write_file("range.road", road)
    expect run_command("range.road --csv") == CommandResult { stdout, stderr }
  })
}

test "--csv quotes a name that holds a comma or a double quote" {
  input = """
    cycle: 72.5 s
    signal Mill Lane, north: green 40/35.5 s
    road: length 300.4 m, speed 50 km/h
    single-lane The "Plough": length 80.5 m, speed 30 km/h, green 20.5/20 s, all-red 12 s
    road: length 420 m, speed 50 km/h
    signal St Mary's Brücke: green 45 s
    """
  stdout = """
    Signal,Traffic,At (m),Cycle,Offset,Green,Green ends,Then all-red
    "Mill Lane, north",outbound,0,72.5,0.0,40.0,40.0,
    "Mill Lane, north",inbound,0,72.5,0.0,35.5,35.5,
    "The ""Plough""\",outbound,300.4,72.5,22.7,20.5,43.2,12.0
    "The ""Plough""\",inbound,380.9,72.5,55.2,20.0,2.7,20.0
    St Mary's Brücke,outbound,800.9,72.5,67.7,45.0,40.2,
    St Mary's Brücke,inbound,800.9,72.5,67.7,45.0,40.2,

    """
  stderr = """
    Warning: the outbound all-red at The "Plough" leaves too little for amber: it needs 12.7 s, and has 12 s.

    """
  with_tool(() => {
    expect run_command("--csv", input: input) == CommandResult { stdout, stderr }
  })
}

test "--csv gives a lane's fitted greens" {
  input = """
    cycle: 60 s
    single-lane Ford: length 50 m, speed 30 km/h, green at least 10 s, all-red 10 s
    """
  stdout = """
    Signal,Traffic,At (m),Cycle,Offset,Green,Green ends,Then all-red
    Ford,outbound,0,60,0.0,20.0,20.0,10.0
    Ford,inbound,50,60,30.0,20.0,50.0,10.0

    """
  with_tool(() => {
    expect run_command("--csv", input: input) == CommandResult { stdout }
  })
}

test "--csv sends warnings to standard error" {
  input = two_lanes(gap: 20)
  stdout = """
    Signal,Traffic,At (m),Cycle,Offset,Green,Green ends,Then all-red
    Bridge,outbound,0,80,0.0,24.0,24.0,17.0
    Bridge,inbound,110,80,41.0,24.0,65.0,15.0
    Culvert,outbound,130,80,2.5,28.0,30.5,10.0
    Culvert,inbound,190,80,40.5,28.0,68.5,14.0

    """
  stderr = """
    Warning: the outbound queue at Culvert could back into Bridge: it needs 72 m, and has 20 m.
    Warning: the inbound queue at Bridge could back into Culvert: it needs 84 m, and has 20 m.
    Warning: the inbound all-red at Bridge leaves too little for amber: it needs 16.2 s, and has 15 s.
    Warning: the outbound all-red at Culvert leaves too little for amber: it needs 10.2 s, and has 10 s.

    """
  with_tool(() => {
    expect run_command("--csv", input: input) == CommandResult { stdout, stderr }
  })
}

test "--csv says on standard error that there's no two-way band" {
  single = two_signals(green: "15")
  range = two_signals(green: "10", cycle: "50 to 70 s, step 10 s")
  expected = CommandResult { exit_code: 1, stderr: no_band_message }
  with_tool(() => {
    expect run_command("--csv", input: single) == expected
    expect run_command("--csv", input: range) == expected
  })
}

test "--csv refuses bad input in the same way" {
  input = """
    cycle: 60 s
    single-lane Bridge: length 110 m, speed 30 km/h, green 24/22 s, all-red 15 s
    """
  with_tool(() => {
    expect run_command("--csv", input: input)
      == refusal("line 2: the greens and all-reds at Bridge need a cycle of at least 76 s")
    expect run_command("--csv x") == refusal("\"x\": no such file or folder")
  })
}

test "a wrong command line is bad input" {
  with_tool(() => {
    expect run_command("in --fast") == refusal("unknown option --fast (see --help)")
  })
}

test "the help shows the format" {
  with_tool(() => {
    help = run_command("--help").stdout
    expect help.contains("single-lane Bridge: length")
    expect ["cycle: 60 to 120 s, step 2 s", "red 44 s", "green at least 20/16 s", "--csv"].all(
      form => help.contains(form)
    )
  })
}

test "the examples get no warning" {
  with_tool(() => {
    expect warnings_of(run_command("", input: valley())) == ""
    expect warnings_of(run_command("", input: valley_range())) == ""
  })
}

test "a reader that goes away ends the tool with 141" {
  with_tool(() => {
    process = start_command(each("in", "in --csv"))
    process.close_output()
    expect process.wait_for_exit(1m) == 141
  })
}
