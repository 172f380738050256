// Charts of times that are very short or very long. src/chart.tests checks the drawing itself.
import server/scenarios { CommandResult, run_command }
import /src/main { with_tool }

with scenarios

test "a green that the chart misses is given under the legend" {
  input = """
    cycle: 360 s
    single-lane Pass: length 1200 m, speed 30 km/h, green 34/10 s, all-red 150 s
    """
  ending = """
    Pass (in)   1200  |################################################################|

    \\ outbound band   / inbound band   X both   . green   # red   : single lane
    Too short to draw: the green at Pass (in), from 192.0 until 202.0.

    The outbound band is 34.0 s wide, and passes Pass from 0.0 until 34.0.
      Pinched at the front by: Pass
      Pinched at the back by:  Pass

    The inbound band is 10.0 s wide, and passes Pass from 192.0 until 202.0.
      Pinched at the front by: Pass
      Pinched at the back by:  Pass

    """
  with_tool(() => {
    plan = run_command("", input: input)
    expect plan.exit_code == 0 and plan.stdout.ends_with(ending)

    // It's no warning, and --csv has no chart.
    expect run_command("--csv", input: input).stderr == ""
  })
}

test "a red that the chart misses is given in the same way" {
  stdout = """
    Cycle: 120 s. Times are in seconds on the clock that the signals share.

    Signal  Traffic   At (m)  Offset  Green  Green ends  Then all-red
    Gate    outbound       0     0.0  118.0       118.0
    Gate    inbound        0     0.0  118.0       118.0

          m   0       30      60      90      0       30      60      90      s
    Gate  0  |XXXXXXXXXXXXXXXXXXXXXXXXXXXXXXXXXXXXXXXXXXXXXXXXXXXXXXXXXXXXXXXX|

    \\ outbound band   / inbound band   X both   . green   # red   : single lane
    Too short to draw: the red at Gate, from 118.0 until 0.0.

    The outbound band is 118.0 s wide, and passes Gate from 0.0 until 118.0.
      Pinched at the front by: Gate
      Pinched at the back by:  Gate

    The inbound band is 118.0 s wide, and passes Gate from 0.0 until 118.0.
      Pinched at the front by: Gate
      Pinched at the back by:  Gate

    """
  with_tool(() => {
    expect run_command("", input: "cycle: 120 s\nsignal Gate: red 2 s\n")
      == CommandResult { stdout }
  })
}

test "a signal with two short reds gets a line for each, apart from the warnings" {
  input = """
    cycle: 300 to 360 s, step 60 s
    signal Gate: red 2/4.5 s
    road: length 5 m, speed 30 km/h
    single-lane Pass: length 1200 m, speed 30 km/h, green 8.5/1.5 s, all-red 144.5 s
    """
  stdout = """
    Cycle 300 s: bands 8.5 and 1.5 s, share 1.6%. Chosen.
    Cycle 360 s: bands 8.5 and 1.5 s, share 1.3%.

    Cycle: 300 s. Times are in seconds on the clock that the signals share.

    Signal  Traffic   At (m)  Offset  Green  Green ends  Then all-red
    Gate    outbound       0     0.0  298.0       298.0
    Gate    inbound        0     0.0  295.5       295.5
    Pass    outbound       5   146.0    8.5       154.5         145.0
    Pass    inbound     1205   299.5    1.5         1.0         145.0

                   m   0       75      150     225     0       75      150     225     s
    Gate (out)     0  |................\\...............................\\...............|
    Gate (in)      0  |................................................................|
                      |                X                               X               |
    Pass (out)     5  |################\\###############################\\###############|
                      :                 \\                               \\              :
                      :                 \\                               \\              :
                      :                  \\                               \\             :
                      :                  \\                               \\             :
                      :                   \\                               \\            :
                      :                   \\                               \\            :
                      :                    \\                               \\           :
                      :           /        \\                      /        \\           :
                      :                     \\                               \\          :
                      :                                                                :
                      :                      \\                               \\         :
                      :                       \\                               \\        :
                      :                       \\                               \\        :
                      :                        \\                               \\       :
                      :                        \\                               \\       :
                      :                         \\                               \\      :
                      :      /                  \\            /                  \\      :
                      :                          \\                               \\     :
                      :     /                               /                          :
                      :                           \\                               \\    :
                      :                                                                :
                      :                            \\                               \\   :
                      :                             \\                               \\  :
                      :                             \\                               \\  :
                      :                              \\                               \\ :
                      :                              \\                               \\ :
                      :                               \\                               \\:
    Pass (in)   1205  |/###############################/###############################|

    \\ outbound band   / inbound band   X both   . green   # red   : single lane
    Too short to draw: the red at Gate (out), from 298.0 until 0.0.
    Too short to draw: the red at Gate (in), from 295.5 until 0.0.

    The outbound band is 8.5 s wide, and passes Gate from 145.4 until 153.9.
      Pinched at the front by: Pass
      Pinched at the back by:  Pass

    The inbound band is 1.5 s wide, and passes Pass from 299.5 until 1.0.
      Pinched at the front by: Pass
      Pinched at the back by:  Pass

    Warning: the inbound queue at Gate could back into Pass: it needs 6 m, and has 5 m.
    Warning: the outbound all-red at Pass leaves too little for amber: it needs 147 s, and has 145 s.
    Warning: the inbound all-red at Pass leaves too little for amber: it needs 147 s, and has 145 s.
    Warning: the inbound band is only 1.5 s wide.

    """
  with_tool(() => {
    expect run_command("", input: input) == CommandResult { stdout }
  })
}

test "a cycle of over 100,000 s gets half as many labels" {
  input = """
    cycle: 200000 s
    signal A: green 90000 s
    road: length 1000000 m, speed 36 km/h
    signal B: green 70000 s
    """
  stdout = """
    Cycle: 200000 s. Times are in seconds on the clock that the signals share.

    Signal  Traffic    At (m)    Offset    Green  Green ends  Then all-red
    A       outbound        0       0.0  90000.0     90000.0
    A       inbound         0       0.0  90000.0     90000.0
    B       outbound  1000000  110000.0  70000.0    180000.0
    B       inbound   1000000  110000.0  70000.0    180000.0

             m   0               100000          0               100000          s
    A        0  |..XXXXXXXXXXX..#################..XXXXXXXXXXX..#################|
                |  /XXXXXXXXXX\\                    /XXXXXXXXXX\\                  |
                | //XXXXXXXXX\\\\                   //XXXXXXXXX\\\\                  |
                |////XXXXXXXX\\\\\\                 ////XXXXXXXX\\\\\\                 |
                |////XXXXXXX\\\\\\\\\\                ////XXXXXXX\\\\\\\\\\                |
                |/////XXXXX\\\\\\\\\\\\               //////XXXXX\\\\\\\\\\\\               /|
                |//////XXXX\\\\\\\\\\\\\\              ///////XXXX\\\\\\\\\\\\\\              /|
                |//////XXX\\\\\\\\\\\\\\\\             ////////XXX\\\\\\\\\\\\\\\\             //|
                |///////XX\\\\\\\\\\\\\\\\\\            /////////XX\\\\\\\\\\\\\\\\\\            //|
                |///////X\\\\\\\\\\\\\\\\\\\\           //////////X\\\\\\\\\\\\\\\\\\\\           ///|
                |////////\\\\\\\\\\\\\\\\\\\\\\         ////////////\\\\\\\\\\\\\\\\\\\\\\         ////|
                |/////// \\\\\\\\\\\\\\\\\\\\\\\\        /////////// \\\\\\\\\\\\\\\\\\\\\\\\        ////|
                |//////   \\\\\\\\\\\\\\\\\\\\\\       ///////////   \\\\\\\\\\\\\\\\\\\\\\       /////|
                |//////    \\\\\\\\\\\\\\\\\\\\\\      ///////////    \\\\\\\\\\\\\\\\\\\\\\      /////|
                |/////     \\\\\\\\\\\\\\\\\\\\\\     ///////////     \\\\\\\\\\\\\\\\\\\\\\     //////|
                |/////      \\\\\\\\\\\\\\\\\\\\\\    ///////////      \\\\\\\\\\\\\\\\\\\\\\    //////|
                |////       \\\\\\\\\\\\\\\\\\\\\\   ///////////       \\\\\\\\\\\\\\\\\\\\\\   ///////|
                |////        \\\\\\\\\\\\\\\\\\\\\\ ////////////        \\\\\\\\\\\\\\\\\\\\\\ ////////|
                |///         \\\\\\\\\\\\\\\\\\\\\\\\///////////         \\\\\\\\\\\\\\\\\\\\\\\\////////|
                |//           \\\\\\\\\\\\\\\\\\\\X//////////           \\\\\\\\\\\\\\\\\\\\X////////|
                |//            \\\\\\\\\\\\\\\\\\XX/////////            \\\\\\\\\\\\\\\\\\XX///////|
                |/             \\\\\\\\\\\\\\\\XXX////////             \\\\\\\\\\\\\\\\XXX///////|
                |/              \\\\\\\\\\\\\\XXXX///////              \\\\\\\\\\\\\\XXXX//////|
                |               \\\\\\\\\\\\XXXXX//////               \\\\\\\\\\\\XXXXX//////|
                |                \\\\\\\\XXXXXXX/////                \\\\\\\\XXXXXXX/////|
                |                \\\\\\\\XXXXXXXX///                 \\\\\\\\XXXXXXXX/// |
                |                 \\\\XXXXXXXXX//                   \\\\XXXXXXXXX//  |
                |                  \\XXXXXXXXXX/                    \\XXXXXXXXXX/  |
    B  1000000  |##################XXXXXXXXXXX#####################XXXXXXXXXXX###|

    \\ outbound band   / inbound band   X both   . green   # red   : single lane

    The outbound band is 70000.0 s wide, and passes A from 10000.0 until 80000.0.
      Pinched at the front by: B
      Pinched at the back by:  B

    The inbound band is 70000.0 s wide, and passes B from 110000.0 until 180000.0.
      Pinched at the front by: B
      Pinched at the back by:  B

    """
  with_tool(() => {
    expect run_command("", input: input) == CommandResult { stdout }
  })
}
