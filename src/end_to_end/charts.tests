// The lines under the chart's legend. src/chart.tests checks the drawing itself.
import server/scenarios { CommandResult, run_command }
import /src/main { with_tool }

with scenarios

test "a green that the chart misses is given under the legend" {
  input = """
    cycle: 360 s
    single-lane Pass: length 1200 m, speed 30 km/h, green 34/10 s, all-red 150 s
    """
  ending = """
    Pass (in)   1200  |################################################################|

    \\ outbound band   / inbound band   X both   . green   # red   : single lane
    Too short to draw: the green at Pass (in), from 192.0 until 202.0.

    The outbound band is 34.0 s wide, and passes Pass from 0.0 until 34.0.
      Pinched at the front by: Pass
      Pinched at the back by:  Pass

    The inbound band is 10.0 s wide, and passes Pass from 192.0 until 202.0.
      Pinched at the front by: Pass
      Pinched at the back by:  Pass

    """
  with_tool(() => {
    plan = run_command("", input: input)
    expect plan.exit_code == 0 and plan.stdout.ends_with(ending)

    // It's no warning, and --csv has no chart.
    expect run_command("--csv", input: input).stderr == ""
  })
}

test "a red that the chart misses is given in the same way" {
  stdout = """
    Cycle: 120 s. Times are in seconds on the clock that the signals share.

    Signal  Traffic   At (m)  Offset  Green  Green ends  Then all-red
    Gate    outbound       0     0.0  118.0       118.0
    Gate    inbound        0     0.0  118.0       118.0

          m   0       30      60      90      0       30      60      90      s
    Gate  0  |XXXXXXXXXXXXXXXXXXXXXXXXXXXXXXXXXXXXXXXXXXXXXXXXXXXXXXXXXXXXXXXX|

    \\ outbound band   / inbound band   X both   . green   # red   : single lane
    Too short to draw: the red at Gate, from 118.0 until 0.0.

    The outbound band is 118.0 s wide, and passes Gate from 0.0 until 118.0.
      Pinched at the front by: Gate
      Pinched at the back by:  Gate

    The inbound band is 118.0 s wide, and passes Gate from 0.0 until 118.0.
      Pinched at the front by: Gate
      Pinched at the back by:  Gate

    """
  with_tool(() => {
    expect run_command("", input: "cycle: 120 s\nsignal Gate: red 2 s\n")
      == CommandResult { stdout }
  })
}
