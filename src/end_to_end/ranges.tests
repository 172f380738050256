// Fitted greens, and the choice of a cycle from a range.
import server/scenarios { CommandResult, run_command, write_file }
import /src/main { with_tool }
import ./answers { figures_of, queue_warnings_of, warnings_of }
import ./roads { lanes_and_depot, lanes_with_no_band, school_and_lanes, tight_valley_range }

with scenarios

test "greens are fitted to a single cycle, which gets no list" {
  expected = """
    Cycle: 90.5 s. Times are in seconds on the clock that the signals share.

    Signal   Traffic   At (m)  Offset  Green  Green ends  Then all-red
    School   outbound       0     0.0   60.5        60.5
    School   inbound        0     0.0   65.0        65.0
    Bridge   outbound     400    32.8   41.5        74.3          15.0
    Bridge   inbound      510    89.3   19.0        17.8          15.0
    Culvert  outbound    1110    90.3   28.0        27.8          10.0
    Culvert  inbound     1170    37.8   28.0        65.8          24.5

    The outbound band is 28.0 s wide, and passes School from 5.1 until 33.1.
      Pinched at the front by: Culvert
      Pinched at the back by:  Culvert

    The inbound band is 19.0 s wide, and passes Culvert from 38.9 until 57.9.
      Pinched at the front by: Bridge
      Pinched at the back by:  Bridge

    """
  with_tool(() => {
    expect figures_of(run_command("", input: school_and_lanes)) == expected
  })
}

test "fitting stops short of a new queue warning, and leaves one that was there" {
  expected = """
    Cycle 90 s: bands 14.5 and 14.5 s, share 16.1%.
    Cycle 100 s: bands 19.5 and 19.5 s, share 19.5%.
    Cycle 110 s: bands 20.0 and 25.5 s, share 20.6%. Chosen.
    Cycle 120 s: bands 20.0 and 25.5 s, share 18.9%.

    Cycle: 110 s. Times are in seconds on the clock that the signals share.

    Signal   Traffic   At (m)  Offset  Green  Green ends  Then all-red
    Bridge   outbound       0     0.0   20.0        20.0          15.0
    Bridge   inbound      110    35.0   60.0        95.0          15.0
    Culvert  outbound     175     2.8   40.0        42.8          10.0
    Culvert  inbound      235    52.8   25.5        78.3          34.5
    Depot    outbound     360     5.6   90.0        95.6
    Depot    inbound      360     5.6   90.0        95.6

    The outbound band is 20.0 s wide, and passes Bridge from 0.0 until 20.0.
      Pinched at the front by: Bridge
      Pinched at the back by:  Bridge

    The inbound band is 25.5 s wide, and passes Depot from 37.8 until 63.3.
      Pinched at the front by: Culvert
      Pinched at the back by:  Culvert

    """
  queues = """
    Warning: the inbound queue at Bridge could back into Culvert: it needs 78 m, and has 65 m.

    """
  with_tool(() => {
    plan = run_command("", input: lanes_and_depot)
    expect figures_of(plan) == expected
    expect queue_warnings_of(plan) == queues
  })
}

test "lists the cycles, and then prints the plan that typing in the chosen one gives" {
  typed_in = """
    cycle: 120 s
    signal Mill Lane: green 76 s
    road: length 520 m, speed 50 km/h
    single-lane Bridge: length 110 m, speed 30 km/h, green 50/40 s, all-red 15 s
    road: length 460 m, speed 50/45 km/h
    signal Quarry Gate: green 84 s
    road: length 510 m, speed 30 mph
    single-lane Culvert: length 60 m, speed 30 km/h, green 50 s, all-red 10 s
    """
  list = """
    Cycle 60 s: too short for Bridge.
    Cycle 65 s: too short for Bridge.
    Cycle 70 s: bands 5.3 and 5.3 s, share 7.5%.
    Cycle 75 s: bands 8.0 and 8.0 s, share 10.6%.
    Cycle 80 s: bands 12.9 and 12.8 s, share 16.0%.
    Cycle 85 s: bands 14.5 and 14.4 s, share 17.0%.
    Cycle 90 s: bands 16.0 and 15.9 s, share 17.7%.
    Cycle 95 s: bands 16.9 and 16.8 s, share 17.7%.
    Cycle 100 s: bands 18.6 and 18.5 s, share 18.5%.
    Cycle 105 s: bands 18.1 and 18.1 s, share 17.2%.
    Cycle 110 s: bands 15.6 and 15.6 s, share 14.1%.
    Cycle 115 s: bands 18.3 and 18.2 s, share 15.8%.
    Cycle 120 s: bands 24.3 and 24.2 s, share 20.2%. Chosen.


    """
  plan = """
    Cycle: 120 s. Times are in seconds on the clock that the signals share.

    Signal       Traffic   At (m)  Offset  Green  Green ends  Then all-red
    Mill Lane    outbound       0     0.0   76.0        76.0
    Mill Lane    inbound        0     0.0   76.0        76.0
    Bridge       outbound     520    38.9   50.0        88.9          15.0
    Bridge       inbound      630   103.9   40.0        23.9          15.0
    Quarry Gate  outbound    1090    54.2   84.0        18.2
    Quarry Gate  inbound     1090    54.2   84.0        18.2
    Culvert      outbound    1600    97.6   50.0        27.6          10.0
    Culvert      inbound     1660    37.6   50.0        87.6          10.0

    The outbound band is 24.3 s wide, and passes Mill Lane from 1.5 until 25.8.
      Pinched at the front by: Bridge
      Pinched at the back by:  Culvert

    The inbound band is 24.2 s wide, and passes Culvert from 37.6 until 61.8.
      Pinched at the front by: Culvert
      Pinched at the back by:  Bridge

    """
  with_tool(() => {
    write_file("valley.road", tight_valley_range("60 to 120 s"))
    answer = run_command("valley.road")
    expect figures_of(answer) == list + plan
    expect answer.stdout == list + run_command("", input: typed_in).stdout
  })
}

test "shares that print the same are still told apart" {
  input = tight_valley_range("85 to 97 s")
  expected = """
    Cycle 85 s: bands 14.5 and 14.4 s, share 17.0%.
    Cycle 90 s: bands 16.0 and 15.9 s, share 17.7%.
    Cycle 95 s: bands 16.9 and 16.8 s, share 17.7%. Chosen.

    Cycle: 95 s. Times are in seconds on the clock that the signals share.

    Signal       Traffic   At (m)  Offset  Green  Green ends  Then all-red
    Mill Lane    outbound       0     0.0   51.0        51.0
    Mill Lane    inbound        0     0.0   51.0        51.0
    Bridge       outbound     520    22.0   37.0        59.0          15.0
    Bridge       inbound      630    74.0   28.0         7.0          15.0
    Quarry Gate  outbound    1090    41.7   59.0         5.7
    Quarry Gate  inbound     1090    41.7   59.0         5.7
    Culvert      outbound    1600    25.0   38.0        63.0          10.0
    Culvert      inbound     1660    73.0   37.0        15.0          10.0

    The outbound band is 16.9 s wide, and passes Mill Lane from 0.0 until 16.9.
      Pinched at the front by: Mill Lane
      Pinched at the back by:  Quarry Gate

    The inbound band is 16.8 s wide, and passes Culvert from 91.5 until 13.3.
      Pinched at the front by: Quarry Gate
      Pinched at the back by:  Mill Lane

    """
  with_tool(() => { expect figures_of(run_command("", input: input)) == expected })
}

test "of two cycles with the same share, the shorter is chosen" {
  input = """
    cycle: 40 to 120 s, step 20 s
    signal West: red 40 s
    road: length 800 m, speed 36 km/h
    signal East: red 40 s
    """
  expected = """
    Cycle 40 s: too short for West.
    Cycle 60 s: bands 10.0 and 10.0 s, share 16.6%.
    Cycle 80 s: bands 40.0 and 40.0 s, share 50.0%. Chosen.
    Cycle 100 s: bands 40.0 and 40.0 s, share 40.0%.
    Cycle 120 s: bands 60.0 and 60.0 s, share 50.0%.

    Cycle: 80 s. Times are in seconds on the clock that the signals share.

    Signal  Traffic   At (m)  Offset  Green  Green ends  Then all-red
    West    outbound       0     0.0   40.0        40.0
    West    inbound        0     0.0   40.0        40.0
    East    outbound     800     0.0   40.0        40.0
    East    inbound      800     0.0   40.0        40.0

    The outbound band is 40.0 s wide, and passes West from 0.0 until 40.0.
      Pinched at the front by: West, East
      Pinched at the back by:  West, East

    The inbound band is 40.0 s wide, and passes East from 0.0 until 40.0.
      Pinched at the front by: West, East
      Pinched at the back by:  West, East

    """
  with_tool(() => {
    plan = run_command("", input: input)
    expect figures_of(plan) == expected and warnings_of(plan) == ""
  })
}

test "a range with no two-way band still gets its list" {
  input = lanes_with_no_band("75 to 85 s")
  stdout = """
    Cycle 75 s: too short for Bridge.
    Cycle 80 s: no two-way band.
    Cycle 85 s: no two-way band.

    No two-way band: no safe offsets let cars through in both directions without stopping.
    Try another cycle, longer greens or other speeds.

    """
  with_tool(() => {
    expect run_command("", input: input) == CommandResult { exit_code: 1, stdout }
  })
}

test "a range that holds only one cycle gets a list of one line" {
  stdout = """
    Cycle 80 s: bands 50.0 and 50.0 s, share 62.5%. Chosen.
    
    Cycle: 80 s. Times are in seconds on the clock that the signals share.
    
    Signal  Traffic   At (m)  Offset  Green  Green ends  Then all-red
    Gate    outbound       0     0.0   50.0        50.0
    Gate    inbound        0     0.0   50.0        50.0
    
          m   0       20      40      60      0       20      40      60      s
    Gate  0  |XXXXXXXXXXXXXXXXXXXX############XXXXXXXXXXXXXXXXXXXX############|
    
    \\ outbound band   / inbound band   X both   . green   # red   : single lane
    
    The outbound band is 50.0 s wide, and passes Gate from 0.0 until 50.0.
      Pinched at the front by: Gate
      Pinched at the back by:  Gate
    
    The inbound band is 50.0 s wide, and passes Gate from 0.0 until 50.0.
      Pinched at the front by: Gate
      Pinched at the back by:  Gate

    """
  with_tool(() => {
    expect run_command("", input: "cycle: 80 to 84 s\nsignal Gate: red 30 s\n")
      == CommandResult { stdout }
  })
}

test "the list writes a cycle's tenths as the heading does" {
  input = "cycle: 80.5 to 80.5 s\nsignal A: green 0.1/40 s"
  start = "Cycle 80.5 s: bands 0.1 and 40.0 s, share 24.9%. Chosen.\n\nCycle: 80.5 s. Times"
  with_tool(() => {
    expect run_command("", input: input).stdout.starts_with(start)
  })
}
