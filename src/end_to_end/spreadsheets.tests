// What --csv prints.
import server/scenarios { CommandResult, run_command, write_file }
import /src/main { with_tool }
import ./answers { no_band_lines, warnings_of }
import ./roads { odd_names, tight_valley, tight_valley_range, two_lanes, two_signals }

with scenarios

test "--csv prints just the table, and may come before the file" {
  road = tight_valley()
  stdout = """
    Signal,Traffic,At (m),Cycle,Offset,Green,Green ends,Then all-red
    Mill Lane,outbound,0,80,0.0,36.0,36.0,
    Mill Lane,inbound,0,80,0.0,36.0,36.0,
    Bridge,outbound,520,80,58.9,24.0,2.9,19.0
    Bridge,inbound,630,80,21.9,22.0,43.9,15.0
    Quarry Gate,outbound,1090,80,74.2,44.0,38.2,
    Quarry Gate,inbound,1090,80,74.2,44.0,38.2,
    Culvert,outbound,1600,80,57.5,28.0,5.5,14.0
    Culvert,inbound,1660,80,19.5,28.0,47.5,10.0

    """
  with_tool(() => {
    write_file("valley.road", road)
    stderr = warnings_of(run_command("valley.road"))
    expect run_command("--csv valley.road") == CommandResult { stdout, stderr }
  })
}

test "--csv gives the chosen cycle's rows and no list, and may follow the file" {
  road = tight_valley_range("60 to 110 s")
  stdout = """
    Signal,Traffic,At (m),Cycle,Offset,Green,Green ends,Then all-red
    Mill Lane,outbound,0,100,0.0,56.0,56.0,
    Mill Lane,inbound,0,100,0.0,56.0,56.0,
    Bridge,outbound,520,100,25.0,39.0,64.0,15.0
    Bridge,inbound,630,100,79.0,31.0,10.0,15.0
    Quarry Gate,outbound,1090,100,44.2,64.0,8.2,
    Quarry Gate,inbound,1090,100,44.2,64.0,8.2,
    Culvert,outbound,1600,100,27.5,40.0,67.5,10.0
    Culvert,inbound,1660,100,77.5,40.0,17.5,10.0

    """
  with_tool(() => {
    write_file("range.road", road)
    stderr = warnings_of(run_command("range.road"))
    expect run_command("range.road --csv") == CommandResult { stdout, stderr }
  })
}

test "--csv quotes a name that holds a comma or a double quote" {
  stdout = """
    Signal,Traffic,At (m),Cycle,Offset,Green,Green ends,Then all-red
    "Mill Lane, north",outbound,0,72.5,0.0,40.0,40.0,
    "Mill Lane, north",inbound,0,72.5,0.0,35.5,35.5,
    "The ""Plough""\",outbound,300.4,72.5,22.7,20.5,43.2,12.0
    "The ""Plough""\",inbound,380.9,72.5,55.2,20.0,2.7,20.0
    St Mary's Brücke,outbound,800.9,72.5,67.7,45.0,40.2,
    St Mary's Brücke,inbound,800.9,72.5,67.7,45.0,40.2,

    """
  with_tool(() => {
    stderr = warnings_of(run_command("", input: odd_names))
    expect run_command("--csv", input: odd_names) == CommandResult { stdout, stderr }
  })
}

test "--csv gives a lane's fitted greens" {
  input = """
    cycle: 60 s
    single-lane Ford: length 50 m, speed 30 km/h, green at least 10 s, all-red 10 s
    """
  stdout = """
    Signal,Traffic,At (m),Cycle,Offset,Green,Green ends,Then all-red
    Ford,outbound,0,60,0.0,20.0,20.0,10.0
    Ford,inbound,50,60,30.0,20.0,50.0,10.0

    """
  with_tool(() => {
    expect run_command("--csv", input: input) == CommandResult { stdout }
  })
}

test "--csv sends warnings to standard error" {
  input = two_lanes(gap: 20)
  stdout = """
    Signal,Traffic,At (m),Cycle,Offset,Green,Green ends,Then all-red
    Bridge,outbound,0,80,0.0,24.0,24.0,17.0
    Bridge,inbound,110,80,41.0,24.0,65.0,15.0
    Culvert,outbound,130,80,2.5,28.0,30.5,10.0
    Culvert,inbound,190,80,40.5,28.0,68.5,14.0

    """
  with_tool(() => {
    stderr = warnings_of(run_command("", input: input))
    expect not stderr.is_empty()
    expect run_command("--csv", input: input) == CommandResult { stdout, stderr }
  })
}

test "--csv says on standard error that there's no two-way band" {
  single = two_signals(green: "15")
  range = two_signals(green: "10", cycle: "50 to 70 s, step 10 s")
  expected = CommandResult { exit_code: 1, stderr: no_band_lines }
  with_tool(() => {
    expect run_command("--csv", input: single) == expected
    expect run_command("--csv", input: range) == expected
  })
}

test "--csv writes a name that looks like a formula as it was typed" {
  input = """
    cycle: 90 s
    signal =1+1: red 20 s
    road: length 60 m, speed 30 km/h
    single-lane Bridge: length 110 m, speed 30 km/h, green at least 24/12 s, all-red 17 s
    road: length 50 m, speed 30 km/h
    signal Depot: red 20 s
    """
  stdout = """
    Signal,Traffic,At (m),Cycle,Offset,Green,Green ends,Then all-red
    =1+1,outbound,0,90,0.0,70.0,70.0,
    =1+1,inbound,0,90,0.0,70.0,70.0,
    Bridge,outbound,60,90,37.9,24.0,61.9,23.0
    Bridge,inbound,170,90,84.9,20.0,14.9,23.0
    Depot,outbound,220,90,43.0,70.0,23.0,
    Depot,inbound,220,90,43.0,70.0,23.0,

    """
  stderr = """
    Warning: the outbound queue at Depot could back into Bridge: it needs 72 m, and has 50 m.

    """
  with_tool(() => {
    expect run_command("--csv", input: input) == CommandResult { stdout, stderr }
  })
}
