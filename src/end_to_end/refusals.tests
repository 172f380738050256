// Bad input, which gets a message and exit code 2.
import server/scenarios { run_command }
import /src/main { with_tool }
import ./answers { refusal }
import ./roads { gate_and_bridge }

with scenarios

test "bad input gets a message and no plan" {
  with_tool(() => {
    expect run_command("x") == refusal("\"x\": no such file or folder")
    expect run_command("") == refusal("there's no signal or single-lane")
    expect run_command("", input: [0xff]) == refusal("the input isn't UTF-8 text")
    expect run_command("", input: gate_and_bridge.replace("all-red 6", "all-red 4.9")) == refusal(
      "line 4: the outbound all-red at Bridge has to be at least 5 s, "
        + "or the last car is still in the lane"
    )
  })
}

test "a number in any other form is refused, even if it has a value in tenths" {
  length = """
    cycle: 80 s
    single-lane Pass: length 1.200 m, speed 50 km/h, green 24 s, all-red 15 s
    """
  speed = """
    cycle: 80 s
    signal A: green 30 s
    road: length 1400 m, speed 50/45.00 km/h
    signal B: green 30 s
    """
  step = "cycle: 60 to 120 s, step 1e1 s\nsignal A: red 30 s\n"
  rule = "has to be a number from 0.1 to 1000000, with at most one decimal place"
  with_tool(() => {
    expect run_command("", input: length) == refusal("line 2: length {rule}")
    expect run_command("--csv", input: speed) == refusal("line 3: speed {rule}")
    expect run_command("", input: step) == refusal("line 1: step {rule}")
    for green in ["30.00", ".5", "5.", "+30", "3e1"] {
      expect run_command("", input: "cycle: 80 s\nsignal A: green {green} s")
        == refusal("line 2: green {rule}")
    }
  })
}

test "a site that can't be planned is refused at its line" {
  short_all_red = """
    cycle: 80 s
    single-lane Bridge: length 110 m, speed 30 km/h, green 24 s, all-red 17/13.1 s
    """
  same_name = """
    cycle: 80 s
    signal Caf\u{e9}: green 30 s
    road: length 400 m, speed 50 km/h
    signal Cafe\u{301}: green 30 s
    """
  with_tool(() => {
    expect run_command("", input: short_all_red) == refusal(
      "line 2: the inbound all-red at Bridge has to be at least 13.2 s, "
        + "or the last car is still in the lane"
    )
    expect run_command("", input: same_name)
      == refusal("line 4: the name Cafe\u{301} is used twice")
    expect run_command("", input: "cycle: 80 s\nsignal Gate: green at least 30 s\n")
      == refusal("line 2: at least is only for the green of a single-lane")
  })
}

test "a refused range gets no list" {
  too_short = """
    cycle: 40 to 69 s
    signal Mill Lane: red 30 s
    road: length 520 m, speed 50 km/h
    single-lane Bridge: length 110 m, speed 30 km/h, green at least 20/16 s, all-red 15 s
    """
  too_many = "cycle: 60 to 160 s, step 0.1 s\nsignal Mill Lane: red 30 s"
  with_tool(() => {
    expect run_command("", input: too_short)
      == refusal("line 4: the greens and all-reds at Bridge need a cycle of at least 66 s")
    expect run_command("", input: too_many)
      == refusal("line 1: a range can't have more than 1,000 cycles")
    expect run_command("", input: "cycle: 120 to 60 s\nsignal Gate: red 30 s\n")
      == refusal("line 1: a range has to give its shorter cycle first")
  })
}

test "--csv refuses bad input in the same way" {
  input = """
    cycle: 60 s
    single-lane Bridge: length 110 m, speed 30 km/h, green 24/22 s, all-red 15 s
    """
  with_tool(() => {
    expect run_command("--csv", input: input)
      == refusal("line 2: the greens and all-reds at Bridge need a cycle of at least 76 s")
    expect run_command("--csv x") == refusal("\"x\": no such file or folder")
  })
}

test "a wrong command line is bad input" {
  with_tool(() => {
    expect run_command("in --fast") == refusal("unknown option --fast (see --help)")
  })
}
