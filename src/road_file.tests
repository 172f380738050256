import tasks
import ./helpers { written }

const sample = """
  # Phase 2
  cycle: 80 s

  signal Mill Lane: green 40.5s  # by the school
  road High Street: speed 30/25 mph, length 420 m
  single-lane Bridge: length 90 m, speed 30 km/h, green 24/20 s, all-red 14 s
  """

test "reads every kind of line" {
  found = parse(sample)
  link = Stretch {
    length: 4200,
    speed: Both { outbound: 300, inbound: 250 },
    unit: :miles_per_hour,
  }

  lane = Lane {
    stretch: Stretch {
      length: 900,
      speed: Both { outbound: 300, inbound: 300 },
      unit: :kilometers_per_hour,
    },
    all_red: Both { outbound: 140, inbound: 140 },
  }

  expect found.cycles == :single(800) and found.links == [link]
  expect found.sites == [
    StatedSite { name: "Mill Lane", timing: :green, times: Both { outbound: 405, inbound: 405 } },
    StatedSite {
      name: "Bridge",
      timing: :green,
      times: Both { outbound: 240, inbound: 200 },
      lane,
    },
  ]
}

fn written_pair(both: Both<Tenths>) -> Text { "{written(both.outbound)}/{written(both.inbound)}" }

fn written_stretch(stretch: Stretch) -> Text {
  unit = if stretch.unit is :miles_per_hour { "mph" } else { "km/h" }
  "length {written(stretch.length)} m, speed {written_pair(stretch.speed)} {unit}"
}

// These ranges make every lane workable on the longest cycle. The links can be anything.
type Short = Int where 1 <= it <= 10_000
type Long = Int where 360_000 <= it <= 4_000_000
data Works { length: Short, speed: Both<Tenths>, unit: SpeedUnit, all_red: [Long; 2], grows: Bool }
data Next { link: Stretch, green: [Short; 2], works: Works?, gives_red: Bool }

test "every number ends up where the planner put it" (rest: List<Next>) {
  var text = "cycle: 1000000 s\nsignal Start: green 0.1/999999.9 s\n"
  var sites: List<StatedSite> = [
    StatedSite { name: "Start", timing: :green, times: Both { outbound: 1, inbound: 9_999_999 } },
  ]
  for at, next in rest {
    var site = StatedSite {
      name: "No. {at}",
      timing: :green,
      times: Both { outbound: next.green[0], inbound: next.green[1] },
    }

    text += "road: {written_stretch(next.link)}\n"
    var green = "green {written_pair(site.times)} s"
    if next.works is some(works) {
      lane = Lane {
        stretch: Stretch { length: works.length, speed: works.speed, unit: works.unit },
        all_red: Both { outbound: works.all_red[0], inbound: works.all_red[1] },
      }

      site.lane = lane
      if works.grows {
        site.timing = :green_at_least
        green = "green at least {written_pair(site.times)} s"
      }

      all_red = "all-red {written_pair(lane.all_red)} s"
      text += "single-lane {site.name}: {written_stretch(lane.stretch)}, {green}, {all_red}\n"
    } else if next.gives_red {
      site.timing = :red
      text += "signal {site.name}: red {written_pair(site.times)} s\n"
    } else {
      text += "signal {site.name}: {green}\n"
    }

    sites.push(site)
  }

  found = parse(text)
  expect found.cycles == :single(10_000_000) and found.sites == sites
  expect found.links == rest.map(next => next.link)
}

// Each star is a place where a number stands. The file is good with 30 in all of them.
const starred = """
  cycle: * to 999 s, step * s
  signal A: green */* s
  road: length * m, speed */* km/h
  single-lane B: length * m, speed */* mph, green at least */* s, all-red */* s
  road: length 9 m, speed * mph
  signal C: red * s
  """

// Returns what's read with this spelling in one place, or none if the file is refused.
fn read_with(template: Str, place: Int, spelling: Str) -> Scheme? {
  var text = ""
  for at, piece in template.split('*').list() {
    text += (if at == 0 { "" } else if at == place + 1 { spelling } else { "30" }) + piece
  }

  parse(text) catch _ { none }
}

test "a number is read as it's written, or refused, wherever it stands" {
  template = each(starred, "cycle: * s\nsignal A: red 1 s", "cycle: 1 to * s\nsignal A: red 1 s")
  whole = each("", "30", "030", "3_0", "3 0", "3,0", "0x1e", "\u{ff13}\u{ff10}")
  rest = each("", ".0", ".5", ".", ".00", ".50", ".500", ",5", ". 5", ".5.", "e0", ".5e1", "E-1")
  for place in 0..template.count("*") {
    found = read_with(template, place, whole + rest)
    if ["30", "030"].has(whole) and ["", ".0", ".5"].has(rest) {
      expect found is not none and found == read_with(template, place, "30" + rest)
      expect (found == read_with(template, place, "30")) == (rest != ".5")
    } else {
      expect found is none
    }

    for sign in ["+", "-"] {
      expect read_with(template, place, sign + whole + rest) is none
    }
  }
}

test "reads a file that was saved on Windows" {
  expect parse("\u{feff}" + sample.replace("\n", "\r\n")) == parse(sample)
}

fn complaint(text: Str) -> Text {
  _ = parse(text) catch mistake {
    return if mistake.line is some(line) { "{line}: {mistake.message}" } else { mistake.message }
  }

  "accepted"
}

fn complaint_after_edit(from: Str, to: Str) -> Text { complaint(sample.replace(from, to)) }

test "a stray line break doesn't let a comment swallow the sites after it" {
  text = "cycle: 60 s\nsignal A: green 20 s  # west end\r"
    + "road: length 150 m, speed 36 km/h\rsignal B: green 5 s\n"
  expect complaint(text) == "2: there's a line break here that isn't LF or CR LF, so retype it"
}

// All that Unicode counts as the end of a line, and the endings that a bad conversion leaves.
table Ending          | text: Str  | has_line_feed: Bool {
  unix                | "\n"       | true
  windows             | "\r\n"     | true
  converted_twice     | "\r\r\n"   | true
  backward            | "\n\r"     | true
  carriage_return     | "\r"       | false
  vertical_tab        | "\u{b}"    | false
  form_feed           | "\u{c}"    | false
  next_line           | "\u{85}"   | false
  line_separator      | "\u{2028}" | false
  paragraph_separator | "\u{2029}" | false
}

test "no line is lost, however the lines end" (endings: [Ending; 6], has_comment: [Bool; 6]) {
  lines = [
    "cycle: 60 s",
    "signal A: green 20 s",
    "road: length 150 m, speed 36 km/h",
    "signal B: green 25 s",
    "road: length 250 m, speed 36 km/h",
    "signal C: green 30 s",
  ]

  var text = ""
  for at, line in lines {
    text += line + (if has_comment[at] { " # a\tnote" } else { "" }) + endings[at].text
  }

  found = parse(text) catch _ {
    expect not endings.all(ending => ending.has_line_feed)
    return
  }

  expect found == parse(lines.join("\n"))
}

test "names the line that's out of order" {
  expect complaint("") == "there's no signal or single-lane"
  expect complaint("signal A: green 9 s") == "1: the cycle has to come first, as in cycle: 80 s"
  expect complaint("{sample}\ncycle: 9 s") == "7: the cycle is given twice"
  expect complaint("{sample}\nsignal A: green 9 s") == "7: expected a road before A"
  expect complaint("{sample}\nroad: length 9 m, speed 9 mph")
    == "the last road doesn't lead to a signal or a single-lane"
  expect complaint_after_edit("signal Mill", "#")
    == "5: a road has to follow a signal or a single-lane"
  expect complaint_after_edit("420 m", "420 m\nroad: length 9 m, speed 9 mph")
    == "6: a road has to follow a signal or a single-lane"
}

test "says what's wrong within a line" {
  expect complaint_after_edit("signal", "light")
    == "4: expected cycle:, road:, signal NAME: or single-lane NAME:"
  expect complaint_after_edit("Mill Lane", "") == "4: expected a name before the colon"
  expect complaint_after_edit("Mill Lane", "Bridge") == "6: the name Bridge is used twice"
  expect complaint_after_edit("Mill Lane", "a\u{1b}[2J")
    == "4: a name can't hold a tab or another control character"
  expect complaint_after_edit("speed 30/25", "limit 30")
    == "5: after a colon, and between commas, expected: length, speed"
  expect complaint_after_edit(", all-red 14 s", "") == "6: all-red is missing"
  expect complaint_after_edit("all-red", "green") == "6: green is given twice"
  expect complaint_after_edit(" mph", "") == "5: speed has to end with its unit, km/h or mph"
  expect complaint_after_edit("420 m", "420 ft") == "5: length has to end with its unit, m"
  expect complaint_after_edit("420 m", each("0 m", "4 km", "4.25 m", "4/5 m"))
    == "5: length has to be a number from 0.1 to 1000000, with at most one decimal place"
}

test "a name is the same however its accents were typed" {
  text = sample.replace("Mill Lane", "Caf\u{e9}")
  expect complaint(text.replace("Bridge", "Cafe\u{301}")) == "6: the name Cafe\u{301} is used twice"
  expect complaint(text.replace("Bridge", each("Cafe", "caf\u{e9}"))) == "accepted"
}

test "says why a site can't work" {
  expect complaint_after_edit("40.5", "80")
    == "4: the green at Mill Lane has to be shorter than the cycle"
  expect complaint_after_edit("14 s", "14/10.7 s")
    == "6: the inbound all-red at Bridge has to be at least 10.8 s, "
      + "or the last car is still in the lane"
  expect complaint_after_edit("24/20", "30/22.5")
    == "6: the greens and all-reds at Bridge need a cycle of at least 80.5 s"
}

test "only a plain signal gives a red, in place of its green" {
  expect complaint_after_edit("green 40.5s", "red 79.9 s") == "accepted"
  expect complaint_after_edit("green 40.5s", each("red 80 s", "red 30/80 s", "red 90/30 s"))
    == "4: the red at Mill Lane has to be shorter than the cycle"
  expect complaint_after_edit("green 40.5s", each("green 40 s, red 40 s", "red 9 s, green 9 s"))
    == "4: a signal can give green or red, but not both"
  expect complaint_after_edit("green 24/20", each("red 24", "green 24 s, red 20"))
    == "6: after a colon, and between commas, expected: length, speed, green, all-red"
}

test "only a lane's green can be at least so long" {
  expect complaint_after_edit("green 24", each("green at least 24", "green  at \t least  24"))
    == "accepted"
  expect complaint_after_edit("green 40.5", each("green at least 40", "red at least 40"))
    == "4: at least is only for the green of a single-lane"
  expect complaint_after_edit("green 24", each("green at 24", "green at least 24/at least"))
    == "6: green has to be a number from 0.1 to 1000000, with at most one decimal place"
  expect complaint_after_edit("all-red", "all-red at least")
    == "6: all-red has to be a number from 0.1 to 1000000, with at most one decimal place"
  expect complaint_after_edit("24/20", "at least 30/22.5")
    == "6: the greens and all-reds at Bridge need a cycle of at least 80.5 s"
}

fn cycles_in(text: Str) -> Cycles { parse(sample.replace("80 s", text)).cycles }

test "reads a range of cycles, whose step is 5 s unless it's given" {
  expect cycles_in(each("60 to 120 s", "60  to 120s")) == :range(Steps(600, 1200, 50))
  expect cycles_in(each("60.5 to 120 s, step 0.2 s", "60.5 to 120 s ,step 0.2s"))
    == :range(Steps(605, 1200, 2))
  expect cycles_in("80 to 80 s") == :range(Steps(800, 800, 50))
}

test "says what's wrong with a range" {
  expect complaint_after_edit("80 s", "120 to 60 s")
    == "2: a range has to give its shorter cycle first"
  expect complaint_after_edit("80 s", "60 to 160 s, step 0.1 s")
    == "2: a range can't have more than 1,000 cycles"
  expect complaint_after_edit("80 s", "80 s, step 5 s")
    == "2: a step needs a range, as in cycle: 60 to 120 s, step 2 s"
  expect complaint_after_edit("80 s", each("0 to 80 s", "to 80 s", "6 to 7 to 80 s", "1,000 s"))
    == "2: cycle has to be a number from 0.1 to 1000000, with at most one decimal place"
  expect complaint_after_edit("80 s", each("60 to 80 s, step 0 s", "60 to 80 s, step 2/3 s"))
    == "2: step has to be a number from 0.1 to 1000000, with at most one decimal place"
  expect complaint_after_edit("80 s", "60 to 80 s, step 2") == "2: step has to end with its unit, s"
  expect complaint_after_edit("80 s", "60 to 80 s, by 2 s")
    == "2: after a colon, and between commas, expected: step"
  expect complaint_after_edit("80 s", "60 s to 80 s")
    == "2: a range has its unit only at the end, as in cycle: 60 to 120 s"
}

test "a site is refused just as it is for the longest cycle that's tried" {
  expect complaint_after_edit("80 s", "2 to 72 s") == "accepted"
  expect complaint_after_edit("80 s", each("70 s", "40 to 74.9 s"))
    == "6: the greens and all-reds at Bridge need a cycle of at least 72 s"
  expect complaint_after_edit("80 s", each("40 s", "20 to 44 s"))
    == "4: the green at Mill Lane has to be shorter than the cycle"
  expect complaint(sample.replace("80 s", "60 to 120 s").replace("14 s", "14/10.7 s"))
    == complaint_after_edit("14 s", "14/10.7 s")
}

// No test could build a road this long. The claims on Scheme.extend say when one is refused.
expect explain(:too_many_sites, "A") == "a road can't have more than 1,000,000,000 sites"

test "damaged input is read or refused, and never hangs" (position: u16, new_byte: u8?) {
  var input = copy sample.bytes
  index = Int(position) % input.size
  if new_byte is some(byte) { input[index] = byte } else { input.truncate(index) }
  _ = tasks.isolated(
    limits: tasks.Limits { cpu: :total(1s), memory: 1 << 28 },
    () => complaint(input.utf8_lossy()).size,
  )
}
