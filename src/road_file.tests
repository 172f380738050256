import tasks

const sample = """
  # Phase 2
  cycle: 80 s

  signal Mill Lane: green 40.5s  # by the school
  road High Street: speed 30/25 mph, length 420 m
  single-lane Bridge: length 90 m, speed 30 km/h, green 24/20 s, all-red 14 s
  """

test "reads every kind of line" {
  found = parse(sample)
  link = Stretch {
    length: 4200,
    speed: Both { outbound: 300, inbound: 250 },
    unit: :miles_per_hour,
  }

  lane = Lane {
    stretch: Stretch {
      length: 900,
      speed: Both { outbound: 300, inbound: 300 },
      unit: :kilometers_per_hour,
    },
    all_red: Both { outbound: 140, inbound: 140 },
  }

  expect found.cycle == 800 and found.links == [link]
  expect found.sites == [
    Site { name: "Mill Lane", green: Both { outbound: 405, inbound: 405 } },
    Site { name: "Bridge", green: Both { outbound: 240, inbound: 200 }, lane },
  ]
}

test "reads a file that was saved on Windows" {
  expect parse("\u{feff}" + sample.replace("\n", "\r\n")) == parse(sample)
}

fn complaint(text: Str) -> Text {
  _ = parse(text) catch mistake {
    return if mistake.line is some(line) { "{line}: {mistake.message}" } else { mistake.message }
  }

  "accepted"
}

fn complaint_after_edit(from: Str, to: Str) -> Text { complaint(sample.replace(from, to)) }

test "names the line that's out of order" {
  expect complaint("") == "there's no signal or single-lane"
  expect complaint("signal A: green 9 s") == "1: the cycle has to come first, as in cycle: 80 s"
  expect complaint("{sample}\ncycle: 9 s") == "7: the cycle is given twice"
  expect complaint("{sample}\nsignal A: green 9 s") == "7: expected a road before A"
  expect complaint("{sample}\nroad: length 9 m, speed 9 mph")
    == "the last road doesn't lead to a signal or a single-lane"
  expect complaint_after_edit("signal Mill", "#")
    == "5: a road has to follow a signal or a single-lane"
  expect complaint_after_edit("420 m", "420 m\nroad: length 9 m, speed 9 mph")
    == "6: a road has to follow a signal or a single-lane"
}

test "says what's wrong within a line" {
  expect complaint_after_edit("signal", "light")
    == "4: expected cycle:, road:, signal NAME: or single-lane NAME:"
  expect complaint_after_edit("Mill Lane", "") == "4: expected a name before the colon"
  expect complaint_after_edit("Mill Lane", "Bridge") == "6: the name Bridge is used twice"
  expect complaint_after_edit("Mill Lane", "a\u{1b}[2J")
    == "4: a name can't hold a tab or another control character"
  expect complaint_after_edit("speed 30/25", "limit 30")
    == "5: after a colon, and between commas, expected: length, speed"
  expect complaint_after_edit(", all-red 14 s", "") == "6: all-red is missing"
  expect complaint_after_edit("all-red", "green") == "6: green is given twice"
  expect complaint_after_edit(" mph", "") == "5: speed has to end with its unit, km/h or mph"
  expect complaint_after_edit("420 m", "420 ft") == "5: length has to end with its unit, m"
  expect complaint_after_edit("420 m", each("0 m", "4 km", "4.25 m", "4/5 m"))
    == "5: length has to be a number from 0.1 to 1000000, with at most one decimal place"
}

test "says why a site can't work" {
  expect complaint_after_edit("40.5", "80")
    == "4: the green at Mill Lane has to be shorter than the cycle"
  expect complaint_after_edit("14 s", "14/10.7 s")
    == "6: the inbound all-red at Bridge has to be at least 10.8 s, "
      + "or the last car is still in the lane"
  expect complaint_after_edit("24/20", "30/22.5")
    == "6: the greens and all-reds at Bridge need a cycle of at least 80.5 s"
}

// No test could build a road this long. The claims on Road.extend say when one is refused.
expect explain(:too_many_sites, "A") == "a road can't have more than 1,000,000,000 sites"

test "damaged input is read or refused, and never hangs" (position: u16, new_byte: u8?) {
  var input = copy sample.bytes
  index = Int(position) % input.size
  if new_byte is some(byte) { input[index] = byte } else { input.truncate(index) }
  _ = tasks.isolated(
    limits: tasks.Limits { cpu: :total(1s), memory: 1 << 28 },
    () => complaint(input.utf8_lossy()).size,
  )
}
