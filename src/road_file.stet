// Reads the planner's description of a road. README.md gives the format.
import unicode
import ./cycles { BadRange, Cycles, Steps, max_cycles }
import ./numbers
import ./road { Both, Lane, SpeedUnit, Stretch, Tenths, max_sites }
import ./scheme { Scheme, StatedSite, Unworkable }

const default_step = 50  // tenths of a second

// `line` is none if the mistake is something that the whole file lacks.
pub data Mistake { line: Int?, message: Text }

type BadLine { message: Text }

// What the lines so far have said. `link` is a road that doesn't lead to a site yet.
type Reader {
  cycles: Cycles? = none,
  scheme: Scheme? = none,
  link: Stretch? = none,
  names: Set<Text> = Set(),
}

pub fn parse(text: Str) -> Scheme {
  var reader = Reader {}
  for index, line in text.trim_prefix("\u{feff}").lines() {
    reader.read_line(line) catch BadLine { message } { fail Mistake { line: index + 1, message } }
  }

  if reader.link is not none {
    fail Mistake { line: none, message: "the last road doesn't lead to a signal or a single-lane" }
  }

  reader.scheme else fail Mistake { line: none, message: "there's no signal or single-lane" }
}

fn is_line_break(c: Char) -> Bool {
  c is '\r' | '\u{b}' | '\u{c}' | '\u{85}' | '\u{2028}' | '\u{2029}'
}

fn Reader.read_line(edit self, line: Str) {
  // Editors disagree about these, so we can't tell whether one was meant to end a comment.
  if unicode.trim(line).chars.any(c => is_line_break(c)) {
    fail BadLine { message: "there's a line break here that isn't LF or CR LF, so retype it" }
  }

  content = line.cut('#').0.trim()
  if content.is_empty() { return }

  (heading, details) = content.cut(':')
  keyword = heading.words().first() else ""
  name = unicode.trim(heading.trim_prefix(keyword))
  match keyword {
    "cycle" if name.is_empty() => @set_cycles(details else "")
    "road" => @add_link(Fields.parse(details else "", ["length", "speed"]).stretch())
    "signal" => @add_site(parse_signal(name, details else ""))
    "single-lane" => @add_site(parse_single_lane(name, details else ""))
    else => fail BadLine { message: "expected cycle:, road:, signal NAME: or single-lane NAME:" }
  }
}

// Reads "80 s", "60 to 120 s" or "60 to 120 s, step 2 s".
fn parse_cycles(text: Str) -> Cycles {
  (first, some(rest)) = text.cut_text("to") else {
    if text.contains("step") {
      fail BadLine { message: "a step needs a range, as in cycle: 60 to 120 s, step 2 s" }
    }

    return :single(parse_time("cycle", text))
  }

  if first.trim().ends_with("s") {
    fail BadLine { message: "a range has its unit only at the end, as in cycle: 60 to 120 s" }
  }

  (last, details) = rest.cut(',')
  from = parse_number("cycle", first)
  to = parse_time("cycle", last.trim())
  step = if details is some(fields) {
    parse_time("step", Fields.parse(fields, ["step"]).value("step"))
  } else {
    default_step
  }

  :range(Steps(from, to, step) catch BadRange(reason) {
    fail BadLine {
      message: match reason {
        :backward => "a range has to give its shorter cycle first"
        :too_many_cycles => "a range can't have more than {max_cycles.with_commas()} cycles"
      },
    }
  })
}

fn parse_signal(name: Str, text: Str) -> StatedSite {
  fields = Fields.parse(text, ["green", "red"])
  if fields.values.any((_, value) => after_at_least(value) is not none) {
    fail BadLine { message: "at least is only for the green of a single-lane" }
  }

  if not fields.has("red") {
    return StatedSite { name, timing: :green, times: fields.times("green") }
  }

  if fields.has("green") {
    fail BadLine { message: "a signal can give green or red, but not both" }
  }

  StatedSite { name, timing: :red, times: fields.times("red") }
}

fn parse_single_lane(name: Str, text: Str) -> StatedSite {
  fields = Fields.parse(text, ["length", "speed", "green", "all-red"])
  lane = Lane { stretch: fields.stretch(), all_red: fields.times("all-red") }
  if after_at_least(fields.value("green")) is some(least) {
    return StatedSite { name, timing: :green_at_least, times: parse_times("green", least), lane }
  }

  StatedSite { name, timing: :green, times: fields.times("green"), lane }
}

// Returns the rest of a value that begins with the words "at least".
fn after_at_least(value: Str) -> Str? {
  ["at", "least", ..] = value.words().list() else return none
  value.cut_text("least").1
}

fn Reader.set_cycles(edit self, text: Str) {
  if @cycles is not none { fail BadLine { message: "the cycle is given twice" } }
  @cycles = parse_cycles(text)
}

fn Reader.add_link(edit self, link: Stretch) {
  if @scheme is none or @link is not none {
    fail BadLine { message: "a road has to follow a signal or a single-lane" }
  }

  @link = link
}

fn Reader.add_site(edit self, site: StatedSite) {
  cycles = @cycles else fail BadLine { message: "the cycle has to come first, as in cycle: 80 s" }
  if site.name.is_empty() { fail BadLine { message: "expected a name before the colon" } }
  if site.name.chars.any(c => c.is_unsafe_to_print()) {
    fail BadLine { message: "a name can't hold a tab or another control character" }
  }

  if not @names.add(unicode.nfc(site.name)) {
    fail BadLine { message: "the name {site.name} is used twice" }
  }

  {
    if edit @scheme is some(so_far) {
      link = @link.take() else fail BadLine { message: "expected a road before {site.name}" }
      so_far.extend(link, site)
    } else {
      @scheme = Scheme(cycles, site)
    }
  } catch Unworkable(obstacle) {
    fail BadLine { message: explain(obstacle, site.name) }
  }
}

fn explain(obstacle: Unworkable, name: Str) -> Text {
  match obstacle {
    :never_red => "the green at {name} has to be shorter than the cycle"
    :never_green => "the red at {name} has to be shorter than the cycle"
    :all_red_too_short(direction, needed) =>
      "the {direction.name} all-red at {name} has to be at least {numbers.short(needed)} s, "
        + "or the last car is still in the lane"
    :cycle_too_short(needed) =>
      "the greens and all-reds at {name} need a cycle of at least {numbers.short(needed)} s"
    :too_many_sites => "a road can't have more than {max_sites.with_commas()} sites"
  }
}

// The part of a line after its colon, such as "length 420 m, speed 50 km/h".
type Fields { values: Map<Text, Text> }

fn Fields.parse(text: Str, keys: [Str]) -> Fields {
  var values = Map<Text, Text>()
  for part in text.split(',') {
    field = part.trim()
    key = field.words().first() else ""
    if not keys.has(key) {
      fail BadLine { message: "after a colon, and between commas, expected: {keys.join(", ")}" }
    }

    if values.has(key) { fail BadLine { message: "{key} is given twice" } }
    values[key] = field.trim_prefix(key)
  }

  Fields { values }
}

fn Fields.has(self, key: Str) -> Bool { @values.has(key) }

fn Fields.value(self, key: Str) -> Str {
  @values.get(key) else fail BadLine { message: "{key} is missing" }
}

fn Fields.times(self, key: Str) -> Both<Tenths> { parse_times(key, @value(key)) }

fn Fields.stretch(self) -> Stretch {
  length = parse_number("length", without_unit("length", @value("length"), "m"))
  for unit in SpeedUnit.all {
    if @value("speed").strip_suffix(unit.symbol) is some(speed) {
      return Stretch { length, speed: parse_pair("speed", speed), unit }
    }
  }

  fail BadLine { message: "speed has to end with its unit, km/h or mph" }
}

fn without_unit(key: Str, text: Str, unit: Str) -> Text {
  text.strip_suffix(unit) else fail BadLine { message: "{key} has to end with its unit, {unit}" }
}

fn parse_time(key: Str, text: Str) -> Tenths { parse_number(key, without_unit(key, text, "s")) }

fn parse_times(key: Str, text: Str) -> Both<Tenths> {
  parse_pair(key, without_unit(key, text, "s"))
}

// Reads "24/20", which is outbound and then inbound, or "24" for both.
fn parse_pair(key: Str, text: Str) -> Both<Tenths> {
  (first, second) = text.cut('/')
  Both { outbound: parse_number(key, first), inbound: parse_number(key, second else first) }
}

fn parse_number(key: Str, text: Str) -> Tenths {
  numbers.parse(text.trim()) else fail BadLine {
    message: "{key} has to be a number from 0.1 to 1000000, with at most one decimal place",
  }
}
