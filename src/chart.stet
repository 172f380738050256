// Draws a plan as text, with time running across and distance running down.
//
// Each column shows a single instant, so two things that take turns never seem to overlap.
import unicode
import ./numbers { fixed, short }
import ./plans { Plan, green_end, is_on_the_clock }
import ./road { Both, Direction, Fraction, Road, Site, Span, Stretch, Tenths }
import ./travel

const columns_per_cycle = 32
const columns = 2 * columns_per_cycle

// The road is scaled to about this height. Every stretch gets a row, however short it is.
const road_rows = 28

const legend = `\ outbound band   / inbound band   X both   . green   # red   : single lane`

type Column = Int where 0 <= it < columns

type Scene = signal(Light) | lane | open_road

// One row serves both of a plain signal's directions, if their greens are the same.
table Facing | suffix: Str | timed_as: Direction {
  both_ways  | ""          | :outbound
  outbound   | " (out)"    | :outbound
  inbound    | " (in)"     | :inbound
}

fn Facing.has(self, direction: Direction) -> Bool { self is :both_ways or @timed_as == direction }

data Light { offset: Span, green: Tenths, facing: Facing }

// `below` leads to the next row, unless that's at the same place.
data Row { name: Text = "", distance: Text = "", scene: Scene, below: Step? }

// One of the equal parts in which a stretch is drawn.
data Step { stretch: Stretch, parts: Parts }
type Parts = Int where 2 <= it <= road_rows

// What every row needs to know.
type Canvas { cycle: Tenths, widths: Both<Int> }

pub fn draw(road: Road, plan: Plan) -> Text {
  proved require is_on_the_clock(road, plan)

  canvas = Canvas {
    cycle: road.cycle,
    widths: Both { outbound: plan.bands.outbound.width, inbound: plan.bands.inbound.width },
  }

  rows = lay_out(road, plan)
  var lines: List<List<Text>> = [["", "m", canvas.time_axis()]]
  for at, fronts in band_fronts(road, plan, rows) {
    lines.push([rows[at].name, rows[at].distance, canvas.cells(rows[at].scene, fronts)])
  }

  "{unicode.format_table(lines, [:left, :right, :left])}\n{legend}\n{canvas.notes(rows)}"
}

// Returns the first whole tenth at which each band is at each row.
fn band_fronts(road: Road, plan: Plan, rows: [Row]) -> List<Both<Int>> {
  proved require is_on_the_clock(road, plan)
  claim result.size == rows.size

  // The outbound band drives the steps from the top down, and the inbound one from the bottom up.
  // So the inbound times come out bottom first, and are turned around to match the rows.
  steps_down = rows.map(row => row.below?.time(:outbound))
  steps_up = rows.map(row => row.below?.time(:inbound)).reversed()
  outbound = travel.clock_times(steps_down, road.cycle)
  inbound = travel.clock_times(steps_up, road.cycle).reversed()

  List.filled_by(rows.size, at => Both {
    outbound: plan.bands.outbound.start + outbound[at],
    inbound: plan.bands.inbound.start + inbound[at],
  })
}

fn lay_out(road: Road, plan: Plan) -> List<Row> {
  proved require is_on_the_clock(road, plan)

  positions = road.positions()
  road_length = positions[positions.size - 1].inbound
  var rows = List<Row>()
  for at, site in road.sites {
    lane_step = if site.lane is some(lane) { Step(lane.stretch, road_length) } else { none }
    link_step = if at < road.links.size { Step(road.links[at], road_length) } else { none }
    if site.lane is none and site.green.outbound == site.green.inbound {
      rows.push(signal_row(site, plan.offsets[at], positions[at], :both_ways, below: link_step))
    } else {
      rows.push(signal_row(site, plan.offsets[at], positions[at], :outbound, below: lane_step))
      rows.append(rows_along(lane_step, :lane))
      rows.push(signal_row(site, plan.offsets[at], positions[at], :inbound, below: link_step))
    }

    rows.append(rows_along(link_step, :open_road))
  }

  rows
}

fn signal_row(
  site: Site,
  offsets: Both<Int>,
  positions: Both<Int>,
  facing: Facing,
  below: Step?,
) -> Row {
  proved require Span.of(offsets.get(facing.timed_as)) is not none

  direction = facing.timed_as
  Row {
    name: site.name + facing.suffix,
    distance: short(positions.get(direction)),
    scene: :signal(Light {
      offset: offsets.get(direction),
      green: site.green.get(direction),
      facing,
    }),
    below,
  }
}

fn Step.new(stretch: Stretch, road_length: Int) -> Step {
  proved require stretch.length <= road_length

  Step { stretch, parts: max(2, (stretch.length * road_rows + road_length / 2) / road_length) }
}

fn Step.time(self, direction: Direction) -> Fraction {
  whole = @stretch.driving_time(direction)
  Fraction { numerator: whole.numerator, denominator: whole.denominator * @parts }
}

// Returns the rows that lie between the two ends of a stretch, if there is one.
fn rows_along(below: Step?, scene: Scene) -> List<Row> {
  step = below else return []
  List.filled(step.parts - 1, Row { scene, below })
}

fn Canvas.time_axis(self) -> Text {
  // A label such as 249999.9 would fill eight columns, and run into the next.
  columns_per_label = if @cycle > 1_000_000 { 16 } else { 8 }
  var axis = " "
  for column in 0..columns by columns_per_label {
    axis += short(@instant(column)).pad_end(columns_per_label)
  }

  axis + "s"
}

fn Canvas.instant(self, column: Column) -> Int { column * @cycle / columns_per_cycle % @cycle }

fn Canvas.is_during(self, column: Column, start: Int, duration: Int) -> Bool {
  (@instant(column) - start % @cycle).floor_mod(@cycle) < duration
}

fn Canvas.is_green(self, column: Column, light: Light) -> Bool {
  @is_during(column, light.offset, light.green)
}

// Returns the lines that go under the legend.
fn Canvas.notes(self, rows: [Row]) -> Text {
  var lines = ""
  for row in rows {
    if row.scene is :signal(light) { lines += @note(row.name, light) }
  }

  lines
}

// Returns a line for a green or a red that falls in no column, and no text if both are drawn.
fn Canvas.note(self, label: Str, light: Light) -> Text {
  var has_green = false, has_red = false
  for column in 0..columns {
    if @is_green(column, light) { has_green = true } else { has_red = true }
  }

  ends = green_end(light.offset, light.green, @cycle)
  if not has_green {
    return too_short_to_draw("green", label, from: light.offset, until: ends)
  }

  if not has_red {
    return too_short_to_draw("red", label, from: ends, until: light.offset)
  }

  ""
}

fn too_short_to_draw(color: Str, label: Str, from: Span, until: Span) -> Text {
  "Too short to draw: the {color} at {label}, from {fixed(from)} until {fixed(until)}.\n"
}

table band_mark(outbound: Bool, inbound: Bool) -> Str? {
  true  | true  => "X"
  true  | false => `\`
  false | true  => "/"
  false | false => none
}

fn framed(edge: Str, cell: fn(Column) -> Str) -> Text {
  var row = "{edge}"
  for column in 0..columns { row += cell(column) }
  row + edge
}

// `fronts` is this row's entry in band_fronts.
fn Canvas.cells(self, scene: Scene, fronts: Both<Int>) -> Text {
  match scene {
    :signal(light) => @signal_cells(light, fronts)
    :lane => @stretch_cells(fronts, @widths, ":")
    :open_road => {
      // A band that could fall between two columns is drawn a column wide, which does no harm here.
      least = @cycle.ceil_div(columns_per_cycle)
      widths = Both { outbound: max(@widths.outbound, least), inbound: max(@widths.inbound, least) }
      @stretch_cells(fronts, widths, "|")
    }
  }
}

fn Canvas.signal_cells(self, light: Light, fronts: Both<Int>) -> Text {
  framed("|", column => {
    band_mark(
      light.facing.has(:outbound) and @is_during(column, fronts.outbound, @widths.outbound),
      light.facing.has(:inbound) and @is_during(column, fronts.inbound, @widths.inbound),
    ) else if @is_green(column, light) { "." } else { "#" }
  })
}

fn Canvas.stretch_cells(self, fronts: Both<Int>, widths: Both<Int>, edge: Str) -> Text {
  framed(edge, column => {
    band_mark(
      @is_during(column, fronts.outbound, widths.outbound),
      @is_during(column, fronts.inbound, widths.inbound),
    ) else " "
  })
}
