// Draws a plan as text, with time running across and distance running down.
//
// Each column shows a single instant, so two things that take turns never seem to overlap.
import unicode
import ./numbers { short }
import ./plans { Plan, is_on_the_clock }
import ./road { Both, Direction, Road, Stretch, Tenths }
import ./travel

const columns_per_cycle = 32
const columns = 2 * columns_per_cycle

// The road is scaled to about this height. Every stretch gets a row, however short it is.
const road_rows = 28

const legend = `\ outbound band   / inbound band   X both   . green   # red   : single lane`

type Column = Int where 0 <= it < columns

// When the front of a band gets somewhere. It isn't wrapped around the cycle.
type Front = Int where 0 <= it <= 1 << 61

// What every row needs to know.
type Canvas { cycle: Tenths, widths: Both<Int>, road_length: Int }

pub fn draw(road: Road, plan: Plan) -> Text {
  proved require is_on_the_clock(road, plan)

  positions = road.positions()
  canvas = Canvas {
    cycle: road.cycle,
    widths: Both { outbound: plan.bands.outbound.width, inbound: plan.bands.inbound.width },
    road_length: positions[positions.size - 1].inbound,
  }

  // When the front of each band reaches each site.
  fronts = travel.arrivals(road).map(arrival => Both<Front> {
    outbound: plan.bands.outbound.start + arrival.outbound.earliest,
    inbound: plan.bands.inbound.start + arrival.inbound.earliest,
  })

  var rows: List<List<Text>> = [["", "m", canvas.time_axis()]]
  for at, site in road.sites {
    if at > 0 {
      rows.append(canvas.link_rows(road.links[at - 1], fronts[at - 1], fronts[at]))
    }

    lights = Lights { offset: plan.offsets[at], green: site.green, front: fronts[at] }
    near_end = short(positions[at].outbound)
    far_end = short(positions[at].inbound)
    if site.lane is none and site.green.outbound == site.green.inbound {
      rows.push([site.name, near_end, canvas.signal_row(lights, Direction.all)])
      continue
    }

    rows.push(["{site.name} (out)", near_end, canvas.signal_row(lights, [:outbound])])
    if site.lane is some(lane) { rows.append(canvas.lane_rows(lane.stretch, fronts[at])) }
    rows.push(["{site.name} (in)", far_end, canvas.signal_row(lights, [:inbound])])
  }

  "{unicode.format_table(rows, [:left, :right, :left])}\n{legend}\n"
}

fn Canvas.time_axis(self) -> Text {
  // A label such as 249999.9 would fill eight columns, and run into the next.
  columns_per_label = if @cycle > 1_000_000 { 16 } else { 8 }
  var axis = " "
  for column in 0..columns by columns_per_label {
    axis += short(@instant(column)).pad_end(columns_per_label)
  }

  axis + "s"
}

fn Canvas.instant(self, column: Column) -> Int { column * @cycle / columns_per_cycle % @cycle }

fn Canvas.is_during(self, column: Column, start: Int, duration: Int) -> Bool {
  (@instant(column) - start % @cycle).floor_mod(@cycle) < duration
}

table band_mark(outbound: Bool, inbound: Bool) -> Str? {
  true  | true  => "X"
  true  | false => `\`
  false | true  => "/"
  false | false => none
}

fn framed(edge: Str, cell: fn(Column) -> Str) -> Text {
  var row = "{edge}"
  for column in 0..columns { row += cell(column) }
  row + edge
}

data Lights { offset: Both<Int>, green: Both<Tenths>, front: Both<Front> }

// Draws the signal that faces these directions, which have to share their green.
fn Canvas.signal_row(self, lights: Lights, facing: [Direction]) -> Text {
  require facing.size > 0

  offset = lights.offset.get(facing[0])
  green = lights.green.get(facing[0])
  framed("|", column => {
    is_green = @is_during(column, offset, green)
    band_mark(
      facing.has(:outbound) and @is_during(column, lights.front.outbound, @widths.outbound),
      facing.has(:inbound) and @is_during(column, lights.front.inbound, @widths.inbound),
    ) else if is_green { "." } else { "#" }
  })
}

fn Canvas.lane_rows(self, lane: Stretch, front: Both<Front>) -> List<List<Text>> {
  proved require lane.length <= @road_length

  @stretch_rows(lane, Both { outbound: front.outbound, inbound: front.inbound }, @widths, ":")
}

// `near` and `far` are the bands' fronts at the sites before and after the link.
fn Canvas.link_rows(self, link: Stretch, near: Both<Front>, far: Both<Front>) -> List<List<Text>> {
  proved require link.length <= @road_length

  entering = Both {
    outbound: far.outbound - link.time_to_clear(:outbound),
    inbound: near.inbound - link.time_to_clear(:inbound),
  }

  // A band that could fall between two columns is drawn a column wide, which does no harm here.
  least = @cycle.ceil_div(columns_per_cycle)
  widths = Both { outbound: max(@widths.outbound, least), inbound: max(@widths.inbound, least) }
  @stretch_rows(link, entering, widths, "|")
}

fn Canvas.stretch_rows(
  self,
  stretch: Stretch,
  entering: Both<Int>,
  widths: Both<Int>,
  edge: Str,
) -> List<List<Text>> {
  proved require stretch.length <= @road_length
  proved require entering.outbound <= 1 << 61, entering.inbound <= 1 << 61

  steps = max(2, (stretch.length * road_rows + @road_length / 2) / @road_length)
  var rows = List<List<Text>>()
  for step in 1..steps {
    outbound = entering.outbound + stretch.time_to_clear(:outbound) * step / steps
    inbound = entering.inbound + stretch.time_to_clear(:inbound) * (steps - step) / steps
    cells = framed(edge, column => {
      band_mark(
        @is_during(column, outbound, widths.outbound),
        @is_during(column, inbound, widths.inbound),
      ) else " "
    })

    rows.push(["", "", cells])
  }

  rows
}
