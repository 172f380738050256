// Writes a plan out for the planner.
import unicode
import ./chart
import ./numbers { fixed, short }
import ./pinches
import ./plans { Plan, has_band, is_green_wave, is_on_the_clock }
import ./road { Direction, Road }

pub const no_band = """
  No two-way band: no safe offsets let cars through in both directions without stopping.
  Try another cycle, longer greens or other speeds.

  """

pub fn describe(road: Road, plan: Plan) -> Text {
  proved require is_on_the_clock(road, plan), is_green_wave(road, plan)

  sections = [
    "Cycle: {short(road.cycle)} s. Times are in seconds on the clock that the signals share.\n",
    offset_table(road, plan),
    chart.draw(road, plan),
    band_summary(road, plan, :outbound),
    band_summary(road, plan, :inbound),
  ]

  sections.join("\n")
}

fn offset_table(road: Road, plan: Plan) -> Text {
  var rows: List<List<Text>> = [
    ["Signal", "Traffic", "At (m)", "Offset", "Green", "Green ends", "Then all-red"],
  ]
  positions = road.positions()
  for at, site in road.sites {
    for direction in Direction.all {
      offset = plan.offsets[at].get(direction)
      green = site.green.get(direction)
      green_ends = (offset + green) % road.cycle
      var row: List<Text> = [
        site.name,
        direction.name,
        short(positions[at].get(direction)),
        fixed(offset),
        fixed(green),
        fixed(green_ends),
      ]
      if site.lane is not none {
        opposing_green = plan.offsets[at].get(direction.opposite())
        row.push(fixed((opposing_green - green_ends).floor_mod(road.cycle)))
      }

      rows.push(row)
    }
  }

  unicode.format_table(rows, [:left, :left, :right, :right, :right, :right, :right])
}

fn band_summary(road: Road, plan: Plan, direction: Direction) -> Text {
  proved require is_on_the_clock(road, plan), has_band(road, plan, direction)

  band = plan.bands.get(direction)
  times = "from {fixed(band.start)} until {fixed((band.start + band.width) % road.cycle)}"
  first = road.first_site(direction).name
  pinched = pinches.find(road, plan, direction)
  """
    The {direction.name} band is {fixed(band.width)} s wide, and passes {first} {times}.
      Pinched at the front by: {names(road, pinched.front)}
      Pinched at the back by:  {names(road, pinched.back)}

    """
}

fn names(road: Road, sites: [Size]) -> Text { sites.map(at => road.sites[at].name).join(", ") }
