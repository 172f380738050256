// The table of each signal's settings, which the full report and --csv both print.
import unicode
import ./clock { wrapped }
import ./numbers { fixed, fixed_text, short, short_text }
import ./plans { Plan, all_red_after, green_end, is_on_the_clock, is_safe }
import ./road { Direction, Road, position }

const headings: List<Text> = [
  "Signal", "Traffic", "At (m)", "Offset", "Green", "Green ends", "Then all-red",
]

pub const alignments: List<unicode.Align> = [:left, :left, :right, :right, :right, :right, :right]

// Says whether a row of the table is right for the signal at site `at` that faces `direction`.
spec fn is_row_for(row: [Text], road: Road, plan: Plan, at: Int, direction: Direction) -> Bool {
  if not (0 <= at < road.sites.size and at < plan.offsets.size) { return false }
  site = road.sites[at]
  offset = plan.offsets[at].get(direction)
  green = site.green.get(direction)
  all_red = all_red_after(road, plan, at, direction)
  row.size == (if site.lane is none { 6 } else { 7 })
    and row[0] == site.name
    and row[1] == direction.name
    and row[2] == short_text(position(road, at, direction))
    and row[3] == fixed_text(offset)
    and row[4] == fixed_text(green)
    and row[5] == fixed_text(wrapped(offset + green, road.cycle))
    and if site.lane is some(lane) {
      row[6] == fixed_text(all_red) and all_red >= lane.all_red.get(direction)
    } else {
      true
    }
}

pub fn cells(road: Road, plan: Plan) -> List<List<Text>> {
  proved require is_on_the_clock(road, plan), is_safe(road, plan)
  claim result.size == 1 + 2 * road.sites.size
  claim result[0]
    == ["Signal", "Traffic", "At (m)", "Offset", "Green", "Green ends", "Then all-red"]
  claim every at in 0..road.sites.size {
    is_row_for(result[1 + 2 * at], road, plan, at, :outbound)
      and is_row_for(result[2 + 2 * at], road, plan, at, :inbound)
  }

  var rows: List<List<Text>> = [headings]
  for at, positions in road.positions() {
    invariant rows.size == 1 + 2 * at and rows[0] == headings
    invariant every done in 0..at {
      is_row_for(rows[1 + 2 * done], road, plan, done, :outbound)
        and is_row_for(rows[2 + 2 * done], road, plan, done, :inbound)
    }

    rows.push(row_for(road, plan, at, :outbound, positions.outbound))
    rows.push(row_for(road, plan, at, :inbound, positions.inbound))
  }

  rows
}

fn row_for(road: Road, plan: Plan, at: Size, direction: Direction, distance: Int) -> List<Text> {
  proved require is_on_the_clock(road, plan), is_safe(road, plan), at < road.sites.size
  proved require distance == position(road, at, direction)
  claim is_row_for(result, road, plan, at, direction)

  site = road.sites[at]
  offset = plan.offsets[at].get(direction)
  green = site.green.get(direction)
  var row: List<Text> = [
    site.name,
    direction.name,
    short(distance),
    fixed(offset),
    fixed(green),
    fixed(green_end(offset, green, road.cycle)),
  ]
  if site.lane is not none { row.push(fixed(plan.all_red(road, at, direction))) }
  row
}
