// Writes a plan out for the planner.
import unicode
import ./amber { all_red_needed, leaves_too_little }
import ./band_summary
import ./chart
import ./numbers { fixed, fixed_text, short, short_text }
import ./plans { Plan, all_red_after, is_green_wave, is_on_the_clock, is_safe }
import ./queues { cars_let_in, could_back_into, next_site, queue_length, room_beyond }
import ./road { Direction, Road, name_of }
import ./timing_table

pub const no_band = """
  No two-way band: no safe offsets let cars through in both directions without stopping.
  Try another cycle, longer greens or other speeds.

  """

// No driver could keep to a band that's narrower than this.
const usable_width = 20  // tenths of a second

const clock_note = "Times are in seconds on the clock that the signals share."

pub fn describe(road: Road, plan: Plan) -> Text {
  proved require is_on_the_clock(road, plan), is_green_wave(road, plan)
  claim result
    == "Cycle: "
      + short_text(road.cycle)
      + " s. "
      + clock_note
      + "\n\n"
      + unicode.format_table(timing_table.cells(road, plan), timing_table.alignments)
      + "\n"
      + chart.draw(road, plan)
      + "\n"
      + band_summary.summary_text(road, plan, :outbound)
      + "\n"
      + band_summary.summary_text(road, plan, :inbound)
      + warnings_text(road, plan)

  sections = [
    "Cycle: {short(road.cycle)} s. {clock_note}\n",
    unicode.format_table(timing_table.cells(road, plan), timing_table.alignments),
    chart.draw(road, plan),
    band_summary.describe(road, plan, :outbound),
    band_summary.describe(road, plan, :inbound),
  ]

  plan_text = sections.join("\n")
  lines = warnings(road, plan)
  if lines.is_empty() { plan_text } else { "{plan_text}\n{lines}" }
}

// The warnings come after an empty line. If there are none, there's no empty line either.
spec fn warnings_text(road: Road, plan: Plan) -> [u8] {
  lines = warning_lines(road, plan)
  if lines.is_empty() { [] } else { "\n" + lines }
}

pub spec fn warning_lines(road: Road, plan: Plan) -> [u8] {
  queue_lines(road, road.sites.size)
    + amber_lines(road, plan, road.sites.size)
    + band_text(plan, :outbound)
    + band_text(plan, :inbound)
}

// The queue warnings about the first `count` sites.
spec fn queue_lines(road: Road, count: Int) -> [u8] {
  if count <= 0 { return [] }
  queue_lines(road, count - 1)
    + queue_text(road, count - 1, :outbound)
    + queue_text(road, count - 1, :inbound)
}

spec fn queue_text(road: Road, at: Int, direction: Direction) -> [u8] {
  if not could_back_into(road, at, direction) { return [] }
  "Warning: the "
    + direction.name
    + " queue at "
    + name_of(road, next_site(at, direction))
    + " could back into "
    + name_of(road, at)
    + ": it needs "
    + short_text(queue_length(cars_let_in(road.sites[at].green.get(direction))))
    + " m, and has "
    + short_text(room_beyond(road, at, direction))
    + " m.\n"
}

// The amber warnings about the first `count` sites.
spec fn amber_lines(road: Road, plan: Plan, count: Int) -> [u8] {
  if count <= 0 { return [] }
  amber_lines(road, plan, count - 1)
    + amber_text(road, plan, count - 1, :outbound)
    + amber_text(road, plan, count - 1, :inbound)
}

spec fn amber_text(road: Road, plan: Plan, at: Int, direction: Direction) -> [u8] {
  if not leaves_too_little(road, plan, at, direction) { return [] }
  "Warning: the "
    + direction.name
    + " all-red at "
    + name_of(road, at)
    + " leaves too little for amber: it needs "
    + short_text(all_red_needed(road, at, direction))
    + " s, and has "
    + short_text(all_red_after(road, plan, at, direction))
    + " s.\n"
}

// A band that's under 2 s is warned of.
spec fn band_text(plan: Plan, direction: Direction) -> [u8] {
  width = plan.bands.get(direction).width
  if width >= 20 { return [] }
  "Warning: the " + direction.name + " band is only " + fixed_text(width) + " s wide.\n"
}

pub fn warnings(road: Road, plan: Plan) -> Text {
  proved require is_on_the_clock(road, plan), is_safe(road, plan)
  claim result == warning_lines(road, plan)

  var of_queues = "", of_amber = ""
  for at in 0..road.sites.size {
    invariant of_queues == queue_lines(road, at) and of_amber == amber_lines(road, plan, at)

    of_queues += queue_warning(road, at, :outbound)
    of_queues += queue_warning(road, at, :inbound)
    of_amber += amber_warning(road, plan, at, :outbound)
    of_amber += amber_warning(road, plan, at, :inbound)
  }

  of_queues + of_amber + band_warning(plan, :outbound) + band_warning(plan, :inbound)
}

// Each kind of warning returns no text if there's nothing to warn of.
fn queue_warning(road: Road, at: Size, direction: Direction) -> Text {
  proved require at < road.sites.size
  claim result == queue_text(road, at, direction)

  overflow = queues.overflow(road, at, direction) else return ""
  queue = "the {direction.name} queue at {road.sites[overflow.waits_at].name}"
  lengths = "it needs {short(overflow.needed)} m, and has {short(overflow.room)} m"
  "Warning: {queue} could back into {road.sites[at].name}: {lengths}.\n"
}

fn amber_warning(road: Road, plan: Plan, at: Size, direction: Direction) -> Text {
  proved require is_on_the_clock(road, plan), is_safe(road, plan), at < road.sites.size
  claim result == amber_text(road, plan, at, direction)

  shortfall = amber.shortfall(road, plan, at, direction) else return ""
  all_red = "the {direction.name} all-red at {road.sites[at].name}"
  times = "it needs {short(shortfall.needed)} s, and has {short(shortfall.all_red)} s"
  "Warning: {all_red} leaves too little for amber: {times}.\n"
}

fn band_warning(plan: Plan, direction: Direction) -> Text {
  proved require plan.bands.get(direction).width > 0
  claim result == band_text(plan, direction)

  width = plan.bands.get(direction).width
  if width >= usable_width { return "" }
  "Warning: the {direction.name} band is only {fixed(width)} s wide.\n"
}
