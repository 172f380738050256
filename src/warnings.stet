// Words a plan's warnings, and puts them in order.
//
// Each kind has a module that decides when it's due. Here it has a function that returns its line,
// or no text if there's nothing to warn of, and a spec function that says what that line has to be.
import ./amber { all_red_needed, leaves_too_little }
import ./narrow_bands { is_too_narrow }
import ./numbers { fixed, fixed_text, short, short_text }
import ./plans { Plan, all_red_after, is_on_the_clock, is_safe }
import ./queues { cars_let_in, could_back_into, next_site, queue_length, room_beyond }
import ./road { Direction, Road, name_of }

pub fn describe(road: Road, plan: Plan) -> Text {
  proved require is_on_the_clock(road, plan), is_safe(road, plan)
  claim result == due_text(road, plan)

  var of_queues = "", of_amber = ""
  for at in 0..road.sites.size {
    invariant of_queues == queue_warnings_so_far(road, at)
      and of_amber == amber_warnings_so_far(road, plan, at)

    of_queues += queue_warning(road, at, :outbound)
    of_queues += queue_warning(road, at, :inbound)
    of_amber += amber_warning(road, plan, at, :outbound)
    of_amber += amber_warning(road, plan, at, :inbound)
  }

  of_queues + of_amber + narrow_band_warning(plan, :outbound) + narrow_band_warning(plan, :inbound)
}

// All the warnings that are due: queues first, then amber, and then bands.
pub spec fn due_text(road: Road, plan: Plan) -> [u8] {
  queue_warnings_so_far(road, road.sites.size)
    + amber_warnings_so_far(road, plan, road.sites.size)
    + narrow_band_warning_text(plan, :outbound)
    + narrow_band_warning_text(plan, :inbound)
}

// The queue warnings about the first `count` sites.
spec fn queue_warnings_so_far(road: Road, count: Int) -> [u8] {
  if count <= 0 { return [] }
  queue_warnings_so_far(road, count - 1)
    + queue_warning_text(road, count - 1, :outbound)
    + queue_warning_text(road, count - 1, :inbound)
}

// The amber warnings about the first `count` sites.
spec fn amber_warnings_so_far(road: Road, plan: Plan, count: Int) -> [u8] {
  if count <= 0 { return [] }
  amber_warnings_so_far(road, plan, count - 1)
    + amber_warning_text(road, plan, count - 1, :outbound)
    + amber_warning_text(road, plan, count - 1, :inbound)
}

fn queue_warning(road: Road, at: Size, direction: Direction) -> Text {
  proved require at < road.sites.size
  claim result == queue_warning_text(road, at, direction)

  overflow = queues.overflow(road, at, direction) else return ""
  queue = "the {direction.name} queue at {road.sites[overflow.waits_at].name}"
  lengths = "it needs {short(overflow.needed)} m, and has {short(overflow.room)} m"
  "Warning: {queue} could back into {road.sites[at].name}: {lengths}.\n"
}

spec fn queue_warning_text(road: Road, at: Int, direction: Direction) -> [u8] {
  if not could_back_into(road, at, direction) { return [] }
  "Warning: the "
    + direction.name
    + " queue at "
    + name_of(road, next_site(at, direction))
    + " could back into "
    + name_of(road, at)
    + ": it needs "
    + short_text(queue_length(cars_let_in(road.sites[at].green.get(direction))))
    + " m, and has "
    + short_text(room_beyond(road, at, direction))
    + " m.\n"
}

fn amber_warning(road: Road, plan: Plan, at: Size, direction: Direction) -> Text {
  proved require is_on_the_clock(road, plan), is_safe(road, plan), at < road.sites.size
  claim result == amber_warning_text(road, plan, at, direction)

  shortfall = amber.shortfall(road, plan, at, direction) else return ""
  all_red = "the {direction.name} all-red at {road.sites[at].name}"
  times = "it needs {short(shortfall.needed)} s, and has {short(shortfall.all_red)} s"
  "Warning: {all_red} leaves too little for amber: {times}.\n"
}

spec fn amber_warning_text(road: Road, plan: Plan, at: Int, direction: Direction) -> [u8] {
  if not leaves_too_little(road, plan, at, direction) { return [] }
  "Warning: the "
    + direction.name
    + " all-red at "
    + name_of(road, at)
    + " leaves too little for amber: it needs "
    + short_text(all_red_needed(road, at, direction))
    + " s, and has "
    + short_text(all_red_after(road, plan, at, direction))
    + " s.\n"
}

fn narrow_band_warning(plan: Plan, direction: Direction) -> Text {
  proved require plan.bands.get(direction).width > 0
  claim result == narrow_band_warning_text(plan, direction)

  width = narrow_bands.unusable_width(plan, direction) else return ""
  "Warning: the {direction.name} band is only {fixed(width)} s wide.\n"
}

spec fn narrow_band_warning_text(plan: Plan, direction: Direction) -> [u8] {
  if not is_too_narrow(plan, direction) { return [] }
  width = plan.bands.get(direction).width
  "Warning: the " + direction.name + " band is only " + fixed_text(width) + " s wide.\n"
}
