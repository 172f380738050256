// Says how wide a band is, when it sets off, and which signals pinch it.
import ./clock { wrapped }
import ./numbers { fixed, fixed_text }
import ./pinches { pinches_back, pinches_front }
import ./plans { Plan, has_band, is_on_the_clock }
import ./road { Direction, Road, name_of }

pub fn describe(road: Road, plan: Plan, direction: Direction) -> Text {
  proved require is_on_the_clock(road, plan), has_band(road, plan, direction)
  claim result == summary_text(road, plan, direction)

  band = plan.bands.get(direction)
  times = "from {fixed(band.start)} until {fixed((band.start + band.width) % road.cycle)}"
  first = road.first_site(direction).name
  pinched = pinches.find(road, plan, direction)
  """
    The {direction.name} band is {fixed(band.width)} s wide, and passes {first} {times}.
      Pinched at the front by: {names(road, pinched.front)}
      Pinched at the back by:  {names(road, pinched.back)}

    """
}

pub spec fn summary_text(road: Road, plan: Plan, direction: Direction) -> [u8] {
  band = plan.bands.get(direction)
  first = road.sites[if direction is :outbound { 0 } else { road.sites.size - 1 }]
  sites = range_list(0, road.sites.size)
  front = sites.filter(at => pinches_front(road, plan, direction, at))
  back = sites.filter(at => pinches_back(road, plan, direction, at))
  "The "
    + direction.name
    + " band is "
    + fixed_text(band.width)
    + " s wide, and passes "
    + first.name
    + " from "
    + fixed_text(band.start)
    + " until "
    + fixed_text(wrapped(band.start + band.width, road.cycle))
    + ".\n  Pinched at the front by: "
    + names_text(road, front)
    + "\n  Pinched at the back by:  "
    + names_text(road, back)
    + "\n"
}

spec fn names_text(road: Road, sites: [Int]) -> [u8] {
  sites.map(at => name_of(road, at)).join(", ")
}

fn names(road: Road, sites: [Size]) -> Text {
  proved require every at in sites { at < road.sites.size }
  claim result == names_text(road, sites)

  sites.map(at => road.sites[at].name).join(", ")
}
