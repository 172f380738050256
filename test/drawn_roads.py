"""Draws random roads for printed_plans.py, and works out their distances and driving times.

Each pair is outbound and then inbound, and `side` is an index into one.
"""
from collections import namedtuple
from fractions import Fraction
from math import ceil

from helpers import TENTH, between, rng, written

DIRECTIONS = ["outbound", "inbound"]
METERS_PER_SECOND = {"km/h": Fraction(1000, 3600), "mph": Fraction("1609.344") / 3600}

# `times` holds the driving time in each direction, and `fields` is what the file says.
Stretch = namedtuple("Stretch", "length times fields")
NO_LANE = Stretch(0, [0, 0], "")

# A plain signal has NO_LANE, and its `all_reds` is None.
Site = namedtuple("Site", "name greens lane all_reds")

# `links[at]` joins `sites[at]` to the next.
Road = namedtuple("Road", "cycle sites links")


def draw_stretch(length, slowest, fastest):
    unit = rng.choice(list(METERS_PER_SECOND))
    speeds = [between(slowest, fastest) for _ in DIRECTIONS]
    times = [length / (speed * METERS_PER_SECOND[unit]) for speed in speeds]
    return Stretch(length, times, f"length {written(length)} m, speed {written(*speeds)} {unit}")


def usual_link():
    return draw_stretch(between(50, 900), 20, 70)


def usual_lane():
    return draw_stretch(between(10, 70), 20, 40)


def draw_site(name, cycle, new_lane, is_brief):
    shortest, longest = (2 * TENTH, cycle / 20) if is_brief else (cycle / 5, cycle / 3)
    times = [between(shortest, longest) for _ in DIRECTIONS]
    if rng.random() < 0.25:
        times[1] = times[0]
    if rng.random() < 0.5:
        return Site(name, [cycle - red for red in times] if is_brief else times, NO_LANE, None)
    lane = new_lane()
    return Site(name, times, lane, [ceil(time * 10) * TENTH + between(0, 1) for time in lane.times])


def draw_road(count, cycle, new_link=usual_link, new_lane=usual_lane, is_brief=False):
    """If `is_brief`, lanes get greens, and other signals reds, of about a column of the chart."""
    sites, links = [], []
    for at in range(count):
        if at > 0:
            links.append(new_link())
        sites.append(draw_site(f"S{at}", cycle, new_lane, is_brief))
    return Road(cycle, sites, links)


def road_file(road):
    lines = [f"cycle: {written(road.cycle)} s"]
    for at, site in enumerate(road.sites):
        if at > 0:
            lines.append(f"road: {road.links[at - 1].fields}")
        green = f"green {written(*site.greens)} s"
        if site.lane is NO_LANE:
            lines.append(f"signal {site.name}: {green}")
        else:
            all_red = f"all-red {written(*site.all_reds)} s"
            lines.append(f"single-lane {site.name}: {site.lane.fields}, {green}, {all_red}")
    return "\n".join(lines)


def positions(road):
    """Returns where each site's two signals stand."""
    found, distance = [], 0
    for at, site in enumerate(road.sites):
        distance += road.links[at - 1].length if at > 0 else 0
        found.append([distance, distance + site.lane.length])
        distance += site.lane.length
    return found


def arrivals(road, side):
    """Returns the time to drive from this direction's first signal to each site's."""
    count = len(road.sites)
    order = range(count) if side == 0 else range(count - 1, -1, -1)
    found, time = [None] * count, 0
    for at in order:
        found[at] = time
        if at != order[-1]:
            time += road.sites[at].lane.times[side] + road.links[at - side].times[side]
    return found
