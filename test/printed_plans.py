#!/usr/bin/env python3
"""Checks what the built program prints against the rules, in exact fractions, chart and all.

Each try_ function at the end draws one kind of road, from everyday ones to those at the limits.
"""
import re
from collections import namedtuple
from fractions import Fraction
from math import ceil

from csv_answer import check_csv
from drawn_roads import DIRECTIONS, NO_LANE, arrivals, draw_road, draw_stretch, positions, road_file
from helpers import TENTH, between, near_whole_cars, rng, run, short, written
from printed_chart import check_chart

# The figures in a row of the table. A plain signal's has no all-red.
Row = namedtuple("Row", "distance offset green green_ends all_red", defaults=[None])

# A band's summary. `fronts[at]` is when its first car reaches a site, going by the stated speeds.
Band = namedtuple("Band", "width first_site start end front_pinches back_pinches text_after fronts")


def read_table(output):
    """Returns a pair of rows for each site."""
    lines = re.findall(r"^S\d+ +(?:out|in)bound +(.*)$", output, re.M)
    rows = [Row(*map(Fraction, line.split())) for line in lines]
    return [rows[at : at + 2] for at in range(0, len(rows), 2)]


def read_band(road, side, output):
    summary = re.search(
        rf"The {DIRECTIONS[side]} band is (?P<width>\S+) s wide, "
        r"and passes (?P<first>\S+) from (?P<start>\S+) until (?P<end>\S+)\.\n"
        r".*front by: (?P<front>.*)\n.*back by:  (?P<back>.*)\n",
        output,
    )
    start = Fraction(summary["start"])
    return Band(
        width=Fraction(summary["width"]),
        first_site=summary["first"],
        start=start,
        end=Fraction(summary["end"]),
        front_pinches=set(summary["front"].split(", ")),
        back_pinches=set(summary["back"].split(", ")),
        text_after=output[summary.end() :],
        fronts=[start + time for time in arrivals(road, side)],
    )


def check_table(road, table):
    assert [[row.distance for row in rows] for rows in table] == positions(road)
    for site, rows in zip(road.sites, table):
        for side, row in enumerate(rows):
            opposing = rows[1 - side]
            assert row.green == site.greens[side]
            assert row.green_ends == (row.offset + row.green) % road.cycle
            if site.lane is NO_LANE:
                assert row.all_red is None and row.offset == opposing.offset
            else:
                assert row.all_red == (opposing.offset - row.offset) % road.cycle - row.green
                assert row.all_red >= site.all_reds[side]


def spare_green(road, table, side, band):
    """Yields each site's name, and how much of its green is left before and after the band."""
    for site, rows, front in zip(road.sites, table, band.fronts):
        before = (front - rows[side].offset) % road.cycle
        yield site.name, before, rows[side].green - before - band.width


def check_band(road, table, side, band):
    assert band.width > 0 and (band.start + band.width) % road.cycle == band.end
    assert band.first_site == road.sites[0 if side == 0 else -1].name
    for name, _, after in spare_green(road, table, side, band):
        assert after >= 0, f"an {DIRECTIONS[side]} car meets red at {name}:\n{road_file(road)}"


def check_pinches(road, table, side, band):
    spare = list(spare_green(road, table, side, band))
    assert band.front_pinches == {name for name, before, _ in spare if before < TENTH}
    assert band.back_pinches == {name for name, _, after in spare if after < TENTH}


def queue_warnings(road):
    """Counts the cars that each lane's greens let in, and those that the road beyond can hold."""
    for at, site in enumerate(road.sites):
        for side, following in enumerate([at + 1, at - 1]):
            if site.lane is NO_LANE or following not in range(len(road.sites)):
                continue
            cars, room = ceil(site.greens[side] / 2), road.links[min(at, following)].length
            if cars > room // 6:
                yield (
                    f"Warning: the {DIRECTIONS[side]} queue at {road.sites[following].name} "
                    f"could back into {site.name}: "
                    f"it needs {short(6 * cars)} m, and has {short(room)} m.\n"
                )


def amber_warnings(road, table):
    """Sends a car into each lane as its amber ends, and sees if it's out before the all-red is."""
    for site, rows in zip(road.sites, table):
        for side, direction in enumerate(DIRECTIONS):
            leaves, all_red = 3 + site.lane.times[side], rows[side].all_red
            if site.lane is not NO_LANE and leaves > all_red:
                yield (
                    f"Warning: the {direction} all-red at {site.name} leaves too little for amber: "
                    f"it needs {short(ceil(leaves * 10) * TENTH)} s, and has {short(all_red)} s.\n"
                )


def band_warnings(bands):
    for direction, band in zip(DIRECTIONS, bands):
        if band.width < 2:
            yield f"Warning: the {direction} band is only {written(band.width)} s wide.\n"


def check_warnings(road, table, bands):
    """Nothing else follows the last band's summary."""
    warnings = "".join([*queue_warnings(road), *amber_warnings(road, table), *band_warnings(bands)])
    assert bands[-1].text_after == (warnings and "\n" + warnings), road_file(road)


def check_plan(road, output):
    table = read_table(output)
    bands = [read_band(road, side, output) for side in range(2)]
    check_table(road, table)
    for side, band in enumerate(bands):
        check_band(road, table, side, band)
        check_pinches(road, table, side, band)
    check_warnings(road, table, bands)
    check_chart(road, table, bands, output)


def check_road(road):
    """Returns whether the road has a two-way band."""
    text = road_file(road)
    answer = run(text)
    check_csv(text, answer)
    if answer.output.startswith("No two-way band"):
        assert answer.exit_code == 1 and "Warning" not in answer.output
        return False
    assert answer.exit_code == 0, answer.errors
    check_plan(road, answer.output)
    return True


def try_everyday_roads():
    found = [check_road(draw_road(rng.randint(1, 8), between(90, 150))) for _ in range(300)]
    assert True in found and False in found


def try_a_very_long_road():
    def longest():
        return draw_stretch(1_000_000, 100_000, 1_000_000)

    assert check_road(draw_road(2000, Fraction(1_000_000), longest, longest))


def try_the_longest_and_shortest_drives():
    road = draw_road(
        2,
        Fraction(1_000_000),
        new_link=lambda: draw_stretch(1_000_000, TENTH, TENTH),
        new_lane=lambda: draw_stretch(TENTH, 1_000_000, 1_000_000),
    )
    assert check_road(road)


def try_the_longest_axis_labels():
    assert check_road(draw_road(3, Fraction("999999.9")))


def try_queues_that_nearly_fit():
    def close():
        return draw_stretch(near_whole_cars(8, 26), 20, 70)

    found = [check_road(draw_road(rng.randint(2, 5), between(90, 150), close)) for _ in range(300)]
    assert True in found and False in found


def try_the_longest_queues_on_the_shortest_roads():
    assert check_road(draw_road(200, Fraction(1_000_000), lambda: draw_stretch(TENTH, 20, 70)))


def try_greens_and_reds_between_two_columns():
    roads = [draw_road(rng.randint(1, 5), between(90, 400), is_brief=True) for _ in range(300)]
    assert [check_road(road) for road in roads].count(True) > 100


try_everyday_roads()
try_a_very_long_road()
try_the_longest_and_shortest_drives()
try_the_longest_axis_labels()
try_queues_that_nearly_fit()
try_the_longest_queues_on_the_shortest_roads()
try_greens_and_reds_between_two_columns()
