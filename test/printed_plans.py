#!/usr/bin/env python3
"""Checks what the built program prints against the rules, in exact fractions, chart and all.

Each try_ function at the end draws one kind of road, from everyday ones to those at the limits.
"""
import re
from collections import deque, namedtuple
from fractions import Fraction
from math import ceil, floor

from csv_answer import check_csv
from drawn_roads import DIRECTIONS, NO_LANE, arrivals, draw_road, draw_stretch, positions, road_file
from helpers import TENTH, between, near_whole_cars, rng, run, short, written

# The figures in a row of the table. A plain signal's has no all-red.
Row = namedtuple("Row", "distance offset green green_ends all_red", defaults=[None])

# A band's summary. `fronts[at]` is when its first car reaches a site, going by the stated speeds.
Band = namedtuple("Band", "width first_site start end front_pinches back_pinches text_after fronts")


class Chart:
    """Reads the chart from the top, and checks each row. Its times are in tenths of a second."""

    def __init__(self, output, cycle, widths, road_length):
        lines = output.split("\n\n")[2].splitlines()
        self.cycle, self.road_length = int(cycle * 10), road_length
        self.widths = [int(width * 10) for width in widths]
        self.instants = [column * self.cycle // 32 % self.cycle for column in range(64)]
        self.first_column = lines[1].index("|") + 1
        self.axis, self.rows = lines[0], deque(lines[1:])
        self.notes = deque(output.split("\n\n")[3].splitlines()[1:])

    def check_axis(self):
        labels = re.finditer(r"[\d.]+", self.axis)
        found = {label.start() - self.first_column: Fraction(label[0]) * 10 for label in labels}
        labeled = range(0, 64, 16 if self.cycle > 1_000_000 else 8)
        assert found == {column: self.instants[column] for column in labeled}, self.axis

    def columns_during(self, start, duration):
        # Long fractions are slow. All else is whole, so a half can stand for any fractional part.
        halves = floor(start) + ceil(start)
        return [(2 * time - halves) % (2 * self.cycle) < 2 * duration for time in self.instants]

    def next_row(self, edge):
        """Returns the words to the left of the frame, the cells, and where each band is marked."""
        row = self.rows.popleft()
        label, frame = row[: self.first_column - 1], row[self.first_column - 1 :]
        assert len(frame) == 66 and frame[0] == frame[-1] == edge, row
        cells = frame[1:-1]
        return label.split(), cells, [[cell in marks for cell in cells] for marks in ("\\X", "/X")]

    def check_signal(self, name, row, fronts):
        """`row` is the table's. `fronts` has None for a direction that this signal doesn't face."""
        label, cells, marked = self.next_row("|")
        assert label[:-1] == name and Fraction(label[-1]) == row.distance, label
        is_green = self.columns_during(int(row.offset * 10), int(row.green * 10))
        assert [cell != "#" for cell in cells] == is_green, label
        if len(set(is_green)) == 1:
            times = [written(row.offset), written(row.green_ends)]
            color, (start, end) = ("red", times[::-1]) if is_green[0] else ("green", times)
            note = f"Too short to draw: the {color} at {' '.join(name)}, from {start} until {end}."
            assert self.notes and self.notes.popleft() == note, note
        for side, front in enumerate(fronts):
            width = 0 if front is None else self.widths[side]
            assert marked[side] == self.columns_during((front or 0) * 10, width), label

    def check_stretch(self, stretch, entering, is_lane):
        """`entering` is when the first car of each band enters the stretch."""
        rows = []
        while self.rows[0].startswith(" "):
            rows.append(self.next_row(":" if is_lane else "|"))
        steps = len(rows) + 1
        assert steps == max(2, floor(28 * stretch.length / self.road_length + Fraction(1, 2)))

        for step, (label, cells, marked) in enumerate(rows, 1):
            assert label == [] and set(cells) <= set(" \\/" if is_lane else " \\/X"), cells
            for side, driven in enumerate([step, steps - step]):
                front = (entering[side] + stretch.times[side] * Fraction(driven, steps)) * 10
                width = max(self.widths[side], 0 if is_lane else ceil(Fraction(self.cycle, 32)))
                assert marked[side] == self.columns_during(front, width), cells


def check_chart(road, table, bands, output):
    chart = Chart(output, road.cycle, [band.width for band in bands], positions(road)[-1][1])
    chart.check_axis()
    for at, (site, rows) in enumerate(zip(road.sites, table)):
        outbound, inbound = (band.fronts[at] for band in bands)
        if at > 0:
            left_last_site = bands[0].fronts[at - 1] + road.sites[at - 1].lane.times[0]
            entering = [left_last_site, inbound + site.lane.times[1]]
            chart.check_stretch(road.links[at - 1], entering, is_lane=False)
        if site.lane is NO_LANE and site.greens[0] == site.greens[1]:
            chart.check_signal([site.name], rows[0], [outbound, inbound])
            continue
        chart.check_signal([site.name, "(out)"], rows[0], [outbound, None])
        if site.lane is not NO_LANE:
            chart.check_stretch(site.lane, [outbound, inbound], is_lane=True)
        chart.check_signal([site.name, "(in)"], rows[1], [None, inbound])
    assert not chart.rows and not chart.notes


def read_table(output):
    """Returns a pair of rows for each site."""
    lines = re.findall(r"^S\d+ +(?:out|in)bound +(.*)$", output, re.M)
    rows = [Row(*map(Fraction, line.split())) for line in lines]
    return [rows[at : at + 2] for at in range(0, len(rows), 2)]


def read_band(road, side, output):
    summary = re.search(
        rf"The {DIRECTIONS[side]} band is (?P<width>\S+) s wide, "
        r"and passes (?P<first>\S+) from (?P<start>\S+) until (?P<end>\S+)\.\n"
        r".*front by: (?P<front>.*)\n.*back by:  (?P<back>.*)\n",
        output,
    )
    start = Fraction(summary["start"])
    return Band(
        width=Fraction(summary["width"]),
        first_site=summary["first"],
        start=start,
        end=Fraction(summary["end"]),
        front_pinches=set(summary["front"].split(", ")),
        back_pinches=set(summary["back"].split(", ")),
        text_after=output[summary.end() :],
        fronts=[start + time for time in arrivals(road, side)],
    )


def check_table(road, table):
    assert [[row.distance for row in rows] for rows in table] == positions(road)
    for site, rows in zip(road.sites, table):
        for side, row in enumerate(rows):
            opposing = rows[1 - side]
            assert row.green == site.greens[side]
            assert row.green_ends == (row.offset + row.green) % road.cycle
            if site.lane is NO_LANE:
                assert row.all_red is None and row.offset == opposing.offset
            else:
                assert row.all_red == (opposing.offset - row.offset) % road.cycle - row.green
                assert row.all_red >= site.all_reds[side]


def spare_green(road, table, side, band):
    """Yields each site's name, and how much of its green is left before and after the band."""
    for site, rows, front in zip(road.sites, table, band.fronts):
        before = (front - rows[side].offset) % road.cycle
        yield site.name, before, rows[side].green - before - band.width


def check_band(road, table, side, band):
    assert band.width > 0 and (band.start + band.width) % road.cycle == band.end
    assert band.first_site == road.sites[0 if side == 0 else -1].name
    for name, _, after in spare_green(road, table, side, band):
        assert after >= 0, f"an {DIRECTIONS[side]} car meets red at {name}:\n{road_file(road)}"


def check_pinches(road, table, side, band):
    spare = list(spare_green(road, table, side, band))
    assert band.front_pinches == {name for name, before, _ in spare if before < TENTH}
    assert band.back_pinches == {name for name, _, after in spare if after < TENTH}


def queue_warnings(road):
    """Counts the cars that each lane's greens let in, and those that the road beyond can hold."""
    for at, site in enumerate(road.sites):
        for side, following in enumerate([at + 1, at - 1]):
            if site.lane is NO_LANE or following not in range(len(road.sites)):
                continue
            cars, room = ceil(site.greens[side] / 2), road.links[min(at, following)].length
            if cars > room // 6:
                yield (
                    f"Warning: the {DIRECTIONS[side]} queue at {road.sites[following].name} "
                    f"could back into {site.name}: "
                    f"it needs {short(6 * cars)} m, and has {short(room)} m.\n"
                )


def amber_warnings(road, table):
    """Sends a car into each lane as its amber ends, and sees if it's out before the all-red is."""
    for site, rows in zip(road.sites, table):
        for side, direction in enumerate(DIRECTIONS):
            leaves, all_red = 3 + site.lane.times[side], rows[side].all_red
            if site.lane is not NO_LANE and leaves > all_red:
                yield (
                    f"Warning: the {direction} all-red at {site.name} leaves too little for amber: "
                    f"it needs {short(ceil(leaves * 10) * TENTH)} s, and has {short(all_red)} s.\n"
                )


def band_warnings(bands):
    for direction, band in zip(DIRECTIONS, bands):
        if band.width < 2:
            yield f"Warning: the {direction} band is only {written(band.width)} s wide.\n"


def check_warnings(road, table, bands):
    """Nothing else follows the last band's summary."""
    warnings = "".join([*queue_warnings(road), *amber_warnings(road, table), *band_warnings(bands)])
    assert bands[-1].text_after == (warnings and "\n" + warnings), road_file(road)


def check_plan(road, output):
    table = read_table(output)
    bands = [read_band(road, side, output) for side in range(2)]
    check_table(road, table)
    for side, band in enumerate(bands):
        check_band(road, table, side, band)
        check_pinches(road, table, side, band)
    check_warnings(road, table, bands)
    check_chart(road, table, bands, output)


def check_road(road):
    """Returns whether the road has a two-way band."""
    text = road_file(road)
    answer = run(text)
    check_csv(text, answer)
    if answer.output.startswith("No two-way band"):
        assert answer.exit_code == 1 and "Warning" not in answer.output
        return False
    assert answer.exit_code == 0, answer.errors
    check_plan(road, answer.output)
    return True


def try_everyday_roads():
    found = [check_road(draw_road(rng.randint(1, 8), between(90, 150))) for _ in range(300)]
    assert True in found and False in found


def try_a_very_long_road():
    def longest():
        return draw_stretch(1_000_000, 100_000, 1_000_000)

    assert check_road(draw_road(2000, Fraction(1_000_000), longest, longest))


def try_the_longest_and_shortest_drives():
    road = draw_road(
        2,
        Fraction(1_000_000),
        new_link=lambda: draw_stretch(1_000_000, TENTH, TENTH),
        new_lane=lambda: draw_stretch(TENTH, 1_000_000, 1_000_000),
    )
    assert check_road(road)


def try_the_longest_axis_labels():
    assert check_road(draw_road(3, Fraction("999999.9")))


def try_queues_that_nearly_fit():
    def close():
        return draw_stretch(near_whole_cars(8, 26), 20, 70)

    found = [check_road(draw_road(rng.randint(2, 5), between(90, 150), close)) for _ in range(300)]
    assert True in found and False in found


def try_the_longest_queues_on_the_shortest_roads():
    assert check_road(draw_road(200, Fraction(1_000_000), lambda: draw_stretch(TENTH, 20, 70)))


def try_greens_and_reds_between_two_columns():
    roads = [draw_road(rng.randint(1, 5), between(90, 400), is_brief=True) for _ in range(300)]
    assert [check_road(road) for road in roads].count(True) > 100


try_everyday_roads()
try_a_very_long_road()
try_the_longest_and_shortest_drives()
try_the_longest_axis_labels()
try_queues_that_nearly_fit()
try_the_longest_queues_on_the_shortest_roads()
try_greens_and_reds_between_two_columns()
