#!/usr/bin/env python3
"""Checks what the built program prints against the rules, in exact fractions, chart and all.

Each try_ function at the end draws one kind of road, from everyday ones to those at the limits.
"""
import re
from collections import deque
from fractions import Fraction
from math import ceil, floor

from csv_answer import check_csv
from drawn_roads import DIRECTIONS, NO_LANE, arrivals, draw_road, draw_stretch, positions, road_file
from helpers import TENTH, between, near_whole_cars, rng, run, short, written


class Chart:
    """Reads the chart from the top, and checks each row. Its times are in tenths of a second."""

    def __init__(self, output, cycle, widths, road_length):
        lines = output.split("\n\n")[2].splitlines()
        self.cycle, self.road_length = int(cycle * 10), road_length
        self.widths = [int(width * 10) for width in widths]
        self.instants = [column * self.cycle // 32 % self.cycle for column in range(64)]
        self.first_column = lines[1].index("|") + 1
        self.axis, self.rows = lines[0], deque(lines[1:])
        self.notes = deque(output.split("\n\n")[3].splitlines()[1:])

    def check_axis(self):
        labels = re.finditer(r"[\d.]+", self.axis)
        found = {label.start() - self.first_column: Fraction(label[0]) * 10 for label in labels}
        labeled = range(0, 64, 16 if self.cycle > 1_000_000 else 8)
        assert found == {column: self.instants[column] for column in labeled}, self.axis

    def columns_during(self, start, duration):
        # Long fractions are slow. All else is whole, so a half can stand for any fractional part.
        halves = floor(start) + ceil(start)
        return [(2 * time - halves) % (2 * self.cycle) < 2 * duration for time in self.instants]

    def next_row(self, edge):
        """Returns the words to the left of the frame, the cells, and where each band is marked."""
        row = self.rows.popleft()
        label, frame = row[: self.first_column - 1], row[self.first_column - 1 :]
        assert len(frame) == 66 and frame[0] == frame[-1] == edge, row
        cells = frame[1:-1]
        return label.split(), cells, [[cell in marks for cell in cells] for marks in ("\\X", "/X")]

    def check_signal(self, name, distance, offset, green, fronts):
        """`fronts` has None for a direction that this signal doesn't face."""
        label, cells, marked = self.next_row("|")
        assert label[:-1] == name and Fraction(label[-1]) == distance, label
        is_green = self.columns_during(int(offset * 10), int(green * 10))
        assert [cell != "#" for cell in cells] == is_green, label
        if len(set(is_green)) == 1:
            times = [written(offset), written((offset + green) * 10 % self.cycle * TENTH)]
            color, (start, end) = ("red", times[::-1]) if is_green[0] else ("green", times)
            note = f"Too short to draw: the {color} at {' '.join(name)}, from {start} until {end}."
            assert self.notes and self.notes.popleft() == note, note
        for side, front in enumerate(fronts):
            width = 0 if front is None else self.widths[side]
            assert marked[side] == self.columns_during((front or 0) * 10, width), label

    def check_stretch(self, stretch, entering, is_lane):
        """`entering` is when the first car of each band enters the stretch."""
        rows = []
        while self.rows[0].startswith(" "):
            rows.append(self.next_row(":" if is_lane else "|"))
        steps = len(rows) + 1
        assert steps == max(2, floor(28 * stretch.length / self.road_length + Fraction(1, 2)))

        for step, (label, cells, marked) in enumerate(rows, 1):
            assert label == [] and set(cells) <= set(" \\/" if is_lane else " \\/X"), cells
            for side, driven in enumerate([step, steps - step]):
                front = (entering[side] + stretch.times[side] * Fraction(driven, steps)) * 10
                width = max(self.widths[side], 0 if is_lane else ceil(Fraction(self.cycle, 32)))
                assert marked[side] == self.columns_during(front, width), cells


def check_chart(chart, sites, links, table, fronts):
    """`fronts[side][at]` is when the first car of a band reaches its signal at a site."""
    chart.check_axis()
    for at, site in enumerate(sites):
        greens, lane = site.greens, site.lane
        outbound, inbound = fronts[0][at], fronts[1][at]
        if at > 0:
            left_last_site = fronts[0][at - 1] + sites[at - 1].lane.times[0]
            chart.check_stretch(links[at - 1], [left_last_site, inbound + lane.times[1]], False)
        if lane is NO_LANE and greens[0] == greens[1]:
            chart.check_signal([f"S{at}"], *table[2 * at][:3], [outbound, inbound])
            continue
        chart.check_signal([f"S{at}", "(out)"], *table[2 * at][:3], [outbound, None])
        if lane is not NO_LANE:
            chart.check_stretch(lane, [outbound, inbound], True)
        chart.check_signal([f"S{at}", "(in)"], *table[2 * at + 1][:3], [None, inbound])
    assert not chart.rows and not chart.notes


def queue_warnings(sites, links):
    """Counts the cars that each lane's greens let in, and those that the road beyond can hold."""
    for at, site in enumerate(sites):
        greens, lane = site.greens, site.lane
        for side, following in enumerate([at + 1, at - 1]):
            if lane is NO_LANE or following not in range(len(sites)):
                continue
            cars, room = ceil(greens[side] / 2), links[min(at, following)].length
            if cars > room // 6:
                yield (
                    f"Warning: the {DIRECTIONS[side]} queue at S{following} could back into S{at}: "
                    f"it needs {short(6 * cars)} m, and has {short(room)} m.\n"
                )


def amber_warnings(sites, rows):
    """Sends a car into each lane as its amber ends, and sees if it's out before the all-red is."""
    for at, site in enumerate(sites):
        lane = site.lane
        for side, direction in enumerate(DIRECTIONS):
            leaves, all_red = 3 + lane.times[side], rows[2 * at + side][-1]
            if lane is not NO_LANE and leaves > all_red:
                yield (
                    f"Warning: the {direction} all-red at S{at} leaves too little for amber: "
                    f"it needs {short(ceil(leaves * 10) * TENTH)} s, and has {short(all_red)} s.\n"
                )


def band_warnings(widths):
    for direction, width in zip(DIRECTIONS, widths):
        if width < 2:
            yield f"Warning: the {direction} band is only {written(width)} s wide.\n"


def check_road(road):
    """Returns whether the road has a two-way band."""
    cycle, sites, links = road
    text, count = road_file(road), len(sites)
    answer = run(text)
    check_csv(text, answer)
    if answer.output.startswith("No two-way band"):
        assert answer.exit_code == 1 and "Warning" not in answer.output
        return False
    assert answer.exit_code == 0, answer.errors

    table = re.findall(r"^S\d+ +(?:out|in)bound +(.*)$", answer.output, re.M)
    rows = [[Fraction(cell) for cell in row.split()] for row in table]
    assert [row[0] for row in rows] == [distance for pair in positions(road) for distance in pair]

    widths, fronts = [], []
    for side, direction in enumerate(DIRECTIONS):
        summary = re.search(
            rf"The {direction} band is (\S+) s wide, and passes (\S+) from (\S+) until (\S+)\.\n"
            r".*front by: (.*)\n.*back by:  (.*)\n",
            answer.output,
        )
        width, start, end = (Fraction(summary[group]) for group in (1, 3, 4))
        order = range(count) if side == 0 else range(count - 1, -1, -1)
        assert width > 0 and (start + width) % cycle == end and summary[2] == f"S{order[0]}"

        widths.append(width)
        fronts.append([start + time for time in arrivals(road, side)])
        front, back = set(), set()
        for at in order:
            greens, all_red = sites[at].greens, sites[at].all_reds
            _, offset, green, green_ends, *rest = rows[2 * at + side]
            opposing = rows[2 * at + 1 - side][1]
            assert green == greens[side] and green_ends == (offset + green) % cycle
            if all_red:
                assert rest == [(opposing - offset) % cycle - green] and rest[0] >= all_red[side]
            else:
                assert rest == [] and offset == opposing

            before = (fronts[side][at] - offset) % cycle
            after = green - before - width
            assert after >= 0, f"an {direction} car meets red at S{at}:\n{text}"
            if before < TENTH:
                front.add(f"S{at}")
            if after < TENTH:
                back.add(f"S{at}")
        assert (front, back) == (set(summary[5].split(", ")), set(summary[6].split(", ")))

    # Nothing else follows the last band's summary.
    warnings = "".join(
        [*queue_warnings(sites, links), *amber_warnings(sites, rows), *band_warnings(widths)]
    )
    assert answer.output[summary.end() :] == (warnings and "\n" + warnings), text

    check_chart(Chart(answer.output, cycle, widths, rows[-1][0]), sites, links, rows, fronts)
    return True


def try_everyday_roads():
    found = [check_road(draw_road(rng.randint(1, 8), between(90, 150))) for _ in range(300)]
    assert True in found and False in found


def try_a_very_long_road():
    def longest():
        return draw_stretch(1_000_000, 100_000, 1_000_000)

    assert check_road(draw_road(2000, Fraction(1_000_000), longest, longest))


def try_the_longest_and_shortest_drives():
    road = draw_road(
        2,
        Fraction(1_000_000),
        new_link=lambda: draw_stretch(1_000_000, TENTH, TENTH),
        new_lane=lambda: draw_stretch(TENTH, 1_000_000, 1_000_000),
    )
    assert check_road(road)


def try_the_longest_axis_labels():
    assert check_road(draw_road(3, Fraction("999999.9")))


def try_queues_that_nearly_fit():
    def close():
        return draw_stretch(near_whole_cars(8, 26), 20, 70)

    found = [check_road(draw_road(rng.randint(2, 5), between(90, 150), close)) for _ in range(300)]
    assert True in found and False in found


def try_the_longest_queues_on_the_shortest_roads():
    assert check_road(draw_road(200, Fraction(1_000_000), lambda: draw_stretch(TENTH, 20, 70)))


def try_greens_and_reds_between_two_columns():
    roads = [draw_road(rng.randint(1, 5), between(90, 400), is_brief=True) for _ in range(300)]
    assert [check_road(road) for road in roads].count(True) > 100


try_everyday_roads()
try_a_very_long_road()
try_the_longest_and_shortest_drives()
try_the_longest_axis_labels()
try_queues_that_nearly_fit()
try_the_longest_queues_on_the_shortest_roads()
try_greens_and_reds_between_two_columns()
