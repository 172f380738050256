#!/usr/bin/env python3
"""Checks what the built program prints against the rules, in exact fractions, chart and all.

It tries roads of a realistic size, and then a very long one with numbers at their limits.
"""
import re
from collections import deque, namedtuple
from fractions import Fraction
from math import ceil, floor

from csv_answer import check_csv
from helpers import TENTH, between, near_whole_cars, rng, run, short, written

DIRECTIONS = ["outbound", "inbound"]
METERS_PER_SECOND = {"km/h": Fraction(1000, 3600), "mph": Fraction("1609.344") / 3600}

# `times` holds the driving time in each direction.
Stretch = namedtuple("Stretch", "length times")
NO_LANE = Stretch(0, [0, 0])


def stretch(length, slowest, fastest):
    """Returns a stretch's fields for the file, and the stretch."""
    unit = rng.choice(list(METERS_PER_SECOND))
    speeds = [between(slowest, fastest) for _ in DIRECTIONS]
    fields = f"length {written(length)} m, speed {written(*speeds)} {unit}"
    return fields, Stretch(length, [length / (speed * METERS_PER_SECOND[unit]) for speed in speeds])


def make_road(count, cycle, new_link, new_lane, is_brief):
    """If `is_brief`, lanes get greens, and other signals reds, of about a column of the chart."""
    lines, sites, links = [f"cycle: {written(cycle)} s"], [], []
    for at in range(count):
        if at > 0:
            fields, link = new_link()
            lines.append(f"road: {fields}")
            links.append(link)
        shortest, longest = (2 * TENTH, cycle / 20) if is_brief else (cycle / 5, cycle / 3)
        green = [between(shortest, longest) for _ in DIRECTIONS]
        if rng.random() < 0.25:
            green[1] = green[0]
        if rng.random() < 0.5:
            if is_brief:
                green = [cycle - red for red in green]
            lines.append(f"signal S{at}: green {written(*green)} s")
            sites.append((green, NO_LANE, None))
        else:
            fields, lane = new_lane()
            all_red = [ceil(time * 10) * TENTH + between(0, 1) for time in lane.times]
            timings = f"green {written(*green)} s, all-red {written(*all_red)} s"
            lines.append(f"single-lane S{at}: {fields}, {timings}")
            sites.append((green, lane, all_red))
    return "\n".join(lines), sites, links


def positions(sites, links):
    """Returns where each signal stands, with each site's outbound one before its inbound one."""
    found, distance = [], 0
    for at, (_, lane, _) in enumerate(sites):
        distance += links[at - 1].length if at > 0 else 0
        found += [distance, distance + lane.length]
        distance += lane.length
    return found


def arrivals(sites, links, side):
    """Returns the time to drive from this direction's first signal to each site's."""
    order = range(len(sites)) if side == 0 else range(len(sites) - 1, -1, -1)
    found, time = {}, 0
    for at in order:
        found[at] = time
        if at != order[-1]:
            time += sites[at][1].times[side] + links[at - side].times[side]
    return found


class Chart:
    """Reads the chart from the top, and checks each row. Its times are in tenths of a second."""

    def __init__(self, output, cycle, widths, road_length):
        lines = output.split("\n\n")[2].splitlines()
        self.cycle, self.road_length = int(cycle * 10), road_length
        self.widths = [int(width * 10) for width in widths]
        self.instants = [column * self.cycle // 32 % self.cycle for column in range(64)]
        self.first_column = lines[1].index("|") + 1
        self.axis, self.rows = lines[0], deque(lines[1:])
        self.notes = deque(output.split("\n\n")[3].splitlines()[1:])

    def check_axis(self):
        labels = re.finditer(r"[\d.]+", self.axis)
        found = {label.start() - self.first_column: Fraction(label[0]) * 10 for label in labels}
        labeled = range(0, 64, 16 if self.cycle > 1_000_000 else 8)
        assert found == {column: self.instants[column] for column in labeled}, self.axis

    def columns_during(self, start, duration):
        # Long fractions are slow. All else is whole, so a half can stand for any fractional part.
        halves = floor(start) + ceil(start)
        return [(2 * time - halves) % (2 * self.cycle) < 2 * duration for time in self.instants]

    def next_row(self, edge):
        """Returns the words to the left of the frame, the cells, and where each band is marked."""
        row = self.rows.popleft()
        label, frame = row[: self.first_column - 1], row[self.first_column - 1 :]
        assert len(frame) == 66 and frame[0] == frame[-1] == edge, row
        cells = frame[1:-1]
        return label.split(), cells, [[cell in marks for cell in cells] for marks in ("\\X", "/X")]

    def check_signal(self, name, distance, offset, green, fronts):
        """`fronts` has None for a direction that this signal doesn't face."""
        label, cells, marked = self.next_row("|")
        assert label[:-1] == name and Fraction(label[-1]) == distance, label
        is_green = self.columns_during(int(offset * 10), int(green * 10))
        assert [cell != "#" for cell in cells] == is_green, label
        if len(set(is_green)) == 1:
            times = [written(offset), written((offset + green) * 10 % self.cycle * TENTH)]
            color, (start, end) = ("red", times[::-1]) if is_green[0] else ("green", times)
            note = f"Too short to draw: the {color} at {' '.join(name)}, from {start} until {end}."
            assert self.notes and self.notes.popleft() == note, note
        for side, front in enumerate(fronts):
            width = 0 if front is None else self.widths[side]
            assert marked[side] == self.columns_during((front or 0) * 10, width), label

    def check_stretch(self, stretch, entering, is_lane):
        """`entering` is when the first car of each band enters the stretch."""
        rows = []
        while self.rows[0].startswith(" "):
            rows.append(self.next_row(":" if is_lane else "|"))
        steps = len(rows) + 1
        assert steps == max(2, floor(28 * stretch.length / self.road_length + Fraction(1, 2)))

        for step, (label, cells, marked) in enumerate(rows, 1):
            assert label == [] and set(cells) <= set(" \\/" if is_lane else " \\/X"), cells
            for side, driven in enumerate([step, steps - step]):
                front = (entering[side] + stretch.times[side] * Fraction(driven, steps)) * 10
                width = max(self.widths[side], 0 if is_lane else ceil(Fraction(self.cycle, 32)))
                assert marked[side] == self.columns_during(front, width), cells


def check_chart(chart, sites, links, table, fronts):
    """`fronts[side][at]` is when the first car of a band reaches its signal at a site."""
    chart.check_axis()
    for at, (greens, lane, _) in enumerate(sites):
        outbound, inbound = fronts[0][at], fronts[1][at]
        if at > 0:
            left_last_site = fronts[0][at - 1] + sites[at - 1][1].times[0]
            chart.check_stretch(links[at - 1], [left_last_site, inbound + lane.times[1]], False)
        if lane is NO_LANE and greens[0] == greens[1]:
            chart.check_signal([f"S{at}"], *table[2 * at][:3], [outbound, inbound])
            continue
        chart.check_signal([f"S{at}", "(out)"], *table[2 * at][:3], [outbound, None])
        if lane is not NO_LANE:
            chart.check_stretch(lane, [outbound, inbound], True)
        chart.check_signal([f"S{at}", "(in)"], *table[2 * at + 1][:3], [None, inbound])
    assert not chart.rows and not chart.notes


def queue_warnings(sites, links):
    """Counts the cars that each lane's greens let in, and those that the road beyond can hold."""
    for at, (greens, lane, _) in enumerate(sites):
        for side, following in enumerate([at + 1, at - 1]):
            if lane is NO_LANE or following not in range(len(sites)):
                continue
            cars, room = ceil(greens[side] / 2), links[min(at, following)].length
            if cars > room // 6:
                yield (
                    f"Warning: the {DIRECTIONS[side]} queue at S{following} could back into S{at}: "
                    f"it needs {short(6 * cars)} m, and has {short(room)} m.\n"
                )


def amber_warnings(sites, rows):
    """Sends a car into each lane as its amber ends, and sees if it's out before the all-red is."""
    for at, (_, lane, _) in enumerate(sites):
        for side, direction in enumerate(DIRECTIONS):
            leaves, all_red = 3 + lane.times[side], rows[2 * at + side][-1]
            if lane is not NO_LANE and leaves > all_red:
                yield (
                    f"Warning: the {direction} all-red at S{at} leaves too little for amber: "
                    f"it needs {short(ceil(leaves * 10) * TENTH)} s, and has {short(all_red)} s.\n"
                )


def band_warnings(widths):
    for direction, width in zip(DIRECTIONS, widths):
        if width < 2:
            yield f"Warning: the {direction} band is only {written(width)} s wide.\n"


def check_road(count, cycle, new_link, new_lane, is_brief=False):
    """Returns whether the road has a two-way band."""
    text, sites, links = make_road(count, cycle, new_link, new_lane, is_brief)
    answer = run(text)
    check_csv(text, answer)
    if answer.output.startswith("No two-way band"):
        assert answer.exit_code == 1 and "Warning" not in answer.output
        return False
    assert answer.exit_code == 0, answer.errors

    table = re.findall(r"^S\d+ +(?:out|in)bound +(.*)$", answer.output, re.M)
    rows = [[Fraction(cell) for cell in row.split()] for row in table]
    assert [row[0] for row in rows] == positions(sites, links)

    widths, fronts = [], []
    for side, direction in enumerate(DIRECTIONS):
        summary = re.search(
            rf"The {direction} band is (\S+) s wide, and passes (\S+) from (\S+) until (\S+)\.\n"
            r".*front by: (.*)\n.*back by:  (.*)\n",
            answer.output,
        )
        width, start, end = (Fraction(summary[group]) for group in (1, 3, 4))
        order = range(count) if side == 0 else range(count - 1, -1, -1)
        assert width > 0 and (start + width) % cycle == end and summary[2] == f"S{order[0]}"

        widths.append(width)
        fronts.append({at: start + time for at, time in arrivals(sites, links, side).items()})
        front, back = set(), set()
        for at in order:
            greens, _, all_red = sites[at]
            _, offset, green, green_ends, *rest = rows[2 * at + side]
            opposing = rows[2 * at + 1 - side][1]
            assert green == greens[side] and green_ends == (offset + green) % cycle
            if all_red:
                assert rest == [(opposing - offset) % cycle - green] and rest[0] >= all_red[side]
            else:
                assert rest == [] and offset == opposing

            before = (fronts[side][at] - offset) % cycle
            after = green - before - width
            assert after >= 0, f"an {direction} car meets red at S{at}:\n{text}"
            if before < TENTH:
                front.add(f"S{at}")
            if after < TENTH:
                back.add(f"S{at}")
        assert (front, back) == (set(summary[5].split(", ")), set(summary[6].split(", ")))

    # Nothing else follows the last band's summary.
    warnings = "".join(
        [*queue_warnings(sites, links), *amber_warnings(sites, rows), *band_warnings(widths)]
    )
    assert answer.output[summary.end() :] == (warnings and "\n" + warnings), text

    check_chart(Chart(answer.output, cycle, widths, rows[-1][0]), sites, links, rows, fronts)
    return True


found = [
    check_road(
        rng.randint(1, 8),
        between(90, 150),
        lambda: stretch(between(50, 900), 20, 70),
        lambda: stretch(between(10, 70), 20, 40),
    )
    for _ in range(300)
]
assert True in found and False in found

assert check_road(
    2000,
    Fraction(1_000_000),
    lambda: stretch(1_000_000, 100_000, 1_000_000),
    lambda: stretch(1_000_000, 100_000, 1_000_000),
)
assert check_road(
    2,
    Fraction(1_000_000),
    lambda: stretch(1_000_000, TENTH, TENTH),
    lambda: stretch(TENTH, 1_000_000, 1_000_000),
)

# The longest labels that the time axis can have.
assert check_road(
    3,
    Fraction("999999.9"),
    lambda: stretch(between(50, 900), 20, 70),
    lambda: stretch(between(10, 70), 20, 40),
)

# Sites that are close, on roads that hold a whole number of cars or miss it by a tenth of a meter.
found = [
    check_road(
        rng.randint(2, 5),
        between(90, 150),
        lambda: stretch(near_whole_cars(8, 26), 20, 70),
        lambda: stretch(between(10, 70), 20, 40),
    )
    for _ in range(300)
]
assert True in found and False in found

# The longest queues, on the shortest roads.
assert check_road(
    200,
    Fraction(1_000_000),
    lambda: stretch(TENTH, 20, 70),
    lambda: stretch(between(10, 70), 20, 40),
)

# Greens and reds that may fall between two columns.
found = [
    check_road(
        rng.randint(1, 5),
        between(90, 400),
        lambda: stretch(between(50, 900), 20, 70),
        lambda: stretch(between(10, 70), 20, 40),
        is_brief=True,
    )
    for _ in range(300)
]
assert found.count(True) > 100
