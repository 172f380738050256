#!/usr/bin/env python3
"""Checks what the built program prints against the rules, in exact fractions.

It tries roads of a realistic size, and then a very long one with numbers at their limits.
"""
import os
import random
import re
import subprocess
from collections import namedtuple
from fractions import Fraction
from math import ceil

DIRECTIONS = ["outbound", "inbound"]
METERS_PER_SECOND = {"km/h": Fraction(1000, 3600), "mph": Fraction("1609.344") / 3600}
TENTH = Fraction(1, 10)
rng = random.Random(1)

# `times` holds the driving time in each direction.
Stretch = namedtuple("Stretch", "length times")
NO_LANE = Stretch(0, [0, 0])


def between(low, high):
    return rng.randint(int(low * 10), int(high * 10)) * TENTH


def written(*numbers):
    return "/".join(f"{float(number):.1f}" for number in numbers)


def stretch(length, slowest, fastest):
    """Returns a stretch's fields for the file, and the stretch."""
    unit = rng.choice(list(METERS_PER_SECOND))
    speeds = [between(slowest, fastest) for _ in DIRECTIONS]
    fields = f"length {written(length)} m, speed {written(*speeds)} {unit}"
    return fields, Stretch(length, [length / (speed * METERS_PER_SECOND[unit]) for speed in speeds])


def make_road(count, cycle, new_link, new_lane):
    lines, sites, links = [f"cycle: {written(cycle)} s"], [], []
    for at in range(count):
        if at > 0:
            fields, link = new_link()
            lines.append(f"road: {fields}")
            links.append(link)
        green = [between(cycle / 5, cycle / 3) for _ in DIRECTIONS]
        if rng.random() < 0.5:
            lines.append(f"signal S{at}: green {written(*green)} s")
            sites.append((green, NO_LANE, None))
        else:
            fields, lane = new_lane()
            all_red = [ceil(time * 10) * TENTH + between(0, 1) for time in lane.times]
            timings = f"green {written(*green)} s, all-red {written(*all_red)} s"
            lines.append(f"single-lane S{at}: {fields}, {timings}")
            sites.append((green, lane, all_red))
    return "\n".join(lines), sites, links


def positions(sites, links):
    """Returns where each signal stands, with each site's outbound one before its inbound one."""
    found, distance = [], 0
    for at, (_, lane, _) in enumerate(sites):
        distance += links[at - 1].length if at > 0 else 0
        found += [distance, distance + lane.length]
        distance += lane.length
    return found


def check_road(count, cycle, new_link, new_lane):
    """Returns whether the road has a two-way band."""
    text, sites, links = make_road(count, cycle, new_link, new_lane)
    run = subprocess.run([os.environ["PROGRAM"]], input=text, capture_output=True, text=True)
    if run.stdout.startswith("No two-way band"):
        assert run.returncode == 1
        return False
    assert run.returncode == 0, run.stderr

    table = re.findall(r"^S\d+ +(?:out|in)bound +(.*)$", run.stdout, re.M)
    rows = [[Fraction(cell) for cell in row.split()] for row in table]
    assert [row[0] for row in rows] == positions(sites, links)

    for side, direction in enumerate(DIRECTIONS):
        summary = re.search(
            rf"The {direction} band is (\S+) s wide, and passes (\S+) from (\S+) until (\S+)\.\n"
            r".*front by: (.*)\n.*back by:  (.*)\n",
            run.stdout,
        )
        width, start, end = (Fraction(summary[group]) for group in (1, 3, 4))
        order = range(count) if side == 0 else range(count - 1, -1, -1)
        assert width > 0 and (start + width) % cycle == end and summary[2] == f"S{order[0]}"

        arrival, front, back = start, set(), set()
        for at in order:
            greens, lane, all_red = sites[at]
            _, offset, green, green_ends, *rest = rows[2 * at + side]
            opposing = rows[2 * at + 1 - side][1]
            assert green == greens[side] and green_ends == (offset + green) % cycle
            if all_red:
                assert rest == [(opposing - offset) % cycle - green] and rest[0] >= all_red[side]
            else:
                assert rest == [] and offset == opposing

            before = (arrival - offset) % cycle
            after = green - before - width
            assert after >= 0, f"an {direction} car meets red at S{at}:\n{text}"
            if before < TENTH:
                front.add(f"S{at}")
            if after < TENTH:
                back.add(f"S{at}")
            if at != order[-1]:
                arrival += lane.times[side] + links[at - side].times[side]
        assert (front, back) == (set(summary[5].split(", ")), set(summary[6].split(", ")))
    return True


found = [
    check_road(
        rng.randint(1, 8),
        between(90, 150),
        lambda: stretch(between(50, 900), 20, 70),
        lambda: stretch(between(10, 70), 20, 40),
    )
    for _ in range(300)
]
assert True in found and False in found

assert check_road(
    2000,
    Fraction(1_000_000),
    lambda: stretch(1_000_000, 100_000, 1_000_000),
    lambda: stretch(1_000_000, 100_000, 1_000_000),
)
assert check_road(
    2,
    Fraction(1_000_000),
    lambda: stretch(1_000_000, TENTH, TENTH),
    lambda: stretch(TENTH, 1_000_000, 1_000_000),
)
