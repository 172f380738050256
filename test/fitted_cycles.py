#!/usr/bin/env python3
"""Does by hand what a range of cycles does, and expects the built program to print the same.

It fits the greens a second at a time, types each cycle in with ordinary greens, and compares the
shares as exact fractions. printed_plans.py checks the plans for such typed-in files.
"""
import re
from collections import Counter, namedtuple
from fractions import Fraction
from math import ceil, floor

from csv_answer import check_csv
from helpers import TENTH, Answer, between, near_whole_cars, rng, run, short, written

# `key` is "green", "green at least" or "red". A plain signal's `all_red` is None.
Site = namedtuple("Site", "key times all_red")


def road_file(cycles, sites, gaps):
    lines = [f"cycle: {cycles}"]
    for at, site in enumerate(sites):
        if at > 0:
            lines.append(f"road: length {written(gaps[at - 1])} m, speed 50/45 km/h")
        times = f"{site.key} {written(*site.times)} s"
        if site.all_red:
            lane = f"length 30 m, speed 30 km/h, all-red {written(*site.all_red)} s"
            lines.append(f"single-lane S{at}: {lane}, {times}")
        else:
            lines.append(f"signal S{at}: {times}")
    return "\n".join(lines)


def answer_for(cycles, sites, gaps):
    return run(road_file(cycles, sites, gaps))


def is_too_short(site, cycle):
    return sum(site.times + site.all_red) > cycle if site.all_red else max(site.times) >= cycle


def grown(site, cycle, rooms):
    """`rooms` has the length of the road beyond in each direction, or None at an end."""
    greens = list(site.times)

    def grow(side, seconds):
        """Returns the seconds that this green couldn't take."""
        room = rooms[side]
        while seconds > 0 and (room is None or ceil((greens[side] + 1) / 2) * 6 <= room):
            greens[side] += 1
            seconds -= 1
        return seconds

    spare = floor(cycle - sum(site.times + site.all_red))
    part = ceil(spare * site.times[0] / sum(site.times))
    left_over = [grow(0, part), grow(1, spare - part)]
    grow(1, left_over[0])
    grow(0, left_over[1])
    return greens


def fitted(sites, gaps, cycle):
    rooms = [None] + gaps + [None]
    for at, site in enumerate(sites):
        greens = site.times
        if site.key == "red":
            greens = [cycle - red for red in site.times]
        if site.key == "green at least":
            greens = grown(site, cycle, [rooms[at + 1], rooms[at]])
        yield Site("green", greens, site.all_red)


def by_hand(cycles, sites, gaps):
    """Returns the answer that this range should give."""
    if any(is_too_short(site, cycles[-1]) for site in sites):
        refusal = answer_for(f"{written(cycles[-1])} s", sites, gaps)
        assert (refusal.exit_code, refusal.output) == (2, ""), refusal
        return refusal

    lines, answers, shares = {}, {}, {}
    for cycle in cycles:
        misfits = [at for at, site in enumerate(sites) if is_too_short(site, cycle)]
        if misfits:
            lines[cycle] = f"too short for S{misfits[0]}."
            continue
        answers[cycle] = answer_for(f"{written(cycle)} s", fitted(sites, gaps, cycle), gaps)
        widths = re.findall(r"band is (\S+) s wide", answers[cycle].output)
        if not widths:
            lines[cycle] = "no two-way band."
            continue
        shares[cycle] = sum(map(Fraction, widths)) / (2 * cycle)
        percent = written(floor(shares[cycle] * 1000) * TENTH)
        lines[cycle] = f"bands {widths[0]} and {widths[1]} s, share {percent}%."

    shown = max(shares, key=lambda cycle: (shares[cycle], -cycle), default=cycles[-1])
    if shares:
        lines[shown] += " Chosen."
    assert answer_for(f"{written(shown)} s", sites, gaps) == answers[shown]

    listed = "".join(f"Cycle {short(c)} s: {lines[c]}\n" for c in cycles)
    exit_code, plan, errors = answers[shown]
    return Answer(exit_code, f"{listed}\n{plan}", errors)


def check_range(first, last, step, sites, gaps):
    """Returns the exit code."""
    cycles = [first]
    while cycles[-1] + step <= last:
        cycles.append(cycles[-1] + step)
    stated = f"{written(first)} to {written(last)} s, step {written(step)} s"
    expected = by_hand(cycles, sites, gaps)
    assert answer_for(stated, sites, gaps) == expected, (stated, sites, gaps)
    check_csv(road_file(stated, sites, gaps), expected)
    return expected.exit_code


def draw_site(step):
    def pair(low, high):
        return [between(low, high, step), between(low, high, step)]

    if rng.random() < 0.4:
        return Site(rng.choice(["green", "red"]), pair(5, 50), None)
    return Site(rng.choice(["green", "green at least", "green at least"]), pair(5, 25), pair(5, 10))


def draw_gap():
    if rng.random() < 0.3:
        return between(50, 900)
    return near_whole_cars(1, 25)


# Round numbers make for exact fits, and for ties.
exit_codes = Counter()
for step in [TENTH, Fraction(1), Fraction(5)] * 100:
    count, first = rng.randint(1, 5), between(30, 90, step)
    exit_codes[
        check_range(
            first,
            first + between(0, 60, step),
            between(5, 20, step),
            [draw_site(step) for _ in range(count)],
            [draw_gap() for _ in range(count - 1)],
        )
    ] += 1
assert sorted(exit_codes) == [0, 1, 2], exit_codes

# The most cycles that a range can have.
sites = [Site("red", [20, 15], None), Site("green at least", [20, 16], [5, 6])] * 10
gaps = [between(150, 900) for _ in sites[1:]]
assert check_range(Fraction(40), Fraction("239.8"), 2 * TENTH, sites, gaps) == 0
