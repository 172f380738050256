"""Works out every row of a plan's chart afresh, for printed_plans.py."""
import re
from collections import deque
from fractions import Fraction
from math import ceil, floor

from drawn_roads import NO_LANE, positions
from helpers import written


class Chart:
    """Reads the chart from the top, and checks each row. Its times are in tenths of a second."""

    def __init__(self, output, cycle, widths, road_length):
        lines = output.split("\n\n")[2].splitlines()
        self.cycle, self.road_length = int(cycle * 10), road_length
        self.widths = [int(width * 10) for width in widths]
        self.instants = [column * self.cycle // 32 % self.cycle for column in range(64)]
        self.first_column = lines[1].index("|") + 1
        self.axis, self.rows = lines[0], deque(lines[1:])
        self.notes = deque(output.split("\n\n")[3].splitlines()[1:])

    def check_axis(self):
        labels = re.finditer(r"[\d.]+", self.axis)
        found = {label.start() - self.first_column: Fraction(label[0]) * 10 for label in labels}
        labeled = range(0, 64, 16 if self.cycle > 1_000_000 else 8)
        assert found == {column: self.instants[column] for column in labeled}, self.axis

    def columns_during(self, start, duration):
        # Long fractions are slow. All else is whole, so a half can stand for any fractional part.
        halves = floor(start) + ceil(start)
        return [(2 * time - halves) % (2 * self.cycle) < 2 * duration for time in self.instants]

    def next_row(self, edge):
        """Returns the words to the left of the frame, the cells, and where each band is marked."""
        row = self.rows.popleft()
        label, frame = row[: self.first_column - 1], row[self.first_column - 1 :]
        assert len(frame) == 66 and frame[0] == frame[-1] == edge, row
        cells = frame[1:-1]
        return label.split(), cells, [[cell in marks for cell in cells] for marks in ("\\X", "/X")]

    def check_signal(self, name, row, fronts):
        """`row` is the table's. `fronts` has None for a direction that this signal doesn't face."""
        label, cells, marked = self.next_row("|")
        assert label[:-1] == name and Fraction(label[-1]) == row.distance, label
        is_green = self.columns_during(int(row.offset * 10), int(row.green * 10))
        assert [cell != "#" for cell in cells] == is_green, label
        if len(set(is_green)) == 1:
            times = [written(row.offset), written(row.green_ends)]
            color, (start, end) = ("red", times[::-1]) if is_green[0] else ("green", times)
            note = f"Too short to draw: the {color} at {' '.join(name)}, from {start} until {end}."
            assert self.notes and self.notes.popleft() == note, note
        for side, front in enumerate(fronts):
            width = 0 if front is None else self.widths[side]
            assert marked[side] == self.columns_during((front or 0) * 10, width), label

    def check_stretch(self, stretch, entering, is_lane):
        """`entering` is when the first car of each band enters the stretch."""
        rows = []
        while self.rows[0].startswith(" "):
            rows.append(self.next_row(":" if is_lane else "|"))
        steps = len(rows) + 1
        assert steps == max(2, floor(28 * stretch.length / self.road_length + Fraction(1, 2)))

        for step, (label, cells, marked) in enumerate(rows, 1):
            assert label == [] and set(cells) <= set(" \\/" if is_lane else " \\/X"), cells
            for side, driven in enumerate([step, steps - step]):
                front = (entering[side] + stretch.times[side] * Fraction(driven, steps)) * 10
                width = max(self.widths[side], 0 if is_lane else ceil(Fraction(self.cycle, 32)))
                assert marked[side] == self.columns_during(front, width), cells


def check_chart(road, table, bands, output):
    chart = Chart(output, road.cycle, [band.width for band in bands], positions(road)[-1][1])
    chart.check_axis()
    for at, (site, rows) in enumerate(zip(road.sites, table)):
        outbound, inbound = (band.fronts[at] for band in bands)
        if at > 0:
            left_last_site = bands[0].fronts[at - 1] + road.sites[at - 1].lane.times[0]
            entering = [left_last_site, inbound + site.lane.times[1]]
            chart.check_stretch(road.links[at - 1], entering, is_lane=False)
        if site.lane is NO_LANE and site.greens[0] == site.greens[1]:
            chart.check_signal([site.name], rows[0], [outbound, inbound])
            continue
        chart.check_signal([site.name, "(out)"], rows[0], [outbound, None])
        if site.lane is not NO_LANE:
            chart.check_stretch(site.lane, [outbound, inbound], is_lane=True)
        chart.check_signal([site.name, "(in)"], rows[1], [None, inbound])
    assert not chart.rows and not chart.notes
