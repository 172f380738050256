"""Checks what --csv gives for a file against the full answer, for the scripts that draw roads."""
import csv
import re

from helpers import run


def rows_from(plan):
    """Retypes the plan's table, as the planner used to."""
    cycle, table = re.search(r"^Cycle: (\S+) s\..*?\n\n(.*?)\n\n", plan, re.M | re.S).groups()
    for at, line in enumerate(table.splitlines()):
        cells = re.split("  +", line)
        cells.insert(3, cycle if at > 0 else "Cycle")
        yield cells + [""] * (8 - len(cells))


def check_csv(text, full):
    """`full` is the answer that the program gives for `text` without --csv."""
    sheet = run(text, "--csv")
    assert sheet.exit_code == full.exit_code, text
    if full.exit_code == 0:
        *lines, rest = sheet.output.split("\n")
        assert rest == "" and "\r" not in sheet.output, text
        assert list(csv.reader(lines, strict=True)) == list(rows_from(full.output)), text
        assert sheet.errors == "".join(re.findall(r"^Warning: .*\n", full.output, re.M)), text
    elif full.exit_code == 1:
        message = full.output[full.output.index("No two-way band") :]
        assert (sheet.output, sheet.errors) == ("", message), text
    else:
        assert (sheet.output, sheet.errors) == ("", full.errors), text
