"""Checks what --csv gives for a file against the full answer, for the scripts that draw roads."""
import csv
import os
import re
import subprocess


def rows_from(plan):
    """Retypes the plan's table, as the planner used to."""
    cycle, table = re.search(r"^Cycle: (\S+) s\..*?\n\n(.*?)\n\n", plan, re.M | re.S).groups()
    for at, line in enumerate(table.splitlines()):
        cells = re.split("  +", line)
        cells.insert(3, cycle if at > 0 else "Cycle")
        yield cells + [""] * (8 - len(cells))


def check_csv(text, exit_code, output, errors):
    """The last three are what the program gives for `text` without --csv."""
    run = subprocess.run([os.environ["PROGRAM"], "--csv"], input=text.encode(), capture_output=True)
    stdout, stderr = run.stdout.decode(), run.stderr.decode()
    assert run.returncode == exit_code, text
    if exit_code == 0:
        *lines, rest = stdout.split("\n")
        assert rest == "" and "\r" not in stdout, text
        assert list(csv.reader(lines, strict=True)) == list(rows_from(output)), text
        assert stderr == "".join(re.findall(r"^Warning: .*\n", output, re.M)), text
    elif exit_code == 1:
        assert (stdout, stderr) == ("", output[output.index("No two-way band") :]), text
    else:
        assert (stdout, stderr) == ("", errors), text
