"""What the scripts share: running the built program, and drawing and writing numbers."""
import os
import random
import subprocess
from collections import namedtuple
from fractions import Fraction

TENTH = Fraction(1, 10)
rng = random.Random(1)

Answer = namedtuple("Answer", "exit_code output errors")


def run(text, *options):
    """Gives the program a road's file. It reads bytes, since text mode would hide a CR."""
    command = [os.environ["PROGRAM"], *options]
    done = subprocess.run(command, input=text.encode(), capture_output=True)
    return Answer(done.returncode, done.stdout.decode(), done.stderr.decode())


def between(low, high, step=TENTH):
    return rng.randint(int(low / step), int(high / step)) * step


def near_whole_cars(fewest, most):
    """Draws a length that holds a whole number of cars, or misses it by a tenth of a meter."""
    return 6 * rng.randint(fewest, most) + rng.choice([-TENTH, 0, TENTH])


def written(*numbers):
    """Writes a number, or a pair, with one decimal place."""
    return "/".join(f"{float(number):.1f}" for number in numbers)


def short(number):
    return written(number).removesuffix(".0")
