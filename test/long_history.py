#!/usr/bin/env python3
"""Checks that a LiveSplit file of 5,000 attempts gets the same advice as its plain file, and takes
little longer.
"""
import random
import time

from support.histories import long_history
from support.twins import Twins

SLOWEST = 1.5  # the most that it may take, as a multiple of its plain file's time


def seconds(command):
    start = time.monotonic()
    command().check_returncode()
    return time.monotonic() - start


def check_speed(twins):
    # Other work on the machine can slow any one run, so it gets three chances.
    for _ in range(3):
        taken, plain = seconds(twins.run_livesplit), seconds(twins.run_plain)
        print(f"5,000 attempts: {taken:.2f} s, against {plain:.2f} from a plain file")
        if taken <= SLOWEST * plain:
            return

    raise AssertionError("the LiveSplit file took too long")


for by_game in (False, True):
    rng = random.Random(1)
    twins = Twins(rng, long_history(rng), 0, (1860, 1740), "60", 5000, by_game)
    assert twins.check() == 0
    check_speed(twins)
