#!/usr/bin/env python3
"""Checks that the built program's time grows in step with its input.

It compares a small route with a large one, so the machine's speed doesn't matter.
"""
import os
import random
import subprocess
import sys
import time

GROWTH = 32  # how many times larger the large route is
SLACK = 2.5  # for noise and caches. Work that's quadratic would need up to GROWTH.


def seconds(spread=15_000, spare=60_000, timeout=None):
    rng = random.Random(1)
    sections = [[300_000 + int(spread * rng.random() ** 2) for _ in range(10)] for _ in range(12)]
    times = "".join(f"S{i}: {' '.join(map(str, section))}\n" for i, section in enumerate(sections))
    target = sum(map(min, sections)) + spare + 1
    command = [os.environ["PROGRAM"], "-", "--target", str(target), "--restart", "600"]

    start = time.monotonic()
    subprocess.check_output(command, input=times, text=True, timeout=timeout)
    return time.monotonic() - start


def check(what, small, large):
    # Other work on the machine can slow any one run, so it gets three chances.
    for _ in range(3):
        limit = seconds(**small) * GROWTH * SLACK
        try:
            print(f"{what}: {seconds(**large, timeout=limit):.1f} s, of {limit:.1f} allowed")
            return
        except subprocess.TimeoutExpired:
            pass

    sys.exit(f"{GROWTH} times the {what} took over {GROWTH * SLACK:.0f} times as long")


check("spread", {}, {"spread": 15_000 * GROWTH, "spare": 60_000 * GROWTH})
