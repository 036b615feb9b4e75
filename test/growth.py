#!/usr/bin/env python3
"""Checks that the built program's time grows in step with its input.

It compares a small route with a large one, so the machine's speed doesn't matter.
"""
import os
import random
import subprocess
import sys
import time

GROWTH = 32  # how many times larger the large route is
SLACK = 2.5  # for noise and caches. Work that's quadratic would need up to GROWTH.
SMALL = {"spread": 25_000, "spare": 100_000, "tries": 10, "outlier": 0, "restart": 600}


def seconds(spread, spare, tries, outlier, restart, timeout=None):
    rng = random.Random(1)
    sections = [
        [300_000 + int(spread * rng.random() ** 2) for _ in range(tries)] for _ in range(12)
    ]
    sections[6].append(300_000 + outlier)
    times = "".join(f"S{i}: {' '.join(map(str, section))}\n" for i, section in enumerate(sections))
    target = sum(map(min, sections)) + spare + 1
    command = [os.environ["PROGRAM"], "-", "--target", str(target), "--restart", str(restart)]

    start = time.monotonic()
    subprocess.check_output(command, input=times, text=True, timeout=timeout)
    return time.monotonic() - start


def check(*growing, **sizes):
    what = " and ".join(growing)
    small = SMALL | sizes
    large = small | {name: small[name] * GROWTH for name in growing}

    # Other work on the machine can slow any one run, so it gets three chances.
    for _ in range(3):
        limit = min(seconds(**small) for _ in range(3)) * GROWTH * SLACK
        try:
            print(f"{what}: {seconds(**large, timeout=limit):.1f} s, of {limit:.1f} allowed")
            return
        except subprocess.TimeoutExpired:
            pass

    sys.exit(f"{GROWTH} times the {what} took over {GROWTH * SLACK:.0f} times as long")


# The number of sections is left out, since each one also lengthens every exact fraction.
check("spread", "spare")
check("spread")
check("spare")
check("tries", spread=3000, spare=6000)
check("outlier", "spare", outlier=10**7, spare=2 * 10**7)
check("restart", restart=10**7)
