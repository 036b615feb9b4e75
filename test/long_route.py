#!/usr/bin/env python3
"""Runs an hour-long route through the built program, and checks everything that it prints.

The route is far too long to search, so this checks the condition for being optimal: if a reset
costs what it does under the printed cutoffs, the best possible attempt saves exactly the restart
delay. All the arithmetic is exact.
"""
import os
import random
import re
import subprocess
from collections import Counter
from fractions import Fraction

from support.printing import nearest, timer

RESTART, SPARE, FPS = 600, 6000, "50.007"

rng = random.Random(1)
sections = []
for _ in range(30):
    base = 3000 + int(6000 * rng.random())
    finishes = [base + int(1200 * rng.random() ** 3) for _ in range(100)]
    failures = [int(base * rng.random()) for _ in range(int(6 * rng.random()))]
    sections.append((finishes, failures))

bests = [min(finishes) for finishes, _ in sections]
target = sum(bests) + SPARE + 1


def best_allowances(reset_cost):
    """Returns how far behind it pays to continue at each checkpoint, and what an attempt saves."""
    # saving[behind] / scale is how many frames it saves to continue instead of resetting.
    saving, scale = [reset_cost.numerator] * (SPARE + 1), reset_cost.denominator
    allowances = []
    for finishes, failures in reversed(sections):
        worthwhile = [behind for behind, frames in enumerate(saving) if frames >= 0]
        assert worthwhile == list(range(len(worthwhile))), "the advice isn't a cutoff"
        allowances.insert(0, worthwhile[-1])

        best, tries = min(finishes), finishes + failures
        cost = sum(tries) * scale
        chosen = [max(frames, 0) for frames in saving] + [0] * (max(finishes) - best)
        outcomes = zip(*(chosen[time - best :][: SPARE + 1] for time in finishes))
        saving = [sum(outcome) - cost for outcome in outcomes]
        scale *= len(tries)

    return allowances, Fraction(saving[0], scale)


def play(route, allowances):
    """Returns the expected frames and attempts until a win, for a player with these allowances."""
    # Of `total` equally likely runs, runs[behind] are still going.
    runs, total, frames = [1], 1, Fraction(0)
    for (finishes, failures), allowance in zip(route, allowances):
        best, tries = min(finishes), finishes + failures
        total *= len(tries)
        frames += Fraction(sum(runs) * sum(tries), total)
        later = [0] * (allowance + 1)
        for time, count in Counter(finishes).items():
            for behind, number in zip(range(time - best, allowance + 1), runs):
                later[behind] += number * count
        runs = later

    attempts = Fraction(total, sum(runs))
    return attempts * frames + (attempts - 1) * RESTART, attempts


def after_practice(i):
    """Returns the route with each try of section i made ten: nine like itself, and a best time."""
    finishes, failures = sections[i]
    practiced = (9 * finishes + [bests[i]] * len(finishes + failures), 9 * failures)
    return sections[:i] + [practiced] + sections[i + 1 :]


def decimal(number, places):
    whole, part = divmod(nearest(number * 10**places), 10**places)
    return f"{whole}.{part:0{places}}"


def play_time(frames):
    return f"{decimal(frames / Fraction(FPS) / 3600, 2)} hours ({decimal(frames, 1)} frames)"


times = "".join(
    f"S{i}: " + " ".join([*map(str, finishes), *(f"x{time}" for time in failures)]) + "\n"
    for i, (finishes, failures) in enumerate(sections)
)
options = ["--target", str(target), "--restart", str(RESTART), "--fps", FPS]
output = subprocess.check_output([os.environ["PROGRAM"], "-", *options], input=times, text=True)
allowances = [int(frames) for frames in re.findall(r"\+(\d+)$", output, re.MULTILINE)]

expected_frames, attempts = play(sections, allowances)
assert best_allowances(expected_frames + RESTART) == (allowances, RESTART), output

rows = []
for i, allowance in enumerate(allowances):
    name = f"S{i} (finish)" if i == len(sections) - 1 else f"S{i}"
    cutoff = sum(bests[: i + 1]) + allowance
    rows.append(f"{name} {cutoff} {timer(cutoff, FPS)} +{allowance}")

assert timer(target - 1, FPS).count(":") == 2, "the route is too short to show hours"
practiced_frames, leader = min(
    (play(after_practice(i), allowances)[0], i) for i in range(len(sections))
)
wanted = [
    "Continue if the run's total frames are at or under the cutoff. Otherwise reset.",
    "",
    "Checkpoint Cutoff Timer Behind best",
    *rows,
    "",
    f"Expected play: {play_time(expected_frames)}, over {decimal(attempts, 1)} attempts.",
    f"Practice: S{leader}. If 1 try in 10 there became your best time,",
    f"expected play would fall to {play_time(practiced_frames)}.",
]

# src/end_to_end/advice.tests checks how the columns line up.
printed = [" ".join(line.split()) for line in output.splitlines()]
assert printed == wanted, "\n".join([output, "should be", *wanted])
