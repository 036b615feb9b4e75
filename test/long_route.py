#!/usr/bin/env python3
"""Runs an hour-long route through the built program, and checks the advice frame by frame.

The route is far too long to search, so this checks the condition for being optimal: if a reset
costs what the program says, the best possible attempt saves exactly the restart delay.
"""
import os
import random
import re
import subprocess

RESTART, SPARE = 600, 6000

rng = random.Random(1)
sections = []
for _ in range(30):
    base = 3000 + int(6000 * rng.random())
    finishes = [base + int(1200 * rng.random() ** 3) for _ in range(100)]
    failures = [int(base * rng.random()) for _ in range(int(6 * rng.random()))]
    sections.append((finishes, failures))

target = sum(min(finishes) for finishes, _ in sections) + SPARE + 1
times = "".join(
    f"S{i}: " + " ".join([*map(str, finishes), *(f"x{time}" for time in failures)]) + "\n"
    for i, (finishes, failures) in enumerate(sections)
)
command = [os.environ["PROGRAM"], "-", "--target", str(target), "--restart", str(RESTART)]
output = subprocess.check_output(command, input=times, text=True)
printed_allowances = [int(frames) for frames in re.findall(r"\+(\d+)$", output, re.MULTILINE)]
expected_frames = float(re.search(r"Expected play: .*\(([\d.]+) frames\)", output)[1])

# saving[behind] is how many frames it saves to continue instead of resetting.
saving = [expected_frames + RESTART] * (SPARE + 1)
allowances = []
for finishes, failures in reversed(sections):
    worthwhile = [behind for behind, frames in enumerate(saving) if frames >= 0]
    assert worthwhile == list(range(len(worthwhile))), "the advice isn't a cutoff"
    allowances.insert(0, worthwhile[-1])

    best, tries = min(finishes), finishes + failures
    cost = sum(tries)
    chosen = [max(frames, 0) for frames in saving] + [0] * (max(finishes) - best)
    outcomes = zip(*(chosen[time - best :][: SPARE + 1] for time in finishes))
    saving = [(sum(outcome) - cost) / len(tries) for outcome in outcomes]

assert printed_allowances == allowances, (printed_allowances, allowances)
assert abs(saving[0] - RESTART) <= 0.05, saving[0]  # The expected frames are printed to 0.1.
