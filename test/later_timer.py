#!/usr/bin/env python3
"""Records the same play on two timers, and checks that starting the timer later moves the cutoffs,
and nothing else. It uses no model of the tries.
"""
import random
from dataclasses import replace
from fractions import Fraction

from support.file_writer import splits_file
from support.histories import odd_attempts
from support.printing import moved, nearest
from support.program import run


def later(times, offset):
    first = next((i for i, each in enumerate(times) if each is not None), None)
    return [each + offset if i == first else each for i, each in enumerate(times)]


def answer(rng, attempts, offset, target, fps, by_game):
    recorded = [
        replace(each, times=later(each.times, offset), game_times=later(each.game_times, offset))
        for each in attempts
    ]
    with open("run.lss", "w") as file:
        file.write(splits_file(rng, recorded, offset, (None, None)))

    options = ["--target", str(target), "--restart", "0:07", "--fps", fps]
    done = run("run.lss", "--livesplit", *options, *["--game-time"] * by_game)
    summary, _, advice = done.stdout.partition("\n\n")
    return done.returncode, summary.partition("Target")[0], advice


def check_later_timers(by_game):
    codes = []
    for seed in range(100):
        rng = random.Random(seed)
        count = rng.randint(1, 5)
        attempts = odd_attempts(rng, range(rng.randint(1, 20)), count, 0)
        fps, least = rng.choice([("0.3", 3), ("1", 1), ("20", 1), ("59.94", 2997), ("60", 3)])
        frames = least * rng.choice([1, 7, 100, 2400])  # A file can give this Offset exactly.
        target = nearest(count * rng.randint(7, 13) * Fraction(fps))

        code, counts, advice = answer(rng, attempts, 0, target, fps, by_game)
        expected = (code, counts, advice and moved(advice, frames, target + frames, fps))
        found = answer(rng, attempts, frames / Fraction(fps), target + frames, fps, by_game)
        assert found == expected, (seed, found, expected)
        codes.append(code)

    assert codes.count(0) > 30 and codes.count(1) > 10, "too few files had each kind of answer"


for by_game in (False, True):
    check_later_timers(by_game)
