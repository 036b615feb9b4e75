#!/usr/bin/env python3
"""Checks that the built program says the same for a drawn LiveSplit file as for the plain file that
a separate exact model makes of it, by real time and by game time.
"""
import random
from fractions import Fraction

from support.histories import odd_attempts
from support.twins import Twins


def check_odd_files(by_game):
    codes = []
    for seed in range(300):
        rng = random.Random(seed)
        count = rng.randint(1, 5)
        offset = Fraction(rng.choice(["0", "-2", "3", "-1.5", "0.004", "2.525", "9"]))
        ids = rng.sample(range(100), rng.randint(1, 20))
        attempts = odd_attempts(rng, ids, count, offset)
        best = Fraction(rng.randrange(400 * count, 480 * count), 40)
        bests = (best, best - 2 * count)
        fps = rng.choice(["0.3", "1", "20", "59.94", "60", "60.098814"])
        codes.append(Twins(rng, attempts, offset, bests, fps, rng.randint(1, 25), by_game).check())

    assert codes.count(0) > 100 and codes.count(1) > 20, "too few files had each kind of answer"
    assert (2 in codes) == by_game


for by_game in (False, True):
    check_odd_files(by_game)
