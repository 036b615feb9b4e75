"""Draws a runner's attempts."""
from dataclasses import dataclass
from fractions import Fraction

TICKS = 10**7  # in a second


@dataclass
class Attempt:
    id: int
    times: list  # in seconds for each section, or None
    game_times: list  # the same, without loads
    lasted: int  # from `started` to `ended`, or None if one is missing
    pause: Fraction
    missing: set  # the sections where it has no Time at all, not even an empty one
    finished: bool  # whether it has a RealTime of its own


def odd_attempts(rng, ids, count, offset):
    """In some routes, a few sections take no time on one clock, or hardly any."""
    attempts = [odd_attempt(rng, id, count, offset) for id in ids]
    for _ in range(rng.choice([0, 0, 1, 3])):
        section, clock = rng.randrange(count), rng.choice(["times", "game_times"])
        lengths = rng.choice([[0], [0], [0, -1], [0, Fraction(1, 100)], [-1]])
        for times in (getattr(attempt, clock) for attempt in attempts):
            if times[section] is not None:
                times[section] = rng.choice(lengths)

    return attempts


def odd_attempt(rng, id, count, offset):
    """Its times often fall on half frames, and its stay on 5 seconds."""
    step = Fraction(1, rng.choice([1, 2, 40, 40_000, TICKS]))

    def seconds(low, high):
        return rng.randint(int(low / step), int(high / step)) * step

    reached = min(count, rng.randrange(2 * count + 1))
    odd = [None, None, seconds(-2, 2), step, seconds(0, 200_000)]
    times = [seconds(8, 14) if rng.random() < 0.8 else rng.choice(odd) for _ in range(reached)]
    pause = rng.choice([0, 0, seconds(0, 200_000)])
    stay = rng.choice([-3, 0, 4, 5, 5, 6, 9, 100_000])
    lasted = int(sum(filter(None, times)) + stay + pause - offset) if rng.random() < 0.9 else None
    times += [None] * (count - reached)

    # Some attempts have no game times, and in others the two clocks may have different gaps.
    def without_loads(real):
        if rng.random() < 0.1:
            return rng.choice([None, seconds(4, 14)])
        return None if real is None else real - seconds(0, 4)

    game_times = [*map(without_loads, times)] if rng.random() < 0.85 else [None] * count
    untimed = [i for i in range(count) if times[i] is None and game_times[i] is None]
    missing = {i for i in untimed if rng.random() < 0.5}
    finished = reached == count and rng.random() < 0.7
    return Attempt(id, times, game_times, lasted, pause, missing, finished)


def long_history(rng):
    """Returns 5,000 ordinary attempts at 30 sections."""
    attempts = []
    for id in range(5000):
        reached = 30 if rng.random() < 0.9 else rng.randrange(30)
        times = [60 + Fraction(int(10 * TICKS * rng.random() ** 3), TICKS) for _ in range(reached)]
        lasted = int(sum(times)) + rng.randrange(60)
        rest = [None] * (30 - reached)
        game_times, missing = [each - 4 for each in times] + rest, set(range(reached, 30))
        attempts.append(Attempt(id, times + rest, game_times, lasted, 0, missing, reached == 30))

    return attempts
