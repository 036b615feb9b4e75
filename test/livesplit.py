#!/usr/bin/env python3
"""Converts drawn LiveSplit files to plain ones by a separate exact model, and checks that the built
program says the same for both. The largest also has to take little longer than its plain file.
"""
import math
import os
import random
import subprocess
import time
from dataclasses import dataclass
from datetime import datetime, timedelta
from fractions import Fraction

TICKS = 10**7  # in a second
SLOWEST = 1.5  # the most that a large file may take, as a multiple of its plain file's time


@dataclass
class Attempt:
    id: int
    times: list  # in seconds for each section, or None
    lasted: int  # from `started` to `ended`, or None if one is missing
    pause: Fraction


def span(seconds):
    whole, ticks = divmod(int(abs(seconds) * TICKS), TICKS)
    days = f"{whole // 86400}." if whole >= 86400 else ""
    clock = f"{whole // 3600 % 24:02}:{whole // 60 % 60:02}:{whole % 60:02}"
    return "-" * (seconds < 0) + days + clock + (f".{ticks:07}" if ticks else "")


def both_clocks(seconds):
    return f"<RealTime>{span(seconds)}</RealTime><GameTime>{span(seconds / 2)}</GameTime>"


def splits_file(rng, attempts, offset, best):
    lines = [f"<Run><Offset>{span(offset)}</Offset><AttemptHistory>"]
    for attempt in attempts:
        started = datetime(2028, 2, 29) + timedelta(seconds=rng.randrange(-90_000, 90_000))
        ended = started + timedelta(seconds=attempt.lasted or 0)
        dates = [f'started="{started:%m/%d/%Y %H:%M:%S}"', f'ended="{ended:%m/%d/%Y %H:%M:%S}"']
        if attempt.lasted is None:
            dates = rng.sample(dates, rng.randrange(2))
        pause = f"<PauseTime>{span(attempt.pause)}</PauseTime>" if attempt.pause else ""
        lines.append(f'<Attempt id="{attempt.id}" {" ".join(dates)}>{pause}</Attempt>')

    lines.append("</AttemptHistory><Segments>")
    for i in range(len(attempts[0].times)):
        lines.append('<Segment><Name>Boss</Name><SplitTimes><SplitTime name="Personal Best">')
        lines.append(f"{both_clocks(best)}</SplitTime></SplitTimes><SegmentHistory>")
        lines.append(f'<Time id="-1">{both_clocks(Fraction(1))}</Time>')
        for attempt in rng.sample(attempts, len(attempts)):
            if attempt.times[i] is not None:
                lines.append(f'<Time id="{attempt.id}">{both_clocks(attempt.times[i])}</Time>')
            elif rng.random() < 0.5:
                lines.append(f'<Time id="{attempt.id}" />')
        lines.append("</SegmentHistory></Segment>")

    return "\r\n        ".join(lines + ["</Segments></Run>"])


def nearest(number):
    return math.floor(number + Fraction(1, 2))


def tries(attempts, offset, fps):
    """Returns each section's finishes, and each section's failures."""
    count = len(attempts[0].times)
    finishes, stays = [[] for _ in range(count)], [[] for _ in range(count)]
    for attempt in attempts:
        total, rounded, stopped_in = 0, 0, 0
        for i, seconds in enumerate(attempt.times):
            if seconds is not None:
                total += seconds
                before, rounded = rounded, nearest(total * fps)
                if stopped_in == i and rounded - before >= 1:
                    finishes[i].append(rounded - before)
                stopped_in = i + 1

        if stopped_in < count and attempt.lasted is not None:
            stay = attempt.lasted + offset - attempt.pause - total
            if stay >= 5:
                stays[stopped_in].append(nearest(stay * fps))

    caps = [max(section, default=math.inf) for section in finishes]
    return finishes, [[min(stay, cap) for stay in each] for each, cap in zip(stays, caps)]


def run(*arguments):
    start = time.monotonic()
    done = subprocess.run([os.environ["PROGRAM"], *arguments], capture_output=True, text=True)
    return done, time.monotonic() - start


def compare(rng, attempts, offset, best, fps, last):
    """Returns the exit code, and the seconds that each kind of file took."""
    kept = attempts[-last:]
    finishes, failures = tries(kept, offset, Fraction(fps))
    target = nearest(best * Fraction(fps))
    with open("run.lss", "w") as file:
        file.write(splits_file(rng, attempts, offset, best))
    with open("times", "w") as file:
        for i, (finished, failed) in enumerate(zip(finishes, failures)):
            # A plain file can't have a section with no tries, but a failure gets the same report.
            words = [*finished, *(f"x{frames}" for frames in failed)] or ["x0"]
            print(f"{i + 1}. Boss:", *words, file=file)

    options = ["--restart", "0:07", "--fps", fps]
    read, seconds = run("run.lss", "--livesplit", "--last", str(last), *options)
    plain, plain_seconds = run("times", "--target", str(target), *options)
    summary, _, advice = read.stdout.partition("\n\n")
    counts = f"Finishes: {sum(map(len, finishes))}. Failures: {sum(map(len, failures))}."
    assert summary.startswith(f"Attempts: {len(kept)}. {counts} Target: {target} ("), (read, counts)
    assert (read.returncode, advice) == (plain.returncode, plain.stdout), (read, plain)
    return read.returncode, seconds, plain_seconds


def odd_attempt(rng, id, count, offset):
    """Its times often fall on half frames, and its stay on 5 seconds."""
    step = Fraction(1, rng.choice([1, 2, 40, 40_000, TICKS]))

    def seconds(low, high):
        return rng.randint(int(low / step), int(high / step)) * step

    reached = min(count, rng.randrange(2 * count + 1))
    odd = [None, None, seconds(-2, 2), step, seconds(0, 200_000)]
    times = [seconds(8, 14) if rng.random() < 0.8 else rng.choice(odd) for _ in range(reached)]
    pause = rng.choice([0, 0, seconds(0, 200_000)])
    stay = rng.choice([-3, 0, 4, 5, 5, 6, 9, 100_000])
    lasted = int(sum(filter(None, times)) + stay + pause - offset) if rng.random() < 0.9 else None
    return Attempt(id, times + [None] * (count - reached), lasted, pause)


def check_odd_files():
    codes = []
    for seed in range(300):
        rng = random.Random(seed)
        count, offset = rng.randint(1, 5), Fraction(rng.choice([0, -20, 30, -15]), 10)
        ids = rng.sample(range(100), rng.randint(1, 20))
        attempts = [odd_attempt(rng, id, count, offset) for id in ids]
        best = Fraction(rng.randrange(400 * count, 480 * count), 40)
        fps = rng.choice(["0.3", "1", "20", "59.94", "60", "60.098814"])
        codes.append(compare(rng, attempts, offset, best, fps, rng.randint(1, 25))[0])

    assert codes.count(0) > 100 and codes.count(1) > 20, "too few files had each kind of answer"


def check_large_file():
    rng = random.Random(1)
    attempts = []
    for id in range(5000):
        reached = 30 if rng.random() < 0.9 else rng.randrange(30)
        times = [60 + Fraction(int(10 * TICKS * rng.random() ** 3), TICKS) for _ in range(reached)]
        lasted = int(sum(times)) + rng.randrange(60)
        attempts.append(Attempt(id, times + [None] * (30 - reached), lasted, 0))

    # Other work on the machine can slow any one run, so it gets three chances.
    for _ in range(3):
        code, seconds, plain_seconds = compare(rng, attempts, 0, Fraction(1860), "60", 5000)
        print(f"5,000 attempts: {seconds:.2f} s, against {plain_seconds:.2f} from a plain file")
        assert code == 0
        if seconds <= SLOWEST * plain_seconds:
            return

    raise AssertionError("the LiveSplit file took too long")


check_odd_files()
check_large_file()
