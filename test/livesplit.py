#!/usr/bin/env python3
"""Converts drawn LiveSplit files to plain ones by a separate exact model, and checks that the built
program says the same for both, by real time and by game time. The largest also has to take little
longer than its plain file. Starting the timer later has to move the cutoffs, and nothing else.
"""
import itertools
import math
import os
import random
import re
import subprocess
import time
from dataclasses import dataclass, replace
from datetime import datetime, timedelta
from fractions import Fraction

TICKS = 10**7  # in a second
SLOWEST = 1.5  # the most that a large file may take, as a multiple of its plain file's time


@dataclass
class Attempt:
    id: int
    times: list  # in seconds for each section, or None
    game_times: list  # the same, without loads
    lasted: int  # from `started` to `ended`, or None if one is missing
    pause: Fraction
    missing: set  # the sections where it has no Time at all, not even an empty one
    finished: bool  # whether it has a RealTime of its own


def span(seconds):
    whole, ticks = divmod(int(abs(seconds) * TICKS), TICKS)
    days = f"{whole // 86400}." if whole >= 86400 else ""
    clock = f"{whole // 3600 % 24:02}:{whole // 60 % 60:02}:{whole % 60:02}"
    return "-" * (seconds < 0) + days + clock + (f".{ticks:07}" if ticks else "")


def both_clocks(real, game):
    clocks = [("RealTime", real), ("GameTime", game)]
    return "".join(f"<{tag}>{span(each)}</{tag}>" for tag, each in clocks if each is not None)


def splits_file(rng, attempts, offset, bests):
    lines = [f"<Run><Offset>{span(offset)}</Offset><AttemptHistory>"]
    for attempt in attempts:
        started = datetime(2028, 2, 29) + timedelta(seconds=rng.randrange(-90_000, 90_000))
        ended = started + timedelta(seconds=attempt.lasted or 0)
        dates = [f'started="{started:%m/%d/%Y %H:%M:%S}"', f'ended="{ended:%m/%d/%Y %H:%M:%S}"']
        if attempt.lasted is None:
            dates = rng.sample(dates, rng.randrange(2))
        pause = f"<PauseTime>{span(attempt.pause)}</PauseTime>" if attempt.pause else ""
        unfinished = rng.choice(["", "<RealTime />", both_clocks(None, 1)])
        own = both_clocks(1, None) if attempt.finished else unfinished
        lines.append(f'<Attempt id="{attempt.id}" {" ".join(dates)}>{own}{pause}</Attempt>')

    lines.append("</AttemptHistory><Segments>")
    for i in range(len(attempts[0].times)):
        lines.append('<Segment><Name>Boss</Name><SplitTimes><SplitTime name="Personal Best">')
        lines.append(f"{both_clocks(*bests)}</SplitTime></SplitTimes><SegmentHistory>")
        lines.append(f'<Time id="-1">{both_clocks(1, 1)}</Time>')
        for attempt in rng.sample(attempts, len(attempts)):
            if clocks := both_clocks(attempt.times[i], attempt.game_times[i]):
                lines.append(f'<Time id="{attempt.id}">{clocks}</Time>')
            elif i not in attempt.missing:
                lines.append(f'<Time id="{attempt.id}" />')
        lines.append("</SegmentHistory></Segment>")

    return "\r\n        ".join(lines + ["</Segments></Run>"])


def nearest(number):
    return math.floor(number + Fraction(1, 2))


def reach(times):
    """Returns how many sections there are up to the last time."""
    return max((i + 1 for i, each in enumerate(times) if each is not None), default=0)


def differences(times, offset, fps):
    """Returns the frames between rounded totals, by section, wherever both totals are known."""
    found, total, rounded, reached = {}, 0, nearest(max(offset, 0) * fps), 0
    for i, seconds in enumerate(times):
        if seconds is not None:
            total += seconds
            before, rounded = rounded, nearest(total * fps)
            if reached == i:
                found[i] = rounded - before
            reached = i + 1

    return found


def tries(attempts, offset, fps, by_game):
    """Returns the position, the finishes and the failures of each section that's kept."""
    count = len(attempts[0].times)
    raced = [attempt.game_times if by_game else attempt.times for attempt in attempts]
    frames = [differences(times, offset, fps) for times in raced]
    finishes = [[each[i] for each in frames if each.get(i, 0) >= 1] for i in range(count)]
    passed = [max(reach(attempt.times), reach(times)) for attempt, times in zip(attempts, raced)]

    failures = [[] for _ in range(count)]
    for at, attempt in enumerate(attempts):
        section = reach(attempt.times)
        if section == count or passed[at] > section or attempt.lasted is None:
            continue
        if attempt.finished or any(i < section for i in attempt.missing):
            continue

        others = itertools.chain(reversed(range(at)), range(at + 1, len(attempts)))
        passer = next((other for other in others if passed[other] > section), None)
        stay = attempt.lasted + offset - attempt.pause - sum(filter(None, attempt.times))
        if section == 0 and offset > 0:
            stay -= offset
        if stay >= 5 and (passer is None or frames[passer].get(section, 0) >= 1):
            cap = max(finishes[section], default=math.inf)
            failures[section].append(min(nearest(stay * fps), cap))

    def is_left_out(i):
        return not finishes[i] and any(each.get(i) == 0 for each in frames)

    shown = [i for i in range(count) if not is_left_out(i)] or range(count)
    return shown, [finishes[i] for i in shown], [failures[i] for i in shown]


def timer(frames, fps):
    minutes, ms = divmod(nearest(frames * 1000 / Fraction(fps)), 60_000)
    start = f"{minutes // 60}:{minutes % 60:02}" if minutes >= 60 else minutes
    return f"{start}:{ms // 1000:02}.{ms % 1000:03}"


def moved(advice, frames, target, fps):
    """Returns the advice as it reads on a timer that's `frames` ahead, and has this target."""
    if "can't beat" in advice:
        advice = re.sub(r"(?<=target of )\d+", str(target), advice)
        return re.sub(r"(?<=add up to )\d+", lambda found: str(int(found[0]) + frames), advice)

    opening, table, closing = advice.split("\n\n")
    rows = [re.split("  +", line) for line in table.splitlines()]
    for row in rows[1:]:
        cutoff = int(row[1]) + frames
        row[1:3] = str(cutoff), timer(cutoff, fps)

    widths = [max(map(len, column)) for column in zip(*rows)]
    padded = [[row[0].ljust(widths[0]), *map(str.rjust, row[1:], widths[1:])] for row in rows]
    return "\n\n".join([opening, "\n".join(map("  ".join, padded)), closing])


def run(*arguments):
    start = time.monotonic()
    done = subprocess.run([os.environ["PROGRAM"], *arguments], capture_output=True, text=True)
    return done, time.monotonic() - start


def compare(rng, attempts, offset, bests, fps, last, by_game):
    """Returns the exit code, and the seconds that each kind of file took."""
    kept = attempts[-last:]
    shown, finishes, failures = tries(kept, offset, Fraction(fps), by_game)
    target = nearest(bests[by_game] * Fraction(fps))
    with open("run.lss", "w") as file:
        file.write(splits_file(rng, attempts, offset, bests))
    with open("times", "w") as file:
        for i, finished, failed in zip(shown, finishes, failures):
            # A plain file can't have a section with no tries, but a failure gets the same report.
            words = [*finished, *(f"x{frames}" for frames in failed)] or ["x0"]
            print(f"{i + 1}. Boss:", *words, file=file)

    options = ["--restart", "0:07", "--fps", fps]
    clock = ["--game-time"] if by_game else []
    read, seconds = run("run.lss", "--livesplit", *clock, "--last", str(last), *options)
    if by_game and all(each is None for attempt in kept for each in attempt.game_times):
        assert (read.returncode, read.stdout) == (2, "") and "--game-time" in read.stderr, read
        return 2, seconds, None

    ahead = nearest(max(offset, 0) * Fraction(fps))
    plain, plain_seconds = run("times", "--target", str(max(target - ahead, 0)), *options)
    expected = moved(plain.stdout, ahead, target, fps)
    summary, _, advice = read.stdout.partition("\n\n")
    counts = f"Finishes: {sum(map(len, finishes))}. Failures: {sum(map(len, failures))}."
    assert summary.startswith(f"Attempts: {len(kept)}. {counts} Target: {target} ("), (read, counts)
    assert summary.endswith(", game time).") == by_game, read
    assert (read.returncode, advice) == (plain.returncode, expected), (read, expected)
    return read.returncode, seconds, plain_seconds


def odd_attempts(rng, ids, count, offset):
    """In some routes, a few sections take no time on one clock, or hardly any."""
    attempts = [odd_attempt(rng, id, count, offset) for id in ids]
    for _ in range(rng.choice([0, 0, 1, 3])):
        section, clock = rng.randrange(count), rng.choice(["times", "game_times"])
        lengths = rng.choice([[0], [0], [0, -1], [0, Fraction(1, 100)], [-1]])
        for times in (getattr(attempt, clock) for attempt in attempts):
            if times[section] is not None:
                times[section] = rng.choice(lengths)

    return attempts


def odd_attempt(rng, id, count, offset):
    """Its times often fall on half frames, and its stay on 5 seconds."""
    step = Fraction(1, rng.choice([1, 2, 40, 40_000, TICKS]))

    def seconds(low, high):
        return rng.randint(int(low / step), int(high / step)) * step

    reached = min(count, rng.randrange(2 * count + 1))
    odd = [None, None, seconds(-2, 2), step, seconds(0, 200_000)]
    times = [seconds(8, 14) if rng.random() < 0.8 else rng.choice(odd) for _ in range(reached)]
    pause = rng.choice([0, 0, seconds(0, 200_000)])
    stay = rng.choice([-3, 0, 4, 5, 5, 6, 9, 100_000])
    lasted = int(sum(filter(None, times)) + stay + pause - offset) if rng.random() < 0.9 else None
    times += [None] * (count - reached)

    # Some attempts have no game times, and in others the two clocks may have different gaps.
    def without_loads(real):
        if rng.random() < 0.1:
            return rng.choice([None, seconds(4, 14)])
        return None if real is None else real - seconds(0, 4)

    game_times = [*map(without_loads, times)] if rng.random() < 0.85 else [None] * count
    untimed = [i for i in range(count) if times[i] is None and game_times[i] is None]
    missing = {i for i in untimed if rng.random() < 0.5}
    finished = reached == count and rng.random() < 0.7
    return Attempt(id, times, game_times, lasted, pause, missing, finished)


def check_odd_files(by_game):
    codes = []
    for seed in range(300):
        rng = random.Random(seed)
        count = rng.randint(1, 5)
        offset = Fraction(rng.choice(["0", "-2", "3", "-1.5", "0.004", "2.525", "9"]))
        ids = rng.sample(range(100), rng.randint(1, 20))
        attempts = odd_attempts(rng, ids, count, offset)
        best = Fraction(rng.randrange(400 * count, 480 * count), 40)
        bests = (best, best - 2 * count)
        fps = rng.choice(["0.3", "1", "20", "59.94", "60", "60.098814"])
        codes.append(compare(rng, attempts, offset, bests, fps, rng.randint(1, 25), by_game)[0])

    assert codes.count(0) > 100 and codes.count(1) > 20, "too few files had each kind of answer"
    assert (2 in codes) == by_game


def check_later_timers(by_game):
    """Records the same play on two timers, and uses no model of the tries."""

    def later(times, offset):
        first = next((i for i, each in enumerate(times) if each is not None), None)
        return [each + offset if i == first else each for i, each in enumerate(times)]

    def answer(rng, attempts, offset, target, fps):
        recorded = [
            replace(each, times=later(each.times, offset), game_times=later(each.game_times, offset))
            for each in attempts
        ]
        with open("run.lss", "w") as file:
            file.write(splits_file(rng, recorded, offset, (None, None)))

        options = ["--target", str(target), "--restart", "0:07", "--fps", fps]
        done, _ = run("run.lss", "--livesplit", *options, *["--game-time"] * by_game)
        summary, _, advice = done.stdout.partition("\n\n")
        return done.returncode, summary.partition("Target")[0], advice

    codes = []
    for seed in range(100):
        rng = random.Random(seed)
        count = rng.randint(1, 5)
        attempts = odd_attempts(rng, range(rng.randint(1, 20)), count, 0)
        fps, least = rng.choice([("0.3", 3), ("1", 1), ("20", 1), ("59.94", 2997), ("60", 3)])
        frames = least * rng.choice([1, 7, 100, 2400])  # A file can give this Offset exactly.
        target = nearest(count * rng.randint(7, 13) * Fraction(fps))

        code, counts, advice = answer(rng, attempts, 0, target, fps)
        expected = (code, counts, advice and moved(advice, frames, target + frames, fps))
        found = answer(rng, attempts, frames / Fraction(fps), target + frames, fps)
        assert found == expected, (seed, found, expected)
        codes.append(code)

    assert codes.count(0) > 30 and codes.count(1) > 10, "too few files had each kind of answer"


def check_large_file(by_game):
    rng = random.Random(1)
    attempts = []
    for id in range(5000):
        reached = 30 if rng.random() < 0.9 else rng.randrange(30)
        times = [60 + Fraction(int(10 * TICKS * rng.random() ** 3), TICKS) for _ in range(reached)]
        lasted = int(sum(times)) + rng.randrange(60)
        rest = [None] * (30 - reached)
        game_times, missing = [each - 4 for each in times] + rest, set(range(reached, 30))
        attempts.append(Attempt(id, times + rest, game_times, lasted, 0, missing, reached == 30))

    # Other work on the machine can slow any one run, so it gets three chances.
    for _ in range(3):
        code, seconds, plain_seconds = compare(rng, attempts, 0, (1860, 1740), "60", 5000, by_game)
        print(f"5,000 attempts: {seconds:.2f} s, against {plain_seconds:.2f} from a plain file")
        assert code == 0
        if seconds <= SLOWEST * plain_seconds:
            return

    raise AssertionError("the LiveSplit file took too long")


for by_game in (False, True):
    check_later_timers(by_game)
    check_odd_files(by_game)
    check_large_file(by_game)
