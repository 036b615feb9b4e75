"""A slow, exact model of which tries are counted from a history."""
import itertools
import math

from .printing import nearest


def reach(times):
    """Returns how many sections there are up to the last time."""
    return max((i + 1 for i, each in enumerate(times) if each is not None), default=0)


def differences(times, offset, fps):
    """Returns the frames between rounded totals, by section, wherever both totals are known."""
    found, total, rounded, reached = {}, 0, nearest(max(offset, 0) * fps), 0
    for i, seconds in enumerate(times):
        if seconds is not None:
            total += seconds
            before, rounded = rounded, nearest(total * fps)
            if reached == i:
                found[i] = rounded - before
            reached = i + 1

    return found


def tries(attempts, offset, fps, by_game):
    """Returns the position, the finishes and the failures of each section that's kept."""
    count = len(attempts[0].times)
    raced = [attempt.game_times if by_game else attempt.times for attempt in attempts]
    frames = [differences(times, offset, fps) for times in raced]
    finishes = [[each[i] for each in frames if each.get(i, 0) >= 1] for i in range(count)]
    passed = [max(reach(attempt.times), reach(times)) for attempt, times in zip(attempts, raced)]

    failures = [[] for _ in range(count)]
    for at, attempt in enumerate(attempts):
        section = reach(attempt.times)
        if section == count or passed[at] > section or attempt.lasted is None:
            continue
        if attempt.finished or any(i < section for i in attempt.missing):
            continue

        others = itertools.chain(reversed(range(at)), range(at + 1, len(attempts)))
        passer = next((other for other in others if passed[other] > section), None)
        stay = attempt.lasted + offset - attempt.pause - sum(filter(None, attempt.times))
        if section == 0 and offset > 0:
            stay -= offset
        if stay >= 5 and (passer is None or frames[passer].get(section, 0) >= 1):
            cap = max(finishes[section], default=math.inf)
            failures[section].append(min(nearest(stay * fps), cap))

    def is_left_out(i):
        return not finishes[i] and any(each.get(i) == 0 for each in frames)

    shown = [i for i in range(count) if not is_left_out(i)] or range(count)
    return shown, [finishes[i] for i in shown], [failures[i] for i in shown]
