"""How the program should round and print its numbers, worked out exactly."""
import math
import re
from fractions import Fraction


def nearest(number):
    return math.floor(number + Fraction(1, 2))


def timer(frames, fps):
    minutes, ms = divmod(nearest(frames * 1000 / Fraction(fps)), 60_000)
    start = f"{minutes // 60}:{minutes % 60:02}" if minutes >= 60 else minutes
    return f"{start}:{ms // 1000:02}.{ms % 1000:03}"


def moved(advice, frames, target, fps):
    """Returns the advice as it reads on a timer that's `frames` ahead, and has this target."""
    if "can't beat" in advice:
        advice = re.sub(r"(?<=target of )\d+", str(target), advice)
        return re.sub(r"(?<=add up to )\d+", lambda found: str(int(found[0]) + frames), advice)

    opening, table, closing = advice.split("\n\n")
    rows = [re.split("  +", line) for line in table.splitlines()]
    for row in rows[1:]:
        cutoff = int(row[1]) + frames
        row[1:3] = str(cutoff), timer(cutoff, fps)

    widths = [max(map(len, column)) for column in zip(*rows)]
    padded = [[row[0].ljust(widths[0]), *map(str.rjust, row[1:], widths[1:])] for row in rows]
    return "\n\n".join([opening, "\n".join(map("  ".join, padded)), closing])
