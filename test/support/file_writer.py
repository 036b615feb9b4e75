"""Writes attempts as LiveSplit does."""
from datetime import datetime, timedelta

from .histories import TICKS


def span(seconds):
    whole, ticks = divmod(int(abs(seconds) * TICKS), TICKS)
    days = f"{whole // 86400}." if whole >= 86400 else ""
    clock = f"{whole // 3600 % 24:02}:{whole // 60 % 60:02}:{whole % 60:02}"
    return "-" * (seconds < 0) + days + clock + (f".{ticks:07}" if ticks else "")


def both_clocks(real, game):
    clocks = [("RealTime", real), ("GameTime", game)]
    return "".join(f"<{tag}>{span(each)}</{tag}>" for tag, each in clocks if each is not None)


def splits_file(rng, attempts, offset, bests):
    lines = [f"<Run><Offset>{span(offset)}</Offset><AttemptHistory>"]
    for attempt in attempts:
        started = datetime(2028, 2, 29) + timedelta(seconds=rng.randrange(-90_000, 90_000))
        ended = started + timedelta(seconds=attempt.lasted or 0)
        dates = [f'started="{started:%m/%d/%Y %H:%M:%S}"', f'ended="{ended:%m/%d/%Y %H:%M:%S}"']
        if attempt.lasted is None:
            dates = rng.sample(dates, rng.randrange(2))
        pause = f"<PauseTime>{span(attempt.pause)}</PauseTime>" if attempt.pause else ""
        unfinished = rng.choice(["", "<RealTime />", both_clocks(None, 1)])
        own = both_clocks(1, None) if attempt.finished else unfinished
        lines.append(f'<Attempt id="{attempt.id}" {" ".join(dates)}>{own}{pause}</Attempt>')

    lines.append("</AttemptHistory><Segments>")
    for i in range(len(attempts[0].times)):
        lines.append('<Segment><Name>Boss</Name><SplitTimes><SplitTime name="Personal Best">')
        lines.append(f"{both_clocks(*bests)}</SplitTime></SplitTimes><SegmentHistory>")
        lines.append(f'<Time id="-1">{both_clocks(1, 1)}</Time>')
        for attempt in rng.sample(attempts, len(attempts)):
            if clocks := both_clocks(attempt.times[i], attempt.game_times[i]):
                lines.append(f'<Time id="{attempt.id}">{clocks}</Time>')
            elif i not in attempt.missing:
                lines.append(f'<Time id="{attempt.id}" />')
        lines.append("</SegmentHistory></Segment>")

    return "\r\n        ".join(lines + ["</Segments></Run>"])
