# Notes

## Rules that must always hold
1. Tying my target never counts as beating it.
2. If I'm told to continue at some time, I'm told to continue at any faster one.
3. I'm told that my target can't be beaten exactly when no choice of my recorded times beats it.
4. No other way of resetting at checkpoints gets me a personal best in less expected time.
5. I'm never told to continue a run that my best times can't save, or to reset one that matches them.
6. Once my times are whole frames, rounding never changes the advice: probabilities are exact.
7. While I keep the printed cutoffs, no section would repay my practice more than the one that I'm told to practice.
8. An attempt's finishes, if all are counted, and any positive `Offset`, rounded, add up to its own rounded time. So repeating my personal best never beats it, at any frame rate.
9. Time that spans a skipped split never counts as one section's finish.
10. Resetting at a checkpoint never counts as failing the next section.
11. With `--game-time`, loading never counts toward a finish or my Personal Best.
12. Without it, no answer depends on the file's game times.
13. Attempts from before I set up game time, or added a split, never add failures to a section that lost their finishes.
14. Starting my timer whole frames above zero, with the target moved to match, moves every cutoff that much and changes no other advice.

## Other rules
- Practice turns one try in ten, taken evenly from finishes and failures, into the section's best recorded time. So a section that's slow but steady gains nothing.
- Practice is judged with the printed cutoffs. New cutoffs never cost more than the printed figure, but they can favor another section.
- A failure ends the run, and costs the frames that it lasted. A mistake that the run survives is just a slow finish.
- Nobody resets in the middle of a section, even the last. So one very slow try counts in full, long after the target has passed.
- The restart delay counts as play. It's paid after every reset, failure and finish that's too slow, but not before the first attempt.
- Where continuing and resetting are exactly as good, the advice is to continue.
- A cutoff is the last frame that's worth continuing from, even if no recorded times add up to it.
- Of sections where practice would help equally, the earliest is named. If it would help nowhere, the program says so.
- A section that has only failures makes every target unbeatable. In a plain file, one with no tries at all is refused.
- A finish takes at least 1 frame, and a failure may take 0. A file whose frames add up to more than a signed 64-bit integer holds is refused.
- Spaces of any kind and invisible characters, such as a byte-order mark, are ignored at the start of every line of a plain file, and of every name in a LiveSplit file.
- Control characters and bytes that aren't UTF-8 are shown as U+FFFD.
- In a plain file, sections need different names, without colons. Names that differ only in what's shown as U+FFFD, or in invisible characters, are refused. A line that starts with `#` is a comment, even `#1 Forest: 5400`.
- Timers, hours and averages are rounded to the nearest digit shown, halves up. The cutoff in frames is the exact one.
- A frame rate may have up to six decimal places.
- A clock time is rounded to the nearest frame, halves up, even below 0. In `--target` and `--restart`, it's `m:ss` or `h:mm:ss` with up to seven decimals, and a bare whole number is frames.

### LiveSplit files
- The file is read as UTF-8, whatever it declares. A DOCTYPE is skipped, so using an entity that it declares counts as malformed.
- Each segment is a section, named by its position and its name.
- On either clock, a section is left out if it has no finish, but a kept attempt's went uncounted only for being exactly 0 frames. It gets no row and no failures. The others keep their numbers, and the last of them is the finish. If none would remain, none is left out.
- Finishes and the Personal Best come from `RealTime`, or with `--game-time`, from `GameTime`. For them, a time that lacks that clock is a skipped split, whatever the other clock says.
- A time counts only if its id is that of a kept attempt: one of the file's last N with `--last N`, and otherwise any. Ids are compared as they're written. An attempt with no id has no times.
- A finish is the difference between an attempt's rounded running totals. It isn't counted after a skipped split, or if it's under 1 frame. A section with no finish that isn't left out is reported as never finished.
- An attempt with no time in the last section stopped in the section after its last time. Its stay there is `ended` - `started` + `Offset` - `PauseTime` - its exact total. Under 5 seconds, or with a date missing, that's no try. Otherwise it's a failure, rounded, and capped at the section's slowest counted finish, if it has one.
- On either clock, a positive `Offset` isn't play. The first section's finish counts from the rounded `Offset`, and a stay there leaves out the exact one. The target, the cutoffs and the reported sum of best have it in, so a target at or under it is unbeatable. With a negative `Offset`, play counts from 0 on the timer.
- An attempt gives no failure if its own `RealTime` isn't empty, or if a section before its last real time has no `Time` at all for it. An empty `Time` is only a skipped split. For finishes, a missing one is too.
- Where an attempt stopped and how long it stayed go by its real times, even with `--game-time`. So one with no game times can still fail a section, if the next rule lets it.
- An attempt passed a section if it has a time there or later, in real time or on the clock that's raced. A failure goes by the nearest earlier kept attempt that passed its section, or else the nearest later one, in the file's order. If that attempt gave no finish there, for any reason, the failure isn't counted. If none passed, it counts.
- With `--game-time`, an attempt whose last time has a `GameTime` but no `RealTime` gives no failure, since its stay can't be worked out.
- `--game-time` is refused without `--livesplit`, or if no kept attempt has a game time in any section. That's reported before a missing target.
- The target defaults to the Personal Best of the file's last segment, even if that's left out, and whatever `--last` is. One that rounds to under 0 frames is refused.
- A clock time is too large beyond LiveSplit's own limit, which is 10675199.02:48:05.4775807, or about 29,000 years. A file's times are exact to 18 decimals, and a finer one is refused.
- An empty time or date is the same as a missing one. In a time, the hours, minutes and seconds have two digits each, and a date is `MM/dd/yyyy HH:mm:ss`.
- A time or date is only refused if it's needed. So a dropped attempt's may be anything, as may the dates of one that finished or has a deleted time, or the Personal Best when there's a `--target`. With `--game-time`, an attempt's real times are only needed to work out its stay. A stay is worked out even if its failure then isn't counted. The `Offset` is always needed, and a positive one is also refused if its frames don't fit in a signed 64-bit integer. A repeated id is refused even if its attempt isn't kept.
