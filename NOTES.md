# Notes

## Rules that must always hold
1. Tying my target never counts as beating it.
2. If I'm told to continue at some time, I'm told to continue at any faster one.
3. I'm told that my target can't be beaten exactly when no choice of my recorded times beats it.
4. No other way of resetting at checkpoints gets me a personal best in less expected time.
5. I'm never told to continue a run that my best times can't save, or to reset one that matches them.
6. Once my times are whole frames, rounding never changes the advice: probabilities are exact.
7. While I keep the printed cutoffs, no section would repay my practice more than the one that I'm told to practice.
8. An attempt's finishes, if all are counted, and any positive `Offset`, rounded, add up to its own rounded time. So repeating my personal best never beats it, at any frame rate.
9. Time that spans a skipped split never counts as one section's finish.
10. Resetting at a checkpoint never counts as failing the next section.
11. With `--game-time`, loading never counts toward a finish or my Personal Best. Without it, no answer depends on the file's game times.
12. Attempts from before I set up game time, or added a split, never add failures to a section that lost their finishes.
13. Starting my timer whole frames above zero, with the target moved to match, moves every cutoff that much and changes no other advice.

## Other rules

### The advice
- A failure ends the run, and costs the frames that it lasted. A mistake that the run survives is just a slow finish.
- Nobody resets in the middle of a section, even the last, however long ago the target passed.
- The restart delay counts as play. It's paid after every reset, failure and finish that's too slow, but not before the first attempt.
- A cutoff is the last frame that's worth continuing from, even if no recorded times add up to it.
- A section with no finish, unless it's left out, makes every target unbeatable, and is reported as never finished.
- Practice turns one try in ten, taken evenly from finishes and failures, into the section's best recorded time. So a section that's slow but steady gains nothing.
- New cutoffs after practice never cost more than the printed figure, but they can favor another section.

### Numbers and names
- A finish takes at least 1 frame, and a failure may take 0. A file is refused if its frames add up to more than a signed 64-bit integer holds, or if a positive `Offset`'s do.
- All rounding is halves up, even below 0. Timers, hours and averages are rounded to the digits shown, and the cutoff in frames is the exact one.
- A frame rate may have up to six decimal places. A clock time in `--target` or `--restart` is `m:ss` or `h:mm:ss`, with up to seven.
- No clock time may be beyond LiveSplit's own limit, which is 10675199.02:48:05.4775807, or about 29,000 years.
- Spaces of any kind and invisible characters, such as a byte-order mark, are ignored at the start of every name, and of every line of a plain file. Control characters and bytes that aren't UTF-8 are shown as U+FFFD.
- In a plain file, each section needs at least one try, and its own name, without colons. Names that differ only in what's shown as U+FFFD, or in invisible characters, are refused.

### Reading a LiveSplit file
- The file is read as UTF-8, whatever it declares. A DOCTYPE is skipped, so using an entity that it declares counts as malformed.
- Each segment is a section, named by its position and its name. If the last is left out, the last that remains is the finish.
- A time counts only if its id is that of a kept attempt, and `--last` goes by the file's order. Ids are compared as they're written, and an attempt with no id has no times. A repeated id is refused even if its attempt isn't kept.
- In a time, the hours, minutes and seconds have two digits each. It's exact to 18 decimals, and a finer one is refused. A date is `MM/dd/yyyy HH:mm:ss`. An empty time or date is the same as a missing one.
- A time or date is only refused if it's needed. The `Offset` always is, and so is whatever a stay is worked out from, even if its failure then isn't counted. A dropped attempt's times aren't, nor is the Personal Best when there's a `--target`. An attempt's dates, and with `--game-time` its real times, are only needed for its stay.
- The default target is the Personal Best of the file's last segment, even if that's left out, and whatever `--last` is. One that rounds to under 0 frames is refused.
- `--game-time` is refused without `--livesplit`, or if no kept attempt has a game time in any section. That's reported before a missing target.

### Finishes and failures in a LiveSplit file
- A finish is the difference between an attempt's rounded running totals. For finishes, a `Time` that's missing, or lacks the clock that's raced, is a skipped split. So neither that section nor the next gets one.
- On either clock, play starts when the timer shows the `Offset`, or 0 if that's negative. The first section's finish counts from that time rounded, and a stay there from the exact one. A target at or under a positive `Offset` is unbeatable, and isn't refused.
- An attempt passed each section up to its last time, real or on the clock that's raced, and stopped in the next. Its stay there runs from its exact real total to `ended` - `started` + `Offset` - `PauseTime`. So one with no game times can still fail a section.
- An attempt has no stay if it passed every section, if its own `RealTime` isn't empty, if its last time has no `RealTime`, if a date is missing, or if a section that it passed has no `Time` at all for it. An empty `Time` is only a skipped split.
- A stay is compared with 5 seconds before it's rounded. Its cap is the section's slowest counted finish on the clock that's raced, if there is one.
- A failure goes by the nearest earlier kept attempt that passed its section, or else the nearest later one, in the file's order. If that attempt gave no finish there, for any reason, the failure isn't counted. If none passed, it counts.
- A section has taken 0 frames only if a kept attempt's finish there went uncounted just for being exactly 0. If it's left out, its failures aren't counted.
