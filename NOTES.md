# Notes

## Open questions
The spec leaves these open. Each has the answer that the program uses today.

- **What does practice do to a section?** One try in ten, taken evenly from finishes and failures, becomes the section's best recorded time. The section that helps most is the one where that saves the most expected time, for a player who keeps the printed cutoffs. Practice never invents a faster time than was recorded, so a section that's slow but steady gains nothing.
- **Should practice be judged with new cutoffs?** Today it isn't, since that takes a new plan for every section. New cutoffs never cost more than the printed figure, but they can favor another section, as they did on 4 of 200 drawn routes of 4 to 8 sections, where it made up to 1% of the expected play. With `Cave: 2 5`, `Boss: 5 9`, a target of 14 and no delay, the program names Boss (13.29 frames), while practicing Cave and planning afresh gives 13.09.
- **What does a failure cost?** It ends the run, and the player says how many frames into the section it came. A mistake that the run survives is just a slow finish.
- **Can a player reset in the middle of a section?** No. The advice is for checkpoints, so a section is played until it's finished or failed, even the last. So one very slow try counts in full, long after the target has passed. Adding 108000 to Dragon in examples/castle.txt gives 1.16 hours, where giving up on it, as x11400, gives 1.00.
- **Does the restart delay count as play?** Yes. It's paid after every reset, failure and finish that's too slow, but not before the first attempt.
- **Can a name start with `#`?** No. `#1 Forest: 5400` is a comment, so the advice leaves that section out with no warning. Needing a space after a comment's `#` would allow such names, but then `#Forest: 5400` would no longer switch a section off.

## Rules that must always hold
1. Tying my target never counts as beating it.
2. If I'm told to continue at some time, I'm told to continue at any faster one.
3. I'm told that my target can't be beaten exactly when no choice of my recorded times beats it.
4. No other way of resetting gets me a personal best in less expected time.
5. I'm never told to continue a run that my best times can't save, or to reset one that matches them.
6. Rounding never changes the advice: times are whole frames, and probabilities are exact.
7. While I keep the printed cutoffs, no section would repay my practice more than the one that I'm told to practice.

## Other rules
- Where continuing and resetting are exactly as good, the advice is to continue.
- A cutoff is the last frame that's worth continuing from, even if no recorded times add up to it.
- Of sections where practice would help equally, the earliest is named. If it would help nowhere, the program says so.
- A section that has only failures makes every target unbeatable. One with no tries at all is refused.
- A finish takes at least 1 frame, and a failure may take 0. A file whose frames add up to more than a signed 64-bit integer holds is refused.
- Spaces of any kind and invisible characters, such as a byte-order mark, are ignored at the start of every line.
- Sections need different names, without colons. Control characters and bytes that aren't UTF-8 are shown as U+FFFD. Names that differ only in those, or in invisible characters, are refused.
- Timers, hours and averages are rounded to the nearest digit shown, halves up. The cutoff in frames is the exact one.
- A frame rate may have up to six decimal places.
