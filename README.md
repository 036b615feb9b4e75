# When to Reset a Run

Turns a speedrunner's practice times into checkpoint cutoffs that minimize the expected play before a new personal best, and names the section where practice would help most. Go's math/big keeps every probability exact.

## Running it
Build it with `stet build -o tmp/when-to-reset`, which needs Go 1.23 or later and a C compiler. Keep the `.foreign` folder beside the program.

Give each section a line, in the order of the run, as examples/castle.txt does:

    # Frames for each try. x2100 is a run that died 2100 frames into the section.
    Forest: 5400 5460 5520 5580 5700 5940
    Mines: 9000 9120 9180 9420 9600 x2100
    Tower: 7200 7260 7380 7740 x3300 x6000
    Dragon: 10800 10860 11040 11160 11400 x9000

The target and the delay for restarting are in whole frames too:

    $ tmp/when-to-reset examples/castle.txt --target 33000 --restart 900
    Continue if the run's total frames are at or under the cutoff. Otherwise reset.

    Checkpoint       Cutoff     Timer  Behind best
    Forest             5699  1:34.983         +299
    Mines             14939  4:08.983         +539
    Tower             22199  6:09.983         +599
    Dragon (finish)   32999  9:09.983         +599

    Expected play: 0.85 hours (184291.8 frames), over 11.3 attempts.
    Practice: Tower. If 1 try in 10 there became your best time,
    expected play would fall to 0.76 hours (163933.5 frames).

`--fps 59.94` sets the rate for timers and hours, which is otherwise 60, and `-` reads the times from standard input. The exit code is 0 for advice, 1 for a target that the recorded sections can't beat, 2 for bad input and 3 for lost output.

A route of 30 sections with 200 times each takes about 3 seconds, and one of 50 with 500 each about 25. Time and memory grow with the frames between your sum of best and the target. NOTES.md says what the advice assumes, and src/planner.stet explains the method.

## What's proved
These hold whenever the planner returns, whatever Go answers:
- A target is called unbeatable exactly when no choice of recorded times is under it. A tie isn't enough.
- From every cutoff, your best times would still beat the target, and the cutoff at the finish is under it.
- No cutoff resets a run that has matched your best times.

It's also proved, of the problem and not of the code, that if continuing pays at some time, it pays at any faster one. So one cutoff for each checkpoint loses nothing.

## What's only tested
- That the cutoffs give the least expected time. Small routes are compared with every possible way of resetting, and an hour-long one with a separate calculation in Python.
- The expected time, the number of attempts and the section to practice.
- The arithmetic in Go, reading the times, and printing the advice.

That the search ends isn't proved. Overflows, indexes and the types of Go's answers are checked at run time, where the compiler couldn't rule out a fault.
