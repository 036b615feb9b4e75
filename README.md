# When to Reset a Run

Turns a speedrunner's practice times into checkpoint cutoffs that minimize the expected play before a new personal best, and names the section where practice would help most. Go's math/big keeps every probability exact.

## Running it
Build it with `stet build -o tmp/when-to-reset`, which needs Go 1.23 or later and a C compiler. Keep the `.foreign` folder beside the program.

Give each section a line, in the order of the run, as examples/castle.txt does:

    # Frames for each try. x2100 is a run that died 2100 frames into the section.
    Forest: 5400 5460 5520 5580 5700 5940
    Mines: 9000 9120 9180 9420 9600 x2100
    Tower: 7200 7260 7380 7740 x3300 x6000
    Dragon: 10800 10860 11040 11160 11400 x9000

A line that starts with `#` is skipped, so don't start a name with one. The target and the delay for restarting are in whole frames too, or clock times such as `9:10` or `1:02:03.5`, which are rounded to the nearest frame:

    $ tmp/when-to-reset examples/castle.txt --target 33000 --restart 900
    Continue if the run's total frames are at or under the cutoff. Otherwise reset.

    Checkpoint       Cutoff     Timer  Behind best
    Forest             5699  1:34.983         +299
    Mines             14939  4:08.983         +539
    Tower             22199  6:09.983         +599
    Dragon (finish)   32999  9:09.983         +599

    Expected play: 0.85 hours (184291.8 frames), over 11.3 attempts.
    Practice: Tower. If 1 try in 10 there became your best time,
    expected play would fall to 0.76 hours (163933.5 frames).

`--fps 59.94` sets the rate for clock times and hours, which is otherwise 60, and `-` reads the times from standard input. The exit code is 0 for advice, 1 for a target that the recorded sections can't beat, 2 for bad input and 3 for lost output.

A route of 30 sections with 200 times each takes about 3 seconds, and one of 50 with 500 each about 25. Time and memory grow with the frames between your sum of best and the target. NOTES.md says what the advice assumes, and src/planner.stet explains the method.

## Reading a LiveSplit file
With `--livesplit`, the times come from the attempts in your splits file, by real time unless you give `--game-time`. The target is your Personal Best, unless you give `--target`. If you've improved, `--last 200` keeps only your last 200 attempts.

    $ tmp/when-to-reset examples/castle.lss --livesplit --restart 0:15
    Attempts: 4. Finishes: 6. Failures: 1. Target: 14580 (4:03.000).

    Continue if the run's total frames are at or under the cutoff. Otherwise reset.

    Checkpoint         Cutoff     Timer  Behind best
    1. Forest            5579  1:32.983         +149
    2. Mines (finish)   14579  4:02.983         +149

    Expected play: 0.46 hours (98520.0 frames), over 12.0 attempts.
    Practice: 1. Forest. If 1 try in 10 there became your best time,
    expected play would fall to 0.37 hours (79966.2 frames).

Time that spans a skipped split is no section's finish. An attempt that ended under 5 seconds into a section was reset at the checkpoint, and is no try at that section. A longer stay is a failure, capped at your slowest finish there, in case the timer was left running.

**The file can't tell dying from giving up.** So if you play on for 5 seconds or more before you reset, that section looks more dangerous than it is. The one failure above is attempt 4, which was given up 30 seconds into Mines because Forest had been slow. Had it been reset after 2 seconds, there would be no failure, and the expected play would be 0.33 hours:

    $ sed 's/20:14:08/20:13:40/' examples/castle.lss | tmp/when-to-reset - --livesplit --restart 0:15

**Skipping a split and then resetting counts against the skipped section,** though the run got past it. An attempt is taken to have stopped in the section after its last time.

An attempt gives no failure if it finished the run, or if you deleted one of its times before its last. But **deleting an unfinished attempt's last time still looks like failing that section.**

A failure only counts where a finish would have. That goes by the nearest earlier attempt that got past the section, or else the nearest later one: if it gave no finish there, the failure is left out. So attempts from before you set up game time, or added a split, add no failures to a section that lost their finishes. **One skipped split hides later failures in the two sections beside it,** until each is next finished.

If your timer starts above zero, that `Offset` isn't counted as play. The target, the cutoffs and your sum of best still have it in, as your timer does.

A file of 5,000 attempts and 30 sections takes about 0.2 seconds longer than its times do in a plain file.

## Racing by game time
If your leaderboard leaves out loads, add `--game-time`. Your finishes and Personal Best then come from the file's game times, and `--target` and the cutoffs are on that clock. A split with no game time gives no finish, as if it had been skipped.

    $ tmp/when-to-reset examples/castle.lss --livesplit --game-time --restart 0:15
    Attempts: 4. Finishes: 6. Failures: 1. Target: 13740 (3:49.000, game time).

    Continue if the run's total frames are at or under the cutoff. Otherwise reset.

    Checkpoint         Cutoff     Timer  Behind best
    1. Forest            5219  1:26.983         +149
    2. Mines (finish)   13739  3:48.983         +149

    Expected play: 0.43 hours (92760.0 frames), over 12.0 attempts.
    Practice: 1. Forest. If 1 try in 10 there became your best time,
    expected play would fall to 0.35 hours (75313.8 frames).

A split around a load takes no game time. On either clock, a section that has no finish, but has taken exactly 0 frames, is left out of the advice, unless every section would be. The others keep their numbers. **If it has even one finish, it's kept,** and its times of 0 frames aren't counted.

**The real hours will be longer,** since nothing is added to the expected play for loads. In this file they add about 7% to the finishes, and the 0.43 hours leave that out.

LiveSplit keeps no game time for a reset, so resets still go by real time. Attempt 2 was reset 2 seconds after Forest, and its 7 seconds of loading in Forest don't make that a failure in Mines. A failure's length includes any loads in the section that it failed, and is capped at your slowest finish there in game time.

## Limits
- One stray time in a load's section keeps that section, and becomes its only finish. If one load of 9 seconds wasn't removed, every run is planned as 9 seconds slower, and a target that you could beat may be called unbeatable.
- A changed `Offset` is applied to older attempts too, since the file has only today's. If you raised it, they look that much faster in the first section. `--last` can leave them out.
- A stray time counts in full. A split that you hit early by accident becomes your best time there, and a break with the timer running becomes a slow finish that adds to the expected play.
- A long or widely spread route can take minutes and gigabytes, and nothing is printed meanwhile.
- A plain file that's cut short is read as a shorter route, so check that the table has all your sections.

## What's proved
The proofs of the advice start from the sections as they were read, and stop at the numbers that are handed over to be printed. They don't rule out a panic. They take sections to be independent, and each counted try to be equally likely, as src/strategies.stet defines.

**Nothing proves that the counted tries are a fair picture of your play.** The limits given above can change the advice.

These hold whatever Go answers:
- A target is called unbeatable exactly when no choice of counted finishes adds up to less, with any positive `Offset`. A tie isn't enough. The reason that's given is true: it's your sum of best, or a section with no counted finish.
- From every cutoff, your best times would still beat the target, and the cutoff at the finish is under it.
- No cutoff resets a run that has matched your best times.

These hold if Go works out its tables of chances and play correctly, as src/curves.stet defines them. That it does is only tested.
- At every checkpoint and every time, you're told to continue exactly when that's at least as good as resetting. So if you're told to continue at some time, you are at any faster one. Once times are frames, rounding plays no part in that.
- No way of resetting at checkpoints has less expected play, even one that looks at each section's time and not just the total.
- The expected play and the chance of a win are exactly those of the printed cutoffs. That chance is above 0, with or without practice, so it's safe to divide by.
- While you keep the printed cutoffs, no section would repay practice more than the one that's named. Its figure is exact, and is less than your expected play. None is named only if none would save time. With new cutoffs another section may do better.

The proofs about a LiveSplit file start from the text of its times and dates. Finding that text in the XML, turning it into numbers and refusing bad files are only tested. So is passing on `--last` and `--fps`, and handing the sections, the target and the `Offset` to the planner. For a file that's accepted:
- With `--game-time`, the finishes and the Personal Best are worked out from game times alone, so they hold no loading that LiveSplit left out. Without it, the finishes, the failures and the Personal Best use no game time.
- On either clock, where an attempt stopped and how long it stayed come from its real times and dates. No attempt both finishes and fails the same section.
- An attempt fails no section if the file has a real time for its whole run, or if one of its times was deleted before its last real one.
- A section is left out exactly when it has no finish, but has taken 0 frames, unless that's true of them all. So none is called never finished after one run with a time at every split, if its timer went forward and never back.
- Each other section gets exactly the finishes and failures of the kept attempts. A finish is the difference between two running totals, each rounded to the nearest frame, halves up, and has to be at least 1 frame. In the first section, finishes and stays leave out a positive `Offset`. A failure is a stay of 5 seconds or more, capped at the section's slowest finish. It counts unless the nearest attempt that got past the section, looking back first, gave no finish there.
- Take all your kept attempts up to any point. If one of them got past a section, but none gave a finish there, then none adds a failure there, whatever you played later.
- An attempt's finishes, if all are counted, and the rounded `Offset`, if it's positive, add up to its own rounded time. So repeating them never beats that time, at any frame rate, even if its sections of 0 frames are left out. The Personal Best is taken from the file, and isn't checked against its attempt.
- There's no finish in a section whose split was skipped, or in the one after it. Each finish is within a frame of its own section's rounded time, less that `Offset` in the first.
- Starting your timer whole frames later changes no finish. That it moves the printed cutoffs that much, and changes no other advice, is only tested.
- An attempt that's reset less than 5 seconds after its last real time, or its start, fails no section, however long its earlier loads were. That goes by the file's dates, which are in whole seconds.

## What's checked as it runs
A check that fails stops the program with exit code 101, before any advice is printed.
- Each round of the search but the last has to make a cutoff earlier, and none later. So the number of rounds is proved to have a limit, as is the number of steps in each bisection. It's also proved that only a wrong value from Go can fail this check. The limits are loose, and say nothing useful about speed.
- Go's sums, differences, products, quotients and comparisons of fractions are checked on every call.
- Overflows, indexes and the types of Go's answers are checked where the compiler couldn't rule out a fault.

## What's only tested
- Go's curves and distributions, against plain versions of the definitions that the proofs use, and that calls to Go return.
- Reading the times and the options, and the exit codes.
- Reading a LiveSplit file's XML, times and dates, and that a bad game time is ignored without `--game-time`. On each clock, test/odd_histories.py compares 300 drawn files with a separate exact model, test/later_timer.py records 100 histories on two timers, and test/long_history.py times one of 5,000 attempts. test/malformed_xml.py checks 1,000 damaged ones against Python's XML parser.
- Printing the advice, which includes adding the `Offset` to the cutoffs and the sum of best, the Timer and Behind best columns, the hours, the number of attempts, the rounding of each, and a LiveSplit file's first line, with its counts and its clock.
- That of sections where practice helps equally, the earliest is named.
- That running time keeps in step with the number of tries and their spread (test/growth.py). It grows faster with the number of sections.

Small routes are also compared with every possible way of resetting, and the practice advice with a plain model on up to eight sections. test/long_route.py, which needs python3, checks all that's printed for an hour-long route against a separate exact calculation.
