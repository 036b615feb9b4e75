# When to Reset a Run

This command tells a speedrunner when a slow attempt is no longer worth finishing. You give it your practice times, the time to beat and how long a restart takes. It prints a cutoff for each checkpoint, chosen so that you can expect a new personal best in the least play, and it names the section where practice would help most.

## Getting your cutoffs
Build it with `stet build -o tmp/when-to-reset`, which needs Go 1.23 or later and a C compiler. Keep the `.foreign` folder beside the program.

Write your times in a plain file, with a line for each section in the order of the run. A line that starts with `#` is skipped, so don't start a name with one. This is examples/castle.txt:

    # Frames for each try. x2100 is a run that died 2100 frames into the section.
    Forest: 5400 5460 5520 5580 5700 5940
    Mines: 9000 9120 9180 9420 9600 x2100
    Tower: 7200 7260 7380 7740 x3300 x6000
    Dragon: 10800 10860 11040 11160 11400 x9000

Then give the command that file, your target and the delay for restarting:

    $ tmp/when-to-reset examples/castle.txt --target 33000 --restart 900
    Continue if the run's total frames are at or under the cutoff. Otherwise reset.

    Checkpoint       Cutoff     Timer  Behind best
    Forest             5699  1:34.983         +299
    Mines             14939  4:08.983         +539
    Tower             22199  6:09.983         +599
    Dragon (finish)   32999  9:09.983         +599

    Expected play: 0.85 hours (184291.8 frames), over 11.3 attempts.
    Practice: Tower. If 1 try in 10 there became your best time,
    expected play would fall to 0.76 hours (163933.5 frames).

So if your timer is past 1:34.983 as you leave Forest, which is 299 frames behind your best times, you should reset. Playing that way, you can expect to beat the target in 0.85 hours.

The target and the delay can be whole frames, or clock times such as `9:10` or `1:02:03.5`, which are rounded to the nearest frame. A game is taken to run at 60 frames a second, unless you give a rate such as `--fps 59.94`. To read the times from standard input, give `-` as the file.

The exit code is 0 for advice, 1 for a target that your recorded times can't beat, 2 for bad input and 3 if the output was lost.

## Reading a LiveSplit file
With `--livesplit`, the times come from the attempts in your splits file. The target is your Personal Best, unless you give `--target`. If you've improved, `--last 200` keeps only your last 200 attempts.

    $ tmp/when-to-reset examples/castle.lss --livesplit --restart 0:15
    Attempts: 4. Finishes: 6. Failures: 1. Target: 14580 (4:03.000).

    Continue if the run's total frames are at or under the cutoff. Otherwise reset.

    Checkpoint         Cutoff     Timer  Behind best
    1. Forest            5579  1:32.983         +149
    2. Mines (finish)   14579  4:02.983         +149

    Expected play: 0.46 hours (98520.0 frames), over 12.0 attempts.
    Practice: 1. Forest. If 1 try in 10 there became your best time,
    expected play would fall to 0.37 hours (79966.2 frames).

Each time through a section is a finish, unless it spans a skipped split or takes less than a frame. If you reset less than 5 seconds into a section, that's a reset at the checkpoint before it. A longer stay is a failure, which is capped at your slowest finish there, in case the timer was left running.

The one failure above is attempt 4, which was given up 30 seconds into Mines. If it's reset after 2 seconds instead, there's no failure, and the expected play falls to 0.33 hours:

    $ sed 's/20:14:08/20:13:40/' examples/castle.lss | tmp/when-to-reset - --livesplit --restart 0:15

A failure only counts where a finish would have. So attempts from before you set up game time, or added a split, add no failures to a section that lost their finishes. NOTES.md has the exact rule.

If your timer starts above zero, that `Offset` isn't counted as play. The target, the cutoffs and your sum of best still have it in, as your timer does.

A section that has no finish, but has taken exactly 0 frames, is left out of the advice, unless every section would be. The others keep their numbers. That usually happens to a split around a load, when you race by game time.

## Racing by game time
If your leaderboard leaves out loads, add `--game-time`. Your finishes and Personal Best then come from the file's game times, and `--target` and the cutoffs are on that clock. A split with no game time gives no finish, as if it had been skipped.

    $ tmp/when-to-reset examples/castle.lss --livesplit --game-time --restart 0:15
    Attempts: 4. Finishes: 6. Failures: 1. Target: 13740 (3:49.000, game time).

    Continue if the run's total frames are at or under the cutoff. Otherwise reset.

    Checkpoint         Cutoff     Timer  Behind best
    1. Forest            5219  1:26.983         +149
    2. Mines (finish)   13739  3:48.983         +149

    Expected play: 0.43 hours (92760.0 frames), over 12.0 attempts.
    Practice: 1. Forest. If 1 try in 10 there became your best time,
    expected play would fall to 0.35 hours (75313.8 frames).

LiveSplit keeps no game time for a reset, so resets still go by real time. Attempt 2 was reset 2 seconds after Forest, and its 7 seconds of loading in Forest don't make that a failure in Mines.

## Limits
The advice treats your sections as independent, and each recorded try as equally likely to happen again. It's only as good as those tries, and the program doesn't warn you of anything below.

With either kind of file:
- A stray time counts in full. A split that you hit early by accident becomes your best time there, and a break with the timer running becomes a slow finish that adds to the expected play.
- A long or widely spread route can take minutes and gigabytes, and nothing is printed meanwhile. A route of 30 sections with 200 times each takes about 3 seconds, and one of 50 with 500 each about 25. Time and memory grow with the number of sections, and with the frames between your sum of best and the target. Reading 5,000 attempts from a LiveSplit file adds about 0.2 seconds.

With a plain file:
- A file that's cut short is read as a shorter route, so check that the table has all your sections.

With a LiveSplit file:
- The file can't tell dying from giving up. If you play on for 5 seconds or more before you reset, that section looks more dangerous than it is. Its dates are in whole seconds, so a reset near that line can fall on either side.
- Skipping a split and then resetting counts against the skipped section, though the run got past it.
- Deleting an unfinished attempt's last time looks like failing that section.
- One skipped split hides later failures in the two sections beside it, until each is next finished.
- One stray time in a load's section keeps that section, and becomes its only finish. If one load of 9 seconds wasn't removed, every run is planned as 9 seconds slower, and a target that you could beat may be called unbeatable.
- A changed `Offset` is applied to older attempts too, since the file has only today's. If you raised it, they look that much faster in the first section. `--last` can leave them out.
- Your Personal Best is taken from the file, and isn't checked against your attempts.
- With `--game-time`, the real hours will be longer, since nothing is added to the expected play for loads. In the example they add about 7% to the finishes. A failure's length does include any loads in the section that it failed, up to its cap.

## What's proved
The proofs are about the tries that were counted, and nothing proves that those are a fair picture of your play. Nor do they rule out the program stopping with an error. `stet prove --list-claims` prints each claim in full.

These are proved of the advice, from your times in frames to the numbers that are handed over to be printed:
- Your target is called unbeatable exactly when no mix of your finishes would beat it on your timer, and the reason that you're given is true. A tie doesn't beat it.
- You're never told to continue a run that your best times couldn't save, or to reset one that has matched them.

The program uses Go's math/big to keep its probabilities exact. These are proved as long as Go works out its tables of chances and play correctly, which is only tested:
- You're told to continue exactly when that's at least as good as resetting. So if you're told to continue at some time, you are at any faster one.
- No other way of resetting at checkpoints beats your target in less expected play.
- The expected play and the chance of a win are exactly those of the cutoffs that you're given.
- While you keep those cutoffs, no section would repay practice more than the one that's named, and its figure is exact. None is named only if none would save time.

These are proved of a LiveSplit file that's accepted, once its times and dates have been read:
- A section gets exactly the finishes and failures that the rules here and in NOTES.md give it, and is left out only as they say.
- If all of an attempt's finishes are counted, repeating them never beats that attempt's own time, at any frame rate.
- Time that spans a skipped split is never counted as a finish.
- A reset that the file's dates put less than 5 seconds after your last real time, or after the start, is never a failure, however long your earlier loads were. Nor does an attempt fail if the file shows that it finished, or if you deleted one of its times before its last real one.
- If your oldest attempts got past a section, but none of them gave a finish there, they add no failures there.
- With `--game-time`, your finishes and Personal Best come from game times alone. Without it, game times play no part in those, or in your failures.
- Starting your timer whole frames later changes no finish.

Go's sums, differences, products, quotients and comparisons of fractions are checked on every call, and so is the search's progress toward the best cutoffs. If a check fails, the program stops with exit code 101 and prints no advice. So the search is proved to have a limited number of rounds, though that limit says nothing useful about speed.

## What's only tested
- Go's tables are compared with plain versions of the definitions that the proofs use. That calls to Go return is only tested too.
- Reading the options and both kinds of file is only tested. That includes finding the times and dates in the XML, refusing bad input, ignoring a bad game time without `--game-time`, and handing what was read to the proved code.
- Printing is only tested. That includes the Timer and Behind best columns, the hours, the number of attempts, the rounding of each, a LiveSplit file's first line and the exit codes. Names are checked as they're read, so that none can send escapes to your terminal.
- Tests show that a later timer moves the printed cutoffs and changes no other advice, and that the earliest section is named when practice would help several equally.
- Tests show that running time keeps in step with the number of tries and their spread.

The whole answer is also compared with slow, separate models: every possible way of resetting on small routes, an exact calculation for an hour-long route, and 300 drawn LiveSplit files on each clock. To run the proofs and the tests, use `stet prove` and `stet test --scripts`, which needs python3. AGENTS.md says where things are in the code.
