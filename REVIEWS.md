# Reviews

## 2027-01-08, after --game-time
**No bug found.** But the first two gaps below give badly wrong advice on ordinary files, with no warning.

### What was tried
- 1,200 drawn routes against a new exact model, with ties, repeated times, spreads around 256 frames and up to 10^13, and restarts from 0 to 10^9. The cutoffs, expected frames, attempts and practice advice all agreed.
- The edges of `--target`, `--restart`, `--fps` and `--last`, and of a file's times and dates. Stays of 4 and 5 seconds, odd names, and files with only one clock.
- A LiveSplit file cut short, doubled, in UTF-16, behind a link or a pipe, or with other segments inside its settings. Each kind of file read as the other, and the output piped back in. Nothing panicked.
- Simulated histories of up to 50,000 attempts and up to 200 sections.

### For the owner to decide
Each follows the tickets or NOTES.md, but could hurt a runner. The worst is first.

1. **With `--game-time`, attempts from before game time was set up count their failures, but not their finishes.** Take two sections, and four attempts: two finish in 60 + 60 seconds, and one dies 30 seconds into each section. Repeat those 25 times, with game times, equal to the real ones, only in the last four.
   - Half of the attempts beat `--target 2:01`. With `--restart 0`, real time rightly gives 0.05 hours over 2.0 attempts, as does `--game-time --last 4`.
   - `--game-time` alone gives 1.28 hours over 126.0 attempts.
   - On a simulated 1,000 attempts at 10 sections, with game times in the last 100, it gave 3,032 hours, against 7.3 with all the game times. The cutoffs were up to 5 seconds off, and it named another section to practice.

   Should an attempt with no game times be left out altogether, or bring a warning?
2. **A split that was added later does the same, on either clock.** The older attempts look as if they skipped it, so they give no finish on either side of it, and all their deaths there go to the first part. In the history above, leave the first split out of all but the last four attempts. The answer goes from 0.05 hours over 2.0 attempts to 0.35 over 26.0, and from practicing section 2 to section 1. Should attempts from before a section's first time count against it?
3. **One stray time counts in full.** In examples/castle.lss with `--restart 0:15`, a break that makes attempt 2's Forest `01:01:39` takes the expected play from 0.46 hours to 3.46. Splitting attempt 1's Forest by accident at half a second makes that its best time, so Behind best goes from +149 to +5549. Should such times be pointed out?
4. **A section can be called never finished though a run went through it.** One attempt skips split 1 and finishes in 2:00, and another is reset at split 1. With `--target 2:01`, the report is "2. B has never been finished". Should it say that the section has no time of its own?
5. **Long routes take minutes, and print nothing meanwhile.** A 2¼-hour run of 120 sections and 1,000 attempts, with a Personal Best 15 minutes over its sum of best, took 145 seconds. A 7½-hour one of 200 sections and 200 attempts took about 4 minutes. README.md says that time grows, but its largest example takes 25 seconds.
6. **A plain file that's cut short is read as a shorter route,** and a section named `#2 Mines` is dropped as a comment. The first 180 bytes of examples/castle.txt give 0.11 hours for README.md's 0.85, and only the table's rows show that a section is missing.

## 2027-01-08, a second look
**No bug found.** This looked where the review above didn't. The first gap below is the nearest to a bug: it follows the LiveSplit ticket, but its cutoffs aren't the quickest.

### What was tried
- 400 drawn routes of 15 to 66 sections against a new exact model, with about 2^64 possible runs each, so that Go's packed numbers outgrow a word. Frame rates went from the least allowed to the most, and restarts up to 2^63 - 1. Every printed figure agreed, including the Timer column and the hours.
- LiveSplit files with an Offset, deleted times, game times of zero or less, a stale Personal Best or no attempts. Also a 40 MB icon, and elements nested a million deep.
- Every Unicode character in a name, odd spaces and line endings, odd file names, and options repeated or reordered.
- The program run through a link, on one core, with no environment or with closed streams. Eight ran at once while their file was replaced, and one was suspended and resumed. Killing it left nothing running, and killing Go's process gave exit code 101 and no advice.
- Time and memory with milliseconds as frames, 500 sections, and the tightest and loosest targets.

### For the owner to decide
The worst is first. Times are in seconds, and examples use `--restart 0` unless they say otherwise.

1. **A positive `Offset` counts as play, and changes the advice.** Four attempts finish two sections: three in 60 + 60, and one in 70 + 50. With `--target 2:01`, the advice is to reset the 70 and practice section 1, for 8450.0 frames.
   - Record the same play on a timer that starts at 2:00, with `--target 4:01`. The advice is now to continue the 70 and practice section 2, for 17723.1 frames. Those cutoffs really take 8861.5 frames, 5% more than the best.
   - An Offset of 5 seconds or more also makes every instant reset a failure. Take finishes of 60 + 60 and 60 + 65, eight resets after 1 second, and `--target 2:01`. An Offset of 30 turns 0 failures and 2.0 attempts into 8 and 10.0.

   Should the Offset be left out of the play, and of the stay in the first section?
2. **A section that takes no game time makes every target unbeatable.** That could be a split around a load. Game times of 60 + 0 + 60 and 55 + 0 + 70, with a Personal Best of 2:00, give "2. B has never been finished", though 55 + 0 + 60 beats it. No option helps. Should a finish of 0 frames count with `--game-time`?
3. **Deleting a bad time from the history invents a failure.** Two attempts finish in 60 + 60 + 60, and a third is reset 1 second after 60 + 60. With `--target 3:01`, that's 1.0 attempts and nothing to practice. Delete the third's first `Time`, as one might to mend gap 3 above. It now fails section 3, for 2.0 attempts and advice to practice there. Should a missing `Time` differ from an empty one?
4. **A reset just under 5 seconds can count as a failure,** since dates are in whole seconds, as README.md says. Of 100 resets made 4.5 seconds after a split, 50 did. The line matters a lot: with finishes of 60 + 60 and 60 + 59, eight resets after a 70, and `--target 2:01`, resetting after 6 seconds instead of 2 takes the expected play from 0.11 hours to 0.50. Should a runner be able to set the 5 seconds?
5. **Widely spread times can take gigabytes, even in a small file.** 100 sections with 10 times each, and a target 7 hours over a 4-hour sum of best, took 2 minutes and 6 GB. A mistyped target can do the same. An hour's route of 30 sections with 200 times each, 23 of them strays of up to 10 hours, took 0.8 seconds with `--target 65:00`. With `65:00:00`, it was stopped after 150 seconds, at 4 GB. These used `--restart 900`. Should there be a warning first?
6. **A stale Personal Best is used without a word,** as README.md allows. One of 2:10, beside finished attempts of 1:59, 2:00 and 2:01, gives 1.0 attempts where 1:59 gives 3.0.
7. **A file whose times aren't inside `RealTime` is called unbeatable, and isn't refused.** With each time in examples/castle.lss written as `<Time id="1">00:01:30.5</Time>`, `--target 4:03` gives 4 failures and "1. Forest has never been finished". `--game-time` refuses a file that lacks its clock. Should real time too?
