# Reviews

## 2027-01-08, after --game-time
**No bug found.** But the first two gaps below give badly wrong advice on ordinary files, with no warning.

### What was tried
- 1,200 drawn routes against a new exact model, with ties, repeated times, spreads around 256 frames and up to 10^13, and restarts from 0 to 10^9. The cutoffs, expected frames, attempts and practice advice all agreed.
- The edges of `--target`, `--restart`, `--fps` and `--last`, and of a file's times and dates. Stays of 4 and 5 seconds, odd names, and files with only one clock.
- A LiveSplit file cut short, doubled, in UTF-16, behind a link or a pipe, or with other segments inside its settings. Each kind of file read as the other, and the output piped back in. Nothing panicked.
- Simulated histories of up to 50,000 attempts and up to 200 sections.

### For the owner to decide
Each follows the tickets or NOTES.md, but could hurt a runner. The worst is first.

1. **With `--game-time`, attempts from before game time was set up count their failures, but not their finishes.** Take two sections, and four attempts: two finish in 60 + 60 seconds, and one dies 30 seconds into each section. Repeat those 25 times, with game times, equal to the real ones, only in the last four.
   - Half of the attempts beat `--target 2:01`. With `--restart 0`, real time rightly gives 0.05 hours over 2.0 attempts, as does `--game-time --last 4`.
   - `--game-time` alone gives 1.28 hours over 126.0 attempts.
   - On a simulated 1,000 attempts at 10 sections, with game times in the last 100, it gave 3,032 hours, against 7.3 with all the game times. The cutoffs were up to 5 seconds off, and it named another section to practice.

   Should an attempt with no game times be left out altogether, or bring a warning?
2. **A split that was added later does the same, on either clock.** The older attempts look as if they skipped it, so they give no finish on either side of it, and all their deaths there go to the first part. In the history above, leave the first split out of all but the last four attempts. The answer goes from 0.05 hours over 2.0 attempts to 0.35 over 26.0, and from practicing section 2 to section 1. Should attempts from before a section's first time count against it?
3. **One stray time counts in full.** In examples/castle.lss with `--restart 0:15`, a break that makes attempt 2's Forest `01:01:39` takes the expected play from 0.46 hours to 3.46. Splitting attempt 1's Forest by accident at half a second makes that its best time, so Behind best goes from +149 to +5549. Should such times be pointed out?
4. **A section can be called never finished though a run went through it.** One attempt skips split 1 and finishes in 2:00, and another is reset at split 1. With `--target 2:01`, the report is "2. B has never been finished". Should it say that the section has no time of its own?
5. **Long routes take minutes, and print nothing meanwhile.** A 2¼-hour run of 120 sections and 1,000 attempts, with a Personal Best 15 minutes over its sum of best, took 145 seconds. A 7½-hour one of 200 sections and 200 attempts took about 4 minutes. README.md says that time grows, but its largest example takes 25 seconds.
6. **A plain file that's cut short is read as a shorter route,** and a section named `#2 Mines` is dropped as a comment. The first 180 bytes of examples/castle.txt give 0.11 hours for README.md's 0.85, and only the table's rows show that a section is missing.
