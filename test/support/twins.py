"""A LiveSplit file, and the plain file that the model says should get the same advice."""
from fractions import Fraction

from .file_writer import splits_file
from .model import tries
from .printing import moved, nearest
from .program import run


class Twins:
    def __init__(self, rng, attempts, offset, bests, fps, last, by_game):
        """Writes both files in the working folder."""
        self.kept, self.fps, self.by_game = attempts[-last:], fps, by_game
        shown, self.finishes, self.failures = tries(self.kept, offset, Fraction(fps), by_game)
        self.target = nearest(bests[by_game] * Fraction(fps))
        self.head_start = nearest(max(offset, 0) * Fraction(fps))
        self.livesplit_options = ["--last", str(last), *["--game-time"] * by_game]
        self.options = ["--restart", "0:07", "--fps", fps]

        with open("run.lss", "w") as file:
            file.write(splits_file(rng, attempts, offset, bests))
        with open("times", "w") as file:
            for i, finished, failed in zip(shown, self.finishes, self.failures):
                # A plain section needs a try, but one failure gets the same report as none.
                words = [*finished, *(f"x{frames}" for frames in failed)] or ["x0"]
                print(f"{i + 1}. Boss:", *words, file=file)

    def run_livesplit(self):
        return run("run.lss", "--livesplit", *self.livesplit_options, *self.options)

    def run_plain(self):
        return run("times", "--target", str(max(self.target - self.head_start, 0)), *self.options)

    def check(self):
        """Checks that the program says the same for both, and returns its exit code."""
        read = self.run_livesplit()
        if self.by_game and all(time is None for each in self.kept for time in each.game_times):
            assert (read.returncode, read.stdout) == (2, "") and "--game-time" in read.stderr, read
            return 2

        summary, _, advice = read.stdout.partition("\n\n")
        finishes, failures = sum(map(len, self.finishes)), sum(map(len, self.failures))
        counts = f"Attempts: {len(self.kept)}. Finishes: {finishes}. Failures: {failures}."
        assert summary.startswith(f"{counts} Target: {self.target} ("), (read, counts)
        assert summary.endswith(", game time).") == self.by_game, read

        plain = self.run_plain()
        expected = moved(plain.stdout, self.head_start, self.target, self.fps)
        assert (read.returncode, advice) == (plain.returncode, expected), (read, expected)
        return read.returncode
