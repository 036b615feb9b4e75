// What a way of resetting is, and what it costs. The planner's claims are written in these terms.
//
// A *run* is one recorded try from each section, so all runs are equally likely. Everything here is
// a total over all of them, which keeps it whole.
import ./exact { Fraction }
import ./route { FinishTime, Section }

pub spec type Strategy =
  | cutoffs(List<Int>)          // for each section, the latest that it can end
  | resets_on(List<List<Int>>)  // any rule at all: every list of section times that's reset

// Whether a run goes on, if its next section starts at `elapsed` and takes `time`.
pub spec fn Strategy.continues(self, elapsed: Int, time: Int) -> Bool {
  match self {
    :cutoffs(limits) => limits.size > 0 and elapsed + time <= limits[0]
    :resets_on(histories) => not histories.has([time])
  }
}

// The strategy for the rest of the run, once its next section has taken `time`.
pub spec fn Strategy.onward(self, time: Int) -> Strategy {
  match self {
    :cutoffs(limits) => :cutoffs(if limits.size > 0 { limits[1..] } else { limits })
    :resets_on(histories) => :resets_on(histories.flat_map(times => {
      if times.size > 0 and times[0] == time { [times[1..]] } else { [] }
    }))
  }
}

pub spec fn run_count(sections: [Section]) -> Int {
  claim result >= 0

  first = sections.first() else return 1
  (first.finishes.size + first.failures.size) * run_count(sections[1..])
}

// How many runs of the remaining sections beat the target.
pub spec fn wins(remaining: [Section], strategy: Strategy, elapsed: Int, target: Int) -> Int {
  claim result >= 0

  next = remaining.first() else return if elapsed < target { 1 } else { 0 }
  next.finishes.sum(time => {
    if strategy.continues(elapsed, time) {
      wins(remaining[1..], strategy.onward(time), elapsed + time, target)
    } else {
      0
    }
  })
}

// How many frames they're played for, until they fail, finish or are reset.
pub spec fn played(remaining: [Section], strategy: Strategy, elapsed: Int) -> Int {
  claim result >= 0

  next = remaining.first() else return 0
  (next.finishes.sum() + next.failures.sum()) * run_count(remaining[1..])
    + next.finishes.sum(time => {
      if strategy.continues(elapsed, time) {
        played(remaining[1..], strategy.onward(time), elapsed + time)
      } else {
        0
      }
    })
}

pub spec data Totals { runs: Int, wins: Int, played: Int }

pub spec fn totals(sections: [Section], strategy: Strategy, target: Int) -> Totals {
  Totals {
    runs: run_count(sections),
    wins: wins(sections, strategy, 0, target),
    played: played(sections, strategy, 0),
  }
}

// All the frames that a strategy takes, with a restart after each run that doesn't win. Dividing
// this by its wins gives the expected frames until a win.
pub spec fn Totals.spent(self, restart_delay: Int) -> Int {
  @played + (@runs - @wins) * restart_delay
}

// Whether `frames` is the expected time until a win.
pub spec fn Totals.takes(self, frames: Fraction, restart_delay: Int) -> Bool {
  frames.equals(@spent(restart_delay), @wins)
}

pub spec fn Totals.takes_at_least(self, frames: Fraction, restart_delay: Int) -> Bool {
  frames.top() * @wins <= @spent(restart_delay) * frames.bottom()
}

// Cutoffs that never reset a winning run leave a chance to win.
pub proof fn can_win(
  remaining: [Section],
  cutoffs: [Int],
  times: [FinishTime],
  elapsed: Int,
  target: Int,
) {
  require route.is_possible_run(remaining, times), elapsed + times.sum() < target
  require cutoffs.size == times.size
  require every i in 0..times.size { elapsed + times[..i + 1].sum() <= cutoffs[i] }
  claim wins(remaining, :cutoffs(cutoffs), elapsed, target) > 0

  if remaining.size > 0 {
    can_win(remaining[1..], cutoffs[1..], times[1..], elapsed + times[0], target)
  }
}
