// Why one cutoff for each checkpoint loses nothing, and can be found by bisection. `best_plan`
// claims that its cutoffs are where `is_worth_continuing` turns false.
import ./route { Section }
import ./strategies { run_count }

// Starting over costs `frames / per` frames until a win.
pub spec data ResetCost { frames: Int, per: Int }

// The expected frames that are saved by playing on instead of resetting, for a player who chooses
// well at each later checkpoint. It's multiplied by `cost.per * run_count(remaining)`, to be whole.
pub spec fn saving(remaining: [Section], elapsed: Int, target: Int, cost: ResetCost) -> Int {
  next = remaining.first() else return if elapsed < target { cost.frames } else { 0 }
  next.finishes.sum(time => max(saving(remaining[1..], elapsed + time, target, cost), 0))
    - (next.finishes.sum() + next.failures.sum()) * cost.per * run_count(remaining[1..])
}

// A tie with resetting is continued. With no sections left, it says whether the run has won.
pub spec fn is_worth_continuing(
  remaining: [Section],
  elapsed: Int,
  target: Int,
  cost: ResetCost,
) -> Bool {
  if remaining.size == 0 { elapsed < target } else { saving(remaining, elapsed, target, cost) >= 0 }
}

pub proof fn faster_is_never_worse(
  remaining: [Section],
  fast: Int,
  slow: Int,
  target: Int,
  cost: ResetCost,
) {
  require fast <= slow and cost.frames >= 0
  claim saving(remaining, fast, target, cost) >= saving(remaining, slow, target, cost)

  if remaining.first() is some(next) {
    later = remaining[1..]
    prove every time in next.finishes {
      saving(later, fast + time, target, cost) >= saving(later, slow + time, target, cost)
    } by {
      faster_is_never_worse(later, fast + time, slow + time, target, cost)
    }
  }
}
