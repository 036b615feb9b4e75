// Finds the section where practice would save the most expected time under a plan's cutoffs.
//
// Practice changes neither how runs arrive at a section, nor the outlook from its end. So one pass
// in each direction serves every section, where planning afresh would take a pass for each.
import ./curves { Distribution }
import ./exact { Exact, Fraction }
import ./outlooks { Outlook }
import ./planner { Attempt, Goal, Plan }
import ./route { Section }

// After practice, one try in this many is replaced by the section's best time.
pub const one_in = 10

pub data Suggestion { section: Text, expected_frames: Fraction }

// Returns none if practice would save nothing anywhere. Of equal sections, it takes the earliest.
pub fn most_helpful(sections: [Section], goal: Goal, plan: Plan) -> Suggestion? {
  var leader: Text? = none, least = plan.expected_frames
  for i, flawless in flawless_attempts(sections, plan) {
    practiced = Attempt {
      chance: blend(plan.attempt.chance, flawless.chance),
      frames: blend(plan.attempt.frames, flawless.frames),
    }

    expected_frames = practiced.frames_to_win(goal.restart_delay)
    if Exact.is_less(expected_frames, least) {
      leader = sections[i].name
      least = expected_frames
    }
  }

  Suggestion { section: try leader, expected_frames: least }
}

fn blend(usual: Fraction, flawless: Fraction) -> Fraction {
  Exact.add(
    Exact.multiply(usual, Exact.ratio(one_in - 1, one_in)),
    Exact.multiply(flawless, Exact.ratio(1, one_in)),
  )
}

// Returns, for each section, how attempts would go if it always took its best time.
fn flawless_attempts(sections: [Section], plan: Plan) -> List<Attempt> {
  ends = outlooks_at_ends(sections, plan)
  var attempts = List<Attempt>()
  var arrivals = Distribution.always_zero()  // by frames behind best pace
  var played = Exact.ratio(0, 1)             // the expected frames in earlier sections
  for i, section in sections {
    reached = arrivals.total()
    best = Exact.ratio(plan.bests[i], 1)
    through_section = Exact.add(played, Exact.multiply(reached, best))
    attempts.push(Attempt {
      chance: arrivals.weigh(ends[i].chance),
      frames: Exact.add(through_section, arrivals.weigh(ends[i].play)),
    })

    mean = Exact.ratio(section.total_frames(), section.tries())
    played = Exact.add(played, Exact.multiply(reached, mean))
    arrivals.delay(section.losses(plan.bests[i]), section.tries(), plan.allowance(i))
  }

  attempts
}

fn outlooks_at_ends(sections: [Section], plan: Plan) -> List<Outlook> {
  var ends = List<Outlook>(), outlook = Outlook.at_finish()
  for i, section in reverse sections {
    outlook.reset_after(plan.allowance(i))
    ends.push(outlook.duplicate())
    outlook.step_back(section, plan.bests[i])
  }

  ends.reverse()
  ends
}
