// Finds the section where practice would save the most expected time.
import ./exact { Fraction }
import ./planner { Goal, Plan }
import ./route { FinishTime, Section }

// After practice, one try in this many is replaced by the section's best time.
pub const one_in = 10

pub data Suggestion { section: Text, expected_frames: Fraction }

// Returns none if practice would save nothing anywhere. Of equal sections, it takes the earliest.
pub fn most_helpful(sections: [Section], goal: Goal, plan: Plan) -> Suggestion? {
  var leader: Text? = none, expected_frames = plan.expected_frames
  var trial = copy sections
  for i, section in sections {
    trial[i] = practiced(section, plan.bests[i])
    quicker = planner.best_plan_under(trial, goal, expected_frames) catch _ {
      panic("practice keeps every recorded time, so the target can still be beaten")
    }

    if quicker is some(found) {
      leader = section.name
      expected_frames = found.expected_frames
    }

    trial[i] = section
  }

  Suggestion { section: try leader, expected_frames }
}

fn practiced(section: Section, best: FinishTime) -> Section {
  var after = Section { name: section.name, finishes: List.filled(section.tries(), best) }
  for _ in 1..one_in {
    after.finishes.extend(section.finishes)
    after.failures.extend(section.failures)
  }

  after
}
