// Finds the section where practice would save the most expected time under a plan's cutoffs.
//
// Practice changes neither how runs arrive at a section, nor the outlook from its end. So one pass
// in each direction serves every section, where planning afresh would take a pass for each.
part proofs/practice

import ./curves { Distribution, Formula, Outcomes }
import ./exact { Exact, Fraction, Positive, Whole }
import ./outlooks { Outlook }
import ./planner { Average, Goal, Plan }
import ./route { FinishTime, Frames, Section }
import ./section_names { Name }
import ./strategies { Strategy, Totals, played, run_count, wins }

// After practice, one try in this many is replaced by the section's best time.
pub const one_in = 10

pub data Suggestion { section: Name, expected_frames: Fraction }

pub spec fn is_for(plan: Plan, sections: [Section], target: Int) -> Bool {
  route.is_best_run(sections, plan.bests)
    and plan.bests.sum() < target
    and planner.has_sensible_cutoffs(plan, target)
}

// The route on which section i always takes its best time.
spec fn with_flawless(sections: [Section], plan: Plan, i: Int) -> [Section] {
  require 0 <= i < sections.size, i < plan.bests.size

  sections.with_item_at(i, Section { name: sections[i].name, finishes: [plan.bests[i]] })
}

spec fn flawless_totals(sections: [Section], plan: Plan, target: Int, i: Int) -> Totals {
  require 0 <= i < sections.size, i < plan.bests.size

  strategies.totals(with_flawless(sections, plan, i), :cutoffs(plan.cutoffs), target)
}

// Under the plan's cutoffs, nine attempts in ten go as usual, and one has a flawless section i.
spec fn practiced_totals(sections: [Section], plan: Plan, target: Int, i: Int) -> Totals {
  require 0 <= i < sections.size, i < plan.bests.size

  usual = strategies.totals(sections, :cutoffs(plan.cutoffs), target)
  flawless = flawless_totals(sections, plan, target, i)
  Totals {
    runs: 10 * usual.runs * flawless.runs,
    wins: 9 * usual.wins * flawless.runs + flawless.wins * usual.runs,
    played: 9 * usual.played * flawless.runs + flawless.played * usual.runs,
  }
}

// No section's practice would leave less expected play than the suggestion's, or with none, than
// the plan's. A suggestion saves some time, and its figure is right for the section that it names.
pub spec fn is_most_helpful(
  suggestion: Suggestion?,
  sections: [Section],
  goal: Goal,
  plan: Plan,
) -> Bool {
  least = if suggestion is some(best) { best.expected_frames } else { plan.expected_frames }
  plan.bests.size == sections.size
    and every i in 0..sections.size {
      practiced_totals(sections, plan, goal.target, i).takes_at_least(least, goal.restart_delay)
    }
    and if suggestion is some(best) {
      least.is_less_than(plan.expected_frames) and any i in 0..sections.size {
        sections[i].name == best.section
          and practiced_totals(sections, plan, goal.target, i).takes(least, goal.restart_delay)
      }
    }
}

// Returns none if practice would save nothing anywhere. Of equal sections, it takes the earliest.
pub fn most_helpful(sections: [Section], goal: Goal, plan: Plan) -> Suggestion? {
  proved require is_for(plan, sections, goal.target)
  spec is_sound = planner.has_true_figures(plan, sections, goal)
  claim if is_sound and curves.are_right() { is_most_helpful(result, sections, goal, plan) }
  claim before Average.frames_to_win(average, _) {
    if is_sound and curves.are_right() { average.chance.top() > 0 }
  }

  var leader: Int? = none, least = plan.expected_frames
  for i, flawless in flawless_averages(sections, plan, proof_only(goal.target)) {
    invariant if leader is some(j) {
      0 <= j < i and least.is_less_than(plan.expected_frames)
    } else {
      least == plan.expected_frames
    }

    invariant if is_sound and curves.are_right() {
      every j in 0..i {
        practiced_totals(sections, plan, goal.target, j).takes_at_least(least, goal.restart_delay)
      }
    }

    invariant if is_sound and curves.are_right() and leader is some(j) {
      practiced_totals(sections, plan, goal.target, j).takes(least, goal.restart_delay)
    }

    practiced = Average {
      chance: blend(plan.average.chance, flawless.chance),
      frames: blend(plan.average.frames, flawless.frames),
    }

    proof if is_sound and curves.are_right() {
      blends_to_practiced(practiced, flawless, sections, goal, plan, i)
    }

    expected_frames = practiced.frames_to_win(goal.restart_delay)
    proof if is_sound and curves.are_right() {
      lesser_is_least(expected_frames, least, sections, goal, plan, i)
    }

    if Exact.is_less(expected_frames, least) {
      leader = i
      least = expected_frames
    }
  }

  Suggestion { section: sections[try leader].name, expected_frames: least }
}

fn blend(usual: Fraction, flawless: Fraction) -> Fraction {
  claim is_blend(result, usual, flawless)

  share = Exact.ratio(one_in - 1, one_in)
  kept = Exact.multiply(usual, share)
  proof exact.multiplied(kept, usual, usual.top(), usual.bottom(), share, 9, 10)
  add_share(kept, flawless, 1, one_in)
}

// Returns, for each section, how attempts would go if it always took its best time.
fn flawless_averages(sections: [Section], plan: Plan, target: ProofOnly<Frames>) -> List<Average> {
  proved require is_for(plan, sections, target)
  claim result.size == sections.size
  claim if curves.are_right() {
    every i, average in result {
      average.is_mean_of(flawless_totals(sections, plan, target, i))
    }
  }

  ends = outlooks_at_ends(sections, plan, target)
  var averages = List<Average>()
  var arrivals = Distribution.always_zero()  // by frames behind best pace
  var earlier = Exact.ratio(0, 1)            // the expected frames in earlier sections
  for i, section in sections {
    spec so_far = progress(sections, plan, i)

    invariant averages.size == i and arrivals.outcomes == so_far.behind
    invariant if curves.are_right() { earlier.equals(so_far.played, so_far.behind.out_of) }
    invariant if curves.are_right() {
      every j, average in averages {
        average.is_mean_of(flawless_totals(sections, plan, target, j))
      }
    }

    reached = arrivals.total()
    through_section = add_share(earlier, reached, plan.bests[i], 1)
    next = add_share(earlier, reached, section.total_frames(), section.tries())
    later = arrivals.weigh(ends[i].play)
    average = Average {
      chance: arrivals.weigh(ends[i].chance),
      frames: Exact.add(through_section, later),
    }

    proof if curves.are_right() {
      Outcomes { times, out_of } = so_far.behind
      (chance, play) = (ends[i].chance.formula, ends[i].play.formula)

      // This step keeps the proof quick.
      prove average.chance.equals(
        arrivals.outcomes.times.sum(time => chance.top(time)),
        arrivals.outcomes.out_of * chance.bottom(),
      )
      share_added(
        through_section,
        earlier,
        reached,
        plan.bests[i],
        1,
        so_far.played,
        times.size,
        out_of,
      )
      share_added(
        next,
        earlier,
        reached,
        section.total_frames(),
        section.tries(),
        so_far.played,
        times.size,
        out_of,
      )
      parts_add_up(average, through_section, later, chance, play, sections, plan, target, i)
    }

    averages.push(average)
    earlier = next
    arrivals.delay(section.losses(plan.bests[i]), section.tries(), plan.allowance(i))
  }

  averages
}

fn add_share(total: Fraction, share: Fraction, top: Whole, bottom: Positive) -> Fraction {
  claim is_share_added(result, total, share, top, bottom)

  factor = Exact.ratio(top, bottom)
  added = Exact.multiply(share, factor)
  proof exact.multiplied(added, share, share.top(), share.bottom(), factor, top, bottom)
  Exact.add(total, added)
}

fn outlooks_at_ends(sections: [Section], plan: Plan, target: ProofOnly<Frames>) -> List<Outlook> {
  proved require is_for(plan, sections, target)
  claim result.size == sections.size
  claim every i, end in result {
    is_end_of(end.chance.formula, end.play.formula, sections, plan, target, i)
  }

  var ends = List<Outlook>(), outlook = Outlook.at_finish()
  for i, section in reverse sections {
    invariant is_outlook_after(
      outlook.chance.formula, outlook.play.formula, sections, plan, target, i,
    )
    invariant ends.size == sections.size - i and every back, end in ends {
      is_end_of(
        end.chance.formula,
        end.play.formula,
        sections,
        plan,
        target,
        sections.size - 1 - back,
      )
    }

    proof steps_back(outlook.chance.formula, outlook.play.formula, sections, plan, target, i)
    outlook.reset_after(plan.allowance(i))
    ends.push(outlook.duplicate())
    outlook.step_back(section, plan.bests[i])
  }

  ends.reverse()
  ends
}
