part of practice

// How far behind best pace the plan lets a run be at the end of section i.
spec fn allowed(plan: Plan, i: Int) -> Int {
  require 0 <= i < plan.cutoffs.size, i < plan.bests.size

  plan.cutoffs[i] - plan.bests[..i + 1].sum()
}

spec fn spare_frames(plan: Plan, target: Int) -> Int { target - 1 - plan.bests.sum() }

proof fn allowed_is_spare(sections: [Section], plan: Plan, target: Int, i: Int) {
  require is_for(plan, sections, target), 0 <= i < sections.size
  claim 0 <= allowed(plan, i) <= spare_frames(plan, target)
}

// Whether it's the outlook once `done` sections are over, before the player decides there.
spec fn is_outlook_after(
  chance: Formula,
  play: Formula,
  sections: [Section],
  plan: Plan,
  target: Int,
  done: Int,
) -> Bool {
  0 <= done <= sections.size
    and done <= plan.cutoffs.size
    and done <= plan.bests.size
    and outlooks.is_outlook(
      chance,
      play,
      sections[done..],
      plan.cutoffs[done..],
      plan.bests[..done].sum(),
      spare_frames(plan, target),
      target,
    )
}

// Whether it's the outlook from the end of section i, once the player has decided there.
spec fn is_end_of(
  chance: Formula,
  play: Formula,
  sections: [Section],
  plan: Plan,
  target: Int,
  i: Int,
) -> Bool {
  0 <= i < plan.cutoffs.size
    and i < plan.bests.size
    and chance is :zero_after(all_chance, chance_last)
    and play is :zero_after(all_play, play_last)
    and chance_last == allowed(plan, i)
    and play_last == allowed(plan, i)
    and is_outlook_after(all_chance, all_play, sections, plan, target, i + 1)
}

proof fn steps_back(
  chance: Formula,
  play: Formula,
  sections: [Section],
  plan: Plan,
  target: Int,
  i: Int,
) {
  require is_for(plan, sections, target), 0 <= i < sections.size
  require is_outlook_after(chance, play, sections, plan, target, i + 1)
  claim is_outlook_after(
    outlooks.earlier_chance(:zero_after(chance, allowed(plan, i)), sections[i], plan.bests[i]),
    outlooks.earlier_play(:zero_after(play, allowed(plan, i)), sections[i], plan.bests[i]),
    sections,
    plan,
    target,
    i,
  )

  outlooks.one_section_earlier(
    chance,
    play,
    sections[i..],
    plan.cutoffs[i..],
    plan.bests[i],
    allowed(plan, i),
    plan.bests[..i].sum(),
    spare_frames(plan, target),
    target,
  )
}

// The runs that are still going after some sections, by how far behind best pace they are, and the
// frames that all runs have played by then.
spec data Progress { behind: Outcomes, played: Int }

spec fn progress(sections: [Section], plan: Plan, done: Int) -> Progress {
  require 0 <= done <= sections.size,
    plan.cutoffs.size == sections.size,
    plan.bests.size == sections.size

  if done == 0 {
    return Progress { behind: Outcomes { times: [0], out_of: 1 }, played: 0 }
  }

  earlier = progress(sections, plan, done - 1)
  section = sections[done - 1]
  best = plan.bests[done - 1]
  tries = section.finishes.size + section.failures.size
  Progress {
    behind: earlier.behind.delayed(
      section.finishes.map(time => time - best),
      tries,
      allowed(plan, done - 1),
    ),
    played: earlier.played * tries
      + earlier.behind.times.size * (section.finishes.sum() + section.failures.sum()),
  }
}

proof fn sum_of_delayed(
  times: [Int],
  finishes: [FinishTime],
  best: Int,
  last: Int,
  f: fn(Int) -> Int,
) {
  claim Outcomes { times, out_of: 1 }.delayed(finishes.map(time => time - best), 1, last).times
      .sum(f)
    == times.sum(behind => finishes.sum(time => if behind + time - best <= last {
      f(behind + time - best)
    } else {
      0
    }))

  if times.last() is some(behind) {
    sum_of_delayed(times[..times.size - 1], finishes, best, last, f)
  }
}

// The totals of any route that starts with the same sections can be added up from there.
proof fn totals_from(sections: [Section], plan: Plan, target: Int, other: [Section], done: Int) {
  require is_for(plan, sections, target), 0 <= done <= sections.size, other.size == sections.size
  require every i in 0..done { other[i] == sections[i] }

  spec so_far = progress(sections, plan, done)
  spec rest = other[done..]
  spec onward = Strategy.cutoffs(plan.cutoffs[done..])
  spec pace = plan.bests[..done].sum()
  claim so_far.behind.out_of > 0 and run_count(other) == so_far.behind.out_of * run_count(rest)
  claim every behind in so_far.behind.times { 0 <= behind <= spare_frames(plan, target) }
  claim wins(other, :cutoffs(plan.cutoffs), 0, target)
    == so_far.behind.times.sum(behind => wins(rest, onward, pace + behind, target))
  claim played(other, :cutoffs(plan.cutoffs), 0)
    == so_far.played * run_count(rest)
      + so_far.behind.times.sum(behind => played(rest, onward, pace + behind))

  if done > 0 {
    i = done - 1
    totals_from(sections, plan, target, other, i)
    allowed_is_spare(sections, plan, target, i)
    prove other[i..][1..] == rest and plan.cutoffs[i..][1..] == plan.cutoffs[done..]
    prove plan.bests[..i].sum() + plan.bests[i] == pace
    one_section_later(
      progress(sections, plan, i).behind,
      other[i..],
      plan.cutoffs[i..],
      plan.bests[i],
      allowed(plan, i),
      plan.bests[..i].sum(),
      target,
    )
  }
}

proof fn one_section_later(
  arrivals: Outcomes,
  remaining: [Section],
  cutoffs: [Int],
  best: Int,
  allowance: Int,
  pace: Int,
  target: Int,
) {
  require remaining.size > 0, cutoffs.size > 0, cutoffs[0] == pace + best + allowance

  spec next = remaining[0]
  spec later = remaining[1..]
  spec strategy = Strategy.cutoffs(cutoffs)
  spec onward = Strategy.cutoffs(cutoffs[1..])
  spec leavers = arrivals.delayed(next.finishes.map(time => time - best), 1, allowance).times
  spec length = (next.finishes.sum() + next.failures.sum()) * run_count(later)
  claim arrivals.times.sum(behind => wins(remaining, strategy, pace + behind, target))
    == leavers.sum(behind => wins(later, onward, pace + best + behind, target))
  claim arrivals.times.sum(behind => played(remaining, strategy, pace + behind))
    == arrivals.times.size * length
      + leavers.sum(behind => played(later, onward, pace + best + behind))

  (rest, strategy_there) = (later, onward)
  sum_of_delayed(
    arrivals.times,
    next.finishes,
    best,
    allowance,
    behind => wins(rest, strategy_there, pace + best + behind, target),
  )
  sum_of_delayed(
    arrivals.times,
    next.finishes,
    best,
    allowance,
    behind => played(rest, strategy_there, pace + best + behind),
  )
  prove every behind in arrivals.times {
    wins(remaining, strategy, pace + behind, target) == next.finishes.sum(time => {
      if behind + time - best <= allowance {
        wins(later, onward, pace + best + (behind + time - best), target)
      } else {
        0
      }
    })
  }

  prove every behind in arrivals.times {
    played(remaining, strategy, pace + behind)
      == length + next.finishes.sum(time => {
        if behind + time - best <= allowance {
          played(later, onward, pace + best + (behind + time - best))
        } else {
          0
        }
      })
  }

  (whole, finishes, each_length) = (strategy, next.finishes, length)
  sum_with_constant(
    arrivals.times,
    each_length,
    behind => played(remaining, whole, pace + behind),
    behind => finishes.sum(time => {
      if behind + time - best <= allowance {
        played(rest, strategy_there, pace + best + (behind + time - best))
      } else {
        0
      }
    }),
  )
}

proof fn sum_with_constant(
  times: [Int],
  constant: Int,
  whole: fn(Int) -> Int,
  varying: fn(Int) -> Int,
) {
  require every time in times { whole(time) == constant + varying(time) }
  claim times.sum(whole) == times.size * constant + times.sum(varying)

  if times.size > 0 {
    sum_with_constant(times[..times.size - 1], constant, whole, varying)
  }
}

// The two passes meet at section i.
proof fn passes_meet(
  chance: Formula,
  play: Formula,
  sections: [Section],
  plan: Plan,
  target: Int,
  i: Int,
) {
  require is_for(plan, sections, target),
    0 <= i < sections.size,
    is_end_of(chance, play, sections, plan, target, i)

  spec so_far = progress(sections, plan, i)
  spec times = so_far.behind.times
  spec totals = flawless_totals(sections, plan, target, i)
  claim chance.bottom() == play.bottom() and totals.runs == so_far.behind.out_of * chance.bottom()
  claim totals.wins == times.sum(behind => chance.top(behind))
  claim totals.played
    == (so_far.played + times.size * plan.bests[i]) * play.bottom()
      + times.sum(behind => play.top(behind))

  other = with_flawless(sections, plan, i)
  totals_from(sections, plan, target, other, i)
  allowed_is_spare(sections, plan, target, i)
  rest = other[i..]
  onward = Strategy.cutoffs(plan.cutoffs[i..])
  pace = plan.bests[..i].sum()
  length = plan.bests[i] * play.bottom()
  prove rest[1..] == sections[i + 1..] and plan.cutoffs[i..][1..] == plan.cutoffs[i + 1..]
  prove pace + plan.bests[i] == plan.bests[..i + 1].sum()
  prove rest[0].finishes == [plan.bests[i]] and rest[0].failures.size == 0
  prove run_count(rest) == play.bottom()
  prove every behind in times {
    wins(rest, onward, pace + behind, target) == chance.top(behind)
  }

  prove every behind in times {
    played(rest, onward, pace + behind) == length + play.top(behind)
  }

  prove times.sum(behind => played(rest, onward, pace + behind))
    == times.size * length + times.sum(behind => play.top(behind))
}

// Whether sum = total + share * top / bottom.
spec fn is_share_added(
  sum: Fraction,
  total: Fraction,
  share: Fraction,
  top: Int,
  bottom: Int,
) -> Bool {
  opaque
  any part: Fraction {
    part.equals(share.top() * top, share.bottom() * bottom) and sum.is_sum_of(total, part)
  }
}

proof fn share_added(
  sum: Fraction,
  total: Fraction,
  share: Fraction,
  top: Int,
  bottom: Int,
  start: Int,
  count: Int,
  out_of: Int,
) {
  require is_share_added(sum, total, share, top, bottom), bottom > 0
  require total.equals(start, out_of), share.equals(count, out_of)

  claim sum.equals(start * bottom + count * top, out_of * bottom)

  prove every part: Fraction {
    if part.equals(share.top() * top, share.bottom() * bottom) and sum.is_sum_of(total, part) {
      sum.equals(start * bottom + count * top, out_of * bottom)
    }
  } by {
    exact.added_alike(sum, total, start * bottom, part, count * top, out_of * bottom)
  }
}

// The frames before a flawless section, in it and after it add up to the whole attempt's.
proof fn parts_add_up(
  average: Average,
  through_section: Fraction,
  later: Fraction,
  chance: Formula,
  play: Formula,
  sections: [Section],
  plan: Plan,
  target: Int,
  i: Int,
) {
  require is_for(plan, sections, target),
    0 <= i < sections.size,
    is_end_of(chance, play, sections, plan, target, i)

  spec so_far = progress(sections, plan, i)
  spec times = so_far.behind.times
  spec out_of = so_far.behind.out_of
  spec head = so_far.played + times.size * plan.bests[i]

  require through_section.equals(head, out_of), average.frames.is_sum_of(through_section, later)
  require average.chance.equals(times.sum(behind => chance.top(behind)), out_of * chance.bottom())
  require later.equals(times.sum(behind => play.top(behind)), out_of * play.bottom())

  claim average.is_mean_of(flawless_totals(sections, plan, target, i))

  passes_meet(chance, play, sections, plan, target, i)
  exact.added_alike(
    average.frames,
    through_section,
    head * play.bottom(),
    later,
    times.sum(behind => play.top(behind)),
    out_of * play.bottom(),
  )
}

spec fn is_blend(blended: Fraction, usual: Fraction, flawless: Fraction) -> Bool {
  any kept: Fraction {
    kept.equals(usual.top() * 9, usual.bottom() * 10)
      and is_share_added(blended, kept, flawless, 1, 10)
  }
}

proof fn blends_to(
  blended: Fraction,
  usual: Fraction,
  p: Int,
  q: Int,
  flawless: Fraction,
  r: Int,
  s: Int,
) {
  require is_blend(blended, usual, flawless), usual.equals(p, q), flawless.equals(r, s)
  claim blended.equals(9 * p * s + r * q, 10 * q * s)

  prove every kept: Fraction {
    if kept.equals(usual.top() * 9, usual.bottom() * 10)
        and is_share_added(blended, kept, flawless, 1, 10) {
      blended.equals(9 * p * s + r * q, 10 * q * s)
    }
  } by {
    share_added(blended, kept, flawless, 1, 10, 9 * p * s, 10 * r * q, 10 * q * s)
  }
}

proof fn blends_to_practiced(
  practiced: Average,
  flawless: Average,
  sections: [Section],
  goal: Goal,
  plan: Plan,
  i: Int,
) {
  require 0 <= i < sections.size,
    i < plan.bests.size,
    planner.has_true_figures(plan, sections, goal)
  require flawless.is_mean_of(flawless_totals(sections, plan, goal.target, i))
  require is_blend(practiced.chance, plan.average.chance, flawless.chance)
  require is_blend(practiced.frames, plan.average.frames, flawless.frames)
  claim practiced.has(practiced_totals(sections, plan, goal.target, i))
    and practiced.chance.top() > 0

  usual = strategies.totals(sections, :cutoffs(plan.cutoffs), goal.target)
  best = flawless_totals(sections, plan, goal.target, i)
  blends_to(
    practiced.chance, plan.average.chance, usual.wins, usual.runs, flawless.chance, best.wins,
    best.runs,
  )
  blends_to(
    practiced.frames, plan.average.frames, usual.played, usual.runs, flawless.frames, best.played,
    best.runs,
  )
}

proof fn lesser_is_least(
  latest: Fraction,
  least: Fraction,
  sections: [Section],
  goal: Goal,
  plan: Plan,
  i: Int,
) {
  require 0 <= i < sections.size, i < plan.bests.size
  require practiced_totals(sections, plan, goal.target, i).takes(latest, goal.restart_delay)
  require every j in 0..i {
    practiced_totals(sections, plan, goal.target, j).takes_at_least(least, goal.restart_delay)
  }

  spec lesser = if latest.is_less_than(least) { latest } else { least }
  claim every j in 0..=i {
    practiced_totals(sections, plan, goal.target, j).takes_at_least(lesser, goal.restart_delay)
  }
}
