// The sections of a run as they went in practice, and whether they can beat a target.
import ./exact { Whole }
import ./section_names { Name }

pub type Frames = Int where it >= 0, "can't be negative"
pub type FinishTime = Int where it >= 1

// Every recorded try at a section is taken to be equally likely.
pub data Section {
  name: Name,
  finishes: List<FinishTime>,
  failures: List<Frames> = [],  // how long each failed try lasted
}

pub fn Section.tries(self) -> Int { @finishes.size + @failures.size }

pub fn Section.total_frames(self) -> Int { @finishes.sum() + @failures.sum() }

// How many frames each finish lost to the best one.
pub fn Section.losses(self, best: FinishTime) -> List<Whole> {
  @finishes.map(time => Whole(time - best))
}

pub type Unbeatable = never_finished(section: Name) | too_slow(sum_of_best: Int)

// Whether `times` has one recorded finish from each section.
pub spec fn is_possible_run(sections: [Section], times: [FinishTime]) -> Bool {
  times.size == sections.size and every i in 0..times.size { sections[i].finishes.has(times[i]) }
}

// Whether `times` has the fastest finish from each section.
pub spec fn is_best_run(sections: [Section], times: [FinishTime]) -> Bool {
  is_possible_run(sections, times) and every i in 0..times.size {
    every time in sections[i].finishes { times[i] <= time }
  }
}

pub spec fn is_unbeatable(sections: [Section], target: Int) -> Bool {
  every times: List<FinishTime> {
    if is_possible_run(sections, times) { times.sum() >= target }
  }
}

pub spec fn is_never_finished(sections: [Section], name: Str) -> Bool {
  any section in sections { section.name == name and section.finishes.size == 0 }
}

pub spec fn is_sum_of_best(sections: [Section], sum: Int) -> Bool {
  any times: List<FinishTime> { is_best_run(sections, times) and times.sum() == sum }
}

pub spec fn Unbeatable.is_true_of(self, sections: [Section]) -> Bool {
  match self {
    :never_finished(name) => is_never_finished(sections, name)
    :too_slow(sum) => is_sum_of_best(sections, sum)
  }
}

// Returns each section's best time, or fails if even those don't beat the target.
pub fn winning_run(sections: [Section], target: Frames) -> List<FinishTime> {
  claim if succeeds { is_best_run(sections, result) and result.sum() < target }
  claim if fails { is_unbeatable(sections, target) }
  claim if fails Unbeatable(reason) { reason.is_true_of(sections) }

  var bests = List<FinishTime>()
  for section in sections {
    best = section.finishes.min() else fail Unbeatable.never_finished(section.name)
    bests.push(best)
  }

  if bests.sum() >= target { fail Unbeatable.too_slow(bests.sum()) }
  bests
}
