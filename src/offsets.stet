// A runner's timer needn't start at zero, so what it shows isn't always what was played. Targets
// and cutoffs are read off the timer, but the planner only counts play. Every conversion between
// the two is here.
import ./clock { FrameRate, Time }
import ./route { Frames, Section, Unbeatable }
import ./section_names { Name }

// What the timer shows as an attempt starts, exactly as a LiveSplit file gives it.
pub type Offset = distinct Time

// How many frames the timer is ahead of the play.
pub type HeadStart = distinct Int where it >= 0

// A run's total, as the timer shows it. A head start and the play each fit in an Int, but their sum
// may not. Frames of any other type are frames of play.
pub type TimerFrames = distinct i128 where it >= 0

// What the timer shows once it has run for this long.
pub fn Offset.timer_after(self, running: Time) -> Time { Time(self) + running }

// What the timer shows as the play starts. Above zero, that's time that wasn't played. A timer that
// starts below zero is a countdown, and the play is timed from 0.
pub fn Offset.start_of_play(self) -> Time { max(Time(self), 0) }

// Returns none if the frames don't fit.
pub fn Offset.head_start(self, fps: FrameRate) -> HeadStart? {
  HeadStart.of(try Int.of(clock.nearest_frame(@start_of_play(), fps)))
}

// A timer that starts past the target leaves no play to beat it in.
pub fn HeadStart.in_play(self, target: TimerFrames) -> Frames {
  Frames(max(i128(target) - Int(self), 0))
}

pub fn HeadStart.on_timer(self, play: Frames) -> TimerFrames { TimerFrames(i128(Int(self)) + play) }

// Why a target can't be beaten, as the timer shows it.
pub type Shortfall = never_finished(section: Name) | tie | too_slow(sum_of_best: TimerFrames)

pub fn HeadStart.shortfall(self, reason: Unbeatable, target: TimerFrames) -> Shortfall {
  match reason {
    :never_finished(section) => :never_finished(section)
    :too_slow(play) => {
      sum_of_best = @on_timer(play)
      if sum_of_best == target { :tie } else { :too_slow(sum_of_best) }
    }
  }
}

pub spec fn Shortfall.is_true_of(self, sections: [Section], target: Int, head_start: Int) -> Bool {
  match self {
    :never_finished(name) => route.is_never_finished(sections, name)
    :tie => route.is_sum_of_best(sections, target - head_start)
    :too_slow(sum) => i128(sum) > target and route.is_sum_of_best(sections, i128(sum) - head_start)
  }
}
