// Words the advice, and rounds its figures to the digits that are shown. Nothing here is a
// decision.
import big { Integer }
import unicode
import ./clock { FrameRate, Rate, Timing }
import ./exact { Exact, Fraction, Whole }
import ./offsets { Shortfall, TimerFrames }
import ./planner { Plan }
import ./practice { Suggestion }
import ./route { Section }

pub fn summary(
  attempts: Size,
  sections: [Section],
  target: TimerFrames,
  timing: Timing,
  fps: FrameRate,
) -> Text {
  finishes = sections.sum(section => section.finishes.size)
  failures = sections.sum(section => section.failures.size)
  which_clock = if timing is :game { ", game time" } else { "" }
  "Attempts: {attempts}. Finishes: {finishes}. Failures: {failures}."
    + " Target: {target} ({timer(target, fps)}{which_clock}).\n\n"
}

// `on_timer` has the plan's cutoffs, as the timer shows them.
pub fn cutoffs(sections: [Section], plan: Plan, on_timer: [TimerFrames], fps: FrameRate) -> Text {
  var rows: List<List<Text>> = [["Checkpoint", "Cutoff", "Timer", "Behind best"]]
  for i, section in sections {
    cutoff = on_timer[i]
    rows.push([
      if i == sections.size - 1 { "{section.name} (finish)" } else { section.name },
      "{cutoff}",
      timer(cutoff, fps),
      "+{plan.allowance(i)}",
    ])
  }

  attempts = Exact.divide(Exact.ratio(1, 1), plan.average.chance)
  "Continue if the run's total frames are at or under the cutoff. Otherwise reset.\n\n"
    + unicode.format_table(rows, [:left, :right, :right, :right])
    + "\nExpected play: {play_time(plan.expected_frames, fps)}, over {decimal(attempts, 1)} attempts.\n"
}

pub fn where_to_practice(suggestion: Suggestion?, fps: FrameRate) -> Text {
  best = suggestion else return "Practice: no section would save any time.\n"
  "Practice: {best.section}. If 1 try in {practice.one_in} there became your best time,\n"
    + "expected play would fall to {play_time(best.expected_frames, fps)}.\n"
}

pub fn unbeatable(shortfall: Shortfall, target: TimerFrames) -> Text {
  why = match shortfall {
    :never_finished(name) => "{name} has never been finished"
    :tie => "the best times only tie it"
    :too_slow(sum) => "the best times add up to {sum}"
  }

  "The recorded sections can't beat the target of {target}: {why}.\n"
}

fn play_time(frames: Fraction, fps: FrameRate) -> Text {
  hours = Exact.divide(seconds(frames, fps), Exact.ratio(3600, 1))
  "{decimal(hours, 2)} hours ({decimal(frames, 1)} frames)"
}

fn timer(frames: TimerFrames, fps: FrameRate) -> Text {
  (all_seconds, ms) = carry(rounded(seconds(Exact.ratio(Whole(frames), 1), fps), 1000), 1000)
  (all_minutes, second) = carry(all_seconds, 60)
  (hours, minute) = carry(all_minutes, 60)
  start = if hours.is_zero() { "{minute}" } else { "{hours}:{minute.zero_pad(2)}" }
  "{start}:{second.zero_pad(2)}.{ms.zero_pad(3)}"
}

fn seconds(frames: Fraction, fps: FrameRate) -> Fraction {
  one: Rate = 1
  Exact.divide(frames, Exact.ratio(fps.units, one.units))
}

fn decimal(number: Fraction, places: Size) -> Text {
  scale = Int(10).pow(places)
  (whole, part) = carry(rounded(number, scale), scale)
  "{whole}.{part.zero_pad(places)}"
}

// Returns the whole number that's nearest to `number` times `scale`.
fn rounded(number: Fraction, scale: Int) -> Integer {
  number.numerator.to_integer()
      .mul_int(scale)
      .div_rounded(number.denominator.to_integer(), :half_up)
    else panic("a denominator isn't 0")
}

// Returns how many whole units there are in `amount`, and what's left over.
fn carry(amount: Integer, unit: exact.Positive) -> (Integer, Int) {
  division = amount.div_rem_floor(Integer.from_int(unit)) else panic("a unit isn't 0")
  (division.quotient, division.remainder.to_int() else panic("it's less than a unit"))
}
