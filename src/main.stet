import cli
import io
import ./clock { FrameRate, Timing }
import ./curves
import ./livesplit
import ./offsets { HeadStart, TimerFrames }
import ./planner { Goal }
import ./practice
import ./report
import ./route { Frames, Section }
import ./splits_file
import ./times_file

// Says when to reset a speedrun, to get a personal best in the least expected time.
data Options {
  // a line for each section, such as `Forest: 1200 1260 x400`, where x marks a failure
  times: cli.FileOrDash,
  livesplit: Bool,      // read TIMES as a LiveSplit file, whose Personal Best is the default target
  game_time: Bool,      // use a LiveSplit file's game times, which leave out loads
  last: AttemptCount?,  // keep only the last N attempts in a LiveSplit file
  target: Length?,      // the time to beat, in frames or as m:ss or h:mm:ss
  restart: Length,      // the delay from giving up one attempt to starting the next
  fps: FrameRate = 60,  // frames per second, to convert clock times
}
  where livesplit or not game_time, "--game-time needs --livesplit",
    livesplit or target is not none, "--target is needed",
    livesplit or last is none, "--last needs --livesplit"

type AttemptCount = Int where it >= 1, "has to be at least 1"
type Length = clock.Given where not (it is :frames(frames) and frames < 0), "can't be negative"

Options is cli.Cli {
  times as "TIMES",
  last as "--last N",
  target as "--target TIME",
  restart as "--restart TIME",
  fps as "--fps RATE"
}

const exit_unbeatable = 1
const exit_bad_input = 2
const exit_output_lost = 3

fn option_frames(option: Literal, length: Length, fps: FrameRate) -> Frames {
  length.in_frames(fps) else fail cli.invalid("when-to-reset", "{option} is out of range")
}

data Input {
  sections: List<Section>,
  target: TimerFrames,
  restart_delay: Frames,
  head_start: HeadStart = 0,
  summary: Text = "",
}

fn read_input(options: Options) -> Input {
  claim before livesplit.history(_, _, raced, _) { (raced == :game) == options.game_time }
  claim before livesplit.personal_best(_, raced, _) { (raced == :game) == options.game_time }

  fps = options.fps
  given_target = options.target.map(length => TimerFrames(option_frames("--target", length, fps)))
  restart_delay = option_frames("--restart", options.restart, fps)
  text = io.reader_or_stdin(options.times.path()).read_all().utf8_lossy()
  if not options.livesplit {
    target = given_target else panic("Options needs a target for a plain file")
    return Input { sections: times_file.parse(text), target, restart_delay }
  }

  timing: Timing = if options.game_time { :game } else { :real }
  run = splits_file.parse(text)
  history = livesplit.history(run, options.last, timing, fps)
  target = given_target else livesplit.personal_best(run, timing, fps)
  summary = report.summary(history.attempt_count, history.sections, target, timing, fps)
  head_start = history.head_start
  Input { sections: history.sections, target, restart_delay, head_start, summary }
}

fn advise(input: Input, fps: FrameRate) -> (Text, u8) {
  spec sections = input.sections
  spec ahead = Int(input.head_start)
  claim before report.unbeatable(shortfall, target) {
    target == input.target
      and route.is_unbeatable(sections, i128(target) - ahead)
      and shortfall.is_true_of(sections, i128(target), ahead)
  }

  // The plan and the suggestion that are put into words are the proved ones, for this route.
  claim before report.cutoffs(shown, plan, on_timer, _) {
    last planner.best_plan(_, goal) returned _
      and shown == sections
      and on_timer.size == plan.cutoffs.size
      and (every i, cutoff in on_timer { i128(cutoff) == ahead + plan.cutoffs[i] })
      and ahead + goal.target == i128(input.target)
      and goal.restart_delay == input.restart_delay
      and practice.is_for(plan, sections, goal.target)
      and if curves.are_right() {
        planner.has_true_figures(plan, sections, goal)
          and planner.has_right_advice(plan, sections, goal)
          and planner.is_quickest(plan, sections, goal)
      }
  }

  claim before report.where_to_practice(suggestion, _) {
    last planner.best_plan(_, goal) returned _
      and last report.cutoffs(_, plan, _, _) returned _
      and if curves.are_right() { practice.is_most_helpful(suggestion, sections, goal, plan) }
  }

  play_goal = Goal {
    target: input.head_start.in_play(input.target),
    restart_delay: input.restart_delay,
  }

  plan = planner.best_plan(input.sections, play_goal) catch reason {
    shortfall = input.head_start.shortfall(reason, input.target)
    return (report.unbeatable(shortfall, input.target), exit_unbeatable)
  }

  suggestion = practice.most_helpful(input.sections, play_goal, plan)
  on_timer = plan.cutoffs.map(cutoff => input.head_start.on_timer(cutoff))
  cutoffs = report.cutoffs(input.sections, plan, on_timer, fps)
  (cutoffs + report.where_to_practice(suggestion, fps), 0)
}

fn main() -> u8 {
  options = cli.read<Options>("when-to-reset") catch e { return cli.report(e) }
  input = read_input(options) catch e {
    return match e {
      cli.Error(refusal) => cli.report(refusal)
      else => io.report(exit_bad_input, "when-to-reset: {e}")
    }
  }

  (advice, exit_code) = advise(input, options.fps)
  io.write_stdout(input.summary + advice) catch e {
    return io.report(exit_output_lost, "when-to-reset: output was lost: {e}")
  }

  exit_code
}
