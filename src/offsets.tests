const ms = clock.second / 1000

test "only a positive Offset is a head start, which is rounded to the nearest frame" {
  expect Offset(2500 * ms).head_start(1) == HeadStart(3)
  expect Offset(2499 * ms).head_start(1) == HeadStart(2)
  expect Offset(-2500 * ms).head_start(1) == HeadStart(0)
}

test "play comes back from the timer unchanged" (head_start: HeadStart, play: Frames) {
  expect head_start.in_play(head_start.on_timer(play)) == play
}

test "a target that the timer starts past leaves no play" {
  expect HeadStart(30).in_play(TimerFrames(each(0, 29, 30))) == 0
}

test "a tie is judged on the timer" {
  expect HeadStart(30).shortfall(:too_slow(70), 100) == :tie
  expect HeadStart(30).shortfall(:too_slow(70), 70) == :too_slow(100)
}
