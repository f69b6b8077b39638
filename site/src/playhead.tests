type Step = play | step | jump(Year) | frame(milliseconds: u8)

test "however playing is interrupted, the picture comes to rest on the year that's named" (
  steps: List<Step>,
  winters: Winters,
) {
  var playhead = Playhead()
  for step in steps {
    match step {
      :play => playhead.play()
      :step => playhead.step()
      :jump(year) => playhead.jump_to(year)
      :frame(milliseconds) => playhead.tick(F64(milliseconds) / 1000.0, winters)
    }

    expect 0.0 <= playhead.time <= F64(last_year)
  }

  playhead.pause()
  year = playhead.year
  for _ in 0..60 { playhead.tick(0.1, winters) }
  expect playhead.year == year and playhead.time == F64(year)
}
