test "a glitch may last two response times, or eight readings if that's longer" {
  (elapsed, glitch_time) = each((100ms, 2s), (5s, 40s))
  timing = Timing { elapsed, gap: elapsed, horizon: elapsed }
  var feedback = Feedback.new(Tuning { response: 1s }, 100.0, 0.0)
  expect feedback.demand(0.0, 0.0, timing, none).glitch_time == 0s
  for error in [9.0, 0.0] { _ = feedback.demand(error, 0.0, timing, none) }
  expect feedback.demand(0.0, 0.0, timing, none).glitch_time == glitch_time
}
