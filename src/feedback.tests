test "a glitch may last two response times, or eight readings if that's longer" {
  (elapsed, glitch_time) = each((100ms, 2s), (5s, 40s))
  var feedback = Feedback.new(Tuning { response: 1s }, 0.0)
  expect feedback.demand(0.0, elapsed).glitch_time == 0s
  for error in [9.0, 0.0] { _ = feedback.demand(error, elapsed) }
  expect feedback.demand(0.0, elapsed).glitch_time == glitch_time
}
