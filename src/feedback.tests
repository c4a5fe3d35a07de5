import ./tuning { share_done }

test "a glitch may last two response times, or eight readings if that's longer" {
  (elapsed, glitch_time) = each((100ms, 2s), (5s, 40s))
  timing = Timing { elapsed, gap: elapsed, horizon: elapsed }
  var feedback = Feedback.new(Tuning { response: 1s }, 0.0, 100.0, 0.0)
  expect feedback.demand(0.0, 0.0, 0.0, timing, none).load.glitch_time == 0s
  for error in [9.0, 0.0] { _ = feedback.demand(0.0, -error, 0.0, timing, none) }
  expect feedback.demand(0.0, 0.0, 0.0, timing, none).load.glitch_time == glitch_time
}

test "reported changes are never noise, even if they or the load are beyond the chain's reach" {
  timing = Timing { elapsed: 100ms, gap: 100ms, horizon: 100ms }
  (load, swing) = each((30.0, 20.0), (30.0, 500.0), (1000.0, 20.0), (1000.0, 990.0))
  lag = each(0s, 5s)
  var feedback = Feedback.new(Tuning { response: 1s, lag }, 0.0, 100.0, 0.0)
  var effort = 0.0, shown = 0.0
  for count in 0..200 {
    if count % 5 == 4 {
      change = if effort == 0.0 { swing } else { -swing }
      feedback.allow_for_report(change)
      effort += change
    }

    shown += share_done(100ms, lag) * (effort - shown)
    demand = feedback.demand(0.0, shown - load, 0.0, timing, none)
    expect demand.load.noise == 0.0 and demand.load.glitch_time == 0s
    if swing < load < 100.0 {
      expect demand.load.settled.value.is_near(load - effort, 1e-9)
    }
  }
}
