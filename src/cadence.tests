// Returns the horizon for the last of these gaps.
fn last_horizon(gaps: [Duration], longest_normal: Duration? = none) -> Duration {
  var cadence = Cadence.new(1s), horizon = 0s
  for gap in gaps {
    timing = cadence.timing(gap, longest_normal)
    horizon = timing.horizon
    cadence.record(timing.gap)
  }

  horizon
}

test "a gap of over twice the usual one only counts as the usual one" {
  expect last_horizon([100ms, 200ms]) == 200ms
  expect last_horizon([100ms, 201ms]) == 100ms
  expect last_horizon([100ms, 1h, 100ms]) == 100ms
}

test "the first gap is judged by the response time, and rare readings count from the second" {
  expect last_horizon([2s]) == 2s and last_horizon([1m]) == 1s
  expect last_horizon([1m, 1m]) == 1m
}

test "a long gap is remembered through a burst of readings, but not through a run of them" {
  expect last_horizon([10s] + List.filled(100, 1ms) + [10s]) == 10s
  expect last_horizon([10s] + List.filled(100, 100ms) + [10s]) == 100ms
}

test "a gap that's longer than normal counts as no more than that, however many come" {
  expect last_horizon([100ms, 151ms], 150ms) == 150ms
  expect last_horizon([100ms, 2m], 150ms) == 100ms
  expect last_horizon([100ms, 2m, 2m], 150ms) == 150ms
  expect last_horizon([2m], 150ms) == 150ms
}

test "an outage doesn't go on to make the usual gap longer than normal" {
  expect last_horizon([100ms, 1h] + List.filled(50, 100ms) + [10s], 10s) == 100ms
}

test "a meter that's always a little late isn't slowed to the pace of one early reading" {
  expect last_horizon([1ms, 101ms, 101ms], 100ms) == 100ms
}
