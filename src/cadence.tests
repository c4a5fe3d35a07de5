// Returns the horizon for the last of these gaps.
fn last_horizon(gaps: [Duration]) -> Duration {
  var cadence = Cadence.new(1s), horizon = 0s
  for gap in gaps {
    horizon = cadence.timing(gap).horizon
    cadence.record(gap)
  }

  horizon
}

test "a gap of over twice the usual one only counts as the usual one" {
  expect last_horizon([100ms, 200ms]) == 200ms
  expect last_horizon([100ms, 201ms]) == 100ms
  expect last_horizon([100ms, 1h, 100ms]) == 100ms
}

test "the first gap is judged by the response time, and rare readings count from the second" {
  expect last_horizon([2s]) == 2s and last_horizon([1m]) == 1s
  expect last_horizon([1m, 1m]) == 1m
}

test "a long gap is remembered through a burst of readings, but not through a run of them" {
  expect last_horizon([10s] + List.filled(100, 1ms) + [10s]) == 10s
  expect last_horizon([10s] + List.filled(100, 100ms) + [10s]) == 100ms
}
