fn by_turns(reading: Int) -> F64 {
  if reading % 2 == 0 { 12.0 } else { -12.0 }
}

fn exactly(value: F64) -> Estimate { Estimate { value, doubt: 0.0 } }

// A filter that has had a minute of noise around 0.
fn noisy_filter() -> NoiseFilter {
  var filter = NoiseFilter.new(0.0)
  for i in 0..600 { _ = filter.estimate(by_turns(i), 0.1) }
  filter
}

test "a signal that rests between its changes passes through untouched" (levels: List<i16>) {
  var filter = NoiseFilter.new(0.0)
  for level in levels {
    for _ in 0..130 {
      expect filter.estimate(F64(level), 0.1) == exactly(F64(level))
    }
  }
}

test "a change that's smaller than the noise comes through, without the noise" {
  var filter = noisy_filter()
  for i in 0..600 {
    estimate = filter.estimate(5.0 + by_turns(i), 0.1)
    if i >= 100 { expect estimate.value.is_near(5.0, 0.2) }
  }
}

test "noise is forgotten once it has stopped" {
  var filter = noisy_filter()
  for _ in 0..1010 { _ = filter.estimate(0.0, 0.1) }
  expect filter.estimate(1.0, 0.1) == exactly(1.0)
}

// Returns how many changes a signal makes, with this time between them, until it's taken for noise.
fn turns_until_noisy(time_apart: Int) -> Int? {
  var filter = NoiseFilter.new(0.0)
  for turn in 1..=20 {
    for _ in 0..time_apart * 10 { _ = filter.estimate(by_turns(turn), 0.1) }
    if filter.noise() > 0.0 { return turn }
  }

  none
}

test "a signal is noisy once it has turned six times, with under 12 units of time between turns" {
  expect turns_until_noisy(each(1, 5, 11)) == 6
  expect turns_until_noisy(13) is none
}
