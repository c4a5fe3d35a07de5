// A few readings are absurd, as when a meter sends its largest number in place of a value.
import midrange { Actuator, Span, Steps }
import random { Rng }
import ./chains { between, random_chain, random_tuning }
import ./equipment { battery, small_generator, smooth }
import ./rig { Rig }

const largest_code = 32767.0

test "a moment of wild readings doesn't send the generator to the end of its range" {
  var rig = Rig.new([battery, small_generator])
  _ = rig.run(2m)
  rig.load = 31.0
  _ = rig.run(10s)
  for _ in 0..each(1, 5) { rig.misread(-largest_code) }
  expect rig.command(1) == 100.0
}

test "a few wild readings don't hold the measurement off once they've stopped" {
  var rig = Rig.new([battery, smooth(small_generator)])
  for _ in 0..3 {
    _ = rig.run(1s)
    rig.misread(largest_code)
  }

  _ = rig.run(5s)
  seen = rig.run(5m)
  expect seen.low > -5.0 and seen.high < 5.0
}

// From ten times the battery's range to the largest reading that's accepted.
fn wild_error(edit rng: Rng) -> F64 {
  (10.0).pow(between(edit rng, 3.3, if rng.chance(0.8) { 6.0 } else { 29.0 }))
}

// The battery is outside its band, so the generator may well step, but not past the load.
test "a lone wild reading never gets a step that the real load has no use for" (seed: u32) {
  var rng = random.new(seed)
  size = between(edit rng, 1.0, 50.0)
  slow = Actuator {
    range: Span(0.0, size * F64(rng.between(8, 1000))),
    speed: between(edit rng, 1.0, 20.0),
    resting_point: 0.0,
    steps: Steps { size, rest_time: 1s * rng.below(90), still_for: 1h },
    handover: 1s * rng.below(60),
  }

  var rig = Rig { ..Rig.new([battery, slow]), load: between(edit rng, 31.0, 90.0) }
  _ = rig.run(100ms * rng.below(100))
  rig.misread(-wild_error(edit rng))
  for _ in 0..600 {
    expect rig.command(1) < rig.load + size
    rig.step()
  }
}

test "however wild a reading is, it does no more than one that no actuator could answer" (
  seed: u32,
) {
  var rng = random.new(seed)
  tuning = random_tuning(edit rng)
  var rig = Rig.new(random_chain(edit rng), tuning), twin = copy rig
  room = rig.chain.output().room
  for _ in 0..10 {
    beyond_reach = (room.down + room.up) * if rng.chance(0.5) { 2.0 } else { -2.0 }
    for _ in 0..rng.between(1, 3) {
      rig.misread(beyond_reach * 1e20)
      twin.misread(beyond_reach)
    }

    time = 100ms * rng.between(1, 50)
    expect rig.run(time) == twin.run(time)
  }
}

// Readings that swing are averaged as noise, so these may shift the measurement their own way.
test "wild readings never push the measurement the opposite way to their average" (seed: u32) {
  var rng = random.new(seed)
  slow = Actuator {
    ..small_generator,
    range: Span(0.0, between(edit rng, 400.0, 40_000.0)),
    steps: none,
  }

  var rig = Rig.new([battery, slow])
  error = wild_error(edit rng)
  for _ in 0..rng.between(1, 10) {
    _ = rig.run(100ms * rng.between(1, 30))
    rig.misread(-error)
  }

  expect rig.run(3m).low > -1e-6
}
