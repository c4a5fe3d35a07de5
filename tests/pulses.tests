// A load that pulses looks like noise, unless the chain is told how good its meter is.
import midrange { Actuator, Meter, Tuning }
import random
import ./chains { between }
import ./equipment { battery, small_generator }
import ./meter { Shape }
import ./rig { Rig, tick }

test "a welder's pulses leave no more of an offset than the meter's stated error" {
  error = each(0.0, 2.0)
  var rig = Rig.new([battery, small_generator], meter: Meter { error })
  for pulse in 1..=12 {
    expect rig.reading.abs() <= error + 1.0
    rig.load = 300.0
    _ = rig.run(2s)
    rig.load = 0.0
    _ = rig.run(if pulse < 12 { 8s } else { 6s - tick })
  }

  seen = rig.run(5m)
  expect seen.low >= -error - 1.0 and seen.high <= error + 1.0
}

test "no run of pulses leaves the measurement further off than the stated error" (seed: u32) {
  var rng = random.new(seed)
  error = each(0.0, between(edit rng, 0.0, 10.0))
  quick = Actuator { ..battery, speed: between(edit rng, 50.0, 500.0) }
  tuning = Tuning { response: 1s, lag: 500ms * rng.below(3) }
  var rig = Rig.new([quick], tuning, Meter { error })
  size = between(edit rng, -500.0, 500.0)
  for _ in 0..rng.between(4, 30) {
    rig.load = size * between(edit rng, 0.5, 1.0)
    _ = rig.run(tick * rng.between(1, 40))
    rig.load = 0.0
    _ = rig.run(tick * rng.between(1, 100))
  }

  _ = rig.run(20s)
  seen = rig.run(2m)
  expect seen.low >= -error - 1e-3 and seen.high <= error + 1e-3
}

test "real noise is still made up for, if it's within the stated error" {
  slow_battery = Actuator { ..battery, speed: 5.0 }
  described = Rig.new([slow_battery], Tuning { response: 1s, lag: 4s }, Meter { error: 3.0 })
  noise_shape = each(Shape.alternating, :dips, :spikes)
  var rig = Rig { ..described, load: each(40.0, -40.0), noise_shape, noise: 3.0 }
  _ = rig.run(5m)
  expect rig.mean_reading(600).abs() < 0.01
}

test "pulses are handed down by their average, whatever the stated error" {
  var rig = Rig.new([battery, small_generator], meter: Meter { error: each(0.0, 2.0) })
  for _ in 0..300 {
    rig.load = 80.0
    _ = rig.run(1s)
    rig.load = 20.0
    _ = rig.run(1s)
  }

  expect rig.command(1) == 150.0
}
