import midrange { Actuator, Chain, Span, Tuning }
import random
import ./chains { random_smooth_chain, random_tuning }
import ./equipment { large, small }
import ./rig { Rig }

test "the large one stays put while the small one is comfortable" {
  var rig = Rig.new([small, large])
  rig.load = each(9.0, -9.0)
  _ = rig.run(5m)
  expect rig.command(0).is_near(50.0 + rig.load, 1e-6) and rig.command(1) == 50.0
}

test "the small one absorbs a load, and then hands it down until it's comfortable" {
  var rig = Rig.new([small, Actuator { ..large, effect: each(10.0, -10.0), handover: 1m }])
  rig.load = 40.0
  _ = rig.run(5s)
  expect rig.reading.abs() < 0.5 and rig.command(0) > 85.0

  // The excess of 40 fades with a time constant of a minute, and stops at the band's edge.
  _ = rig.run(55s)
  expect rig.command(0).is_near(50.0 + 40.0 / 2.718, 0.2)
  _ = rig.run(5m)
  expect 59.9 < rig.command(0) <= 60.0
}

test "with no comfort band, the small one returns to its resting point" {
  var rig = Rig.new([Actuator { ..small, comfort: none, effect: each(1.0, -1.0) }, large])
  rig.load = each(40.0, -300.0)
  _ = rig.run(5m)
  expect rig.command(0).is_near(50.0, 1e-6) and rig.reading.is_near(0.0, 1e-6)
}

test "a handover doesn't show in the measurement, even if the small one is the bottleneck" {
  quick = Actuator { ..small, start: 95.0, speed: each(200.0, 0.5), effect: each(1.0, -2.0) }
  slow = Actuator { ..large, handover: each(0s, 10s), effect: each(10.0, -10.0) }
  var rig = Rig.new([quick, slow], Tuning { response: 1s, lag: each(0s, 5s) })
  seen = rig.run(3m)
  expect seen.low > -1e-9 and seen.high < 1e-9
  expect rig.command(0) <= 60.0
}

// They start anywhere in their ranges, so there's effort to hand down without any load.
test "handovers along a random smooth chain don't show in the measurement" (seed: u32) {
  var rng = random.new(seed)
  actuators = random_smooth_chain(edit rng)
  var rig = Rig.new(actuators, random_tuning(edit rng))
  seen = rig.run(3m)
  expect seen.low > -1e-9 and seen.high < 1e-9
}

test "a load far beyond the small one is met without overshoot" {
  var rig = Rig.new([small, large])
  rig.load = 400.0
  expect rig.run(5m).high < 1e-9
  expect rig.reading.is_near(0.0, 1e-6) and 40.0 <= rig.command(0) <= 60.0
}

test "a kick that hurries a sluggish measurement doesn't move the large one" {
  var rig = Rig.new([small, large], Tuning { response: 1s, lag: 10s })
  rig.chain.aim_at(4.0)
  rig.step()
  expect rig.command(0) > 60.0
  _ = rig.run(1m)
  expect rig.command(1) == 50.0
}

test "effort passes down a chain of three, and the last only moves when the second needs it" {
  middle = Actuator { ..small, speed: 5.0, effect: 4.0 }
  var rig = Rig.new([small, middle, large])
  rig.load = 45.0
  _ = rig.run(5m)
  expect rig.command(1) > 58.0 and rig.command(2) == 50.0

  rig.load = 400.0
  _ = rig.run(10m)
  expect rig.reading.is_near(0.0, 1e-6)
  expect 40.0 <= rig.command(0) < 60.001 and 40.0 <= rig.command(1) < 60.001
}

test "when the slowest is at its limit, the quicker ones give up their comfort" {
  var rig = Rig.new([small, large])
  rig.load = 540.0
  _ = rig.run(10m)
  expect rig.command(0).is_near(90.0, 1e-6) and rig.command(1) == 100.0
}

test "only the slowest may be comfortable at the end of its range" {
  idle = Actuator { ..small, resting_point: 0.0, comfort: Span(0.0, 20.0) }
  tuning = Tuning { response: 1s }
  expect Chain.new([idle, large], 0.0, tuning) fails :bad_actuator(0, :no_margin)
  expect Chain.new([small, idle], 0.0, tuning).output().commands[1].position == 0.0
}
