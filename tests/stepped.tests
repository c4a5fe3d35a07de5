import midrange { Actuator, Span, Steps, Tuning }
import random
import ./chains { between, random_actuator }
import ./equipment { bank, large, small }
import ./rig { Rig }

fn step_of(rig: Rig, index: Int) -> Int? { rig.chain.output().commands[index].step }

test "a lasting load is handed over in a step, and the measurement doesn't show it" {
  effect = each(1.0, -1.0)
  var rig = Rig.new([small, Actuator { ..bank(30.0), effect }])
  rig.load = 25.0 * effect
  _ = rig.run(20s)
  expect step_of(rig, 0) is none and step_of(rig, 1) == 5

  seen = rig.run(5m)
  expect seen.low > -1e-6 and seen.high < 1e-6
  expect step_of(rig, 1) == 6 and rig.command(0).is_near(50.0 - 5.0 * effect, 1e-6)
}

test "brief loads don't add up to a step" {
  var rig = Rig.new([small, bank(30.0)])
  for _ in 0..20 {
    rig.load = 40.0
    expect rig.count_moves(1, 8s) == 0
    rig.load = 0.0
    expect rig.count_moves(1, 8s) == 0
  }
}

test "an actuator with a long rest takes all the steps that it needs at once" {
  var rig = Rig.new([small, bank(30.0, 10m)])
  rig.load = 120.0
  expect rig.count_moves(1, 2m) == 1
  expect step_of(rig, 1) == 9 and rig.reading.is_near(0.0, 1e-6)
}

test "fine steps with no rest are handed over as gradually as smooth motion" {
  fine = Actuator { ..bank(0.5, 0s), range: Span(0.0, 100.0) }
  var rig = Rig.new([Actuator { ..small, start: 90.0 }, fine])
  _ = rig.run(20s)
  expect rig.command(0).is_near(50.0 + 40.0 / 2.718, 0.5)
}

test "a load halfway between two steps doesn't cause hunting" {
  var rig = Rig.new([small, bank(60.0, 5s)])
  rig.load = each(29.0, 30.0, 31.0)
  expect rig.count_moves(1, 10m) == 0
}

test "a step is taken to hold the measurement, even if it leaves the quick one less comfortable" {
  low = Actuator { ..small, resting_point: 10.0, comfort: Span(5.0, 15.0) }
  var rig = Rig.new([low, bank(90.0)])
  rig.load = -15.0
  expect rig.count_moves(1, 20m) == 1
  expect rig.command(0).is_near(85.0, 1e-6) and rig.reading.is_near(0.0, 1e-6)
}

test "a load in a gap between steps gets the closest effort that can be held" {
  (load, step, reading) = each((70.0, 5, -20.0), (130.0, 6, 20.0))
  var rig = Rig.new([small, bank(200.0)])
  rig.load = load
  expect rig.count_moves(1, 20m) == step - 5
  expect rig.reading.is_near(reading, 1e-6)
}

test "the middle one helps to offset a step that's too large for the quickest" {
  middle = Actuator { ..small, speed: 5.0, effect: 4.0, start: 90.0, handover: 10m }
  var rig = Rig.new([small, middle, bank(160.0)])
  seen = rig.run(5m)
  expect step_of(rig, 2) == 6
  expect seen.low > -1e-6 and seen.high < 1e-6
}

test "a stepped quickest actuator settles on the nearest step, however slow the tuning" {
  quick = Actuator { ..small, steps: Steps { size: 2.0, rest_time: each(0s, 3s) } }
  var rig = Rig.new([quick], Tuning { response: each(1s, 20s), lag: each(0s, 5s) })
  rig.load = 23.5
  _ = rig.run(4m)
  expect rig.command(0) == 74.0
  expect rig.count_moves(0, 2m) == 0
}

test "a stepped quickest actuator hands its effort down too" {
  quick = Actuator { ..small, steps: Steps { size: 5.0, rest_time: 2s }, start: 90.0 }
  var rig = Rig.new([quick, Actuator { ..large, handover: 1m }])
  seen = rig.run(10m)
  expect rig.command(0) == 60.0
  expect seen.low >= -5.0 and seen.high <= 5.0
}

test "a kick isn't held through a rest, for the measurement to overshoot" {
  quick = Actuator { ..small, steps: Steps { size: 1.0, rest_time: each(10s, 1m), still_for: 1h } }
  var rig = Rig.new([quick], Tuning { response: 2s, lag: each(6s, 1m) })
  rig.chain.aim_at(2.0)
  expect rig.run(20m).high < 3.0 and rig.command(0) == 52.0
}

// Changes a random stepped actuator's setpoint, under a random lag.
fn expect_little_overshoot(seed: u32) {
  var rng = random.new(seed)
  count = rng.between(4, 400)
  drawn = random_actuator(edit rng, 100.0, count, true)
  steps = drawn.steps else panic("it was drawn with steps")
  actuator = Actuator { ..drawn, steps: Steps { ..steps, still_for: each(0s, 1h) } }
  tuning = Tuning { response: 1s * rng.between(1, 4), lag: 1s * rng.below(120) }
  var rig = Rig.new([actuator], tuning)
  setpoint = between(edit rng, 0.0, rig.chain.output().room.up)
  rig.chain.aim_at(setpoint)

  step = 100.0 / F64(count)
  expect rig.run(20m).high <= setpoint + step
  expect rig.reading.is_near(setpoint, 0.6 * step + 0.01)
}

test "a random stepped actuator takes the measurement no more than a step too far" (seed: u32) {
  expect_little_overshoot(seed)
}

test "the way to a kick, and back from the last one, count toward the time that it's held" {
  expect_little_overshoot(each(3107603410, 11503))
}

test "a stepped actuator that needs no rest still hurries a sluggish measurement" {
  fine = Actuator { ..small, steps: Steps { size: 0.01 } }
  var rig = Rig.new([fine], Tuning { response: 2s, lag: 20s })
  rig.chain.aim_at(1.0)
  _ = rig.run(2.1s)
  expect rig.reading.is_near(0.632, 0.02)
}
