// The load is more than the quicker actuators can hold, so a slower one has to hurry.
import midrange { Actuator, Meter, Span, Steps, Tuning }
import random
import ./chains { between, random_chain, random_tuning }
import ./equipment { battery, patient, small_generator, smooth, step_effort, unhurried }
import ./meter { Shape }
import ./pairs { effort_taken, overloaded_pair }
import ./rig { Rig, plant, tick }

const rested_generator = Actuator {
  ..small_generator,
  steps: Steps { size: 50.0, rest_time: 90s, still_for: 90s },
}

test "a smooth generator hurries to end an overload, and takes the rest at its usual pace" {
  var rig = plant([battery, patient(smooth(small_generator))], 190.0)
  expect rig.run(60s).high <= 1.0 and rig.reading >= -1.0
  for _ in 0..100 {
    seen = rig.run(20s)
    expect seen.low >= -1.0 and seen.high <= 1.0
    if rig.clock == 80s { expect 190.0 <= rig.command(1) <= 200.0 }
  }
}

test "a stepped generator takes the steps that end an overload after ten response times" {
  var rig = plant([battery, patient(rested_generator)], 190.0)
  expect rig.time_to_move(1, 13s) is some(time) and time >= 10s
  expect rig.command(1) == 200.0
  _ = rig.run(63s - rig.clock)
  seen = rig.run(30m)
  expect seen.low >= -1.0 and seen.high <= 1.0
}

test "an overload waits for a rest to end, and no longer" {
  var rig = plant([battery, patient(small_generator)], 190.0)
  expect rig.time_to_move(1, 5m) == 90s and rig.command(1) >= 200.0
}

test "a brief overload gets no step" {
  var rig = plant([battery, patient(rested_generator)], 190.0)
  expect rig.count_moves(1, 5s) == 0
  rig.load = 0.0
  expect rig.count_moves(1, 30m) == 0
}

test "a load that the battery can hold is handed over at the usual pace" {
  var rig = plant([battery, patient(smooth(small_generator))], 90.0)
  _ = rig.run(80s)
  expect 111.0 <= rig.command(1) <= 112.0
}

test "no handover keeps a random chain from meeting a load that's within its reach" (seed: u32) {
  var rng = random.new(seed)
  actuators = random_chain(edit rng).map(actuator => unhurried(actuator))
  tuning = random_tuning(edit rng)
  var rig = Rig { ..Rig.new(actuators, tuning), interval: 500ms }
  room = rig.chain.output().room
  rig.load = between(edit rng, -room.down, room.up)
  _ = rig.run(10m)

  expect rig.reading.abs() <= 0.6 * step_effort(actuators[0]) + 1e-3
}

test "a random smooth actuator takes just the missing part, at full speed" (seed: u32) {
  var rng = random.new(seed)
  (start, missing) = overloaded_pair(edit rng, false)
  var rig = start
  _ = rig.run(rig.response * 10)
  expect effort_taken(rig).abs() < 1e-6

  // It may be quicker than the response time lets the measurement be.
  travel = missing.abs() / (rig.actuators[1].speed * rig.actuators[1].effect.abs())
  _ = rig.run(1ms * (1000.0 * travel).to_int_clamped() + rig.response * 2)
  expect effort_taken(rig).is_near(missing, 1e-3)
}

test "a random stepped actuator takes the fewest steps that end an overload" (seed: u32) {
  var rng = random.new(seed)
  (start, missing) = overloaded_pair(edit rng, true)
  var rig = start
  expect rig.time_to_move(1, 1m) == rig.response * 10 + tick

  step = step_effort(rig.actuators[1])
  expect -1e-6 <= (effort_taken(rig) - missing) * missing.sign() < step
  expect rig.count_moves(1, 5m) == 0
}

test "overloads with breaks between them don't add up" (seed: u32) {
  var rng = random.new(seed)
  var rig = overloaded_pair(edit rng, rng.chance(0.5)).0
  load = rig.load

  // Once a load has turned six times it's judged by its average, which a short break may not show.
  for _ in 0..3 {
    rig.load = between(edit rng, -100.0, 100.0)
    _ = rig.run(tick * rng.between(1, 50))
    rig.load = load
    _ = rig.run(rig.response * rng.between(1, 10))
  }

  expect effort_taken(rig).abs() < 1e-6
}

test "a load that cycles is an overload only if its breaks are too short to show in its average" {
  (pause, position) = each((500ms, 200.0), (1s, 100.0), (3s, 100.0), (15s, 100.0))
  var rig = plant([battery, unhurried(rested_generator)], 0.0)
  for _ in 0..60 {
    rig.load = 190.0
    _ = rig.run(9s)
    rig.load = 0.0
    _ = rig.run(pause)
  }

  expect rig.command(1) == position
}

test "a kick isn't an overload, however long it holds the battery at its limit" {
  var rig = Rig.new([battery, unhurried(rested_generator)], Tuning { response: 1s, lag: 1m })
  rig.chain.aim_at(90.0)
  expect rig.count_moves(1, 1m) == 0 and rig.command(0) == 100.0
  expect rig.count_moves(1, 10m) == 0
}

test "rounding isn't an overload, and doesn't get an extra step" {
  missing = each(0.0, 100.0)
  effect = F64(each(1..50)) / 10.0
  var rig = Rig.new([Actuator { ..battery, effect }, unhurried(rested_generator)])
  rig.load = 100.0 * effect + missing
  _ = rig.run(3m)
  expect rig.command(1) == 100.0 + missing
}

test "noise doesn't make an overload of a load that can be held, or hide a real one" {
  slow = unhurried(rested_generator)
  var rig = Rig { ..plant([battery, slow], 99.0), noise_shape: each(Shape.all), noise: 12.0 }
  expect rig.count_moves(1, 10m) == 0
  rig.load = 112.0
  expect rig.time_to_move(1, 20s) is not none and rig.command(1) == 150.0
}

test "under noise, a smooth generator takes all of the missing part" {
  slow = unhurried(smooth(small_generator))
  var rig = Rig { ..plant([battery, slow], 190.0), noise_shape: each(Shape.all), noise: 12.0 }
  _ = rig.run(1m)
  expect rig.command(1).is_near(190.0, 2.0)
}

// The pulses come first, and turn the generator down.
test "pulses don't hide an overload beneath them, if the meter's error is given" {
  slow = Actuator { ..small_generator, steps: none, handover: 1h }
  var rig = Rig.new([battery, slow], meter: Meter { error: 0.0 })
  for base_load in [-90.0, 120.0] {
    for _ in 0..6 {
      rig.load = base_load + 300.0
      _ = rig.run(2s)
      rig.load = base_load
      _ = rig.run(8s)
    }
  }

  expect rig.reading.abs() <= 1.0
}

test "an overload that's only left in the average doesn't push the battery further the other way" {
  var rig = plant([battery, unhurried(smooth(small_generator))], 0.0)
  for _ in 0..6 {
    rig.load = 0.0
    _ = rig.run(2s)
    rig.load = 400.0
    _ = rig.run(12s)
  }

  rig.load = 0.0
  while rig.command(0) > 0.0 { rig.step() }
  highest = rig.command(1)
  for _ in 0..600 {
    rig.step()
    expect rig.command(1) <= highest
  }
}

test "a lone wild reading doesn't change the steps that an overload gets" {
  slow = unhurried(Actuator { ..rested_generator, range: Span(0.0, 600.0), speed: 10.0 })
  var rig = plant([battery, slow], 420.0)
  _ = rig.run(10s)
  rig.misread(each(-32767.0, -60.0, 120.0))
  _ = rig.run(1s)
  expect rig.command(1) == 450.0
}

test "a load that keeps growing gets its steps too" {
  fine = Actuator { ..rested_generator, steps: Steps { size: 0.5, rest_time: 1m, still_for: 1h } }
  var rig = plant([battery, unhurried(fine)], 110.0)
  for _ in 0..101 {
    rig.load += 1.0
    rig.step()
  }

  expect rig.command(1) == 211.0
}

test "an outage counts toward the ten response times as one usual gap" {
  var rig = plant([battery, unhurried(rested_generator)], 190.0)
  _ = rig.run(5s)
  rig.lose_meter(2m)
  expect rig.time_to_move(1, 1m) == 5s
}

const middle = unhurried(Actuator { ..battery, speed: 10.0 })

test "the last of three hurries as soon as the middle one is outside its band" {
  var rig = plant([battery, middle, unhurried(smooth(small_generator))], 220.0)
  _ = rig.run(24s)
  expect rig.command(1) == 100.0 and rig.command(2).is_near(120.0, 1e-3)
}

test "the last of three doesn't wait for a middle one that's outside its band on the other side" {
  late = Actuator { ..middle, speed: 1.0, start: -100.0 }
  var rig = plant([battery, late, unhurried(smooth(small_generator))], 320.0)
  _ = rig.run(21s)
  expect rig.command(1) < -30.0 and rig.command(2).is_near(120.0, 1e-3)
}

test "a step that's on its way isn't an overload yet, for the middle one to offset too soon" {
  steps = Steps { size: 50.0, still_for: 1h }
  strained = Actuator { ..middle, range: Span(-400.0, 400.0), speed: 50.0, steps, start: 400.0 }
  coarse = Actuator {
    ..small_generator,
    resting_point: 0.0,
    steps: Steps { ..steps, size: 400.0 },
    handover: 0s,
  }

  var rig = Rig.new([battery, strained, coarse])
  expect rig.run(10m).low > -1e-6
  expect rig.command(2) == 400.0 and rig.reading.is_near(0.0, 1e-6)
}
