// The load is more than the quicker actuators can hold, so a slower one has to hurry.
import midrange { Actuator, Steps, Tuning }
import random { Rng }
import ./chains { between, random_actuator, random_chain }
import ./rig { Rig, battery, generator, tick }

const smooth_generator = Actuator { ..generator, steps: none, handover: 600s }

const rested_generator = Actuator {
  ..generator,
  steps: Steps { size: 50.0, rest_time: 90s, still_for: 90s },
  handover: 600s,
}

fn plant(slow: Actuator, load: F64) -> Rig { Rig { ..Rig.new([battery, slow]), load } }

test "a smooth generator hurries to end an overload, and takes the rest at its usual pace" {
  var rig = plant(smooth_generator, 190.0)
  expect rig.run(60s).high <= 1.0 and rig.reading >= -1.0
  for _ in 0..100 {
    seen = rig.run(20s)
    expect seen.low >= -1.0 and seen.high <= 1.0
    if rig.clock == 80s { expect 190.0 <= rig.command(1) <= 200.0 }
  }
}

test "a stepped generator takes the steps that end an overload after ten response times" {
  var rig = plant(rested_generator, 190.0)
  expect rig.time_to_move(1, 13s) is some(time) and time >= 10s
  expect rig.command(1) == 200.0
  _ = rig.run(63s - rig.clock)
  seen = rig.run(30m)
  expect seen.low >= -1.0 and seen.high <= 1.0
}

test "an overload waits for a rest to end, and no longer" {
  var rig = plant(Actuator { ..generator, handover: 600s }, 190.0)
  expect rig.time_to_move(1, 5m) == 90s and rig.command(1) >= 200.0
}

test "a brief overload gets no step" {
  var rig = plant(rested_generator, 190.0)
  expect rig.count_moves(1, 5s) == 0
  rig.load = 0.0
  expect rig.count_moves(1, 30m) == 0
}

test "a load that the battery can hold is handed over at the usual pace" {
  var rig = plant(smooth_generator, 90.0)
  _ = rig.run(80s)
  expect 111.0 <= rig.command(1) <= 112.0
}

// With this handover, only an overload moves an actuator.
const ages = 100_000_000h

fn unhurried(actuator: Actuator) -> Actuator { Actuator { ..actuator, handover: ages } }

test "no handover keeps a random chain from meeting a load that's within its reach" (seed: u32) {
  var rng = random.new(seed)
  actuators = random_chain(edit rng).map(actuator => unhurried(actuator))
  tuning = Tuning { response: 1s * rng.between(1, 4), lag: 2s * rng.below(5) }
  var rig = Rig { ..Rig.new(actuators, tuning), interval: 500ms }
  room = rig.chain.output().room
  rig.load = between(edit rng, -room.down, room.up)
  _ = rig.run(10m)

  quickest = actuators[0]
  expect rig.reading.abs() <= 0.6 * (quickest.steps?.size else 0.0) * quickest.effect.abs() + 1e-3
}

// The battery beside a random actuator, with a load that's `missing` more than the battery holds.
fn overloaded_pair(edit rng: Rng, is_stepped: Bool) -> (Rig, F64) {
  drawn = random_actuator(edit rng, 400.0, rng.between(5, 40), is_stepped)
  steps = drawn.steps.map(steps => Steps { ..steps, still_for: 1h })
  slow = unhurried(Actuator { ..drawn, steps, start: none })
  rig = Rig.new([battery, slow], Tuning { response: 1s * rng.between(1, 4) })
  room = rig.chain.output().room
  missing = between(edit rng, 100.0 - room.down, room.up - 100.0)
  (Rig { ..rig, load: missing + (100.0).copysign(missing) }, missing)
}

fn effort_taken(rig: Rig) -> F64 {
  (rig.command(1) - rig.actuators[1].resting_point) * rig.actuators[1].effect
}

test "a random smooth actuator takes just the missing part, at full speed" (seed: u32) {
  var rng = random.new(seed)
  (start, missing) = overloaded_pair(edit rng, false)
  var rig = start
  _ = rig.run(rig.response * 10)
  expect effort_taken(rig).abs() < 1e-6

  // It may be quicker than the response time lets the measurement be.
  travel = missing.abs() / (rig.actuators[1].speed * rig.actuators[1].effect.abs())
  _ = rig.run(1ms * (1000.0 * travel).to_int_clamped() + rig.response * 2)
  expect effort_taken(rig).is_near(missing, 1e-3)
}

test "a random stepped actuator takes the fewest steps that end an overload" (seed: u32) {
  var rng = random.new(seed)
  (start, missing) = overloaded_pair(edit rng, true)
  var rig = start
  expect rig.time_to_move(1, 1m) == rig.response * 10 + tick

  step = (rig.actuators[1].steps?.size else 0.0) * rig.actuators[1].effect.abs()
  expect -1e-6 <= (effort_taken(rig) - missing) * missing.sign() < step
  expect rig.count_moves(1, 5m) == 0
}

test "overloads with breaks between them don't add up" (seed: u32) {
  var rng = random.new(seed)
  var rig = overloaded_pair(edit rng, rng.chance(0.5)).0
  load = rig.load

  // Once a load has turned six times it's judged by its average, which a short break may not show.
  for _ in 0..3 {
    rig.load = between(edit rng, -100.0, 100.0)
    _ = rig.run(tick * rng.between(1, 50))
    rig.load = load
    _ = rig.run(rig.response * rng.between(1, 10))
  }

  expect effort_taken(rig).abs() < 1e-6
}
