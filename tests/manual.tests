// An actuator is taken out of the chain's hands, and the others carry on.
import midrange { Actuator, ManualError, Room, Span, Steps, Tuning }
import random
import ./chains { between, random_chain, random_smooth_chain, random_tuning }
import ./equipment { battery, engine, generator, station }
import ./meter { Spacing }
import ./rig { Rig, no_room, plant }

// Runs until the clock shows 900 s, beside a chain of only the two actuators that are in automatic,
// and returns when and where the generator was sent.
fn expect_steers_as_pair(edit rig: Rig, manual: Int, quicker: Int) -> List<(Duration, F64)> {
  var pair = Rig { ..Rig.new([rig.actuators[quicker], generator]), load: rig.load }
  var moves = List<(Duration, F64)>()
  while rig.clock < 900s {
    before = rig.command(2)
    rig.step()
    pair.step()
    expect rig.command(quicker).is_near(pair.command(0), 1e-6)
    expect rig.command(2).is_near(pair.command(1), 1e-6)
    if rig.command(2) != before { moves.push((rig.clock, rig.command(2))) }

    commands = rig.chain.output().commands
    expect commands[manual].position == rig.actuators[manual].resting_point
    expect commands[manual].is_manual() and commands[manual].room == no_room
    expect not commands[quicker].is_manual() and not commands[2].is_manual()
  }

  moves
}

test "with the engine in manual, the generator relieves the battery" {
  var rig = plant(station, 190.0)
  rig.place(1, 100.0)
  expect rig.chain.output().room == Room { down: 300.0, up: 900.0 }
  expect expect_steers_as_pair(edit rig, manual: 1, quicker: 0) == [(2.9s, 400.0)]
  expect rig.command(0).is_near(-10.0, 1e-6)
}

test "with the battery in manual, the engine takes its job" {
  var rig = plant(station, 90.0)
  rig.place(0, 0.0)
  expect expect_steers_as_pair(edit rig, manual: 0, quicker: 1) == [(10.7s, 250.0)]
  expect rig.command(1).is_near(140.0, 1e-6)
}

test "a step carries on when another actuator is put in manual, and so does its rest" {
  var rig = plant(station, 300.0)
  expect rig.time_to_move(2, 1m) is not none
  travel = 1s * ((rig.command(2) - 200.0) / generator.speed).to_int_clamped()
  _ = rig.run(10s)

  out = each(0, 1)
  rig.place(out, rig.positions[out])
  rig.load = -100.0
  expect rig.time_to_move(2, 1h) == travel + 90s - 10s
}

test "an actuator whose step was on its way counts as being where it's reported" {
  var rig = plant(station, 300.0)
  _ = rig.run(30s)
  expect 200.0 < rig.positions[2] < 300.0 < rig.command(2)

  rig.place(2, 300.0)
  expect rig.chain.output().commands[2].step == 6
  expect rig.count_moves(2, 5m) == 0 and rig.command(2) == 300.0 and rig.reading.abs() < 1e-6
}

test "a report changes no other command until the next reading" {
  var rig = plant(station, 190.0)
  _ = rig.run(5s)
  before = rig.chain.output().commands

  out = each(0, 1, 2)
  for position in [50.0, 0.0] {
    rig.place(out, position)
    for i, command in rig.chain.update(1.0, 0s).commands {
      expect if i == out { command.position == position } else { command == before[i] }
    }
  }
}

test "an actuator at the end of its range isn't shown as being in manual" {
  narrow = Actuator { range: Span(0.0, 5e-324), speed: 1.0, resting_point: each(0.0, 5e-324) }
  expect not Rig.new([narrow]).chain.output().commands[0].is_manual()
}

test "a position that floats can't hold exactly is still on its step" {
  tenths = Actuator {
    range: Span(0.0, 0.7),
    speed: 1.0,
    resting_point: 0.0,
    steps: Steps { size: 0.1 },
  }

  var rig = Rig.new([tenths])
  rig.place(0, 0.3)
  expect rig.command(0).is_near(0.3, 1e-15) and rig.chain.output().commands[0].step == 3
}

test "nothing is changed by a refusal, or by giving back one that's in automatic" {
  var rig = plant(station, 190.0), twin = copy rig
  while rig.clock < 900s {
    if rig.clock == 50s {
      expect rig.chain.set_manual(3, 0.0) fails :bad_index(3)
      expect rig.chain.set_manual(-1, 0.0) fails :bad_index(-1)
      expect rig.chain.set_manual(1, 401.0) fails :out_of_range
      expect rig.chain.set_manual(1, -F64.infinity()) fails :out_of_range
      expect rig.chain.set_manual(1, 0.0 / 0.0) fails :bad_position
      expect rig.chain.set_manual(2, -0.5) fails :out_of_range
      expect rig.chain.set_manual(2, 1000.5) fails :out_of_range
      expect rig.chain.set_manual(2, 0.0 / 0.0) fails :bad_position
      expect rig.chain.set_automatic(3) fails :bad_index(3)
      expect rig.chain.set_automatic(-1) fails :bad_index(-1)
      rig.chain.set_automatic(1)
    }

    rig.step()
    twin.step()
    expect rig.chain.output() == twin.chain.output()
  }
}

test "a refusal says why" {
  expect "{ManualError.bad_index(3)}" == "the chain has no actuator at index 3"
  expect "{ManualError.bad_position}" == "the position must be a number"
  expect "{ManualError.out_of_range}" == "the position must be in the actuator's range"
  expect "{ManualError.between_steps}"
    == "the actuator must be reported on one of its steps before it's given back"
}

// Raises the engine by 0.2 before each reading, up to 120, and returns the largest error.
fn raise_engine(edit rig: Rig, is_reported: Bool) -> F64 {
  var worst = 0.0
  for count in 1..=100 {
    position = 100.0 + F64(count) / 5.0
    if is_reported { rig.place(1, position) } else { rig.load = 100.0 - position }
    rig.step()
    worst = max(worst, rig.reading.abs())
  }

  worst
}

test "the battery offsets the engine's reported moves at the next reading" {
  var rig = plant(station, 0.0)
  rig.place(1, 100.0)
  _ = rig.run(100s)

  var unreported = copy rig
  expect raise_engine(edit unreported, is_reported: false) > 2.0
  expect raise_engine(edit rig, is_reported: true) <= 0.3

  seen = rig.run(90s)
  expect seen.low >= -0.3 and seen.high <= 0.3 and rig.clock == 200s
  rig.place(1, 105.0)
  rig.step()
  expect rig.reading.is_near(-15.0, 1e-6)

  while rig.clock < 900s {
    rig.step()
    expect rig.reading.abs() <= 1e-6 and rig.command(2) == 200.0
  }

  expect rig.command(0).is_near(-5.0, 1e-6)
}

test "the others make up for a generator that trips" {
  var rig = plant(station, 0.0)
  _ = rig.run(100s)
  rig.place(2, 0.0)
  while rig.clock < 900s {
    rig.step()
    expect rig.reading <= 1.0 and rig.command(2) == 0.0
    if rig.clock >= 115s { expect rig.reading >= -1.0 }
  }

  room = rig.chain.output().room
  expect rig.command(0).abs() <= 30.0
  expect room.down.is_near(400.0, 1e-6) and room.up.is_near(200.0, 1e-6)
}

test "a sluggish measurement doesn't delay the offset, and what showed fades in a response time" {
  effect = each(1.0, -0.5)
  tuning = Tuning { response: 1s, lag: each(500ms, 1s, 2s, 30s) }
  var rig = Rig.new([battery, Actuator { ..engine, effect }], tuning)
  rig.place(1, 85.0)
  rig.step()
  expect 15.0 - 1e-9 <= rig.command(0) / effect <= 16.5

  shown = rig.reading
  for seconds in 1..=10 {
    _ = rig.run(1s)
    expect 0.0 <= rig.reading / shown <= (-0.99 * F64(seconds)).exp()
  }
}

test "what the quickest can't offset at once fades without an overshoot" {
  tuning = Tuning { response: 1s, lag: each(0s, 500ms, 5s) }
  var rig = Rig.new(station, tuning)
  rig.place(0, 0.0)
  rig.place(0, -10.0)
  expect rig.run(30s).high <= 1e-6
  expect rig.reading.is_near(0.0, 1e-6) and rig.command(1).is_near(110.0, 1e-6)
}

test "a battery that's flat out only backs off for the part of a report that isn't needed" {
  var rig = Rig.new([battery, engine], Tuning { response: 1s, lag: each(0s, 500ms, 5s) })
  rig.load = 190.0
  rig.place(1, 100.0)
  _ = rig.run(2m)

  (position, left) = each((150.0, 100.0), (190.0, 100.0), (200.0, 90.0))
  rig.place(1, position)
  while rig.clock < 4m {
    rig.step()
    expect rig.command(0) >= left - 1e-6 and rig.reading <= 1e-6 + 100.0 - left
  }

  expect rig.command(0).is_near(left, 1e-6)
}

// Noise would have the load averaged, and so change when the step comes.
test "reports that go to and fro aren't taken for noise" {
  var rig = Rig.new(station, Tuning { response: 1s, lag: each(0s, 200ms) })
  rig.place(1, 100.0)

  var twin = copy rig
  swing = each(10.0, 25.0)
  for count in 0..40 {
    rig.place(1, if count % 2 == 0 { 100.0 + swing } else { 100.0 })
    _ = rig.run(1s)
    _ = twin.run(1s)
  }

  _ = rig.run(5s)
  _ = twin.run(5s)
  rig.load = 45.0
  twin.load = 45.0
  expect rig.time_to_move(2, 1m) == twin.time_to_move(2, 1m)
}

test "under noise, a reported change turns an actuator back even if it's less than the noise" {
  homing = Actuator { ..battery, comfort: none }
  var rig = Rig { ..Rig.new([homing, engine, battery]), load: 50.0, noise: 12.0 }
  rig.place(2, 0.0)
  _ = rig.run(10m)

  before = rig.command(1)
  rig.place(2, 3.0)
  _ = rig.run(2m)
  expect rig.command(1) < before - 1.0
}

// The load may be far beyond the reach of those that are left.
test "whichever are in manual, the others steer as a chain of their own" {
  set_time_limit(120s)
  var rng = random.new(each(0..200))
  actuators = random_chain(edit rng)
  tuning = random_tuning(edit rng, longest_lag: 4s)
  spacing = Spacing.all[rng.below(Spacing.all.size)]
  noise = if rng.chance(0.5) { 5.0 } else { 0.0 }

  var rig = Rig { ..Rig.new(actuators, tuning), spacing, noise }, automatic = List<Int>()
  for i, actuator in actuators {
    if rng.chance(0.4) { rig.place(i, actuator.first_position()) } else { automatic.push(i) }
  }

  if automatic.is_empty() { return }
  var twin = Rig { ..Rig.new(automatic.map(i => actuators[i]), tuning), spacing, noise }
  for count in 0..2000 {
    if count % 500 == 0 {
      rig.load = between(edit rng, -400.0, 400.0)
      twin.load = rig.load
    }

    glitch = if count % 700 == 699 { 32767.0 } else { 0.0 }
    rig.misread(glitch)
    twin.misread(glitch)
    for rank, i in automatic { expect rig.command(i).is_near(twin.command(rank), 1e-6) }
  }
}

// Each stops at its command, so there's no change to offset.
test "switching smooth actuators in the middle of a handover doesn't show in the measurement" (
  seed: u32,
) {
  var rng = random.new(seed)
  actuators = random_smooth_chain(edit rng)
  var rig = Rig.new(actuators, random_tuning(edit rng))
  for _ in 0..20 {
    index = rng.below(actuators.size)
    if rng.chance(0.5) {
      rig.place(index, rig.command(index))
    } else {
      rig.chain.set_automatic(index)
    }

    seen = rig.run(100ms * rng.between(1, 50))
    expect seen.low > -1e-9 and seen.high < 1e-9
  }
}
