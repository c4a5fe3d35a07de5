// A stepped actuator that's driven by hand is reported where it really is, even between its steps.
import midrange { Actuator, Chain, Command, Tuning }
import random
import ./chains { between, random_chain, random_report, random_tuning }
import ./equipment { battery, engine, generator, smooth, station }
import ./rig { Rig, no_room, plant }

fn shown_generator(rig: Rig) -> Command { rig.chain.output().commands[2] }

test "a generator that's ramped through its steps hardly moves the measurement" {
  var rig = plant(station, 0.0)
  rig.place(2, 200.0)
  while rig.clock < 900s {
    if rig.clock >= 100s and rig.positions[2] < 300.0 {
      rig.place(2, min(rig.positions[2] + 0.2, 300.0))
    }

    rig.step()
    expect rig.reading.abs() <= 0.3
  }

  expect rig.command(2) == 300.0
}

test "a generator that's stopped partway to a step counts as being there" {
  var rig = plant(station, 190.0)
  expect rig.time_to_move(2, 1m) == 8.5s and rig.command(2) == 350.0
  while rig.clock < 900s {
    if rig.clock == 25s { rig.place(2, 233.0) }
    if rig.clock >= 25s {
      expect shown_generator(rig) == Command { position: 233.0, step: none, room: no_room }
      expect shown_generator(rig).is_manual()
    }

    rig.step()
    if rig.clock >= 12s { expect rig.reading.abs() <= 1.0 }
  }

  room = rig.chain.output().room
  expect room.down.is_near(357.0, 1e-6) and room.up.is_near(243.0, 1e-6)
}

test "the others steer as they would beside a smooth generator" {
  var rig = plant(station, 90.0)
  var twin = plant([battery, engine, smooth(generator)], 90.0)
  rig.place(2, 225.0)
  twin.place(2, 225.0)
  while rig.clock < 900s {
    rig.step()
    twin.step()
    for i in 0..2 { expect rig.command(i).is_near(twin.command(i), 1e-6) }
  }
}

test "a move of part of a step is offset at the next reading, however small it is" {
  var rig = plant(station, 0.0)
  rig.place(2, 200.0)
  _ = rig.run(100s)

  change = each(15.0, -15.0, 0.001)
  rig.place(2, 200.0 + change)
  rig.step()
  expect rig.reading.is_near(change, 1e-9)

  while rig.clock < 900s {
    rig.step()
    expect rig.reading.abs() <= 1e-9 and rig.command(1) == 100.0
  }

  expect rig.command(0).is_near(-change, 1e-9)
}

test "a reported generator has a step number only within a millionth of a step" {
  var rig = plant(station, 0.0)
  reports: List<(F64, F64, Int?)> = [
    (250.00001, 250.0, 5),
    (250.001, 250.001, none),
    (1000.0, 1000.0, 20),
    (999.9999, 999.9999, none),
    (249.99996, 250.0, 5),
    (0.00006, 0.00006, none),
    (0.0, 0.0, 0),
  ]

  for (reported, position, step) in reports {
    rig.place(2, reported)
    expect shown_generator(rig) == Command { position, step, room: no_room }
  }
}

test "a generator that's brought to a step and given back rests from that report" {
  var rig = plant(station, 0.0)
  while rig.clock < 900s {
    if rig.clock == 100s { rig.place(2, 225.0) }
    if rig.clock == 110s { rig.place(2, 300.0) }
    if rig.clock == 120s { rig.chain.set_automatic(2) }
    rig.step()

    command = shown_generator(rig)
    if 110s < rig.clock <= 200s { expect command.position == 300.0 and command.step == 6 }
    if rig.clock == 201s { expect command.position == 250.0 }
    if rig.clock >= 115s { expect rig.reading.abs() <= 1.0 }
  }
}

test "a generator can't be given back between steps, and trying to changes nothing" {
  var rig = plant(station, 190.0)
  _ = rig.run(25s)
  rig.place(2, each(233.0, 250.001))

  var twin = copy rig
  while rig.clock < 5m {
    expect rig.chain.set_automatic(2) fails :between_steps
    rig.step()
    twin.step()
    expect rig.chain.output() == twin.chain.output()
  }

  // The last of the way to a step is a move, so a whole rest follows it.
  rig.place(2, 250.0)
  rig.chain.set_automatic(2)
  rig.load = 600.0
  expect shown_generator(rig).step == 5 and not shown_generator(rig).is_manual()
  expect rig.time_to_move(2, 5m) == 90.1s
}

test "a description still has to be on the steps" {
  described =
    each(Actuator { ..generator, start: 225.0 }, Actuator { ..generator, resting_point: 225.0 })

  tuning = Tuning { response: 1s }
  expect Chain.new([battery, engine, described], 0.0, tuning) fails :bad_actuator(2, :off_step)
}

// The twin is told the position that the chain shows, since a report can be rounded to a step.
test "in a random chain, a stepped actuator that's driven by hand counts as a smooth one would" (
  seed: u32,
) {
  var rng = random.new(seed)
  actuators = random_chain(edit rng)
  out = rng.below(actuators.size)
  var smoothed = copy actuators
  smoothed[out].steps = none

  tuning = random_tuning(edit rng, longest_lag: 4s)
  load = between(edit rng, -100.0, 100.0)
  noise = if rng.chance(0.5) { 5.0 } else { 0.0 }
  var rig = Rig { ..Rig.new(actuators, tuning), load, noise }
  var twin = Rig { ..Rig.new(smoothed, tuning), load, noise }
  for count in 0..1000 {
    if count == 0 or rng.chance(0.02) {
      rig.place(out, random_report(actuators[out], edit rng))
      twin.place(out, rig.command(out))
    }

    rig.step()
    twin.step()
    for i in 0..actuators.size { expect rig.command(i).is_near(twin.command(i), 1e-6) }
  }
}
