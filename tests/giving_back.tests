// An actuator that has been in manual is given back to the chain.
import midrange { Actuator, Span, Steps, Tuning }
import ./equipment { battery, engine, generator, patient, smooth, station }
import ./rig { Rig, no_room, plant }

test "a generator that was moved by hand rests, and then undoes that" {
  var rig = plant(station, 50.0)
  rig.place(1, 100.0)
  expect rig.time_to_move(2, 1m) == 11.1s and rig.command(2) == 250.0
  expect rig.count_moves(2, 300s - rig.clock) == 0

  rig.place(2, 300.0)
  while rig.clock < 900s {
    if rig.clock == 310s { rig.chain.set_automatic(2) }
    rig.step()
    expect rig.command(2) == if rig.clock <= 390s { 300.0 } else { 250.0 }
    if rig.clock >= 305s { expect rig.reading.abs() <= 1.0 }
  }
}

test "with all in manual, nothing moves and nothing builds up" {
  var rig = plant(station, 50.0)
  for i, actuator in copy rig.actuators { rig.place(i, actuator.resting_point) }

  idle = rig.chain.output()
  expect idle.room == no_room and idle.commands.all(command => command.is_manual())
  while rig.clock < 600s {
    rig.step()
    expect rig.chain.output() == idle
  }

  rig.chain.set_automatic(0)
  while rig.clock < 900s {
    rig.step()
    expect rig.reading <= 1.0
    if rig.clock >= 605s { expect rig.reading >= -1.0 }
  }
}

test "moves that are made by hand while all are in manual aren't paid back either" {
  var rig = Rig.new([battery, engine], Tuning { response: 1s, lag: each(0s, 500ms, 5s) })
  rig.place(0, 0.0)
  rig.place(1, 100.0)
  rig.load = 50.0
  _ = rig.run(2m)
  rig.place(1, 150.0)
  _ = rig.run(2m)

  rig.chain.set_automatic(0)
  seen = rig.run(1m)
  expect seen.low >= -1e-6 and seen.high <= 1e-6
}

test "an actuator that's put where the load needs it, and given back at once, stays there" {
  var rig = plant([battery], 50.0)
  rig.place(0, 0.0)
  _ = rig.run(1m)
  rig.place(0, 50.0)
  rig.chain.set_automatic(0)
  seen = rig.run(1m)
  expect seen.low >= -1e-6 and seen.high <= 1e-6
}

test "giving an actuator back changes no position, and the chain has its room again" {
  var rig = plant(station, 190.0)
  _ = rig.run(5s)

  out = each(0, 1, 2)
  rig.place(out, 50.0)
  _ = rig.run(5s)
  before = rig.chain.output()
  rig.chain.set_automatic(out)

  after = rig.chain.output()
  range = rig.actuators[out].range
  for i, command in after.commands {
    expect not command.is_manual() and command.position == before.commands[i].position
  }

  expect after.room.up.is_near(before.room.up + range.high - 50.0, 1e-9)
  expect after.room.down.is_near(before.room.down + 50.0 - range.low, 1e-9)
}

test "a spell in manual counts toward a rest, which only a change of position starts again" {
  var rig = plant(station, 50.0)
  rig.place(1, 100.0)
  expect rig.time_to_move(2, 1m) == 11.1s
  _ = rig.run(30s)

  // It arrived 5 s ago.
  (position, rest_left) = each((250.0, 85s), (300.0, 90.1s))
  rig.load = -100.0
  for _ in 0..600 {
    rig.place(2, position)
    rig.step()
  }

  rig.chain.set_automatic(2)
  expect rig.time_to_move(2, 5m) == rest_left - 60s
}

test "a rest is whole even if the report came in a long gap, and it was given back at once" {
  var rig = plant(station, 0.0)
  rig.place(1, 100.0)
  rig.place(2, 400.0)
  rig.chain.set_automatic(2)
  _ = rig.chain.update(0.0, 0s)
  rig.lose_meter(10m)
  expect rig.command(2) == 400.0 and rig.time_to_move(2, 5m) == 90s
}

test "the wait for a step starts afresh once an actuator is given back" {
  var rig = plant([battery, generator], 50.0)
  _ = rig.run(10s)
  rig.place(1, 200.0)
  _ = rig.run(each(0s, 1m))
  rig.chain.set_automatic(1)
  expect rig.time_to_move(1, 1m) == 10.1s
}

test "what a spell in manual left behind is undone, though the load hasn't changed" {
  middle = each(engine, Actuator { ..engine, steps: Steps { size: 10.0, rest_time: 5s } })
  var rig = plant([battery, middle, generator], 250.0)
  _ = rig.run(10m)

  (out, position) = each((0, 100.0), (0, -100.0), (1, 0.0), (1, 400.0), (2, 200.0), (2, 700.0))
  rig.place(out, position)
  _ = rig.run(each(0s, 10m))
  rig.chain.set_automatic(out)
  _ = rig.run(30m)
  expect rig.reading.abs() <= 1e-6 and rig.command(0).abs() <= 30.0
  expect 50.0 <= rig.command(1) <= 150.0
}

test "an engine that's given back in a lasting overload helps at once, within its speed" {
  var rig = plant([battery, patient(engine), generator], 190.0)
  rig.place(1, 100.0)
  rig.place(2, 200.0)
  while rig.clock < 900s {
    if rig.clock == 60s { rig.chain.set_automatic(1) }
    before = rig.command(1)
    rig.step()
    expect (rig.command(1) - before).abs() <= 1.0 and rig.reading <= 1.0
    if rig.clock == 60.1s { expect rig.command(1) == 101.0 }
    if rig.clock >= 73s { expect rig.reading >= -1.0 }
  }
}

// The battery alone has been short of the load for this long, and the others are in manual.
fn overloaded(time: Duration, load: F64 = 190.0) -> Rig {
  var rig = plant([battery, patient(engine), patient(generator)], load)
  rig.place(1, 100.0)
  rig.place(2, 200.0)
  _ = rig.run(time)
  rig
}

// The larger load is more than the battery's whole range beyond it.
test "a generator that's given back waits only for what's left of the ten response times" {
  (time, wait) = each((4s, 6.1s), (1m, 100ms))
  var rig = overloaded(time, each(190.0, 700.0))
  rig.chain.set_automatic(2)
  expect rig.time_to_move(2, 1m) == wait
}

test "a wild reading just after a generator is given back gets no step beyond the load" {
  var rig = overloaded(1m), twin = copy rig
  rig.chain.set_automatic(2)
  twin.chain.set_automatic(2)
  rig.misread(-32767.0)
  _ = rig.run(1s)
  _ = twin.run(1s)
  expect rig.command(2) == twin.command(2) > 200.0
}

test "an overload that ended while the generator was in manual has to last again" {
  var rig = overloaded(1m)
  rig.load = 50.0
  _ = rig.run(10s)
  rig.load = 190.0
  rig.chain.set_automatic(2)
  expect rig.time_to_move(2, 1m) == 10.1s
}

test "the overload runs on while all are in manual, whichever is given back first" {
  var rig = overloaded(0s)
  rig.place(0, 0.0)
  _ = rig.run(1m)
  for index in each([0, 1], [1, 0]) { rig.chain.set_automatic(index) }
  _ = rig.run(15s)
  expect rig.reading.abs() <= 1.0
}

test "an engine that's given back covers at once for a step that's on its way" {
  var rig = plant([battery, patient(engine), generator], 300.0)
  rig.place(1, 100.0)
  _ = rig.run(15s)
  expect rig.command(2) == 500.0

  rig.chain.set_automatic(1)
  rig.step()
  expect rig.command(1) == 101.0
  expect rig.run(20s).high <= 1.0

  seen = rig.run(10m)
  expect seen.low >= -1.0 and seen.high <= 1.0 and rig.command(2) == 500.0
}

test "taking the engine out doesn't start the battery's overload again" {
  var rig = plant([battery, patient(engine), patient(generator)], 190.0)
  _ = rig.run(8s)
  rig.place(1, rig.positions[1])
  expect rig.time_to_move(2, 1m) == 2.1s
}

test "an engine's cover is unchanged by another actuator coming and going" {
  // The spare stays put, since the generator stays in its band.
  banded = Actuator { ..generator, comfort: Span(50.0, 950.0) }
  var rig = plant([battery, patient(engine), banded, engine], 300.0)
  rig.place(3, 100.0)

  var twin = copy rig
  _ = rig.run(40s)
  _ = twin.run(40s)
  rig.chain.set_automatic(3)
  while rig.clock < 10m {
    if rig.clock == 41s { rig.place(3, 100.0) }
    rig.step()
    twin.step()
    expect rig.command(1).is_near(twin.command(1), 1e-6)
  }
}

test "a setpoint that was changed while all were in manual is met without overshoot" {
  var rig = Rig.new([battery, smooth(generator)])
  rig.place(0, 0.0)
  rig.place(1, 200.0)
  while rig.clock < 1000s {
    if rig.clock == 10s { rig.chain.aim_at(20.0) }
    if rig.clock == 100s {
      expect rig.command(0) == 0.0 and rig.reading == 0.0
      for index in 0..2 { rig.chain.set_automatic(index) }
    }

    rig.step()
    expect rig.reading <= 20.0 + 1e-9 and rig.command(1) == 200.0
    if rig.clock >= 104s { expect rig.reading >= 19.0 }
  }
}
