import midrange { Actuator, Room, Steps }
import ./equipment { large, small }
import ./rig { Rig }

test "an actuator's room is in its own unit, and the chain's is in the measurement's" {
  cooler = Actuator { ..large, start: 20.0, effect: -10.0 }
  output = Rig.new([Actuator { ..small, start: 70.0 }, cooler]).chain.output()
  expect output.commands[0].room == Room { down: 70.0, up: 30.0 }
  expect output.commands[1].room == Room { down: 20.0, up: 80.0 }
  expect output.room == Room { down: 70.0 + 800.0, up: 30.0 + 200.0 }
}

test "the chain's room is just how far the measurement can still be moved" {
  var rig = Rig.new([small, Actuator { ..large, effect: each(10.0, -10.0) }])
  rig.load = 123.0
  _ = rig.run(5m)
  room = rig.chain.output().room

  rig.chain.aim_at(1e6)
  _ = rig.run(5m)
  expect rig.reading.is_near(room.up, 1e-6) and rig.chain.output().room.up == 0.0

  rig.chain.aim_at(-1e6)
  _ = rig.run(5m)
  expect rig.reading.is_near(-room.down, 1e-6) and rig.chain.output().room.down == 0.0
}

test "a handover doesn't change the chain's room, even while a step is on its way" {
  stepped = Actuator { ..large, speed: 0.1, steps: Steps { size: 2.0 } }
  var rig = Rig.new([Actuator { ..small, start: 95.0 }, stepped])
  for _ in 0..1200 {
    rig.step()
    expect rig.chain.output().room.up.is_near(5.0 + 500.0, 1e-6)
  }

  expect rig.command(1) > 50.0
}
