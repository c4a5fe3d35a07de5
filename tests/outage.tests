// The meter stops for a while, and then its readings come as often as before.
import midrange { Actuator }
import ./rig { Rig, battery, generator }

const strained_battery = Actuator { ..battery, start: 90.0 }

test "a handover that's due after an outage doesn't show in the measurement" {
  slow = each(generator, Actuator { ..generator, steps: none })
  var rig = Rig.new([strained_battery, slow])
  _ = rig.run(1s)
  rig.lose_meter(2m)
  seen = rig.run(5m)
  expect seen.low > -1e-9 and seen.high < 1e-9
  expect rig.command(0) <= 30.0
}

// The chain can't know yet how often readings will come.
test "if the first reading is late, no more than a response time's handover shows" {
  var rig = Rig.new([strained_battery, Actuator { ..generator, steps: none }])
  rig.lose_meter(2m)
  expect rig.run(5m).low > -generator.speed * rig.response.float_seconds()
}

test "a step that went on through an outage is made up for just once" {
  var rig = Rig.new([strained_battery, generator])
  expect rig.time_to_move(1, 5m) is not none
  rig.lose_meter(20s)
  expect rig.reading.is_near(40.0, 0.5)
  expect rig.run(5m).low > -1e-6
}

test "a load that came during an outage is met without overshoot" {
  var rig = Rig.new([Actuator { ..battery, speed: 5.0 }])
  _ = rig.run(1s)
  rig.load = 40.0
  rig.lose_meter(1m)
  expect rig.run(1m).high < 1e-9 and rig.reading.is_near(0.0, 1e-6)
}
