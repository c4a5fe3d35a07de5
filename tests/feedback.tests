import midrange { Actuator, Chain, Meter, MeterError, Tuning }
import ./equipment { small }
import ./rig { Rig, tick }

test "the quickest actuator answers an error in the same update" {
  var chain = Chain.new([small], 10.0, Tuning { response: 1s })
  expect chain.output().commands[0].position == 50.0
  expect chain.update(0.0, tick).commands[0].position.is_near(50.9516, 1e-4)
}

test "an error fades in the response time, whatever the lag, the effect or the interval" {
  // This only holds while the actuator keeps up, and here it's asked to jump by 10 in 10ms.
  actuator = Actuator { ..small, speed: 2000.0, effect: each(1.0, -3.0) }
  var rig = Rig.new([actuator], Tuning { response: 2s, lag: each(0s, 1s, 20s) })
  rig.interval = each(10ms, 500ms, 2s)
  rig.chain.aim_at(1.0)
  rig.step()
  _ = rig.run(2s)
  expect rig.reading.is_near(0.632, 0.001)
  expect rig.run(60s).high <= 1.0 + 1e-9
  expect rig.reading.is_near(1.0, 1e-6)
}

test "readings that come in bursts don't make the measurement swing" {
  var rig = Rig.new([Actuator { ..small, speed: 1e6 }], Tuning { response: 1s, lag: 6s })
  rig.load = 1.0
  for _ in 0..50 {
    for gap in [10s, 1ms] {
      rig.interval = gap
      rig.step()
      expect rig.reading.abs() <= 1.0
    }
  }

  expect rig.reading.is_near(0.0, 1e-6)
}

test "after an outage, errors soon fade in the response time again" {
  var rig = Rig { ..Rig.new([small], Tuning { response: 2s, lag: 6s }), interval: 1h }
  rig.step()
  rig.interval = tick
  _ = rig.run(6s)
  rig.chain.aim_at(1.0)
  _ = rig.run(2s + tick)
  expect rig.reading.is_near(0.632, 0.001)
}

test "an outage doesn't hurry a measurement that's quicker than the response time" {
  var rig = Rig { ..Rig.new([small], Tuning { response: 20s, lag: 5s }), interval: 1h }
  rig.step()
  rig.interval = tick
  rig.chain.aim_at(1.0)
  _ = rig.run(20s + tick)
  expect rig.reading.is_near(0.632, 0.001)
}

test "a load is cancelled" {
  var rig = Rig.new([small], Tuning { response: 1s, lag: each(0s, 5s) })
  rig.load = 30.0
  _ = rig.run(2m)
  expect rig.reading.is_near(0.0, 1e-6) and rig.command(0).is_near(80.0, 1e-6)
}

test "a long overload doesn't delay the recovery" {
  var rig = Rig.new([small])
  rig.load = 500.0
  _ = rig.run(10m)
  expect rig.command(0) == 100.0
  rig.load = 0.0
  expect rig.run(7s).low >= 0.0
  expect rig.reading < 0.1
}

test "a bad input changes nothing" {
  var rig = Rig.new([small])
  rig.load = 10.0
  _ = rig.run(1s)
  var twin = copy rig
  bad = each(F64.nan(), F64.infinity(), -1e31)
  expect rig.chain.update(bad, tick) fails :bad_reading
  expect rig.chain.update(0.0, -1us) fails :negative_time
  expect rig.chain.aim_at(bad) fails :bad_setpoint
  expect rig.chain.update(99.0, 0s) == twin.chain.output()
  expect rig.run(1s) == twin.run(1s)
}

test "a chain that can't work is refused, with a reason" {
  tuning = Tuning { response: 1s }
  expect Chain.new([], 0.0, tuning) fails :no_actuators
  expect Chain.new([small], F64.nan(), tuning) fails :bad_setpoint
  expect Chain.new([small], 0.0, Tuning { response: 0s }) fails :bad_tuning
  expect Chain.new([small], 0.0, Tuning { response: 1s, lag: -1s }) fails :bad_tuning

  stuck = Actuator { ..small, speed: 0.0 }
  expect Chain.new([small, stuck], 0.0, tuning) fails :bad_actuator(1, :speed)
  expect "{midrange.SetupError.bad_actuator(1, :speed)}"
    == "the actuator at index 1: its speed must be from 1e-30 to 1e30"
}

test "a meter that can't be as described is refused, with a reason" {
  tuning = Tuning { response: 1s }
  error = each(-1.0, F64.nan(), 1e31, F64.infinity())
  expect Chain.with_meter([small], 0.0, tuning, Meter { error }) fails :bad_error
  expect "{MeterError.bad_error}" == "the meter's error must be a number from 0 to 1e30"

  longest_gap = each(0s, -1s)
  expect Chain.with_meter([small], 0.0, tuning, Meter { longest_gap }) fails :bad_gap
  expect "{MeterError.bad_gap}" == "the meter's longest normal gap must be above zero"
}

test "any error from 0 to 1e30 is accepted, with any gap above zero" {
  meter = Meter { error: each(0.0, 1e30), longest_gap: each(1us, 1ms) }
  expect Chain.with_meter([small], 0.0, Tuning { response: 1s }, meter) succeeds
}
