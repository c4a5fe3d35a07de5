// A reported move goes toward a shortfall first, and only what's over is offset.
import midrange { Actuator, Span, Tuning }
import ./manual { engine, generator }
import ./rig { Rig, battery }

fn stepped_engine(top: F64) -> Actuator {
  Actuator { ..engine, range: Span(0.0, top), steps: generator.steps }
}

// The generator comes last, in manual. A direction of -1 negates the load and every effect.
fn plant(automatic: [Actuator], lag: Duration, load: F64, direction: F64 = 1.0) -> Rig {
  actuators = (automatic + [generator]).map(actuator => Actuator { ..actuator, effect: direction })
  var rig = Rig { ..Rig.new(actuators, Tuning { response: 1s, lag }), load: load * direction }
  rig.place(automatic.size, 200.0)
  rig
}

test "an actuator stays flat out if a report makes up only part of a large shortfall" {
  direction = each(1.0, -1.0)
  (quickest, lag, load, time) = each(
    (stepped_engine(200.0), 0s, 800.0, 300s),
    (stepped_engine(200.0), 2s, 800.0, 300s),
    (battery, 1s, 700.0, 100s),
  )

  var rig = plant([quickest], lag, load, direction)
  _ = rig.run(time)
  rig.place(1, load)
  while rig.clock < 900s {
    rig.step()
    expect rig.command(0) == quickest.range.high
  }

  expect rig.reading.is_near(-100.0 * direction, 1e-6)
}

test "it backs off by just what's over, if a report makes up more than a large shortfall" {
  var rig = plant([stepped_engine(200.0)], 0s, 800.0, each(1.0, -1.0))
  _ = rig.run(300s)
  rig.place(1, 950.0)
  while rig.clock < 900s {
    rig.step()
    expect rig.command(0) == 150.0
    if rig.clock >= 306s { expect rig.reading.abs() <= 1.0 }
  }
}

test "a report that helps with a load that hardly shows yet gets no step the wrong way" {
  (lag, load, position) = each((20s, 500.0, 650.0), (60s, 300.0, 450.0))
  var rig = plant([battery, stepped_engine(400.0)], lag, load, each(1.0, -1.0))
  while rig.clock < 900s {
    if rig.clock == 5s { rig.place(2, position) }
    rig.step()
    expect rig.command(1) >= 100.0
    if rig.clock >= 30s { expect rig.reading.abs() <= 5.0 }
  }
}
