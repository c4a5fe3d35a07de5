// The setpoint is known exactly, so its changes aren't noise.
import midrange { Actuator }
import ./manual { generator }
import ./rig { Rig, battery }

// Holds a setpoint for a while.
fn hold(edit rig: Rig, setpoint: F64, time: Duration) {
  rig.chain.aim_at(setpoint)
  _ = rig.run(time)
}

test "a setpoint that has pulsed leaves no offset" {
  var rig = Rig.new([battery, Actuator { ..generator, steps: none }])
  peak = each(300.0, -300.0)
  for _ in 0..30 {
    hold(edit rig, peak, 1s)
    hold(edit rig, 0.0, 3s)
  }

  while rig.clock < 900s {
    rig.step()
    if rig.clock >= 124s { expect rig.reading.abs() <= 1.0 }
  }
}
