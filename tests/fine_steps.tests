// An actuator with fine steps and no rest, as any digital output has, is as good as a smooth one.
import midrange { Actuator, Span, Steps, Tuning }
import ./manual { generator }
import ./rig { Rig, battery }

const smooth_generator = Actuator { ..generator, steps: none }

test "fine steps on the battery don't slow its handover" {
  fine = Actuator { ..battery, steps: Steps { size: each(1.0, 0.1, 0.01, 0.001) } }
  pair = Rig.new([fine, smooth_generator])
  var rig = Rig { ..pair, load: each(90.0, -90.0), interval: each(100ms, 500ms) }
  while rig.clock < 900s {
    rig.step()
    if rig.clock >= 6s { expect rig.reading.abs() <= 1.0 }
    if rig.clock >= 35s { expect rig.command(0).abs() <= 30.0 }
  }
}

test "nor do those on the README's small valve" {
  small_valve = Actuator {
    range: Span(0.0, 100.0),
    speed: 50.0,
    resting_point: 50.0,
    comfort: Span(35.0, 65.0),
    effect: 0.1,
    steps: Steps { size: each(0.1, 100.0 / 4096.0) },
  }

  large_valve = Actuator { range: Span(0.0, 100.0), speed: 1.0, resting_point: 20.0 }
  valves = Rig.new([small_valve, large_valve], Tuning { response: 2s })
  var rig = Rig { ..valves, load: 4.5, interval: 500ms }
  while rig.clock < 900s {
    rig.step()
    if rig.clock >= 27s { expect 35.0 <= rig.command(0) <= 65.0 }
  }
}
