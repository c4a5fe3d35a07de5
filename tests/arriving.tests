// A slow actuator's step is on its way, and the ones before it have to hold the load meanwhile.
import midrange { Actuator, Span, Steps }
import ./rig { Rig, battery }

const engine = Actuator {
  range: Span(0.0, 400.0),
  speed: 10.0,
  resting_point: 100.0,
  comfort: Span(50.0, 150.0),
}

const stepped_engine = Actuator {
  ..engine,
  steps: Steps { size: 50.0, rest_time: 20s, still_for: 1000s },
}

const generator = Actuator {
  range: Span(0.0, 1000.0),
  speed: 0.5,
  resting_point: 200.0,
  steps: Steps { size: 100.0, rest_time: 120s, still_for: 1000s },
}

fn plant(middle: Actuator, load: F64, slowest: Actuator = generator) -> Rig {
  Rig { ..Rig.new([battery, middle, slowest]), load }
}

// Runs until the clock shows 30 minutes, and returns the generator's moves. From `held_from` on,
// the measurement has to be within `error` of its setpoint. The generator never turns back, and
// without noise the others end in their bands.
fn expect_held(edit rig: Rig, held_from: Duration, error: F64 = 1.0) -> List<F64> {
  var moves = List<F64>()
  while rig.clock < 30m {
    before = rig.command(2)
    rig.step()
    expect rig.command(2) >= before
    if rig.command(2) != before { moves.push(rig.command(2)) }
    if rig.clock >= held_from { expect rig.reading.abs() <= error }
  }

  if rig.noise == 0.0 {
    expect rig.command(0).abs() <= 30.0 and 50.0 <= rig.command(1) <= 150.0
  }

  moves
}

test "a stepped engine doesn't back off for a step that has hardly begun" {
  var rig = plant(stepped_engine, 300.0)
  expect expect_held(edit rig, 25s) == [500.0]
}

test "a load that's no overload is handed down the chain at the usual pace" {
  var rig = plant(engine, 90.0), twin = copy rig
  expect expect_held(edit rig, 5s) == [300.0]
  expect twin.time_to_move(2, 1m) == 25.5s
  while twin.clock < 30m {
    expect twin.command(1) <= 161.0
    twin.step()
  }
}
