// The one panic in the package is for a target that's NaN. That takes an overflow, so these tests
// look inside a chain at its limits, and check that the working stays a long way from one.

// The product of two numbers of this size is still finite.
const safe_size = 1e150

const forever = Duration.from_ms(Int.max_value())

fn widest_actuator(effect: F64, is_stepped: Bool) -> Actuator {
  Actuator {
    range: Span(-1e30, 1e30),
    speed: 1e30,
    resting_point: 0.0,
    effect,
    steps: if is_stepped { Steps { size: 1e30 / 1024.0 } } else { none },
    handover: 0s,
    start: 1e30,
  }
}

fn expect_safe_working(take chain: Chain, reading: F64, elapsed: Duration) {
  timing = chain.cadence.timing(elapsed, none)
  delivered = delivered_effort(chain.drives, elapsed)
  demand = chain.feedback.demand(chain.setpoint, reading, delivered, timing, none)
  targets = chain.planner.targets(chain.drives, demand, timing)
  working = [
    demand.now,
    safe_effort(chain.drives, demand, chain.feedback.tuning.lag, timing.horizon),
    demand.load.settled.value,
    demand.load.settled.doubt,
    demand.load.present.value,
    demand.load.present.doubt,
    demand.load.noise,
    1.0 / demand.gain,
  ]
  expect working.all(number => number.abs() < safe_size)
  expect targets.all(target => target.abs() < safe_size)
}

test "the working stays far from overflow, with every number at a limit" {
  actuators = List.filled_by(3, _ => widest_actuator(each(1e-30, -1e30), each(false, true)))
  var chain =
    Chain.new(actuators, 1e30, Tuning { response: each(1us, forever), lag: each(0s, forever) })
  gaps = each([1us, 1us, 1us], [forever, forever, forever], [1us, 1us, forever])
  is_switched = each(false, true)
  for i in 0..60 {
    // Each in turn is thrown from one end to the other, and is sometimes given back.
    if is_switched {
      chain.set_manual(i % 2, if i % 4 < 2 { -1e30 } else { 1e30 })
    }

    if is_switched and i % 5 < 2 { chain.set_automatic(i % 2) }

    reading = if i % 2 == 0 { 1e30 } else { -1e30 }
    expect_safe_working(chain, reading, gaps[i % 3])
    _ = chain.update(reading, gaps[i % 3])
  }
}
