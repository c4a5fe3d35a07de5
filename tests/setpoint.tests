// The setpoint is known exactly, so its changes aren't noise.
import midrange { Actuator, Meter, Tuning }
import random
import ./chains { between, random_chain }
import ./manual { generator }
import ./rig { Rig, battery, tick }

// Holds a setpoint for a while.
fn hold(edit rig: Rig, setpoint: F64, time: Duration) {
  rig.chain.aim_at(setpoint)
  _ = rig.run(time)
}

test "a setpoint that has pulsed leaves no offset" {
  var rig = Rig.new([battery, Actuator { ..generator, steps: none }])
  peak = each(300.0, -300.0)
  for _ in 0..30 {
    hold(edit rig, peak, 1s)
    hold(edit rig, 0.0, 3s)
  }

  while rig.clock < 900s {
    rig.step()
    if rig.clock >= 124s { expect rig.reading.abs() <= 1.0 }
  }
}

// A chain is proved not to aim off if its meter's error is 0, so that twin says what's right.
test "on clean readings, no run of setpoints or reports makes a random chain aim off" (seed: u32) {
  var rng = random.new(seed)
  by_hand = Actuator { ..battery, effect: 100.0 }
  actuators = random_chain(edit rng) + [by_hand]
  tuning = Tuning { response: 1s * rng.between(1, 4), lag: 2s * rng.below(5) }
  load = between(edit rng, -100.0, 100.0)
  var rigs = [Meter {}, Meter { error: 0.0 }].map(meter => {
    Rig { ..Rig.new(actuators, tuning, meter), load }
  })

  // The swings may be well within the quickest's range, or far beyond the whole chain's.
  size = (10.0).pow(between(edit rng, 1.0, 4.0))
  travel = each(0.0, size / by_hand.effect)
  for _ in 0..40 {
    setpoint = if rng.chance(0.5) { 0.0 } else { between(edit rng, -size, size) }
    position = between(edit rng, -travel, travel)
    time = tick * rng.between(1, 60)
    for edit rig in rigs {
      rig.place(actuators.size - 1, position)
      hold(edit rig, setpoint, time)
    }

    expect rigs[0].reading.is_near(rigs[1].reading, 1e-6)
  }
}
