// The setpoint is known exactly, so its changes aren't noise.
import midrange { Actuator, Meter, Tuning }
import random
import ./chains { between, random_chain, random_tuning }
import ./equipment { battery, generator, smooth }
import ./meter { Shape }
import ./rig { Rig, tick }

// Holds a setpoint for a while.
fn hold(edit rig: Rig, setpoint: F64, time: Duration) {
  rig.chain.aim_at(setpoint)
  _ = rig.run(time)
}

test "a setpoint that has pulsed leaves no offset" {
  var rig = Rig.new([battery, smooth(generator)])
  peak = each(300.0, -300.0)
  for _ in 0..30 {
    hold(edit rig, peak, 1s)
    hold(edit rig, 0.0, 3s)
  }

  while rig.clock < 900s {
    rig.step()
    if rig.clock >= 124s { expect rig.reading.abs() <= 1.0 }
  }
}

// A chain is proved not to aim off if its meter's error is 0, so that twin says what's right.
test "on clean readings, no run of setpoints or reports makes a random chain aim off" (seed: u32) {
  var rng = random.new(seed)
  by_hand = Actuator { ..battery, effect: 100.0 }
  actuators = random_chain(edit rng) + [by_hand]
  tuning = random_tuning(edit rng)
  load = between(edit rng, -100.0, 100.0)
  var rigs = [Meter {}, Meter { error: 0.0 }].map(meter => {
    Rig { ..Rig.new(actuators, tuning, meter), load }
  })

  // The swings may be well within the quickest's range, or far beyond the whole chain's.
  size = (10.0).pow(between(edit rng, 1.0, 4.0))
  travel = each(0.0, size / by_hand.effect)
  for _ in 0..40 {
    setpoint = if rng.chance(0.5) { 0.0 } else { between(edit rng, -size, size) }
    position = between(edit rng, -travel, travel)
    time = tick * rng.between(1, 60)
    for edit rig in rigs {
      rig.place(actuators.size - 1, position)
      hold(edit rig, setpoint, time)
    }

    expect rigs[0].reading.is_near(rigs[1].reading, 1e-6)
  }
}

test "real noise is still made up for while the setpoint moves" {
  slow_battery = Actuator { ..battery, speed: 5.0 }
  tuning = Tuning { response: 1s, lag: 4s }
  var clean = Rig { ..Rig.new([slow_battery], tuning), load: 40.0 }
  var rig = Rig { ..clean, noise_shape: each(Shape.dips, :spikes), noise: 3.0 }

  // This one is told not to make up for noise.
  var untrimmed = Rig { ..rig, chain: Rig.new([slow_battery], tuning, Meter { error: 0.0 }).chain }
  var shift = 0.0, whole_shift = 0.0
  for count in 0..6000 {
    setpoint = F64((count % 200 - 100).abs()) / 50.0
    hold(edit rig, setpoint, tick)
    hold(edit clean, setpoint, tick)
    hold(edit untrimmed, setpoint, tick)
    if count < 3000 { continue }
    shift += (rig.reading - clean.reading) / 3000.0
    whole_shift += (untrimmed.reading - clean.reading) / 3000.0
  }

  expect shift.abs() < 0.01 and whole_shift.abs() > 0.2
}

test "a setpoint that swings is handed down by its average" {
  (high, low, position) = each((80.0, 20.0, 250.0), (-80.0, -20.0, 150.0))
  var rig = Rig.new([battery, generator])
  while rig.clock < 30m {
    hold(edit rig, high, 1s)
    hold(edit rig, low, 1s)
    if rig.clock >= 10m { expect rig.command(1) == position }
  }
}

test "a smooth generator doesn't chase a setpoint's swings" {
  var rig = Rig.new([battery, smooth(generator)])
  for count in 0..100 {
    rig.chain.aim_at(if count % 2 == 0 { 60.0 } else { -60.0 })
    moves = rig.count_moves(1, 3s)
    if count >= 10 { expect moves == 0 }
  }
}

test "once the setpoint has stopped swinging, a load is handed down as if it never had" {
  var rig = Rig.new([battery, generator]), twin = copy rig
  for _ in 0..20 {
    hold(edit rig, 25.0, 1s)
    hold(edit rig, 0.0, 1s)
  }

  _ = rig.run(5s)
  rig.load = 45.0
  twin.load = 45.0
  expect rig.time_to_move(1, 1m) == twin.time_to_move(1, 1m)
}
