// A reported move goes toward a shortfall first, and only what's over is offset.
import midrange { Actuator, Span, Tuning }
import random { Rng }
import ./chains { between, random_actuator, random_sign }
import ./equipment { battery, engine, generator, step_effort }
import ./meter { Shape, Spacing }
import ./rig { Rig, plant, tick }

// It has the generator's steps and its long rest.
fn resting_engine(top: F64) -> Actuator {
  Actuator { ..engine, range: Span(0.0, top), steps: generator.steps }
}

// The generator comes last, in manual. A direction of -1 negates the load and every effect.
fn beside_generator(automatic: [Actuator], lag: Duration, load: F64, direction: F64 = 1.0) -> Rig {
  actuators = (automatic + [generator]).map(actuator => Actuator { ..actuator, effect: direction })
  var rig = plant(actuators, load * direction, lag)
  rig.place(automatic.size, 200.0)
  rig
}

test "an actuator stays flat out if a report makes up only part of a large shortfall" {
  direction = each(1.0, -1.0)
  (quickest, lag, load, time) = each(
    (resting_engine(200.0), 0s, 800.0, 300s),
    (resting_engine(200.0), 2s, 800.0, 300s),
    (battery, 1s, 700.0, 100s),
  )

  var rig = beside_generator([quickest], lag, load, direction)
  _ = rig.run(time)
  rig.place(1, load)
  while rig.clock < 900s {
    rig.step()
    expect rig.command(0) == quickest.range.high
  }

  expect rig.reading.is_near(-100.0 * direction, 1e-6)
}

test "an actuator backs off by just what's over, if a report makes up more than a large shortfall" {
  var rig = beside_generator([resting_engine(200.0)], 0s, 800.0, each(1.0, -1.0))
  _ = rig.run(300s)
  rig.place(1, 950.0)
  while rig.clock < 900s {
    rig.step()
    expect rig.command(0) == 150.0
    if rig.clock >= 306s { expect rig.reading.abs() <= 1.0 }
  }
}

test "a report that helps with a load that hardly shows yet gets no step the wrong way" {
  (lag, load, position) = each((20s, 500.0, 650.0), (60s, 300.0, 450.0))
  var rig = beside_generator([battery, resting_engine(400.0)], lag, load, each(1.0, -1.0))
  while rig.clock < 900s {
    if rig.clock == 5s { rig.place(2, position) }
    rig.step()
    expect rig.command(1) >= 100.0
    if rig.clock >= 30s { expect rig.reading.abs() <= 5.0 }
  }
}

// One to three random actuators at their resting points, and then a huge one that's in manual.
fn random_rig_with_manual(edit rng: Rng) -> Rig {
  var actuators = List<Actuator>()
  for _ in 0..rng.between(1, 3) {
    drawn = random_actuator(edit rng, 200.0, rng.between(4, 40), rng.chance(0.5))
    actuators.push(Actuator { ..drawn, start: none })
  }

  effect = random_sign(edit rng) * between(edit rng, 0.5, 2.0)
  actuators.push(Actuator { range: Span(-1e5, 1e5), speed: 1.0, resting_point: 0.0, effect })
  lag = [0s, tick * rng.below(40), 1s * rng.below(60)][rng.below(3)]
  var rig = Rig.new(actuators, Tuning { response: 1s * rng.between(1, 4), lag })
  if rng.chance(0.5) { rig.spacing = Spacing.all[rng.below(Spacing.all.size)] }
  rig.place(actuators.size - 1, 0.0)
  rig
}

// How much each actuator has been told to add to its resting effort, in the load's direction.
fn efforts_of(rig: Rig) -> List<F64> {
  List.filled_by(rig.actuators.size, i => {
    (rig.command(i) - rig.actuators[i].resting_point) * rig.actuators[i].effect * rig.load.sign()
  })
}

test "no report takes away effort that the load still needs" {
  var rng = random.new(each(0..1000))
  var rig = random_rig_with_manual(edit rng)
  manual = rig.actuators.size - 1
  rig.load = random_sign(edit rng) * (10.0).pow(between(edit rng, 1.0, 4.0))
  _ = rig.run(tick * rng.below([3, 100, 3000][rng.below(3)]))

  // The move leaves the others some of the load, and is made all at once or over a few readings.
  left = min(rig.load.abs(), 400.0) * between(edit rng, 0.01, 1.0)
  position = (rig.load - left.copysign(rig.load)) / rig.actuators[manual].effect
  parts = if rng.chance(0.5) { 1 } else { rng.between(2, 30) }

  // One that's alone keeps what's needed. Uneven readings make it waver, even with no report.
  slack = 0.6 * step_effort(rig.actuators[0])
  least = min(efforts_of(rig)[0], left - slack)
  for count in 1..=1000 {
    if count <= parts { rig.place(manual, position * F64(count) / F64(parts)) }
    rig.step()

    // A sluggish measurement that has gone too far is rightly kicked back.
    if rig.lag > rig.response and rig.reading * rig.load.sign() > 1e-6 { return }

    // In a chain, the quicker ones hand effort down, but the slowest has no cause to go backward.
    efforts = efforts_of(rig)
    expect efforts[manual - 1] >= -1e-6
    if manual == 1 and rig.spacing == :even { expect efforts[0] >= least - 1e-4 }
  }
}

test "an offset goes no further once a load has come that needs the reported effort" {
  var rig = beside_generator([battery, resting_engine(400.0)], each(5s, 20s, 60s), 0.0)
  rig.place(2, 650.0)
  _ = rig.run(tick * each(1, 3, 10))

  // The feedback alone may send the battery further, for the part of the move that has shown.
  lowest = min(rig.command(0), -rig.reading * F64(rig.lag / rig.response))
  rig.load = 500.0
  while rig.clock < 5m {
    rig.step()
    expect rig.command(0) >= lowest and rig.command(1) >= 100.0
  }
}

test "a report is offset as soon as the load that it went toward has gone" {
  var rig = beside_generator([battery], 20s, 50.0)
  rig.step()
  rig.place(1, 250.0)
  _ = rig.run(5s)
  expect rig.command(0).abs() < 0.1

  // Most of the move is still to show, and so hasn't reached the feedback.
  rig.load = 0.0
  _ = rig.run(300ms)
  expect rig.command(0) < -35.0
}

test "a move that a late reading doesn't show yet is still offset at once, beyond any shortfall" {
  (load, position, left) = each((0.0, 215.0, -15.0), (190.0, 305.0, 85.0), (800.0, 800.0, 100.0))
  var rig = Rig { ..beside_generator([battery], each(0s, 500ms, 1s), load), delay: 3 }
  _ = rig.run(2m)
  rig.place(1, position)
  rig.step()

  // The feedback answers the late reading too, by about a tenth of what it fails to show.
  expect left - 1e-6 <= rig.command(0) <= left + (position - 200.0) / 10.0
}

test "under noise, a report still goes toward a shortfall that the readings show" {
  clean = beside_generator([resting_engine(200.0)], each(0s, 500ms, 2s, 20s), each(250.0, 800.0))
  var rig = Rig { ..clean, noise_shape: each(Shape.all), noise: 12.0 }
  _ = rig.run(5m)
  rig.place(1, rig.load + 50.0)
  expect rig.count_moves(0, 5m) == 0 and rig.command(0) == 200.0
}

test "under noise, small reported moves are still offset" {
  clean = beside_generator([battery], each(0s, 500ms, 2s), 0.0)
  var rig = Rig { ..clean, noise_shape: each(Shape.uniform, :normal, :alternating), noise: 1.0 }
  _ = rig.run(1m)

  var twin = copy rig, shift = 0.0
  for _ in 0..400 {
    rig.place(1, rig.positions[1] + 0.2)
    rig.step()
    twin.step()
    shift += (rig.reading - twin.reading) / 400.0
  }

  expect shift <= 0.3
}
