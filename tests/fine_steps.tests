// An actuator with fine steps and no rest, as any digital output has, is as good as a smooth one.
import midrange { Actuator, Span, Steps, Tuning }
import random
import ./chains { between, random_chain, random_tuning }
import ./equipment { battery, generator, large_valve, small_valve, smooth }
import ./rig { Rig }

test "fine steps on the battery don't slow its handover" {
  fine = Actuator { ..battery, steps: Steps { size: each(1.0, 0.1, 0.01, 0.001) } }
  pair = Rig.new([fine, smooth(generator)])
  var rig = Rig { ..pair, load: each(90.0, -90.0), interval: each(100ms, 500ms) }
  while rig.clock < 900s {
    rig.step()
    if rig.clock >= 6s { expect rig.reading.abs() <= 1.0 }
    if rig.clock >= 35s { expect rig.command(0).abs() <= 30.0 }
  }
}

test "fine steps on the README's small valve don't slow its handover" {
  fine = Actuator { ..small_valve, steps: Steps { size: each(0.1, 100.0 / 4096.0) } }
  valves = Rig.new([fine, smooth(large_valve)], Tuning { response: 2s })
  var rig = Rig { ..valves, load: 4.5, interval: 500ms }
  while rig.clock < 900s {
    rig.step()
    if rig.clock >= 27s { expect 35.0 <= rig.command(0) <= 65.0 }
  }
}

// Returns a random chain in which some actuators have fine steps, and a twin with no steps. The
// quickest starts at the top of its range, and any load pushes it further that way.
fn fine_and_smooth(seed: Int) -> (Rig, Rig) {
  var rng = random.new(seed)
  var fine = random_chain(edit rng)
  for edit actuator in fine {
    Span { low, high } = actuator.range
    size = (high - low) / F64(1 << rng.between(14, 24))
    actuator.resting_point = low + ((actuator.resting_point - low) / size).round() * size
    actuator.comfort = actuator.comfort.map(band => Span(band.low - size, band.high + size))
    actuator.steps = if rng.chance(0.7) { Steps { size } } else { none }
    actuator.start = none
  }

  fine[0].start = fine[0].range.high
  tuning = random_tuning(edit rng)
  twin = Rig.new(fine.map(actuator => smooth(actuator)), tuning)
  room = twin.chain.output().room
  load = between(edit rng, 0.0, 0.5) * if fine[0].effect > 0.0 { room.up } else { -room.down }
  interval = 100ms * rng.between(1, 10)
  (Rig { ..Rig.new(fine, tuning), load, interval }, Rig { ..twin, load, interval })
}

// How long the quickest takes to reach its band, to a hundredth of its range, or else 10 minutes.
fn time_to_hand_down(take rig: Rig) -> Duration {
  Actuator { range, comfort, resting_point, .. } = rig.actuators[0]
  goal = (comfort?.high else resting_point) + (range.high - range.low) / 100.0
  while rig.command(0) > goal and rig.clock < 10m { rig.step() }
  rig.clock
}

test "a random chain hands effort down about as quickly with fine steps as with none" {
  seed = each(0..500)
  (fine, twin) = fine_and_smooth(seed)

  // In three of these the quickest turns or pauses near its band, and only the twin's gets in. In
  // 258 a middle one gives back a cover, while the quickest still hurries a sluggish measurement.
  allowance = if [232, 241, 258, 281].has(seed) { 25s } else { twin.response * 2 }
  expect time_to_hand_down(fine) <= time_to_hand_down(twin) * 11 / 10 + allowance
}

test "a quick handover doesn't outrun a finely stepped actuator, even one that rests" {
  steps = Steps { size: 0.001, rest_time: each(0s, 50ms, 1s) }
  fine = Actuator { ..battery, speed: 5.0, steps, start: 90.0 }
  var rig = Rig.new([fine, Actuator { ..generator, steps: none, speed: 100.0, handover: 0s }])
  seen = rig.run(3m)
  expect seen.low >= -0.002 and seen.high <= 0.002 and rig.command(0) <= 30.0
}
