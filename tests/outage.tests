// The meter stops for a while, and then its readings come as often as before.
import midrange { Actuator, Meter, Span, Steps, Tuning }
import random { Rng }
import ./chains { between, random_actuator, random_chain, random_smooth_chain, random_tuning }
import ./equipment { battery, small_generator, smooth }
import ./meter { Spacing }
import ./rig { Rig, tick }

const strained_battery = Actuator { ..battery, start: 90.0 }

test "a handover that's due after an outage doesn't show in the measurement" {
  slow = each(small_generator, smooth(small_generator))
  var rig = Rig.new([strained_battery, slow])
  _ = rig.run(1s)
  rig.lose_meter(2m)
  seen = rig.run(5m)
  expect seen.low > -1e-9 and seen.high < 1e-9
  expect rig.command(0) <= 30.0
}

// The chain can't know yet how often readings will come.
test "if the first reading is late, no more than a response time's handover shows" {
  var rig = Rig.new([strained_battery, smooth(small_generator)])
  rig.lose_meter(2m)
  expect rig.run(5m).low > -small_generator.speed * rig.response.float_seconds()
}

test "a step that went on through an outage is made up for just once" {
  var rig = Rig.new([strained_battery, small_generator])
  expect rig.time_to_move(1, 5m) is not none
  rig.lose_meter(20s)
  expect rig.reading.is_near(40.0, 0.5)
  expect rig.run(5m).low > -1e-6
}

test "a load that came during an outage is met without overshoot" {
  var rig = Rig.new([Actuator { ..battery, speed: 5.0 }])
  _ = rig.run(1s)
  rig.load = 40.0
  rig.lose_meter(1m)
  expect rig.run(1m).high < 1e-9 and rig.reading.is_near(0.0, 1e-6)
}

test "outages with one reading between them don't show, if the longest normal gap is given" {
  slow = each(small_generator, smooth(small_generator))
  var rig = Rig { ..Rig.new([battery, slow], meter: Meter { longest_gap: 100ms }), load: 90.0 }
  _ = rig.run(8s)
  for _ in 0..each(2, 5) {
    rig.lose_meter(2m)
    expect rig.reading.abs() <= 0.1
  }

  seen = rig.run(10m)
  expect seen.low >= -0.1 and seen.high <= 0.1
  expect if slow.steps is none {
    rig.command(1).is_near(160.0, 0.5)
  } else {
    rig.command(1) == 200.0
  }
}

test "an outage still counts in full toward a rest, and for how far a step has got" {
  var rig = Rig.new([strained_battery, small_generator], meter: Meter { longest_gap: tick })
  _ = rig.run(30s)
  rig.lose_meter(50s)
  expect rig.time_to_move(1, 1m) == 10s
  for _ in 0..2 { rig.lose_meter(10s) }
  expect rig.run(5m).low > -1e-6
}

// Returns the lowest and highest readings through several outages, from a few readings long to an
// hour.
fn run_with_outages(edit rig: Rig, edit rng: Rng) -> Span {
  var seen = rig.run(rig.interval * rng.between(1, 200))
  for _ in 0..4 {
    rig.lose_meter(rig.interval * rng.between(3, 36) * 10.pow(rng.below(4)))
    after = rig.run(rig.response * rng.between(12, 30))
    seen = Span(min(seen.low, after.low), max(seen.high, after.high))
  }

  seen
}

test "no outage makes handovers along a random smooth chain show in the measurement" (seed: u32) {
  var rng = random.new(seed)
  actuators = random_smooth_chain(edit rng)
  var rig = Rig.new(actuators, random_tuning(edit rng))
  seen = run_with_outages(edit rig, edit rng)

  // Rounding adds up while the quickest is at the end of its range, and can pass 1e-9.
  expect seen.low > -1e-7 and seen.high < 1e-7
}

// Nothing can offset the part of a step that comes in an outage, so the measurement may be high.
test "no outage makes a random step up leave the measurement low" (seed: u32) {
  var rng = random.new(seed)
  slow = Actuator {
    ..small_generator,
    resting_point: 0.0,
    speed: between(edit rng, 0.1, 10.0),
    steps: Steps { size: 400.0 / F64(rng.between(8, 80)), rest_time: 1s * rng.below(20) },
    handover: 1s * rng.below(30),
  }

  var rig = Rig.new([strained_battery, slow])
  expect run_with_outages(edit rig, edit rng).low > -1e-9
}

test "however it's read, a random actuator doesn't overshoot a load" (seed: u32) {
  var rng = random.new(seed)
  lone = Rig.new([random_actuator(edit rng, 100.0, 10, false)])
  load = between(edit rng, 0.0, lone.chain.output().room.up)
  var rig = Rig { ..lone, load, spacing: each(Spacing.all) }
  expect run_with_outages(edit rig, edit rng).high < 1e-9
}

// Outages of any length, with no more than a few readings between them.
fn run_with_failing_link(edit rig: Rig, edit rng: Rng) -> Span {
  var seen = Span(0.0, 0.0)
  for _ in 0..4 {
    for _ in 0..rng.between(2, 8) {
      _ = rig.run(rig.interval * rng.below(3))
      rig.lose_meter(rig.interval * rng.between(2, 36) * 10.pow(rng.below(4)))
      seen = Span(min(seen.low, rig.reading), max(seen.high, rig.reading))
    }

    after = rig.run(rig.interval * rng.between(1, 200))
    seen = Span(min(seen.low, after.low), max(seen.high, after.high))
  }

  seen
}

test "given the gap, no run of outages makes a random smooth chain's handovers show" (seed: u32) {
  var rng = random.new(seed)
  actuators = random_smooth_chain(edit rng)
  tuning = random_tuning(edit rng)
  var rig = Rig.new(actuators, tuning, Meter { longest_gap: tick })
  seen = run_with_failing_link(edit rig, edit rng)
  expect seen.low > -1e-7 and seen.high < 1e-7
}

test "however it's read, stating a gap that's never passed changes nothing" (seed: u32) {
  var rng = random.new(seed)
  actuators = random_chain(edit rng)
  load = between(edit rng, -100.0, 100.0)
  spacing = each(Spacing.all)
  var rig = Rig { ..Rig.new(actuators, meter: Meter { longest_gap: tick * 20 }), load, spacing }
  var twin = Rig { ..Rig.new(actuators), load, spacing }
  for _ in 0..600 {
    rig.step()
    twin.step()
    expect rig.chain.output() == twin.chain.output()
  }
}

// A kick that was sized for the stated gap would be held through the next outage.
test "a run of outages doesn't make a sluggish measurement swing" {
  tuning = Tuning { response: 1s, lag: 6s }
  var rig = Rig { ..Rig.new([battery], tuning, Meter { longest_gap: tick }), load: 1.0 }
  for _ in 0..20 {
    rig.lose_meter(2m)
    expect rig.reading.abs() <= 1.0
  }
}
