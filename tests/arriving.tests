// A slow actuator's step is on its way, and the ones before it have to hold the load meanwhile.
import midrange { Actuator, Span, Steps }
import random { Rng }
import ./chains { between, random_sign }
import ./equipment { battery, engine, patient, slow_generator, stepped_engine }
import ./rig { Rig, plant }
import ./turns { Turns }

const brisk_generator = Actuator { ..slow_generator, speed: 2.0 }

// Runs until the clock shows 30 minutes, and returns the generator's moves. From `held_from` on,
// the measurement has to be within `error` of its setpoint. The generator never turns back, and
// without noise the others end in their bands.
fn expect_held(edit rig: Rig, held_from: Duration, error: F64 = 1.0) -> List<F64> {
  var moves = List<F64>()
  while rig.clock < 30m {
    before = rig.command(2)
    rig.step()
    expect rig.command(2) >= before
    if rig.command(2) != before { moves.push(rig.command(2)) }
    if rig.clock >= held_from { expect rig.reading.abs() <= error }
  }

  if rig.noise == 0.0 {
    expect rig.command(0).abs() <= 30.0 and 50.0 <= rig.command(1) <= 150.0
  }

  moves
}

test "the engine covers for the generator's step, which gets no extra one" {
  var rig = plant([battery, engine, slow_generator], 300.0), twin = copy rig
  expect expect_held(edit rig, 25s) == [500.0]
  expect twin.run(25s).high <= 1.0
}

test "the engine covers in the same way with every effect and the load reversed" {
  var rig = plant([battery, engine, slow_generator], 300.0)
  reversed = rig.actuators.map(actuator => Actuator { ..actuator, effect: -1.0 })
  var twin = plant(reversed, -300.0)
  while rig.clock < 30m {
    rig.step()
    twin.step()
    expect rig.chain.output().commands == twin.chain.output().commands
  }
}

test "the engine covers as far as its range goes" {
  var rig = plant([battery, engine, slow_generator], 450.0)
  _ = rig.run(40s)
  expect rig.command(1) == 400.0
  _ = expect_held(edit rig, 115s)
}

test "the engine covers for a load that rises while the step is on its way" {
  var rig = plant([battery, engine, slow_generator], 200.0)
  _ = rig.run(100s)
  rig.load = 350.0
  _ = expect_held(edit rig, 130s)
}

test "the engine covers under noise, and then stops" {
  var rig = Rig {
    ..plant([battery, engine, slow_generator], 300.0),
    noise: 12.0,
    noise_shape: :alternating,
  }

  var twin = copy rig
  _ = expect_held(edit rig, 60s, error: 12.0)
  _ = twin.run(20m)
  expect twin.command(1) == rig.command(1) and twin.command(2) == rig.command(2)
  expect twin.count_moves(each(1, 2), 10m) == 0
}

test "the engine only covers once the overload has lasted ten response times" {
  spared = Actuator { ..each(engine, stepped_engine), handover: 1000h }
  var rig = plant([battery, spared, slow_generator], 300.0)
  _ = rig.run(100s)
  before = rig.command(1)
  rig.load = 350.0
  _ = rig.run(10s)
  expect rig.command(1) <= before + 0.01
  _ = rig.run(10s)
  expect rig.command(1) >= before + 39.0 and rig.reading.abs() <= 1.0
}

// Returns how many times the engine turns back in half an hour.
fn engine_turns(take rig: Rig) -> Int {
  var turns = Turns.new(rig.commands(), least_move: 0.0)
  while rig.clock < 30m {
    rig.step()
    turns.see(rig.commands())
  }

  turns.counts[1]
}

test "the engine gives its cover back in one go, and keeps what it would be asked for again" {
  expect engine_turns(plant([battery, patient(engine), brisk_generator], 415.0)) == 1
  expect engine_turns(Rig { ..plant([battery, engine, slow_generator], 600.0), noise: 12.0 }) <= 3
}

test "a dip in the load isn't taken for the step arriving" {
  spared = Actuator { ..engine, handover: 1000h }
  var rig = plant([battery, spared, slow_generator], 300.0)
  _ = rig.run(1m)
  rig.load = 200.0
  _ = rig.run(8s)
  rig.load = 300.0
  _ = rig.run(6s)
  expect rig.reading.abs() <= 1.0
}

// The engine starts far outside its band, so the generator steps before the overload has lasted.
test "a stepped engine only covers with steps that it can give back in time" {
  (speed, rest_time, covered) = each((10.0, 20s, 150.0), (10.0, 90s, 100.0), (1.25, 20s, 0.0))
  steps = Steps { size: 50.0, rest_time, still_for: 1h }
  strained = Actuator {
    ..engine,
    range: Span(0.0, 800.0),
    speed,
    steps,
    start: 500.0,
    handover: 1000h,
  }

  var rig = plant([battery, strained, brisk_generator], 240.0)
  _ = rig.run(11s)
  expect rig.command(1) == 500.0 + covered and rig.command(2) == 800.0
  expect rig.run(5m).high <= 1.0
}

test "a step that's only taken as cover is given back, so the generator isn't asked for another" {
  coarse = Actuator {
    ..engine,
    steps: Steps { size: 100.0, rest_time: 20s, still_for: 1h },
    handover: 600s,
  }

  steps = Steps { size: 200.0, rest_time: 10s, still_for: 1h }
  var rig = plant([battery, coarse, Actuator { ..slow_generator, steps }], 173.0)
  _ = rig.run(139s)
  rig.load = 347.0
  _ = rig.run(25s)
  expect rig.command(1) > 200.0 and rig.reading.abs() <= 1.0
  _ = rig.run(1h)
  expect rig.command(1) == 200.0 and rig.command(2) == 400.0
}

test "a stepped engine doesn't back off for a step that has hardly begun" {
  var rig = plant([battery, stepped_engine, slow_generator], 300.0)
  expect expect_held(edit rig, 25s) == [500.0]
}

test "a stepped engine with a long handover gives way before the battery runs out of room" {
  var rig = plant([battery, patient(stepped_engine), brisk_generator], 380.0)

  _ = expect_held(edit rig, 40s)
}

test "an engine that's slower than the step starts to give way in time" {
  slow = Actuator { ..each(engine, stepped_engine), speed: 1.5, start: 400.0, handover: 600s }
  var rig = plant([battery, slow, brisk_generator], 60.0)
  expect rig.run(4m).high <= 1.0 and rig.positions[2] == 500.0
}

test "a slow stepped engine doesn't back off while the battery is still flat out" {
  slow = Actuator { ..stepped_engine, speed: 1.5, start: 400.0, handover: 600s }
  var rig = plant([battery, slow, brisk_generator], each(150.0, 200.0))
  while rig.command(1) == 400.0 { rig.step() }
  expect rig.reading >= -1.0
}

test "an engine that gives way leaves room for a further step that comes during its rest" {
  fine = Actuator {
    ..engine,
    steps: Steps { size: 10.0, rest_time: 20s, still_for: 1h },
    handover: 600s,
  }

  eager = Actuator { ..slow_generator, speed: 2.0, steps: Steps { size: 50.0, still_for: 1h } }
  var rig = plant([battery, fine, eager], 500.0)
  expect rig.run(30m).high <= 1.0
}

test "a step that comes during an engine's rest shows, but only until the engine can move" {
  long_rest = Steps { size: 50.0, rest_time: 2m, still_for: 1h }
  resting = Actuator { ..engine, steps: long_rest, handover: 600s }
  var rig = plant([battery, resting, Actuator { ..slow_generator, speed: 5.0 }], 380.0)
  expect rig.time_to_move(1, 1m) is not none
  expect rig.time_to_move(1, 5m) == 30s + 2m and rig.reading > 100.0
  _ = rig.run(20s)
  expect rig.reading.abs() <= 1.0
}

test "a wild reading or a brief drop in the load doesn't make an engine give way" {
  spared = Actuator { ..each(engine, stepped_engine), start: 400.0, handover: 1000h }
  var rig = plant([battery, spared, slow_generator], 60.0)
  _ = rig.run(30s)
  rig.misread(32767.0)
  _ = rig.run(20s)
  rig.load = -200.0
  _ = rig.run(5s)

  // A smooth one does offset the part of the step that arrives while the battery is at its limit.
  expect rig.command(1) >= 400.0 - 5.0 * slow_generator.speed and rig.command(2) == 500.0
}

test "an engine gives way at once to the part of a step that came during an outage" {
  spared = Actuator { ..each(engine, stepped_engine), start: 400.0, handover: 1000h }
  var rig = plant([battery, spared, slow_generator], 60.0)
  _ = rig.run(1m)
  rig.lose_meter(330s)
  expect rig.reading > 30.0
  _ = rig.run(8s)
  expect rig.run(10m).high <= 1.0
}

test "a load that's no overload is handed down the chain at the usual pace" {
  var rig = plant([battery, engine, slow_generator], 90.0), twin = copy rig
  expect expect_held(edit rig, 5s) == [300.0]
  expect twin.time_to_move(2, 1m) == 25.5s
  while twin.clock < 30m {
    expect twin.command(1) <= 161.0
    twin.step()
  }
}

// Returns the same actuator in a random unit, which may run the other way.
fn in_random_unit(actuator: Actuator, edit rng: Rng) -> Actuator {
  effect = between(edit rng, 0.1, 10.0) * random_sign(edit rng)
  Actuator {
    ..actuator,
    range: divided(actuator.range, effect),
    speed: actuator.speed / effect.abs(),
    resting_point: actuator.resting_point / effect,
    comfort: actuator.comfort.map(band => divided(band, effect)),
    effect,
    steps: actuator.steps.map(steps => Steps { ..steps, size: steps.size / effect.abs() }),
  }
}

fn divided(span: Span, by: F64) -> Span {
  Span(min(span.low / by, span.high / by), max(span.low / by, span.high / by))
}

// It's quick enough to keep up with any of the generators below, and its steps fit the battery.
fn random_engine(edit rng: Rng, speed: F64, is_stepped: Bool) -> Actuator {
  size = between(edit rng, 20.0, 60.0)
  steps = Steps { size, rest_time: 1s * rng.below(20), still_for: 1h }
  Actuator {
    range: Span(-F64(rng.between(3, 7)) * size, F64(rng.between(3, 7)) * size),
    speed,
    resting_point: 0.0,
    comfort: Span(-1.1 * size, 1.1 * size),
    steps: if is_stepped { steps } else { none },
  }
}

// The battery, some engines with this handover, and a slow generator. The load goes either way,
// and is too much for the battery alone. Each engine is slower than the last, and only one has
// steps, since one that's resting couldn't keep up with another's.
fn random_station(edit rng: Rng, engines: Int, handover: Duration?) -> Rig {
  var actuators: List<Actuator> = [battery]
  var speed = between(edit rng, 16.0, 20.0)
  stepped = rng.below(engines + 1)
  for i in 0..engines {
    actuators.push(Actuator { ..random_engine(edit rng, speed, i == stepped), handover })
    speed /= 1.6
  }

  size = between(edit rng, 50.0, 150.0)
  actuators.push(Actuator {
    range: Span(-30.0 * size, 30.0 * size),
    speed: between(edit rng, 0.3, 1.0),
    resting_point: 0.0,
    steps: Steps { size, rest_time: 1s * rng.below(120), still_for: 1h },
  })

  reach = 150.0 + 250.0 * F64(engines)
  load = between(edit rng, 120.0, reach) * random_sign(edit rng)
  Rig { ..Rig.new(actuators.map(actuator => in_random_unit(actuator, edit rng))), load }
}

// Waits for the load to be met, and then returns how far short of it and beyond it the chain goes.
fn errors_once_held(take rig: Rig) -> Span {
  rig.step()
  while rig.reading.abs() > 0.5 {
    expect rig.clock < 1h
    rig.step()
  }

  seen = rig.run(20m)
  if rig.load > 0.0 { seen } else { Span(-seen.high, -seen.low) }
}

test "a random plant that has met its load never falls short of it again" (seed: u32) {
  var rng = random.new(seed)
  engines = rng.between(1, 3)
  expect errors_once_held(random_station(edit rng, engines, none)).low >= -1.0
}

test "whatever the handover, no step takes a random plant beyond its load" (seed: u32) {
  var rng = random.new(seed)
  engines = rng.between(1, 3)

  // With a short handover, a second engine can take over more than a resting first one can give up.
  handover = 1s * 10.pow(rng.between(if engines == 1 { 0 } else { 2 }, 6))
  expect errors_once_held(random_station(edit rng, engines, handover)).high <= 1.0
}

// Whether an actuator has been sent as far as it can go toward the load.
fn is_flat_out(rig: Rig, index: Int) -> Bool {
  room = rig.chain.output().commands[index].room
  (if rig.load * rig.actuators[index].effect > 0.0 { room.up } else { room.down }) < 1e-6
}

fn expect_no_needless_shortfall(seed: u32) {
  var rng = random.new(seed)
  engines = rng.between(1, 3)
  handover = 1s * 10.pow(rng.between(1, 6))
  var rig = random_station(edit rng, engines, handover)

  // This is enough for each engine to wait out the overload, finish a rest and cross its range.
  _ = rig.run(2m)
  while rig.clock < 10m {
    rig.step()
    shortfall = -rig.reading * rig.load.sign()
    if shortfall > 1.0 { expect engines.all_below(i => is_flat_out(rig, i + 1)) }

    // The battery eases off when the step will close the gap in a response time and a reading.
    if shortfall > 1.1 { expect is_flat_out(rig, 0) }
  }
}

test "a random plant is only short of a lasting load if its engines have no more to give" (
  seed: u32,
) {
  expect_no_needless_shortfall(seed)
}

test "the engines stay flat out while the battery eases off" { expect_no_needless_shortfall(51456) }

// The second engine's steps are wider than the battery's range, so the first has to help.
test "a chain of four holds its load while two steps are on their way" {
  wide = Actuator {
    range: Span(0.0, 1000.0),
    speed: 2.0,
    resting_point: 250.0,
    comfort: Span(100.0, 400.0),
    steps: Steps { size: 250.0, rest_time: 30s, still_for: 1h },
    handover: 600s,
  }

  quick = patient(each(engine, stepped_engine))
  rig = plant([battery, quick, wide, slow_generator], each(500.0, 700.0, 900.0))
  errors = errors_once_held(rig)
  expect errors.low >= -1.0 and errors.high <= 1.0
}

// One of its engines has been in manual from the start, and has just been given back.
fn station_with_engine_back(edit rng: Rng, engines: Int, handover: Duration?) -> Rig {
  var rig = random_station(edit rng, engines, handover)
  out = rng.between(1, engines)
  rig.place(out, rig.positions[out])
  _ = rig.run(1s * rng.below(200))
  rig.chain.set_automatic(out)
  rig
}

test "an engine that's given back while a step is on its way keeps the load held" (seed: u32) {
  var rng = random.new(seed)
  engines = rng.between(1, 3)
  expect errors_once_held(station_with_engine_back(edit rng, engines, none)).low >= -1.0
}

test "whatever its handover, an engine that's given back gives way to a step in time" (seed: u32) {
  var rng = random.new(seed)
  engines = rng.between(1, 3)
  handover = 1s * 10.pow(rng.between(if engines == 1 { 0 } else { 2 }, 6))
  expect errors_once_held(station_with_engine_back(edit rng, engines, handover)).high <= 1.0
}
