// With a lag, the readings go on showing an overload after it has ended.
import midrange { Actuator, Tuning }
import random { Rng }
import ./chains { between, random_sign }
import ./equipment { battery, generator, patient, step_effort, unhurried }
import ./meter { Shape }
import ./pairs { effort_taken, overloaded_pair }
import ./rig { Rig, plant, tick }

const patient_pair: List<Actuator> = [battery, patient(generator)]

test "a brief overload gets no step, whatever the lag" {
  (load, time) = each((1000.0, 8s), (700.0, 9s))
  var rig = plant(patient_pair, load * each(1.0, -1.0), lag: each(0s, 2s, 5s, 20s))
  expect rig.count_moves(1, time) == 0
  rig.load = 0.0
  expect rig.count_moves(1, 900s - time) == 0
}

test "a lasting overload is hurried once the readings have shown it for ten response times" {
  (lag, latest, settled) = each((2s, 13s, 125s), (5s, 13s, 125s), (20s, 20s, 285s))
  var rig = plant(patient_pair, 300.0, lag)
  expect rig.time_to_move(1, latest) is some(time) and time >= 10s and rig.command(1) > 200.0
  while rig.clock < 900s {
    rig.step()
    expect rig.reading <= 1.0
    if rig.clock >= settled { expect rig.reading >= -1.0 }
  }
}

// The battery beside a random actuator that only an overload moves, with a lag of up to a minute.
fn lagged_pair(edit rng: Rng) -> Rig {
  drawn = overloaded_pair(edit rng, rng.chance(0.5)).0
  var actuators = copy drawn.actuators
  actuators[0].effect = random_sign(edit rng)
  lag = if rng.chance(0.5) { tick * rng.below(50) } else { 1s * rng.below(60) }
  Rig { ..Rig.new(actuators, Tuning { response: drawn.response, lag }), load: drawn.load }
}

// From just beyond the battery to far beyond the whole chain.
fn random_overload(edit rng: Rng) -> F64 { (10.0).pow(between(edit rng, 2.0, 5.0)) }

test "no lone overload that's briefer than ten response times is hurried" (seed: u32) {
  var rng = random.new(seed)
  var rig = Rig { ..lagged_pair(edit rng), load: between(edit rng, -100.0, 100.0) }
  _ = rig.run(1s * rng.below(30))
  rig.load = random_sign(edit rng) * random_overload(edit rng)
  _ = rig.run(rig.response * 10 - each(tick, tick * rng.between(1, 99)))
  rig.load = between(edit rng, -100.0, 100.0)
  while rig.clock < 5m {
    rig.step()
    expect effort_taken(rig).abs() < 1e-5
  }
}

test "a lasting overload is hurried, by no more than is left of it" (seed: u32) {
  var rng = random.new(seed)
  var rig = lagged_pair(edit rng)
  lasting = rig.load
  rig.load = random_overload(edit rng).copysign(lasting)
  _ = rig.run(rig.response * rng.between(0, 10))
  rig.load = lasting

  missing = lasting.abs() - 100.0
  step = step_effort(rig.actuators[1])
  while rig.clock < 3m + rig.lag * 15 {
    rig.step()
    expect effort_taken(rig).abs() < missing + step + 1e-3
  }

  expect effort_taken(rig) * lasting.sign() > missing - 1e-3
}

// The largest load is so far beyond the chain's reach that the averages don't see the noise.
test "with a lag, noise doesn't break a lasting overload" {
  slow = unhurried(generator)
  clean = Rig.new([battery, slow], Tuning { response: 1s, lag: each(2s, 20s) })
  var twin = Rig { ..clean, load: each(200.0, 700.0, 50_000.0) }
  var rig = Rig { ..twin, noise_shape: each(Shape.all), noise: each(0.1, 12.0) }
  time = twin.time_to_move(1, 1m) else panic("the overload lasts")
  expect rig.time_to_move(1, time + 6s) is not none
}

test "with a lag, a lone spike that doesn't hide an overload changes nothing but by a reading" {
  var rig = plant(patient_pair, 300.0, lag: 5s), twin = copy rig
  time = twin.time_to_move(1, 1m) else panic("the overload lasts")
  _ = rig.run(time - tick * each(1, 2, 3, 50))
  rig.misread(each(-10.0, -3.0, 3.0, 10.0))
  _ = rig.run(time + tick - rig.clock)
  expect rig.command(1) == twin.command(1)
}

test "a lasting overload is hurried despite a wrong lag and late readings" {
  var rig = Rig { ..plant(patient_pair, 300.0, lag: 5s), lag: each(2.5s, 7.5s), delay: each(0, 5) }
  expect rig.time_to_move(1, 15s) is not none
}
