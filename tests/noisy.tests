// Examples of chains with a noisy meter.
import midrange { Actuator, Meter, Span, Tuning }
import random
import ./equipment { battery, large_valve, small_generator, small_valve, smooth }
import ./meter { Shape }
import ./rig { Rig, plant }

const fussy_battery = Actuator { ..battery, comfort: Span(-10.0, 10.0) }

fn noisy_pair(load: F64, noise_shape: Shape, noise: F64, quick: Actuator = battery) -> Rig {
  Rig { ..plant([quick, small_generator], load), noise_shape, noise }
}

fn expect_one_step(edit rig: Rig, position: F64) {
  expect rig.time_to_move(1, 180s) is some(time) and time >= 90s
  expect rig.command(1) == position
  expect rig.count_moves(1, 1h) == 0
}

test "on clean readings, the generator takes over as soon as it has rested" {
  var rig = noisy_pair(40.0, :uniform, 0.0)
  expect rig.time_to_move(1, 180s) == 90s and rig.command(1) == 150.0
  expect rig.count_moves(1, 1h) == 0
  expect rig.command(0).is_near(-10.0, 1e-6)
}

test "alternating noise doesn't keep the generator from taking over" {
  direction = each(1.0, -1.0)
  var rig = noisy_pair(40.0 * direction, :alternating, 12.0)
  expect_one_step(edit rig, 100.0 + 50.0 * direction)
  expect rig.command(0).is_near(-10.0 * direction, 1.0)
}

test "alternating noise doesn't keep the generator from taking over if the meter's error is given" {
  described = Rig.new([battery, small_generator], meter: Meter { error: 12.0 })
  var rig = Rig { ..described, load: 40.0, noise_shape: :alternating, noise: 12.0 }
  expect rig.time_to_move(1, 600s) == 90s and rig.command(1) == 150.0
  expect rig.count_moves(1, 510s) == 0
}

test "random noise doesn't keep the generator from taking over" {
  var rig = noisy_pair(40.0, :normal, 8.0)
  rig.rng = random.new(each(1..=5))
  expect_one_step(edit rig, 150.0)
}

test "noise doesn't keep the generator from stepping back once the load has fallen" {
  var rig = noisy_pair(40.0, each(Shape.all), 8.0)
  _ = rig.run(5m)
  expect rig.command(1) == 150.0

  // On clean readings this takes 45s.
  rig.load = 15.0
  expect rig.time_to_move(1, 90s) is not none and rig.command(1) == 100.0
}

test "a step for a passing load is undone, though noise hid how large that load was" {
  eager = Actuator { ..small_generator, handover: 0s }
  var rig = Rig { ..Rig.new([fussy_battery, eager]), load: 15.0, noise_shape: :normal, noise: 8.0 }
  rig.rng = random.new(each(1..=5))
  expect rig.count_moves(1, 2m) == 0
  rig.load = 40.0
  expect rig.time_to_move(1, 20s) is not none
  rig.load = 15.0
  expect rig.time_to_move(1, 2m) is not none and rig.command(1) == 100.0
}

test "noise doesn't move the generator while the battery is comfortable" {
  var rig = noisy_pair(20.0, :alternating, 12.0)
  for _ in 0..36_000 {
    rig.step()
    expect rig.command(0).abs() <= 30.0 and rig.command(1) == 100.0
  }
}

test "brief loads don't add up under noise, even if the battery is never comfortable" {
  (quick, base_load) = each((battery, 0.0), (fussy_battery, 25.0))
  var rig = noisy_pair(0.0, :alternating, 12.0, quick)
  for _ in 0..60 {
    rig.load = 40.0
    expect rig.count_moves(1, 5s) == 0
    rig.load = base_load
    expect rig.count_moves(1, 55s) == 0
  }
}

test "noise doesn't rattle the generator under a load halfway between two steps" {
  var rig = noisy_pair(25.0, :normal, 8.0, fussy_battery)
  rig.rng = random.new(each(1..=5))
  expect rig.count_moves(1, 1h) <= 1
}

test "noise doesn't rattle a generator that takes over at once" {
  eager = Actuator { ..small_generator, handover: 0s }
  var rig = Rig { ..Rig.new([fussy_battery, eager]), load: 25.0, noise_shape: :normal, noise: 12.0 }
  rig.rng = random.new(each(1..=5))
  expect rig.count_moves(1, 1h) <= 1
}

test "noise doesn't send a smooth generator back and forth, even if the battery has no band" {
  pair = Rig.new([Actuator { ..battery, comfort: none }, smooth(small_generator)])
  var rig = Rig { ..pair, load: 40.0, noise_shape: :normal, noise: 8.0 }
  _ = rig.run(10m)
  for _ in 0..6000 {
    before = rig.command(1)
    rig.step()
    expect rig.command(1) >= before and rig.command(1).is_near(140.0, 2.0)
  }
}

test "noise doesn't keep the README's large valve from taking over" {
  valves = Rig.new([small_valve, large_valve], Tuning { response: 2s })
  var rig = Rig {
    ..valves,
    idle_effort: 0.0,
    interval: 500ms,
    noise_shape: :alternating,
    noise: 0.6,
  }

  rig.chain.aim_at(27.0)
  _ = rig.run(47s)
  for _ in 0..1h / 500ms {
    expect rig.command(1) == 22.0
    rig.step()
  }

  expect rig.command(0).is_near(50.0, 1.0)
}

fn lone_battery(speed: F64, lag: Duration, noise_shape: Shape) -> Rig {
  rig = Rig.new([Actuator { ..battery, speed }], Tuning { response: 1s, lag })
  Rig { ..rig, noise_shape, noise: 3.0 }
}

test "noise that's too quick for the battery doesn't shift the measurement" {
  var rig = lone_battery(5.0, 4s, each(Shape.alternating, :dips, :spikes))
  rig.load = each(40.0, -40.0)
  _ = rig.run(5m)
  expect rig.mean_reading(600).abs() < 0.01
}

test "noise doesn't shift the measurement when the battery is near the end of its range" {
  var rig = lone_battery(1000.0, 4s, :alternating)
  rig.load = each(98.0, -98.0)
  _ = rig.run(5m)
  expect rig.mean_reading(600).abs() < 0.01
}

test "under noise, a slow battery doesn't overshoot a change of load or the end of an overload" {
  var rig = lone_battery(5.0, 0s, :alternating)
  _ = rig.run(1m)
  rig.load = 40.0
  expect rig.run(2m).high < 0.3
  rig.load = each(103.0, 500.0)
  _ = rig.run(10m)
  rig.load = 0.0
  expect rig.run(2m).low > -0.3
}
