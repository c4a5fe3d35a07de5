// Random chains with every shape of noise. A twin with a clean meter says what each should do.
import midrange { Actuator, Span, Steps, Tuning }
import random { Rng }
import ./chains { between, random_sign }
import ./meter { Shape, Spacing }
import ./rig { Rig, tick }

// One to three smooth actuators, and then a stepped one. They all rest at 0.
fn chain_ending_in_steps(edit rng: Rng) -> List<Actuator> {
  var actuators = List<Actuator>()
  for _ in 0..rng.between(1, 3) {
    actuators.push(Actuator {
      range: Span(-100.0, 100.0),
      speed: 200.0,
      resting_point: 0.0,
      comfort: Span(-between(edit rng, 2.0, 30.0), between(edit rng, 2.0, 30.0)),
      effect: random_sign(edit rng),
    })
  }

  actuators.push(Actuator {
    range: Span(-400.0, 400.0),
    speed: 2.0,
    resting_point: 0.0,
    effect: random_sign(edit rng),
    steps: Steps { size: 400.0 / F64(rng.between(5, 20)), rest_time: 1s * rng.below(90) },
    handover: 1s * rng.below(60),
  })

  actuators
}

// Whether an actuator's commands are all outside its band between these times.
fn stays_uncomfortable(take rig: Rig, index: Int, from: Duration, until: Duration) -> Bool {
  band = rig.actuators[index].comfort else panic("these actuators have bands")
  _ = rig.run(from)
  end = rig.clock + until - from
  while rig.clock < end {
    if band.has(rig.command(index)) { return false }
    rig.step()
  }

  true
}

// When an actuator first moves under this load, and which way.
fn first_move(take rig: Rig, index: Int, load: F64, limit: Duration) -> (Duration, F64)? {
  rig.load = load
  time = try rig.time_to_move(index, limit)
  (time, rig.command(index).sign())
}

// Returns whether a random chain takes its step in time despite the noise, or none if it's not a
// case in which README.md promises that.
fn steps_in_time(
  seed: Int,
  noise_shape: Shape,
  spacing: Spacing = :even,
  interval: Duration = tick,
) -> Bool? {
  var rng = random.new(seed)
  actuators = chain_ending_in_steps(edit rng)
  last = actuators.size - 1
  response = 500ms * rng.between(1, 4)
  tuning = Tuning { response, lag: response * rng.below(5) / 2 }
  clean = Rig { ..Rig.new(actuators, tuning), spacing, interval }
  load = random_sign(edit rng) * between(edit rng, 10.0, 30.0 + 20.0 * F64(last))
  noise = between(edit rng, 1.0, 20.0)
  (time, direction) = try first_move(clean, last, load, 5m)

  // The noise may have been there long before the load.
  var noisy = Rig { ..clean, noise_shape, noise, rng }
  if rng.chance(0.5) and noisy.count_moves(last, 1m) > 0 { return false }

  // The load has to be clear of the least that calls for the step, and keep the quicker one out.
  limit = time + max(time, max(response, interval * 4) * 20)
  if first_move(clean, last, load - (noise / 5.0).copysign(load), time * 3 / 2) is none {
    return none
  }

  if first_move(noisy, last, load, limit) is some((_, way)) { return way == direction }
  if stays_uncomfortable(Rig { ..noisy, load }, last - 1, time / 2, limit) { false } else { none }
}

fn late_seeds(count: Int, shape: Shape, spacing: Spacing, interval: Duration) -> List<Int> {
  var judged = 0, late = List<Int>()
  for seed in 0..count {
    is_in_time = steps_in_time(seed, shape, spacing, interval) else continue
    judged += 1
    if not is_in_time { late.push(seed) }
  }

  expect judged >= count * 3 / 10
  late
}

test "noise doesn't keep a lasting load from being handed down" {
  set_time_limit(120s)
  expect late_seeds(200, each(Shape.all), :even, tick) == []
}

test "noise on unevenly spaced readings doesn't keep a lasting load from being handed down" {
  set_time_limit(120s)
  expect late_seeds(100, each(Shape.all), each(Spacing.jittery, :bursts, :dropouts), tick) == []
}

test "noise on under four readings in a response time doesn't keep a load from being handed down" {
  set_time_limit(120s)
  shape = each(Shape.all)
  spacing = each(Spacing.all)
  interval = each(2s, 5s)

  // This one is a close call: its load is within three tenths of the noise of needing no step.
  close_calls: List<Int> = if shape == :spikes and spacing == :bursts { [78] } else { [] }

  expect late_seeds(100, shape, spacing, interval) == close_calls
}

// This chain's last actuator is briefly asked to go the wrong way, while the load is still in
// doubt.
expect steps_in_time(1562, :wave) == true
