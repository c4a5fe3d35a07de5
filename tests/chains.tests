// Random chains for the tests. Some tests record seeds, so a change to what these draw, or to the
// order of the draws, would give those tests other chains.
import midrange { Actuator, Span, Steps, Tuning }
import random { Rng }
import ./equipment { smooth }

pub fn between(edit rng: Rng, low: F64, high: F64) -> F64 { low + rng.float() * (high - low) }

pub fn random_sign(edit rng: Rng) -> F64 {
  if rng.chance(0.5) { 1.0 } else { -1.0 }
}

// An actuator whose range is worth `reach` of effort, in a random unit and direction. Its range,
// resting point and start are on a grid of `count` steps, whether or not it's stepped.
pub fn random_actuator(edit rng: Rng, reach: F64, count: Int, is_stepped: Bool) -> Actuator {
  size = between(edit rng, 0.1, 10.0)
  low = between(edit rng, -50.0, 50.0)
  width = F64(count) * size
  home = rng.between(1, count - 1)
  resting_point = low + F64(home) * size
  comfort = Span(
    resting_point - between(edit rng, 0.0, 0.9) * F64(home) * size,
    resting_point + between(edit rng, 0.0, 0.9) * F64(count - home) * size,
  )

  Actuator {
    range: Span(low, low + width),
    speed: width / between(edit rng, 0.5, 30.0),
    resting_point,
    comfort: if rng.chance(0.8) { comfort } else { none },
    effect: (if rng.chance(0.5) { reach } else { -reach }) / width,
    steps: if is_stepped { Steps { size, rest_time: 1s * rng.below(30) } } else { none },
    handover: if rng.chance(0.5) { 1s * rng.below(30) } else { none },
    start: low + F64(rng.between(0, count)) * size,
  }
}

// One to four actuators, each larger than the last. No step is more than the quickest can make up
// for, so every effort within the chain's reach can be held.
pub fn random_chain(edit rng: Rng) -> List<Actuator> {
  var actuators = List<Actuator>(), reach = 100.0
  for i in 0..rng.between(1, 4) {
    count = (reach / 95.0).ceil().to_int_clamped() + rng.between(1, 10)
    is_stepped = rng.chance(if i == 0 { 0.2 } else { 0.5 })
    actuators.push(random_actuator(edit rng, reach, count, is_stepped))
    reach *= between(edit rng, 1.0, 4.0)
  }

  actuators
}

pub fn random_smooth_chain(edit rng: Rng) -> List<Actuator> {
  random_chain(edit rng).map(actuator => smooth(actuator))
}

pub fn random_tuning(edit rng: Rng, longest_lag: Duration = 8s) -> Tuning {
  Tuning { response: 1s * rng.between(1, 4), lag: 2s * rng.below(longest_lag / 2s + 1) }
}

// Anywhere in its range, and on a step if it has them.
pub fn random_position(actuator: Actuator, edit rng: Rng) -> F64 {
  range = actuator.range
  position = between(edit rng, range.low, range.high)
  steps = actuator.steps else return min(position, range.high)
  min(range.low + ((position - range.low) / steps.size).round() * steps.size, range.high)
}

// Where a hand might leave it: on a step, a hair to either side of one, or anywhere in its range.
pub fn random_report(actuator: Actuator, edit rng: Rng) -> F64 {
  range = actuator.range
  position = match rng.below(4) {
    0 => between(edit rng, range.low, range.high)
    1 => {
      hair = between(edit rng, -3e-6, 3e-6) * (actuator.steps?.size else 0.0)
      random_position(actuator, edit rng) + hair
    }
    else => random_position(actuator, edit rng)
  }

  position.clamp(range.low, range.high)
}
