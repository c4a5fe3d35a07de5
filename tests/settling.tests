// Under a steady load, the measurement reaches its setpoint and the actuators stop hunting.
import midrange { Actuator, Span }
import random
import ./chains { between, random_chain, random_position, random_tuning }
import ./equipment { step_effort }
import ./meter { Shape, Spacing }
import ./rig { Rig }
import ./turns { Turns }

// Returns a random chain that has just been given a load that it can meet.
fn loaded_rig(seed: Int) -> Rig {
  var rng = random.new(seed)
  actuators = random_chain(edit rng)
  rig = Rig.new(actuators, random_tuning(edit rng))
  room = rig.chain.output().room
  load = between(edit rng, -room.down, room.up)
  Rig { ..rig, load, interval: 500ms, rng }
}

fn noisy_rig(seed: Int, noise_shape: Shape) -> Rig {
  var rig = Rig { ..loaded_rig(seed), noise_shape }
  rig.noise = between(edit rig.rng, 0.1, 15.0)
  rig
}

// At the usual interval, a chain has an hour to settle, and is then watched for 20 minutes.
const readings_to_settle = 7200
const readings_to_watch = 2400

fn settled(take rig: Rig) -> Rig {
  for _ in 0..readings_to_settle { rig.step() }
  rig
}

// A stepped quickest actuator leaves up to 0.6 of a step.
fn tolerance_of(quickest: Actuator) -> F64 { 0.6 * step_effort(quickest) + 1e-3 }

// A narrow band can leave an actuator creeping one way for hours, so this looks for one that turns.
fn holds_steady(take rig: Rig) -> Bool {
  var turns = Turns.new(rig.commands(), least_move: 1e-9)
  for _ in 0..readings_to_watch {
    rig.step()
    if rig.reading.abs() > tolerance_of(rig.actuators[0]) { return false }
    turns.see(rig.commands())
  }

  turns.counts.sum() == 0
}

// Whether each actuator is in its band, unless the next one has no room left.
fn is_comfortable(rig: Rig) -> Bool {
  commands = rig.chain.output().commands
  (commands.size - 1).all_below(i => {
    actuator = rig.actuators[i]
    band = actuator.comfort else Span(actuator.resting_point, actuator.resting_point)
    room = commands[i + 1].room
    min(room.down, room.up) == 0.0 or band.low - 0.01 <= commands[i].position <= band.high + 0.01
  })
}

test "a random chain settles" {
  set_time_limit(120s)
  rig = settled(loaded_rig(each(0..300)))
  if rig.actuators.size <= 3 and rig.actuators.all(actuator => actuator.steps is none) {
    expect is_comfortable(rig)
  }

  expect holds_steady(rig)
}

test "chains that once hunted forever settle" {
  seed = each(53, 111, 137, 157, 216, 283, 370, 374, 516, 1873)
  expect holds_steady(settled(loaded_rig(seed)))
}

test "a random chain settles, however unevenly or rarely it's read" {
  set_time_limit(120s)
  rig = Rig { ..loaded_rig(each(0..40)), spacing: each(Spacing.all), interval: each(500ms, 10s) }
  expect holds_steady(settled(rig))
}

// Moves random actuators by hand and gives them back, at random times. Some may be left in manual.
fn meddle_with(edit rig: Rig) {
  for _ in 0..12 {
    index = rig.rng.below(rig.actuators.size)
    if rig.rng.chance(0.5) {
      rig.place(index, random_position(rig.actuators[index], edit rig.rng))
    } else {
      rig.chain.set_automatic(index)
    }

    _ = rig.run(1s * rig.rng.below(60))
  }
}

test "a random chain that's been driven by hand settles once it's all given back" {
  set_time_limit(120s)
  var rig = loaded_rig(each(0..150))
  meddle_with(edit rig)
  for index in 0..rig.actuators.size { rig.chain.set_automatic(index) }

  rig = settled(rig)
  if rig.actuators.size <= 3 and rig.actuators.all(actuator => actuator.steps is none) {
    expect is_comfortable(rig)
  }

  expect holds_steady(rig)
}

// The readings are as late as README.md allows, the lag is wrong by up to half, and
// each effect is wrong by up to `share`. The load is still within the chain's reach.
fn imperfect_rig(seed: Int, share: F64) -> Rig {
  var rig = loaded_rig(seed)
  rig.delay = Size(rig.response / 2 / rig.interval)
  rig.lag = rig.lag * rig.rng.between(2, 6) / 4
  rig.load *= 1.0 - share
  for i in 0..rig.actuators.size {
    rig.misjudge(i, between(edit rig.rng, 1.0 - share, 1.0 + share))
  }

  rig
}

fn unsettled_seeds(count: Int, share: F64) -> List<Int> {
  var seeds = List<Int>()
  for seed in 0..count {
    if not holds_steady(settled(imperfect_rig(seed, share))) { seeds.push(seed) }
  }

  seeds
}

test "a random chain settles despite late readings, a wrong lag and effects that are 5% off" {
  set_time_limit(120s)
  expect unsettled_seeds(150, each(0.0, 0.05)) == []
}

// A chain takes the surprise from its own move for a change of load, and so may undo that move
// again and again. README.md gives this as a limit.
test "with effects that are 30% off, only the chains that were recorded hunt" {
  set_time_limit(120s)
  expect unsettled_seeds(150, 0.3) == [38, 50, 66, 88]
}

// The quickest always follows the noise, so this only watches the others.
fn slower_one_turns(take rig: Rig) -> Bool {
  var turns = Turns.new(rig.positions, least_move: 1e-9)
  for _ in 0..readings_to_watch {
    rig.step()
    turns.see(rig.positions)
  }

  turns.counts[1..].sum() > 0
}

test "noise doesn't keep a random chain hunting" {
  set_time_limit(120s)
  shape = each(Shape.all)
  expect not slower_one_turns(settled(noisy_rig(each(0..60), shape)))
}

// README.md gives the exceptions as a limit.
test "with noisy readings that are uneven or rare, only the chains that were recorded hunt" {
  set_time_limit(120s)
  (spacing, interval, recorded) = each(
    (Spacing.even, 10s, ""),
    (Spacing.jittery, 500ms, ""),
    (Spacing.bursts, 500ms, ""),
    (Spacing.dropouts, 500ms, "6 alternating, 8 dips, 8 spikes, 23 alternating"),
  )

  var hunting = List<Text>()
  for seed in 0..25 {
    for shape in Shape.all {
      rig = Rig { ..noisy_rig(seed, shape), spacing, interval }
      if slower_one_turns(settled(rig)) { hunting.push("{seed} {shape}") }
    }
  }

  expect hunting.join(", ") == recorded
}

// The tenth allows for random noise, whose own average over the watch isn't quite zero.
test "under noise, a random chain's measurement averages its setpoint" {
  set_time_limit(120s)
  var rig = settled(noisy_rig(each(0..60), each(Shape.all)))
  tolerance = tolerance_of(rig.actuators[0]) + rig.noise / 10.0
  expect rig.mean_reading(readings_to_watch).abs() <= tolerance
}

// The first needs an actuator to turn back by less than the noise could explain, which README.md
// gives as a limit. In the second, noise kicks a stepped quickest one that has a long rest.
test "where noise does shift the measurement, it's by no more than was recorded" {
  (seed, shape, share_of_noise) = each((1169, Shape.wave, 0.8), (688, Shape.spikes, 0.1))
  var rig = settled(noisy_rig(seed, shape))
  tolerance = tolerance_of(rig.actuators[0]) + share_of_noise * rig.noise
  expect rig.mean_reading(readings_to_watch).abs() <= tolerance
}

// Where a long chain ends up depends on the timing of every handover, so these show any delay.
test "on clean readings, chains settle where they were recorded to" {
  (seed, positions) = each(
    (53, "-38.8840 47.0788 79.1778 51.6975"),
    (111, "11.9934 1.0154 0.1872 90.5046"),
    (116, "-15.1622 -4.0766 61.8450 47.9391"),
    (232, "38.7457 -30.3369 -6.1787 136.7339"),
    (334, "34.5059 16.5198 68.9724 83.1580"),
    (500, "55.2358 16.3305 104.3129 -24.7353"),
    (1057, "-31.7434 41.1943 73.4691 -15.1720"),
    (1240, "29.0429 16.2225"),
    (1339, "-10.6384 52.8857 63.3510 84.0472"),
    (1425, "-0.6061 30.1025 48.5043 116.8111"),
  )

  commands = settled(loaded_rig(seed)).chain.output().commands
  expect commands.map(command => command.position.to_fixed(4)).join(" ") == positions
}
