// The load is more than the quicker actuators can hold, so a slower one has to hurry.
import midrange { Actuator, Steps }
import ./rig { Rig, battery, generator }

const smooth_generator = Actuator { ..generator, steps: none, handover: 600s }

const rested_generator = Actuator {
  ..generator,
  steps: Steps { size: 50.0, rest_time: 90s, still_for: 90s },
  handover: 600s,
}

fn plant(slow: Actuator, load: F64) -> Rig { Rig { ..Rig.new([battery, slow]), load } }

test "a smooth generator hurries to end an overload, and takes the rest at its usual pace" {
  var rig = plant(smooth_generator, 190.0)
  expect rig.run(60s).high <= 1.0 and rig.reading >= -1.0
  for _ in 0..100 {
    seen = rig.run(20s)
    expect seen.low >= -1.0 and seen.high <= 1.0
    if rig.clock == 80s { expect 190.0 <= rig.command(1) <= 200.0 }
  }
}

test "a stepped generator takes the steps that end an overload after ten response times" {
  var rig = plant(rested_generator, 190.0)
  expect rig.time_to_move(1, 13s) is some(time) and time >= 10s
  expect rig.command(1) == 200.0
  _ = rig.run(63s - rig.clock)
  seen = rig.run(30m)
  expect seen.low >= -1.0 and seen.high <= 1.0
}

test "an overload waits for a rest to end, and no longer" {
  var rig = plant(Actuator { ..generator, handover: 600s }, 190.0)
  expect rig.time_to_move(1, 5m) == 90s and rig.command(1) >= 200.0
}

test "a brief overload gets no step" {
  var rig = plant(rested_generator, 190.0)
  expect rig.count_moves(1, 5s) == 0
  rig.load = 0.0
  expect rig.count_moves(1, 30m) == 0
}

test "a load that the battery can hold is handed over at the usual pace" {
  var rig = plant(smooth_generator, 90.0)
  _ = rig.run(80s)
  expect 111.0 <= rig.command(1) <= 112.0
}
