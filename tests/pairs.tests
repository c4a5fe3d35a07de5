// Random pairs, for the tests of overloads.
import midrange { Actuator, Steps, Tuning }
import random { Rng }
import ./chains { between, random_actuator }
import ./equipment { battery, unhurried }
import ./rig { Rig }

// The battery beside a random actuator, with a load that's `missing` more than the battery holds.
pub fn overloaded_pair(edit rng: Rng, is_stepped: Bool) -> (Rig, F64) {
  drawn = random_actuator(edit rng, 400.0, rng.between(5, 40), is_stepped)
  steps = drawn.steps.map(steps => Steps { ..steps, still_for: 1h })
  slow = unhurried(Actuator { ..drawn, steps, start: none })
  rig = Rig.new([battery, slow], Tuning { response: 1s * rng.between(1, 4) })
  room = rig.chain.output().room
  missing = between(edit rng, 100.0 - room.down, room.up - 100.0)
  (Rig { ..rig, load: missing + (100.0).copysign(missing) }, missing)
}

// The effort that the slower one has been told to add.
pub fn effort_taken(rig: Rig) -> F64 {
  (rig.command(1) - rig.actuators[1].resting_point) * rig.actuators[1].effect
}
