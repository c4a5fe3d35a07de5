// Turns the error in the measurement into a demand for effort. Effort is in the measurement's own
// unit: it's the sum of each actuator's position times its effect.
//
// This is a PI controller whose integral is a lagged copy of the effort that was really delivered.
// So it can't wind up while the actuators are at their limits.

pub data Tuning {
  // How soon an error should fade, as a time constant. Make it at least twice any delay between a
  // command and the first sign of it in the readings.
  response: Duration,
  // How slowly the measurement follows the actuators: the time that it takes to show 63% of a
  // change.
  lag: Duration = 0s,
}

pub fn Tuning.is_valid(self) -> Bool { @response > 0s and @lag >= 0s }

pub data Demand {
  // The effort to deliver now, which may overdo it for a while to hurry the measurement along.
  now: F64,
  // The effort that would hold the measurement at its setpoint, once it got there.
  settled: F64,
}

pub type Feedback {
  tuning: Tuning,
  // The effort that's been delivered since the last reading.
  delivered: F64,
  // How much effort the measurement shows so far.
  felt: F64,
}

// The measurement is taken to have settled under the given effort.
pub fn Feedback.new(tuning: Tuning, effort: F64) -> Feedback {
  Feedback { tuning, delivered: effort, felt: effort }
}

// The error is the setpoint minus the reading.
pub fn Feedback.demand(edit self, error: F64, elapsed: Duration) -> Demand {
  require elapsed > 0s

  shown = share_done(elapsed, @tuning.lag)
  @felt += shown * (@delivered - @felt)

  // This is about lag / response for frequent readings. It tends to 1 for rare ones, so a long gap
  // doesn't cause an overshoot.
  gain = share_done(elapsed, @tuning.response) / shown
  Demand { now: @felt + gain * error, settled: @felt + error }
}

pub fn Feedback.record(edit self, delivered: F64) { @delivered = delivered }

// How much of a change with this time constant happens in `elapsed`, from 0 to 1.
pub fn share_done(elapsed: Duration, time_constant: Duration) -> F64 {
  if time_constant == 0s { return 1.0 }
  -(-elapsed.float_seconds() / time_constant.float_seconds()).expm1()
}
