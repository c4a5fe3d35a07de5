// How the user tunes a chain, and how far that moves things on at one reading.
import ./cadence { Timing }
import ./noise { time_scale }

pub data Tuning {
  // How soon an error should fade, as a time constant. Make it at least twice any delay between a
  // command and the first sign of it in the readings.
  response: Duration,
  // How slowly the measurement follows the actuators: the time that it takes to show 63% of a
  // change.
  lag: Duration = 0s,
}

pub fn Tuning.is_valid(self) -> Bool { @response > 0s and @lag >= 0s }

pub data Pace {
  // The share of a change that the measurement has shown since the last reading.
  shown: F64,
  // Whether the measurement is so sluggish that it has to be hurried, to meet the response time.
  is_hurried: Bool,
  // The unit of time that averages go by, and how many of those this reading counts as.
  scale: Duration,
  time: F64,
}

internal fn Tuning.pace(self, timing: Timing) -> Pace {
  require timing.horizon > 0s

  scale = time_scale(@response, timing.horizon)
  Pace {
    shown: share_done(timing.elapsed, @lag),
    is_hurried: @lag >= @response,
    scale,
    time: timing.horizon.float_seconds() / scale.float_seconds(),
  }
}

// How much of a change with this time constant happens in `elapsed`, from 0 to 1.
pub fn share_done(elapsed: Duration, time_constant: Duration) -> F64 {
  if time_constant == 0s { return 1.0 }
  -(-elapsed.float_seconds() / time_constant.float_seconds()).expm1()
}
