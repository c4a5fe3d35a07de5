// Sees through the measurement's lag. A reading shows only part of a new load, and goes on showing
// one that has gone, but the change since the last reading says where the measurement is heading.
//
// That magnifies any noise, lateness or mistake in the lag, and steering by it would be unstable.
// So it only serves to hold back a move that the load doesn't call for.
import ./noise { Estimate, NoiseFilter, rounding_share }

pub type PresentLoad {
  last_error: F64 = 0.0,
  last_load: F64,
  // The change in other effort that has been reported since the last reading.
  reported: F64 = 0.0,
  // This only measures the noise. An average would bring a lag back.
  filter: NoiseFilter,
}

pub fn PresentLoad.new(effort: F64) -> PresentLoad {
  PresentLoad { last_load: effort, filter: NoiseFilter.new(effort) }
}

// The effort that the next reading will call for, if it brings no surprise.
pub fn PresentLoad.expected(self) -> F64 { @last_load - @reported }

// Moves on by one reading, and returns the effort that the load has called for since the last.
// `shown` is how much of a change shows in that time, and `time` is in units of `time_scale`.
pub fn PresentLoad.follow(
  edit self,
  error: F64,
  delivered: F64,
  shown: F64,
  time: F64,
) -> Estimate {
  load = delivered + error + (error - @last_error) * (1.0 / shown - 1.0)
  @last_error = error
  last_load = replace(edit @last_load, load)
  reported = replace(edit @reported, 0.0)
  @filter.advance(load, time)
  doubt = @filter.noise()

  // If there's no sign of a reported move, the reading or the report is likelier to be late than
  // the load is to have changed by just as much.
  is_late = reported.abs() > 2.0 * doubt
    and load.is_near(last_load, doubt + rounding_share * reported.abs())
  Estimate { value: if is_late { load - reported } else { load }, doubt }
}

// Notes a change in the effort of an actuator that isn't being steered.
pub fn PresentLoad.report(edit self, change: F64) {
  @reported += change
  @filter.shift(-change)
}

// Notes a change of setpoint, which the error shows at once.
pub fn PresentLoad.move_setpoint(edit self, change: F64) {
  @last_error += change
  @shift(change)
}

// Allows for the load being counted from somewhere else.
pub fn PresentLoad.shift(edit self, change: F64) {
  @last_load += change
  @filter.shift(change)
}
