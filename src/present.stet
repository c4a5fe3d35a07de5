// Sees through the measurement's lag. A reading shows only part of a new load, and goes on showing
// one that has gone, but the change since the last reading says where the measurement is heading.
//
// That magnifies any noise, lateness or mistake in the lag, and steering by it would be unstable.
// So it only serves to hold back a move that the load doesn't call for.
import ./noise { Estimate, NoiseFilter }

pub type PresentLoad {
  last_error: F64 = 0.0,
  last_load: F64,
  // This only measures the noise. An average would bring a lag back.
  filter: NoiseFilter,
}

pub fn PresentLoad.new(effort: F64) -> PresentLoad {
  PresentLoad { last_load: effort, filter: NoiseFilter.new(effort) }
}

// The effort that the next reading will call for, if it brings no surprise.
pub fn PresentLoad.expected(self) -> F64 { @last_load }

// Moves on by one reading, and returns the effort that the load has called for since the last.
// `shown` is how much of a change shows in that time, and `time` is in units of `time_scale`.
pub fn PresentLoad.follow(
  edit self,
  error: F64,
  delivered: F64,
  shown: F64,
  time: F64,
) -> Estimate {
  load = delivered + error + (error - @last_error) * (1.0 / shown - 1.0)
  @last_error = error
  @last_load = load
  @filter.advance(load, time)
  Estimate { value: load, doubt: @filter.noise() }
}

// Allows for the load being counted from somewhere else.
pub fn PresentLoad.shift(edit self, change: F64) {
  @last_load += change
  @filter.shift(change)
}
