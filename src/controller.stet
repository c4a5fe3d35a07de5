// A PI controller whose integral is a lagged copy of the effort that the drives took on. So it
// can't wind up while the actuators are at their limits.
import ./cadence { Timing }
import ./span { Span }
import ./tuning { Tuning, share_done }

pub type Controller {
  // The effort that the drives last took on, as if the quickest had no steps, and how much of that
  // the measurement would show. If the integral followed the steps, a correction of less than one
  // would be forgotten at each reading, and never add up to one.
  accepted: F64,
  integral: F64,
  // How long the next reading may take to come. A long gap is remembered for up to a lag.
  expected_gap: Duration = 0s,
  // How much the effort rises with the error, at this reading.
  pub readonly gain: F64 = 1.0,
}

pub fn Controller.new(effort: F64) -> Controller {
  Controller { accepted: effort, integral: effort }
}

// Moves on by one reading, in which the measurement has `shown` this share of any change.
pub fn Controller.advance(edit self, tuning: Tuning, timing: Timing, shown: F64) {
  @integral += shown * (@accepted - @integral)

  // The last reading of a burst comes soon after the others, but its kick stays in force for a
  // whole gap. At the gain for frequent readings, each burst would overshoot more than the last.
  // So would each of a run of outages, which is why they count in full here.
  @expected_gap = max(timing.elapsed, min(@expected_gap, tuning.lag) - timing.elapsed)
  @gain = min(gain_for(tuning, timing.horizon), gain_for(tuning, @expected_gap))
}

// This is about lag / response for frequent readings. It tends to 1 for rare ones, so a long gap
// doesn't cause an overshoot.
fn gain_for(tuning: Tuning, gap: Duration) -> F64 {
  share_done(gap, tuning.response) / share_done(gap, tuning.lag)
}

// Returns the effort to deliver now, on the way to a goal. `lead` is how far the integral is
// already known to have to fall.
pub fn Controller.effort_toward(self, goal: F64, lead: F64) -> F64 {
  integral = @integral - lead
  integral + @gain * (goal - integral)
}

// Returns whichever of these efforts would move the drives least.
pub fn Controller.least_move(self, efforts: Span) -> F64 { efforts.nearest(@accepted) }

pub fn Controller.record(edit self, accepted: F64) { @accepted = accepted }

// Adds the effort of an actuator that joins those being steered.
pub fn Controller.allow_for_switch(edit self, effort: F64) {
  @accepted += effort
  @integral += effort
}
