// Turns the error in the measurement into a demand for effort. Effort is in the measurement's own
// unit: it's the sum of each actuator's position times its effect.
//
// This is a PI controller whose integral is a lagged copy of the effort that was really delivered.
// So it can't wind up while the actuators are at their limits.
import ./noise { Estimate, NoiseFilter, longest_glitch, time_scale }

// The trim's time constant, in units of `time_scale`. With a shorter one, the errors that go
// unanswered just after a change of load would cause an overshoot.
const trim_time = 20.0

pub data Tuning {
  // How soon an error should fade, as a time constant. Make it at least twice any delay between a
  // command and the first sign of it in the readings.
  response: Duration,
  // How slowly the measurement follows the actuators: the time that it takes to show 63% of a
  // change.
  lag: Duration = 0s,
}

pub fn Tuning.is_valid(self) -> Bool { @response > 0s and @lag >= 0s }

pub data Demand {
  // The effort to deliver now, which may overdo it for a while to hurry the measurement along.
  now: F64,
  // The effort that would hold the measurement at its setpoint, once it got there, with the
  // meter's noise taken out.
  settled: Estimate,
  // How long a glitch that's too rare to count as noise could have put `settled` out for.
  glitch_time: Duration,
  // The error in the measurement, with the noise taken out.
  error: F64,
  // How far noise may have put the reading out, which is 0 for clean readings.
  noise: F64,
  // How much `now` rises with the error.
  gain: F64,
}

pub type Feedback {
  pub readonly tuning: Tuning,
  delivered: Lagged,
  // This is the same, but as if the quickest actuator had no steps. If the integral followed those,
  // a correction of less than a step would be forgotten at each reading, and never add up to one.
  accepted: Lagged,
  filter: NoiseFilter,
  // How long the next reading may take to come. A long gap is remembered for up to a lag.
  expected_gap: Duration = 0s,
  // The last error that noise left unanswered, and the average of those. See trim.stet.
  unanswered: F64 = 0.0,
  trim: F64 = 0.0,
}

// The effort since the last reading, and how much of it the measurement shows so far.
type Lagged { effort: F64, felt: F64 }

fn Lagged.advance(edit self, share: F64) { @felt += share * (@effort - @felt) }

// The measurement is taken to have settled under the given effort.
pub fn Feedback.new(tuning: Tuning, effort: F64) -> Feedback {
  settled = Lagged { effort, felt: effort }
  Feedback { tuning, delivered: settled, accepted: settled, filter: NoiseFilter.new(effort) }
}

// The error is the setpoint minus the reading.
pub fn Feedback.demand(edit self, error: F64, elapsed: Duration) -> Demand {
  require elapsed > 0s

  // The trim is never more than the noise could explain, so clean readings get none.
  claim if result.noise >= 0.0 { not (@trim > result.noise or @trim < -result.noise) }

  shown = share_done(elapsed, @tuning.lag)
  @delivered.advance(shown)
  @accepted.advance(shown)

  @expected_gap = max(elapsed, min(@expected_gap, @tuning.lag) - elapsed)
  gain = @gain(elapsed, shown)
  needed = @delivered.felt + error
  scale = time_scale(@tuning.response, elapsed)
  time = elapsed.float_seconds() / scale.float_seconds()
  settled = @filter.estimate(needed, time)
  noise = @filter.noise()
  @trim = (@trim + time / trim_time * (@unanswered - @trim)).clamp(-noise, noise)
  Demand {
    now: @accepted.felt + gain * (needed + @trim - @accepted.felt),
    settled,
    glitch_time: if @filter.has_glitches() { scale * longest_glitch } else { 0s },
    error: settled.value - @delivered.felt,
    noise,
    gain,
  }
}

// Returns what `demand` would. This is for claims, which can't make a call that edits.
pub fn Feedback.next_demand(self, error: F64, elapsed: Duration) -> Demand {
  require elapsed > 0s

  var feedback = copy self
  feedback.demand(error, elapsed)
}

// This is about lag / response for frequent readings. It tends to 1 for rare ones, so a long gap
// doesn't cause an overshoot.
fn Feedback.gain(self, elapsed: Duration, shown: F64) -> F64 {
  gain = share_done(elapsed, @tuning.response) / shown
  if @expected_gap == elapsed { return gain }

  // The last reading of a burst comes soon after the others, but its kick stays in force for a
  // whole gap. At the gain for frequent readings, each burst would overshoot more than the last.
  min(gain, share_done(@expected_gap, @tuning.response) / share_done(@expected_gap, @tuning.lag))
}

// Says what became of the last demand.
pub fn Feedback.record(edit self, delivered: F64, accepted: F64, unanswered: F64) {
  @delivered.effort = delivered
  @accepted.effort = accepted
  @unanswered = unanswered
}

// How much of a change with this time constant happens in `elapsed`, from 0 to 1.
pub fn share_done(elapsed: Duration, time_constant: Duration) -> F64 {
  if time_constant == 0s { return 1.0 }
  -(-elapsed.float_seconds() / time_constant.float_seconds()).expm1()
}
