// Turns the error in the measurement into a demand for effort. Effort is in the measurement's own
// unit: it's the sum of each actuator's position times its effect.
import ./cadence { Timing }
import ./controller { Controller }
import ./gauge { Gauge }
import ./load { Load }
import ./offset { Offset }
import ./setpoint { SetpointAverage }
import ./trim { Trim }
import ./tuning { Tuning }

pub data Demand {
  // The effort to deliver now, which may overdo it for a while to hurry the measurement along.
  now: F64,
  // The same without the hurry, and the error that both come from. These go by this reading alone.
  unhurried: F64,
  raw_error: F64,
  // The error with the noise taken out.
  error: F64,
  // How much `now` rises with the error.
  gain: F64,
  // This is what the handovers go by.
  load: Load,
}

pub type Feedback {
  pub readonly tuning: Tuning,
  gauge: Gauge,
  controller: Controller,
  offset: Offset,
  trim: Trim,
  setpoint_average: SetpointAverage,
}

// The measurement is taken to have settled under the given effort.
pub fn Feedback.new(tuning: Tuning, setpoint: F64, reach: F64, effort: F64) -> Feedback {
  Feedback {
    tuning,
    gauge: Gauge.new(setpoint, reach, effort),
    controller: Controller.new(effort),
    offset: Offset.new(),
    trim: Trim.new(),
    setpoint_average: SetpointAverage.new(setpoint),
  }
}

// The reading was taken under the delivered effort.
pub fn Feedback.demand(
  edit self,
  setpoint: F64,
  reading: F64,
  delivered: F64,
  timing: Timing,
  meter_error: F64?,
) -> Demand {
  require timing.horizon > 0s, (meter_error else 0.0) >= 0.0

  // The trim is never more than the noise could explain, so clean readings get none.
  claim if result.load.noise >= 0.0 { @aims_within(result.load.noise) }
  claim if meter_error is some(most) { @aims_within(most) }

  pace = @tuning.pace(timing)
  var load = @gauge.follow(setpoint, reading, delivered, pace, meter_error)
  @controller.advance(@tuning, timing, pace.shown)
  @offset.advance(load.known, pace)
  @trim.advance(load.noise, meter_error, pace.time)

  goal = load.latest.value + @trim.amount
  effort = @controller.effort_toward(goal, @offset.lead)
  held_back = @offset.hold_back(effort, load, @controller.gain, pace)

  // A hidden load that the reports cancel is as sure as they are, so it counts already.
  load.count_hidden(@offset.canceled_part(load))
  error = @gauge.error_for(load.settled.value)
  load.average_setpoint(@setpoint_average.follow(setpoint, load.known.setpoint_change, pace.time))
  Demand {
    now: @controller.least_move(held_back.shifted(effort)),
    unhurried: @controller.least_move(held_back.shifted(goal)),
    raw_error: @gauge.error_for(@gauge.shown_load() + @trim.amount),
    error,
    gain: @controller.gain,
    load,
  }
}

// Offsets the effort that an actuator in manual has added, from the next demand on. known.stet
// tells how this and the other known changes are allowed for.
pub fn Feedback.allow_for_report(edit self, effort: F64) { @gauge.allow_for_report(effort) }

// Adds the effort of an actuator that joins those being steered, which is negative for one that
// leaves. Returns how far that shifts the load by the last reading.
pub fn Feedback.allow_for_switch(edit self, effort: F64, reach: F64) -> F64 {
  @controller.allow_for_switch(effort)
  @gauge.allow_for_switch(effort, reach)
}

// Whether it's aiming no further than this from the setpoint.
pub spec fn Feedback.aims_within(self, error: F64) -> Bool {
  not (@trim.amount > error or @trim.amount < -error)
}

// Returns what `demand` would. This is for claims, which can't make a call that edits.
pub fn Feedback.next_demand(
  self,
  setpoint: F64,
  reading: F64,
  delivered: F64,
  timing: Timing,
  meter_error: F64?,
) -> Demand {
  require timing.horizon > 0s, (meter_error else 0.0) >= 0.0

  var feedback = copy self
  feedback.demand(setpoint, reading, delivered, timing, meter_error)
}

// Says what became of the last demand.
pub fn Feedback.record(edit self, accepted: F64, unanswered: F64) {
  @controller.record(accepted)
  @trim.record(unanswered)
}
