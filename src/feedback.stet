// Turns the error in the measurement into a demand for effort. Effort is in the measurement's own
// unit: it's the sum of each actuator's position times its effect.
import ./cadence { Timing }
import ./controller { Controller }
import ./noise { Estimate, NoiseFilter, longest_glitch }
import ./offset { Offset }
import ./present { PresentLoad }
import ./setpoint { SetpointAverage }
import ./span { Span }
import ./trim { Trim }
import ./tuning { Tuning }

pub data Demand {
  // The effort to deliver now, which may overdo it for a while to hurry the measurement along.
  now: F64,
  // The same without the hurry, and the error that both come from. These go by this reading alone.
  needed: F64,
  raw_error: F64,
  // The effort that would hold the measurement at its setpoint, once it got there, with the
  // meter's noise taken out. If the setpoint swings, this is for its average.
  settled: Estimate,
  // The part of the doubt in that which doesn't pass as the load goes on.
  lasting_doubt: F64,
  // That effort by this reading alone, which is out by no more than the noise or the meter's error.
  latest: Estimate,
  // Those trail the load by the measurement's lag. This doesn't, but noise leaves it in more doubt.
  present: Estimate,
  // What that was at the last reading, with any known changes since.
  previous: F64,
  // How long a glitch that's too rare to count as noise could have put `settled` out for.
  glitch_time: Duration,
  // The error in the measurement, with the noise taken out.
  error: F64,
  // How far noise may have put the reading out, which is 0 for clean readings.
  noise: F64,
  // How much `now` rises with the error.
  gain: F64,
}

pub type Feedback {
  pub readonly tuning: Tuning,
  // How far the actuators together can move the measurement, from one extreme to the other.
  reach: F64,
  // The last reading's error, before it was limited to that.
  last_error: F64 = 0.0,
  // As much of it as the filter was given.
  believed: F64 = 0.0,
  last_setpoint: F64,
  setpoint_average: SetpointAverage,
  // How much of the delivered effort the measurement shows so far.
  felt: F64,
  offset: Offset,
  controller: Controller,
  filter: NoiseFilter,
  present: PresentLoad,
  trim: Trim,
}

// The measurement is taken to have settled under the given effort.
pub fn Feedback.new(tuning: Tuning, setpoint: F64, reach: F64, effort: F64) -> Feedback {
  Feedback {
    tuning,
    reach,
    last_setpoint: setpoint,
    setpoint_average: SetpointAverage.new(setpoint),
    felt: effort,
    offset: Offset.new(),
    controller: Controller.new(effort),
    filter: NoiseFilter.new(effort),
    present: PresentLoad.new(effort),
    trim: Trim.new(),
  }
}

// The reading was taken under the delivered effort.
pub fn Feedback.demand(
  edit self,
  setpoint: F64,
  reading: F64,
  delivered: F64,
  timing: Timing,
  meter_error: F64?,
) -> Demand {
  require timing.horizon > 0s, (meter_error else 0.0) >= 0.0

  // The trim is never more than the noise could explain, so clean readings get none.
  claim if result.noise >= 0.0 { @aims_within(result.noise) }
  claim if meter_error is some(most) { @aims_within(most) }

  pace = @tuning.pace(timing)
  newly_felt = pace.shown * (delivered - @felt)
  @felt += newly_felt
  @controller.advance(@tuning, timing, pace.shown)
  @foresee(-@offset.advance(pace.shown, pace.is_hurried))

  error = setpoint - reading
  setpoint_change = setpoint - replace(edit @last_setpoint, setpoint)
  @foresee(setpoint_change)
  @present.move_setpoint(setpoint_change)

  // An error beyond the reach is believed as far as known changes explain it. If it were cut off,
  // they and the drives' own moves would look like a load that swings.
  @believed = Span(-@reach, @reach).stretched_to(@believed - newly_felt).nearest(error)
  @last_error = error
  averaged = @filter.estimate(@felt + @believed, pace.time)
  previous = @present.expected()
  present = @present.follow(error, delivered, pace.shown, pace.time)
  noise = @filter.noise()
  @trim.advance(noise, meter_error, pace.time)

  // A reported change counts in full, whether or not the measurement shows it yet.
  load = @felt + @counted(error)
  needed = load - @offset.unfelt
  smoothed = Estimate { ..averaged, value: averaged.value + (needed - (@felt + @believed)) }
  now = @controller.effort_toward(needed + @trim.amount, @offset.lead)

  // That falls short by any load that doesn't show yet, and by what a low gain leaves for later.
  hidden = present.excess_over(needed)
  deferred = if pace.is_hurried {
    0.0
  } else {
    Span.from_zero(needed - now).nearest(smoothed.excess_over(now))
  }

  held_back = @offset.hold_back(hidden + deferred, @controller.gain)
  canceled = @offset.canceled_part(hidden)
  settled = Estimate { ..smoothed, value: smoothed.value + canceled }
  swing = @setpoint_average.follow(setpoint, setpoint_change, pace.time)
  Demand {
    now: @controller.least_move(held_back.shifted(now)),
    needed: @controller.least_move(held_back.shifted(needed + @trim.amount)),
    raw_error: load + @trim.amount - @felt,
    settled: Estimate { value: settled.value + swing.value, doubt: settled.doubt + swing.doubt },
    lasting_doubt: @filter.residue(),
    latest: Estimate { value: needed + canceled, doubt: min(noise, meter_error else noise) },
    present,
    previous,
    glitch_time: if @filter.has_glitches() { pace.scale * longest_glitch } else { 0s },
    error: settled.value - @felt,
    noise,
    gain: @controller.gain,
  }
}

// An error of the whole reach already calls for all that the chain has. A larger one would only
// swamp the averages, and it's likelier to be a fault in the meter. What reports are about to make
// up comes on top of that.
fn Feedback.counted(self, error: F64) -> F64 {
  Span.from_zero(@offset.unfelt).widened(@reach).nearest(error)
}

// Allows for a change in the error that's known exactly, and so mustn't be taken for noise.
fn Feedback.foresee(edit self, change: F64) {
  @believed += change
  @filter.shift(change)
}

// Offsets a change in the effort of an actuator that isn't being steered, from the next demand on.
pub fn Feedback.report(edit self, change: F64) {
  @offset.report(change)
  @present.report(change)
}

// Adds the effort of an actuator that joins those being steered, which is negative for one that
// leaves. Returns how far that shifts the effort that the last reading called for.
pub fn Feedback.switch(edit self, effort: F64, reach: F64) -> F64 {
  @felt += effort
  @controller.allow_for_switch(effort)
  @present.shift(effort)

  // With nothing to steer, it still has to follow the load and the noise.
  counted = @counted(@last_error)
  if reach > 0.0 { @reach = reach }

  recounted = @counted(@last_error)
  @filter.shift(effort + recounted - @believed)
  @believed = recounted
  effort + recounted - counted
}

// Whether it's aiming no further than this from the setpoint.
pub spec fn Feedback.aims_within(self, error: F64) -> Bool {
  not (@trim.amount > error or @trim.amount < -error)
}

// Returns what `demand` would. This is for claims, which can't make a call that edits.
pub fn Feedback.next_demand(
  self,
  setpoint: F64,
  reading: F64,
  delivered: F64,
  timing: Timing,
  meter_error: F64?,
) -> Demand {
  require timing.horizon > 0s, (meter_error else 0.0) >= 0.0

  var feedback = copy self
  feedback.demand(setpoint, reading, delivered, timing, meter_error)
}

// Says what became of the last demand.
pub fn Feedback.record(edit self, accepted: F64, unanswered: F64) {
  @controller.record(accepted)
  @trim.record(unanswered)
}
