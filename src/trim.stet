// Keeps noise from shifting the measurement. If the quickest actuator is too slow for the noise, or
// too near an end of its range, it answers some errors less than others, and the rest no longer
// average to zero. So the feedback adds a trim to each error: the average that went unanswered.
import ./drive { Drive, total_effort }
import ./feedback { Demand }
import ./quickest { accepted_effort, stepping_point }
import ./span { Span }

// The trim's time constant, in units of `time_scale`. With a shorter one, the errors that go
// unanswered just after a change of load would cause an overshoot.
const trim_time = 20.0

pub type Trim {
  // The last error that noise left unanswered, and the average of those.
  unanswered: F64 = 0.0,
  pub readonly amount: F64 = 0.0,
}

pub fn Trim.new() -> Trim { Trim {} }

// Moves on by one reading, which counts as this much `time`.
pub fn Trim.advance(edit self, noise: F64, meter_error: F64?, time: F64) {
  @amount = (@amount + time / trim_time * (@unanswered - @amount)).clamp(-noise, noise)

  // What looks like more noise than the meter can have is a load that swings.
  if meter_error is some(most) { @amount = @amount.clamp(-most, most) }
}

pub fn Trim.record(edit self, unanswered: F64) { @unanswered = unanswered }

// Returns the part of the error that noise kept the drives from answering in their last move.
pub fn unanswered_error(drives: [Drive], demand: Demand) -> F64 {
  require drives.size >= 1

  if demand.load.noise == 0.0 { return 0.0 }

  // A stepped actuator isn't expected to answer the last part of a step.
  quickest = drives[0].actuator
  slack = quickest.step_effort(share: stepping_point)

  // A larger error than noise could cause is a change of load, and counting that would lead to an
  // overshoot. A stepped actuator holds a kick through its rest, so there the gain magnifies it.
  magnified = if quickest.steps is none { 1.0 } else { max(demand.gain, 1.0) }
  if demand.error.abs() > slack + magnified * demand.load.noise { return 0.0 }

  // Nor does a load that's beyond its range count, or that would delay the recovery.
  capacity = quickest.effort_range().shifted(total_effort(drives[1..]))
  overload = capacity.excess_of(demand.load.settled.value)
  if overload.abs() > capacity.high - capacity.low { return 0.0 }

  // Wild readings can make it seem overloaded long after they've stopped, so an overload may cancel
  // what went unanswered, but never outweigh it.
  accepted = accepted_effort(drives, demand)
  overdue = Span(-slack, slack).excess_of(accepted - total_effort(drives))
  unanswered = (demand.now - accepted) / demand.gain + overdue
  Span.from_zero(unanswered).nearest(unanswered - overload)
}
