// A kick is effort beyond what the load needs, which hurries a sluggish measurement along. The
// feedback means to take it back within a response time, but a stepped actuator has to hold it
// through its travel and its rest.
import ./drive { Drive, total_effort }
import ./feedback { Demand }
import ./span { Span }

// Returns the effort to deliver now. If the quickest drive is stepped, the kick is cut to one that
// won't have taken the measurement past its setpoint by the time that it can be withdrawn.
pub fn safe_effort(drives: [Drive], demand: Demand, lag: Duration, horizon: Duration) -> F64 {
  require drives.size >= 1

  claim if drives[0].actuator.steps is none { identical(result, demand.now) }

  quickest = drives[0].actuator
  steps = quickest.steps else return demand.now
  if demand.gain <= 1.0 { return demand.now }

  // With a larger kick than this, the travel alone would be enough to overshoot.
  speed = quickest.effort_speed()
  kick = demand.now - demand.unhurried
  error = demand.raw_error.abs()
  largest = min(kick.abs(), (error * lag.float_seconds() * speed).sqrt())

  travel = (demand.unhurried - total_effort(drives)).abs() + largest
  hold = travel / speed + (steps.rest_time + horizon).float_seconds()
  safe = min(largest, error / (hold / lag.float_seconds()).expm1())
  demand.unhurried + Span.from_zero(safe.copysign(demand.raw_error)).nearest(kick)
}
