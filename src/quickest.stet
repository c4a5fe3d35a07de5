// The quickest drive has no handover. It takes whatever effort is left once the others have moved.
import ./cadence { Timing }
import ./drive { Drive, total_effort }
import ./feedback { Demand }
import ./span { Span }

// A stepped quickest actuator moves when it's this share of a step from where it's wanted. At a
// half, the slightest noise would send it back and forth.
pub const stepping_point = 0.6

// The efforts that the quickest drive can be counted on for by the next reading. If it's stepped,
// that includes the next step each way, even while it rests, since the slower ones have to move
// first to make a step due.
pub fn dependable_efforts(quickest: Drive, timing: Timing) -> Span {
  steps = quickest.actuator.steps else return quickest.efforts_after_travel(timing.horizon)
  step = quickest.actuator.step_effort()
  range = quickest.actuator.effort_range()

  // A move that ran past the next reading by part of a step would hold up the one after it.
  stride = step * (quickest.actuator.speed * timing.horizon.float_seconds() / steps.size).floor()
  in_time = Span(-stride, stride).shifted(quickest.expected_effort())
  free = quickest.orderable_efforts(timing)
  Span(
    range.nearest(quickest.expected_effort() - step),
    range.nearest(quickest.expected_effort() + step),
  )
    .stretched_to(in_time.nearest(free.low))
    .stretched_to(in_time.nearest(free.high))
}

// Returns where to send the quickest drive, for it to deliver this effort.
pub fn quickest_target(quickest: Drive, effort: F64) -> F64 {
  target = effort / quickest.actuator.effect
  steps = quickest.actuator.steps else return target
  if target.is_near(quickest.command, stepping_point * steps.size) {
    quickest.command
  } else {
    target
  }
}

// Returns the effort that the drives would be delivering if the quickest had no steps.
pub fn accepted_effort(drives: [Drive], demand: Demand) -> F64 {
  require drives.size >= 1

  if drives[0].actuator.steps is none { return total_effort(drives) }
  drives[0].actuator.effort_range().shifted(total_effort(drives[1..])).nearest(demand.now)
}
