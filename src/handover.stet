// Decides how the effort is shared along the chain. It only proposes targets: the drives enforce
// the limits. It works in effort and not in positions, so that units and directions drop out.
import ./drive { Drive, total_effort }
import ./feedback { Demand, share_done }
import ./span { Span }

pub type Planner { default_handover: Duration }

pub fn Planner.new(response: Duration) -> Planner { Planner { default_handover: response * 10 } }

// Returns a target position for each drive.
pub fn Planner.targets(self, drives: [Drive], demand: Demand, elapsed: Duration) -> List<F64> {
  require drives.size >= 1, elapsed >= 0s

  claim result.size == drives.size

  excesses = excesses_to_take(drives, demand.settled)
  var targets = drives.map(drive => drive.command)
  var slower_effort = total_effort(drives[1..])

  // The slower ones may move as far as the quickest can make up for in this same update. If it's
  // already short of the demand, they may help it, but not add to the shortfall.
  cover = drives[0].effort_within(elapsed)
  allowed = Span(demand.now - cover.high, demand.now - cover.low).stretched_to(slower_effort)

  for i in 1..drives.size {
    if drives[i - 1].is_comfortable() { continue }
    drive = drives[i]
    share = share_done(elapsed, drive.actuator.handover else @default_handover)
    change = allowed.nearest(slower_effort + share * excesses[i]) - slower_effort
    targets[i] = drive.command + change / drive.actuator.effect
    slower_effort += drive.toward(targets[i], elapsed).effort() - drive.effort()
  }

  // The quickest takes whatever is left, which both absorbs the error and offsets those moves.
  targets[0] = (demand.now - slower_effort) / drives[0].actuator.effect
  targets
}

// Returns the effort that each drive ought to take over from the one before it.
//
// It goes by where that one is heading and not by where it is. Otherwise a slow actuator would
// chase a brief kick, or keep going while the ones before it catch up, and then have to come back.
fn excesses_to_take(drives: [Drive], settled_demand: F64) -> List<F64> {
  claim result.size == drives.size

  var excesses = List.filled(drives.size, 0.0)
  var passed_on = settled_demand - total_effort(drives)
  for i in 1..drives.size {
    quicker = drives[i - 1]
    heading = quicker.effort() + passed_on
    passed_on = heading - quicker.actuator.comfortable_effort().nearest(heading)
    excesses[i] = excess_of(quicker, heading)
  }

  excesses
}

// Returns how far from its resting point a drive is heading, or 0 unless it's both outside its
// comfort band and set to stay out on that side.
fn excess_of(drive: Drive, heading: F64) -> F64 {
  if drive.is_comfortable() or drive.actuator.comfortable_effort().has(heading) { return 0.0 }
  resting = drive.actuator.resting_effort()
  if (heading > resting) == (drive.effort() > resting) { heading - resting } else { 0.0 }
}
