// Gathers the slower drives' targets at one reading, and keeps their moves together to a pace that
// the quickest can offset. All changes are efforts.
import ./cadence { Timing }
import ./drive { Drive, total_effort }
import ./quickest { dependable_efforts }
import ./round { Request, Round }
import ./span { Span }

pub type Plan {
  // There's a position for each drive, which is its command until it's given a change.
  pub readonly targets: List<F64>,
  // What the slower drives will deliver at the next reading, as planned so far, and what they may.
  slower_effort: F64,
  allowed: Span,
}

// The slower ones may move as far as the quickest can make up for in this same update. If it's
// already short of the effort that's wanted, they may help it, but not add to the shortfall.
pub fn Plan.new(drives: [Drive], wanted: F64, timing: Timing) -> Plan {
  require drives.size >= 1

  claim result.targets.size == drives.size

  targets = drives.map(drive => drive.command)
  slower_effort = total_effort(drives[1..])
  dependable = dependable_efforts(drives[0], timing)
  allowed = Span(wanted - dependable.high, wanted - dependable.low).stretched_to(slower_effort)
  Plan { targets, slower_effort, allowed }
}

// Gives a stepped drive the whole of a change if any of it is allowed. Returns the drive as it will
// then be.
pub fn Plan.order(edit self, index: Int, drive: Drive, change: F64, timing: Timing) -> Drive {
  require 0 <= index < @targets.size

  claim @targets.size == old @targets.size

  if @allowed.nearest(@slower_effort + change) != @slower_effort {
    @targets[index] += change / drive.actuator.effect
  }

  moved = drive.toward(@targets[index], timing)
  @slower_effort += moved.expected_effort() - drive.expected_effort()
  moved
}

// Gives each smooth drive as much of its share as is allowed. If the steps are more than the
// quickest can make up for, these are hurried to make up the rest.
pub fn Plan.pace_smooth(edit self, drives: [Drive], requests: [Request], round: Round) {
  require @targets.size == drives.size == requests.size

  claim @targets.size == old @targets.size

  for i in 1..drives.size {
    drive = drives[i]
    request = requests[i]
    if drive.actuator.steps is not none { continue }
    if request.strain is none and request.revised is none { continue }

    due = request.revised else round.share_due(drive, request)
    useful = request.relief().stretched_to(request.revised else 0.0)
    change = @allowed.nearest(@slower_effort + due) - @slower_effort
    @targets[i] += useful.nearest(change) / drive.actuator.effect

    moved = drive.toward(@targets[i], round.timing)
    @slower_effort += moved.expected_effort() - drive.expected_effort()
  }
}
