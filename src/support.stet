// What the quicker actuators can be counted on for, while a slower one moves.
import ./cadence { Timing }
import ./drive { Drive }
import ./span { Span }

// Each span is of the efforts that they could deliver together.
pub type Support {
  // This is with all the time that they need.
  pub readonly capacity: Span,
  // In this one, they're all in their bands.
  pub readonly comfort: Span,
  // In this one, only the quickest is asked to move.
  pub readonly firm: Span,
  // In this one, so are the others that are free to. The slowest of those has this speed.
  ready: Span,
  ready_speed: F64 = F64.infinity(),
  // The width of the last one's band.
  pub readonly band: F64,
}

// Returns the support that each drive gives, together with all the quicker ones.
pub fn supports_of(drives: [Drive], timing: Timing) -> List<Support> {
  require drives.size >= 1

  claim result.size == drives.size

  range = drives[0].actuator.effort_range()
  comfort = drives[0].actuator.comfortable_effort()
  var support = Support {
    capacity: range,
    comfort,
    firm: range,
    ready: range,
    band: comfort.high - comfort.low,
  }

  var supports: List<Support> = [support]
  for drive in drives[1..] {
    support.add(drive.held(timing), drive.orderable_efforts(timing))
    supports.push(support)
  }

  supports
}

fn Support.add(edit self, drive: Drive, orderable: Span) {
  comfort = drive.actuator.comfortable_effort()
  @capacity = @capacity.plus(drive.actuator.effort_range())
  @comfort = @comfort.plus(comfort)
  @band = comfort.high - comfort.low

  // A drive that's on its way is counted at the worse end of its travel, for each limit.
  travel =
    Span(drive.arrived_effort(), drive.arrived_effort()).stretched_to(drive.commanded_effort())
  staying = Span(travel.high, travel.low)
  @firm = @firm.plus(staying)

  is_free = orderable.low < orderable.high
  @ready = @ready.plus(if is_free { orderable } else { staying })
  if is_free {
    @ready_speed = min(@ready_speed, drive.actuator.effort_speed())
  }
}

// The efforts that they can follow a change to, if it comes at this speed.
pub fn Support.at_speed(self, speed: F64) -> Span {
  if speed <= @ready_speed { @ready } else { @firm }
}
