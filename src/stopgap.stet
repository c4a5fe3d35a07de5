// The moves that a middle actuator makes out of turn, to hold the measurement while slower ones'
// steps arrive. They don't wait for a handover, and they aren't hunting. All amounts are efforts.
import ./outlook { Outlook }

pub type Stopgap {
  // It's 1 or -1 while the drive has to give way, and otherwise 0. That outlasts the steps, if the
  // drive couldn't keep up with them.
  giving_way: F64 = 0.0,
}

pub fn Stopgap.new() -> Stopgap { Stopgap {} }

pub fn Stopgap.is_idle(self) -> Bool { @giving_way == 0.0 }

// Moves on by one reading, and returns the change to make in place of the one that's `due` by the
// drive's handover.
pub fn Stopgap.revise(edit self, due: F64, outlook: Outlook) -> F64 {
  way = @way_to_give(outlook)
  @giving_way = if way == 0.0 { 0.0 } else { way.sign() }

  change = overriding(way, due)
  if change == 0.0 or (way == 0.0 and not outlook.arrivals.any_toward(-change)) { return change }
  outlook.backed_off(change, may_wait: way == 0.0)
}

fn Stopgap.way_to_give(self, outlook: Outlook) -> F64 {
  for direction in [1.0, -1.0] {
    way = outlook.way_to_give(direction)
    if way > 0.0 and (@giving_way == direction or outlook.blames_steps(direction)) {
      return direction * way
    }
  }

  0.0
}

// Returns the urge if there is one, unless the change goes further the same way.
fn overriding(urge: F64, change: F64) -> F64 {
  if urge == 0.0 or (urge * change > 0.0 and change.abs() > urge.abs()) { change } else { urge }
}
