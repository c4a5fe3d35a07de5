// Keeps one actuator within its limits. The rest of the package only proposes where an actuator
// should go, and every command comes from here.
import ./actuator { Actuator }

pub type Drive { pub readonly actuator: Actuator, pub readonly command: F64 }
  claim @actuator.flaw() is none
  claim @actuator.range.low <= @command <= @actuator.range.high

pub fn Drive.new(actuator: Actuator) -> Drive {
  proved require actuator.flaw() is none

  Drive { actuator, command: actuator.first_position() }
}

// Returns the drive as it is `elapsed` later, having gone as far toward `target` as it may.
pub fn Drive.toward(self, target: F64, elapsed: Duration) -> Drive {
  require not target.is_nan(), elapsed >= 0s

  claim result.may_follow(self, elapsed)

  reach = @actuator.speed * elapsed.float_seconds()
  command = @actuator.range.nearest(target).clamp(@command - reach, @command + reach)
  Drive { ..self, command }
}

// Whether an actuator that was as `before` may be like this after `elapsed`.
pub spec fn Drive.may_follow(self, before: Drive, elapsed: Duration) -> Bool {
  reach = before.actuator.speed * elapsed.float_seconds()
  identical(@actuator, before.actuator)
    and before.command - reach <= @command <= before.command + reach
}
