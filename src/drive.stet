// Keeps one actuator within its limits. The rest of the package only proposes where an actuator
// should go, and every command comes from here.
import ./actuator { Actuator }
import ./span { Span }

pub type Drive { pub readonly actuator: Actuator, pub readonly command: F64 }
  claim @actuator.flaw() is none
  claim @actuator.range.low <= @command <= @actuator.range.high

pub fn Drive.new(actuator: Actuator) -> Drive {
  proved require actuator.flaw() is none

  Drive { actuator, command: actuator.first_position() }
}

// Returns the drive as it is `elapsed` later, having gone as far toward `target` as it may.
pub fn Drive.toward(self, target: F64, elapsed: Duration) -> Drive {
  require not target.is_nan(), elapsed >= 0s

  claim result.may_follow(self, elapsed)
  claim if target == @command { result.command == @command }

  Drive { ..self, command: @positions_within(elapsed).nearest(target) }
}

fn Drive.positions_within(self, elapsed: Duration) -> Span {
  reach = @actuator.speed * elapsed.float_seconds()
  Span(@actuator.range.nearest(@command - reach), @actuator.range.nearest(@command + reach))
}

// The efforts that it could deliver after `elapsed`.
pub fn Drive.effort_within(self, elapsed: Duration) -> Span {
  @positions_within(elapsed).times(@actuator.effect)
}

pub fn Drive.effort(self) -> F64 { @command * @actuator.effect }

pub fn total_effort(drives: [Drive]) -> F64 { drives.sum(drive => drive.effort()) }

pub fn Drive.is_comfortable(self) -> Bool { @actuator.band().has(@command) }

// Whether an actuator that was as `before` may be like this after `elapsed`.
pub spec fn Drive.may_follow(self, before: Drive, elapsed: Duration) -> Bool {
  reach = before.actuator.speed * elapsed.float_seconds()
  identical(@actuator, before.actuator)
    and before.command - reach <= @command <= before.command + reach
}
